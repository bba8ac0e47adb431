// Who is calling, and which rows they may reach. A statement takes each table from one of these
// functions, and the library adds the restaurant's condition, so a handler can't forget it.

import keys
import server/auth
import server/db { Tx }
import server/http
import server/tables

// ## Signing in

// The freelancer who runs the service. The library calls such a caller staff.
pub type Host = http.Staff<Text>

pub const host_rank = 1
const host_id: Str = "host"

// The host's token is a setting.
pub fn sign_in(request: http.SignInRequest, host_token: keys.Key) -> auth.SignIn<Text> {
  proof = auth.verify_key("ADMIN_TOKEN", request.bearer(), host_token) catch e {
    return auth.key_unavailable(e)
  }

  auth.by_proof_lookup(proof, _ => :found(copy host_id, host_rank))
}

// ## Restaurants

pub type Restaurant {}
pub Restaurant is auth.TenantKind { name = "restaurant" }

pub type Restaurants {}

Restaurants is tables.OfTenant {
  Tenant = Restaurant
  name = "restaurant"
  tenant_column = "id"
}

// Fails with 409 if the id is taken.
pub fn add_restaurant(_: Host, edit tx: Tx, id: Str, name: Str) {
  _ = Restaurants.add_tenant(edit tx, "id = {id}, name = {name}")
}
