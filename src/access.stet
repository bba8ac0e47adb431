// Who is calling, and which rows they may reach. A statement takes each table from one of these
// functions, and the library adds the restaurant's condition, so a handler can't forget it.

import error
import json { Json }
import keys
import sql { Row }
import server/auth
import server/db { Tx }
import server/http { SignedIn }
import server/owned
import server/tables
import server/verbs
import ./database
import ./names { Id }

// ## Signing in

// The freelancer who runs the service. The library calls such a caller staff.
pub type Host = http.Staff<Text>

pub const host_rank = 1
const host_id: Str = "host"

data TokenOwner is Row { id: Text }

// The host's token is a setting. Every other is stored, as its hash.
pub fn sign_in(request: http.SignInRequest, host_token: keys.Key) -> auth.SignIn<Text> {
  proof = auth.verify_key("ADMIN_TOKEN", request.bearer(), host_token) catch e {
    return auth.key_unavailable(e)
  }

  if proof is not none {
    return auth.by_proof_lookup(proof, _ => :found(copy host_id, host_rank))
  }

  auth.by_hash(request.bearer(), hash => {
    person = People.whole().find_by_token<TokenOwner>("token_hash", hash) else return :unknown
    :found(person.id, 0)
  })
}

// ## Restaurants

pub type Restaurant {}
pub Restaurant is auth.TenantKind { name = "restaurant" }
type Tenant = owned.TenantOf<Restaurant>

pub type Restaurants {}

Restaurants is tables.OfTenant {
  Tenant = Restaurant
  name = "restaurant"
  tenant_column = "id"
}

// The host is an owner of every restaurant. Fails with 409 if the id is taken.
pub fn add_restaurant(_: Host, edit tx: Tx, id: Str, name: Str) {
  restaurant = Restaurants.add_tenant(edit tx, "id = {id}, name = {name}")
  tx.execute("""
    insert into {People.writable(restaurant)} (id, name, role) values ({host_id}, 'Host', 'owner')
    """)
}

pub fn all_restaurants(host: Host) -> sql.Rows<Restaurants> {
  Restaurants.whole().for_staff(host).read_only()
}

// ## A restaurant's staff

pub type Role = cook | owner
pub Role is Json, Row

pub type People {}

People is tables.OfTenant {
  Tenant = Restaurant
  name = "staff"
  tenant_column = "restaurant_id"
}

pub data Membership is Row { role: Role }

People is tables.Admits {
  Row = Membership
  member_column = "id"
}

pub data InRestaurant { restaurant: Id }

// Anyone on the staff of the restaurant in the path, including its owners. Others get 404.
pub check Cook { restaurant: Tenant }

pub Cook is verbs.Caller<Text> {
  checks = ["staff"]

  fn admit(take by: SignedIn<Text>, given: InRestaurant, edit tx: Tx) -> Cook {
    database.prefer_indexes(edit tx)
    (restaurant, _) = People.admit_in(edit tx, by.owner(), given.restaurant)
    Cook { restaurant }
  }
}

// An owner of the restaurant in the path. Its cooks get 403, and anyone else gets 404.
pub check Owner { restaurant: Tenant, pub id: Text }

pub Owner is verbs.Caller<Text> {
  checks = ["staff", "owner"]

  fn admit(take by: SignedIn<Text>, given: InRestaurant, edit tx: Tx) -> Owner {
    database.prefer_indexes(edit tx)
    (restaurant, membership) = People.admit_in(edit tx, by.owner(), given.restaurant)
    if membership.role is not :owner { fail error.forbidden() }
    Owner { restaurant, id: by.id }
  }
}

// This leaves out the host, so that a restaurant can't lock itself out.
pub fn Owner.staff(self) -> sql.Writable<People> {
  People.writable(@restaurant).where("id <> {host_id}")
}

// ## Guests

// Anyone at all, at the restaurant in the path. package.stet lets only guests.stet read for one.
pub check Guest { restaurant: Tenant, pub restaurant_name: Text }

pub Guest is verbs.Caller<Text> {
  checks = []
  may_write = false

  fn admit(take _by: http.Anyone, given: InRestaurant, edit tx: Tx) -> Guest {
    database.prefer_indexes(edit tx)
    restaurant = owned.any_tenant<Restaurant>(given.restaurant)
    restaurant_name =
      error.found(tx.one<Text>("select name from {Restaurants.readable(restaurant)}"))
    Guest { restaurant, restaurant_name }
  }
}

// ## The catalog's tables

pub type Ingredients {}

Ingredients is tables.OfTenant {
  Tenant = Restaurant
  name = "ingredient"
  tenant_column = "restaurant_id"
}

pub type RecipeParts {}

RecipeParts is tables.OfTenant {
  Tenant = Restaurant
  name = "recipe_part"
  tenant_column = "restaurant_id"
}

pub type Groups {}

Groups is tables.OfTenant {
  Tenant = Restaurant
  name = "option_group"
  tenant_column = "restaurant_id"
}

pub type Options {}

Options is tables.OfTenant {
  Tenant = Restaurant
  name = "group_option"
  tenant_column = "restaurant_id"
  outlives = ["id"]  // It's the option's own id, though other tables' ids have the same type.
}

pub type OptionIngredients {}

OptionIngredients is tables.OfTenant {
  Tenant = Restaurant
  name = "option_ingredient"
  tenant_column = "restaurant_id"
}

pub type Dishes {}

Dishes is tables.OfTenant {
  Tenant = Restaurant
  name = "dish"
  tenant_column = "restaurant_id"
}

pub type DishIngredients {}

DishIngredients is tables.OfTenant {
  Tenant = Restaurant
  name = "dish_ingredient"
  tenant_column = "restaurant_id"
}

pub type DishChoices {}

DishChoices is tables.OfTenant {
  Tenant = Restaurant
  name = "dish_choice"
  tenant_column = "restaurant_id"
}

pub type Meals {}

Meals is tables.OfTenant {
  Tenant = Restaurant
  name = "meal"
  tenant_column = "restaurant_id"
}

pub type Courses {}

Courses is tables.OfTenant {
  Tenant = Restaurant
  name = "course"
  tenant_column = "restaurant_id"
  outlives = ["id"]  // It's the course's own id.
}

pub type CourseDishes {}

CourseDishes is tables.OfTenant {
  Tenant = Restaurant
  name = "course_dish"
  tenant_column = "restaurant_id"
  outlives = ["dish_id"]
}

// ## Reading the catalog

pub check Reader { restaurant: Tenant }

pub fn Guest.reader(self) -> Reader { Reader { restaurant: @restaurant } }
pub fn Cook.reader(self) -> Reader { Reader { restaurant: @restaurant } }
pub fn Owner.reader(self) -> Reader { Reader { restaurant: @restaurant } }

pub fn Reader.ingredients(self) -> sql.Rows<Ingredients> { Ingredients.readable(@restaurant) }
pub fn Reader.recipe_parts(self) -> sql.Rows<RecipeParts> { RecipeParts.readable(@restaurant) }
pub fn Reader.groups(self) -> sql.Rows<Groups> { Groups.readable(@restaurant) }
pub fn Reader.options(self) -> sql.Rows<Options> { Options.readable(@restaurant) }

pub fn Reader.option_ingredients(self) -> sql.Rows<OptionIngredients> {
  OptionIngredients.readable(@restaurant)
}

pub fn Reader.dishes(self) -> sql.Rows<Dishes> { Dishes.readable(@restaurant) }

pub fn Reader.dish_ingredients(self) -> sql.Rows<DishIngredients> {
  DishIngredients.readable(@restaurant)
}

pub fn Reader.dish_choices(self) -> sql.Rows<DishChoices> { DishChoices.readable(@restaurant) }

pub fn Reader.meals(self) -> sql.Rows<Meals> { Meals.readable(@restaurant) }
pub fn Reader.courses(self) -> sql.Rows<Courses> { Courses.readable(@restaurant) }
pub fn Reader.course_dishes(self) -> sql.Rows<CourseDishes> { CourseDishes.readable(@restaurant) }

// ## Changing the catalog

// These two are the only changes that a cook may make. What's gone has no batch.
pub fn Cook.set_stock(self, ingredient: Id, in_stock: Bool) -> sql.Statement {
  """
    update {Ingredients.writable(@restaurant)}
    set in_stock = {in_stock}, has_batch = has_batch and {in_stock} where id = {ingredient}
    """
}

pub fn Cook.set_batch(self, ingredient: Id, has_batch: Bool) -> sql.Statement {
  """
    update {Ingredients.writable(@restaurant)}
    set has_batch = {has_batch}, in_stock = in_stock or {has_batch} where id = {ingredient}
    """
}

pub fn Owner.ingredients(self) -> sql.Writable<Ingredients> { Ingredients.writable(@restaurant) }
pub fn Owner.recipe_parts(self) -> sql.Writable<RecipeParts> { RecipeParts.writable(@restaurant) }
pub fn Owner.groups(self) -> sql.Writable<Groups> { Groups.writable(@restaurant) }
pub fn Owner.options(self) -> sql.Writable<Options> { Options.writable(@restaurant) }

pub fn Owner.option_ingredients(self) -> sql.Writable<OptionIngredients> {
  OptionIngredients.writable(@restaurant)
}

pub fn Owner.dishes(self) -> sql.Writable<Dishes> { Dishes.writable(@restaurant) }

pub fn Owner.dish_ingredients(self) -> sql.Writable<DishIngredients> {
  DishIngredients.writable(@restaurant)
}

pub fn Owner.dish_choices(self) -> sql.Writable<DishChoices> { DishChoices.writable(@restaurant) }

pub fn Owner.meals(self) -> sql.Writable<Meals> { Meals.writable(@restaurant) }
pub fn Owner.courses(self) -> sql.Writable<Courses> { Courses.writable(@restaurant) }

pub fn Owner.course_dishes(self) -> sql.Writable<CourseDishes> {
  CourseDishes.writable(@restaurant)
}
