// The host opens restaurants.
import json { Json }
import server/db { Tx }
import server/http { Created }
import server/verbs { Verbs }
import ./access { Host }
import ./names { Id, Name }

pub fn add_routes(edit router: http.Router<Text>) {
  router.change("POST /restaurants", add_restaurant)
}

data Restaurant is Json { id: Id, name: Name }

fn add_restaurant(host: Host, edit tx: Tx, new: Restaurant) -> Created<Restaurant> {
  access.add_restaurant(host, edit tx, new.id, new.name)
  Created(new)
}
