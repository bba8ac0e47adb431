# Taking It Off the Menu

An HTTP service on Postgres that hosts menus for several restaurants. When a cook marks an ingredient as gone, or an owner hides or deletes something, it follows that through the kitchen's own recipes, options, dishes and set meals. It replaces missing defaults, hides only what can't be ordered, and updates each starting price. Staff see why each item went, and what restocking one ingredient would bring back.

## Running it
Build it with `stet build`. It needs Postgres 14 or later, and makes its own tables.

    export ADMIN_TOKEN=$(openssl rand -hex 16)   # the host's token
    kit/bin/with-database tmp/main &             # on a development database

It listens on 127.0.0.1:8080, or on HOST and PORT. In production, run the program by itself, with DATABASE_URL naming the database and HOSTS listing the server's names.

**Never run a build from before recipes.** It still starts on today's database, but it ignores recipes, and so sells what can't be made.

    R=127.0.0.1:8080/restaurants
    api() { curl -sS -X "$1" "$R$2" -H "Authorization: Bearer $ADMIN_TOKEN" ${3:+--json "$3"}; echo; }

    api POST "" '{"id": "diner", "name": "The Diner"}'
    api POST /diner/staff '{"name": "Sam", "role": "cook"}'   # shows Sam's token, once
    api PUT /diner/ingredients/potato '{"name": "Potatoes"}'
    api PUT /diner/groups/sides '{"name": "Sides", "options": {
      "fries": {"name": "Fries", "price_cents": 100, "ingredients": ["potato"]},
      "slaw": {"name": "Slaw", "price_cents": 150}}}'
    api PUT /diner/dishes/burger '{"name": "Burger", "price_cents": 900,
      "choices": {"sides": {"min": 1, "max": 1, "defaults": ["fries"]}}}'
    api PUT /diner/meals/lunch '{"name": "Lunch", "price_cents": 700, "courses": {"main": {
      "name": "Main", "choice": {"min": 1, "max": 1}, "dishes": {"burger": {"supplement_cents": 50}}}}}'

    api PUT /diner/ingredients/potato/stock '{"in_stock": false}'
    curl $R/diner/menu                          # slaw is the default, and lunch is from 900
    api GET /diner/off-menu                     # the fries lack potato
    api GET /diner/ingredients/potato/restock   # they'd be back, and lunch from 850
    curl $R/diner/menu/meals/lunch/quote --json '{"picks": {"main": {"burger": {"sides": ["slaw"]}}}}'

A dish costs its price plus the options picked. A set meal costs its price plus each picked dish's supplement and options, but not that dish's own price.

### What the kitchen makes itself
An ingredient's `made_from` is a list of needs, and any one of a need's parts will do. A part may have a recipe too.

    for part in egg sunflower rapeseed; do api PUT /diner/ingredients/$part "{\"name\": \"$part\"}"; done
    api PUT /diner/ingredients/mayo '{"name": "Mayonnaise", "made_from": [["egg"], ["sunflower", "rapeseed"]]}'
    api PUT /diner/ingredients/mayo/batch '{"has_batch": true}'    # there's a tub in the fridge
    api PUT /diner/ingredients/egg/stock '{"in_stock": false}'     # so mayo is still usable
    api PUT /diner/ingredients/mayo/batch '{"has_batch": false}'   # and now it isn't
    api GET /diner/off-menu                                        # mayo is waiting for egg

An ingredient is *usable* if it isn't marked as gone, and it has no recipe, or a batch, or a usable part in each of its needs. An option or a dish needs all of its ingredients to be usable.

### An ingredient that was entered twice

    api PUT /diner/ingredients/eggs '{"name": "Eggs"}'
    api POST /diner/ingredients/eggs/merge '{"into": "egg"}'

Every option, dish and recipe that named `eggs` now names `egg`. The duplicate is deleted, with its own recipe, stock mark and batch. If `egg` is made from `eggs`, at any depth, the merge gets 409 `circular` and changes nothing, so edit that recipe first.

### Editing from a copy
`GET /catalog` has an `ETag`, which changes just when its body does, so stock, batches and hiding leave it alone. Send it back in `If-Match`, quotes and all, with a PUT or a DELETE of an ingredient, group, dish or meal, or with a merge. If anything in the catalog has changed since, that gets 412 `out_of_date` and changes nothing, so read it again.

A PUT with `If-None-Match: *` only creates, and gets 412 `taken` if its id is in use. With neither header, the last PUT wins.

## Routes
The host calls `POST /restaurants` and `GET /restaurants`, and is an owner of each. An owner may do all that a cook may. These paths follow `/restaurants/:restaurant`.

| Who | Route | What it does |
|-|-|-|
| Anyone | `GET /menu` | What can be ordered, with defaults and `from_cents` |
| Anyone | `GET /menu/{dishes,meals}/:id/orders` | The item's cheapest order, and its default one |
| Anyone | `POST /menu/{dishes,meals}/:id/quote` | Prices an order, or gives 422 and why. Nothing is saved |
| Cook | `PUT /ingredients/:id/stock` | Takes `{"in_stock": false}` or `true` † |
| Cook | `PUT /ingredients/:id/batch` | Takes `{"has_batch": true}` or `false`, for one that has a recipe † |
| Cook | `GET /ingredients/:id/restock` | Previews a restock † |
| Cook | `GET /off-menu` | The ingredients that are gone, have a batch or can't be made, and every reason for each item that's off |
| Cook | `GET /catalog` | All that the owner has written, as the bodies of its PUTs. Each can be sent back as it is |
| Owner | `PUT /{ingredients,groups,dishes,meals}/:id` | Creates or replaces one |
| Owner | `DELETE /{ingredients,groups}/:id` | Gives 409 while something uses it |
| Owner | `POST /ingredients/:id/merge` | Takes `{"into": "egg"}`. All that named this duplicate then names `into`, and the duplicate is deleted † |
| Owner | `DELETE /{dishes,meals}/:id` | Deletes one † |
| Owner | `PUT /{dishes,meals,groups/:group/options}/:id/hidden` | Takes `{"is_hidden": true}` or `false` † |
| Owner | `GET /staff`, `POST /staff`, `DELETE /staff/:id` | Lists, adds and removes cooks and owners |

A web page on any origin may call the routes that are for anyone, and read their refusals. The others are closed to other origins.

† Replies with what's `taken_off` and `brought_back`, and the `prices` and `defaults` that change.

**When you remove an owner, replace the tokens that they gave out.** Only their own token ends, and they were shown that of each person they added. In `GET /staff`, each person's `added_by` is the id of the owner who added them, even once that owner is removed, or `"host"`. Remove each person whom the leaver added, and add them again. Do the same for those whom any of *them* added, and so on down.

If an `added_by` is `null`, that person was added before this was recorded. If it's an id that's no longer listed, the leaver may have added and then removed that owner. Replace those tokens too, unless you know who gave them out.

## What's proved
These hold for every *catalog*, which is all that a restaurant has written, hidden and marked as gone. src/orders.stet defines a valid order, its price and the right defaults, and src/recipes.stet what's usable.

The proofs cover what's worked out from a catalog once it's loaded, and they don't rule out a 500. Loading and saving are only tested, and so is what each write changes, such as a stock PUT or a merge.

**Recipes** (src/recipes.stet and src/promises.stet)
- An ingredient counts as usable exactly when the rule above says so, however deep its recipe goes. A valid order needs all of its ingredients to be usable, so what follows covers recipes and batches.
- The check for circles catches any new recipe or merge that would leave an ingredient made from itself. It's only tested that each of those writes runs the check, that they take turns, and that the check never refuses a good one.

**The menu that guests read** (src/views.stet and src/promises.stet)
- Every dish and set meal on it has a valid order, and every one that has a valid order is on it.
- A set meal that has courses is on it, or quoted, only if some valid order of it has a dish. So a dish in a course whose `max` is 0 doesn't keep it on sale.
- Each starting price is exactly the price of that item's cheapest valid order.
- It shows each choice and course that has anything left, with the owner's limits. A group lists just its available options, and a course just its dishes that can be ordered, at their own prices and supplements.
- Its defaults make a valid order. Each of the owner's defaults stays while it's available, and missing ones are replaced by the cheapest that are left.
- Once a choice has its minimum, more replacements are added only while all of them together cost no more than the missing defaults. A replacement dish is counted with its cheapest options, and not with its default ones, so a set meal's default order can still get dearer.
- A quote is given for just the valid orders, and at their price (src/quotes.stet).

**Restocking one ingredient, with nothing else changed** (src/promises.stet)
- It reveals no option, dish or set meal that's hidden by hand, and no option or dish that needs an ingredient that's still gone or isn't usable.
- It makes nothing usable that's still marked as gone, or that has an unmet need and no batch.
- It never hides a dish or a set meal, or raises its starting price.

**What staff read** (src/reasons.stet and src/changes.stet)
- `GET /off-menu` lists just the items that are off the menu, each with at least one reason. For staff, an available option counts as on the menu, even if no dish offers it.
- Each reason is true. One about ingredients names just those of the item's own that aren't usable, and one about a choice or a course says how many it needs and how many are left. Its lists of what's `unavailable` and `deleted` are only tested.
- `cannot_make` has just the ingredients that have no batch and a need with no usable part, each with just those needs. What each is `waiting_for` is only tested.
- `taken_off` and `brought_back` have just the items that left or joined the menu. `prices` has just the starting prices that changed, among the items that stayed.
- A restock's preview has just the items that would come back and the starting prices that would change. It never brings back what's hidden by hand.

## What's only tested
The first three are compared with a model that lists every possible order's price (src/model.tests), on drawn restaurants and drawn edits, and through the running server.
- Saving and loading the catalog, the routes and their JSON, what a merge changes, leaves alone and refuses, that a restock does what its preview said, and that sending back each body in `GET /catalog` changes nothing.
- The order of each list, that nothing is listed twice, which replacement wins a tie, and that the menu leaves out empty choices and unused groups.
- That an item has every reason that applies, the rest of the report (names, `gone_ingredients`, `batches`, `waiting_for`, `unavailable` and `deleted`), and the `defaults` in a list of changes.
- That `/orders` replies with the right two orders, and the reason that's given for a refused quote.
- Which deleted dishes, departed options and parts a PUT may name, and what starts and ends a batch.
- Who may see and change what. A generated test tries each of a restaurant's routes as another restaurant's staff, as a cook and as someone who has left.
- That `GET /staff` says who added each person, as drawn owners add and remove each other.
- That other sites' pages can call the guests' routes, and can't call a sample of the others.
- That a guest can't tell an item that's off the menu from one that was deleted.
- That a merge happens whole or not at all, when the server is killed or loses its database.
- That the catalog's tag follows its body, and that an edit with an old tag changes nothing, on drawn edits and for each pair of edits that race.
- Reads and writes that arrive at the same time, and that generated requests get no 500.
- That no request has Postgres read more than three times the rows that are stored, whether its statistics are missing, current or older than the restaurant (test/rows_read.py), or from when it was tiny (test/rows_read_grown.py). An `If-Match` adds what `GET /catalog` reads to that. test/after_import.py times the menu and a stock PUT straight after a large import.
- A new restaurant at every limit, with drawn prices and ingredients, in test/largest.py. There's no cache, so on a four-core machine a read then takes up to about a second, and a write that replies with changes takes 1 to 2 s. The test fails if a request takes over 5 s on three tries. test/largest_recipes.py gives that restaurant the largest recipes too, and merges a duplicate that nearly everything names. test/deepest.py has a chain of 1,000.

Those scripts need Python 3 and psql.

## What's checked at run time
The database itself refuses a negative price, a batch of something that's marked as gone, and the deletion of an ingredient or a group that's in use. So a merge can't leave anything naming the duplicate.
