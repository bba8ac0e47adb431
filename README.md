# Taking It Off the Menu

This is an HTTP service that hosts the menus of several restaurants, and keeps them true as the kitchen runs out of things. It keeps its data in Postgres.

An owner writes down ingredients, groups of options, dishes and set meals. When a cook marks an ingredient as gone, or an owner hides or deletes something, the service follows that through the kitchen's own recipes to everything that needs it. It replaces missing defaults, hides only what can't be ordered, and updates each starting price. Guests read the menu and ask what an order would cost. Staff see why each item went, and what restocking one ingredient would bring back.

SPEC.md is the owner's brief, NOTES.md has the rules, and AGENTS.md says how to work on the code.

## Running it
You need Stet, Postgres 14 or later, and curl 7.82 or later. Paste the commands below into bash, in order, from the project's top folder.

First build the server, start it on a new development database, and wait until it answers. The *host* is whoever runs the service, and ADMIN_TOKEN is their token.

```sh
stet build
export ADMIN_TOKEN=$(openssl rand -hex 16)
DATA=$(mktemp -d) kit/bin/with-database tmp/main > tmp/server.log 2>&1 &
SERVER=$!
curl -fs --retry 60 --retry-delay 1 --retry-connrefused -o /dev/null 127.0.0.1:8080/healthz
```

As the host, open a diner and hire a cook. The diner sells a burger with one side, which is fries unless the guest picks slaw, and a lunch that's made of that burger.

```sh
R=127.0.0.1:8080/restaurants
api() { curl -sS -X "$2" "$R$3" -H "Authorization: Bearer $1" ${4:+--json "$4"} | awk 1; }
owner() { api "$ADMIN_TOKEN" "$@"; }
cook() { api "$COOK_TOKEN" "$@"; }

owner POST "" '{"id": "diner", "name": "The Diner"}'
COOK_TOKEN=$(owner POST /diner/staff '{"name": "Sam", "role": "cook"}' | sed 's/.*"token":"\([^"]*\)".*/\1/')
owner PUT /diner/ingredients/potato '{"name": "Potatoes"}'
owner PUT /diner/groups/sides '{"name": "Sides", "options": {
  "fries": {"name": "Fries", "price_cents": 100, "ingredients": ["potato"]},
  "slaw": {"name": "Slaw", "price_cents": 150}}}'
owner PUT /diner/dishes/burger '{"name": "Burger", "price_cents": 900,
  "choices": {"sides": {"min": 1, "max": 1, "defaults": ["fries"]}}}'
owner PUT /diner/meals/lunch '{"name": "Lunch", "price_cents": 700, "courses": {"main": {
  "name": "Main", "choice": {"min": 1, "max": 1}, "dishes": {"burger": {"supplement_cents": 50}}}}}'
```

A dish costs its price plus the options picked, so the burger starts at 1,000 cents. A set meal costs its price plus each picked dish's supplement and options, but not that dish's own price, so lunch starts at 850.

### When the potatoes go
The cook marks them as gone, and is told what that did to the menu. The replies here have line breaks added.

```sh
cook PUT /diner/ingredients/potato/stock '{"in_stock": false}'
```
```json
{"taken_off":[{"option":["sides","fries"]}],
 "brought_back":[],
 "prices":[{"item":{"dish":"burger"},"was_cents":1000,"now_cents":1050},
           {"item":{"meal":"lunch"},"was_cents":850,"now_cents":900}],
 "defaults":[{"item":{"dish":"burger"},"choice":"sides","was":["fries"],"now":["slaw"]}]}
```

A guest needs no token. Their menu now has no fries, slaw is the default, and both starting prices have risen.

```sh
curl -sS -w '\n' $R/diner/menu
```
```json
{"name":"The Diner",
 "dishes":[{"id":"burger","name":"Burger","from_cents":1050,"price_cents":900,
            "choices":[{"group":"sides","min":1,"max":1,"defaults":["slaw"]}]}],
 "meals":[{"id":"lunch","name":"Lunch","from_cents":900,"price_cents":700,
           "courses":[{"id":"main","name":"Main","min":1,"max":1,"defaults":["burger"],
                       "dishes":[{"id":"burger","supplement_cents":50}]}]}],
 "groups":[{"id":"sides","name":"Sides","options":[{"id":"slaw","name":"Slaw","price_cents":150}]}]}
```

They can ask what lunch with slaw would cost.

```sh
curl -sS -w '\n' $R/diner/menu/meals/lunch/quote --json '{"picks": {"main": {"burger": {"sides": ["slaw"]}}}}'
```
```json
{"total_cents":900}
```

The cook can ask why the fries are off, and what a delivery of potatoes would bring back.

```sh
cook GET /diner/off-menu
cook GET /diner/ingredients/potato/restock
```
```json
{"gone_ingredients":["potato"],"batches":[],"cannot_make":[],
 "off_menu":[{"item":{"option":["sides","fries"]},"name":"Fries",
              "reasons":[{"reason":"missing_ingredients","ingredients":["potato"]}]}]}

{"taken_off":[],
 "brought_back":[{"option":["sides","fries"]}],
 "prices":[{"item":{"dish":"burger"},"was_cents":1050,"now_cents":1000},
           {"item":{"meal":"lunch"},"was_cents":900,"now_cents":850}],
 "defaults":[{"item":{"dish":"burger"},"choice":"sides","was":["slaw"],"now":["fries"]}]}
```

### What the kitchen makes itself
An ingredient's `made_from` is a list of needs, and any one of a need's parts will do. A part may have a recipe too.

```sh
for part in egg sunflower rapeseed; do owner PUT /diner/ingredients/$part "{\"name\": \"$part\"}"; done
owner PUT /diner/ingredients/mayo '{"name": "Mayonnaise", "made_from": [["egg"], ["sunflower", "rapeseed"]]}'
cook PUT /diner/ingredients/mayo/batch '{"has_batch": true}'    # There's a tub in the fridge,
cook PUT /diner/ingredients/egg/stock '{"in_stock": false}'     # so mayo is still usable.
cook PUT /diner/ingredients/mayo/batch '{"has_batch": false}'   # Now it isn't,
cook GET /diner/off-menu                                        # and it's waiting for egg.
```

An ingredient is *usable* if it isn't marked as gone, and it has no recipe, or a batch, or a usable part in each of its needs. An option or a dish needs all of its ingredients to be usable.

### An ingredient that was entered twice
An owner merges the duplicate into the one to keep.

```sh
owner PUT /diner/ingredients/eggs '{"name": "Eggs"}'
owner POST /diner/ingredients/eggs/merge '{"into": "egg"}'
```

Every option, dish and recipe that named `eggs` now names `egg`. The duplicate is deleted, with its own recipe, stock mark and batch. If `egg` is made from `eggs`, at any depth, the merge gets 409 `circular` and changes nothing, so edit that recipe first.

That's the end of the example, so stop the server.

```sh
kill $SERVER
```

### In production
Run the program by itself, with ADMIN_TOKEN set, DATABASE_URL naming the database and HOSTS listing the server's names. It makes its own tables, and listens on 127.0.0.1:8080, or on HOST and PORT. It doesn't cache menus or limit guests' requests, so one busy restaurant can slow the others.

**Never run a build from before recipes.** It still starts on today's database, but it ignores recipes, and so sells what can't be made.

## Routes
The host calls `POST /restaurants` and `GET /restaurants`, and is an owner of each. An owner may do all that a cook may. These paths follow `/restaurants/:restaurant`.

| Who | Route | What it does |
|-|-|-|
| Anyone | `GET /menu` | What can be ordered, with defaults and `from_cents` |
| Anyone | `GET /menu/{dishes,meals}/:id/orders` | The item's cheapest order, and its default one |
| Anyone | `POST /menu/{dishes,meals}/:id/quote` | Prices an order, or gives 422 and why. Nothing is saved |
| Cook | `PUT /ingredients/:id/stock` | Takes `{"in_stock": false}` or `true` † |
| Cook | `PUT /ingredients/:id/batch` | Takes `{"has_batch": true}` or `false`, for one that has a recipe † |
| Cook | `GET /ingredients/:id/restock` | Previews a restock † |
| Cook | `GET /off-menu` | The ingredients that are gone, have a batch or can't be made, and every reason for each item that's off |
| Cook | `GET /catalog` | All that the owner has written, as the bodies of its PUTs. Each can be sent back as it is |
| Owner | `PUT /{ingredients,groups,dishes,meals}/:id` | Creates or replaces one |
| Owner | `DELETE /{ingredients,groups}/:id` | Gives 409 while something uses it |
| Owner | `POST /ingredients/:id/merge` | Takes `{"into": "egg"}`. All that named this duplicate then names `into`, and the duplicate is deleted † |
| Owner | `DELETE /{dishes,meals}/:id` | Deletes one † |
| Owner | `PUT /{dishes,meals,groups/:group/options}/:id/hidden` | Takes `{"is_hidden": true}` or `false` † |
| Owner | `GET /staff`, `POST /staff`, `DELETE /staff/:id` | Lists, adds and removes cooks and owners |

A web page on any origin may call the routes that are for anyone, and read their refusals. The others are closed to other origins.

† Replies with what's `taken_off` and `brought_back`, and the `prices` and `defaults` that change.

### Editing from a copy
`GET /catalog` has an `ETag`, which changes just when its body does, so stock, batches and hiding leave it alone. Send it back in `If-Match`, quotes and all, with a PUT or a DELETE of an ingredient, group, dish or meal, or with a merge. If anything in the catalog has changed since, that gets 412 `out_of_date` and changes nothing, so read it again.

A PUT with `If-None-Match: *` only creates, and gets 412 `taken` if its id is in use. With neither header, the last PUT wins.

### Removing an owner
**When you remove an owner, replace the tokens that they gave out.** Only their own token ends, and they were shown that of each person they added. In `GET /staff`, each person's `added_by` is the id of the owner who added them, even once that owner is removed, or `"host"`. Remove each person whom the leaver added, and add them again. Do the same for those whom any of *them* added, and so on down.

If an `added_by` is `null`, that person was added before this was recorded. If it's an id that's no longer listed, the leaver may have added and then removed that owner. Replace those tokens too, unless you know who gave them out.

## What's proved
`stet prove` checks these. They hold for every *catalog*, which is all that a restaurant has written, hidden and marked as gone. src/orders.stet defines a valid order, its price and the right defaults, and src/recipes.stet what's usable.

The proofs cover what's worked out from a catalog once it's loaded, and they don't rule out a 500. Loading and saving are only tested, and so is what each write changes, such as a stock PUT or a merge.

**Recipes** (src/recipes.stet and src/promises.stet)
- An ingredient counts as usable exactly when the rule above says so, however deep its recipe goes. A valid order needs all of its ingredients to be usable, so what follows covers recipes and batches.
- The check for circles catches any new recipe or merge that would leave an ingredient made from itself. It's only tested that each of those writes runs the check, that they take turns, and that the check never refuses a good one.

**The menu that guests read** (src/views.stet and src/promises.stet)
- Every dish and set meal on it has a valid order, and every one that has a valid order is on it.
- A set meal that has courses is on it, or quoted, only if some valid order of it has a dish. So a dish in a course whose `max` is 0 doesn't keep it on sale.
- Each starting price is exactly the price of that item's cheapest valid order.
- It shows each choice and course that has anything left, with the owner's limits. A group lists just its available options, and a course just its dishes that can be ordered, at their own prices and supplements.
- Its defaults make a valid order. Each of the owner's defaults stays while it's available, and missing ones are replaced by the cheapest that are left.
- Once a choice has its minimum, more replacements are added only while all of them together cost no more than the missing defaults. A replacement dish is counted with its cheapest options, and not with its default ones, so a set meal's default order can still get dearer.
- A quote is given for just the valid orders, and at their price (src/quotes.stet).

**Restocking one ingredient, with nothing else changed** (src/promises.stet)
- It reveals no option, dish or set meal that's hidden by hand, and no option or dish that needs an ingredient that's still gone or isn't usable.
- It makes nothing usable that's still marked as gone, or that has an unmet need and no batch.
- It never hides a dish or a set meal, or raises its starting price.

**What staff read** (src/reasons.stet and src/changes.stet)
- `GET /off-menu` lists just the items that are off the menu, each with at least one reason. For staff, an available option counts as on the menu, even if no dish offers it.
- Each reason is true. One about ingredients names just those of the item's own that aren't usable, and one about a choice or a course says how many it needs and how many are left. Its lists of what's `unavailable` and `deleted` are only tested.
- `cannot_make` has just the ingredients that have no batch and a need with no usable part, each with just those needs. What each is `waiting_for` is only tested.
- `taken_off` and `brought_back` have just the items that left or joined the menu. `prices` has just the starting prices that changed, among the items that stayed.
- A restock's preview has just the items that would come back and the starting prices that would change. It never brings back what's hidden by hand.

## What's only tested
`stet test --scripts` runs all of these tests. Its scripts need Python 3 and psql.

**Answers.** A slow model lists the price of every possible order (src/model.tests). The program is compared with it on drawn restaurants and drawn edits, both directly and through the running server. That covers:
- how the catalog is saved and loaded, and the JSON of each reply;
- what each write changes, what a merge refuses, and that a restock does what its preview said;
- the order of each list, that nothing is listed twice, which replacement wins a tie, and that the menu leaves out empty choices and unused groups;
- that an item has every reason that applies, and the parts of the staff's report and of a list of changes that aren't proved above;
- that sending back each body in `GET /catalog` changes nothing.

**Refusals.** Tests with chosen examples check the reason that's given for a refused quote, the order in which an edit is refused, the limits, and which deleted dishes, departed options and parts a PUT may name. They also check what starts and ends a batch, and which two orders `/orders` suggests. Generated requests check that none gets a 500.

**Access.** A generated test tries each of a restaurant's routes as another restaurant's staff, as a cook and as someone who has left. Another checks `added_by` as drawn owners add and remove each other. Examples check that a guest can't tell an item that's off the menu from one that was deleted, and that other sites' pages can call the guests' routes but not a sample of the others.

**Races and failures.** Tests send reads and writes at the same time. They check that the catalog's tag follows its body, and that an edit with an old tag changes nothing, on drawn edits and for each pair of edits that race. A merge is shown to happen whole or not at all when the server is killed or loses its database.

**Speed.** The scripts in test/ run the built server.
- rows_read.py checks that no request has Postgres read more than three times the rows that are stored, whether its statistics are missing, current or older than the restaurant. rows_read_grown.py does the same with statistics from when the restaurant was tiny. An `If-Match` adds what `GET /catalog` reads to that.
- largest.py fills a new restaurant to every limit, and fails if a request takes over 5 s on three tries. On a four-core machine a read there takes up to about a second, and a write that replies with changes takes 1 to 2 s.
- largest_recipes.py gives that restaurant the largest recipes too, and merges a duplicate that nearly everything names.
- deepest.py times a chain of 1,000 recipes, and after_import.py times the menu and a stock PUT straight after a large import.

## What's checked at run time
The database itself refuses a negative price, a batch of something that's marked as gone, and the deletion of an ingredient or a group that's in use. So a merge can't leave anything naming the duplicate.
