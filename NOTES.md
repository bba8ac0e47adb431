# Notes

## Rules that must always hold
1. The menu has just what can be ordered: all of it, and nothing that lacks enough available options for a required choice.
2. The advertised starting price is the price of the cheapest valid order, to the cent.
3. Nothing is shown or quoted that needs an ingredient that isn't *usable* (README.md), however deep the missing part lies, and nothing is taken off while a batch or another part would do.
4. A set meal that has courses is shown or quoted only if some valid order of it has a dish.
5. Restocking never reveals what's hidden by hand or still needs an ingredient that isn't usable. Nor does it make usable anything that's still marked as gone, or that has an unmet need and no batch.
6. The defaults always make a valid order, and an owner's default is only replaced while it's unavailable. A replacement that the guest needn't take is ticked only if that choice's replacements together cost no more than its missing defaults.
7. Staff are told why each item is off the menu, and a restock brings back just what its preview said.
8. Nobody changes another restaurant's menu or sees its kitchen, and a cook changes nothing but stock and batches. Guests see nothing of batches or recipes.
9. A guest can't tell a dish or set meal that's off the menu, for whatever reason, from one that doesn't exist. An order for either is refused as `unavailable`.
10. No ingredient is ever made from itself, even when edits arrive together.
11. A merge happens whole or not at all. Afterwards nothing names the duplicate, and whatever needed it needs the kept one. It changes nothing else that an owner has written or hidden, and no other ingredient's stock or batch.
12. Every body in GET /catalog can be sent straight back by its PUT, and that changes nothing.
13. The catalog's tag changes just when the body of GET /catalog does. A PUT or a DELETE in the catalog, or a merge, changes nothing if it names an out-of-date tag, even when edits arrive together. Stock, batches, hiding and staff ignore the tag.
14. A request goes through the stored rows only a few times, however new the restaurant is, and however quickly it has grown.

## Other rules

### Choices and set meals
- Missing defaults are replaced, and too few are made up to the choice's minimum, by the cheapest available picks that aren't ticked yet. A tie goes to the one listed first. Up to the minimum they're ticked whatever they cost, and beyond it ticking stops before the first that would break rule 6. There a missing option counts at its price, or at 0 if it has left its group, and a missing or deleted dish at its supplement alone. A spare dish counts at its supplement plus its cheapest required options, whatever its own defaults cost.
- A guest picks an option at most once in a choice, and a dish at most once in a course. For two of the same main, make two courses. A dish uses a group at most once.
- A choice may need more picks than its group has. The dish is saved, and stays off the menu.
- A dish that's hidden by hand is off in set meals too.
- A set meal whose courses are all optional takes an empty order for as long as it's on the menu. One with no courses stays on sale.
- A suggested order names an optional choice that has nothing left, with no picks, though the menu leaves out such a choice, and any group that no dish on it uses.

### Stock and batches
- An ingredient is either in stock or gone, with no quantities. A new one is in stock.
- Recording a batch also puts its ingredient in stock, and ending one leaves the stock mark alone. Marking an ingredient as gone ends its batch, and restocking it neither starts nor ends one. An ingredient with no recipe gets 409 `no_recipe` for either value.

### What staff read
- `gone_ingredients` has just the ingredients that are marked as gone.
- `cannot_make` lists an ingredient even if it's also marked as gone, with its `unmet` needs as written. Its `waiting_for` has each gone part that's reached by following unmet needs down, also through gone parts, once and in order of creation.
- A set meal with nothing to pick gets `too_few_dishes` if it has a required course, and otherwise `no_dishes_left`, after any `hidden_by_hand`. That names each dish that's `unavailable` or `deleted` once, whatever its course's `max`, in the order first listed.
- Here and on the menu, things are listed in the order in which they were created, and options, choices and courses in the order in which they were written.

### Editing
- A PUT never changes whether something is in stock or hidden. Deleting an item, or leaving an option out of its group, forgets that it was hidden.
- An ingredient's PUT keeps its batch, even if it changes the recipe. One that leaves it with no recipe, as by leaving out `made_from`, ends the batch too. Deleting an ingredient forgets both, and is refused while it's a part of any recipe.
- A PUT may only name ingredients, groups, options and dishes that exist, or it gets 400. But a course goes on listing a deleted dish, and a choice a default that has left its group, until a PUT leaves it out of that same course or choice. A new dish or option with the same id takes its place.
- A recipe that leads back to its own ingredient, by any part and whatever is in stock, gets 409 `circular`. So does a new ingredient that names itself. If it also names a part that doesn't exist, it gets 400 `unknown` instead.
- A merge puts the kept ingredient in the duplicate's place. An option, a dish or a need that named both names it once, at the earlier place, and a recipe keeps needs that become alike. The kept one doesn't gain the duplicate's recipe.
- A merge with a well-formed body gets 404 if the duplicate doesn't exist, as when it's sent again. Otherwise it gets 400 `unknown` if `into` doesn't, and 400 if they're the same.
- A 412 comes after the refusal of a caller or of a malformed body, and before any other, with `out_of_date` before `taken`. `If-Match: *` always passes, and a weak, unquoted or empty tag never does. `If-None-Match` is ignored unless it's `*` on a PUT. An edit that's undone brings the earlier tag back.

### Restaurants and staff
- Each POST /staff adds a person, even if it repeats an idempotency key. Its reply has just their `id`, `name`, `role` and `token`.
- A lost token is replaced by removing the person and adding them again. The host can't be removed. A restaurant can't be renamed or deleted.

### Limits
- Ids have 1 to 40 lower-case letters, digits or hyphens, and names up to 100 characters. A price or a supplement is from 0 to 100,000,000 cents, in the restaurant's own currency, so an option never lowers a price.
- A restaurant has at most 200 staff, 1,000 ingredients, 100 groups, 500 dishes and 100 set meals. A group has at most 50 options, an option or a dish 30 ingredients, a dish 10 choices, a meal 10 courses, a course 50 dishes, and a choice 20 picks.
- A recipe has at most 10 needs, and a need has 1 to 5 parts, none twice. Two needs may share a part, and recipes may go to any depth.
- A request's body is at most 2 MB. The largest possible order fits, unless its JSON is indented.
