# Notes

## Rules that must always hold
1. Whatever a guest sees on the menu can be ordered, with enough available options for every required choice.
2. Nothing that can be ordered is missing from the menu.
3. The advertised starting price is the price of the cheapest valid order, to the cent.
4. Restocking never reveals something that's hidden by hand, or that still needs an ingredient that isn't usable.
5. The defaults always make a valid order, and an owner's default is only replaced while it's unavailable.
6. Staff are told why each item is off the menu, and a restock brings back just what its preview said.
7. Nobody changes another restaurant's menu or sees its kitchen, and a cook changes nothing but stock. Batches count as stock, and guests see nothing of them or of recipes.
8. A guest can't tell a dish or set meal that's off the menu, for whatever reason, from one that doesn't exist. An order for either is refused as `unavailable`.
9. A request goes through the stored rows only a few times, however new the restaurant is, and however quickly it has grown.
10. A replacement that the guest needn't take is ticked only if that choice's replacements together cost no more than its missing defaults.
11. A set meal that has courses is shown or quoted only if some valid order of it has a dish.
12. Every body in GET /catalog can be sent straight back by its PUT, and that changes nothing.
13. Nothing is shown or quoted that needs an ingredient that isn't usable, however deep the missing part lies, and nothing is taken off while a batch or another part would do. An ingredient is *usable* if it isn't marked as gone, and it has no recipe, or a batch, or a usable part in each of its needs.
14. Restocking a part never makes usable what's marked as gone, or what still has an unmet need and no batch.
15. No ingredient is ever made from itself, even when edits arrive together.
16. After a merge, nothing names the duplicate, and whatever needed it needs the kept one.
17. A merge changes nothing else that an owner has written or hidden, and no other ingredient's stock or batch.
18. A merge happens whole or not at all.
19. An edit that names an out-of-date catalog changes nothing, even when edits arrive together. The catalog's tag changes just when the body of GET /catalog does.

## Other rules
- A missing default is replaced by the cheapest available pick that isn't ticked yet, and a tie goes to the one listed first. The owner's default returns when it's available again. Too few defaults are made up to the choice's minimum in the same way.
- Spares that are needed to reach the minimum are ticked whatever they cost. Beyond it, ticking stops before the first spare that would break rule 10.
- A missing option counts at its price, or at 0 if it has left its group. A missing or deleted dish counts at its supplement alone.
- A spare dish counts at the least that it adds, with its required options, and not with its own ticks. So if its own default is dearer than its cheapest option, a guest who touches nothing can pay more than before.
- A guest picks an option at most once in a choice, and a dish at most once in a course. For two of the same main, make two courses. A dish uses a group at most once.
- No price or supplement is negative, so an option never lowers a price.
- A dish that's hidden by hand is off in set meals too.
- An ingredient is either in stock or gone, with no quantities. A new one is in stock.
- Recording a batch also puts its ingredient in stock, and ending one leaves the stock mark alone. Marking an ingredient as gone ends its batch, and restocking it neither starts nor ends one. An ingredient with no recipe gets 409 `no_recipe` for either value.
- An owner's PUT keeps a batch, even if it changes the recipe, unless it leaves the ingredient with no recipe.
- A recipe that leads back to its own ingredient, by any part and whatever is in stock, gets 409 `circular`. So does a new ingredient that names itself. If it also names a part that doesn't exist, it gets 400 `unknown` instead.
- An ingredient that's a part of any recipe can't be deleted. Deleting any other forgets its own recipe and batch.
- A merge puts the kept ingredient in the duplicate's place. An option, a dish or a need that named both names it once, at the earlier place, and a recipe keeps needs that become alike. The kept one gains nothing of the duplicate's: not its recipe, stock mark or batch.
- A merge that would make the kept ingredient from itself, at any depth, gets 409 `circular` and changes nothing.
- A PUT that leaves out `made_from` drops the recipe without asking, and so does a merge with the duplicate's.
- A merge with a well-formed body gets 404 if the duplicate doesn't exist. Otherwise it gets 400 `unknown` if `into` doesn't, and 400 if they're the same. So a merge that's sent again gets 404.
- `missing_ingredients` names an item's own ingredients that aren't usable, and `gone_ingredients` just those that are marked as gone.
- `cannot_make` has each ingredient with no batch and a need that has no usable part, even if it's also marked as gone. Its `unmet` is those needs, as written. Its `waiting_for` has each gone part that's reached by following unmet needs down, also through gone parts, once and in order of creation.
- The four PUTs, their DELETEs and a merge heed `If-Match`. Stock, batches, hiding and staff ignore it.
- A 412 comes after the refusal of a caller or of a malformed body, and before any other. `If-Match: *` always passes, and a weak, unquoted or empty tag never does. `If-None-Match` is ignored unless it's `*`. An edit that's undone brings the earlier tag back.
- A PUT never changes whether something is in stock or hidden. Deleting an item, or leaving an option out of its group, forgets that it was hidden.
- A PUT may only name ingredients, groups, options and dishes that exist, or it gets 400. But it may keep a deleted dish that the stored meal lists in that same course, and a departed option that the stored dish has as a default of that same choice.
- A set meal goes on listing a deleted dish until a PUT leaves it out, so that staff can see why a course is short. A new dish with the same id takes its place. A dish keeps a default that has left its group in the same way.
- A set meal whose courses are all optional takes an empty order while one of its dishes is left in a course whose `max` isn't 0. With none left, staff get `no_dishes_left`, after any `hidden_by_hand`. It names each dish that's `unavailable` or `deleted` once, whatever its course's `max`, in the order first listed. A meal with a required course gets `too_few_dishes` instead, and one with no courses stays on sale.
- A choice may need more picks than its group has. The dish is saved, and stays off the menu.
- The menu leaves out an optional choice that has nothing left, and a group that no dish on it uses. A suggested order still names such a choice, with no picks. Staff's reports count an option as on the menu whenever it's available.
- Things are listed in the order in which they were created, and options, choices and courses in the order in which they were written.
- Ids have 1 to 40 lower-case letters, digits or hyphens, and names up to 100 characters. A price is from 0 to 100,000,000 cents, in the restaurant's own currency.
- A restaurant has at most 200 staff, 1,000 ingredients, 100 groups, 500 dishes and 100 set meals. A group has at most 50 options, an option or a dish 30 ingredients, a dish 10 choices, a meal 10 courses, a course 50 dishes, and a choice 20 picks.
- A recipe has at most 10 needs, and a need has 1 to 5 parts, none twice. Two needs may share a part, and recipes may go to any depth.
- A request's body is at most 2 MB. The largest possible order fits, unless its JSON is indented.
- Guests' requests aren't limited, and menus aren't cached.
- Removing an owner ends only their own token, and changes nobody's `added_by`. That's only in GET /staff, and not in the reply to POST /staff.
- Sending POST /staff twice adds two people, even with an idempotency key.
- A lost token is replaced by removing the person and adding them again. The host can't be removed. A restaurant can't be renamed or deleted.
