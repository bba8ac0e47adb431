# Reviews

## 2027-01-09, at ee980f4
**No bug found.** All of this was sent to the running server, on Postgres.

- 30,000 drawn edits in 120 restaurants, 1,010 of them accepted merges, with many tied prices. After each, the reply, menu, catalog and report matched a model written for this review. So did the previews, suggested orders and quotes that were sampled.
- Odd ids (`null`, `-`, `merge`), odd names (NUL, half a surrogate, quotes), repeated and misspelled fields, and prices that aren't whole numbers. Each was accepted, or refused with a 4xx.
- The staff's routes as a stranger, a cook, a removed owner and another restaurant's owner.
- 60 rounds of merges, recipes, batches, stock and reads from 24 callers at once. None made a circle, lost an ingredient or got a 5xx.
- A restaurant at every limit, with the largest recipes, where no request sent alone took over 2.1 s. Killing the server during a merge there changed nothing, and the merge worked after a restart. Callers that stalled while sending or reading held nobody up.
- README.md's examples.

### For the owner to decide
Each of these follows README.md, NOTES.md or a ticket, but could hurt someone. The worst is first.

1. **A removed owner can keep their access.** An owner adds a second owner, keeps that token, and is removed. The second token still works, and `GET /staff` doesn't say who added whom. Should it say, or should those tokens end too?
2. **A missing dish can raise an untouched bill.** Lunch (1,000) has an optional course with soup as its default, and steak, both with no supplement. Steak needs one side: fries (0), or its default, lobster (900). When soup goes, steak and lobster are ticked, and the default order goes from 1,000 to 1,900. Should a spare dish count with its own defaults?
3. **A dish can come back although its part is still gone.** Slaw needs mayonnaise, which is made from egg, and egg is gone. Merging mayonnaise into a mayo that has no recipe brings slaw back, which the reply does say. A PUT that only means to rename, and leaves out `made_from`, drops the recipe too, and replies with a bare 204. Should either ask first?
4. **A new dish takes over a deleted one's place.** Delete soup from that lunch's restaurant, and later create a 4,000 dish with the id `soup`. It's at once lunch's default, at the old supplement of 0, and nothing says so.
5. **One busy restaurant slows the others.** While 64 guests read the largest menu at once, an empty restaurant's menu took 10 s. During 30 stock PUTs at once on the largest, it took 8 s, and 8 of the PUTs got 503 after 30 s, having changed nothing. Guests need no token. Should there be a limit for each restaurant, or a cache?
6. **A set meal can be sold with nothing that a guest could pick.** Give it a course of steak with `max` 0, and an optional course of soup, and hide soup. An empty order is still quoted at 1,000, while one with steak gets 422 `too_many`. Should a course with `max` 0 count as having nothing left?
