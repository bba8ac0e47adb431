# Reviews
The bug and the cases in both of these reviews have since been fixed, or settled as rules in NOTES.md.

## 2027-01-09, at ee980f4
**No bug found.** All of this was sent to the running server, on Postgres.

- 30,000 drawn edits in 120 restaurants, 1,010 of them accepted merges, with many tied prices. After each, the reply, menu, catalog and report matched a model written for this review. So did the previews, suggested orders and quotes that were sampled.
- Odd ids (`null`, `-`, `merge`), odd names (NUL, half a surrogate, quotes), repeated and misspelled fields, and prices that aren't whole numbers. Each was accepted, or refused with a 4xx.
- The staff's routes as a stranger, a cook, a removed owner and another restaurant's owner.
- 60 rounds of merges, recipes, batches, stock and reads from 24 callers at once. None made a circle, lost an ingredient or got a 5xx.
- A restaurant at every limit, with the largest recipes, where no request sent alone took over 2.1 s. Killing the server during a merge there changed nothing, and the merge worked after a restart. Callers that stalled while sending or reading held nobody up.
- README.md's examples.

### For the owner to decide
Each of these follows README.md, NOTES.md or a ticket, but could hurt someone. The worst is first.

1. **A removed owner can keep their access.** An owner adds a second owner, keeps that token, and is removed. The second token still works, and `GET /staff` doesn't say who added whom. Should it say, or should those tokens end too?
2. **A missing dish can raise an untouched bill.** Lunch (1,000) has an optional course with soup as its default, and steak, both with no supplement. Steak needs one side: fries (0), or its default, lobster (900). When soup goes, steak and lobster are ticked, and the default order goes from 1,000 to 1,900. Should a spare dish count with its own defaults?
3. **A dish can come back although its part is still gone.** Slaw needs mayonnaise, which is made from egg, and egg is gone. Merging mayonnaise into a mayo that has no recipe brings slaw back, which the reply does say. A PUT that only means to rename, and leaves out `made_from`, drops the recipe too, and replies with a bare 204. Should either ask first?
4. **A new dish takes over a deleted one's place.** Delete soup from that lunch's restaurant, and later create a 4,000 dish with the id `soup`. It's at once lunch's default, at the old supplement of 0, and nothing says so.
5. **One busy restaurant slows the others.** While 64 guests read the largest menu at once, an empty restaurant's menu took 10 s. During 30 stock PUTs at once on the largest, it took 8 s, and 8 of the PUTs got 503 after 30 s, having changed nothing. Guests need no token. Should there be a limit for each restaurant, or a cache?
6. **A set meal can be sold with nothing that a guest could pick.** Give it a course of steak with `max` 0, and an optional course of soup, and hide soup. An empty order is still quoted at 1,000, while one with steak gets 422 `too_many`. Should a course with `max` 0 count as having nothing left?

## 2027-01-09, at 317a2e0
**One bug found.** This looked where the review above didn't. All of it was sent to the built server, on Postgres 15.

### Bug: the first restaurant's menu times out after an import
It ends by itself within about a minute, and loses no data.

**Input.** Use an empty database, with autovacuum on and at its defaults. Everything is sent over HTTP.
1. Open one restaurant, with the ingredients `i0` to `i29`.
2. PUT the group `g0`, with the options `o0` to `o4`, each needing `i0` to `i11`.
3. Wait up to a minute, until `pg_stat_user_tables` has a `last_autoanalyze` for `option_ingredient`.
4. PUT `g1` to `g99`, each with the options `o0` to `o49`, and each of those needing all 30 ingredients. That takes 4 s.
5. At once, send both `GET /menu` and `PUT /ingredients/i0/stock` with `{"in_stock": false}`.

**Right answer.** Both get 200, in a second or two. Rule 9 in NOTES.md says that a request goes through the stored rows only a few times, however new the restaurant is, and README.md says at most three.

**What it did.** After 30 s the menu got 504 and the stock PUT got 503, leaving `i0` in stock. Between them they had Postgres read 872,560,071 rows of a table that holds 148,560. After its next automatic analysis, 61 s after the import began, they took 0.2 s and 0.3 s.

A smaller import breaks the rule too. With 59 more groups of 40 options, each needing 12 ingredients, one menu took 4 s and read 67,147,140 rows, of 28,380. With 29 more of 20 that need 8, it took 0.2 s and read 2,756,420, of 4,700. With autovacuum off and `analyze` run by hand for step 3, a first group of 1, 2 or 5 options with 12 ingredients each also gave 504, and one of 20 with 3 each didn't. Nor did importing a second restaurant beside a small one.

### Also tried, with no bug
- Three copies of the server, started together on an empty database. Across them: 150 races to close a circle of recipes, 100 of two owners removing each other, and races past the limits on staff and groups.
- 11,700 menus read during writes, with every database connection cut a few times a second for half of the time. None mixed two versions, and the only errors were 503s.
- An upgrade, with data, from the build at ae623f6, which has no recipes.
- 825 requests by a guest, each sent to four restaurants in which one dish was hidden, out of stock, short of options or deleted. The replies were the same to the byte.
- Every default replaced at once at every limit, which makes an 11 MB reply, and bodies of up to 2 MB that are all ids. None took over 1.9 s.
- Paging through 563 restaurants, `null` and escaped keys in bodies, wrong content types, encoded paths, and query strings that name another restaurant.

### For the owner to decide
The six cases above are still open. These are new, and each was seen. The worst is first.

1. **An edit from an old copy silently undoes a newer one.** One owner adds nuts to cake, and cake goes off the menu when nuts run out. Another changes its price, in a body that they read earlier. That gets 204, and cake is back on sale without its nuts listed. `If-Match` and `If-None-Match: *` are ignored, so creating a dish under an id that's taken also replaces it. Should a PUT be able to say which version it replaces?
2. **An older build sells what can't be made.** The build at ae623f6 still starts on today's database, and ignores recipes. With egg gone, it showed slaw, which needs mayo, which is made from egg. Should a build from before recipes refuse to start?
3. **A hidden option can come back unannounced.** Leave it out of its group's PUT by mistake, and then send the whole group again. Both get a bare 204, and guests see the option. Should it stay hidden, or should the reply say so?
4. **A retried `POST /staff` adds a second owner,** even with the same idempotency key. Only their ids differ in `GET /staff`, so removing "Ann" can leave her working token. Should a repeat be refused?
5. **A restaurant's own website can't read its menu from a browser,** unless a proxy serves both. A reply to another origin has no `Access-Control-Allow-Origin`, and a quote's preflight gets 405. Should the guests' routes allow any origin?
