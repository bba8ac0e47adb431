import ./diner
import ./drawn { Steps }
import ./model

test "losing an ingredient takes items off, and changes the prices and defaults of the rest" {
  expect between(diner.catalog(), diner.catalog(gone: ["potato"])) == Changes {
    taken_off: [:option("sides", "fries"), :option("sides", "hash"), :dish("steak")],
    prices: [
      PriceChange { item: :dish("burger"), was_cents: 1000, now_cents: 1050 },
      PriceChange { item: :meal("lunch"), was_cents: 1720, now_cents: 1770 },
    ],
    defaults: [
      DefaultsChange { item: :dish("burger"), choice: "sides", was: ["fries"], now: ["slaw"] },
      DefaultsChange { item: :meal("lunch"), choice: "main", was: ["steak"], now: ["burger"] },
    ],
  }
}

test "a restock doesn't bring back what lacks another ingredient" {
  catalog = diner.catalog(gone: ["potato", "bacon", "cabbage"])
  expect if_restocked(catalog, "potato").brought_back
    == [:option("sides", "fries"), :dish("burger"), :meal("lunch")]
  expect if_restocked(catalog, "bacon") == Changes { brought_back: [:option("toppings", "bacon")] }
  expect if_restocked(catalog, "beef") == Changes {}
}

test "a drawn restaurant's changes are the model's" (seed: u64?, steps: Steps) {
  catalogs = drawn.history(seed, steps)
  for at in 1..catalogs.size {
    (before, after) = (catalogs[at - 1], catalogs[at])
    expect between(before, after) == model.changes(before, after)
  }
}
