fn sides() -> Offers {
  Map.of_pairs([("fries", 300), ("slaw", 100), ("rice", 200), ("beans", 100)])
}

test "the cheapest picks come first, and a tie goes to the one that's listed first" {
  expect cheapest(sides(), 0) == some([])
  expect cheapest(sides(), 1) == some(["slaw"])
  expect cheapest(sides(), 3) == some(["slaw", "beans", "rice"])
  expect cheapest(sides(), 5) is none
  expect cheapest(Map(), 0) == some([])
}

test "a default stays while it's on offer, however dear" {
  expect defaults(sides(), ["fries"], 1, 0) == ["fries"]
  expect defaults(sides(), [], 0, 0) == []
}

test "a missing default is replaced by the cheapest offer that isn't ticked already" {
  expect defaults(sides(), ["salad"], 0, 100) == ["slaw"]
  expect defaults(sides(), ["salad", "slaw"], 1, 100) == ["slaw", "beans"]
  expect defaults(Map(), ["salad"], 0, 100) == []
}

test "a spare that's needed comes out of the budget too, and can leave none for a later one" {
  expect defaults(sides(), ["salad", "corn"], 1, 0) == ["slaw"]
  expect defaults(sides(), ["salad", "corn"], 1, 199) == ["slaw"]
  expect defaults(sides(), ["salad", "corn"], 1, 200) == ["slaw", "beans"]
}

test "a free spare replaces a free default, and a large budget buys no extra ticks" {
  expect defaults(Map.of_pairs([("salt", 0)]), ["pepper"], 0, 0) == ["salt"]
  expect defaults(sides(), ["salad"], 0, 9000) == ["slaw"]
}

test "too few defaults are made up to what's required" {
  expect defaults(sides(), ["rice"], 2, 0) == ["rice", "slaw"]
}
