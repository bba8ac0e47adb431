import json
import ./diner
import ./drawn { Steps }
import ./model

test "a menu doesn't mention what can't be ordered" {
  shown =
    json.encode(view_menu("Diner", diner.catalog(gone: ["potato", "leek", "cheddar", "bacon"])))
  for word in ["fries", "hash", "steak", "soup", "supper", "starter", "toppings"] {
    expect not shown.contains(word)
  }
}

test "a drawn restaurant's menu is the model's" (seed: u64?, steps: Steps) {
  for catalog in drawn.history(seed, steps) {
    expect view_menu("Drawn", catalog) == model.menu("Drawn", catalog)
  }
}
