// A slow, plain version of the menu for tests. It lists the price of every order that could be
// made, and calls none of the code that it checks.
import ./catalog { Catalog, Choice, Item }
import ./names { Id }

// The price of each way to make a choice, given the prices that each candidate can have.
fn choice_prices(choice: Choice, candidates: [Set<Int>]) -> Set<Int> {
  var ways = Set.of([(0, 0)])  // How many are picked, and what they cost.
  for prices in candidates {
    for (count, total) in ways.keys() {
      for price in prices { ways.add((count + 1, total + price)) }
    }
  }

  Set.of(ways.keys().filter(way => choice.min <= way.0 <= choice.max).map(way => way.1))
}

fn sums(totals: Set<Int>, prices: Set<Int>) -> Set<Int> {
  Set.of(totals.keys().flat_map(total => prices.keys().map(price => total + price)))
}

fn is_blocked(catalog: Catalog, item: Item, ingredients: [Id]) -> Bool {
  catalog.hidden.has(item) or ingredients.any(id => not catalog.in_stock.has(id))
}

fn dish_prices(catalog: Catalog, id: Id, base: Int) -> Set<Int> {
  dish = catalog.dishes.get(id) else return Set()
  if is_blocked(catalog, :dish(id), dish.ingredients) { return Set() }

  var totals = Set.of([base])
  for group, choice in dish.choices {
    options =
      catalog.groups[group].options.map((option, _) => prices(catalog, :option(group, option)))
    totals = sums(totals, choice_prices(choice, options))
  }

  totals
}

// It's empty if the item can't be ordered.
pub fn prices(catalog: Catalog, item: Item) -> Set<Int> {
  match item {
    :option(group, id) => {
      option = catalog.groups[group].options[id]
      if is_blocked(catalog, item, option.ingredients) {
        Set()
      } else {
        Set.of([Int(option.price_cents)])
      }
    }
    :dish(id) => dish_prices(catalog, id, catalog.dishes[id].price_cents)
    :meal(id) => {
      if is_blocked(catalog, item, []) { return Set() }
      var totals = Set.of([Int(catalog.meals[id].price_cents)])
      for _, course in catalog.meals[id].courses {
        dishes =
          course.dishes.map((dish, serving) => dish_prices(catalog, dish, serving.supplement_cents))
        totals = sums(totals, choice_prices(course.choice, dishes))
      }

      totals
    }
  }
}

// Every item, with its lowest price if it can be ordered.
pub fn lowest_prices(catalog: Catalog) -> Map<Item, Int?> {
  var items = List<Item>()
  for group_id, group in catalog.groups {
    for id, _ in group.options { items.push(:option(group_id, id)) }
  }

  for id, _ in catalog.dishes { items.push(:dish(id)) }
  for id, _ in catalog.meals { items.push(:meal(id)) }
  Map.of(items, item => (item, prices(catalog, item).keys().min()))
}
