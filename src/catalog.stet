// All that a restaurant has written down: what it sells, what's in stock and what's hidden by hand.
// Nothing here is worked out, so nothing can go stale. menu.stet works out what guests see.
import json { Json }
import ./names { Id, Name }

pub type Cents = Int where 0 <= it <= 100_000_000
pub type PickCount = Int where 0 <= it <= 20

pub type Ids = List<Id>
  where it.size <= 30 and Set.of(it).size == it.size, "must have at most 30 ids, and none twice"

// The parts of which any one will do. Each is another ingredient.
pub type Need = List<Id>
  where 1 <= it.size <= 5 and Set.of(it).size == it.size, "must have 1 to 5 parts, and none twice"

// It's empty for an ingredient that the kitchen doesn't make itself.
pub type Recipe = List<Need> where it.size <= 10, "must have at most 10 needs"

pub data Ingredient is Json { name: Name, made_from: Recipe = [] }

pub fn Ingredient.parts(self) -> List<Id> { @made_from.flat_map(need => need) }

pub data Option is Json { name: Name, price_cents: Cents = 0, ingredients: Ids = [] }

pub type Options = Map<Id, Option> where it.size <= 50, "must have at most 50 options"

// Options that any number of dishes can share, such as sides or sauces.
pub data Group is Json { name: Name, options: Options }

// How many different things a guest picks, and which the owner would have ticked for them.
pub data Choice is Json { min: PickCount, max: PickCount, defaults: Ids = [] }
  where min <= max and defaults.size <= max, "must have a max that allows its min and its defaults"

pub type Choices = Map<Id, Choice> where it.size <= 10, "must have at most 10 choices"

// Each choice is under the id of the group that it picks from.
pub data Dish is Json {
  name: Name,
  price_cents: Cents,
  ingredients: Ids = [],
  choices: Choices = Map(),
}

// In a set meal, a dish costs its supplement and its options, but not its own price.
pub data Serving is Json { supplement_cents: Cents = 0 }

// A dish that's deleted stays listed here, so that staff can be told why a course is short.
pub type Servings = Map<Id, Serving> where it.size <= 50, "must have at most 50 dishes"

pub data Course is Json { name: Name, choice: Choice, dishes: Servings }

pub type Courses = Map<Id, Course> where it.size <= 10, "must have at most 10 courses"

pub data Meal is Json { name: Name, price_cents: Cents, courses: Courses }

// Something that can be on or off the menu.
pub type Item = option(group: Id, id: Id) | dish(Id) | meal(Id)
pub Item is Json

pub data Catalog {
  ingredients: Map<Id, Ingredient> = Map(),
  groups: Map<Id, Group> = Map(),
  dishes: Map<Id, Dish> = Map(),
  meals: Map<Id, Meal> = Map(),
  in_stock: Set<Id> = Set(),
  batches: Set<Id> = Set(),  // The ingredients of which some is ready made.
  hidden: Set<Item> = Set(),
}

// Every item, whether or not it can be ordered.
pub fn Catalog.items(self) -> List<Item> {
  claim every item: Item { result.has(item) == has_item(self, item) }

  @option_items() + @dishes.keys().map(id => Item.dish(id)) + @meals.keys().map(id => Item.meal(id))
}

fn Catalog.option_items(self) -> List<Item> {
  claim every item: Item {
    result.has(item) == (item is :option(_, _) and has_item(self, item))
  }

  var items = List<Item>()
  for group, found in @groups {
    invariant every item: Item {
      items.has(item) == (item is :option(done, _) and not _rest.has(done) and has_item(self, item))
    }

    items.append(items_of(group, found))
  }

  items
}

fn items_of(key: Id, group: Group) -> List<Item> {
  claim every item: Item {
    result.has(item) == (item is :option(its, id) and its == key and group.options.has(id))
  }

  group.options.keys().map(id => Item.option(key, id))
}

pub spec fn has_item(catalog: Catalog, item: Item) -> Bool {
  match item {
    :option(group, id) => catalog.groups.get(group) is some(found) and found.options.has(id)
    :dish(id) => catalog.dishes.has(id)
    :meal(id) => catalog.meals.has(id)
  }
}

// Whether the item itself can be served, leaving aside any choices that it needs.
pub fn Catalog.can_serve(self, item: Item, ingredients: [Id], usable: Set<Id>) -> Bool {
  not @hidden.has(item) and ingredients.all(id => usable.has(id))
}

// The catalog as it would be if this one ingredient came back.
pub fn Catalog.restocked(self, ingredient: Id) -> Catalog {
  claim is_restock(self, result, ingredient)

  var in_stock = copy @in_stock
  in_stock.add(ingredient)
  Catalog { ..copy self, in_stock }
}

pub spec fn is_restock(before: Catalog, after: Catalog, ingredient: Id) -> Bool {
  identical(after.ingredients, before.ingredients)
    and identical(after.groups, before.groups)
    and identical(after.dishes, before.dishes)
    and identical(after.meals, before.meals)
    and identical(after.batches, before.batches)
    and identical(after.hidden, before.hidden)
    and every id: Id {
      after.in_stock.has(id) == (id == ingredient or before.in_stock.has(id))
    }
}
