// Sample restaurants that several files' scenes open. Unless it's given an id, each is "diner".
import json
import ./catalog { Choice, Dish }
import ./diner
import ./helpers { Team, open_restaurant, open_serving, recipe, write_catalog }

// Opens a restaurant, and writes the diner's catalog to it.
pub fn open_diner(id: Str = "diner") -> Team {
  team = open_restaurant(id)
  write_catalog(team.owner, id, diner.catalog())
  team
}

pub const cheese_or_bacon: Str = `
  {"name": "Toppings", "options": {
    "cheese": {"name": "Cheese", "ingredients": ["milk"]},
    "bacon": {"name": "Bacon", "price_cents": 250}}}
  `

// Its one dish is a burger at 900, which has this choice of these toppings.
pub fn open_burger_bar(toppings: Str, choice: Choice) -> Team {
  burger = Dish { name: "Burger", price_cents: 900, choices: Map.of_pairs([("toppings", choice)]) }
  open_serving([
    ("ingredients/milk", `{"name":"Milk"}`),
    ("groups/toppings", toppings),
    ("dishes/burger", json.encode(burger)),
  ])
}

// It makes its own mayo, for the slaw that's all of its lunch, and aioli from that for a dip.
pub fn open_chip_shop() -> Team {
  open_serving([
    ("ingredients/egg", `{"name":"Egg"}`),
    ("ingredients/sunflower", `{"name":"Sunflower oil"}`),
    ("ingredients/rapeseed", `{"name":"Rapeseed oil"}`),
    ("ingredients/garlic", `{"name":"Garlic"}`),
    ("ingredients/mayo", recipe("Mayonnaise", `[["egg"],["sunflower","rapeseed"]]`)),
    ("ingredients/aioli", recipe("Aioli", `[["mayo"],["garlic"]]`)),
    (
      "groups/dips",
      `
        {"name": "Dips", "options": {
          "white": {"name": "White", "price_cents": 50, "ingredients": ["aioli"]},
          "ketchup": {"name": "Ketchup", "price_cents": 80}}}
        `,
    ),
    (
      "dishes/fries",
      `
        {"name": "Fries", "price_cents": 400, "choices": {
          "dips": {"min": 1, "max": 1, "defaults": ["white"]}}}
        `,
    ),
    ("dishes/slaw", `{"name":"Slaw","price_cents":300,"ingredients":["mayo"]}`),
    (
      "meals/lunch",
      `
        {"name": "Lunch", "price_cents": 1000, "courses": {
          "main": {"name": "Main", "choice": {"min": 1, "max": 1}, "dishes": {"slaw": {}}}}}
        `,
    ),
  ])
}

// Its one set meal is a lunch at 1,200, whose soup and cake are both optional.
pub fn open_lunch_room() -> Team {
  open_serving([
    ("ingredients/leek", `{"name":"Leek"}`),
    ("dishes/soup", `{"name":"Soup","price_cents":500,"ingredients":["leek"]}`),
    ("dishes/cake", `{"name":"Cake","price_cents":400}`),
    (
      "meals/lunch",
      `
        {"name": "Lunch", "price_cents": 1200, "courses": {
          "starter": {"name": "Starter", "choice": {"min": 0, "max": 1}, "dishes": {"soup": {}}},
          "dessert": {"name": "Dessert", "choice": {"min": 0, "max": 1}, "dishes": {"cake": {}}}}}
        `,
    ),
  ])
}

// It has both egg and eggs. The omelette needs the first, and fried and the mayo need the second.
pub fn open_breakfast_bar() -> Team {
  open_serving([
    ("ingredients/egg", `{"name":"Egg"}`),
    ("ingredients/eggs", `{"name":"Eggs"}`),
    ("ingredients/oil", `{"name":"Oil"}`),
    ("ingredients/bread", `{"name":"Bread"}`),
    ("ingredients/mayo", recipe("Mayo", `[["eggs"],["oil"]]`)),
    (
      "groups/toppings",
      `
        {"name": "Toppings", "options": {
          "fried": {"name": "Fried", "price_cents": 100, "ingredients": ["eggs"]},
          "beans": {"name": "Beans", "price_cents": 150}}}
        `,
    ),
    (
      "dishes/toast",
      `
        {"name": "Toast", "price_cents": 400, "ingredients": ["bread"], "choices": {
          "toppings": {"min": 1, "max": 1, "defaults": ["fried"]}}}
        `,
    ),
    ("dishes/omelette", `{"name":"Omelette","price_cents":700,"ingredients":["egg"]}`),
    ("dishes/slaw", `{"name":"Slaw","price_cents":300,"ingredients":["mayo"]}`),
    (
      "meals/lunch",
      `
        {"name": "Lunch", "price_cents": 1000, "courses": {
          "main": {"name": "Main", "choice": {"min": 1, "max": 1}, "dishes": {"slaw": {}}}}}
        `,
    ),
  ])
}
