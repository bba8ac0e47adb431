// A small restaurant for tests, written as its owner would send it.
import json
import ./catalog { Catalog, Dish, Group, Ingredient, Meal }
import ./names { Id }

pub const ingredients: List<Id> = ["beef", "bun", "potato", "cabbage", "cheddar", "bacon", "leek"]

pub const groups: Str = `
  {
  "sides": {"name": "Sides", "options": {
    "fries": {"name": "Fries", "price_cents": 100, "ingredients": ["potato"]},
    "slaw": {"name": "Slaw", "price_cents": 150, "ingredients": ["cabbage"]},
    "hash": {"name": "Hash", "price_cents": 325, "ingredients": ["potato", "bacon"]}}},
  "toppings": {"name": "Toppings", "options": {
    "cheese": {"name": "Cheese", "price_cents": 50, "ingredients": ["cheddar"]},
    "bacon": {"name": "Bacon", "price_cents": 200, "ingredients": ["bacon"]}}}
  }
  `

pub const dishes: Str = `
  {
  "burger": {"name": "Burger", "price_cents": 900, "ingredients": ["beef", "bun"], "choices": {
    "sides": {"min": 1, "max": 1, "defaults": ["fries"]},
    "toppings": {"min": 0, "max": 2}}},
  "steak": {"name": "Steak", "price_cents": 1800, "ingredients": ["beef"], "choices": {
    "sides": {"min": 2, "max": 3, "defaults": ["hash", "slaw"]}}},
  "soup": {"name": "Soup", "price_cents": 500, "ingredients": ["leek"]}
  }
  `

pub const meals: Str = `
  {
  "lunch": {"name": "Lunch", "price_cents": 1500, "courses": {
    "starter": {"name": "Starter", "choice": {"min": 0, "max": 1}, "dishes": {"soup": {}}},
    "main": {"name": "Main", "choice": {"min": 1, "max": 1, "defaults": ["steak"]},
      "dishes": {"steak": {}, "burger": {"supplement_cents": 120}}}}},
  "supper": {"name": "Supper", "price_cents": 700, "courses": {
    "main": {"name": "Main", "choice": {"min": 1, "max": 1}, "dishes": {"soup": {}}}}}
  }
  `

// The diner, with everything in stock but what's `gone`.
pub fn catalog(gone: [Str] = []) -> Catalog {
  Catalog {
    ingredients: Map.of(ingredients, id => (id, Ingredient { name: id })),
    groups: json.decode<Map<Id, Group>>(groups),
    dishes: json.decode<Map<Id, Dish>>(dishes),
    meals: json.decode<Map<Id, Meal>>(meals),
    in_stock: Set.of(ingredients.filter(id => not gone.has(id))),
  }
}
