// The kitchens, services and orders that the tests of more than one subject use.
import ./tool { order, service }

pub const bread_toml = """
  [choices.bread]
  name = "Bread"
  min = 0
  options = [\{ name = "None", price = -0.50 }, \{ name = "Rye", price = 0.30 }]
  """

pub fn meal_toml(is_sold_out: Bool) -> Text {
  """
    [menus.burgers]
    name = "Burger Barn"
    dishes = [\{ name = "Meal", price = 9.50, choices = ["side"] }]

    [choices.side]
    name = "Side"
    options = [
      \{ name = "Fries", choices = ["size"], sold_out = {is_sold_out} },
      \{ name = "Salad", price = 0.75 },
      \{ name = "Slaw" },
    ]

    [choices.size]
    name = "Size"
    options = [\{ name = "Small" }, \{ name = "Large", price = 1.20 }]
    """
}

pub fn deep_and_text(options: Int = 5, text_items: Int = 3) -> Text {
  service("deep", depth: 2, options: options, items: 1)
    + service("text", depth: 0, options: options, items: text_items)
}

pub const two_services = service("dashly", depth: 2, options: 5, items: 1)
  + service("eatnow", depth: 1, options: 5, items: 1)

pub const two_menus_toml = """
  menus.burgers = \{ name = "Burger Barn", dishes = [\{ name = "Burger", price = 7.00 }] }
  menus.chicken = \{ name = "Wing Yard", dishes = [\{ name = "Wings", price = 8.25 }] }
  """

pub fn burger_from(service_key: Str, ref: Str) -> Text {
  order(service_key, ref, "burgers", "7.00", [`{ item = "Burger" }`])
}

pub fn wings_from(service_key: Str, ref: Str) -> Text {
  order(service_key, ref, "chicken", "8.25", [`{ item = "Wings" }`])
}

pub const barn_kitchen: [u8] = embed "../../test/barn/kitchen.toml"
pub const barn_services: [u8] = embed "../../test/barn/services.toml"

pub fn soup_from(service_key: Str) -> Text {
  order(service_key, "A1", "burgers", "5.00", [`{ item = "Soup" }`])
}
