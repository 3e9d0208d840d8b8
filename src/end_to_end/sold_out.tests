// What options that are marked as sold out do to the menus, the report and the tickets.
import server/scenarios { CommandResult, read_file }
import ./samples { bread_toml, deep_and_text, meal_toml, two_services }
import ./tool { lunch_with, order, refusal, run_export, run_tickets, service, with_tool }

const depleted_toml = """
  [menus.fries]
  name = "Fry Shack"
  dishes = [\{ name = "Box", price = 3.00, choices = ["size", "extras"] }]

  [menus.wings]
  name = "Wing Yard"
  dishes = [\{ name = "Wings", price = 6.00, choices = ["size"] }]

  [choices.size]
  name = "Size"
  then = ["sauce"]
  options = [
    \{ name = "Small", sold_out = true },
    \{ name = "Regular", price = 0.50, sold_out = false },
    \{ name = "Large", price = 1.20 },
  ]

  [choices.sauce]
  name = "Sauce"
  min = 0
  priced_by = "size"
  options = [\{ name = "Aioli", prices = \{ Small = 0.30, Regular = 0.40, Large = 0.65 } }]

  [choices.extras]
  name = "Extras"
  min = 0
  max = 2
  options = [
    \{ name = "Egg", price = 1.00, sold_out = true },
    \{ name = "Bacon", price = 1.50, sold_out = true },
  ]

  [choices.dessert]
  name = "Dessert"
  options = [\{ name = "Pie" }, \{ name = "Cake", sold_out = true }]
  """

fn deal_toml(coupon: Str) -> Text {
  """
    [menus.lunch]
    name = "Lunch"
    dishes = [\{ name = "Burger", price = 2.00, choices = ["deal"] }]

    [choices.deal]
    name = "Deal"
    min = 0
    options = [\{ name = "Student", price = -0.50 }, \{ name = "Coupon", {coupon} }]
    """
}

test "a mark that isn't true or false stops the run" with scenarios {
  with_tool(() => {
    expect run_export(deal_toml(`price = -1.00, sold_out = "yes"`), deep_and_text())
      == refusal(2, "kitchen: choices.deal.options[1].sold_out: must be true or false")
  })
}

test "a dish's cheapest order still counts a sold-out discount" with scenarios {
  with_tool(() => {
    expect run_export(deal_toml("price = -3.00, sold_out = true"), deep_and_text())
      == refusal(2, "kitchen: menus.lunch: Burger: its cheapest order costs -1.00")
  })
}

test "a dish may fit once an option is sold out" with scenarios {
  monday = """
    deep/burgers: 1 of 1 dish exported
    text/burgers: 0 of 1 dish exported
      Meal is LEFT OUT: it would take 4 items (the limit is 3).
        Side splits it 4 ways, because the service has no options.

    """
  tuesday = """
    deep/burgers: 1 of 1 dish exported
    text/burgers: 1 of 1 dish exported
      Meal became 2 items.
    Sold out: Side: Fries

    """
  with_tool(() => {
    expect run_export(meal_toml(is_sold_out: false), deep_and_text(), "monday")
      == CommandResult { exit_code: 1, stdout: monday }
    expect run_export(meal_toml(is_sold_out: true), deep_and_text(), "tuesday")
      == CommandResult { stdout: tuesday }
    for name in ["deep/burgers.xml", "deep/burgers.csv", "text/burgers.xml", "text/burgers.csv"] {
      expect read_file("tuesday/{name}") is some(text)
        and not text.contains("Fries")
        and not text.contains("Size")
    }
  })
}

test "a sold-out option is unknown to the new export, and an earlier one gives its ticket"
    with scenarios {
  orders = [
    order("deep", "A1", "burgers", "10.70", [
      `{ item = "Meal", options = ["Side: Fries", "Side: Fries > Size: Large"] }`,
    ]),
    order("deep", "A2", "burgers", "10.25", [`{ item = "Meal", options = ["Side: Salad"] }`]),
    order("text", "A3", "burgers", "9.50", [`{ item = "Meal (Side: Slaw)", options = [] }`]),
  ]
  tuesday = """
    deep A1: REFUSED, line 1: unknown "Side: Fries"

    deep A2: Burger Barn
    1 x Meal
      Side: Salad
    Total 10.25

    text A3: Burger Barn
    1 x Meal
      Side: Slaw
    Total 9.50

    """
  monday = """
    deep A1: Burger Barn
    1 x Meal
      Side: Fries
        Size: Large
    Total 10.70

    deep A2: Burger Barn
    1 x Meal
      Side: Salad
    Total 10.25

    text A3: REFUSED, line 1: unknown "Meal (Side: Slaw)"

    """
  with_tool(() => {
    _ = run_export(meal_toml(is_sold_out: false), deep_and_text(), "monday")
    _ = run_export(meal_toml(is_sold_out: true), deep_and_text(), "tuesday")
    expect run_tickets(orders, export: "tuesday") == CommandResult { exit_code: 1, stdout: tuesday }
    expect run_tickets(orders, export: "monday") == CommandResult { exit_code: 1, stdout: monday }
  })
}

test "a mark holds on every menu, and what's left keeps its price" with scenarios {
  summary = """
    deep/fries: 1 of 1 dish exported
    deep/wings: 1 of 1 dish exported
    text/fries: 1 of 1 dish exported
      Box became 4 items.
    text/wings: 1 of 1 dish exported
      Wings became 4 items.
    Sold out: Size: Small
    Sold out: Extras: Egg
    Sold out: Extras: Bacon
    Sold out: Dessert: Cake

    """
  orders = [
    order("deep", "B1", "fries", "4.85", [
      `{ item = "Box", options = ["Size: Large", "Size: Large > Sauce: Aioli"] }`,
    ]),
    order("deep", "B2", "wings", "6.90", [
      `{ item = "Wings", options = ["Size: Regular", "Size: Regular > Sauce: Aioli"] }`,
    ]),
    order("deep", "B3", "wings", "6.00", [`{ item = "Wings", options = ["Size: Small"] }`]),
    order("deep", "B4", "fries", "4.50", [
      `{ item = "Box", options = ["Size: Regular", "Extras: Egg"] }`,
    ]),
  ]
  expected = """
    deep B1: Fry Shack
    1 x Box
      Size: Large
        Sauce: Aioli
    Total 4.85

    deep B2: Wing Yard
    1 x Wings
      Size: Regular
        Sauce: Aioli
    Total 6.90

    deep B3: REFUSED, line 1: unknown "Size: Small"

    deep B4: REFUSED, line 1: unknown "Extras: Egg"

    """
  with_tool(() => {
    expect run_export(depleted_toml, deep_and_text(options: 2, text_items: 4))
      == CommandResult { stdout: summary }
    expect run_tickets(orders) == CommandResult { exit_code: 1, stdout: expected }
  })
}

test "a dish whose required choice is sold out is left out, and the others are written"
    with scenarios {
  expected = """
    deep/fries: 0 of 1 dish exported
      Box is LEFT OUT: too many of its options are sold out.
        Box needs 1 from Extras, which has 0 left.
    deep/wings: 1 of 1 dish exported
    text/fries: 0 of 1 dish exported
      Box is LEFT OUT: too many of its options are sold out.
        Box needs 1 from Extras, which has 0 left.
    text/wings: 1 of 1 dish exported
      Wings became 4 items.
    Sold out: Size: Small
    Sold out: Extras: Egg
    Sold out: Extras: Bacon
    Sold out: Dessert: Cake

    """
  with_required_extras = depleted_toml.replace("min = 0\nmax = 2", "max = 2")
  with_tool(() => {
    expect run_export(with_required_extras, deep_and_text(text_items: 4))
      == CommandResult { exit_code: 1, stdout: expected }
    expect run_tickets([order("deep", "C1", "fries", "3.00", [`{ item = "Box" }`])])
      == CommandResult { exit_code: 1, stdout: "deep C1: REFUSED, line 1: unknown \"Box\"\n" }
  })
}

test "the report gives a sold-out option's whole name, even if it ends in a space" with scenarios {
  dishes = `dishes = [{ name = "Soup", price = 5.00 }]`
  menu = "{dishes}\n{bread_toml}".replace(`"Rye"`, `"Rye ", sold_out = true`)
  with_tool(() => {
    summary = "dashly/lunch: 1 of 1 dish exported\nSold out: Bread: Rye \n"
    expect run_export(lunch_with(menu), service("dashly", depth: 0, options: 1, items: 1))
      == CommandResult { stdout: summary }
    expect read_file("out/report.txt") == summary
  })
}

test "the report names each option that's off because a choice ran short, once" with scenarios {
  kitchen = """
    [menus.burgers]
    name = "Burger Barn"
    dishes = [
      \{ name = "Meal", price = 9.50, choices = ["side"] },
      \{ name = "Kids' meal", price = 6.00, choices = ["side"] },
    ]

    [choices.side]
    name = "Side"
    options = [\{ name = "Fries", choices = ["size"] }, \{ name = "Salad", price = 0.75 }]

    [choices.size]
    name = "Size"
    then = ["sauce"]
    options = [\{ name = "Small" }, \{ name = "Large", price = 1.20 }]

    [choices.sauce]
    name = "Sauce"
    options = [
      \{ name = "Ketchup", sold_out = true },
      \{ name = "Aioli", price = 0.40, sold_out = true },
    ]
    """
  expected = """
    dashly/burgers: 2 of 2 dishes exported
    eatnow/burgers: 2 of 2 dishes exported
    Sold out: Sauce: Ketchup
    Sold out: Sauce: Aioli
    Also off: Side: Fries needs 1 from Size, which has 0 left.
    Also off: Size: Small needs 1 from Sauce, which has 0 left.
    Also off: Size: Large needs 1 from Sauce, which has 0 left.

    """
  with_tool(() => {
    expect run_export(kitchen, two_services) == CommandResult { stdout: expected }
    expect read_file("out/report.txt") == expected
  })
}

test "the report gives the first short choice of an option that's off, if a dish can reach it"
    with scenarios {
  kitchen = """
    [menus.deli]
    name = "Corner Deli"
    dishes = [
      \{ name = "Plate", price = 8.00, choices = ["main"] },
      \{ name = "Snack", price = 4.00, choices = ["bite"] },
    ]

    [choices.filling]
    name = "Filling"
    options = [\{ name = "Falafel", choices = ["dips"] }, \{ name = "Halloumi" }]

    [choices.main]
    name = "Main"
    options = [
      \{ name = "Wrap", choices = ["filling", "bread"], sold_out = true },
      \{ name = "Soup", choices = ["herb"] },
    ]

    [choices.bite]
    name = "Bite"
    then = ["bread"]
    options = [\{ name = "Olives" }, \{ name = "Mezze", choices = ["herb", "dips"] }]

    [choices.unused]
    name = "Unused"
    options = [\{ name = "Toast", choices = ["bread"] }]

    [choices.dips]
    name = "Dips"
    min = 2
    max = 2
    options = [\{ name = "Hummus" }, \{ name = "Tzatziki", sold_out = true }]

    [choices.bread]
    name = "Bread"
    options = [\{ name = "Pita", sold_out = true }]

    [choices.herb]
    name = "Herb"
    min = 0
    options = [\{ name = "Mint", sold_out = true }]
    """
  expected = """
    deep/deli: 1 of 2 dishes exported
      Snack is LEFT OUT: too many of its options are sold out.
        Snack needs 1 from Bite, which has 0 left.
        Olives needs 1 from Bread, which has 0 left.
        Mezze needs 2 from Dips, which has 1 left.
        Mezze needs 1 from Bread, which has 0 left.
    Sold out: Main: Wrap
    Sold out: Dips: Tzatziki
    Sold out: Bread: Pita
    Sold out: Herb: Mint
    Also off: Filling: Falafel needs 2 from Dips, which has 1 left.
    Also off: Bite: Olives needs 1 from Bread, which has 0 left.
    Also off: Bite: Mezze needs 2 from Dips, which has 1 left.

    """
  with_tool(() => {
    expect run_export(kitchen, service("deep", depth: 3, options: 5, items: 1))
      == CommandResult { exit_code: 1, stdout: expected }
    expect read_file("out/report.txt") == expected
  })
}

test "the report names an option that's off in each of two choices, even if they read the same"
    with scenarios {
  menu = """
    dishes = [
      \{ name = "Meal", price = 9, choices = ["side"] },
      \{ name = "Snack", price = 5, choices = ["small_side"] },
    ]

    [choices]
    side = \{ name = "Side", min = 0, options = [\{ name = "Fries", choices = ["dip"] }] }
    small_side = \{ name = "Side", min = 0, options = [\{ name = "Fries", choices = ["dip"] }] }
    dip = \{ name = "Dip", options = [\{ name = "Aioli", sold_out = true }] }
    """
  summary = "dashly/lunch: 2 of 2 dishes exported\nSold out: Dip: Aioli\n"
    + "Also off: Side: Fries needs 1 from Dip, which has 0 left.\n".repeat(2)
  dashly = service("dashly", depth: 1, options: 1, items: 1)
  with_tool(() => {
    expect run_export(lunch_with(menu), dashly) == CommandResult { stdout: summary }
  })
}
