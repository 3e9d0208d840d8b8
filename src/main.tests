// These tests run the real main on a simulated machine.
import csv
import server/scenarios {
  CommandResult, check_all_or_nothing, check_concurrent, read_file, run_command, write_file,
}

const kitchen_toml: [u8] = embed "../example/kitchen.toml"
const services_toml: [u8] = embed "../example/services.toml"
const roomy_toml = "[services.roomy]\nmax_depth = 3\nmax_options = 9\nmax_items_per_dish = 1"

fn with_tool(scene: fn()) {
  files = [("kitchen", kitchen_toml), ("services", services_toml), ("roomy", roomy_toml.bytes)]
  scenarios.run(main, autostart: false, files: files, scene)
}

test "a dish that doesn't fit is explained, and the others are still written" with scenarios {
  expected = """
    dashly/burgers: 2 of 2 dishes exported
    dashly/chicken: 2 of 2 dishes exported
    eatnow/burgers: 2 of 2 dishes exported
      Burger meal became 3 items.
    eatnow/chicken: 2 of 2 dishes exported
      Box of fries became 2 items.
    textabite/burgers: 1 of 2 dishes exported
      Burger meal is LEFT OUT: it would take 28 items (the limit is 10).
        Side splits it 7 ways, because the service has no options.
        Extras splits it 4 ways, because the service has no options.
      Burger became 4 items.
    textabite/chicken: 2 of 2 dishes exported
      Box of fries became 6 items.

    """
  with_tool(() => {
    expect run_command("kitchen services out") == CommandResult { exit_code: 1, stdout: expected }
    expect read_file("out/report.txt") == expected
    for name in ["out/textabite/burgers.xml", "out/textabite/burgers.csv"] {
      expect read_file(name) is some(text)
        and text.contains("Bacon + Egg")
        and not text.contains("meal")
    }
  })
}

test "the exit code is 0 if every dish fits" with scenarios {
  with_tool(() => { expect run_command("kitchen roomy out").exit_code == 0 })
}

fn refusal(exit_code: u8, message: Str) -> CommandResult {
  CommandResult { exit_code, stderr: "flatten-menus: {message}\n" }
}

test "bad input names its file, and nothing is written" with scenarios {
  with_tool(() => {
    expect run_command("nope services out") == refusal(2, "nope: no such file or folder")
    write_file("bad", "[services.x]\nmax_depth = ?")
    expect run_command("kitchen bad out") == refusal(2, "bad: Invalid value (at line 2, column 13)")
    expect read_file("out/report.txt") is none
  })
}

test "a folder that's in use is left alone" with scenarios {
  with_tool(() => {
    _ = run_command("kitchen roomy out")
    earlier = read_file("out/report.txt")
    expect run_command("kitchen services out")
      == refusal(3, "out: it has to be a new or empty folder")
    expect earlier is not none and read_file("out/report.txt") == earlier
  })
}

test "a missing parent folder isn't made" with scenarios {
  with_tool(() => {
    expect run_command("kitchen roomy missing/out").exit_code == 3
    expect read_file("missing/out/report.txt") is none
  })
}

test "whatever fails, there's a whole export or none" with scenarios {
  with_tool(() => check_all_or_nothing("kitchen roomy out"))
}

test "two runs at once don't mix their files" with scenarios {
  with_tool(() => check_concurrent("kitchen roomy out", "kitchen services out", busy: ["busy"]))
}

test "a damaged kitchen file is either refused or exported" (position: u16, new_byte: u8?) {
  var source = copy kitchen_toml
  at = Int(position) % source.size
  if new_byte is some(byte) { source[at] = byte } else { _ = source.remove(at) }
  menus = kitchen_file.parse(source.utf8_lossy()) catch _ { return }
  for service, limits in services.parse(services_toml.utf8_lossy()) {
    for key, menu in menus {
      _ = documents.write(listings.fit_menu(key, menu, service, limits))
    }
  }
}

data Export { report: Text, xml: Text, rows: List<List<Text>> }

fn run_lunch(menu: Str, depth: Int, options: Int, items: Int) -> CommandResult {
  write_file("lunch", "[menus.lunch]\nname = \"Lunch\"\n{menu}")
  limits = "max_depth = {depth}\nmax_options = {options}\nmax_items_per_dish = {items}"
  write_file("dashly", "[services.dashly]\n{limits}")
  run_command("lunch dashly out")
}

// Exports a menu with these dishes and choices, all of which have to fit the limits.
fn export_lunch(menu: Str, depth: Int, options: Int, items: Int) -> Export {
  ran = run_lunch(menu, depth, options, items)
  expect ran.exit_code == 0

  xml = read_file("out/dashly/lunch.xml") else panic("the menu is missing")
  sheet = read_file("out/dashly/lunch.csv") else panic("the table is missing")
  Export { report: ran.stdout, xml, rows: csv.rows(sheet, ',')[1..] }
}

// Returns a row's item, group, option, price, kitchen dish and kitchen choices.
fn without_id(row: [Text]) -> Text { row[1..].join("|") }

const bread_toml = """
  [choices.bread]
  name = "Bread"
  min = 0
  options = [\{ name = "None", price = -0.50 }, \{ name = "Rye", price = 0.30 }]
  """

test "the second of a dish's items with one name is numbered" with scenarios {
  dishes = `dishes = [{ name = "Soup", price = 5.00, choices = ["bread"] }]`
  with_tool(() => {
    lunch = export_lunch("{dishes}\n{bread_toml}", depth: 0, options: 1, items: 3)
    expect lunch.report == "dashly/lunch: 1 of 1 dish exported\n  Soup became 3 items.\n"
    expect lunch.rows.map(row => without_id(row)) == [
      "Soup (Bread: None)|||5.00|Soup|",
      "Soup (Bread: None) #2|||4.50|Soup|Bread: None",
      "Soup (Bread: Rye)|||5.30|Soup|Bread: Rye",
    ]
    expect lunch.xml.contains(`<item id="i-bc235409d743" name="Soup (Bread: None)" price="5.00"`)
    expect lunch.xml.contains(`name="Soup (Bread: None) #2" price="4.50"`)
  })
}

test "an item with the name of another dish's item is numbered" with scenarios {
  menu = """
    dishes = [
      \{ name = "Fries", price = 3.00, choices = ["size"] },
      \{ name = "Fries (Size: Large)", price = 3.50 },
    ]

    [choices.size]
    name = "Size"
    options = [\{ name = "Small" }, \{ name = "Large", price = 1.00 }]
    """
  with_tool(() => {
    lunch = export_lunch(menu, depth: 0, options: 1, items: 2)
    expect lunch.report == "dashly/lunch: 2 of 2 dishes exported\n  Fries became 2 items.\n"
    expect lunch.rows.map(row => without_id(row)) == [
      "Fries (Size: Small)|||3.00|Fries|Size: Small",
      "Fries (Size: Large)|||4.00|Fries|Size: Large",
      "Fries (Size: Large) #2|||3.50|Fries (Size: Large)|",
    ]
    expect lunch.xml.contains(`name="Fries (Size: Large) #2" price="3.50"`)
  })
}

test "the second of a group's options with one name is numbered" with scenarios {
  menu = """
    dishes = [\{ name = "Set lunch", price = 12.00, choices = ["starter"] }]

    [choices.starter]
    name = "Starter"
    options = [\{ name = "Soup", choices = ["bread"] }, \{ name = "Salad" }]
    """
  with_tool(() => {
    lunch = export_lunch("{menu}\n{bread_toml}", depth: 1, options: 4, items: 1)
    expect lunch.report == "dashly/lunch: 1 of 1 dish exported\n"
    expect lunch.rows[1..3].map(row => without_id(row)) == [
      "Set lunch|Starter|Soup (Bread: None)|0.00|Set lunch|Starter: Soup",
      "Set lunch|Starter|Soup (Bread: None) #2|-0.50|Set lunch|"
        + "Starter: Soup; Starter: Soup > Bread: None",
    ]
    expect lunch.xml.contains(`name="Soup (Bread: None) #2" price="-0.50"`)
  })
}

const sauce_toml = """
  [choices.sauce]
  name = "Sauce"
  options = [\{ name = "Buffalo" }, \{ name = "Aioli", price = 0.40 }, \{ name = "BBQ" }]
  """

fn Export.group_names(self) -> List<Text> {
  groups = @xml.lines().filter(line => line.contains("<group "))
  groups.map(line => "{line.split('"').list()[3]}")
}

test "groups that would share a name say which choice they're for" with scenarios {
  menu = """
    dishes = [\{ name = "Combo", price = 10.00, choices = ["wings", "fries"] }]

    [choices.wings]
    name = "Wings"
    then = ["sauce"]
    options = [\{ name = "Small" }, \{ name = "Large", price = 3.00 }]

    [choices.fries]
    name = "Fries"
    then = ["sauce"]
    options = [\{ name = "Small" }, \{ name = "Large", price = 1.00 }]
    """
  with_tool(() => {
    lunch = export_lunch("{menu}\n{sauce_toml}", depth: 1, options: 5, items: 5)
    expect lunch.report == "dashly/lunch: 1 of 1 dish exported\n  Combo became 4 items.\n"
    expect lunch.group_names().chunks(2).map(pair => pair.join("|")) == [
      "Wings: Small / Sauce|Fries: Small / Sauce",
      "Small / Sauce|Large / Sauce",
      "Large / Sauce|Small / Sauce",
      "Wings: Large / Sauce|Fries: Large / Sauce",
    ]
    expect without_id(lunch.rows[5])
      == "Combo (Wings: Small, Fries: Small)|Fries: Small / Sauce|Aioli|0.40|"
        + "Combo|Fries: Small > Sauce: Aioli"
  })
}

test "such a group gives the choice before every option in its name" with scenarios {
  menu = """
    dishes = [\{ name = "Box", price = 20.00, choices = ["first", "second"] }]

    [choices.first]
    name = "First side"
    options = [\{ name = "Fries", choices = ["size"] }, \{ name = "Slaw" }]

    [choices.second]
    name = "Second side"
    options = [\{ name = "Fries", choices = ["size"] }, \{ name = "Slaw" }]

    [choices.size]
    name = "Size"
    then = ["sauce"]
    options = [\{ name = "Small" }, \{ name = "Large", price = 1.00 }]
    """
  with_tool(() => {
    lunch = export_lunch("{menu}\n{sauce_toml}", depth: 1, options: 3, items: 9)
    expect lunch.report == "dashly/lunch: 1 of 1 dish exported\n  Box became 9 items.\n"
    expect lunch.group_names()[..4] == [
      "First side: Fries / Size: Small / Sauce",
      "Second side: Fries / Size: Small / Sauce",
      "Fries / Small / Sauce",
      "Fries / Large / Sauce",
    ]
  })
}

test "the table gives the whole way down to a group" with scenarios {
  menu = """
    dishes = [\{ name = "Meal", price = 9.50, choices = ["side"] }]

    [choices.side]
    name = "Side"
    options = [\{ name = "Fries", choices = ["size"] }, \{ name = "Slaw" }]

    [choices.size]
    name = "Size"
    then = ["sauce"]
    options = [\{ name = "Small" }, \{ name = "Large", price = 1.00 }]

    [choices.sauce]
    name = "Sauce"
    min = 0
    priced_by = "size"
    options = [\{ name = "Ketchup" }, \{ name = "Aioli", prices = \{ Small = 0.40, Large = 0.65 } }]
    """
  with_tool(() => {
    lunch = export_lunch(menu, depth: 3, options: 9, items: 1)
    expect lunch.report == "dashly/lunch: 1 of 1 dish exported\n"
    expect lunch.group_names() == ["Side", "Size", "Sauce", "Sauce"]
    expect lunch.rows.map(row => row[..4].join("|")) == [
      "i-96affaeda949|Meal||",
      "o-c0c55c19be5b|Meal|Side|Fries",
      "o-c25277520c8f|Meal|Side: Fries > Size|Small",
      "o-45830fae198b|Meal|Side: Fries > Size: Small > Sauce|Ketchup",
      "o-b2425d75c6a7|Meal|Side: Fries > Size: Small > Sauce|Aioli",
      "o-d1087d64681e|Meal|Side: Fries > Size|Large",
      "o-4d680d03135e|Meal|Side: Fries > Size: Large > Sauce|Ketchup",
      "o-f5f34cf76a73|Meal|Side: Fries > Size: Large > Sauce|Aioli",
      "o-ee62b6acfdad|Meal|Side|Slaw",
    ]
  })
}

fn Export.item_names(self) -> List<Text> {
  @rows.filter(row => row[2].is_empty()).map(row => row[1])
}

const optional_drink_toml = """
  dishes = [\{ name = "Meal", price = 9.00, choices = ["drink"] }]

  [choices.drink]
  name = "Drink"
  min = 0
  """

test "an item that's named for a drink says if it may come without one" with scenarios {
  menu = """
    {optional_drink_toml}
    options = [
      \{ name = "Cola", price = 1.50, choices = ["size"] },
      \{ name = "Water", price = 1.00 },
    ]

    [choices.size]
    name = "Size"
    options = [
      \{ name = "Small" },
      \{ name = "Regular", price = 0.30 },
      \{ name = "Large", price = 0.60 },
    ]
    """
  with_tool(() => {
    lunch = export_lunch(menu, depth: 1, options: 3, items: 5)
    expect lunch.report == "dashly/lunch: 1 of 1 dish exported\n  Meal became 2 items.\n"
    expect lunch.item_names() == ["Meal (Drink: Cola)", "Meal (Drink: Water or None)"]
    expect lunch.xml.contains(`name="Meal (Drink: Water or None)" price="9.00"`)
    expect lunch.group_names() == ["Cola / Size", "Drink"]
  })
}

const four_drinks_toml = """
  {optional_drink_toml}
  options = [
    \{ name = "Cola", price = 1.50 },
    \{ name = "Juice", price = 2.00 },
    \{ name = "Tea", price = 1.20 },
    \{ name = "Water", price = 1.00 },
  ]
  """

test "of the items for a long optional list, the one that can be left empty says so"
    with scenarios {
  with_tool(() => {
    lunch = export_lunch(four_drinks_toml, depth: 1, options: 3, items: 5)
    expect lunch.report == "dashly/lunch: 1 of 1 dish exported\n  Meal became 2 items.\n"
    expect lunch.item_names()
      == ["Meal (Drink: Cola or Juice)", "Meal (Drink: Tea or Water or None)"]
    expect lunch.group_names() == ["Drink (Cola or Juice)", "Drink (Tea or Water)"]
  })
}

test "a heading that can be left empty says so" with scenarios {
  with_tool(() => {
    lunch = export_lunch(four_drinks_toml, depth: 2, options: 3, items: 5)
    expect lunch.report == "dashly/lunch: 1 of 1 dish exported\n"
    expect lunch.rows.filter(row => row[2] == "Drink").map(row => row[3])
      == ["Cola or Juice", "Tea or Water or None"]
    expect without_id(lunch.rows[6])
      == "Meal|Drink: Tea or Water or None > Drink (Tea or Water)|Water|1.00|Meal|Drink: Water"
    expect lunch.group_names() == ["Drink", "Drink (Cola or Juice)", "Drink (Tea or Water)"]
  })
}

const bowl_toml = """
  dishes = [\{ name = "Bowl", price = 8.00, choices = ["toppings"] }]

  [choices.toppings]
  name = "Toppings"
  """

test "at least one of 30 toppings takes an item for each run" with scenarios {
  options = List.filled_by(30, at => "\{ name = \"Topping {at + 1}\", price = 0.25 }").join(", ")
  limits = """
    [services]
    dashly = \{ max_depth = 1, max_options = 10, max_items_per_dish = 5 }
    eatnow = \{ max_depth = 1, max_options = 25, max_items_per_dish = 5 }
    foodrun = \{ max_depth = 2, max_options = 10, max_items_per_dish = 1 }
    grubgo = \{ max_depth = 1, max_options = 10, max_items_per_dish = 2 }
    """
  expected = """
    dashly/lunch: 1 of 1 dish exported
      Bowl became 3 items.
    eatnow/lunch: 1 of 1 dish exported
      Bowl became 2 items.
    foodrun/lunch: 1 of 1 dish exported
    grubgo/lunch: 0 of 1 dish exported
      Bowl is LEFT OUT: it would take 3 items (the limit is 2).
        Toppings splits it 3 ways, because Toppings has 30 options (the limit is 10).

    """
  with_tool(() => {
    write_file(
      "lunch",
      "[menus.lunch]\nname = \"Lunch\"\n{bowl_toml}\nmax = 30\noptions = [{options}]",
    )
    write_file("limits", limits)
    expect run_command("lunch limits out") == CommandResult { exit_code: 1, stdout: expected }
  })
}

test "such an item requires its own run, and offers the later ones" with scenarios {
  menu = """
    {bowl_toml}
    max = 9
    options = [
      \{ name = "Bean" }, \{ name = "Beet" }, \{ name = "Corn" },
      \{ name = "Feta", price = 1.00 }, \{ name = "Kale" }, \{ name = "Tofu", price = 1.20 },
    ]
    """
  with_tool(() => {
    lunch = export_lunch(menu, depth: 1, options: 3, items: 2)
    expect lunch.report == "dashly/lunch: 1 of 1 dish exported\n  Bowl became 2 items.\n"
    expect lunch.item_names() == [
      "Bowl (Toppings: 1 to 3 of Bean to Corn + 0 to 3 of Feta to Tofu)",
      "Bowl (Toppings: 1 to 3 of Feta to Tofu)",
    ]

    groups = lunch.xml.lines().filter(line => line.contains("<group "))
    expect groups.filter_map(line => line.cut_text(" name=").1) == [
      `"Toppings (Bean to Corn)" min="1" max="3">`,
      `"Toppings (Feta to Tofu)" min="0" max="3">`,
      `"Toppings (Feta to Tofu)" min="1" max="3">`,
    ]
  })
}

test "at least one topping takes an item for each run below each size" with scenarios {
  menu = """
    dishes = [\{ name = "Bowl", price = 8.00, choices = ["size"] }]

    [choices.size]
    name = "Size"
    then = ["toppings"]
    options = [\{ name = "Small" }, \{ name = "Large", price = 2.00 }]

    [choices.toppings]
    name = "Toppings"
    max = 6
    priced_by = "size"
    options = [
      \{ name = "Bean" }, \{ name = "Beet" }, \{ name = "Corn" },
      \{ name = "Feta", prices = \{ Small = 1.00, Large = 1.50 } },
      \{ name = "Kale" }, \{ name = "Tofu", price = 1.20 },
    ]
    """
  with_tool(() => {
    lunch = export_lunch(menu, depth: 1, options: 3, items: 4)
    expect lunch.report == "dashly/lunch: 1 of 1 dish exported\n  Bowl became 4 items.\n"
    expect lunch.rows
      .map(row => without_id(row))
      .has(
        "Bowl (Size: Large (Toppings: 1 to 3 of Feta to Tofu))|Large / Toppings (Feta to Tofu)|"
          + "Feta|1.50|Bowl|Size: Large > Toppings: Feta"
      )
  })
}

test "a dish that can cost less than nothing stops the run, whatever the service" with scenarios {
  menu = """
    dishes = [\{ name = "Burger", price = 9.00, choices = ["without"] }]

    [choices.without]
    name = "Leave off"
    min = 0
    options = [\{ name = "No bacon", price = -12.00 }]
    """
  depth = each(0, 1)
  with_tool(() => {
    expect run_lunch(menu, depth, options: 1, items: 5)
      == refusal(2, "lunch: menus.lunch: Burger: its cheapest order costs -3.00")
    for name in ["report.txt", "dashly/lunch.xml", "dashly/lunch.csv"] {
      expect read_file("out/{name}") is none
    }
  })
}

// The cheapest is a large tofu wrap with no cheese and no rice, at 1.00 less than the price.
fn wrap_toml(price: Str) -> Text {
  """
    dishes = [\{ name = "Wrap", price = {price}, choices = ["size", "filling"] }]

    [choices.size]
    name = "Size"
    then = ["without"]
    options = [\{ name = "Small", price = -0.50 }, \{ name = "Large", price = 1.00 }]

    [choices.without]
    name = "Leave off"
    min = 0
    max = 2
    priced_by = "size"
    options = [
      \{ name = "No cheese", prices = \{ Small = -0.50, Large = -2.00 } },
      \{ name = "No rice", prices = \{ Small = -0.50, Large = -1.50 } },
      \{ name = "No beans", price = -0.75 },
    ]

    [choices.filling]
    name = "Filling"
    options = [\{ name = "Chicken", price = 2.00 }, \{ name = "Tofu", price = 1.50 }]
    """
}

test "the cheapest valid order may cost 0.00, but not a cent less" with scenarios {
  with_tool(() => {
    expect run_lunch(wrap_toml("0.99"), depth: 2, options: 5, items: 1)
      == refusal(2, "lunch: menus.lunch: Wrap: its cheapest order costs -0.01")
    expect export_lunch(wrap_toml("1.00"), depth: 2, options: 5, items: 1).report
      == "dashly/lunch: 1 of 1 dish exported\n"
  })
}
