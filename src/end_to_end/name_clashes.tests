// Names that would clash on a menu, and the names in the cooks' table.
import server/scenarios { CommandResult }
import ./samples { bread_toml }
import ./tool { lunch_with, read_lunch, run_export, service, with_tool, without_id }

const sauce_toml = """
  [choices.sauce]
  name = "Sauce"
  options = [\{ name = "Buffalo" }, \{ name = "Aioli", price = 0.40 }, \{ name = "BBQ" }]
  """

test "the second of a dish's items with one name is numbered" with scenarios {
  dishes = `dishes = [{ name = "Soup", price = 5.00, choices = ["bread"] }]`
  dashly = service("dashly", depth: 0, options: 1, items: 3)
  with_tool(() => {
    expect run_export(lunch_with("{dishes}\n{bread_toml}"), dashly)
      == CommandResult { stdout: "dashly/lunch: 1 of 1 dish exported\n  Soup became 3 items.\n" }
    lunch = read_lunch()
    expect lunch.rows.map(row => without_id(row)) == [
      "Soup (Bread: None)|||5.00|Soup|",
      "Soup (Bread: None) #2|||4.50|Soup|Bread: None",
      "Soup (Bread: Rye)|||5.30|Soup|Bread: Rye",
    ]
    expect lunch.xml.contains(`<item id="i-bc235409d743" name="Soup (Bread: None)" price="5.00"`)
    expect lunch.xml.contains(`name="Soup (Bread: None) #2" price="4.50"`)
  })
}

test "an item with the name of another dish's item is numbered" with scenarios {
  menu = """
    dishes = [
      \{ name = "Fries", price = 3.00, choices = ["size"] },
      \{ name = "Fries (Size: Large)", price = 3.50 },
    ]

    [choices.size]
    name = "Size"
    options = [\{ name = "Small" }, \{ name = "Large", price = 1.00 }]
    """
  dashly = service("dashly", depth: 0, options: 1, items: 2)
  with_tool(() => {
    expect run_export(lunch_with(menu), dashly)
      == CommandResult { stdout: "dashly/lunch: 2 of 2 dishes exported\n  Fries became 2 items.\n" }
    lunch = read_lunch()
    expect lunch.rows.map(row => without_id(row)) == [
      "Fries (Size: Small)|||3.00|Fries|Size: Small",
      "Fries (Size: Large)|||4.00|Fries|Size: Large",
      "Fries (Size: Large) #2|||3.50|Fries (Size: Large)|",
    ]
    expect lunch.xml.contains(`name="Fries (Size: Large) #2" price="3.50"`)
  })
}

test "the second of a group's options with one name is numbered" with scenarios {
  menu = """
    dishes = [\{ name = "Set lunch", price = 12.00, choices = ["starter"] }]

    [choices.starter]
    name = "Starter"
    options = [\{ name = "Soup", choices = ["bread"] }, \{ name = "Salad" }]
    """
  dashly = service("dashly", depth: 1, options: 4, items: 1)
  with_tool(() => {
    expect run_export(lunch_with("{menu}\n{bread_toml}"), dashly)
      == CommandResult { stdout: "dashly/lunch: 1 of 1 dish exported\n" }
    lunch = read_lunch()
    expect lunch.rows[1..3].map(row => without_id(row)) == [
      "Set lunch|Starter|Soup (Bread: None)|0.00|Set lunch|Starter: Soup",
      "Set lunch|Starter|Soup (Bread: None) #2|-0.50|Set lunch|"
        + "Starter: Soup; Starter: Soup > Bread: None",
    ]
    expect lunch.xml.contains(`name="Soup (Bread: None) #2" price="-0.50"`)
  })
}

test "groups that would share a name say which choice they're for" with scenarios {
  menu = """
    dishes = [\{ name = "Combo", price = 10.00, choices = ["wings", "fries"] }]

    [choices.wings]
    name = "Wings"
    then = ["sauce"]
    options = [\{ name = "Small" }, \{ name = "Large", price = 3.00 }]

    [choices.fries]
    name = "Fries"
    then = ["sauce"]
    options = [\{ name = "Small" }, \{ name = "Large", price = 1.00 }]
    """
  dashly = service("dashly", depth: 1, options: 5, items: 5)
  with_tool(() => {
    expect run_export(lunch_with("{menu}\n{sauce_toml}"), dashly)
      == CommandResult { stdout: "dashly/lunch: 1 of 1 dish exported\n  Combo became 4 items.\n" }
    lunch = read_lunch()
    expect lunch.group_names().chunks(2).map(pair => pair.join("|")) == [
      "Wings: Small / Sauce|Fries: Small / Sauce",
      "Small / Sauce|Large / Sauce",
      "Large / Sauce|Small / Sauce",
      "Wings: Large / Sauce|Fries: Large / Sauce",
    ]
    expect without_id(lunch.rows[5])
      == "Combo (Wings: Small, Fries: Small)|Fries: Small / Sauce|Aioli|0.40|"
        + "Combo|Fries: Small > Sauce: Aioli"
  })
}

test "a group whose name would clash gives the choice before every option in that name"
    with scenarios {
  menu = """
    dishes = [\{ name = "Box", price = 20.00, choices = ["first", "second"] }]

    [choices.first]
    name = "First side"
    options = [\{ name = "Fries", choices = ["size"] }, \{ name = "Slaw" }]

    [choices.second]
    name = "Second side"
    options = [\{ name = "Fries", choices = ["size"] }, \{ name = "Slaw" }]

    [choices.size]
    name = "Size"
    then = ["sauce"]
    options = [\{ name = "Small" }, \{ name = "Large", price = 1.00 }]
    """
  dashly = service("dashly", depth: 1, options: 3, items: 9)
  with_tool(() => {
    expect run_export(lunch_with("{menu}\n{sauce_toml}"), dashly)
      == CommandResult { stdout: "dashly/lunch: 1 of 1 dish exported\n  Box became 9 items.\n" }
    lunch = read_lunch()
    expect lunch.group_names()[..4] == [
      "First side: Fries / Size: Small / Sauce",
      "Second side: Fries / Size: Small / Sauce",
      "Fries / Small / Sauce",
      "Fries / Large / Sauce",
    ]
  })
}

test "the table gives the whole way down to a group" with scenarios {
  menu = """
    dishes = [\{ name = "Meal", price = 9.50, choices = ["side"] }]

    [choices.side]
    name = "Side"
    options = [\{ name = "Fries", choices = ["size"] }, \{ name = "Slaw" }]

    [choices.size]
    name = "Size"
    then = ["sauce"]
    options = [\{ name = "Small" }, \{ name = "Large", price = 1.00 }]

    [choices.sauce]
    name = "Sauce"
    min = 0
    priced_by = "size"
    options = [\{ name = "Ketchup" }, \{ name = "Aioli", prices = \{ Small = 0.40, Large = 0.65 } }]
    """
  dashly = service("dashly", depth: 3, options: 9, items: 1)
  with_tool(() => {
    expect run_export(lunch_with(menu), dashly)
      == CommandResult { stdout: "dashly/lunch: 1 of 1 dish exported\n" }
    lunch = read_lunch()
    expect lunch.group_names() == ["Side", "Size", "Sauce", "Sauce"]
    expect lunch.rows.map(row => row[..4].join("|")) == [
      "i-96affaeda949|Meal||",
      "o-c0c55c19be5b|Meal|Side|Fries",
      "o-c25277520c8f|Meal|Side: Fries > Size|Small",
      "o-45830fae198b|Meal|Side: Fries > Size: Small > Sauce|Ketchup",
      "o-b2425d75c6a7|Meal|Side: Fries > Size: Small > Sauce|Aioli",
      "o-d1087d64681e|Meal|Side: Fries > Size|Large",
      "o-4d680d03135e|Meal|Side: Fries > Size: Large > Sauce|Ketchup",
      "o-f5f34cf76a73|Meal|Side: Fries > Size: Large > Sauce|Aioli",
      "o-ee62b6acfdad|Meal|Side|Slaw",
    ]
  })
}
