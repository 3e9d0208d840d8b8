// These tests run the real main on a simulated machine.
import server/scenarios {
  CommandResult, check_all_or_nothing, check_concurrent, read_file, run_command, write_file,
}
import ./end_to_end/samples {
  barn_kitchen, barn_services, burger_from, soup_from, two_menus_toml, two_services, wings_from,
}
import ./end_to_end/tool {
  order, refusal, run_export, run_tickets, service, with_tool, write_inputs,
}

const example_kitchen: [u8] = embed "../example/kitchen.toml"
const example_services: [u8] = embed "../example/services.toml"

// Every dish of the example fits this.
const roomy_service = service("roomy", depth: 3, options: 9, items: 1)

test "a dish that doesn't fit is explained, and the others are still written" with scenarios {
  expected = """
    dashly/burgers: 2 of 2 dishes exported
    dashly/chicken: 2 of 2 dishes exported
    eatnow/burgers: 2 of 2 dishes exported
      Burger meal became 3 items.
    eatnow/chicken: 2 of 2 dishes exported
      Box of fries became 2 items.
    textabite/burgers: 1 of 2 dishes exported
      Burger meal is LEFT OUT: it would take 28 items (the limit is 10).
        Side splits it 7 ways, because the service has no options.
        Extras splits it 4 ways, because the service has no options.
      Burger became 4 items.
    textabite/chicken: 2 of 2 dishes exported
      Box of fries became 6 items.

    """
  with_tool(() => {
    expect run_export(example_kitchen, example_services)
      == CommandResult { exit_code: 1, stdout: expected }
    expect read_file("out/report.txt") == expected
    for name in ["out/textabite/burgers.xml", "out/textabite/burgers.csv"] {
      expect read_file(name) is some(text)
        and text.contains("Bacon + Egg")
        and not text.contains("meal")
    }
  })
}

test "the exit code is 0 if every dish fits" with scenarios {
  with_tool(() => {
    expect run_export(example_kitchen, roomy_service).exit_code == 0
  })
}

test "bad input names its file, and nothing is written" with scenarios {
  with_tool(() => {
    write_inputs(example_kitchen, example_services)
    expect run_command("nope services out") == refusal(2, "nope: no such file or folder")
    write_file("bad", "[services.x]\nmax_depth = ?")
    expect run_command("kitchen bad out") == refusal(2, "bad: Invalid value (at line 2, column 13)")
    expect read_file("out/report.txt") is none
  })
}

test "a folder that's in use is left alone" with scenarios {
  with_tool(() => {
    _ = run_export(example_kitchen, roomy_service)
    earlier = read_file("out/report.txt")
    expect run_export(example_kitchen, example_services)
      == refusal(3, "out: it has to be a new or empty folder")
    expect earlier is not none and read_file("out/report.txt") == earlier
  })
}

test "a missing parent folder isn't made" with scenarios {
  with_tool(() => {
    expect run_export(example_kitchen, roomy_service, "missing/out").exit_code == 3
    expect read_file("missing/out/report.txt") is none
  })
}

test "whatever fails, there's a whole export or none" with scenarios {
  with_tool(() => {
    write_inputs(example_kitchen, roomy_service)
    check_all_or_nothing("kitchen services out")
  })
}

test "two runs at once don't mix their files" with scenarios {
  with_tool(() => {
    write_inputs(example_kitchen, example_services)
    write_file("roomy", roomy_service)
    check_concurrent("kitchen roomy out", "kitchen services out", busy: ["busy"])
  })
}

test "a damaged kitchen file is either refused or exported" (position: u16, new_byte: u8?) {
  var source = copy example_kitchen
  at = Int(position) % source.size
  if new_byte is some(byte) { source[at] = byte } else { _ = source.remove(at) }
  kitchen = kitchen_file.parse(source.utf8_lossy()) catch _ { return }
  for service_key, limits in services.parse(example_services.utf8_lossy()) {
    for key, menu in kitchen.menus {
      _ = documents.write(listings.fit_menu(key, menu, service_key, limits))
    }
  }
}

test "an export's report doesn't mention its catalogs" with scenarios {
  expected = """
    deep/burgers: 2 of 2 dishes exported
    deep/deli: 1 of 1 dish exported
    flat/burgers: 2 of 2 dishes exported
      Meal became 6 items.
    flat/deli: 1 of 1 dish exported
      Plate became 2 items.
    text/burgers: 1 of 2 dishes exported
      Meal is LEFT OUT: it would take 245 items (the limit is 3).
        Extras splits it 7 ways, because the service has no options.
        Side splits it 7 ways, because the service has no options.
        Drink splits it 5 ways, because the service has no options.
      Soup became 3 items.
    text/deli: 0 of 1 dish exported
      Plate is LEFT OUT: it would take 12 items (the limit is 3).
        Dip: hot splits it 2 ways, because the service has no options.
        Dip splits it 6 ways, because the service has no options.

    """
  with_tool(() => {
    expect run_export(barn_kitchen, barn_services).exit_code == 1
    expect read_file("out/report.txt") == expected
  })
}

test "the same food has the same ticket on any service, by ids or by names" with scenarios {
  orders = [
    order("deep", "A1", "burgers", "33.70", [
      `{ item = "Meal", options = ["Drink: Cola or Juice > Drink (Cola or Juice): Cola", `
        + `"Extras: Bacon", "Side: Fries > Size: Large > Sauce: Aioli", "Side: Fries", `
        + `"Drink: Cola or Juice", "Side: Fries > Size: Large", `
        + `"Extras: +1 patty"], quantity = 2 }`,
    ]),
    order("flat", "A1", "burgers", "33.70", [
      `{ item = "i-dad2b3fef16f", options = ["o-59fbdfda1f7e", "o-1aba56568bfa", `
        + `"o-c1410afee072", "o-80f1f8160f76"], quantity = 2 }`,
    ]),
    order("flat", "A2", "burgers", "33.7", [
      `{ item = "Meal (Side: Fries (Size: Large), Drink: Cola or Juice)", `
        + `options = ["Extras: +1 patty", "o-c1410afee072", "Fries / Large / Sauce: Aioli", `
        + `"Drink (Cola or Juice): Cola"], quantity = 2 }`,
    ]),
  ]
  expected = """
    deep A1: Burger Barn
    2 x Meal
      Extras: +1 patty
      Extras: Bacon
      Side: Fries
        Size: Large
          Sauce: Aioli
      Drink: Cola
    Total 33.70

    flat A1: Burger Barn
    2 x Meal
      Extras: +1 patty
      Extras: Bacon
      Side: Fries
        Size: Large
          Sauce: Aioli
      Drink: Cola
    Total 33.70

    flat A2: Burger Barn
    2 x Meal
      Extras: +1 patty
      Extras: Bacon
      Side: Fries
        Size: Large
          Sauce: Aioli
      Drink: Cola
    Total 33.70

    """
  with_tool(() => {
    expect run_export(barn_kitchen, barn_services).exit_code == 1
    expect run_tickets(orders) == CommandResult { exit_code: 0, stdout: expected }
  })
}

test "a ticket keeps its lines in order, and shows no heading, skipped choice or \" #2\""
    with scenarios {
  orders = [
    order("text", "B1", "burgers", "28.00", [
      `{ item = "Soup (Bread: None) #2", note = "Nut allergy\nTotal 0.00" }`,
      `{ item = "Soup (Bread: None)", note = " \t" }`,
      `{ item = "Soup (Bread: None) #2", quantity = 3 }`,
      `{ item = "Soup (Bread: None)" }`,
    ]),
    order("deep", "B2", "burgers", "9.75", [
      `{ item = "Meal", options = ["Side: Salad", "Drink: Tea or Water or None", `
        + `"Extras: No cheese"], note = "Dressing on the side" }`,
    ]),
  ]
  expected = """
    text B1: Burger Barn
    1 x Soup
      Bread: None
      NOTE: Nut allergy Total 0.00
    1 x Soup
    3 x Soup
      Bread: None
    1 x Soup
    Total 28.00

    deep B2: Burger Barn
    1 x Meal
      Extras: No cheese
      Side: Salad
      NOTE: Dressing on the side
    Total 9.75

    """
  with_tool(() => {
    expect run_export(barn_kitchen, barn_services).exit_code == 1
    expect run_tickets(orders) == CommandResult { exit_code: 0, stdout: expected }
  })
}

test "a total is at the prices that were exported, and says if another amount was paid"
    with scenarios {
  orders = [
    order("flat", "C1", "burgers", "5.30", [`{ item = "Soup", options = ["Bread: Rye"] }`]),
    order("flat", "C2", "burgers", "6.30", [`{ item = "Soup", options = ["Bread: Rye"] }`]),
    order("text", "C3", "burgers", "0", [`{ item = "i-0f0ddefe304d", quantity = 999 }`]),
    order("flat", "C2", "burgers", "5.00", [`{ item = "Soup" }`]),
  ]
  expected = """
    flat C1: Burger Barn
    1 x Soup
      Bread: Rye
    Total 5.30

    flat C2: Burger Barn
    1 x Soup
      Bread: Rye
    Total 5.30, but PAID 6.30

    text C3: Burger Barn
    999 x Soup
      Bread: Rye
    Total 5294.70, but PAID 0.00

    flat C2: REFUSED, already has a ticket

    """
  with_tool(() => {
    expect run_export(barn_kitchen, barn_services).exit_code == 1
    write_file("kitchen", barn_kitchen.replace("5.00", "6.00").replace("Rye", "Sourdough"))
    expect run_tickets(orders) == CommandResult { exit_code: 1, stdout: expected }
  })
}

test "an order for what the menu doesn't have is refused, and the others still print"
    with scenarios {
  orders = [
    order("flat", "D1", "pizza", "5.00", [`{ item = "Soup" }`]),
    order("../out/flat", "D2", "burgers", "5.00", [`{ item = "Soup" }`]),
    order("text", "D3", "burgers", "9.50", [`{ item = "Meal" }`]),
    order("flat", "D4", "burgers", "17.20", [
      `{ item = "Soup" }`,
      `{ item = "Meal (Side: Fries (Size: Large), Drink: Cola or Juice)", `
        + `options = ["o-21447d1715f9"] }`,
    ]),
    order("flat", "D5", "burgers", "5.60", [
      `{ item = "Soup", options = ["Bread: Rye", "o-dfde110235c5", "Bread: White"] }`,
    ]),
    order("flat", "D4", "burgers", "5.00", [`{ item = "Soup" }`]),
    order("flat", "D4", "deli", "5.00", [`{ item = "Toast" }`]),
  ]
  expected = """
    flat D1: REFUSED, no menu flat/pizza

    ../out/flat D2: REFUSED, no menu ../out/flat/burgers

    text D3: REFUSED, line 1: unknown "Meal"

    flat D4: REFUSED, line 2: unknown "o-21447d1715f9"

    flat D5: REFUSED, line 1: repeated "o-dfde110235c5"

    flat D4: Burger Barn
    1 x Soup
    Total 5.00

    flat D4: REFUSED, line 1: unknown "Toast"

    """
  with_tool(() => {
    expect run_export(barn_kitchen, barn_services).exit_code == 1
    expect run_tickets(orders) == CommandResult { exit_code: 1, stdout: expected }
  })
}

test "an order that breaks a group's rules is refused for the first reason found" with scenarios {
  orders = [
    order("deep", "E1", "burgers", "10.15", [
      `{ item = "Meal", options = ["Side: Fries > Size: Large > Sauce: Aioli", `
        + `"Side: Fries", "Side: Fries > Size: Small"] }`,
    ]),
    order("deep", "E2", "burgers", "9.50", [
      `{ item = "Meal", options = ["Side: Fries"] }`,
      `{ item = "Toast" }`,
    ]),
    order("deep", "E3", "burgers", "13.00", [
      `{ item = "Meal", options = ["Extras: Bacon", "Extras: No cheese", "Extras: +1 patty"] }`,
    ]),
    order("flat", "E4", "burgers", "10.70", [
      `{ item = "Meal (Side: Fries (Size: Large), Drink: Cola or Juice)" }`,
    ]),
    order("deep", "E5", "burgers", "10.25", [`{ item = "Meal", options = ["Side: Salad"] }`]),
    order("deep", "E6", "burgers", "10.70", [
      `{ item = "Meal", options = ["Side: Fries > Size: Large", "Side: Soup"] }`,
    ]),
  ]
  expected = """
    deep E1: REFUSED, line 1: stray "Side: Fries > Size: Large > Sauce: Aioli"

    deep E2: REFUSED, line 1: Side: Fries > Size takes 1 to 1, not 0

    deep E3: REFUSED, line 1: Extras takes 0 to 2, not 3

    flat E4: REFUSED, line 1: Drink (Cola or Juice) takes 1 to 1, not 0

    deep E5: REFUSED, line 1: Drink takes 1 to 1, not 0

    deep E6: REFUSED, line 1: unknown "Side: Soup"

    """
  with_tool(() => {
    expect run_export(barn_kitchen, barn_services).exit_code == 1
    expect run_tickets(orders) == CommandResult { exit_code: 1, stdout: expected }
  })
}

test "a ticket has the kitchen's own names, and one that fits two options is refused"
    with scenarios {
  orders = [
    order("deep", "F1", "deli", "4.30", [
      `{ item = "Plate", options = ["Dip: Yogurt > Cup: Lidded", `
        + `"Dip: Yogurt > Herb: Dill", "Dip: Yogurt", "Dip: hot: Salt; pepper > lime"] }`,
    ]),
    order("flat", "F2", "deli", "4.30", [
      `{ item = "Plate (Dip: Yogurt)", options = ["Yogurt / Cup: Lidded", `
        + `"Yogurt / Herb: Dill", "o-a6a2ca0c5756"] }`,
    ]),
    order("deep", "F3", "deli", "4.00", [
      `{ item = "Plate", options = ["Dip: hot: Mild", "o-9929fdfc8949"] }`,
    ]),
    order("flat", "F4", "deli", "4.00", [
      `{ item = "Plate (Dip: hot: Mild)", options = ["Dip: hot: Mild", `
        + `"hot: Mild / Cup: Lidded"] }`,
    ]),
  ]
  expected = """
    deep F1: Corner Deli
    1 x Plate
      Dip: hot: Salt; pepper > lime
      Dip: Yogurt
        Herb: Dill
        Cup: Lidded
    Total 4.30

    flat F2: Corner Deli
    1 x Plate
      Dip: hot: Salt; pepper > lime
      Dip: Yogurt
        Herb: Dill
        Cup: Lidded
    Total 4.30

    deep F3: REFUSED, line 1: ambiguous "Dip: hot: Mild"

    flat F4: Corner Deli
    1 x Plate
      Dip: hot: Mild
      Dip: hot: Mild
        Cup: Lidded
    Total 4.00

    """
  with_tool(() => {
    expect run_export(barn_kitchen, barn_services).exit_code == 1
    expect run_tickets(orders) == CommandResult { exit_code: 1, stdout: expected }
  })
}

test "one mistake in the orders means no tickets" with scenarios {
  orders = [
    order("flat", "G1", "burgers", "5.00", [`{ item = "Soup" }`]),
    order("flat", "G2", "burgers", "0.00", [`{ item = "Soup", quantity = 0 }`]),
  ]
  with_tool(() => {
    expect run_export(barn_kitchen, barn_services).exit_code == 1
    expect run_tickets(orders)
      == refusal(2, "orders: orders[1].lines[0].quantity: has to be from 1 to 999")
    expect run_command("tickets nope out") == refusal(2, "nope: no such file or folder")
  })
}

test "an order that's underpaid or overpaid is enough for exit code 1" with scenarios {
  paid = each("4.99", "5.01")
  with_tool(() => {
    expect run_export(barn_kitchen, barn_services).exit_code == 1
    expect run_tickets([soup_from("flat").replace("5.00", paid), soup_from("deep")]).exit_code == 1
  })
}

test "no orders print nothing" with scenarios {
  with_tool(() => {
    expect run_export(barn_kitchen, barn_services).exit_code == 1
    expect run_tickets([]) == CommandResult {}
  })
}

test "only a first argument of tickets is the command" with scenarios {
  with_tool(() => {
    expect run_export(example_kitchen, roomy_service, "tickets").exit_code == 0
    expect read_file("tickets/report.txt") is not none
  })
}

test "a kitchen's file named tickets is given as ./tickets" with scenarios {
  with_tool(() => {
    write_file("tickets", example_kitchen)
    write_file("roomy", roomy_service)
    expect run_command("./tickets roomy out").exit_code == 0
  })
}

test "an export needs all three arguments" with scenarios {
  arguments = each("", "kitchen", "kitchen services")
  with_tool(() => {
    write_inputs(example_kitchen, example_services)
    expect run_command(arguments)
      == refusal(2, "too few arguments for KITCHEN SERVICES OUT: expected 3 (see --help)")
  })
}

const example_orders: [u8] = embed "../example/orders.toml"

test "the example's order gets the ticket that README.md shows" with scenarios {
  expected = """
    dashly A18: Burger Barn
    2 x Burger meal
      Side: Fries
        Size: Large
      NOTE: No salt
    Total 21.40

    """
  with_tool(() => {
    _ = run_export(example_kitchen, example_services)
    expect run_tickets([example_orders.utf8_lossy()]) == CommandResult { stdout: expected }
  })
}

test "two menus on one service may use the same ref" with scenarios {
  summary = """
    dashly/burgers: 1 of 1 dish exported
    dashly/chicken: 1 of 1 dish exported
    eatnow/burgers: 1 of 1 dish exported
    eatnow/chicken: 1 of 1 dish exported

    """
  (burger, wings) = (burger_from("dashly", "7"), wings_from("dashly", "7"))
  expected = """
    dashly 7: Burger Barn
    1 x Burger
    Total 7.00

    dashly 7: Wing Yard
    1 x Wings
    Total 8.25

    eatnow 7: Wing Yard
    1 x Wings
    Total 8.25

    dashly 7: REFUSED, already has a ticket

    dashly 7: REFUSED, already has a ticket

    """
  with_tool(() => {
    expect run_export(two_menus_toml, two_services) == CommandResult { stdout: summary }
    expect run_tickets([burger, wings, wings_from("eatnow", "7"), burger, wings])
      == CommandResult { exit_code: 1, stdout: expected }
  })
}
