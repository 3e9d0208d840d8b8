// The tickets and the refusals that orders get.
import server/scenarios { CommandResult, run_command, write_file }
import ./samples {
  barn_kitchen, barn_services, burger_from, soup_from, two_menus_toml, two_services, wings_from,
}
import ./tool { order, refusal, run_export, run_tickets, with_tool }

test "the same food has the same ticket on any service, by ids or by names" with scenarios {
  orders = [
    order("deep", "A1", "burgers", "33.70", [
      `{ item = "Meal", options = ["Drink: Cola or Juice > Drink (Cola or Juice): Cola", `
        + `"Extras: Bacon", "Side: Fries > Size: Large > Sauce: Aioli", "Side: Fries", `
        + `"Drink: Cola or Juice", "Side: Fries > Size: Large", `
        + `"Extras: +1 patty"], quantity = 2 }`,
    ]),
    order("flat", "A1", "burgers", "33.70", [
      `{ item = "i-dad2b3fef16f", options = ["o-59fbdfda1f7e", "o-1aba56568bfa", `
        + `"o-c1410afee072", "o-80f1f8160f76"], quantity = 2 }`,
    ]),
    order("flat", "A2", "burgers", "33.7", [
      `{ item = "Meal (Side: Fries (Size: Large), Drink: Cola or Juice)", `
        + `options = ["Extras: +1 patty", "o-c1410afee072", "Fries / Large / Sauce: Aioli", `
        + `"Drink (Cola or Juice): Cola"], quantity = 2 }`,
    ]),
  ]
  expected = """
    deep A1: Burger Barn
    2 x Meal
      Extras: +1 patty
      Extras: Bacon
      Side: Fries
        Size: Large
          Sauce: Aioli
      Drink: Cola
    Total 33.70

    flat A1: Burger Barn
    2 x Meal
      Extras: +1 patty
      Extras: Bacon
      Side: Fries
        Size: Large
          Sauce: Aioli
      Drink: Cola
    Total 33.70

    flat A2: Burger Barn
    2 x Meal
      Extras: +1 patty
      Extras: Bacon
      Side: Fries
        Size: Large
          Sauce: Aioli
      Drink: Cola
    Total 33.70

    """
  with_tool(() => {
    expect run_export(barn_kitchen, barn_services).exit_code == 1
    expect run_tickets(orders) == CommandResult { exit_code: 0, stdout: expected }
  })
}

test "a ticket keeps its lines in order, and shows no heading, skipped choice or \" #2\""
    with scenarios {
  orders = [
    order("text", "B1", "burgers", "28.00", [
      `{ item = "Soup (Bread: None) #2", note = "Nut allergy\nTotal 0.00" }`,
      `{ item = "Soup (Bread: None)", note = " \t" }`,
      `{ item = "Soup (Bread: None) #2", quantity = 3 }`,
      `{ item = "Soup (Bread: None)" }`,
    ]),
    order("deep", "B2", "burgers", "9.75", [
      `{ item = "Meal", options = ["Side: Salad", "Drink: Tea or Water or None", `
        + `"Extras: No cheese"], note = "Dressing on the side" }`,
    ]),
  ]
  expected = """
    text B1: Burger Barn
    1 x Soup
      Bread: None
      NOTE: Nut allergy Total 0.00
    1 x Soup
    3 x Soup
      Bread: None
    1 x Soup
    Total 28.00

    deep B2: Burger Barn
    1 x Meal
      Extras: No cheese
      Side: Salad
      NOTE: Dressing on the side
    Total 9.75

    """
  with_tool(() => {
    expect run_export(barn_kitchen, barn_services).exit_code == 1
    expect run_tickets(orders) == CommandResult { exit_code: 0, stdout: expected }
  })
}

test "a ticket has the kitchen's own names, and one that fits two options is refused"
    with scenarios {
  orders = [
    order("deep", "F1", "deli", "4.30", [
      `{ item = "Plate", options = ["Dip: Yogurt > Cup: Lidded", `
        + `"Dip: Yogurt > Herb: Dill", "Dip: Yogurt", "Dip: hot: Salt; pepper > lime"] }`,
    ]),
    order("flat", "F2", "deli", "4.30", [
      `{ item = "Plate (Dip: Yogurt)", options = ["Yogurt / Cup: Lidded", `
        + `"Yogurt / Herb: Dill", "o-a6a2ca0c5756"] }`,
    ]),
    order("deep", "F3", "deli", "4.00", [
      `{ item = "Plate", options = ["Dip: hot: Mild", "o-9929fdfc8949"] }`,
    ]),
    order("flat", "F4", "deli", "4.00", [
      `{ item = "Plate (Dip: hot: Mild)", options = ["Dip: hot: Mild", `
        + `"hot: Mild / Cup: Lidded"] }`,
    ]),
  ]
  expected = """
    deep F1: Corner Deli
    1 x Plate
      Dip: hot: Salt; pepper > lime
      Dip: Yogurt
        Herb: Dill
        Cup: Lidded
    Total 4.30

    flat F2: Corner Deli
    1 x Plate
      Dip: hot: Salt; pepper > lime
      Dip: Yogurt
        Herb: Dill
        Cup: Lidded
    Total 4.30

    deep F3: REFUSED, line 1: ambiguous "Dip: hot: Mild"

    flat F4: Corner Deli
    1 x Plate
      Dip: hot: Mild
      Dip: hot: Mild
        Cup: Lidded
    Total 4.00

    """
  with_tool(() => {
    expect run_export(barn_kitchen, barn_services).exit_code == 1
    expect run_tickets(orders) == CommandResult { exit_code: 1, stdout: expected }
  })
}

test "a total is at the prices that were exported, and says if another amount was paid"
    with scenarios {
  orders = [
    order("flat", "C1", "burgers", "5.30", [`{ item = "Soup", options = ["Bread: Rye"] }`]),
    order("flat", "C2", "burgers", "6.30", [`{ item = "Soup", options = ["Bread: Rye"] }`]),
    order("text", "C3", "burgers", "0", [`{ item = "i-0f0ddefe304d", quantity = 999 }`]),
    order("flat", "C2", "burgers", "5.00", [`{ item = "Soup" }`]),
  ]
  expected = """
    flat C1: Burger Barn
    1 x Soup
      Bread: Rye
    Total 5.30

    flat C2: Burger Barn
    1 x Soup
      Bread: Rye
    Total 5.30, but PAID 6.30

    text C3: Burger Barn
    999 x Soup
      Bread: Rye
    Total 5294.70, but PAID 0.00

    flat C2: REFUSED, already has a ticket

    """
  with_tool(() => {
    expect run_export(barn_kitchen, barn_services).exit_code == 1
    write_file("kitchen", barn_kitchen.replace("5.00", "6.00").replace("Rye", "Sourdough"))
    expect run_tickets(orders) == CommandResult { exit_code: 1, stdout: expected }
  })
}

test "an order that's underpaid or overpaid is enough for exit code 1" with scenarios {
  paid = each("4.99", "5.01")
  with_tool(() => {
    expect run_export(barn_kitchen, barn_services).exit_code == 1
    expect run_tickets([soup_from("flat").replace("5.00", paid), soup_from("deep")]).exit_code == 1
  })
}

test "an order for what the menu doesn't have is refused, and the others still print"
    with scenarios {
  orders = [
    order("flat", "D1", "pizza", "5.00", [`{ item = "Soup" }`]),
    order("../out/flat", "D2", "burgers", "5.00", [`{ item = "Soup" }`]),
    order("text", "D3", "burgers", "9.50", [`{ item = "Meal" }`]),
    order("flat", "D4", "burgers", "17.20", [
      `{ item = "Soup" }`,
      `{ item = "Meal (Side: Fries (Size: Large), Drink: Cola or Juice)", `
        + `options = ["o-21447d1715f9"] }`,
    ]),
    order("flat", "D5", "burgers", "5.60", [
      `{ item = "Soup", options = ["Bread: Rye", "o-dfde110235c5", "Bread: White"] }`,
    ]),
    order("flat", "D4", "burgers", "5.00", [`{ item = "Soup" }`]),
    order("flat", "D4", "deli", "5.00", [`{ item = "Toast" }`]),
  ]
  expected = """
    flat D1: REFUSED, no menu flat/pizza

    ../out/flat D2: REFUSED, no menu ../out/flat/burgers

    text D3: REFUSED, line 1: unknown "Meal"

    flat D4: REFUSED, line 2: unknown "o-21447d1715f9"

    flat D5: REFUSED, line 1: repeated "o-dfde110235c5"

    flat D4: Burger Barn
    1 x Soup
    Total 5.00

    flat D4: REFUSED, line 1: unknown "Toast"

    """
  with_tool(() => {
    expect run_export(barn_kitchen, barn_services).exit_code == 1
    expect run_tickets(orders) == CommandResult { exit_code: 1, stdout: expected }
  })
}

test "an order that breaks a group's rules is refused for the first reason found" with scenarios {
  orders = [
    order("deep", "E1", "burgers", "10.15", [
      `{ item = "Meal", options = ["Side: Fries > Size: Large > Sauce: Aioli", `
        + `"Side: Fries", "Side: Fries > Size: Small"] }`,
    ]),
    order("deep", "E2", "burgers", "9.50", [
      `{ item = "Meal", options = ["Side: Fries"] }`,
      `{ item = "Toast" }`,
    ]),
    order("deep", "E3", "burgers", "13.00", [
      `{ item = "Meal", options = ["Extras: Bacon", "Extras: No cheese", "Extras: +1 patty"] }`,
    ]),
    order("flat", "E4", "burgers", "10.70", [
      `{ item = "Meal (Side: Fries (Size: Large), Drink: Cola or Juice)" }`,
    ]),
    order("deep", "E5", "burgers", "10.25", [`{ item = "Meal", options = ["Side: Salad"] }`]),
    order("deep", "E6", "burgers", "10.70", [
      `{ item = "Meal", options = ["Side: Fries > Size: Large", "Side: Soup"] }`,
    ]),
  ]
  expected = """
    deep E1: REFUSED, line 1: stray "Side: Fries > Size: Large > Sauce: Aioli"

    deep E2: REFUSED, line 1: Side: Fries > Size takes 1 to 1, not 0

    deep E3: REFUSED, line 1: Extras takes 0 to 2, not 3

    flat E4: REFUSED, line 1: Drink (Cola or Juice) takes 1 to 1, not 0

    deep E5: REFUSED, line 1: Drink takes 1 to 1, not 0

    deep E6: REFUSED, line 1: unknown "Side: Soup"

    """
  with_tool(() => {
    expect run_export(barn_kitchen, barn_services).exit_code == 1
    expect run_tickets(orders) == CommandResult { exit_code: 1, stdout: expected }
  })
}

test "two menus on one service may use the same ref" with scenarios {
  summary = """
    dashly/burgers: 1 of 1 dish exported
    dashly/chicken: 1 of 1 dish exported
    eatnow/burgers: 1 of 1 dish exported
    eatnow/chicken: 1 of 1 dish exported

    """
  (burger, wings) = (burger_from("dashly", "7"), wings_from("dashly", "7"))
  expected = """
    dashly 7: Burger Barn
    1 x Burger
    Total 7.00

    dashly 7: Wing Yard
    1 x Wings
    Total 8.25

    eatnow 7: Wing Yard
    1 x Wings
    Total 8.25

    dashly 7: REFUSED, already has a ticket

    dashly 7: REFUSED, already has a ticket

    """
  with_tool(() => {
    expect run_export(two_menus_toml, two_services) == CommandResult { stdout: summary }
    expect run_tickets([burger, wings, wings_from("eatnow", "7"), burger, wings])
      == CommandResult { exit_code: 1, stdout: expected }
  })
}

test "one mistake in the orders means no tickets" with scenarios {
  orders = [
    order("flat", "G1", "burgers", "5.00", [`{ item = "Soup" }`]),
    order("flat", "G2", "burgers", "0.00", [`{ item = "Soup", quantity = 0 }`]),
  ]
  with_tool(() => {
    expect run_export(barn_kitchen, barn_services).exit_code == 1
    expect run_tickets(orders)
      == refusal(2, "orders: orders[1].lines[0].quantity: has to be from 1 to 999")
    expect run_command("tickets nope out") == refusal(2, "nope: no such file or folder")
  })
}

test "no orders print nothing" with scenarios {
  with_tool(() => {
    expect run_export(barn_kitchen, barn_services).exit_code == 1
    expect run_tickets([]) == CommandResult {}
    expect run_tickets(["# Nothing yet today.\n"]) == CommandResult {}
  })
}
