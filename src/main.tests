// The command line, the example and the saving of an export, with the real main on a simulated
// machine. The folder end_to_end has a file of such tests for each other subject.
import server/scenarios {
  CommandResult, check_all_or_nothing, check_concurrent, read_file, run_command, write_file,
}
import ./end_to_end/samples { barn_kitchen, barn_services }
import ./end_to_end/tool {
  lunch_with, numbered, refusal, run_export, run_tickets, service, with_tool, write_inputs,
}

const example_kitchen: [u8] = embed "../example/kitchen.toml"
const example_services: [u8] = embed "../example/services.toml"
const example_orders: [u8] = embed "../example/orders.toml"

// Every dish of the example fits this.
const roomy_service = service("roomy", depth: 3, options: 9, items: 1)

test "a dish that doesn't fit is explained, and the others are still written" with scenarios {
  expected = """
    dashly/burgers: 2 of 2 dishes exported
    dashly/chicken: 2 of 2 dishes exported
    eatnow/burgers: 2 of 2 dishes exported
      Burger meal became 3 items.
    eatnow/chicken: 2 of 2 dishes exported
      Box of fries became 2 items.
    textabite/burgers: 1 of 2 dishes exported
      Burger meal is LEFT OUT: it would take 28 items (the limit is 10).
        Side splits it 7 ways, because the service has no options.
        Extras splits it 4 ways, because the service has no options.
      Burger became 4 items.
    textabite/chicken: 2 of 2 dishes exported
      Box of fries became 6 items.

    """
  with_tool(() => {
    expect run_export(example_kitchen, example_services)
      == CommandResult { exit_code: 1, stdout: expected }
    expect read_file("out/report.txt") == expected
    for name in ["out/textabite/burgers.xml", "out/textabite/burgers.csv"] {
      expect read_file(name) is some(text)
        and text.contains("Bacon + Egg")
        and not text.contains("meal")
    }
  })
}

test "the example's order gets the ticket that README.md shows" with scenarios {
  expected = """
    dashly A18: Burger Barn
    2 x Burger meal
      Side: Fries
        Size: Large
      NOTE: No salt
    Total 21.40

    """
  with_tool(() => {
    _ = run_export(example_kitchen, example_services)
    expect run_tickets([example_orders.utf8_lossy()]) == CommandResult { stdout: expected }
  })
}

test "an export's report doesn't mention its catalogs" with scenarios {
  expected = """
    deep/burgers: 2 of 2 dishes exported
    deep/deli: 1 of 1 dish exported
    flat/burgers: 2 of 2 dishes exported
      Meal became 6 items.
    flat/deli: 1 of 1 dish exported
      Plate became 2 items.
    text/burgers: 1 of 2 dishes exported
      Meal is LEFT OUT: it would take 245 items (the limit is 3).
        Extras splits it 7 ways, because the service has no options.
        Side splits it 7 ways, because the service has no options.
        Drink splits it 5 ways, because the service has no options.
      Soup became 3 items.
    text/deli: 0 of 1 dish exported
      Plate is LEFT OUT: it would take 12 items (the limit is 3).
        Dip: hot splits it 2 ways, because the service has no options.
        Dip splits it 6 ways, because the service has no options.

    """
  with_tool(() => {
    expect run_export(barn_kitchen, barn_services).exit_code == 1
    expect read_file("out/report.txt") == expected
  })
}

test "the report gives each limit that a choice breaks, and a count too large to spell out"
    with scenarios {
  menu = """
    dishes = [
      \{ name = "Meal", price = 9.00, choices = ["side"] },
      \{ name = "Bowl", price = 8.00, choices = ["toppings"] },
    ]

    [choices.side]
    name = "Side"
    options = [\{ name = "Fries", choices = ["size"] }, \{ name = "Salad" }]

    [choices.size]
    name = "Size"
    then = ["sauce"]
    options = [\{ name = "Small" }, \{ name = "Large", price = 1.20 }]

    [choices.sauce]
    name = "Sauce"
    min = 0
    options = [\{ name = "Ketchup" }, \{ name = "Aioli" }, \{ name = "BBQ" }]

    [choices.toppings]
    name = "Toppings"
    min = 0
    max = 70
    options = [{numbered("Topping", 70)}]
    """
  services = service("tiny", depth: 1, options: 2, items: 4)
    + service("text", depth: 0, options: 1, items: 9)
  expected = """
    tiny/lunch: 1 of 2 dishes exported
      Meal is LEFT OUT: it would take 5 items (the limit is 4).
        Side splits it 5 ways, because Side > Size > Sauce is 3 levels deep (the limit is 1), and Sauce has 3 options (the limit is 2).
    text/lunch: 1 of 2 dishes exported
      Meal became 9 items.
      Bowl is LEFT OUT: it would take over 9 quintillion items (the limit is 9).
        Toppings splits it over 9 quintillion ways, because the service has no options.

    """
  with_tool(() => {
    expect run_export(lunch_with(menu), services)
      == CommandResult { exit_code: 1, stdout: expected }

    // An export that left dishes out is kept like any other.
    expect run_command("kitchen services out")
      == refusal(3, "out: it has to be a new or empty folder")
  })
}

test "the exit code is 0 if every dish fits" with scenarios {
  with_tool(() => {
    expect run_export(example_kitchen, roomy_service).exit_code == 0
  })
}

test "bad input names its file, and nothing is written" with scenarios {
  with_tool(() => {
    write_inputs(example_kitchen, example_services)
    expect run_command("nope services out") == refusal(2, "nope: no such file or folder")
    write_file("bad", "[services.x]\nmax_depth = ?")
    expect run_command("kitchen bad out") == refusal(2, "bad: Invalid value (at line 2, column 13)")
    expect read_file("out/report.txt") is none
  })
}

test "a choice that leads back to itself stops the run" with scenarios {
  menu = """
    dishes = [\{ name = "Meal", price = 9.00, choices = ["side"] }]

    [choices.side]
    name = "Side"
    options = [\{ name = "Fries", choices = ["size"] }, \{ name = "Salad" }]

    [choices.size]
    name = "Size"
    options = [\{ name = "Small" }, \{ name = "Large", choices = ["side"] }]
    """
  with_tool(() => {
    expect run_export(lunch_with(menu), service("dashly", depth: 9, options: 9, items: 9))
      == refusal(2, "kitchen: menus.lunch: Meal: the choice side leads back to itself")
  })
}

test "a damaged kitchen file is either refused or exported" (position: u16, new_byte: u8?) {
  var source = copy example_kitchen
  at = Int(position) % source.size
  if new_byte is some(byte) { source[at] = byte } else { _ = source.remove(at) }
  kitchen = kitchen_file.parse(source.utf8_lossy()) catch _ { return }
  for service_key, limits in services.parse(example_services.utf8_lossy()) {
    for key, menu in kitchen.menus {
      _ = documents.write(service_menus.fit_menu(key, menu, service_key, limits))
    }
  }
}

test "an export needs all three arguments" with scenarios {
  arguments = each("", "kitchen", "kitchen services")
  with_tool(() => {
    write_inputs(example_kitchen, example_services)
    expect run_command(arguments)
      == refusal(2, "too few arguments for KITCHEN SERVICES OUT: expected 3 (see --help)")
  })
}

test "only a first argument of tickets is the command" with scenarios {
  with_tool(() => {
    expect run_export(example_kitchen, roomy_service, "tickets").exit_code == 0
    expect read_file("tickets/report.txt") is not none
  })
}

test "a kitchen's file named tickets is given as ./tickets" with scenarios {
  with_tool(() => {
    write_file("tickets", example_kitchen)
    write_file("roomy", roomy_service)
    expect run_command("./tickets roomy out").exit_code == 0
  })
}

test "a folder that's in use is left alone" with scenarios {
  with_tool(() => {
    _ = run_export(example_kitchen, roomy_service)
    earlier = read_file("out/report.txt")
    expect run_export(example_kitchen, example_services)
      == refusal(3, "out: it has to be a new or empty folder")
    expect earlier is not none and read_file("out/report.txt") == earlier
  })
}

test "a missing parent folder isn't made" with scenarios {
  with_tool(() => {
    expect run_export(example_kitchen, roomy_service, "missing/out").exit_code == 3
    expect read_file("missing/out/report.txt") is none
  })
}

test "whatever fails, there's a whole export or none" with scenarios {
  with_tool(() => {
    write_inputs(example_kitchen, roomy_service)
    check_all_or_nothing("kitchen services out")
  })
}

test "two runs at once don't mix their files" with scenarios {
  with_tool(() => {
    write_inputs(example_kitchen, example_services)
    write_file("roomy", roomy_service)
    check_concurrent("kitchen roomy out", "kitchen services out", busy: ["busy"])
  })
}
