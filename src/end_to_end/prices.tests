// Discounts, and the rule that no order costs less than 0.00.
import server/scenarios { CommandResult, read_file }
import ./tool { lunch_with, refusal, run_export, service, with_tool }

// The cheapest is a large tofu wrap with no cheese and no rice, at 1.00 less than the price.
fn wrap_toml(price: Str) -> Text {
  """
    dishes = [\{ name = "Wrap", price = {price}, choices = ["size", "filling"] }]

    [choices.size]
    name = "Size"
    then = ["without"]
    options = [\{ name = "Small", price = -0.50 }, \{ name = "Large", price = 1.00 }]

    [choices.without]
    name = "Leave off"
    min = 0
    max = 2
    priced_by = "size"
    options = [
      \{ name = "No cheese", prices = \{ Small = -0.50, Large = -2.00 } },
      \{ name = "No rice", prices = \{ Small = -0.50, Large = -1.50 } },
      \{ name = "No beans", price = -0.75 },
    ]

    [choices.filling]
    name = "Filling"
    options = [\{ name = "Chicken", price = 2.00 }, \{ name = "Tofu", price = 1.50 }]
    """
}

test "a dish that can cost less than nothing stops the run, whatever the service" with scenarios {
  menu = """
    dishes = [\{ name = "Burger", price = 9.00, choices = ["without"] }]

    [choices.without]
    name = "Leave off"
    min = 0
    options = [\{ name = "No bacon", price = -12.00 }]
    """
  depth = each(0, 1)
  dashly = service("dashly", depth, options: 1, items: 5)
  with_tool(() => {
    expect run_export(lunch_with(menu), dashly)
      == refusal(2, "kitchen: menus.lunch: Burger: its cheapest order costs -3.00")
    for name in ["report.txt", "dashly/lunch.xml", "dashly/lunch.csv"] {
      expect read_file("out/{name}") is none
    }
  })
}

test "the cheapest valid order may cost 0.00, but not a cent less" with scenarios {
  dashly = service("dashly", depth: 2, options: 5, items: 1)
  with_tool(() => {
    expect run_export(lunch_with(wrap_toml("0.99")), dashly)
      == refusal(2, "kitchen: menus.lunch: Wrap: its cheapest order costs -0.01")
    expect run_export(lunch_with(wrap_toml("1.00")), dashly)
      == CommandResult { stdout: "dashly/lunch: 1 of 1 dish exported\n" }
  })
}
