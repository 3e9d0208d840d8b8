// The tickets command refuses an export that's missing, damaged or mixed with another.
import server/scenarios { CommandResult, read_file, remove_file, write_file }
import ./samples {
  barn_kitchen, barn_services, burger_from, deep_and_text, meal_toml, soup_from, two_menus_toml,
  two_services, wings_from,
}
import ./tool { order, refusal, run_export, run_tickets, with_tool }

fn copy_file(from: Str, to: Str) {
  write_file(to, read_file(from) else panic("it was exported"))
}

fn expect_unreadable(ran: CommandResult, file: Str) {
  expect ran.exit_code == 2 and ran.stdout == ""
  expect ran.stderr.starts_with("flatten-menus: {file}: ")
}

test "an unreadable export means no tickets" with scenarios {
  with_tool(() => {
    expect run_export(barn_kitchen, barn_services).exit_code == 1
    expect run_tickets([], export: "nope") == refusal(2, "nope: no such file or folder")
    remove_file("out/deep/burgers.dat")
    expect run_tickets([soup_from("flat")]).exit_code == 0
    expect run_tickets([soup_from("flat"), soup_from("deep")])
      == refusal(2, "out/deep/burgers.dat: no such file or folder")
    remove_file("out/menus.dat")
    expect run_tickets([soup_from("flat")])
      == refusal(2, "out: it isn't an export, or it's one from before there were tickets")
  })
}

test "one service's folder isn't taken for an export, even with no orders" with scenarios {
  with_tool(() => {
    expect run_export(two_menus_toml, two_services).exit_code == 0
    expect run_tickets([], export: "out/dashly")
      == refusal(2, "out/dashly: it isn't an export, or it's one from before there were tickets")
  })
}

test "yesterday's catalog doesn't get a ticket for what's sold out today" with scenarios {
  fries = `{ item = "Meal", options = ["Side: Fries", "Side: Fries > Size: Large"] }`
  with_tool(() => {
    _ = run_export(meal_toml(is_sold_out: false), deep_and_text(), "monday")
    _ = run_export(meal_toml(is_sold_out: true), deep_and_text())
    copy_file("monday/deep/burgers.dat", "out/deep/burgers.dat")
    ran = run_tickets([order("deep", "A1", "burgers", "10.70", [fries])])
    expect_unreadable(ran, "out/deep/burgers.dat")
  })
}

test "a catalog with another export's price means no tickets, even for other menus" with scenarios {
  with_tool(() => {
    expect run_export(two_menus_toml, two_services).exit_code == 0
    _ = run_export(two_menus_toml.replace("7.00", "9.00"), two_services, "dearer")
    copy_file("dearer/dashly/burgers.dat", "out/dashly/burgers.dat")
    ran = run_tickets([wings_from("dashly", "8"), burger_from("dashly", "9")])
    expect_unreadable(ran, "out/dashly/burgers.dat")
  })
}

test "another export's index doesn't hide a menu that's there" with scenarios {
  with_tool(() => {
    expect run_export(two_menus_toml, two_services).exit_code == 0
    _ = run_export(two_menus_toml, two_services.replace("dashly", "grubgo"), "other")
    copy_file("other/menus.dat", "out/menus.dat")
    expect_unreadable(run_tickets([burger_from("dashly", "7")]), "out/dashly/burgers.dat")
  })
}
