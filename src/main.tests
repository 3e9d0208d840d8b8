// These tests run the real main on a simulated machine.
import server/scenarios {
  CommandResult, check_all_or_nothing, check_concurrent, read_file, run_command, write_file,
}

const kitchen_toml: [u8] = embed "../example/kitchen.toml"
const services_toml: [u8] = embed "../example/services.toml"
const roomy_toml = "[services.roomy]\nmax_depth = 3\nmax_options = 9\nmax_items_per_dish = 1"

fn with_tool(scene: fn()) {
  files = [("kitchen", kitchen_toml), ("services", services_toml), ("roomy", roomy_toml.bytes)]
  scenarios.run(main, autostart: false, files: files, scene)
}

test "a dish that doesn't fit is explained, and the others are still written" with scenarios {
  expected = """
    dashly/burgers: 2 of 2 dishes exported
    dashly/chicken: 2 of 2 dishes exported
    eatnow/burgers: 2 of 2 dishes exported
      Burger meal became 3 items.
    eatnow/chicken: 2 of 2 dishes exported
      Box of fries became 2 items.
    textabite/burgers: 1 of 2 dishes exported
      Burger meal is LEFT OUT: it would take 28 items (the limit is 10).
        Side splits it 7 ways, because the service has no options.
        Extras splits it 4 ways, because the service has no options.
      Burger became 4 items.
    textabite/chicken: 2 of 2 dishes exported
      Box of fries became 6 items.

    """
  with_tool(() => {
    expect run_command("kitchen services out") == CommandResult { exit_code: 1, stdout: expected }
    expect read_file("out/report.txt") == expected
    for name in ["out/textabite/burgers.xml", "out/textabite/burgers.csv"] {
      expect read_file(name) is some(text)
        and text.contains("Bacon + Egg")
        and not text.contains("meal")
    }
  })
}

test "the exit code is 0 if every dish fits" with scenarios {
  with_tool(() => { expect run_command("kitchen roomy out").exit_code == 0 })
}

fn refusal(exit_code: u8, message: Str) -> CommandResult {
  CommandResult { exit_code, stderr: "flatten-menus: {message}\n" }
}

test "bad input names its file, and nothing is written" with scenarios {
  with_tool(() => {
    expect run_command("nope services out") == refusal(2, "nope: no such file or folder")
    write_file("bad", "[services.x]\nmax_depth = ?")
    expect run_command("kitchen bad out") == refusal(2, "bad: Invalid value (at line 2, column 13)")
    expect read_file("out/report.txt") is none
  })
}

test "a folder that's in use is left alone" with scenarios {
  with_tool(() => {
    _ = run_command("kitchen roomy out")
    earlier = read_file("out/report.txt")
    expect run_command("kitchen services out")
      == refusal(3, "out: it has to be a new or empty folder")
    expect earlier is not none and read_file("out/report.txt") == earlier
  })
}

test "whatever fails, there's a whole export or none" with scenarios {
  with_tool(() => check_all_or_nothing("kitchen roomy out"))
}

test "two runs at once don't mix their files" with scenarios {
  with_tool(() => check_concurrent("kitchen roomy out", "kitchen services out", busy: ["busy"]))
}

test "a damaged kitchen file is either refused or exported" (position: u16, new_byte: u8?) {
  var source = copy kitchen_toml
  at = Int(position) % source.size
  if new_byte is some(byte) { source[at] = byte } else { _ = source.remove(at) }
  menus = kitchen_file.parse(source.utf8_lossy()) catch _ { return }
  for service, limits in services.parse(services_toml.utf8_lossy()) {
    for key, menu in menus {
      _ = documents.write(listings.fit_menu(key, menu, service, limits))
    }
  }
}
