// Runs the real main on a simulated machine, for src/main.tests and the tests in this folder.
import csv
import server/scenarios { CommandResult, read_file, run_command, write_file }
import ../main

// The machine starts with no files.
pub fn with_tool(scene: fn()) { scenarios.run(main.main, autostart: false, scene) }

// Returns a kitchen's file with one menu, Lunch. The text starts with that menu's dishes.
pub fn lunch_with(dishes_and_choices: Str) -> Text {
  "[menus.lunch]\nname = \"Lunch\"\n{dishes_and_choices}"
}

// Returns options or dishes that are named "Topping 1", "Topping 2" and so on.
pub fn numbered(name: Str, count: Size, fields: Str = "") -> Text {
  List.filled_by(count, at => "\{ name = \"{name} {at + 1}\"{fields} }").join(", ")
}

// Returns one line of a services' file.
pub fn service(key: Str, depth: Int, options: Int, items: Int) -> Text {
  limits = "max_depth = {depth}, max_options = {options}, max_items_per_dish = {items}"
  "services.{key} = \{ {limits} }\n"
}

// Saves them as the files "kitchen" and "services".
pub fn write_inputs(kitchen: [u8], services: [u8]) {
  write_file("kitchen", kitchen)
  write_file("services", services)
}

pub fn run_export(kitchen: [u8], services: [u8], out: Str = "out") -> CommandResult {
  write_inputs(kitchen, services)
  run_command("kitchen services {out}")
}

// The rows are those of the cooks' table, without its heading.
pub data ExportedMenu { xml: Text, rows: List<List<Text>> }

// Reads the menu Lunch, as it was exported for the service dashly.
pub fn read_lunch() -> ExportedMenu {
  xml = read_file("out/dashly/lunch.xml") else panic("the menu is missing")
  sheet = read_file("out/dashly/lunch.csv") else panic("the table is missing")
  ExportedMenu { xml, rows: csv.rows(sheet, ',')[1..] }
}

pub fn ExportedMenu.item_names(self) -> List<Text> {
  @rows.filter(row => row[2].is_empty()).map(row => row[1])
}

pub fn ExportedMenu.group_names(self) -> List<Text> {
  groups = @xml.lines().filter(line => line.contains("<group "))
  groups.map(line => "{line.split('"').list()[3]}")
}

// Returns a row's item, group, option, price, kitchen dish and kitchen choices.
pub fn without_id(row: [Text]) -> Text { row[1..].join("|") }

// Returns one order of an orders' file.
pub fn order(service: Str, ref: Str, menu: Str, paid: Str, lines: [Text]) -> Text {
  """
    [[orders]]
    service = "{service}"
    ref = "{ref}"
    menu = "{menu}"
    paid = {paid}
    lines = [{lines.join(", ")}]
    """
}

pub fn run_tickets(orders: [Text], export: Str = "out") -> CommandResult {
  write_file("orders", orders.join("\n"))
  run_command("tickets orders {export}")
}

// What a command gives when it stops with this message.
pub fn refusal(exit_code: u8, message: Str) -> CommandResult {
  CommandResult { exit_code, stderr: "flatten-menus: {message}\n" }
}
