// flatten-menus KITCHEN SERVICES OUT
//   Writes each of the kitchen's menus for each service, with its cooks' table, and a report.
// flatten-menus tickets ORDERS EXPORT
//   Prints a ticket for each order that was placed from those menus.
import cli
import error
import file_trees
import glue
import io
import system
import ./catalog_files
import ./documents
import ./kitchen_file
import ./orders_file
import ./report
import ./sales { Counter }
import ./service_menus { ServiceMenu }
import ./services
import ./stock
import ./tickets
import ./toml_reader { Mistake }

// Turns a kitchen's nested menus into the shallower ones that delivery services accept.
// To export them, give KITCHEN, SERVICES and OUT.
data Options {
  kitchen: cli.File?,   // the menus, in TOML
  services: cli.File?,  // each service's limits, in TOML
  out: cli.File?,       // a new or empty folder for the results
  command: Command?,
}

type Command =
  | tickets(orders: cli.File, export: cli.File)  // turn orders into kitchen tickets

Options is cli.Cli {
  kitchen as "KITCHEN", services as "SERVICES", out as "OUT", command as "COMMAND"
}

table Ending     | exit_code: u8 {
  all_exported   | 0
  some_left_out  | 1
  all_settled    | 0
  some_unsettled | 1
  bad_input      | 2
  not_written    | 3
  output_lost    | 101
}

data Failure { ending: Ending, message: Text }

fn load<T: Owned>(file: cli.File, parse: fn(Str) -> T fails Mistake) -> T {
  source = io.read_text(file.path()) catch e {
    fail Failure { ending: :bad_input, message: e.unquoted() }
  }

  parse(source) catch e {
    fail Failure { ending: :bad_input, message: "{file}: {e.message}" }
  }
}

fn print(output: Str) {
  io.write_stdout(output) catch e {
    fail Failure { ending: :output_lost, message: "couldn't write the output: {e.reason}" }
  }
}

// The folder appears whole or not at all, so a menu is never beside another run's table. An earlier
// export is never replaced, since the cooks need its tables until its menus are taken down.
fn save(out: Path, menus: [ServiceMenu], summary: Str) {
  options = system.TreeOptions {
    max_total_bytes: Size.largest(),
    mode: 0o666,
    allow_empty_target: true,
  }

  file_trees.save_tree_with(out, options, (edit tree) => {
    var index = catalog_files.Index()
    for menu in menus {
      written = documents.write(menu)
      tree.add_file("{menu.service}/{menu.key}.xml", add => add(written.xml))
      tree.add_file("{menu.service}/{menu.key}.csv", add => add(written.cooks_table))
      catalog = index.add(menu.service, menu.key, written.catalog)
      tree.add_file(catalog.name, add => add(catalog.contents))
    }

    index_file = index.to_file()
    tree.add_file(index_file.name, add => add(index_file.contents))
    tree.add_file("report.txt", add => add(summary))
  })
}

fn export_menus(kitchen_toml: cli.File, services_toml: cli.File, out: cli.File) -> Ending {
  kitchen = load(kitchen_toml, kitchen_file.parse)
  var menus = List<ServiceMenu>()
  for service, limits in load(services_toml, services.parse) {
    for key, menu in kitchen.menus {
      menus.push(service_menus.fit_menu(key, menu, service, limits))
    }
  }

  summary = report.describe(menus, kitchen.marks, stock.losses(kitchen.menus))
  save(out.path(), menus, summary) catch e {
    reason = match e {
      error.Error(problem) if problem.code == "exists" => "it has to be a new or empty folder"
      error.Error(problem) => "{problem}"
      glue.LibraryError(problem) => "Python couldn't write the XML: {problem.message}"
    }

    fail Failure { ending: :not_written, message: "{out}: {reason}" }
  }

  print(summary)
  is_complete = menus.all(menu => menu.outcomes.all(outcome => outcome is :listed(_)))
  if is_complete { :all_exported } else { :some_left_out }
}

fn print_tickets(orders_toml: cli.File, export: Path) -> Ending {
  claim never uses files except [files.read]

  orders = load(orders_toml, orders_file.parse)
  catalogs = catalog_files.load(export, orders.map(order => order.menu_key())) catch e {
    fail Failure { ending: :bad_input, message: e.message }
  }

  var counters = Map<catalog_files.MenuKey, Counter>()
  for key, catalog in take catalogs { counters[key] = Counter(catalog) }

  var output = "", is_settled = true
  for at, verdict in tickets.judge(orders, counters) {
    if at > 0 { output.add("\n") }
    output.add("{tickets.describe(orders[at], verdict)}\n")
    is_settled = is_settled and tickets.is_settled(orders[at], verdict)
  }

  print(output)
  if is_settled { :all_settled } else { :some_unsettled }
}

fn run(options: Options) -> Ending {
  // A command that ends as usual has written all of its output. Console.print couldn't tell.
  claim if succeeds { io.write_stdout returned _ and io.write_stdout never failed }
  claim never uses Console except [io.write_stdout]

  match (options.command, options.kitchen, options.services, options.out) {
    (some(:tickets(orders, export)), _, _, _) => print_tickets(orders, export.path())
    (none, some(kitchen), some(limits), some(out)) => export_menus(kitchen, limits, out)
    else => {
      message = "too few arguments for KITCHEN SERVICES OUT: expected 3 (see --help)"
      fail Failure { ending: :bad_input, message }
    }
  }
}

fn main() -> u8 {
  options = cli.read<Options>("flatten-menus") catch e { return cli.report(e) }
  ending = run(options) catch e {
    return io.report(e.ending.exit_code, "flatten-menus: {system.unquoted_line(e.message)}")
  }

  ending.exit_code
}
