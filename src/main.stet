// flatten-menus KITCHEN SERVICES OUT
//
// Writes each of the kitchen's menus for each service, with its cooks' table, and a report.
import cli
import error
import file_trees
import glue
import io
import system
import ./catalog_files
import ./documents
import ./kitchen_file
import ./listings { ServiceMenu }
import ./report
import ./services
import ./toml_reader { Mistake }

// Turns a kitchen's nested menus into the shallower ones that delivery services accept.
data Options {
  kitchen: cli.File,   // the menus, in TOML
  services: cli.File,  // each service's limits, in TOML
  out: cli.File,       // a new or empty folder for the results
}

Options is cli.Cli { kitchen as "KITCHEN", services as "SERVICES", out as "OUT" }

table Ending    | exit_code: u8 {
  all_exported  | 0
  some_left_out | 1
  bad_input     | 2
  not_written   | 3
}

data Failure { ending: Ending, message: Text }

fn load<T: Owned>(file: cli.File, parse: fn(Str) -> T fails Mistake) -> T {
  source = io.read_text(file.path()) catch e {
    fail Failure { ending: :bad_input, message: e.unquoted() }
  }

  parse(source) catch e {
    fail Failure { ending: :bad_input, message: "{file}: {e.message}" }
  }
}

// The folder appears whole or not at all, so a menu is never beside another run's table. An earlier
// export is never replaced, since the cooks need its tables until its menus are taken down.
fn save(out: Path, menus: [ServiceMenu], summary: Str) {
  options = system.TreeOptions {
    max_total_bytes: Size.largest(),
    mode: 0o666,
    allow_empty_target: true,
  }

  file_trees.save_tree_with(out, options, (edit tree) => {
    for menu in menus {
      written = documents.write(menu)
      tree.add_file("{menu.service}/{menu.key}.xml", add => add(written.xml))
      tree.add_file("{menu.service}/{menu.key}.csv", add => add(written.cooks_table))
      catalog = catalog_files.catalog_file(menu, written.catalog)
      tree.add_file(catalog.name, add => add(catalog.contents))
    }

    index = catalog_files.index_file(menus)
    tree.add_file(index.name, add => add(index.contents))
    tree.add_file("report.txt", add => add(summary))
  })
}

fn run(options: Options) -> Ending {
  kitchen_menus = load(options.kitchen, kitchen_file.parse)
  var menus = List<ServiceMenu>()
  for service, limits in load(options.services, services.parse) {
    for key, menu in kitchen_menus { menus.push(listings.fit_menu(key, menu, service, limits)) }
  }

  summary = report.describe(menus)
  save(options.out.path(), menus, summary) catch e {
    reason = match e {
      error.Error(problem) if problem.code == "exists" => "it has to be a new or empty folder"
      error.Error(problem) => "{problem}"
      glue.LibraryError(problem) => "Python couldn't write the XML: {problem.message}"
    }

    fail Failure { ending: :not_written, message: "{options.out}: {reason}" }
  }

  Console.print(summary.trim_end())
  is_complete = menus.all(menu => menu.outcomes.all(outcome => outcome is :listed(_)))
  if is_complete { :all_exported } else { :some_left_out }
}

fn main() -> u8 {
  options = cli.read<Options>("flatten-menus") catch e { return cli.report(e) }
  ending = run(options) catch e {
    return io.report(e.ending.exit_code, "flatten-menus: {system.unquoted_line(e.message)}")
  }

  ending.exit_code
}
