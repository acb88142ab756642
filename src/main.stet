// dishplan FOLDER [--as-installed]
//
// Reads the planner's CSV files from a folder, and prints the plan.
import cli
import cores
import io
import system
import ./allocate
import ./bulk
import ./confirm { ConfirmedPlan }
import ./input { Sheet, Sheets }
import ./report
import ./sites { Network }
import ./survey { Survey }

// Picks a satellite and the smallest dish for each branch, and prints pointing cards. FOLDER holds
// sites.csv, skyline.csv, satellites.csv and dishes.csv, and may hold installed.csv.
data Options {
  folder: cli.File,
  as_installed: Bool,  // print installed.csv as it will be after the work, in place of the report
}

Options is cli.Cli { folder as "FOLDER" }

fn read_sheet(folder: Path, sheet: Sheet) -> Text { io.read_text(sheet.path_in(folder)) }

fn read_sheets(folder: Path) -> Sheets {
  Sheets {
    sites: read_sheet(folder, :sites),
    skyline: read_sheet(folder, :skyline),
    satellites: read_sheet(folder, :satellites),
    dishes: read_sheet(folder, :dishes),
  }
}

fn read_network(folder: Path) -> Network {
  var network = bulk.read(folder) else Network(input.parse(read_sheets(folder)))

  // A link to nothing exists too, so it's reported and isn't taken for a bank with no dishes.
  if io.exists(Sheet.installed.path_in(folder)) {
    network.installed = input.parse_installed(read_sheet(folder, :installed), network)
  }

  network
}

fn write_output(plan: ConfirmedPlan, as_installed: Bool) {
  if as_installed { report.write_installed(plan) } else { report.write_plan(plan) }
}

// Prints the message on standard error, with any control characters escaped, and returns the code.
fn report_error(exit_code: u8, message: Str) -> u8 {
  io.report(exit_code, "dishplan: {system.unquoted_line(message)}")
}

fn main() -> u8 {
  options = cli.read<Options>("dishplan") catch e { return cli.report(e) }
  cores.use_huge_pages()
  network = read_network(options.folder.path()) catch e {
    return match e {
      io.Error(error) => report_error(2, "{error}")
      input.Mistake(mistake) => report_error(1, "{mistake.sheet.file_name}: {mistake.message}")
    }
  }

  survey = Survey(network)
  plan = allocate.make_plan(survey)
  write_output(plan, options.as_installed) catch e {
    return report_error(3, "the output is incomplete: {e.text()}")
  }

  0
}
