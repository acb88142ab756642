// These tests run the real main on a simulated machine.
import system { FakeStdout }
import server/scenarios { CommandResult, run_command, start_command, write_file }
import ./samples

// Runs a test's commands on a machine whose folder "in" has one site, satellite and dish.
fn with_tool(scene: fn()) {
  sheets = samples.sheets()
  scenarios.run(
    main,
    autostart: false,
    files: [
      ("in/sites.csv", sheets.sites),
      ("in/skyline.csv", sheets.skyline),
      ("in/satellites.csv", sheets.satellites),
      ("in/dishes.csv", sheets.dishes),
      ("partial/sites.csv", sheets.sites),
    ],
    scene,
  )
}

test "a branch gets a card, until a hill is added to its skyline" with scenarios {
  with_tool(() => {
    clear = run_command("in")
    expect clear.exit_code == 0 and clear.stdout.starts_with("POINTING CARDS: 1\n\nSuva\n")

    write_file("in/skyline.csv", samples.skyline_header + "Suva,330,340,66.63\n")
    hidden = run_command("in")
    expect hidden.exit_code == 0 and hidden.stdout.starts_with("POINTING CARDS: 0\n")
    expect hidden.stdout.contains("\nSuva: no satellite is above its skyline\n")
  })
}

test "a mistake in a file exits with 1, and prints no plan" with scenarios {
  with_tool(() => {
    write_file("in/dishes.csv", samples.dishes_header + "Standard,1.2,65,100\n")
    stderr = "dishplan: dishes.csv: efficiency: must be from 0.01 to 1, on line 2\n"
    expect run_command("in") == CommandResult { exit_code: 1, stderr }
  })
}

test "so does a can_visit that isn't yes or no" with scenarios {
  with_tool(() => {
    rows =
      "Suva,-18.14,178.44,10,95,4.9,99.9,2,3,yes\nApia,-13.83,-171.76,5,105,5.0,99.7,2,2,maybe\n"
    write_file("in/sites.csv", samples.marked_sites_header + rows)
    stderr = "dishplan: sites.csv: can_visit: must be yes or no, on line 3\n"
    expect run_command("in") == CommandResult { exit_code: 1, stderr }
  })
}

test "so does a skyline row for a site that isn't listed" with scenarios {
  with_tool(() => {
    write_file("in/skyline.csv", samples.skyline_header + "Suva,300,40,14\nSuvva,10,20,30\n")
    stderr = "dishplan: skyline.csv: no site is named \"Suvva\", on line 3\n"
    expect run_command("in") == CommandResult { exit_code: 1, stderr }
  })
}

test "a missing file or folder name exits with 2" with scenarios {
  with_tool(() => {
    stderr = "dishplan: \"partial/skyline.csv\": no such file or folder\n"
    expect run_command("partial") == CommandResult { exit_code: 2, stderr }
    expect run_command("").exit_code == 2
    expect run_command("--help").stdout.contains("usage")
  })
}

test "a mistake in installed.csv exits with 1, and one that can't be read with 2" with scenarios {
  with_tool(() => {
    write_file("in/installed.csv", samples.installed_header + "Suva,Gannet,Standard\n")
    stderr = "dishplan: installed.csv: no satellite is named \"Gannet\", on line 2\n"
    expect run_command("in") == CommandResult { exit_code: 1, stderr }

    write_file("in/installed.csv", [0xff])
    unreadable = run_command("in")
    expect unreadable.exit_code == 2 and unreadable.stdout == ""
    expect unreadable.stderr.contains("installed.csv")
  })
}

test "--as-installed prints names as their files have them, and can be read back" with scenarios {
  with_tool(() => {
    names = ["=Suva\u{1b}", `"Levuka, ""Ovalau"""`, "\"Two\r\nlines\""]
    rows = names.map(name => "{name},-18.14,178.44,10,100,5,99.5,1,1\n")
    write_file("in/sites.csv", samples.sites_header + rows.join("") + "Far,0,0,0,0,0,99,0,1\n")
    stdout = samples.installed_header + names.map(name => "{name},Tern,Standard\n").join("")
    expect run_command("in --as-installed") == CommandResult { stdout }

    write_file("in/installed.csv", stdout.lower_ascii())
    expect run_command("in --as-installed") == CommandResult { stdout }
    expect run_command("in").stdout.ends_with("\nVISITS: 0\n\nDISHES TO ORDER: 0\n")
  })
}

test "a reader that goes away ends the tool with 141" with scenarios {
  with_tool(() => {
    process = start_command("in")
    process.close_output()
    expect process.wait_for_exit(1m) == 141
  })
}

test "a damaged file is refused or planned, and never causes a panic" (
  position: u16,
  new_byte: u8?,
  sheet: Sheet,
) {
  var sheets = Sheets { ..samples.sheets(), skyline: samples.skyline_header + "Suva,300,10,12.5\n" }
  var installed = samples.installed_header + "Suva,Tern,Standard\n"
  edit text = match sheet {
    :sites => sheets.sites
    :skyline => sheets.skyline
    :satellites => sheets.satellites
    :dishes => sheets.dishes
    :installed => installed
  }

  var bytes = copy text.bytes
  index = bytes.size - 1 - Int(position) % bytes.size
  if new_byte is some(byte) { bytes[index] = byte } else { bytes.truncate(index) }
  text = bytes.utf8_lossy()

  var network = Network(input.parse(sheets) catch _ { return })
  if sheet == :installed {
    network.installed = input.parse_installed(installed, network) catch _ { return }
  }

  survey = Survey(network)
  with Stdout = FakeStdout() { report.write_plan(allocate.make_plan(survey)) }
}
