// Runs the real main on a simulated machine that holds the example lodge. This file has the helpers
// that the tests beside it share, and the tests of the command line itself.
import server/scenarios { CommandResult, read_file, run_command, start_command, write_file }
import ../fixtures { moment, true_sun }

const example = embed "../../example/"

pub fn with_example(scene: fn()) {
  scenarios.run(main, autostart: false, () => {
    for (name, contents) in example { write_file("example/{name}", contents) }
    scene()
  })
}

// Runs the command on the example lodge. The default date is a new moon.
pub fn run_example(
  options: Str = "",
  date: Str = "2027-01-08",
  from: Str = "18:30",
  to: Str = "21:30",
  guests: Int = 12,
) -> CommandResult {
  run_command("example --date {date} --from {from} --to {to} --guests {guests} {options}")
}

// Returns each line below the heading, with single spaces between its columns.
pub fn lines_of(answer: CommandResult) -> List<Text> {
  expect answer.exit_code == 0 and answer.stderr == ""
  answer.stdout.lines()[3..].map(line => line.words().list().join(" "))
}

pub fn refusal(message: Str) -> CommandResult {
  CommandResult { exit_code: 2, stderr: "tonight: {message}\n" }
}

pub fn is_refused(answer: CommandResult, words: [Str]) -> Bool {
  answer.exit_code == 2 and answer.stdout == "" and words.all(word => answer.stderr.contains(word))
}

pub fn text_of(name: Str) -> Text {
  read_file("example/{name}") else panic("the example has that file")
}

pub fn change_setting(from: Str, to: Str) {
  write_file("example/lodge.json", text_of("lodge.json").replace(from, to))
}

pub fn write_catalog(rows: Str) {
  write_file("example/catalog.csv", "name,kind,ra,dec,magnitude,size_arcmin,width_arcmin\n{rows}\n")
}

pub fn write_outline(rows: Str) {
  write_file("example/horizon.csv", "azimuth,altitude\n{rows}\n")
}

// Each row has a time, and how many degrees north and east of the real sun the table's is then.
pub fn write_tables(rows: [(Moment, F64, F64)]) {
  var sun = "time,ra,dec\n", moon = "time,ra,dec,percent_lit\n"
  for (at, north, east) in rows {
    real = true_sun(at)
    ra = (real.ra + east / real.dec.to_radians().cos()).floor_mod(360.0)
    sun.add("{at},{ra.to_fixed(4)}d,{(real.dec + north).to_fixed(4)}\n")
    moon.add("{at},{ra.to_fixed(4)}d,0,5\n")
  }

  write_file("example/sun.csv", sun)
  write_file("example/moon.csv", moon)
}

// Denver's clocks go back an hour at 02:00 on 2027-11-07.
pub fn move_to_denver_in_november() {
  change_setting("America/Phoenix", "America/Denver")
  write_tables(List.filled_by(4, day => (moment("2027-11-06T00:00:00Z") + 24h * day, 0.0, 0.0)))
}

test "a wrong command line is refused" with scenarios {
  with_example(() => {
    expect run_example(guests: 0) == refusal("--guests: must be at least 1 (see --help)")
    expect run_command("x --date 2027-01-08 --from 18:30 --to 21:30 --guests 12")
      == refusal(`"x/lodge.json": no such file or folder`)
    expect run_command("--help").stdout.contains("usage")
  })
}

test "the help doesn't offer a second break" with scenarios {
  with_example(() => {
    help = run_command("--help")
    expect help.exit_code == 0
    expect help.stdout.contains("to plan first (can be repeated)\n")
    expect help.stdout.contains("  --break HH:MM-HH:MM  one time that the plan keeps free\n")
  })
}

test "the help gives --round" with scenarios {
  with_example(() => {
    expect run_command("--help").stdout
      .lines()
      .has("  --round M            start slots at multiples of 5, 10 or 15 minutes, where they fit")
  })
}

test "a repeated --plan or --round takes its last value" with scenarios {
  with_example(() => {
    expect lines_of(run_example("--plan 2 --round 15 --plan 12 --round 5"))
      == lines_of(run_example("--plan 12 --round 5"))
  })
}

test "a reader that goes away ends the tool with 141" with scenarios {
  with_example(() => {
    process = start_command("example --date 2027-01-08 --from 18:30 --to 21:30 --guests 12")
    process.close_output()
    expect process.wait_for_exit(1m) == 141
  })
}
