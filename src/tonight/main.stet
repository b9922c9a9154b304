// tonight FOLDER --date DATE --from HH:MM --to HH:MM --guests N
//
// Reads a lodge's files and prints the night's list. This is the only module that uses ports.
import cli
import io
import system
import time { Date, TimeOfDay }
import tonight { Guests, Night }

// Rates sky objects for an evening session. FOLDER holds lodge.json, catalog.csv, horizon.csv,
// sun.csv and moon.csv.
data Options {
  folder: cli.File,
  date: Date,       // the day that the session starts, as 2027-01-08
  from: TimeOfDay,  // when it starts, by the lodge's clocks
  to: TimeOfDay,    // when it ends, which may be after midnight
  guests: Guests,   // how many guests take a turn at each object
}

Options is cli.Cli {
  folder as "FOLDER", date as "--date DATE", from as "--from HH:MM", to as "--to HH:MM"
}

data BadFile { name: Text, problem: Text }

BadFile is Shown {
  fn text(self) -> Text { "{@name}: {@problem}" }
}

fn load<T: Owned, E: Shown>(folder: Path, name: Str, parse: fn(Str) -> T fails E) -> T {
  text = io.read_text("{folder}/{name}")
  parse(text) catch e { fail BadFile { name, problem: "{e}" } }
}

fn list_for(options: Options) -> Text {
  folder = options.folder.path()
  site = load(folder, "lodge.json", tonight.parse_lodge)
  objects = load(folder, "catalog.csv", tonight.parse_catalog)
  ridges = load(folder, "horizon.csv", tonight.parse_horizon)
  sun = load(folder, "sun.csv", tonight.parse_sun)
  moon = load(folder, "moon.csv", tonight.parse_moon)

  clock = tonight.clock_of(site)
  session = tonight.session(clock, options.date, options.from, options.to, options.guests)
  tonight.write_list(Night(site, ridges, sun, moon, session), objects, clock)
}

fn complain(exit_code: u8, message: Str) -> u8 {
  io.report(exit_code, "tonight: {system.unquoted_line(message)}")
}

fn main() -> u8 {
  options = cli.read<Options>("tonight") catch e { return cli.report(e) }
  list = list_for(options) catch e { return complain(2, "{e}") }
  io.with_stdout(print => print(list)) catch e { return complain(3, "the list is incomplete: {e}") }
  0
}
