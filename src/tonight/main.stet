// tonight FOLDER --date DATE --from HH:MM --to HH:MM --guests N
//   [--plan N [--must NAME]... [--omit NAME]... [--break HH:MM-HH:MM] [--round M]]
//
// Reads a lodge's files and prints the night's list, or a running order. This is the only module
// that uses ports.
import cli
import io
import system
import time { Date, TimeOfDay }
import tonight { Guests, Night, PlanRequest, PlanSize, RoundMinutes }

// Nothing is recommended from a sun table or a longitude that hasn't passed the check.
claim before Night.new(site, _, sun, _, session) {
  any tonight.check_sun(checked_site, checked_sun, checked_session) returned _ {
    identical(checked_site, site) and identical(checked_sun, sun) and checked_session == session
  }
}

// Rates sky objects for an evening session. FOLDER holds lodge.json, catalog.csv, horizon.csv,
// sun.csv and moon.csv.
data Options {
  folder: cli.File,
  date: Date,            // the day that the session starts, as 2027-01-08
  from: TimeOfDay,       // when it starts, by the lodge's clocks
  to: TimeOfDay,         // when it ends, which may be after midnight
  guests: Guests,        // how many guests take a turn at each object
  plan: PlanSize?,       // print a running order of at most N objects, from 1 to 12
  must_see: List<Text>,  // an object to plan first
  omit: List<Text>,      // an object to keep out of the plan
  breaks: Breaks,        // one time that the plan keeps free
  round: RoundMinutes?,  // start slots at multiples of 5, 10 or 15 minutes, where they fit
}

Options is cli.Cli {
  folder as "FOLDER",
  date as "--date DATE",
  from as "--from HH:MM",
  to as "--to HH:MM",
  must_see as "--must NAME",
  omit as "--omit NAME",
  breaks as "--break HH:MM-HH:MM",
  round as "--round M"
}

// With a `where` on Options in its place, stet couldn't tell that only FOLDER is read.
fn Options.given_without_plan(self) -> Str? {
  if @plan is not none { return none }
  if not @must_see.is_empty() { return "--must" }
  if not @omit.is_empty() { return "--omit" }
  if not @breaks.is_empty() { return "--break" }
  if @round is not none { return "--round" }
  none
}

// This is a list so that a second break is refused. It would otherwise replace the first.
type Breaks = List<TimeSpan> where it.size <= 1, "can only be given once"

data TimeSpan { from: TimeOfDay, to: TimeOfDay }

TimeSpan is Shown {
  fn text(self) -> Text { "{@from}-{@to}" }
}

TimeSpan is FromText {
  misfit = "must be two times, as in 20:00-20:20"

  fn read(text: Str) -> TimeSpan? {
    (from, to) = text.cut('-')
    TimeSpan { from: try TimeOfDay.parse(from), to: try TimeOfDay.parse(try to) }
  }
}

data BadFile { name: Text, problem: Text }

BadFile is Shown {
  fn text(self) -> Text { "{@name}: {@problem}" }
}

fn load<T: Owned, E: Shown>(folder: Path, name: Str, parse: fn(Str) -> T fails E) -> T {
  text = io.read_text("{folder}/{name}")
  parse(text) catch e { fail BadFile { name, problem: "{e}" } }
}

// Returns the list, or a running order if one is asked for.
fn output_for(options: Options) -> Text {
  folder = options.folder.path()
  site = load(folder, "lodge.json", tonight.parse_lodge)
  objects = load(folder, "catalog.csv", tonight.parse_catalog)
  ridges = load(folder, "horizon.csv", tonight.parse_horizon)
  sun = load(folder, "sun.csv", tonight.parse_sun)
  moon = load(folder, "moon.csv", tonight.parse_moon)

  clock = tonight.clock_of(site)
  session = tonight.session(clock, options.date, options.from, options.to, options.guests)
  tonight.check_sun(site, sun, session)
  night = Night(site, ridges, sun, moon, session)
  max_objects = options.plan else return tonight.write_list(night, objects, clock)

  break_time =
    options.breaks.first().map(span => tonight.break_in(clock, session, span.from, span.to))
  wanted = PlanRequest {
    max_objects,
    must_see: options.must_see,
    omit: options.omit,
    break_time,
    round_to: options.round,
  }

  tonight.write_plan(night, objects, tonight.make_plan(night, objects, wanted), clock)
}

fn complain(exit_code: u8, message: Str) -> u8 {
  io.report(exit_code, "tonight: {system.unquoted_line(message)}")
}

// std/cli would say that --break can be repeated, as it does of every list.
fn print_help(asked: cli.Error) -> u8 {
  for line in asked.help.map(line => "{line}") {
    is_break = line.trim().starts_with("--break")
    Console.print(if is_break { line.trim_suffix(" (can be repeated)") } else { line })
  }

  0
}

fn main() -> u8 {
  options = cli.read<Options>("tonight", prints_help: false) catch e {
    return if e.reason == :help { print_help(e) } else { cli.report(e) }
  }

  if options.given_without_plan() is some(option) {
    return complain(2, "{option} needs --plan (see --help)")
  }

  output = output_for(options) catch e { return complain(2, "{e}") }
  io.with_stdout(print => print(output)) catch e {
    return complain(3, "the list is incomplete: {e}")
  }

  0
}
