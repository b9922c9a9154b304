// These tests run the real main on a simulated machine that holds the example lodge.
import random
import tzdata
import server/scenarios { CommandResult, read_file, run_command, start_command, write_file }
import ../fixtures { between, moment, true_sun }

const example = embed "../../example/"
const new_moon_list: Str = embed "../../test/new_moon.out"
const full_moon_list: Str = embed "../../test/full_moon.out"
const running_order: Str = embed "../../test/plan.out"
const rounded_order: Str = embed "../../test/rounded.out"

fn with_example(scene: fn()) {
  scenarios.run(main, autostart: false, () => {
    for (name, contents) in example { write_file("example/{name}", contents) }
    scene()
  })
}

// Runs the command on the example lodge. The default date is a new moon.
fn run_example(
  options: Str = "",
  date: Str = "2027-01-08",
  from: Str = "18:30",
  to: Str = "21:30",
  guests: Int = 12,
) -> CommandResult {
  run_command("example --date {date} --from {from} --to {to} --guests {guests} {options}")
}

// Returns each line below the heading, with single spaces between its columns.
fn lines_of(answer: CommandResult) -> List<Text> {
  expect answer.exit_code == 0 and answer.stderr == ""
  answer.stdout.lines()[3..].map(line => line.words().list().join(" "))
}

fn refusal(message: Str) -> CommandResult {
  CommandResult { exit_code: 2, stderr: "tonight: {message}\n" }
}

fn is_refused(answer: CommandResult, words: [Str]) -> Bool {
  answer.exit_code == 2 and answer.stdout == "" and words.all(word => answer.stderr.contains(word))
}

fn text_of(name: Str) -> Text {
  read_file("example/{name}") else panic("the example has that file")
}

fn change_setting(from: Str, to: Str) {
  write_file("example/lodge.json", text_of("lodge.json").replace(from, to))
}

fn write_catalog(rows: Str) {
  write_file("example/catalog.csv", "name,kind,ra,dec,magnitude,size_arcmin,width_arcmin\n{rows}\n")
}

fn write_outline(rows: Str) {
  write_file("example/horizon.csv", "azimuth,altitude\n{rows}\n")
}

test "the example lodge at new moon" with scenarios {
  with_example(() => {
    expect run_example() == CommandResult { stdout: new_moon_list }
  })
}

// The nebula's radius is 0.54 degrees. At 22:13 and at 23:31, its center is 0.45 from the wall.
test "a window closes before a cliff hides the side of the Orion Nebula" with scenarios {
  with_example(() => {
    write_outline("0,5\n170,5\n170.01,70\n200,70\n200.01,5")
    list = run_example(from: "20:00", to: "01:00").stdout
    expect list.lines().has("Orion Nebula    20:00-22:11, 23:33-01:00  35 mm (40x)")
  })
}

test "a mistake in a file is reported with its place" with scenarios {
  with_example(() => {
    write_outline("0,5\n90,95")
    expect run_example() == refusal("horizon.csv: altitude: must be -90 to 90 degrees, on line 3")

    change_setting("31.9", "131.9")
    expect run_example() == refusal(`lodge.json: "location.latitude": must be -90 to 90 degrees`)
  })
}

test "a night beyond the tables gets no list" with scenarios {
  with_example(() => {
    expect run_example(date: "2027-02-08") == refusal(
      "the sun table doesn't cover 2027-02-09T01:30:00.000Z; "
        + "it needs a row on each side, at most 10 days apart"
    )
  })
}

test "a wrong command line is refused" with scenarios {
  with_example(() => {
    expect run_example(guests: 0) == refusal("--guests: must be at least 1 (see --help)")
    expect run_command("x --date 2027-01-08 --from 18:30 --to 21:30 --guests 12")
      == refusal(`"x/lodge.json": no such file or folder`)
    expect run_command("--help").stdout.contains("usage")
  })
}

test "a reader that goes away ends the tool with 141" with scenarios {
  with_example(() => {
    process = start_command("example --date 2027-01-08 --from 18:30 --to 21:30 --guests 12")
    process.close_output()
    expect process.wait_for_exit(1m) == 141
  })
}

fn write_moon_in_fractions() {
  lines = text_of("moon.csv").lines().map(line => {
    (position, lit) = line.cut_last(',')
    percent = lit?.to_float() else return "{line}\n"
    "{position},{percent / 100.0}\n"
  })

  write_file("example/moon.csv", lines.join(""))
}

// On the 22nd the moon is full. On the 10th it's 35 degrees from the sun, and on the 9th, 25.
test "a moon table in fractions is refused, unless the moon is nearly new anyway" with scenarios {
  with_example(() => {
    write_moon_in_fractions()
    for date in ["2027-01-22", "2027-01-10"] {
      expect is_refused(run_example(date: date), ["percent_lit runs from 0 to 100"])
    }

    expect run_example(date: "2027-01-09").stdout
      .contains("Crab Nebula     20:25-21:30  35 mm (40x)\n")
  })
}

test "on a summit, Venus waits until the sun is a degree below all of the skyline" with scenarios {
  with_example(() => {
    change_setting(`"max_sun_altitude": -8`, `"max_sun_altitude": -1`)
    write_catalog("Venus,planet,22:00:00,-13:00,-4.2,0.4,")
    for outline in ["0,-3", "0,-3\n90,1\n180,5\n240,5\n300,5"] {
      write_outline("{outline}")
      expect run_example(from: "17:00", to: "19:00").stdout.contains(
        "why each isn't a showpiece\nVenus  17:46-19:00  14 mm (100x)  "
          + "not dark enough: leaves only 5 minutes at a stretch, 17:46-17:51\n"
      )
    }

    write_outline("0,0")
    expect run_example(from: "17:00", to: "19:00").stdout.contains("Venus  17:31-19:00")

    write_outline("0,-3")
    list = run_example(from: "17:00", to: "17:45", guests: 2).stdout
    expect list.contains("SKIP (1)\nVenus  not dark enough: ")
  })
}

test "no min_moon_distance lets a star behind the moon be recommended" with scenarios {
  with_example(() => {
    distance = each("0", "0.99", "1")
    change_setting(`"min_moon_distance": 10`, `"min_moon_distance": ` + distance)
    write_catalog("Star,star,04:36:00,+26:48,1,,")
    answer = run_example(date: "2027-01-18", from: "19:45", to: "20:15")
    if distance == "1" {
      expect answer.stdout.ends_with(
        "SKIP (1)\nStar  too near the moon: 0.0° away at 20:15, needs 1.0°\n"
      )
    } else {
      expect answer
        == refusal(`lodge.json: "thresholds.min_moon_distance": must be 1 to 180 degrees`)
    }
  })
}

test "a stretch that's behind a ridge says so" with scenarios {
  with_example(() => {
    expect run_example(date: "2027-01-22") == CommandResult { stdout: full_moon_list }
  })
}

test "so does one that twilight spoils only at first" with scenarios {
  with_example(() => {
    list = run_example(from: "18:00", guests: 50).stdout
    expect list.lines().has(
      "M15                not clear of the ridge: leaves only 54 minutes at a stretch, 18:00-18:54"
        + "; also not dark enough"
    )
  })
}

test "a worthwhile object's stretch is held to what a showpiece needs" with scenarios {
  with_example(() => {
    expect run_example(date: "2027-01-05").stdout.contains(
      "M81     18:39-21:30  35 mm (40x)  too low: leaves only 12 minutes at a stretch, 21:18-21:30"
        + "; also too diffuse, even with no moon\n"
    )
  })
}

test "a running order has its slots, the break and the must-sees left out" with scenarios {
  with_example(() => {
    options = `--plan 12 --must Pleiades --must Sirius --omit "Orion Nebula" --break 20:00-20:20`
    expect run_example(options) == CommandResult { stdout: running_order }
  })
}

test "a plan fills the evening from its start, and waits for what's still rising" with scenarios {
  with_example(() => {
    expect lines_of(run_example("--plan 12")) == [
      "RUNNING ORDER (7)",
      "18:30-18:53 M15 worthwhile 35 mm (40x)",
      "18:53-19:16 M33 worthwhile 35 mm (40x)",
      "19:16-19:39 Almach showpiece 14 mm (100x)",
      "19:39-20:02 Double Cluster showpiece 35 mm (40x)",
      "20:02-20:25 Orion Nebula showpiece 35 mm (40x)",
      "20:25-20:48 Sirius worthwhile 35 mm (40x)",
      "20:48-21:11 Crab Nebula showpiece 35 mm (40x)",
    ]
    expect lines_of(run_example("--plan 3")) == [
      "RUNNING ORDER (3)",
      "18:30-18:53 Almach showpiece 14 mm (100x)",
      "18:53-19:16 Double Cluster showpiece 35 mm (40x)",
      "19:22-19:45 Orion Nebula showpiece 35 mm (40x)",
    ]
  })
}

test "the first must-see makes way for the second" with scenarios {
  with_example(() => {
    expect lines_of(run_example(`--plan 2 --must "Double Cluster" --must M15`)) == [
      "RUNNING ORDER (2)",
      "18:30-18:53 M15 worthwhile 35 mm (40x)",
      "18:53-19:16 Double Cluster showpiece 35 mm (40x)",
    ]
  })
}

test "a break that starts a minute sooner costs M15 its place" with scenarios {
  with_example(() => {
    ring = "Ring Nebula not clear of the ridge: 10.8° up in the NW at 18:30, needs 28.6°"
    expect lines_of(run_example(`--plan 4 --must M15 --must "Ring Nebula" --break 18:53-19:00`))
      == [
        "RUNNING ORDER (4)",
        "18:30-18:53 M15 worthwhile 35 mm (40x)",
        "18:53-19:00 break",
        "19:00-19:23 Almach showpiece 14 mm (100x)",
        "19:23-19:46 Double Cluster showpiece 35 mm (40x)",
        "19:46-20:09 Orion Nebula showpiece 35 mm (40x)",
        "",
        "MUST-SEES LEFT OUT (1)",
        ring,
      ]
    expect lines_of(run_example(`--plan 4 --must M15 --must "Ring Nebula" --break 18:52-19:00`))
      == [
        "RUNNING ORDER (4)",
        "18:52-19:00 break",
        "19:00-19:23 Almach showpiece 14 mm (100x)",
        "19:23-19:46 Double Cluster showpiece 35 mm (40x)",
        "19:46-20:09 Orion Nebula showpiece 35 mm (40x)",
        "20:09-20:32 Sirius worthwhile 35 mm (40x)",
        "",
        "MUST-SEES LEFT OUT (2)",
        "M15 no room in 18:30-18:54",
        ring,
      ]
  })
}

test "a large group has no room for its third must-see" with scenarios {
  with_example(() => {
    options = `--plan 6 --must Sirius --must "Crab Nebula" --must "Orion Nebula"`
    expect run_example(options, guests: 40).stdout == """
      Fri 8 Jan 2027, 18:30 MST to 21:30 MST
      Each object takes 65 minutes for 40 guests.

      RUNNING ORDER (2)
      18:30-19:35  Crab Nebula  worthwhile  35 mm (40x)
      19:51-20:56  Sirius       worthwhile  35 mm (40x)

      MUST-SEES LEFT OUT (1)
      Orion Nebula  no room in 18:35-21:30

      """
  })
}

test "a break may span midnight" with scenarios {
  with_example(() => {
    expect lines_of(run_example("--plan 12 --break 23:50-00:10", from: "23:00", to: "01:00")) == [
      "RUNNING ORDER (4)",
      "23:00-23:23 Orion Nebula showpiece 35 mm (40x)",
      "23:23-23:46 Almach showpiece 14 mm (100x)",
      "23:50-00:10 break",
      "00:10-00:33 Double Cluster showpiece 35 mm (40x)",
      "00:33-00:56 Sirius showpiece 35 mm (40x)",
    ]
  })
}

test "a session that's too short gets an empty running order" with scenarios {
  with_example(() => {
    expect lines_of(run_example("--plan 5 --must Almach", to: "18:45")) == [
      "RUNNING ORDER (0)",
      "",
      "MUST-SEES LEFT OUT (1)",
      "Almach the session is too short for the group",
    ]
  })
}

test "a plan that's wrongly asked for is refused" with scenarios {
  with_example(() => {
    (options, message) = each(
      ("--plan 0", "--plan: must be 1 to 12 (see --help)"),
      ("--plan 13", "--plan: must be 1 to 12 (see --help)"),
      ("--must Sirius", "--must needs --plan (see --help)"),
      ("--omit Sirius", "--omit needs --plan (see --help)"),
      ("--break 20:00-20:20", "--break needs --plan (see --help)"),
      ("--plan 1 --must Sirius --must M15", "there are more must-sees than a plan of 1 can hold"),
      ("--plan 3 --must sirius", `no row of the catalog is named exactly "sirius"`),
      ("--plan 3 --omit Saturn", `no row of the catalog is named exactly "Saturn"`),
      ("--plan 3 --must M15 --omit M15", `"M15" is given twice, as a must-see or to omit`),
      ("--plan 3 --break 21:20-21:40", "the break isn't wholly within the session"),
      ("--plan 3 --break 18:20-18:40", "the break isn't wholly within the session"),
      ("--plan 3 --break 20:00-20:00", "the break doesn't end after it starts"),
      ("--plan 3 --break 20:20-20:00", "the break doesn't end after it starts"),
      ("--plan 3 --break 20:00", "--break must be two times, as in 20:00-20:20 (see --help)"),
      (
        "--plan 3 --break 19:00-19:10 --break 20:00-20:10",
        "--break: can only be given once (see --help)",
      ),
    )
    expect run_example(options) == refusal(message)
  })
}

test "a catalog with a repeated row gives a list, but no running order" with scenarios {
  with_example(() => {
    (name, options) = each(
      ("Almach", `--plan 7 --omit "Orion Nebula"`),
      ("M15", "--plan 12"),
      ("M15", "--plan 3 --must M15"),
      ("Pleiades", "--plan 1"),
    )
    rows = text_of("catalog.csv")
    row = rows.lines().first_where(line => line.starts_with(name)) else panic("it's listed")
    write_file("example/catalog.csv", "{rows}{row}\n")
    expect run_example(options) == refusal("more than one row of the catalog is named \"{name}\"")
    expect run_example().stdout.count("\n{name} ") == 2
  })
}

test "the help doesn't offer a second break" with scenarios {
  with_example(() => {
    help = run_command("--help")
    expect help.exit_code == 0
    expect help.stdout.contains("to plan first (can be repeated)\n")
    expect help.stdout.contains("  --break HH:MM-HH:MM  one time that the plan keeps free\n")
  })
}

test "rounding moves the slots, and leaves the break and the must-sees alone" with scenarios {
  with_example(() => {
    options = "--plan 4 --must Pleiades --break 19:50-20:07 --round 5"
    expect run_example(options) == CommandResult { stdout: rounded_order }
  })
}

test "each rounded slot waits for the one before it" with scenarios {
  with_example(() => {
    expect lines_of(run_example("--plan 12 --round 5")) == [
      "RUNNING ORDER (7)",
      "18:30-18:53 M15 worthwhile 35 mm (40x)",
      "18:55-19:18 M33 worthwhile 35 mm (40x)",
      "19:20-19:43 Almach showpiece 14 mm (100x)",
      "19:45-20:08 Double Cluster showpiece 35 mm (40x)",
      "20:10-20:33 Orion Nebula showpiece 35 mm (40x)",
      "20:35-20:58 Sirius worthwhile 35 mm (40x)",
      "21:00-21:23 Crab Nebula showpiece 35 mm (40x)",
    ]
  })
}

test "round times aren't counted from the session's start" with scenarios {
  with_example(() => {
    expect lines_of(run_example("--plan 3", from: "18:37"))[1..] == [
      "18:37-19:00 Almach showpiece 14 mm (100x)",
      "19:00-19:23 Double Cluster showpiece 35 mm (40x)",
      "19:23-19:46 Orion Nebula showpiece 35 mm (40x)",
    ]
    expect lines_of(run_example("--plan 3 --round 15", from: "18:37"))[1..] == [
      "18:45-19:08 Almach showpiece 14 mm (100x)",
      "19:15-19:38 Double Cluster showpiece 35 mm (40x)",
      "19:45-20:08 Orion Nebula showpiece 35 mm (40x)",
    ]
  })
}

test "slots that are already at round times stay there" with scenarios {
  with_example(() => {
    options = `--plan 2 --must Almach --must "Double Cluster" --round 10`
    expect lines_of(run_example(options, guests: 10))[1..] == [
      "18:30-18:50 Almach showpiece 14 mm (100x)",
      "18:50-19:10 Double Cluster showpiece 35 mm (40x)",
    ]
  })
}

test "rounding carries on past midnight" with scenarios {
  with_example(() => {
    expect lines_of(run_example("--plan 3 --round 10", from: "23:20", to: "01:00"))[1..] == [
      "23:20-23:43 Orion Nebula showpiece 35 mm (40x)",
      "23:50-00:13 Almach showpiece 14 mm (100x)",
      "00:20-00:43 Double Cluster showpiece 35 mm (40x)",
    ]
  })
}

test "round times are the lodge's own, even 45 minutes off UTC's" with scenarios {
  with_example(() => {
    change_setting("America/Phoenix", "Asia/Kathmandu")
    change_setting("-109.2", "85.3")
    expect lines_of(run_example("--plan 3 --round 10", from: "18:15", to: "21:15"))[1..] == [
      "18:20-18:43 Almach showpiece 14 mm (100x)",
      "18:50-19:13 Double Cluster showpiece 35 mm (40x)",
      "19:20-19:43 Orion Nebula showpiece 35 mm (40x)",
    ]
  })
}

test "an empty running order can be rounded" with scenarios {
  with_example(() => {
    expect lines_of(run_example("--plan 5 --round 5", to: "18:45")) == ["RUNNING ORDER (0)"]
  })
}

// If each took its next round time, the Crab Nebula would start as the session ends.
test "an evening that's too full to round keeps all its objects" with scenarios {
  with_example(() => {
    expect lines_of(run_example("--plan 12 --round 10")) == [
      "RUNNING ORDER (7)",
      "18:30-18:53 M15 worthwhile 35 mm (40x)",
      "19:00-19:23 M33 worthwhile 35 mm (40x)",
      "19:30-19:53 Almach showpiece 14 mm (100x)",
      "19:53-20:16 Double Cluster showpiece 35 mm (40x)",
      "20:20-20:43 Orion Nebula showpiece 35 mm (40x)",
      "20:43-21:06 Sirius worthwhile 35 mm (40x)",
      "21:06-21:29 Crab Nebula showpiece 35 mm (40x)",
    ]
  })
}

// Its window closes at 18:54.
test "M15 isn't rounded to a time when it's behind the ridge" with scenarios {
  with_example(() => {
    expect lines_of(run_example("--plan 2 --must M15 --must Almach --round 5", from: "18:31"))[1..]
      == ["18:31-18:54 M15 worthwhile 35 mm (40x)", "18:55-19:18 Almach showpiece 14 mm (100x)"]
  })
}

test "the Orion Nebula is rounded to after a break, and not into it" with scenarios {
  with_example(() => {
    expect lines_of(run_example("--plan 3 --break 19:45-20:07"))[3..]
      == ["19:22-19:45 Orion Nebula showpiece 35 mm (40x)", "19:45-20:07 break"]
    expect lines_of(run_example("--plan 3 --break 19:45-20:07 --round 5"))[3..]
      == ["19:45-20:07 break", "20:10-20:33 Orion Nebula showpiece 35 mm (40x)"]
  })
}

test "a repeated --plan or --round takes its last value" with scenarios {
  with_example(() => {
    expect lines_of(run_example("--plan 2 --round 15 --plan 12 --round 5"))
      == lines_of(run_example("--plan 12 --round 5"))
  })
}

test "rounding that's wrongly asked for is refused" with scenarios {
  with_example(() => {
    expect run_example("--round 5") == refusal("--round needs --plan (see --help)")
    for step in [0, 7, 20] {
      expect run_example("--plan 3 --round {step}")
        == refusal("--round: must be 5, 10 or 15 (see --help)")
    }

    // The second session has no slots to move.
    for from in ["18:30:40", "21:20:00.5"] {
      expect run_example("--plan 3 --round 5", from: from)
        == refusal("round times need a session that starts on a whole minute")
    }
  })
}

test "the help gives --round" with scenarios {
  with_example(() => {
    expect run_command("--help").stdout
      .lines()
      .has("  --round M            start slots at multiples of 5, 10 or 15 minutes, where they fit")
  })
}

test "the moon's table saved over the sun's doesn't make noon into night" with scenarios {
  with_example(() => {
    write_file("example/sun.csv", text_of("moon.csv"))
    write_catalog("Venus,planet,22:00:00,-13:00,-4.2,0.4,")
    noon = run_example(date: "2027-01-22", from: "12:00", to: "15:00")
    expect is_refused(noon, ["sun table"])
  })
}

fn move_sun_north(degrees: F64) {
  lines = text_of("sun.csv").lines().map(line => {
    (rest, cell) = line.cut_last(',')
    dec = tonight.Declination.read(cell else "") else return "{line}\n"
    "{rest},{dec.degrees + degrees}\n"
  })

  write_file("example/sun.csv", lines.join(""))
}

test "the sun table may be 0.8 degrees out, but not 1.2" with scenarios {
  with_example(() => {
    move_sun_north(0.8)
    expect run_example().exit_code == 0
    move_sun_north(0.4)
    expect is_refused(run_example(), ["sun table"])
    expect is_refused(run_example("--plan 3"), ["sun table"])
  })
}

const clock_words: [Str] = ["longitude", "time_zone", "west is negative"]

test "a longitude that has lost its minus sign doesn't make morning into night" with scenarios {
  with_example(() => {
    change_setting("-109.2", "109.2")
    morning = run_example(from: "09:00", to: "11:00")
    expect is_refused(morning, clock_words)
  })
}

test "the clocks may be four hours from solar time, and no more" with scenarios {
  with_example(() => {
    longitude = each("-44.9", "-45", "-45.1", "-164.9", "-165", "-165.1")
    change_setting("-109.2", longitude)
    answer = run_example()
    expect if longitude is "-44.9" | "-165.1" {
      is_refused(answer, clock_words)
    } else {
      answer.exit_code == 0
    }
  })
}

test "a lodge may keep UTC wherever it is, but not a distant zone's time" with scenarios {
  with_example(() => {
    change_setting("America/Phoenix", "UTC")
    list = run_example(date: "2027-01-09", from: "01:30", to: "04:30").stdout
    expect list.contains("SHOWPIECE (4)\nOrion Nebula    02:22-04:30  35 mm (40x)\n")

    change_setting("UTC", "Asia/Kathmandu")
    answer = run_example("--plan 3 --round 10", date: "2027-01-09", from: "07:15", to: "10:15")
    expect is_refused(answer, clock_words)
  })
}

// Each row has a time, and how many degrees north and east of the real sun the table's is then.
fn write_tables(rows: [(Moment, F64, F64)]) {
  var sun = "time,ra,dec\n", moon = "time,ra,dec,percent_lit\n"
  for (at, north, east) in rows {
    real = true_sun(at)
    ra = (real.ra + east / real.dec.to_radians().cos()).floor_mod(360.0)
    sun.add("{at},{ra.to_fixed(4)}d,{(real.dec + north).to_fixed(4)}\n")
    moon.add("{at},{ra.to_fixed(4)}d,0,5\n")
  }

  write_file("example/sun.csv", sun)
  write_file("example/moon.csv", moon)
}

fn any_hour_of_the_century(edit rng: random.Rng) -> Moment {
  moment("2000-01-01T00:00:00Z") + 1h * rng.below(36_525 * 24)
}

// Asks for a list or a running order, for the 20 minutes from `start`.
fn run_from(edit rng: random.Rng, time_zone: Str, start: Moment) -> CommandResult {
  clock = tzdata.load(time_zone) else panic("that's a zone")
  run_example(
    if rng.below(2) == 0 { "" } else { "--plan 2" },
    date: clock.format("%Y-%m-%d", start),
    from: clock.format("%H:%M", start),
    to: clock.format("%H:%M", start + 20m),
    guests: 1,
  )
}

test "on any date, a session is refused just if the sun is ever a degree out" with scenarios {
  with_example(() => {
    var rng = random.new(1)
    write_catalog("Venus,planet,22:00:00,-13:00,-4.2,0.4,")
    for trial in 0..300 {
      // The calculation only has to be good to a tenth of a degree.
      off = [0.0, 0.9, 1.1, between(edit rng, 1.1, 60.0)][rng.below(4)]
      (start, toward) = (any_hour_of_the_century(edit rng), between(edit rng, 0.0, 6.3))

      // One row is out, and is at the session's first minute, its last or any between.
      wrong = [0, 20, rng.below(21)][rng.below(3)]
      write_tables(List.filled_by(21, minute => {
        size = if minute == wrong { off } else { 0.0 }
        (start + 1m * minute, size * toward.cos(), size * toward.sin())
      }))

      answer = run_from(edit rng, "America/Phoenix", start)
      expect (
        trial,
        if off > 1.0 { is_refused(answer, ["sun table"]) } else { answer.exit_code == 0 },
      ) == (trial, true)
    }
  })
}

test "anywhere, a session is refused just if noon is over four hours from 12:00" with scenarios {
  with_example(() => {
    zones = [
      "UTC", "Europe/London", "America/Denver", "Asia/Kathmandu", "Pacific/Kiritimati",
      "Pacific/Pago_Pago", "Pacific/Auckland",
    ]
    settings = text_of("lodge.json")
    var rng = random.new(2), refused = 0
    write_catalog("Sirius,star,06:45:09,-16:43,-1.46,,")
    for trial in 0..300 {
      (time_zone, longitude) = (zones[rng.below(zones.size)], rng.below(361) - 180)
      start = any_hour_of_the_century(edit rng)
      write_file(
        "example/lodge.json",
        settings.replace("America/Phoenix", time_zone).replace("-109.2", "{longitude}"),
      )
      write_tables([(start - 2h, 0.0, 0.0), (start + 2h, 0.0, 0.0)])

      // The mean sun crosses Greenwich at 12:00 UTC, and goes a degree west in four minutes.
      offset = (tzdata.load(time_zone) else panic("that's a zone")).offset_at(start).seconds
      noon = (12 * 60 - 4 * longitude + offset / 60).floor_mod(24 * 60)
      is_wrong = time_zone != "UTC" and not (8 * 60 <= noon <= 16 * 60)
      answer = run_from(edit rng, time_zone, start)
      expect (trial, if is_wrong { is_refused(answer, clock_words) } else { answer.exit_code == 0 })
        == (trial, true)
      if is_wrong { refused += 1 }
    }

    expect 100 < refused < 200
  })
}

test "an outline that stops at azimuth 205 doesn't open up the west wall" with scenarios {
  with_example(() => {
    write_file("example/horizon.csv", text_of("horizon.csv").cut_text("250,22").0)
    expect is_refused(run_example(), ["horizon.csv", "azimuths 205 and 0 "])
  })
}

test "an outline's points may be 90 degrees apart, or further if they're level" with scenarios {
  with_example(() => {
    for rows in ["0,5\n90,10\n180,5\n270,10", "0,5\n90,10\n180,5", "0,0"] {
      write_outline(rows)
      expect run_example().exit_code == 0
    }

    write_outline("0,5\n90.1,10\n180,5\n270,10")
    expect is_refused(run_example(), ["azimuths 0 and 90.1 "])
    write_outline("0,-3\n180,5\n240,5\n300,5")
    expect is_refused(run_example(), ["azimuths 0 and 180 "])
  })
}

test "two ditto marks in the outline's notes don't swallow the west wall" with scenarios {
  with_example(() => {
    rows = text_of("horizon.csv").replace("250,22,", `250,22,"`).replace("the west wall", `"`)
    write_file("example/horizon.csv", rows)
    expect is_refused(run_example(), ["horizon.csv", "line 10"])
  })
}

test "nor do they swallow a row of the catalog or of a table" with scenarios {
  with_example(() => {
    name = each("catalog.csv", "sun.csv", "moon.csv")
    var rows = ""
    for i, line in text_of(name).lines() {
      rows.add("{line},{if i is 1 | 2 { `"` } else { "x" }}\n")
    }

    write_file("example/{name}", rows)
    expect is_refused(run_example(), [name, "line 2"])
  })
}

test "a quoted note on one line is accepted" with scenarios {
  with_example(() => {
    rows = text_of("horizon.csv").replace("250,22,", `250,22,"the 6"" pipe, west"`)
    write_file("example/horizon.csv", rows)
    expect run_example() == CommandResult { stdout: new_moon_list }
  })
}

test "a must-see with no room as a showpiece is shown while it's worthwhile" with scenarios {
  with_example(() => {
    crab = `--plan 1 --must "Crab Nebula"`
    expect lines_of(run_example(crab))[1..] == ["20:29-20:52 Crab Nebula showpiece 35 mm (40x)"]
    expect lines_of(run_example("{crab} --break 20:50-21:10"))[1..]
      == ["18:30-18:53 Crab Nebula worthwhile 35 mm (40x)", "20:50-21:10 break"]
    expect lines_of(run_example("{crab} --break 20:50-21:10 --round 15", from: "18:37"))[1..]
      == ["18:45-19:08 Crab Nebula worthwhile 35 mm (40x)", "20:50-21:10 break"]
    expect lines_of(run_example("{crab} --break 18:40-21:10"))[1..]
      == ["18:40-21:10 break", "", "MUST-SEES LEFT OUT (1)", "Crab Nebula no room in 18:30-21:30"]
  })
}

test "it then has the eyepiece that the worthwhile thresholds give it" with scenarios {
  with_example(() => {
    write_outline("0,0")
    expect lines_of(run_example("--plan 1 --must Almach", from: "23:00", to: "02:00"))[1..]
      == ["23:00-23:23 Almach showpiece 14 mm (100x)"]
    expect lines_of(
      run_example("--plan 1 --must Almach --break 23:00-00:30", from: "23:00", to: "02:00")
    )[1..] == ["23:00-00:30 break", "00:30-00:53 Almach worthwhile 35 mm (40x)"]
  })
}

test "of two must-sees that clash as showpieces, it's the later that's lowered" with scenarios {
  with_example(() => {
    expect lines_of(
      run_example(`--plan 2 --must "Orion Nebula" --must "Crab Nebula" --break 19:30-21:00`)
    )[1..]
      == [
        "18:30-18:53 Crab Nebula worthwhile 35 mm (40x)",
        "19:30-21:00 break",
        "21:00-21:23 Orion Nebula showpiece 35 mm (40x)",
      ]
    expect lines_of(
      run_example(`--plan 2 --must "Crab Nebula" --must "Orion Nebula" --break 19:30-21:00`)
    )[1..]
      == [
        "18:35-18:58 Orion Nebula worthwhile 35 mm (40x)",
        "19:30-21:00 break",
        "21:00-21:23 Crab Nebula showpiece 35 mm (40x)",
      ]
  })
}

test "the heading of a session of 24 hours or more gives the end's day" with scenarios {
  with_example(() => {
    (day, from, to, heading) = each(
      ("07", "01:45", "01:30", "Sun 7 Nov 2027, 01:45 MDT to Mon 8 Nov 2027, 01:30 MST"),
      ("06", "18:30", "17:30", "Sat 6 Nov 2027, 18:30 MDT to Sun 7 Nov 2027, 17:30 MST"),
      ("06", "18:30", "17:29", "Sat 6 Nov 2027, 18:30 MDT to 17:29 MST"),
    )
    change_setting("America/Phoenix", "America/Denver")
    write_tables(List.filled_by(4, i => (moment("2027-11-06T00:00:00Z") + 24h * i, 0.0, 0.0)))
    for options in ["", "--plan 3"] {
      answer = run_example(options, date: "2027-11-{day}", from: from, to: to)
      expect answer.stdout.lines().first() == heading
    }
  })
}
