// These tests run the real main on a simulated machine that holds the example lodge.
import server/scenarios { CommandResult, read_file, run_command, start_command, write_file }

const example = embed "../../example/"
const new_moon_list: Str = embed "../../test/new_moon.out"
const full_moon_list: Str = embed "../../test/full_moon.out"

const new_moon = "example --date 2027-01-08 --from 18:30 --to 21:30 --guests 12"

fn with_example(scene: fn()) {
  scenarios.run(main, autostart: false, () => {
    for (name, contents) in example { write_file("example/{name}", contents) }
    scene()
  })
}

fn refusal(message: Str) -> CommandResult {
  CommandResult { exit_code: 2, stderr: "tonight: {message}\n" }
}

test "the example lodge at new moon" with scenarios {
  with_example(() => {
    expect run_command(new_moon) == CommandResult { stdout: new_moon_list }
  })
}

// The nebula's radius is 0.54 degrees. At 22:13 and at 23:31, its center is 0.45 from the wall.
test "a window closes before a cliff hides the side of the Orion Nebula" with scenarios {
  with_example(() => {
    write_file("example/horizon.csv", "azimuth,altitude\n0,5\n170,5\n170.01,70\n200,70\n200.01,5\n")
    list = run_command("example --date 2027-01-08 --from 20:00 --to 01:00 --guests 12").stdout
    expect list.lines().has("Orion Nebula    20:00-22:11, 23:33-01:00  35 mm (40x)")
  })
}

test "a mistake in a file is reported with its place" with scenarios {
  with_example(() => {
    write_file("example/horizon.csv", "azimuth,altitude\n0,5\n90,95\n")
    expect run_command(new_moon)
      == refusal("horizon.csv: altitude: must be -90 to 90 degrees, on line 3")

    settings = read_file("example/lodge.json") else panic("the example has settings")
    write_file("example/lodge.json", settings.replace("31.9", "131.9"))
    expect run_command(new_moon)
      == refusal(`lodge.json: "location.latitude": must be -90 to 90 degrees`)
  })
}

test "a night beyond the tables gets no list" with scenarios {
  with_example(() => {
    expect run_command(new_moon.replace("01-08", "02-08")) == refusal(
      "the sun table doesn't cover 2027-02-09T01:30:00.000Z; "
        + "it needs a row on each side, at most 10 days apart"
    )
  })
}

test "a wrong command line is refused" with scenarios {
  with_example(() => {
    expect run_command(new_moon.replace("12", "0"))
      == refusal("--guests: must be at least 1 (see --help)")
    expect run_command(new_moon.replace("example", "x"))
      == refusal(`"x/lodge.json": no such file or folder`)
    expect run_command("--help").stdout.contains("usage")
  })
}

test "a reader that goes away ends the tool with 141" with scenarios {
  with_example(() => {
    process = start_command(new_moon)
    process.close_output()
    expect process.wait_for_exit(1m) == 141
  })
}

fn evening_of(date: Str) -> CommandResult { run_command(new_moon.replace("2027-01-08", date)) }

fn write_moon_in_fractions() {
  lines = (read_file("example/moon.csv") else panic("the example has a moon")).lines().map(line => {
    (position, lit) = line.cut_last(',')
    percent = lit?.to_float() else return "{line}\n"
    "{position},{percent / 100.0}\n"
  })

  write_file("example/moon.csv", lines.join(""))
}

// On the 22nd the moon is full. On the 10th it's 35 degrees from the sun, and on the 9th, 25.
test "a moon table in fractions is refused, unless the moon is nearly new anyway" with scenarios {
  with_example(() => {
    write_moon_in_fractions()
    for date in ["2027-01-22", "2027-01-10"] {
      refused = evening_of(date)
      expect refused.exit_code == 2 and refused.stdout == ""
      expect refused.stderr.contains("percent_lit runs from 0 to 100")
    }

    expect evening_of("2027-01-09").stdout.contains("Crab Nebula     20:25-21:30  35 mm (40x)\n")
  })
}

fn change_setting(from: Str, to: Str) {
  settings = read_file("example/lodge.json") else panic("the example has settings")
  write_file("example/lodge.json", settings.replace(from, to))
}

fn write_catalog(row: Str) {
  write_file("example/catalog.csv", "name,kind,ra,dec,magnitude,size_arcmin,width_arcmin\n{row}\n")
}

test "on a summit, Venus waits until the sun is a degree below all of the skyline" with scenarios {
  with_example(() => {
    change_setting(`"max_sun_altitude": -8`, `"max_sun_altitude": -1`)
    write_catalog("Venus,planet,22:00:00,-13:00,-4.2,0.4,")
    dusk = "example --date 2027-01-08 --from 17:00 --to 19:00 --guests 12"
    for outline in ["0,-3", "0,-3\n180,5\n240,5\n300,5"] {
      write_file("example/horizon.csv", "azimuth,altitude\n{outline}\n")
      expect run_command(dusk).stdout.contains(
        "why each isn't a showpiece\nVenus  17:46-19:00  14 mm (100x)  "
          + "not dark enough: leaves only 5 minutes at a stretch, 17:46-17:51\n"
      )
    }

    write_file("example/horizon.csv", "azimuth,altitude\n0,0\n")
    expect run_command(dusk).stdout.contains("Venus  17:31-19:00")

    write_file("example/horizon.csv", "azimuth,altitude\n0,-3\n")
    list = run_command("example --date 2027-01-08 --from 17:00 --to 17:45 --guests 2").stdout
    expect list.contains("SKIP (1)\nVenus  not dark enough: ")
  })
}

test "no min_moon_distance lets a star behind the moon be recommended" with scenarios {
  with_example(() => {
    distance = each("0", "0.99", "1")
    change_setting(`"min_moon_distance": 10`, `"min_moon_distance": ` + distance)
    write_catalog("Star,star,04:36:00,+26:48,1,,")
    answer = run_command("example --date 2027-01-18 --from 19:45 --to 20:15 --guests 12")
    if distance == "1" {
      expect answer.stdout.ends_with(
        "SKIP (1)\nStar  too near the moon: 0.0° away at 20:15, needs 1.0°\n"
      )
    } else {
      expect answer
        == refusal(`lodge.json: "thresholds.min_moon_distance": must be 1 to 180 degrees`)
    }
  })
}

test "a stretch that's behind a ridge says so" with scenarios {
  with_example(() => {
    expect evening_of("2027-01-22") == CommandResult { stdout: full_moon_list }
  })
}

test "so does one that twilight spoils only at first" with scenarios {
  with_example(() => {
    list = run_command("example --date 2027-01-08 --from 18:00 --to 21:30 --guests 50").stdout
    expect list.lines().has(
      "M15                not clear of the ridge: leaves only 54 minutes at a stretch, 18:00-18:54"
        + "; also not dark enough"
    )
  })
}

test "a worthwhile object's stretch is held to what a showpiece needs" with scenarios {
  with_example(() => {
    expect evening_of("2027-01-05").stdout.contains(
      "M81     18:39-21:30  35 mm (40x)  too low: leaves only 12 minutes at a stretch, 21:18-21:30"
        + "; also too diffuse, even with no moon\n"
    )
  })
}
