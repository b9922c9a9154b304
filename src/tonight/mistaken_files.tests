// The mistakes in a lodge's files that the command refuses: in any file, and then in the outline,
// the sun table, the longitude and the moon table.
import random
import tonight
import tzdata
import server/scenarios { CommandResult, write_file }
import ../fixtures { between, moment }
import ./main {
  change_setting, is_refused, move_to_denver_in_november, refusal, run_example, text_of,
  with_example, write_catalog, write_outline, write_tables,
}

const new_moon_list: Str = embed "../../test/new_moon.out"

test "a mistake in a file is reported with its place" with scenarios {
  with_example(() => {
    write_outline("0,5\n90,95")
    expect run_example() == refusal("horizon.csv: altitude: must be -90 to 90 degrees, on line 3")

    change_setting("31.9", "131.9")
    expect run_example() == refusal(`lodge.json: "location.latitude": must be -90 to 90 degrees`)
  })
}

test "two ditto marks in the outline's notes don't swallow the west wall" with scenarios {
  with_example(() => {
    rows = text_of("horizon.csv").replace("250,22,", `250,22,"`).replace("the west wall", `"`)
    write_file("example/horizon.csv", rows)
    expect is_refused(run_example(), ["horizon.csv", "line 10"])
  })
}

test "two ditto marks don't swallow a row of the catalog or of a table" with scenarios {
  with_example(() => {
    name = each("catalog.csv", "sun.csv", "moon.csv")
    var rows = ""
    for i, line in text_of(name).lines() {
      rows.add("{line},{if i is 1 | 2 { `"` } else { "x" }}\n")
    }

    write_file("example/{name}", rows)
    expect is_refused(run_example(), [name, "line 2"])
  })
}

test "a quoted note on one line is accepted" with scenarios {
  with_example(() => {
    rows = text_of("horizon.csv").replace("250,22,", `250,22,"the 6"" pipe, west"`)
    write_file("example/horizon.csv", rows)
    expect run_example() == CommandResult { stdout: new_moon_list }
  })
}

test "an outline that stops at azimuth 205 doesn't open up the west wall" with scenarios {
  with_example(() => {
    write_file("example/horizon.csv", text_of("horizon.csv").cut_text("250,22").0)
    expect run_example() == refusal(
      "horizon.csv: azimuths 205 and 0 are over 90 degrees apart and differ in altitude; "
        + "the outline needs a point between them"
    )
  })
}

test "an outline's points may be 90 degrees apart, or further if they're level" with scenarios {
  with_example(() => {
    for rows in ["0,5\n90,10\n180,5\n270,10", "0,5\n90,10\n180,5", "0,0"] {
      write_outline(rows)
      expect run_example().exit_code == 0
    }

    write_outline("0,5\n90.1,10\n180,5\n270,10")
    expect is_refused(run_example(), ["azimuths 0 and 90.1 "])
    write_outline("0,-3\n180,5\n240,5\n300,5")
    expect is_refused(run_example(), ["azimuths 0 and 180 "])
  })
}

test "a night beyond the tables gets no list" with scenarios {
  with_example(() => {
    expect run_example(date: "2027-02-08") == refusal(
      "the sun table doesn't cover 2027-02-09T01:30:00.000Z; "
        + "it needs a row on each side, at most 10 days apart"
    )
  })
}

test "the moon's table saved over the sun's doesn't make noon into night" with scenarios {
  with_example(() => {
    write_file("example/sun.csv", text_of("moon.csv"))
    write_catalog("Venus,planet,22:00:00,-13:00,-4.2,0.4,")
    noon = run_example(date: "2027-01-22", from: "12:00", to: "15:00")
    expect is_refused(noon, ["sun table"])
  })
}

fn move_sun_north(degrees: F64) {
  lines = text_of("sun.csv").lines().map(line => {
    (rest, cell) = line.cut_last(',')
    dec = tonight.Declination.read(cell else "") else return "{line}\n"
    "{rest},{dec.degrees + degrees}\n"
  })

  write_file("example/sun.csv", lines.join(""))
}

test "the sun table may be 0.8 degrees out, but not 1.2" with scenarios {
  with_example(() => {
    move_sun_north(0.8)
    expect run_example().exit_code == 0
    move_sun_north(0.4)
    expect is_refused(run_example(), ["sun table"])
    expect is_refused(run_example("--plan 3"), ["sun table"])
  })
}

fn any_hour_of_the_century(edit rng: random.Rng) -> Moment {
  moment("2000-01-01T00:00:00Z") + 1h * rng.below(36_525 * 24)
}

// Asks for a list or a running order, for the 20 minutes from `start`.
fn run_from(edit rng: random.Rng, time_zone: Str, start: Moment) -> CommandResult {
  clock = tzdata.load(time_zone) else panic("that's a zone")
  run_example(
    if rng.below(2) == 0 { "" } else { "--plan 2" },
    date: clock.format("%Y-%m-%d", start),
    from: clock.format("%H:%M", start),
    to: clock.format("%H:%M", start + 20m),
    guests: 1,
  )
}

test "on any date, a session is refused just if the sun is ever a degree out" with scenarios {
  with_example(() => {
    var rng = random.new(1)
    write_catalog("Venus,planet,22:00:00,-13:00,-4.2,0.4,")
    for trial in 0..300 {
      // The calculation only has to be good to a tenth of a degree.
      off = [0.0, 0.9, 1.1, between(edit rng, 1.1, 60.0)][rng.below(4)]
      (start, toward) = (any_hour_of_the_century(edit rng), between(edit rng, 0.0, 6.3))

      // One row is out, and is at the session's first minute, its last or any between.
      wrong = [0, 20, rng.below(21)][rng.below(3)]
      write_tables(List.filled_by(21, minute => {
        size = if minute == wrong { off } else { 0.0 }
        (start + 1m * minute, size * toward.cos(), size * toward.sin())
      }))

      answer = run_from(edit rng, "America/Phoenix", start)
      expect (
        trial,
        if off > 1.0 { is_refused(answer, ["sun table"]) } else { answer.exit_code == 0 },
      ) == (trial, true)
    }
  })
}

const clock_words: [Str] = ["longitude", "time_zone", "west is negative"]

test "a longitude that has lost its minus sign doesn't make morning into night" with scenarios {
  with_example(() => {
    change_setting("-109.2", "109.2")
    morning = run_example(from: "09:00", to: "11:00")
    expect is_refused(morning, clock_words)
  })
}

test "the clocks may be four hours from solar time, and no more" with scenarios {
  with_example(() => {
    longitude = each("-44.9", "-45", "-45.1", "-164.9", "-165", "-165.1")
    change_setting("-109.2", longitude)
    answer = run_example()
    expect if longitude is "-44.9" | "-165.1" {
      is_refused(answer, clock_words)
    } else {
      answer.exit_code == 0
    }
  })
}

// At this longitude, Denver's clocks are over four hours from solar time only in summer.
test "it's the clocks at the session's start that are compared with solar time" with scenarios {
  with_example(() => {
    move_to_denver_in_november()
    change_setting("-109.2", "-152")
    expect is_refused(run_example(date: "2027-11-06", from: "23:00", to: "04:00"), clock_words)
    expect run_example(date: "2027-11-07", from: "02:00", to: "04:00").exit_code == 0
  })
}

test "a lodge may keep UTC wherever it is, but not a distant zone's time" with scenarios {
  with_example(() => {
    change_setting("America/Phoenix", "UTC")
    list = run_example(date: "2027-01-09", from: "01:30", to: "04:30").stdout
    expect list.contains("SHOWPIECE (4)\nOrion Nebula    02:22-04:30  35 mm (40x)\n")

    change_setting("UTC", "Asia/Kathmandu")
    answer = run_example("--plan 3 --round 10", date: "2027-01-09", from: "07:15", to: "10:15")
    expect is_refused(answer, clock_words)
  })
}

test "anywhere, a session is refused just if noon is over four hours from 12:00" with scenarios {
  with_example(() => {
    zones = [
      "UTC", "Europe/London", "America/Denver", "Asia/Kathmandu", "Pacific/Kiritimati",
      "Pacific/Pago_Pago", "Pacific/Auckland",
    ]
    settings = text_of("lodge.json")
    var rng = random.new(2), refused = 0
    write_catalog("Sirius,star,06:45:09,-16:43,-1.46,,")
    for trial in 0..300 {
      (time_zone, longitude) = (zones[rng.below(zones.size)], rng.below(361) - 180)
      start = any_hour_of_the_century(edit rng)
      write_file(
        "example/lodge.json",
        settings.replace("America/Phoenix", time_zone).replace("-109.2", "{longitude}"),
      )
      write_tables([(start - 2h, 0.0, 0.0), (start + 2h, 0.0, 0.0)])

      // The mean sun crosses Greenwich at 12:00 UTC, and goes a degree west in four minutes.
      offset = (tzdata.load(time_zone) else panic("that's a zone")).offset_at(start).seconds
      noon = (12 * 60 - 4 * longitude + offset / 60).floor_mod(24 * 60)
      is_wrong = time_zone != "UTC" and not (8 * 60 <= noon <= 16 * 60)
      answer = run_from(edit rng, time_zone, start)
      expect (trial, if is_wrong { is_refused(answer, clock_words) } else { answer.exit_code == 0 })
        == (trial, true)
      if is_wrong { refused += 1 }
    }

    expect 100 < refused < 200
  })
}

fn write_moon_in_fractions() {
  lines = text_of("moon.csv").lines().map(line => {
    (position, lit) = line.cut_last(',')
    percent = lit?.to_float() else return "{line}\n"
    "{position},{percent / 100.0}\n"
  })

  write_file("example/moon.csv", lines.join(""))
}

// On the 22nd the moon is full. On the 10th it's 35 degrees from the sun, and on the 9th, 25.
test "a moon table in fractions is refused, unless the moon is nearly new anyway" with scenarios {
  with_example(() => {
    write_moon_in_fractions()
    for date in ["2027-01-22", "2027-01-10"] {
      expect is_refused(run_example(date: date), ["percent_lit runs from 0 to 100"])
    }

    expect run_example(date: "2027-01-09").stdout
      .contains("Crab Nebula     20:25-21:30  35 mm (40x)\n")
  })
}

test "the sun table is refused before the longitude, and that before the moon" with scenarios {
  with_example(() => {
    true_moon = text_of("moon.csv")
    write_moon_in_fractions()
    expect run_example(date: "2027-01-22") == refusal(
      "the moon table has the moon at most 1 percent lit at 2027-01-23T01:30:00.000Z, "
        + "over 30 degrees from the sun; percent_lit runs from 0 to 100, not 0 to 1"
    )

    change_setting("-109.2", "109.2")
    expect run_example(date: "2027-01-22") == refusal(
      "the lodge's time_zone, America/Phoenix, is over 4 hours from solar time at its longitude, "
        + "109.2; west is negative"
    )

    write_file("example/sun.csv", true_moon)
    expect run_example(date: "2027-01-22") == refusal(
      "the sun table is over 1 degree from the real sun at 2027-01-23T01:30:00.000Z; "
        + "it has to give the sun's J2000 place"
    )
  })
}
