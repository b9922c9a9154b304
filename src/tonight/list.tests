// The list of ratings that the command prints.
import server/scenarios { CommandResult }
import ./main {
  change_setting, lines_of, move_to_denver_in_november, refusal, run_example, with_example,
  write_catalog, write_outline,
}

const new_moon_list: Str = embed "../../test/new_moon.out"
const full_moon_list: Str = embed "../../test/full_moon.out"

test "the example lodge's whole list at new moon" with scenarios {
  with_example(() => {
    expect run_example() == CommandResult { stdout: new_moon_list }
  })
}

test "the example lodge's whole list at full moon" with scenarios {
  with_example(() => {
    expect run_example(date: "2027-01-22") == CommandResult { stdout: full_moon_list }
  })
}

test "a catalog with no objects gets an empty list" with scenarios {
  with_example(() => {
    write_catalog("")
    expect lines_of(run_example()) == ["SHOWPIECE (0)", "", "WORTHWHILE (0)", "", "SKIP (0)"]
  })
}

// Returns the lines under one rating's caption.
fn rated(caption: Str, date: Str) -> List<Text> {
  sections = lines_of(run_example(date: date)).split_where(line => line.is_empty())
  sections.first_where(lines => lines[0].starts_with(caption)) else panic("that's a rating")
}

test "the Orion Nebula is a skip while the moon is under two thirds lit" with scenarios {
  with_example(() => {
    expect rated("WORTHWHILE", "2027-01-15")
      .any(line => line.starts_with("Orion Nebula 19:00-21:30 35 mm"))
    expect rated("SKIP", "2027-01-16")
      .has("Orion Nebula washed out by the moon: leaves only 9 minutes at a stretch, 21:21-21:30")
  })
}

// The nebula's radius is 0.54 degrees. At 22:13 and at 23:31, its center is 0.45 from the wall.
test "a window closes before a cliff hides the side of the Orion Nebula" with scenarios {
  with_example(() => {
    write_outline("0,5\n170,5\n170.01,70\n200,70\n200.01,5")
    list = run_example(from: "20:00", to: "01:00").stdout
    expect list.lines().has("Orion Nebula    20:00-22:11, 23:33-01:00  35 mm (40x)")
  })
}

test "on a summit, Venus waits until the sun is a degree below all of the skyline" with scenarios {
  with_example(() => {
    change_setting(`"max_sun_altitude": -8`, `"max_sun_altitude": -1`)
    write_catalog("Venus,planet,22:00:00,-13:00,-4.2,0.4,")
    for outline in ["0,-3", "0,-3\n90,1\n180,5\n240,5\n300,5"] {
      write_outline("{outline}")
      expect run_example(from: "17:00", to: "19:00").stdout.contains(
        "why each isn't a showpiece\nVenus  17:46-19:00  14 mm (100x)  "
          + "not dark enough: leaves only 5 minutes at a stretch, 17:46-17:51\n"
      )
    }

    write_outline("0,0")
    expect run_example(from: "17:00", to: "19:00").stdout.contains("Venus  17:31-19:00")

    write_outline("0,-3")
    list = run_example(from: "17:00", to: "17:45", guests: 2).stdout
    expect list.contains("SKIP (1)\nVenus  not dark enough: ")
  })
}

test "no min_moon_distance lets a star behind the moon be recommended" with scenarios {
  with_example(() => {
    distance = each("0", "0.99", "1")
    change_setting(`"min_moon_distance": 10`, `"min_moon_distance": ` + distance)
    write_catalog("Star,star,04:36:00,+26:48,1,,")
    answer = run_example(date: "2027-01-18", from: "19:45", to: "20:15")
    if distance == "1" {
      expect answer.stdout.ends_with(
        "SKIP (1)\nStar  too near the moon: 0.0° away at 20:15, needs 1.0°\n"
      )
    } else {
      expect answer
        == refusal(`lodge.json: "thresholds.min_moon_distance": must be 1 to 180 degrees`)
    }
  })
}

test "a reason's stretch says so if twilight spoils only its first minutes" with scenarios {
  with_example(() => {
    list = run_example(from: "18:00", guests: 50).stdout
    expect list.lines().has(
      "M15                not clear of the ridge: leaves only 54 minutes at a stretch, 18:00-18:54"
        + "; also not dark enough"
    )
  })
}

test "a worthwhile object's stretch is held to what a showpiece needs" with scenarios {
  with_example(() => {
    expect run_example(date: "2027-01-05").stdout.contains(
      "M81     18:39-21:30  35 mm (40x)  too low: leaves only 12 minutes at a stretch, 21:18-21:30"
        + "; also too diffuse, even with no moon\n"
    )
  })
}

test "the heading of a session of 24 hours or more gives the end's day" with scenarios {
  with_example(() => {
    (day, from, to, heading) = each(
      ("07", "01:45", "01:30", "Sun 7 Nov 2027, 01:45 MDT to Mon 8 Nov 2027, 01:30 MST"),
      ("06", "18:30", "17:30", "Sat 6 Nov 2027, 18:30 MDT to Sun 7 Nov 2027, 17:30 MST"),
      ("06", "18:30", "17:29", "Sat 6 Nov 2027, 18:30 MDT to 17:29 MST"),
    )
    move_to_denver_in_november()
    for options in ["", "--plan 3"] {
      answer = run_example(options, date: "2027-11-{day}", from: from, to: to)
      expect answer.stdout.lines().first() == heading
    }
  })
}
