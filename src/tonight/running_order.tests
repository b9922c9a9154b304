// The running order that the command prints with --plan.
import server/scenarios { CommandResult, write_file }
import ./main {
  lines_of, refusal, run_example, move_to_denver_in_november, text_of, with_example, write_catalog,
  write_outline,
}

const running_order: Str = embed "../../test/plan.out"

test "a running order has its slots, the break and the must-sees left out" with scenarios {
  with_example(() => {
    options = `--plan 12 --must Pleiades --must Sirius --omit "Orion Nebula" --break 20:00-20:20`
    expect run_example(options) == CommandResult { stdout: running_order }
  })
}

test "a plan fills the evening from its start, and waits for what's still rising" with scenarios {
  with_example(() => {
    expect lines_of(run_example("--plan 12")) == [
      "RUNNING ORDER (7)",
      "18:30-18:53 M15 worthwhile 35 mm (40x)",
      "18:53-19:16 M33 worthwhile 35 mm (40x)",
      "19:16-19:39 Almach showpiece 14 mm (100x)",
      "19:39-20:02 Double Cluster showpiece 35 mm (40x)",
      "20:02-20:25 Orion Nebula showpiece 35 mm (40x)",
      "20:25-20:48 Sirius worthwhile 35 mm (40x)",
      "20:48-21:11 Crab Nebula showpiece 35 mm (40x)",
    ]
    expect lines_of(run_example("--plan 3")) == [
      "RUNNING ORDER (3)",
      "18:30-18:53 Almach showpiece 14 mm (100x)",
      "18:53-19:16 Double Cluster showpiece 35 mm (40x)",
      "19:22-19:45 Orion Nebula showpiece 35 mm (40x)",
    ]
  })
}

test "a small group is shown everything that isn't a skip" with scenarios {
  with_example(() => {
    expect lines_of(run_example("--plan 12", guests: 4)) == [
      "RUNNING ORDER (8)",
      "18:30-18:41 M15 showpiece 35 mm (40x)",
      "18:41-18:52 M33 worthwhile 35 mm (40x)",
      "18:52-19:03 Almach showpiece 14 mm (100x)",
      "19:03-19:14 Double Cluster showpiece 35 mm (40x)",
      "19:14-19:25 M81 worthwhile 35 mm (40x)",
      "19:25-19:36 Orion Nebula showpiece 35 mm (40x)",
      "19:51-20:02 Sirius worthwhile 35 mm (40x)",
      "20:29-20:40 Crab Nebula showpiece 35 mm (40x)",
    ]
  })
}

test "a catalog with no objects gets an empty running order" with scenarios {
  with_example(() => {
    write_catalog("")
    expect lines_of(run_example("--plan 3")) == ["RUNNING ORDER (0)"]
  })
}

test "a session that's too short gets an empty running order" with scenarios {
  with_example(() => {
    expect lines_of(run_example("--plan 5 --must Almach", to: "18:45")) == [
      "RUNNING ORDER (0)",
      "",
      "MUST-SEES LEFT OUT (1)",
      "Almach the session is too short for the group",
    ]
  })
}

test "a break may span midnight" with scenarios {
  with_example(() => {
    expect lines_of(run_example("--plan 12 --break 23:50-00:10", from: "23:00", to: "01:00")) == [
      "RUNNING ORDER (4)",
      "23:00-23:23 Orion Nebula showpiece 35 mm (40x)",
      "23:23-23:46 Almach showpiece 14 mm (100x)",
      "23:50-00:10 break",
      "00:10-00:33 Double Cluster showpiece 35 mm (40x)",
      "00:33-00:56 Sirius showpiece 35 mm (40x)",
    ]
  })
}

test "as the clocks go back, slots name their zone, and a break is the earlier one" with scenarios {
  with_example(() => {
    move_to_denver_in_november()
    options = `--plan 2 --must Almach --must "Double Cluster"`
    expect lines_of(run_example(options, date: "2027-11-07", from: "01:45", to: "04:00"))[1..] == [
      "01:45 MDT-01:08 MST Double Cluster showpiece 35 mm (40x)",
      "01:08 MST-01:31 MST Almach showpiece 14 mm (100x)",
    ]
    expect run_example(
      "{options} --break 01:15-01:30",
      date: "2027-11-07",
      from: "01:45",
      to: "04:00",
    ) == refusal("the break isn't wholly within the session")
  })
}

test "a break that starts a minute sooner costs M15 its place" with scenarios {
  with_example(() => {
    ring = "Ring Nebula not clear of the ridge: 10.8° up in the NW at 18:30, needs 28.6°"
    expect lines_of(run_example(`--plan 4 --must M15 --must "Ring Nebula" --break 18:53-19:00`))
      == [
        "RUNNING ORDER (4)",
        "18:30-18:53 M15 worthwhile 35 mm (40x)",
        "18:53-19:00 break",
        "19:00-19:23 Almach showpiece 14 mm (100x)",
        "19:23-19:46 Double Cluster showpiece 35 mm (40x)",
        "19:46-20:09 Orion Nebula showpiece 35 mm (40x)",
        "",
        "MUST-SEES LEFT OUT (1)",
        ring,
      ]
    expect lines_of(run_example(`--plan 4 --must M15 --must "Ring Nebula" --break 18:52-19:00`))
      == [
        "RUNNING ORDER (4)",
        "18:52-19:00 break",
        "19:00-19:23 Almach showpiece 14 mm (100x)",
        "19:23-19:46 Double Cluster showpiece 35 mm (40x)",
        "19:46-20:09 Orion Nebula showpiece 35 mm (40x)",
        "20:09-20:32 Sirius worthwhile 35 mm (40x)",
        "",
        "MUST-SEES LEFT OUT (2)",
        "M15 no room in 18:30-18:54",
        ring,
      ]
  })
}

test "the first must-see makes way for the second" with scenarios {
  with_example(() => {
    expect lines_of(run_example(`--plan 2 --must "Double Cluster" --must M15`)) == [
      "RUNNING ORDER (2)",
      "18:30-18:53 M15 worthwhile 35 mm (40x)",
      "18:53-19:16 Double Cluster showpiece 35 mm (40x)",
    ]
  })
}

test "a large group has no room for its third must-see" with scenarios {
  with_example(() => {
    options = `--plan 6 --must Sirius --must "Crab Nebula" --must "Orion Nebula"`
    expect run_example(options, guests: 40).stdout == """
      Fri 8 Jan 2027, 18:30 MST to 21:30 MST
      Each object takes 65 minutes for 40 guests.

      RUNNING ORDER (2)
      18:30-19:35  Crab Nebula  worthwhile  35 mm (40x)
      19:51-20:56  Sirius       worthwhile  35 mm (40x)

      MUST-SEES LEFT OUT (1)
      Orion Nebula  no room in 18:35-21:30

      """
  })
}

test "a must-see with no room as a showpiece is shown while it's worthwhile" with scenarios {
  with_example(() => {
    crab = `--plan 1 --must "Crab Nebula"`
    expect lines_of(run_example(crab))[1..] == ["20:29-20:52 Crab Nebula showpiece 35 mm (40x)"]
    expect lines_of(run_example("{crab} --break 20:50-21:10"))[1..]
      == ["18:30-18:53 Crab Nebula worthwhile 35 mm (40x)", "20:50-21:10 break"]
    expect lines_of(run_example("{crab} --break 20:50-21:10 --round 15", from: "18:37"))[1..]
      == ["18:45-19:08 Crab Nebula worthwhile 35 mm (40x)", "20:50-21:10 break"]
    expect lines_of(run_example("{crab} --break 18:40-21:10"))[1..]
      == ["18:40-21:10 break", "", "MUST-SEES LEFT OUT (1)", "Crab Nebula no room in 18:30-21:30"]
  })
}

// It's a showpiece from 20:29.
test "a lowered must-see stays worthwhile, even if it improves during its slot" with scenarios {
  with_example(() => {
    answer = run_example(`--plan 1 --must "Crab Nebula" --break 20:50-21:10`, from: "20:20")
    expect lines_of(answer)[1..]
      == ["20:20-20:43 Crab Nebula worthwhile 35 mm (40x)", "20:50-21:10 break"]
  })
}

test "a lowered must-see has the eyepiece that the worthwhile thresholds give it" with scenarios {
  with_example(() => {
    write_outline("0,0")
    expect lines_of(run_example("--plan 1 --must Almach", from: "23:00", to: "02:00"))[1..]
      == ["23:00-23:23 Almach showpiece 14 mm (100x)"]
    expect lines_of(
      run_example("--plan 1 --must Almach --break 23:00-00:30", from: "23:00", to: "02:00")
    )[1..] == ["23:00-00:30 break", "00:30-00:53 Almach worthwhile 35 mm (40x)"]
  })
}

test "of two must-sees that clash as showpieces, it's the later that's lowered" with scenarios {
  with_example(() => {
    expect lines_of(
      run_example(`--plan 2 --must "Orion Nebula" --must "Crab Nebula" --break 19:30-21:00`)
    )[1..]
      == [
        "18:30-18:53 Crab Nebula worthwhile 35 mm (40x)",
        "19:30-21:00 break",
        "21:00-21:23 Orion Nebula showpiece 35 mm (40x)",
      ]
    expect lines_of(
      run_example(`--plan 2 --must "Crab Nebula" --must "Orion Nebula" --break 19:30-21:00`)
    )[1..]
      == [
        "18:35-18:58 Orion Nebula worthwhile 35 mm (40x)",
        "19:30-21:00 break",
        "21:00-21:23 Crab Nebula showpiece 35 mm (40x)",
      ]
  })
}

test "a plan that's wrongly asked for is refused" with scenarios {
  with_example(() => {
    (options, message) = each(
      ("--plan 0", "--plan: must be 1 to 12 (see --help)"),
      ("--plan 13", "--plan: must be 1 to 12 (see --help)"),
      ("--must Sirius", "--must needs --plan (see --help)"),
      ("--omit Sirius", "--omit needs --plan (see --help)"),
      ("--break 20:00-20:20", "--break needs --plan (see --help)"),
      ("--plan 1 --must Sirius --must M15", "there are more must-sees than a plan of 1 can hold"),
      ("--plan 3 --must sirius", `no row of the catalog is named exactly "sirius"`),
      ("--plan 3 --omit Saturn", `no row of the catalog is named exactly "Saturn"`),
      ("--plan 3 --must M15 --omit M15", `"M15" is given twice, as a must-see or to omit`),
      ("--plan 3 --break 21:20-21:40", "the break isn't wholly within the session"),
      ("--plan 3 --break 18:20-18:40", "the break isn't wholly within the session"),
      ("--plan 3 --break 20:00-20:00", "the break doesn't end after it starts"),
      ("--plan 3 --break 20:20-20:00", "the break doesn't end after it starts"),
      ("--plan 3 --break 20:00", "--break must be two times, as in 20:00-20:20 (see --help)"),
      (
        "--plan 3 --break 19:00-19:10 --break 20:00-20:10",
        "--break: can only be given once (see --help)",
      ),
    )
    expect run_example(options) == refusal(message)
  })
}

fn repeat_row(name: Str) {
  rows = text_of("catalog.csv")
  row = rows.lines().first_where(line => line.starts_with(name)) else panic("it's listed")
  write_file("example/catalog.csv", "{rows}{row}\n")
}

test "a catalog with a repeated row gives a list, but no running order" with scenarios {
  with_example(() => {
    (name, options) = each(
      ("Almach", `--plan 7 --omit "Orion Nebula"`),
      ("M15", "--plan 12"),
      ("M15", "--plan 3 --must M15"),
      ("Pleiades", "--plan 1"),
    )
    repeat_row(name)
    expect run_example(options) == refusal("more than one row of the catalog is named \"{name}\"")
    expect run_example().stdout.count("\n{name} ") == 2
  })
}

test "too many must-sees are refused before a repeated row, and other faults after" with scenarios {
  with_example(() => {
    repeat_row("Almach")
    expect run_example("--plan 1 --must Sirius --must M15")
      == refusal("there are more must-sees than a plan of 1 can hold")
    expect run_example(each("--plan 3 --must Saturn", "--plan 3 --break 21:20-21:40"))
      == refusal(`more than one row of the catalog is named "Almach"`)
  })
}
