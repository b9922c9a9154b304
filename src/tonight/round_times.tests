// The running order that the command prints with --round.
import server/scenarios { CommandResult }
import ./main { change_setting, lines_of, refusal, run_example, with_example }

const rounded_order: Str = embed "../../test/rounded.out"

test "rounding moves the slots, and leaves the break and the must-sees alone" with scenarios {
  with_example(() => {
    options = "--plan 4 --must Pleiades --break 19:50-20:07 --round 5"
    expect run_example(options) == CommandResult { stdout: rounded_order }
  })
}

test "each rounded slot waits for the one before it" with scenarios {
  with_example(() => {
    expect lines_of(run_example("--plan 12 --round 5")) == [
      "RUNNING ORDER (7)",
      "18:30-18:53 M15 worthwhile 35 mm (40x)",
      "18:55-19:18 M33 worthwhile 35 mm (40x)",
      "19:20-19:43 Almach showpiece 14 mm (100x)",
      "19:45-20:08 Double Cluster showpiece 35 mm (40x)",
      "20:10-20:33 Orion Nebula showpiece 35 mm (40x)",
      "20:35-20:58 Sirius worthwhile 35 mm (40x)",
      "21:00-21:23 Crab Nebula showpiece 35 mm (40x)",
    ]
  })
}

test "a small group's slots are all rounded, though that leaves gaps" with scenarios {
  with_example(() => {
    expect lines_of(run_example("--plan 12 --round 15", guests: 4))[1..] == [
      "18:30-18:41 M15 showpiece 35 mm (40x)",
      "18:45-18:56 M33 worthwhile 35 mm (40x)",
      "19:00-19:11 Almach showpiece 14 mm (100x)",
      "19:15-19:26 Double Cluster showpiece 35 mm (40x)",
      "19:30-19:41 M81 worthwhile 35 mm (40x)",
      "19:45-19:56 Orion Nebula showpiece 35 mm (40x)",
      "20:00-20:11 Sirius worthwhile 35 mm (40x)",
      "20:30-20:41 Crab Nebula showpiece 35 mm (40x)",
    ]
  })
}

test "slots that are already at round times stay there" with scenarios {
  with_example(() => {
    options = `--plan 2 --must Almach --must "Double Cluster" --round 10`
    expect lines_of(run_example(options, guests: 10))[1..] == [
      "18:30-18:50 Almach showpiece 14 mm (100x)",
      "18:50-19:10 Double Cluster showpiece 35 mm (40x)",
    ]
  })
}

test "an empty running order can be rounded" with scenarios {
  with_example(() => {
    expect lines_of(run_example("--plan 5 --round 5", to: "18:45")) == ["RUNNING ORDER (0)"]
  })
}

test "round times aren't counted from the session's start" with scenarios {
  with_example(() => {
    expect lines_of(run_example("--plan 3", from: "18:37"))[1..] == [
      "18:37-19:00 Almach showpiece 14 mm (100x)",
      "19:00-19:23 Double Cluster showpiece 35 mm (40x)",
      "19:23-19:46 Orion Nebula showpiece 35 mm (40x)",
    ]
    expect lines_of(run_example("--plan 3 --round 15", from: "18:37"))[1..] == [
      "18:45-19:08 Almach showpiece 14 mm (100x)",
      "19:15-19:38 Double Cluster showpiece 35 mm (40x)",
      "19:45-20:08 Orion Nebula showpiece 35 mm (40x)",
    ]
  })
}

test "rounding carries on past midnight" with scenarios {
  with_example(() => {
    expect lines_of(run_example("--plan 3 --round 10", from: "23:20", to: "01:00"))[1..] == [
      "23:20-23:43 Orion Nebula showpiece 35 mm (40x)",
      "23:50-00:13 Almach showpiece 14 mm (100x)",
      "00:20-00:43 Double Cluster showpiece 35 mm (40x)",
    ]
  })
}

test "round times are the lodge's own, even 45 minutes off UTC's" with scenarios {
  with_example(() => {
    change_setting("America/Phoenix", "Asia/Kathmandu")
    change_setting("-109.2", "85.3")
    expect lines_of(run_example("--plan 3 --round 10", from: "18:15", to: "21:15"))[1..] == [
      "18:20-18:43 Almach showpiece 14 mm (100x)",
      "18:50-19:13 Double Cluster showpiece 35 mm (40x)",
      "19:20-19:43 Orion Nebula showpiece 35 mm (40x)",
    ]
  })
}

// If each took its next round time, the Crab Nebula would start as the session ends.
test "an evening that's too full to round keeps all its objects" with scenarios {
  with_example(() => {
    expect lines_of(run_example("--plan 12 --round 10")) == [
      "RUNNING ORDER (7)",
      "18:30-18:53 M15 worthwhile 35 mm (40x)",
      "19:00-19:23 M33 worthwhile 35 mm (40x)",
      "19:30-19:53 Almach showpiece 14 mm (100x)",
      "19:53-20:16 Double Cluster showpiece 35 mm (40x)",
      "20:20-20:43 Orion Nebula showpiece 35 mm (40x)",
      "20:43-21:06 Sirius worthwhile 35 mm (40x)",
      "21:06-21:29 Crab Nebula showpiece 35 mm (40x)",
    ]
  })
}

// Its window closes at 18:54.
test "M15 isn't rounded to a time when it's behind the ridge" with scenarios {
  with_example(() => {
    expect lines_of(run_example("--plan 2 --must M15 --must Almach --round 5", from: "18:31"))[1..]
      == ["18:31-18:54 M15 worthwhile 35 mm (40x)", "18:55-19:18 Almach showpiece 14 mm (100x)"]
  })
}

test "the Orion Nebula is rounded to after a break, and not into it" with scenarios {
  with_example(() => {
    expect lines_of(run_example("--plan 3 --break 19:45-20:07"))[3..]
      == ["19:22-19:45 Orion Nebula showpiece 35 mm (40x)", "19:45-20:07 break"]
    expect lines_of(run_example("--plan 3 --break 19:45-20:07 --round 5"))[3..]
      == ["19:45-20:07 break", "20:10-20:33 Orion Nebula showpiece 35 mm (40x)"]
  })
}

test "rounding that's wrongly asked for is refused" with scenarios {
  with_example(() => {
    expect run_example("--round 5") == refusal("--round needs --plan (see --help)")
    for step in [0, 7, 20] {
      expect run_example("--plan 3 --round {step}")
        == refusal("--round: must be 5, 10 or 15 (see --help)")
    }

    // The second session has no slots to move.
    for from in ["18:30:40", "21:20:00.5"] {
      expect run_example("--plan 3 --round 5", from: from)
        == refusal("round times need a session that starts on a whole minute")
    }
  })
}
