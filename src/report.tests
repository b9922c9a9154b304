import random
import ./fixtures { Scene, SkyRow, night_from, on_equator }
import ./lodge
import ./request { Break, PlanRequest }
import ./sphere { Equatorial }

fn reason(kind: Str, risen: F64, looks: Str, scene: Scene = Scene {}) -> Text? {
  (night, object) = (scene.night(), on_equator(kind, risen, looks))
  explain(night, object, rating.assess(night, object), Zone.new_utc())
}

test "a reason about position gives the angle that fell short" {
  expect reason("star", -40.0, "1,,") == "below the horizon: -10.0° at best"
  expect reason("star", 160.05, "1,,", Scene { ridges: "0,25" })
    == "not clear of the ridge: 19.9° up in the W at 20:00, needs 26.0°"
  expect reason("star", 170.01, "1,,") == "too low: 9.9° up at 20:00, needs 10.0°"
}

test "the height that a ridge needs counts the clearance and the object's size" {
  expect reason("cluster", -10.05, "1,60,", Scene { ridges: "0,25" })
    == "not clear of the ridge: 20.0° up in the E at 22:00, needs 26.5°"
}

test "each direction is named for the nearest point of the compass" {
  off = each(-22.0, 22.0)
  points = List.filled_by(8, i => copy compass_point((F64(i) * 45.0 + off).floor_mod(360.0)))
  expect points.join(" ") == "N NE E SE S SW W NW"
}

test "each way to miss every eyepiece has its own words" {
  expect reason("double", 60.0, "1,0.009,")
    == "no eyepiece suits it: too close a pair for the aperture"
  expect reason("nebula", 60.0, "1,0.2,") == "no eyepiece suits it: looks too small"

  telescope = optics.Telescope { ..fixtures.telescope, max_magnification: 49.0 }
  expect reason("star", 60.0, "1,,", Scene {
    lodge: lodge.Lodge { ..fixtures.equator_lodge, telescope },
  }) == "no eyepiece suits it: they all magnify more than the telescope allows"
}

test "a reason about the telescope says how the object fell short" {
  expect reason("cluster", 60.0, "1,110,") == "no eyepiece suits it: too large for the field"
  expect reason("star", 40.0, "12.5,,")
    == "too faint for the telescope: magnitude 12.5, 70.0° up at 22:00"
  expect reason("galaxy", 40.0, "9,30,")
    == "too diffuse, even with no moon: 25.0 mag/arcsec², 70.0° up at 22:00"
}

test "a reason about the sun or the moon says what it does" {
  expect reason("star", 40.0, "1,,", Scene { sun_risen: 153.0 })
    == "not dark enough: the sun is at -3.0° at 22:00"
  expect reason("galaxy", 40.0, "9,10,", Scene { moon_risen: 100.0 }) is some(text)
    and text.starts_with("washed out by the moon: its sky is ")
    and text.ends_with(" times as bright at 22:00")
  expect reason("star", 55.05, "1,,", Scene { moon_risen: 60.0 })
    == "too near the moon: 4.9° away at 22:00, needs 10.0°"
}

test "moonlight is compared with the sky as it would be without it, twilight included" {
  (night, galaxy) = (Scene {}.night(), on_equator("galaxy", 40.0, "9,10,"))
  sample = Sample {
    ..night.track(galaxy)[0],
    night_glow: 60.0,
    twilight_glow: 40.0,
    moon_glow: 250.0,
  }

  expect evidence(rating.criteria_missed(night, galaxy, :skip), :moonlight, sample, "20:00")
    == "its sky is 3.5 times as bright at 20:00"
}

test "a reason about time says how much is left" {
  expect reason("star", -17.0, "1,,") == "too low: leaves only 12 minutes at a stretch, 21:48-22:00"
  expect reason("star", 60.0, "1,,", Scene { minutes: 19 })
    == "the session is too short for the group"
  expect reason("star", 60.0, "1,,") is none
}

test "of the conditions that also spoil that time, the first is named" {
  moonlit = Scene { moon_risen: -12.0 }
  stretch = "too low: leaves only 12 minutes at a stretch, 21:48-22:00"
  expect reason("star", -17.0, "1,,", moonlit) == "{stretch}; also too near the moon"

  // The moon spoils every minute. Dusk spoils only the first few, and dawn only the last.
  expect reason("star", -17.0, "1,,", Scene { ..moonlit, sun_risen: each(158.0, -35.0) })
    == "{stretch}; also not dark enough"
}

test "objects are listed by rating, and then by how soon they're lost" {
  objects = [("Below", -40.0), ("High", 60.0), ("Rising", -5.0), ("Sinking\n", 140.0)].map(
    ((name, risen)) => SkyObject { ..on_equator("star", risen, "1,,"), name }
  )
  expect write_list(Scene {}.night(), objects, Zone.new_utc()) == """
    Sat 1 Jan 2000, 20:00 UTC to 22:00 UTC
    Each object takes 20 minutes for 10 guests.

    SHOWPIECE (2)
    Sinking\u{FFFD}  20:00-20:39  40 mm (50x)
    High      20:00-22:00  40 mm (50x)

    WORTHWHILE (1), and why each isn't a showpiece
    Rising  21:00-22:00  40 mm (50x)  too low: 25.0° up at 22:00, needs 30.0°

    SKIP (1)
    Below  below the horizon: -10.0° at best

    """
}

// A star at declination 40 passes behind one spire on each side of north.
const spires = "343.99,0\n344,80\n344.01,0\n0,0\n5.99,0\n6,80\n6.01,0"

test "every window is printed, and it's the last that sets an object's place" {
  objects = [
    fixtures.listed("Thrice,star,{fixtures.risen_by(75.0)},40,1,,"),
    fixtures.listed("Tied,star,{fixtures.risen_by(40.0)},0,1,,"),
    fixtures.listed("Sinking,star,{fixtures.risen_by(130.0)},0,1,,"),
  ]
  list = write_list(Scene { ridges: spires, minutes: 150 }.night(), objects, Zone.new_utc())
  expect list.lines()[4..7].join("\n") == """
    Sinking  20:00-21:19                            40 mm (50x)
    Thrice   20:00-20:38, 20:41-21:54, 21:57-22:30  40 mm (50x)
    Tied     20:00-22:30                            40 mm (50x)
    """
}

test "a time has seconds, or its zone, only if it would mislead without them" {
  denver = zone.parse_posix("MST7MDT,M3.2.0,M11.1.0") else panic("that's a zone")
  (start, expected) = each(
    ("2027-01-09T02:00:00Z", "19:00-20:00"),
    ("2027-01-09T02:00:45Z", "19:00:45-20:00:45"),
    ("2027-11-07T07:30:00Z", "01:30 MDT-01:30 MST"),
  )
  session = Session { start: fixtures.moment(start), end: fixtures.moment(start) + 1h, guests: 1 }
  expect span(session, Run { first: 0, last: 60 }, denver) == expected
}

fn plan_among_spires(break_from: Duration, break_to: Duration) -> Text {
  night = Scene { ridges: spires }.night()
  objects = [
    fixtures.listed("Twice,star,{fixtures.risen_by(75.0)},40,1,,"),
    fixtures.listed("Rising,star,{fixtures.risen_by(-5.0)},0,1,,"),
    fixtures.listed("Low,star,{fixtures.risen_by(-40.0)},0,1,,"),
  ]
  break_time = Break { start: fixtures.start + break_from, end: fixtures.start + break_to }
  wanted = PlanRequest { max_objects: 2, must_see: ["Low", "Twice"], break_time }
  write_plan(night, objects, plan.make(night, objects, wanted), Zone.new_utc())
}

test "a plan gives the break's exact times, and every window of a must-see with no room" {
  expect plan_among_spires(10m, 99m + 30s) == """
    Sat 1 Jan 2000, 20:00 UTC to 22:00 UTC
    Each object takes 20 minutes for 10 guests.

    RUNNING ORDER (1)
    20:10-21:39:30  break
    21:40-22:00     Rising  worthwhile  40 mm (50x)

    MUST-SEES LEFT OUT (2)
    Low    below the horizon: -10.0° at best
    Twice  no room in 20:00-20:38, 20:41-21:54

    """
}

test "the break has its line even if no slot follows it" {
  expect plan_among_spires(0m, 120m).contains("RUNNING ORDER (0)\n20:00-22:00  break\n\n")
  expect plan_among_spires(20m, 120m).contains(
    "RUNNING ORDER (1)\n20:00-20:20  Twice  showpiece  40 mm (50x)\n20:20-22:00  break\n\n"
  )
}

// The rows cover three days.
fn heading_of(session: Session, clock: Zone) -> Text {
  place = Equatorial { ra: 0.0, dec: 0.0 }
  rows = List.filled_by(4, day => {
    SkyRow { time: session.start + 24h * day, sun: place, moon: place, percent_lit: 50.0 }
  })

  heading(night_from(rows, session), clock)
}

test "a session ends at the first time from its start that its heading could mean" {
  denver = zone.parse_posix("MST7MDT,M3.2.0,M11.1.0") else panic("that's a zone")
  var rng = random.new(1)
  for _ in 0..200 {
    // The clocks go on or back within two days of these.
    eve = fixtures.moment(["2027-03-13T00:00:00Z", "2027-11-06T00:00:00Z"][rng.below(2)])
    start = eve + 15m * rng.below(48 * 4)
    length = 15m * if rng.below(2) == 0 { 24 * 4 - 5 + rng.below(10) } else { rng.below(50 * 4) }
    text = heading_of(Session { start, end: start + length, guests: 1 }, denver)
    meant = List.filled_by(50 * 4, quarter => start + 15m * quarter).first_where(time => {
      ["%H:%M %Z", "%a %-d %b %Y, %H:%M %Z"].any(
        form => text.contains(" to {denver.format(form, time)}\n")
      )
    })

    expect (text, meant) == (text, start + length)
  }
}
