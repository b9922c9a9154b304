# Worth Showing Tonight

This program is for a lodge's guide who wants to promise her guests only what they have a good
chance of seeing through the telescope. She gives it her location, her catalog, the outline of the
ridges, tables of the sun and the moon, her equipment and her own thresholds. It follows each object
through the evening, minute by minute, and rates it **showpiece**, **worthwhile** or **skip**. It
gives the *windows* in which the whole group can see the object, and the condition that holds it
back. It can also choose what to show, and put that in a running order.

It's a Stet library with a small command. Read [Limits](#limits) before you rely on its answers.

## Rating an evening
From the top of this folder, these two lines build the command and rate an evening at the example
lodge:

    stet build src/tonight/main.stet -o tmp/tonight
    tmp/tonight example --date 2027-01-08 --from 18:30 --to 21:30 --guests 12

```text
Fri 8 Jan 2027, 18:30 MST to 21:30 MST
Each object takes 23 minutes for 12 guests.

SHOWPIECE (4)
Orion Nebula    19:22-21:30  35 mm (40x)
Double Cluster  18:30-21:30  35 mm (40x)
Almach          18:30-21:30  14 mm (100x)
Crab Nebula     20:29-21:30  35 mm (40x)

WORTHWHILE (4), and why each isn't a showpiece
M15     18:30-18:54  35 mm (40x)  too low: leaves only 13 minutes at a stretch, 18:30-18:43
Sirius  19:51-21:30  35 mm (40x)  too low: leaves only 7 minutes at a stretch, 21:23-21:30
M33     18:39-21:30  35 mm (40x)  too diffuse, even with no moon: 23.0 mag/arcsec², 88.8° up at 18:39
M81     18:40-21:30  35 mm (40x)  too diffuse, even with no moon: 22.0 mag/arcsec², 32.1° up at 21:30

SKIP (5)
Pleiades           no eyepiece suits it: too large for the field
Ring Nebula        not clear of the ridge: 10.8° up in the NW at 18:30, needs 28.6°
IC 1613            too diffuse, even with no moon: 24.5 mag/arcsec², 59.9° up at 18:30
Stephan's Quintet  too faint for the telescope: magnitude 12.6, 54.6° up at 18:30
Omega Centauri     below the horizon: -52.9° at best
```

Each object that isn't a skip has its windows and the eyepiece to use. Each that isn't a showpiece
has a reason, which names what keeps it from the next rating up. If the reason leaves a stretch of
time, and another condition spoils any sampled minute of that, the reason ends with the first that
does, as in `18:30-18:38; also not clear of the ridge`. With no "also", the stretch meets every
condition, and is only too short.

Try `--date 2027-01-22` for a full moon. Times are the lodge's own, and `--to` may be after
midnight. The command exits with 2 for input that it can't use, and with 3 if it couldn't print its
answer.

## A running order
`--plan N` prints a running order of at most N objects, from 1 to 12, in place of the ratings:

    tmp/tonight example --date 2027-01-08 --from 18:30 --to 21:30 --guests 12 \
      --plan 12 --must Pleiades --must Sirius --omit "Orion Nebula" --break 20:00-20:20

```text
Fri 8 Jan 2027, 18:30 MST to 21:30 MST
Each object takes 23 minutes for 12 guests.

RUNNING ORDER (6)
18:30-18:53  M15             worthwhile  35 mm (40x)
18:53-19:16  M33             worthwhile  35 mm (40x)
19:16-19:39  Almach          showpiece   14 mm (100x)
20:00-20:20  break
20:20-20:43  Double Cluster  showpiece   35 mm (40x)
20:43-21:06  Sirius          worthwhile  35 mm (40x)
21:06-21:29  Crab Nebula     showpiece   35 mm (40x)

MUST-SEES LEFT OUT (1)
Pleiades  no eyepiece suits it: too large for the field
```

| With `--plan` | Meaning |
|-|-|
| `--must NAME` | A must-see. Repeat it for up to N of them, the most wanted first. |
| `--omit NAME` | An object to keep out. It can be repeated too. |
| `--break HH:MM-HH:MM` | One time that no slot overlaps, though slots may touch its ends. It has to be wholly within the session, and end after it starts. |
| `--round M` | Start slots at round times, where they fit. M is 5, 10 or 15, and the session has to start on a whole minute. |

A name has to match a row of the catalog exactly, and can only be given once. If any two rows have
exactly the same name, a running order is refused, though the catalog still gives a list. The
command exits with 0 even if nothing fits. A repeated `--plan` or `--round` takes its last value.

Each object gets one slot, which starts at a sampled minute and lies within one of its windows.
Objects *fit* if, in some order, each can have a slot with no overlap.
1. Each must-see is kept if it fits with those kept before it. A showpiece that doesn't is *lowered*
   to worthwhile, with the windows and the eyepiece that those thresholds give it, and tried again.
   One that's been kept is never lowered for a later one, and no other object is lowered. A must-see
   that's left out is given its reason from the list if it's a skip, or else `no room in` and its
   worthwhile windows.
2. Other objects that fit are added, one at a time. The kind with the fewest chosen so far is
   preferred, then a showpiece, and then the catalog's order.
3. Only then are times fixed. Each slot starts as early as it can while the rest still fit after it.
   If several could start then, the one that's highest soonest goes first, so that sinking objects
   come before rising ones. Ties go by the catalog's order.

### Round times
With `--round M`, a time is *round* if the lodge's clocks show a multiple of M minutes past the
hour. The running order is made as above. Then each slot in turn moves to the first round time
that's no earlier than its old start, or than the new end of the slot before it. The objects, their
order, each slot's length and the break's times stay the same.

**A slot is never moved outside its windows, into the break or past the session's end,** or so far
that a later one would be. It takes the first later round time that works instead, however late that
is, even after the break or in its next window. If none works, it takes the first minute that does,
so a full evening can have some starts that aren't round. On the example evening,
`--plan 12 --round 10` gives 18:30, 19:00, 19:30, 19:53, 20:20, 20:43 and 21:06. A smaller M or N
may leave room to round them all.

## A lodge's folder
Copy example/ and edit it. Its sun and moon tables are approximate, and cover January 2027. Angles
are in degrees unless a name says otherwise. CSV columns may come in any order, and extra ones are
ignored.

| File | What it holds |
|-|-|
| lodge.json | The location (north and east are positive), time zone, sky, telescope, pace and thresholds. |
| catalog.csv | `name`, `kind`, `ra`, `dec`, `magnitude`, `size_arcmin` and `width_arcmin`. A kind is `star`, `double`, `planet`, `cluster`, `globular`, `nebula` or `galaxy`. Leave a star's size empty, and the width of anything round. For a double, give its separation and its fainter star's magnitude. For a planet, give tonight's position. |
| horizon.csv | `azimuth` (north is 0, east is 90) and `altitude` of points on the skyline, which are joined by straight lines. |
| sun.csv | `time`, `ra` and `dec`, in rows at most 10 days apart. |
| moon.csv | `time`, `ra`, `dec` and `percent_lit` (0 to 100), in rows at most 2 days apart. |

Positions are geocentric J2000 right ascension and declination, never altitude and azimuth. Write
`ra` as `05:35:17`, `5.588h` or `83.82d`, `dec` as `-05:23:28` or `-5.391`, and `time` as
`2027-01-08T00:00:00Z` or with another offset.

| In lodge.json | Meaning |
|-|-|
| `darkness` | The moonless sky overhead, in magnitudes per square arcsecond, as a sky quality meter reads it. |
| `extinction` | How many magnitudes the air dims a star overhead. About 0.2 suits a dry site. |
| `max_magnification` | Eyepieces that give more aren't used. |
| `setup_minutes`, `seconds_per_guest` | A window has to hold the setup and then every guest's turn. |
| `ridge_clearance` | The gap between the object's lower edge and the highest ridge under any part of it. |
| `max_sun_altitude` | How far the sun has to be down. It's -1 or lower. To protect guests' eyes, the sun's center also has to be a degree below the outline's lowest point, in whatever direction that lies. Otherwise it's "not dark enough". |
| `min_moon_distance` | How far the object has to be from the moon while that's up, from center to center. It's 1 or more. |

`worthwhile` and `showpiece` each have these thresholds too, and `showpiece` can't ask for less:

| Threshold | Meaning |
|-|-|
| `min_altitude` | How high the object has to be. |
| `magnitude_margin` | How much brighter it has to be than the faintest star that the telescope shows in that sky. |
| `min_contrast` | How many magnitudes brighter than the sky a globular, a nebula or a galaxy has to be, averaged over its area. It's usually negative, since a glow shows even when it's fainter than the sky. |
| `max_percent_of_field` | How much of the eyepiece's width it may fill. |
| `min_apparent_size_arcmin`, `min_apparent_split_arcmin` | The least for its size, or a double's separation, times the magnification. |

### Mistakes that are refused
The range of each value is checked as it's read. Some other mistakes would have objects recommended
in daylight, in moonlight or behind a ridge, so these are refused too:
- A session is refused if, at any sampled minute, the table's sun is over 1 degree from the real
  sun's J2000 place.
- It's refused if, at its start, the lodge's clocks are over 4 hours from mean solar time at its
  `longitude`, whole days aside. West is negative. The `time_zone` `UTC` is exempt.
- It's refused if, at any sampled minute, the moon is at most 1 percent lit and more than 30 degrees
  from the sun, whether it's up or not. That catches a `percent_lit` in fractions from 0 to 1, which
  would make a full moon new.
- It's refused if the sun table or the moon table doesn't cover all of it.
- An outline is refused if two neighboring points, counting across north, are over 90 degrees apart
  and differ in altitude. A single point is a level skyline.
- Any CSV file is refused if a cell spans lines, even a heading or a cell that's otherwise ignored.
  Two ditto marks (`"`) make such a cell of the rows between them.

## Limits
**Other mistakes in the files still pass,** with no warning.
- With a wrong latitude, or a wrong longitude that passes the check, objects can be recommended in
  daylight. A longitude that has lost its minus sign passes under `UTC`, or near Greenwich.
- If rows are missing from the outline, and the gap is level or at most 90 degrees wide, objects can
  be recommended behind a ridge.
- A double's separation is in arcminutes, though lists of doubles usually give arcseconds. Divide
  those by 60, or a pair that's too close to split can be a showpiece.
- The catalog's positions and magnitudes are trusted, and an object that's listed under two names
  counts as two.
- The moon table is trusted too, apart from the check above. That lets you ask what a brighter or a
  dimmer moon would do.

**Brightness is a model** of a clear sky and an average eye, and knows nothing of clouds or dust. So
tune the thresholds against what guests really see.
- Dim open clusters and very unequal doubles rate too well. A cluster goes by its whole magnitude,
  as if it were one star, and the glare of a double's brighter star is ignored. So check objects
  such as NGC 188 and Sirius B by eye before you promise them.
- Twilight is taken to be as bright in the east as over the sunset, so an object in the west can be
  promised too early.
- Glare close to the moon is hardly counted, so a `min_moon_distance` under 10 suits only bright
  objects.
- Contrast goes by an object's mean brightness, so the Orion Nebula can be a skip well before full
  moon, though its core still shows. At the example lodge, it's one from 18:30 to 21:30 on
  2027-01-16, with the moon under two thirds lit. List a bright core as an object of its own.
- The moon itself isn't rated. Its light goes by its place and how fully it's lit, and not by its
  changing distance or by eclipses.

**The answers leave some things out.**
- In a session of 24 hours or more, which the command allows when the clocks go back, only the
  heading gives days. Windows and slots give just the time.
- In a running order, an object fits only within the windows of its rating there. So a showpiece
  that isn't a must-see can be left out while there's room at a time when it's only worthwhile.

## The library
Add it to a project with `stet add DIR lodge/tonight`, where DIR is this folder. tonight.stet lists
all that it offers. It touches no files. Each input can be parsed from text, as with
`tonight.parse_lodge`, or built from plain records.

```stet
import lodge/tonight { Horizon, Lodge, MoonTable, Night, PlanRequest, Session, SunTable }

pub fn show(site: Lodge, ridges: Horizon, sun: SunTable, moon: MoonTable, session: Session, csv: Str) {
  tonight.check_sun(site, sun, session)  // Don't skip this, or day could pass for night.
  night = Night(site, ridges, sun, moon, session)  // Fails if the tables don't fit the session.
  objects = tonight.parse_catalog(csv)
  for object in objects {
    assessment = tonight.assess(night, object)  // Its rating, eyepiece, windows and limit.
    for window in assessment.windows {
      (opens, closes) = (session.time_of(window.first), session.time_of(window.last))
      Console.print("{object.name}: {assessment.rating} from {opens} to {closes}")
    }
  }

  plan = tonight.make_plan(night, objects, PlanRequest { max_objects: 3, must_see: ["Sirius"] })
  for slot in plan.slots {
    Console.print("Show {objects[slot.row].name} at {session.time_of(slot.time.first)}")
  }
}
```

`tonight.explain` puts a limit into words, and `tonight.write_list` writes the whole list. To do
without the words, read an `Unmet` limit's `condition`, `longest_run` and `also`. The conditions are
in src/conditions.stet, and NOTES.md has the finer rules.

A `PlanRequest` also takes `omit`, a `break_time`, which `tonight.break_in` makes from the lodge's
times, and `round_to`, which is the M of `--round` and goes by the lodge's `time_zone`. A plan has
its `slots`, its `break_time` and the must-sees that were `left_out`, and `tonight.write_plan`
writes it as the command does. Each slot and each must-see that was left out has the `assessment`
that the plan went by. A lowered one is worthwhile, and has no limit.

## What's proved, and what's only tested
`stet prove` checks the proofs, and `stet test --scripts` runs the tests. The proofs cover every
assessment that `tonight.assess` returns, and every plan that `tonight.make_plan` returns, rounded
or not. They trust the guide's files, apart from the mistakes that are refused.

The session is sampled once a minute, and the proofs speak only of those minutes. They take as given
what was calculated for each: where the object, the sun and the moon are, how much azimuth the
object spans, whether the moon is up and how far from the object, how bright the sky is, and how
bright a sky the object can stand.

Those calculations are only tested. Positions are compared with Meeus's worked examples, and the
model of light with published figures. Tests also check that the sun and the moon are in the right
place between two rows of their tables, and lit by the right amount.

### Nothing is recommended behind a ridge
These are proved:
- Throughout a window, the object's center is above the horizon, and its lower edge clears the
  outline by `ridge_clearance`, across its whole width.
- None of the guide's points is dropped from the outline, or moved, and no slope between two of them
  is wider than 90 degrees.

It's only tested that the outline's height follows a straight line from each point to the next, and
that an object stays clear of the ridge between samples. For that, generated evenings follow its
center every ten seconds, and the rim of a large one every thirty, by a separate calculation.

### Nothing is recommended in daylight
These are proved:
- Throughout a window, the sun's center is at least a degree below a level horizon, and at least a
  degree below every part of the outline.
- The command rates nothing until `tonight.check_sun` has passed the same lodge, sun table and
  session. The table's sun is then within a degree of the calculated one at every sampled minute.
  Another program has to make that call itself.

It's only tested that the calculated sun is the real one, and that the clocks are refused just when
they're over 4 hours from solar time.

### A window is good enough for the whole group
These are proved:
- Throughout a window, the object meets each of the guide's thresholds for its rating, through the
  eyepiece that's named. src/rules.stet says what each threshold means. The object's center is also
  at least a degree from the center of a moon that's up.
- That eyepiece is one of the lodge's. Of those that frame the object, it wastes the least light,
  and then has the lowest power.
- Every window has time for the setup and for every guest's turn, and ends within the session.
- A brighter moon never improves a rating. This compares any two moon tables that are accepted, and
  that differ only in that some rows of one are more fully lit.

### Nothing good is missed
These are proved:
- An object gets the best rating for which it has a window, and only a skip has none. Every stretch
  that earns that rating and is long enough is reported, at its full length, in order and once.
- A minute is ruled out only by a threshold or a rule above, or because the object doesn't clear the
  ridge that was found near it.

It's only tested that this ridge is no higher than it has to be, and that no other eyepiece would
earn a better rating. src/plain_model.tests compares 1,500 generated lodges with a plain version of
the rules, apart from the few where a minute is too close to call.

### A reason is true
These are proved:
- Everything but a showpiece has a *limit*, which keeps it from the next rating up. Either the
  session is too short, or it's the first condition that leaves too little time when they're applied
  one after another, in NOTES.md's order. The moon is only the limit if all the other conditions
  leave enough time.
- The stretch that a limit leaves is the longest that's left. If it has no "also", it meets every
  condition of the rating that was missed. Otherwise, "also" names the first condition that fails
  somewhere in it.
- The limit's example minute is the one with the object highest, of those where that condition is
  the first to fail.

The reason why no eyepiece suits an object is only tested.

### A running order can be followed
These are proved:
- Every slot lies within a window of its object, has time for the setup and every guest's turn, and
  overlaps neither another slot nor the break.
- The slot's rating, eyepiece and windows are those that `assess` gives, unless it's a must-see that
  was lowered from showpiece to worthwhile. Then the rules above about the ridges, the sun, the
  thresholds and the eyepiece hold of its worthwhile windows, and no stretch is missing from them.
- There are at most N slots. No name comes twice, and no skip or omitted object comes at all.
- Rounding never changes which objects are shown, or their order, and makes no slot earlier. If the
  slots could all be delayed to round times and keep these rules, they are, each to the first that
  it could have.

It's only tested that slots are as early as they can be, in the right order, that the right minutes
count as round, and where slots go when they can't all be at round times.

### A running order leaves nothing out needlessly
These are proved:
- Unless there are N slots, no other object that isn't omitted would fit with them, however they
  were rearranged.
- A must-see has no slot only if, even as worthwhile, it can't fit with the earlier must-sees as
  they were kept. The plan's `left_out` lists every must-see that has no slot, and nothing else.

Which objects a plan prefers is only tested. So is the rule that a must-see is lowered only if it
has no room as a showpiece, and then keeps all the time that it had. src/plain_plan.tests compares
2,500 generated evenings, of up to 7 slots, with a search of every order, and then rounds them and
compares them with a plain version of that rule.

### Input is read correctly, and the answer is printed correctly
These are only tested:
- The files, the options and local times are read as this page says.
- A session is refused if the tables don't cover it or the moon is too dim for its place, and a plan
  is refused for just the requests that it should be.
- Good input is accepted, including a sun within a degree of the real one and an outline with no
  wide slope. `assess` and `make_plan` then return, without a panic.
- The printed list and running order say what was found, including the reason that's given for a
  must-see that's left out.
