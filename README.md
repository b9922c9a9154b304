# Worth Showing Tonight

Rates sky objects for a lodge's evening session as **showpiece**, **worthwhile** or **skip**. It
follows each one minute by minute against the ridges, the twilight, the moon and the telescope, and
gives the windows in which the whole group can see it, or the condition that holds it back. It
can also choose what to show, and put it in a running order.

It's a Stet library with a small command:

    stet build src/tonight/main.stet -o tmp/tonight
    tmp/tonight example --date 2027-01-08 --from 18:30 --to 21:30 --guests 12

```text
Fri 8 Jan 2027, 18:30 MST to 21:30 MST
Each object takes 23 minutes for 12 guests.

SHOWPIECE (4)
Orion Nebula    19:22-21:30  35 mm (40x)
Double Cluster  18:30-21:30  35 mm (40x)
Almach          18:30-21:30  14 mm (100x)
Crab Nebula     20:29-21:30  35 mm (40x)

WORTHWHILE (4), and why each isn't a showpiece
M15     18:30-18:54  35 mm (40x)  too low: leaves only 13 minutes at a stretch, 18:30-18:43
Sirius  19:51-21:30  35 mm (40x)  too low: leaves only 7 minutes at a stretch, 21:23-21:30
M33     18:39-21:30  35 mm (40x)  too diffuse, even with no moon: 23.0 mag/arcsec², 88.8° up at 18:39
M81     18:40-21:30  35 mm (40x)  too diffuse, even with no moon: 22.0 mag/arcsec², 32.1° up at 21:30

SKIP (5)
Pleiades           no eyepiece suits it: too large for the field
Ring Nebula        not clear of the ridge: 10.8° up in the NW at 18:30, needs 28.6°
IC 1613            too diffuse, even with no moon: 24.5 mag/arcsec², 59.9° up at 18:30
Stephan's Quintet  too faint for the telescope: magnitude 12.6, 54.6° up at 18:30
Omega Centauri     below the horizon: -52.9° at best
```

If a later condition spoils any sampled minute of the stretch that's left, the reason ends with the
first that does, as in `18:30-18:38; also not clear of the ridge`. With no "also", the stretch meets
every condition, and is only too short.

Try `--date 2027-01-22` for a full moon. Times are the lodge's own, and `--to` may be after midnight.
If a session lasts 24 hours or more, as it can when the clocks go back, the heading gives the end's
day too. The command exits with 2 for input that it can't use, and with 3 if it couldn't print the
list.

## A running order
`--plan N` prints a running order of at most N objects, from 1 to 12, in place of the ratings:

    tmp/tonight example --date 2027-01-08 --from 18:30 --to 21:30 --guests 12 \
      --plan 12 --must Pleiades --must Sirius --omit "Orion Nebula" --break 20:00-20:20

```text
Fri 8 Jan 2027, 18:30 MST to 21:30 MST
Each object takes 23 minutes for 12 guests.

RUNNING ORDER (6)
18:30-18:53  M15             worthwhile  35 mm (40x)
18:53-19:16  M33             worthwhile  35 mm (40x)
19:16-19:39  Almach          showpiece   14 mm (100x)
20:00-20:20  break
20:20-20:43  Double Cluster  showpiece   35 mm (40x)
20:43-21:06  Sirius          worthwhile  35 mm (40x)
21:06-21:29  Crab Nebula     showpiece   35 mm (40x)

MUST-SEES LEFT OUT (1)
Pleiades  no eyepiece suits it: too large for the field
```

| With `--plan` | Meaning |
|-|-|
| `--must NAME` | A must-see. Repeat it for up to N of them, the most wanted first. |
| `--omit NAME` | An object to keep out. It can be repeated too. |
| `--break HH:MM-HH:MM` | One time that no slot overlaps, though slots may touch its ends. It has to be wholly within the session, and end after it starts. |
| `--round M` | Start slots at round times, where they fit. M is 5, 10 or 15, and the session has to start on a whole minute. |

A name has to match a row of the catalog exactly, and can only be given once. If any two rows have
exactly the same name, a running order is refused, though the catalog still gives a list. The command
exits with 0 even if nothing fits. A repeated `--plan` or `--round` takes its last value.

Each object gets one slot, which starts at a sampled minute and lies within one of its windows.
Objects *fit* if, in some order, each can have a slot with no overlap.
1. Each must-see is kept if it fits with those kept before it. A showpiece that doesn't is *lowered*
   to worthwhile, with the windows and the eyepiece that those thresholds give it, and tried again.
   One that's been kept is never lowered for a later one, and no other object is lowered. A must-see
   that's left out is given its reason from the list if it's a skip, or else `no room in` and its
   worthwhile windows.
2. Other objects that fit are added, one at a time. The kind with the fewest chosen so far is
   preferred, then a showpiece, and then the catalog's order.
3. Only then are times fixed. Each slot starts as early as it can while the rest still fit after it.
   If several could start then, the one that's highest soonest goes first, so that sinking objects
   come before rising ones. Ties go by the catalog's order.

### Round times
With `--round M`, a time is *round* if the lodge's clocks show a multiple of M minutes past the hour.
The running order is made as above. Then each slot in turn moves to the first round time that's no
earlier than its old start, or than the new end of the slot before it. The objects, their order,
each slot's length and the break's times stay the same.

**A slot is never moved outside its windows, into the break or past the session's end,** or so far
that a later one would be. It takes a later round time instead, which may be after the break or in
its next window. If none works, it takes the first minute that does, so a full evening can have some
starts that aren't round. On the example evening, `--plan 12 --round 10` gives 18:30, 19:00, 19:30,
19:53, 20:20, 20:43 and 21:06. A smaller M or N may leave room to round them all.

## A lodge's folder
Copy example/ and edit it. Its sun and moon tables are approximate, and cover January 2027. Angles
are in degrees unless a name says otherwise. CSV columns may come in any order, and extra ones are
ignored.

| File | What it holds |
|-|-|
| lodge.json | The location (north and east are positive), time zone, sky, telescope, pace and thresholds. |
| catalog.csv | `name`, `kind`, `ra`, `dec`, `magnitude`, `size_arcmin` and `width_arcmin`. A kind is `star`, `double`, `planet`, `cluster`, `globular`, `nebula` or `galaxy`. Leave a star's size empty, and the width of anything round. For a double, give its separation and its fainter star's magnitude. For a planet, give tonight's position. |
| horizon.csv | `azimuth` (north is 0, east is 90) and `altitude` of points on the skyline, which are joined by straight lines. |
| sun.csv | `time`, `ra` and `dec`, in rows at most 10 days apart. |
| moon.csv | `time`, `ra`, `dec` and `percent_lit` (0 to 100), in rows at most 2 days apart. |

Positions are geocentric J2000 right ascension and declination, never altitude and azimuth. Write
`ra` as `05:35:17`, `5.588h` or `83.82d`, `dec` as `-05:23:28` or `-5.391`, and `time` as
`2027-01-08T00:00:00Z` or with another offset.

A `percent_lit` in fractions from 0 to 1 would make a full moon new. So a session is refused if, at
any sampled minute, the moon is at most 1 percent lit and more than 30 degrees from the sun, whether
it's up or not. Any other value is trusted, so you can ask what a brighter or dimmer moon would do.

Some mistakes would have objects recommended in daylight or behind a ridge, so these are refused
too. **Smaller mistakes still pass.**
- A session in which, at any sampled minute, the table's sun is over 1 degree from the real sun's
  J2000 place.
- A session at whose start the lodge's clocks are over 4 hours from mean solar time at its
  `longitude`, whole days aside. West is negative. The `time_zone` `UTC` is exempt.
- An outline in which two neighboring points, counting across north, are over 90 degrees apart and
  differ in altitude. A single point is a level skyline.
- Any CSV file with a cell that spans lines, even a heading or a cell that's otherwise ignored. Two
  ditto marks (`"`) make such a cell of the rows between them.

| In lodge.json | Meaning |
|-|-|
| `darkness` | The moonless sky overhead, in magnitudes per square arcsecond, as a sky quality meter reads it. |
| `extinction` | How many magnitudes the air dims a star overhead. About 0.2 suits a dry site. |
| `max_magnification` | Eyepieces that give more aren't used. |
| `setup_minutes`, `seconds_per_guest` | A window has to hold the setup and then every guest's turn. |
| `ridge_clearance` | The gap between the object's lower edge and the highest ridge under any part of it. |
| `max_sun_altitude` | How far the sun has to be down. It's -1 or lower. To protect guests' eyes, the sun's center also has to be a degree below the outline's lowest point, in whatever direction that lies. Otherwise it's "not dark enough". |
| `min_moon_distance` | How far the object has to be from the moon while that's up, from center to center. It's 1 or more. |

`worthwhile` and `showpiece` each have these thresholds too, and `showpiece` can't ask for less:

| Threshold | Meaning |
|-|-|
| `min_altitude` | How high the object has to be. |
| `magnitude_margin` | How much brighter it has to be than the faintest star that the telescope shows in that sky. |
| `min_contrast` | How many magnitudes brighter than the sky a globular, a nebula or a galaxy has to be, averaged over its area. It's usually negative, since a glow shows even when it's fainter than the sky. |
| `max_percent_of_field` | How much of the eyepiece's width it may fill. |
| `min_apparent_size_arcmin`, `min_apparent_split_arcmin` | The least for its size, or a double's separation, times the magnification. |

## Limits
- **Dim open clusters and very unequal doubles rate too well.** A cluster goes by its whole
  magnitude, as if it were one star, and the glare of a double's brighter star is ignored. So check
  objects such as NGC 188 and Sirius B by eye before you promise them.
- Contrast goes by an object's mean brightness, so the Orion Nebula is a skip at full moon, though
  its core still shows. List a bright core as an object of its own.
- The moon itself isn't rated. Its light goes by its place and how fully it's lit, and not by its
  changing distance or by eclipses.

## The library
Add it to a project with `stet add DIR lodge/tonight`, where DIR is this folder. tonight.stet lists
all that it offers. It touches no files. Each input can be parsed from text, as with
`tonight.parse_lodge`, or built from plain records.

```stet
import lodge/tonight { Horizon, Lodge, MoonTable, Night, PlanRequest, Session, SunTable }

pub fn show(site: Lodge, ridges: Horizon, sun: SunTable, moon: MoonTable, session: Session, csv: Str) {
  tonight.check_sun(site, sun, session)  // Don't skip this, or day could pass for night.
  night = Night(site, ridges, sun, moon, session)  // Fails if the tables don't fit the session.
  objects = tonight.parse_catalog(csv)
  for object in objects {
    assessment = tonight.assess(night, object)  // Its rating, eyepiece, windows and limit.
    for window in assessment.windows {
      (opens, closes) = (session.time_of(window.first), session.time_of(window.last))
      Console.print("{object.name}: {assessment.rating} from {opens} to {closes}")
    }
  }

  plan = tonight.make_plan(night, objects, PlanRequest { max_objects: 3, must_see: ["Sirius"] })
  for slot in plan.slots {
    Console.print("Show {objects[slot.row].name} at {session.time_of(slot.time.first)}")
  }
}
```

`tonight.explain` puts a limit into words, and `tonight.write_list` writes the whole list. To do
without the words, read an `Unmet` limit's `condition`, `longest_run` and `also`. The conditions are
in src/conditions.stet, and NOTES.md has the finer rules.

A `PlanRequest` also takes `omit`, a `break_time`, which `tonight.break_in` makes from the lodge's
times, and `round_to`, which is the M of `--round` and goes by the lodge's `time_zone`. A plan has its
`slots`, its `break_time` and the must-sees that were `left_out`, and `tonight.write_plan` writes it
as the command does. Each slot and each must-see that was left out has the `assessment` that the plan
went by. A lowered one is worthwhile, and has no limit.

## What's proved, and what isn't
The session is sampled once a minute, and the proofs speak only of those minutes. They take as given
what was calculated for each: where the object, the sun and the moon are, how much azimuth the object
spans, whether the moon is up and how far from the object, how bright the sky is, and how bright a
sky the object can stand. Those calculations are only tested.

**The proofs also trust the guide's files,** apart from the mistakes that are refused. With a wrong
latitude, or a longitude that passes the check, objects can still be recommended in daylight. With
rows missing from a shorter or level gap in the outline, they can be recommended behind a ridge.

It's proved that the command rates nothing until `tonight.check_sun` has passed the same lodge, sun
table and session, and that the table's sun is then within a degree of the calculated one at every
sampled minute. Another program has to make that call itself.

These are proved of every assessment that `tonight.assess` returns:
- Throughout a window, the object's lower edge clears the outline by `ridge_clearance`, across its
  whole width. Its center is above the horizon, and at least a degree from the center of a moon
  that's up.
- Throughout a window, the sun's center is at least a degree below a level horizon, and at least a
  degree below every part of the outline.
- None of the guide's points is dropped from the outline, or moved. No slope between two of them is
  wider than 90 degrees. That no other gap is refused is only tested.
- Throughout a window, the object meets each of the guide's thresholds for its rating, through the
  eyepiece that's named. src/rules.stet says what each threshold means.
- That eyepiece is one of the lodge's. Of those that frame the object, it wastes the least light,
  and then has the lowest power.
- Every window has time for the setup and for every guest's turn, and ends within the session.
- A minute is ruled out only by a threshold or a rule above, or because the object doesn't clear the
  ridge that was found near it. That this ridge isn't taken to be too high is only tested.
- An object gets the best rating for which it has a window, and only a skip has none. Every stretch
  that earns that rating and is long enough is reported, at its full length, in order and once.
- Everything but a showpiece has a *limit*, which keeps it from the next rating up. Either the
  session is too short, or it's the first condition that leaves too little time when they're applied
  one after another, in NOTES.md's order. The moon is only the limit if all the other conditions
  leave enough time.
- The stretch that a limit leaves is the longest that's left. The limit's example minute is the one
  with the object highest, of those where that condition is the first to fail.
- A stretch with no "also" meets every condition of the rating that was missed. Otherwise, "also"
  names the first condition that fails somewhere in it.
- A brighter moon never improves a rating. This compares any two moon tables that are accepted, and
  that differ only in that some rows of one are more fully lit.

These are proved of every plan that `tonight.make_plan` returns, rounded or not:
- Every slot lies within a window of its object, has time for the setup and every guest's turn, and
  overlaps neither another slot nor the break.
- The slot's rating, eyepiece and windows are those that `assess` gives, unless it's a must-see that
  was lowered from showpiece to worthwhile. Then the rules above about the ridges, the sun, the
  thresholds and the eyepiece hold of its worthwhile windows, and no stretch is missing from them.
- There are at most N slots. No name comes twice, and no skip or omitted object comes at all. An
  object that's listed under two names counts as two.
- Unless there are N, no other object that isn't omitted would fit with them, however they were
  rearranged.
- A must-see has no slot only if, even as worthwhile, it can't fit with the earlier must-sees as they
  were kept. The plan's `left_out` lists every must-see that has no slot, and nothing else.
- Rounding never changes which objects are shown, or their order, and makes no slot earlier.
- If the slots could all be delayed to round times and keep these rules, they are, each to the first
  that it could have. Finding which minutes are round is only tested.

In these rules, an object fits only within the windows of its rating in the plan. So a showpiece that
isn't a must-see can be left out while there's room at a time when it's only worthwhile.

These are only tested:
- Positions, against Meeus's worked examples, and the model of light, against published figures.
- That the calculated sun is the real one, that a sun within a degree of it is accepted, and that the
  clocks are refused just when they're over 4 hours from solar time.
- That the sun and the moon are in the right place between two rows, and lit by the right amount.
- That a session is refused if the tables don't cover it or the moon is too dim for its place, and
  is otherwise accepted.
- That the outline's height follows a straight line from each of the guide's points to the next.
- That an object stays clear of the ridge between samples. Generated evenings follow its center
  every ten seconds, and the rim of a large one every thirty, by a separate calculation.
- That a minute's ridge is no higher than it has to be, and that no other eyepiece would earn a
  better rating. src/plain_model.tests compares 1,500 generated lodges with a plain version of these
  pages, apart from the few where a minute is too close to call.
- Why no eyepiece suits an object, and that `assess` returns at all, without a panic.
- Which objects a plan prefers, that a must-see is lowered only if it has no room as a showpiece, and
  that slots are as early as they can be, in the right order. src/plain_plan.tests compares 2,500
  generated evenings, of up to 7 slots, with a search of every order.
- That a must-see that's lowered keeps all the time that it had as a showpiece.
- Where slots go when they can't all be at round times. The same 2,500 evenings are rounded, and
  compared with a plain version of the rule.
- That `make_plan` refuses just the requests that it should, and otherwise returns, without a panic.
- Reading the files and the options, local times, and the printed list and running order, including
  the reason that's given for a must-see that's left out.

The range of each input is checked as it's read. Brightness is a model of a clear sky and an average
eye, so tune the thresholds against what guests really see. It knows nothing of clouds or dust.
