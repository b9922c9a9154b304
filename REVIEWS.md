# Reviews

## 2027-01-08, at 962e812
**No bug found.** What was tried:
- 1,500 drawn evenings through the built command, at six sites from 31° south to 78° north, with 223
  across a change of the clocks. A separate calculation followed about 12,000 windows every 20
  seconds, for the ridge under the object's center, its height and the sun. Each plan, with and
  without `--round`, kept to its windows and the break, and to the ticket's rule wherever that fits.
- 600 lodges and catalogs with values at the ends of their ranges. None caused a panic.
- Files with a byte-order mark, other line endings, blank, short, long or doubled content, stray
  quotes, odd names and angles, and a link to the folder. Odd dates, times, zones and options.
- 8,000 objects over 12 hours take 2 s, as a list or a plan, even if all are tied. They take 4 s
  against an outline of 36,000 points, and 100,000 objects take 25 s.
- The library from another project: plain records, ties, an empty catalog, a break that starts a
  millisecond too soon for a slot, a session of 20 days, and a moon from 2 to 100 percent lit.

### For the owner to decide
These keep to README.md and NOTES.md, but could hurt a guide. The worst come first. Each exits with 0
and gives no warning. Unless it says otherwise, each uses the example lodge on 2027-01-08, from 18:30
to 21:30 for 12 guests.

1. **A wrong sun table or longitude can recommend objects in daylight.** With moon.csv copied over
   sun.csv, `Venus,planet,22:00:00,-13:00,-4.2,0.4,` is a showpiece for all of a session from 12:00
   to 15:00 on 2027-01-22. With the longitude's minus sign lost, Sirius is one from 09:00 to 11:00.
   Should a sun that's far from its place for the date be refused, and a longitude that's far from
   its time zone?
2. **An outline that has lost rows opens up a ridge.** M15 clears the west wall until 18:54. If
   horizon.csv ends after `205,14,`, a straight line spans the last 155°, and its window runs to
   19:53. If the rows for 250 and 285 each have a ditto mark, `"`, typed as their note, CSV makes the
   second row part of the first one's note, and the window runs to 19:12. In catalog.csv, two such
   marks drop an object. Should a wide gap in the outline, or a cell that spans lines, get a warning?
3. **A must-see can be left out because it's a showpiece.** `--plan 1 --must "Crab Nebula" --break
   20:50-21:10` gives "no room in 20:29-21:30", though it's worthwhile from 18:30 and the telescope is
   free then. It does get a slot at 18:30 under the brighter moon of 2027-01-14, or for 40 guests,
   since it's then only worthwhile. Should a must-see fall back on its worthwhile times?
4. **`--round` can leave most starts unround.** `--plan 12 --round 15` gives 18:30, 19:00, 19:30,
   19:53, 20:16, 20:39 and 21:02. Of 1,473 drawn plans, 440 had such a start. This is the open
   question in NOTES.md.
5. **When the clocks go back, a time that comes twice always means the first.** In America/Denver on
   2027-11-07, with tables for that date, `--from 01:45 --to 01:30` is a session of 24 hours and 45
   minutes. Its heading, "01:45 MDT to 01:30 MST", reads as one of 45 minutes. Should the heading give
   the end's day?
6. **Dim clusters and very unequal doubles rate too well,** as README.md warns and the owner has
   already accepted. `NGC 188,cluster,00:47:28,+85:15,8.1,15,` is a showpiece, and still worthwhile at
   full moon. `Sirius B,double,06:45:09,-16:43,8.4,0.18,` is worthwhile.

## 2027-01-08, second review, at 6829472
**No bug found.** This looked where the first didn't, all through the built command:
- 600 drawn evenings of 40 objects, at five sites, under every phase of the moon and with varied
  skies and telescopes. A separate calculation gave the same rating, windows, eyepiece, place in the
  list and reason, word for word, for all 24,000. It took the program's constants for light, so it
  checks the arithmetic, and not how well they match a real sky.
- A plan for each evening, with must-sees, omissions and a break, with and without `--round`. 276 had
  8 to 12 slots, which is more than the tests compare. All matched a separate search.
- Headings that differ only in case, span lines or follow a blank line; 100,000 columns; a million
  blank rows; repeated JSON keys; UTF-16 and Latin-1; about 60 spellings of angles, times and zones;
  control characters in names; and a full disk. Each was read as written, or refused.
- A sun table of 525,600 rows in reverse takes under a second. A plan from 20,000 objects over 24
  hours, with 10,000 omitted, takes 18 s.

### For the owner to decide
These are in addition to the six above, with the same lodge and session unless one says otherwise.
Each exits with 0 and gives no warning. The worst come first.

1. **Twilight is taken to be as bright in the east as over the sunset.** Real twilight is brighter on
   the sun's side, so a setting object's short window can be promised too early. With the outline
   `0,0`, from 18:00 to 19:00 for one guest, `West,star,21:45,-12:00,6,,` opens at 18:12, and
   `East,star,05:00,-12:00,6,,` at 18:13. Should the model allow for direction, or README.md's Limits
   say that it doesn't?
2. **The glare close to the moon is hardly counted.** With `min_moon_distance` at 1, on 2027-01-21
   from 22:00 to 23:00, `Near,cluster,08:00,+23:30,5,30,` is worthwhile throughout, though it comes
   within 1.3° of a full moon. As I recall it, the cited paper has another formula within 10°, which
   would give about 20 times the light there. I couldn't check that here. The example's 10° avoids
   the matter. Should README.md warn against less?
3. **`--round` can move a slot by over an hour and a half, to the far side of the break.** `--plan 2
   --must Almach --must "Double Cluster" --break 19:20-20:30` gives 18:30 and 18:53. With `--round 15`,
   the second is at 20:30, and nothing is shown from 18:53 to the break. README.md allows this, and it
   belongs with the open question in NOTES.md. Should there be a limit on the delay?
4. **The Orion Nebula is lost well before full moon.** README.md warns that it's a skip "at full
   moon". It's one on all seven evenings from 2027-01-16, when the moon is 64 percent lit, to
   2027-01-22. Should the example catalog list its core, as README.md advises?
5. **A double's separation in arcseconds is taken as arcminutes.** Lists of doubles usually give
   arcseconds. `Pair,double,02:03:54,+42:20,5.0,0.3,` is a showpiece at 40x, though a pair 0.3
   arcseconds apart is too close for the aperture. Only the column's name gives the unit. Should
   README.md point this out?
6. **A row that's listed twice can be shown twice running.** With Almach's row repeated, `--plan 7
   --omit "Orion Nebula"` has Almach at 19:16 and 19:39, and `--omit Almach` is refused. The ticket
   for the running order asked for this, but rule 9 in NOTES.md still says "No object comes twice".
