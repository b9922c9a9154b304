# Reviews

## 2027-01-08, at 962e812
**No bug found.** What was tried:
- 1,500 drawn evenings through the built command, at six sites from 31° south to 78° north, with 223
  across a change of the clocks. A separate calculation followed about 12,000 windows every 20
  seconds, for the ridge under the object's center, its height and the sun. Each plan, with and
  without `--round`, kept to its windows and the break, and to the ticket's rule wherever that fits.
- 600 lodges and catalogs with values at the ends of their ranges. None caused a panic.
- Files with a byte-order mark, other line endings, blank, short, long or doubled content, stray
  quotes, odd names and angles, and a link to the folder. Odd dates, times, zones and options.
- 8,000 objects over 12 hours take 2 s, as a list or a plan, even if all are tied. They take 4 s
  against an outline of 36,000 points, and 100,000 objects take 25 s.
- The library from another project: plain records, ties, an empty catalog, a break that starts a
  millisecond too soon for a slot, a session of 20 days, and a moon from 2 to 100 percent lit.

### For the owner to decide
These keep to README.md and NOTES.md, but could hurt a guide. The worst come first. Each exits with 0
and gives no warning. Unless it says otherwise, each uses the example lodge on 2027-01-08, from 18:30
to 21:30 for 12 guests.

1. **A wrong sun table or longitude can recommend objects in daylight.** With moon.csv copied over
   sun.csv, `Venus,planet,22:00:00,-13:00,-4.2,0.4,` is a showpiece for all of a session from 12:00
   to 15:00 on 2027-01-22. With the longitude's minus sign lost, Sirius is one from 09:00 to 11:00.
   Should a sun that's far from its place for the date be refused, and a longitude that's far from
   its time zone?
2. **An outline that has lost rows opens up a ridge.** M15 clears the west wall until 18:54. If
   horizon.csv ends after `205,14,`, a straight line spans the last 155°, and its window runs to
   19:53. If the rows for 250 and 285 each have a ditto mark, `"`, typed as their note, CSV makes the
   second row part of the first one's note, and the window runs to 19:12. In catalog.csv, two such
   marks drop an object. Should a wide gap in the outline, or a cell that spans lines, get a warning?
3. **A must-see can be left out because it's a showpiece.** `--plan 1 --must "Crab Nebula" --break
   20:50-21:10` gives "no room in 20:29-21:30", though it's worthwhile from 18:30 and the telescope is
   free then. It does get a slot at 18:30 under the brighter moon of 2027-01-14, or for 40 guests,
   since it's then only worthwhile. Should a must-see fall back on its worthwhile times?
4. **`--round` can leave most starts unround.** `--plan 12 --round 15` gives 18:30, 19:00, 19:30,
   19:53, 20:16, 20:39 and 21:02. Of 1,473 drawn plans, 440 had such a start. This is the open
   question in NOTES.md.
5. **When the clocks go back, a time that comes twice always means the first.** In America/Denver on
   2027-11-07, with tables for that date, `--from 01:45 --to 01:30` is a session of 24 hours and 45
   minutes. Its heading, "01:45 MDT to 01:30 MST", reads as one of 45 minutes. Should the heading give
   the end's day?
6. **Dim clusters and very unequal doubles rate too well,** as README.md warns and the owner has
   already accepted. `NGC 188,cluster,00:47:28,+85:15,8.1,15,` is a showpiece, and still worthwhile at
   full moon. `Sirius B,double,06:45:09,-16:43,8.4,0.18,` is worthwhile.
