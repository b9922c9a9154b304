# Notes

## Rules that must always hold
1. An object that's even partly behind a ridge is never recommended at that time.
2. Nothing is recommended while the sun is less than a degree below any part of the outline, and the
   command recommends nothing from a sun that's over a degree out of place.
3. Every window and every slot is long enough for the whole group. At each of its sampled minutes,
   the object meets all the conditions of the rating on its line, through the eyepiece named there.
4. An object that has a good enough window is never left off the list, or listed lower than it
   earned. Each such window is reported once, at its full length.
5. Between any two moon tables that are accepted, the brighter moon never improves a rating. A
   brighter moon is one that's more fully lit, in the same place.
6. A reason is true. Its limit is a condition that really holds the object back, and is never the
   moon if the object would miss the list anyway. Its "also" names a condition that really fails in
   the stretch, and a stretch with no "also" meets every condition of the rating that was missed.
7. In a running order, rounded or not, every slot lies within a window of its object, and overlaps
   neither another slot nor the break. No name comes twice, and no skip or omitted object comes at
   all.
8. Nothing is left out of a running order needlessly. Unless it has as many objects as were asked
   for, no other that isn't omitted would fit with them, however they were rearranged. A must-see is
   left out only if, even as worthwhile, it can't fit with the earlier must-sees as they were kept.
9. Rounding never changes which objects are shown, or their order.

## Other rules
Ratings and reasons:
- Both ends of a window are sampled, so 20 minutes take 21 good samples. The group's time is rounded
  up to a whole minute, and has to fit in one unbroken window.
- Each object is rated alone, so windows of different objects overlap. A showpiece's windows are
  only the times when it meets the showpiece thresholds.
- Conditions are applied in the order horizon, ridge, altitude, eyepiece, brightness, contrast,
  twilight, moonlight and distance from the moon.
- An "also" only says what spoils the stretch, so it may name the moon for an object that something
  else keeps off the list.
- Within a rating, the object whose last window closes soonest is listed first. Ties and skips keep
  the catalog's order.

Ridges, the moon and the telescope:
- An object counts as a disc as wide as its long axis. Its lowest point has to clear the highest
  ridge that any part of it passes, from the minute before to the minute after. `ridge_clearance`
  adds nothing to its sides, so if an outline's azimuths are rough, the guide draws a cliff wider.
- Refraction isn't counted in an object's favor, and nothing whose center is below altitude 0 is
  shown, even from a summit.
- A moon behind a ridge still lights the sky, and objects still have to keep their distance from it.
- An eyepiece wastes light if its beam is wider than a 7 mm pupil. To be framed, a double also has
  to meet Dawes's limit.

Files and clocks:
- A file with any bad row is refused. That includes a right ascension with no unit, a second
  altitude for one azimuth and a second row for one time.
- The clocks that are compared with solar time include any daylight saving. Only the name `UTC` is
  exempt, and not `Etc/UTC` or another zone that shows the same time.
- When the clocks change, a time that's skipped is refused. One that comes twice means the first,
  even in a break for which only the second is within the session.

Running orders:
- Either time of a break is on the next day if it's earlier than the session's start.
- A break keeps its exact times, even between two sampled minutes. Its line is printed even if no
  slot comes after it, or there are no slots at all.
- A must-see that's left out takes none of the N places, and doesn't count toward its kind. Its
  "no room in" gives its whole worthwhile windows, with nothing cut out for the break.
- A must-see that's lowered stays worthwhile, even if it's a showpiece for part of its slot.
- An object's highest minute is taken over the whole session, even outside its windows or in the
  break. If several minutes are equally high, it's the first.
- A time with seconds is never round, and rounding is refused if the session starts even a fraction
  of a second past the minute.
- A slot takes a round time if the later slots still fit after it, whether or not they're then
  round.
