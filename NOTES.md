# Notes

## Open questions
None.

## Rules that must always hold
1. An object that's even partly behind a ridge is never recommended at that time.
2. Every sampled minute of a reported window meets all the conditions, through the named eyepiece.
3. A reported window is long enough for the whole group.
4. Between any two moon tables that are accepted, the brighter moon never improves a rating. A
   brighter moon is one that's more fully lit, in the same place.
5. An object that has a good enough window is never left off the list, or listed lower than it
   earned. Each such window is reported once, at its full length.
6. The limiting condition is one that really holds the object back. The moon is never blamed for an
   object that would miss the list anyway.
7. Nothing is recommended at a minute when the sun is less than a degree below any part of the
   outline.
8. A stretch that's given with no "also" meets, at every sampled minute, every condition of the
   rating that was missed. An "also" names a condition that really fails in it.
9. Every slot of a running order lies within a window of its object, has time for the whole group,
   and overlaps neither another slot nor the break. No name comes twice, and no skip or omitted
   object comes at all. At every sampled minute of a slot, its object meets all the conditions of
   the rating on its line, through the eyepiece named there.
10. Unless a running order has as many objects as were asked for, no other that isn't omitted would
    fit with them, however they were rearranged.
11. A must-see is left out only if, even as worthwhile, it can't fit with the earlier must-sees as
    they were kept.
12. Rounding never changes which objects are shown, or their order. Rules 9 to 11 hold of a rounded
    running order too.
13. The command recommends nothing from a sun that's over a degree out of place.

## Other rules
- Both ends of a window are sampled, so 20 minutes take 21 good samples. The group's time is rounded
  up to a whole minute, and has to fit in one unbroken window.
- Each object is rated alone. The list isn't a schedule, so windows of different objects overlap.
- A showpiece's windows are only the times when it meets the showpiece thresholds.
- The limit is what keeps an object from the next rating up, so a showpiece has none. Conditions are
  applied in the order horizon, ridge, altitude, eyepiece, brightness, contrast, twilight, moonlight
  and distance from the moon. The one named is the first that leaves no run long enough, and later
  ones may fail too.
- Rule 6 is about the limit. An "also" only says what spoils the stretch, so it may name the moon
  for an object that something else keeps off the list.
- A minute's ridge is the highest that any part of the object passes, from the minute before to the
  minute after. The object counts as a disc as wide as its long axis, and its lowest point has to
  clear that ridge, even one that's only under its side.
- `ridge_clearance` is a gap above the ridge. Beside a cliff, the object only has to be wholly in
  view, so if an outline's azimuths are rough, the guide draws the cliff a little wider.
- Refraction isn't counted in an object's favor, and nothing whose center is below altitude 0 is
  shown, even from a summit.
- A moon behind a ridge still lights the sky, and objects still have to keep their distance from it.
- The eyepiece is the lowest power that frames the object, unless a higher one that also frames it
  gets more of the telescope's light into a 7 mm pupil. A double also has to meet Dawes's limit.
- A session that the tables don't wholly cover is refused, and so is a file with any bad row.
- The clocks that are compared with solar time include any daylight saving. Only the name `UTC` is
  exempt, and not `Etc/UTC` or another zone that shows the same time.
- A right ascension with no unit is refused, as are two altitudes for one azimuth and two rows for
  one time.
- When the clocks change, a time that comes twice means the first, and a skipped one is refused.
- Within a rating, the object whose last window closes soonest is listed first. Ties and skips keep
  the catalog's order.
- Either time of a break is on the next day if it's earlier than the session's start. A time that
  comes twice means the first, even if only the second is within the session.
- A break keeps its exact times, even between two sampled minutes. Its line is printed even if no
  slot comes after it, or there are no slots at all.
- A must-see that's left out takes none of the N places, and doesn't count toward its kind. Its
  "no room in" gives its whole worthwhile windows, with nothing cut out for the break.
- A must-see that's lowered stays worthwhile, even if it's a showpiece for part of its slot.
- An object's highest minute is taken over the whole session, even outside its windows or in the
  break. If several minutes are equally high, it's the first.
- A round time is one when the lodge's clocks show a multiple of M minutes past the hour, and no
  seconds. Rounding is refused if the session starts even a fraction of a second past the minute.
- Slots are rounded in time order, and keep their length. None starts before its old start, or
  before the new end of the one before it. Each takes the first round time at which it keeps rule 9
  and the later slots still can, at round times or not. That may be after the break, or in a later
  window. If there's no such round time, it takes the first such minute. There's no warning or
  refusal for that, and no limit on the delay.
