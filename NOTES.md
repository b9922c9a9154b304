# Notes

## Rules that must always hold
1. An object behind a ridge is never recommended at that time.
2. Every sampled minute of a reported window meets all the conditions.
3. A reported window is long enough for the whole group.
4. A brighter moon never improves a rating.
5. An object that has a good enough window is never left off the list, or rated lower than it earned.
6. The limiting condition is one that really holds the object back. The moon is never blamed for an
   object that would miss the list anyway.
