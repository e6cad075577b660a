# Notes

## Open questions
- **What if no event falls on an empty dawn?** The spec has one tiny act play to open ocean. Every dawn crosses some ocean, so the event with the smallest crowd takes that part, before an ocean where the sun really was rising, and the poster owns up to any crowd ashore. A log of one event has a headliner and no tiny act.
- **How near is "near sunrise"?** Within 20 minutes, before or after.

## Rules that must always hold
1. Any place that's named with my event really was near sunrise at that moment, in that season.
2. My times are read by my log's clock. A time that could mean two moments, or none, is never guessed at.
3. The whole house is eight billion people. Nobody is counted twice, and each crowd is billed as an estimate.
4. Every event of mine is on the bill, and no smaller crowd is billed above a grander one.
5. A seat is lit only if one of my events reached it, and then always. The city that's regretted is one I never reached.
6. Whatever I write in the log, the poster opens and shows it as words, and my log is never overwritten.
