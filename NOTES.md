# Notes

## Rules that must always hold
1. Any place that's named with my event really was near sunrise at that moment, in that season.
2. My times are read by my log's clock. A time that could mean two moments, or none, is never guessed at. The limits in README.md list the words after a time that aren't seen to put it in doubt.
3. The whole house is eight billion people. Nobody is counted twice, and each crowd is billed as an estimate.
4. Every event of the days that I choose is billed exactly once, and no other is. No smaller crowd is billed above a grander one.
5. A seat is lit only if an event of those days reached it, and then always. The city that's regretted is one I never reached, on any day of my log.
6. Whatever I write as an event, the poster opens and shows it as words, and my log is never overwritten. The limits in README.md list what an event can lose from its start.
7. If I mend a line as its message tells me to, it's accepted.
8. Laid in order, my sheets bill every event of those days exactly once, and sheet 1 counts the rest truly.
9. Every word on a sheet is inside its border, clear of other words, and at least 6 points.
10. Days that take in my whole log make the same poster as choosing none, byte for byte.
11. A `pm` straight after my time is never ignored, unless it's in quotes.
12. No two turns show the same words before the same city.

## Other rules

### Reading the log
- A line may end with LF, CR LF, CR or any other of Unicode's line breaks. Line numbers count only the first three.
- A log with no events is refused. Only the first mistake in a log is reported, even if its line has another.
- `EST` and `MST` are refused as zones because they may be meant with summer time, and `Etc/GMT+N` and `Etc/GMT-N` because their signs are reversed, unless N is 0. Any other name means what the tz database says, so `HST` has no summer time.
- Straight after a time, `am`, `pm`, `UTC` and an offset are read as part of it, even in `3:10 pm... fed her`. Anything else there that may be more of the time is refused, unless it's in quotes:
  - A half of the day that would move a time with no am or pm of its own, as in `3:10 (pm)`, `03:10 PM's speech`, `12:10 am/fed her` and `11:30 at night`. So `3:10 am PM's speech` is accepted.
  - A zone or an offset, as in `03:10 EST`, `3:10 pm EST/EDT`, `03:10,UTC`, `03:10 Europe/Paris`, `03:10 +08`, `03:10 UTC - 5` and `03:10:00,250Z`. The abbreviations are the tz database's and some other common ones. One that's also a word, such as WET or CAT, counts only in capitals. No punctuation or symbol hides an abbreviation, a `pm` or a 12 o'clock `am`.
  - The end of a span, if it has a colon and minutes or an am or pm, as in `03:10-03:40` and `3:10 until 4 pm`.
- Unless it's the zone's own at that moment, an offset is refused in these cases:
  - It isn't from -12:00 to +14:00, in half hours west of UTC or quarters east of it.
  - The log has a zone, and the offset could be a count or an initial, as in `03:10 +1000 steps` and `03:10 Z woke`.
  - The log has a zone, and the offset could end a shift, since it's a bare `-HH:MM` after a time with no seconds and no `T`, as in `10:00 pm -06:00`. So `UTC-06:00`, `-0600` and `+08:00` are offsets.
- README.md's rule on an event's first three runs of letters applies even if the time has an offset. An accent that's typed separately doesn't end a run.
- Any of Unicode's quotation marks will do for quotes. They have to open before the event's first word, and be closed. Words after the last one aren't in quotes.
- A time that came twice is told apart by the zone's own offsets. If one of them has seconds, as in New York in 1883, the message gives both times in UTC instead.
- For the run, `--from` and `--to`, `2026-11-02 24:00` counts as 2 November, though its turn shows 12:00 am on the 3rd.
- The same log always makes the same poster. The machine's own time zone is never used.

### The bill
- An act is billed before one of its three largest waking cities: one where the same words are already billed if there is one, or else the largest that the bill hasn't named yet, or else the largest.
- The tiny act plays to an ocean where the sun really was rising, and so does any act that no city woke for. The poster owns up to any crowd that the tiny act had ashore. A bill of one event has a headliner and no tiny act.
- Events that a turn prints alike are the same words, for encores and for choosing their city. So these make no difference: capitals, whether an accent is typed separately, `'` or `’`, the micro sign or a Greek mu in `µg`, and invisible characters that don't join or reverse others.
- Acts with equal crowds keep the log's order.
- A turn shows the words, the time and the crowd of its grandest performance, by the clock that it was logged in.
- Crowds are rounded to two figures.
- Any city that the log never reached may be the regret, at whatever hour its dawn falls. If there's none, the foot says that there are no regrets, whichever days are billed. It says "you reached them all" only if no seat is dark, and "you played to" counts just the lit seats.

### The lettering
- A turn's words and the star's name are set in capitals, except for a word with a micro sign, since `µg` would read as `MG`. Any run of spaces or line breaks in the name is one space.
- The top three turns are set in ornate type. An event or a star's name is set in a plain bold face if it has a character that the type lacks, two accents on the same side of a letter or an accent on no letter, or is over 160 characters long.
- An event or a star's name whose first letter is right-to-left reads from right to left, on every line that it takes. The poster's own English keeps its order, even after an unclosed mark of direction, and stands to the right of such a tiny act.
- A character is one of Unicode's code points, in the limits of 60 for a name, 160 for ornate type and 200 for an event. So a joined emoji, or an accent that's typed separately, counts as more than one.

### Sheets of paper
- Fitting the poster to a sheet stretches nothing, though a joined emoji stretches its line there too. The picture is at least three fifths of the sheet's width. The turns, their order, their words and the lit seats are those of the poster without `--paper`.
- Sheet 1 always has the title, the headliner, the picture, the tiny act and the foot, all for the whole bill, and then the grandest turns that fit. When there's no room for a larger picture, up to eight of those stand beside it, in pairs.
- Later sheets have the border, the title, any star's name and "Sheet 2 of 3". They use sheet 1's sizes of type, so the last may be mostly blank. No turn is split between two sheets.
- Below the picture and on later sheets, an event of over 200 characters has a row to itself. One that can't fit is refused whichever sheet was asked for, even one past the end. If the headliner and the tiny act can't both fit on sheet 1, the longer is the one that's refused.
