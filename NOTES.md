# Notes

## Open questions
- Should `03:10 PM's speech` be refused? It is, since no punctuation may hide a `pm`, and `03:10 pm's feed` would be twelve hours out. It's accepted in quotes, or after a time that has its own am or pm, as in `3:10 am PM's speech`.

## Rules that must always hold
1. Any place that's named with my event really was near sunrise at that moment, in that season.
2. My times are read by my log's clock. A time that could mean two moments, or none, is never guessed at.
3. The whole house is eight billion people. Nobody is counted twice, and each crowd is billed as an estimate.
4. Every event of the days that I choose is billed exactly once, and no other is. No smaller crowd is billed above a grander one.
5. A seat is lit only if an event of those days reached it, and then always. The city that's regretted is one I never reached, on any day of my log.
6. Whatever I write in the log, the poster opens and shows it as words, and my log is never overwritten.
7. If I mend a line as its message tells me to, it's accepted.
8. Laid in order, my sheets bill every event of those days exactly once, and sheet 1 counts the rest truly.
9. Every word on a sheet is inside its border, clear of other words, and at least 6 points.
10. Days that take in my whole log make the same poster as choosing none, byte for byte.
11. A `pm` straight after my time is never ignored, unless it's in quotes.
12. No two turns show the same words before the same city.

## Other rules
- Near sunrise means within 20 minutes, before or after.
- The tiny act is the event with the smallest crowd. It plays to an ocean where the sun really was rising, and the poster owns up to any crowd ashore. A bill of one event has a headliner and no tiny act.
- The regret is the largest city that no event of the log reached, at whatever hour its dawn falls. So no week regrets a city that another week reached, and a log that has reached every city has no regret in any week.
- When the chosen days leave out any event, the key says that dark seats "Woke for no act on these days". Otherwise it says "Never woke for one of your acts".
- An act is billed before one of its three largest waking cities: one where the same words are already billed if there is one, or else the largest that the bill hasn't named yet, or else the largest.
- Events that a turn prints alike are the same words, for encores and for choosing their city. So these make no difference: capitals, whether an accent is typed separately, `'` or `’`, the micro sign or a Greek mu in `µg`, and invisible characters that don't join or reverse others. `5 µg` and `5 mg` stay apart.
- Acts with equal crowds keep the log's order.
- Any act that no city woke for is billed before an ocean, and not just the tiny one.
- A turn shows the words, the time and the crowd of its grandest performance, by the clock that it was logged in.
- Crowds are rounded to two figures.
- If the log reached every city, the foot says that there are no regrets. It says "you reached them all" only if no seat is dark, and "you played to" counts just the lit seats.
- A line may end with LF, CR LF, CR or any other of Unicode's line breaks. Line numbers count only the first three.
- A log with no events is refused, and so is the whole log if one line is bad. Only the first mistake is reported, even if its line has another.
- A bad line is refused whatever its date. A log with no events on the chosen days is refused with its earliest and latest dates, written as `--from` and `--to` take them.
- A line needn't mark where its time ends, so `03:10 Tokyo time`, `03:10 Singapore` and `03:10 +10` are events in the log's zone.
- A span of time (`03:10-03:40`, `3:10 until 4 pm`) and abbreviations of zones (`03:10 EST`) are refused, since either could be misread. A span is known by an end that's a time in figures. The abbreviations are the tz database's and some other common ones. One that's also a word, such as WET or CAT, counts only in capitals.
- The zones `EST` and `MST` are refused, since they may be meant with summer time. So is `Etc/GMT+N` or `Etc/GMT-N` unless N is 0, since its sign is reversed. Any other name means what the tz database says, so `GMT` and `HST` have no summer time.
- An event that begins with what may be more of its time is refused, as in `3:10 (pm)`, `03:10,UTC`, `03:10 +08`, `03:10 UTC - 5`, `03:10:00,250Z`, `11:30 at night` or `03:10 Europe/Paris`. An event in quotes may begin with anything.
- No punctuation or symbol hides a `pm`, a 12 o'clock `am` or a zone's abbreviation at an event's start, so `3:10 pm/fed her`, `3:10 · pm · fed her` and `3:10 pm EST/EDT fed her` are refused. `3:10 pm... fed her` is read as 3:10 pm.
- A time with no am, pm, leading zero, seconds or `T` is refused, even with an offset, if one of its event's first three runs of letters is "pm", "afternoon" or "evening" and the hour is 1 to 11; "night", "tonight" or "midnight" and it's 6 to 12; or "morning" and it's 12. Capitals make no difference, and words in quotes are let off. An accent that's typed separately doesn't end a run.
- Any of Unicode's quotation marks will do for quotes. They have to open before the event's first word, and be closed. Words after the last one aren't in quotes.
- Straight after a time, `am`, `pm`, `UTC` and an offset are taken as part of it. But a word that could be a count or an initial (`03:10 +1000 steps`, `03:10 Z woke`) is refused if the log's zone has another offset.
- A bare `-HH:MM` after a time with no seconds and no `T` may be the end of a shift, as in `22:00 -06:00` or `10:00 pm -06:00`. It's refused if the log has a zone there with another offset at that moment. `UTC-06:00`, `-0600`, `+08:00` and `22:00:00-06:00` are offsets.
- An offset that isn't from -12:00 to +14:00, in half hours west of UTC or quarters east of it, is refused unless it's the zone's own.
- A time that came twice is told apart by the zone's own offsets. If one of them has seconds, as in New York in 1883, the message gives both times in UTC instead.
- `--out` replaces only an empty file or one that begins with `<svg`, as a poster does. Any other file might be a log, so it's refused.
- A turn's words are set in capitals, except for a word with a micro sign, since `µg` would read as `MG`.
- The top three turns are set in ornate type. An event or a star's name is set in a plain bold face if it has a character that the type lacks, two accents on the same side of a letter or an accent on no letter, or is over 160 characters long.
- An event or a star's name whose first letter is right-to-left reads from right to left, on every line that it takes. The poster's own English keeps its order, even after an unclosed mark of direction, and stands to the right of such a tiny act.
- The same log always makes the same poster. The machine's own time zone is never used.
- The star's name is set in capitals as an event is, and any run of spaces or line breaks in it is one space.
- The run counts every billed event, and gives the earliest and the latest of their dates.
- For the run, `--from` and `--to`, an event's day is the date that's written on its line. So `2026-11-02 24:00` counts as 2 November, though its turn shows 12:00 am on the 3rd.
- A character is one of Unicode's code points, in the limits of 60 for a name, 160 for ornate type and 200 for an event. So a joined emoji, or an accent that's typed separately, counts as more than one.
- On paper, only background lies within 6 mm of an edge, nothing is stretched, and the picture is at least three fifths of the sheet's width. The turns, their order, their words and the lit seats are those of the poster without `--paper`.
- With events of a few words, one sheet holds the sample fortnight on A4, 30 turns on A3 and 220 on A1, even with a star's name.
- Sheet 1 always has the title, the headliner, the picture, the tiny act and the foot, all for the whole bill, and then the grandest turns that fit. Its count of more performances includes encores.
- Later sheets have the border, the title, any star's name and "Sheet 2 of 3", but no picture. None is empty, and no turn is split between two.
- An event of up to 200 characters always fits. A longer one that can't is refused whichever sheet was asked for, even one past the end.
- When a sheet has no room for a larger picture, up to eight turns after the headliner stand beside it, in pairs that are read left, right and then down.
- Later sheets use sheet 1's sizes of type, so the last may be mostly blank.
- Below the picture and on later sheets, an event of over 200 characters has a row to itself. If the headliner and the tiny act can't both fit on sheet 1, the longer is the one that's refused.
