# Reviews

## 6 January 2027, at 12af9c5

### Bugs, worst first
1. **"Last night" after a time leaves the event twelve hours out, with no warning.**

       echo '2026-11-02 11:30 last night fed her' | tmp/main --zone Europe/London

   It should be refused, as `11:30 at night`, `9:30 tonight` and `9:30 in the evening` are. NOTES.md says that "an event that begins with what may be more of its time is refused", and rule 2 that a time is never guessed at. Written as `11:30 pm`, it's before Chengdu.

   The program exits with 0, and bills "Last Night Fed Her" at 11:30 am before New York, which was twelve hours from sunrise at 11:30 pm. These go the same way:

   | After `2026-11-02` | Billed at | Meant |
   |-|-|-|
   | `9:30 this evening fed her` | 9:30 am, Santiago | 9:30 pm, Osaka |
   | `3:10 this afternoon fed her` | 3:10 am, Addis Ababa | 3:10 pm, Seattle |
   | `12:30 this morning fed her` | 12:30 pm, Mexico City | 12:30 am, Patna |
   | `11:30 in the night fed her` | 11:30 am, New York | 11:30 pm, Chengdu |
   | `9:00 o'clock pm fed her` | 9:00 am, Buenos Aires | 9:00 pm, Tokyo |

2. **A right-to-left event with a Latin word in it is shown with its words out of order.**

       echo '2026-11-02 00:30Z נתתי Calpol לתינוקת!' | tmp/main --paper A4

   That's Hebrew for "I gave Calpol to the baby!". Its first word should be at the right and the `!` at the left, as it was written, since rule 6 says that the poster shows whatever I write.

   In Chromium the first word is at the left and the `!` at the right, so the headline reads "! To the baby CALPOL I gave". With no Latin word, the order is right but a closing `!` is still at the wrong end.

3. **A capital letter splits one turn into two that look the same.** This is a small one.

       zone Europe/London
       2026-11-01 16:30 Fed her
       2026-11-02 16:30 fed her
       2026-11-15 16:00 sat down

   There should be one turn with 1 encore, as there is if both say `fed her`. README.md says that "the same words before the same city are billed once, with encores".

   The poster bills FED HER before HONOLULU twice, as the headliner and as the next turn.

### For the owner to decide
These are named gaps or look deliberate, but could hurt a user. None gives a warning.
- **`--out` destroys an SVG that isn't a poster.** After `echo '<svg>my own art</svg>' > art.svg`, `--out art.svg` replaces it. NOTES.md allows that, but the refusal's words, "a file that isn't a poster", suggest that it's safe.
- **The misreadings that README.md lists do name the wrong cities.** `2026-07-03 22:00:00-06:00 night shift` is before Kampala, seven hours out for a Londoner, and so is `22:00 -06:00` in a log with no zone. `2026-11-02 03:10 Tokyo time fed her` in London is before Addis Ababa, nine hours out. `2026-07-03 03:10` is before Addis Ababa under `GMT`, and Ankara under `Europe/London`.
- **The tiny act needn't be tiny.** With two events at `00:30Z` on 2 and 3 November 2026, one plays to the Indian Ocean, with "far off ashore, an estimated 910 million".
- **A week's regret depends on other weeks**, which is the open question in NOTES.md. The sample log with `--from 2026-11-13` regrets Shanghai, and the same days cut out by hand regret Dhaka.
- **An event can lose a first word "Am".** `12:10 Am I awake` is billed as "I Awake", at 12:10 am.

Two refusals are safe but don't say what's wrong. `03:10 UTC+8` (or `GMT+1`, or `UTC+5:30`), and the byte order mark where two logs were joined, get only "expected a date, a time and an event".

### What else was tried, with no bug found
- 600 random logs with changing zones, chosen days and all eight papers, against Python's zones and a separate sunrise calculation. All 19,500 cities that turns were billed before were within 20.5 minutes of sunrise. The events, the number of lit seats, the run's count and first day, the order across sheets and sheet 1's count agreed. No regretted city had been reached, and days that cover the log gave the same bytes.
- About 90 ways to write a time and begin an event, 27 dates in both a log and `--from`, and 20 names of zones.
- 14 events of 200 characters with a name of 60, in wide letters, emoji and letters that grow in capitals, fit on every paper. 100 bills of 30 turns each fit one A3, and 100 of 220 one A1.
- Chromium's own measurements of the level, plain lettering on 160 random sheets showed none overlapping or beyond the side or bottom borders. Five accents on one letter of a headline stayed clear too.
- A log cut short, doubled, in UTF-16, and the program piped into itself. `--out` to a dangling link, a folder, a missing folder and the log by other names, and a full disk on standard output.
- An event of 1 MB, chains of 100,000 emoji or accents, and 200,000 different events with a `zone` line each. None took over 5 seconds.

Hindi, Thai and Tamil couldn't be judged by eye, for want of fonts.
