# Reviews

## 6 January 2027, at 12af9c5

### Bugs, worst first
1. **"Last night" after a time leaves the event twelve hours out, with no warning.**

       echo '2026-11-02 11:30 last night fed her' | tmp/main --zone Europe/London

   It should be refused, as `11:30 at night`, `9:30 tonight` and `9:30 in the evening` are. NOTES.md says that "an event that begins with what may be more of its time is refused", and rule 2 that a time is never guessed at. Written as `11:30 pm`, it's before Chengdu.

   The program exits with 0, and bills "Last Night Fed Her" at 11:30 am before New York, which was twelve hours from sunrise at 11:30 pm. These go the same way:

   | After `2026-11-02` | Billed at | Meant |
   |-|-|-|
   | `9:30 this evening fed her` | 9:30 am, Santiago | 9:30 pm, Osaka |
   | `3:10 this afternoon fed her` | 3:10 am, Addis Ababa | 3:10 pm, Seattle |
   | `12:30 this morning fed her` | 12:30 pm, Mexico City | 12:30 am, Patna |
   | `11:30 in the night fed her` | 11:30 am, New York | 11:30 pm, Chengdu |
   | `9:00 o'clock pm fed her` | 9:00 am, Buenos Aires | 9:00 pm, Tokyo |

2. **A right-to-left event with a Latin word in it is shown with its words out of order.**

       echo '2026-11-02 00:30Z נתתי Calpol לתינוקת!' | tmp/main --paper A4

   That's Hebrew for "I gave Calpol to the baby!". Its first word should be at the right and the `!` at the left, as it was written, since rule 6 says that the poster shows whatever I write.

   In Chromium the first word is at the left and the `!` at the right, so the headline reads "! To the baby CALPOL I gave". With no Latin word, the order is right but a closing `!` is still at the wrong end.

3. **A capital letter splits one turn into two that look the same.** This is a small one.

       zone Europe/London
       2026-11-01 16:30 Fed her
       2026-11-02 16:30 fed her
       2026-11-15 16:00 sat down

   There should be one turn with 1 encore, as there is if both say `fed her`. README.md says that "the same words before the same city are billed once, with encores".

   The poster bills FED HER before HONOLULU twice, as the headliner and as the next turn.

### For the owner to decide
These are named gaps or look deliberate, but could hurt a user. None gives a warning.
- **`--out` destroys an SVG that isn't a poster.** After `echo '<svg>my own art</svg>' > art.svg`, `--out art.svg` replaces it. NOTES.md allows that, but the refusal's words, "a file that isn't a poster", suggest that it's safe.
- **The misreadings that README.md lists do name the wrong cities.** `2026-07-03 22:00:00-06:00 night shift` is before Kampala, seven hours out for a Londoner, and so is `22:00 -06:00` in a log with no zone. `2026-11-02 03:10 Tokyo time fed her` in London is before Addis Ababa, nine hours out. `2026-07-03 03:10` is before Addis Ababa under `GMT`, and Ankara under `Europe/London`.
- **The tiny act needn't be tiny.** With two events at `00:30Z` on 2 and 3 November 2026, one plays to the Indian Ocean, with "far off ashore, an estimated 910 million".
- **A week's regret depends on other weeks**, which is the open question in NOTES.md. The sample log with `--from 2026-11-13` regrets Shanghai, and the same days cut out by hand regret Dhaka.
- **An event can lose a first word "Am".** `12:10 Am I awake` is billed as "I Awake", at 12:10 am.

Two refusals are safe but don't say what's wrong. `03:10 UTC+8` (or `GMT+1`, or `UTC+5:30`), and the byte order mark where two logs were joined, get only "expected a date, a time and an event".

### What else was tried, with no bug found
- 600 random logs with changing zones, chosen days and all eight papers, against Python's zones and a separate sunrise calculation. All 19,500 cities that turns were billed before were within 20.5 minutes of sunrise. The events, the number of lit seats, the run's count and first day, the order across sheets and sheet 1's count agreed. No regretted city had been reached, and days that cover the log gave the same bytes.
- About 90 ways to write a time and begin an event, 27 dates in both a log and `--from`, and 20 names of zones.
- 14 events of 200 characters with a name of 60, in wide letters, emoji and letters that grow in capitals, fit on every paper. 100 bills of 30 turns each fit one A3, and 100 of 220 one A1.
- Chromium's own measurements of the level, plain lettering on 160 random sheets showed none overlapping or beyond the side or bottom borders. Five accents on one letter of a headline stayed clear too.
- A log cut short, doubled, in UTF-16, and the program piped into itself. `--out` to a dangling link, a folder, a missing folder and the log by other names, and a full disk on standard output.
- An event of 1 MB, chains of 100,000 emoji or accents, and 200,000 different events with a `zone` line each. None took over 5 seconds.

Hindi, Thai and Tamil couldn't be judged by eye, for want of fonts.

## 7 January 2027, at 9b579d0
A second look at the same code. The bugs above are still open, and aren't repeated here.

### Bugs, worst first
1. **A `pm` that's joined to the event by a dot or a slash is ignored, and the event is twelve hours out with no warning.**

       echo '2026-11-02 3:10 pm...fed her' | tmp/main --zone Europe/London

   It should be at 3:10 pm before Seattle, as `3:10 pm... fed her` is, or else refused, as `3:10 pm…fed her` and `3:10 pm-fed her` are. NOTES.md says that a `pm` straight after a time is part of it, and that an event which begins with what may be more of its time is refused.

   The program exits with 0, and bills "Pm...fed Her" at 3:10 am before Addis Ababa. So it does for `3:10 pm.Fed her`, `3:10 pm/fed her`, `3:10 PM/EST fed her` and `3:10 · pm · fed her`. `12:10 am...fed her` is billed at 12:10 pm before Atlanta, and not Dhaka. In the same way `3:10 pm EST/EDT fed her` is read as London's time, though `EST` alone is refused.

2. **Some spans of time are accepted, and can be twelve hours out.**

       echo '2026-11-02 9:30 till midnight rocked her' | tmp/main --zone Europe/London

   It should be refused, as `9:30 to 10 pm rocked her` is. NOTES.md says that a span of time is refused, since it could be misread. At 9:30 pm it's before Osaka.

   The program exits with 0, and bills "Till Midnight Rocked Her" at 9:30 am before Santiago. `9:30 - midnight` and `9:30 to 10 at night` go the same way. A shift with both its dates, `2026-11-02 22:00 - 2026-11-03 06:00 night shift`, is accepted too. Its time is right, but the headline is "2026-11-03 06:00 NIGHT SHIFT".

3. **In ornate type, two accents on one letter are printed on top of each other.**

       echo '2026-11-02 00:30Z nấu cháo' | tmp/main --paper A4 --starring 'Nguyễn Tiến'

   Ễ, Ế and Ấ should each show a circumflex and a separate tone mark, as they do in the plain face lower on the bill. Rule 6 says that the poster shows whatever I write, and NOTES.md that an event with a character that the ornate type lacks is set in the plain face.

   Both marks are drawn in the same place, and make one blot, in the star's name and in the headline. Ẫ looks like an Ã with a thick tilde, which is another letter.

4. **A joined emoji stretches its whole line.** This is a small one.

       echo '2026-11-02 00:30Z home 👨‍👩‍👧‍👦' | tmp/main --paper A4

   The letters and the emoji should keep their shapes. NOTES.md says that on paper nothing is stretched.

   In Chromium, HOME and the emoji are about 1.6 times too wide. As an event by itself, the emoji is over three times too wide.

### For the owner to decide
These are named gaps or could be deliberate. None gives a warning.
- **`03:10 +1000 steps` isn't always refused**, though README.md says that it is. In a log with no zone, it's taken as UTC+10 and billed as "Steps" before Auckland. In Brisbane the time is right, but the "+1000" is lost. NOTES.md allows both.
- **A long poster opens too small to read.** Without `--paper`, Chromium shrinks it to the window's height. In a window 900 pixels high, three months of six events a night are a strip 170 pixels wide. A year of feeds with their amounts works out at 33 pixels, or 170 at the greatest zoom.
- **Without `--paper`, a flag can hide a sign.** For `2026-11-02 16:30Z fed her`, Honolulu's flag covers the P of THE PACIFIC. Apia's and Anchorage's flags cross that sign too, and Manila's and Makassar's cross ASIA. That happened on 27 of 313 random posters. The accent of BOGOTÁ also meets the line above it. Rule 9 is only about sheets, and they were clear.
- **A week's key and its foot can disagree.** Log an event every 20 minutes through 2 November and one at `00:10Z` on the 20th, and choose `--from 2026-11-20`. Nearly every seat is dark, which the key explains as "Never woke for one of your acts", while the foot says that there are no regrets. This belongs with the open question in NOTES.md.
- **The quotes that the messages advise are printed**, and cost a headliner its ornate type, as with `03:10Z "am so tired"`.
- **An event can lose its opening marks.** `03:10 :) she smiled` is billed as ") She Smiled".

### What else was tried, with no bug found
- Chromium's measurements of what the first review left out: ornate letters, turned signs, the rosette, flags and pointing hands. On 487 random sheets, with and without a star and including second sheets, no lettering met a flag, a hand or other lettering.
- README.md's command for a PDF, on all eight papers. Each gave one page of the right size.
- Lord Howe's half-hour changes, the day that Samoa skipped, `24:00` on Santiago's nights of change, a change in 2090, a leap second, and the first and last days that a log can have.
- About 100 more ways to end a time and begin an event, including a phone's narrow space before `PM`, tabs, invisible marks and control characters.
- Arabic, Russian, Greek and Turkish events, by eye. Georgian capitals had no font here.
- `--out` to a named pipe, through a link, over a private poster (which stayed private), to the log as standard input or output, and from eight runs at once. Options that were empty, repeated or misspelt.
