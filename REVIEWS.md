# Reviews

## 8 January 2027, at f5d8e3e
I found two small bugs, both in which names count as the same. I found no wrong figure, lost data, early total or panic.

### Bugs
1. **A crew member can take a colleague's name by adding a blank character.**
   - Input: ann has reported Alarm and Doors, and cy has reported Drive. Under Your account, cy changes their name to `ann` followed by U+2800, the Braille blank. Then olga signs the drill off.
   - Right answer: "Someone else already has that name." NOTES.md says that nobody can take another account's name, and that names are the same if they differ only in spacing or invisible characters. A name with an added zero-width space is refused.
   - What it did: it accepted the name. In Chromium, the signed-off timeline reads "ann" at Drive, with only a wider gap after it, and can never be changed. The list that officers pick a crew from has two anns, with no addresses to tell them apart. The server also accepts a colleague's name followed by the control character U+0001.
2. **Turkish names that differ only in capitals count as different.**
   - Input: add the step `Kapıyı aç` for the position `Kurtarıcı`, and then `KAPIYI AÇ` for `KURTARICI`. Or, while there's an `Ali Yılmaz`, change your name to `Ali YILMAZ`.
   - Right answer: the second step and the new name are refused, since by NOTES.md capitals don't make a name different.
   - What it did: it accepted both. The plan has the step twice, and starting a drill asks for a person for each spelling of the position.

### For the owner to decide
This machine has no spreadsheet, so in the first two I saw only the file, and not how it opens.
- **Should a formula get an apostrophe if something invisible comes before it?** `=1+1` gets none after a space, a no-break space, a zero-width space, U+FEFF or U+0000. A crew member can put such a name in the inspector's file by renaming themselves. It would run in any spreadsheet that drops that character first, so try it in the inspector's.
- **Are these names close enough to "as they were typed"?** `#N/A`, `5 a.m.`, `2027-01-04T10:00:00` and `１２` get no apostrophe, though a spreadsheet may convert them. `Doors,-east` becomes `Doors,'-east`, as NOTES.md says, but the ticket only allows an apostrophe before a name.
- **Should the file show corrections and handovers?** Olga took bo's step and reported it, and ann then corrected her own 99 s to 9 s. The file has just olga and 9, as the ticket asks, so the inspector sees a drill that met its 95 s target, with no sign of either change.
- **Should the file tell namesakes apart?** Two accounts that were both invited as ann are both just `ann` in it.
- **Should a drill keep the name of someone whose invitation is withdrawn?** Dee was invited and given a step, which olga handed to ann. Once the invitation was withdrawn, the unsigned drill gave the step's first person as "Someone who left". NOTES.md doesn't mention this.
- **Should Trends open on a plan that has a finished drill?** While a new plan's first drill is waiting, it opens on that plan and says "No finished drills yet", though another plan has some.
- **Should the start screen's day follow the clock?** Left open overnight, it started a drill for the day before. The day is on the form, and can be changed until sign-off.

### What I tried
- On the built server, 560 random drills of 40 plans, with ties, times of 0, corrections, discards, sign-offs, plans edited between drills, and four kills and restarts. A separate model agreed with every row of every file, each refusal of a circle, the log's order, and the trends' drills and hold-ups.
- 150 races between a correction, a sign-off and a discard. Calls from a visitor, crew, a demoted officer and a disabled account, and an officer inviting an invited admin again.
- About 50 awkward names in the file. None added a row or a column.
- In Chromium, 101 drills of 60 steps. Each screen that I opened took under a second, and the download had all 6,061 rows. A plan called `Runway 09/27` downloaded too.
- In scenes, two tabs with one stopwatch, odd ways to type a time, double presses, lost replies, going offline, forms that someone else's change had overtaken, bad addresses, the log's search, and a phone's width.
- In a scratch copy, I had the file give minutes for seconds, number every drill 1, give only the year, and call a waiting drill signed off. src/drill_file.stet still proved, and its tests failed. README.md now says that those are only tested.

## 8 January 2027, second review, at c5cca63
I looked where the first review didn't: how Chromium draws the page, accounts, upgrades and damaged data. I found three small bugs, all seen in Chromium against the built server. I found no wrong saved figure, lost data, early total or panic. The code hasn't changed since the first review, so its two bugs stand.

The cases use the ticket's plan Crash, with the times 5, 37, 6, 22 and 48. ann has Alarm and Doors, bo has Dress and Board, and cy has Drive.

### Bugs
1. **The timeline shows a step's start and end backwards after a name in Arabic or Hebrew.**
   - Input: cy's name is `דוד כהן`, or bo's is `محمد علي`. Finish a drill, with Dress corrected to 27, and look at its timeline.
   - Right answer: "38–86 s" at Drive and "5–32 s" at Dress, since those are when they started and ended, and every other row reads that way.
   - What it did: Drive reads "86–38" and Dress "32–5", with the name between the figures and their "s". The bars and the Took column are right. The page's text is in the right order, so this only shows in a picture.
2. **With a direction mark, a crew member can leave their steps unnamed, or show a colleague's name and other figures.**
   - Input: after the last report, under Your account, bo changes their name to just U+200E, the left-to-right mark. cy changes theirs to U+202E, the right-to-left override, followed by `nna`. Then olga signs the drill off.
   - Right answer: bo's name is refused, as a name that's just a space is, since NOTES.md counts invisible characters for nothing. cy's is refused or isn't drawn as ann, since nobody can take another account's name. Drive reads "48–96 s", whatever anyone is called.
   - What it did: it accepted both. The signed-off timeline, which can never be changed, names nobody at Dress and Board, and reads "s 69–84 · ann" at Drive. In another drill, `bo` followed by U+202E turned the mark of a correction, "was 37 s", into "s 73 saw".
3. **One drill with a distant target takes the other drills' targets off the chart of totals.**
   - Input: a plan with a target of 90 s has drills of 80 s and 85 s, and Trends draws a dashed line over each. Change the target to 180 s, and finish a drill of 82 s.
   - Right answer: the first two keep their lines at 90 s. They keep the target that they began with, and the chart says "The dashed line is each drill's target".
   - What it did: it drew no line for any of the three, and still said that. "Met the target" was right.

### For the owner to decide
- **Should Report be refused while that step's stopwatch is running?** After a false start of 1 s, cy timed Drive again, and pressed Report 5 s later without stopping it. It reported the 1 s that was still in the field, and the stopwatch vanished with no warning. The time can be corrected, but the real reading is gone.
- **Should a discarded drill's line show that an officer took a step?** Olga took the last unreported step, reported 0 s, saw everyone's times and discarded the drill. README.md allows the first part. The log says only "Every step had been reported", so the handover leaves no trace.
- **Should disabling an admin end the invitations that they sent?** An admin invited a spare address as an admin, and was then disabled. The link still worked, and the spare account was an admin. It's listed under People, so check there when an admin leaves.
- **Should a name in look-alike letters count as taken?** `аnn`, with a Cyrillic а, is accepted beside `ann`. So is `Someone who left`, which is what the app calls a withdrawn invitee.
- **Should the timeline work in a high-contrast theme?** With forced colors, the bars, the slack and the deadlines' marks are invisible. Only the part that's over a standard is drawn, so Dress looks as if it ran from 30 to 42 s. The figures beside it are right.
- **Should an officer be able to change a position's capitals?** With two steps for `driver`, changing each to `Driver` closes the form as if it had worked, and changes nothing. NOTES.md has that rule, but the form doesn't say so.
- **Should Enter under Waits for pick an exact match?** With `Start truck 10` listed before `Start truck 1`, typing `Start truck 1` and Enter picked the first. The form does show which it picked.
- **Should an upgrade fix the names of drills that were already signed off?** As README.md warns, one from before names were kept follows a later renaming. So does its row in the inspector's file, where ann became zed.

### What I tried
- Upgrades from the builds at 3aa24f1 and 57e5b95, after a kill, with signed, waiting and handed-over drills and a day in the year 27. Every figure was kept. A stopwatch ran through each upgrade, and an old tab's edit of a step was refused, and didn't wipe its new standard.
- Each of the six data files cut in half, with a bit flipped, and missing. The server either refused to start or gave the same CSV file. A second server on the same folder waited.
- Sixty races between two admins demoting each other, a correction replayed by its owner and by others, reports sent from another site's page, a disabled invitee's link, sessions after a disabling or a new password, and restarts with other values of ADMIN_EMAIL.
- A stopwatch and an unreported time through a closed tab, a frozen tab, an ended session and another person's sign-in on that device. Timing, reporting and downloading over plain HTTP at a local network's name.
- Sign-off notes across two drills and a rival sign-off, a prerequisite removed during an edit, a plan reordered under the start screen, and positions with odd characters. Four locales, time zones from UTC−11 to UTC+14, the dark theme and the print styles.
- 5,000 drills of the example plan. The log, the home screen, the trends and the file each came from the server in under 0.2 s, and it restarted with them all after a kill.
- I didn't try out/backup, a real mail relay, or any browser but Chromium.
