# Reviews

## 8 January 2027, at f5d8e3e
I found two small bugs, both in which names count as the same. I found no wrong figure, lost data, early total or panic.

### Bugs
1. **A crew member can take a colleague's name by adding a blank character.**
   - Input: ann has reported Alarm and Doors, and cy has reported Drive. Under Your account, cy changes their name to `ann` followed by U+2800, the Braille blank. Then olga signs the drill off.
   - Right answer: "Someone else already has that name." NOTES.md says that nobody can take another account's name, and that names are the same if they differ only in spacing or invisible characters. A name with an added zero-width space is refused.
   - What it did: it accepted the name. In Chromium, the signed-off timeline reads "ann" at Drive, with only a wider gap after it, and can never be changed. The list that officers pick a crew from has two anns, with no addresses to tell them apart. The server also accepts a colleague's name followed by the control character U+0001.
2. **Turkish names that differ only in capitals count as different.**
   - Input: add the step `Kapıyı aç` for the position `Kurtarıcı`, and then `KAPIYI AÇ` for `KURTARICI`. Or, while there's an `Ali Yılmaz`, change your name to `Ali YILMAZ`.
   - Right answer: the second step and the new name are refused, since by NOTES.md capitals don't make a name different.
   - What it did: it accepted both. The plan has the step twice, and starting a drill asks for a person for each spelling of the position.

### For the owner to decide
This machine has no spreadsheet, so in the first two I saw only the file, and not how it opens.
- **Should a formula get an apostrophe if something invisible comes before it?** `=1+1` gets none after a space, a no-break space, a zero-width space, U+FEFF or U+0000. A crew member can put such a name in the inspector's file by renaming themselves. It would run in any spreadsheet that drops that character first, so try it in the inspector's.
- **Are these names close enough to "as they were typed"?** `#N/A`, `5 a.m.`, `2027-01-04T10:00:00` and `１２` get no apostrophe, though a spreadsheet may convert them. `Doors,-east` becomes `Doors,'-east`, as NOTES.md says, but the ticket only allows an apostrophe before a name.
- **Should the file show corrections and handovers?** Olga took bo's step and reported it, and ann then corrected her own 99 s to 9 s. The file has just olga and 9, as the ticket asks, so the inspector sees a drill that met its 95 s target, with no sign of either change.
- **Should the file tell namesakes apart?** Two accounts that were both invited as ann are both just `ann` in it.
- **Should a drill keep the name of someone whose invitation is withdrawn?** Dee was invited and given a step, which olga handed to ann. Once the invitation was withdrawn, the unsigned drill gave the step's first person as "Someone who left". NOTES.md doesn't mention this.
- **Should Trends open on a plan that has a finished drill?** While a new plan's first drill is waiting, it opens on that plan and says "No finished drills yet", though another plan has some.
- **Should the start screen's day follow the clock?** Left open overnight, it started a drill for the day before. The day is on the form, and can be changed until sign-off.

### What I tried
- On the built server, 560 random drills of 40 plans, with ties, times of 0, corrections, discards, sign-offs, plans edited between drills, and four kills and restarts. A separate model agreed with every row of every file, each refusal of a circle, the log's order, and the trends' drills and hold-ups.
- 150 races between a correction, a sign-off and a discard. Calls from a visitor, crew, a demoted officer and a disabled account, and an officer inviting an invited admin again.
- About 50 awkward names in the file. None added a row or a column.
- In Chromium, 101 drills of 60 steps. Each screen that I opened took under a second, and the download had all 6,061 rows. A plan called `Runway 09/27` downloaded too.
- In scenes, two tabs with one stopwatch, odd ways to type a time, double presses, lost replies, going offline, forms that someone else's change had overtaken, bad addresses, the log's search, and a phone's width.
- In a scratch copy, I had the file give minutes for seconds, number every drill 1, give only the year, and call a waiting drill signed off. src/drill_file.stet still proved, and its tests failed. README.md now says that those are only tested.
