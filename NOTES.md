# Notes

## Open questions
None.

## Rules that always hold
1. I can only report the steps that are assigned to me, and nobody else can report or change them.
2. A drill keeps the steps, the order, the target, the standards and the deadlines that it began with. Changing a plan never changes how an earlier drill is judged.
3. A step starts when its last prerequisite ends, or at the alarm if it has none.
4. No step waits for itself, directly or through other steps.
5. No total, timeline or trend comes from a drill while any of its steps is unreported. Nor is any step judged against its standard or its deadline, even one whose steps are all in.
6. Until then, nobody else sees the time that I reported, not even an officer.
7. The total is the length of the longest chain of dependent steps, and that chain is highlighted.
8. A step that has been reported stays with the person who reported it.
9. A drill is only signed off once every step is reported, and after that nothing changes whom it names, its day or its times. README.md gives the limit for drills from earlier releases.
10. Only an officer can change a plan, start, hand over, discard or sign off a drill, or change its day.
11. A plan never gives a step's id or a drill's number out twice, even after a removal or a discard.
12. A step never leaves the person whom its drill began with, without the drill showing it.
13. A discarded drill always leaves its line in the log while its plan exists, and that line never gives away a time or a total.
14. A drill that lost seconds always has a step with a cost, and no step costs more than it was over, or than the drill lost.
15. No drill of a plan is missing from its file, or is in it twice.
16. No name can add a row or a column to that file, or run as a formula, whatever invisible characters it has.
17. Report never throws away a time that I'm still taking.
18. No invisible character lets a new name pass for someone else's.
19. A figure is drawn the right way round, whatever anyone or anything is called. So are the words and the other names beside a name.

| Who | Sees | Does |
|-|-|-|
| A visitor | The sign-in form | Nothing. People join by invitation |
| Crew | Plans, who has reported, their own times, finished drills and trends | Report and correct their own steps |
| A training officer | The same, and everyone's email address | The same, and all of rule 10. Download a plan's drills. Invite and disable crew |
| An admin | The same | The same, and give out roles |

## Other rules
- A server is for one station. Everyone who has been invited sees every plan and every finished drill.
- A time is a whole number of seconds, from 0 to 3,600. A plan has up to 60 steps.
- Whoever reported a time can correct it until sign-off. If the crew had already seen the timeline, it shows what the time was. The trends use the corrected time with no mark.
- Each step belongs to a position, such as Driver. Starting a drill puts one person in each position, and one person may fill several. Whoever had a position's first step in the plan's latest drill is suggested, even if it was handed over to them.
- A drill can be entered days after it was held, but not for a day before 1 January 2000, or one that hasn't begun anywhere on Earth.
- Until sign-off, an officer can change a drill's day, within those limits. It keeps its number, crew and times, and the home screen, the log and the trends follow the new day.
- A sign-off is refused if its screen showed another day, or a time that has since been corrected.
- Of two drills of a plan that were held on one day, the one with the higher number is the later, whichever was finished first. Drills of different plans go by which was started later in the app.
- An officer can hand an unreported step to anyone, including themselves. While it isn't with its first person, everyone sees that person and the officer who last moved it, as in "Handed over from cy by olga". Handing a step to whoever already has it doesn't move it.
- A drill shows today's names until it's signed off, and then everyone's as they stood at sign-off, the officer's included. Its title always follows its plan's name.
- Nobody can change their name to one that another account has, even an invited or a disabled one. Keeping or respelling their own is accepted. An invitation may reuse a name, since namesakes exist.
- A new name for a person, an invitation, a plan, a step or a position is refused if nothing in it can be seen, or if it has an invisible character that sets the direction of text, such as U+200E or U+202E. Other invisible characters are allowed, since Persian needs them.
- A name that's already saved can be kept or changed, even if it would now be refused or is now the same as another. A new step can have any position that its plan already has.
- Control characters and blanks such as U+2800 count as invisible. They may or may not look like a space, so a name that has one is the same as any name with its letters, wherever the spaces fall. By rule 18, a change to or from such a name isn't a respelling, so `ann` followed by U+2800 can't become `ann` while that's taken.
- If an invisible character may reorder a name's letters, as U+202E does or a blank among right-to-left letters, it's the same as any name with those letters in any order.
- Names are the same if they differ only in capitals, spacing or invisible characters. Two steps of a plan can't have the same name, and nor can two plans. A position keeps the spelling that the plan's other steps have for it. An officer who is choosing between people with the same name is shown their email addresses.
- When a step is removed from a plan, those that waited for it wait for its prerequisites instead.
- Discarding a drill deletes its times. Its line stays in its day's place in the log, with its plan, number and day, who discarded it (by their name then), on what day, and whether every step had been reported. The line opens no screen, and doesn't count on the home screen, in the trends or in the suggested crew.
- A plan can only be deleted while it has no drills, apart from discarded ones, whose lines go with it.
- If chains tie for longest, every step on any of them is highlighted, and counts as having held everyone up.
- A step's slack is how much longer it could have taken, by itself, without changing the total. A step with no slack held everyone up, even if it took no time.
- A step may have a standard, which is how long it should take, from 1 to 3,600 whole seconds. It may have a deadline, which is how long after the alarm it should have ended, from 1 to 7,200. Neither affects a total, a chain, slack or the target's verdict.
- If every step has a standard, a plan's screen gives the total at those times, and warns of the target and each deadline that would be missed, and by how much. A warning stops nothing. Otherwise it says how many steps lack a standard. A plan with no steps says neither.
- A step is over by however much it exceeded its standard, and one with no standard is never over. The total at standard is the total had each step that was over taken its standard, and the others what they really took. The drill lost the difference.
- A step's cost is the seconds lost less its slack, but no more than it was over, and no less than 0. So costs may add up to more than was lost.
- A drill that has any standard lists the steps that were over by highest cost, then furthest over, then the timeline's order.
- A drill shows each deadline, in the timeline's order, with when its step ended and by how much it was met or missed. A missed one names every step on any longest chain that ends with its step, even one that took no time.
- The timeline marks each deadline, and the part of a bar that's over. Its axis stretches to a deadline of up to twice the total, and one beyond the axis is an arrow at the end of its row.
- The log and the latest results say how many deadlines a drill missed, if any, even when it met its target.
- Trends cover the last 10, 30 or 100 finished drills of one plan, by the day that they were held, whether or not they are signed off. Each is judged against the target, the standards and the deadlines that it began with.
- The trends' chart of totals has a dashed line at each drill's target, if that's no more than twice the longest total shown. A higher one has none, and the words under the chart say that a target is too high to be drawn.
- A total that equals the target meets it, and so does a step that ends exactly on its deadline.
- What to train comes first in the trends, if any of their drills had a standard. It lists each step that was over, with how often, out of the drills that gave it a standard, and the sum of its costs. The highest sum leads, then the most times over, then the order of the table of steps.
- The trends show how often each step met its deadline, out of the drills that gave it one.
- Trends list the steps by how many drills each held up, and not by what share of its drills.
- Trends follow a step through a renaming, and count it only in the drills that had it. Its average slack is over the drills in which it had some. Averages are rounded to the nearest second.
- Download drills, on a plan's screen, saves all of that plan's drills as one CSV file, such as "Crash drills.csv". It's refused if the plan is gone.
- The file's columns are Plan, Drill, Held on, Status, Step, Person, Took, Start, End, Slack, Standard, Cost, Deadline, Total and Target. It has a row for each step of each drill, from the drill that was held first, and in the timeline's order. Figures are whole seconds, and a cell with nothing to give is empty, as Cost is for a step with no standard.
- In the file, each drill has the names, standards, deadlines and target that its own screen has. A discarded drill has one row, with just the first four cells filled in.
- A drill that's waiting for reports is in the file too, with its steps in the order that it began with. By rules 5 and 6, its Took, Start, End, Slack, Cost and Total are empty, even for the officer's own steps.
- A name is in the file as it was typed, but with an apostrophe before it if a spreadsheet would run it or change it, as it would =1+1, 007 or May 5. For rule 16, an apostrophe also goes before a formula that directly follows a comma, a semicolon, a tab, a line break or an opening quote inside a name, since some spreadsheets would start a cell there. At any of those places, it also goes before spacing, control or invisible characters that are followed by a formula, or by quotes and a formula, since a spreadsheet may drop them. A plain number such as -5 isn't a formula. A name such as '007, which looks as if it had been given one, gets a second.
- A stopwatch only fills in the field, to the nearest second. Nothing is reported until the person presses Report.
- While a step's stopwatch is running on that device, its report is refused, with a message to stop the stopwatch first. The stopwatch goes on, and the field keeps what it had. Another step's stopwatch stops nothing.
- A running stopwatch, and a time that has been entered but not reported, stay on that device for that account, through a reload, another screen or a sign-out.
