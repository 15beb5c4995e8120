# Notes

## Open questions
None.

## Rules that always hold
1. I can only report the steps that are assigned to me, and nobody else can report or change them. A step that I've reported stays with me.
2. A drill keeps the steps, the order, the target, the standards and the deadlines that it began with. Changing a plan never changes how an earlier drill is judged, on its screen, in the trends or in the file.
3. No step waits for itself, directly or through other steps.
4. A step starts when its last prerequisite ends, or at the alarm if it has none. The total is the length of the longest chain of dependent steps, and that chain is highlighted.
5. While any step of a drill is unreported, nobody else sees the time that I reported, not even an officer. No total, timeline or trend comes from that drill, and no step is judged against its standard or its deadline, even one whose steps are all in.
6. A drill is only signed off once every step is reported, and after that nothing changes whom it names, its day or its times. README.md gives the limit for drills from earlier releases.
7. Only an officer or an admin can change a plan, start, hand over, discard or sign off a drill, or change its day.
8. A plan never gives a step's id or a drill's number out twice, even after a removal or a discard.
9. A step never leaves the person whom its drill began with, without the drill showing it.
10. A discarded drill always leaves its line in the log while its plan exists, and that line never gives away a time or a total.
11. A drill that lost seconds always has a step with a cost, and no step costs more than it was over, or than the drill lost.
12. A plan's file has each of its drills exactly once. No name can add a row or a column to it, or run as a formula, whatever invisible characters it has.
13. No invisible character lets a new name pass for someone else's, and no name changes the order in which the figures, words and names beside it are drawn.
14. Report never throws away a time that I'm still taking. While a step's stopwatch is running on that device, just that step's report is refused, with a message to stop it first. The stopwatch goes on, and the field keeps what it had.

## Other rules

### People
A server is for one station, and people only join it by invitation.

| Who | Sees | Does |
|-|-|-|
| A visitor | The sign-in form | Nothing |
| Crew | Every plan, who has reported, their own times, finished drills and trends | Report and correct their own steps |
| A training officer | The same, and everyone's email address | The same, and all of rule 7. Download a plan's drills. Invite and disable crew |
| An admin | The same | The same, and give out roles |

### Names
These cover the names of people, plans, steps and positions.
- A new name is refused if nothing in it can be seen, or if it has an invisible character that sets the direction of text, such as U+200E or U+202E. Other invisible characters are allowed, since Persian needs them. A name that's already saved can be kept or changed, even if it would now be refused or is now the same as another, and a step can have any position that its plan already has.
- Names are the same if they differ only in capitals, spacing or invisible characters. A *filler*, such as U+2800 or a control character, may or may not look like a space, so a name that has one is the same as any name with its letters, wherever the spaces fall. If an invisible character may reorder the letters, as U+202E does or a filler among right-to-left letters, their order makes no difference either.
- A plan can't take another plan's name, a step can't take that of another in its plan, and nobody can change theirs to another account's, even an invited or a disabled one's. Each may respell their own. A change to or from a name with a filler isn't a respelling, so `ann` followed by U+2800 can't become `ann` while that's taken.
- An invitation may reuse a name, since namesakes exist. An officer who is choosing between them is shown their email addresses.
- A position keeps the spelling that the plan's other steps have for it.
- A drill shows today's names until it's signed off, and then everyone's as they stood at sign-off, the officer's included. Someone whose invitation has been withdrawn is called "Someone who left". A drill's title always follows its plan's name.

### Plans
- A plan has up to 60 steps. Each belongs to a position, such as Driver, and may have a standard from 1 to 3,600 whole seconds, and a deadline from 1 to 7,200.
- When a step is removed, those that waited for it wait for its prerequisites instead.
- If every step has a standard, a plan's screen gives the total at those times, and warns of the target and each deadline that would be missed, and by how much. The plan can still be saved and run. Otherwise it says how many steps lack a standard. A plan with no steps says neither.
- A plan can only be deleted while it has no drills, apart from discarded ones, whose lines go with it.

### Running a drill
- Starting a drill puts one person in each position, and one person may fill several. Whoever had a position's first step in the plan's latest drill is suggested, even if it was handed over to them.
- A drill can be entered days after it was held, but not for a day before 1 January 2000, or one that hasn't begun anywhere on Earth. Until sign-off, an officer can change its day within those limits. It keeps its number, crew and times, and the home screen, the log and the trends follow the new day.
- Of two drills of a plan that were held on one day, the one with the higher number is the later, whichever was finished first. Drills of different plans go by which was started later in the app.
- A time is a whole number of seconds, from 0 to 3,600. Whoever reported it can correct it until sign-off. If the crew had already seen the timeline, that shows what the time was, though the trends don't.
- A stopwatch only fills in the field, to the nearest second, and nothing is reported until the person presses Report. A running stopwatch, and a time that has been entered but not reported, stay on that device for that account, through a reload, another screen or a sign-out.
- An officer can hand an unreported step to anyone, including themselves. While it isn't with its first person, everyone sees that person and the officer who last moved it, as in "Handed over from cy by olga". Handing a step to whoever already has it doesn't move it.
- A sign-off is refused if its screen showed another day, or a time that has since been corrected.
- Discarding a drill deletes its times. Its line stays in its day's place in the log, with its plan, number and day, who discarded it (by their name then), on what day, and whether every step had been reported. The line opens no screen, and doesn't count on the home screen, in the trends or in the suggested crew.

### Judging a drill
- A step's slack is how much longer it could have taken, by itself, without changing the total. A step with no slack is highlighted and held everyone up, even if it took no time. If chains tie for longest, that's every step on any of them.
- A total that equals the target meets it, and so does a step that ends exactly on its deadline.
- A step is over by however much it exceeded its standard, and one with no standard is never over. The total at standard is the total had each step that was over taken its standard, and the others what they really took. The drill lost the difference.
- A step's cost is the seconds lost less its slack, but no more than it was over, and no less than 0. So costs may add up to more than was lost. A drill that has any standard lists the steps that were over by highest cost, then furthest over, then the timeline's order.
- A drill shows each deadline, in the timeline's order, with when its step ended and by how much it was met or missed. A missed one names every step on any longest chain that ends with its step, even one that took no time. The log and the latest results say how many a drill missed, if any, even when it met its target.
- The timeline marks each deadline, and the part of a bar that's over. Its axis stretches to a deadline of up to twice the total, and one beyond the axis is an arrow at the end of its row.

### Trends
- Trends cover the last 10, 30 or 100 finished drills of one plan, by the day that they were held, whether or not they are signed off.
- They follow a step through a renaming, and count it only in the drills that had it. Steps are listed by how many drills each held up, and not by what share of its drills. A step's average slack is over the drills in which it had some, and averages are rounded to the nearest second.
- What to train comes first, if any of the drills had a standard. It lists each step that was over, with how often, out of the drills that gave it a standard, and the sum of its costs. The highest sum leads, then the most times over, then the order of the table of steps.
- They show how often each step met its deadline, out of the drills that gave it one.
- The chart of totals has a dashed line at each drill's target, if that's no more than twice the longest total shown. A higher one has none, and the words under the chart say that a target is too high to be drawn.

### A plan's file
- Download drills saves one CSV file, such as "Crash drills.csv", and is refused if the plan is gone. Its columns are Plan, Drill, Held on, Status, Step, Person, Took, Start, End, Slack, Standard, Cost, Deadline, Total and Target. Figures are whole seconds, and a cell with nothing to give is empty, as Cost is for a step with no standard.
- It begins with the drill that was held first. A drill has a row for each step, in the timeline's order, with the names and figures that its own screen has. One that's waiting has its steps in the order that it began with, and its Took, Start, End, Slack, Cost and Total are empty, even for the officer's own steps. A discarded drill has one row, with just the first four cells filled in.
- A name is as it was typed, but with an apostrophe before it if a spreadsheet would run it or change it, as it would =1+1, 007 or May 5. A name such as '007, which looks as if it had been given one, gets a second. Some spreadsheets also start a cell after a comma, a semicolon, a tab, a line break or an opening quote inside a name, and drop what can't be seen from the start of a cell. So wherever a cell may start, an apostrophe goes before a formula, or before invisible characters or spacing that lead to one, even through quotes. A plain number such as -5 isn't a formula.
