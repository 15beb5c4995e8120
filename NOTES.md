# Notes

## Open questions
None.

## Rules that always hold
1. I can only report the steps that are assigned to me, and nobody else can report or change them.
2. A drill keeps the steps, the order and the target that it began with, whatever happens to its plan.
3. A step starts when its last prerequisite ends, or at the alarm if it has none.
4. No step waits for itself, directly or through other steps.
5. No total, timeline or trend comes from a drill while any of its steps is unreported.
6. Until then, nobody else sees the time that I reported, not even an officer.
7. The total is the length of the longest chain of dependent steps, and that chain is highlighted.
8. A step that has been reported stays with the person who reported it.
9. A drill is only signed off once every step is reported, and after that nothing changes whom it names, its day or its times. README.md gives the limit for drills from earlier releases.
10. Only an officer can change a plan, start, hand over, discard or sign off a drill, or change its day.
11. A plan never gives a step's id or a drill's number out twice, even after a removal or a discard.
12. A step never leaves the person whom its drill began with, without the drill showing it.
13. A discarded drill always leaves its line in the log while its plan exists, and that line never gives away a time or a total.

| Who | Sees | Does |
|-|-|-|
| A visitor | The sign-in form | Nothing. People join by invitation |
| Crew | Plans, who has reported, their own times, finished drills and trends | Report and correct their own steps |
| A training officer | The same, and everyone's email address | The same, and all of rule 10. Invite and disable crew |
| An admin | The same | The same, and give out roles |

## Other rules
- A server is for one station. Everyone who has been invited sees every plan and every finished drill.
- A time is a whole number of seconds, from 0 to 3,600. A plan has up to 60 steps.
- Whoever reported a time can correct it until sign-off. If the crew had already seen the timeline, it shows what the time was. The trends use the corrected time with no mark.
- Each step belongs to a position, such as Driver. Starting a drill puts one person in each position, and one person may fill several. Whoever had a position's first step in the plan's latest drill is suggested, even if it was handed over to them.
- A drill can be entered days after it was held, but not for a day before 1 January 2000, or one that hasn't begun anywhere on Earth.
- Until sign-off, an officer can change a drill's day, within those limits. It keeps its number, crew and times, and the home screen, the log and the trends follow the new day.
- A sign-off is refused if its screen showed another day, or a time that has since been corrected.
- Of two drills of a plan that were held on one day, the one with the higher number is the later, whichever was finished first. Drills of different plans go by which was started later in the app.
- An officer can hand an unreported step to anyone, including themselves. While it isn't with its first person, everyone sees that person and the officer who last moved it, as in "Handed over from cy by olga". Handing a step to whoever already has it doesn't move it.
- A drill shows today's names until it's signed off, and then everyone's as they stood at sign-off, the officer's included. Its title always follows its plan's name.
- Nobody can change their name to one that another account has, even an invited or a disabled one. Keeping or respelling their own is accepted. An invitation may reuse a name, since namesakes exist.
- Names are the same if they differ only in capitals, spacing or invisible characters. Two steps of a plan can't have the same name, and nor can two plans. A position keeps the spelling that the plan's other steps have for it. An officer who is choosing between people with the same name is shown their email addresses.
- When a step is removed from a plan, those that waited for it wait for its prerequisites instead.
- Discarding a drill deletes its times. Its line stays in its day's place in the log, with its plan, number and day, who discarded it (by their name then), on what day, and whether every step had been reported. The line opens no screen, and doesn't count on the home screen, in the trends or in the suggested crew.
- A plan can only be deleted while it has no drills, apart from discarded ones, whose lines go with it.
- If chains tie for longest, every step on any of them is highlighted, and counts as having held everyone up.
- A step's slack is how much longer it could have taken, by itself, without changing the total. A step with no slack held everyone up, even if it took no time.
- Trends cover the last 10, 30 or 100 finished drills of one plan, by the day that they were held, whether or not they are signed off. Each is judged against the target that it began with.
- A total that equals the target meets it.
- Trends list the steps by how many drills each held up, and not by what share of its drills.
- Trends follow a step through a renaming, and count it only in the drills that had it. Its average slack is over the drills in which it had some. Averages are rounded to the nearest second.
- A stopwatch only fills in the field, to the nearest second. Nothing is reported until the person presses Report.
- A running stopwatch, and a time that has been entered but not reported, stay on that device for that account, through a reload, another screen or a sign-out.
