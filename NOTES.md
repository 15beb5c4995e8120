# Notes

## Open questions
The brief is silent on these. Each line says what the app does today. The first three can be abused, so decide them before a release.

- **May an officer take over someone's steps?** Yes. They can hand an unreported step to anyone, including themselves, and the drill then shows only the new person. So an officer can take every step that's left, report 0 for each, and see everyone's times and a total. They can then correct theirs, which is marked, or discard the drill, which leaves only a gap in the numbers. The alternatives are to show each handover and discard, or to need a second officer, which a station with one couldn't do.
- **May a time be corrected?** Yes, by whoever reported it, until an officer signs the drill off. If the crew had already seen the timeline, it shows what the time was. So whoever reports last can send any time, look at the others', and then fit theirs to them. The trends use the corrected time with no mark. The alternative is for an officer to approve a correction to a finished drill.
- **May people choose their own names?** Yes, any name at any time, even a colleague's. Every drill shows today's names, even once it's signed off, and doesn't tell apart two people with one name. So an officer who takes over Cy's steps can appear as "Cy". The alternatives are for only officers to set names, or for a drill to keep those that it began with.
- **May a drill's day be corrected?** No, and any past day is accepted, even in the year 27. A drill with the wrong day is out of place in the trends, and can only be discarded with its times, before it's signed off. The alternative is to let an officer change the day until then.
- **What if two chains tie for longest?** Both decided the total, so every step on either is highlighted, and counts as having held everyone up.
- **Who sees the times while a drill is waiting?** Only whoever reported each one, and not even an officer, unless they finish the drill as above. Otherwise people could add up a total early, or fit their own time to the others'.
- **Which of two drills held on one day is the later?** The one that was started later in the app, which has the higher number, whichever was finished first. So the lower number is the first to drop out of the last 10.
- **Is a server for one station?** Yes. Everyone who has been invited sees every plan and every finished drill.

## Rules that always hold
1. I can only report the steps that are assigned to me, and nobody else can report or change them.
2. A drill keeps the steps, the order and the target that it began with, whatever happens to its plan.
3. A step starts when its last prerequisite ends, or at the alarm if it has none.
4. No step waits for itself, directly or through other steps.
5. No total, timeline or trend comes from a drill while any of its steps is unreported.
6. Until then, nobody else sees the time that I reported.
7. The total is the length of the longest chain of dependent steps, and that chain is highlighted.
8. A step that has been reported stays with the person who reported it.
9. A drill is only signed off once every step is reported, and after that it never changes.
10. Only an officer can change a plan, or start, hand over, discard or sign off a drill.
11. A plan never gives a step's id or a drill's number out twice, even after a removal or a discard.

| Who | Sees | Does |
|-|-|-|
| A visitor | The sign-in form | Nothing. People join by invitation |
| Crew | Plans, who has reported, their own times, finished drills and trends | Report and correct their own steps |
| A training officer | The same, and everyone's email address | The same, and all of rule 10. Invite and disable crew |
| An admin | The same | The same, and give out roles |

## Other rules
- A time is a whole number of seconds, from 0 to 3,600. A plan has up to 60 steps.
- Each step belongs to a position, such as Driver. Starting a drill puts one person in each position, and one person may fill several. Whoever had a position's first step in the plan's latest drill is suggested, even if it was handed over to them.
- A drill can be entered days after it was held, but not for a day that hasn't begun anywhere on Earth.
- Names are the same if they differ only in capitals, spacing or invisible characters. Two steps of a plan can't have the same name, and nor can two plans. A position keeps the spelling that the plan's other steps have for it. An officer who is choosing between people with the same name is shown their email addresses.
- When a step is removed from a plan, those that waited for it wait for its prerequisites instead.
- A plan can only be deleted while it has no drills. Discarding a drill deletes its times.
- A step's slack is how much longer it could have taken, by itself, without changing the total. A step with no slack held everyone up, even if it took no time.
- Trends cover the last 10, 30 or 100 finished drills of one plan, by the day that they were held, whether or not they are signed off. Each is judged against the target that it began with.
- A total that equals the target meets it.
- Trends list the steps by how many drills each held up, and not by what share of its drills.
- Trends follow a step through a renaming, and count it only in the drills that had it. Its average slack is over the drills in which it had some. Averages are rounded to the nearest second.
- A stopwatch only fills in the field, to the nearest second. Nothing is reported until the person presses Report.
- A running stopwatch, and a time that has been entered but not reported, stay on that device for that account, through a reload, another screen or a sign-out.
