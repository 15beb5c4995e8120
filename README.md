# The Seconds That Mattered

A web app for an airport rescue station. A training officer lists a drill's steps, and says which must finish before others begin. Each crew member times their own steps, with the stopwatch on their phone or by typing the seconds. When the last one is in, everyone sees the timeline and the chain of steps that decided the total. Trends show how often each step held everyone up, and how much slack it had otherwise.

A step can have a standard, which is how long it should take, and a deadline, counted from the alarm. A plan then warns if its standards would miss the target or a deadline. A finished drill shows which steps were over, what each cost and which deadlines were missed, and the trends begin with what to train.

Officers and admins can download all of a plan's drills from its screen, as a CSV file for a spreadsheet.

    ADMIN_EMAIL=you@example.com ADMIN_PASSWORD=a-long-password stet run --watch

Open http://127.0.0.1:8081 and sign in. Invite the crew under People, add a plan or take the example under Plans, and start a drill. `stet run` prints each invitation in place of mailing it. Admins give out roles, and can demote or disable each other. NOTES.md has the rules.

    stet prove              # proves the claims
    stet test --scripts     # runs the tests, which need Node 22.15 or later, Chromium and Python 3.9
    stet accept             # records the saved types, after they change

Start reading at src/state.stet for the data, src/rules.stet for how it may change, src/timeline.stet for the longest chain, and src/losses.stet and src/deadlines.stet for how a drill is judged. The screens are in site/src/.

## Names
Capitals, spacing and invisible characters don't make a name different. But look-alike letters from another alphabet do, so `аnn` with a Cyrillic а can be taken beside `ann`. So do the Turkish capitals of i and ı, so `Yılmaz` and `YILMAZ` count as two names.

## Records from earlier releases
Data that was saved before drills kept their names and traces still opens, even with a day before 2000 or a shared name. It has these limits:
- A drill that was already signed off goes on showing today's names.
- Earlier handovers and discards left no trace. Whoever had a step at the upgrade counts as its first person.
- An early day stays until an officer changes it, which they can't once the drill is signed off.

Plans and drills from before standards and deadlines open with none, and such a drill never gets any.

A name that was saved with nothing visible in it, or with a character that sets the direction of text, stays until someone changes it. It may still look like another name, but doesn't disturb the text around it.

Back up before upgrading, since an earlier release may not start once this one has saved a plan or a drill.

## What's proved
Of every change to the saved data, even by code that's added later (src/rules.stet):
- Only the person whom a step is assigned to can report it or change its time, short of discarding the drill, and a reported step is never handed over. An officer can still take over the unreported steps and report them, which finishes the drill and shows everyone's times.
- A step that leaves its first person is marked with that person and the officer who last moved it, until it goes back.
- A drill begins with its plan's steps and target, and keeps them, with each step's standard and deadline.
- A day that's given to a drill is from 1 January 2000 on, and has begun somewhere on Earth.
- A plan never gives out a step's id or a drill's number twice.
- Only an officer or an admin can change a plan, or a drill apart from its times.
- A drill is only signed off once every step is reported, and then neither it nor its times ever change. The sign-off saves the names, as they stand, of its officer and of everyone who has a step or is named in a handover.
- A plan is never deleted while it has drills, apart from discarded ones. Discarding a drill deletes its times.
- A discarded drill leaves a line for the log, with just its number and day, who discarded it and when, and whether every step was reported. The line never changes, and goes when its plan does, and not before.

Of what the crew and officers send:
- A report from whoever has the step is accepted, unless the drill is signed off or the step already has a different time. Their correction is accepted until sign-off, unless its form showed an older time. Each saves the seconds that were sent and changes no other time, and a correction to a complete drill keeps the time that was first shown (src/reports.stet).
- A step is saved with the standard and deadline that were given and just the prerequisites that were chosen, and the plan's other steps stay as they were. It's refused exactly when it would make a circle, its name is taken, a new name or position isn't allowed, the plan is full, the form is out of date, or the step, its plan or a prerequisite is gone. When a step is removed, those that waited for it wait for its prerequisites (src/plan_steps.stet).
- A drill that's started gives each step to the person who was put in its position, a handover moves just the steps that were chosen, and an officer only signs off the day and the timeline as they stand. A handover, a sign-off or a discard changes no other drill (src/drills.stet).
- An officer's change of a drill's day is accepted unless the drill is gone or signed off, the form is out of date or the day is outside those limits. It changes nothing but that day.
- A change of one's own name is refused exactly when the form is out of date, a new name isn't allowed, or the name is another account's and isn't a respelling of one's own (src/account.stet).

Of the server's replies:
- A drill's screen, the log, the latest results and the trends have no total for a drill while any of its steps is unreported. Once they're all in, its screen and the log always have one. Any total is the length of the longest chain of that drill's steps, with the times that were saved for them.
- A drill's screen is sent its own target, and each of its steps' names and owners. In its timeline, a step starts when its last prerequisite ends, the chain that's named is as long as the total, and a step on any chain that long has no slack. What a step could gain is how much shorter the longest chain would be if it took no time (src/debrief.stet, src/timeline.stet).
- A finished drill's screen is sent where its seconds were lost, exactly when one of its steps has a standard. The total at standard, the seconds lost, and how far each step was over and what it cost are as NOTES.md defines them. A drill that lost seconds has a step with a cost, and no step costs more than it was over, or than the drill lost (src/losses.stet).
- That screen is also sent whether each deadline was met. A miss names just the steps that decided it, which are those on any longest chain that ends with the late step. The log and the latest results are sent how many were missed. A waiting drill has none of these (src/deadlines.stet, src/overview.stet).
- Editing a plan or its steps changes only the plans. Whatever those become, a drill's screen is sent the same steps, target, timeline, losses and verdicts, its count of missed deadlines is the same, and so is what the trends take from it (src/hindsight.stet).
- A plan's screen is sent a total exactly when it has steps and each has a standard. That's the longest chain at those times, and it comes with how far past the target and each deadline the plan would be (src/forecast.stet).
- A drill's screen is sent its day and each step's handover, with today's names until sign-off. Once a sign-off has saved its names, no later name makes any difference to what that screen is sent (src/debrief.stet).
- The log lists every drill, and every discarded drill's line as it was saved, with no total (src/overview.stet).
- The trends count a plan's latest finished drills, each with its own target, and only leave one out once they have as many as were asked for (src/trends.stet).
- The trends list every step of those drills. Its count of hold-ups, its average time, and its average and least slack come from its own times and slack in them. How often it was over, the sum of its costs and how often it met its deadline come from each drill's own standards and deadlines, and count the drills that gave it one. Averages are rounded to the nearest second (src/trends.stet, src/tally.stet).
- A plan's CSV file has each of its drills once, including the discarded ones, by day and then number, and nothing of another plan. An officer is refused it exactly when the plan is gone (src/drill_file.stet).
- That file has a row for each step of a drill, or one row for a discarded drill. A finished drill's rows are in order of start. They're made from its own timeline, standards, deadlines and target, and its screen's names for steps and people. A waiting drill's rows have no figure that comes from a time. Writing those values into the cells is only tested.
- No name can add a row or a column to that file, and a cell differs from its value only in apostrophes. No cell begins with a formula, even in a spreadsheet that splits cells at a semicolon or a tab (src/spreadsheet.stet). Stet's CSV library decides what a formula is. Guarding one that follows spacing or an invisible character is only tested.
- While a drill is waiting, changing one of its times makes no difference to its plan's file, or to what a drill's screen, the home screen, the log and the trends are sent for anyone but its owner, whether that's a reply or a refusal (src/privacy.stet). The compiler checks that only src/access.stet can read a saved time.

The proofs have these limits:
- They take Stet's store, accounts and forms on trust.
- "Accepted" and "refused exactly when" are about a request from someone who is signed in with the right role, whose values are within their limits, to a server that has room for it.
- They don't rule out a panic, and say nothing of how long a reply takes.
- Those about what's sent and replied cover the calls that the server has today, so a new call needs its own.
- They stop at what the server sends, and say nothing of what the page shows.

## What's only checked or tested
These are checked as it runs:
- On every save, that steps have no circle, no repeated id and no missing prerequisite, that no step's id is ahead of its plan's count, that only an officer sets someone else's name, that nobody changes theirs to another account's, that a new name has something visible and doesn't set the direction of text, and that a discarded drill's line has its plan.
- When a release starts on another's rows, that each drill and each line has its plan, each time belongs to whoever has its step, and no step's id is ahead of its plan's count. The proofs that a report, a correction or a new step is accepted rest on the last two.

These are only tested:
- That a valid start, handover, sign-off, discard, removal of a step or change to a plan's details is accepted. src/season.tests plays long runs of most of those against a model.
- Which names are allowed and which count as the same, and so whether a name is taken. The proofs rely on the code's own answer (src/names.stet). The tests try every character that Unicode lists as a control, a space or ignorable. Unicode has no list of the other blanks, so that one is kept by hand.
- That names from an earlier release can be kept or changed, and stop nothing from being saved. test/earlier_names.py starts the built server on that release's data.
- That only an admin gives out roles.
- That a standard or a deadline outside its limits is refused, and that the example plan has no warning.
- That slack is exactly how late a step could have run, which is compared with a model that lists every chain.
- That the trends count no drill and list no step twice, which plan they open on, and their steps' names and order.
- Which drills the home screen lists, the order of those and of the log, the status and target that they're listed with, the suggested crew, and the steps that are named in a circle.
- That a discarded drill counts nowhere but in the log, and doesn't stop its plan from being deleted.
- That crew and visitors are refused a plan's file.
- That file's headings, and that each name, number, day, status and figure is written correctly in its own column. Also a waiting drill's status, and the order of steps that started together.
- Which names get an apostrophe so that they don't become a number, a date or a time. Only English months and weekdays are recognized. The tests read the file with CSV readers, and it hasn't been opened in a spreadsheet.
- That no mutation's reply and no other query gives away a hidden time, whether it's a first report or a correction.
- That a name doesn't reorder the text around it. test/drawn_order.py measures where Chromium draws each character, and no other browser has been tried.
- All of the page, including that Report is refused while its stopwatch runs, which targets have a line, which steps it highlights, the fastest total, how many drills met their target, how many steps lack a standard, by how much a deadline was met or missed, and which steps it lists as over or to train, and in what order. Tests read back its figures and drawings, for several people at once, on stale screens and bad networks, and measure that no text is cut off, apart from names in a diagram's boxes, and that no control is covered. Others crash the server, and test/largest.py runs the largest plan through the built one.

## Parts
The page uses Stet's look, data_table, dialog, toasts, menus, MultiSelect, avatar and icons. It leaves out sortable, since prerequisites decide the order and not dragging, and tabs, since each screen has its own address. The timeline is a list and not a data_table, because lines are drawn across its rows. Deadlines are plain lists too, since each is a name and a phrase, with no columns to sort. Stet has no part for charts or diagrams, so those are drawn here.

## Putting it online
Stet's pages are experimental.

For a hosting service, run `stet release --verify --target x86_64-linux-gnu` and then `stet deploy docker`, which adds a Dockerfile and out/backup. Ship everything in out/, and give it these settings. `stet doc DEPLOY BACKUPS` has the rest.
- HOST=0.0.0.0 serves other machines, and PORT is 8080 by default. HOSTS lists the names that people call it by, separated by commas, such as notes.example.com or a router's nas.lan or nas.fritz.box. The server refuses any other, apart from an address or a local name such as localhost.
- STET_BEHIND_PROXY=https says that a proxy in front of it handles TLS. With no proxy, as on a local network, set it to `none`. Passwords and cookies then travel unencrypted.
- DATA is the folder that it saves in, which has to be on a disk that lasts. After the first start, set DATA_THERE=1, so that it won't start empty if that disk is missing. Back it up with `out/backup --from FOLDER --to NEW_FOLDER`, and never with cp.
- ADMIN_EMAIL and ADMIN_PASSWORD add an admin. Use an address that's yours, since its mail can reset the password. If no admin can sign in, a new address adds another.
- A download is put together in memory, and takes several times its size. If the server hasn't that much to spare, it refuses the download and goes on running.
- SMTP is the mail relay's HOST:PORT, and SMTP_LOGIN is user:password@HOST if it needs a login. MAIL_FROM is the sender's address, and SITE_URL is where a mail's links lead.
