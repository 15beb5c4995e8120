# The Seconds That Mattered

This is a web app for an airport rescue station that wants to know why a drill took as long as it did. A training officer lists the drill's steps, and says which must finish before others begin. Each crew member times their own steps, with the stopwatch on their phone or by typing the seconds. When the last one is in, everyone sees the timeline and the chain of steps that decided the total. Across drills, the trends show how often each step held everyone up, and how much slack it had otherwise.

A step can also have a standard, which is how long it should take, and a deadline, which is counted from the alarm. A plan then warns if its standards would miss the target or a deadline. A finished drill shows which steps were over, what each cost and which deadlines were missed, and the trends begin with what to train. Officers and admins can download all of a plan's drills as a CSV file for a spreadsheet. NOTES.md has the rules in full.

## Running a first drill
Start the server from this folder. It adds an admin with this address and password, and saves its data in the folder data.

    ADMIN_EMAIL=you@example.com ADMIN_PASSWORD=a-long-password stet run --watch

1. Open http://127.0.0.1:8081 and sign in with that address and password.
2. Under **Plans**, press **New plan**. Type `Crash` as its name and `90` as its target, and press **Add plan**.
3. For each row below, press **New step**, fill in the form and press **Add step**. Under Waits for, type each name and pick it from the list.

   | Step | Position that does it | Waits for |
   |-|-|-|
   | Dress | Rescuer | |
   | Doors | Driver | |
   | Drive | Driver | Dress and Doors |

4. Press **Start a drill**. Choose Admin, who is you, as both Rescuer and Driver, and press **Start drill**.
5. Type `30` for Dress, `12` for Doors and `50` for Drive, and press **Report** after each.

There's no total until the third report. The screen then shows a total of **80 s**, which is "10 s under the 90 s target", and the chain that decided it is **Dress** and then **Drive**. Doors has 18 s of slack, since Drive had to wait for Dress anyway.

For a real drill, invite the crew under **People** and put them in the positions. `stet run` prints each invitation in place of mailing it. Admins give out roles, and can demote or disable each other.

## Limits to know of
**An invitation outlasts its sender.** It still works after whoever sent it has been disabled or demoted, even if it's to be an admin. So when an admin leaves, check People, and withdraw any invitation that shouldn't stand.

**Some names that look alike count as different.** Capitals, spacing and invisible characters don't make a name different. But look-alike letters from another alphabet do, so `аnn` with a Cyrillic а can be taken beside `ann`. So do the Turkish capitals of i and ı, so `Yılmaz` and `YILMAZ` count as two names.

**Records from earlier releases still open, but have less in them.** That includes those with a day before 2000 or a shared name.
- A drill that was signed off before drills kept their names goes on showing today's names.
- Handovers and discards from before then left no trace. Whoever had a step at the upgrade counts as its first person.
- An early day stays until an officer changes it, which they can't once the drill is signed off.
- Plans and drills from before standards and deadlines open with none, and such a drill never gets any.
- A name that was saved with nothing visible in it, or with a character that sets the direction of text, stays until someone changes it. It may still look like another name, but doesn't disturb the text around it.

Back up before upgrading, since an earlier release may not start once this one has saved a plan or a drill.

## What's proved, and what's only tested
A rule that's *proved* holds for every input. One that's *checked* is tested on every save, and nothing is saved if it's broken. One that's *tested* has only been tried on the tests' inputs.

These five are proved, and a station relies on them most:
1. **The total is right.** It's the length of the longest chain of the drill's steps, with the times that were saved for them, and the chain that's named is that long.
2. **Nothing shows early.** While any step is unreported, the drill has no total, and a time makes no difference to its plan's file, or to what a drill's screen, the home screen, the log and the trends are sent for anyone but its owner.
3. **Only the person who has a step can report it or change its time,** short of an officer discarding the drill. An officer can still take over the unreported steps and report them, which finishes the drill and shows everyone's times, but the drill marks each step that was handed over.
4. **A drill keeps what it began with.** Those are its plan's steps, order, target, standards and deadlines, so editing a plan never changes how an earlier drill is judged.
5. **A signed-off drill is final.** It's only signed off once every step is reported, and then neither it nor its times ever change.

The proofs stop at what the server saves and sends, so everything that the page shows is only tested. They take Stet's store, accounts and forms on trust, don't rule out a panic, and say nothing of how long a reply takes. Those in src/rules.stet cover any change to the saved data, even by code that's added later, but the rest cover only today's calls. Below, "accepted" and "refused exactly when" are about someone who is signed in with the right role, whose values are within their limits, and a server that has room.

### Plans
It's proved that only an officer or an admin can change a plan, that a plan never gives out a step's id or a drill's number twice, and that it's never deleted while it has drills other than discarded ones. A step is saved with the standard, deadline and prerequisites that were chosen, and the other steps stay as they were. It's refused exactly when it would make a circle, its name is taken, a new name or position isn't allowed, the plan is full, the form is out of date, or the step, its plan or a prerequisite is gone. Those that waited for a removed step wait for its prerequisites. A plan's screen is sent a total exactly when it has steps and each has a standard. That's the longest chain at those times, with how far past the target and each deadline it would be.

It's checked that steps have no circle, no repeated id and no missing prerequisite, and that no id is ahead of its plan's count.

It's only tested that a valid removal of a step or change to a plan's details is accepted, that a standard or a deadline outside its limits is refused, which steps are named in a circle, and that the example plan has no warning.

### Running a drill
It's proved that only an officer or an admin can change a drill, apart from its times, and that:
- A drill that's started gives each step to the person who was put in its position. A handover moves just the chosen steps, never moves a reported one, and leaves a mark with the first person and the officer until the step goes back.
- A report is accepted unless the drill is signed off or the step already has a different time, and a correction is accepted until sign-off unless its form showed an older time. Each saves the seconds that were sent and changes no other time. A correction to a complete drill keeps the time that was first shown.
- A drill is only given a day from 1 January 2000 on, which has begun somewhere. A change of day changes nothing else, and is accepted unless the drill is gone or signed off, the form is out of date or the day is outside those limits.
- An officer only signs off the day and the timeline as they stand. The sign-off saves the names of its officer and of everyone at a step or in a handover, and no later name makes any difference to what the drill's screen is sent.
- A discard deletes the drill's times, and leaves a line with just its number and day, who discarded it and when, and whether every step was reported. The line never changes, and goes when its plan does, and not before. A handover, a sign-off or a discard changes no other drill.

It's checked that a discarded drill's line has its plan. A release that starts on another's data also checks that each drill and each line has its plan, that each time belongs to whoever has its step, and that no step's id is ahead of its plan's count. The proofs that a report, a correction or a new step is accepted rest on the last two.

It's only tested that a valid start, handover, sign-off or discard is accepted, who is suggested for the crew, and that a discarded drill counts nowhere but in the log and doesn't stop its plan from being deleted. src/season.tests plays long runs of drills against a plain model.

### A drill's figures, the log and the trends
It's proved that:
- A drill's screen is sent its own day and target, and each step's name, person and handover. Once every step is in, that screen and the log always have a total.
- A step starts when its last prerequisite ends, and one on any longest chain has no slack. What it could gain is how much shorter the longest chain would be if it took no time.
- A finished drill's screen is sent where its seconds were lost exactly when a step has a standard, with the figures that NOTES.md defines. A drill that lost seconds has a step with a cost, and no step costs more than it was over, or than the drill lost.
- That screen is sent whether each deadline was met, and a miss names just the steps on any longest chain that ends with the late one. The log and the latest results are sent how many were missed.
- The log lists every drill, and every discarded drill's line as it was saved, with no total.
- The trends count a plan's latest finished drills, and only leave one out once they have as many as were asked for. They list every step of those drills, and its hold-ups, times, slack, costs and deadlines come from each drill's own figures, with averages rounded to the nearest second.

It's only tested that slack is exactly how late a step could have run, and that no mutation's reply and no other query gives away a hidden time, though the compiler checks that only src/access.stet can read one. So are which drills the home screen lists, their order and the log's, and the status and target that they're listed with. For the trends, it's only tested that no drill or step is there twice, which plan they open on, and their steps' names and order.

### A plan's file
It's proved that:
- The file has each of the plan's drills once, including the discarded ones, by day and then number, and nothing of another plan. An officer is refused it exactly when the plan is gone.
- It has a row for each step of a drill, or one for a discarded drill. A finished drill's rows are in order of start, and are made from its own timeline, standards, deadlines, target and names. A waiting drill's have no figure that comes from a time.
- No name can add a row or a column, and no cell begins with a formula, even if cells are split at a semicolon or a tab. Stet's CSV library decides what a formula is.
- Once that library has taken its own apostrophes off, a cell reads back as its value, apart from those that guard a hidden formula. A guard only goes at the start or after a separator or a quote, and only before unseen characters or quotes that lead to a sign such as = or +.

It's only tested that every hidden formula gets its guard and a plain number gets none, and which names get an apostrophe so that they don't become a number, a date or a time. Only English months and weekdays are recognized. The headings, the writing of each value in its own column, a waiting drill's status, the order of steps that started together, and that crew and visitors are refused the file are only tested too. The tests use CSV readers, and the file hasn't been opened in a spreadsheet.

### Names and accounts
It's proved that a change of one's own name is refused exactly when the form is out of date, a new name isn't allowed, or the name is another account's and isn't a respelling of one's own.

It's checked that only an officer sets someone else's name, that nobody changes theirs to another account's, and that a new name has something visible and doesn't set the direction of text.

Which characters are unseen, which names are allowed and which count as the same are only tested, and the proofs take the code's own answer. The tests try every character that Unicode lists as a control, a space or ignorable. Unicode has no list of the other fillers, so that one is kept by hand. It's also only tested that nobody joins without an invitation, that only an admin gives out roles, and that names from an earlier release can be kept or changed and stop nothing from being saved.

### The page
All of the page is only tested, including the stopwatch, the highlighting, the charts, and what it works out for itself, such as the fastest total, the margin of a deadline and the order of what to train. Tests read back its figures and drawings, for several people at once, on stale screens and bad networks. They measure that no control is covered, that no text is cut off apart from names in a diagram's boxes, and that no name reorders the text around it. No browser but Chromium has been tried. Other tests crash the server, and test/largest.py runs the largest plan through the built one.

## Working on it

    stet prove              # proves the claims
    stet test --scripts     # runs the tests, which need Node 22.15 or later, Chromium and Python 3.9
    stet accept             # records the saved types, after they change

Start reading at src/state.stet for the data, src/rules.stet for how it may change, and src/finished.stet for how a drill is put together. src/timeline.stet finds the longest chain, and src/losses.stet and src/deadlines.stet judge it. Most claims stand beside the code that they're about, and src/privacy.stet and src/hindsight.stet prove that hidden times and later changes make no difference. The screens are in site/src/, and AGENTS.md has the habits to keep.

The page uses Stet's look, data_table, dialog, toasts, menus, MultiSelect, avatar and icons. It leaves out sortable, since prerequisites decide the order and not dragging, and tabs, since each screen has its own address. The timeline is a list and not a data_table, because lines are drawn across its rows. Deadlines are plain lists too, since each is a name and a phrase, with no columns to sort. Stet has no part for charts or diagrams, so those are drawn here.

## Putting it online
Stet's pages are experimental.

For a hosting service, run `stet release --verify --target x86_64-linux-gnu` and then `stet deploy docker`, which adds a Dockerfile and out/backup. Ship everything in out/, and give it these settings. `stet doc DEPLOY BACKUPS` has the rest.
- HOST=0.0.0.0 serves other machines, and PORT is 8080 by default. HOSTS lists the names that people call it by, separated by commas, such as notes.example.com or a router's nas.lan or nas.fritz.box. The server refuses any other, apart from an address or a local name such as localhost.
- STET_BEHIND_PROXY=https says that a proxy in front of it handles TLS. With no proxy, as on a local network, set it to `none`. Passwords and cookies then travel unencrypted.
- DATA is the folder that it saves in, which has to be on a disk that lasts. After the first start, set DATA_THERE=1, so that it won't start empty if that disk is missing. Back it up with `out/backup --from FOLDER --to NEW_FOLDER`, and never with cp.
- ADMIN_EMAIL and ADMIN_PASSWORD add an admin. Use an address that's yours, since its mail can reset the password. If no admin can sign in, a new address adds another.
- A download is put together in memory, and takes several times its size. If the server hasn't that much to spare, it refuses the download and goes on running.
- SMTP is the mail relay's HOST:PORT, and SMTP_LOGIN is user:password@HOST if it needs a login. MAIL_FROM is the sender's address, and SITE_URL is where a mail's links lead.
