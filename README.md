# The Seconds That Mattered

A web app for an airport rescue station. A training officer lists a drill's steps, and says which must finish before others begin. Each crew member times their own steps, with the stopwatch on their phone or by typing the seconds. When the last one is in, everyone sees the timeline and the chain of steps that decided the total. Trends show how often each step held everyone up, and how much slack it had otherwise.

    ADMIN_EMAIL=you@example.com ADMIN_PASSWORD=a-long-password stet run --watch

Open http://127.0.0.1:8081 and sign in. Invite the crew under People, add a plan or take the example under Plans, and start a drill. `stet run` prints each invitation in place of mailing it. Admins give out roles, and can demote or disable each other. NOTES.md has the rules.

    stet prove              # proves the claims
    stet test --scripts     # runs the tests, which need Node 22.15 or later, Chromium and Python 3.9
    stet accept             # records the saved types, after they change

Start reading at src/state.stet for the data, src/rules.stet for how it may change, and src/timeline.stet for the longest chain. The screens are in site/src/.

## What's proved
Of every mutation, including any that's added later (src/rules.stet):
- Only the person whom a step is assigned to can report it or change its time, short of discarding the drill, and a reported step is never handed over.
- A drill begins with its plan's steps and target, and keeps them.
- Only an officer or an admin can change a plan, or a drill apart from its times.
- A drill is only signed off once every step is reported, and then neither it nor its times ever change.

Of the functions that decide:
- A step starts when its last prerequisite ends. The total is the length of the chain that's named, no chain is longer, and a step on any chain that long has no slack (src/timeline.stet).
- Putting steps in order loses none, and lists each after its prerequisites, which a circle never can be (src/ordering.stet).
- Someone else's time can only be read once all of its drill's steps are reported, and then it always can (src/access.stet). The compiler checks that no other code looks inside a saved time.
- A step's count of hold-ups is the number of the drills given in which it had no slack, and a mean is rounded to the nearest second (src/tally.stet).

The proofs take Stet's store and accounts on trust, and are about calls that return.

## What's only checked or tested
These are checked on every save: saved steps have no circle, a plan outlasts its drills, and a discarded drill's times go with it.

These are only tested:
- That the seconds which were sent are the ones that are saved, and reach the timeline in the right order.
- That steps with no circle are always accepted, and `Step.waits_for`, which the claims share with the code.
- That slack is exactly how late a step could have run, which is compared with a model that lists every chain, and the seconds that a step could gain.
- Which drills and steps go into the trends, and their figures for time and slack.
- That no reply gives away a time before its drill is complete.
- All of the page. Tests read back its figures and drawings, for several people at once, on stale screens and bad networks. Others crash the server, and test/largest.py runs the largest plan through the built one.

## Parts
The page uses Stet's look, data_table, dialog, toasts, menus, MultiSelect, avatar and icons. It leaves out sortable, since prerequisites decide the order and not dragging, and tabs, since each screen has its own address. The timeline is a list and not a data_table, because lines are drawn across its rows. Stet has no part for charts or diagrams, so those are drawn here.

## Putting it online
Stet's pages are experimental.

For a hosting service, run `stet release --verify --target x86_64-linux-gnu` and then `stet deploy docker`, which adds a Dockerfile and out/backup. Ship everything in out/, and give it these settings. `stet doc DEPLOY BACKUPS` has the rest.
- HOST=0.0.0.0 serves other machines, and PORT is 8080 by default. HOSTS lists the names that people call it by, separated by commas, such as notes.example.com or a router's nas.lan or nas.fritz.box. The server refuses any other, apart from an address or a local name such as localhost.
- STET_BEHIND_PROXY=https says that a proxy in front of it handles TLS. With no proxy, as on a local network, set it to `none`. Passwords and cookies then travel unencrypted.
- DATA is the folder that it saves in, which has to be on a disk that lasts. After the first start, set DATA_THERE=1, so that it won't start empty if that disk is missing. Back it up with `out/backup --from FOLDER --to NEW_FOLDER`, and never with cp.
- ADMIN_EMAIL and ADMIN_PASSWORD add an admin. Use an address that's yours, since its mail can reset the password. If no admin can sign in, a new address adds another.
- SMTP is the mail relay's HOST:PORT, and SMTP_LOGIN is user:password@HOST if it needs a login. MAIL_FROM is the sender's address, and SITE_URL is where a mail's links lead.
