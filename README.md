# Alone Then Together

A quiz that each student takes alone, and then again with their team, to see whether the team does better than its best member.

- **A teacher** creates a class, gives out its code, and drags students into teams or deals them at random. They type or paste a quiz, open it, follow the room, and excuse anyone who's away.
- **Students** answer alone, with no results. When the whole team is ready, one shared sheet opens on all their screens, and they try choices until they find each answer, for fewer points each time.
- **The results** put each team's first tries beside its members' scores, and list the questions where a member was right but the team first chose another. The scores download as CSV.

NOTES.md has the rules, and what was decided where SPEC.md is silent.

## Starting it

    ADMIN_EMAIL=you@example.com ADMIN_PASSWORD=a-long-password stet run

Open http://127.0.0.1:8080 and sign in. An admin can teach, and makes others teachers under People. Admins can also demote or disable each other. Students create their own accounts, with a mailed code, which `stet run` prints instead. It needs Node 22.15 or later, and the tests also need Chromium and Python 3.

    stet prove --thorough && stet test --thorough --scripts

## What's proved

For every mutation, in `State.rules` (src/state.stet):
- A try is only saved once every member of the team has finished or been excused. It's made by a member, while the quiz is open, and is never changed or taken back unless the quiz is deleted.
- Only a student changes their own answers, and only until they hand in or are excused. Only they can hand in, which is final, and only their teacher can excuse them.
- Only a class's own teacher changes it, its teams and its quizzes. A quiz never goes back a stage, and its questions don't change once it's open.

For the functions that decide:
- A press spends a try only if the student had seen every try so far, so two presses at once spend at most one (src/together.stet). A sheet accepts just the presses that are up to date, on an open sheet, for an untried choice of an unsolved question (src/sheet.stet).
- Each try is worth less than the one before (share/points.stet). Counting a team's misses and adding up its points are only tested.
- A team beats its best member just when its first tries get more right than everyone who handed in, and no later try changes that. The members who are listed as overruled are just those who handed in the right answer when the team first chose another (src/scoring.stet). Counting one student's right answers, and gathering the teams' work for these functions, are only tested.
- A student's questions come with a solution only once their team has a right try on it, or the quiz is closed (src/access.stet). That a try is marked right or wrong correctly is only tested. The compiler checks that no other file opens the saved questions or answers.

## What's only tested

- No reply gives a student the right answer early, a teammate's answers or another team's tries, and no class sees another's data (src/access.tests).
- The limit on a team's size, one team for each student in a quiz, and that a deleted quiz leaves nothing behind. Apart from the size of a team that gains a latecomer, these are also checked at every change.
- Everything on the page, including each score and the chart, and what happens with lost replies, old screens and crashes.
- test/lecture_hall.py has 96 students take the largest quiz at once, on the built server. It calls the server directly, so it doesn't measure that many open pages.

Nothing stops students from telling each other the answers, so it's meant for a room with a teacher in it.

## Finding your way

The server is in src/. Start with state.stet for the data, access.stet for who may see it, and sheet.stet and scoring.stet for the quiz itself. The page is in site/src/, with a file for each screen.

The page uses Stet's look, data table, sortable lists, dialogs, menus, tabs, toasts and tooltips. It leaves out the combobox, since a board shows all the teams at once where a MultiSelect shows one, and shortcuts, since a stray key shouldn't spend a try. Stet has no part for charts, so those are drawn by hand.

## Putting it online
Stet's pages are experimental. After a change to the saved types, run `stet accept` and commit saved/.

For a hosting service, run `stet release --verify --target x86_64-linux-gnu` and then `stet deploy docker`, which adds a Dockerfile and out/backup. Ship everything in out/, and give it these settings. `stet doc DEPLOY BACKUPS` has the rest.
- HOST=0.0.0.0 serves other machines, and PORT is 8080 by default. HOSTS lists the names that people call it by, separated by commas, such as notes.example.com or a router's nas.lan or nas.fritz.box. The server refuses any other, apart from an address or a local name such as localhost.
- STET_BEHIND_PROXY=https says that a proxy in front of it handles TLS. With no proxy, as on a local network, set it to `none`. Passwords and cookies then travel unencrypted.
- DATA is the folder that it saves in, which has to be on a disk that lasts. After the first start, set DATA_THERE=1, so that it won't start empty if that disk is missing. Back it up with `out/backup --from FOLDER --to NEW_FOLDER`, and never with cp.
- ADMIN_EMAIL and ADMIN_PASSWORD add an admin. Use an address that's yours, since its mail can reset the password. If no admin can sign in, a new address adds another.
- SMTP is the mail relay's HOST:PORT, and SMTP_LOGIN is user:password@HOST if it needs a login. MAIL_FROM is the sender's address, and SITE_URL is where a mail's links lead.
