# Alone Then Together

A quiz that each student takes alone, and then again with their team, to see whether the team does better than its best member.

- **A teacher** creates a class, gives out its code, and drags students into teams or deals them at random. They type or paste a quiz, open it, follow the room, and excuse anyone who's away. From Progress they can move a student to another team, for that quiz alone, until the student's own team has made a try.
- **Students** answer alone, with no results. When the whole team is ready, one shared sheet opens on all their screens, and they try choices until they find each answer, for fewer points each time.
- **The results** put each team's first tries beside its members' scores, and list the questions where a member was right but the team first chose another. The scores have each student's email address, and download as CSV.
- **A team can appeal** a wrong try while the quiz is open. Once it's closed, the teacher accepts the choice or declines the appeal under Appeals, or accepts any other choice under Questions. An accepted choice counts as right for the whole class, until it's taken back.

NOTES.md has the rules, and what was decided where SPEC.md is silent.

## Starting it

    ADMIN_EMAIL=you@example.com ADMIN_PASSWORD=a-long-password stet run

Open http://127.0.0.1:8080 and sign in. An admin can teach, and makes others teachers under People. Teachers have no storage limit, so one could fill the server's memory for everyone: a thousand copies of a long quiz take about 260 MB. Admins can also demote or disable each other. Students create their own accounts, with a mailed code, which `stet run` prints instead. It needs Node 22.15 or later, and the tests also need Chromium and Python 3.

    stet prove --thorough && stet test --thorough --scripts

## Pasting questions

    1. Which is a mammal?
    A. Shark
    *B. Whale
    Explanation: Whales nurse their young.

A line such as "Answer: B" can take the star's place. A paste can't always tell what you meant, so it goes by these rules:
- A soft line break, which is U+2028 or a vertical tab, is a new line.
- No choice comes after its question's "Answer:" or "Explanation:" line.
- A question's choices have blank lines between them all, or between none.
- A pasted explanation is one line. A longer one can be typed.

A paste that breaks one is refused with the line's number and the rule, and none of it is saved.

**Their limit** is that a stray line which keeps to them is still misread, so read a draft before you open it:
- "E. coli is the only bacterium here." becomes a fifth choice if it comes next after choice D, and is spaced like the other choices. If such a line begins the next question, give that question a number.
- "Answer:" and "Explanation:" only count at the start of a line. Further along, they're part of that line's text, even in a choice.
- A stray line just above an unnumbered question is taken as part of its text, and so is a heading directly above a "1.".

## What's proved

The proofs are about the server, from an export's arguments to the saved rows and its result. They take Stet's store and sign-in on trust, and say nothing of a call that panics, which saves nothing. Nothing about the page is proved: not what it shows, what it sends for a press, or that it asks before a final move or an excuse. A "student" below is an account, and one person can create several.

For every mutation, in `State.rules` (src/state.stet):
- A try is only saved once every member of the team has finished or been excused. It's made by a member, while the quiz is open, and is never changed or taken back unless the quiz is deleted.
- A try is one of its question's choices, and is marked right just when the quiz's key says so. It never repeats a choice or follows a right one. Tries that another release saved aren't checked again.
- Only a student changes their own answers, and only until they hand in or are excused, or the quiz closes. Only they can hand in, which is final, and only their teacher can excuse them.
- An appeal is only saved while the quiz is open, in the name of the member who sent it, for one of their team's wrong tries at a question that it has solved. A team has one for each question. It's never withdrawn, and only changes when the teacher declines it, once.
- Only a class's own teacher accepts a choice, takes one back or declines an appeal, and only once the quiz is closed.
- A student only leaves a team in a quiz when their teacher moves them to another of its teams. They're still answering, handed in or excused, just as they were.
- A team that has made a try never loses a member. So nobody who has seen its tries gets to another team's, given that a student is on only one team, which is checked as the server runs.
- A student who has been on a team that had made a try never goes back to answering alone. If an earlier release moved them off it, they can't be moved again either.
- A team in a quiz has 1 to 8 members, latecomers and moved students included. In an open quiz, it never waits for someone who isn't in the class.
- Only a student puts themselves in a class, and only a class's students are put on its quizzes' teams.
- A student who is removed from a class can't join it again until its code changes.
- Only a class's own teacher changes it, its teams and its quizzes. A quiz never goes back a stage, and its questions don't change once it's open.
- An open quiz isn't deleted, nor is a class that has quizzes, and a deleted quiz leaves nothing behind.

For each step of a quiz:
- An answer, a hand-in, a press on the team's sheet, an excuse and adding a latecomer are each accepted just when NOTES.md allows. Each is saved as it was given, and changes nothing else (src/alone.stet, together.stet and running.stet).
- The same goes for sending an appeal, declining one, and accepting a choice or taking it back (src/appeals.stet and rulings.stet). So none of them changes an answer, a try or the marked choice.
- A move is accepted just when NOTES.md allows. It leaves the student on that team and no other in the quiz, and changes nobody else's place, no answer, try or appeal, and nothing in the class or another quiz. A move to their own team changes nothing at all, and one onto a team that has made a try is refused unless the call says that the teacher has agreed (src/running.stet).
- None of those steps excuses anyone unless the teacher asks for that. If a latecomer is too late to answer alone, adding them to do so is refused.
- A press says how many tries the student's page showed, and is refused if the sheet has more by then. So two presses at once spend at most one try.
- A press or an appeal says which team it's for, and is refused if the student has since been moved off that team. A page from before the release that added moves doesn't say, so its press counts for the new team.
- When a quiz opens, each team waits for just its own students. That a finished draft can be opened is only tested.
- A quiz's teacher can close it at any time, unless they've been demoted or disabled. Nobody else can.
- A teacher can copy just their own quizzes, into just their own classes. The copy has the same questions, marked choices and explanations, and no appeal or ruling is copied (src/quizzes.stet).
- Joining only gets a student into the class that has their code (src/studying.stet). Reading a typed code, and that the right one works, are only tested.

For setting up:
- Dealing works out no more new teams than it takes to hold the students being placed at the chosen size, once smaller teams are filled to it (src/teams.stet). Counting those students and the teams' members, adding that many teams, and that it's enough, are only tested.
- Once a paste has read a question's "Answer:" or "Explanation:" line, no later line is added to its choices (src/pasted.stet). Splitting the text into lines and questions, and telling which kind each line is, are only tested.

For the scores:
- With no choice accepted, a solved question earns 5, 3, 2 or 1 points by how many tries it took, or none if it took them all. Of two teams that solved it, the one that took more tries earns less (src/sheet.stet).
- The results go to the class's teacher and nobody else. They list each team once, with its current members' scores and its total points (src/results_spec.stet).
- A team's verdict compares its first tries with its best member among those who handed in. Trying a question again never changes it.
- In those results, an answer or a first try is right just when it's marked or accepted, and a team earns the points of its earliest such try. So taking back every accepted choice restores the scores and verdicts.
- Each question lists just the teams that first chose a wrong answer when a member had handed in a right one, and names those members.
- Accepting a choice lowers no student's score and no team's points, though it can turn a verdict against a team. No appeal or reply changes any result (src/fairness.stet).
- A move changes no student's score, and no team's points or first tries. It can change the new team's best member and verdict, and who is listed as overruled there, even after that team has finished. The proof assumes that nobody is on two teams, which is checked as the server runs.

For what a student is shown of a quiz (src/taking.stet and secrets.stet):
- While it's open and anyone on their team is still answering, they get no tries, points or solutions.
- What they're sent doesn't depend on anyone else's answers, or on another team's sheet, appeals or replies. Until the quiz is closed, nor does it depend on the right answer or the explanation of a question that their team hasn't solved.
- A refusal gives none of those right answers or explanations away, nor another team's appeals. That's proved for an answer, a hand-in, a press and an appeal.

Those proofs go by the team that a student is on now, so one whom an earlier release moved may remember what their old team found. They cover only the quiz's own screen and those four calls, and not how long a reply takes. The compiler checks that only the functions listed in src/main.stet open the saved questions, answers or appeals. That check doesn't cover the teams' sheets, whose tries also show which choices are right.

For email addresses (src/access.stet):
- Looking up a student's address works just for their class's teacher, while they're in it. A quiz's addresses go just to its teacher, and are those of everyone on its teams and nobody else. Each is that student's own.

That's proved of the two functions that look addresses up. It's only tested that src/emails.stet passes on what they return, and that no other route gives an address away. The compiler checks that only access.stet and the modules for accounts look an account up by its id, or list them.

## What's checked as it runs

A change that breaks one of these saves nothing:
- A team in a class has at most 8 students, and a student is on only one team in a quiz.
- Nobody is answering alone on a sheet that has a try, or after being moved off one.
- A question has 2 to 5 choices, and one is marked.
- A reason isn't blank, and a reason or a reply has at most 1,000 characters.
- Only an admin sets someone else's name.

## What's only tested

- No other route gives a student those secrets, no class sees another's data, and only admins manage accounts (src/access.tests).
- A student's view of their own answers, their team's tries and appeals and their score, the progress screen, the teacher's list of appeals and how many are waiting, how many chose each choice, and which teams worked an answer out. src/model.tests compares those with a plain model, in generated lessons.
- Writing questions, and the rest of pasting and of dealing teams.
- Everything on the page, including its totals, its averages, the chart, the CSV, a question's indentation and where addresses show, and what happens with lost replies, old screens, races and crashes.
- test/lecture_hall.py has 96 students take the largest quiz at once, on the built server, and then again with 600 of the longest appeals and replies, and once more while 84 of them are moved. It calls the server directly, so it doesn't measure that many open pages.

Nothing stops students from telling each other the answers, so it's meant for a room with a teacher in it.

## Finding your way

The server is in src/. Start with state.stet for the data, access.stet for who may see it, and sheet.stet and scoring.stet for the quiz itself. facts.stet has the terms that claims use. The page is in site/src/, with a file for each screen.

The page uses Stet's look, data table, sortable lists, dialogs, menus, tabs, toasts and tooltips. It leaves out the combobox, since a board shows all the teams at once where a MultiSelect shows one, and shortcuts, since a stray key shouldn't spend a try. It leaves out the code view too, since a question mixes prose with code, and nothing marks which is which. Progress moves a student with a menu and not a sortable list, so that a slip of the finger can't show them another team's sheet. Stet has no part for charts, so those are drawn by hand.

## Putting it online
Stet's pages are experimental. After a change to the saved types, run `stet accept` and commit saved/. This release upgrades older data as it starts, and a release from before moves then refuses it, so take a backup before you upgrade.

For a hosting service, run `stet release --verify --target x86_64-linux-gnu` and then `stet deploy docker`, which adds a Dockerfile and out/backup. Ship everything in out/, and give it these settings. `stet doc DEPLOY BACKUPS` has the rest.
- HOST=0.0.0.0 serves other machines, and PORT is 8080 by default. HOSTS lists the names that people call it by, separated by commas, such as notes.example.com or a router's nas.lan or nas.fritz.box. The server refuses any other, apart from an address or a local name such as localhost.
- STET_BEHIND_PROXY=https says that a proxy in front of it handles TLS. With no proxy, as on a local network, set it to `none`. Passwords and cookies then travel unencrypted.
- DATA is the folder that it saves in, which has to be on a disk that lasts. After the first start, set DATA_THERE=1, so that it won't start empty if that disk is missing. Back it up with `out/backup --from FOLDER --to NEW_FOLDER`, and never with cp.
- ADMIN_EMAIL and ADMIN_PASSWORD add an admin. Use an address that's yours, since its mail can reset the password. If no admin can sign in, a new address adds another.
- SMTP is the mail relay's HOST:PORT, and SMTP_LOGIN is user:password@HOST if it needs a login. MAIL_FROM is the sender's address, and SITE_URL is where a mail's links lead.
