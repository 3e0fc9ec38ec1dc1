# Alone Then Together

This is a web app for a teacher who wants to know whether a team does better than its best member. Each student takes a quiz alone, and then takes it again with their team.

- **A teacher** creates a class, gives out its code, and places the students in teams. They type or paste a quiz, open it, and follow the room on Progress. There they can excuse anyone who's away, add a latecomer, or move a student to another team for that quiz.
- **Students** answer alone, and aren't told how they did. When the whole team is ready, one shared sheet opens on all their screens, and they try choices until they find each answer. The tries at a question are worth 5, 3, 2 and then 1 point, and the last choice left is worth nothing.
- **The results** put each team's first tries beside its members' scores, and list the questions where a member was right but the team first chose another. The scores download as CSV.
- **A team can appeal** a wrong try while the quiz is open. Once it's closed, the teacher accepts the choice or declines the appeal under Appeals, or accepts any other choice under Questions. An accepted choice counts as right for the whole class, along with the marked one, until it's taken back.

NOTES.md has the rules, and what was decided where SPEC.md is silent.

## Try a quiz

In this example you're the teacher, and also two students called Ann and Bo. You need Stet, and Node 22.15 or later. Start the server from this folder:

    ADMIN_EMAIL=you@example.com ADMIN_PASSWORD=a-long-password stet run

1. **Create a class.** Open http://127.0.0.1:8080, and sign in with that address and password. Type Biology as the name of a new class, and press "Create class". Its code is at the top of the page.
2. **Have Ann join it.** Open the same address in a private window, and press "Create an account". Enter ann@example.com, the name Ann and a-long-password, and press "Join". The server prints her mail in its terminal, so enter the code from there and press "Join" again. Then enter the class's code, and press "Join class".
3. **Have Bo join it.** Sign out from the menu under Ann's name, and do the same for Bo, with bo@example.com.
4. **Make a team.** In the teacher's window, go to Teams and press "Place 2 at random". Ann and Bo become the Otters.
5. **Write the quiz.** Go to Quizzes, type Animals as the title, and press "Write a quiz". Press "Paste from a document", paste the text below, and press "Add them". Then press "Open to students" and "Open it".

   ```
   1. Which is a mammal?
   A. Shark
   *B. Whale
   C. Trout
   D. Squid
   Explanation: Whales nurse their young.

   2. Which is an insect?
   A. Spider
   B. Tick
   *C. Ant

   3. Is a bat blind?
   *A. No
   B. Yes
   ```

6. **Answer alone.** As Bo, open Animals and choose Whale, Spider and Yes. Press "Hand in" and "Hand them in". Sign out, sign in as Ann, and hand in Shark, Ant and Yes. The Otters' sheet then opens.
7. **Answer together.** Still as Ann, pick Shark and press "Try A for the team", which is wrong. Then try Whale, Ant and No. Ann sees that she got 1 of 3 alone, and that the Otters got 2 of 3 on their first tries and earned 13 of 15 points.
8. **Read the verdict.** In the teacher's window, press "Close quiz" and "Close it", and go to Results. It says "1 of 1 team beat their best member", and beside the Otters, "Team 2, best member 1". The average student and the average best member both have 33%, and the average team has 67%. Question 1 is listed below, because the Otters first chose Shark though Bo had it right.

Stop the server with Ctrl-C. What you did is saved in data/.

The first account is an admin, who can teach, and who makes others teachers under People. Admins can also demote or disable each other.

## Pasting questions

A star marks the right choice, as above, or else a line such as "Answer: B" follows the choices. A paste can't always tell what you meant, so it goes by these rules:
- A soft line break, which is U+2028 or a vertical tab, is a new line.
- No choice comes after its question's "Answer:" or "Explanation:" line.
- A question's choices have blank lines between them all, or between none.
- A pasted explanation is one line. A longer one can be typed.

A paste that breaks one is refused with the line's number and the rule, and none of it is saved.

A stray line that keeps to these rules is still misread, so read a draft before you open it:
- "E. coli is the only bacterium here." becomes a fifth choice if it comes next after choice D, and is spaced like the other choices. If such a line begins the next question, give that question a number.
- "Answer:" and "Explanation:" only count at the start of a line. Further along, they're part of that line's text, even in a choice.
- A stray line just above an unnumbered question is taken as part of its text, and so is a title directly above a "1.".
- Choices in two columns are read as half as many.
- A question keeps its number if that's alone on its line, or comes before a no-break space.

A paste refuses choices that are written as "(a)", and an answer that ends in a full stop, as in "Answer: B.".

## Limits

- Nothing stops students from telling each other the answers, so the app is meant for a room with a teacher in it.
- A team whose members are all excused still has a sheet, so an absent student can find the answers and earn it points.
- Excuse warns that a student's answers won't count, but gives no warning from a page that's too out of date to show that they've begun.
- A removed student can rejoin with a new account until the class's code changes.
- Nobody can correct a person's name, and a name can hold a character that turns the text after it backwards.
- Renaming a team doesn't reach a quiz that has been opened.
- Teachers have no storage limit, so one could fill the server's memory for everyone. A thousand copies of a long quiz take about 260 MB.

## What's proved

SPEC.md's three rules are proved of the server:
1. **A team's sheet opens only after every member has finished or been excused.** No try is saved before then. While the quiz is open and a member is still answering, the quiz that each of them is sent has no tries, points or solutions.
2. **If two teammates press at once, only one try is spent.** A press says how many tries its page showed, and is refused if the sheet has more by then.
3. **The comparison with the best member counts only the team's first tries.** The best member is the best of those who handed in, and trying a question again never changes the verdict.

These proofs, and those below, go from a call's arguments to the saved rows and its reply. They take Stet's store and sign-in on trust, and say nothing of a call that panics, which saves nothing. Nothing about the page is proved, such as what it shows, what it sends for a press, or that it asks before a final move. A "student" here is an account, and one person can create several.

**No call can break these rules** (`State.rules` in src/state.stet):
- Only a class's own teacher changes it, its teams and its quizzes. Only a student puts themselves in a class, and once removed they stay out until its code changes.
- A quiz never goes back a stage, and its questions don't change once it's open. An open quiz isn't deleted, nor is a class that has quizzes, and a deleted quiz leaves nothing behind.
- A quiz's team has 1 to 8 members, who were in the class when they were put on it. While the quiz is open, it never waits for someone who has left the class.
- Only a student changes their own answers or hands them in, which is final. Only their teacher excuses them, or moves them to another team.
- Once a team has made a try, none of its members leaves it, or answers alone again. That relies on a student's being on only one team, which is checked as the server runs.
- A try is made by a member while the quiz is open, and never changes. It's one of the question's choices, is judged by the marked one, and never repeats a choice or follows the marked one. Tries that another release saved aren't checked again.
- An appeal is sent by a member while the quiz is open, for a wrong try at a question that the team has solved. It's never withdrawn. Only the teacher declines it, accepts a choice or takes one back, and only once the quiz is closed.

**These calls do what they're asked** (the claims on each export in src/):
- An answer, a hand-in, a press, an excuse, a latecomer, a move, an appeal and a ruling are each accepted just when the rules in NOTES.md allow. Each is saved as it was given, and changes no other answer, try or student's place.
- A move onto a team that has made a try is refused unless the call says that the teacher has agreed. A press or an appeal that names a student's old team is refused, but a page from before there were moves names no team.
- When a quiz opens, each team waits for just its own students. Only its teacher can close it, and they always can, unless they've been demoted or disabled.
- A teacher can copy just their own quizzes, into just their own classes. A copy has the same questions, and no appeals or rulings.
- Joining only gets a student into the class that has their code.
- Dealing works out no more new teams than the students being placed need, given the numbers that it's handed. Once a paste has read a question's "Answer:" or "Explanation:" line, it adds no more to that question's choices.

**The results match what's saved** (src/results_spec.stet and fairness.stet):
- They go only to the teacher, and list each team once, with its members' scores, its points and its verdict. An answer or a try is right just when it's marked or accepted, and a team earns the points of its earliest such try.
- With no choice accepted, of two teams that solved a question, the one that took more tries earns less.
- Each question lists just the teams that first chose a wrong answer when a member had handed in a right one, and names those members.
- Accepting a choice lowers no student's score and no team's points, though it can turn a verdict against a team. No appeal or reply changes any result.
- A move changes no student's score, and no team's points or first tries, given that nobody is on two teams. It can change a team's best member, its verdict and who it overruled.

**Secrets are kept** (src/secrets.stet and access.stet):
- The quiz that a student is sent doesn't depend on anyone else's answers, or on another team's sheet, appeals or replies. Until it's closed, nor does it depend on the marked choice or the explanation of a question that their team hasn't solved.
- Refusing an answer, a hand-in, a press or an appeal gives none of those choices or explanations away, nor another team's appeals.
- The two functions that look up students' email addresses answer only their teacher, and give each student's own.

The first two go by the team that a student is on now, and don't cover other calls, or how long a reply takes. The compiler also checks that only the functions listed in src/main.stet open the saved questions, answers or appeals, and that only access.stet and the modules for accounts look an account up by its id, or list them. It has no such check for the teams' sheets, whose tries also show which choices are right.

## What's checked as it runs

A change that breaks one of these saves nothing:
- A team in a class has at most 8 students, and a student is on only one team in a quiz.
- Nobody is answering alone on a sheet that has a try, or after being moved off one.
- A question has 2 to 5 choices, and one is marked.
- A reason isn't blank, and a reason or a reply has at most 1,000 characters.
- Only an admin sets someone else's name.

## What's only tested

- No other route gives away those secrets or an email address, no class sees another's data, and only admins manage accounts (src/access.tests).
- src/model.tests plays generated lessons, and compares them with a plain model. That covers a student's view of their own answers, score, tries and appeals, and the teacher's Progress, their list of appeals, how many chose each choice and which teams worked an answer out.
- Writing questions, opening a finished draft and reading a typed class code are only tested. So is the rest of dealing, such as counting the students and adding enough teams, and the rest of pasting, such as telling where a question begins and which kind each line is.
- Everything on the page is only tested, including its totals, its averages, the chart, the CSV and the example above (src/readme.tests). So is what happens with lost replies, old screens, races and crashes.
- test/lecture_hall.py has 96 students take the largest quiz at once, on the built server, and then again with 600 of the longest appeals and replies, and once more while 84 of them are moved. It calls the server directly, so it doesn't measure that many open pages.

This runs the proofs and then the tests, which also need Chromium and Python 3:

    stet prove --thorough && stet test --thorough --scripts

## Finding your way

The server is in src/. Start with state.stet for the data, access.stet for who may see it, and sheet.stet and scoring.stet for the quiz itself. routes.stet lists the files that have the page's calls, and facts.stet has the terms that claims use. The page is in site/src/, with a file for each screen.

The page uses Stet's look, data table, sortable lists, dialogs, menus, tabs, toasts and tooltips. It leaves out the combobox, since a board shows all the teams at once where a MultiSelect shows one, and shortcuts, since a stray key shouldn't spend a try. It leaves out the code view too, since a question mixes prose with code, and nothing marks which is which. Progress moves a student with a menu and not a sortable list, so that a slip of the finger can't show them another team's sheet. Stet has no part for charts, so those are drawn by hand.

## Putting it online
Stet's pages are experimental. After a change to the saved types, run `stet accept` and commit saved/. The server upgrades data from before there were moves as it starts, and a release that old then refuses it, so take a backup before you upgrade.

For a hosting service, run `stet release --verify --target x86_64-linux-gnu` and then `stet deploy docker`, which adds a Dockerfile and out/backup. Ship everything in out/, and give it these settings. `stet doc DEPLOY BACKUPS` has the rest.
- HOST=0.0.0.0 serves other machines, and PORT is 8080 by default. HOSTS lists the names that people call it by, separated by commas, such as notes.example.com or a router's nas.lan or nas.fritz.box. The server refuses any other, apart from an address or a local name such as localhost.
- STET_BEHIND_PROXY=https says that a proxy in front of it handles TLS. With no proxy, as on a local network, set it to `none`. Passwords and cookies then travel unencrypted.
- DATA is the folder that it saves in, which has to be on a disk that lasts. After the first start, set DATA_THERE=1, so that it won't start empty if that disk is missing. Back it up with `out/backup --from FOLDER --to NEW_FOLDER`, and never with cp.
- ADMIN_EMAIL and ADMIN_PASSWORD add an admin. Use an address that's yours, since its mail can reset the password. If no admin can sign in, a new address adds another.
- SMTP is the mail relay's HOST:PORT, and SMTP_LOGIN is user:password@HOST if it needs a login. MAIL_FROM is the sender's address, and SITE_URL is where a mail's links lead.
