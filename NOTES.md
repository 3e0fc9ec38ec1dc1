# Notes

## Open questions about the spec
- **How many points is a try worth?** The brief only says "fewer". Here it's 5, 3, 2 and then 1, and nothing for the last choice left.
- **Does an excused student count as a member?** They may help on the sheet, but whatever they had answered is left out of every score and comparison.
- **What if a team hasn't tried every question?** It gets no verdict, since it would be compared on fewer questions than its members. Nor does a team whose members were all excused.
- **When does a student learn their own score?** Once their team has found every answer, or the quiz is closed. They never see the comparison with the best member, which would give away a teammate's score.
- **What if the teacher marked the wrong choice as right?** It can't be corrected once the quiz is open, since teams have spent tries by it. They can copy the quiz and correct the copy.
- **Is "at once" about one question, or the whole sheet?** The whole sheet. Two presses on different questions spend one try too.
- **May one team find the answers while other teams are still answering alone?** It may, so a student with a friend or a second account on a faster team can learn them before handing in. The alternative is to open no sheet until the whole class is ready.
- **How does a teacher know who has joined?** Only by the names that students chose, which can repeat, so a second account is hard to spot. The alternative is to show the teacher their email addresses.
- **What if no team can wait for a latecomer?** If every team has begun, they get no score of their own, and if every team is full, they can't take part. If a team makes its first try just as the teacher adds them, they're excused for good, with no warning. The alternatives are to let latecomers form a new team, and to refuse that late addition.
- **Who closes a quiz whose teacher has been demoted or disabled?** Nobody can, or excuse anyone, until an admin restores them. The alternative is to let an admin hand the class to another teacher.
- **How much may a teacher store?** There's no limit, so a teacher could fill the server's memory for everyone. A thousand copies of a long quiz take about 260 MB. The alternative is a quota of quizzes.
- **Does a question need indentation, as a program would?** Students are shown its line breaks, but not the spaces that begin a line.

## Rules that always hold
Who may see and do what:
- Anyone can create an account, and is then a student. Only an admin makes someone a teacher, or sees the list of accounts.
- Only a class's own teacher changes it, its teams and its quizzes, or sees its results. That leaves out other teachers and admins.
- A student gets into a class only with its code, and doesn't choose their own team.
- A student sees no question until the quiz is open and they have a place in it.
- A student doesn't learn a question's right answer until their team has found it, or the quiz is closed.
- No student sees what another answered alone, or another team's sheet.

Teams and quizzes:
- A team has at most 8 students, and a student is on only one team in a quiz.
- A team only waits for students who are in the class.
- A question has 2 to 5 choices, and exactly one is right.
- A quiz goes from draft to open to closed, and never back.
- Once a quiz is open, its questions don't change, so everyone gets the same ones, alone and together.
- Once a quiz is closed, no answer or sheet changes, unless the whole quiz is deleted.
- An open quiz can't be deleted, and nor can a class that has quizzes.

Alone:
- Only a student can change their own answers, and only until they hand in or are excused.
- Only a student can hand in for themselves, and that's final. Only the teacher can excuse someone.

Together:
- A team's sheet opens only after every member has finished or been excused.
- Only a team's members try choices on its sheet, and a try is never changed or taken back.
- If two teammates press at once, only one try is spent.
- No try is spent on a choice that the team has already tried, or on a question that it has solved.
- A try counts as right just when it's the choice that the teacher marked.
- Each try at a question is worth fewer points than the one before.

Results:
- The comparison with the best member counts only the team's first tries.
- The teacher sees every question where a member had the right answer but the team first chose another.

## Other rules that a user would notice
- Placing students at random moves nobody who has a team, and makes a team larger rather than add one for a single student. It fills the smallest teams first, including any that the teacher has left empty.
- A quiz keeps the teams that the class had when it was opened. Later moves only affect later quizzes.
- A student who had no team then can be added to one. If that team has already made a try, they join it as excused.
- An excuse can be taken back until the team's first try, unless the student has been removed from the class.
- A student may hand in with blanks, which count as wrong.
- A student who hadn't handed in when the quiz closed is scored on what they had answered, and is left out of the class's figures.
- The best member is the one with the most right answers. Level with them is a match, and not a win.
- A student can't be removed from a class while a team is waiting for them. Once removed they see nothing of it, but their scores stay. They can only join again with a new code.
- A quiz has at most 50 questions, and no two choices of a question may read the same.
- A paste is refused, with the line's number, if a question's text or its explanation has a blank line in it, or a list in its text isn't numbered from 1. Such a question can be typed.
- A teacher who is made a student loses their classes until they're a teacher again.
