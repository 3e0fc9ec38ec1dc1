# Notes

## Open questions about the spec
None.

## Rules that always hold
Who may see and do what:
- Anyone can create an account, and is then a student. Only an admin makes someone a teacher, or sees the list of accounts.
- Only a class's own teacher changes it, its teams and its quizzes, or sees its results and its list of appeals. That leaves out other teachers and admins.
- A student gets into a class only with its code, and doesn't choose their own team.
- A student sees no question until the quiz is open and they have a place in it.
- A student doesn't learn a question's right answer until their team has found it, or the quiz is closed.
- No student sees what another answered alone, or another team's sheet.
- No student sees another team's appeals or the teacher's replies to them, or learns a right answer early by trying to appeal.
- Nobody learns another person's email address, except an admin, or the teacher of a class that the person joined.

Teams and quizzes:
- A team has at most 8 students, and a student is on only one team in a quiz.
- Dealing never adds more teams than the students being placed need at the chosen size, once any smaller teams are filled to that size.
- A team only waits for students who are in the class.
- Only the class's own teacher moves a student to another of a quiz's teams, only while it's open, and only a student who is still in the class.
- Everyone who had a place in a quiz is still on exactly one of its teams, and each of its teams keeps at least one member, even if that's an excused one.
- A move never changes a student's answers, their own score, or whether they're answering, handed in or excused. Nor does it change a team's tries, points or appeals, the class's teams or another quiz.
- No student sees the tries of two teams in one quiz, and a team that has made a try never loses a member. So nobody is moved once they've been on such a team. A move that an earlier release allowed stands, and the student's tries and appeals stay with the old team, in their name.
- Nobody is moved onto a team that has made a try unless the teacher has been asked and has agreed, however old their page is.
- A question has 2 to 5 choices, and exactly one is marked as right.
- Students see a question's text with the lines and indentation that its teacher wrote.
- Nothing that follows a pasted question's "Answer:" or "Explanation:" line ever becomes one of its choices. README.md has the rules for a paste, and their limit.
- A quiz goes from draft to open to closed, and never back.
- Once a quiz is open, its questions don't change, so everyone gets the same ones, alone and together. A different choice can only be marked in a copy.
- Once a quiz is closed, no answer or sheet changes, unless the whole quiz is deleted.
- An open quiz can't be deleted, and nor can a class that has quizzes.

Alone:
- Only a student can change their own answers, and only until they hand in or are excused.
- Only a student can hand in for themselves, and that's final. Only the teacher can excuse someone.
- A student is only ever excused because their teacher chose to excuse them.
- Nobody answers alone once they've been on a team that had made a try.

Together:
- A team's sheet opens only after every member has finished or been excused.
- Only a team's members try choices on its sheet, and a try is never changed or taken back.
- If two teammates press at once, only one try is spent, even if they chose on different questions.
- No try is spent on a choice that the team has already tried, or on a question that it has solved.
- A try solves its question just when it's the choice that the teacher marked.
- Each try at a question is worth fewer points than the one before.

Appeals and rulings:
- While a quiz is open, any member of a team that has solved a question may appeal one of its wrong tries there, even an excused member.
- A team has one appeal for each question, which is never changed or withdrawn. If two teammates send at once, one stands.
- Only the class's own teacher rules, and only once the quiz is closed. They can accept any choice but the marked one, appealed or not, and take it back. They can decline a waiting appeal.
- An appeal is upheld just while its choice is accepted. Otherwise it's declined if the teacher declined it, or else waiting.
- Accepting a choice never lowers a student's score or a team's points, and counts the same for everyone, whether or not they appealed.
- No appeal or ruling changes an answer or a try, so taking back every accepted choice restores every result.

Results:
- An answer or a try counts as right just when its choice is marked or accepted. The marked choice always stays right.
- A team earns the points of its earliest try that counts as right, even if it never found the marked choice.
- The comparison with the best member counts only the team's first tries.
- The teacher sees every question where a member had a right answer but the team first chose a wrong one.

## Other rules that a user would notice
- Placing students at random moves nobody who has a team, and makes a team larger rather than add one for a single student. It fills the smallest teams first, including any that the teacher has left empty.
- A quiz starts with the teams that the class had when it was opened. A move on the class's board only affects later quizzes, and a move on Progress only that quiz.
- A student who had no team then can be added to one. Once that team has made a try, they can only be added as excused, and can't be moved afterward. If the teacher chose to add them to answer alone, that's refused, and they still have no team.
- Latecomers don't form a new team. So if every team has begun, they get no score of their own, and if every team is full, they can't take part.
- A student who is moved counts with their new team on every screen and in every result, and is listed last there.
- Moving someone to the team that they're on changes nothing, even if it's full. Any other move that can't be made is refused with the reason.
- Before a move onto a team that has made a try, the teacher is told that the student will see its answers, may change its verdict, and can't be moved again. A move that would be refused anyway isn't asked about.
- A student who is still answering is refused a team that has made a try, until they've handed in or been excused.
- Moving a student who is still answering to a team whose sheet is open, but has no try, makes that team wait again.
- A try or an appeal that a student began for their old team is refused, and isn't made for the new one.
- A student's quiz names their team in it. So does their list of quizzes, where that isn't their team in the class.
- An excused student may help on the sheet, but whatever they had answered is left out of every score and comparison.
- An excuse can be taken back until the team's first try, unless the student has been removed from the class, or an earlier release moved them off a team that had made a try.
- A student may hand in with blanks, which count as wrong.
- A student who hadn't handed in when the quiz closed is scored on what they had answered, and is left out of the class's figures.
- A team's sheet doesn't wait for other teams, so one team may find the answers while another is still answering alone.
- The tries at a question are worth 5, 3, 2 and then 1 point, and the last choice left is worth nothing.
- The best member is the one with the most right answers. Level with them is a match, and not a win.
- A team gets no verdict if it hasn't tried every question, or if its members were all excused.
- The three averages in Results are over the teams that have a verdict, and there are none until a team has one. If they leave out anyone who handed in, Results says how many of those students they cover, and gives the average of them all.
- A student learns their own score once their team has found every answer, or the quiz is closed. They never see the comparison with the best member.
- An appeal needs a reason of up to 1,000 characters that isn't blank, and a reply is optional and as long. Both keep their lines.
- The whole team sees its appeal, who sent it and how it stands. A reply only shows while the appeal is declined.
- A student whose appeal is refused is told why, and still has what they typed.
- Closing a quiz leaves the teacher on the tab that they were on. Progress names nobody's answer or score, even then.
- Closing a quiz ends appeals, and its confirmation says so. Progress shows only how many have come in, and the list of quizzes how many are waiting, even while a quiz is open.
- A decline and its reply can't be changed. The teacher can still accept the choice, and taking that back makes the appeal declined again.
- Accepting a choice twice, or taking back one that isn't accepted, changes nothing. Either is refused for the marked choice.
- Wherever a closed quiz shows a right answer, it shows the accepted choices too, labelled "Accepted". A review still lists every try.
- Progress counts a question as solved only if the team found the marked choice, whatever is accepted later.
- A removed student's appeal stays. A copy of a quiz has no appeals or rulings, and deleting a quiz deletes both.
- Scores and the CSV have each student's email address, straight after their name, even once they've been removed from the class. Neither can run as a formula.
- The board of teams shows a student's address only when the teacher asks for it, and Progress shows none, since both are projected.
- The form for joining a class says that its teacher will see the student's name and address.
- A student can't be removed from a class while a team is waiting for them. Once removed they see nothing of it, but their scores stay. They can only join again with a new code.
- A quiz has at most 50 questions, and no two choices of a question may read the same.
- Every screen shows a question's text and its explanation with their spaces and tabs, and wraps a long line. A choice's runs of spaces are shown, and compared, as one.
- A paste keeps the spaces and tabs that begin each line of a question's text. It drops the question's number with the spaces around it, and any at the end of a line. An indented choice, "Answer:" or "Explanation:" line is still read as one.
- A paste is also refused, with the line's number, if a question's text has a blank line in it, or a list in its text isn't numbered from 1. Such a question can be typed.
- The line numbers in a paste's refusals count blank lines and soft line breaks. If a line could be either more of an explanation or the start of a faulty question, the refusal says both.
- A teacher who is made a student, or disabled, loses their classes until an admin restores them. An open quiz of theirs waits, since nobody else can close it or excuse anyone.
- On a phone 390 pixels wide, all five of a quiz's tabs show whole.
