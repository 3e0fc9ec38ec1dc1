# Notes

## Open questions about the spec
None.

## Rules that always hold
Who may see and do what:
- Anyone can create an account, and is then a student. Only an admin makes someone a teacher, or sees the list of accounts.
- Only a class's own teacher changes it, its teams and its quizzes, or sees its results and its list of appeals. That leaves out other teachers and admins.
- A student gets into a class only with its code, and doesn't choose their own team.
- A student sees no question until the quiz is open and they have a place in it. They don't learn its right answer, even by trying to appeal, until their team has found it or the quiz is closed.
- No student sees what another answered alone, or another team's sheet, its appeals or the replies to them.
- Nobody learns another person's email address, except an admin, or the teacher of a class that the person joined.

Quizzes:
- A question has 2 to 5 choices, and exactly one is marked as right. Students see its text with the lines and indentation that its teacher wrote.
- Nothing that follows a pasted question's "Answer:" or "Explanation:" line ever becomes one of its choices.
- A quiz goes from draft to open to closed, and never back. Once it's open its questions don't change, and once it's closed no answer or sheet does.
- An open quiz can't be deleted, and nor can a class that has quizzes.

Teams:
- A team has at most 8 students. Everyone who has had a place in a quiz is on exactly one of its teams, and each of those keeps at least one member, even if that's an excused one.
- A team only waits for students who are in the class.
- Dealing never adds more teams than the students being placed need at the chosen size, once any smaller teams are filled to that size.
- A student who has been on a team that has made a try never leaves it, and never answers alone again. So nobody sees the tries of two teams in one quiz.
- Only the teacher moves a student, while the quiz is open and the student is in the class. A move changes nothing but that student's team in that quiz. One onto a team that has made a try needs the teacher to have been asked and to have agreed, however old their page is.

Alone:
- Only a student changes their own answers, and only until they hand in or are excused. Only they can hand in, and that's final.
- A student is only ever excused because their teacher chose to excuse them.

Together:
- A team's sheet opens only after every member has finished or been excused.
- Only a team's members try choices on its sheet, and a try is never changed or taken back.
- If two teammates press at once, only one try is spent, even if they chose on different questions.
- A try solves its question just when it's the marked choice. No try is spent on a question that the team has solved, or on a choice that it has already tried.
- Each try at a question is worth fewer points than the one before.

Appeals and rulings:
- While a quiz is open, any member of a team that has solved a question may appeal one of its wrong tries there, even an excused member.
- A team has one appeal for each question, which is never changed or withdrawn. If two teammates send at once, one stands.
- Only the teacher rules, and only once the quiz is closed. They can accept any choice but the marked one, appealed or not, and take it back. They can decline a waiting appeal.
- An appeal is upheld just while its choice is accepted. Otherwise it's declined if the teacher declined it, or else waiting.
- Accepting a choice counts the same for everyone, and never lowers a student's score or a team's points. No appeal or ruling changes an answer or a try, so taking back every accepted choice restores every result.

Results:
- An answer or a try counts as right just when its choice is marked or accepted. A team earns the points of its earliest such try, even if it never found the marked choice.
- The comparison with the best member counts only the team's first tries.
- The teacher sees every question where a member had a right answer but the team first chose a wrong one.

## Other rules that a user would notice
Classes:
- Placing students at random moves nobody who has a team, and makes a team larger rather than add one for a single student. It fills the smallest teams first, including any that the teacher has left empty.
- A student can't be removed from a class while a team is waiting for them. Once removed they see nothing of it, but their scores and appeals stay. If they join again they have no team in the class, and keep their place and answers in its quizzes.
- A teacher who is made a student, or disabled, loses their classes until an admin restores them. An open quiz of theirs goes on, but nobody can close it or excuse anyone.
- The form for joining a class says that its teacher will see the student's name and address. The board of teams shows an address only when the teacher asks for it, and Progress shows none, since both are projected.

Writing questions:
- A quiz has at most 50 questions, and no two choices of a question may read the same. A choice's runs of spaces are shown, and compared, as one.
- Every screen shows a question's text and its explanation with their spaces and tabs, and wraps a long line.
- A paste keeps the spaces and tabs that begin each line of a question's text, and ignores those that begin any other line or end one. It drops the question's number with the spaces around it.
- Beyond README.md's rules, a paste is refused if a question's text has a blank line in it, or a list in that text isn't numbered from 1. A refusal's line number counts blank lines and soft line breaks. If that line could be either more of an explanation or the start of a faulty question, the refusal says both.

Who is on a quiz's teams:
- A quiz starts with the teams that the class had when it was opened, so moving a student or deleting a team on the class's board only affects later quizzes. A student's quiz names their team in it, and so does their list of quizzes where that isn't their team in the class.
- A latecomer can be added to one of those teams, and doesn't form a new one. So if every team is full, they can't take part.
- A team that has made a try takes a latecomer only as excused, and a moved student only once they've handed in or been excused. Anyone else is refused, and stays where they were. A team whose sheet is open but has no try takes them, and waits again.
- A student who hasn't handed in can be excused. They may help on the sheet, but whatever they had answered is left out of every score and comparison. The excuse can be taken back until they've seen a try, while they're in the class.
- A moved student counts with their new team on every screen and in every result, and is listed last there. A try or an appeal that they began for their old team is refused.
- Moving someone to their own team changes nothing, even if it's full, and any other move that can't be made is refused with the reason. Only a move that would be made is asked about: if its team has made a try, the teacher is told that the student will see its answers, may change its verdict, and can't be moved again.
- In old data, a student may have been moved off a team that had made a try. They count as having seen one, and their tries and appeals stay with that team, in their name.

Scores:
- A student may hand in with blanks, which count as wrong. One who hadn't handed in when the quiz closed is scored on what they had answered, and is left out of the class's figures.
- A team's sheet doesn't wait for other teams, so one team may find the answers while another is still answering alone.
- The best member is the one with the most right answers. Level with them is a match, and not a win. A team gets no verdict if it hasn't tried every question, or if its members were all excused.
- The three averages in Results are over the teams that have a verdict, and there are none until a team has one. If they leave out anyone who handed in, Results says how many of those students they cover, and gives the average of them all.
- A student learns their own score once their team has found every answer, or the quiz is closed. They never see the comparison with the best member.
- In Scores and the CSV, a student's email address comes straight after their name, even once they've been removed from the class. Neither can run as a formula.

Appeals:
- A reply is optional, and both it and an appeal's reason keep their lines. A student whose appeal is refused is told why, and still has what they typed.
- The whole team sees its appeal, who sent it and how it stands. A reply only shows while the appeal is declined.
- A decline and its reply can't be changed. The teacher can still accept the choice, and taking that back makes the appeal declined again.
- Accepting a choice twice, or taking back one that isn't accepted, changes nothing. Either is refused for the marked choice.
- Wherever a closed quiz shows a right answer, it shows the accepted choices too, labelled "Accepted".

The teacher's tabs:
- Progress names nobody's answer or score, even once the quiz is closed. It shows only how many appeals have come in, and the list of quizzes how many are waiting.
- Closing a quiz leaves the teacher on the tab that they were on, and its confirmation says that it ends appeals.
- On a phone 390 pixels wide, all five of a quiz's tabs show whole.
