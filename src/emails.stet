// Students' email addresses, by which their teacher tells namesakes apart. They have queries of
// their own, so that a screen that's projected isn't sent them.
import server/backend { Request, User }
import ./access
import ./state { database }

export query of_student(user: User, request: Request, class_id: Text, student_id: Text) -> Text {
  accounts = database.members()
  database.read(request, db => access.student_email(db, accounts, user, class_id, student_id))
}

// The address of everyone who is on one of the quiz's teams, by their id.
export query in_quiz(user: User, request: Request, quiz_id: Text) -> Map<Text, Text> {
  accounts = database.members()
  database.read(request, db => access.quiz_emails(db, accounts, user, quiz_id))
}
