// Joining an exam, and leaving it.
import calls
import server/backend { Now, Tx, User }
import ./access
import ./account
import ./exam { Details }
import ./join_code
import ./meeting_mail
import ./state { State }

// What a link shows before someone decides to join.
pub data Preview { details: Details, instructor: Text }

export query preview(user: User, db: State, code: Text) -> Preview {
  (_, saved) = access.exam_to_join(db, user, join_code.tidy(code))
  Preview { details: saved.details, instructor: account.name_of(db, saved.instructor_id) }
}

// Returns the exam's id. Joining again changes nothing.
export mutation join(user: User, now: Now, edit db: State, code: Text) -> Text {
  (exam_id, saved) = access.exam_to_join(db, user, join_code.tidy(code))
  if db.marks.has((exam_id, user.id)) { return exam_id }
  if saved.has_started(now) {
    fail calls.invalid("That exam has already been held.", field: "code")
  }

  db.add_student(exam_id, user.id)
  exam_id
}

export mutation leave(user: User, edit db: State, edit tx: Tx, exam_id: Text) {
  me = access.student(db, user, exam_id)
  meeting_mail.tell_of_leaving(edit db, edit tx, me.id, me.appointments(db, tx.now))
  db.remove_student(exam_id, me.id)
}
