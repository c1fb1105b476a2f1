// What an instructor does with their exams.
import calls { Edit, Seen }
import server/backend { After, Staff, Tx, User }
import ./access
import ./exam { Details, Exam, Topic }
import ./join_code
import ./meeting_mail
import ./roles { Role }
import ./state { State }
import ./troubles

pub data OwnExam { id: Text, code: Text, details: Details, topics: List<Topic> }

fn OwnExam.new(id: Str, saved: Exam) -> OwnExam {
  OwnExam { id, code: saved.code, details: saved.details, topics: saved.topics }
}

export query one(user: User, db: State, exam_id: Text) -> OwnExam {
  claim succeeds
    == (user.role >= Role.instructor.rank() and db.exams.row(exam_id)?.instructor_id == user.id)

  OwnExam(exam_id, access.own_exam(db, user, exam_id))
}

// A transaction can't draw a random code, so this does that first.
export mutation create(_: Staff, details: Details) -> After<NewExam, Text> {
  After(NewExam { details, code: join_code.draw() })
}

data NewExam { details: Details, code: Text }

NewExam is backend.Change {
  fn save(self, _: Staff, edit db: State, edit tx: Tx) -> Text {
    check_is_ahead(@details.starts, tx.now)
    id = tx.new_id()
    db.exams.insert(id, Exam { instructor_id: tx.user_id, code: @code, details: @details })
    id
  }
}

// For a code that has reached the wrong people. Those who have joined stay.
export mutation replace_code(_: User, exam_id: Text) -> After<NewCode, ()> {
  After(NewCode { exam_id, code: join_code.draw() })
}

data NewCode { exam_id: Text, code: Text }

NewCode is backend.Change {
  fn save(self, user: User, edit db: State, edit _tx: Tx) {
    saved = access.own_exam(db, user, @exam_id)
    db.put_exam(@exam_id, Exam { ..saved, code: @code })
  }
}

export mutation update(
  user: User,
  edit db: State,
  edit tx: Tx,
  exam_id: Text,
  change: Edit<Details>,
) -> Details {
  me = access.instructor(db, user, exam_id)
  details = change.over(me.exam.details)
  if details.starts != me.exam.details.starts {
    check_is_ahead(details.starts, tx.now)

    // If it's renamed too, the mail has the name that its students know.
    var moved = me.appointments(db, tx.now)
    for edit it in moved { it.move_exam(details.starts) }
    troubles.tell_of_move(edit db, edit tx, moved)
  }

  db.put_exam(exam_id, Exam { ..me.exam, details })
  details
}

export mutation delete(
  user: User,
  edit db: State,
  edit tx: Tx,
  exam_id: Text,
  seen: Seen<Details>,
) {
  me = access.instructor(db, user, exam_id)
  seen.check_unchanged(me.exam.details)
  meeting_mail.tell_of_deletion(edit db, edit tx, me.appointments(db, tx.now))
  db.remove_exam(exam_id)
}

fn check_is_ahead(starts: Moment, now: Moment) {
  if starts <= now {
    fail calls.invalid("That time has already passed.", field: "starts")
  }
}
