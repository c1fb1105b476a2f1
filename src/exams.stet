// What an instructor does with their exams.
import calls { Edit, Seen }
import server/backend { Staff, Tx }
import ./access
import ./exam { Details, Exam, Topic }
import ./state { State }

pub data OwnExam { id: Text, details: Details, topics: List<Topic> }

fn OwnExam.new(id: Str, saved: Exam) -> OwnExam {
  OwnExam { id, details: saved.details, topics: saved.topics }
}

export query one(staff: Staff, db: State, exam_id: Text) -> OwnExam {
  OwnExam(exam_id, access.own_exam(db, staff, exam_id))
}

export mutation create(staff: Staff, edit db: State, edit tx: Tx, details: Details) -> Text {
  check_is_ahead(details.starts, tx.now)
  id = tx.new_id()
  db.exams.insert(id, Exam { instructor_id: staff.id, details })
  id
}

export mutation update(
  staff: Staff,
  edit db: State,
  edit tx: Tx,
  exam_id: Text,
  change: Edit<Details>,
) -> Details {
  saved = access.own_exam(db, staff, exam_id)
  details = change.over(saved.details)
  if details.starts != saved.details.starts { check_is_ahead(details.starts, tx.now) }
  db.exams.put(exam_id, Exam { ..saved, details })
  details
}

export mutation delete(staff: Staff, edit db: State, exam_id: Text, seen: Seen<Details>) {
  seen.check_unchanged(access.own_exam(db, staff, exam_id).details)
  db.exams.remove(exam_id)
}

fn check_is_ahead(starts: Moment, now: Moment) {
  if starts <= now {
    fail calls.invalid("That time has already passed.", field: "starts")
  }
}
