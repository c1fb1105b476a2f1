// What an instructor does with their exams.
import calls
import server/backend { Staff, Tx }
import ./exam { Details, Exam }
import ./state { State }

export mutation create(staff: Staff, edit db: State, edit tx: Tx, details: Details) -> Text {
  check_is_ahead(details.starts, tx.now)
  id = tx.new_id()
  db.exams.insert(id, Exam { instructor_id: staff.id, details })
  id
}

fn check_is_ahead(starts: Moment, now: Moment) {
  if starts <= now {
    fail calls.invalid("That time has already passed.", field: "starts")
  }
}
