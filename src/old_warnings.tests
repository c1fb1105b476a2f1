import ./exam { Exam }
import ./helpers { four_turns_of, march, midterm }
import ./meeting { Meeting, Seat }
import ./outbox { News }

// Ann and Bo are to meet from 15:00 to 16:00 on Tuesday.
fn old_state(exam_starts: Moment) -> State {
  var db = State {}
  details = exam.Details { ..midterm(), starts: exam_starts }
  db.exams.insert("midterm", Exam { instructor_id: "ida", code: "", details })
  for id in ["ann", "bo"] { db.add_student("midterm", id) }
  (host, guest) = (Seat { student_id: "ann" }, Seat { student_id: "bo" })
  db.add_meeting("midterm", "1", Meeting { host, guest, plan: four_turns_of(15), stage: :agreed })
  db
}

fn warned_in(take db: State) -> Text {
  note_all(edit db, march(1, "09:00"))
  ["ann", "bo"].filter(id => db.outboxes.get(id) is some(box) and box.was_warned("1")).join(" ")
}

test "an old release warned a pair whose exam moved to their start, but not to before their end" {
  expect warned_in(old_state(march(2, "15:00"))) == "ann bo"
  expect warned_in(old_state(march(2, "15:01"))) == ""
}

test "it warned the partner of a disabled student, unless that's still held" {
  var db = old_state(midterm().starts)
  db.disabled_since.put("ann", march(1, "08:00"))
  expect warned_in(copy db) == "bo"

  held = News {
    event: :partner_disabled,
    text: "",
    sender_id: "ann",
    partner_id: "ann",
    exam_id: "midterm",
    meeting_id: "1",
  }

  db.outboxes.put("bo", Outbox { news: [held] })
  expect warned_in(db) == ""
}
