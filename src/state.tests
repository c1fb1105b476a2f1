// These tests break each rule in `State.rules` on purpose. The mutations never do, so nothing else
// would notice if a rule were weakened or removed.
import ./exam { Details }

fn exam_by(instructor_id: Str) -> Exam {
  details = Details { course: "Statistics", title: "Midterm", starts: Moment.epoch() + 240h }
  Exam { instructor_id, details }
}

// Ida has set a midterm.
fn sample_state() -> State {
  var db = State {}
  db.exams.insert("midterm", exam_by("ida"))
  db
}

// Returns whether the rules let `user_id` make this edit to the sample.
fn is_allowed(user_id: Str, role: Int = 0, make_edit: fn(edit State)) -> Bool {
  before = sample_state()
  var after = copy before, tx = saved_state.fake_tx(user_id, Moment.epoch(), role)
  make_edit(edit after)
  saved_state.run_rules(before, after, edit tx)
  tx.broken_rule is none  // It's an Error, whose text() is the rule's message, or else its name.
}

test "only staff can set someone else's name" {
  expect is_allowed("ann", current => current.names.put("ann", "Ann"))
  expect not is_allowed("bo", current => current.names.put("ann", "Ann"))
  expect is_allowed("bo", Role.instructor.rank(), current => current.names.put("ann", "Ann"))
}

test "only an instructor has exams, and only they can change them" {
  rank = Role.instructor.rank()
  expect is_allowed("ida", rank, db => db.exams.put("final", exam_by("ida")))
  expect is_allowed("ida", rank, db => db.exams.remove("midterm"))
  expect not is_allowed("ann", db => db.exams.put("final", exam_by("ann")))
  expect not is_allowed("ivo", rank, db => db.exams.put("final", exam_by("ida")))
  expect not is_allowed("ivo", rank, db => db.exams.put("midterm", exam_by("ivo")))
  expect not is_allowed("ivo", Role.admin.rank(), db => db.exams.remove("midterm"))
}
