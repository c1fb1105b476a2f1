// These tests break each rule in `State.rules` on purpose. The mutations never do, so nothing else
// would notice if a rule were weakened or removed.
import ./exam { Details }
import ./mark { Mark }

fn exam_by(instructor_id: Str, code: Str = "ABCD-EFGH") -> Exam {
  details = Details { course: "Statistics", title: "Midterm", starts: Moment.epoch() + 240h }
  Exam { instructor_id, code, details }
}

fn set_marks(edit db: State, student_id: Str, means: Mark, bayes: Mark) {
  var marks = Map<Text, Mark>()
  marks["means"] = means
  marks["bayes"] = bayes
  db.marks.put(("midterm", student_id), Private("midterm", marks))
}

// Ida has set a midterm, for which Ann and Bo can make one trade.
fn sample_state() -> State {
  var db = State {}
  db.exams.insert("midterm", exam_by("ida", code: "2345-6789"))
  set_marks(edit db, "ann", :can_explain, :needed)
  set_marks(edit db, "bo", :needed, :can_explain)
  db
}

// Returns whether the rules let `user_id` make this edit to the sample.
fn is_allowed(user_id: Str, role: Int = 0, make_edit: fn(edit State)) -> Bool {
  before = sample_state()
  var after = copy before, tx = saved_state.fake_tx(user_id, Moment.epoch(), role)
  make_edit(edit after)
  saved_state.run_rules(before, after, edit tx)
  tx.broken_rule is none  // It's an Error, whose text() is the rule's message, or else its name.
}

test "only staff can set someone else's name" {
  expect is_allowed("ann", current => current.names.put("ann", "Ann"))
  expect not is_allowed("bo", current => current.names.put("ann", "Ann"))
  expect is_allowed("bo", Role.instructor.rank(), current => current.names.put("ann", "Ann"))
}

test "only staff can disable someone" {
  expect is_allowed(
    "ida",
    Role.instructor.rank(),
    db => db.disabled_since.put("ann", Moment.epoch()),
  )
  expect not is_allowed("bo", db => db.disabled_since.put("ann", Moment.epoch()))
}

test "only an instructor has exams, and only they can change them" {
  rank = Role.instructor.rank()
  expect is_allowed("ida", rank, db => db.exams.put("final", exam_by("ida")))
  expect is_allowed("ida", rank, db => db.exams.remove("midterm"))
  expect not is_allowed("ann", db => db.exams.put("final", exam_by("ann")))
  expect not is_allowed("ivo", rank, db => db.exams.put("final", exam_by("ida")))
  expect not is_allowed("ivo", rank, db => db.exams.put("midterm", exam_by("ivo")))
  expect not is_allowed("ivo", Role.admin.rank(), db => db.exams.remove("midterm"))
}

test "only the learner can mark a topic" {
  expect is_allowed("ann", db => set_marks(edit db, "ann", :can_explain, :understood))
  expect not is_allowed(
    each("bo", "ida", ""),
    Role.admin.rank(),
    db => set_marks(edit db, "ann", :can_explain, :understood),
  )
}

test "only a student or their instructor can take them out of an exam" {
  expect is_allowed(each("ann", "ida"), db => db.remove_student("midterm", "ann"))
  expect not is_allowed(
    each("bo", "ivo"),
    Role.admin.rank(),
    db => db.remove_student("midterm", "ann"),
  )
}
