// These tests break each rule in `State.rules` on purpose. The mutations never do, so nothing else
// would notice if a rule were weakened or removed.
import ./exam { Details, Topic }
import ./mark { Mark }
import ./meeting { Plan, Seat, Trade }

fn exam_by(instructor_id: Str, code: Str = "ABCD-EFGH") -> Exam {
  details = Details { course: "Statistics", title: "Midterm", starts: Moment.epoch() + 240h }
  topics: List<Topic> = [
    Topic { id: "means", title: "Means" },
    Topic { id: "bayes", title: "Bayes" },
  ]
  Exam { instructor_id, code, details, topics }
}

fn set_marks(edit db: State, student_id: Str, means: Mark, bayes: Mark) {
  var marks = Map<Text, Mark>()
  marks["means"] = means
  marks["bayes"] = bayes
  db.marks.put(("midterm", student_id), Private("midterm", marks))
}

// Ida has set a midterm, for which Ann and Bo can make one trade.
fn sample_state() -> State {
  var db = State {}
  db.exams.insert("midterm", exam_by("ida", code: "2345-6789"))
  set_marks(edit db, "ann", :can_explain, :needed)
  set_marks(edit db, "bo", :needed, :can_explain)
  db
}

// Returns the rule that stops `user_id` from making this edit to `before`, if any does.
fn rule_against(user_id: Str, before: State, role: Int = 0, make_edit: fn(edit State)) -> Text? {
  var after = copy before, tx = saved_state.fake_tx(user_id, Moment.epoch(), role)
  make_edit(edit after)
  saved_state.run_rules(before, after, edit tx)
  tx.broken_rule.map(rule => "{rule.text()}")
}

// Returns whether the rules let `user_id` make this edit to the sample.
fn is_allowed(user_id: Str, role: Int = 0, make_edit: fn(edit State)) -> Bool {
  rule_against(user_id, sample_state(), role, make_edit) is none
}

test "only staff can set someone else's name" {
  expect is_allowed("ann", current => current.names.put("ann", "Ann"))
  expect not is_allowed("bo", current => current.names.put("ann", "Ann"))
  expect is_allowed("bo", Role.instructor.rank(), current => current.names.put("ann", "Ann"))
}

test "only an admin can disable or enable someone" {
  var disabled = sample_state()
  disabled.disabled_since.put("ann", Moment.epoch())
  for role in Role.all {
    disabling = rule_against("ida", sample_state(), role.rank(), db => {
      db.disabled_since.put("ann", Moment.epoch())
    })

    enabling = rule_against("ida", disabled, role.rank(), db => db.disabled_since.remove("ann"))
    expect (disabling is none) == (role is :admin) and (enabling is none) == (role is :admin)
  }
}

test "only an instructor has exams, and only they can change them" {
  rank = Role.instructor.rank()
  expect is_allowed("ida", rank, db => db.exams.put("final", exam_by("ida")))
  expect is_allowed("ida", rank, db => db.remove_exam("midterm"))
  expect not is_allowed("ann", db => db.exams.put("final", exam_by("ann")))
  expect not is_allowed("ivo", rank, db => db.exams.put("final", exam_by("ida")))
  expect not is_allowed("ivo", rank, db => db.exams.put("midterm", exam_by("ivo")))
  expect not is_allowed("ivo", Role.admin.rank(), db => db.remove_exam("midterm"))
}

test "only the learner can mark a topic" {
  expect is_allowed("ann", db => set_marks(edit db, "ann", :can_explain, :understood))
  expect not is_allowed(
    each("bo", "ida", ""),
    Role.admin.rank(),
    db => set_marks(edit db, "ann", :can_explain, :understood),
  )
}

test "only the learner can star a topic" {
  expect is_allowed("ann", db => db.put_stars("midterm", "ann", ["bayes"]))
  expect not is_allowed(
    each("bo", "ida", ""),
    Role.admin.rank(),
    db => db.put_stars("midterm", "ann", ["bayes"]),
  )
}

test "only a student or their instructor can take them out of an exam" {
  expect is_allowed(each("ann", "ida"), db => db.remove_student("midterm", "ann"))
  expect not is_allowed(
    each("bo", "ivo"),
    Role.admin.rank(),
    db => db.remove_student("midterm", "ann"),
  )
}

// ## Meetings

fn proposed() -> Meeting {
  Meeting {
    host: Seat { student_id: "ann" },
    guest: Seat { student_id: "bo" },
    plan: Plan { starts: Moment.epoch() + 24h, place: "The library" },
    stage: :proposed("ann"),
  }
}

fn agreed() -> Meeting {
  Meeting {
    ..proposed(),
    stage: :agreed,
    trades: [Trade { host_topic: "means", guest_topic: "bayes" }],
  }
}

fn started() -> Meeting {
  Meeting { ..agreed(), plan: Plan { ..agreed().plan, starts: Moment.epoch() - 1m } }
}

fn marked() -> Meeting {
  var saved = started()
  saved.guest.answers["means"] = :understood
  saved
}

fn undone() -> Meeting {
  var saved = marked()
  saved.undo_answer("bo", "means", Moment.epoch())
  saved
}

fn long_past(saved: Meeting) -> Meeting {
  Meeting { ..saved, plan: Plan { ..saved.plan, starts: Moment.epoch() - 24h } }
}

// The sample, with this meeting for the midterm.
fn sample_with(saved: Meeting?) -> State {
  var db = sample_state()
  if saved is some(it) { db.add_meeting("midterm", "1", it) }
  db
}

fn some_news() -> outbox.News {
  outbox.News {
    event: :lost,
    text: "",
    sender_id: "",
    partner_id: "",
    exam_id: "midterm",
    meeting_id: "1",
  }
}

// Returns the rule that stops `user_id` from making this change to a meeting, if any does.
fn broken_rule(
  user_id: Str,
  from: Meeting?,
  to: Meeting?,
  to_id: Str = "1",
  told: [Str] = ["ann", "bo"],
) -> Text? {
  rule_against(user_id, sample_with(from), db => {
    match to {
      some(saved) => db.put_meeting("midterm", to_id, saved)
      none => db.meetings.remove(("midterm", "1"))
    }

    for id in told { db.outboxes.put(id, Outbox { news: [some_news()] }) }
  })
}

test "only the two people in a meeting can change it" {
  rule = "only the two people in a meeting can change it"
  expect broken_rule(each("ann", "bo", "ida"), agreed(), none) is none
  expect broken_rule("cy", agreed(), none) == rule
  expect broken_rule("cy", none, proposed()) == rule
  expect broken_rule(each("cy", "ida"), proposed(), agreed()) == rule
  expect broken_rule("ann", agreed(), Meeting { ..agreed(), guest: Seat { student_id: "cy" } })
    == rule
}

test "nobody can agree to a meeting for someone else" {
  rule = "nobody can agree to a meeting for someone else"
  expect broken_rule("ann", none, proposed()) is none
  expect broken_rule("bo", proposed(), agreed()) is none
  expect broken_rule("ann", each(none, some(proposed())), agreed()) == rule
  expect broken_rule("bo", none, proposed()) == rule

  var elsewhere = agreed(), later = agreed(), longer = agreed()
  longer.plan.minutes += 1
  elsewhere.plan.place = "The pub"
  later.plan.starts += 1h
  expect broken_rule("bo", each(proposed(), agreed()), each(elsewhere, later, longer)) == rule
}

test "only the learner can say how a turn went" {
  rule = "only the learner can say how a turn went"
  var by_bo = started(), by_ann = started()
  by_bo.guest.answers["means"] = :understood
  by_ann.host.answers["bayes"] = :understood
  expect broken_rule("bo", started(), by_bo) is none
  expect broken_rule("ann", started(), by_bo) == rule
  expect broken_rule("bo", started(), by_ann) == rule
  expect broken_rule("ann", by_bo, started()) == rule
  expect broken_rule("ann", each(started(), marked()), undone()) == rule
}

test "a meeting that's declined, canceled, marked, expired or over stays closed" {
  rule = "a meeting that's closed stays as it was"
  declined = Meeting { ..proposed(), stage: :declined("bo") }
  canceled = Meeting { ..agreed(), stage: :canceled("bo") }
  revived = Meeting { ..proposed(), stage: :proposed("bo") }
  expect broken_rule("bo", each(proposed(), agreed()), revived) is none
  for closed in [
    copy declined,
    copy canceled,
    marked(),
    undone(),
    long_past(proposed()),
    long_past(agreed()),
  ] {
    expect broken_rule("bo", closed, revived) == rule
  }

  // Nor can it be reopened by erasing an answer, or be rewritten while it's closed.
  var restarted = marked()
  restarted.plan.starts = Moment.epoch()
  expect broken_rule("bo", each(marked(), undone()), started()) == rule
  expect broken_rule("bo", marked(), restarted) == rule
  expect broken_rule("bo", long_past(agreed()), long_past(canceled)) == rule
  expect broken_rule("bo", canceled, Meeting { ..canceled, trades: [] }) == rule
}

test "a learner can still mark a turn of a closed meeting, or correct or undo one" {
  var corrected = marked()
  corrected.guest.answers["means"] = :needed
  expect broken_rule("bo", marked(), each(corrected, undone())) is none
  expect broken_rule("bo", long_past(agreed()), long_past(marked())) is none
}

test "an answer is about a turn that its student was given" {
  rule = "an answer is about a turn that its student was given"
  var by_teacher = started(), by_other_teacher = started()
  by_teacher.host.answers["means"] = :understood
  by_other_teacher.guest.answers["bayes"] = :understood
  expect broken_rule("ann", started(), by_teacher) == rule
  expect broken_rule("bo", started(), by_other_teacher) == rule
  expect broken_rule("bo", started(), Meeting { ..marked(), stage: :proposed("bo") }) == rule
  expect broken_rule("bo", agreed(), Meeting { ..marked(), plan: agreed().plan }) == rule
}

test "a meeting is set for a time between now and the exam" {
  rule = "a meeting is set for a time between now and the exam"
  plan = Plan { ..proposed().plan, starts: exam_by("ida").details.starts }
  too_late = Meeting { ..proposed(), plan }
  expect broken_rule("ann", each(none, some(proposed())), each(too_late, long_past(proposed())))
    == rule
  expect broken_rule("bo", too_late, Meeting { ..agreed(), plan }) == rule
  expect broken_rule("bo", too_late, Meeting { ..too_late, stage: :declined("bo") }) is none
}

test "a meeting has to end by the exam's start" {
  rule = "a meeting is set for a time between now and the exam"
  plan = Plan { ..proposed().plan, starts: exam_by("ida").details.starts - 1h }
  (just_fits, too_long) =
    (Meeting { ..proposed(), plan }, Meeting { ..proposed(), plan: Plan { ..plan, minutes: 61 } })
  expect broken_rule("ann", none, just_fits) is none
  expect broken_rule("ann", each(none, some(just_fits)), too_long) == rule
  expect broken_rule("bo", too_long, Meeting { ..agreed(), plan: too_long.plan }) == rule
}

test "a plan is from two turns to four hours long" {
  (minutes, is_fair) = each((19, false), (20, true), (240, true), (241, false))
  saved = Meeting { ..proposed(), plan: Plan { ..proposed().plan, minutes } }
  expect broken_rule("ann", none, saved)
    == if is_fair { none } else { some(Text("a plan is from two turns to four hours long")) }
}

test "a plan is only proposed to someone who could accept it" {
  var before = sample_with(each(none, some(agreed())))
  match each(0, 1, 2) {
    0 => set_marks(edit before, "ann", :can_explain, :understood)
    1 => set_marks(edit before, "bo", :understood, :can_explain)
    else => before.disabled_since.put("bo", Moment.epoch())
  }

  expect rule_against("ann", before, db => db.put_meeting("midterm", "1", proposed()))
    == "a plan is only proposed to someone who could accept it"
}

test "an agenda is laid out with just the trades that fit" {
  rule = "an agenda is laid out with just the trades that fit"
  backward = Meeting { ..agreed(), trades: [Trade { host_topic: "bayes", guest_topic: "means" }] }
  expect broken_rule("bo", each(proposed(), agreed()), backward) == rule
  expect broken_rule("bo", proposed(), Meeting { ..agreed(), trades: [] }) == rule
}

test "an agenda isn't laid out with a topic that has been removed" {
  var before = sample_with(proposed())
  for (student_id, chosen) in [("ann", Mark.can_explain), ("bo", Mark.needed)] {
    var marks = open(before.marks.get(("midterm", student_id))) else panic("they've joined")
    marks["removed"] = chosen
    before.marks.put(("midterm", student_id), Private("midterm", marks))
  }

  saved = Meeting { ..agreed(), trades: [Trade { host_topic: "removed", guest_topic: "bayes" }] }
  expect rule_against("bo", before, db => db.put_meeting("midterm", "1", saved))
    == "an agenda is laid out with just the trades that fit"
}

test "no turn is laid out in the past" {
  (ago, is_in_time) = each((9m, true), (10m, false))
  updated = Meeting { ..agreed(), plan: Plan { ..agreed().plan, starts: Moment.epoch() - ago } }

  var outdated = copy updated
  outdated.trades += updated.trades
  expect broken_rule("bo", outdated, updated)
    == if is_in_time { none } else { some(Text("no turn is laid out in the past")) }
}

test "starting over takes no turn off an agenda" {
  var saved = moved(agreed(), -24h - 15m)
  saved.note_withdrawal("ann", "means", :at(Moment.epoch() - 1m))
  var before = sample_with(saved)
  is_offered_again = each(false, true)
  if not is_offered_again { stop_offering_means(edit before) }

  expect rule_against("bo", before, db => db.put_meeting("midterm", "1", moved(agreed(), -24h)))
    == if is_offered_again { none } else { some(Text("starting over takes no turn off an agenda")) }
}

test "a pair has one open meeting at a time" {
  expect broken_rule("ann", agreed(), proposed(), to_id: "2")
    == "a pair has one open meeting at a time"
  by_bo = Meeting {
    ..proposed(),
    host: proposed().guest,
    guest: proposed().host,
    stage: :proposed("bo"),
  }

  expect broken_rule("bo", proposed(), by_bo, to_id: "2") == "a pair has one open meeting at a time"
  declined = Meeting { ..proposed(), stage: :declined("bo") }
  expect broken_rule("ann", declined, proposed(), to_id: "2") is none
}

// Returns the rule that stops Bo's change, when one of the pair has `other` with Cy for the final.
fn broken_beside(other: Meeting, from: Meeting, to: Meeting) -> Text? {
  var before = sample_with(from)
  before.exams.insert("final", exam_by("ida"))
  before.add_meeting("final", "1", other)
  rule_against("bo", before, db => {
    db.put_meeting("midterm", "1", to)
    db.outboxes.put("ann", Outbox { news: [some_news()] })
  })
}

fn moved(saved: Meeting, by: Duration) -> Meeting {
  Meeting { ..saved, plan: Plan { ..saved.plan, starts: saved.plan.starts + by } }
}

test "nobody is booked for two meetings at once" {
  rule = "nobody is booked for two meetings at once"
  cy = Seat { student_id: "cy" }
  other = each(Meeting { ..agreed(), guest: cy }, Meeting { ..agreed(), host: cy })
  expect broken_beside(moved(other, each(-59m, 0m, 59m)), proposed(), agreed()) == rule
  expect broken_beside(moved(other, each(-1h, 1h)), proposed(), agreed()) is none
  expect broken_beside(Meeting { ..other, stage: :proposed("cy") }, proposed(), agreed()) is none
  expect broken_beside(moved(other, -23h - 1m), agreed(), moved(agreed(), -24h)) == rule

  // Two that overlapped before there was such a rule can still be updated.
  outdated = Meeting { ..agreed(), trades: [] }
  expect broken_beside(other, outdated, agreed()) is none
}

test "a student is told when someone else moves or ends their meeting" {
  rule = "a student is told when someone else moves or ends their meeting"
  at_once = Meeting { ..agreed(), plan: Plan { ..agreed().plan, starts: Moment.epoch() } }
  changed = each(
    none,
    some(proposed()),
    some(Meeting { ..agreed(), stage: :canceled("ann") }),
    some(at_once),
  )
  expect broken_rule("ann", agreed(), changed, told: ["ann"]) == rule
  expect broken_rule("ann", agreed(), changed, told: ["bo"]) is none
  expect broken_rule("ida", agreed(), none, told: [each("ann", "bo")]) == rule
  expect broken_rule("ann", started(), at_once, told: []) is none
  expect broken_rule("ann", long_past(agreed()), none, told: []) is none
}

// Returns the rule that stops this edit from emptying the meeting's agenda, if any does.
fn broken_by_emptying(user_id: Str, saved: Meeting, warned: [Str], empty: fn(edit State)) -> Text? {
  rule_against(user_id, sample_with(saved), db => {
    empty(edit db)
    for id in ["ann", "bo"] {
      event: outbox.Event = if warned.has(id) { :no_turns } else { :exam_moved }
      db.outboxes.put(id, Outbox { news: [outbox.News { ..some_news(), event }] })
    }
  })
}

fn stop_offering_means(edit db: State) { set_marks(edit db, "ann", :needed, :needed) }

fn withdraw_means(edit db: State) {
  var saved = agreed()
  saved.note_withdrawal("ann", "means", :before_start)
  db.put_meeting("midterm", "1", saved)
}

fn remove_means(edit db: State) {
  var saved = exam_by("ida")
  _ = saved.topics.remove(0)
  db.exams.put("midterm", saved)
}

test "a student is told when someone else empties their agenda" {
  rule = "a student is told when someone else empties their agenda"
  expect broken_by_emptying("ann", agreed(), ["ann"], stop_offering_means) == rule
  expect broken_by_emptying("ann", agreed(), ["bo"], stop_offering_means) is none
  expect broken_by_emptying("ann", agreed(), ["ann"], withdraw_means) == rule
  expect broken_by_emptying("ida", agreed(), [each("ann", "bo")], remove_means) == rule
  expect broken_by_emptying("ida", agreed(), ["ann", "bo"], remove_means) is none
  expect broken_by_emptying("ann", each(proposed(), started()), [], stop_offering_means) is none

  // If the clock is set back, a meeting that has closed can be still to start.
  expect broken_by_emptying("ida", moved(marked(), 1h), [], remove_means) is none
}

// Returns whether Ann may invite Bo for the midterm, when there are `count` of `earlier` already.
fn may_invite_after(count: Int, earlier: Meeting, exam_id: Str = "midterm") -> Bool {
  var before = sample_state()
  for i in 0..count { before.add_meeting(exam_id, "{i}", earlier) }
  rule_against("ann", before, db => db.add_meeting("midterm", "new", proposed())) is none
}

test "a student can only send so many invitations, however they ended" {
  earlier = each(
    Meeting { ..proposed(), stage: :canceled("ann") },
    Meeting { ..proposed(), guest: Seat { student_id: "cy" } },
    long_past(proposed()),
    marked(),
  )
  expect may_invite_after(199, earlier) and not may_invite_after(200, earlier)
  expect may_invite_after(200, earlier, exam_id: "final")
  expect may_invite_after(200, Meeting { ..earlier, host: earlier.guest, guest: earlier.host })
}

test "an exam takes its marks and meetings with it, and no other's" {
  var db = sample_state()
  for exam_id in ["midterm", "midterm 2"] { db.add_meeting(exam_id, "1", agreed()) }
  db.put_stars("midterm", "ann", ["bayes"])
  db.remove_exam("midterm")
  expect db.stars.size() == 0
  expect db.marks.size() == 0 and db.meetings.size() == 1 and db.meetings.has(("midterm 2", "1"))
}

// ## Invariants

test "no two of an exam's topics have the same id" {
  var twice = exam_by("ida")
  twice.topics.push(Topic { id: "means", title: "More means" })
  expect not is_allowed("ida", Role.instructor.rank(), db => db.exams.put("final", twice))
}

test "a meeting is between two of its exam's students" {
  rule = "a meeting is between two of its exam's students"
  stranger = Seat { student_id: "cy" }
  by_stranger = Meeting { ..proposed(), host: stranger, stage: :proposed("cy") }
  expect broken_rule("ann", none, Meeting { ..proposed(), guest: stranger }) == rule
  expect broken_rule("cy", none, by_stranger) == rule
}

test "a student's meetings leave with them" {
  leaver_id: Text = each("ann", "bo")
  expect rule_against("ida", sample_with(agreed()), db => db.marks.remove(("midterm", leaver_id)))
    == "a student's meetings leave with them"
}

test "an exam's marks are deleted with it" {
  expect not is_allowed("ida", Role.instructor.rank(), db => db.exams.remove("midterm"))
}

test "a star is on a topic that its student needs" {
  expect not is_allowed("ann", db => db.put_stars("midterm", "ann", ["means"]))
  expect not is_allowed("cy", db => db.put_stars("midterm", "cy", []))

  var before = sample_state()
  before.put_stars("midterm", "ann", ["bayes"])
  expect rule_against("ann", before, db => set_marks(edit db, "ann", :can_explain, :understood))
    == "a star is on a topic that its student needs"
}

test "no agenda has a topic twice" {
  var twice = Meeting { ..agreed(), stage: :canceled("bo") }
  twice.trades += agreed().trades
  expect broken_rule("bo", none, twice) == "no exam or agenda has a topic twice"
}
