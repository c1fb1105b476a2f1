// How two students come to agree on a meeting, or call it off.
import calls { Edit, Seen }
import server/backend { Tx, User }
import /share/timing { max_minutes }
import ./access { Student }
import ./account
import ./clash { check_both_are_free }
import ./meeting { max_invitations, Meeting, Plan, Seat, Stage }
import ./meeting_mail { tell_partner }
import ./meeting_rules
import ./state { State }

// What someone had in front of them when they decided.
pub data Terms { exam_id: Text, id: Text, plan: Plan, stage: Stage }

pub fn Terms.new(exam_id: Str, id: Str, saved: Meeting) -> Terms {
  Terms { exam_id, id, plan: saved.plan, stage: saved.stage }
}

// Returns the meeting's id.
export mutation invite(
  user: User,
  edit db: State,
  edit tx: Tx,
  exam_id: Text,
  partner_id: Text,
  plan: Plan,
) -> Text {
  me = access.student(db, user, exam_id)
  check_can_trade(db, me, partner_id)
  if me.open_meeting_with(db, partner_id, tx.now) is not none {
    name = account.name_of(db, partner_id)
    fail calls.invalid(
      "You and {name} already have an invitation or a meeting. It's under Meetings."
    )
  }

  check_time(me, plan, tx.now)
  if db.invitations_sent(exam_id, me.id) >= max_invitations {
    fail calls.invalid(
      "You've sent {max_invitations} invitations for this exam, which is the limit. Your classmates can still invite you."
    )
  }

  id = tx.new_id()
  (host, guest) = (Seat { student_id: me.id }, Seat { student_id: partner_id })
  proposed = Meeting { host, guest, plan, stage: :proposed(me.id) }
  check_both_are_free(db, me, id, proposed, tx.now)
  db.add_meeting(exam_id, id, proposed)
  tell_partner(edit db, edit tx, me, id, proposed)
  id
}

export mutation accept(user: User, edit db: State, edit tx: Tx, seen: Seen<Terms>) {
  me = access.student(db, user, seen.value.exam_id)
  var saved = as_seen(db, me, seen, tx.now)
  me.check_is_asked(saved)
  check_can_trade(db, me, saved.partner_of(me.id))
  if me.exam.has_started(saved.plan.starts) {
    fail calls.invalid("The exam has moved, and is now before this meeting. Suggest another time.")
  }

  if me.exam.starts_before(saved.plan.ends()) {
    fail calls.invalid("This meeting would run past the exam's start. Suggest another time.")
  }

  check_both_are_free(db, me, seen.value.id, saved, tx.now)
  spec was = saved
  saved.stage = :agreed
  saved.trades = me.lay_out(db, seen.value.id, saved, me.bookings(db, tx.now), tx.now)
  prove meeting_rules.keeps_others_answers(was, saved, me.id)

  // Nobody is held to a time or a place that they didn't see.
  prove saved.plan == seen.value.plan
  db.put_meeting(me.exam_id, seen.value.id, saved)
  tell_partner(edit db, edit tx, me, seen.value.id, saved)
}

// Declines an invitation, takes one back, or cancels a meeting.
export mutation call_off(user: User, edit db: State, edit tx: Tx, seen: Seen<Terms>) {
  me = access.student(db, user, seen.value.exam_id)
  var saved = as_seen(db, me, seen, tx.now)
  saved.stage = if me.is_asked(saved) { :declined(me.id) } else { :canceled(me.id) }
  db.put_meeting(me.exam_id, seen.value.id, saved)
  tell_partner(edit db, edit tx, me, seen.value.id, saved)
}

// Suggests another plan, which the other person then has to accept.
export mutation suggest(
  user: User,
  edit db: State,
  edit tx: Tx,
  exam_id: Text,
  id: Text,
  change: Edit<Plan>,
) -> Plan {
  me = access.student(db, user, exam_id)
  saved = me.meeting(db, id)
  check_is_open(db, me, saved, tx.now)
  check_can_trade(db, me, saved.partner_of(me.id))
  plan = change.over(saved.plan)
  if plan == saved.plan { fail calls.invalid("That's the plan that you already have.") }
  check_time(me, plan, tx.now)
  spec was = saved
  var proposed = Meeting { ..saved, plan, stage: :proposed(me.id), trades: [] }
  proposed.forget_withdrawals()
  check_both_are_free(db, me, id, proposed, tx.now)
  prove meeting_rules.keeps_others_answers(was, proposed, me.id)
  prove meeting_rules.has_fitting_answers(was, proposed, tx.now)
  prove not meeting_rules.has_new_agenda(was, proposed)
  db.put_meeting(exam_id, id, proposed)
  tell_partner(edit db, edit tx, me, id, proposed)
  plan
}

// Returns the meeting, if it's still open and is as the student saw it.
pub fn as_seen(db: State, me: Student, seen: Seen<Terms>, now: Moment) -> Meeting {
  claim if succeeds {
    result.plan == seen.value.plan and result.stage == seen.value.stage
  }

  saved = me.meeting(db, seen.value.id)
  check_is_open(db, me, saved, now)
  seen.check_unchanged(Terms(me.exam_id, seen.value.id, saved))
  saved
}

fn check_is_open(db: State, me: Student, saved: Meeting, now: Moment) {
  if not me.is_open(db, saved, now) { fail calls.invalid(why_closed(saved.stage)) }
}

table why_closed(stage: Stage) -> Str {
  :proposed(_) => "The time for this invitation has passed. You can send a new one."
  :agreed      => "This meeting has already taken place."
  :declined(_) => "This invitation has been declined."
  :canceled(_) => "This meeting has been canceled."
}

pub fn check_can_trade(db: State, me: Student, partner_id: Str) {
  partner = me.classmate(db, partner_id)
    else fail calls.not_found("That classmate is no longer in this exam.")
  if partner.overlap.trade_count() == 0 {
    fail calls.invalid("You and {partner.name} have no even trade at the moment.")
  }
}

pub fn check_exam_is_ahead(me: Student, now: Moment) {
  if me.exam.has_started(now) { fail calls.invalid("This exam has already been held.") }
}

fn check_time(me: Student, plan: Plan, now: Moment) {
  claim succeeds
    == (now < plan.starts < me.exam.details.starts
      and plan.ends() <= me.exam.details.starts
      and 2 * plan.turn_minutes <= plan.minutes <= 240)

  check_exam_is_ahead(me, now)
  if plan.starts <= now {
    fail calls.invalid("That time has already passed.", field: "starts")
  }

  if me.exam.has_started(plan.starts) {
    fail calls.invalid("Choose a time before the exam.", field: "starts")
  }

  shortest = 2 * plan.turn_minutes
  if not (shortest <= plan.minutes <= max_minutes) {
    fail calls.invalid(
      "Choose from {shortest} minutes, which is two turns, up to {max_minutes}.",
      field: "minutes",
    )
  }

  if me.exam.starts_before(plan.ends()) {
    fail calls.invalid("That would run past the exam's start.", field: "starts")
  }
}
