// What's claimed of every meeting that a query returns.
part of meetings

// The student is one of its pair, and it shows the pair's plan, number of trades and agenda, and
// whether it's open and what's in its way.
pub spec fn is_right(shown: OwnMeeting, db: State, student_id: Str, now: Moment) -> Bool {
  opaque

  exam_id = shown.terms.exam_id
  saved = db.saved_meeting((exam_id, shown.terms.id)) else return false
  is_host = saved.host.student_id == student_id
  partner_id = if is_host { saved.guest.student_id } else { saved.host.student_id }
  (is_host or saved.guest.student_id == student_id)
    and (shown.terms.plan == saved.plan and shown.terms.stage == saved.stage)
    and shown.trades == db.trades_with(exam_id, student_id, partner_id)
    and is_agenda(shown.turns, db, exam_id, saved, is_host, now)
    and (shown.status is :no_turns) == (saved.stage is :agreed and shown.turns.size == 0)
    and shown.is_open == is_still_on(saved, shown.turns, now)
    and shown.partner_cant_come == (shown.is_open and db.disabled_since.has(partner_id))
    and (shown.obstacle is some(:exam_before_start | :exam_before_end))
      == (shown.is_open
        and db.exams.row(exam_id) is some(exam)
        and (exam.details.starts <= saved.plan.starts or exam.details.starts < saved.plan.ends()))
    and says_if_it_clashes(shown, db, saved, now)
}

// An open invitation that clashes needs a new time, and nothing else is said to clash.
spec fn says_if_it_clashes(shown: OwnMeeting, db: State, saved: Meeting, now: Moment) -> Bool {
  clashes = shown.is_open
    and saved.stage is :proposed(_)
    and not db.rows().are_free((shown.terms.exam_id, shown.terms.id), saved, now)
  if clashes { shown.obstacle is not none } else { shown.obstacle is not some(:clash(_)) }
}

// A meeting is open until it starts and the last of the turns that are shown has ended, unless it's
// called off or a turn has been marked, even if that was undone.
pub spec fn is_still_on(saved: Meeting, turns: [Turn], now: Moment) -> Bool {
  has_time_left = now < saved.plan.starts or turns.any(turn => now < turn.ends)
  match saved.stage {
    :proposed(_) => has_time_left
    :agreed => has_time_left
      and saved.host.answers.size + saved.guest.answers.size == 0
      and saved.host.undone.size + saved.guest.undone.size == 0
    :declined(_) | :canceled(_) => false
  }
}

// `is_host` says which of the two is reading it.
pub spec fn is_agenda(
  turns: [Turn],
  db: State,
  exam_id: Str,
  saved: Meeting,
  is_host: Bool,
  now: Moment,
) -> Bool {
  opaque

  if saved.stage is not :agreed { return turns.size == 0 }

  exam = db.exams.row(exam_id) else return false
  host = db.saved_marks(exam_id, saved.host.student_id) else return false
  guest = db.saved_marks(exam_id, saved.guest.student_id) else return false
  whole = agenda.Agenda { saved, exam, host, guest }
  are_due(turns, whole.all_due(), is_host)
    and (if whole.is_dated_by(now) {
      are_even(turns, is_host, now) and are_over_on_time(turns, now)
    })
    and turns.all(turn => turn.ends <= saved.plan.ends())
    and turns.all(turn => exam.topics.any(it => it.id == turn.topic_id and it.title == turn.title))
    and every turn in turns {
      if turn.is_yours == is_host {
        is_fair_to_ask(turn, host, saved.guest.answers)
      } else {
        is_fair_to_ask(turn, guest, saved.host.answers)
      }
    }
}

spec fn are_due(turns: [Turn], due: [(meeting.Side, Text, Moment)], is_host: Bool) -> Bool {
  turns.size == due.size and every i in 0..turns.size {
    turns[i].topic_id == due[i].1
      and turns[i].is_yours == ((due[i].0 is :host) == is_host)
      and turns[i].starts == due[i].2
  }
}

// Each turn that isn't over is next to one that the other person gives. The host's is first, so the
// guest's can run alone once the time for that has passed.
spec fn are_even(turns: [Turn], is_host: Bool, now: Moment) -> Bool {
  every i in 0..turns.size {
    is_hosts = turns[i].is_yours == is_host
    other = if is_hosts { i + 1 } else { i - 1 }
    turns[i].is_over
      or (0 <= other < turns.size and turns[other].is_yours != turns[i].is_yours)
      or (not is_hosts and turns[i].starts <= now)
  }
}

spec fn are_over_on_time(turns: [Turn], now: Moment) -> Bool {
  every turn in turns {
    turn.is_over == (turn.answer is not none or turn.ends <= now)
  }
}

// Unless the turn is over, its teacher hasn't marked the topic as needed.
spec fn is_fair_to_ask(turn: Turn, teachers_marks: Marks, learners_answers: Marks) -> Bool {
  turn.answer == learners_answers.get(turn.topic_id)
    and (turn.is_over or teachers_marks.get(turn.topic_id) != :needed)
}

// ## What other people's meetings can't change, for privacy.stet

proof fn description_is_the_same(
  me: Student,
  a: State,
  b: State,
  own: Bookings,
  id: Str,
  saved: Meeting,
  now: Moment,
) {
  require me.is_from(a)
    and me.is_from(b)
    and identical(a.saved_meeting((me.exam_id, id)), some(saved))
  require saved.includes(me.id)
    and a.is_same_for(b, me.id)
    and a.is_same_for(b, saved.partner_of(me.id))
  claim if describe(a, me, own, id, now) returns first {
    if describe(b, me, own, id, now) returns second { identical(first, second) }
  }

  access.clash_is_the_same(me, a, b, id, saved, now)
  access.layout_is_the_same(me, a, b, id, saved, own, now)
}

pub proof fn one_is_the_same(
  user: User,
  now: Now,
  a: State,
  b: State,
  exam_id: Text,
  id: Text,
  partner_id: Str,
) {
  claim if a.is_same_for(b, user.id)
      and a.is_same_for(b, partner_id)
      and b.saved_meeting((exam_id, id))?.partner_of(user.id) == partner_id {
    if one(user, now, a, exam_id, id) returns first {
      if one(user, now, b, exam_id, id) returns second { identical(first, second) }
    }
  }

  if a.is_same_for(b, user.id)
      and a.is_same_for(b, partner_id)
      and b.saved_meeting((exam_id, id)) is some(saved)
      and saved.partner_of(user.id) == partner_id
      and saved.includes(user.id) {
    if access.student(a, user, exam_id) returns me {
      access.bookings_are_the_same(me, a, b, me.id, now)
      if me.bookings(a, now) returns own { description_is_the_same(me, a, b, own, id, saved, now) }
    }
  }
}
