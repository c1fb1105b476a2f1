// A student's meetings, as they see them.
part meetings_facts

import server/backend { Now, User }
import ./access { Bookings, Student }
import ./account
import ./agenda
import ./clash
import ./invitations { Terms }
import ./mark { Mark, Marks }
import ./matching { Overlap }
import ./meeting { Meeting, Trade }
import ./state { State }

pub type Status =
  | your_reply
  | their_reply
  | expired
  | declined
  | canceled
  | upcoming
  | under_way
  | to_review
  | done
  | no_turns

// Why a plan needs a new time.
pub type Obstacle = exam_before_start | exam_before_end | clash(why: Text)

pub data Turn {
  key topic_id: Text,
  title: Text,
  is_yours: Bool,
  starts: Moment,
  ends: Moment,
  answer: Mark?,
  is_over: Bool,  // Whether it has ended or been marked.
}

pub data OwnMeeting {
  terms: Terms,
  exam: Text,
  partner: Text,
  status: Status,
  is_open: Bool,
  partner_cant_come: Bool,
  obstacle: Obstacle?,
  can_suggest: Bool,  // Whether the two could agree on any plan now.
  overlap: Overlap,   // What the two could trade by today's marks.
  trades: Int,
  // For an open invitation, those that it would have if it were accepted now.
  fitting: List<Trade>,
  turns: List<Turn>,  // The agenda, which is empty unless they've agreed.
  set_aside: Int,     // How many turns have left it since it was laid out.
  is_outdated: Bool,  // Whether it can be laid out again, and would then be different.
}

export query one(user: User, now: Now, db: State, exam_id: Text, id: Text) -> OwnMeeting {
  claim succeeds == (db.has_joined(exam_id, user.id) and db.is_in_meeting((exam_id, id), user.id))
  claim if succeeds {
    result.terms.exam_id == exam_id and result.terms.id == id and is_right(result, db, user.id, now)
  }

  me = access.student(db, user, exam_id)
  describe(db, me, me.bookings(db, now), id, now)
}

export query list(user: User, now: Now, db: State, exam_id: Text) -> List<OwnMeeting> {
  claim succeeds == db.has_joined(exam_id, user.id)
  claim if succeeds {
    every shown in result {
      shown.terms.exam_id == exam_id and is_right(shown, db, user.id, now)
    }
  }

  claim if succeeds {
    every id: Text {
      if db.is_in_meeting((exam_id, id), user.id) { result.any(shown => shown.terms.id == id) }
    }
  }

  describe_all(db, access.student(db, user, exam_id), now)
}

pub fn describe_all(db: State, me: Student, now: Moment) -> List<OwnMeeting> {
  proved require me.is_from(db)
  claim succeeds and every shown in result {
    shown.terms.exam_id == me.exam_id and is_right(shown, db, me.id, now)
  }

  bookings = me.bookings(db, now)
  me.meeting_ids(db).map(id => describe(db, me, bookings, id, now))
}

fn describe(db: State, me: Student, bookings: Bookings, id: Str, now: Moment) -> OwnMeeting {
  proved require me.is_from(db)
  claim succeeds == db.is_in_meeting((me.exam_id, id), me.id)
  claim if succeeds {
    result.terms.exam_id == me.exam_id
      and result.terms.id == id
      and is_right(result, db, me.id, now)
  }

  saved = me.meeting(db, id)
  partner_id = saved.partner_of(me.id)
  overlap = tradable_overlap(db, me, partner_id)
  turns = turns_for(db, me, saved, now)
  (is_agreed, is_open) = (saved.stage is :agreed, me.is_open(db, saved, now))
  set_aside = if is_agreed { 2 * saved.trades.size - turns.size } else { 0 }
  can_lay_out = is_open and overlap.trade_count() > 0 and not saved.plan.is_past_first_turn(now)
  fresh: List<Trade> = if can_lay_out { me.lay_out(db, id, saved, bookings, now) } else { [] }
  OwnMeeting {
    terms: Terms(me.exam_id, id, saved),
    exam: me.exam.full_title(),
    partner: account.name_of(db, partner_id),
    status: status(me, saved, turns, now),
    is_open,
    partner_cant_come: is_open and db.disabled_since.has(partner_id),
    obstacle: if is_open { obstacle(db, me, id, saved, now) } else { none },
    can_suggest: is_open and overlap.trade_count() > 0 and not me.exam.has_started(now),
    trades: overlap.trade_count(),
    set_aside,
    is_outdated: is_agreed and can_lay_out and (set_aside > 0 or fresh != saved.trades),
    fitting: if is_agreed { [] } else { fresh },
    overlap,
    turns,
  }
}

fn obstacle(db: State, me: Student, id: Str, saved: Meeting, now: Moment) -> Obstacle? {
  if me.exam.has_started(saved.plan.starts) { return :exam_before_start }
  if me.exam.starts_before(saved.plan.ends()) { return :exam_before_end }
  if saved.stage is :agreed { return none }
  :clash(try clash.describe(db, me, id, saved, now))
}

// An old meeting mustn't show more of a classmate's marks than the ranking does.
fn tradable_overlap(db: State, me: Student, partner_id: Str) -> Overlap {
  if me.classmate(db, partner_id) is some(partner) and partner.overlap.trade_count() > 0 {
    return partner.overlap
  }

  Overlap { gives: [], gets: [] }
}

pub fn turns_for(db: State, me: Student, saved: Meeting, now: Moment) -> List<Turn> {
  claim if me.is_from(db) {
    is_agenda(result, db, me.exam_id, saved, saved.host.student_id == me.id, now)
  }

  claim if me.is_from(db) {
    db.rows().is_open(me.exam_id, saved, now) == is_still_on(saved, result, now)
  }

  claim saved.stage is :agreed or result.is_empty()
  claim every turn in result {
    is_hosts = turn.is_yours == (saved.host.student_id == me.id)
    agenda.has_turn(saved, if is_hosts { :host } else { :guest }, turn.topic_id)
  }

  if saved.stage is not :agreed { return [] }
  my_side = saved.side_of(me.id)
  var turns = List<Turn>()
  for turn in me.turns(db, saved, now) {
    turns.push(Turn {
      topic_id: turn.topic.id,
      title: turn.topic.title,
      is_yours: turn.teacher == my_side,
      starts: turn.starts,
      ends: turn.ends,
      answer: turn.answer,
      is_over: turn.is_over,
    })
  }

  turns
}

fn status(me: Student, saved: Meeting, turns: [Turn], now: Moment) -> Status {
  match saved.stage {
    :proposed(_) if saved.plan.starts <= now => :expired
    :proposed(_) => if me.is_asked(saved) { :your_reply } else { :their_reply }
    :declined(_) => :declined
    :canceled(_) => :canceled
    :agreed if turns.is_empty() => :no_turns
    :agreed if now < saved.plan.starts => :upcoming
    :agreed if turns.all(turn => turn.answer is not none) => :done
    :agreed if turns.any(turn => now < turn.ends) => :under_way
    :agreed if turns.any(turn => not turn.is_yours and turn.answer is none) => :to_review
    :agreed => :done
  }
}
