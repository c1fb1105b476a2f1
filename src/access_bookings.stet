// Lays out a meeting by what each of its students has starred, and is to learn elsewhere. A partner
// is only shown which topics were chosen.
part of access

import ./choosing { Priorities }
import ./meeting { Side, Trade }

// For each topic that a student is to learn in a turn that isn't over, the ids of those meetings.
pub type Bookings { meeting_ids: Map<Text, List<Text>> }

pub fn Student.bookings(self, db: State, now: Moment) -> Bookings { @bookings_of(db, @id, now) }

// A proof can't compare two runs of a loop that reads the store, so this reads it first.
fn Student.bookings_of(self, db: State, learner_id: Str, now: Moment) -> Bookings {
  Bookings(db.agreed_keys(learner_id).map(key => (key.1, @to_learn(db, key, learner_id, now))))
}

// Takes each meeting's id, and the topics that it books.
fn Bookings.new(meetings: [(Text, List<Text>)]) -> Bookings {
  var meeting_ids = Map<Text, List<Text>>()
  for (id, topic_ids) in meetings {
    for topic_id in topic_ids { meeting_ids.get_or_insert(topic_id, []).push(id) }
  }

  Bookings { meeting_ids }
}

fn Student.to_learn(
  self,
  db: State,
  key: (Text, Text),
  learner_id: Str,
  now: Moment,
) -> List<Text> {
  if key.0 != @exam_id { return [] }
  saved = meeting_at(db, @reader, key)
  if saved.plan.ends() <= now { return [] }
  topics_to_come(@turns(db, saved, now), saved.side_of(learner_id).other())
}

fn topics_to_come(turns: [Turn], teacher: Side) -> List<Text> {
  turns.filter_map(turn => if turn.teacher == teacher and not turn.is_over {
    some(turn.topic.id)
  } else {
    none
  })
}

// Lays out the meeting that has this id. It's given the student's own bookings, so that a list of
// their meetings need only find those once.
pub fn Student.lay_out(
  self,
  db: State,
  id: Str,
  saved: Meeting,
  own: Bookings,
  now: Moment,
) -> List<Trade> {
  claim result.size <= saved.plan.room()
  claim if @is_from(db) and exam.have_distinct_ids(@exam.topics) {
    db.saved_marks(@exam_id, saved.host.student_id) is some(host)
      and db.saved_marks(@exam_id, saved.guest.student_id) is some(guest)
      and agenda.is_full(result, @exam.topics, host, guest, saved.plan.room())
  }

  (host, guest) = pair_marks(db, @reader, saved)
  partner_id = saved.partner_of(@id)
  mine = @priorities(db, @id, own, id)
  theirs = @priorities(db, partner_id, @bookings_of(db, partner_id, now), id)
  (host_wants, guest_wants) = if saved.side_of(@id) is :host {
    (mine, theirs)
  } else {
    (theirs, mine)
  }

  agenda.lay_out(@exam.topics, host, guest, saved.plan.room(), host_wants, guest_wants)
}

fn Student.priorities(
  self,
  db: State,
  learner_id: Str,
  bookings: Bookings,
  meeting_id: Str,
) -> Priorities {
  var booked = Set<Text>()
  for topic_id, ids in bookings.meeting_ids {
    if ids.any(id => id != meeting_id) { _ = booked.add(topic_id) }
  }

  Priorities { booked, starred: stars_of(db, @exam, @reader, learner_id) }
}
