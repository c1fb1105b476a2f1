// A student's own list of topics.
import calls
import server/backend { Tx, User }
import server/private_rows { Private }
import ./access
import ./exam { Details }
import ./mark { Mark, Tally }
import ./meeting { Withdrawal }
import ./state { State }

pub data MarkedTopic { key id: Text, title: Text, mark: Mark?, class: Tally }
pub data Sheet { details: Details, topics: List<MarkedTopic> }

export query sheet(user: User, db: State, exam_id: Text) -> Sheet {
  claim succeeds == db.has_joined(exam_id, user.id)
  claim if succeeds {
    db.saved_marks(exam_id, user.id) is some(mine)
      and every topic in result.topics { topic.mark == mine.get(topic.id) }
  }

  me = access.student(db, user, exam_id)
  tallies = me.tallies(db)
  var topics = List<MarkedTopic>()
  for i, topic in me.exam.topics {
    topics.push(MarkedTopic {
      id: topic.id,
      title: topic.title,
      mark: me.mark(topic.id),
      class: tallies[i],
    })
  }

  Sheet { details: me.exam.details, topics }
}

// The topic comes first, since the page finds a call that's being saved by its first argument.
export mutation set(
  user: User,
  edit db: State,
  edit tx: Tx,
  topic_id: Text,
  exam_id: Text,
  chosen: Mark,
) {
  claim succeeds
    == (old db.has_joined(exam_id, user.id)
      and old db.exams.row(exam_id) is some(saved)
      and saved.topics.any(topic => topic.id == topic_id))

  // It sets that mark, and leaves the student's others alone.
  claim if succeeds {
    old db.saved_marks(exam_id, user.id) is some(was)
      and db.saved_marks(exam_id, user.id) is some(mine)
      and every id: Text {
        mine.get(id) == if id == topic_id { some(chosen) } else { was.get(id) }
      }
  }

  save(edit db, access.student(db, user, exam_id), topic_id, chosen, tx.now)
}

pub fn save(edit db: State, me: access.Student, topic_id: Str, chosen: Mark, now: Moment) {
  if me.exam.topic(topic_id) is none {
    fail calls.not_found("Your instructor has removed that topic.")
  }

  was_offered = me.mark(topic_id) == :can_explain
  if was_offered != (chosen is :can_explain) {
    note_withdrawal(edit db, me, topic_id, if was_offered { :at(now) } else { :before_start }, now)
  }

  var changed = copy me.marks
  changed[topic_id] = chosen
  db.marks.put((me.exam_id, me.id), Private(me.exam_id, changed))
}

// A meeting that has started has to remember what the old mark said.
fn note_withdrawal(
  edit db: State,
  me: access.Student,
  topic_id: Str,
  when: Withdrawal,
  now: Moment,
) {
  for id in me.meeting_ids(db) {
    var saved = me.meeting(db, id)
    if not saved.goes_by_offer(me.id, topic_id, now) { continue }
    saved.withdrawn[topic_id] = when
    db.put_meeting(me.exam_id, id, saved)
  }
}
