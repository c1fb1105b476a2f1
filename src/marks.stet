// A student's own list of topics.
import calls
import server/backend { Tx, User }
import server/private_rows { Private }
import ./access
import ./exam { Details }
import ./mark { Mark, Tally }
import ./meeting { Withdrawal }
import ./meeting_rules
import ./state { State }
import ./troubles

pub data MarkedTopic { key id: Text, title: Text, mark: Mark?, is_starred: Bool, class: Tally }
pub data Sheet { details: Details, topics: List<MarkedTopic> }

export query sheet(user: User, db: State, exam_id: Text) -> Sheet {
  claim succeeds == db.has_joined(exam_id, user.id)
  claim if succeeds {
    db.saved_marks(exam_id, user.id) is some(mine)
      and every topic in result.topics { topic.mark == mine.get(topic.id) }
  }

  claim if succeeds {
    every topic in result.topics {
      topic.is_starred == db.is_starred(exam_id, user.id, topic.id)
    }
  }

  me = access.student(db, user, exam_id)
  (tallies, stars) = (me.tallies(db), me.stars(db))
  var topics = List<MarkedTopic>()
  for i, topic in me.exam.topics {
    topics.push(MarkedTopic {
      id: topic.id,
      title: topic.title,
      mark: me.mark(topic.id),
      is_starred: stars.has(topic.id),
      class: tallies[i],
    })
  }

  Sheet { details: me.exam.details, topics }
}

// The topic comes first, since the page finds a call that's being saved by its first argument.
export mutation set(
  user: User,
  edit db: State,
  edit tx: Tx,
  topic_id: Text,
  exam_id: Text,
  chosen: Mark,
) {
  claim succeeds
    == (old db.has_joined(exam_id, user.id)
      and old db.exams.row(exam_id) is some(saved)
      and saved.topics.any(topic => topic.id == topic_id))

  // It sets that mark, and leaves the student's others alone.
  claim if succeeds {
    old db.saved_marks(exam_id, user.id) is some(was)
      and db.saved_marks(exam_id, user.id) is some(mine)
      and every id: Text {
        mine.get(id) == if id == topic_id { some(chosen) } else { was.get(id) }
      }
  }

  // These are what the proof of `State.rules` needs.
  claim if succeeds { db.keeps_others_marks(old db, exam_id, user.id) }
  claim if succeeds { db.rows().opens_nothing((old db).rows(), tx.now) }
  claim if succeeds { db.rows().holds_nothing_new((old db).rows(), tx.now) }
  claim if succeeds { db.rows().only_withdraws((old db).rows(), user.id) }

  save(edit db, edit tx, access.student(db, user, exam_id), topic_id, chosen)
}

pub fn save(edit db: State, edit tx: Tx, me: access.Student, topic_id: Str, chosen: Mark) {
  proved require me.is_from(db)
  claim succeeds == me.exam.topics.any(topic => topic.id == topic_id)
  claim if succeeds {
    db.saved_marks(me.exam_id, me.id) is some(mine) and every id: Text {
      mine.get(id) == if id == topic_id { some(chosen) } else { me.marks.get(id) }
    }
  }

  claim if succeeds { db.rows().opens_nothing((old db).rows(), tx.now) }
  claim if succeeds { db.rows().holds_nothing_new((old db).rows(), tx.now) }
  claim if succeeds { db.rows().only_withdraws((old db).rows(), me.id) }
  claim if succeeds { db.keeps_others_marks(old db, me.exam_id, me.id) }
  claim if (me.mark(topic_id) == :can_explain) == (chosen is :can_explain) {
    identical(db.outboxes, (old db).outboxes)
  }

  if me.exam.topic(topic_id) is none {
    fail calls.not_found("Your instructor has removed that topic.")
  }

  spec before = db.rows()
  now = tx.now
  was_offered = me.mark(topic_id) == :can_explain
  if was_offered == (chosen is :can_explain) {
    put_mark(edit db, me, topic_id, chosen)
  } else {
    // Once a meeting has started, a new offer mustn't bring back a turn that was set aside. So it's
    // noted that the topic was off at the start, which is all that the old mark said.
    when: Withdrawal = if was_offered { :at(now) } else { :before_start }
    troubles.watch_turns(edit db, edit tx, me, draft => {
      note_withdrawal(edit draft, me, topic_id, when, now)
      put_mark(edit draft, me, topic_id, chosen)
    })
  }

  proof state.marking_opens_nothing(db.rows(), before, me.exam_id, me.id, topic_id, now)
}

fn put_mark(edit db: State, me: access.Student, topic_id: Str, chosen: Mark) {
  claim identical(db, State { ..old db, marks: db.marks, stars: db.stars })
  claim db.keeps_others_marks(old db, me.exam_id, me.id)
  claim db.saved_marks(me.exam_id, me.id) is some(mine) and every id: Text {
    mine.get(id) == if id == topic_id { some(chosen) } else { me.marks.get(id) }
  }

  stars = me.stars(db)
  if chosen is not :needed and stars.has(topic_id) {
    db.put_stars(me.exam_id, me.id, stars.filter(id => id != topic_id))
  }

  var changed = copy me.marks
  changed[topic_id] = chosen
  db.marks.put((me.exam_id, me.id), Private(me.exam_id, changed))
}

// A meeting that has started has to remember what the old mark said.
fn note_withdrawal(
  edit db: State,
  me: access.Student,
  topic_id: Str,
  when: Withdrawal,
  now: Moment,
) {
  claim succeeds
  claim identical(db, State { ..old db, meetings: db.meetings })
  claim every key: (Text, Text) {
    if key.0 == me.exam_id and (old db).is_in_meeting(key, me.id) {
      state.is_noted(db.meetings.row(key), (old db).meetings.row(key), me.id, topic_id, when, now)
    } else {
      identical(db.meetings.row(key), (old db).meetings.row(key))
    }
  }

  ids = me.meeting_ids(db)
  for done, id in ids {
    invariant identical(db, State { ..old db, meetings: db.meetings })
    invariant every key: (Text, Text) {
      if key.0 == me.exam_id and ids[..done].has(key.1) {
        state.is_noted(db.meetings.row(key), (old db).meetings.row(key), me.id, topic_id, when, now)
      } else {
        identical(db.meetings.row(key), (old db).meetings.row(key))
      }
    }

    prove not ids[..done].has(id)
    prove identical(db.meetings.row((me.exam_id, id)), (old db).meetings.row((me.exam_id, id)))
    var saved = me.meeting(db, id)
    prove identical((old db).saved_meeting((me.exam_id, id)), some(saved))
    if saved.goes_by_offer(me.id, topic_id, now) {
      saved.note_withdrawal(me.id, topic_id, when)
      spec noted = saved
      db.put_meeting(me.exam_id, id, saved)
      prove identical(db.saved_meeting((me.exam_id, id)), some(noted))
    }

    prove state.is_noted(
      db.meetings.row((me.exam_id, id)),
      (old db).meetings.row((me.exam_id, id)),
      me.id,
      topic_id,
      when,
      now,
    )
  }
}
