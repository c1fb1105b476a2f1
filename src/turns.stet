// What two students do with their agenda once they've agreed to meet.
import calls { Seen }
import server/backend { Tx, User }
import ./access { Student }
import ./agenda
import ./clash
import ./invitations { Terms }
import ./mark { Mark }
import ./marks
import ./meeting { Meeting }
import ./meeting_mail
import ./meetings
import ./state { State }
import ./troubles
import ./meeting_rules

// Brings the agenda up to date with the pair's marks, stars and bookings.
export mutation lay_out_again(user: User, edit db: State, edit tx: Tx, seen: Seen<Terms>) {
  me = access.student(db, user, seen.value.exam_id)
  var saved = agreed_as_seen(db, me, seen, tx.now)
  invitations.check_can_trade(db, me, saved.partner_of(me.id))
  if saved.plan.is_past_first_turn(tx.now) {
    fail calls.invalid("The first turn's time has passed, so start over to update the agenda.")
  }

  saved.trades = me.lay_out(db, seen.value.id, saved, me.bookings(db, tx.now), tx.now)
  saved.forget_withdrawals()
  troubles.watch_turns(edit db, edit tx, me, draft => {
    draft.put_meeting(me.exam_id, seen.value.id, saved)
  })
}

// For a pair who sit down earlier or later than they planned.
export mutation start_now(user: User, edit db: State, edit tx: Tx, seen: Seen<Terms>) {
  me = access.student(db, user, seen.value.exam_id)
  var saved = agreed_as_seen(db, me, seen, tx.now)
  invitations.check_exam_is_ahead(me, tx.now)
  had = me.turns(db, saved, tx.now)
  if had.is_empty() {
    fail calls.invalid("This meeting has no turns left, so it can't be started.")
  }

  is_early = tx.now < saved.plan.starts
  saved.plan.starts = tx.now
  if me.exam.starts_before(saved.plan.ends()) {
    fail calls.invalid("Starting now would run past the exam's start.")
  }

  clash.check_both_are_free(db, me, seen.value.id, saved, tx.now)
  saved.forget_withdrawals()

  // A new start goes by today's marks and topics, so a turn that was taught or is owed could go.
  has = me.turns(db, saved, tx.now)
  if not had.all(
    turn => has.any(it => it.teacher == turn.teacher and it.topic.id == turn.topic.id)
  ) {
    fail calls.invalid(
      "Starting over would drop turns from your agenda. Carry on, or suggest a change."
    )
  }

  db.put_meeting(me.exam_id, seen.value.id, saved)
  if is_early {
    meeting_mail.tell_of_early_start(edit db, edit tx, me, seen.value.id, saved)
  } else {
    troubles.note_new_start(edit db, edit tx, seen.value.id, saved)
  }
}

// Records how a turn went for its learner, and makes that their mark for the topic.
export mutation answer(
  user: User,
  edit db: State,
  edit tx: Tx,
  topic_id: Text,
  exam_id: Text,
  id: Text,
  chosen: Mark,
) {
  claim if succeeds {
    db.saved_marks(exam_id, user.id) is some(mine) and mine.get(topic_id) == chosen
  }

  // These are what the proof of `State.rules` needs.
  claim if succeeds { db.rows().opens_nothing((old db).rows(), tx.now) }
  claim if succeeds { db.rows().only_marks((old db).rows(), user.id, tx.now) }
  claim if succeeds { db.keeps_others_marks(old db, exam_id, user.id) }
  claim if succeeds and (old db).rows().repeats_no_topic() {
    db.rows().holds_nothing_new((old db).rows(), tx.now)
  }

  me = access.student(db, user, exam_id)
  var saved = me.meeting(db, id)
  turn = meetings.turns_for(db, me, saved, tx.now).first_where(it => it.topic_id == topic_id)
    else fail calls.invalid("That topic isn't on this agenda. You can mark it under My topics.")
  if turn.is_yours {
    fail calls.forbidden("Only the learner can say whether a topic is clear.")
  }

  if tx.now < saved.plan.starts { fail calls.invalid("This meeting hasn't started yet.") }

  saved.give_answer(me.id, topic_id, chosen)
  db.put_meeting(exam_id, id, saved)
  spec answered = db
  marks.save(edit db, edit tx, me, topic_id, chosen)

  proof state.one_answer_holds_nothing_new(answered, old db, (exam_id, id), me.id, topic_id, tx.now)
  proof state.one_answer_keeps_the_rules(db, answered, old db, (exam_id, id), me.id, tx.now)
}

// Takes a learner's answer back, and marks its topic as needed. The meeting stays closed.
export mutation undo(
  user: User,
  edit db: State,
  edit tx: Tx,
  topic_id: Text,
  exam_id: Text,
  id: Text,
) {
  claim if succeeds {
    if (old db).saved_answer((exam_id, id), user.id, topic_id) is none {
      identical(db, old db)
    } else {
      db.is_after_undo(old db, (exam_id, id), user.id, topic_id)
    }
  }

  // These are what the proof of `State.rules` needs.
  claim if succeeds { db.rows().opens_nothing((old db).rows(), tx.now) }
  claim if succeeds { db.rows().only_marks((old db).rows(), user.id, tx.now) }
  claim if succeeds { db.keeps_others_marks(old db, exam_id, user.id) }
  claim if succeeds { db.rows().books_nobody_twice((old db).rows(), tx.now) }

  me = access.student(db, user, exam_id)
  var saved = me.meeting(db, id)
  if not saved.has_answer(me.id, topic_id) {
    if not saved.has_answer(saved.partner_of(me.id), topic_id) { return }
    fail calls.forbidden("Only the learner can undo their answer.")
  }

  had_let_go = not me.is_held_by(db, saved, tx.now)
  saved.undo_answer(me.id, topic_id, tx.now)

  // One of the two may have taken its time since it let them go.
  if had_let_go
      and me.is_held_by(db, saved, tx.now)
      and clash.describe(db, me, id, saved, tx.now) is some(why) {
    fail calls.invalid(
      "Undoing that would put this meeting back on. {why} You can undo it once its turn has ended."
    )
  }

  db.put_meeting(exam_id, id, saved)
  spec undone = db
  marks.save(edit db, edit tx, me, topic_id, :needed)

  proof state.one_answer_keeps_the_rules(db, undone, old db, (exam_id, id), me.id, tx.now)
}

fn agreed_as_seen(db: State, me: Student, seen: Seen<Terms>, now: Moment) -> Meeting {
  saved = invitations.as_seen(db, me, seen, now)
  if saved.stage is not :agreed { fail calls.invalid("You haven't both agreed to meet yet.") }
  saved
}
