// What's claimed of every meeting that a query returns.
part of meetings

// The student is one of its pair, and it shows the pair's plan, number of trades and agenda.
pub spec fn is_right(shown: OwnMeeting, db: State, student_id: Str) -> Bool {
  opaque

  exam_id = shown.terms.exam_id
  saved = db.saved_meeting((exam_id, shown.terms.id)) else return false
  is_host = saved.host.student_id == student_id
  partner_id = if is_host { saved.guest.student_id } else { saved.host.student_id }
  (is_host or saved.guest.student_id == student_id)
    and (shown.terms.plan == saved.plan and shown.terms.stage == saved.stage)
    and shown.trades == db.trades_with(exam_id, student_id, partner_id)
    and is_agenda(shown.turns, db, exam_id, saved, is_host)
}

// `is_host` says which of the two is reading it.
pub spec fn is_agenda(
  turns: [Turn],
  db: State,
  exam_id: Str,
  saved: Meeting,
  is_host: Bool,
) -> Bool {
  opaque

  if saved.stage is not :agreed { return turns.size == 0 }

  topics = db.exams.row(exam_id)?.topics else return false
  host = db.saved_marks(exam_id, saved.host.student_id) else return false
  guest = db.saved_marks(exam_id, saved.guest.student_id) else return false
  are_due(turns, agenda.all_due(saved, topics, host, guest), is_host)
    and are_even(turns, is_host)
    and turns.all(turn => topics.any(it => it.id == turn.topic_id and it.title == turn.title))
    and every turn in turns {
      if turn.is_yours == is_host {
        is_fair_to_ask(turn, host, saved.guest.answers)
      } else {
        is_fair_to_ask(turn, guest, saved.host.answers)
      }
    }
}

spec fn are_due(turns: [Turn], due: [(agenda.Side, Text)], is_host: Bool) -> Bool {
  turns.size == due.size and every i in 0..turns.size {
    turns[i].topic_id == due[i].1 and turns[i].is_yours == ((due[i].0 is :host) == is_host)
  }
}

// Each turn that's still to come is next to one that the other person gives. The host's is first.
spec fn are_even(turns: [Turn], is_host: Bool) -> Bool {
  every i in 0..turns.size {
    other = if turns[i].is_yours == is_host { i + 1 } else { i - 1 }
    turns[i].answer is not none
      or (0 <= other < turns.size and turns[other].is_yours != turns[i].is_yours)
  }
}

// Unless its learner has marked the turn, its teacher hasn't marked the topic as needed.
spec fn is_fair_to_ask(turn: Turn, teachers_marks: Marks, learners_answers: Marks) -> Bool {
  turn.answer == learners_answers.get(turn.topic_id)
    and (turn.answer is not none or teachers_marks.get(turn.topic_id) != :needed)
}
