// What `State.rules` asks of every change, by subject. Each rule is checked as the change is saved.
// One that has `keeps_rule` is also proved of every change, by the line that follows it.
part of state

import /share/timing
import ./agenda { Agenda }
import ./matching
import ./meeting { max_invitations }
import ./meeting_rules

// ## Accounts

fn account_rules(before: State, after: State, edit tx: saved_state.Tx) {
  only_own_name = after.names.all_changes(before.names, (id, _, _) => id == tx.user_id)
  is_instructor = tx.role >= Role.instructor.rank()
  tx.guard_rule("only staff can set someone else's name", only_own_name or is_instructor)

  nobody_disabled = after.disabled_since.all_changes(before.disabled_since, (_, _, _) => false)
  is_admin = tx.role >= Role.admin.rank()
  kept_to_admins =
    tx.keeps_rule("only an admin can disable or enable someone", nobody_disabled or is_admin)
  proved require kept_to_admins
}

// ## Whose exams, marks and stars they are

fn ownership_rules(before: State, after: State, edit tx: saved_state.Tx) {
  only_own_exams = after.exams.all_old_rows(
    before.exams,
    saved => saved.instructor_id == tx.user_id,
  )
    and after.exams.all_new_values(
      before.exams,
      saved => saved.instructor_id,
      id => id == tx.user_id and tx.role >= Role.instructor.rank(),
    )
  kept_own_exams =
    tx.keeps_rule("only an instructor has exams, and only they can change them", only_own_exams)
  proved require kept_own_exams

  // An instructor can take a student out of their exam, but can't save a mark for them.
  only_own_marks = after.marks.all_changes(before.marks, (key, _, new_row) => {
    key.1 == tx.user_id or (new_row is none and before.is_set_by(key.0, tx.user_id))
  })

  kept_own_marks = tx.keeps_rule("only the learner can mark a topic", only_own_marks)
  proved require kept_own_marks

  only_own_stars = after.stars.all_changes(before.stars, (key, _, new_row) => {
    key.1 == tx.user_id or (new_row is none and before.is_set_by(key.0, tx.user_id))
  })

  kept_own_stars = tx.keeps_rule("only the learner can star a topic", only_own_stars)
  proved require kept_own_stars
}

fn State.is_set_by(self, exam_id: Str, user_id: Str) -> Bool {
  @exams.get(exam_id) is some(saved) and saved.instructor_id == user_id
}

// ## Consent: who may change a meeting, and until when

fn consent_rules(before: State, after: State, edit tx: saved_state.Tx) {
  only_the_pair = after.meetings.all_changes(before.meetings, (key, old_row, new_row) => {
    meeting_rules.is_by_the_pair(open(old_row), open(new_row), tx.user_id)
      or (new_row is none and before.is_set_by(key.0, tx.user_id))
  })

  kept_to_the_pair = tx.keeps_rule("only the two people in a meeting can change it", only_the_pair)
  proved require kept_to_the_pair

  both_agreed = after.meetings.all_changes(before.meetings, (_, old_row, new_row) => {
    meeting_rules.has_consent(open(old_row), open(new_row), tx.user_id, tx.now)
  })

  kept_consent = tx.keeps_rule("nobody can agree to a meeting for someone else", both_agreed)
  proved require kept_consent

  only_own_answers = after.meetings.all_changes(before.meetings, (_, old_row, new_row) => {
    meeting_rules.keeps_others_answers(open(old_row), open(new_row), tx.user_id)
  })

  kept_own_answers = tx.keeps_rule("only the learner can say how a turn went", only_own_answers)
  proved require kept_own_answers

  stays_closed = after.meetings.all_changes(before.meetings, (key, old_row, new_row) => {
    (some(was), some(saved)) = (open(old_row), open(new_row)) else return true
    before.is_open(key.0, was, tx.now)
      or (meeting_rules.is_same_record(was, saved) and not after.is_open(key.0, saved, tx.now))
  })

  kept_closed = tx.keeps_rule("a meeting that's closed stays as it was", stays_closed)
  proved require kept_closed

  fitting_answers = after.meetings.all_changes(before.meetings, (_, old_row, new_row) => {
    meeting_rules.has_fitting_answers(open(old_row), open(new_row), tx.now)
  })

  kept_fitting =
    tx.keeps_rule("an answer is about a turn that its student was given", fitting_answers)
  proved require kept_fitting
}

// ## Times

fn time_rules(before: State, after: State, edit tx: saved_state.Tx) {
  in_time = after.meetings.all_changes(before.meetings, (key, old_row, new_row) => {
    saved = open(new_row) else return true
    not meeting_rules.sets_the_time(open(old_row), saved)
      or (after.exams.get(key.0) is some(its_exam)
        and tx.now <= saved.plan.starts < its_exam.details.starts
        and saved.plan.ends() <= its_exam.details.starts)
  })

  kept_in_time = tx.keeps_rule("a meeting is set for a time between now and the exam", in_time)
  proved require kept_in_time

  has_fair_length = after.meetings.all_changes(before.meetings, (_, _, new_row) => {
    saved = open(new_row) else return true
    saved.stage is not :proposed(_)
      or 2 * saved.plan.turn_minutes <= saved.plan.minutes <= timing.max_minutes
  })

  kept_length = tx.keeps_rule("a plan is from two turns to four hours long", has_fair_length)
  proved require kept_length

  books_nobody_twice = after.meetings.all_changes(before.meetings, (key, old_row, new_row) => {
    saved = open(new_row) else return true
    not (saved.stage is :agreed and meeting_rules.sets_the_time(open(old_row), saved))
      or after.are_free(key, saved, tx.now)
  })

  tx.guard_rule("nobody is booked for two meetings at once", books_nobody_twice)
}

// Whether no other meeting holds either of this one's students during its plan.
fn State.are_free(self, key: (Text, Text), saved: Meeting, now: Moment) -> Bool {
  (@agreed_keys(saved.host.student_id) + @agreed_keys(saved.guest.student_id)).all(other_key => {
    other = open(@meetings.get(other_key)) else return true
    other_key == key or not (other.plan.overlaps(saved.plan) and @holds(other_key.0, other, now))
  })
}

// ## Agendas

fn agenda_rules(before: State, after: State, edit tx: saved_state.Tx) {
  fits_marks = after.meetings.all_changes(before.meetings, (key, old_row, new_row) => {
    saved = open(new_row) else return true
    not meeting_rules.has_new_agenda(open(old_row), saved) or after.fits_marks(key.0, saved)
  })

  // This can't be a `keeps_rule`, since its proof needs what `invariants` keeps true.
  tx.guard_rule("an agenda is laid out with just the trades that fit", fits_marks)
  if not tx.skips_proof {
    proved require if before.has_distinct_topics() { fits_marks }
  }

  is_ahead = after.meetings.all_changes(before.meetings, (_, old_row, new_row) => {
    saved = open(new_row) else return true
    not meeting_rules.has_new_agenda(open(old_row), saved) or tx.now < saved.plan.time_after(1)
  })

  kept_ahead = tx.keeps_rule("no turn is laid out in the past", is_ahead)
  proved require kept_ahead

  drops_no_turn = after.meetings.all_changes(before.meetings, (key, old_row, new_row) => {
    (some(was), some(saved)) = (open(old_row), open(new_row)) else return true
    saved.plan == was.plan or after.has_every_turn_of(before, key, tx.now)
  })

  kept_whole = tx.keeps_rule("starting over takes no turn off an agenda", drops_no_turn)
  proved require kept_whole
}

fn State.fits_marks(self, exam_id: Str, saved: Meeting) -> Bool {
  it = @agenda_of(exam_id, saved) else return false
  agenda.is_full(saved.trades, it.exam.topics, it.host, it.guest, saved.plan.room())
}

fn State.has_every_turn_of(self, before: State, key: (Text, Text), now: Moment) -> Bool {
  (some(had), some(has)) = (before.turns(key, now), @turns(key, now)) else return true
  had.all(turn => has.any(it => it.teacher == turn.teacher and it.topic.id == turn.topic.id))
}

// ## Invitations

fn invitation_rules(before: State, after: State, edit tx: saved_state.Tx) {
  can_be_accepted = after.meetings.all_changes(before.meetings, (key, _, new_row) => {
    saved = open(new_row) else return true
    saved.stage is not :proposed(_) or not after.is_pointless(key.0, saved, tx.user_id)
  })

  kept_acceptable =
    tx.keeps_rule("a plan is only proposed to someone who could accept it", can_be_accepted)
  proved require kept_acceptable

  within_limit = after.meetings.all_changes(before.meetings, (key, old_row, new_row) => {
    saved = open(new_row) else return true
    old_row is not none or after.invitations_sent(key.0, saved.host.student_id) <= max_invitations
  })

  kept_limit = tx.keeps_rule("a student can only send so many invitations", within_limit)
  proved require kept_limit

  one_at_a_time = after.meetings.all_changes(before.meetings, (key, _, new_row) => {
    saved = open(new_row) else return true
    not after.is_open(key.0, saved, tx.now) or after.count_open(key.0, saved, tx.now) == 1
  })

  tx.guard_rule("a pair has one open meeting at a time", one_at_a_time)
}

// Whether the proposer's partner is disabled, or has no trade with them.
fn State.is_pointless(self, exam_id: Str, saved: Meeting, proposer_id: Str) -> Bool {
  it = @agenda_of(exam_id, saved) else return false
  @disabled_since.has(saved.partner_of(proposer_id))
    or matching.trades_between(it.exam.topics, it.host, it.guest) == 0
}

// Counts the open meetings that have the same two people as `pair`.
fn State.count_open(self, exam_id: Str, pair: Meeting, now: Moment) -> Int {
  @meeting_keys(exam_id, pair.host.student_id).count(key => {
    open(@meetings.get(key)) is some(saved)
      and saved.includes(pair.guest.student_id)
      and @is_open(exam_id, saved, now)
  })
}

// ## Mail

fn mail_rules(before: State, after: State, edit tx: saved_state.Tx) {
  mails_changed_plans = after.meetings.all_changes(before.meetings, (key, old_row, new_row) => {
    was = open(old_row) else return true
    not (meeting_rules.is_news(was, open(new_row), tx.now) and before.is_open(key.0, was, tx.now))
      or [was.host.student_id, was.guest.student_id].all(id => {
        id == tx.user_id
          or (after.outboxes.get(id) is some(box) and box.news.any(it => it.meeting_id == key.1))
      })
  })

  tx.guard_rule(
    "a student is told when someone else moves or ends their meeting",
    mails_changed_plans,
  )

  // An agenda goes by its exam's topics and its pair's marks, as well as by its own row.
  warns_of_empty_agendas = after.meetings.all_changes(before.meetings, (key, _, _) => {
    after.warns_if_emptied(before, [key], tx.user_id, tx.now)
  })
    and after.marks.all_changes(before.marks, (key, _, _) => {
      after.warns_if_emptied(before, after.agreed_keys(key.1), tx.user_id, tx.now)
    })
    and after.exams.all_changes(before.exams, (id, _, _) => {
      after.warns_if_emptied(before, after.meetings.keys_in(:under(id)), tx.user_id, tx.now)
    })

  tx.guard_rule("a student is told when someone else empties their agenda", warns_of_empty_agendas)
}

// Whether each of these meetings that has lost its last turn before its start has a warning to mail
// to its students, apart from the one who made the change.
fn State.warns_if_emptied(
  self,
  before: State,
  keys: [(Text, Text)],
  user_id: Str,
  now: Moment,
) -> Bool {
  keys.all(key => {
    was = open(before.meetings.get(key)) else return true
    is_emptied = now < was.plan.starts
      and before.is_open(key.0, was, now)
      and @turns(key, now)?.size == 0
      and before.turns(key, now) is some(had)
      and had.size > 0
    not is_emptied or [was.host.student_id, was.guest.student_id].all(id => {
      id == user_id
        or (@outboxes.get(id) is some(box)
          and box.news.any(it => it.meeting_id == key.1 and it.event is :no_turns))
    })
  })
}

// ## What several rules look up
// These don't call access.stet, whose work they check.

// Returns none if the meeting has lost its exam or a student, which `invariants` refuses.
fn State.agenda_of(self, exam_id: Str, take saved: Meeting) -> Agenda? {
  its_exam = try @exams.get(exam_id)
  host = try open(@marks.get((exam_id, saved.host.student_id)))
  guest = try open(@marks.get((exam_id, saved.guest.student_id)))
  Agenda { saved, exam: its_exam, host, guest }
}

fn State.is_open(self, exam_id: Str, saved: Meeting, now: Moment) -> Bool {
  claim result == @rows().is_open(exam_id, saved, now)

  saved.is_open(now, () => @agenda_of(exam_id, saved)?.has_turn_left(now) else true)
}

fn State.holds(self, exam_id: Str, saved: Meeting, now: Moment) -> Bool {
  claim result == @rows().holds(exam_id, saved, now)

  saved.holds(now, () => @agenda_of(exam_id, saved)?.has_turn_to_go(now) else true)
}

// Returns none unless the meeting is agreed.
fn State.turns(self, key: (Text, Text), now: Moment) -> List<agenda.Turn>? {
  saved = try open(@meetings.get(key))
  if saved.stage is not :agreed { return none }
  @agenda_of(key.0, saved)?.turns(now)
}
