// What claims can say about the saved rows. None of this is compiled, so no query can read a
// private row with it.
part of state

import ./mark { Mark }
import ./matching
import ./meeting { Plan }

pub spec fn State.has_joined(self, exam_id: Str, student_id: Str) -> Bool {
  @exams.has(exam_id) and @marks.has((exam_id, student_id))
}

pub spec fn State.saved_marks(self, exam_id: Str, student_id: Str) -> Marks? {
  open(@marks.row((exam_id, student_id)))
}

pub spec fn State.is_starred(self, exam_id: Str, student_id: Str, topic_id: Str) -> Bool {
  open(@stars.row((exam_id, student_id))) is some(starred) and starred.has(topic_id)
}

// How many trades a student could make with a classmate, by the marks that are saved for the two.
// That's none with themselves, with someone who hasn't joined, or with someone who is disabled.
pub spec fn State.trades_with(self, exam_id: Str, student_id: Str, classmate_id: Str) -> Int {
  opaque

  if classmate_id == student_id or @disabled_since.has(classmate_id) { return 0 }
  saved = @exams.row(exam_id) else return 0
  mine = @saved_marks(exam_id, student_id) else return 0
  theirs = @saved_marks(exam_id, classmate_id) else return 0
  matching.trades_between(saved.topics, mine, theirs)
}

pub spec fn State.saved_meeting(self, key: (Text, Text)) -> Meeting? { open(@meetings.row(key)) }

pub spec fn State.is_in_meeting(self, key: (Text, Text), student_id: Str) -> Bool {
  @saved_meeting(key) is some(saved)
    and (saved.host.student_id == student_id or saved.guest.student_id == student_id)
}

// ## What `State.invariants` keeps true

spec fn State.has_distinct_topics(self) -> Bool {
  every id: Text {
    if @exams.row(id) is some(saved) { exam.have_distinct_ids(saved.topics) }
  }
}

pub spec fn Rows.repeats_no_topic(self) -> Bool {
  opaque

  every key: (Text, Text) {
    if @meeting(key) is some(saved) { agenda.has_no_repeats(saved.trades) }
  }
}

pub proof fn new_state_is_valid() {
  claim State {}.has_distinct_topics() and State {}.rows().repeats_no_topic()
}

// ## Which meetings are open

// The tables that say which meetings are open.
pub spec data Rows {
  exams: store.Table<Text, Exam, store.InMemory, ExamIndexes>,
  marks: store.Table<(Text, Text), Private<Marks>, store.InMemory, MarkIndexes>,
  meetings: store.Table<(Text, Text), Private<Meeting>, store.InMemory, MeetingIndexes>,
}

pub spec fn State.rows(self) -> Rows { Rows { exams: @exams, marks: @marks, meetings: @meetings } }

pub spec fn Rows.meeting(self, key: (Text, Text)) -> Meeting? { open(@meetings.row(key)) }

pub spec fn Rows.is_open(self, exam_id: Str, saved: Meeting, now: Moment) -> Bool {
  host = open(@marks.row((exam_id, saved.host.student_id)))
  guest = open(@marks.row((exam_id, saved.guest.student_id)))
  agenda.is_open(saved, @exams.row(exam_id), host, guest, now)
}

pub spec fn Rows.is_open_for(self, key: (Text, Text), a: Str, b: Str, now: Moment) -> Bool {
  open(@meetings.row(key)) is some(saved)
    and saved.includes(a)
    and saved.includes(b)
    and @is_open(key.0, saved, now)
}

// No two students have two meetings for one exam that are both open at `now`.
pub spec fn Rows.has_one_open_each(self, now: Moment) -> Bool {
  opaque

  every key: (Text, Text) {
    every other: (Text, Text) {
      key == other or key.0 != other.0 or not @clash(key, other, now)
    }
  }
}

spec fn Rows.clash(self, key: (Text, Text), other: (Text, Text), now: Moment) -> Bool {
  open(@meetings.row(key)) is some(saved)
    and @is_open(key.0, saved, now)
    and @is_open_for(other, saved.host.student_id, saved.guest.student_id, now)
}

// No meeting that was closed in `before` is open, and no pair has come to have two open.
pub spec fn Rows.follows(self, before: Rows, now: Moment) -> Bool {
  opaque

  (if before.has_one_open_each(now) { @has_one_open_each(now) }) and every key: (Text, Text) {
    if before.meeting(key) is some(was) and @meeting(key) is some(saved) {
      before.is_open(key.0, was, now) or not @is_open(key.0, saved, now)
    }
  }
}

// Each meeting that's open was open in `before`, for the same pair.
pub spec fn Rows.opens_nothing(self, before: Rows, now: Moment) -> Bool {
  opaque

  every key: (Text, Text) {
    if @meeting(key) is some(saved) and @is_open(key.0, saved, now) {
      before.is_open_for(key, saved.host.student_id, saved.guest.student_id, now)
    }
  }
}

pub proof fn opening_nothing_follows(after: Rows, before: Rows, now: Moment) {
  about after.follows(before, now)
  claim if after.opens_nothing(before, now) { after.follows(before, now) }
}

proof fn a_first_meeting_follows(
  after: Rows,
  before: Rows,
  key: (Text, Text),
  saved: Meeting,
  now: Moment,
) {
  require identical(after, Rows { ..before, meetings: after.meetings })
    and after.meetings.differs_only_at(before.meetings, key)
    and before.meetings.row(key) is none
    and identical(after.meeting(key), some(saved))
  require every other: Text {
    not before.is_open_for((key.0, other), saved.host.student_id, saved.guest.student_id, now)
  }

  claim after.follows(before, now)

  prove every other: (Text, Text) {
    if other != key and other.0 == key.0 {
      not after.is_open_for(other, saved.host.student_id, saved.guest.student_id, now)
    }
  }

  prove every other: (Text, Text) {
    if other != key and other.0 == key.0 {
      not after.clash(key, other, now) and not after.clash(other, key, now)
    }
  }

  prove every a: (Text, Text) {
    every b: (Text, Text) {
      if a != key and b != key { after.clash(a, b, now) == before.clash(a, b, now) }
    }
  }

  prove if before.has_one_open_each(now) { after.has_one_open_each(now) }
}

pub proof fn no_change_follows(rows: Rows, now: Moment) {
  about rows.follows(rows, now)
  claim rows.follows(rows, now)
}

// ## Who is free

pub spec fn Rows.holds(self, exam_id: Str, saved: Meeting, now: Moment) -> Bool {
  host = open(@marks.row((exam_id, saved.host.student_id)))
  guest = open(@marks.row((exam_id, saved.guest.student_id)))
  agenda.holds(saved, @exams.row(exam_id), host, guest, now)
}

// Whether the meeting with this key holds the student during the plan.
pub spec fn Rows.keeps_busy(
  self,
  key: (Text, Text),
  student_id: Str,
  plan: Plan,
  now: Moment,
) -> Bool {
  opaque

  @meeting(key) is some(saved)
    and saved.includes(student_id)
    and saved.plan.overlaps(plan)
    and @holds(key.0, saved, now)
}

pub spec fn Rows.is_free(
  self,
  student_id: Str,
  plan: Plan,
  except: (Text, Text),
  now: Moment,
) -> Bool {
  opaque

  every key: (Text, Text) { key == except or not @keeps_busy(key, student_id, plan, now) }
}

// Whether no other meeting holds either of this one's students during its plan.
pub spec fn Rows.are_free(self, key: (Text, Text), saved: Meeting, now: Moment) -> Bool {
  @is_free(saved.host.student_id, saved.plan, key, now)
    and @is_free(saved.guest.student_id, saved.plan, key, now)
}

// Whether these two meetings hold one student at the same time.
spec fn Rows.are_at_once(self, key: (Text, Text), other: (Text, Text), now: Moment) -> Bool {
  (some(a), some(b)) = (@meeting(key), @meeting(other)) else return false
  key != other
    and (b.includes(a.host.student_id) or b.includes(a.guest.student_id))
    and a.plan.overlaps(b.plan)
    and (@holds(key.0, a, now) and @holds(other.0, b, now))
}

// If two meetings hold one student at once, they did in `before`, and neither has moved.
pub spec fn Rows.books_nobody_twice(self, before: Rows, now: Moment) -> Bool {
  opaque

  every key: (Text, Text) {
    every other: (Text, Text) {
      if @are_at_once(key, other, now) {
        before.are_at_once(key, other, now) and before.meeting(key)?.plan == @meeting(key)?.plan
      }
    }
  }
}

// Whether the meeting with this key holds the same pair as `saved` has, for the same plan.
pub spec fn Rows.holds_for(self, key: (Text, Text), saved: Meeting, now: Moment) -> Bool {
  @meeting(key) is some(was)
    and (was.host.student_id == saved.host.student_id
      and was.guest.student_id == saved.guest.student_id)
    and was.plan == saved.plan
    and @holds(key.0, was, now)
}

pub spec fn Rows.holds_nothing_new(self, before: Rows, now: Moment) -> Bool {
  opaque

  every key: (Text, Text) {
    if @meeting(key) is some(saved) and @holds(key.0, saved, now) {
      before.holds_for(key, saved, now)
    }
  }
}

pub proof fn holding_nothing_new_books_nobody_twice(after: Rows, before: Rows, now: Moment) {
  about after.books_nobody_twice(before, now)
  claim if after.holds_nothing_new(before, now) or identical(after, before) {
    after.books_nobody_twice(before, now)
  }
}

proof fn taking_free_time_books_nobody_twice(
  after: Rows,
  before: Rows,
  key: (Text, Text),
  saved: Meeting,
  now: Moment,
) {
  require identical(after, Rows { ..before, meetings: after.meetings })
    and after.meetings.differs_only_at(before.meetings, key)
    and identical(after.meeting(key), some(saved))
    and before.are_free(key, saved, now)
  claim after.books_nobody_twice(before, now)

  prove every other: (Text, Text) {
    other == key
      or not (before.keeps_busy(other, saved.host.student_id, saved.plan, now)
        or before.keeps_busy(other, saved.guest.student_id, saved.plan, now))
  }

  prove every other: (Text, Text) {
    not after.are_at_once(key, other, now) and not after.are_at_once(other, key, now)
  }

  prove every a: (Text, Text) {
    every b: (Text, Text) {
      if a != key and b != key {
        after.are_at_once(a, b, now) == before.are_at_once(a, b, now)
      }
    }
  }
}

// ## Marking a topic

// Whether nothing has changed but this student's marks and stars for this exam, meetings and mail.
pub spec fn State.keeps_others_marks(self, before: State, exam_id: Str, student_id: Str) -> Bool {
  identical(self, State {
    ..before,
    marks: @marks,
    stars: @stars,
    meetings: @meetings,
    outboxes: @outboxes,
  })
    and @marks.differs_only_at(before.marks, (exam_id, student_id))
    and @stars.differs_only_at(before.stars, (exam_id, student_id))
    and @marks.has((exam_id, student_id))
}

pub spec fn Rows.only_marks(self, before: Rows, user_id: Str, now: Moment) -> Bool {
  every key: (Text, Text) {
    identical(@meetings.row(key), before.meetings.row(key))
      or meeting_rules.is_only_marked(before.meeting(key), @meeting(key), user_id, now)
  }
}

pub spec fn Rows.only_withdraws(self, before: Rows, user_id: Str) -> Bool {
  opaque

  every key: (Text, Text) {
    identical(@meetings.row(key), before.meetings.row(key))
      or meeting_rules.is_only_withdrawn(before.meeting(key), @meeting(key), user_id)
  }
}

// An answer or an undo changes its meeting, giving `between`, and then saves a mark.
pub proof fn one_answer_keeps_the_rules(
  after: State,
  between: State,
  before: State,
  key: (Text, Text),
  user_id: Str,
  now: Moment,
) {
  require between.meetings.differs_only_at(before.meetings, key)
  require meeting_rules.is_only_marked(
    before.saved_meeting(key),
    between.saved_meeting(key),
    user_id,
    now,
  )
  require between.rows().opens_nothing(before.rows(), now)
  require after.rows().only_withdraws(between.rows(), user_id)
  require after.rows().opens_nothing(between.rows(), now)
  require after.rows().holds_nothing_new(between.rows(), now)
  claim after.rows().opens_nothing(before.rows(), now)
  claim after.rows().only_marks(before.rows(), user_id, now)
  claim if between.rows().holds_nothing_new(before.rows(), now) {
    after.rows().holds_nothing_new(before.rows(), now)
  }

  claim if between.rows().books_nobody_twice(before.rows(), now) {
    after.rows().books_nobody_twice(before.rows(), now)
  }

  claim every other: (Text, Text) {
    every student_id: Text {
      every id: Text {
        after.saved_answer(other, student_id, id) == between.saved_answer(other, student_id, id)
      }
    }
  }

  prove between.rows().only_marks(before.rows(), user_id, now)
  prove every other: (Text, Text) {
    identical(after.meetings.row(other), before.meetings.row(other))
      or meeting_rules.is_only_marked(
        before.saved_meeting(other),
        after.saved_meeting(other),
        user_id,
        now,
      )
  } by {
    meeting_rules.withdrawing_is_marking(
      before.saved_meeting(other),
      between.saved_meeting(other),
      after.saved_meeting(other),
      user_id,
      now,
    )
  }
}

pub proof fn one_answer_holds_nothing_new(
  after: State,
  before: State,
  key: (Text, Text),
  learner_id: Str,
  topic_id: Str,
  now: Moment,
) {
  require identical(after, State { ..before, meetings: after.meetings })
    and after.meetings.differs_only_at(before.meetings, key)
  require before.saved_meeting(key) is some(was)
    and after.saved_meeting(key) is some(saved)
    and agenda.is_answered(saved, was, was.side_of(learner_id).other(), topic_id)
    and before.rows().agenda_of(key.0, was) is some(whole)
    and whole.shows(was.side_of(learner_id).other(), topic_id)
  claim if before.rows().repeats_no_topic() { after.rows().holds_nothing_new(before.rows(), now) }

  if before.rows().repeats_no_topic()
      and before.saved_meeting(key) is some(was)
      and after.saved_meeting(key) is some(saved)
      and before.rows().agenda_of(key.0, was) is some(whole) {
    agenda.an_answer_brings_back_no_turn(
      agenda.Agenda { ..whole, saved },
      whole,
      was.side_of(learner_id).other(),
      topic_id,
      now,
    )
  }
}

// Whether a meeting is as it was, but for noting this student's withdrawal if it has to.
pub spec fn is_noted(
  row: Private<Meeting>?,
  old_row: Private<Meeting>?,
  student_id: Str,
  topic_id: Str,
  when: Withdrawal,
  now: Moment,
) -> Bool {
  opaque

  if open(old_row) is some(was) and was.goes_by_offer(student_id, topic_id, now) {
    open(row) is some(saved) and saved.is_with_withdrawal(was, student_id, topic_id, when)
  } else {
    identical(row, old_row)
  }
}

pub proof fn noting_only_withdraws(
  row: Private<Meeting>?,
  old_row: Private<Meeting>?,
  student_id: Str,
  topic_id: Str,
  when: Withdrawal,
  now: Moment,
) {
  about is_noted(row, old_row, student_id, topic_id, when, now)
  claim if is_noted(row, old_row, student_id, topic_id, when, now)
      and open(old_row) is some(was)
      and was.includes(student_id) {
    identical(row, old_row) or meeting_rules.is_only_withdrawn(was, open(row), student_id)
  }
}

pub proof fn marking_opens_nothing(
  after: Rows,
  before: Rows,
  exam_id: Str,
  student_id: Str,
  topic_id: Str,
  now: Moment,
) {
  require after.is_after_mark(before, exam_id, student_id, topic_id, now)
  claim after.opens_nothing(before, now) and after.holds_nothing_new(before, now)

  prove every key: (Text, Text) {
    if after.meeting(key) is some(saved) {
      (if after.is_open(key.0, saved, now) {
        before.is_open_for(key, saved.host.student_id, saved.guest.student_id, now)
      }) and if after.holds(key.0, saved, now) { before.holds_for(key, saved, now) }
    }
  } by {
    if key.0 == exam_id
        and before.meeting(key) is some(was)
        and was.includes(student_id)
        and before.agenda_of(exam_id, was) is some(whole)
        and after.meeting(key) is some(saved)
        and after.agenda_of(exam_id, saved) is some(part) {
      agenda.marks_never_reopen(part, whole, student_id, topic_id, now)
    }
  }
}

spec fn Rows.agenda_of(self, exam_id: Str, saved: Meeting) -> agenda.Agenda? {
  its_exam = @exams.row(exam_id) else return none
  host = open(@marks.row((exam_id, saved.host.student_id))) else return none
  guest = open(@marks.row((exam_id, saved.guest.student_id))) else return none
  some(agenda.Agenda { saved, exam: its_exam, host, guest })
}

// Whether these are what `before` becomes when this student marks this topic.
pub spec fn Rows.is_after_mark(
  self,
  before: Rows,
  exam_id: Str,
  student_id: Str,
  topic_id: Str,
  now: Moment,
) -> Bool {
  was = open(before.marks.row((exam_id, student_id))) else return false
  mine = open(@marks.row((exam_id, student_id))) else return false
  was_offered = was.get(topic_id) == :can_explain
  when: Withdrawal = if was_offered { :at(now) } else { :before_start }
  identical(@exams, before.exams)
    and @marks.differs_only_at(before.marks, (exam_id, student_id))
    and (every id: Text { id == topic_id or mine.get(id) == was.get(id) })
    and if was_offered == (mine.get(topic_id) == :can_explain) {
      identical(@meetings, before.meetings)
    } else {
      every key: (Text, Text) {
        if key.0 == exam_id and before.meeting(key) is some(saved) and saved.includes(student_id) {
          is_noted(@meetings.row(key), before.meetings.row(key), student_id, topic_id, when, now)
        } else {
          identical(@meetings.row(key), before.meetings.row(key))
        }
      }
    }
}

// ## Undoing an answer

pub spec fn State.saved_answer(self, key: (Text, Text), student_id: Str, topic_id: Str) -> Mark? {
  saved = @saved_meeting(key) else return none
  if saved.stage is not :agreed { return none }
  if saved.host.student_id == student_id { return saved.host.answers.get(topic_id) }
  if saved.guest.student_id == student_id { saved.guest.answers.get(topic_id) } else { none }
}

// Whether that answer has gone and its learner needs its topic, with every other answer and mark as
// it was. There's no mail unless that takes an offer away, which can empty another meeting.
pub spec fn State.is_after_undo(
  self,
  before: State,
  key: (Text, Text),
  learner_id: Str,
  topic_id: Str,
) -> Bool {
  opaque

  was = before.saved_marks(key.0, learner_id) else return false
  mine = @saved_marks(key.0, learner_id) else return false
  (was.get(topic_id) == :can_explain or identical(@outboxes, before.outboxes))
    and @marks.differs_only_at(before.marks, (key.0, learner_id))
    and (every id: Text {
      mine.get(id) == if id == topic_id { some(Mark.needed) } else { was.get(id) }
    })
    and every other: (Text, Text) {
      every student_id: Text {
        every id: Text {
          @saved_answer(other, student_id, id)
            == if other == key and student_id == learner_id and id == topic_id {
              none
            } else {
              before.saved_answer(other, student_id, id)
            }
        }
      }
    }
}

// ## Changing an exam

// An exam has no record of the topics that an earlier release removed, so a proof can't tell that a
// new topic's id isn't one of those. This supposes that no trade has it.
pub spec fn Rows.has_fresh_topics(self, before: Rows) -> Bool {
  opaque

  every key: (Text, Text) {
    if before.meeting(key) is some(saved)
        and before.exams.row(key.0) is some(was)
        and @exams.row(key.0) is some(changed) {
      agenda.revives_no_topic(saved, was, changed)
    }
  }
}

proof fn changing_an_exam_opens_nothing(after: Rows, before: Rows, id: Str, now: Moment) {
  require identical(after, Rows { ..before, exams: after.exams })
    and after.exams.differs_only_at(before.exams, id)
    and after.has_fresh_topics(before)
    and after.exams.row(id) is some(changed)
    and if before.exams.row(id) is some(was) { agenda.notes_removals(was, changed, now) }
  claim after.opens_nothing(before, now) and after.holds_nothing_new(before, now)

  prove every key: (Text, Text) {
    if after.meeting(key) is some(saved) {
      (if after.is_open(key.0, saved, now) { before.is_open(key.0, saved, now) })
        and if after.holds(key.0, saved, now) { before.holds(key.0, saved, now) }
    }
  } by {
    if key.0 == id
        and before.exams.row(id) is some(was)
        and after.exams.row(id) is some(changed)
        and after.meeting(key) is some(saved) {
      host = open(after.marks.row((id, saved.host.student_id)))
      guest = open(after.marks.row((id, saved.guest.student_id)))
      agenda.topics_never_reopen(saved, was, changed, host, guest, now)
    }
  }
}

// ## One open meeting for each pair, and one at a time for each student

// `State.rules` proves those of each change. These cover a new server, and the time between
// changes.
pub proof fn nothing_is_open_at_first(now: Moment) { claim State {}.rows().has_one_open_each(now) }

pub proof fn waiting_opens_nothing(rows: Rows, earlier: Moment, later: Moment) {
  require earlier <= later
  claim if rows.has_one_open_each(earlier) { rows.has_one_open_each(later) }
  claim every key: (Text, Text) {
    every other: (Text, Text) {
      if rows.are_at_once(key, other, later) { rows.are_at_once(key, other, earlier) }
    }
  }

  prove every key: (Text, Text) {
    if rows.meeting(key) is some(saved) {
      (if rows.is_open(key.0, saved, later) { rows.is_open(key.0, saved, earlier) })
        and if rows.holds(key.0, saved, later) { rows.holds(key.0, saved, earlier) }
    }
  } by {
    if rows.meeting(key) is some(saved) {
      host = open(rows.marks.row((key.0, saved.host.student_id)))
      guest = open(rows.marks.row((key.0, saved.guest.student_id)))
      agenda.time_never_reopens(saved, rows.exams.row(key.0), host, guest, earlier, later)
    }
  }
}

// ## Other people's meetings

// Whether the two differ in nothing but meetings that this student isn't in.
pub spec fn State.is_same_for(self, other: State, student_id: Str) -> Bool {
  identical(self, State { ..other, meetings: @meetings }) and every key: (Text, Text) {
    if @is_in_meeting(key, student_id) or other.is_in_meeting(key, student_id) {
      identical(@meetings.row(key), other.meetings.row(key))
    }
  }
}

pub proof fn agreed_keys_are_the_same(a: State, b: State, student_id: Str) {
  require a.is_same_for(b, student_id)
  claim identical(a.agreed_keys(student_id), b.agreed_keys(student_id))

  same_members_sorted(a.agreed_keys(student_id), b.agreed_keys(student_id), (x, y) => x < y)
}

pub proof fn is_busy_the_same(a: State, b: State, student_id: Str, plan: Plan, now: Moment) {
  require a.is_same_for(b, student_id)
  claim every key: (Text, Text) {
    a.rows().keeps_busy(key, student_id, plan, now)
      == b.rows().keeps_busy(key, student_id, plan, now)
  }
}
