// What claims can say about the saved rows. None of this is compiled, so no query can read a
// private row with it.
part of state

import ./matching

pub spec fn State.has_joined(self, exam_id: Str, student_id: Str) -> Bool {
  @exams.has(exam_id) and @marks.has((exam_id, student_id))
}

pub spec fn State.saved_marks(self, exam_id: Str, student_id: Str) -> Marks? {
  open(@marks.row((exam_id, student_id)))
}

// How many trades a student could make with a classmate, by the marks that are saved for the two.
// That's none with themselves, with someone who hasn't joined, or with someone who is disabled.
pub spec fn State.trades_with(self, exam_id: Str, student_id: Str, classmate_id: Str) -> Int {
  opaque

  if classmate_id == student_id or @disabled_since.has(classmate_id) { return 0 }
  saved = @exams.row(exam_id) else return 0
  mine = @saved_marks(exam_id, student_id) else return 0
  theirs = @saved_marks(exam_id, classmate_id) else return 0
  matching.trades_between(saved.topics, mine, theirs)
}

pub spec fn State.saved_meeting(self, key: (Text, Text)) -> Meeting? { open(@meetings.row(key)) }

pub spec fn State.is_in_meeting(self, key: (Text, Text), student_id: Str) -> Bool {
  @saved_meeting(key) is some(saved)
    and (saved.host.student_id == student_id or saved.guest.student_id == student_id)
}

// ## What `State.invariants` keeps true

spec fn State.has_distinct_topics(self) -> Bool {
  every id: Text {
    if @exams.row(id) is some(saved) { exam.have_distinct_ids(saved.topics) }
  }
}

pub proof fn new_state_is_valid() { claim State {}.has_distinct_topics() }

// ## One open meeting for each pair

// The tables that say which meetings are open.
pub spec data Rows {
  exams: store.Table<Text, Exam, store.InMemory, ExamIndexes>,
  marks: store.Table<(Text, Text), Private<Marks>, store.InMemory, MarkIndexes>,
  meetings: store.Table<(Text, Text), Private<Meeting>, store.InMemory, MeetingIndexes>,
}

pub spec fn State.rows(self) -> Rows { Rows { exams: @exams, marks: @marks, meetings: @meetings } }

pub spec fn Rows.is_open(self, exam_id: Str, saved: Meeting, now: Moment) -> Bool {
  saved.is_open(now, () => @has_turn_left(exam_id, saved, now))
}

spec fn Rows.has_turn_left(self, exam_id: Str, saved: Meeting, now: Moment) -> Bool {
  its_exam = @exams.row(exam_id) else return true
  host = open(@marks.row((exam_id, saved.host.student_id))) else return true
  guest = open(@marks.row((exam_id, saved.guest.student_id))) else return true
  agenda.Agenda { saved, exam: its_exam, host, guest }.has_turn_left(now)
}

pub spec fn Rows.is_open_for(self, key: (Text, Text), a: Str, b: Str, now: Moment) -> Bool {
  open(@meetings.row(key)) is some(saved)
    and saved.includes(a)
    and saved.includes(b)
    and @is_open(key.0, saved, now)
}

// No two students have two meetings for one exam that are both open at `now`.
pub spec fn Rows.has_one_open_each(self, now: Moment) -> Bool {
  opaque

  every key: (Text, Text) {
    every other: (Text, Text) {
      key == other or key.0 != other.0 or not @clash(key, other, now)
    }
  }
}

spec fn Rows.clash(self, key: (Text, Text), other: (Text, Text), now: Moment) -> Bool {
  open(@meetings.row(key)) is some(saved)
    and @is_open(key.0, saved, now)
    and @is_open_for(other, saved.host.student_id, saved.guest.student_id, now)
}

// `State.rules` proves it of each change. These cover a new server, and the time between changes.
pub proof fn nothing_is_open_at_first(now: Moment) { claim State {}.rows().has_one_open_each(now) }

pub proof fn waiting_opens_nothing(rows: Rows, earlier: Moment, later: Moment) {
  claim if earlier <= later and rows.has_one_open_each(earlier) { rows.has_one_open_each(later) }
}
