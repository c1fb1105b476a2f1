// Who may see and do what. Queries and mutations get their rows from these functions, and don't
// test the user themselves. Other people's marks, stars and meetings never leave this module, so
// what has to be worked out from those is in its parts.
part access_appointments, access_bookings, access_clashes, access_facts

import calls
import server/backend { User }
import server/private_rows { Private, Reader }
import ./account
import ./agenda { Agenda, Turn }
import ./exam { Exam }
import ./mark { Mark, Marks, Tally }
import ./matching { Match }
import ./meeting { Meeting }
import ./roles { Role }
import ./state { State }

// A stranger is told the same as for an exam that never existed.
const no_such_exam = "That exam has been deleted, or you aren't in it."

// ## Instructors

pub fn own_exam(db: State, user: User, exam_id: Str) -> Exam {
  claim if succeeds { result.instructor_id == user.id }

  if user.role < Role.instructor.rank() { fail calls.forbidden("That's only for instructors.") }
  if db.exams.get(exam_id) is some(saved) and saved.instructor_id == user.id { return saved }
  fail calls.not_found(no_such_exam)
}

// The exams that the user has set, with their ids. Someone who has lost the role gets none.
pub fn taught_exams(db: State, user: User) -> List<(Text, Exam)> {
  if user.role < Role.instructor.rank() { return [] }
  db.exams.all_with_key(it => it.instructor, user.id).to_list()
}

// An instructor who is looking at their own class, of which they get only totals.
pub check Instructor { pub readonly exam: Exam, reader: Reader }

pub fn instructor(db: State, user: User, exam_id: Str) -> Instructor {
  claim if succeeds { db.exams.row(result.reader.owner)?.instructor_id == user.id }

  Instructor { exam: own_exam(db, user, exam_id), reader: private_rows.read_as(exam_id) }
}

pub fn Instructor.tallies(self, db: State) -> List<Tally> { tally_class(db, @exam, @reader) }

// Each student's id, and how many of the topics they've marked.
pub fn Instructor.roster(self, db: State) -> List<(Text, Int)> {
  db.marks.all().under(@reader.owner).map(row => {
    theirs = open(row.value(), @reader)
    (row.key().1, Int(@exam.topics.count(topic => theirs.has(topic.id))))
  })
}

// How many meetings have been agreed, and how many of their turns made a topic clear.
pub fn Instructor.meeting_totals(self, db: State) -> (Int, Int) {
  all = db.meetings.all().under(@reader.owner).values().map(row => open(row, @reader))
  answers = all.flat_map(saved => saved.host.answers.values() + saved.guest.answers.values())
  (all.count(saved => saved.stage is :agreed), answers.count(answer => answer != :needed))
}

// ## Students

// A user who has joined an exam. Only `student` makes one, so a query can't skip that check, or ask
// as someone else.
pub check Student {
  pub readonly id: Text,
  pub readonly exam_id: Text,
  pub readonly exam: Exam,
  pub readonly marks: Marks,
  reader: Reader,
}

// Whether its exam and marks are those that are saved.
pub spec fn Student.is_from(self, db: State) -> Bool {
  @reader.owner == @exam_id
    and identical(db.exams.row(@exam_id), some(@exam))
    and identical(db.saved_marks(@exam_id, @id), some(@marks))
}

pub fn student(db: State, user: User, exam_id: Str) -> Student {
  claim if succeeds {
    db.marks.has((exam_id, user.id))
      and (result.id == user.id and result.exam_id == exam_id and result.reader.owner == exam_id)
  }

  claim succeeds == db.has_joined(exam_id, user.id)
  claim if succeeds { result.is_from(db) }

  row = db.marks.get((exam_id, user.id)) else fail calls.not_found(no_such_exam)
  saved = db.exams.get(exam_id) else fail calls.not_found(no_such_exam)
  reader = private_rows.read_as(exam_id)
  Student { id: user.id, exam_id, exam: saved, marks: open(row, reader), reader }
}

pub fn Student.mark(self, topic_id: Str) -> Mark? { @marks.get(topic_id) }

// The ids of the listed topics that they've starred.
pub fn Student.stars(self, db: State) -> List<Text> {
  claim result.size <= mark.max_stars
  claim if @is_from(db) {
    every id: Text {
      result.has(id) == (db.is_starred(@exam_id, @id, id) and @exam.topic(id) is not none)
    }
  }

  stars_of(db, @exam, @reader, @id)
}

pub fn joined_exam_ids(db: State, user: User) -> List<Text> {
  db.marks.all_with_key(it => it.student, user.id).keys().map(key => key.0)
}

// Anyone who has an exam's code may join it, apart from the person who set it.
pub fn exam_to_join(db: State, user: User, code: Str) -> (Text, Exam) {
  (id, saved) = db.exams.find(it => it.code, code)
    else fail calls.invalid("No exam has that code. Check it with your instructor.", field: "code")
  if saved.instructor_id == user.id {
    fail calls.invalid("That's your own exam. Give this code to your students.", field: "code")
  }

  (id, saved)
}

// ## Meetings

pub fn Student.meeting(self, db: State, id: Str) -> Meeting {
  claim if succeeds {
    result.host.student_id == @id or result.guest.student_id == @id
  }

  if db.meetings.get((@exam_id, id)) is some(row) {
    saved = open(row, @reader)
    if saved.includes(@id) { return saved }
  }

  fail calls.not_found("That meeting isn't one of yours, or your partner has left the exam.")
}

pub fn Student.meeting_ids(self, db: State) -> List<Text> {
  claim result.all_distinct(id => id)
  claim every id: Text { result.has(id) == db.is_in_meeting((@exam_id, id), @id) }

  db.meeting_keys(@exam_id, @id).map(key => key.1)
}

// Returns its id.
pub fn Student.open_meeting_with(self, db: State, partner_id: Str, now: Moment) -> Text? {
  proved require @is_from(db)
  claim succeeds and match result {
    some(id) => db.rows().is_open_for((@exam_id, id), @id, partner_id, now)
    none => every id: Text {
      not db.rows().is_open_for((@exam_id, id), @id, partner_id, now)
    }
  }

  prove every id: Text {
    if db.rows().is_open_for((@exam_id, id), @id, partner_id, now) {
      db.is_in_meeting((@exam_id, id), @id)
    }
  }

  @meeting_ids(db).first_where(id => @is_open_with(db, id, partner_id, now))
}

fn Student.is_open_with(self, db: State, id: Str, partner_id: Str, now: Moment) -> Bool {
  proved require @is_from(db)
  claim succeeds == db.is_in_meeting((@exam_id, id), @id)
  claim if succeeds {
    result == db.rows().is_open_for((@exam_id, id), @id, partner_id, now)
  }

  saved = @meeting(db, id)
  saved.includes(partner_id) and @is_open(db, saved, now)
}

pub fn Student.turns(self, db: State, saved: Meeting, now: Moment) -> List<Turn> {
  agenda_of(db, @exam, @reader, saved).turns(now)
}

pub fn Student.is_open(self, db: State, saved: Meeting, now: Moment) -> Bool {
  claim if @is_from(db) { result == db.rows().is_open(@exam_id, saved, now) }

  is_open(db, @exam, @reader, saved, now)
}

pub fn Student.is_held_by(self, db: State, saved: Meeting, now: Moment) -> Bool {
  claim if @is_from(db) { result == db.rows().holds(@exam_id, saved, now) }

  saved.holds(now, () => agenda_of(db, @exam, @reader, saved).has_turn_to_go(now))
}

// Whether the meeting is waiting for this student's reply.
pub fn Student.is_asked(self, saved: Meeting) -> Bool { saved.stage is :proposed(by) and by != @id }

pub fn Student.check_is_asked(self, saved: Meeting) {
  if saved.stage is :agreed { fail calls.invalid("You've both agreed already.") }
  if not @is_asked(saved) { fail calls.forbidden("It's your partner's turn to reply.") }
}

// ## Classmates
// A student gets only what the two could trade, and the class's totals.

pub fn Student.classmates(self, db: State) -> List<Match> {
  proved require @is_from(db)
  claim every found in result {
    found.overlap.trade_count() == db.trades_with(@exam_id, @id, found.id)
  }

  claim every id: Text {
    db.trades_with(@exam_id, @id, id) == 0 or result.any(found => found.id == id)
  }

  claim result.all_distinct(found => found.id)

  keys = db.marks.keys_in(:under(@exam_id))
  prove keys.all_distinct(key => key.1)
  prove every id: Text {
    db.trades_with(@exam_id, @id, id) == 0 or db.marks.has((@exam_id, id))
  }

  prove every id: Text {
    db.trades_with(@exam_id, @id, id) == 0 or keys.any(key => key.1 == id)
  }

  keys.filter_map(key => @classmate(db, key.1))
}

pub fn Student.classmate(self, db: State, id: Str) -> Match? {
  claim if result is some(found) { found.id == id }
  claim if @is_from(db) {
    db.trades_with(@exam_id, @id, id) == (result?.overlap.trade_count() else 0)
  }

  if id == @id or db.disabled_since.has(id) { return none }
  theirs = open(try db.marks.get((@exam_id, id)), @reader)
  Match {
    id,
    name: account.name_of(db, id),
    overlap: matching.overlap(@exam.topics, @marks, theirs),
  }
}

// One for each of the exam's topics.
pub fn Student.tallies(self, db: State) -> List<Tally> { tally_class(db, @exam, @reader) }

// ## Reading rows

fn is_open(db: State, its_exam: Exam, reader: Reader, saved: Meeting, now: Moment) -> Bool {
  saved.is_open(now, () => agenda_of(db, its_exam, reader, saved).has_turn_left(now))
}

fn meeting_at(db: State, reader: Reader, key: (Text, Text)) -> Meeting {
  open(db.meetings.get(key) else panic("its key was just found"), reader)
}

fn exam_of(db: State, id: Str) -> Exam {
  db.exams.get(id) else panic("an exam's marks and meetings are deleted with it")
}

fn agenda_of(db: State, its_exam: Exam, reader: Reader, saved: Meeting) -> Agenda {
  (host, guest) = pair_marks(db, reader, saved)
  Agenda { saved, exam: its_exam, host, guest }
}

fn pair_marks(db: State, reader: Reader, saved: Meeting) -> (Marks, Marks) {
  (marks_of(db, reader, saved.host.student_id), marks_of(db, reader, saved.guest.student_id))
}

fn marks_of(db: State, reader: Reader, student_id: Str) -> Marks {
  row = db.marks.get((reader.owner, student_id)) else panic("a student's meetings leave with them")
  open(row, reader)
}

fn stars_of(db: State, its_exam: Exam, reader: Reader, student_id: Str) -> List<Text> {
  row = db.stars.get((reader.owner, student_id)) else return []
  open(row, reader).filter(id => its_exam.topic(id) is not none)
}

fn tally_class(db: State, saved: Exam, reader: Reader) -> List<Tally> {
  class = db.marks.all().under(reader.owner).values().map(row => open(row, reader))
  saved.topics.map(topic => mark.tally(class, topic.id))
}

fn open<T: Copy>(row: Private<T>, reader: Reader) -> T {
  row.read(reader) else panic("an exam owns the rows that are under its id")
}
