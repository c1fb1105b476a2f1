// Who may see and do what. Queries and mutations get their rows from these functions, and don't
// test the user themselves.
part access_facts

import calls
import server/backend { Staff, User }
import server/private_rows { Private, Reader }
import ./account
import ./agenda { Agenda, Turn }
import ./choosing { Priorities }
import ./exam { Exam }
import ./mark { Mark, Marks, Tally }
import ./matching { Match }
import ./meeting { Meeting, Plan, Trade }
import ./roles { Role }
import ./state { State }

// A stranger is told the same as for an exam that never existed.
const no_such_exam = "That exam has been deleted, or you aren't in it."

// ## Instructors

pub fn own_exam(db: State, user: User, exam_id: Str) -> Exam {
  claim if succeeds { result.instructor_id == user.id }

  if user.role < Role.instructor.rank() { fail calls.forbidden("That's only for instructors.") }
  if db.exams.get(exam_id) is some(saved) and saved.instructor_id == user.id { return saved }
  fail calls.not_found(no_such_exam)
}

// The exams that the user has set, with their ids. Someone who has lost the role gets none.
pub fn taught_exams(db: State, user: User) -> List<(Text, Exam)> {
  if user.role < Role.instructor.rank() { return [] }
  db.exams.all_with_key(it => it.instructor, user.id).to_list()
}

// An instructor who is looking at their own class, of which they get only totals.
pub check Instructor { pub readonly exam: Exam, reader: Reader }

pub fn instructor(db: State, user: User, exam_id: Str) -> Instructor {
  claim if succeeds { db.exams.row(result.reader.owner)?.instructor_id == user.id }

  Instructor { exam: own_exam(db, user, exam_id), reader: private_rows.read_as(exam_id) }
}

pub fn Instructor.tallies(self, db: State) -> List<Tally> { tally_class(db, @exam, @reader) }

// Each student's id, and how many of the topics they've marked.
pub fn Instructor.roster(self, db: State) -> List<(Text, Int)> {
  db.marks.all().under(@reader.owner).map(row => {
    theirs = open(row.value(), @reader)
    (row.key().1, Int(@exam.topics.count(topic => theirs.has(topic.id))))
  })
}

// How many meetings have been agreed, and how many of their turns made a topic clear.
pub fn Instructor.meeting_totals(self, db: State) -> (Int, Int) {
  all = db.meetings.all().under(@reader.owner).values().map(row => open(row, @reader))
  answers = all.flat_map(saved => saved.host.answers.values() + saved.guest.answers.values())
  (all.count(saved => saved.stage is :agreed), answers.count(answer => answer != :needed))
}

// ## Students

// A user who has joined an exam. Only `student` makes one, so a query can't skip that check, or ask
// as someone else.
pub check Student {
  pub readonly id: Text,
  pub readonly exam_id: Text,
  pub readonly exam: Exam,
  pub readonly marks: Marks,
  reader: Reader,
}

// Whether its exam and marks are those that are saved.
pub spec fn Student.is_from(self, db: State) -> Bool {
  @reader.owner == @exam_id
    and identical(db.exams.row(@exam_id), some(@exam))
    and identical(db.saved_marks(@exam_id, @id), some(@marks))
}

pub fn student(db: State, user: User, exam_id: Str) -> Student {
  claim if succeeds {
    db.marks.has((exam_id, user.id))
      and (result.id == user.id and result.exam_id == exam_id and result.reader.owner == exam_id)
  }

  claim succeeds == db.has_joined(exam_id, user.id)
  claim if succeeds { result.is_from(db) }

  row = db.marks.get((exam_id, user.id)) else fail calls.not_found(no_such_exam)
  saved = db.exams.get(exam_id) else fail calls.not_found(no_such_exam)
  reader = private_rows.read_as(exam_id)
  Student { id: user.id, exam_id, exam: saved, marks: open(row, reader), reader }
}

pub fn Student.mark(self, topic_id: Str) -> Mark? { @marks.get(topic_id) }

// The ids of the listed topics that they've starred.
pub fn Student.stars(self, db: State) -> List<Text> {
  claim result.size <= mark.max_stars
  claim if @is_from(db) {
    every id: Text {
      result.has(id) == (db.is_starred(@exam_id, @id, id) and @exam.topic(id) is not none)
    }
  }

  stars_of(db, @exam, @reader, @id)
}

pub fn joined_exam_ids(db: State, user: User) -> List<Text> {
  db.marks.all_with_key(it => it.student, user.id).keys().map(key => key.0)
}

// Anyone who has an exam's code may join it, apart from the person who set it.
pub fn exam_to_join(db: State, user: User, code: Str) -> (Text, Exam) {
  (id, saved) = db.exams.find(it => it.code, code)
    else fail calls.invalid("No exam has that code. Check it with your instructor.", field: "code")
  if saved.instructor_id == user.id {
    fail calls.invalid("That's your own exam. Give this code to your students.", field: "code")
  }

  (id, saved)
}

// ## Meetings

pub fn Student.meeting(self, db: State, id: Str) -> Meeting {
  claim if succeeds {
    result.host.student_id == @id or result.guest.student_id == @id
  }

  if db.meetings.get((@exam_id, id)) is some(row) {
    saved = open(row, @reader)
    if saved.includes(@id) { return saved }
  }

  fail calls.not_found("That meeting isn't one of yours, or your partner has left the exam.")
}

pub fn Student.meeting_ids(self, db: State) -> List<Text> {
  claim result.all_distinct(id => id)
  claim every id: Text { result.has(id) == db.is_in_meeting((@exam_id, id), @id) }

  db.meeting_keys(@exam_id, @id).map(key => key.1)
}

// Returns its id.
pub fn Student.open_meeting_with(self, db: State, partner_id: Str, now: Moment) -> Text? {
  proved require @is_from(db)
  claim succeeds and match result {
    some(id) => db.rows().is_open_for((@exam_id, id), @id, partner_id, now)
    none => every id: Text {
      not db.rows().is_open_for((@exam_id, id), @id, partner_id, now)
    }
  }

  prove every id: Text {
    if db.rows().is_open_for((@exam_id, id), @id, partner_id, now) {
      db.is_in_meeting((@exam_id, id), @id)
    }
  }

  @meeting_ids(db).first_where(id => @is_open_with(db, id, partner_id, now))
}

fn Student.is_open_with(self, db: State, id: Str, partner_id: Str, now: Moment) -> Bool {
  proved require @is_from(db)
  claim succeeds == db.is_in_meeting((@exam_id, id), @id)
  claim if succeeds {
    result == db.rows().is_open_for((@exam_id, id), @id, partner_id, now)
  }

  saved = @meeting(db, id)
  saved.includes(partner_id) and @is_open(db, saved, now)
}

// Whether the meeting is waiting for this student's reply.
pub fn Student.is_asked(self, saved: Meeting) -> Bool { saved.stage is :proposed(by) and by != @id }

pub fn Student.check_is_asked(self, saved: Meeting) {
  if saved.stage is :agreed { fail calls.invalid("You've both agreed already.") }
  if not @is_asked(saved) { fail calls.forbidden("It's your partner's turn to reply.") }
}

// ## Who is free

// What's in a plan's way. Of a partner's meeting, this says only that there is one.
pub type Clash = own(partner_id: Text, exam_title: Text) | partners

// `saved` is one of the student's meetings as it would be, and `id` is its id. This looks in all of
// the pair's exams.
pub fn Student.clash(self, db: State, id: Str, saved: Meeting, now: Moment) -> Clash? {
  claim (result is some(:own(_, _))) == not db.rows().is_free(@id, saved.plan, (@exam_id, id), now)
  claim if saved.includes(@id) {
    (result is none) == db.rows().are_free((@exam_id, id), saved, now)
  }

  // A meeting is only named if it's one of the student's own.
  claim if result is some(:own(partner_id, _)) {
    any key: (Text, Text) {
      db.rows().keeps_busy(key, @id, saved.plan, now)
        and db.saved_meeting(key)?.partner_of(@id) == partner_id
    }
  }

  key = (@exam_id, Text(id))
  if meeting_during(db, @id, saved.plan, key, now) is some(other) {
    own = meeting_at(db, private_rows.read_as(other.0), other)
    return :own(own.partner_of(@id), exam_of(db, other.0).full_title())
  }

  meeting_during(db, saved.partner_of(@id), saved.plan, key, now).map(_ => Clash.partners)
}

// Returns the key of a meeting that holds the student during the plan.
fn meeting_during(
  db: State,
  student_id: Str,
  plan: Plan,
  except: (Text, Text),
  now: Moment,
) -> (Text, Text)? {
  claim (result is none) == db.rows().is_free(student_id, plan, except, now)
  claim if result is some(key) { db.rows().keeps_busy(key, student_id, plan, now) }

  // It's the first of those, so other people's meetings can't change which is named.
  claim if result is some(key) {
    key != except and every other: (Text, Text) {
      other == except or key <= other or not db.rows().keeps_busy(other, student_id, plan, now)
    }
  }

  db.agreed_keys(student_id).first_where(key => key != except and holds_during(db, key, plan, now))
}

fn holds_during(db: State, key: (Text, Text), plan: Plan, now: Moment) -> Bool {
  claim every student_id: Text {
    db.rows().keeps_busy(key, student_id, plan, now)
      == (result and db.is_in_meeting(key, student_id))
  }

  reader = private_rows.read_as(key.0)
  saved = meeting_at(db, reader, key)
  saved.plan.overlaps(plan) and saved.holds(now, () => {
    agenda_of(db, exam_of(db, key.0), reader, saved).has_turn_to_go(now)
  })
}

// ## Who is waiting for a meeting
// This is for deciding whom to mail. Never put one in a reply.

// One student's place in an open invitation or meeting.
pub type Appointment {
  pub readonly student_id: Text,
  pub readonly partner_id: Text,
  pub readonly exam_id: Text,
  pub readonly meeting_id: Text,
  pub readonly exam_title: Text,
  pub readonly exam_starts: Moment,
  pub readonly starts: Moment,
  pub readonly ends: Moment,
  pub readonly is_agreed: Bool,
  pub readonly is_empty: Bool,  // Whether it's agreed, and has no turns.
}

pub fn Appointment.runs_into_exam(self) -> Bool { @exam_starts < @ends }

pub fn Appointment.with_exam_at(self, starts: Moment) -> Appointment {
  Appointment { ..self, exam_starts: starts }
}

pub fn Student.partners_appointment(
  self,
  db: State,
  meeting_id: Str,
  saved: Meeting,
  now: Moment,
) -> Appointment {
  has_no_turns = is_empty(db, @exam, @reader, saved, now)
  appointment(saved.partner_of(@id), (@exam_id, Text(meeting_id)), saved, @exam, has_no_turns)
}

// Someone whose changes can affect the meetings of an exam. This and the functions below return two
// appointments for each meeting that's open.
pub trait HasAppointments {
  appointments(self, db: State, now: Moment) -> List<Appointment>
}

pub Student is HasAppointments {
  fn appointments(self, db: State, now: Moment) -> List<Appointment> {
    open_appointments(db, @reader, db.meeting_keys(@exam_id, @id), now)
  }
}

pub Instructor is HasAppointments {
  fn appointments(self, db: State, now: Moment) -> List<Appointment> {
    open_appointments(db, @reader, db.meetings.keys_in(:under(@reader.owner)), now)
  }
}

pub fn Instructor.students_appointments(
  self,
  db: State,
  student_id: Str,
  now: Moment,
) -> List<Appointment> {
  open_appointments(db, @reader, db.meeting_keys(@reader.owner, student_id), now)
}

// An admin can disable a student of any exam, and not just of their own.
pub fn appointments_of(db: State, _: Staff, student_id: Str, now: Moment) -> List<Appointment> {
  db.marks.all_with_key(it => it.student, student_id).keys().flat_map(((exam_id, _)) => {
    open_appointments(db, private_rows.read_as(exam_id), db.meeting_keys(exam_id, student_id), now)
  })
}

// This is only for upgrading the outboxes, as the server starts.
pub fn all_appointments(db: State, now: Moment) -> List<Appointment> {
  db.exams.keys_in(:all).flat_map(id => {
    open_appointments(db, private_rows.read_as(id), db.meetings.keys_in(:under(id)), now)
  })
}

fn open_appointments(
  db: State,
  reader: Reader,
  keys: [(Text, Text)],
  now: Moment,
) -> List<Appointment> {
  if keys.is_empty() { return [] }

  // The exam is read afresh, since its topics may just have changed.
  its_exam = exam_of(db, reader.owner)
  var found = List<Appointment>()
  for key in keys {
    saved = meeting_at(db, reader, key)
    if not is_open(db, its_exam, reader, saved, now) { continue }
    has_no_turns = is_empty(db, its_exam, reader, saved, now)
    for student_id in [saved.host.student_id, saved.guest.student_id] {
      found.push(appointment(student_id, key, saved, its_exam, has_no_turns))
    }
  }

  found
}

fn appointment(
  student_id: Str,
  key: (Text, Text),
  saved: Meeting,
  its_exam: Exam,
  has_no_turns: Bool,
) -> Appointment {
  Appointment {
    student_id,
    partner_id: saved.partner_of(student_id),
    exam_id: key.0,
    meeting_id: key.1,
    exam_title: its_exam.full_title(),
    exam_starts: its_exam.details.starts,
    starts: saved.plan.starts,
    ends: saved.plan.ends(),
    is_agreed: saved.stage is :agreed,
    is_empty: has_no_turns,
  }
}

fn is_empty(db: State, its_exam: Exam, reader: Reader, saved: Meeting, now: Moment) -> Bool {
  saved.stage is :agreed and agenda_of(db, its_exam, reader, saved).turns(now).is_empty()
}

// ## Other people's marks, stars and bookings
// These never leave this file. Only what's worked out from them does.

pub fn Student.classmates(self, db: State) -> List<Match> {
  proved require @is_from(db)
  claim every found in result {
    found.overlap.trade_count() == db.trades_with(@exam_id, @id, found.id)
  }

  claim every id: Text {
    db.trades_with(@exam_id, @id, id) == 0 or result.any(found => found.id == id)
  }

  claim result.all_distinct(found => found.id)

  keys = db.marks.keys_in(:under(@exam_id))
  prove keys.all_distinct(key => key.1)
  prove every id: Text {
    db.trades_with(@exam_id, @id, id) == 0 or db.marks.has((@exam_id, id))
  }

  prove every id: Text {
    db.trades_with(@exam_id, @id, id) == 0 or keys.any(key => key.1 == id)
  }

  keys.filter_map(key => @classmate(db, key.1))
}

pub fn Student.classmate(self, db: State, id: Str) -> Match? {
  claim if result is some(found) { found.id == id }
  claim if @is_from(db) {
    db.trades_with(@exam_id, @id, id) == (result?.overlap.trade_count() else 0)
  }

  if id == @id or db.disabled_since.has(id) { return none }
  theirs = open(try db.marks.get((@exam_id, id)), @reader)
  Match {
    id,
    name: account.name_of(db, id),
    overlap: matching.overlap(@exam.topics, @marks, theirs),
  }
}

// For each topic that a student is to learn in a turn that isn't over, the ids of those meetings.
pub type Bookings { meeting_ids: Map<Text, List<Text>> }

pub fn Student.bookings(self, db: State, now: Moment) -> Bookings { @bookings_of(db, @id, now) }

// A proof can't compare two runs of a loop that reads the store, so this reads it first.
fn Student.bookings_of(self, db: State, learner_id: Str, now: Moment) -> Bookings {
  Bookings(db.agreed_keys(learner_id).map(key => (key.1, @to_learn(db, key, learner_id, now))))
}

// Takes each meeting's id, and the topics that it books.
fn Bookings.new(meetings: [(Text, List<Text>)]) -> Bookings {
  var meeting_ids = Map<Text, List<Text>>()
  for (id, topic_ids) in meetings {
    for topic_id in topic_ids { meeting_ids.get_or_insert(topic_id, []).push(id) }
  }

  Bookings { meeting_ids }
}

fn Student.to_learn(
  self,
  db: State,
  key: (Text, Text),
  learner_id: Str,
  now: Moment,
) -> List<Text> {
  if key.0 != @exam_id { return [] }
  saved = meeting_at(db, @reader, key)
  if saved.plan.ends() <= now { return [] }
  teacher: agenda.Side = if saved.host.student_id == learner_id { :guest } else { :host }
  topics_to_come(@turns(db, saved, now), teacher)
}

fn topics_to_come(turns: [Turn], teacher: agenda.Side) -> List<Text> {
  turns.filter_map(turn => if turn.teacher == teacher and not turn.is_over {
    some(turn.topic.id)
  } else {
    none
  })
}

// Lays out the meeting that has this id. It's given the student's own bookings, so that a list of
// their meetings need only find those once.
pub fn Student.lay_out(
  self,
  db: State,
  id: Str,
  saved: Meeting,
  own: Bookings,
  now: Moment,
) -> List<Trade> {
  claim result.size <= saved.plan.room()
  claim if @is_from(db) and exam.have_distinct_ids(@exam.topics) {
    db.saved_marks(@exam_id, saved.host.student_id) is some(host)
      and db.saved_marks(@exam_id, saved.guest.student_id) is some(guest)
      and agenda.is_full(result, @exam.topics, host, guest, saved.plan.room())
  }

  (host, guest) = pair_marks(db, @reader, saved)
  partner_id = saved.partner_of(@id)
  mine = @priorities(db, @id, own, id)
  theirs = @priorities(db, partner_id, @bookings_of(db, partner_id, now), id)
  (host_wants, guest_wants) = if saved.host.student_id == @id {
    (mine, theirs)
  } else {
    (theirs, mine)
  }

  agenda.lay_out(@exam.topics, host, guest, saved.plan.room(), host_wants, guest_wants)
}

fn Student.priorities(
  self,
  db: State,
  learner_id: Str,
  bookings: Bookings,
  meeting_id: Str,
) -> Priorities {
  var booked = Set<Text>()
  for topic_id, ids in bookings.meeting_ids {
    if ids.any(id => id != meeting_id) { _ = booked.add(topic_id) }
  }

  Priorities { booked, starred: stars_of(db, @exam, @reader, learner_id) }
}

pub fn Student.turns(self, db: State, saved: Meeting, now: Moment) -> List<Turn> {
  agenda_of(db, @exam, @reader, saved).turns(now)
}

pub fn Student.is_open(self, db: State, saved: Meeting, now: Moment) -> Bool {
  claim if @is_from(db) { result == db.rows().is_open(@exam_id, saved, now) }

  is_open(db, @exam, @reader, saved, now)
}

pub fn Student.is_held_by(self, db: State, saved: Meeting, now: Moment) -> Bool {
  claim if @is_from(db) { result == db.rows().holds(@exam_id, saved, now) }

  saved.holds(now, () => agenda_of(db, @exam, @reader, saved).has_turn_to_go(now))
}

fn is_open(db: State, its_exam: Exam, reader: Reader, saved: Meeting, now: Moment) -> Bool {
  saved.is_open(now, () => agenda_of(db, its_exam, reader, saved).has_turn_left(now))
}

fn meeting_at(db: State, reader: Reader, key: (Text, Text)) -> Meeting {
  open(db.meetings.get(key) else panic("its key was just found"), reader)
}

fn exam_of(db: State, id: Str) -> Exam {
  db.exams.get(id) else panic("an exam's marks and meetings are deleted with it")
}

fn agenda_of(db: State, its_exam: Exam, reader: Reader, saved: Meeting) -> Agenda {
  (host, guest) = pair_marks(db, reader, saved)
  Agenda { saved, exam: its_exam, host, guest }
}

fn pair_marks(db: State, reader: Reader, saved: Meeting) -> (Marks, Marks) {
  (marks_of(db, reader, saved.host.student_id), marks_of(db, reader, saved.guest.student_id))
}

fn marks_of(db: State, reader: Reader, student_id: Str) -> Marks {
  row = db.marks.get((reader.owner, student_id)) else panic("a student's meetings leave with them")
  open(row, reader)
}

fn stars_of(db: State, its_exam: Exam, reader: Reader, student_id: Str) -> List<Text> {
  row = db.stars.get((reader.owner, student_id)) else return []
  open(row, reader).filter(id => its_exam.topic(id) is not none)
}

// One for each of the exam's topics.
pub fn Student.tallies(self, db: State) -> List<Tally> { tally_class(db, @exam, @reader) }

fn tally_class(db: State, saved: Exam, reader: Reader) -> List<Tally> {
  class = db.marks.all().under(reader.owner).values().map(row => open(row, reader))
  saved.topics.map(topic => mark.tally(class, topic.id))
}

fn open<T: Copy>(row: Private<T>, reader: Reader) -> T {
  row.read(reader) else panic("an exam owns the rows that are under its id")
}
