// Who is waiting for a meeting. This is for deciding whom to mail, so never put one in a reply.
part of access

import server/backend { Staff }

// One student's place in an open invitation or meeting.
pub type Appointment {
  pub readonly student_id: Text,
  pub readonly partner_id: Text,
  pub readonly exam_id: Text,
  pub readonly meeting_id: Text,
  pub readonly exam_title: Text,
  pub readonly exam_starts: Moment,
  pub readonly starts: Moment,
  pub readonly ends: Moment,
  pub readonly is_agreed: Bool,
  pub readonly is_empty: Bool,  // Whether it's agreed, and has no turns.
}

pub fn Appointment.runs_into_exam(self) -> Bool { @exam_starts < @ends }

pub fn Appointment.move_exam(edit self, starts: Moment) { @exam_starts = starts }

pub fn Student.partners_appointment(
  self,
  db: State,
  meeting_id: Str,
  saved: Meeting,
  now: Moment,
) -> Appointment {
  has_no_turns = is_empty(db, @exam, @reader, saved, now)
  appointment(saved.partner_of(@id), (@exam_id, Text(meeting_id)), saved, @exam, has_no_turns)
}

// Someone whose changes can affect the meetings of an exam. This and the functions below return two
// appointments for each meeting that's open.
pub trait HasAppointments {
  appointments(self, db: State, now: Moment) -> List<Appointment>
}

pub Student is HasAppointments {
  fn appointments(self, db: State, now: Moment) -> List<Appointment> {
    open_appointments(db, @reader, db.meeting_keys(@exam_id, @id), now)
  }
}

pub Instructor is HasAppointments {
  fn appointments(self, db: State, now: Moment) -> List<Appointment> {
    open_appointments(db, @reader, db.meetings.keys_in(:under(@reader.owner)), now)
  }
}

pub fn Instructor.students_appointments(
  self,
  db: State,
  student_id: Str,
  now: Moment,
) -> List<Appointment> {
  open_appointments(db, @reader, db.meeting_keys(@reader.owner, student_id), now)
}

// An admin can disable a student of any exam, and not just of their own.
pub fn appointments_of(db: State, _: Staff, student_id: Str, now: Moment) -> List<Appointment> {
  db.marks.all_with_key(it => it.student, student_id).keys().flat_map(((exam_id, _)) => {
    open_appointments(db, private_rows.read_as(exam_id), db.meeting_keys(exam_id, student_id), now)
  })
}

// This is only for upgrading the outboxes, as the server starts.
pub fn all_appointments(db: State, now: Moment) -> List<Appointment> {
  db.exams.keys_in(:all).flat_map(id => {
    open_appointments(db, private_rows.read_as(id), db.meetings.keys_in(:under(id)), now)
  })
}

fn open_appointments(
  db: State,
  reader: Reader,
  keys: [(Text, Text)],
  now: Moment,
) -> List<Appointment> {
  if keys.is_empty() { return [] }

  // The exam is read afresh, since its topics may just have changed.
  its_exam = exam_of(db, reader.owner)
  var found = List<Appointment>()
  for key in keys {
    saved = meeting_at(db, reader, key)
    if not is_open(db, its_exam, reader, saved, now) { continue }
    has_no_turns = is_empty(db, its_exam, reader, saved, now)
    for student_id in [saved.host.student_id, saved.guest.student_id] {
      found.push(appointment(student_id, key, saved, its_exam, has_no_turns))
    }
  }

  found
}

fn appointment(
  student_id: Str,
  key: (Text, Text),
  saved: Meeting,
  its_exam: Exam,
  has_no_turns: Bool,
) -> Appointment {
  Appointment {
    student_id,
    partner_id: saved.partner_of(student_id),
    exam_id: key.0,
    meeting_id: key.1,
    exam_title: its_exam.full_title(),
    exam_starts: its_exam.details.starts,
    starts: saved.plan.starts,
    ends: saved.plan.ends(),
    is_agreed: saved.stage is :agreed,
    is_empty: has_no_turns,
  }
}

fn is_empty(db: State, its_exam: Exam, reader: Reader, saved: Meeting, now: Moment) -> Bool {
  saved.stage is :agreed and agenda_of(db, its_exam, reader, saved).turns(now).is_empty()
}
