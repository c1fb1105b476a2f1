// What the scenes share. Each one starts on Monday, March 1, 2027, just after 09:00 UTC.
import calls { Edit, Seen }
import test_tabs { BrowserTab }
import time
import server/scenarios { anonymous, Checkpoint, checkpoint, last_as_reply, TestClient, wait }
import ./account { joined, mailed_code, signed_in }
import ./enrollment
import ./exam { Details, Topic }
import ./exams
import ./invitations { Terms }
import ./mark { Mark }
import ./marks
import ./meeting { Plan, TurnMinutes }
import ./meetings { OwnMeeting }
import ./overview
import ./people { id_of, invited }
import ./stars
import ./topics
import ./turns

pub fn march(day: Int, clock: Str) -> Moment {
  time.parse("2027-03-{day.zero_pad(2)}T{clock}:00Z") else panic("that isn't a time")
}

pub fn wait_until(day: Int, clock: Str) { wait(march(day, clock) - Clock.now()) }

pub fn midterm() -> Details {
  Details { course: "Statistics 101", title: "Midterm", starts: march(5, "10:00") }
}

pub data Class { ida: TestClient, id: Text, code: Text, topics: List<Topic> }

// Ida sets the midterm, with six topics that aren't in alphabetical order.
pub fn new_class() -> Class {
  (ida, _) = invited("Ida", :instructor)
  set_exam(ida, midterm(), "Means\nVariance\nBayes\nSampling\nTests\nRegression")
}

// `lines` has a topic on each.
pub fn set_exam(instructor: TestClient, details: Details, lines: Text) -> Class {
  id = instructor.send(Server.exams.create(details))
  instructor.send(Server.topics.add(id, lines))
  own = instructor.send(Server.exams.one(id))
  Class { ida: instructor, id, code: own.code, topics: own.topics }
}

pub fn Class.topic(self, title: Str) -> Topic {
  @topics.first_where(topic => topic.title == title) else panic("there's no such topic")
}

pub data Student { client: TestClient, id: Text }

// `signs` has one for each topic: + if they can explain it, ? if they need it, = if they've got it,
// and . to leave it unmarked.
pub fn Class.student(self, name: Str, signs: Str) -> Student {
  student = Student { client: joined(name), id: id_of(@ida, name) }
  @enroll(student, signs)
  student
}

// Their address begins with `handle`, whatever their name is.
pub fn Class.student_at(self, handle: Str, name: Text, signs: Str) -> Student {
  (address, since) = ("{handle}@example.com", checkpoint())
  anonymous().send(Server.account.join(name, address, "a-password", none))
  anonymous().send(Server.account.join(name, address, "a-password", mailed_code(handle, since)))
  student = Student { client: signed_in(handle), id: id_of(@ida, handle) }
  @enroll(student, signs)
  student
}

pub fn Class.enroll(self, student: Student, signs: Str) {
  _ = student.client.send(Server.enrollment.join(@code))
  for i, topic in @topics {
    if mark_for(signs[i]) is some(chosen) { @mark(student, topic.title, chosen) }
  }
}

pub table mark_for(sign: u8) -> Mark? {
  '+'  => :can_explain
  '?'  => :needed
  '='  => :understood
  else => none
}

pub fn Class.mark(self, student: Student, title: Str, chosen: Mark) {
  student.client.send(Server.marks.set(@topic(title).id, @id, chosen))
}

pub fn Class.star(self, student: Student, title: Str) {
  student.client.send(Server.stars.set(@topic(title).id, @id, true))
}

// The student's marks, in the signs that `student` takes. A star follows its topic's sign.
pub fn Class.signs_of(self, student: Student) -> Text {
  topics = student.client.send(Server.marks.sheet(@id)).topics
  topics.map(it => "{sign_for(it.mark)}{if it.is_starred { "*" } else { "" }}").join("")
}

table sign_for(chosen: Mark?) -> Str {
  some(:can_explain) => "+"
  some(:needed)      => "?"
  some(:understood)  => "="
  none               => "."
}

pub fn Class.leave(self, student: Student) { student.client.send(Server.enrollment.leave(@id)) }

// ## Classes to start from
// If one is given a plan as `agreed`, Ann has invited Bo and he has accepted it.

// Ann could teach Bo the first three topics, but he could only teach her Sampling and Regression.
pub fn uneven_pair(agreed: Plan? = none) -> (Class, Student, Student) {
  class = new_class()
  (ann, bo) = (class.student("Ann", "+++???"), class.student("Bo", "???+=+"))
  if agreed is some(plan) { class.agree(ann, bo, plan) }
  (class, ann, bo)
}

// Ann can explain the first three topics and needs the rest. Bo and Cy are her opposites.
pub fn even_trio(agreed: Plan? = none) -> (Class, Student, Student, Student) {
  class = new_class()
  ann = class.student("Ann", "+++???")
  (bo, cy) = (class.student("Bo", "???+++"), class.student("Cy", "???+++"))
  if agreed is some(plan) { class.agree(ann, bo, plan) }
  (class, ann, bo, cy)
}

// ## What the instructor and the admin do

pub fn Class.details(self) -> Details { @ida.send(Server.exams.one(@id)).details }

pub fn Class.change_exam(self, details: Details) {
  _ = @ida.send(Server.exams.update(@id, Edit.of(@details(), details)))
}

pub fn Class.move_exam(self, starts: Moment) { @change_exam(Details { ..@details(), starts }) }

pub fn Class.delete_exam(self) { @ida.send(Server.exams.delete(@id, Seen.of(@details()))) }

pub fn Class.remove_topic(self, title: Str) {
  @ida.send(Server.topics.remove(@id, Seen.of(@topic(title))))
}

pub fn Class.remove_student(self, student: Student) {
  @ida.send(Server.overview.remove_student(@id, student.id))
}

pub fn set_disabled(student: Student, is_disabled: Bool) {
  signed_in("admin").send(Server.people.set_disabled(student.id, is_disabled))
}

// ## Meetings

// On a day in March, at the library.
pub fn plan_for(day: Int, clock: Str, minutes: Int) -> Plan {
  Plan { starts: march(day, clock), place: "The library", turn_minutes: 10, minutes }
}

// From 15:00 on Tuesday, unless it's given another day.
pub fn four_turns_of(turn_minutes: TurnMinutes, day: Int = 2) -> Plan {
  Plan { ..plan_for(day, "15:00", 4 * turn_minutes), turn_minutes }
}

pub fn Class.invite(self, host: Student, guest: Student, plan: Plan) {
  _ = host.client.send(Server.invitations.invite(@id, guest.id, plan))
}

pub fn Class.agree(self, host: Student, guest: Student, plan: Plan) {
  @invite(host, guest, plan)
  @accept(guest)
}

// This and those below are about the student's newest meeting.
pub fn Class.meeting_of(self, student: Student) -> OwnMeeting {
  student.client.send(Server.meetings.list(@id)).last() else panic("they have no meeting")
}

pub fn Class.seen_by(self, student: Student) -> Seen<Terms> { Seen.of(@meeting_of(student).terms) }

pub fn Class.accept(self, student: Student) {
  student.client.send(Server.invitations.accept(@seen_by(student)))
}

pub fn Class.suggest(self, student: Student, plan: Plan) {
  terms = @meeting_of(student).terms
  _ = student.client.send(Server.invitations.suggest(@id, terms.id, Edit.of(terms.plan, plan)))
}

pub fn Class.call_off(self, student: Student) {
  student.client.send(Server.invitations.call_off(@seen_by(student)))
}

pub fn Class.start_now(self, student: Student) {
  student.client.send(Server.turns.start_now(@seen_by(student)))
}

pub fn Class.update_agenda(self, student: Student) {
  student.client.send(Server.turns.lay_out_again(@seen_by(student)))
}

pub fn Class.answer(self, student: Student, title: Str, chosen: Mark) {
  meeting_id = @meeting_of(student).terms.id
  student.client.send(Server.turns.answer(@topic(title).id, @id, meeting_id, chosen))
}

pub fn Class.undo(self, student: Student, title: Str) {
  student.client.send(Server.turns.undo(@topic(title).id, @id, @meeting_of(student).terms.id))
}

pub fn Class.open_meeting(self, student: Student) -> BrowserTab {
  student.client.open_tab("/exams/{@id}/meetings/{@meeting_of(student).terms.id}")
}

// The meeting's page, the first screen and the exam's list.
pub fn Class.tabs_of(self, student: Student) -> List<BrowserTab> {
  [
    @open_meeting(student),
    student.client.open_tab("/"),
    student.client.open_tab("/exams/{@id}?tab=meetings"),
  ]
}

pub fn Class.agenda_of(self, student: Student) -> Text {
  turns = @meeting_of(student).turns
  turns.map(turn => "{if turn.is_yours { "give" } else { "get" }} {turn.title}").join(", ")
}

// Each turn's time and title.
pub fn Class.times_of(self, student: Student) -> Text {
  turns = @meeting_of(student).turns
  turns.map(turn => "{"{turn.starts}"[11..16]} {turn.title}").join(", ")
}

pub fn Class.titles_of(self, student: Student) -> Text {
  @meeting_of(student).turns.map(turn => turn.title).join(", ")
}

// ## Mail

pub fn newest_mail(since: Checkpoint, name: Str) -> List<Text> {
  wait(5s)
  last_as_reply(since.outgoing_calls("MAIL {name}@example.com")).body
    .lines()
    .map(line => Text(line))
}

// What each mail to this student says, without its links.
pub fn news(since: Checkpoint, name: Str) -> List<Text> {
  wait(5s)
  since.outgoing_calls("MAIL {name}@example.com").map(mail => {
    mail.body.lines()
      .filter(line => not line.is_blank() and not line.starts_with("https:"))
      .join(" ")
  })
}

pub const cant_meet: Text = "Ann can't meet for Statistics 101: Midterm."

pub fn moved(partner: Str) -> Text {
  "Statistics 101: Midterm has moved, so your meeting with {partner} needs a new time."
}

pub fn no_turns(partner: Str) -> Text {
  "For Statistics 101: Midterm, your meeting with {partner} has no turns left."
}

pub fn back_on(partner: Str) -> Text {
  "For Statistics 101: Midterm, your meeting with {partner} is on again."
}
