// What a student is told by email about their meetings. A mail has only a link, and none of the
// pair's topics or plans. Warnings about a trouble that may pass are in troubles.stet.
import unicode
import server/backend { Tx }
import ./access { Appointment, Student }
import ./account
import ./mailing
import ./meeting { Meeting, Stage }
import ./outbox { Event, News }
import ./state { State }

// ## What one of the pair does to their meeting

table news_of(stage: Stage) -> (Event, Str) {
  :proposed(_)                 => (:proposed, "has suggested a time to trade topics")
  :agreed                      => (:agreed, "has agreed to meet")
  :declined(_) or :canceled(_) => (:called_off, no_reason)
}

// These are the words however a partner was lost.
pub const no_reason = "can't meet"

pub fn tell_partner(edit db: State, edit tx: Tx, me: Student, meeting_id: Str, saved: Meeting) {
  (event, deed) = news_of(saved.stage)
  tell_of_deed(
    edit db,
    edit tx,
    me.partners_appointment(db, meeting_id, saved, tx.now),
    event,
    deed,
  )
}

pub fn tell_of_early_start(
  edit db: State,
  edit tx: Tx,
  me: Student,
  meeting_id: Str,
  saved: Meeting,
) {
  theirs = me.partners_appointment(db, meeting_id, saved, tx.now)
  tell_of_deed(edit db, edit tx, theirs, :started, "has started your meeting early")
}

fn tell_of_deed(edit db: State, edit tx: Tx, theirs: Appointment, event: Event, deed: Str) {
  mailing.post(edit db, edit tx, [from_partner(db, theirs, event, deed)])

  // What someone has just done overtakes whatever they had yet to be told.
  mailing.update(edit db, edit tx, theirs.partner_id, box => box.forget(theirs.meeting_id))
}

// ## What happens to a student or an exam
// Each of these takes the appointments as they were before the change.

pub fn tell_of_leaving(edit db: State, edit tx: Tx, leaver_id: Str, lost: [Appointment]) {
  theirs = lost.filter(it => it.partner_id == leaver_id)
  for it in theirs { tell_of_deed(edit db, edit tx, it, :lost, no_reason) }
}

pub fn tell_of_removal(edit db: State, edit tx: Tx, removed_id: Str, lost: [Appointment]) {
  all = lost.map(it => {
    if it.partner_id == removed_id { return from_partner(db, it, :lost, no_reason) }
    text = "You're no longer in {it.exam_title}, so {your_meeting(db, it)} is off."
    news_for(it, :lost, tx.user_id, text)
  })

  mailing.post(edit db, edit tx, all)
}

pub fn tell_of_deletion(edit db: State, edit tx: Tx, lost: [Appointment]) {
  all = lost.map(it => {
    text = "{it.exam_title} has been deleted, so {your_meeting(db, it)} is off."
    news_for(it, :lost, tx.user_id, text)
  })

  mailing.post(edit db, edit tx, all)
}

// ## Wording

pub fn from_partner(db: State, to: Appointment, event: Event, deed: Str) -> (Text, News) {
  text = "{account.name_of(db, to.partner_id)} {deed} for {to.exam_title}."
  news_for(to, event, to.partner_id, text)
}

pub fn your_meeting(db: State, to: Appointment) -> Text {
  "your meeting with {account.name_of(db, to.partner_id)}"
}

// Returns it with its student's id.
pub fn news_for(to: Appointment, event: Event, sender_id: Str, text: Str) -> (Text, News) {
  (
    to.student_id,
    News {
      event,
      text: on_one_line(text),
      sender_id,
      partner_id: to.partner_id,
      exam_id: to.exam_id,
      meeting_id: to.meeting_id,
    },
  )
}

// A name with line breaks could pass for the app's own words.
fn on_one_line(text: Str) -> Text { unicode.words(text).join(" ") }
