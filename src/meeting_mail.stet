// What a student is told by email about their meetings. A mail has only a link, and none of the
// pair's topics or plans.
import unicode
import server/backend { Tx }
import ./access { Appointment, Student }
import ./account
import ./mailing
import ./meeting { Meeting, Stage }
import ./outbox { Event, News }
import ./state { State }

// ## What one of the pair does to their meeting

table news_of(stage: Stage) -> (Event, Str) {
  :proposed(_)                 => (:proposed, "has suggested a time to trade topics")
  :agreed                      => (:agreed, "has agreed to meet")
  :declined(_) or :canceled(_) => (:called_off, no_reason)
}

// These are the words however a partner was lost.
const no_reason = "can't meet"

pub fn tell_partner(edit db: State, edit tx: Tx, me: Student, meeting_id: Str, saved: Meeting) {
  (event, deed) = news_of(saved.stage)
  tell_of_deed(
    edit db,
    edit tx,
    me.partners_appointment(db, meeting_id, saved, tx.now),
    event,
    deed,
  )
}

pub fn tell_of_early_start(
  edit db: State,
  edit tx: Tx,
  me: Student,
  meeting_id: Str,
  saved: Meeting,
) {
  theirs = me.partners_appointment(db, meeting_id, saved, tx.now)
  tell_of_deed(edit db, edit tx, theirs, :started, "has started your meeting early")
}

fn tell_of_deed(edit db: State, edit tx: Tx, theirs: Appointment, event: Event, deed: Str) {
  mailing.post(edit db, edit tx, [from_partner(db, theirs, event, deed)])

  // What someone has just done overtakes whatever they had yet to be told.
  mailing.update(edit db, edit tx, theirs.partner_id, box => box.forget(theirs.meeting_id))
}

// Starting over isn't news, but the plan that either was warned about has gone.
pub fn note_new_start(edit db: State, edit tx: Tx, meeting_id: Str, saved: Meeting) {
  for student_id in [saved.host.student_id, saved.guest.student_id] {
    mailing.update(edit db, edit tx, student_id, box => {
      box.take_back(it => it.event is :on_again and it.meeting_id == meeting_id)
      _ = box.warned.swap_remove(meeting_id)
    })
  }
}

// ## What happens to a student or an exam
// Each of these takes the appointments as they were before the change.

pub fn tell_of_leaving(edit db: State, edit tx: Tx, leaver_id: Str, lost: [Appointment]) {
  theirs = lost.filter(it => it.partner_id == leaver_id)
  for it in theirs { tell_of_deed(edit db, edit tx, it, :lost, no_reason) }
}

pub fn tell_of_removal(edit db: State, edit tx: Tx, removed_id: Str, lost: [Appointment]) {
  all = lost.map(it => {
    if it.partner_id == removed_id { return from_partner(db, it, :lost, no_reason) }
    text = "You're no longer in {it.exam_title}, so {your_meeting(db, it)} is off."
    news_for(it, :lost, tx.user_id, text)
  })

  mailing.post(edit db, edit tx, all)
}

pub fn tell_of_deletion(edit db: State, edit tx: Tx, lost: [Appointment]) {
  all = lost.map(it => {
    text = "{it.exam_title} has been deleted, so {your_meeting(db, it)} is off."
    news_for(it, :lost, tx.user_id, text)
  })

  mailing.post(edit db, edit tx, all)
}

pub fn tell_of_move(edit db: State, edit tx: Tx, exam_starts: Moment, affected: [Appointment]) {
  var all = List<(Text, News)>()
  for it in affected {
    if exam_starts < it.ends {
      take_back(edit db, edit tx, it, :on_again)
      text = "{it.exam_title} has moved, so {your_meeting(db, it)} needs a new time."
      all.push(news_for(it, :exam_moved, tx.user_id, text))
    } else {
      take_back(edit db, edit tx, it, :exam_moved)
      if on_again(db, it, exam_starts, tx.user_id) is some(news) { all.push(news) }
    }
  }

  mailing.post(edit db, edit tx, all)
}

pub fn tell_of_disabling(edit db: State, edit tx: Tx, disabled_id: Str, affected: [Appointment]) {
  for it in affected { take_back(edit db, edit tx, it, :on_again) }
  theirs = affected.filter(it => it.partner_id == disabled_id)
  mailing.post(
    edit db,
    edit tx,
    theirs.map(it => from_partner(db, it, :partner_disabled, no_reason)),
  )
}

// They get the news that has waited for them. Their partners needn't hear that they can't meet, and
// any who have already are told that they can.
pub fn catch_up_on_enabling(edit db: State, edit tx: Tx, enabled_id: Str, affected: [Appointment]) {
  mailing.mail_what_is_due(edit db, edit tx, enabled_id)
  for it in affected {
    mailing.update(edit db, edit tx, it.student_id, box => {
      box.take_back(news => news.event is :partner_disabled and news.partner_id == enabled_id)
    })
  }

  all = affected.filter_map(it => {
    its_exam = db.exams.get(it.exam_id) else panic("an exam's meetings are deleted with it")
    on_again(db, it, its_exam.details.starts, it.partner_id)
  })

  mailing.post(edit db, edit tx, all)
}

// ## An agenda that empties or fills

// Takes the appointments from before and after a change to marks, topics or an agenda. Whoever made
// that change isn't mailed.
pub fn tell_of_turns(
  edit db: State,
  edit tx: Tx,
  exam_starts: Moment,
  before: [Appointment],
  after: [Appointment],
) {
  claim identical(db, State { ..old db, outboxes: db.outboxes })

  were_empty = Set.of(before.filter(it => it.is_empty).map(it => it.meeting_id))
  var all = List<(Text, News)>()
  for it in after {
    if it.is_empty == were_empty.has(it.meeting_id) { continue }
    is_own_doing = it.student_id == tx.user_id
    if it.is_empty {
      take_back(edit db, edit tx, it, :on_again)
      text = "For {it.exam_title}, {your_meeting(db, it)} has no turns left."
      if not is_own_doing { all.push(news_for(it, :no_turns, tx.user_id, text)) }
    } else {
      take_back(edit db, edit tx, it, :no_turns)
      news = on_again(db, it, exam_starts, tx.user_id) else continue
      if is_own_doing {
        mailing.update(edit db, edit tx, it.student_id, box => {
          _ = box.warned.swap_remove(it.meeting_id)
        })
      } else {
        all.push(news)
      }
    }
  }

  mailing.post(edit db, edit tx, all)
}

// ## Troubles that pass

// Returns none unless the student has been warned, and nothing is in the way any more. One who is
// disabled themselves is only told if that's still so when they're enabled.
fn on_again(db: State, to: Appointment, exam_starts: Moment, sender_id: Str) -> (Text, News)? {
  is_warned = db.outboxes.get(to.student_id) is some(box) and box.warned.has(to.meeting_id)
  is_disabled = db.disabled_since.has(to.student_id) or db.disabled_since.has(to.partner_id)
  if not is_warned or is_disabled or to.is_empty or exam_starts < to.ends { return none }

  // Nobody should turn up to an invitation that hasn't been accepted.
  outcome = if to.is_agreed { "is on again" } else { "is possible again, but isn't agreed yet" }
  news_for(to, :on_again, sender_id, "For {to.exam_title}, {your_meeting(db, to)} {outcome}.")
}

fn take_back(edit db: State, edit tx: Tx, from: Appointment, event: Event) {
  mailing.update(edit db, edit tx, from.student_id, box => {
    box.take_back(news => news.event == event and news.meeting_id == from.meeting_id)
  })
}

// ## Wording

fn from_partner(db: State, to: Appointment, event: Event, deed: Str) -> (Text, News) {
  text = "{account.name_of(db, to.partner_id)} {deed} for {to.exam_title}."
  news_for(to, event, to.partner_id, text)
}

fn your_meeting(db: State, to: Appointment) -> Text {
  "your meeting with {account.name_of(db, to.partner_id)}"
}

// Returns it with its student's id.
fn news_for(to: Appointment, event: Event, sender_id: Str, text: Str) -> (Text, News) {
  (
    to.student_id,
    News {
      event,
      text: on_one_line(text),
      sender_id,
      partner_id: to.partner_id,
      exam_id: to.exam_id,
      meeting_id: to.meeting_id,
    },
  )
}

// A name with line breaks could pass for the app's own words.
fn on_one_line(text: Str) -> Text { unicode.words(text).join(" ") }
