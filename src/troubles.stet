// Who is warned that something is in an open meeting's way, and who hears that it's on again.
// `tell` is the rule, and each change that can bring a trouble or clear one goes through it.
import server/backend { Tx }
import ./access { Appointment, HasAppointments }
import ./mailing
import ./meeting { Meeting }
import ./meeting_mail { from_partner, news_for, no_reason, your_meeting }
import ./outbox { News }
import ./state { State }

type Trouble = disabled(student_id: Text) | exam_moved | no_turns

// ## The rule

// `is_in_the_way` says whether the trouble has come for each of these, or gone. If it has come, its
// student is warned. If it has gone and left no other, one who was warned hears that it's on again.
// Either way, what's still held for them and says the opposite is taken back.
fn tell(
  edit db: State,
  edit tx: Tx,
  trouble: Trouble,
  affected: [Appointment],
  is_in_the_way: fn(Appointment) -> Bool,
) {
  claim identical(db, State { ..old db, outboxes: db.outboxes })

  user_id = copy tx.user_id
  var all = List<(Text, News)>()
  for it in affected {
    sender_id: Str = if trouble is :disabled(_) { it.partner_id } else { user_id }

    // Someone who empties or fills their own agenda isn't mailed about that.
    is_own_doing = trouble is :no_turns and it.student_id == user_id
    if is_in_the_way(it) {
      mailing.update(edit db, edit tx, it.student_id, box => box.take_back_on_again(it.meeting_id))
      if not is_own_doing and warning(db, trouble, it, sender_id) is some(news) { all.push(news) }
    } else {
      mailing.update(edit db, edit tx, it.student_id, box => {
        box.take_back(news => warns_of(news, trouble, it))
      })

      if not is_on_again(db, it) { continue }
      if is_own_doing {
        mailing.update(edit db, edit tx, it.student_id, box => box.forget_warning(it.meeting_id))
      } else {
        all.push(on_again(db, it, sender_id))
      }
    }
  }

  mailing.post(edit db, edit tx, all)
}

// Whether the student has been warned, and nothing is in the way any more. One who is disabled
// themselves is only told if that's still so when they're enabled.
fn is_on_again(db: State, it: Appointment) -> Bool {
  was_warned = db.outboxes.get(it.student_id) is some(box) and box.was_warned(it.meeting_id)
  is_disabled = db.disabled_since.has(it.student_id) or db.disabled_since.has(it.partner_id)
  was_warned and not (is_disabled or it.runs_into_exam() or it.is_empty)
}

// A partner is disabled for all of their meetings at once, even those that have closed since.
fn warns_of(news: News, trouble: Trouble, it: Appointment) -> Bool {
  match trouble {
    :disabled(id) => news.event is :partner_disabled and news.partner_id == id
    :exam_moved => news.event is :exam_moved and news.meeting_id == it.meeting_id
    :no_turns => news.event is :no_turns and news.meeting_id == it.meeting_id
  }
}

// ## The changes that it follows

pub fn tell_of_move(edit db: State, edit tx: Tx, moved: [Appointment]) {
  tell(edit db, edit tx, :exam_moved, moved, it => it.runs_into_exam())
}

pub fn tell_of_disabling(edit db: State, edit tx: Tx, student_id: Str, affected: [Appointment]) {
  tell(edit db, edit tx, :disabled(student_id), affected, _ => true)
}

pub fn tell_of_enabling(edit db: State, edit tx: Tx, student_id: Str, affected: [Appointment]) {
  tell(edit db, edit tx, :disabled(student_id), affected, _ => false)
}

// Makes a change to marks, topics or an agenda, and tells of each of `me`'s meetings that it
// empties or fills.
pub fn watch_turns<T: HasAppointments, E>(
  edit db: State,
  edit tx: Tx,
  me: T,
  change: fn(edit State) fails E,
) {
  before = me.appointments(db, tx.now)
  change(edit db)

  // No change opens a meeting, so there's then nothing to look for.
  if before.is_empty() { return }
  were_empty = Set.of(before.filter(it => it.is_empty).map(it => it.meeting_id))
  changed = me.appointments(db, tx.now).filter(it => it.is_empty != were_empty.has(it.meeting_id))
  tell(edit db, edit tx, :no_turns, changed, it => it.is_empty)
}

// Starting over isn't news, but the plan that either was warned about has gone.
pub fn note_new_start(edit db: State, edit tx: Tx, meeting_id: Str, saved: Meeting) {
  for student_id in [saved.host.student_id, saved.guest.student_id] {
    mailing.update(edit db, edit tx, student_id, box => {
      box.take_back_on_again(meeting_id)
      box.forget_warning(meeting_id)
    })
  }
}

// ## Wording

// Returns none for the student who is disabled, since only their partner is warned of that.
fn warning(db: State, trouble: Trouble, to: Appointment, sender_id: Str) -> (Text, News)? {
  match trouble {
    :disabled(id) if id == to.student_id => none
    :disabled(_) => from_partner(db, to, :partner_disabled, no_reason)
    :exam_moved => {
      text = "{to.exam_title} has moved, so {your_meeting(db, to)} needs a new time."
      news_for(to, :exam_moved, sender_id, text)
    }
    :no_turns => {
      text = "For {to.exam_title}, {your_meeting(db, to)} has no turns left."
      news_for(to, :no_turns, sender_id, text)
    }
  }
}

fn on_again(db: State, to: Appointment, sender_id: Str) -> (Text, News) {
  // Nobody should turn up to an invitation that hasn't been accepted.
  outcome = if to.is_agreed { "is on again" } else { "is possible again, but isn't agreed yet" }
  news_for(to, :on_again, sender_id, "For {to.exam_title}, {your_meeting(db, to)} {outcome}.")
}
