// Why two students can't meet at the time that they have in mind, as one of them is told.
import calls
import ./access { Student }
import ./account
import ./meeting { Meeting }
import ./state { State }

// `saved` is the meeting with this id as it would be, which can't clash with itself.
pub fn describe(db: State, me: Student, id: Str, saved: Meeting, now: Moment) -> Text? {
  claim if saved.includes(me.id) {
    (result is none) == db.rows().are_free((me.exam_id, id), saved, now)
  }

  match try me.clash(db, id, saved, now) {
    :own(partner_id, exam_title) =>
      "You have a meeting with {account.name_of(db, partner_id)} then, for {exam_title}."
    :partners => "{account.name_of(db, saved.partner_of(me.id))} isn't free then."
  }
}

pub fn check_both_are_free(db: State, me: Student, id: Str, saved: Meeting, now: Moment) {
  claim if saved.includes(me.id) { succeeds == db.rows().are_free((me.exam_id, id), saved, now) }

  if describe(db, me, id, saved, now) is some(why) { fail calls.invalid(why) }
}
