// Whether two students are free for a plan, which goes by their meetings in all of their exams.
part of access

import ./meeting { Plan }

// What's in a plan's way. Of a partner's meeting, this says only that there is one.
pub type Clash = own(partner_id: Text, exam_title: Text) | partners

// `saved` is one of the student's meetings as it would be, and `id` is its id. This looks in all of
// the pair's exams.
pub fn Student.clash(self, db: State, id: Str, saved: Meeting, now: Moment) -> Clash? {
  claim (result is some(:own(_, _))) == not db.rows().is_free(@id, saved.plan, (@exam_id, id), now)
  claim if saved.includes(@id) {
    (result is none) == db.rows().are_free((@exam_id, id), saved, now)
  }

  // A meeting is only named if it's one of the student's own.
  claim if result is some(:own(partner_id, _)) {
    any key: (Text, Text) {
      db.rows().keeps_busy(key, @id, saved.plan, now)
        and db.saved_meeting(key)?.partner_of(@id) == partner_id
    }
  }

  key = (@exam_id, Text(id))
  if meeting_during(db, @id, saved.plan, key, now) is some(other) {
    own = meeting_at(db, private_rows.read_as(other.0), other)
    return :own(own.partner_of(@id), exam_of(db, other.0).full_title())
  }

  meeting_during(db, saved.partner_of(@id), saved.plan, key, now).map(_ => Clash.partners)
}

// Returns the key of a meeting that holds the student during the plan.
fn meeting_during(
  db: State,
  student_id: Str,
  plan: Plan,
  except: (Text, Text),
  now: Moment,
) -> (Text, Text)? {
  claim (result is none) == db.rows().is_free(student_id, plan, except, now)
  claim if result is some(key) { db.rows().keeps_busy(key, student_id, plan, now) }

  // It's the first of those, so other people's meetings can't change which is named.
  claim if result is some(key) {
    key != except and every other: (Text, Text) {
      other == except or key <= other or not db.rows().keeps_busy(other, student_id, plan, now)
    }
  }

  db.agreed_keys(student_id).first_where(key => key != except and holds_during(db, key, plan, now))
}

fn holds_during(db: State, key: (Text, Text), plan: Plan, now: Moment) -> Bool {
  claim every student_id: Text {
    db.rows().keeps_busy(key, student_id, plan, now)
      == (result and db.is_in_meeting(key, student_id))
  }

  reader = private_rows.read_as(key.0)
  saved = meeting_at(db, reader, key)
  saved.plan.overlaps(plan) and saved.holds(now, () => {
    agenda_of(db, exam_of(db, key.0), reader, saved).has_turn_to_go(now)
  })
}
