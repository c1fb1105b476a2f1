// Proves that some replies don't depend on what their caller may not see. Each function asks,
// changes the secret, and asks again. Nothing calls them, and access.tests tests the other routes.
import server/backend { Now, User }
import server/private_rows { Private }
import ./enrollment
import ./mark { Marks }
import ./meeting { Meeting }
import ./meetings
import ./state { State }

// Asking for a meeting by its id tells nobody anything of another pair's, even that it exists. That
// leaves an open one of their own to `own_meeting_hides_strangers`.
pub fn hides_another_pairs_meeting(
  edit db: State,
  user: User,
  now: Now,
  asked: (Text, Text),
  key: (Text, Text),
  other: Private<Meeting>?,
) -> ProofOnly<Bool> fails nothing {
  claim result

  before = outcome(() => meetings.one(user, now, db, asked.0, asked.1))
  if other is some(row) { db.meetings.put(key, row) } else { db.meetings.remove(key) }
  after = outcome(() => meetings.one(user, now, db, asked.0, asked.1))
  proof_only(
    (old db).is_in_meeting(key, user.id)
      or db.is_in_meeting(key, user.id)
      or db.rows().is_open_for(asked, user.id, user.id, now)
      or identical(before, after)
  )
}

// One of their own, open or not, tells them nothing of a meeting that neither of its students is
// in. One that their partner is in can clash with it, and change which topics are chosen.
pub fn own_meeting_hides_strangers(
  edit db: State,
  user: User,
  now: Now,
  asked: (Text, Text),
  key: (Text, Text),
  other: Private<Meeting>?,
) -> ProofOnly<Bool> fails nothing {
  claim result

  before = outcome(() => meetings.one(user, now, db, asked.0, asked.1))
  if other is some(row) { db.meetings.put(key, row) } else { db.meetings.remove(key) }
  after = outcome(() => meetings.one(user, now, db, asked.0, asked.1))
  spec partner_id = db.saved_meeting(asked)?.partner_of(user.id) else user.id
  spec has_me = (old db).is_in_meeting(key, user.id) or db.is_in_meeting(key, user.id)
  spec has_partner = (old db).is_in_meeting(key, partner_id) or db.is_in_meeting(key, partner_id)
  prove has_me or (before is :replied(_)) == (after is :replied(_))
  prove if not has_me and not has_partner and before is :replied(_) {
    identical(before, after)
  } by {
    meetings.one_is_the_same(user, now, old db, db, asked.0, asked.1, partner_id)
  }

  proof_only(
    not db.is_in_meeting(asked, user.id) or has_me or has_partner or identical(before, after)
  )
}

// Having an exam's code tells nobody anything of its marks or its meetings.
pub fn preview_hides_the_class(
  edit db: State,
  user: User,
  code: Text,
  key: (Text, Text),
  marks: Private<Marks>?,
  meeting: Private<Meeting>?,
) -> ProofOnly<Bool> fails nothing {
  claim result

  before = outcome(() => enrollment.preview(user, db, code))
  if marks is some(row) { db.marks.put(key, row) }
  if meeting is some(row) { db.meetings.put(key, row) }
  after = outcome(() => enrollment.preview(user, db, code))
  proof_only(identical(before, after))
}

// A refusal can give a secret away too.
type Outcome<T, E> = replied(T) | refused(E)

fn outcome<T, E>(ask: fn() -> T fails E) -> Outcome<T, E> {
  :replied(ask() catch refusal { return :refused(refusal) })
}
