// Proves that some replies don't depend on what their caller may not see. Each function asks,
// changes the secret, and asks again. Nothing calls them, and access.tests tests the other routes.
import server/backend { Now, User }
import server/private_rows { Private }
import ./enrollment
import ./mark { Marks }
import ./meeting { Meeting }
import ./meetings
import ./state { State }

// Asking for a meeting by its id tells nobody anything of another pair's, even that it exists. That
// leaves out an open one of their own, since their partner's other meetings can clash with it and
// change which topics are chosen.
pub fn hides_another_pairs_meeting(
  edit db: State,
  user: User,
  now: Now,
  asked: (Text, Text),
  key: (Text, Text),
  other: Private<Meeting>?,
) -> ProofOnly<Bool> fails nothing {
  claim result

  before = outcome(() => meetings.one(user, now, db, asked.0, asked.1))
  if other is some(row) { db.meetings.put(key, row) } else { db.meetings.remove(key) }
  after = outcome(() => meetings.one(user, now, db, asked.0, asked.1))
  proof_only(
    (old db).is_in_meeting(key, user.id)
      or db.is_in_meeting(key, user.id)
      or db.rows().is_open_for(asked, user.id, user.id, now)
      or identical(before, after)
  )
}

// Having an exam's code tells nobody anything of its marks or its meetings.
pub fn preview_hides_the_class(
  edit db: State,
  user: User,
  code: Text,
  key: (Text, Text),
  marks: Private<Marks>?,
  meeting: Private<Meeting>?,
) -> ProofOnly<Bool> fails nothing {
  claim result

  before = outcome(() => enrollment.preview(user, db, code))
  if marks is some(row) { db.marks.put(key, row) }
  if meeting is some(row) { db.meetings.put(key, row) }
  after = outcome(() => enrollment.preview(user, db, code))
  proof_only(identical(before, after))
}

// A refusal can give a secret away too.
type Outcome<T, E> = replied(T) | refused(E)

fn outcome<T, E>(ask: fn() -> T fails E) -> Outcome<T, E> {
  :replied(ask() catch refusal { return :refused(refusal) })
}
