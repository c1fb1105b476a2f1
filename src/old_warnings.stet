// Before there was mail that a meeting is on again, warnings were mailed without being noted. This
// notes those, at the first start on such data, so that their students are told too.
import server/rules
import ./access
import ./outbox { Outbox }
import ./state { database, State }

pub fn catch_up() {
  if database.state().notes_warnings { return }
  database.change(rules.no_caller(), (db, tx) => note_all(edit db, tx.now))
}

fn note_all(edit db: State, now: Moment) {
  claim identical(db, State { ..old db, outboxes: db.outboxes, notes_warnings: true })

  for it in access.all_appointments(db, now) {
    if not (it.exam_starts <= it.starts or db.disabled_since.has(it.partner_id)) { continue }

    // A warning that's still held is noted when it's mailed.
    var box = db.outboxes.get(it.student_id) else Outbox {}
    is_held = box.news.any(news => {
      news.meeting_id == it.meeting_id and news.is_warning() and news.mail_id is none
    })

    if is_held { continue }
    box.note_warning(it.meeting_id)
    db.outboxes.put(it.student_id, box)
  }

  db.notes_warnings = true
}
