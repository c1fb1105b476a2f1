// Mails what's in students' outboxes, as soon as the limit lets it. News only leaves an outbox once
// the relay has taken it, or later news has overtaken it.
import error
import json { Json }
import smtp
import server/backend { Tx }
import server/jobs
import server/mail
import ./mail_settings { Mailer }
import ./outbox { News, Outbox }
import ./state { database, State }

data Letter { id: Text, student_id: Text, address: Text }
Letter is Json { is_saved = true }

data Letters {}

Letters is jobs.Queue {
  name = "meeting_letters"
  Value = Letter
}

// Takes news with its student's id. What's for one student can then go in one mail.
pub fn post(edit db: State, edit tx: Tx, all: [(Text, News)]) {
  claim identical(db, State { ..old db, outboxes: db.outboxes })

  var by_student = Map<Text, List<News>>()
  for (student_id, news) in all { by_student.get_or_insert(student_id, []).push(news) }
  for student_id, theirs in by_student {
    update(edit db, edit tx, student_id, box => {
      for news in theirs { box.add(news) }
    })
  }
}

// Changes a student's outbox, and then mails whatever in it is due.
pub fn update(edit db: State, edit tx: Tx, student_id: Str, change: fn(edit Outbox)) {
  claim identical(db, State { ..old db, outboxes: db.outboxes })

  var box = db.outboxes.get(student_id) else Outbox {}
  change(edit box)
  if box.is_empty() {
    db.outboxes.remove(student_id)
    return
  }

  // A disabled student's news waits until they're enabled.
  times = if db.disabled_since.has(student_id) {
    Map<Text, Moment>()
  } else {
    box.due_times(tx.now, news => db.last_mailed.get(limit_key(student_id, news)))
  }

  if times.any((_, due) => due <= tx.now) {
    address = tx.members.get(student_id)?.name else panic("a student has an account")
    letter = Letter { id: tx.new_id(), student_id, address }
    box.put_in_mail(letter.id, news => times.get(news.partner_id) is some(due) and due <= tx.now)

    // Owners take turns, so mail to a whole class doesn't hold up anyone else's.
    Letters {}.add(edit tx, tx.user_id, letter)
  }

  box.due = times.values().filter(due => tx.now < due).min()
  db.outboxes.put(student_id, box)
}

pub fn mail_what_is_due(edit db: State, edit tx: Tx, student_id: Str) {
  update(edit db, edit tx, student_id, _ => {})
}

fn limit_key(student_id: Str, news: News) -> (Text, Text, Text) {
  (news.sender_id, student_id, news.event.kind().name)
}

// ## Running in the background
// Each of these goes on until the server stops. account_mail.stet logs what's wrong with the
// settings.

pub fn release_held_news() {
  jobs.when_due(database, db => db.outboxes.times(it => it.due), mail_what_is_due)
}

pub fn send_letters() {
  (mailer, site_url) = (mail_settings.mailer(), mail_settings.site_url()) catch _ { return }
  Letters {}.run(
    database,
    :one_peer,
    job => send_letter(mailer, site_url, job),
    note_sent,
    options: jobs.Options { give_up: :not_ever },
  )
}

fn send_letter(mailer: Mailer, site_url: Href, job: jobs.Job<Letter>) {
  (subject, text) = compose(database.state(), site_url, job.value)
  send(mailer, job.idempotency_key, job.value.address, subject, text)
}

// Returns the subject, which is that of the latest news, and the text.
fn compose(db: State, site_url: Href, letter: Letter) -> (Text, Text) {
  box = db.outboxes.get(letter.student_id) else Outbox {}
  all = box.news.filter(it => it.mail_id == letter.id)
  var lines = List<Text>()
  for i, news in all {
    if i == 0 or news.text != all[i - 1].text { lines.push(news.text) }
    link = link_to(db, site_url, news)
    if lines.last() != link { lines.push(link) }
  }

  latest = all.last() else panic("a letter's news stays in the outbox until it's sent")
  (latest.event.kind().subject, "{lines.join("\n\n")}\n")
}

// A meeting may have been deleted while its news was waiting. The mail about a disabled partner
// mustn't look different from that about one who has left.
fn link_to(db: State, site_url: Href, news: News) -> Text {
  link: Href = if news.event is not :partner_disabled
      and db.meetings.has((news.exam_id, news.meeting_id)) {
    "{site_url}/exams/{news.exam_id}/meetings/{news.meeting_id}"
  } else {
    "{site_url}/"
  }

  "{link}"
}

fn note_sent(edit db: State, edit tx: Tx, letter: Letter, _answer: ()) {
  box = db.outboxes.get(letter.student_id) else Outbox {}
  for news in box.news {
    if news.mail_id == letter.id {
      db.last_mailed.put(limit_key(letter.student_id, news), tx.now)
    }
  }

  update(
    edit db,
    edit tx,
    letter.student_id,
    it => it.news.retain(news => news.mail_id != letter.id),
  )
}

pub fn send(mailer: Mailer, key: Str, to: Str, subject: Str, text: Str) {
  address = smtp.Address.parse_international(to) else fail jobs.give_up(error.other("bad address"))
  message = smtp.Mail {
    sender: smtp.Mailbox { name: "Trade a Topic", address: mailer.sender },
    to: [smtp.Mailbox { name: "", address }],
    subject,
    text,
  }

  jobs.require_sent(mail.try_send_smtp(mailer.relay, key, message))
}
