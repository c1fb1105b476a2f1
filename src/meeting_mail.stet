// Tells a student by email that their partner has done something about a meeting. A mail has only
// a link, and none of the pair's topics or plans.
import error
import json { Json }
import smtp
import unicode
import server/backend { Tx }
import server/jobs
import server/mail
import ./access { Student }
import ./account
import ./mail_settings { Mailer }
import ./meeting { Meeting, Stage }
import ./state { database, State }

// Without this, someone could fill a classmate's inbox by inviting them over and over.
const least_gap = 10m

data Notice { to: Text, subject: Text, news: Text, exam_id: Text, meeting_id: Text }
Notice is Json { is_saved = true }

data Notices {}

Notices is jobs.Queue {
  name = "meeting_notices"
  Value = Notice
}

table News   | subject: Str                       | deed: Str {
  proposed   | "A classmate would like to trade"  | "has suggested a time to trade topics"
  agreed     | "Your agenda is ready"             | "has agreed to meet"
  called_off | "Your study meeting is called off" | "can't meet"
}

table news_of(stage: Stage) -> News {
  :proposed(_)                 => :proposed
  :agreed                      => :agreed
  :declined(_) or :canceled(_) => :called_off
}

pub fn tell_partner(edit db: State, edit tx: Tx, me: Student, meeting_id: Str, saved: Meeting) {
  (partner_id, news) = (saved.partner_of(me.id), news_of(saved.stage))
  key: (Text, Text, Text) = (me.id, partner_id, news.name)
  if db.last_mailed.get(key) is some(at) and tx.now < at + least_gap { return }
  if db.disabled_since.has(partner_id) { return }

  to = tx.members.get(partner_id)?.name else return
  db.last_mailed.put(key, tx.now)
  Notices {}.add(edit tx, me.id, Notice {
    to,
    subject: news.subject,
    news: on_one_line("{account.name_of(db, me.id)} {news.deed} for {me.exam.full_title()}."),
    exam_id: me.exam_id,
    meeting_id,
  })
}

// A name with line breaks could pass for the app's own words.
fn on_one_line(text: Str) -> Text { unicode.words(text).join(" ") }

// Sends the notices until the server stops. account_mail.stet logs what's wrong with the settings.
pub fn send_notices() {
  (mailer, site_url) = (mail_settings.mailer(), mail_settings.site_url()) catch _ { return }
  Notices {}.run_calls(database, :one_peer, job => send(mailer, site_url, job))
}

fn send(mailer: Mailer, site_url: Href, job: jobs.Job<Notice>) {
  notice = job.value
  address =
    smtp.Address.parse_international(notice.to) else fail jobs.give_up(error.other("bad address"))
  link: Href = "{site_url}/exams/{notice.exam_id}/meetings/{notice.meeting_id}"
  message = smtp.Mail {
    sender: smtp.Mailbox { name: "Trade a Topic", address: mailer.sender },
    to: [smtp.Mailbox { name: "", address }],
    subject: notice.subject,
    text: "{notice.news}\n\n{link}\n",
  }

  jobs.require_sent(mail.try_send_smtp(mailer.relay, job.idempotency_key, message))
}
