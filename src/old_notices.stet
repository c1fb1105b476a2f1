// Sends any mail that was left in the queue which students' outboxes replaced. Nothing adds to
// that, so this can go once every server has emptied it.
import json { Json }
import server/jobs
import ./mail_settings
import ./mailing
import ./state { database }

data Notice { to: Text, subject: Text, news: Text, exam_id: Text, meeting_id: Text }
Notice is Json { is_saved = true }

data Notices {}

Notices is jobs.Queue {
  name = "meeting_notices"
  Value = Notice
}

pub fn send_all() {
  (mailer, site_url) = (mail_settings.mailer(), mail_settings.site_url()) catch _ { return }
  Notices {}.run_calls(database, :one_peer, job => {
    notice = job.value
    link: Href = "{site_url}/exams/{notice.exam_id}/meetings/{notice.meeting_id}"
    mailing.send(
      mailer,
      job.idempotency_key,
      notice.to,
      notice.subject,
      "{notice.news}\n\n{link}\n",
    )
  })
}
