// What a student is told by email about their meetings. A mail has only a link, and none of the
// pair's topics or plans.
import unicode
import server/backend { Tx }
import ./access { Student }
import ./account
import ./mailing
import ./meeting { Meeting, Stage }
import ./outbox { Event, News }
import ./state { State }

table news_of(stage: Stage) -> (Event, Str) {
  :proposed(_)                 => (:proposed, "has suggested a time to trade topics")
  :agreed                      => (:agreed, "has agreed to meet")
  :declined(_) or :canceled(_) => (:called_off, "can't meet")
}

pub fn tell_partner(edit db: State, edit tx: Tx, me: Student, meeting_id: Str, saved: Meeting) {
  (event, deed) = news_of(saved.stage)
  news = News {
    event,
    text: on_one_line("{account.name_of(db, me.id)} {deed} for {me.exam.full_title()}."),
    sender_id: me.id,
    partner_id: me.id,
    exam_id: me.exam_id,
    meeting_id,
  }

  mailing.update(edit db, edit tx, saved.partner_of(me.id), box => box.add(news))

  // What they've just done overtakes whatever they had yet to be told.
  mailing.update(
    edit db,
    edit tx,
    me.id,
    box => box.news.retain(it => not it.is_held_for(meeting_id)),
  )
}

// A name with line breaks could pass for the app's own words.
fn on_one_line(text: Str) -> Text { unicode.words(text).join(" ") }
