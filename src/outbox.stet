// The news that one student has yet to be mailed, as it's saved, and when it may go.

// Without this, someone could fill a classmate's inbox by inviting them over and over.
const least_gap = 10m

pub type Event = proposed | agreed | called_off

pub table Kind | subject: Str {
  proposed     | "A classmate would like to trade"
  agreed       | "Your agenda is ready"
  called_off   | "Your study meeting is called off"
}

pub table Event.kind(self) -> Kind {
  :proposed   => :proposed
  :agreed     => :agreed
  :called_off => :called_off
}

pub data News {
  event: Event,
  text: Text,
  sender_id: Text,  // Whose limit it counts toward.
  partner_id: Text,
  exam_id: Text,
  meeting_id: Text,
  mail_id: Text? = none,  // The mail that has it, while that's being sent.
}

// The news is oldest first. `due` is when to look at it again, if it's only waiting for time to pass.
pub data Outbox { news: List<News> = [], due: Moment? = none }

// Whether it's about this meeting, and can still be left out.
pub fn News.is_held_for(self, meeting_id: Str) -> Bool {
  @meeting_id == meeting_id and @mail_id is none
}

pub fn Outbox.add(edit self, take latest: News) {
  @news.retain(earlier => not earlier.is_held_for(latest.meeting_id))
  @news.push(latest)
}

// When the news about each partner may be mailed, by their id. It goes all at once, so that it
// arrives in order. A partner is left out if their news has to wait for a mail that's being sent.
pub fn Outbox.due_times(self, now: Moment, last_mailed: fn(News) -> Moment?) -> Map<Text, Moment> {
  being_sent = Set.of(@news.filter(it => it.mail_id is not none).map(it => (it.sender_id, it.event.kind())))
  var times = Map<Text, Moment>()
  for news in @news {
    edit due = times.get_or_insert(news.partner_id, now)
    if last_mailed(news) is some(at) { due = max(due, at + least_gap) }
  }

  for news in @news {
    if being_sent.has((news.sender_id, news.event.kind())) { _ = times.swap_remove(news.partner_id) }
  }

  times
}
