// The news that one student has yet to be mailed, as it's saved, and when it may go.

// Without this, someone could fill a classmate's inbox by inviting them over and over.
const least_gap = 10m

// A meeting is `lost` when it's deleted.
pub type Event =
  | proposed
  | agreed
  | called_off
  | started
  | lost
  | partner_disabled
  | exam_moved
  | on_again
  | no_turns

pub table Kind | subject: Str {
  proposed     | "A classmate would like to trade"
  agreed       | "Your agenda is ready"
  called_off   | "Your study meeting is called off"
  started      | "Your study meeting has started early"
  exam_moved   | "Your study meeting needs a new time"
  on_again     | "Your study meeting is on again"
  no_turns     | "Your study meeting has no turns left"
}

pub table Event.kind(self) -> Kind {
  :proposed                                 => :proposed
  :agreed                                   => :agreed
  :started                                  => :started
  :called_off or :lost or :partner_disabled => :called_off
  :exam_moved                               => :exam_moved
  :on_again                                 => :on_again
  :no_turns                                 => :no_turns
}

pub data News {
  event: Event,
  text: Text,
  sender_id: Text,  // Whose limit it counts toward.
  partner_id: Text,
  exam_id: Text,
  meeting_id: Text,
  mail_id: Text? = none,  // The mail that has it, while that's being sent.
}

// The news is oldest first. `due` is when to look at it again, if it's only waiting for time to
// pass.
pub data Outbox {
  news: List<News> = [],
  due: Moment? = none,

  // The ids of the meetings whose latest mail was a warning about the plan that they still have.
  warned: Set<Text> = Set(),
}

// Whether it's about a trouble that may pass.
pub fn News.is_warning(self) -> Bool { @event is :partner_disabled | :exam_moved | :no_turns }

// Leaves out the news that's no longer wanted, unless it's already being sent.
pub fn Outbox.take_back(edit self, is_stale: fn(News) -> Bool) {
  @news.retain(it => it.mail_id is not none or not is_stale(it))
}

pub fn Outbox.take_back_on_again(edit self, meeting_id: Str) {
  @take_back(it => it.event is :on_again and it.meeting_id == meeting_id)
}

// News overtakes what's held about its meeting. If it may be taken back, it only replaces its like.
pub fn Outbox.add(edit self, take latest: News) {
  if latest.is_warning() or latest.event is :on_again {
    @take_back(it => it.meeting_id == latest.meeting_id and it.event == latest.event)
  } else {
    @forget(latest.meeting_id)
  }

  @news.push(latest)
}

// For a meeting that has changed, so that what was said or held about it no longer applies.
pub fn Outbox.forget(edit self, meeting_id: Str) {
  @take_back(it => it.meeting_id == meeting_id)
  @forget_warning(meeting_id)
}

pub fn Outbox.was_warned(self, meeting_id: Str) -> Bool { @warned.has(meeting_id) }

pub fn Outbox.note_warning(edit self, meeting_id: Str) { _ = @warned.add(meeting_id) }

pub fn Outbox.forget_warning(edit self, meeting_id: Str) { _ = @warned.swap_remove(meeting_id) }

pub fn Outbox.is_empty(self) -> Bool { @news.is_empty() and @warned.is_empty() }

// Puts the news that `is_due` in a mail. It can't be taken back after that, so it counts as told.
pub fn Outbox.put_in_mail(edit self, mail_id: Str, is_due: fn(News) -> Bool) {
  for edit news in @news {
    if not is_due(news) { continue }
    news.mail_id = mail_id
    if news.is_warning() { _ = @warned.add(news.meeting_id) }
    if news.event is :on_again { _ = @warned.swap_remove(news.meeting_id) }
  }
}

// When the news about each partner may be mailed, by their id. It goes all at once, so that it
// arrives in order. A partner is left out if their news has to wait for a mail that's being sent.
pub fn Outbox.due_times(self, now: Moment, last_mailed: fn(News) -> Moment?) -> Map<Text, Moment> {
  being_sent =
    Set.of(@news.filter(it => it.mail_id is not none).map(it => (it.sender_id, it.event.kind())))
  var times = Map<Text, Moment>()
  for news in @news {
    edit due = times.get_or_insert(news.partner_id, now)
    if last_mailed(news) is some(at) { due = max(due, at + least_gap) }
  }

  for news in @news {
    if being_sent.has((news.sender_id, news.event.kind())) {
      _ = times.swap_remove(news.partner_id)
    }
  }

  times
}
