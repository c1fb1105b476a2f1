// An exam and its topics, as they're saved.

pub const max_topics = 60

pub type Title = Text
  where not it.is_blank() and it.char_count() <= 80, "Enter a name of up to 80 characters."

pub data Details { course: Title, title: Title, starts: Moment }

pub data Topic { key id: Text, title: Title }

pub data Exam {
  instructor_id: Text,
  code: Text,  // Students join with this.
  details: Details,
  topics: List<Topic> = [],

  // When each topic was removed, by id, for the meetings that had started by then.
  removed: Map<Text, Moment> = Map(),
}

// Marks and trades name a topic by its id.
pub fn have_distinct_ids(topics: [Topic]) -> Bool {
  every i in 0..topics.size {
    every earlier in 0..i { topics[earlier].id != topics[i].id }
  }
}

pub fn Exam.topic(self, id: Str) -> Topic? { @topics.first_where(topic => topic.id == id) }

pub fn Exam.has_started(self, now: Moment) -> Bool { now >= @details.starts }

pub fn Exam.starts_before(self, at: Moment) -> Bool { @details.starts < at }

pub fn Exam.full_title(self) -> Text { "{@details.course}: {@details.title}" }
