// An exam, as it's saved.

pub type Title = Text
  where not it.is_blank() and it.char_count() <= 80, "Enter a name of up to 80 characters."

pub data Details { course: Title, title: Title, starts: Moment }

pub data Exam { instructor_id: Text, details: Details }

pub fn Exam.has_started(self, now: Moment) -> Bool { now >= @details.starts }
