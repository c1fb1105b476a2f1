// What a student says about a topic.

// `understood` is for a topic that they neither need nor offer to explain.
pub type Mark = needed | understood | can_explain

// One student's marks for one exam, by topic id.
pub type Marks = Map<Text, Mark>

pub const max_stars = 3

// The ids of the topics that a student needs most.
pub type Stars = List<Text> where it.size <= max_stars

// How many students have given one topic each mark.
pub data Tally { needed: Int, understood: Int, can_explain: Int }

pub fn tally(class: [Marks], topic_id: Str) -> Tally {
  Tally {
    needed: class.count(marks => marks.get(topic_id) == :needed),
    understood: class.count(marks => marks.get(topic_id) == :understood),
    can_explain: class.count(marks => marks.get(topic_id) == :can_explain),
  }
}
