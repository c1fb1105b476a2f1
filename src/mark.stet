// What a student says about a topic.

// `understood` is for a topic that they neither need nor offer to explain.
pub type Mark = needed | understood | can_explain

// One student's marks for one exam, by topic id.
pub type Marks = Map<Text, Mark>
