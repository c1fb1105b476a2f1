// The list on which a student marks each topic.
import icons { Icon }
import ../../src/mark { Mark }
import ../../src/marks { MarkedTopic }
import ../../src/stars
import ./mark_views { MarkPicker }

table label(choice: Mark) -> Text {
  :needed      => "Need it"
  :understood  => "Got it"
  :can_explain => "Can explain"
}

pub view TopicSheet(exam_id: Text, topics: List<MarkedTopic>) {
  <div class="stack">
    <hgroup>
      <h2>"What could you explain, and what do you need?"</h2>
      <p>
        "A classmate sees the topics that you two could trade. Your instructor sees only totals."
      </p>
      <p>
        "Star up to three topics that you need most, and they come first when time is short. Only you see your stars."
      </p>
    </hgroup>
    if topics.is_empty() {
      <p class="empty">"Your instructor hasn't listed any topics yet."</p>
    }
    <ul class="list">
      for topic in topics { <TopicRow exam_id={exam_id} topic={topic}/> }
    </ul>
  </div>
}

view TopicRow(exam_id: Text, topic: MarkedTopic) {
  // A choice shows at once, and goes back if it can't be saved.
  live chosen = Server.marks.set.pending_for(topic.id)?.chosen else topic.mark
  live is_starred = Server.stars.set.pending_for(topic.id)?.is_starred else topic.is_starred

  <li>
    <div>
      <strong>{topic.title}</strong>
      <small class="in-class">
        "Needed by {topic.class.needed}, offered by {topic.class.can_explain}"
      </small>
    </div>
    if @chosen == :needed {
      <button
        class="ghost icon star"
        aria-label="Star: {topic.title}"
        aria-pressed={@is_starred}
        on.click={Server.stars.set(topic.id, exam_id, not @is_starred)}
      >
        <Icon name={icons.star}/>
      </button>
    }
    <MarkPicker
      topic={topic.title}
      chosen={@chosen}
      label={label}
      on.choose={Server.marks.set(topic.id, exam_id, value)}
    />
  </li>
}
