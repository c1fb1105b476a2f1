// Where a learner says what's clear, once a meeting has started.
import icons { Icon }
import ../../src/invitations { Terms }
import ../../src/mark { Mark }
import ../../src/meetings { OwnMeeting, Turn }
import ../../src/turns
import ./mark_views { MarkPicker }

table label(choice: Mark) -> Text {
  :needed      => "Still need it"
  :understood  => "Got it"
  :can_explain => "Can explain"
}

pub view Review(shown: OwnMeeting) {
  live lessons = shown.turns.filter(turn => not turn.is_yours)

  if not @lessons.is_empty() {
    <div class="card stack review">
      <hgroup>
        <h2>"What's clear now?"</h2>
        <p>"Only you can say. Your answers change who is suggested next."</p>
      </hgroup>
      <ul class="list">
        for turn in @lessons { <LessonRow terms={shown.terms} turn={turn}/> }
      </ul>
      if @lessons.all(turn => turn.answer is not none) {
        <p>
          <a class="button primary" href="/exams/{shown.terms.exam_id}?tab=partners">
            "See your next partners"
          </a>
        </p>
      }
    </div>
  }
}

view LessonRow(terms: Terms, turn: Turn) {
  live chosen = Server.turns.answer.pending_for(turn.topic_id)?.chosen else turn.answer

  <li>
    <div><strong>{turn.title}</strong></div>
    if turn.answer is not none {
      <button
        class="ghost small"
        aria-label="Undo: {turn.title}"
        on.click={await Server.turns.undo(turn.topic_id, terms.exam_id, terms.id)}
      >
        <Icon name={icons.undo_2}/>
        "Undo"
      </button>
    }
    <MarkPicker
      topic={turn.title}
      chosen={@chosen}
      label={label}
      on.choose={Server.turns.answer(turn.topic_id, terms.exam_id, terms.id, value)}
    />
  </li>
}
