// An agreed meeting's turns, which step from one side of a timeline to the other.
import locale
import ../../src/meetings { OwnMeeting, Turn }

pub view Agenda(shown: OwnMeeting) {
  <div class="card stack">
    <hgroup>
      <h2>"Your agenda"</h2>
      if shown.turns.last() is some(last) {
        <p class="length">
          "{shown.turns.size.with_noun("turn", "turns")}, ending at {locale.moment_time(last.ends)}"
        </p>
      }
    </hgroup>
    <ol class="turns">
      for turn in shown.turns { <TurnRow turn={turn} partner={shown.partner}/> }
    </ol>
  </div>
}

view TurnRow(turn: Turn, partner: Str) {
  <li class="turn" class.yours={turn.is_yours}>
    <span class="at">{locale.moment_time(turn.starts)}</span>
    <div class="lesson">
      <span class="who">
        if turn.is_yours { "You explain" } else { "{partner} explains" }
      </span>
      <strong>{turn.title}</strong>
    </div>
  </li>
}
