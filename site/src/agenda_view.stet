// An agreed meeting's turns, which step from one side of a timeline to the other.
import calls
import icons { Icon }
import locale
import widgets/dialog
import ../../src/meetings { OwnMeeting, Turn }
import ../../src/turns
import ./clock

pub view Agenda(shown: OwnMeeting) {
  <div class="card stack">
    <div class="row">
      <hgroup>
        <h2>"Your agenda"</h2>
        if shown.turns.last() is some(last) {
          <p>
            "{shown.turns.size.with_noun("turn", "turns")}, ending at {locale.moment_time(last.ends)}"
          </p>
        }
      </hgroup>
      if shown.is_open and not shown.turns.is_empty() { <StartButton shown={shown}/> }
    </div>
    if shown.set_aside > 0 or shown.is_outdated { <ChangeNotice shown={shown}/> }
    <ol class="turns">
      for turn in shown.turns { <TurnRow turn={turn} partner={shown.partner}/> }
    </ol>
  </div>
}

view StartButton(shown: OwnMeeting) {
  live decision = calls.deciding_on(shown.terms)

  fn start() {
    is_sure = await dialog.confirm(
      "Are you and {shown.partner} ready?",
      detail: "This moves the first turn to now, for both of you.",
      accept: "Start the clock",
    )
    if is_sure { await Server.turns.start_now(@decision.seen) }
  }

  <button class="end" class.primary={shown.status is :upcoming} on.click={await start()}>
    <Icon name={icons.play}/>
    if shown.status is :upcoming { "Start now" } else { "Start over" }
  </button>
}

view ChangeNotice(shown: OwnMeeting) {
  live decision = calls.deciding_on(shown.terms)

  <div class="row notice" role="status">
    <p>
      if shown.set_aside > 0 {
        "{shown.set_aside.with_noun("turn is", "turns are")} set aside, since a topic is no longer offered."
      } else {
        "This agenda would be different if it were laid out now."
      }
    </p>
    if shown.is_outdated {
      <button class="small end" on.click={await Server.turns.lay_out_again(@decision.seen)}>
        "Update agenda"
      </button>
    }
  </div>
}

view TurnRow(turn: Turn, partner: Str) {
  live is_over = turn.is_over or turn.ends <= clock.now
  live is_now = not @is_over and turn.starts <= clock.now

  <li
    class="turn"
    class.yours={turn.is_yours}
    class.over={@is_over}
    aria-current={if @is_now { "step" }}
  >
    <span class="at">{locale.moment_time(turn.starts)}</span>
    <div class="lesson">
      <span class="who">
        match (turn.is_yours, @is_over) {
          (true, false) => "You explain"
          (true, true) => "You explained"
          (false, false) => "{partner} explains"
          (false, true) => "{partner} explained"
        }
      </span>
      <strong>{turn.title}</strong>
      match turn.answer {
        some(:needed) => <span class="outcome"><Icon name={icons.hand}/>"Still needed"</span>
        some(_) => <span class="outcome"><Icon name={icons.circle_check}/>"Clear now"</span>
        none if @is_over => <span class="ended">"Over"</span>
        none => if @is_now {
          <span class="outcome"><Icon name={icons.timer}/>{time_left(turn.ends - clock.now)}</span>
        }
      }
    </div>
  </li>
}

fn time_left(left: Duration) -> Text {
  seconds = left.ms() / 1000
  "{seconds / 60}:{(seconds % 60).zero_pad(2)} left"
}

expect time_left(545s) == "9:05 left"
