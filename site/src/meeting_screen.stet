// One meeting, from its invitation to what became clear.
import calls
import icons { Icon }
import widgets/dialog
import ../../src/invitations
import ../../src/meetings { Obstacle, OwnMeeting }
import ./agenda_view { Agenda }
import ./clock
import ./jigsaw { ChosenJigsaw }
import ./layout { Shell }
import ./meeting_list { StatusBadge }
import ./plan_forms { SuggestDialog }
import ./review { Review }
import ./wording

fn explain(obstacle: Obstacle) -> Text {
  match obstacle {
    :exam_before_start => "The exam has moved, so this meeting needs a new time."
    :exam_before_end => "The exam starts before this meeting ends, so it needs a new time."
    :clash(why) => "{why} This invitation needs a new time."
  }
}

view MeetingScreen(exam_id: Text, id: Text) at "/exams/{exam_id}/meetings/{id}" in Shell {
  live shown = await Server.meetings.one(exam_id, id)

  <title>"You and {@shown.partner}"</title>
  <header>
    <hgroup>
      <p><a class="eyebrow" href="/exams/{exam_id}?tab=meetings">{@shown.exam}</a></p>
      <h1>"You and {@shown.partner}"</h1>
    </hgroup>
  </header>
  if @shown.partner_cant_come {
    <Notice>"{@shown.partner} can't come to this meeting."</Notice>
  }
  if @shown.obstacle is some(obstacle) { <Notice>{explain(obstacle)}</Notice> }
  <div class="with-aside">
    <div class="stack">
      match @shown.status {
        :your_reply | :their_reply => <Invitation shown={@shown}/>
        :expired => <Closed exam_id={exam_id}>"This invitation wasn't accepted in time."</Closed>
        :declined => <Closed exam_id={exam_id}>"This invitation was declined."</Closed>
        :canceled => <Closed exam_id={exam_id}>"This meeting was canceled."</Closed>
        :upcoming => {
          <Agenda shown={@shown}/>
          <p class="muted">"Once you've started, you'll each mark here what has become clear."</p>
        }
        :no_turns => <Agenda shown={@shown}/>
        :under_way => {
          <Agenda shown={@shown}/>
          <Review shown={@shown}/>
        }
        :to_review | :done => {
          <Review shown={@shown}/>
          <Agenda shown={@shown}/>
        }
      }
    </div>
    <PlanCard shown={@shown}/>
  </div>
}

// It has the same columns as the cards, so it's as wide as the one under it, and still comes first
// on a phone.
view Notice(children: view()) {
  <div class="with-aside"><p class="alert warning">children()</p></div>
}

view Invitation(shown: OwnMeeting) {
  live decision = calls.deciding_on(shown.terms)

  <div class="card stack">
    <hgroup>
      <h2>
        if shown.status is :your_reply {
          "{shown.partner} would like to trade"
        } else {
          "You've asked {shown.partner} to trade"
        }
      </h2>
      <p>"Once you both agree, your trades become an agenda of alternating turns."</p>
    </hgroup>
    if shown.trades > 0 {
      <ChosenJigsaw partner={shown.partner} overlap={shown.overlap} chosen={shown.fitting}/>
      <p>{wording.fit(shown.trades, shown.fitting.size)}</p>
    } else if not shown.partner_cant_come {
      <p class="alert warning">"You two have no even trade at the moment."</p>
    }
    if shown.status is :your_reply {
      <div class="row">
        if shown.can_suggest and shown.obstacle is none {
          <button class="primary" on.click={await Server.invitations.accept(@decision.seen)}>
            "Accept"
          </button>
        }
        <button on.click={await Server.invitations.call_off(@decision.seen)}>"Decline"</button>
      </div>
    }
  </div>
}

view Closed(exam_id: Text, children: view()) {
  <div class="empty">
    <p>children()</p>
    <a class="button" href="/exams/{exam_id}?tab=partners">"Find a partner"</a>
  </div>
}

view PlanCard(shown: OwnMeeting) {
  live plan = shown.terms.plan

  <aside class="card stack plan">
    <div class="row">
      <h2>"The plan"</h2><span class="end"><StatusBadge shown={shown}/></span>
    </div>
    <ul>
      <li><Icon name={icons.calendar}/>{clock.span(@plan.starts, @plan.minutes)}</li>
      <li><Icon name={icons.map_pin}/>{@plan.place}</li>
      <li><Icon name={icons.timer}/>"{@plan.turn_minutes} minutes a turn"</li>
    </ul>
    if shown.is_open { <PlanButtons shown={shown}/> }
  </aside>
}

view PlanButtons(shown: OwnMeeting) {
  live decision = calls.deciding_on(shown.terms)
  live cant_accept = shown.status is :your_reply and shown.obstacle is not none
  live can_call_off = shown.status is not :your_reply
  var is_suggesting = false

  fn call_off() {
    is_sure = await dialog.confirm(
      "Call off your meeting with {shown.partner}?",
      accept: "Call it off",
      decline: "Keep it",
      is_destructive: true,
    )
    if is_sure { await Server.invitations.call_off(@decision.seen) }
  }

  if shown.can_suggest or @can_call_off {
    <div class="row">
      if shown.can_suggest {
        <button class.primary={@cant_accept} on.click={@is_suggesting = true}>
          "Suggest a change"
        </button>
      }
      if @can_call_off {
        <button class="ghost" on.click={await call_off()}>"Call off"</button>
      }
    </div>
  }
  if @is_suggesting {
    <SuggestDialog
      terms={shown.terms}
      partner={shown.partner}
      trades={shown.trades}
      on.close={@is_suggesting = false}
    />
  }
}
