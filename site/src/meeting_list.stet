// Meetings in brief, for the first screen and an exam's.
import avatar { Avatar }
import ../../src/meetings { OwnMeeting, Status }
import ./clock

table status_label(status: Status) -> Str {
  :your_reply  => "Needs your reply"
  :their_reply => "Waiting for a reply"
  :expired     => "Expired"
  :declined    => "Declined"
  :canceled    => "Canceled"
  :upcoming    => "Agreed"
  :under_way   => "Under way"
  :to_review   => "Mark what's clear"
  :done        => "Done"
  :no_turns    => "No turns left"
}

pub fn needs_you(status: Status) -> Bool { status is :your_reply | :to_review }

pub fn is_over(shown: OwnMeeting) -> Bool {
  shown.status is :expired | :declined | :canceled | :done
    or (shown.status is :no_turns and not shown.is_open)
}

// Whatever is in a meeting's way takes the place of its status.
pub view StatusBadge(shown: OwnMeeting) {
  if shown.partner_cant_come or shown.obstacle is not none or shown.status is :no_turns {
    <span class="obstacles">
      if shown.partner_cant_come { <span class="badge warning">"Partner can't come"</span> }
      if shown.obstacle is not none { <span class="badge warning">"Needs a new time"</span> }
      if shown.status is :no_turns {
        <span class="badge" class.warning={shown.is_open}>{status_label(shown.status)}</span>
      }
    </span>
  } else {
    <span
      class="badge"
      class.primary={needs_you(shown.status)}
      class.success={shown.status is :upcoming | :under_way}
    >
      {status_label(shown.status)}
    </span>
  }
}

// Those that wait for the student come first, and those that are over come last.
pub view MeetingList(listed: List<OwnMeeting>, names_exam: Bool = false) {
  live in_order = listed.sorted_by(it => {
    (not needs_you(it.status), is_over(it), clock.nearest_first(it.terms.plan.starts, clock.now))
  })

  <ul class="list card">
    for shown in @in_order key shown.terms.id {
      terms = shown.terms
      <li class="meeting">
        <Avatar name={shown.partner}/>
        <div>
          <a href="/exams/{terms.exam_id}/meetings/{terms.id}">"You and {shown.partner}"</a>
          <small>
            "{clock.span(terms.plan.starts, terms.plan.minutes)} · {terms.plan.place}"
            if names_exam { " · {shown.exam}" }
          </small>
        </div>
        <StatusBadge shown={shown}/>
      </li>
    }
  </ul>
}
