// How an exam is named and dated on each screen.
import ./clock

pub view ExamDate(starts: Moment) {
  <p class="row muted exam-date">
    <span>{clock.day_and_time(starts)}</span>
    if starts > clock.now {
      <span class="badge primary">{clock.days_away(starts, clock.now)}</span>
    } else {
      <span class="badge">"past"</span>
    }
  </p>
}
