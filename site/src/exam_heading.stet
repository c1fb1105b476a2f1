// How an exam is named and dated on each screen.
import icons { Icon }
import widgets/menus { Menu }
import ../../src/exam { Details }
import ./clock

pub view ExamHeading(details: Details) {
  <title>"{details.title}, {details.course}"</title>
  <hgroup>
    <p class="eyebrow">{details.course}</p>
    <h1>{details.title}</h1>
    <ExamDate starts={details.starts}/>
  </hgroup>
}

pub view ExamMenu(children: view()) {
  <Menu aria-label="Exam options" class="icon" data-tip="Exam options">
    view label() { <Icon name={icons.ellipsis}/> }
    children()
  </Menu>
}

pub view ExamDate(starts: Moment) {
  <p class="row muted exam-date">
    <span>{clock.day_and_time(starts)}</span>
    if starts > clock.now {
      <span class="badge primary">{clock.days_away(starts, clock.now)}</span>
    } else {
      <span class="badge">"past"</span>
    }
  </p>
}
