// The first screen, which has someone's exams.
import icons { Icon }
import ../../src/account
import ../../src/exam { Details }
import ../../src/home
import ./clock
import ./exam_forms { NewExamDialog }
import ./exam_heading { ExamDate }
import ./join_screen { JoinForm }
import ./layout { Shell }
import ./mark_views { Progress }
import ./meeting_list { is_over, MeetingList }

view HomeScreen() at "/" in Shell {
  live is_instructor = await Server.account.is_instructor()
  live taught = await Server.home.taught()
  live joined = await Server.home.joined()
  live all_meetings = await Server.home.all_meetings()
  live current = @all_meetings.filter(it => not is_over(it))
  var is_creating = false

  <header>
    <h1>"Your exams"</h1>
    if @is_instructor {
      <button class="primary" on.click={@is_creating = true}>
        <Icon name={icons.plus}/>"New exam"
      </button>
    }
  </header>
  if @is_creating { <NewExamDialog on.close={@is_creating = false}/> }

  if @is_instructor and @taught.is_empty() {
    <p class="empty">"Create an exam, list its topics, and give your class its code."</p>
  }
  <ul class="exams">
    for listed in @taught.sorted_by(it => clock.nearest_first(it.details.starts, clock.now)) {
      <ExamCard details={listed.details} link="/teach/{listed.id}">
        <p>
          "{listed.topics.with_noun("topic", "topics")}, {listed.students.with_noun("student", "students")}"
        </p>
      </ExamCard>
    }
    for listed in @joined.sorted_by(it => clock.nearest_first(it.details.starts, clock.now)) {
      <ExamCard details={listed.details} link="/exams/{listed.id}">
        <Progress marks={listed.marks}/>
      </ExamCard>
    }
    <li class="card join"><JoinForm/></li>
  </ul>
  if not @current.is_empty() {
    <section>
      <h2>"Your meetings"</h2>
      <MeetingList listed={@current} names_exam={true}/>
    </section>
  }
}

view ExamCard(details: Details, link: Href, children: view()) {
  <li class="card exam">
    <p class="eyebrow">{details.course}</p>
    <h2><a href={link}>{details.title}</a></h2>
    <ExamDate starts={details.starts}/>
    children()
  </li>
}
