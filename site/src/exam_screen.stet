// An exam, as a student sees it.
import icons { Icon }
import router
import widgets/dialog
import ../../src/enrollment
import ../../src/marks
import ./exam_heading { ExamHeading }
import ./layout { Shell }
import ./mark_views { Progress }
import ./topic_sheet { TopicSheet }

view ExamScreen(id: Text) at "/exams/{id}" in Shell {
  live sheet = await Server.marks.sheet(id)

  <header>
    <ExamHeading details={@sheet.details}/>
    <button class="ghost" on.click={await leave(id)}><Icon name={icons.log_out}/>"Leave"</button>
  </header>
  <div class="with-aside">
    <TopicSheet exam_id={id} topics={@sheet.topics}/>
    <aside class="card stack">
      <h2>"Where you stand"</h2>
      <Progress marks={@sheet.topics.map(topic => topic.mark)}/>
    </aside>
  </div>
}

fn leave(exam_id: Text) {
  is_sure = await dialog.confirm(
    "Leave this exam?",
    detail: "Your marks and your meetings will be deleted.",
    accept: "Leave exam",
    is_destructive: true,
  )
  if not is_sure { return }
  await Server.enrollment.leave(exam_id)
  router.replace("/")
}
