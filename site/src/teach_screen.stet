// An exam, as its instructor sees it.
import calls
import icons { Icon }
import router
import widgets/dialog
import widgets/menus { MenuItem }
import widgets/tabs
import ../../src/exams { OwnExam }
import ../../src/overview
import ./class_overview { ClassOverview }
import ./code_bar { CodeBar }
import ./exam_forms { EditExamDialog }
import ./exam_heading { ExamHeading, ExamMenu }
import ./layout { Shell }
import ./roster { Roster }
import ./topic_editor { TopicEditor }

table Tab  | title: Str {
  topics   | "Topics"
  class    | "Class totals"
  students | "Students"
}

view TeachScreen(id: Text, edit tab: Tab = :topics) at "/teach/{id}" in Shell {
  live own = await Server.exams.one(id)
  live class = await Server.overview.of_class(id)

  <TeachHeader own={@own}/>
  <CodeBar exam_id={id} code={@own.code}/>
  <tabs.Tabs
    id="exam"
    aria-label="This exam"
    items={Tab.all}
    selected={@tab}
    on.select={@tab = value}
  >
    view label(shown) { {shown.title} }
  </tabs.Tabs>
  <tabs.Panel id="exam" class="stack">
    // This is only hidden, so that it keeps what's being typed.
    <div hidden={@tab is not :topics}><TopicEditor exam_id={id} listed={@own.topics}/></div>
    if @tab is :class { <ClassOverview summary={@class}/> }
    if @tab is :students {
      <Roster exam_id={id} students={@class.students} topics={@class.topics.size}/>
    }
  </tabs.Panel>
}

view TeachHeader(own: OwnExam) {
  live decision = calls.deciding_on(own.details)
  var is_editing = false

  fn delete() {
    is_sure = await dialog.confirm(
      "Delete {own.details.title}?",
      detail: "Its topics go with it, and so do all your students' marks and meetings.",
      accept: "Delete exam",
      is_destructive: true,
    )
    if not is_sure { return }
    await Server.exams.delete(own.id, @decision.seen)
    router.replace("/")
  }

  <header class="with-menu">
    <ExamHeading details={own.details}/>
    <ExamMenu>
      <MenuItem on.click={@is_editing = true}><Icon name={icons.pencil}/>"Edit"</MenuItem>
      <MenuItem on.click={await delete()}><Icon name={icons.trash}/>"Delete"</MenuItem>
    </ExamMenu>
  </header>
  if @is_editing {
    <EditExamDialog exam_id={own.id} details={own.details} on.close={@is_editing = false}/>
  }
}
