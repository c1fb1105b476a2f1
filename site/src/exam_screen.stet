// An exam, as a student sees it.
import icons { Icon }
import router
import widgets/dialog
import widgets/menus { MenuItem }
import widgets/tabs
import ../../src/enrollment
import ../../src/marks
import ../../src/meetings
import ../../src/partners
import ./clock
import ./exam_heading { ExamHeading, ExamMenu }
import ./layout { Shell }
import ./mark_views { Progress }
import ./meeting_list { MeetingList, needs_you }
import ./partner_list { BestPartners, PartnerList }
import ./topic_sheet { TopicSheet }

table Tab  | title: Str {
  topics   | "My topics"
  partners | "Partners"
  meetings | "Meetings"
}

const partners_at_a_time = 10

view ExamScreen(
  id: Text,
  edit tab: Tab = :topics,
  edit limit: Int = partners_at_a_time,
) at "/exams/{id}" in Shell {
  live sheet = await Server.marks.sheet(id)
  live ranking = await Server.partners.ranking(id, @limit)
  live own_meetings = await Server.meetings.list(id)
  live waiting = @own_meetings.count(it => needs_you(it.status))

  <header class="with-menu">
    <ExamHeading details={@sheet.details}/>
    <ExamMenu>
      <MenuItem on.click={await leave(id)}><Icon name={icons.log_out}/>"Leave"</MenuItem>
    </ExamMenu>
  </header>
  <tabs.Tabs
    id="exam"
    aria-label="This exam"
    items={Tab.all}
    selected={@tab}
    on.select={@tab = value}
  >
    view label(shown) {
      {shown.title}
      if shown is :meetings and @waiting > 0 {
        <span class="badge primary waiting">"{@waiting}"</span>
      }
    }
  </tabs.Tabs>
  <tabs.Panel id="exam" class="stack">
    match @tab {
      :topics => <div class="with-aside">
        <TopicSheet exam_id={id} topics={@sheet.topics}/>
        <aside class="stack">
          <div class="card stack">
            <h2>"Where you stand"</h2>
            <Progress marks={@sheet.topics.map(topic => topic.mark)}/>
          </div>
          <BestPartners ranking={@ranking} on.open={@tab = :partners}/>
        </aside>
      </div>
      :partners if @sheet.details.starts <= clock.now => <p class="empty">
        "This exam has been held, so there's nothing left to trade."
      </p>
      :partners => <PartnerList
        exam_id={id}
        ranking={@ranking}
        on.more={@limit += partners_at_a_time}
      />
      :meetings if @own_meetings.is_empty() => <p class="empty">
        "You have no meetings yet. Invite one of your partners."
      </p>
      :meetings => <MeetingList listed={@own_meetings}/>
    }
  </tabs.Panel>
}

fn leave(exam_id: Text) {
  is_sure = await dialog.confirm(
    "Leave this exam?",
    detail: "Your marks, stars and meetings will be deleted.",
    accept: "Leave exam",
    is_destructive: true,
  )
  if not is_sure { return }
  await Server.enrollment.leave(exam_id)
  router.replace("/")
}
