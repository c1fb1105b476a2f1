// A meeting that loses its last turn, and may get its turns back.
import tasks
import test_tabs { css }
import server/scenarios { Checkpoint, checkpoint, kill, start, wait }
import ./account { signed_in }
import ./helpers {
  back_on, cant_meet, Class, even_trio, four_turns_of, march, midterm, moved, newest_mail, news,
  no_turns, plan_for, set_disabled, Student, wait_until,
}
import ./main { play }
import ./marks
import ./meetings { OwnMeeting }
import ./overview
import ./turns

with scenarios

// Ann and Bo have agreed to meet at 15:00 on Tuesday. It's now 10:00 on Monday, and `since` is too.
// In 20 minutes, she explains Means and he explains Sampling.
fn meeting_of_length(minutes: Int) -> (Class, Student, Student, Checkpoint) {
  (class, ann, bo, _) = even_trio(agreed: plan_for(2, "15:00", minutes))
  wait_until(1, "10:00")
  (class, ann, bo, checkpoint())
}

// What the student's list for the exam says of each meeting.
fn badges(class: Class, student: Student) -> List<Text> {
  tab = student.client.open_tab("/exams/{class.id}?tab=meetings")
  shown = tab.texts(css(".meeting .badge"))
  tab.close()
  shown
}

test "a student is told when their partner empties the agenda, and when it's on again"
    with test_tabs {
  play(() => {
    (class, ann, bo, since) = meeting_of_length(40)
    class.mark(ann, "Means", :needed)
    expect class.times_of(bo) == "15:00 Variance, 15:10 Tests"
    expect [copy ann, copy bo].all(it => badges(class, it) == ["Agreed"])
    wait_until(1, "10:20")
    expect since.outgoing_calls("MAIL").is_empty()

    class.mark(ann, "Variance", :needed)
    expect news(since, "bo") == [no_turns("Ann")]
    expect newest_mail(since, "bo")[2].ends_with(class.meeting_of(bo).terms.id)
    for tab in class.tabs_of(ann) + class.tabs_of(bo) {
      expect tab.is_visible("No turns left")
      expect not tab.is_visible("Agreed") and not tab.is_visible("Start now")
      tab.close()
    }

    kill()
    start([])
    wait_until(1, "11:00")
    class.open_meeting(ann).click("Update agenda")
    expect class.times_of(bo) == "15:00 Bayes, 15:10 Sampling"
    expect [copy ann, copy bo].all(it => badges(class, it) == ["Agreed"])
    expect news(since, "bo") == [no_turns("Ann"), back_on("Ann")] and news(since, "ann").is_empty()
  })
}

test "both are told if a removed topic empties it, and it can't be started" with test_tabs {
  play(() => {
    (class, ann, bo, since) = meeting_of_length(20)
    stale = class.open_meeting(bo)
    stale.click("Start now")
    stale.set_network(:late_request(2s))
    stale.click("Start the clock")
    class.remove_topic("Means")
    expect news(since, "ann") == [no_turns("Bo")] and news(since, "bo") == [no_turns("Ann")]
    expect stale.is_visible("This meeting has no turns left, so it can't be started.")
    expect class.meeting_of(ann).terms.plan == plan_for(2, "15:00", 20)
    stale.close()

    wait_until(2, "15:01")
    expect [copy ann, copy bo].all(it => badges(class, it) == ["No turns left"])
    expect class.open_meeting(bo).is_visible("No turns left")
    expect bo.client.open_tab("/").count(css(".meeting")) == 0
    expect since.outgoing_calls("MAIL").size == 2
    expect class.ida.send(Server.overview.of_class(class.id)).meetings == 1
  })
}

test "an undo or an answer in one meeting can empty another, and bring it back" with test_tabs {
  play(() => {
    (class, _, bo, _) = meeting_of_length(40)
    (di, tuesdays) = (class.student("Di", "?+...."), class.meeting_of(bo).terms.id)
    means = class.topic("Means").id
    wait_until(2, "16:00")
    class.answer(bo, "Means", :can_explain)
    class.agree(bo, di, plan_for(3, "15:00", 20))
    wait_until(2, "17:00")
    since = checkpoint()
    bo.client.send(
      each(
        Server.turns.undo(means, class.id, tuesdays),
        Server.turns.answer(means, class.id, tuesdays, :understood),
      )
    )
    expect news(since, "di") == [no_turns("Bo")] and badges(class, di) == ["No turns left"]

    bo.client.send(Server.turns.answer(means, class.id, tuesdays, :can_explain))
    expect news(since, "di") == [no_turns("Bo"), back_on("Bo")]
    expect news(since, "ann").is_empty() and news(since, "bo").is_empty()
  })
}

test "someone who brings the turns back isn't told that it's on again, then or later" {
  play(() => {
    (class, _, bo, since) = meeting_of_length(20)
    class.remove_topic("Means")
    wait(1m)
    class.update_agenda(bo)
    class.move_exam(march(4, "10:00"))
    wait(30m)
    expect news(since, "ann") == [no_turns("Bo"), back_on("Bo")]
    expect news(since, "bo") == [no_turns("Ann")]
  })
}

test "it's only on again once it has turns and the exam is out of the way" with test_tabs {
  play(() => {
    (class, ann, bo, since) = meeting_of_length(20)
    class.mark(ann, "Means", :needed)
    wait(1m)
    class.move_exam(march(2, "12:00"))
    expect badges(class, bo) == ["Needs a new time", "No turns left"]
    for is_exam in each([true, false], [false, true]) {
      expect news(since, "bo") == [no_turns("Ann"), moved("Ann")]
      if is_exam { class.move_exam(midterm().starts) } else { class.update_agenda(ann) }
    }

    expect news(since, "bo") == [no_turns("Ann"), moved("Ann"), back_on("Ann")]
  })
}

test "someone who brings the turns back still hears when their partner can come" {
  play(() => {
    (class, ann, bo, since) = meeting_of_length(20)
    set_disabled(ann, true)
    class.mark(bo, "Sampling", :needed)
    class.mark(bo, "Sampling", :can_explain)
    expect news(since, "bo") == [cant_meet]
    set_disabled(ann, false)
    expect news(since, "bo") == [cant_meet, back_on("Ann")] and news(since, "ann").is_empty()
  })
}

test "a student who was disabled hears that it's empty, and then that it's on again"
    with test_tabs {
  play(() => {
    (class, ann, bo, since) = meeting_of_length(20)
    set_disabled(ann, true)
    expect news(since, "bo") == [cant_meet]
    wait_until(1, "11:00")
    class.mark(bo, "Sampling", :needed)
    expect news(since, "ann").is_empty()
    wait_until(1, "12:00")
    set_disabled(ann, false)
    expect news(since, "ann") == [no_turns("Bo")]

    wait_until(1, "13:00")
    class.mark(bo, "Sampling", :can_explain)
    wait(30m)
    expect news(since, "ann") == [no_turns("Bo"), back_on("Bo")]
      and news(since, "bo") == [cant_meet]
    expect badges(class, bo) == ["Agreed"]
  })
}

test "an empty meeting that gets its turns from a new plan isn't on again" {
  play(() => {
    (class, ann, bo, since) = meeting_of_length(20)
    class.mark(ann, "Means", :needed)
    wait_until(1, "11:00")
    class.suggest(bo, four_turns_of(10, day: 3))
    class.accept(ann)
    expect class.titles_of(bo) == "Variance, Sampling, Bayes, Tests"
    wait(30m)
    expect news(since, "ann")
      == ["Bo has suggested a time to trade topics for Statistics 101: Midterm."]
    expect news(since, "bo")
      == [no_turns("Ann"), "Ann has agreed to meet for Statistics 101: Midterm."]
  })
}

test "changing a mark back and forth doesn't fill a partner's inbox" {
  play(() => {
    (class, ann, _, since) = meeting_of_length(20)
    for _ in 0..5 {
      class.mark(ann, "Means", :needed)
      wait(10s)
      class.mark(ann, "Means", :can_explain)
      wait(10s)
    }

    is_empty = each(false, true)
    if is_empty { class.mark(ann, "Means", :understood) }
    wait_until(1, "10:09")
    expect news(since, "bo") == [no_turns("Ann"), back_on("Ann")]
    wait_until(1, "10:30")
    expect news(since, "bo")[2..].join("") == if is_empty { no_turns("Ann") } else { "" }
  })
}

test "nobody is mailed if it's emptied once it has started" with test_tabs {
  play(() => {
    (class, ann, bo, since) = meeting_of_length(20)
    wait_until(2, "15:00")
    if each(false, true) { class.mark(ann, "Means", :needed) } else { class.remove_topic("Means") }
    wait(30m)
    expect since.outgoing_calls("MAIL").is_empty() and badges(class, bo) == ["No turns left"]
  })
}

test "if both take a trade away at once, one of them is told that there are no turns left" {
  play(() => {
    (class, ann, bo, since) = meeting_of_length(40)
    offers = [(ann, "Means"), (bo, "Tests")]
    simulate(only: [], () => {
      _ = tasks.map_index(2, i => class.mark(offers[i].0, offers[i].1, :needed))
    })

    all = news(since, "ann") + news(since, "bo")
    expect all == [no_turns("Bo")] or all == [no_turns("Ann")]
  })
}

// ## Several meetings at once

// Ann is to explain Means to Bo on Tuesday and to Cy on Wednesday, in each pair's only trade. It's
// now 10:00 on Monday, and `since` is too.
fn two_meetings() -> (Class, Student, Checkpoint) {
  (class, ann, bo, cy) = even_trio(agreed: plan_for(2, "15:00", 20))
  class.agree(ann, cy, plan_for(3, "15:00", 20))
  expect class.titles_of(bo) == "Means, Sampling" and class.titles_of(cy) == "Means, Tests"
  wait_until(1, "10:00")
  (class, ann, checkpoint())
}

test "one mark can empty two meetings and bring them back, and each partner is told" {
  play(() => {
    (class, ann, since) = two_meetings()
    class.mark(ann, "Means", :understood)
    for name in ["bo", "cy"] { expect news(since, name) == [no_turns("Ann")] }
    wait_until(1, "11:00")
    class.mark(ann, "Means", :can_explain)
    wait(30m)
    for name in ["bo", "cy"] {
      expect news(since, name) == [no_turns("Ann"), back_on("Ann")]
    }

    expect news(since, "ann").is_empty()
  })
}

test "a student gets one mail, with a link to each, if a removed topic empties two meetings" {
  play(() => {
    (class, ann, since) = two_meetings()
    class.remove_topic("Means")
    wait(30m)
    for name in ["bo", "cy"] { expect news(since, name) == [no_turns("Ann")] }
    links = ann.client.send(Server.meetings.list(class.id))
      .map(it => "https://app.example/exams/{class.id}/meetings/{it.terms.id}")
    expect news(since, "ann").size == 1
    expect newest_mail(since, "ann")
      == [no_turns("Bo"), "", links[0], "", no_turns("Cy"), "", links[1]]
  })
}

// ## Generated histories

type Minutes = Int where 0 <= it <= 6

type Step =
  | toggles_offer(is_by_ann: Bool)
  | updates(is_by_ann: Bool)
  | removes_topic
  | toggles_exam
  | toggles_account(is_anns: Bool)

// `offers` has the topics that Ann and Bo are to explain, or last were.
type Scene {
  class: Class,
  pair: List<Student>,
  offers: List<Text> = ["Means", "Sampling"],
  is_exam_before: Bool = false,
  is_disabled: List<Bool> = [false, false],
}

// This goes by what becomes of the agenda on Bo's screen, and not by which call did it.
test "however an agenda empties and fills, a student's newest mail says how things stand" (
  steps: [(Minutes, Step); 10],
) {
  set_time_limit(5m)
  play(() => {
    (class, ann, bo, since) = meeting_of_length(20)
    var scene = Scene { class, pair: [ann, bo] }
    var has_turns = true, emptied_at: Int? = none

    // How many mails Bo had when he last put it on again himself, which he isn't told of.
    var mails_outdated: Int? = none
    for (minutes, step) in steps {
      wait(1m * minutes)
      at = scenarios.now()
      scene.take_step(step) catch refusal {
        expect refusal.kind is :invalid | :not_found | :signed_out
        continue
      }

      shown = scene.meeting() else continue
      if has_turns != shown.turns.is_empty() { continue }
      has_turns = not has_turns
      is_bos_doing = step is :toggles_offer(false) | :updates(false)
      emptied_at = if has_turns or is_bos_doing { none } else { some(at) }
      if has_turns and is_bos_doing and not scene.has_other_trouble() {
        mails_outdated = news(since, "bo").size
      }
    }

    if scene.is_disabled[1] { scene.take_step(:toggles_account(false)) }
    wait(31m)
    mails = since.outgoing_calls("MAIL bo@example.com")
    if emptied_at is some(at) {
      expect mails.any(mail => at <= mail.at and mail.body.contains(no_turns("Ann")))
    }

    are_warnings = news(since, "bo").map(text => not text.ends_with(back_on("Ann")))
    if emptied_at is not none or scene.has_other_trouble() {
      expect are_warnings.last() == true
    } else if has_turns and mails_outdated != mails.size {
      expect are_warnings.last() != true
    }

    // He's only told that it's on again if he was last told that it isn't.
    expect every i in 0..are_warnings.size { are_warnings[i] or (i > 0 and are_warnings[i - 1]) }
  })
}

fn Scene.take_step(edit self, step: Step) {
  match step {
    :toggles_offer(is_by_ann) => {
      (student, title) = (@pair[place(is_by_ann)], @offers[place(is_by_ann)])
      topics = student.client.send(Server.marks.sheet(@class.id)).topics
      is_offered = topics.any(it => it.title == title and it.mark == :can_explain)
      @class.mark(student, title, if is_offered { :understood } else { :can_explain })
    }
    :updates(is_by_ann) => {
      @class.update_agenda(@pair[place(is_by_ann)])
      @offers = @class.meeting_of(@pair[place(is_by_ann)]).turns.map(turn => turn.title)
    }
    :removes_topic => @class.remove_topic(@offers[0])
    :toggles_exam => {
      @is_exam_before = not @is_exam_before
      @class.move_exam(if @is_exam_before { march(2, "12:00") } else { midterm().starts })
    }
    :toggles_account(is_anns) => {
      at = place(is_anns)
      @is_disabled[at] = not @is_disabled[at]
      set_disabled(@pair[at], @is_disabled[at])
      if not @is_disabled[at] {
        @pair[at].client = signed_in(if is_anns { "Ann" } else { "Bo" })
      }
    }
  }
}

fn Scene.has_other_trouble(self) -> Bool { @is_exam_before or @is_disabled[0] }

fn place(is_ann: Bool) -> Int {
  if is_ann { 0 } else { 1 }
}

// Both are shown the same turns, but neither while they're disabled.
fn Scene.meeting(self) -> OwnMeeting? { @class.meeting_of(@pair[try @is_disabled.find(false)]) }
