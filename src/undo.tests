// Undoing an answer. Ann explains Means at 15:00 and Variance at 15:20, and Bo explains Sampling at
// 15:10 and Tests at 15:30.
import tasks
import test_tabs { BrowserTab, css }
import server/scenarios { becomes_true, checkpoint, kill, start, wait }
import ./helpers { Class, even_trio, four_turns_of, plan_for, Student, wait_until }
import ./invitations
import ./main { play }
import ./mark { Mark }
import ./meetings
import ./overview
import ./partners
import ./turns

with scenarios

const every_10_minutes = "15:00 Means, 15:10 Sampling, 15:20 Variance, 15:30 Tests"

fn answers_of(class: Class, student: Student) -> List<Mark?> {
  class.meeting_of(student).turns.map(turn => turn.answer)
}

fn trades_with_ann(class: Class, student: Student) -> Int {
  best = student.client.send(Server.partners.ranking(class.id, 10)).best
  best.first_where(it => it.name == "Ann")?.trades else 0
}

// How many meetings the instructor sees agreed, and how many topics cleared up.
fn totals(class: Class) -> (Int, Int) {
  shown = class.ida.send(Server.overview.of_class(class.id))
  (shown.meetings, shown.cleared)
}

// Whether this turn is running, and its timer has just passed `minutes`.
fn is_running(tab: BrowserTab, title: Str, minutes: Int) -> Bool {
  wait(2s)
  tab.texts(css(".turn[aria-current] strong")) == [title]
    and tab.texts(css(".turn[aria-current] .outcome"))[0].starts_with("{minutes - 1}:5")
}

test "a turn that's undone is still to come and then runs, and nobody is mailed" with test_tabs {
  set_time_limit(120s)
  play(() => {
    (class, ann, bo, _) = even_trio(agreed: four_turns_of(10))
    wait_until(2, "15:11")
    since = checkpoint()
    (anns, bos) = (class.open_meeting(ann), class.open_meeting(bo))
    for title in ["Means", "Variance"] { bos.click("Got it: {title}") }
    expect trades_with_ann(class, bo) == 1

    wait_until(2, "15:12")
    bos.click("Undo: Variance")
    expect becomes_true(15s, () => anns.texts(css(".over strong")) == ["Means"])
    expect anns.texts(css(".who")) == ["You explained", "Bo explains", "You explain", "Bo explains"]
    expect bos.texts(css(".who")) == ["Ann explained", "You explain", "Ann explains", "You explain"]
    expect bos.texts(css(".review [aria-pressed=true]")) == ["Got it"]
    expect class.times_of(ann) == every_10_minutes and class.times_of(bo) == every_10_minutes
    expect class.signs_of(bo) == "=??+++" and trades_with_ann(class, bo) == 2

    wait_until(2, "15:22")
    expect is_running(anns, "Variance", 8) and is_running(bos, "Variance", 8)
    expect since.outgoing_calls("MAIL").is_empty()
  })
}

test "a corrected answer can be undone while its turn runs, and given again" with test_tabs {
  set_time_limit(120s)
  play(() => {
    (class, ann, bo, _) = even_trio(agreed: four_turns_of(10))
    wait_until(2, "15:11")
    bos = class.open_meeting(bo)
    for button in ["Got it: Means", "Got it: Variance", "Still need it: Variance"] {
      bos.click(button)
    }

    wait_until(2, "15:25")
    bos.click("Undo: Variance")
    anns = class.open_meeting(ann)
    expect is_running(anns, "Variance", 5) and is_running(bos, "Variance", 5)

    wait_until(2, "15:31")
    bos.click("Can explain: Variance")
    expect class.signs_of(bo) == "=+?+++"
    expect becomes_true(15s, () => anns.texts(css(".over .outcome")) == ["Clear now", "Clear now"])
  })
}

test "the rows, the ranking and the totals follow an undo, through a restart too" with test_tabs {
  play(() => {
    (class, _, bo, _) = even_trio(agreed: four_turns_of(10))
    wait_until(2, "16:00")
    for title in ["Means", "Variance"] { class.answer(bo, title, :understood) }
    rows = bo.client.open_tab("/exams/{class.id}?tab=meetings")
    expect rows.texts(css(".meeting .badge")) == ["Done"] and totals(class) == (1, 2)
    rows.close()

    wait_until(3, "12:00")
    tab = class.open_meeting(bo)
    for title in ["Means", "Variance"] { tab.click("Undo: {title}") }
    if each(false, true) {
      kill()
      start([])
      tab.reload()
    }

    expect tab.texts(css(".ended")) == ["Over", "Over", "Over", "Over"]
    expect bo.client.open_tab("/").texts(css(".meeting .badge")) == ["Mark what's clear"]
    expect trades_with_ann(class, bo) == 3 and totals(class) == (1, 0)
  })
}

test "only an answer has Undo, on its learner's page, and a second shows no error" with test_tabs {
  play(() => {
    (class, ann, bo, _) = even_trio(agreed: four_turns_of(10))
    wait_until(2, "16:00")
    class.answer(bo, "Means", :understood)
    class.mark(bo, "Variance", :understood)
    (tab, stale) = (class.open_meeting(bo), class.open_meeting(bo))
    expect tab.is_visible("Undo: Means") and tab.count(css("button", text: "Undo")) == 1
    expect not class.open_meeting(ann).screen().contains("Undo")

    stale.set_network(:late_request(5s))
    stale.click("Undo: Means")
    tab.click("Undo: Means")
    expect not tab.screen().contains("Undo")
    class.mark(bo, "Means", :can_explain)
    stale.set_network(:ok)
    wait(6s)
    expect stale.screen() == tab.screen() and class.signs_of(bo) == "+=?+++"
  })
}

test "an undo isn't overtaken by an answer that was slow to arrive" with test_tabs {
  play(() => {
    (class, _, bo, _) = even_trio(agreed: four_turns_of(10))
    wait_until(2, "16:00")
    class.answer(bo, "Means", :understood)
    tab = class.open_meeting(bo)
    tab.set_network(:late_request(5s))
    tab.click("Can explain: Means")
    tab.set_network(:ok)
    tab.click("Undo: Means")
    wait(15s)
    expect answers_of(class, bo)[0] is none and class.signs_of(bo) == "???+++"
  })
}

test "a slow undo takes back a newer answer from another tab" with test_tabs {
  play(() => {
    (class, _, bo, _) = even_trio(agreed: four_turns_of(10))
    wait_until(2, "16:00")
    class.answer(bo, "Means", :understood)
    (slow, other) = (class.open_meeting(bo), class.open_meeting(bo))
    slow.set_network(:late_request(5s))
    slow.click("Undo: Means")
    other.click("Can explain: Means")
    expect answers_of(class, bo)[0] == :can_explain
    wait(15s)
    expect answers_of(class, bo)[0] is none and class.signs_of(bo) == "???+++"
  })
}

test "undoing makes the topic needed, whatever it's marked now, and brings back no star" {
  play(() => {
    (class, ann, bo, _) = even_trio(agreed: four_turns_of(10))
    for title in ["Means", "Variance"] { class.star(bo, title) }
    wait_until(2, "16:00")
    class.answer(bo, "Means", :understood)
    class.answer(bo, "Variance", :needed)
    class.mark(bo, "Means", :can_explain)
    for title in ["Means", "Variance"] { class.undo(bo, title) }
    expect class.signs_of(bo) == "??*?+++" and class.signs_of(ann) == "+++???"
  })
}

test "only its learner can undo an answer, and undoing none does nothing" {
  play(() => {
    (class, ann, bo, cy) = even_trio(agreed: four_turns_of(10))
    class.undo(bo, "Means")
    expect class.meeting_of(bo).is_open

    wait_until(2, "16:00")
    class.answer(bo, "Means", :understood)
    class.mark(bo, "Variance", :understood)
    undoing = Server.turns.undo(class.topic("Means").id, class.id, class.meeting_of(bo).terms.id)
    expect ann.client.send(undoing) fails e
      and e.message == "Only the learner can undo their answer."
    for other in [copy cy.client, copy class.ida] {
      expect other.send(undoing) fails e and e.kind is :not_found
    }

    class.undo(bo, "Variance")
    expect class.signs_of(bo) == "==?+++" and answers_of(class, ann)[0] == :understood

    class.undo(bo, "Means")
    class.mark(bo, "Means", :can_explain)
    class.undo(bo, "Means")
    expect class.signs_of(bo) == "+=?+++"
  })
}

test "an answer about a topic that has been removed can't be undone" {
  play(() => {
    (class, _, bo, _) = even_trio(agreed: four_turns_of(10))
    wait_until(2, "16:00")
    class.answer(bo, "Means", :understood)
    class.remove_topic("Means")
    expect class.undo(bo, "Means") fails e
      and e.message == "Your instructor has removed that topic."
  })
}

test "a meeting stays closed when its only answer is undone, through a restart too" {
  play(() => {
    (class, ann, bo, _) = even_trio(agreed: four_turns_of(10))
    wait_until(2, "15:05")
    class.answer(bo, "Means", :understood)
    (seen, id) = (class.seen_by(ann), class.meeting_of(ann).terms.id)
    if each(false, true) { class.invite(ann, bo, plan_for(3, "15:00", 40)) }
    bo.client.send(Server.turns.undo(class.topic("Means").id, class.id, id))
    kill()
    start([])
    shown = ann.client.send(Server.meetings.one(class.id, id))
    expect shown.status is :under_way and not shown.is_open and not shown.turns[0].is_over
    for call in [
      Server.turns.start_now(seen),
      Server.turns.lay_out_again(seen),
      Server.invitations.call_off(seen),
    ] {
      expect ann.client.send(call) fails e and e.message == "This meeting has already taken place."
    }
  })
}

test "a turn whose teacher has come to need it is set aside by an undo, unless it has ended" {
  play(() => {
    (class, ann, bo, _) = even_trio(agreed: four_turns_of(10))
    wait_until(2, "15:11")
    class.answer(bo, "Variance", :understood)
    class.mark(ann, "Variance", :needed)
    (clock, left) = each(("15:29", "15:00 Means, 15:10 Sampling"), ("15:30", every_10_minutes))
    wait_until(2, clock)
    class.undo(bo, "Variance")
    expect class.times_of(ann) == left and class.meeting_of(ann).turns[..2].all(it => it.is_over)

    // A second undo is no error, even if the turn has gone.
    class.undo(bo, "Variance")
    if left == every_10_minutes { class.answer(bo, "Variance", :understood) }
  })
}

test "a turn that has ended stays when it's undone, though the one to pay it back has gone" {
  play(() => {
    (class, ann, bo, _) = even_trio(agreed: four_turns_of(10))
    wait_until(2, "15:11")
    class.answer(bo, "Variance", :understood)
    class.mark(bo, "Tests", :needed)
    wait_until(2, "16:00")
    class.undo(bo, "Variance")
    expect class.times_of(ann) == "15:00 Means, 15:10 Sampling, 15:20 Variance"
  })
}

test "undoing \"Can explain\" sets aside a turn in which the learner was to explain it" {
  play(() => {
    (class, _, bo, cy) = even_trio(agreed: four_turns_of(10))
    wait_until(2, "16:00")
    class.answer(bo, "Means", :can_explain)
    undoing = Server.turns.undo(class.topic("Means").id, class.id, class.meeting_of(bo).terms.id)
    class.mark(cy, "Bayes", :can_explain)
    class.agree(bo, cy, plan_for(3, "15:00", 20))
    expect class.agenda_of(bo) == "give Means, get Bayes"
    bo.client.send(undoing)
    expect class.agenda_of(bo) == ""
  })
}

// ## A meeting that had let its students go

// Ann and Bo have answered every turn by 15:05.
fn answered_early() -> (Class, Student, Student, Student) {
  (class, ann, bo, cy) = even_trio(agreed: four_turns_of(10))
  wait_until(2, "15:05")
  for title in ["Means", "Variance"] { class.answer(bo, title, :understood) }
  for title in ["Sampling", "Tests"] { class.answer(ann, title, :understood) }
  (class, ann, bo, cy)
}

test "undoing a turn that's to come holds both students again" {
  play(() => {
    (class, ann, bo, cy) = answered_early()
    class.undo(bo, "Variance")
    expect class.invite(cy, ann, plan_for(2, "15:20", 20)) fails e
      and e.message == "Ann isn't free then."
  })
}

test "an undo that would book someone twice is refused until its turn has ended" {
  play(() => {
    (class, ann, bo, cy) = answered_early()
    undoing = Server.turns.undo(class.topic("Tests").id, class.id, class.meeting_of(ann).terms.id)
    class.agree(cy, ann, plan_for(2, "15:20", 20))
    expect class.undo(bo, "Variance") fails e
      and e.message
        == "Undoing that would put this meeting back on. Ann isn't free then. You can undo it once its turn has ended."
    expect ann.client.send(undoing) fails e and e.message.contains("You have a meeting with Cy")
    expect class.signs_of(bo) == "==?+++" and answers_of(class, bo).all(it => it == :understood)

    wait_until(2, "15:30")
    class.undo(bo, "Variance")
    expect class.signs_of(bo) == "=??+++"
  })
}

test "if one student undoes just as another takes the time, only one of them succeeds" {
  play(() => {
    (class, ann, bo, cy) = answered_early()
    class.invite(ann, cy, plan_for(2, "15:20", 20))
    racing = [
      (
        copy bo,
        Server.turns.undo(class.topic("Variance").id, class.id, class.meeting_of(bo).terms.id),
      ),
      (copy cy, Server.invitations.accept(class.seen_by(cy))),
    ]
    simulate(only: [], () => {
      replies = tasks.map_index(2, i => racing[i].0.client.post_call(racing[i].1))
      expect replies.count(reply => reply.contains("Ann isn't free then.")) == 1
    })

    expect (answers_of(class, bo)[2] is none) != (class.meeting_of(cy).status is :upcoming)
  })
}
