import tasks
import test_tabs { css }
import server/scenarios { becomes_true, kill, start, wait }
import ./helpers { Class, even_trio, four_turns_of, march, plan_for, uneven_pair, wait_until }
import ./main { play }
import ./partners

with scenarios

test "each learner marks what's clear afterward, which changes the suggestions" with test_tabs {
  play(() => {
    (class, ann, bo) = uneven_pair(agreed: four_turns_of(15))
    _ = class.student("Cy", "...?+.")  // Ann has nothing for Cy until she can explain Sampling.
    wait(32h)
    tab = ann.client.open_tab("/")
    expect tab.is_visible("Mark what's clear")
    tab.click("You and Bo")
    expect tab.texts(css(".review strong")) == ["Sampling", "Regression"]
    tab.click("Can explain: Sampling")
    expect not tab.is_visible("See your next partners")
    tab.click("Still need it: Regression")
    expect tab.is_visible("Done")
    tab.click("See your next partners")
    expect tab.texts(css(".partner h2")) == ["Bo", "Cy"]
    expect tab.texts(css(".give")) == ["Means", "Sampling"]
    expect tab.texts(css(".get")) == ["Regression", "Tests"]
    expect tab.is_visible("Invite Bo")

    bos = class.open_meeting(bo)
    expect bos.is_visible("Mark what's clear")
    expect bos.texts(css(".who"))
      == ["Ann explained", "You explained", "Ann explained", "You explained"]
    expect bos.texts(css(".outcome")) == ["Clear now", "Still needed"]
  })
}

test "starting early moves the turns for both, and the clock walks through them" with test_tabs {
  play(() => {
    (class, ann, bo) = uneven_pair(agreed: four_turns_of(15))
    (anns, bos) = (class.open_meeting(ann), class.open_meeting(bo))
    expect not anns.is_visible("What's clear now?") and anns.count(css(".turn[aria-current]")) == 0
    anns.click("Start now")
    anns.click("Start the clock")
    expect becomes_true(15s, () => bos.texts(css(".turn[aria-current] strong")) == ["Means"])
    expect bos.texts(css(".turn .at")) == ["9:00 AM", "9:15 AM", "9:30 AM", "9:45 AM"]

    anns.close()
    wait(16m + 30s)
    expect bos.is_visible("Under way")
      and bos.texts(css(".turn[aria-current] strong")) == ["Sampling"]
    expect bos.texts(css(".outcome"))[0].starts_with("13:")
  })
}

test "a topic that its teacher comes to need leaves the agenda, and a spare can replace it"
    with test_tabs {
  play(() => {
    (class, ann, bo) = uneven_pair(agreed: four_turns_of(15))
    tab = class.open_meeting(bo)
    expect not tab.is_visible("Update agenda")
    class.mark(ann, "Means", :needed)
    expect becomes_true(15s, () => tab.texts(css(".turn strong")) == ["Variance", "Regression"])
    expect tab.is_visible("2 turns are set aside, since a topic is no longer offered.")
    expect tab.is_visible("2 turns, ending at 3:30 PM")

    tab.click("Update agenda")
    expect tab.texts(css(".turn strong")) == ["Variance", "Sampling", "Bayes", "Regression"]
    expect tab.count(css(".notice")) == 0
  })
}

test "learning a topic elsewhere offers an update, unless no trade would be left" {
  play(() => {
    (class, ann, bo) = uneven_pair(agreed: four_turns_of(15))
    class.mark(ann, "Sampling", :understood)
    expect class.meeting_of(bo).is_outdated and class.meeting_of(bo).turns.size == 4

    class.mark(ann, "Regression", :understood)
    expect not class.meeting_of(bo).is_outdated
    expect class.update_agenda(bo) fails e
      and e.message == "You and Ann have no even trade at the moment."
  })
}

test "a slip of the finger doesn't cost a trade" {
  play(() => {
    (class, ann, bo) = uneven_pair(agreed: four_turns_of(15))
    class.mark(bo, "Regression", :needed)
    expect class.agenda_of(ann) == "give Means, get Sampling"
    class.mark(bo, "Regression", :can_explain)
    expect class.agenda_of(ann) == "give Means, get Sampling, give Variance, get Regression"
  })
}

test "only a turn's learner can mark it, and only once the meeting has started" {
  play(() => {
    (class, ann, bo) = uneven_pair(agreed: four_turns_of(15))
    expect class.answer(bo, "Means", :understood) fails e
      and e.message == "This meeting hasn't started yet."
    class.start_now(bo)
    for (teacher, title) in [(copy ann, "Means"), (copy bo, "Sampling")] {
      expect class.answer(teacher, title, :understood) fails e
        and e.message == "Only the learner can say whether a topic is clear."
    }

    expect class.answer(bo, "Bayes", :understood) fails e
      and e.message.contains("isn't on this agenda")
    answering = Server.turns.answer(
      class.topic("Means").id,
      class.id,
      class.meeting_of(bo).terms.id,
      :understood,
    )
    for other in [class.student("Cy", "???+++").client, copy class.ida] {
      expect other.send(answering) fails e and e.kind is :not_found
      expect other.send(Server.turns.start_now(class.seen_by(bo))) fails e and e.kind is :not_found
      expect other.send(Server.turns.lay_out_again(class.seen_by(bo))) fails e
        and e.kind is :not_found
    }

    expect bo.client.send(Server.marks.sheet(class.id)).topics[0].mark == :needed
  })
}

test "an invitation has no agenda to start, update or mark" {
  play(() => {
    (class, ann, bo) = uneven_pair()
    class.invite(ann, bo, four_turns_of(15))
    for call in [
      Server.turns.start_now(class.seen_by(ann)),
      Server.turns.lay_out_again(class.seen_by(ann)),
    ] {
      expect ann.client.send(call) fails e and e.message == "You haven't both agreed to meet yet."
    }

    wait(32h)
    expect class.answer(ann, "Sampling", :understood) fails e and e.kind is :invalid
  })
}

test "a meeting can't be started once the exam has been held" {
  play(() => {
    (class, ann, _) = uneven_pair(agreed: four_turns_of(15))
    class.move_exam(march(1, "10:00"))
    wait(2h)
    expect class.start_now(ann) fails e and e.message == "This exam has already been held."
  })
}

test "starting over keeps the length, unless that would run past the exam's start" {
  play(() => {
    (class, ann, bo, _) = even_trio(agreed: plan_for(5, "09:00", 50))
    wait_until(5, "09:09")
    class.start_now(bo)
    moved = class.meeting_of(ann).terms.plan
    expect moved.ends().round_down(1m) == march(5, "09:59")

    wait_until(5, "09:11")
    expect class.start_now(bo) fails e
      and e.message == "Starting now would run past the exam's start."
    expect class.meeting_of(ann).terms.plan == moved
  })
}

test "once a turn is marked, its teacher can't undo that by changing the meeting" {
  play(() => {
    (class, ann, bo) = uneven_pair(agreed: four_turns_of(15))
    class.start_now(bo)
    class.answer(bo, "Means", :needed)
    seen = class.seen_by(ann)
    for call in [
      Server.turns.start_now(seen),
      Server.turns.lay_out_again(seen),
      Server.invitations.call_off(seen),
    ] {
      expect ann.client.send(call) fails e and e.message == "This meeting has already taken place."
    }
  })
}

test "answers that are given at the same time are all kept, through a restart too" {
  play(() => {
    (class, ann, bo) = uneven_pair(agreed: four_turns_of(15))
    wait(32h)
    lessons = [
      (copy bo, "Means"),
      (copy ann, "Sampling"),
      (copy bo, "Variance"),
      (copy ann, "Regression"),
    ]
    simulate(only: [], () => {
      _ = tasks.map_index(4, i => class.answer(lessons[i].0, lessons[i].1, :understood))
    })

    kill()
    start([])
    expect class.meeting_of(ann).turns.count(turn => turn.answer == :understood) == 4
    expect bo.client.send(Server.partners.ranking(class.id, 10)).total == 0
  })
}

// ## Once a meeting has started

const every_15_minutes = "15:00 Means, 15:15 Sampling, 15:30 Variance, 15:45 Regression"

test "a turn that has ended stays when its teacher comes to need it, and shows as over"
    with test_tabs {
  play(() => {
    (class, ann, bo) = uneven_pair(agreed: four_turns_of(15))
    wait_until(2, "15:20")
    class.mark(ann, "Means", :needed)
    expect class.times_of(bo) == every_15_minutes

    (anns, bos) = (class.open_meeting(ann), class.open_meeting(bo))
    expect anns.texts(css(".who")) == ["You explained", "Bo explains", "You explain", "Bo explains"]
    expect bos.texts(css(".over strong")) == ["Means"] and bos.is_visible("Over")
    expect bos.texts(css(".turn[aria-current] strong")) == ["Sampling"]
    bos.click("Got it: Means")
    expect bos.is_visible("Clear now")
  })
}

test "what's marked after a meeting leaves its agenda alone" {
  play(() => {
    (class, ann, _) = uneven_pair(agreed: four_turns_of(15))
    wait_until(2, "17:00")
    class.mark(ann, "Means", :understood)
    expect class.times_of(ann) == every_15_minutes
    class.answer(ann, "Sampling", :understood)
  })
}

test "a trade that's set aside leaves a gap until the agenda is updated or started over" {
  play(() => {
    (class, ann, bo) = uneven_pair(agreed: four_turns_of(15))
    wait_until(2, "15:05")
    class.mark(ann, "Means", :needed)
    expect class.times_of(bo) == "15:30 Variance, 15:45 Regression"

    wait_until(2, "15:06")
    class.mark(ann, "Means", :can_explain)
    kill()
    start([])
    expect class.times_of(bo) == "15:30 Variance, 15:45 Regression"
    expect class.meeting_of(ann).is_outdated
    if each(true, false) {
      class.update_agenda(ann)
      expect class.times_of(bo) == every_15_minutes
    } else {
      class.start_now(ann)
      expect class.times_of(bo) == "15:06 Means, 15:21 Sampling, 15:36 Variance, 15:51 Regression"
    }
  })
}

test "an agenda can't be updated once a turn's length has passed, until the pair starts over" {
  play(() => {
    (class, ann, bo) = uneven_pair(agreed: four_turns_of(15))
    class.mark(ann, "Means", :needed)
    wait_until(2, "15:14")
    expect class.meeting_of(bo).is_outdated
    wait_until(2, "15:15")
    expect not class.meeting_of(bo).is_outdated
    expect class.update_agenda(bo) fails e
      and e.message == "The first turn's time has passed, so start over to update the agenda."

    class.start_now(bo)
    class.update_agenda(bo)
    expect class.times_of(bo) == "15:15 Variance, 15:30 Sampling, 15:45 Bayes, 16:00 Regression"
  })
}

test "a turn that pays one back is set aside alone if its own teacher stops offering it" {
  play(() => {
    (class, ann, bo) = uneven_pair(agreed: four_turns_of(15))
    wait_until(2, "15:20")
    class.mark(bo, "Sampling", :needed)
    expect class.times_of(ann) == "15:00 Means, 15:30 Variance, 15:45 Regression"
  })
}

test "removing a topic moves no turn, and takes none with it that's owed or over" {
  play(() => {
    (class, ann, _) = uneven_pair(agreed: four_turns_of(15))
    (clock, title, left) = each(
      ("15:05", "Means", ""),
      ("15:05", "Sampling", ""),
      ("15:20", "Means", "15:15 Sampling, "),
      ("15:20", "Sampling", "15:00 Means, "),
      ("17:00", "Means", "15:15 Sampling, "),
    )
    wait_until(2, clock)
    class.remove_topic(title)
    expect class.times_of(ann) == "{left}15:30 Variance, 15:45 Regression"
  })
}

// ## Starting over

const would_drop = "Starting over would drop turns from your agenda. Carry on, or suggest a change."

test "starting over is refused if it would erase a turn that was taught" with test_tabs {
  play(() => {
    (class, ann, bo, _) = even_trio()
    (minutes, rest) = each((40, ", 15:20 Variance, 15:30 Tests"), (20, ""))
    class.agree(ann, bo, plan_for(2, "15:00", minutes))
    wait_until(2, "15:11")
    class.mark(ann, "Means", :understood)
    wait_until(2, "15:12")
    tab = class.open_meeting(bo)
    tab.click("Start over")
    tab.click("Start the clock")
    expect class.times_of(bo) == "15:00 Means, 15:10 Sampling{rest}"
    expect tab.is_visible(would_drop) and tab.is_visible("Under way")
    tab.click("Got it: Means")
    expect tab.is_visible("Clear now")
  })
}

test "it's refused if it would erase a turn that's owed for a topic that has been removed" {
  play(() => {
    (class, ann, _, _) = even_trio(agreed: four_turns_of(10))
    wait_until(2, "15:11")
    class.remove_topic("Means")
    expect class.start_now(ann) fails e and e.message == would_drop
  })
}

test "turns that are already set aside don't stop a pair from starting over" {
  play(() => {
    (class, ann, bo, _) = even_trio(agreed: four_turns_of(10))
    wait_until(2, "15:05")
    class.mark(ann, "Means", :understood)
    wait_until(2, "15:12")
    class.start_now(bo)
    expect class.times_of(bo) == "15:12 Variance, 15:22 Tests"
  })
}

// ## When a meeting closes

test "a meeting closes when the last turn on its agenda ends, and stays closed" {
  play(() => {
    (class, ann, bo) = uneven_pair(agreed: four_turns_of(15))
    class.mark(ann, "Means", :needed)
    expect class.times_of(bo) == "15:00 Variance, 15:15 Regression"
    wait_until(2, "15:29")
    expect class.meeting_of(bo).is_open
    expect class.invite(ann, bo, four_turns_of(15, day: 3)) fails e
      and e.message.contains("already have")
    wait_until(2, "15:31")
    expect not class.meeting_of(bo).is_open

    wait_until(2, "15:35")
    class.mark(ann, "Means", :can_explain)
    expect not class.meeting_of(bo).is_open
    expect class.times_of(bo) == "15:00 Variance, 15:15 Regression"
    class.invite(ann, bo, four_turns_of(15, day: 3))
  })
}

test "a meeting with no turns left is open only until its start" {
  play(() => {
    (class, ann, bo) = uneven_pair(agreed: four_turns_of(15))
    class.mark(ann, "Means", :needed)
    class.remove_topic("Regression")
    wait_until(2, "14:59")
    expect class.meeting_of(bo).is_open and class.times_of(bo) == ""
    wait_until(2, "15:00")
    expect not class.meeting_of(bo).is_open and class.meeting_of(bo).status is :no_turns
    class.invite(bo, ann, four_turns_of(15, day: 3))
  })
}

// ## Generated histories

type TopicNumber = Int where 0 <= it < 6
type Minutes = Int where 0 <= it <= 20
type Deed = mark(TopicNumber, Mark) | answer(TopicNumber, Mark) | undo(TopicNumber) | update | start

data Step { is_by_ann: Bool, deed: Deed }

// This covers the code around `agenda.turns`, which its proof doesn't.
test "whatever the two do, neither is asked to explain a topic that they need" (
  steps: [(Minutes, Step); 8],
) {
  set_time_limit(5m)
  play(() => {
    (class, ann, bo) = uneven_pair(agreed: four_turns_of(15))
    for (minutes, step) in steps {
      wait(1m * minutes)
      attempt(class, if step.is_by_ann { ann } else { bo }, step.deed) catch refusal {
        expect refusal.kind is :invalid | :forbidden
      }

      expect not is_asked_for_a_need(class, ann) and not is_asked_for_a_need(class, bo)
    }
  })
}

fn attempt(class: Class, student: helpers.Student, deed: Deed) {
  match deed {
    :mark(at, chosen) => class.mark(student, class.topics[at].title, chosen)
    :answer(at, chosen) => class.answer(student, class.topics[at].title, chosen)
    :undo(at) => class.undo(student, class.topics[at].title)
    :update => class.update_agenda(student)
    :start => class.start_now(student)
  }
}

fn is_asked_for_a_need(class: Class, student: helpers.Student) -> Bool {
  needs = student.client.send(Server.marks.sheet(class.id)).topics.filter(it => it.mark == :needed)
  class.meeting_of(student).turns.any(turn => {
    turn.is_yours
      and turn.answer is none
      and Clock.now() < turn.ends
      and needs.any(topic => topic.id == turn.topic_id)
  })
}

type Happening = deed(Step) | remove(TopicNumber)

// Compares each agenda with the one before it, so this needs no idea of how they're worked out.
test "only an update or a new start rewrites an agenda's past" (steps: [(Minutes, Happening); 8]) {
  set_time_limit(5m)
  play(() => {
    (class, ann, bo) = uneven_pair(agreed: four_turns_of(15))
    wait_until(2, "15:00")
    for (minutes, happening) in steps {
      before = class.meeting_of(ann).turns
      wait(1m * minutes)
      _ = bring_about(class, ann, bo, happening) catch refusal {
        expect refusal.kind is :invalid | :forbidden | :not_found
      }

      after = class.meeting_of(ann).turns
      if happening is :deed(step) and step.deed is :start {
        expect before.all(turn => after.any(it => it.topic_id == turn.topic_id))
      }

      if happening is :deed(step) and step.deed is :update | :start { continue }
      expect after.all(turn => before.any(it => is_same_turn(it, turn)))
      for turn in before {
        if is_owed(class, if turn.is_yours { ann } else { bo }, turn, before) {
          expect after.any(it => is_same_turn(it, turn))
        }
      }
    }
  })
}

fn bring_about(class: Class, ann: helpers.Student, bo: helpers.Student, happening: Happening) {
  match happening {
    :deed(step) => attempt(class, if step.is_by_ann { ann } else { bo }, step.deed)
    :remove(at) => class.remove_topic(class.topics[at].title)
  }
}

fn is_same_turn(a: meetings.Turn, b: meetings.Turn) -> Bool {
  (a.topic_id, a.is_yours, a.starts, a.ends) == (b.topic_id, b.is_yours, b.starts, b.ends)
}

// Whether its topic is listed, and it has ended or is still offered in return for one that has.
// The turns are as Ann sees them.
fn is_owed(
  class: Class,
  teacher: helpers.Student,
  turn: meetings.Turn,
  all: [meetings.Turn],
) -> Bool {
  sheet = teacher.client.send(Server.marks.sheet(class.id))
  topic = sheet.topics.first_where(it => it.id == turn.topic_id) else return false
  pays_back = all.any(it => it.is_yours and it.ends == turn.starts and it.ends <= Clock.now())
  turn.ends <= Clock.now() or (pays_back and topic.mark == :can_explain)
}
