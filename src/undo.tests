// Undoing an answer. Ann explains Means at 15:00 and Variance at 15:20, and Bo explains Sampling at
// 15:10 and Tests at 15:30.
import tasks
import server/scenarios { checkpoint, kill, start, wait }
import ./helpers { Class, plan_for, Student, tuesdays_meeting, wait_until }
import ./invitations
import ./main { play }
import ./mark { Mark }
import ./meetings
import ./partners
import ./turns

with scenarios

const all_four = "15:00 Means, 15:10 Sampling, 15:20 Variance, 15:30 Tests"

fn answers_of(class: Class, student: Student) -> List<Mark?> {
  class.meeting_of(student).turns.map(turn => turn.answer)
}

fn best_trades(class: Class, student: Student) -> Int {
  student.client.send(Server.partners.ranking(class.id, 10)).best[0].trades
}

test "undoing makes the topic needed, whatever it's marked now, and brings back no star" {
  play(() => {
    (class, ann, bo, _) = tuesdays_meeting()
    for title in ["Means", "Variance"] { class.star(bo, title) }
    wait_until(2, "16:00")
    class.answer(bo, "Means", :understood)
    class.answer(bo, "Variance", :needed)
    class.mark(bo, "Means", :can_explain)
    for title in ["Means", "Variance"] { class.undo(bo, title) }
    expect class.signs_of(bo) == "??*?+++" and class.signs_of(ann) == "+++???"
  })
}

test "only its learner can undo an answer, and undoing none does nothing" {
  play(() => {
    (class, ann, bo, cy) = tuesdays_meeting()
    class.undo(bo, "Means")
    expect class.meeting_of(bo).is_open

    wait_until(2, "16:00")
    class.answer(bo, "Means", :understood)
    class.mark(bo, "Variance", :understood)
    undoing = Server.turns.undo(class.topic("Means").id, class.id, class.meeting_of(bo).terms.id)
    expect ann.client.send(undoing) fails e
      and e.message == "Only the learner can undo their answer."
    for other in [copy cy.client, copy class.ida] {
      expect other.send(undoing) fails e and e.kind is :not_found
    }

    class.undo(bo, "Variance")
    expect class.signs_of(bo) == "==?+++" and answers_of(class, ann)[0] == :understood

    class.undo(bo, "Means")
    class.mark(bo, "Means", :can_explain)
    class.undo(bo, "Means")
    expect class.signs_of(bo) == "+=?+++"
  })
}

test "an answer about a topic that has been removed can't be undone" {
  play(() => {
    (class, _, bo, _) = tuesdays_meeting()
    wait_until(2, "16:00")
    class.answer(bo, "Means", :understood)
    class.remove_topic("Means")
    expect class.undo(bo, "Means") fails e
      and e.message == "Your instructor has removed that topic."
  })
}

test "a meeting stays closed when its only answer is undone, through a restart too" {
  play(() => {
    (class, ann, bo, _) = tuesdays_meeting()
    wait_until(2, "15:05")
    class.answer(bo, "Means", :understood)
    (seen, id) = (class.seen_by(ann), class.meeting_of(ann).terms.id)
    if each(false, true) { class.invite_for(ann, bo, plan_for(3, "15:00", 40)) }
    bo.client.send(Server.turns.undo(class.topic("Means").id, class.id, id))
    kill()
    start([])
    shown = ann.client.send(Server.meetings.one(class.id, id))
    expect shown.status is :under_way and not shown.is_open and not shown.turns[0].is_over
    for call in [
      Server.turns.start_now(seen),
      Server.turns.lay_out_again(seen),
      Server.invitations.call_off(seen),
    ] {
      expect ann.client.send(call) fails e and e.message == "This meeting has already taken place."
    }
  })
}

test "a turn whose teacher has come to need it is set aside by an undo, unless it has ended" {
  play(() => {
    (class, ann, bo, _) = tuesdays_meeting()
    wait_until(2, "15:11")
    class.answer(bo, "Variance", :understood)
    class.mark(ann, "Variance", :needed)
    (clock, left) = each(("15:29", "15:00 Means, 15:10 Sampling"), ("15:30", all_four))
    wait_until(2, clock)
    class.undo(bo, "Variance")
    expect class.times_of(ann) == left and class.meeting_of(ann).turns[..2].all(it => it.is_over)

    // A second undo is no error, even if the turn has gone.
    class.undo(bo, "Variance")
    if left == all_four { class.answer(bo, "Variance", :understood) }
  })
}

test "a turn that has ended stays when it's undone, though the one to pay it back has gone" {
  play(() => {
    (class, ann, bo, _) = tuesdays_meeting()
    wait_until(2, "15:11")
    class.answer(bo, "Variance", :understood)
    class.mark(bo, "Tests", :needed)
    wait_until(2, "16:00")
    class.undo(bo, "Variance")
    expect class.times_of(ann) == "15:00 Means, 15:10 Sampling, 15:20 Variance"
  })
}

test "undoing \"Can explain\" sets aside a turn in which the learner was to explain it" {
  play(() => {
    (class, _, bo, cy) = tuesdays_meeting()
    wait_until(2, "16:00")
    class.answer(bo, "Means", :can_explain)
    undoing = Server.turns.undo(class.topic("Means").id, class.id, class.meeting_of(bo).terms.id)
    class.mark(cy, "Bayes", :can_explain)
    class.agree(bo, cy, plan_for(3, "15:00", 20))
    expect class.agenda_of(bo) == "give Means, get Bayes"
    bo.client.send(undoing)
    expect class.agenda_of(bo) == ""
  })
}

// ## A meeting that had let its students go

// Ann and Bo have answered every turn by 15:05.
fn answered_early() -> (Class, Student, Student, Student) {
  (class, ann, bo, cy) = tuesdays_meeting()
  wait_until(2, "15:05")
  for title in ["Means", "Variance"] { class.answer(bo, title, :understood) }
  for title in ["Sampling", "Tests"] { class.answer(ann, title, :understood) }
  (class, ann, bo, cy)
}

test "undoing a turn that's to come holds both students again" {
  play(() => {
    (class, ann, bo, cy) = answered_early()
    class.undo(bo, "Variance")
    expect class.invite_for(cy, ann, plan_for(2, "15:20", 20)) fails e
      and e.message == "Ann isn't free then."
  })
}

test "an undo that would book someone twice is refused until its turn has ended" {
  play(() => {
    (class, ann, bo, cy) = answered_early()
    undoing = Server.turns.undo(class.topic("Tests").id, class.id, class.meeting_of(ann).terms.id)
    class.agree(cy, ann, plan_for(2, "15:20", 20))
    expect class.undo(bo, "Variance") fails e
      and e.message
        == "Undoing that would put this meeting back on. Ann isn't free then. You can undo it once its turn has ended."
    expect ann.client.send(undoing) fails e and e.message.contains("You have a meeting with Cy")
    expect class.signs_of(bo) == "==?+++" and answers_of(class, bo).all(it => it == :understood)

    wait_until(2, "15:30")
    class.undo(bo, "Variance")
    expect class.signs_of(bo) == "=??+++"
  })
}

test "if one student undoes just as another takes the time, only one of them succeeds" {
  play(() => {
    (class, ann, bo, cy) = answered_early()
    class.invite_for(ann, cy, plan_for(2, "15:20", 20))
    racing = [
      (
        copy bo,
        Server.turns.undo(class.topic("Variance").id, class.id, class.meeting_of(bo).terms.id),
      ),
      (copy cy, Server.invitations.accept(class.seen_by(cy))),
    ]
    simulate(only: [], () => {
      replies = tasks.map_index(2, i => racing[i].0.client.post_call(racing[i].1))
      expect replies.count(reply => reply.contains("Ann isn't free then.")) == 1
    })

    expect (answers_of(class, bo)[2] is none) != (class.meeting_of(cy).status is :upcoming)
  })
}
