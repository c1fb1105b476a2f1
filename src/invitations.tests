// These scenes call the server directly, as anyone could.
import tasks
import server/scenarios { wait }
import ./account { joined }
import ./helpers { even_trio, four_turns_of, march, new_class, plan_for, set_disabled, uneven_pair }
import ./main { play }
import ./meetings

with scenarios

test "there's an agenda once the guest accepts, and the host can't accept for them" {
  play(() => {
    (class, ann, bo) = uneven_pair()
    class.invite(ann, bo, four_turns_of(15))
    expect class.meeting_of(ann).status is :their_reply
      and class.meeting_of(bo).status is :your_reply
    expect class.accept(ann) fails e and e.message == "It's your partner's turn to reply."
    expect class.meeting_of(ann).turns.is_empty()

    class.accept(bo)
    expect class.agenda_of(ann) == "give Means, get Sampling, give Variance, get Regression"
    expect class.agenda_of(bo) == "get Means, give Sampling, get Variance, give Regression"
    expect class.accept(bo) fails e and e.message == "You've both agreed already."
  })
}

test "a new plan takes the agenda away until the other person accepts that plan" {
  play(() => {
    (class, ann, bo) = uneven_pair()
    class.invite(ann, bo, four_turns_of(15))
    first = class.meeting_of(bo).terms
    later = Plan { ..four_turns_of(15), starts: march(3, "07:00") }
    class.suggest(ann, later)
    expect bo.client.send(Server.invitations.accept(Seen.of(first))) fails e
      and e.code == "changed_elsewhere"

    class.accept(bo)
    class.suggest(bo, four_turns_of(15))
    expect class.meeting_of(ann).status is :your_reply and class.agenda_of(ann) == ""
    expect class.accept(bo) fails e and e.kind is :forbidden
    class.accept(ann)
    expect class.agenda_of(ann) == "give Means, get Sampling, give Variance, get Regression"
  })
}

test "a new plan that couldn't be accepted is refused, and the pair keep their agenda" {
  play(() => {
    (class, ann, bo) = uneven_pair(agreed: four_turns_of(15))
    is_disabled = each(false, true)
    if is_disabled {
      set_disabled(bo, true)
    } else {
      for title in ["Sampling", "Regression"] { class.mark(ann, title, :understood) }
    }

    why = if is_disabled { "is no longer in this exam" } else { "have no even trade" }
    expect class.suggest(ann, Plan { ..four_turns_of(15), place: "The pub" }) fails e
      and e.message.contains(why)
    expect class.agenda_of(ann) == "give Means, get Sampling, give Variance, get Regression"
  })
}

test "an invitation needs a classmate, a trade, and a time between now and the exam" {
  play(() => {
    (class, ann, bo) = uneven_pair()
    refusals: List<(Text, Moment, Text)> = [
      (ann.id, march(2, "15:00"), "That classmate is no longer in this exam."),
      (
        class.student("Ace", "++++++").id,
        march(2, "15:00"),
        "You and Ace have no even trade at the moment.",
      ),
      (bo.id, march(1, "08:59"), "That time has already passed."),
      (bo.id, march(5, "10:00"), "Choose a time before the exam."),
    ]
    for (partner_id, starts, why) in refusals {
      inviting =
        Server.invitations.invite(class.id, partner_id, Plan { ..four_turns_of(15), starts })
      expect ann.client.send(inviting) fails e and e.message == why
    }
  })
}

test "an invitation that has been overtaken can't be accepted, and says why" {
  play(() => {
    (class, ann, bo) = uneven_pair()
    class.invite(ann, bo, four_turns_of(15))
    for title in ["Sampling", "Regression"] { class.mark(ann, title, :understood) }
    expect class.accept(bo) fails e and e.message == "You and Ann have no even trade at the moment."

    class.mark(ann, "Sampling", :needed)
    class.move_exam(march(2, "10:00"))
    expect class.accept(bo) fails e and e.message.starts_with("The exam has moved")

    wait(30h)
    expect class.meeting_of(bo).status is :expired
    expect class.accept(bo) fails e
      and e.message.starts_with("The time for this invitation has passed.")
    expect class.invite(bo, ann, four_turns_of(15)) fails e
      and e.message == "This exam has already been held."
  })
}

test "what's been declined or canceled stays so, and the pair can start again" {
  play(() => {
    (class, ann, bo) = uneven_pair()
    class.invite(ann, bo, four_turns_of(15))
    class.call_off(bo)
    expect class.accept(bo) fails e and e.message == "This invitation has been declined."

    class.invite(ann, bo, four_turns_of(15))
    class.accept(bo)
    class.call_off(ann)
    expect class.meeting_of(bo).status is :canceled and class.agenda_of(bo) == ""
    expect class.suggest(bo, Plan { ..four_turns_of(15), place: "The pub" }) fails e
      and e.message == "This meeting has been canceled."
  })
}

test "nobody can bury a classmate's screens in invitations" {
  set_time_limit(5m)
  play(() => {
    (class, ann, bo) = uneven_pair()

    // That's more than one for each day of a term, and all of them are let through.
    for _ in 0..200 {
      id = ann.client.send(Server.invitations.invite(class.id, bo.id, four_turns_of(15)))
      terms = Terms { exam_id: class.id, id, plan: four_turns_of(15), stage: :proposed(ann.id) }
      ann.client.send(Server.invitations.call_off(Seen.of(terms)))
    }

    expect class.invite(ann, bo, four_turns_of(15)) fails e
      and e.message.starts_with("You've sent 200 invitations for this exam")

    // Ann hasn't used up any of Bo's, and can still meet.
    class.invite(bo, ann, four_turns_of(15))
    class.accept(ann)
  })
}

test "a classmate, the instructor and a stranger can't see or change a meeting" {
  play(() => {
    (class, ann, bo) = uneven_pair()
    class.invite(ann, bo, four_turns_of(15))
    seen = class.seen_by(bo)
    moving = Edit.of(four_turns_of(15), Plan { ..four_turns_of(15), place: "The pub" })
    for other in [class.student("Cy", "???+++").client, copy class.ida, joined("Mal")] {
      expect other.send(Server.meetings.one(class.id, seen.value.id)) fails e
        and e.kind is :not_found
      expect other.send(Server.invitations.accept(seen)) fails e and e.kind is :not_found
      expect other.send(Server.invitations.call_off(seen)) fails e and e.kind is :not_found
      expect other.send(Server.invitations.suggest(class.id, seen.value.id, moving)) fails e
        and e.kind is :not_found
    }
  })
}

test "if two people invite each other at once, there's one invitation" {
  play(() => {
    (class, ann, bo) = uneven_pair()
    pair = [copy ann, bo]
    simulate(only: [], () => {
      replies = tasks.map_index(2, i => {
        pair[i].client.post_call(
          Server.invitations.invite(class.id, pair[1 - i].id, four_turns_of(15))
        )
      })

      expect replies.count(reply => reply.status() == 200) == 1
      expect replies.count(reply => reply.contains("already have an invitation")) == 1
    })

    expect ann.client.send(Server.meetings.list(class.id)).size == 1
  })
}

test "an agenda leaves out a topic that's marked as needed just as the guest accepts" {
  play(() => {
    (class, ann, bo) = uneven_pair()
    class.invite(ann, bo, four_turns_of(15))
    accepting = Server.invitations.accept(class.seen_by(bo))
    simulate(only: [], () => {
      _ = tasks.map_index(2, i => {
        if i == 0 { bo.client.send(accepting) } else { class.mark(ann, "Means", :needed) }
      })
    })

    marked_first = "give Variance, get Sampling, give Bayes, get Regression"
    accepted_first = "give Variance, get Regression"
    expect class.agenda_of(ann) == marked_first or class.agenda_of(ann) == accepted_first
  })
}

test "an invitation is saved once, even if the server crashes or its disk fails" {
  play(() => {
    (class, ann, bo) = uneven_pair()
    same_call = ann.client.with_header("idempotency-key", "first-invitation")
    inviting = Server.invitations.invite(class.id, bo.id, four_turns_of(15))
    _ = simulate(() => same_call.post_call(inviting))
    _ = same_call.send(inviting)
    expect bo.client.send(Server.meetings.list(class.id)).size == 1
  })
}

test "someone who leaves takes their meetings with them" {
  play(() => {
    (class, ann, bo) = uneven_pair()
    class.invite(ann, bo, four_turns_of(15))
    class.leave(bo)
    expect ann.client.send(Server.meetings.list(class.id)).is_empty()
  })
}

// ## A plan's length

test "an agenda has as many whole trades as fit" {
  play(() => {
    (class, ann, bo, _) = even_trio()
    (minutes, turns) = each((20, 2), (39, 2), (50, 4), (60, 6), (240, 6))
    class.agree(ann, bo, plan_for(2, "15:00", minutes))
    expect class.meeting_of(ann).turns.size == turns and class.meeting_of(ann).trades == 3
  })
}

test "a plan is from two turns to 240 minutes long, and ends by the exam's start" {
  play(() => {
    (class, ann, bo, cy) = even_trio()
    class.invite(ann, bo, plan_for(5, "09:00", 60))
    wrong_length = "Choose from 20 minutes, which is two turns, up to 240."
    refusals: List<(Plan, Text)> = [
      (plan_for(2, "15:00", 19), wrong_length),
      (plan_for(2, "15:00", 241), wrong_length),
      (plan_for(2, "15:00", -60), wrong_length),
      (plan_for(2, "15:00", 1 << 52), wrong_length),
      (plan_for(5, "09:01", 60), "That would run past the exam's start."),
    ]
    for (plan, why) in refusals {
      expect class.invite(ann, cy, plan) fails e and e.message == why
      expect class.suggest(bo, plan) fails e and e.message == why
    }

    class.move_exam(march(5, "09:59"))
    expect class.accept(bo) fails e and e.message.starts_with("This meeting would run past")
  })
}

test "an update keeps to the length, which only a suggestion that's accepted can change" {
  play(() => {
    class = new_class()
    (ann, bo) = (class.student("Ann", "+++???"), class.student("Bo", "?..+++"))
    class.agree(ann, bo, four_turns_of(10))
    expect class.titles_of(ann) == "Means, Sampling"

    for title in ["Variance", "Bayes"] { class.mark(bo, title, :needed) }
    class.update_agenda(bo)
    expect class.titles_of(ann) == "Means, Sampling, Variance, Tests"
    expect class.meeting_of(ann).terms.plan.ends() == march(2, "15:40")
    expect not class.meeting_of(ann).is_outdated

    class.suggest(ann, plan_for(2, "15:00", 60))
    expect class.titles_of(ann) == ""
    class.accept(bo)
    expect class.titles_of(ann) == "Means, Sampling, Variance, Tests, Bayes, Regression"
  })
}
