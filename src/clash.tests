import tasks
import test_tabs { css }
import server/scenarios { becomes_true, checkpoint, wait }
import ./exam { Details }
import ./helpers {
  Class, even_trio, four_turns_of, march, midterm, plan_for, set_disabled, set_exam, wait_until,
}
import ./invitations
import ./main { play }
import ./meetings
import ./turns

with scenarios

const anns_meeting: Text = "You have a meeting with Bo then, for Statistics 101: Midterm."
const not_free: Text = "Ann isn't free then."

// Another of Ida's exams, in which the two have a trade.
fn final_for(class: Class, one: helpers.Student, other: helpers.Student) -> Class {
  final = set_exam(class.ida, Details { ..midterm(), title: "Final" }, "Dice\nCards")
  final.enroll(one, "+?")
  final.enroll(other, "?+")
  final
}

test "an invitation that clashes is refused in any exam, and only my own meeting is named" {
  play(() => {
    (first, ann, _, cy) = even_trio(agreed: four_turns_of(10))
    class = if each(false, true) { final_for(first, ann, cy) } else { first }
    for plan in [plan_for(2, "15:30", 40), plan_for(2, "14:21", 40), plan_for(2, "14:00", 240)] {
      expect class.invite(cy, ann, plan) fails e and e.message == not_free
      expect class.invite(ann, cy, plan) fails e and e.message == anns_meeting
    }

    class.agree(cy, ann, plan_for(2, each("14:20", "15:40"), 40))
  })
}

test "a suggestion can overlap its own meeting's time, but not another's" {
  play(() => {
    (class, ann, bo, cy) = even_trio(agreed: four_turns_of(10))
    class.agree(ann, cy, plan_for(2, "16:00", 20))
    expect class.suggest(cy, plan_for(2, "15:39", 20)) fails e and e.message == not_free
    expect class.suggest(ann, plan_for(2, "15:39", 20)) fails e and e.message == anns_meeting
    expect class.suggest(bo, plan_for(2, "15:00", 61)) fails e and e.message == not_free
    class.suggest(bo, plan_for(2, "15:00", 60))
  })
}

test "a meeting lets go when it's called off, a change is suggested or a student leaves" {
  play(() => {
    (class, ann, bo, cy) = even_trio(agreed: four_turns_of(10))
    match each(0, 1, 2) {
      0 => class.call_off(bo)
      1 => class.suggest(bo, plan_for(2, "15:00", 60))
      else => class.leave(bo)
    }

    class.agree(cy, ann, plan_for(2, "15:30", 40))
  })
}

test "a meeting holds on if it loses its trades, its partner is disabled or its exam moves" {
  play(() => {
    (class, ann, bo, cy) = even_trio(agreed: four_turns_of(10))
    final = final_for(class, ann, cy)
    match each(0, 1, 2) {
      0 => class.enroll(bo, "======")
      1 => set_disabled(bo, true)
      else => class.move_exam(march(2, "12:00"))
    }

    expect final.invite(cy, ann, plan_for(2, "15:30", 40)) fails e and e.message == not_free
  })
}

test "a meeting that has started holds until each of its turns has ended or been marked" {
  play(() => {
    (class, ann, bo, cy) = even_trio(agreed: plan_for(2, "15:00", 240))
    later = plan_for(2, "18:00", 40)
    wait_until(2, "15:45")
    class.answer(bo, "Bayes", :needed)
    expect class.invite(cy, ann, later) fails e and e.message == not_free

    if each(false, true) {
      wait_until(2, "16:00")
    } else {
      class.answer(ann, "Regression", :needed)
    }

    class.agree(cy, ann, later)
  })
}

test "an invitation needs a new time while it clashes, and nobody is mailed that" with test_tabs {
  play(() => {
    (class, ann, bo, cy) = even_trio()
    for guest in [copy bo, copy cy] { class.invite(ann, guest, four_turns_of(10)) }
    wait(5s)
    since = checkpoint()
    class.accept(bo)

    (anns, cys) = (class.open_meeting(ann), class.open_meeting(cy))
    expect anns.is_visible("{anns_meeting} This invitation needs a new time.")
    expect cys.is_visible("{not_free} This invitation needs a new time.")
    expect cys.is_visible("Decline") and not cys.is_visible("Accept")
    expect cys.texts(css("button.primary")) == ["Suggest a change"]
    expect class.accept(cy) fails e and e.message == not_free
    expect not cys.screen().contains("Bo")
    lists = [ann.client.open_tab("/"), cy.client.open_tab("/exams/{class.id}?tab=meetings")]
    expect lists[0].texts(css(".meeting .badge")).sorted() == ["Agreed", "Needs a new time"]
    expect lists[1].texts(css(".meeting .badge")) == ["Needs a new time"]

    class.call_off(bo)
    expect becomes_true(15s, () => not cys.screen().contains("new time"))
    expect since.outgoing_calls("MAIL cy@example.com").is_empty()
    expect since.outgoing_calls("MAIL").all(mail => not mail.body.contains("new time"))
    expect cys.texts(css("button.primary")) == ["Accept"]
    cys.click("Accept")
    expect cys.is_visible("Agreed")
  })
}

test "if two guests accept the same time at once, just one meeting is agreed" {
  play(() => {
    (class, ann, bo, cy) = even_trio()
    guests = [bo, cy]
    for guest in guests { class.invite(ann, guest, four_turns_of(10)) }
    accepting = guests.map(guest => Server.invitations.accept(class.seen_by(guest)))
    simulate(only: [], () => {
      replies = tasks.map_index(2, i => guests[i].client.post_call(accepting[i]))
      expect replies.count(reply => reply.contains(not_free)) == 1
    })

    all = ann.client.send(Server.meetings.list(class.id))
    expect all.count(it => it.status is :upcoming) == 1
  })
}

test "starting over moves the end, unless that would clash" {
  play(() => {
    (class, ann, bo, cy) = even_trio(agreed: four_turns_of(10))
    class.agree(ann, cy, plan_for(2, "15:50", 20))
    if each(true, false) {
      wait_until(2, "15:05")
      class.start_now(bo)
      expect class.meeting_of(bo).terms.plan.ends().round_down(1m) == march(2, "15:45")
    } else {
      wait_until(2, "15:15")
      expect class.start_now(bo) fails e and e.message == not_free
      expect class.meeting_of(bo).terms.plan == four_turns_of(10)
      expect class.start_now(ann) fails e and e.message == anns_meeting
    }
  })
}

test "Start now is still the main button when it would clash, and its refusal says why"
    with test_tabs {
  play(() => {
    (class, ann, bo, cy) = even_trio(agreed: four_turns_of(10))
    class.agree(ann, cy, plan_for(1, "10:00", 20))
    wait_until(1, "09:30")
    tab = class.open_meeting(bo)
    expect tab.texts(css("button.primary")) == ["Start now"]
    tab.click("Start now")
    tab.click("Start the clock")
    expect tab.is_visible(not_free) and class.meeting_of(bo).terms.plan == four_turns_of(10)
  })
}

test "after Start now, the minute in which a meeting is shown to end isn't free" with test_tabs {
  play(() => {
    (class, ann, bo, cy) = even_trio(agreed: four_turns_of(10))
    wait_until(1, "10:00")
    wait(30s)
    class.start_now(bo)
    expect class.open_meeting(bo).is_visible("Mon, Mar 1, 10:00 AM to 10:40 AM")
    expect class.invite(ann, cy, plan_for(1, "10:40", 20)) fails e and e.message == anns_meeting
    class.invite(ann, cy, plan_for(1, "10:41", 20))
  })
}

test "a pair is shown the same, whether or not two others agree to meet at that time"
    with test_tabs {
  play(() => {
    (class, ann, bo, cy) = even_trio()
    di = class.student("Di", "+++???")
    class.invite(ann, bo, four_turns_of(10))
    if each(true, false) { class.accept(bo) }
    pair = [ann, bo]
    before = pair.map(it => (class.meeting_of(it), class.open_meeting(it).screen()))
    class.agree(di, cy, four_turns_of(10))
    expect pair.map(it => (class.meeting_of(it), class.open_meeting(it).screen())) == before
  })
}
