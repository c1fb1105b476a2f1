// These scenes arrange a meeting through the page.
import calls
import test_tabs { BrowserTab, css }
import server/scenarios { becomes_true, wait }
import ./helpers { even_trio, four_turns_of, march, plan_for, set_disabled, uneven_pair }
import ./main { play }
import ./home

with scenarios

fn fill_in_invitation(tab: BrowserTab, when: Str = "2027-03-02T15:00") {
  tab.click("Invite Bo")
  expect tab.value("When") == "2027-03-01T11:00"
  tab.type("When", when)
  tab.type("Where", "The library")
  tab.type("Minutes for each turn", "20")
  expect tab.value("Length in minutes") == "60"
  tab.type("Length in minutes", "80")
}

test "one student invites another, who accepts, and each sees the agenda from their side"
    with test_tabs {
  play(() => {
    (class, ann, bo) = uneven_pair()
    (anns, bos) = (ann.client.open_tab("/exams/{class.id}?tab=partners"), bo.client.open_tab("/"))
    fill_in_invitation(anns)
    expect anns.texts(css("output div")) == ["Tue, Mar 2, 3:00 PM to 4:20 PM", "2 trades fit."]
    anns.click("Send invitation")
    expect anns.is_visible("Waiting for a reply") and not anns.is_visible("Accept")

    expect becomes_true(15s, () => bos.is_visible("Needs your reply"))
    expect bos.texts(css(".meeting small"))
      == ["Tue, Mar 2, 3:00 PM to 4:20 PM · The library · Statistics 101: Midterm"]
    bos.click("You and Ann")
    expect bos.texts(css(".plan li"))
      == ["Tue, Mar 2, 3:00 PM to 4:20 PM", "The library", "20 minutes a turn"]
    expect bos.texts(css(".give")) == ["Sampling", "Regression"]
    expect bos.is_visible("2 trades fit.")
    bos.click("Accept")

    expect becomes_true(15s, () => anns.is_visible("4 turns, ending at 4:20 PM"))
    for tab in [anns, bos] {
      expect tab.texts(css(".turn strong")) == ["Means", "Sampling", "Variance", "Regression"]
      expect tab.texts(css(".turn .at")) == ["3:00 PM", "3:20 PM", "3:40 PM", "4:00 PM"]
    }

    expect bos.texts(css(".yours strong")) == ["Sampling", "Regression"]
    expect anns.texts(css(".who")) == ["You explain", "Bo explains", "You explain", "Bo explains"]
    expect bos.texts(css(".who")) == ["Ann explains", "You explain", "Ann explains", "You explain"]
  })
}

test "both see when a plan ends and which trades fit, and the ranking still counts them all"
    with test_tabs {
  play(() => {
    (class, ann, bo, _) = even_trio()
    tab = ann.client.open_tab("/exams/{class.id}?tab=partners")
    tab.click("Invite Bo")
    tab.type("Where", "The library")
    tab.type("When", "2027-03-02T23:30")
    expect tab.texts(css("output div"))
      == ["Tue, Mar 2, 11:30 PM to Wed, Mar 3, 12:30 AM", "3 trades fit."]
    tab.type("When", "2027-03-02T15:00")
    tab.type("Length in minutes", "19")
    tab.click("Send invitation")
    expect tab.texts(css(".field-error"))
      == ["Choose from 20 minutes, which is two turns, up to 240."]

    tab.type("Length in minutes", "50")
    (span, fit) =
      ("Tue, Mar 2, 3:00 PM to 3:50 PM", "2 trades fit, and 1 waits for another meeting.")
    expect tab.texts(css("output div")) == [span, fit]
    tab.click("Send invitation")
    bos = class.open_meeting(bo)
    expect [tab, bos].all(it => it.is_visible(span) and it.is_visible(fit))
    expect tab.texts(css(".give")) == ["Means", "Variance"]
    expect tab.texts(css(".get")) == ["Sampling", "Tests"]

    bos.click("Accept")
    expect class.times_of(ann) == "15:00 Means, 15:10 Sampling, 15:20 Variance, 15:30 Tests"
    tab.visit("/exams/{class.id}?tab=partners")
    expect tab.texts(css(".partner .badge")) == ["3 trades", "3 trades"]
  })
}

test "a time after the exam is explained, and a lost reply still sends one invitation"
    with test_tabs {
  play(() => {
    (class, ann, bo) = uneven_pair()
    tab = ann.client.open_tab("/exams/{class.id}?tab=partners")
    fill_in_invitation(tab, when: "2027-03-09T15:00")
    tab.click("Send invitation")
    expect tab.is_visible("Choose a time before the exam.") and tab.value("Where") == "The library"

    tab.type("When", "2027-03-02T15:00")
    tab.set_network(each(:lost_request(1), :lost_reply(1)))
    tab.click("Send invitation")
    wait(45s)
    expect tab.is_visible("Waiting for a reply")
    expect bo.client.send(Server.meetings.list(class.id)).size == 1
    tab.visit("/exams/{class.id}?tab=partners")
    expect tab.is_visible("See your plan with Bo") and not tab.is_visible("Invite Bo")
  })
}

test "an invitation that's being written survives a change to the ranking" with test_tabs {
  play(() => {
    (class, ann, bo) = uneven_pair()
    tab = ann.client.open_tab("/exams/{class.id}?tab=partners&limit=1")
    fill_in_invitation(tab)

    // Bo is overtaken, loses his trades, or leaves.
    cy = class.student("Cy", "......")
    match each(0, 1, 2) {
      0 => class.enroll(cy, "???+++")
      1 => class.enroll(bo, "======")
      else => class.leave(bo)
    }

    wait(10s)
    expect not tab.has_text(css("dialog output"), "fit")

    // He then comes back with just one trade.
    class.enroll(cy, "======")
    class.enroll(bo, "???+==")
    wait(10s)
    expect tab.is_visible("1 trade fits.")
    tab.click("Send invitation")
    expect class.meeting_of(bo).terms.plan
      == meeting.Plan { ..four_turns_of(15), turn_minutes: 20, minutes: 80 }
  })
}

test "a guest suggests another place, the host accepts it, and then calls it off" with test_tabs {
  play(() => {
    (class, ann, bo) = uneven_pair()
    class.invite(ann, bo, four_turns_of(15))
    bos = class.open_meeting(bo)
    bos.click("Suggest a change")
    bos.type("Where", "The cafe")
    bos.click("Send suggestion")
    expect bos.is_visible("Waiting for a reply")

    anns = class.open_meeting(ann)
    expect anns.is_visible("The cafe")
    anns.click("Accept")
    anns.click("Call off")
    anns.click("Call it off")
    expect becomes_true(15s, () => bos.is_visible("This meeting was canceled."))
    expect not bos.is_visible("Suggest a change")
  })
}

test "someone who accepts just as the invitation is taken back is told so" with test_tabs {
  play(() => {
    (class, ann, bo) = uneven_pair()
    class.invite(ann, bo, four_turns_of(15))
    tab = class.open_meeting(bo)
    tab.set_network(:late_request(2s))
    tab.click("Accept")
    class.call_off(ann)
    expect becomes_true(10s, () => tab.is_visible("This meeting has been canceled."))
  })
}

// Which of these the page offers. A star marks its main button.
fn buttons(tab: BrowserTab) -> List<Text> {
  main_ones = tab.texts(css("button.primary"))
  ["Accept", "Decline", "Suggest a change", "Call off"]
    .filter(label => tab.is_visible(label))
    .map(label => "{label}{if main_ones.has(label) { "*" } else { "" }}")
}

test "nobody is offered Accept or a change while a partner can't come, or there's no trade"
    with test_tabs {
  play(() => {
    var (class, ann, bo, cy) = even_trio(agreed: four_turns_of(10))
    class.invite(ann, cy, plan_for(3, "15:00", 40))
    (bos, cys) = (class.open_meeting(bo), class.open_meeting(cy))
    set_disabled(ann, true)
    wait(15s)
    expect buttons(cys) == ["Decline"] and buttons(bos) == ["Call off"]

    set_disabled(ann, false)
    wait(15s)
    expect buttons(cys) == ["Accept*", "Decline", "Suggest a change"]
    expect buttons(bos) == ["Suggest a change", "Call off"]

    ann.client = account.signed_in("Ann")
    class.enroll(ann, "===???")
    wait(15s)
    expect buttons(cys) == ["Decline"] and buttons(class.open_meeting(ann)) == ["Call off"]
  })
}

type Stage = asked | asking | agreed
type Trouble = none_at_all | partner_disabled | no_trade
type Timing = fine | clashes | exam_moved | exam_held

// The server is the judge, so this needs no idea of why it refuses.
test "Accept and Suggest a change are offered just when they'd go through" with test_tabs {
  set_time_limit(2m)
  play(() => {
    (class, ann, bo, cy) = even_trio()
    (stage, plan) = (each(Stage.asked, :asking, :agreed), plan_for(3, "15:00", 40))
    if stage is :asking { class.invite(bo, ann, plan) } else { class.invite(ann, bo, plan) }
    if stage is :agreed { class.accept(bo) }
    match each(Timing.fine, :clashes, :exam_moved, :exam_held) {
      :fine => {}
      :clashes => if stage is not :agreed { class.agree(ann, cy, plan) }
      :exam_moved => class.move_exam(march(2, "12:00"))
      :exam_held => {
        class.move_exam(march(1, "09:30"))
        wait(1h)
      }
    }

    match each(Trouble.none_at_all, :partner_disabled, :no_trade) {
      :none_at_all => {}
      :partner_disabled => set_disabled(ann, true)
      :no_trade => class.enroll(ann, "+++===")
    }

    offered = buttons(class.open_meeting(bo))
    can_accept = goes_through(() => class.accept(bo))
    can_suggest = goes_through(() => class.suggest(bo, plan_for(2, "09:00", 40)))
    expect offered.has("Accept*") == can_accept and not offered.has("Accept")
    expect offered.any(it => it.starts_with("Suggest")) == can_suggest
    expect offered.has(if stage is :asked { "Decline" } else { "Call off" })
  })
}

fn goes_through(send: fn() fails calls.CallError) -> Bool {
  send() catch refusal {
    expect refusal.kind is :invalid | :forbidden | :not_found
    return false
  }

  true
}

test "a notice is as wide as the card under it" with test_tabs {
  play(() => {
    (class, ann, bo) = uneven_pair(agreed: four_turns_of(15))
    set_disabled(ann, true)
    tab = class.open_meeting(bo)
    for width in [390, 900, 1000, 1600] {
      tab.resize(width, 800)
      (notice, card) = (tab.bounding_box(css(".alert")), tab.bounding_box(css(".stack > .card")))
      expect notice.x == card.x and notice.width == card.width and notice.y < card.y
    }
  })
}

test "a list starts with what needs a reply, and notices when that expires" with test_tabs {
  play(() => {
    (class, ann, bo) = uneven_pair()
    (cy, di) = (class.student("Cy", "?..+.."), class.student("Di", "?..+.."))
    class.invite(di, ann, four_turns_of(15))
    class.open_meeting(ann).click("Decline")
    class.invite(ann, bo, four_turns_of(15))
    soon = meeting.Plan { starts: march(1, "09:05"), place: "Here" }
    class.invite(cy, ann, soon)

    tab = ann.client.open_tab("/exams/{class.id}?tab=meetings")
    expect tab.texts(css(".meeting a")) == ["You and Cy", "You and Bo", "You and Di"]
    expect tab.texts(css(".meeting .badge"))
      == ["Needs your reply", "Waiting for a reply", "Declined"]
    expect tab.texts(css(".waiting")) == ["1"]
    wait(6m)
    expect tab.is_visible("Expired") and tab.count(css(".waiting")) == 0
    tab.visit("/")
    expect tab.texts(css(".meeting a")) == ["You and Bo"]
  })
}

test "a meeting that was never marked leaves the first screen once its exam is held" {
  play(() => {
    (_, ann, _) = uneven_pair(agreed: four_turns_of(15))
    wait(96h)
    expect ann.client.send(Server.home.all_meetings()).size == 1
    wait(2h)
    expect ann.client.send(Server.home.all_meetings()).is_empty()
  })
}
