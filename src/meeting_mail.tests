import calls { Edit, Seen }
import tasks
import test_tabs { BrowserTab, css }
import server/scenarios {
  becomes_true, Checkpoint, checkpoint, kill, last_as_reply, set_peer, start, wait,
}
import ./account { signed_in }
import ./helpers {
  back_on, cant_meet, Class, even_trio, four_turns_of, march, midterm, moved, newest_mail, news,
  plan_for, set_disabled, uneven_pair, wait_until,
}
import ./enrollment
import ./exam { Details }
import ./meetings { OwnMeeting }
import ./people
import ./main { play }
import ./invitations

with scenarios

const suggested: Text = "Ann has suggested a time to trade topics for Statistics 101: Midterm."
const started: Text = "Ann has started your meeting early for Statistics 101: Midterm."

// The mails that arranged it have been sent, and `since` is after them.
fn mailed_pair() -> (Class, helpers.Student, helpers.Student, Checkpoint) {
  (class, ann, bo) = uneven_pair(agreed: four_turns_of(15))
  wait(5s)
  (class, ann, bo, checkpoint())
}

test "each step is mailed to the other person, with a link to the meeting" {
  play(() => {
    ((class, ann, bo), since) = (uneven_pair(), checkpoint())
    class.invite(ann, bo, four_turns_of(15))
    lines = newest_mail(since, "bo")
    expect lines[0] == "Ann has suggested a time to trade topics for Statistics 101: Midterm."
    expect lines[2]
      == "https://app.example/exams/{class.id}/meetings/{class.meeting_of(bo).terms.id}"

    class.accept(bo)
    expect newest_mail(since, "ann")[0] == "Bo has agreed to meet for Statistics 101: Midterm."
    class.call_off(ann)
    expect newest_mail(since, "bo")[0] == "Ann can't meet for Statistics 101: Midterm."
  })
}

test "a name can't add lines of its own to a mail" {
  play(() => {
    ((class, _, bo), since) = (uneven_pair(), checkpoint())
    name: Text = "Sign in:{each("\n\n", "\r\n", "\u{2028}")}evil.example\n"
    class.invite(class.student_at("mal", name, "+++???"), bo, four_turns_of(15))
    expect newest_mail(since, "bo")[0]
      == "Sign in: evil.example has suggested a time to trade topics for Statistics 101: Midterm."
  })
}

test "inviting someone over and over doesn't fill their inbox" {
  play(() => {
    ((class, ann, bo), since) = (uneven_pair(), checkpoint())
    for _ in 0..5 {
      class.invite(ann, bo, four_turns_of(15))
      class.call_off(ann)
    }

    wait(9m)
    expect news(since, "bo") == [suggested, cant_meet]
    wait(21m)
    expect news(since, "bo") == [suggested, cant_meet, cant_meet]
    class.invite(ann, bo, four_turns_of(15))
    expect news(since, "bo") == [suggested, cant_meet, cant_meet, suggested]
  })
}

// ## Mail that has to wait

test "a suggestion that comes soon after the invitation is mailed late, even across a restart" {
  play(() => {
    ((class, ann, bo), since) = (uneven_pair(), checkpoint())
    class.invite(ann, bo, four_turns_of(15))
    class.accept(bo)
    wait_until(1, "09:02")
    class.suggest(ann, four_turns_of(15, day: 3))
    wait_until(1, "09:05")
    kill()
    start([])
    wait_until(1, "09:09")
    expect news(since, "bo") == [suggested]
    wait_until(1, "09:15")
    expect news(since, "bo") == [suggested, suggested]
  })
}

test "after a flurry of invitations, the newest mail says that it's off, and links to each" {
  play(() => {
    ((class, ann, bo), since) = (uneven_pair(), checkpoint())
    class.invite(ann, bo, four_turns_of(15))
    class.accept(bo)
    wait_until(1, "09:02")
    class.call_off(ann)
    for _ in 0..5 {
      class.invite(ann, bo, four_turns_of(15))
      wait(10s)
      class.call_off(ann)
    }

    wait_until(1, "09:11")
    expect news(since, "bo") == [suggested, cant_meet]
    wait_until(1, "09:33")
    expect news(since, "bo") == [suggested, cant_meet, cant_meet]
    expect newest_mail(since, "bo").count(line => line.contains("/meetings/")) == 5
  })
}

test "a change that's saved is mailed, even if the server crashes or its disk fails" {
  play(() => {
    (class, ann, bo, since) = mailed_pair()
    leaving = Server.enrollment.leave(class.id)
    simulate(() => {
      _ = ann.client.post_call(leaving)
      wait(5s)
    })

    wait(30m)
    has_left = bo.client.send(Server.meetings.list(class.id)).is_empty()
    expect news(since, "bo").last() == if has_left { some(cant_meet) } else { none }
  })
}

test "an invitation doesn't get ahead of the news that an earlier meeting is off" {
  play(() => {
    (class, ann, bo, since) = mailed_pair()
    wait_until(1, "09:08")
    class.call_off(ann)
    class.invite(bo, ann, four_turns_of(15))
    class.accept(ann)
    class.call_off(ann)
    wait_until(1, "09:12")
    class.invite(ann, bo, four_turns_of(15))
    wait(30m)
    expect news(since, "bo").last() == "{cant_meet} {suggested}"
  })
}

test "news waits for a relay that's down, and arrives in order" {
  play(() => {
    (class, ann, _, since) = mailed_pair()
    wait_until(1, "10:00")
    set_peer("smtp", :down)
    class.suggest(ann, four_turns_of(15, day: 3))
    wait(20m)
    class.call_off(ann)
    wait(each(0s, 80h))
    set_peer("smtp", :ok)
    wait(30m)
    expect news(since, "bo") == [suggested, cant_meet]
  })
}

test "a student who is disabled gets their news once they're enabled" {
  play(() => {
    (class, ann, bo, since) = mailed_pair()
    set_disabled(bo, true)
    class.call_off(ann)
    wait(1h)
    expect news(since, "bo").is_empty()
    set_disabled(bo, false)
    expect news(since, "bo") == [cant_meet]
  })
}

test "late mail doesn't link to a meeting that has since been deleted" {
  play(() => {
    (class, ann, bo, since) = mailed_pair()
    class.call_off(ann)
    class.invite(ann, bo, four_turns_of(15))
    class.call_off(ann)
    wait(1m)
    class.delete_exam()
    wait(30m)
    expect news(since, "bo") == [cant_meet, cant_meet]
    expect newest_mail(since, "bo") == [cant_meet, "", "https://app.example/"]
  })
}

test "a student is told of everything that several classmates do at once" {
  play(() => {
    (class, ann, bo, since) = mailed_pair()
    (cy, di) = (class.student("Cy", "+++???"), class.student("Di", "+++???"))
    class.invite(bo, cy, plan_for(3, "15:00", 60))
    calling_off = Server.invitations.call_off(class.seen_by(cy))
    simulate(only: [], () => {
      _ = tasks.map_index(3, i => match i {
        0 => class.leave(ann)
        1 => cy.client.send(calling_off)
        else => class.invite(di, bo, plan_for(3, "15:00", 60))
      })
    })

    expect news(since, "bo").map(it => Text(it[..6])).sorted() == ["Ann ca", "Cy can", "Di has"]
  })
}

// ## A meeting that's lost or started early

type Loss = leaves | is_removed | is_disabled

fn lose(class: Class, student: helpers.Student, how: Loss) {
  match how {
    :leaves => class.leave(student)
    :is_removed => class.remove_student(student)
    :is_disabled => set_disabled(student, true)
  }
}

test "a student is told that their partner can't meet, but not why" {
  play(() => {
    (class, ann, _, since) = mailed_pair()
    wait_until(1, "10:00")
    how = each(Loss.leaves, :is_removed, :is_disabled)
    lose(class, ann, how)
    wait(30m)
    expect news(since, "bo") == [cant_meet]
    expect newest_mail(since, "bo") == [cant_meet, "", "https://app.example/"]
    expect news(since, "ann").join("")
      == if how is :is_removed {
        "You're no longer in Statistics 101: Midterm, so your meeting with Bo is off."
      } else {
        ""
      }
  })
}

test "both are told when the exam is deleted, in one mail for all their meetings" {
  play(() => {
    (class, _, bo) = uneven_pair(agreed: four_turns_of(15))
    class.invite(class.student("Cy", "+++???"), bo, plan_for(3, "15:00", 60))
    wait_until(1, "10:00")
    since = checkpoint()
    class.delete_exam()
    deleted = "Statistics 101: Midterm has been deleted, so your meeting with"
    expect newest_mail(since, "ann") == ["{deleted} Bo is off.", "", "https://app.example/"]
    expect news(since, "bo") == ["{deleted} Ann is off. {deleted} Cy is off."]
  })
}

test "nobody is mailed about a meeting that has closed" {
  play(() => {
    (class, ann, _, since) = mailed_pair()
    wait_until(3, "10:00")
    match each(some(Loss.leaves), some(:is_removed), some(:is_disabled), none) {
      some(how) => lose(class, ann, how)
      none => class.delete_exam()
    }

    wait(30m)
    expect since.outgoing_calls("MAIL").is_empty()
  })
}

test "a meeting says that a partner can't come while they're disabled" with test_tabs {
  play(() => {
    (class, ann, bo) = uneven_pair(agreed: four_turns_of(15))
    tabs = class.tabs_of(bo)
    set_disabled(ann, true)
    wait(15s)
    expect tabs[0].is_visible("Ann can't come to this meeting.")
    expect tabs.all(tab => tab.is_visible("Partner can't come") and not tab.is_visible("Agreed"))
    set_disabled(ann, false)
    wait(15s)
    expect tabs.all(tab => tab.is_visible("Agreed") and not tab.screen().contains("can't come"))
  })
}

test "a partner who is disabled for a moment doesn't hide the news that was waiting" {
  play(() => {
    (class, ann, _, since) = mailed_pair()
    class.suggest(ann, four_turns_of(15, day: 3))
    set_disabled(ann, true)
    set_disabled(ann, false)
    wait(30m)
    expect news(since, "bo") == [suggested]
  })
}

test "starting early is mailed to the partner, and starting over isn't" {
  play(() => {
    (class, ann, _, since) = mailed_pair()
    is_early = each(true, false)
    if is_early { wait_until(1, "10:00") } else { wait_until(2, "15:05") }
    class.start_now(ann)
    wait(30m)
    expect news(since, "bo").join("") == if is_early { started } else { "" }
    expect news(since, "ann").is_empty()
  })
}

// ## An exam that moves

test "a meeting needs a new time for as long as the exam isn't after it" with test_tabs {
  play(() => {
    (class, ann, bo, since) = mailed_pair()
    tabs = class.tabs_of(ann) + class.tabs_of(bo)
    class.move_exam(march(2, "15:00"))
    expect news(since, "ann") == [moved("Bo")] and news(since, "bo") == [moved("Ann")]
    expect news(since, "ida").is_empty()
    wait(15s)
    expect tabs.all(tab => tab.is_visible("Needs a new time") and not tab.is_visible("Agreed"))
    expect tabs[0].is_visible("The exam has moved, so this meeting needs a new time.")
    expect class.meeting_of(bo).terms.plan == four_turns_of(15)

    class.move_exam(midterm().starts)
    wait(15s)
    expect tabs.all(tab => tab.is_visible("Agreed") and not tab.screen().contains("new time"))
  })
}

test "a meeting needs a new time if the exam moves to before its end" with test_tabs {
  play(() => {
    (class, ann, bo, _) = even_trio(agreed: four_turns_of(10))
    wait(5s)
    since = checkpoint()
    class.move_exam(march(2, "15:40"))
    expect news(since, "ann").is_empty() and news(since, "bo").is_empty()
    expect class.meeting_of(ann).obstacle is none

    class.move_exam(march(2, "15:39"))
    expect news(since, "ann") == [moved("Bo")] and news(since, "bo") == [moved("Ann")]
    tabs = class.tabs_of(bo)
    expect tabs.all(tab => tab.is_visible("Needs a new time"))
    expect tabs[0].is_visible("The exam starts before this meeting ends, so it needs a new time.")
  })
}

test "an invitation needs a new time too, until one is suggested" with test_tabs {
  play(() => {
    ((class, ann, bo), since) = (uneven_pair(), checkpoint())
    class.invite(ann, bo, four_turns_of(15))
    class.move_exam(march(2, "12:00"))
    expect news(since, "ann") == [moved("Bo")] and news(since, "bo") == [suggested, moved("Ann")]
    tab = class.open_meeting(bo)
    expect tab.is_visible("Needs a new time") and not tab.is_visible("Accept")
    expect tab.texts(css("button.primary")) == ["Suggest a change"]
    tab.click("Suggest a change")
    tab.type("When", "2027-03-02T09:00")
    tab.click("Send suggestion")
    expect tab.is_visible("Waiting for a reply") and not tab.screen().contains("new time")
  })
}

test "nobody is warned if the exam stays after the meeting, is renamed, or finds it closed" {
  play(() => {
    (class, ann, _) = uneven_pair(agreed: four_turns_of(15))
    case = each(0, 1, 2)
    match case {
      0 => {}
      1 => class.move_exam(march(2, "12:00"))
      else => class.call_off(ann)
    }

    wait(30m)
    since = checkpoint()
    class.change_exam(Details { ..class.details(), title: "Quiz" })
    is_open = class.meeting_of(ann).is_open
    class.move_exam(if is_open { march(4, "10:00") } else { march(2, "12:00") })
    wait(30m)
    mails = since.outgoing_calls("MAIL")
    expect mails.size == if case == 1 { 2 } else { 0 }
    expect mails.all(mail => mail.body.contains("is on again"))
  })
}

test "an exam that's renamed as it moves has its old name in the mail" {
  play(() => {
    (class, _, _, since) = mailed_pair()
    class.change_exam(Details { ..midterm(), title: "Quiz", starts: march(2, "12:00") })
    expect news(since, "bo") == [moved("Ann")]
  })
}

test "news of a move waits behind a partner's, and is left out if the exam moves back" {
  play(() => {
    (class, ann, _, since) = mailed_pair()
    class.suggest(ann, four_turns_of(15, day: 3))
    class.move_exam(march(2, "12:00"))
    is_moved_back = each(false, true)
    if is_moved_back { class.move_exam(midterm().starts) }
    wait(30m)
    expect news(since, "bo")
      == [if is_moved_back { suggested } else { "{suggested} {moved("Ann")}" }]
  })
}

// ## A meeting that's on again

test "both are mailed when the exam moves back, even across a restart, and only once" {
  play(() => {
    (class, _, bo, since) = mailed_pair()
    class.move_exam(march(2, "15:39"))
    wait(1h)
    kill()
    start([])
    class.move_exam(midterm().starts)
    expect newest_mail(since, "bo")[2].ends_with(class.meeting_of(bo).terms.id)
    class.move_exam(march(4, "10:00"))
    wait(1h)
    expect news(since, "ann") == [moved("Bo"), back_on("Bo")]
    expect news(since, "bo") == [moved("Ann"), back_on("Ann")]
  })
}

test "a student is mailed when their partner is enabled again, with no reason given" {
  play(() => {
    (class, ann, _, since) = mailed_pair()
    for is_disabled in [true, false, false] {
      set_disabled(ann, is_disabled)
      wait(1h)
    }

    expect news(since, "bo") == [cant_meet, back_on("Ann")] and news(since, "ann").is_empty()
  })
}

test "an admin who disables and enables their own partner is mailed as anyone would be" {
  play(() => {
    (class, ann, bo, since) = mailed_pair()
    signed_in("admin").send(Server.people.set_role(bo.id, :admin))
    for is_disabled in [true, false] {
      bo.client.send(Server.people.set_disabled(ann.id, is_disabled))
    }

    expect news(since, "bo") == [cant_meet, back_on("Ann")]
  })
}

test "a meeting is only on again once neither trouble is in the way" {
  play(() => {
    (class, ann, _, since) = mailed_pair()
    class.move_exam(march(2, "12:00"))
    wait(1h)
    set_disabled(ann, true)
    for is_exam in each([true, false], [false, true]) {
      wait(1h)
      expect news(since, "bo") == [moved("Ann"), cant_meet] and news(since, "ann") == [moved("Bo")]
      if is_exam { class.move_exam(midterm().starts) } else { set_disabled(ann, false) }
    }

    expect news(since, "bo") == [moved("Ann"), cant_meet, back_on("Ann")]
    expect news(since, "ann") == [moved("Bo"), back_on("Bo")]
  })
}

test "an invitation that's possible again doesn't pass for a meeting that's agreed" {
  play(() => {
    ((class, ann, bo), since) = (uneven_pair(), checkpoint())
    class.invite(ann, bo, four_turns_of(15))
    for starts in [march(2, "12:00"), midterm().starts] { class.move_exam(starts) }
    expect news(since, "ann").last()
      == "For Statistics 101: Midterm, your meeting with Bo is possible again, but isn't agreed yet."
  })
}

test "a plan that has since changed or closed isn't on again" {
  play(() => {
    (class, ann, bo, since) = mailed_pair()
    class.move_exam(march(2, "15:30"))
    wait(1h)
    match each(0, 1, 2, 3) {
      0 => class.suggest(each(copy ann, copy bo), plan_for(2, "10:00", 60))
      1 => class.call_off(ann)
      2 => class.start_now(ann)
      else => wait_until(2, "16:00")
    }

    class.move_exam(midterm().starts)
    wait(1h)
    expect since.outgoing_calls("MAIL").all(mail => not mail.body.contains("again"))
  })
}

test "nor is one that was started over without its partner" {
  play(() => {
    (class, ann, bo, since) = mailed_pair()
    set_disabled(ann, true)
    wait_until(2, "15:05")
    class.start_now(bo)
    set_disabled(ann, false)
    expect news(since, "bo") == [cant_meet]
  })
}

// ## Generated histories

type Deed = accept | suggest | call_off | start | rejoin

type Step =
  | by_ann(Deed)
  | by_bo(Deed)
  | lose_ann(Loss)
  | lose_bo
  | enable_ann
  | move(Day)
  | delete
  | restart

type Day = Int where 1 <= it <= 4
type Minutes = Int where 0 <= it <= 6

// This goes by what becomes of the meeting on Bo's screen, and not by which call did it.
test "whoever changes a student's meeting, their newest mail soon says so, and mail is spaced out" (
  steps: [(Minutes, Step); 8],
) {
  set_time_limit(5m)
  play(() => {
    var (class, ann, bo) = uneven_pair()
    since = checkpoint()
    class.invite(ann, bo, four_turns_of(15))
    class.accept(bo)
    var latest: (Int, Text)? = none, is_disabled = false, exam_day = 5
    for (minutes, step) in steps {
      wait(1m * minutes)
      (before, at) = (awaited_by(class, bo), scenarios.now())
      if step is :move(day) and day == exam_day { continue }
      take_step(class, edit ann, bo, step) catch refusal {
        expect refusal.kind is :invalid | :forbidden | :not_found | :signed_out
        continue
      }

      is_gone = step is :lose_ann(:is_disabled) and not is_disabled
      is_disabled = is_gone or (is_disabled and step is not :enable_ann)
      if step is :by_bo(_) | :enable_ann {
        latest = none
      } else if step is :move(day) {
        exam_day = day
        if before is some(shown) and march(day, "15:00") < shown.terms.plan.starts + 1h {
          latest = (at, moved("Ann"))
        } else if latest?.1 == moved("Ann") {
          latest = none
        }
      } else if words_for(step, before, if is_gone { none } else { awaited_by(class, bo) })
          is some(words) {
        latest = (at, words)
      }
    }

    wait(11m)
    mails = since.outgoing_calls("MAIL bo@example.com")
    if latest is some((at, words)) {
      expect mails.last() is some(mail) and at <= mail.at
      expect news(since, "bo").last() is some(text) and text.ends_with(words)
    }

    for words in [suggested, cant_meet, started, "has agreed", "is off.", "has moved"] {
      times = mails.filter(mail => mail.body.contains(words)).map(mail => mail.at)
      expect every i in 1..times.size { times[i] - times[i - 1] >= 10m.ms() }
    }
  })
}

type Trouble = moves_exam(is_before: Bool) | disables_ann(Bool) | disables_bo(Bool)

test "however troubles come and go, a student's newest mail says how things stand" (
  steps: [(Minutes, Trouble); 8],
) {
  set_time_limit(5m)
  play(() => {
    (class, ann, bo, since) = mailed_pair()
    var is_exam_before = false, is_ann_disabled = false
    for (minutes, step) in steps {
      wait(1m * minutes)
      match step {
        :moves_exam(is_before) => {
          class.move_exam(if is_before { march(2, "12:00") } else { midterm().starts })
          is_exam_before = is_before
        }
        :disables_ann(is_disabled) => {
          set_disabled(ann, is_disabled)
          is_ann_disabled = is_disabled
        }
        :disables_bo(is_disabled) => set_disabled(bo, is_disabled)
      }
    }

    set_disabled(bo, false)
    wait(21m)
    are_warnings = news(since, "bo").map(text => not text.ends_with(back_on("Ann")))
    expect (are_warnings.last() == true) == (is_exam_before or is_ann_disabled)

    // He's only told that it's on again if he was last told that it isn't.
    expect every i in 0..are_warnings.size { are_warnings[i] or (i > 0 and are_warnings[i - 1]) }
  })
}

// The open invitation or meeting that the student is waiting for.
fn awaited_by(class: Class, student: helpers.Student) -> OwnMeeting? {
  all = student.client.send(Server.meetings.list(class.id)) catch _ { return none }
  all.first_where(it => it.is_open)
}

// How the news of this change should end, if it's news.
fn words_for(step: Step, before: OwnMeeting?, after: OwnMeeting?) -> Text? {
  shown = after else return before.map(
    _ => Text(if step is :lose_bo | :delete { "is off." } else { cant_meet })
  )
  if before?.terms == shown.terms { return none }
  if shown.status is :your_reply { return suggested }
  if before?.status == :their_reply { return "has agreed to meet for Statistics 101: Midterm." }
  if before?.status == :upcoming { started } else { none }
}

fn take_step(class: Class, edit ann: helpers.Student, bo: helpers.Student, step: Step) {
  match step {
    :by_ann(deed) => act(class, ann, bo, deed, "+++???")
    :by_bo(deed) => act(class, bo, ann, deed, "???+=+")
    :lose_ann(how) => lose(class, ann, how)
    :lose_bo => lose(class, bo, :is_removed)
    :enable_ann => {
      set_disabled(ann, false)
      ann.client = signed_in("Ann")
    }
    :move(day) => class.move_exam(march(day, "15:00"))
    :delete => class.delete_exam()
    :restart => {
      kill()
      start([])
    }
  }
}

// Someone who has no open meeting invites the other instead.
fn act(class: Class, me: helpers.Student, other: helpers.Student, deed: Deed, signs: Str) {
  match deed {
    :rejoin => class.enroll(me, signs)
    _ if awaited_by(class, me) is none => class.invite(me, other, four_turns_of(15))
    :accept => class.accept(me)
    :suggest => class.suggest(me, four_turns_of(15, day: 3))
    :call_off => class.call_off(me)
    :start => class.start_now(me)
  }
}
