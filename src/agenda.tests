import ./helpers { mark_for, midterm }
import ./meeting { Plan, Seat }

const letters: List<Topic> = ["a", "b", "c", "d", "e"].map(id => Topic { id, title: "A topic" })

// The signs are as in helpers.tests.
fn marked(signs: Str) -> Marks {
  var marks = Map<Text, Mark>()
  for i, topic in letters {
    if mark_for(signs[i]) is some(chosen) { marks[topic.id] = chosen }
  }

  marks
}

// For a pair who have no stars or bookings.
fn plainly(topics: [Topic], host: Marks, guest: Marks, room: Int) -> List<Trade> {
  lay_out(topics, host, guest, room, Priorities {}, Priorities {})
}

// The host offers a, c and e, and the guest offers b and d.
fn agreed() -> Meeting {
  Meeting {
    host: Seat { student_id: "ann" },
    guest: Seat { student_id: "bo" },
    plan: Plan { starts: Moment.epoch(), place: "The library" },
    stage: :agreed,
    trades: plainly(letters, marked("+?+?+"), marked("?+?+?"), 3),
  }
}

// As they're shown an hour before the meeting.
fn turns(saved: Meeting, topics: [Topic], host: Marks, guest: Marks) -> List<Turn> {
  exam = Exam { instructor_id: "ida", code: "", details: midterm(), topics }
  Agenda { saved, exam, host, guest }.turns(saved.plan.starts - 1h)
}

fn outline(saved: Meeting, host: Str, guest: Str, topics: [Topic] = letters) -> Text {
  turns(saved, topics, marked(host), marked(guest))
    .map(it => "{it.teacher.name} {it.topic.id}")
    .join(", ")
}

test "turns alternate in the exam's order, and a spare topic is left out" {
  expect outline(agreed(), "+?+?+", "?+?+?") == "host a, guest b, host c, guest d"
  expect plainly(letters, marked("+++++"), marked("?????"), 3).is_empty()
  expect plainly([], marked("+?..."), marked("?+..."), 3).is_empty()
}

test "a trade is set aside if either topic is no longer offered, or is removed" {
  expect outline(agreed(), each("??+?+", "=?+?+"), "?+?+?") == "host c, guest d"
  expect outline(agreed(), "+?+?+", "?+???") == "host a, guest b"
  expect outline(agreed(), "+?+?+", "?+?+?", topics: letters[1..]) == "host c, guest d"
}

test "a turn that's over stays, whatever its teacher marks later" {
  var saved = agreed()
  saved.guest.answers["a"] = :understood
  expect outline(saved, "??+?+", "=+?+?") == "host a, guest b, host c, guest d"
  expect outline(saved, "+?+?+", "=??+?") == "host a, host c, guest d"
}

test "no topic comes up twice, and a new agenda shows every trade" (pairs: List<(Mark, Mark)>) {
  topics = List.filled_by(pairs.size, i => Topic { id: "{i}", title: "A topic" })
  var host = Map<Text, Mark>(), guest = Map<Text, Mark>()
  for i, pair in pairs {
    host["{i}"] = pair.0
    guest["{i}"] = pair.1
  }

  plan = Plan { ..agreed().plan, minutes: 20 * pairs.size }
  saved = Meeting { ..agreed(), plan, trades: plainly(topics, host, guest, plan.room()) }
  ids = turns(saved, topics, host, guest).map(turn => turn.topic.id)
  expect Set.of(ids).size == 2 * saved.trades.size
}

// Each word is a trade, with the host's topic first.
fn trades_of(words: Str) -> List<Trade> {
  words.words().list().map(word => Trade { host_topic: word[..1], guest_topic: word[1..] })
}

test "the rule for a new agenda refuses a topic that's repeated, removed or left out" {
  (host, guest) = (marked("+?+?+"), marked("?+?+?"))
  expect is_full(trades_of(each("ab cd", "eb ad")), letters, host, guest, 9)
  expect not is_full(trades_of(each("ab ab", "ab ad", "ab cb", "ab")), letters, host, guest, 9)

  // Without a, the two still have two trades.
  expect is_full(trades_of("cb ed"), letters[1..], host, guest, 9)
  expect not is_full(trades_of("ab cd"), letters[1..], host, guest, 9)
  expect not is_full(trades_of("ba dc"), letters[1..], guest, host, 9)
}

test "the rule for a new agenda wants just as many trades as there's room for" {
  (host, guest) = (marked("+?+?+"), marked("?+?+?"))
  expect is_full(trades_of("cd"), letters, host, guest, 1)
  expect not is_full(trades_of(each("ab cd", "")), letters, host, guest, 1)
}
