import test_tabs { css }
import server/scenarios { becomes_true, wait }
import ./helpers { even_trio, four_turns_of, plan_for, uneven_pair, wait_until }
import ./main { play }
import ./turns

with scenarios

// Each letter is a topic.
fn chosen(count: Int, booked: Str, starred: Str) -> Text {
  offered = letters("abcde").map(id => Topic { id, title: "A topic" })
  wants = Priorities { booked: Set.of(letters(booked)), starred: letters(starred) }
  choose(offered, count, wants).map(topic => topic.id).join("")
}

fn letters(text: Str) -> List<Text> { List.filled_by(text.size, at => Text(text[at..at + 1])) }

test "topics that aren't booked come first, then starred ones, and then the earliest" {
  expect [0, 1, 2, 3, 4, 5].map(count => chosen(count, booked: "ae", starred: "ed"))
    == ["", "d", "bd", "bcd", "bcde", "abcde"]
  expect chosen(2, booked: each("", "abcde"), starred: each("", "z")) == "ab"
}

test "starred topics are chosen when a meeting is agreed, or else when it's updated"
    with test_tabs {
  play(() => {
    (class, ann, bo, _) = even_trio()
    class.invite(ann, bo, four_turns_of(10))
    is_agreed_first = each(false, true)
    if is_agreed_first { class.accept(bo) }
    class.star(ann, "Regression")
    class.star(bo, "Bayes")

    tab = class.open_meeting(bo)
    if is_agreed_first {
      expect class.titles_of(ann) == "Means, Sampling, Variance, Tests"
      expect tab.is_visible("This agenda would be different if it were laid out now.")
      tab.click("Update agenda")
    } else {
      expect tab.texts(css(".get")) == ["Means", "Bayes"]
      expect tab.texts(css(".give")) == ["Sampling", "Regression"]
      expect tab.texts(css(".spare"))
        == ["You could also explain “Tests”.", "Ann could also explain “Variance”."]
      tab.click("Accept")
    }

    expect tab.texts(css(".turn strong")) == ["Means", "Sampling", "Bayes", "Regression"]
    expect not class.meeting_of(ann).is_outdated
  })
}

test "a star also picks from a teacher's spare topics" {
  play(() => {
    (class, ann, bo) = uneven_pair()
    class.star(bo, "Bayes")
    class.agree(ann, bo, plan_for(2, "15:00", 240))
    expect class.titles_of(ann) == "Means, Sampling, Bayes, Regression"
  })
}

test "a topic that's booked in another meeting comes last, even if it's starred" {
  play(() => {
    (class, ann, bo, cy) = even_trio(agreed: four_turns_of(10))
    class.star(ann, "Sampling")
    (minutes, is_called_off, expected) = each(
      (20, false, "Means, Regression"),
      (40, false, "Means, Sampling, Variance, Regression"),
      (20, true, "Means, Sampling"),
    )
    class.invite(ann, cy, plan_for(3, "15:00", minutes))
    if is_called_off { class.call_off(bo) }
    class.accept(cy)
    expect class.titles_of(cy) == expected
    expect is_called_off or class.titles_of(bo) == "Means, Sampling, Variance, Tests"
  })
}

test "a topic is no longer booked once its turn has ended, been marked or been set aside" {
  play(() => {
    (class, ann, bo, cy) = even_trio(agreed: four_turns_of(10))
    class.invite(cy, ann, plan_for(3, "15:00", 20))
    wait_until(2, "15:05")
    expect class.meeting_of(cy).fitting[0].host_topic == class.topic("Regression").id
    match each(0, 1, 2) {
      0 => wait_until(2, "15:20")
      1 => ann.client.send(
        Server.turns.answer(
          class.topic("Sampling").id,
          class.id,
          class.meeting_of(bo).terms.id,
          :needed,
        )
      )
      else => class.mark(bo, "Sampling", :understood)
    }

    class.accept(ann)
    expect class.titles_of(cy) == "Sampling, Means"
  })
}

test "a star that's given during the first turn only counts if the agenda is updated in it" {
  play(() => {
    (class, _, bo, _) = even_trio(agreed: four_turns_of(10))
    wait_until(2, "15:01")
    class.star(bo, "Bayes")
    if each(true, false) {
      wait_until(2, "15:09")
      class.update_agenda(bo)
      expect class.titles_of(bo) == "Means, Sampling, Bayes, Tests"
    } else {
      wait_until(2, "15:11")
      expect class.update_agenda(bo) fails e and e.kind is :invalid
      expect class.titles_of(bo) == "Means, Sampling, Variance, Tests"
    }
  })
}
