import tasks
import test_tabs { css }
import server/scenarios { kill, start, wait }
import ./account { joined }
import ./helpers { Class, even_trio, four_turns_of, new_class, Student }
import ./main { play }
import ./mark
import ./marks

with scenarios

fn stars_of(class: Class, student: Student) -> Text {
  topics = student.client.send(Server.marks.sheet(class.id)).topics
  topics.filter(it => it.is_starred).map(it => it.title).join(", ")
}

test "a student can star up to three topics that they need, and take a star back" with test_tabs {
  play(() => {
    (class, ann, bo, _) = even_trio()
    tab = ann.client.open_tab("/exams/{class.id}")
    expect not tab.is_visible("Star: Means")
    expect class.star(ann, "Means") fails e
      and e.message == "You can only star a topic that you need."

    tab.click("Need it: Means")
    for title in ["Sampling", "Tests", "Regression", "Means"] { tab.click("Star: {title}") }
    expect tab.is_visible("You can star up to 3 topics. Take a star off another first.")
    expect tab.count(css(".star[aria-pressed=true]")) == 3
    expect stars_of(class, ann) == "Sampling, Tests, Regression" and stars_of(class, bo) == ""

    class.star(ann, "Tests")  // That's no fourth star.
    for title in ["Tests", "Means"] { tab.click("Star: {title}") }
    kill()
    start([])
    expect stars_of(class, ann) == "Means, Sampling, Regression"
  })
}

test "a star goes if its topic gets another mark or is removed, which makes room for one more" {
  play(() => {
    class = new_class()
    ann = class.student("Ann", "?++???")
    for title in ["Sampling", "Tests", "Regression"] { class.star(ann, title) }
    class.mark(ann, "Tests", :needed)
    if each(some(mark.Mark.understood), some(:can_explain), none) is some(other) {
      class.mark(ann, "Regression", other)
      class.mark(ann, "Regression", :needed)
    } else {
      class.remove_topic("Regression")
      expect class.star(ann, "Regression") fails e and e.kind is :not_found
    }

    expect stars_of(class, ann) == "Sampling, Tests"
    class.star(ann, "Means")
  })
}

test "an answer about a turn takes its star, unless the topic is still needed" {
  play(() => {
    (class, ann, _, _) = even_trio(agreed: four_turns_of(10))
    for title in ["Sampling", "Tests"] { class.star(ann, title) }
    wait(32h)
    class.answer(ann, "Sampling", :understood)
    class.answer(ann, "Tests", :needed)
    expect stars_of(class, ann) == "Tests"
  })
}

test "stars leave an exam with their student, and an outsider can't give one" {
  play(() => {
    (class, ann, _, _) = even_trio()
    class.star(ann, "Tests")
    if each(true, false) { class.leave(ann) } else { class.remove_student(ann) }

    for outsider in [copy ann.client, copy class.ida, joined("Mal")] {
      expect outsider.send(Server.stars.set(class.topic("Tests").id, class.id, true)) fails e
        and e.kind is :not_found
    }

    class.enroll(ann, "+++???")
    expect stars_of(class, ann) == ""
  })
}

test "of four stars that are given at once, three are kept" {
  play(() => {
    class = new_class()
    ann = class.student("Ann", "??????")
    simulate(only: [], () => {
      _ = tasks.map_index(4, i => {
        ann.client.post_call(Server.stars.set(class.topics[i].id, class.id, true))
      })
    })

    expect stars_of(class, ann).split(',').list().size == 3
  })
}
