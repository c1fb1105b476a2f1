import test_tabs { css }
import server/scenarios { kill, start, wait }
import ./account { joined }
import ./helpers { new_class }
import ./main { play }
import ./enrollment

with scenarios

test "a student marks topics, and sees their own totals and the class's" with test_tabs {
  play(() => {
    class = new_class()
    _ = (class.student("Bo", "??+=.."), class.student("Cy", "?++..."))
    tab = class.student("Ann", "......").client.open_tab("/exams/{class.id}")
    for choice in [
      "Can explain: Means", "Need it: Means", "Need it: Bayes", "Need it: Tests",
      "Got it: Variance",
    ] {
      tab.click(choice)
    }

    expect tab.texts(css("[aria-pressed=true]")) == ["Need it", "Got it", "Need it", "Need it"]
    expect tab.texts(css(".in-class"))[..4] == [
      "Needed by 3, offered by 0",
      "Needed by 1, offered by 1",
      "Needed by 1, offered by 2",
      "Needed by 0, offered by 0",
    ]
    expect tab.texts(css(".legend li")) == ["3 to learn", "1 clear", "0 to offer", "2 unmarked"]
    tab.visit("/")
    expect tab.texts(css(".legend li")) == ["3 to learn", "1 clear", "0 to offer", "2 unmarked"]
    expect (tab.attribute(css(".bar .is-needed"), "style") else "").contains("width: 50")
    expect (tab.attribute(css(".bar .is-understood"), "style") else "").contains("width: 16.6")
  })
}

test "a mark shows at once, and goes back if it can't be saved" with test_tabs {
  play(() => {
    class = new_class()
    tab = class.student("Ann", "?.....").client.open_tab("/exams/{class.id}")
    tab.set_network(:offline)
    tab.click("Got it: Means")
    expect tab.texts(css("[aria-pressed=true]")) == ["Got it"]
    wait(1m)
    expect tab.texts(css("[aria-pressed=true]")) == ["Need it"]
  })
}

test "marks last through a restart and a second join, but not through leaving" with test_tabs {
  play(() => {
    class = new_class()
    ann = class.student("Ann", "?+....").client
    kill()
    start([])
    _ = ann.send(Server.enrollment.join(class.code))
    tab = ann.open_tab("/exams/{class.id}")
    expect tab.texts(css("[aria-pressed=true]")) == ["Need it", "Can explain"]

    tab.click("Exam options")
    tab.click("Leave")
    tab.click("Leave exam")
    tab.type("Exam code", class.code)
    tab.click("Join exam")
    expect tab.is_visible("6 unmarked")
  })
}

test "only a student of the exam can mark a topic, and only one that's listed" {
  play(() => {
    class = new_class()
    marking = Server.marks.set(class.topic("Bayes").id, class.id, :understood)
    for outsider in [joined("Mal"), copy class.ida] {
      expect outsider.send(marking) fails e and e.kind is :not_found
      expect outsider.send(Server.marks.sheet(class.id)) fails e and e.kind is :not_found
    }

    ann = class.student("Ann", "......").client
    class.remove_topic("Bayes")
    expect ann.send(marking) fails e and e.message == "Your instructor has removed that topic."
  })
}
