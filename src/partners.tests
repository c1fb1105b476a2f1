import calls { Seen }
import test_tabs { css }
import server/scenarios { becomes_true, wait }
import ./account { joined }
import ./helpers { midterm, new_class, set_disabled, uneven_pair }
import ./main { play }
import ./exams
import ./enrollment

with scenarios

test "classmates are ranked by even trades, and not by how much they know" with test_tabs {
  play(() => {
    class = new_class()
    ann = class.student("Ann", "+++???")
    _ = class.student("Ace", "++++++")  // Ace has three topics for Ann, and needs none.
    _ = class.student("Di", "?==+==")
    _ = class.student("Bo", "..?..+")
    _ = class.student("Cy", "=?++++")  // Cy ties with Bo and Di, but has topics to spare.
    _ = class.student("Zed", "????++")

    tab = ann.client.open_tab("/exams/{class.id}")
    expect tab.texts(css(".best strong")) == ["Zed", "Cy", "Bo"]
    expect tab.texts(css(".best .badge")) == ["2 trades", "1 trade", "1 trade"]
    tab.click("Choose a partner")
    expect tab.has_text(css("main"), "You can trade with 4 of your 5 classmates.")
    expect tab.texts(css(".partner h2")) == ["Zed", "Cy", "Bo", "Di"]
    expect tab.texts(css(".partner .badge")) == ["2 trades", "1 trade", "1 trade", "1 trade"]
    expect tab.texts(css(".give")) == ["Means", "Variance", "Variance", "Bayes", "Means"]
    expect tab.texts(css(".get")) == ["Tests", "Regression", "Sampling", "Regression", "Sampling"]
    expect tab.texts(css(".spare"))
      == ["You could also explain “Bayes”.", "Cy could also explain “Tests” and “Regression”."]

    tab.visit("/exams/{class.id}?tab=partners&limit=3")
    expect tab.count(css(".partner")) == 3
    tab.click("Show more partners")
    expect tab.count(css(".partner")) == 4 and not tab.is_visible("Show more partners")
  })
}

test "the ranking follows a classmate's marks and the instructor's list" with test_tabs {
  play(() => {
    class = new_class()
    tab = class.student("Ann", "+?....").client.open_tab("/exams/{class.id}?tab=partners")
    expect tab.has_text(css(".empty"), "You're the first one here.")
    bo = class.student("Bo", "?.....")
    expect becomes_true(15s, () => tab.has_text(css(".empty"), "There's no even trade yet."))
    class.mark(bo, "Variance", :can_explain)
    expect becomes_true(15s, () => tab.texts(css(".partner h2")) == ["Bo"])
    class.remove_topic("Means")
    expect becomes_true(15s, () => tab.count(css(".partner")) == 0)
  })
}

test "nobody is suggested from another exam, or while their account is disabled" {
  play(() => {
    class = new_class()
    (ann, bo) = (class.student("Ann", "+?...."), class.student("Bo", "?+...."))
    other_id = class.ida.send(Server.exams.create(midterm()))
    stranger = joined("Mal")
    _ = stranger.send(Server.enrollment.join(class.ida.send(Server.exams.one(other_id)).code))

    asking = Server.partners.ranking(class.id, 10)
    expect stranger.send(asking) fails e and e.kind is :not_found
    expect ann.client.send(asking).classmates == 1
    set_disabled(bo, true)
    expect ann.client.send(asking).total == 0
    set_disabled(bo, false)
    expect ann.client.send(asking).total == 1
  })
}

test "nobody is offered once the exam has been held" with test_tabs {
  play(() => {
    (class, ann, _) = uneven_pair()
    wait(98h)
    tab = ann.client.open_tab("/exams/{class.id}?tab=partners")
    expect tab.is_visible("This exam has been held, so there's nothing left to trade.")
  })
}
