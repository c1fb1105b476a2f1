import test_tabs { css }
import server/scenarios
import ./helpers { Class, new_class }
import ./main { play }
import ./exams

with scenarios

fn titles(class: Class) -> List<Text> {
  class.ida.send(Server.exams.one(class.id)).topics.map(topic => Text(topic.title))
}

test "an instructor pastes, renames, removes and reorders topics" with test_tabs {
  play(() => {
    class = new_class()
    tab = class.ida.open_tab("/teach/{class.id}")
    tab.type("New topics", " Outliers \n\nDice\n")
    tab.click("Add topics")
    tab.click("Rename Bayes")
    tab.type("Topic", "Bayes' rule")
    tab.click("Save")
    tab.click("Remove Tests")
    tab.click("Remove topic")
    tab.focus(css(".topic-order li:first-child button:first-child"))
    for key in ["space", "down", "space"] { tab.press(key) }

    expected: List<Text> = [
      "Variance", "Means", "Bayes' rule", "Sampling", "Regression", "Outliers", "Dice",
    ]
    expect tab.texts(css(".topic-title")) == expected
    expect titles(class) == expected
  })
}

test "what's being typed survives a look at another tab" with test_tabs {
  play(() => {
    class = new_class()
    tab = class.ida.open_tab("/teach/{class.id}")
    tab.type("New topics", "Dice")
    tab.click("Rename Bayes")
    tab.type("Topic", "Priors")
    tab.click(each("Class totals", "Students"))
    expect not tab.is_visible("Add topics")

    tab.click(css("[role=tab]", text: "Topics"))
    tab.click("Save")
    tab.click("Add topics")
    expect titles(class)
      == ["Means", "Variance", "Priors", "Sampling", "Tests", "Regression", "Dice"]
  })
}

test "a pasted line that looks empty is skipped" {
  expect read_titles("Dice\n{each("", "\u{a0}", "\u{200b}", " \u{2060} ")}\nCards")
    == ["Dice", "Cards"]
}

test "a list that can't be added says why, and none of it is saved" {
  play(() => {
    class = new_class()
    refusals: List<(Text, Text)> = [
      ("Dice\nBAYES", "“BAYES” would be on the list twice."),
      ("Dice\ndice", "“dice” would be on the list twice."),
      (" \n ", "Enter at least one topic."),
      ("Dice\n{"x".repeat(81)}", "Keep each topic to 80 characters."),
      (List.filled_by(55, i => "Topic {i}").join("\n"), "An exam can have up to 60 topics."),
    ]
    for (lines, why) in refusals {
      expect class.ida.send(Server.topics.add(class.id, lines)) fails e and e.message == why
    }

    expect titles(class).size == 6
    class.ida.send(Server.topics.add(class.id, List.filled_by(54, i => "Topic {i}").join("\n")))
  })
}

test "a screen that's out of date can't remove a renamed topic, or move a removed one" {
  play(() => {
    class = new_class()
    (ida, bayes) = (class.ida, class.topic("Bayes"))
    expect ida.send(Server.topics.rename(class.id, bayes.id, Edit.of("Bayes", "means"))) fails e
      and e.message == "“means” would be on the list twice."
    _ = ida.send(Server.topics.rename(class.id, bayes.id, Edit.of("Bayes", "Priors")))
    expect ida.send(Server.topics.remove(class.id, Seen.of(bayes))) fails e
      and e.code == "changed_elsewhere"

    ida.send(Server.topics.remove(class.id, Seen.of(Topic { id: bayes.id, title: "Priors" })))
    expect ida.send(Server.topics.move(class.id, bayes.id, none)) fails e
      and e.message == "That topic has been removed."
    ida.send(Server.topics.move(class.id, class.topic("Means").id, none))
    expect titles(class) == ["Variance", "Sampling", "Tests", "Regression", "Means"]
  })
}
