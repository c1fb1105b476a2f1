// The example in README.md, step by step.
import test_tabs { BrowserTab, css, open_tab }
import server/scenarios
import ./account { join_by_form, sign_in_by_form }
import ./main { play }

with scenarios

// Returns the exam's code.
fn set_the_exam(tab: BrowserTab) -> Text {
  tab.click("New exam")
  tab.type("Course", "Statistics 101")
  tab.type("Exam", "Midterm")
  tab.type("Date and time", "2027-03-08T10:00")
  tab.click("Create")
  tab.type("New topics", "Means\nVariance\nBayes\nSampling\nTests")
  tab.click("Add topics")
  tab.texts(css(".code"))[0]
}

fn join_and_mark(tab: BrowserTab, name: Str, code: Str, offers: [Str], needs: [Str]) {
  join_by_form(tab, name)
  tab.type("Exam code", code)
  tab.click("Join exam")
  for title in offers { tab.click("Can explain: {title}") }
  for title in needs { tab.click("Need it: {title}") }
}

test "the example in README.md gives the agenda that it shows" with test_tabs {
  set_time_limit(2m)
  play(() => {
    tab = open_tab("/")
    sign_in_by_form(tab, "admin", "a-password")
    code = set_the_exam(tab)
    tab.click("Sign out")

    (anns, bos) = (["Means", "Variance", "Bayes"], ["Sampling", "Tests"])
    join_and_mark(tab, "Ann", code, anns, bos)
    tab.click("Sign out")

    join_and_mark(tab, "Bo", code, bos, anns)
    tab.click(css("[role=tab]", text: "Partners"))
    expect tab.texts(css(".partner .badge")) == ["2 trades"]
    tab.click("Invite Ann")
    tab.type("When", "2027-03-02T15:00")
    tab.type("Where", "The library")
    tab.click("Send invitation")
    tab.click("Sign out")

    sign_in_by_form(tab, "Ann", "a-password")
    tab.click("You and Bo")
    tab.click("Accept")
    expect tab.texts(css(".turn .at")) == ["3:00 PM", "3:10 PM", "3:20 PM", "3:30 PM"]
    expect tab.texts(css(".who")) == ["Bo explains", "You explain", "Bo explains", "You explain"]
    expect tab.texts(css(".turn strong")) == ["Sampling", "Means", "Tests", "Variance"]
  })
}
