import test_tabs { css, open_tab }
import server/scenarios { wait }
import ./account { join_by_form, joined }
import ./helpers { new_class }
import ./main { play }
import ./exams
import ./home

with scenarios

test "a student joins with a code, however they type it" with test_tabs {
  play(() => {
    class = new_class()
    tab = joined("Ann").open_tab("/")
    tab.type("Exam code", "AAAA-AAAA")
    tab.click("Join exam")
    expect tab.is_visible("No exam has that code. Check it with your instructor.")
    tab.type("Exam code", class.code.lower_ascii().replace("-", " "))
    tab.click("Join exam")
    expect tab.address() == "/exams/{class.id}"
    expect class.ida.open_tab("/").is_visible("6 topics, 1 student")
  })
}

test "a newcomer follows the instructor's link, makes an account and joins" with test_tabs {
  play(() => {
    class = new_class()
    office = class.ida.open_tab("/teach/{class.id}")
    office.click("Copy link")
    expect office.is_visible(class.code)
      and (office.copied() else "").ends_with("/join/{class.code}")

    tab = open_tab("/join/{class.code}", browser: "phone")
    join_by_form(tab, "Ann")
    expect tab.is_visible("Midterm")
    tab.click("Join exam")
    expect tab.address() == "/exams/{class.id}"
  })
}

test "a replaced code stops working, and those who joined stay" {
  play(() => {
    (class, ann, bo) = (new_class(), joined("Ann"), joined("Bo"))
    _ = ann.send(Server.enrollment.join(class.code))
    expect ann.send(Server.exams.replace_code(class.id)) fails e and e.kind is :forbidden
    class.ida.send(Server.exams.replace_code(class.id))
    expect bo.send(Server.enrollment.join(class.code)) fails e and e.kind is :invalid
    expect ann.send(Server.home.joined()).size == 1
  })
}

test "an instructor can't join their own exam, and nobody can join one that's been held" {
  play(() => {
    class = new_class()
    expect class.ida.send(Server.enrollment.join(class.code)) fails e
      and e.message.starts_with("That's your own exam.")
    wait(98h)
    expect joined("Ann").send(Server.enrollment.join(class.code)) fails e
      and e.message == "That exam has already been held."
  })
}

test "an exam leaves a student's list when they leave it, or when it's deleted" {
  play(() => {
    (class, ann, bo) = (new_class(), joined("Ann"), joined("Bo"))
    for student in [copy ann, copy bo] { _ = student.send(Server.enrollment.join(class.code)) }
    ann.send(Server.enrollment.leave(class.id))
    expect ann.send(Server.home.joined()).is_empty() and bo.send(Server.home.joined()).size == 1
    class.delete_exam()
    expect bo.send(Server.home.joined()).is_empty()
  })
}
