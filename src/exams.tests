import test_tabs { css }
import server/scenarios { wait }
import ./account { joined }
import ./helpers { march, midterm }
import ./main { play }
import ./people { invited }

with scenarios

test "an instructor creates an exam, but not in the past" with test_tabs {
  play(() => {
    tab = invited("ida", :instructor).0.open_tab("/")
    tab.click("New exam")
    tab.type("Course", "Statistics 101")
    tab.type("Exam", "Midterm")
    tab.type("Date and time", "2027-02-05T10:00")
    tab.click("Create")
    expect tab.is_visible("That time has already passed.")

    tab.type("Date and time", "2027-03-05T10:00")
    tab.click("Create")
    tab.visit("/")
    expect tab.texts(css(".exam h2")) == ["Midterm"]
    expect tab.texts(css(".exam-date span")) == ["Fri, Mar 5, 10:00 AM", "in 4 days"]
  })
}

test "an instructor sees just their own exams, with the next one first" with test_tabs {
  play(() => {
    ((ida, _), (ivo, _)) = (invited("ida", :instructor), invited("ivo", :instructor))
    _ = ivo.send(Server.exams.create(Details { ..midterm(), title: "Ivo's" }))
    _ = ida.send(Server.exams.create(Details {
      ..midterm(),
      title: "Quiz",
      starts: march(1, "09:10"),
    }))

    _ = ida.send(Server.exams.create(Details {
      ..midterm(),
      title: "Final",
      starts: march(20, "10:00"),
    }))

    _ = ida.send(Server.exams.create(midterm()))
    wait(15m)

    tab = ida.open_tab("/")
    expect tab.texts(css(".exam h2")) == ["Midterm", "Final", "Quiz"]
    expect tab.texts(css(".exam-date .badge")) == ["in 4 days", "in 2 weeks", "past"]
  })
}

test "a student can't create an exam" with test_tabs {
  play(() => {
    ann = joined("ann")
    expect not ann.open_tab("/").is_visible("New exam")
    expect ann.send(Server.exams.create(midterm())) fails e and e.kind is :forbidden
  })
}
