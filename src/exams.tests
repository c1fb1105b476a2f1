import test_tabs { css }
import server/scenarios { wait }
import ./account { joined }
import ./helpers { march, midterm, new_class }
import ./main { play }
import ./people { invited }
import ./topics

with scenarios

test "an instructor creates an exam, but not in the past" with test_tabs {
  play(() => {
    tab = invited("ida", :instructor).0.open_tab("/")
    tab.click("New exam")
    tab.type("Course", "Statistics 101")
    tab.type("Exam", "Midterm")
    tab.type("Date and time", "2027-02-05T10:00")
    tab.click("Create")
    expect tab.is_visible("That time has already passed.")

    tab.type("Date and time", "2027-03-05T10:00")
    tab.click("Create")
    tab.visit("/")
    expect tab.texts(css(".exam h2")) == ["Midterm"]
    expect tab.texts(css(".exam-date span")) == ["Fri, Mar 5, 10:00 AM", "in 4 days"]
  })
}

test "an instructor sees just their own exams, with the next one first" with test_tabs {
  play(() => {
    ((ida, _), (ivo, _)) = (invited("ida", :instructor), invited("ivo", :instructor))
    _ = ivo.send(Server.exams.create(Details { ..midterm(), title: "Ivo's" }))
    _ = ida.send(Server.exams.create(Details {
      ..midterm(),
      title: "Quiz",
      starts: march(1, "09:10"),
    }))

    _ = ida.send(Server.exams.create(Details {
      ..midterm(),
      title: "Final",
      starts: march(20, "10:00"),
    }))

    _ = ida.send(Server.exams.create(midterm()))
    wait(15m)

    tab = ida.open_tab("/")
    expect tab.texts(css(".exam h2")) == ["Midterm", "Final", "Quiz"]
    expect tab.texts(css(".exam-date .badge")) == ["in 4 days", "in 2 weeks", "past"]
  })
}

test "a student can't create an exam" with test_tabs {
  play(() => {
    ann = joined("ann")
    expect not ann.open_tab("/").is_visible("New exam")
    expect ann.send(Server.exams.create(midterm())) fails e and e.kind is :forbidden
  })
}

test "an instructor moves an exam, and then deletes it" with test_tabs {
  play(() => {
    class = new_class()
    tab = class.ida.open_tab("/teach/{class.id}")
    tab.click("Exam options")
    tab.click("Edit")
    tab.type("Date and time", "2027-02-02T14:00")
    tab.click("Save")
    expect tab.is_visible("That time has already passed.")
    tab.type("Date and time", "2027-03-02T14:00")
    tab.click("Save")
    expect tab.texts(css(".exam-date span")) == ["Tue, Mar 2, 2:00 PM", "tomorrow"]

    tab.click("Exam options")
    tab.click("Delete")
    tab.click("Delete exam")
    expect tab.address() == "/" and tab.count(css(".exam")) == 0
  })
}

test "nobody else can open or change an exam, even an admin" {
  play(() => {
    class = new_class()
    (other, _) = invited("ivo", each(:instructor, :admin))
    renaming = Edit.of(midterm(), Details { ..midterm(), title: "Mine" })
    expect other.send(Server.exams.one(class.id)) fails e and e.kind is :not_found
    expect other.send(Server.exams.update(class.id, renaming)) fails e and e.kind is :not_found
    expect other.send(Server.exams.delete(class.id, Seen.of(midterm()))) fails e
      and e.kind is :not_found
    expect other.send(Server.topics.add(class.id, "Dice")) fails e and e.kind is :not_found
  })
}
