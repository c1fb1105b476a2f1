import calls
import test_tabs { css, in_row }
import server/scenarios { wait }
import ./helpers { even_trio, four_turns_of, new_class, set_disabled, uneven_pair }
import ./main { play }
import ./people { invited }
import ./marks
import ./meetings
import ./home

with scenarios

test "an instructor sees the class's totals, with the most needed topic first" with test_tabs {
  play(() => {
    (class, ann, bo) = uneven_pair(agreed: four_turns_of(15))
    class.start_now(ann)
    class.answer(bo, "Means", :can_explain)
    class.answer(bo, "Variance", :understood)
    class.answer(ann, "Sampling", :needed)

    // This isn't agreed, so it isn't counted.
    class.invite(class.student("Cy", ".??+?."), ann, four_turns_of(15))

    tab = class.ida.open_tab("/teach/{class.id}?tab=class")
    expect tab.texts(css(".stats dd")) == ["3", "1", "2", "7"]
    columns = [1, 2, 3, 4].map(n => tab.texts(css("tbody tr > :nth-child({n})")).join(" "))
    expect columns[0] == "Bayes Tests Variance Sampling Regression Means"
    expect columns[1..] == ["2 2 1 1 1 0", "0 1 1 0 0 0", "1 0 1 2 1 2"]
    expect tab.is_visible("Students need “Tests”, which no classmate has offered to explain.")
  })
}

test "an instructor sees who has joined, and removes someone" with test_tabs {
  play(() => {
    (class, ann, bo) = uneven_pair(agreed: four_turns_of(15))
    _ = class.student("Al", "?+....")
    class.remove_topic("Means")
    tab = class.ida.open_tab("/teach/{class.id}?tab=students")
    expect tab.texts(css("tbody tr > :nth-child(1)"))
      == ["Al al@example.com", "Ann ann@example.com", "Bo bo@example.com"]
    expect tab.texts(css("tbody tr > :nth-child(2)")) == ["1 of 5", "5 of 5", "5 of 5"]

    tab.click("Remove Bo (bo@example.com)")
    tab.click("Remove student")
    expect tab.texts(css("tbody tr > :nth-child(1)"))
      == ["Al al@example.com", "Ann ann@example.com"]
    expect bo.client.send(Server.marks.sheet(class.id)) fails e and e.kind is :not_found
    expect ann.client.send(Server.meetings.list(class.id)).is_empty()
  })
}

test "an instructor finds a disabled student by their address, and removes them" with test_tabs {
  play(() => {
    (class, ann, bo, _) = even_trio(agreed: four_turns_of(10))
    set_disabled(bo, true)
    tab = class.ida.open_tab("/teach/{class.id}?tab=students")
    tab.type(css("input[type=search]"), "bo@")
    wait(1s)
    expect tab.texts(css("tbody tr > :nth-child(1)")) == ["Bo bo@example.com"]
    expect tab.texts(css("tbody tr > :nth-child(2)")) == ["6 of 6"]

    tab.click("Remove Bo (bo@example.com)")
    tab.click("Remove student")
    left = class.ida.send(Server.overview.of_class(class.id)).students
    expect left.map(it => it.name).sorted() == ["Ann", "Cy"]
    expect ann.client.send(Server.meetings.list(class.id)).is_empty()
  })
}

test "an instructor can tell two students with one name apart, and a classmate gets no address"
    with test_tabs {
  play(() => {
    (class, ann, bo, _) = even_trio(agreed: four_turns_of(10))
    tab = class.ida.open_tab("/teach/{class.id}?tab=students")
    (other_ann, meeting) = (class.student_at("ann2", "Ann", "??????"), class.meeting_of(ann))
    bos = bo.client.open_tab("/exams/{class.id}?tab=partners")
    bos.click("See your plan with Ann")
    expect bos.received_text().contains("Ann") and not bos.received_text().contains("@example.com")

    wait(15s)
    for address in ["ann@example.com", "ann2@example.com"] {
      expect tab.texts(css("tbody tr")).count(it => it.starts_with("Ann") and it.contains(address))
        == 1
    }

    tab.click(in_row("ann2@example.com", css("button")))
    expect tab.is_visible("Remove Ann (ann2@example.com)?")
    tab.click("Remove student")
    expect other_ann.client.send(Server.marks.sheet(class.id)) fails e and e.kind is :not_found
    expect class.signs_of(ann) == "+++???" and class.meeting_of(ann) == meeting
  })
}

test "only the exam's instructor sees its totals or removes a student, while they have the role" {
  play(() => {
    (class, ann, bo) = uneven_pair(agreed: four_turns_of(15))
    (other_admin, _) = invited("Ivo", :admin)
    other_admin.send(Server.people.set_role(people.id_of(other_admin, "Ida"), :student))
    for other in [copy ann.client, other_admin, copy class.ida] {
      expect other.send(Server.overview.of_class(class.id)) fails e
        and e.kind is :forbidden | :not_found
      expect other.send(Server.overview.remove_student(class.id, bo.id)) fails e
        and e.kind is :forbidden | :not_found
      expect other.send(Server.home.taught()).is_empty()
    }
  })
}

test "each topic's bar is divided as the class's marks are" with test_tabs {
  play(() => {
    class = new_class()
    for (name, signs) in [("Ann", "?....."), ("Bo", "+....."), ("Cy", "+....."), ("Di", "......")] {
      _ = class.student(name, signs)
    }

    tab = class.ida.open_tab("/teach/{class.id}?tab=class")
    whole = tab.bounding_boxes(css(".bar"))[0].width
    (needed, offered) =
      (tab.bounding_boxes(css(".is-needed")), tab.bounding_boxes(css(".is-can_explain")))
    expect (needed[0].width - whole / 4.0).abs() < 1.0
    expect (offered[0].width - whole / 2.0).abs() < 1.0
  })
}

// ## Generated classes

table Name | text: Str {
  plain    | "Ann Lee"
  shouted  | "ANN LEE"
  spaced   | "Ann  Lee"
  cyrillic | "\u{410}nn Lee"
  posing   | "Ann Lee (s0@example.com)"
}

type Place = Int where 0 <= it < 3

// An address is the one thing that no two accounts share, and that nobody can just claim.
test "whatever students call themselves, an instructor removes the one whose address they chose" (
  names: [Name; 3],
  chosen: Place,
) with test_tabs {
  set_time_limit(5m)
  play(() => {
    class = new_class()
    students = List.filled_by(3, i => class.student_at("s{i}", names[i].text, "......"))
    tab = class.ida.open_tab("/teach/{class.id}?tab=students")
    button = in_row("s{chosen}@example.com", css("button"))
    expect tab.name_of(button).ends_with("(s{chosen}@example.com)")
    tab.click(button)
    expect tab.has_text(css("dialog"), "(s{chosen}@example.com)?")
    tab.click("Remove student")
    for i, student in students {
      expect student.client.send(Server.home.joined()).is_empty() == (i == chosen)
    }
  })
}

test "a long address isn't cut off in the list or the dialog, on a phone either" with test_tabs {
  play(() => {
    (class, handle) = (new_class(), "annabella".repeat(7))
    _ = class.student_at(handle, "Ann".repeat(33), "......")
    tab = class.ida.open_tab("/teach/{class.id}?tab=students")
    tab.resize(each(320, 1200), 800)
    expect tab.is_visible("{handle}@example.com")
    expect not tab.overflows_horizontally(css("html, tbody td"))
    tab.click(css("tbody button"))
    expect not tab.overflows_horizontally(css("dialog, dialog h2"))
  })
}
