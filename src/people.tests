import test_tabs { css, open_tab }
import server/scenarios { TestClient, anonymous, checkpoint }
import ./account { mailed_code, signed_in }
import ./helpers { even_trio, four_turns_of, news, wait_until }
import ./main { play }
import ./people
import ./reset
import ./roles { Role }

// Returns someone whom the admin has invited, and their account's id.
pub fn invited(name: Str, role: Role = :student) -> (TestClient, Text) {
  (admin, since) = (signed_in("admin"), checkpoint())
  admin.send(Server.people.invite(name, "{name.lower_ascii()}@example.com", role))
  anonymous().send(Server.reset.set_password(mailed_code(name, since), "a-password"))
  (signed_in(name), id_of(admin, name))
}

pub fn id_of(staff: TestClient, name: Str) -> Text {
  everyone = staff.send(Server.people.list())
  copy (everyone.first_where(it => it.email.lower_ascii() == "{name.lower_ascii()}@example.com")
    else panic("not listed")).id
}

test "an admin invites an instructor, demotes them, and disables them" with scenarios, test_tabs {
  play(() => {
    (office, since) = (signed_in("admin").open_tab("/account"), checkpoint())
    office.click("People")
    office.type("Their name", "ann")
    office.type("Their email", "ann@example.com")
    office.type("Their role", "instructor")
    office.click("Invite")
    anonymous().send(Server.reset.set_password(mailed_code("ann", since), "a-password"))

    ann = signed_in("ann")
    expect ann.send(Server.people.list()).size == 2
    office.click("Change ann@example.com")
    office.click("Make student")
    expect ann.send(Server.people.list()) fails e and e.kind is :forbidden
    office.click("Change ann@example.com")
    office.click("Disable")
    expect office.is_visible("student, disabled")
    expect ann.send(Server.people.list()) fails e and e.kind is :signed_out
  })
}

test "an instructor can't give a role, or change their equals or an admin" with scenarios {
  play(() => {
    ((ann, _), _) = (invited("ann", :instructor), invited("bo", :instructor))
    inviting = Server.people.invite("cy", "cy@example.com", :instructor)
    expect ann.send(inviting) fails e and e.kind is :forbidden
    for person in ann.send(Server.people.list()) {
      expect ann.send(Server.people.set_disabled(person.id, true)) fails e and e.kind is :forbidden
    }
  })
}

test "an admin can disable another, even the first, but not themselves" with scenarios {
  play(() => {
    ((ann, ann_id), first) = (invited("ann", :admin), signed_in("admin"))
    ann.send(Server.people.set_disabled(id_of(ann, "admin"), true))
    expect first.send(Server.people.list()) fails e and e.kind is :signed_out
    expect ann.send(Server.people.set_disabled(ann_id, true)) fails e and e.kind is :forbidden
  })
}

test "only an admin can disable or enable a student, even one in an instructor's own exam"
    with scenarios, test_tabs {
  play(() => {
    (class, _, bo, _) = even_trio(agreed: four_turns_of(10))
    (admin, instructors) = (signed_in("admin"), [invited("Jo", :instructor).0, copy class.ida])
    wait_until(1, "10:00")
    since = checkpoint()
    for instructor in instructors {
      expect instructor.send(Server.people.set_disabled(bo.id, true)) fails e
        and e.kind is :forbidden
      tab = instructor.open_tab("/people")
      expect tab.is_visible("bo@example.com") and tab.count(css("tbody button")) == 0
    }

    expect news(since, "ann").is_empty() and class.meeting_of(bo).is_open
    admin.send(Server.people.set_disabled(bo.id, true))
    expect news(since, "ann") == ["Bo can't meet for Statistics 101: Midterm."]
    for instructor in instructors {
      expect instructor.send(Server.people.set_disabled(bo.id, false)) fails e
        and e.kind is :forbidden
    }

    signing_in = Server.account.sign_in("bo@example.com", "a-password")
    expect anonymous().post_call(signing_in).status() != 200
    admin.send(Server.people.set_disabled(bo.id, false))
    expect anonymous().post_call(signing_in).status() == 200
  })
}

test "an instructor can invite a student and withdraw that, but isn't offered Disable"
    with scenarios, test_tabs {
  play(() => {
    tab = invited("Jo", :instructor).0.open_tab("/people")
    tab.type("Their name", "Di")
    tab.type("Their email", "di@example.com")
    tab.click("Invite")
    tab.click("Change di@example.com")
    expect tab.texts(css("[role=menuitem]")) == ["Withdraw invitation"]
    tab.click("Withdraw invitation")
    expect not tab.is_visible("di@example.com")
  })
}
