import calls { Edit }
import server/access_test { Customer }
import server/scenarios { anonymous, TestClient }
import server/two_worlds
import ./account { joined, signed_in }
import ./exam { Details }
import ./helpers {
  Class, even_trio, four_turns_of, midterm, new_class, set_exam, Student, uneven_pair,
}
import ./meeting { Plan }
import ./main { play }
import ./people { id_of, invited }
import ./exams
import ./topics
import ./enrollment
import ./home
import ./marks
import ./invitations
import ./stars

// This fails if a user can see or change what's another's, or use what's only for staff. It finds
// each export by itself.
test "each route keeps users apart" with scenarios {
  set_time_limit(5m)
  access_test.run(play, set_up_users, [
    :shared("/_calls/account/join"),
    :shared("/_calls/reset/*"),
    :shared_input("/_calls/enrollment/preview /_calls/enrollment/join", "code"),
  ])
}

// Above, staff may see everyone's data. Here each customer is an instructor with a class of their
// own.
test "each route keeps instructors and their classes apart" with scenarios {
  set_time_limit(5m)
  access_test.run(play, set_up_instructors, [
    :shared("/_calls/account/join /_calls/reset/* /_calls/people/*"),
    :shared_input("/_calls/enrollment/preview /_calls/enrollment/join", "code"),
  ])
}

// The tests above let a `:shared` route send anything. Each of these plays a scene twice, changing
// only a secret, and fails if any route then sends an outsider something different.
test "only staff can tell what a member's email address is" with scenarios {
  set_time_limit(5m)
  two_worlds.run(play, worlds => {
    (admin, class) = (signed_in("admin"), new_class())
    (bo, cy) = (class.student("Bo", "+?...."), class.student("Cy", "?+...."))
    _ = worlds.secretly_either(
      owner: admin,
      outsiders: [copy bo.client, anonymous()],
      () => admin.post_call(Server.people.invite("Ann", "ann@example.com", :student)),
      () => admin.post_call(Server.people.invite("Ann", "amy@example.com", :student)),
    )

    probe(class, bo, cy)
    class.call_off(bo)
    class.invite(bo, cy, four_turns_of(15))
    class.accept(cy)
    class.update_agenda(bo)
    class.start_now(bo)
    class.answer(bo, "Variance", :needed)
    class.undo(bo, "Variance")
  })
}

test "neither the instructor nor a classmate with no trade can tell who needs a topic"
    with scenarios {
  set_time_limit(5m)
  two_worlds.run(play, worlds => {
    class = new_class()
    (ann, bo, cy) =
      (class.student("Ann", "=+?..."), class.student("Bo", "=....."), class.student("Cy", "+?+..."))

    // Cy had a trade with Ann for long enough to invite her, and could still teach her Means.
    class.invite(cy, ann, four_turns_of(15))
    class.mark(ann, "Variance", :understood)
    _ = worlds.secretly_either(
      owner: ann.client,
      outsiders: [copy class.ida, copy cy.client],
      () => ann.client.post_call(Server.marks.set(class.topic("Means").id, class.id, :needed)),
      () => bo.client.post_call(Server.marks.set(class.topic("Means").id, class.id, :needed)),
    )

    // A refusal could say which of the two Cy could teach.
    for other in [ann.id, bo.id] {
      _ = cy.client.post_call(Server.invitations.invite(class.id, other, four_turns_of(15)))
    }

    suggest_elsewhere(class, cy.client, class.meeting_of(cy).terms.id)
    probe(class, cy, class.student("Di", ".+?..."))
  })
}

test "nobody else can tell where a pair will meet" with scenarios {
  set_time_limit(5m)
  two_worlds.run(play, worlds => {
    (class, ann, bo) = uneven_pair()
    elsewhere = Plan { ..four_turns_of(15), place: "The cafe" }
    cy = class.student("Cy", "???+++")
    _ = worlds.secretly_either(
      owner: ann.client,
      outsiders: [copy class.ida, copy cy.client],
      () => ann.client.post_call(Server.invitations.invite(class.id, bo.id, four_turns_of(15))),
      () => ann.client.post_call(Server.invitations.invite(class.id, bo.id, elsewhere)),
    )

    // An edit that starts from a wrong guess at the plan is usually refused with the real one.
    for outsider in [copy class.ida, copy cy.client] {
      suggest_elsewhere(class, outsider, class.meeting_of(ann).terms.id)
    }

    probe(class, cy, ann)
  })
}

test "nobody can tell what a student has starred, unless they have a plan with them"
    with scenarios {
  set_time_limit(5m)
  two_worlds.run(play, worlds => {
    (class, ann, _, cy) = even_trio()
    _ = worlds.secretly_either(
      owner: ann.client,
      outsiders: [copy class.ida, copy cy.client],
      () => ann.client.post_call(Server.stars.set(class.topic("Tests").id, class.id, true)),
      () => ann.client.post_call(Server.stars.set(class.topic("Sampling").id, class.id, true)),
    )

    probe(class, cy, class.student("Di", "+++???"))
  })
}

test "a partner can tell that a student isn't free, but not whom they're meeting" with scenarios {
  set_time_limit(5m)
  two_worlds.run(play, worlds => {
    (class, ann, bo, cy) = even_trio()
    di = class.student("Di", "???+++")
    for guest in [copy bo, copy cy, copy di] { class.invite(ann, guest, four_turns_of(15)) }
    (by_bo, by_di) = (class.seen_by(bo), class.seen_by(di))
    _ = worlds.secretly_either(
      owner: ann.client,
      outsiders: [copy cy.client],
      () => bo.client.post_call(Server.invitations.accept(by_bo)),
      () => di.client.post_call(Server.invitations.accept(by_di)),
    )

    _ = cy.client.post_call(Server.invitations.accept(class.seen_by(cy)))
    suggest_elsewhere(class, cy.client, class.meeting_of(cy).terms.id)
    probe(class, cy, class.student("Ed", "+++???"))
  })
}

// Makes the calls for which two_worlds can't find arguments by itself.
fn probe(class: Class, outsider: Student, partner: Student) {
  // Ida can't preview her own exam, so the admin sets another.
  admin = signed_in("admin")
  other = admin.send(Server.exams.one(admin.send(Server.exams.create(midterm()))))
  _ = class.ida.send(Server.enrollment.preview(other.code))
  _ = outsider.client.send(Server.enrollment.preview(class.code))
  class.invite(outsider, partner, four_turns_of(15))
  suggest_elsewhere(class, outsider.client, class.meeting_of(outsider).terms.id)
}

fn suggest_elsewhere(class: Class, client: TestClient, meeting_id: Str) {
  moving = Edit.of(four_turns_of(15), Plan { ..four_turns_of(15), place: "The pub" })
  _ = client.post_call(Server.invitations.suggest(class.id, meeting_id, moving))
}

// List what a lower role may use after `except`, so that a route that's added later is refused too.
const only_for_admins = """
  /_calls/people/* except /_calls/people/list /_calls/people/invite /_calls/people/withdraw
  """

// This is called for each of two users, on one server. If the test can't make an export work, it
// prints a line to add here, and a release waits for that.
fn set_up_users(name: Str) -> Customer {
  (user, signed_out, admin) = (joined(name), joined("old-{name}"), signed_in("admin"))
  expect signed_out.post("/_calls/sign_out", "").status() == 204
  ((clerk, _), (leaver, leaver_id)) =
    (invited("clerk-{name}", :instructor), invited("left-{name}", :instructor))
  partner = set_up_exam(name, admin, user)
  Customer {
    people: [user, partner],
    staff: [copy admin, copy clerk],  // They may see every user's data.
    staff_only: ["/_calls/people/*", "/_calls/exams/*", "/_calls/topics/*", "/_calls/overview/*"],
    refused: [(signed_out, "/_calls/account/my_name"), (clerk, only_for_admins)],
    leavers: [(leaver, admin.new_call(Server.people.set_disabled(leaver_id, true)))],
  }
}

// The instructor also takes a colleague's exam, so that every query has something to show them.
fn set_up_instructors(name: Str) -> Customer {
  ((instructor, _), (colleague, _)) =
    (invited(name, :instructor), invited("colleague-{name}", :instructor))
  pupil = joined("pupil-{name}")
  pupils_partner = set_up_exam("pupil-{name}", instructor, pupil)
  partner = set_up_exam(name, colleague, instructor)

  own = instructor.send(Server.exams.one(instructor.send(Server.home.taught())[0].id))
  renaming = Edit<exam.Title>.of(own.topics[0].title, "{name}'s renamed")
  _ = instructor.send(Server.topics.rename(own.id, own.topics[0].id, renaming))
  Customer { people: [instructor, partner, pupil, pupils_partner] }
}

// Puts the user in an exam of their own, with a canceled meeting, a held one and a proposed one.
// Returns their partner.
fn set_up_exam(name: Str, instructor: TestClient, user: TestClient) -> TestClient {
  details = Details { ..midterm(), title: "{name}'s exam" }
  class = set_exam(instructor, details, "{name}'s first\n{name}'s second")
  instructor.send(Server.topics.move(class.id, class.topics[1].id, class.topics[0].id))

  _ = user.send(Server.enrollment.preview(class.code))
  (host, guest) =
    (Student { client: user, id: id_of(instructor, name) }, class.student("partner-{name}", "?+"))
  class.enroll(host, "+?")
  class.star(host, "{name}'s second")
  class.invite(host, guest, four_turns_of(15))
  class.call_off(host)

  class.invite(host, guest, four_turns_of(15))
  class.accept(guest)
  class.update_agenda(host)
  class.start_now(host)
  class.answer(host, "{name}'s second", :needed)
  class.undo(host, "{name}'s second")
  class.answer(host, "{name}'s second", :needed)

  class.invite(host, guest, four_turns_of(15))
  class.suggest(host, Plan { ..four_turns_of(15), place: "{name}'s room" })
  guest.client
}
