import calls { Edit }
import server/access_test { Customer }
import server/scenarios { anonymous, TestClient }
import server/two_worlds
import ./account { joined, signed_in }
import ./exam { Details }
import ./helpers { Class, midterm, new_class, new_pair, Student, tomorrow }
import ./meeting { Plan }
import ./main { play }
import ./people { id_of, invited }
import ./exams
import ./topics
import ./enrollment
import ./marks
import ./invitations
import ./turns

// This fails if a user can see or change what's another's, or use what's only for staff. It finds
// each export by itself.
test "each route keeps users apart" with scenarios {
  set_time_limit(5m)
  access_test.run(play, set_up_users, [
    :shared("/_calls/account/join"),
    :shared("/_calls/reset/*"),
    :shared_input("/_calls/enrollment/preview /_calls/enrollment/join", "code"),
  ])
}

// The test above lets a `:shared` route send anything. Each of these plays a scene twice, changing
// only a secret, and fails if any route then sends an outsider something different.
test "only staff can tell what a member's email address is" with scenarios {
  set_time_limit(5m)
  two_worlds.run(play, worlds => {
    (admin, (bo, _)) = (signed_in("admin"), invited("bo"))
    _ = worlds.secretly_either(
      owner: admin,
      outsiders: [bo, anonymous()],
      () => admin.post_call(Server.people.invite("Ann", "ann@example.com", :student)),
      () => admin.post_call(Server.people.invite("Ann", "amy@example.com", :student)),
    )
  })
}

test "neither the instructor nor a classmate with no trade can tell who needs a topic"
    with scenarios {
  set_time_limit(5m)
  two_worlds.run(play, worlds => {
    class = new_class()
    (ann, bo, cy) =
      (class.student("Ann", "=+?..."), class.student("Bo", "=....."), class.student("Cy", "+?+..."))

    // Cy had a trade with Ann for long enough to invite her, and could still teach her Means.
    class.invite(cy, ann)
    class.mark(ann, "Variance", :understood)
    _ = worlds.secretly_either(
      owner: ann.client,
      outsiders: [copy class.ida, copy cy.client],
      () => ann.client.post_call(Server.marks.set(class.topic("Means").id, class.id, :needed)),
      () => bo.client.post_call(Server.marks.set(class.topic("Means").id, class.id, :needed)),
    )
  })
}

test "nobody else can tell where a pair will meet" with scenarios {
  set_time_limit(5m)
  two_worlds.run(play, worlds => {
    (class, ann, bo) = new_pair()
    elsewhere = Plan { ..tomorrow(), place: "The cafe" }
    _ = worlds.secretly_either(
      owner: ann.client,
      outsiders: [copy class.ida, class.student("Cy", "???+++").client],
      () => ann.client.post_call(Server.invitations.invite(class.id, bo.id, tomorrow())),
      () => ann.client.post_call(Server.invitations.invite(class.id, bo.id, elsewhere)),
    )
  })
}

// List what a lower role may use after `except`, so that a route that's added later is refused too.
const only_for_admins = """
  /_calls/people/* except /_calls/people/list /_calls/people/invite /_calls/people/withdraw
  /_calls/people/set_disabled
  """

// This is called for each of two users, on one server. If the test can't make an export work, it
// prints a line to add here, and a release waits for that.
fn set_up_users(name: Str) -> Customer {
  (user, signed_out, admin) = (joined(name), joined("old-{name}"), signed_in("admin"))
  expect signed_out.post("/_calls/sign_out", "").status() == 204
  ((clerk, _), (leaver, leaver_id)) =
    (invited("clerk-{name}", :instructor), invited("left-{name}", :instructor))
  partner = set_up_exam(name, admin, user)
  Customer {
    people: [user, partner],
    staff: [copy admin, copy clerk],  // They may see every user's data.
    staff_only: ["/_calls/people/*", "/_calls/exams/*", "/_calls/topics/*", "/_calls/overview/*"],
    refused: [(signed_out, "/_calls/account/my_name"), (clerk, only_for_admins)],
    leavers: [(leaver, admin.new_call(Server.people.set_disabled(leaver_id, true)))],
  }
}

// Puts the user in an exam of their own, with a canceled meeting, a held one and a proposed one.
// Returns their partner.
fn set_up_exam(name: Str, admin: TestClient, user: TestClient) -> TestClient {
  id = admin.send(Server.exams.create(Details { ..midterm(), title: "{name}'s exam" }))
  admin.send(Server.topics.add(id, "{name}'s first\n{name}'s second"))
  own = admin.send(Server.exams.one(id))
  admin.send(Server.topics.move(id, own.topics[1].id, own.topics[0].id))
  class = Class { ida: admin, id, code: own.code, topics: own.topics }

  _ = user.send(Server.enrollment.preview(own.code))
  (host, guest) =
    (Student { client: user, id: id_of(admin, name) }, class.student("partner-{name}", "?+"))
  class.enroll(host, "+?")
  class.invite(host, guest)
  user.send(Server.invitations.call_off(class.seen_by(host)))

  class.invite(host, guest)
  class.accept(guest)
  user.send(Server.turns.lay_out_again(class.seen_by(host)))
  user.send(Server.turns.start_now(class.seen_by(host)))
  class.answer(host, "{name}'s second", :needed)

  class.invite(host, guest)
  moving = Edit.of(tomorrow(), Plan { ..tomorrow(), place: "{name}'s room" })
  _ = user.send(Server.invitations.suggest(id, class.meeting_of(host).terms.id, moving))
  guest.client
}
