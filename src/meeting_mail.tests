import server/scenarios { anonymous, Checkpoint, checkpoint, last_as_reply, wait }
import ./account { mailed_code, signed_in }
import ./helpers { new_pair }
import ./main { play }
import ./invitations
import ./people { id_of }

with scenarios

fn newest_mail(since: Checkpoint, name: Str) -> List<Text> {
  wait(5s)
  last_as_reply(since.outgoing_calls("MAIL {name}@example.com")).body
    .lines()
    .map(line => Text(line))
}

test "each step is mailed to the other person, with a link to the meeting" {
  play(() => {
    ((class, ann, bo), since) = (new_pair(), checkpoint())
    class.invite(ann, bo)
    lines = newest_mail(since, "bo")
    expect lines[0] == "Ann has suggested a time to trade topics for Statistics 101: Midterm."
    expect lines[2]
      == "https://app.example/exams/{class.id}/meetings/{class.meeting_of(bo).terms.id}"

    class.accept(bo)
    expect newest_mail(since, "ann")[0] == "Bo has agreed to meet for Statistics 101: Midterm."
    ann.client.send(Server.invitations.call_off(class.seen_by(ann)))
    expect newest_mail(since, "bo")[0] == "Ann can't meet for Statistics 101: Midterm."
  })
}

test "a name can't add lines of its own to a mail" {
  play(() => {
    ((class, _, bo), since) = (new_pair(), checkpoint())
    name: Text = "Sign in:{each("\n\n", "\r\n", "\u{2028}")}evil.example\n"
    anonymous().send(Server.account.join(name, "mal@example.com", "a-password", none))
    code = mailed_code("mal", since)
    anonymous().send(Server.account.join(name, "mal@example.com", "a-password", code))

    mal = helpers.Student { client: signed_in("mal"), id: id_of(class.ida, "mal") }
    class.enroll(mal, "+++???")
    class.invite(mal, bo)
    expect newest_mail(since, "bo")[0]
      == "Sign in: evil.example has suggested a time to trade topics for Statistics 101: Midterm."
  })
}

test "inviting someone over and over doesn't fill their inbox" {
  play(() => {
    ((class, ann, bo), since) = (new_pair(), checkpoint())
    for _ in 0..5 {
      class.invite(ann, bo)
      ann.client.send(Server.invitations.call_off(class.seen_by(ann)))
    }

    wait(10m)
    expect since.outgoing_calls("MAIL bo@example.com").size == 2
    class.invite(ann, bo)
    wait(5s)
    expect since.outgoing_calls("MAIL bo@example.com").size == 3
  })
}
