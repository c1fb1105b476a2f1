import ./mark { Mark }

test "the count is how many times two students can each cross off a topic" (
  pairs: List<(Mark?, Mark?)>,
) {
  var topics = List<Topic>(), ann = Map<Text, Mark>(), bo = Map<Text, Mark>()
  var balance = 0, trades = 0
  for i, (anns, bos) in pairs {
    topics.push(Topic { id: "{i}", title: "A topic" })
    if anns is some(chosen) { ann["{i}"] = chosen }
    if bos is some(chosen) { bo["{i}"] = chosen }

    // A lesson completes a trade if it pays one back.
    lesson = match (anns, bos) {
      (some(:can_explain), some(:needed)) => 1
      (some(:needed), some(:can_explain)) => -1
      else => 0
    }

    if lesson * balance < 0 { trades += 1 }
    balance += lesson
  }

  expect overlap(topics, ann, bo).trade_count() == trades
}

test "a tie goes by name, whatever its case or accents" {
  topic = Topic { id: "1", title: "A topic" }
  tied = ["Zoe", "Ömer", "bo", "Émile", "Fay", "Ann"].map(name => Match {
    id: name,
    name,
    overlap: Overlap { gives: [topic], gets: [topic] },
  })

  expect rank(tied).map(it => it.name) == ["Ann", "bo", "Émile", "Fay", "Ömer", "Zoe"]
}
