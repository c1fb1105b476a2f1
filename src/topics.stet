// How an instructor lists an exam's topics.
import calls { Edit, Seen }
import unicode
import server/backend { Tx, User }
import ./access
import ./agenda
import ./exam { Exam, max_topics, Title, Topic }
import ./state { State }
import ./troubles

// Adds a topic for each line, so that a whole syllabus can be pasted.
export mutation add(user: User, edit db: State, edit tx: Tx, exam_id: Text, lines: Text) {
  var saved = access.own_exam(db, user, exam_id)
  titles = read_titles(lines)
  if saved.topics.size + titles.size > max_topics {
    fail calls.invalid("An exam can have up to {max_topics} topics.", field: "lines")
  }

  spec was = saved
  for title in titles {
    invariant if exam.have_distinct_ids(was.topics) { exam.have_distinct_ids(saved.topics) }
    invariant identical(saved, Exam { ..was, topics: saved.topics })
    invariant every id: Text {
      if was.topics.any(it => it.id == id) {
        saved.topics.any(it => it.id == id)
      } else {
        not (saved.topics.any(it => it.id == id) and was.removed.has(id))
      }
    }

    topic = Topic { id: tx.new_id(), title }
    if saved.topic(topic.id) is not none or saved.removed.has(topic.id) {
      panic("a new id has never been used")
    }

    check_is_distinct(saved, topic)
    saved.topics.push(topic)
  }

  prove agenda.notes_removals(was, saved, tx.now)
  db.put_exam(exam_id, saved)
}

export mutation rename(
  user: User,
  edit db: State,
  exam_id: Text,
  topic_id: Text,
  change: Edit<Title>,
) -> Title {
  var saved = access.own_exam(db, user, exam_id)
  at = position_of(saved, topic_id)
  title = change.over(saved.topics[at].title)
  check_is_distinct(saved, Topic { id: topic_id, title })
  saved.topics[at].title = title
  db.put_exam(exam_id, saved)
  title
}

// Puts a topic before another, or else at the end.
export mutation move(user: User, edit db: State, exam_id: Text, topic_id: Text, before: Text?) {
  var saved = access.own_exam(db, user, exam_id)
  spec was = saved
  topic = saved.topics.remove(position_of(saved, topic_id))
  at = if before is some(next_id) { position_of(saved, next_id) } else { saved.topics.size }
  saved.topics.insert(at, topic)
  prove is_permutation(saved.topics, was.topics)
  prove every now: Moment { agenda.notes_removals(was, saved, now) }
  db.put_exam(exam_id, saved)
}

export mutation remove(user: User, edit db: State, edit tx: Tx, exam_id: Text, seen: Seen<Topic>) {
  me = access.instructor(db, user, exam_id)
  var saved = copy me.exam
  removed = saved.topics.remove(position_of(saved, seen.value.id))
  seen.check_unchanged(removed)
  saved.removed[removed.id] = tx.now
  troubles.watch_turns(edit db, edit tx, me, draft => draft.put_exam(exam_id, saved))
}

fn read_titles(lines: Str) -> List<Title> {
  var titles = List<Title>()
  for line in lines.lines() {
    text = Text(unicode.trim(line))
    if text.is_blank() { continue }
    title =
      Title.of(text) else fail calls.invalid("Keep each topic to 80 characters.", field: "lines")
    titles.push(title)
  }

  if titles.is_empty() {
    fail calls.invalid("Enter at least one topic.", field: "lines")
  }

  titles
}

fn check_is_distinct(saved: Exam, topic: Topic) {
  key = unicode.name_key(topic.title)
  if saved.topics.any(other => other.id != topic.id and unicode.name_key(other.title) == key) {
    fail calls.invalid("“{topic.title}” would be on the list twice.")
  }
}

fn position_of(saved: Exam, topic_id: Str) -> Int {
  saved.topics.find_where(topic => topic.id == topic_id)
    else fail calls.not_found("That topic has been removed.")
}
