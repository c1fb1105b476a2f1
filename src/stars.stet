// The few topics that a student needs most.
import calls
import server/backend { User }
import ./access
import ./mark { max_stars, Stars }
import ./state { State }

// The topic comes first, since the page finds a call that's being saved by its first argument.
export mutation set(user: User, edit db: State, topic_id: Text, exam_id: Text, is_starred: Bool) {
  // It sets that star, and leaves the student's others alone.
  claim if succeeds {
    db.exams.row(exam_id) is some(saved) and every topic in saved.topics {
      db.is_starred(exam_id, user.id, topic.id)
        == if topic.id == topic_id {
          is_starred
        } else {
          (old db).is_starred(exam_id, user.id, topic.id)
        }
    }
  }

  me = access.student(db, user, exam_id)
  if me.exam.topic(topic_id) is none {
    fail calls.not_found("Your instructor has removed that topic.")
  }

  var starred = me.stars(db).filter(id => id != topic_id)
  if is_starred {
    if me.mark(topic_id) != :needed {
      fail calls.invalid("You can only star a topic that you need.")
    }

    starred.push(topic_id)
  }

  stars = Stars.of(starred)
    else fail calls.invalid("You can star up to {max_stars} topics. Take a star off another first.")
  db.put_stars(exam_id, me.id, stars)
}
