// What the first screen shows.
import server/backend { Now, User }
import ./access
import ./exam { Details }
import ./mark { Mark }
import ./meetings { OwnMeeting }
import ./state { State }

pub data TaughtExam { key id: Text, details: Details, topics: Int, students: Int }

pub data JoinedExam {
  key id: Text,
  details: Details,
  marks: List<Mark?>,  // One for each topic.
}

export query taught(user: User, db: State) -> List<TaughtExam> {
  access.taught_exams(db, user).map(((id, saved)) => TaughtExam {
    id,
    details: saved.details,
    topics: saved.topics.size,
    students: db.marks.count_under(id),
  })
}

export query joined(user: User, db: State) -> List<JoinedExam> {
  access.joined_exam_ids(db, user).map(id => {
    me = access.student(db, user, id)
    JoinedExam {
      id,
      details: me.exam.details,
      marks: me.exam.topics.map(topic => me.mark(topic.id)),
    }
  })
}

// The student's meetings for the exams that are still to come.
export query all_meetings(user: User, now: Now, db: State) -> List<OwnMeeting> {
  claim if succeeds {
    every shown in result { meetings.is_right(shown, db, user.id, now) }
  }

  access.joined_exam_ids(db, user).flat_map(id => {
    me = access.student(db, user, id)
    if me.exam.has_started(now) { [] } else { meetings.describe_all(db, me, now) }
  })
}
