// What the first screen shows.
import server/backend { User }
import ./access
import ./exam { Details }
import ./mark { Mark }
import ./state { State }

pub data TaughtExam { key id: Text, details: Details, topics: Int, students: Int }

pub data JoinedExam {
  key id: Text,
  details: Details,
  marks: List<Mark?>,  // One for each topic.
}

export query taught(user: User, db: State) -> List<TaughtExam> {
  access.taught_exams(db, user).map(((id, saved)) => TaughtExam {
    id,
    details: saved.details,
    topics: saved.topics.size,
    students: db.marks.count_under(id),
  })
}

export query joined(user: User, db: State) -> List<JoinedExam> {
  access.joined_exam_ids(db, user).map(id => {
    me = access.student(db, user, id)
    JoinedExam {
      id,
      details: me.exam.details,
      marks: me.exam.topics.map(topic => me.mark(topic.id)),
    }
  })
}
