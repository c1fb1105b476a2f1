// What the first screen shows.
import server/backend { User }
import ./access
import ./exam { Details }
import ./state { State }

pub data TaughtExam { key id: Text, details: Details }

export query taught(user: User, db: State) -> List<TaughtExam> {
  access.taught_exams(db, user).map(((id, saved)) => TaughtExam { id, details: saved.details })
}
