// Who may see and do what. Queries and mutations get their rows from these functions, and don't
// test the user themselves.
import server/backend { User }
import ./exam { Exam }
import ./roles { Role }
import ./state { State }

// ## Instructors

// The exams that the user has set, with their ids. Someone who has lost the role gets none.
pub fn taught_exams(db: State, user: User) -> List<(Text, Exam)> {
  if user.role < Role.instructor.rank() { return [] }
  db.exams.all_with_key(it => it.instructor, user.id).to_list()
}
