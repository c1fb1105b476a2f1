// Who may see and do what. Queries and mutations get their rows from these functions, and don't
// test the user themselves.
import calls
import server/backend { Staff, User }
import ./exam { Exam }
import ./roles { Role }
import ./state { State }

// A stranger is told the same as for an exam that never existed.
const no_such_exam = "That exam has been deleted, or you aren't in it."

// ## Instructors

pub fn own_exam(db: State, staff: Staff, exam_id: Str) -> Exam {
  claim if succeeds { result.instructor_id == staff.id }

  if db.exams.get(exam_id) is some(saved) and saved.instructor_id == staff.id { return saved }
  fail calls.not_found(no_such_exam)
}

// The exams that the user has set, with their ids. Someone who has lost the role gets none.
pub fn taught_exams(db: State, user: User) -> List<(Text, Exam)> {
  if user.role < Role.instructor.rank() { return [] }
  db.exams.all_with_key(it => it.instructor, user.id).to_list()
}
