// What an instructor sees of their class.
import fields
import server/backend { Tx, User }
import server/http
import ./access
import ./account
import ./meeting_mail
import ./roles { Role }
import ./state { database, State }

pub data TopicRow { id: Text, title: Text, needed: Int, understood: Int, can_explain: Int }
pub data StudentRow { id: Text, name: Text, marked: Int, email: Text }

pub TopicRow is fields.Fields
pub StudentRow is fields.Fields

pub data Overview {
  topics: List<TopicRow>,
  students: List<StudentRow>,
  meetings: Int,
  cleared: Int,
}

// What the State has of an Overview, which is all but the students' addresses.
data ClassRows { topics: List<TopicRow>, students: List<Enrolled>, meetings: Int, cleared: Int }
data Enrolled { id: Text, name: Text, marked: Int }

// Two students may have one name, but not one address. Those are kept with the accounts, which are
// read last so that they have everyone who has joined.
export query of_class(user: User, request: http.Request, exam_id: Text) -> Overview {
  class = database.read(request, db => without_addresses(db, user, exam_id))
  ClassRows { topics, students, meetings, cleared } = take class
  accounts = database.members()
  rows = students.map(it => StudentRow {
    id: it.id,
    name: it.name,
    marked: it.marked,
    email: accounts.get(it.id)?.name else panic("a student has an account"),
  })

  Overview { topics, students: rows, meetings, cleared }
}

fn without_addresses(db: State, user: User, exam_id: Str) -> ClassRows {
  claim succeeds
    == (user.role >= Role.instructor.rank() and db.exams.row(exam_id)?.instructor_id == user.id)

  me = access.instructor(db, user, exam_id)
  (meetings, cleared) = me.meeting_totals(db)
  students =
    me.roster(db).map(((id, marked)) => Enrolled { id, name: account.name_of(db, id), marked })
  ClassRows { topics: topic_rows(db, me), students, meetings, cleared }
}

fn topic_rows(db: State, me: access.Instructor) -> List<TopicRow> {
  var rows = List<TopicRow>()
  for i, tally in me.tallies(db) {
    topic = me.exam.topics[i]
    rows.push(TopicRow {
      id: topic.id,
      title: topic.title,
      needed: tally.needed,
      understood: tally.understood,
      can_explain: tally.can_explain,
    })
  }

  rows
}

export mutation remove_student(
  user: User,
  edit db: State,
  edit tx: Tx,
  exam_id: Text,
  student_id: Text,
) {
  lost = access.instructor(db, user, exam_id).students_appointments(db, student_id, tx.now)
  meeting_mail.tell_of_removal(edit db, edit tx, student_id, lost)
  db.remove_student(exam_id, student_id)
}
