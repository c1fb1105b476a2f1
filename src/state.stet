// What the server saves, and the rules that it follows. Rows are held in memory, and each change is
// synced to a log on disk before the reply is sent.
import server/members
import server/private_rows { Private }
import server/saved_state
import server/store
import ./exam { Exam }
import ./mark { Marks }
import ./roles { Role }

// A form shows the message that follows each `where`.
pub type UserName = Text
  where not it.is_blank() and it.char_count() <= 100, "Enter a name of up to 100 characters."

pub type State {
  // By user id. Show these to others, and not email addresses.
  pub names: store.Table<Text, UserName> = store.Table(),
  pub disabled_since: store.Table<Text, Moment> = store.Table(),                    // by user id
  pub exams: store.Table<Text, Exam, store.InMemory, ExamIndexes> = store.Table(),  // by id

  // By exam and student. Having a row here is what it means to have joined an exam. Each row's
  // owner is its exam, since classmates' marks have to be compared.
  pub marks: store.Table<(Text, Text), Private<Marks>, store.InMemory, MarkIndexes> = store.Table(),
}

pub State is store.Tables

pub data ExamIndexes { instructor: store.Index<Text>, code: store.Index<Text> }

pub ExamIndexes is store.Indexes<Text, Exam> {
  fn add_keys(edit self, _id: Text, saved: Exam) {
    @instructor.add(saved.instructor_id)
    @code.add_unique(saved.code)
  }
}

pub data MarkIndexes { student: store.Index<Text> }

pub MarkIndexes is store.Indexes<(Text, Text), Private<Marks>> {
  fn add_keys(edit self, key: (Text, Text), _row: Private<Marks>) { @student.add(key.1) }
}

pub const database = saved_state.Database<State>.new()

// Users sign in with an email address that they've shown is theirs. Their session is in a cookie.
pub const store_options: saved_state.Options = saved_state.Options {
  members: members.Options {
    token_transport: :cookie,
    names: :confirmed_emails,
    // So that an admin who leaves can be removed by another. Any admin can then demote or disable
    // the rest, so say that in your README.
    top_role: Role.admin.rank(),
  },
}

pub State is saved_state.Stored {
  keeps_members = true
  keeps_jobs = true
  staff_role = Role.instructor.rank()  // The lowest rank for an export that takes `Staff`.

  // This runs after every change, whichever mutation, job or sign-up made it. If a rule is broken,
  // nothing is saved.
  fn rules(before: State, after: State, edit tx: saved_state.Tx) {
    State { names, disabled_since, exams, marks } = after
    is_instructor = tx.role >= Role.instructor.rank()

    only_own_name = names.all_changes(before.names, (member_id, _, _) => member_id == tx.user_id)
    tx.guard_rule("only staff can set someone else's name", only_own_name or is_instructor)

    nobody_disabled = disabled_since.all_changes(before.disabled_since, (_, _, _) => false)
    tx.guard_rule("only staff can disable someone", nobody_disabled or is_instructor)

    only_own_exams = exams.all_old_rows(before.exams, saved => saved.instructor_id == tx.user_id)
      and exams.all_new_values(
        before.exams,
        saved => saved.instructor_id,
        id => id == tx.user_id and is_instructor,
      )
    kept_own_exams =
      tx.keeps_rule("only an instructor has exams, and only they can change them", only_own_exams)
    proved require kept_own_exams

    // An instructor can take a student out of their exam, but can't save a mark for them.
    only_own_marks = marks.all_changes(before.marks, (key, _, new_row) => {
      key.1 == tx.user_id or (new_row is none and before.is_set_by(key.0, tx.user_id))
    })

    kept_own_marks = tx.keeps_rule("only the learner can mark a topic", only_own_marks)
    proved require kept_own_marks
  }
}

fn State.is_set_by(self, exam_id: Str, user_id: Str) -> Bool {
  @exams.get(exam_id) is some(saved) and saved.instructor_id == user_id
}

pub fn State.remove_student(edit self, exam_id: Str, student_id: Str) {
  @marks.remove((exam_id, student_id))
}

pub fn State.remove_exam(edit self, exam_id: Str) {
  for key in @marks.all().under(exam_id).keys() { @marks.remove(key) }
  @exams.remove(exam_id)
}
