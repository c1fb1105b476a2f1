// The students who have joined an exam.
import extra/data_table { DataTable }
import widgets/dialog
import ../../src/overview { StudentRow }

pub view Roster(exam_id: Text, students: List<StudentRow>, topics: Int) {
  live columns = [
    data_table.column("name", "Student", cell_class: "wrap", also_shows: ["email"]),
    data_table.column("marked", "Topics marked", numeric: true, searchable: false),
    data_table.actions_column("Actions", width: 120),
  ]
  live table = data_table.table(students, student => student.id, @columns, default_sort: "name")

  <DataTable
    table={@table}
    label="Students"
    empty="Nobody has joined yet. Give your class the code above."
  >
    view cell(student, field) {
      match field {
        "name" => <div>
          <div>{student.name}</div>
          <div class="muted">{student.email}</div>
        </div>
        "marked" => "{student.marked} of {topics}"
        else => <button
          class="ghost small"
          aria-label="Remove {in_full(student)}"
          on.click={await remove(exam_id, student)}
        >
          "Remove"
        </button>
      }
    }
  </DataTable>
}

fn in_full(student: StudentRow) -> Text { "{student.name} ({student.email})" }

fn remove(exam_id: Text, student: StudentRow) {
  is_sure = await dialog.confirm(
    "Remove {in_full(student)}?",
    detail: "Their marks and meetings will be deleted. To keep them from joining again, replace the code too.",
    accept: "Remove student",
    is_destructive: true,
  )
  if is_sure { await Server.overview.remove_student(exam_id, student.id) }
}
