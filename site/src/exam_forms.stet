// The dialogs in which an instructor names an exam and sets its date.
import editing { Draft }
import router
import widgets/dialog
import ../../src/exam { Details }
import ../../src/exams
import ./layout { Field }

pub view NewExamDialog(on.close) {
  var draft = Draft<Details>.blank()

  <dialog.Dialog aria-label="Create an exam" on.close={on.close()}>
    <form
      edits={edit @draft}
      key={1}
      on.submit={
        id = await Server.exams.create(form)
        router.push("/teach/{id}")
      }
    >
      <h2>"Create an exam"</h2>
      <DetailsFields details={edit @draft}/>
      <footer>
        <button type="button" on.click={on.close()}>"Cancel"</button>
        <button class="primary">"Create"</button>
      </footer>
    </form>
  </dialog.Dialog>
}

pub view EditExamDialog(exam_id: Text, details: Details, on.close) {
  var draft = Draft.of(details)

  <dialog.Dialog aria-label="Edit this exam" on.close={on.close()}>
    <form
      edits={edit @draft}
      key={exam_id}
      on.submit={
        await Server.exams.update(exam_id, form)
        on.close()
      }
    >
      <h2>"Edit this exam"</h2>
      <DetailsFields details={edit @draft}/>
      <footer>
        <button type="button" on.click={on.close()}>"Cancel"</button>
        <button class="primary">"Save"</button>
      </footer>
    </form>
  </dialog.Dialog>
}

view DetailsFields(edit details: Draft<Details>) {
  <Field label="Course" value={edit @details.course} placeholder="Statistics 101" required/>
  <Field label="Exam" value={edit @details.title} placeholder="Midterm" required/>
  <Field label="Date and time" type="datetime-local" value={edit @details.starts} required/>
}
