// Joining an exam, by typing its code or by following its link.
import router
import ../../src/enrollment
import ./exam_heading { ExamHeading }
import ./layout { NarrowShell }

fn join(code: Text) {
  exam_id = await Server.enrollment.join(code)
  router.push("/exams/{exam_id}")
}

pub view JoinForm() {
  <form on.submit={await join(form)}>
    <hgroup>
      <h2>"Join an exam"</h2>
      <p>"Enter the code from your instructor."</p>
    </hgroup>
    <div>
      <input
        name="code"
        aria-label="Exam code"
        placeholder="7KQ2-MXPD"
        autocomplete="off"
        autocapitalize="characters"
        required
      />
    </div>
    <button>"Join exam"</button>
  </form>
}

view JoinScreen(code: Text) at "/join/{code}" in NarrowShell {
  live preview = await Server.enrollment.preview(code)

  <div class="card stack">
    <ExamHeading details={@preview.details}/>
    <p>
      "{@preview.instructor} has listed the topics. Mark the ones that you can explain and the ones that you need, and see who you could trade with."
    </p>
    <button class="primary" on.click={await join(code)}>"Join exam"</button>
  </div>
}
