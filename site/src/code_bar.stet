// The code that an instructor gives to their class.
import browser
import icons { Icon }
import widgets/dialog
import widgets/toasts
import ../../src/exams

pub view CodeBar(exam_id: Text, code: Text) {
  fn copy_link() {
    link = "{window.origin}/join/{code}"
    if await Clipboard.write(link) {
      toasts.show("The link is copied.", kind: :success)
    } else {
      toasts.show("The link couldn't be copied. It's {link}", kind: :warning, duration: 0s)
    }
  }

  fn replace_code() {
    is_sure = await dialog.confirm(
      "Replace this code?",
      detail: "The old code and link will stop working. Students who have joined will stay.",
      accept: "Replace code",
    )
    if is_sure { await Server.exams.replace_code(exam_id) }
  }

  <div class="card row">
    <p class="muted">"Students join with"</p>
    <strong class="code">{code}</strong>
    <div class="row end">
      <button on.click={await copy_link()}><Icon name={icons.link}/>"Copy link"</button>
      <button class="ghost" on.click={await replace_code()}>"New code"</button>
    </div>
  </div>
}
