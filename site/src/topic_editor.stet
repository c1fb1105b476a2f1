// Where an instructor adds, renames, reorders and removes topics.
import calls
import editing { Draft }
import icons { Icon }
import extra/sortable { Sortable }
import widgets/dialog
import ../../src/exam { Topic }
import ../../src/topics

pub view TopicEditor(exam_id: Text, listed: List<Topic>) {
  // A row stays where it was dropped while that's being saved.
  live shown = match Server.topics.move.pending_for(exam_id) {
    some(move) => with_move(listed, move.topic_id, move.before)
    none => listed
  }

  <div class="with-aside">
    if listed.is_empty() {
      <p class="empty">"There are no topics yet. List what the exam will cover."</p>
    } else {
      <div class="stack">
        <p class="muted">"Agendas follow this order, so drag the foundations to the top."</p>
        <Sortable
          items={@shown}
          id={topic => topic.id}
          name={topic => topic.title}
          label="Topics in order"
          class="topic-order"
          by_handle_only={true}
          on.move={Server.topics.move(exam_id, value.id, value.before)}
        >
          view row(topic) { <TopicRow exam_id={exam_id} topic={topic}/> }
        </Sortable>
      </div>
    }
    <NewTopicsForm exam_id={exam_id}/>
  </div>
}

fn with_move(take listed: List<Topic>, topic_id: Str, before: Text?) -> List<Topic> {
  from = listed.find_where(topic => topic.id == topic_id) else return listed
  moved = listed.remove(from)
  listed.insert(listed.find_where(topic => before == topic.id) else listed.size, moved)
  listed
}

view NewTopicsForm(exam_id: Text) {
  <form
    class="card"
    on.submit={
      await Server.topics.add(exam_id, form)
      form.reset()
    }
  >
    <div>
      <label>"New topics" <textarea name="lines" rows="5" required></textarea></label>
    </div>
    <small class="muted">
      "Put one on each line. A good topic takes about ten minutes to explain."
    </small>
    <button class="primary">"Add topics"</button>
  </form>
}

view TopicRow(exam_id: Text, topic: Topic) {
  live decision = calls.deciding_on(topic)
  var is_renaming = false

  fn remove() {
    is_sure = await dialog.confirm(
      "Remove “{topic.title}”?",
      detail: "It will leave every student's list, and every agenda.",
      accept: "Remove topic",
      is_destructive: true,
    )
    if is_sure { await Server.topics.remove(exam_id, @decision.seen) }
  }

  if @is_renaming {
    <RenameForm exam_id={exam_id} topic={topic} on.close={@is_renaming = false}/>
  } else {
    <span class="topic-title">{topic.title}</span>
    <button
      class="ghost icon small"
      aria-label="Rename {topic.title}"
      data-tip="Rename"
      on.click={@is_renaming = true}
    >
      <Icon name={icons.pencil}/>
    </button>
    <button
      class="ghost icon small"
      aria-label="Remove {topic.title}"
      data-tip="Remove"
      on.click={await remove()}
    >
      <Icon name={icons.x}/>
    </button>
  }
}

view RenameForm(exam_id: Text, topic: Topic, on.close) {
  var draft = Draft.of(topic.title)

  <form
    class="row topic-title"
    edits={edit @draft}
    key={topic.id}
    on.submit={
      await Server.topics.rename(exam_id, topic.id, form)
      on.close()
    }
  >
    <div><input aria-label="Topic" value={edit @draft} required autofocus/></div>
    <button>"Save"</button>
    <button type="button" class="ghost" on.click={on.close()}>"Cancel"</button>
  </form>
}
