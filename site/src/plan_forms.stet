// The dialogs in which a student proposes when and where to meet.
import editing { Draft }
import router
import widgets/dialog
import /share/timing
import ../../src/invitations { Terms }
import ../../src/meeting { Plan }
import ../../src/partners { Partner }
import ./clock
import ./layout { Field }
import ./wording

pub view InviteDialog(exam_id: Text, partner: Partner, on.close) {
  var soon = clock.coming_hour(Clock.now())
  var draft = Draft<Plan>.blank().preset((edit plan) => plan.starts.set(@soon))

  <dialog.Dialog aria-label="Meet {partner.name}" on.close={on.close()}>
    <form
      edits={edit @draft}
      key={partner.id}
      on.submit={
        id = await Server.invitations.invite(exam_id, partner.id, form)
        router.push("/exams/{exam_id}/meetings/{id}")
      }
    >
      <h2>"Meet {partner.name}"</h2>
      <PlanFields plan={edit @draft} trades={partner.trades}/>
      <footer>
        <button type="button" on.click={on.close()}>"Cancel"</button>
        <button class="primary">"Send invitation"</button>
      </footer>
    </form>
  </dialog.Dialog>
}

pub view SuggestDialog(terms: Terms, partner: Str, trades: Int, on.close) {
  var draft = Draft.of(terms.plan)

  <dialog.Dialog aria-label="Another time, length or place" on.close={on.close()}>
    <form
      edits={edit @draft}
      key={terms.id}
      on.submit={
        await Server.invitations.suggest(terms.exam_id, terms.id, form)
        on.close()
      }
    >
      <hgroup>
        <h2>"Another time, length or place"</h2>
        <p>"{partner} will have to accept the new plan."</p>
      </hgroup>
      <PlanFields plan={edit @draft} trades={trades}/>
      <footer>
        <button type="button" on.click={on.close()}>"Cancel"</button>
        <button class="primary">"Send suggestion"</button>
      </footer>
    </form>
  </dialog.Dialog>
}

view PlanFields(edit plan: Draft<Plan>, trades: Int) {
  <Field label="When" type="datetime-local" value={edit @plan.starts} required/>
  <Field label="Length in minutes" type="number" value={edit @plan.minutes} required/>
  <Field label="Where" value={edit @plan.place} placeholder="Library, second floor" required/>
  <Field label="Minutes for each turn" type="number" value={edit @plan.turn_minutes} required/>
  <output class="muted">
    if @plan.minutes.value() is some(minutes) and 0 < minutes <= timing.max_minutes {
      if @plan.starts.value() is some(starts) { <div>{clock.span(starts, minutes)}</div> }
      if @plan.turn_minutes.value() is some(turn_minutes) and trades > 0 {
        <div>{wording.fit(trades, timing.trades_that_fit(minutes, turn_minutes))}</div>
      }
    }
  </output>
}
