// Writing a shared response. The two dialogs share their fields and their buttons. Each has its own
// <form>, since a draft and its Autosave have to be in their form's view, and they start from
// different drafts.
import drafts
import editing { Draft }
import widgets/dialog
import ../../src/records { Response }
import ../../src/responses { ListedResponse }
import ./layout { Field }
import ./reading
import ./response_parts { residents_text }

// `children` is shown above the fields, and `name` tells this draft from the screen's others.
pub view NewResponseDialog(name: Str, children: view(), on.save: Response, on.close) {
  var draft = Draft<Response>.blank()

  <dialog.AlertDialog aria-label="New response" class="response-dialog" on.close={on.close()}>
    <form
      edits={edit @draft}
      key={name}
      on.submit={
        await on.save(form)
        form.reset()
        await on.close()
      }
    >
      <h2>"New response"</h2>
      children()
      <ResponseFields response={edit @draft}/>
      <drafts.Autosave name={name}/>
      <SaveOrCancel on.cancel={on.close()}/>
    </form>
  </dialog.AlertDialog>
}

pub view EditResponseDialog(plan_id: Str, listed: ListedResponse, on.close) {
  var draft = Draft.of(listed.response)

  <dialog.AlertDialog aria-label="Edit response" class="response-dialog" on.close={on.close()}>
    <form
      edits={edit @draft}
      key={listed.id}
      on.submit={
        await Server.responses.update(plan_id, listed.id, form)
        await on.close()
      }
    >
      <hgroup>
        <h2>"Edit response"</h2><p>"This answer goes to {residents_text(listed.residents)}."</p>
      </hgroup>
      <ResponseFields response={edit @draft}/>
      <drafts.Autosave name="response"/>
      <SaveOrCancel on.cancel={on.close()}/>
    </form>
  </dialog.AlertDialog>
}

// Without the reset, what was typed would be back when the form next opens.
view SaveOrCancel(on.cancel) {
  <footer>
    <button
      type="button"
      on.click={
        form.reset()
        on.cancel()
      }
    >
      "Cancel"
    </button>
    <button class="primary">"Save response"</button>
  </footer>
}

view ResponseFields(edit response: Draft<Response>) {
  <Field
    label="The point that's raised"
    value={edit @response.title}
    dir={reading.direction(@response.title.text())}
    required
    autofocus
  />
  <div>
    <label>
      "The town's response"
      <textarea
        value={edit @response.text}
        dir={reading.field_direction(@response.text.text())}
        required
      ></textarea>
    </label>
  </div>
  <small class="muted">
    "Anyone can read this once it's published, so don't name a resident or quote a letter."
  </small>
  <fieldset>
    <legend>"Does this change the plan?"</legend>
    <label>
      <input type="radio" value="plan_stays" checked={edit @response.outcome}/>
      "No, the plan stays as it is"
    </label>
    <label>
      <input type="radio" value="plan_changes" checked={edit @response.outcome}/>
      "Yes, the plan changes"
    </label>
  </fieldset>
  if @response.outcome.plan_changes.is_on() {
    <Field
      label="What changes"
      value={edit @response.outcome.plan_changes}
      dir={reading.direction(@response.outcome.plan_changes.text())}
      required
    />
  }
}
