// Merging two responses that turn out to answer the same point.
import widgets/dialog
import ../../src/responses { ListedResponse }
import ./response_parts { ResponseBody }

pub view MergeDialog(plan_id: Str, listed: ListedResponse, on.merge: ListedResponse, on.close) {
  live all_responses = Server.responses.list(plan_id)
  live others = (@all_responses else []).filter(it => it.id != listed.id)
  var kept_id = ""
  live kept = @others.first_where(it => it.id == @kept_id)

  <dialog.Dialog aria-label="Merge responses" class="response-dialog" on.close={on.close()}>
    <form on.submit={await on.merge(@kept else return)}>
      <hgroup>
        <h2>"Merge “{listed.response.title}”"</h2>
        <p>"It will be deleted, and its paragraphs will get the response that you keep."</p>
      </hgroup>
      <label>
        "Response to keep"
        <select value={edit @kept_id}>
          <option value="">"Choose one…"</option>
          for other in @others { <option value={other.id}>{other.response.title}</option> }
        </select>
      </label>
      if @kept is some(kept) {
        <blockquote class="stack"><ResponseBody response={kept.response}/></blockquote>
      }
      <footer>
        <button type="button" on.click={on.close()}>"Cancel"</button>
        <button class="primary" disabled={@kept is none}>"Merge them"</button>
      </footer>
    </form>
  </dialog.Dialog>
}
