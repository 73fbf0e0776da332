// Merging two responses that turn out to answer the same point.
import calls { Seen }
import router
import widgets/dialog
import ../../src/records { Response }
import ../../src/responses { Choice }
import ./reading { PlannerLine }
import ./response_parts { ResponseBody }

pub view MergeDialog(plan_id: Str, response_id: Str, seen: Seen<Response>, on.close) {
  live all_responses = Server.responses.choices(plan_id)
  live others = (@all_responses else []).filter(it => it.id != response_id)
  var kept_id = ""

  <dialog.Dialog aria-label="Merge responses" class="response-dialog" on.close={on.close()}>
    <div class="stack">
      <hgroup>
        <h2>"Merge “" <PlannerLine text={seen.value.title}/> "”"</h2>
        <p>"It will be deleted, and its paragraphs will get the response that you keep."</p>
      </hgroup>
      <label>
        "Response to keep"
        <select value={edit @kept_id}>
          <option value="">"Choose one…"</option>
          for other in @others {
            <option value={other.id}>{reading.planner_line(other.response.title)}</option>
          }
        </select>
      </label>
      chosen = @others.first_where(it => it.id == @kept_id)
      if chosen is some(kept) {
        <blockquote class="stack"><ResponseBody response={kept.response}/></blockquote>
      }
      <div class="row">
        <button class="end" on.click={on.close()}>"Cancel"</button>
        if chosen is some(kept) {
          <MergeButton
            key={kept.id}
            plan_id={plan_id}
            response_id={response_id}
            seen={seen}
            kept={kept}
          />
        }
      </div>
    </div>
  </dialog.Dialog>
}

view MergeButton(plan_id: Str, response_id: Str, seen: Seen<Response>, kept: Choice) {
  live decision = calls.deciding_on(kept.response)

  <button
    class="primary"
    on.click={
      await Server.responses.merge(plan_id, response_id, seen, kept.id, @decision.seen)
      router.replace("/desk/{plan_id}/responses/{kept.id}")
    }
  >
    "Merge them"
  </button>
}
