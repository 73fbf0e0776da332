// A plan's shared responses, and one of them with the paragraphs that it answers.
import calls
import fields
import router
import extra/data_table { DataTable }
import widgets/dialog
import ../../src/desk { Excerpts }
import ../../src/plans
import ../../src/responses { ListedResponse }
import ./desk_layout { DeskLayout }
import ./layout { BackLink }
import ./letter_parts { ParagraphSource }
import ./merge_dialog { MergeDialog }
import ./reading { PlannerLine, ResidentLine, ResidentParagraph }
import ./response_forms { EditResponseDialog, NewResponseDialog }
import ./response_parts { ChangeBadge, OutcomeBadge, ResponseBody, residents_text }

data ResponseRow { id: Text, title: Text, changes_plan: Bool, residents: Int, editor: Text }

ResponseRow is fields.Fields

fn ResponseRow.new(listed: ListedResponse) -> ResponseRow {
  ListedResponse { id, response, editor, residents } = listed
  changes_plan = response.outcome is :plan_changes(_)
  ResponseRow { id, title: response.title, changes_plan, residents, editor }
}

view ResponsesScreen(plan_id: Text) at "/desk/{plan_id}/responses" in DeskLayout {
  live plan = await Server.plans.one(plan_id)
  live listed = await Server.responses.list(plan_id)
  live columns = [
    data_table.column("title", "Point"),
    data_table.column("changes_plan", "Outcome", searchable: false),
    data_table.column("editor", "Last edited by"),
    data_table.column("residents", "Residents", numeric: true, searchable: false),
  ]
  live table = data_table.table(@listed.map(it => ResponseRow(it)), row => row.id, @columns)
  var is_writing = false

  <DataTable table={@table} label="Responses" empty="No responses have been written yet.">
    view buttons() {
      if @plan.phase is not :published {
        <button class="primary" on.click={@is_writing = true}>"New response"</button>
      }
    }
    view cell(row, field) {
      match field {
        "title" => <a class="row-link" href="/desk/{plan_id}/responses/{row.id}">
          <PlannerLine text={row.title}/>
        </a>
        "changes_plan" => <ChangeBadge changes_plan={row.changes_plan}/>
        "editor" => <ResidentLine text={row.editor}/>
        else => "{@table.cell_text(row, field)}"
      }
    }
  </DataTable>
  if @is_writing {
    <NewResponseDialog
      name="response"
      on.save={_ = await Server.responses.add(plan_id, value)}
      on.close={@is_writing = false}
    />
  }
}

view ResponseScreen(
  plan_id: Text,
  response_id: Text,
) at "/desk/{plan_id}/responses/{response_id}" in DeskLayout {
  live plan = await Server.plans.one(plan_id)
  live listed = await Server.responses.one(plan_id, response_id)
  live linked = await Server.desk.linked_to(plan_id, response_id)

  <title>"A response about {@plan.details.title}"</title>
  <div class="row">
    <BackLink href="/desk/{plan_id}/responses" label="All responses"/>
    if @plan.phase is not :published { <ResponseActions plan_id={plan_id} listed={@listed}/> }
  </div>
  <article class="card stack">
    <div class="row">
      <h2><PlannerLine text={@listed.response.title}/></h2>
      <OutcomeBadge outcome={@listed.response.outcome}/>
    </div>
    <ResponseBody response={@listed.response}/>
    <small class="muted">"Last edited by " <ResidentLine text={@listed.editor}/></small>
  </article>
  if @linked.total == 0 {
    <p class="empty">
      "No paragraph is linked to this response, so it's left out of what's published."
    </p>
  } else {
    <h3>
      "Raised by {residents_text(@listed.residents)}, in {@linked.total.with_noun("paragraph", "paragraphs")}"
    </h3>
    <ExcerptList excerpts={@linked}/>
  }
}

view ExcerptList(excerpts: Excerpts) {
  <ul class="list excerpts">
    for excerpt in excerpts.oldest key "{excerpt.heading.id}/{excerpt.paragraph.at.position}" {
      <li>
        <div>
          <ResidentParagraph class="prose" text={excerpt.paragraph.text}/>
          <ParagraphSource at={excerpt.paragraph.at} heading={excerpt.heading}/>
        </div>
      </li>
    }
  </ul>
  if excerpts.total > excerpts.oldest.size {
    <p class="muted">"These are the oldest {excerpts.oldest.size} of {excerpts.total}."</p>
  }
}

view ResponseActions(plan_id: Str, listed: ListedResponse) {
  live decision = calls.deciding_on(listed.response)
  var is_editing = false
  var is_merging = false

  fn delete() {
    question = "Delete “{reading.planner_line(listed.response.title)}”?"
    if await dialog.confirm(question, accept: "Delete it", is_destructive: true) {
      await Server.responses.delete(plan_id, listed.id, @decision.seen)
      router.replace("/desk/{plan_id}/responses")
    }
  }

  <div class="row end">
    if listed.residents == 0 {
      <button class="ghost" on.click={await delete()}>"Delete"</button>
    }
    <button class="ghost" on.click={@is_merging = true}>"Merge"</button>
    <button on.click={@is_editing = true}>"Edit"</button>
  </div>
  if @is_merging {
    <MergeDialog
      plan_id={plan_id}
      response_id={listed.id}
      seen={@decision.seen}
      on.close={@is_merging = false}
    />
  }
  if @is_editing {
    <EditResponseDialog plan_id={plan_id} listed={listed} on.close={@is_editing = false}/>
  }
}
