// What stands in the way of publishing, and a preview of what visitors will read.
import calls
import locale
import widgets/dialog
import ../../src/account
import ../../src/plans { ShownPlan }
import ../../src/publishing { Preview }
import ./desk_layout { DeskLayout }
import ./report_view { ReportView }
import ./response_parts { residents_text }

view PublishScreen(plan_id: Text) at "/desk/{plan_id}/publish" in DeskLayout {
  live me = await Server.account.me()
  live plan = await Server.plans.one(plan_id)
  live preview = await Server.publishing.preview(plan_id)

  if @plan.phase is :published {
    <p class="alert success">"The answers have been published."</p>
  } else {
    <Checklist plan={@plan} preview={@preview}/>
    if @me.role is :lead {
      <PublishButton plan={@plan} preview={@preview}/>
    } else {
      <p class="muted">"Only a lead planner can publish."</p>
    }
  }
  <h2 class="preview-heading">"The public report"</h2>
  <ReportView shown={@preview.report}/>
}

view Checklist(plan: ShownPlan, preview: Preview) {
  live uncovered = preview.report.totals.uncovered

  if @uncovered == 0 {
    <p class="alert success">"Every paragraph is covered."</p>
  } else {
    <p class="alert danger">
      <span>
        "Publishing has to wait for "
        <a href="/desk/{plan.id}/uncovered">
          {@uncovered.with_noun("uncovered paragraph", "uncovered paragraphs")}
        </a>
        "."
      </span>
    </p>
  }
  if plan.phase is :open { <p class="alert warning">{early_warning(plan)}</p> }
  if preview.unlinked > 0 {
    <p class="alert">
      "{preview.unlinked.with_noun("response has", "responses have")} no paragraphs, and will be left out."
    </p>
  }
}

fn early_warning(plan: ShownPlan) -> Text {
  "Residents may still write until {locale.date(plan.details.last_day, :long)}. Publishing now ends that early."
}

view PublishButton(plan: ShownPlan, preview: Preview) {
  live decision = calls.deciding_on(preview.edition)
  live totals = preview.report.totals

  fn publish() {
    var detail = "The answers go to {residents_text(@totals.residents)}, and anyone can read the responses. Nothing can be changed afterward."
    if plan.phase is :open { detail.add(" {early_warning(plan)}") }
    if await dialog.confirm("Publish the answers?", detail, accept: "Publish now") {
      await Server.publishing.publish(plan.id, @decision.seen)
    }
  }

  <div class="row">
    <button class="primary" disabled={@totals.uncovered > 0} on.click={await publish()}>
      "Publish the answers"
    </button>
  </div>
}
