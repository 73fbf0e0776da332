// A plan's responses, with how many residents raised each point.
import unicode
import ../../src/report { Answer, Report }
import ./reading { PlannerLine }
import ./response_parts { OutcomeBadge, ResponseBody, residents_text }
import ./response_search { response_finder }

pub view ReportView(shown: Report) {
  var search = ""
  var only_changes = false
  live finder = response_finder(shown.answers, it => it.response, :reading)
  live found = @finder.find(@search)
  live matching = @found.filter(answer => changes_plan(answer) or not @only_changes)

  <dl class="stats">
    <div><dt>"Residents who wrote"</dt><dd>{shown.totals.residents}</dd></div>
    <div><dt>"Letters"</dt><dd>{shown.totals.letters}</dd></div>
    <div><dt>"Points answered"</dt><dd>{shown.answers.size}</dd></div>
    <div><dt>"Changes to the plan"</dt><dd>{shown.answers.count(changes_plan)}</dd></div>
  </dl>
  if shown.answers.is_empty() {
    <p class="empty">"There are no responses to show."</p>
    return
  }
  <div class="row filters screen-only">
    <input
      type="search"
      aria-label="Search the responses"
      placeholder="Search the responses"
      value={edit @search}
    />
    <label>
      <input type="checkbox" role="switch" checked={edit @only_changes}/>"Only changes to the plan"
    </label>
  </div>

  // Paper has no controls, so without this it would pass for the whole report.
  if filters_text(@only_changes, unicode.trim(@search)) is some(filters) {
    <p class="alert" role="status">
      <span>
        <b>"Showing {@matching.size} of {shown.answers.size.with_noun("response", "responses")}"</b>
        ": {filters}."
      </span>
    </p>
  }
  if @matching.is_empty() { <p class="empty">"No responses match."</p> }
  <div>
    for answer in @matching {
      <AnswerRow answer={answer} writers={shown.totals.residents}/>
    }
  </div>
}

// Returns none if no filter is on.
fn filters_text(only_changes: Bool, search: Str) -> Text? {
  var filters = List<Text>()
  if only_changes { filters.push("only changes to the plan") }
  if not search.is_blank() { filters.push("only those that mention “{search}”") }
  if filters.is_empty() { none } else { filters.join(", and ") }
}

fn changes_plan(answer: Answer) -> Bool { answer.response.outcome is :plan_changes(_) }

// The bar is this point's share of all the residents who wrote.
view AnswerRow(answer: Answer, writers: Size) {
  <article class="answer">
    <div class="stack">
      <div class="row">
        <h3>"{answer.number}. " <PlannerLine text={answer.response.title}/></h3>
        <OutcomeBadge outcome={answer.response.outcome}/>
      </div>
      <ResponseBody response={answer.response}/>
    </div>
    <div class="raised">
      <p>"Raised by " <b>{residents_text(answer.residents)}</b></p>
      <progress
        aria-label="Share of those who wrote"
        value={answer.residents}
        max={writers}
      ></progress>
    </div>
  </article>
}
