// How a response is shown, to planners, residents and visitors alike.
import text_search
import unicode
import ../../src/records { Outcome, Response }
import ./reading { Phrase, Prose }

pub fn residents_text(count: Int) -> Text { count.with_noun("resident", "residents") }

// Both a search and what it looks through are put in this form, which has no capitals or accents,
// and one space between words.
pub fn searchable(text: Str) -> Text {
  unicode.words(text_search.fold(text)).filter(word => not word.is_blank()).join(" ")
}

// What a search of published responses looks through. No search has a line break in it, so none
// runs on from one part into the next.
pub fn searched_text(response: Response) -> Text {
  how = if response.outcome is :plan_changes(text) { text } else { "" }
  "{searchable(response.title)}\n{searchable(response.text)}\n{searchable(how)}"
}

pub view OutcomeBadge(outcome: Outcome) {
  <ChangeBadge changes_plan={outcome is :plan_changes(_)}/>
}

pub view ChangeBadge(changes_plan: Bool) {
  <span class="badge outcome" class.success={changes_plan}>
    if changes_plan { "Plan changes" } else { "No change" }
  </span>
}

pub view ResponseBody(response: Response) {
  <Prose text={response.text}/>
  if response.outcome is :plan_changes(how) {
    <p class="prose amendment"><b>"What changes: "</b><Phrase text={how}/></p>
  }
}
