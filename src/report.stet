// What's published about a plan: its responses, and how many residents raised each point. None of
// it comes from the words of a letter, or says who wrote one.
import ./access
import ./records { Response, SavedResponse }
import ./state { State }
import ./tally { Totals }

pub data Answer { key id: Text, number: Int, response: Response, residents: Size }
pub data Report { totals: Totals, answers: List<Answer> }

export query published(db: State, plan_id: Text) -> Report? by anyone { if_published(db, plan_id) }

pub fn if_published(db: State, plan_id: Str) -> Report? {
  compile(db, plan_id, try access.published_responses(db, plan_id))
}

// The points that most residents raised come first, and a response that no paragraph is linked to
// is left out.
pub fn compile(db: State, plan_id: Str, responses: [(Text, SavedResponse)]) -> Report {
  claim every answer in result.answers {
    answer.residents == tally.residents_who_raised(db, answer.id).size
  }

  var answers = responses.map(((id, saved)) => Answer {
    id,
    number: 0,
    response: saved.response,
    residents: tally.residents_who_raised(db, id).size,
  })

  answers.retain(answer => answer.residents > 0)
  answers.sort_by(answer => -answer.residents)
  for i in 0..answers.size { answers[i].number = i + 1 }
  Report { totals: tally.totals(db, plan_id), answers }
}
