// What's published about a plan: its responses, and how many residents raised each point. None of
// it comes from the words of a letter, or says who wrote one.
import ./access
import ./records { Response, SavedResponse }
import ./state { State }
import ./tally { Totals }

pub data Answer { key id: Text, number: Int, response: Response, residents: Size }
pub data Report { totals: Totals, answers: List<Answer> }

export query published(db: State, plan_id: Text) -> Report? by anyone {
  claim succeeds == (db.plans.row(plan_id) is not none)
  claim if succeeds {
    (result is none) == (db.plans.row(plan_id)?.published_at is none)
  }

  // It has all of the plan's responses that a paragraph is linked to, each once, and no others.
  claim if succeeds and result is some(shown) {
    shown.answers.all_distinct(it => it.id) and every id: Text {
      shown.answers.any(it => it.id == id)
        == (db.responses.row((plan_id, id)) is not none and tally.is_raised(db, plan_id, id))
    }
  }

  claim if succeeds and result is some(shown) {
    is_ranked(shown.answers) and every answer in shown.answers { is_true_to(db, plan_id, answer) }
  }

  compile(db, plan_id, try access.published_responses(db, plan_id))
}

pub fn compile(db: State, plan_id: Str, responses: [(Text, SavedResponse)]) -> Report {
  proved require every j in 0..responses.size {
    every i in 0..j { responses[i].0 < responses[j].0 }
  }

  claim every answer in result.answers {
    answer.residents == tally.residents_who_raised(db, plan_id, answer.id).size
  }

  // It has each response that somebody raised, as it was written, and no others.
  claim every (id, _) in responses {
    if tally.is_raised(db, plan_id, id) { result.answers.any(it => it.id == id) }
  }

  claim every answer in result.answers {
    tally.is_raised(db, plan_id, answer.id)
      and any (id, saved) in responses { answer.id == id and answer.response == saved.response }
  }

  claim result.answers.all_distinct(it => it.id) and is_ranked(result.answers)

  Report { totals: tally.totals(db, plan_id), answers: ranked(counted(db, plan_id, responses)) }
}

// Gives each response its count, but no number yet.
pub fn counted(db: State, plan_id: Str, responses: [(Text, SavedResponse)]) -> List<Answer> {
  responses.map(((id, saved)) => Answer {
    id,
    number: 0,
    response: saved.response,
    residents: tally.residents_who_raised(db, plan_id, id).size,
  })
}

// Numbers the points that somebody raised, and leaves out the rest.
fn ranked(take answers: List<Answer>) -> List<Answer> {
  answers.retain(answer => answer.residents > 0)
  answers.sort_by(answer => -answer.residents)
  for i in 0..answers.size { answers[i].number = i + 1 }
  answers
}

// The points that most residents raised come first. In a tie the older does, whose id is lower.
spec fn is_ranked(answers: [Answer]) -> Bool {
  every i, answer in answers {
    answer.number == i + 1
      and (i == 0
        or answers[i - 1].residents > answer.residents
        or (answers[i - 1].residents == answer.residents and answers[i - 1].id < answer.id))
  }
}

// Whether an answer has the saved response, and the right count.
pub spec fn is_true_to(db: State, plan_id: Str, answer: Answer) -> Bool {
  db.responses.row((plan_id, answer.id))?.response == answer.response
    and answer.residents == tally.residents_who_raised(db, plan_id, answer.id).size
}
