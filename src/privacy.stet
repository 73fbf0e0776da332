// Proves that what a visitor is sent doesn't depend on anything that's hidden from them. Each proof
// asks a query of any two States that look alike to its caller, and shows that both get the same
// reply or the same refusal. Nothing runs this code.
//
// It only covers the exports that it calls, so add each new one that doesn't take `Staff`.
part privacy_lemmas

import server/backend { Now }
import ./access
import ./plans
import ./records { SavedResponse }
import ./report
import ./state { LetterKey, ParagraphKey, State }
import ./tally

// ## What may be known
// Whatever these don't mention may differ, such as the subject and words of a letter. They don't
// call access.stet, or a mistake there would change the rule along with the code.

spec fn look_alike_to_visitors(a: State, b: State) -> Bool {
  identical(a.plans, b.plans) and every plan_id: Text {
    if a.plans.row(plan_id)?.published_at is not none { have_same_outline(a, b, plan_id) }
  }
}

// A plan's responses, and what its counts are made from: the links, and the authors' account ids.
spec fn have_same_outline(a: State, b: State, plan_id: Text) -> Bool {
  same_responses = every id: Text {
    identical(a.responses.row((plan_id, id))?.response, b.responses.row((plan_id, id))?.response)
  }

  same_letters = every key: LetterKey {
    if key.0 == plan_id { a.letters.row(key)?.owner == b.letters.row(key)?.owner }
  }

  same_paragraphs = every key: ParagraphKey {
    if key.0 == plan_id {
      a.paragraphs.row(key)?.words.owner == b.paragraphs.row(key)?.words.owner
        and a.paragraphs.row(key)?.coverage == b.paragraphs.row(key)?.coverage
    }
  }

  same_responses and same_letters and same_paragraphs
}

// ## Visitors

pub fn plans_keep_secrets(a: State, b: State, now: Now, id: Text) -> ProofOnly<Bool> fails nothing {
  proved require look_alike_to_visitors(a, b)
  claim result

  same_list = agree(a, b, db => plans.list(db, now))
  same_plan = agree(a, b, db => plans.one(db, now, id))
  proof_only(same_list and same_plan)
}

pub fn report_keeps_secrets(a: State, b: State, plan_id: Text) -> ProofOnly<Bool> fails nothing {
  proved require look_alike_to_visitors(a, b)
  claim result

  same_report(a, b, plan_id)
  agree(a, b, db => report.published(db, plan_id))
}

// ## Comparing

// A refusal can give a secret away too.
type Outcome<T, E> = replied(T) | refused(E)

fn agree<T, E>(a: State, b: State, ask: fn(State) -> T fails E) -> ProofOnly<Bool> {
  from_a = outcome(a, ask)
  from_b = outcome(b, ask)
  proof_only(identical(from_a, from_b))
}

fn outcome<T, E>(db: State, ask: fn(State) -> T fails E) -> Outcome<T, E> {
  :replied(ask(db) catch refusal { return :refused(refusal) })
}
