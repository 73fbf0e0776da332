// The responses that the town has published for its other plans, which planners can use again.
import calls
import server/backend { Staff, Tx }
import ./access
import ./records { Response, SavedResponse }
import ./report
import ./responses
import ./state { ParagraphKey, ResponseKey, State }
import ./tally

// A response as it was published.
pub data Source { plan_id: Text, response_id: Text }
pub data Offer { key source: Source, plan_title: Text, response: Response }

// The most recently published plan comes first, with its responses in its report's order.
export query offers(_: Staff, db: State, plan_id: Text) -> List<Offer> {
  claim succeeds and every source: Source {
    result.any(it => it.source == source) == (source.plan_id != plan_id and is_offered(db, source))
  }

  claim succeeds and every offer in result { is_true_to(db, offer) }

  ids = published_plans(db)
  var found = List<Offer>()
  for done, id in ids {
    invariant every offer in found { is_true_to(db, offer) }
    invariant every source: Source {
      found.any(it => it.source == source)
        == (source.plan_id != plan_id
          and ids[..done].has(source.plan_id)
          and is_offered(db, source))
    }

    if id != plan_id { found.append(offers_from(db, id)) }
  }

  found
}

fn offers_from(db: State, plan_id: Text) -> List<Offer> {
  proved require db.plans.row(plan_id)?.published_at is not none
  claim succeeds and every source: Source {
    result.any(it => it.source == source) == (source.plan_id == plan_id and is_offered(db, source))
  }

  claim succeeds and every offer in result { is_true_to(db, offer) }

  plan_title = access.plan(db, plan_id).details.title
  shown = report.published(db, plan_id) else panic("a published plan has a report")
  shown.answers.filter(it => it.response.outcome is :plan_stays).map(it => Offer {
    source: Source { plan_id, response_id: it.id },
    plan_title,
    response: it.response,
  })
}

// Gives their ids, the most recently published first.
fn published_plans(db: State) -> List<Text> {
  claim every id: Text {
    result.has(id) == (db.plans.row(id)?.published_at is not none)
  }

  dated = db.plans.all().to_list().filter_map(((id, plan)) => (try plan.published_at, id))
  prove every id: Text {
    if db.plans.row(id)?.published_at is some(moment) { dated.has((moment, id)) }
  }

  prove every (moment, id) in dated { db.plans.row(id)?.published_at == moment }
  latest_first = dated.sorted().reversed()
  prove every id: Text {
    if db.plans.row(id)?.published_at is some(moment) { latest_first.has((moment, id)) }
  }

  latest_first.map(((_, id)) => id)
}

// Gives the id of this plan's response that says what `source` does, and adds one if there's none.
// The words come from what was published, and never from the request.
pub fn adopt(staff: Staff, edit db: State, edit tx: Tx, plan_id: Str, source: Source) -> Text {
  claim succeeds == ((old db).has_unpublished_plan(plan_id) and can_reuse(old db, plan_id, source))
  claim if fails { identical(db, old db) } else { is_reused(old db, db, plan_id, source, result) }

  access.unpublished_plan(db, plan_id)
  published = offered(db, source)
  namesakes = responses.with_title(db, staff, plan_id, published.title)
  if namesakes.is_empty() {
    return responses.create(staff, edit db, edit tx, plan_id, published)
  }

  same = namesakes.first_where(
    it => it.response.text == published.text and it.response.outcome is :plan_stays
  )
  same?.id else fail calls.invalid(
    "That title is taken. This plan already has a different response called “{namesakes[0].response.title}”."
  )
}

fn offered(db: State, source: Source) -> Response {
  claim succeeds == is_offered(db, source)
  claim if succeeds { response_at(db, source) == result }

  Source { plan_id, response_id } = source
  if access.published_responses(db, plan_id) is some(published)
      and published.first_where(it => it.0 == response_id) is some((_, saved))
      and saved.response.outcome is :plan_stays
      and tally.residents_who_raised(db, plan_id, response_id).size > 0 {
    return saved.response
  }

  fail calls.invalid("Only a published response that left its plan unchanged can be reused.")
}

// ## What the claims mean

spec fn response_at(db: State, source: Source) -> Response? {
  db.responses.row((source.plan_id, source.response_id))?.response
}

// Whether it's in a published report, and left its plan unchanged.
spec fn is_offered(db: State, source: Source) -> Bool {
  db.plans.row(source.plan_id)?.published_at is not none
    and tally.is_raised(db, source.plan_id, source.response_id)
    and response_at(db, source)?.outcome == :plan_stays
}

spec fn is_true_to(db: State, offer: Offer) -> Bool {
  response_at(db, offer.source) == offer.response
    and db.plans.row(offer.source.plan_id)?.details.title == offer.plan_title
}

spec fn is_title_free(db: State, plan_id: Str, title: Str) -> Bool {
  every id: Text {
    if db.responses.row((plan_id, id)) is some(saved) {
      responses.title_key(saved.response.title) != responses.title_key(title)
    }
  }
}

spec fn says_the_same(saved: SavedResponse?, published: Response) -> Bool {
  saved?.response is some(own)
    and responses.title_key(own.title) == responses.title_key(published.title)
    and own.text == published.text
    and own.outcome is :plan_stays
}

// Whether it's offered, and its title isn't taken by a response that says something else.
pub spec fn can_reuse(db: State, plan_id: Str, source: Source) -> Bool {
  is_offered(db, source)
    and response_at(db, source) is some(published)
    and (is_title_free(db, plan_id, published.title)
      or any id: Text { says_the_same(db.responses.row((plan_id, id)), published) })
}

// Whether the response `id` stands for `source`. It's a new copy if the title was free, and no
// other response is added or changed.
pub spec fn is_reused(before: State, now: State, plan_id: Str, source: Source, id: Text) -> Bool {
  published = response_at(before, source) else return false
  is_new = is_title_free(before, plan_id, published.title)
  says_the_same(now.responses.row((plan_id, id)), published) and every key: ResponseKey {
    if is_new and key == (plan_id, id) {
      before.responses.row(key) is none and now.responses.row(key)?.response == published
    } else {
      now.responses.row(key) == before.responses.row(key)
    }
  }
}

// Whether each link that a paragraph has gained is to a response with just the text that was
// published. This doesn't depend on the rules above.
pub spec fn links_only_published_text(before: State, now: State, source: Source) -> Bool {
  every key: ParagraphKey {
    every id in (now.paragraphs.row(key)?.coverage else :uncovered).links() {
      if not (before.paragraphs.row(key)?.coverage else :uncovered).links().has(id) {
        before.plans.row(source.plan_id)?.published_at is not none
          and response_at(before, source) is some(published)
          and now.responses.row((key.0, id))?.response.text == published.text
      }
    }
  }
}
