// The last look at a plan's answers, and publishing them.
import calls { Seen }
import time
import server/backend { Staff, Tx }
import ./access
import ./answer_mail
import ./records { Plan }
import ./report { Report }
import ./roles { Role }
import ./state { ParagraphKey, State }
import ./tally { Totals }

// What the decision to publish rests on. The lead sends this back in place of the report that they
// read, which may be too long for a request. It has the responses that would be left out too.
pub data Edition { last_day: time.Date, totals: Totals, responses: List<ResponseEdition> }
pub data ResponseEdition { id: Text, revision: Int, residents: Size }

// `unlinked` counts the responses that the report leaves out.
pub data Preview { report: Report, edition: Edition, unlinked: Int }

export query preview(staff: Staff, db: State, plan_id: Text) -> Preview {
  claim succeeds == (db.plans.row(plan_id) is not none)

  preview_of(db, staff, plan_id)
}

// The check and the publishing are one change, so no letter can arrive between them.
export mutation publish(
  staff: Staff,
  edit db: State,
  edit tx: Tx,
  plan_id: Text,
  seen: Seen<Edition>,
) {
  // The rules would hold if publishing were always refused, so this says exactly when it's done.
  claim succeeds
    == (staff.role >= Role.lead.rank()
      and (old db).has_unpublished_plan(plan_id)
      and is_all_covered(old db, plan_id)
      and preview(staff, old db, plan_id) returns shown
      and shown.edition == seen.value)

  claim if succeeds {
    (old db).plans.row(plan_id) is some(saved)
      and db.plans.row(plan_id) == Plan { details: saved.details, published_at: tx.now }
  }

  // The first claim would hold of an edition that left something out.
  claim if succeeds { is_up_to_date(old db, plan_id, seen.value) }

  access.check_is_lead(staff)
  plan = access.unpublished_plan(db, plan_id)
  check_all_covered(db, plan_id)
  seen.check_unchanged(
    preview_of(db, staff, plan_id).edition,
    "Nothing was published, because the plan or its answers have changed since you saw them. Look again first.",
  )
  db.plans.put(plan_id, Plan { ..plan, published_at: tx.now })
  answer_mail.notify(edit tx, plan_id, tally.residents_who_wrote(db, plan_id))
}

// Whether it has the plan's last day and totals, and just its responses, each with its latest
// revision and count.
spec fn is_up_to_date(db: State, plan_id: Text, edition: Edition) -> Bool {
  all_listed = every id: Text {
    if db.responses.row((plan_id, id)) is not none { edition.responses.any(it => it.id == id) }
  }

  all_current = every listed in edition.responses {
    db.responses.row((plan_id, listed.id))?.revision == listed.revision
      and listed.residents == tally.residents_who_raised(db, plan_id, listed.id).size
  }

  db.plans.row(plan_id)?.details.last_day == edition.last_day
    and edition.totals == tally.totals(db, plan_id)
    and all_listed
    and all_current
}

spec fn is_all_covered(db: State, plan_id: Text) -> Bool {
  every key: ParagraphKey {
    if key.0 == plan_id { db.paragraphs.row(key)?.coverage != :uncovered }
  }
}

fn check_all_covered(db: State, plan_id: Text) {
  claim succeeds == is_all_covered(db, plan_id)

  uncovered = db.paragraphs.count_by(it => it.uncovered_in, plan_id)
  if uncovered > 0 {
    how_many = uncovered.with_noun("paragraph is", "paragraphs are")
    fail calls.invalid(
      "Nothing was published, because {how_many} uncovered. A letter may have just arrived."
    )
  }
}

fn preview_of(db: State, staff: Staff, plan_id: Str) -> Preview {
  responses = access.draft_responses(db, staff, plan_id)
  compiled = report.compile(db, plan_id, responses)
  editions = responses.map(((id, saved)) => ResponseEdition {
    id,
    revision: saved.revision,
    residents: compiled.answers.first_where(it => it.id == id)?.residents else 0,
  })

  last_day = access.plan(db, plan_id).details.last_day
  Preview {
    edition: Edition { last_day, totals: compiled.totals, responses: editions },
    unlinked: responses.size - compiled.answers.size,
    report: compiled,
  }
}
