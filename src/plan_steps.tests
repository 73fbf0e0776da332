// The steps by which a scene takes a plan from its first letter to publishing, without the page.
//
// `Server.FILE.NAME(…)` makes the call that the page would. A client's `send` sends it and returns
// the result, or fails as it would on the page. `post_call` returns the whole reply.
import calls { ExportCall, Seen }
import time
import extra/data_table { Query }
import server/scenarios { TestClient, anonymous }
import ../share/coverage { Coverage }
import ./copy_rows { ShownRow }
import ./covering { AskedAbout }
import ./desk
import ./letters { NewLetter }
import ./places { ParagraphId }
import ./plans
import ./publishing
import ./records { PlanDetails, Response }
import ./responses
import ./reuse { Source }

// A scene starts on March 1, so this plan takes letters until the end of the next day.
pub const harbor = PlanDetails {
  title: "Harbor",
  summary: "Homes on the quay.",
  documents: none,
  last_day: time.Date { year: 2027, month: 3, day: 2 },
}

pub const tower = Response {
  title: "Tower",
  text: "You're right.",
  outcome: :plan_changes("Two floors lower."),
}

pub const parking = Response { title: "Parking", text: "There's enough.", outcome: :plan_stays }
pub const traffic = Response { title: "Traffic", text: "It's little.", outcome: :plan_stays }

// ## Plans and letters

pub fn open_plan(by: TestClient) -> Text { by.send(Server.plans.add(harbor)) }

pub fn open_plan_titled(by: TestClient, title: Str) -> Text {
  by.send(Server.plans.add(PlanDetails { ..harbor, title }))
}

pub fn sending(plan: Str, paragraphs: [Str], subject: Str = "My objection") -> ExportCall<Text> {
  Server.letters.send(plan, NewLetter { subject, body: paragraphs.join("\n\n") })
}

// Sends a letter, and returns the id of each of its paragraphs.
pub fn write(
  by: TestClient,
  plan_id: Str,
  paragraphs: [Str],
  subject: Str = "My objection",
) -> List<ParagraphId> {
  letter_id = by.send(sending(plan_id, paragraphs, subject))
  List.filled_by(paragraphs.size, position => ParagraphId { plan_id, letter_id, position })
}

// ## Answering and publishing

pub fn add_response(by: TestClient, plan: Str, response: Response) -> Text {
  by.send(Server.responses.add(plan, response))
}

// Adds a response that each of `residents` raises, in a letter of their own.
pub fn add_raised(
  by: TestClient,
  plan_id: Str,
  response: Response,
  residents: [TestClient],
) -> Source {
  response_id = add_response(by, plan_id, response)
  for resident in residents {
    by.send(Server.covering.link(write(resident, plan_id, ["I object."])[0], response_id))
  }

  Source { plan_id, response_id }
}

// The call that marks the rest of a letter as it is now.
pub fn marking_call(by: TestClient, plan: Str, letter_id: Str) -> ExportCall<()> {
  asked = by.send(Server.desk.letter(plan, letter_id)).paragraphs
    .filter(it => it.coverage is :uncovered)
    .map(it => AskedAbout { position: it.at.position, times_uncovered: it.times_uncovered })
  Server.covering.mark_rest(plan, letter_id, asked)
}

// The call that publishes a plan's answers as they are now.
pub fn publishing_call(by: TestClient, plan: Str) -> ExportCall<()> {
  Server.publishing.publish(plan, Seen.of(by.send(Server.publishing.preview(plan)).edition))
}

// Marks all that's still uncovered, and publishes.
pub fn mark_all_and_publish(by: TestClient, plan: Str) {
  for listed in by.send(Server.desk.letters(plan)) {
    by.send(marking_call(by, plan, listed.heading.id))
  }

  by.send(publishing_call(by, plan))
}

// ## Looking

pub fn coverage_of(by: TestClient, at: ParagraphId) -> Coverage {
  by.send(Server.desk.letter(at.plan_id, at.letter_id)).paragraphs[at.position].coverage
}

pub fn uncovered_in(by: TestClient, plan: Str) -> Int {
  by.send(Server.desk.totals(plan)).uncovered
}

// The rows of a text's copies as they are now, as a screen would send them back.
pub fn shown_rows(by: TestClient, plan_id: Str, text: Str) -> List<ShownRow> {
  by.send(Server.copy_rows.list(plan_id, text)).rows.map(row => ShownRow {
    plan_id,
    text,
    coverage: row.coverage,
    copies: row.copies.map(it => it.at),
  })
}

// Has a resident and a visitor make each call about a text's copies, for two_worlds to compare.
pub fn pry_into_copies(resident: TestClient, at: ParagraphId, text: Str) {
  row = ShownRow { plan_id: at.plan_id, text, coverage: :uncovered, copies: [at] }
  for outsider in [resident, anonymous()] {
    _ = outsider.post_call(Server.desk.uncovered(at.plan_id, Query { search: text }))
    _ = outsider.post_call(Server.copy_rows.words_at(at))
    _ = outsider.post_call(Server.copy_rows.list(at.plan_id, text))
    _ = outsider.post_call(Server.copy_rows.cover(row, :set_needs_none(true)))
    _ = outsider.post_call(Server.copy_rows.link_to_new(row, traffic))
    _ = outsider.post_call(Server.copy_rows.link_to_reused(row, Source {
      plan_id: at.plan_id,
      response_id: "",
    }))
  }
}
