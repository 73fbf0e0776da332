// The people and the steps that scenes are made of.
import calls { ExportCall }
import time
import server/scenarios { TestClient }
import ./account { signed_in }
import ./covering { ParagraphId }
import ./letters { NewLetter }
import ./people { invited }
import ./plans
import ./records { PlanDetails, Response }
import ./responses

// A scene starts on March 1, so this plan takes letters until the end of the next day.
pub const harbor = PlanDetails {
  title: "Harbor",
  summary: "Homes on the quay.",
  documents: none,
  last_day: time.Date { year: 2027, month: 3, day: 2 },
}

pub const tower = Response {
  title: "Tower",
  text: "You're right.",
  outcome: :plan_changes("Two floors lower."),
}

pub const parking = Response { title: "Parking", text: "There's enough.", outcome: :plan_stays }

pub fn lead() -> TestClient { signed_in("admin") }
pub fn planner(name: Str) -> TestClient { invited(name, :planner).0 }

pub fn open_plan(by: TestClient) -> Text { by.send(Server.plans.add(harbor)) }

pub fn sending(plan: Str, paragraphs: [Str], subject: Str = "My objection") -> ExportCall<Text> {
  Server.letters.send(plan, NewLetter { subject, body: paragraphs.join("\n\n") })
}

// Sends a letter, and returns the id of each of its paragraphs.
pub fn write(
  by: TestClient,
  plan_id: Str,
  paragraphs: [Str],
  subject: Str = "My objection",
) -> List<ParagraphId> {
  letter_id = by.send(sending(plan_id, paragraphs, subject))
  List.filled_by(paragraphs.size, position => ParagraphId { plan_id, letter_id, position })
}

pub fn add_response(by: TestClient, plan: Str, response: Response) -> Text {
  by.send(Server.responses.add(plan, response))
}
