// A lifelike consultation, for looking at the screens with `stet eval`.
import time
import server/scenarios { TestClient }
import ./account_steps { invited, joined }
import ./covering
import ./plan_steps { add_response, parking, tower, traffic, write }
import ./plans
import ./records { Outcome, PlanDetails, Response }

const old_harbor = PlanDetails {
  title: "Oude Haven: 240 homes on the former shipyard",
  summary: "The draft rezones the De Vlijt shipyard from industry to housing. It allows 240 homes, a third of them social rent, with a tower of twelve floors at the harbor mouth. Cars would reach the site by Molenstraat, and the quay would become a public walk.",
  documents: "https://plans.example/oude-haven",
  last_day: time.Date { year: 2027, month: 4, day: 12 },
}

const sports_park = PlanDetails {
  ..old_harbor,
  title: "Sportpark De Wetering",
  summary: "Two more hockey pitches with floodlights, and a new cycle bridge over the Wetering.",
}

type Point = tower | traffic | parking | trees

table response_to(point: Point) -> (Str, Str, Outcome) {
  :tower   => ("The tower is too tall for the old town", "We repeated the sunlight study for March and October. At twelve floors the tower would shade the gardens on Kerkpad for over two hours a day, which the town's own guideline doesn't allow.", :plan_changes("The greatest height goes from 38 to 25 meters, or eight floors."))
  :traffic => ("More traffic past the school on Molenstraat", "We expect about 900 more cars a day. The street can carry them, but we agree that they don't belong at the school gate.", :plan_changes("Cars will enter from Industrieweg. Molenstraat is for cyclists only."))
  :parking => ("There won't be enough parking", "The plan has 1.1 spaces for each home, in a garage on the site. New residents can't get a permit for the streets around it.", :plan_stays)
  :trees   => ("Keep the lime trees on the quay", "All fourteen are on the town's list of protected trees, so the draft already keeps them.", :plan_stays)
}

pub data Sample { lotte: TestClient, anouk: TestClient, plan: Text, letter: Text }

// Every paragraph is covered, and `letter` is Anouk's.
pub fn sample_town() -> Sample {
  (lotte, anouk) = (invited("Lotte van Dijk", :lead).0, joined("Anouk de Vries"))
  _ = lotte.send(Server.plans.add(sports_park))
  plan = lotte.send(Server.plans.add(old_harbor))
  ids = Point.all.map(point => {
    (title, text, outcome) = response_to(point)
    add_response(lotte, plan, Response { title, text, outcome })
  })

  letter = write_and_cover(anouk, lotte, plan, ids, "Our garden on Kerkpad", [
    (
      "Dear council,\nI've lived behind the shipyard for 22 years, and I'm glad that homes are coming.",
      [],
    ),
    (
      "But a tower of twelve floors would stand forty meters from my garden. From October to March we wouldn't see the sun after lunch.",
      [:tower],
    ),
    (
      "My children cycle to school along Molenstraat. It's already full of cars looking for a space, and I can't see where 240 more households will leave theirs.",
      [:traffic, :parking],
    ),
    (
      "Nothing in this town has ever been taller than the church. Please keep it that way.",
      [:tower],
    ),
  ])
  _ = write_and_cover(joined("Bram Jansen"), lotte, plan, ids, "The view from the dike", [
    ("The tower would be the first thing that anyone sees of our town.", [:tower]),
    ("My grandfather planted the limes on the quay. Will they stay?", [:trees]),
  ])
  _ = write_and_cover(
    joined("Fatima El Amrani"),
    lotte,
    plan,
    ids,
    "Safety at De Regenboog school",
    [
      ("Three hundred children cross Molenstraat every morning.", [:traffic]),
      ("The tower would also put the playground in the shade.", [:tower]),
    ],
  )
  Sample { lotte, anouk, plan, letter }
}

fn write_and_cover(
  resident: TestClient,
  planner: TestClient,
  plan: Str,
  response_ids: [Text],
  subject: Str,
  paragraphs: [(Str, List<Point>)],
) -> Text {
  sent = write(resident, plan, paragraphs.map(it => it.0), subject)
  for i, at in sent {
    points = paragraphs[i].1
    if points.is_empty() { planner.send(Server.covering.set_needs_none(at, true)) }
    for point in points {
      planner.send(Server.covering.link(at, response_ids[Int(point)]))
    }
  }

  sent[0].letter_id
}
