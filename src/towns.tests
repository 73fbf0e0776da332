// Three whole towns for scenes to begin from.
import time
import server/scenarios { TestClient, wait }
import ./account_steps { joined, lead, planner }
import ./covering
import ./places { ParagraphId }
import ./plan_steps {
  add_raised, add_response, harbor, open_plan, open_plan_titled, parking, publishing_call, tower,
  traffic, write,
}
import ./plans
import ./records { PlanDetails, Response }
import ./reuse { Source }

// ## Ready to publish

pub data Town {
  lotte: TestClient,
  anouk: TestClient,
  bram: TestClient,
  plan: Text,
  tower_id: Text,
  parking_id: Text,
  first_letter: List<ParagraphId>,
}

// A plan that's ready to publish, and whose lead is Lotte. Anouk raises the tower three times in
// two letters, and parking once. Bram raises only the tower, and nobody raises the bats.
pub fn covered_town() -> Town {
  (lotte, anouk, bram) = (lead(), joined("anouk"), joined("bram"))
  plan = open_plan(lotte)
  _ = add_response(lotte, plan, Response { ..tower, title: "Bats" })
  (parking_id, tower_id) = (add_response(lotte, plan, parking), add_response(lotte, plan, tower))
  first_letter =
    write(anouk, plan, ["Dear council,", "Too tall, with no parking.", "It shades us."], "First")
  second_letter = write(anouk, plan, ["Still too tall."], "Second")
  brams_letter = write(bram, plan, ["It hides the church."], "The church")

  lotte.send(Server.covering.set_needs_none(first_letter[0], true))
  for at in [first_letter[1], first_letter[2], second_letter[0], brams_letter[0]] {
    lotte.send(Server.covering.link(at, tower_id))
  }

  lotte.send(Server.covering.link(first_letter[1], parking_id))
  Town { lotte, anouk, bram, plan, tower_id, parking_id, first_letter }
}

// ## Form letters

pub const too_tall = "De toren is te hoog."

pub data FormLetters {
  lotte: TestClient,
  piet: TestClient,
  kees: TestClient,
  els: TestClient,
  plan: Text,
  tower_id: Text,
  traffic_id: Text,
  parking_id: Text,
  by_anouk: List<ParagraphId>,
  by_kees: List<ParagraphId>,
  by_els: List<ParagraphId>,
  in_second_plan: ParagraphId,
}

// Three letters that have paragraphs in common, with nothing covered. Lotte is the lead.
pub fn form_letters() -> FormLetters {
  (lotte, piet) = (lead(), planner("piet"))
  (anouk, kees, els) = (joined("anouk"), joined("kees"), joined("els"))
  plan = open_plan(lotte)
  ids = [tower, traffic, parking].map(response => add_response(lotte, plan, response))
  no_room = "Er is te weinig parkeerruimte."
  FormLetters {
    by_anouk: write(anouk, plan, ["Geachte raad,", too_tall, no_room]),
    by_kees: write(kees, plan, ["GEACHTE  RAAD,", "De toren is\nte hoog.", "De toren is te hoog!"]),
    by_els: write(els, plan, [too_tall, no_room, "de toren is te hoog."]),
    in_second_plan: write(anouk, open_plan(lotte), [too_tall])[0],
    lotte,
    piet,
    kees,
    els,
    plan,
    tower_id: ids[0],
    traffic_id: ids[1],
    parking_id: ids[2],
  }
}

// ## Earlier plans

pub const house_prices = Response {
  title: "House prices",
  text: "Owners can claim compensation.",
  outcome: :plan_stays,
}

pub const working_hours = Response {
  title: "Noise",
  text: "Work stops at 19:00.",
  outcome: :plan_stays,
}

pub const screwed_piles = Response {
  title: "Noise",
  text: "Piles are screwed, not driven.",
  outcome: :plan_stays,
}

pub const worth_less = "Mijn huis wordt minder waard."

pub data Sources {
  tower: Source,
  prices: Source,
  harbor_noise: Source,
  bats: Source,
  station_noise: Source,
  trees: Source,
}

pub data EarlierPlans {
  lotte: TestClient,
  piet: TestClient,
  anouk: TestClient,
  els: TestClient,
  sources: Sources,
  mill: Text,
  by_anouk: List<ParagraphId>,
  by_kees: List<ParagraphId>,
  by_els: List<ParagraphId>,
}

// Harbor is published, and Station a week later, though it was opened first. Harbor's responses are
// written in the opposite order to its report's, and nobody raises the bats. Park isn't published.
// Mill is open, with three letters and no responses. Lotte is the lead.
pub fn earlier_plans() -> EarlierPlans {
  (lotte, piet) = (lead(), planner("piet"))
  (anouk, kees, els) = (joined("anouk"), joined("kees"), joined("els"))
  [station, harbor_id, park] =
    ["Station", "Harbor", "Park"].map(title => open_plan_titled(lotte, title)) else never
  sources = Sources {
    bats: add_raised(lotte, harbor_id, Response { ..parking, title: "Bats" }, []),
    harbor_noise: add_raised(lotte, harbor_id, working_hours, [anouk]),
    prices: add_raised(lotte, harbor_id, house_prices, [anouk, kees]),
    tower: add_raised(lotte, harbor_id, tower, [anouk, kees, els]),
    station_noise: add_raised(lotte, station, screwed_piles, [kees]),
    trees: add_raised(lotte, park, Response { ..parking, title: "Trees" }, [els]),
  }

  lotte.send(publishing_call(lotte, harbor_id))
  wait(168h)
  lotte.send(publishing_call(lotte, station))
  last_day = time.Date { year: 2027, month: 4, day: 1 }
  mill = lotte.send(Server.plans.add(PlanDetails { ..harbor, title: "Mill", last_day }))
  EarlierPlans {
    by_anouk: write(anouk, mill, [worth_less, "Ik vrees bouwlawaai."]),
    by_kees: write(kees, mill, [worth_less, "Wie betaalt de waardedaling?"]),
    by_els: write(els, mill, ["Wie vergoedt mijn schade?"]),
    lotte,
    piet,
    anouk,
    els,
    sources,
    mill,
  }
}
