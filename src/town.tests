// The people and the steps that scenes are made of.
import calls { ExportCall, Seen }
import test_tabs { BrowserTab, css }
import time
import extra/data_table { Query }
import server/scenarios { TestClient, anonymous, wait }
import ./account { joined, signed_in }
import ./copy_rows { ShownRow }
import ./covering { AskedAbout, ParagraphId }
import ./desk
import ./letters { NewLetter }
import ./people { invited }
import ./plans
import ./publishing
import ./records { PlanDetails, Response }
import ./responses
import ./reuse { Source }

// A scene starts on March 1, so this plan takes letters until the end of the next day.
pub const harbor = PlanDetails {
  title: "Harbor",
  summary: "Homes on the quay.",
  documents: none,
  last_day: time.Date { year: 2027, month: 3, day: 2 },
}

pub const tower = Response {
  title: "Tower",
  text: "You're right.",
  outcome: :plan_changes("Two floors lower."),
}

pub const parking = Response { title: "Parking", text: "There's enough.", outcome: :plan_stays }

pub fn lead() -> TestClient { signed_in("admin") }
pub fn planner(name: Str) -> TestClient { invited(name, :planner).0 }

pub fn open_plan(by: TestClient) -> Text { by.send(Server.plans.add(harbor)) }

pub fn sending(plan: Str, paragraphs: [Str], subject: Str = "My objection") -> ExportCall<Text> {
  Server.letters.send(plan, NewLetter { subject, body: paragraphs.join("\n\n") })
}

// Sends a letter, and returns the id of each of its paragraphs.
pub fn write(
  by: TestClient,
  plan_id: Str,
  paragraphs: [Str],
  subject: Str = "My objection",
) -> List<ParagraphId> {
  letter_id = by.send(sending(plan_id, paragraphs, subject))
  List.filled_by(paragraphs.size, position => ParagraphId { plan_id, letter_id, position })
}

pub fn add_response(by: TestClient, plan: Str, response: Response) -> Text {
  by.send(Server.responses.add(plan, response))
}

// The call that marks the rest of a letter as it is now.
pub fn marking_call(by: TestClient, plan: Str, letter_id: Str) -> ExportCall<()> {
  asked = by.send(Server.desk.letter(plan, letter_id)).paragraphs
    .filter(it => it.coverage is :uncovered)
    .map(it => AskedAbout { position: it.at.position, times_uncovered: it.times_uncovered })
  Server.covering.mark_rest(plan, letter_id, asked)
}

// The rows of a text's copies as they are now, as a screen would send them back.
pub fn shown_rows(by: TestClient, plan_id: Str, text: Str) -> List<ShownRow> {
  by.send(Server.copy_rows.list(plan_id, text)).rows.map(row => ShownRow {
    plan_id,
    text,
    coverage: row.coverage,
    copies: row.copies.map(it => it.at),
  })
}

// Has a resident and a visitor make each call about a text's copies, for two_worlds to compare.
pub fn pry_into_copies(resident: TestClient, at: ParagraphId, text: Str) {
  row = ShownRow { plan_id: at.plan_id, text, coverage: :uncovered, copies: [at] }
  for outsider in [resident, anonymous()] {
    _ = outsider.post_call(Server.desk.uncovered(at.plan_id, Query { search: text }))
    _ = outsider.post_call(Server.copy_rows.words_at(at))
    _ = outsider.post_call(Server.copy_rows.list(at.plan_id, text))
    _ = outsider.post_call(Server.copy_rows.cover(row, :set_needs_none(true)))
    _ = outsider.post_call(Server.copy_rows.link_to_new(row, traffic))
    _ = outsider.post_call(Server.copy_rows.link_to_reused(row, Source {
      plan_id: at.plan_id,
      response_id: "",
    }))
  }
}

// The call that publishes a plan's answers as they are now.
pub fn publishing_call(by: TestClient, plan: Str) -> ExportCall<()> {
  Server.publishing.publish(plan, Seen.of(by.send(Server.publishing.preview(plan)).edition))
}

// Follows every link from the first screen and from `others`, and gives what it saw on each screen.
pub fn browse(tab: BrowserTab, others: [Text], look_at: fn(BrowserTab) -> Text) -> List<Text> {
  var opened = Set<Text>(), to_open = others + ["/"], seen = List<Text>()
  while to_open.pop() is some(path) {
    if not opened.add(path) { continue }
    tab.visit(path)
    for label in tab.texts(css("a[href^='/']")) {
      to_open.push(tab.attribute(css("a[href^='/']", text: label), "href") else never)
    }

    seen.push(look_at(tab))
  }

  seen
}

pub data Town {
  lotte: TestClient,
  anouk: TestClient,
  bram: TestClient,
  plan: Text,
  tower_id: Text,
  parking_id: Text,
  first_letter: List<ParagraphId>,
}

// A plan that's ready to publish, and whose lead is Lotte. Anouk raises the tower three times in
// two letters, and parking once. Bram raises only the tower, and nobody raises the bats.
pub fn covered_town() -> Town {
  (lotte, anouk, bram) = (lead(), joined("anouk"), joined("bram"))
  plan = open_plan(lotte)
  _ = add_response(lotte, plan, Response { ..tower, title: "Bats" })
  (parking_id, tower_id) = (add_response(lotte, plan, parking), add_response(lotte, plan, tower))
  first_letter =
    write(anouk, plan, ["Dear council,", "Too tall, with no parking.", "It shades us."], "First")
  second_letter = write(anouk, plan, ["Still too tall."], "Second")
  brams_letter = write(bram, plan, ["It hides the church."], "The church")

  lotte.send(Server.covering.set_needs_none(first_letter[0], true))
  for at in [first_letter[1], first_letter[2], second_letter[0], brams_letter[0]] {
    lotte.send(Server.covering.link(at, tower_id))
  }

  lotte.send(Server.covering.link(first_letter[1], parking_id))
  Town { lotte, anouk, bram, plan, tower_id, parking_id, first_letter }
}

pub const too_tall = "De toren is te hoog."
pub const traffic = Response { title: "Traffic", text: "It's little.", outcome: :plan_stays }

pub data FormLetters {
  lotte: TestClient,
  piet: TestClient,
  kees: TestClient,
  els: TestClient,
  plan: Text,
  tower_id: Text,
  traffic_id: Text,
  parking_id: Text,
  by_anouk: List<ParagraphId>,
  by_kees: List<ParagraphId>,
  by_els: List<ParagraphId>,
  in_second_plan: ParagraphId,
}

// Three letters that have paragraphs in common, with nothing covered. Lotte is the lead.
pub fn form_letters() -> FormLetters {
  (lotte, piet) = (lead(), planner("piet"))
  (anouk, kees, els) = (joined("anouk"), joined("kees"), joined("els"))
  plan = open_plan(lotte)
  ids = [tower, traffic, parking].map(response => add_response(lotte, plan, response))
  no_room = "Er is te weinig parkeerruimte."
  FormLetters {
    by_anouk: write(anouk, plan, ["Geachte raad,", too_tall, no_room]),
    by_kees: write(kees, plan, ["GEACHTE  RAAD,", "De toren is\nte hoog.", "De toren is te hoog!"]),
    by_els: write(els, plan, [too_tall, no_room, "de toren is te hoog."]),
    in_second_plan: write(anouk, open_plan(lotte), [too_tall])[0],
    lotte,
    piet,
    kees,
    els,
    plan,
    tower_id: ids[0],
    traffic_id: ids[1],
    parking_id: ids[2],
  }
}

pub fn open_plan_titled(by: TestClient, title: Str) -> Text {
  by.send(Server.plans.add(PlanDetails { ..harbor, title }))
}

// Adds a response that each of `residents` raises, in a letter of their own.
pub fn add_raised(
  by: TestClient,
  plan_id: Str,
  response: Response,
  residents: [TestClient],
) -> Source {
  response_id = add_response(by, plan_id, response)
  for resident in residents {
    by.send(Server.covering.link(write(resident, plan_id, ["I object."])[0], response_id))
  }

  Source { plan_id, response_id }
}

pub const house_prices = Response {
  title: "House prices",
  text: "Owners can claim compensation.",
  outcome: :plan_stays,
}

pub const working_hours = Response {
  title: "Noise",
  text: "Work stops at 19:00.",
  outcome: :plan_stays,
}

pub const screwed_piles = Response {
  title: "Noise",
  text: "Piles are screwed, not driven.",
  outcome: :plan_stays,
}

pub const worth_less = "Mijn huis wordt minder waard."

pub data Sources {
  tower: Source,
  prices: Source,
  harbor_noise: Source,
  bats: Source,
  station_noise: Source,
  trees: Source,
}

pub data EarlierPlans {
  lotte: TestClient,
  piet: TestClient,
  anouk: TestClient,
  els: TestClient,
  sources: Sources,
  mill: Text,
  by_anouk: List<ParagraphId>,
  by_kees: List<ParagraphId>,
  by_els: List<ParagraphId>,
}

// Harbor is published, and Station a week later, though it was opened first. Harbor's responses are
// written in the opposite order to its report's, and nobody raises the bats. Park isn't published.
// Mill is open, with three letters and no responses. Lotte is the lead.
pub fn earlier_plans() -> EarlierPlans {
  (lotte, piet) = (lead(), planner("piet"))
  (anouk, kees, els) = (joined("anouk"), joined("kees"), joined("els"))
  [station, harbor_id, park] =
    ["Station", "Harbor", "Park"].map(title => open_plan_titled(lotte, title)) else never
  sources = Sources {
    bats: add_raised(lotte, harbor_id, Response { ..parking, title: "Bats" }, []),
    harbor_noise: add_raised(lotte, harbor_id, working_hours, [anouk]),
    prices: add_raised(lotte, harbor_id, house_prices, [anouk, kees]),
    tower: add_raised(lotte, harbor_id, tower, [anouk, kees, els]),
    station_noise: add_raised(lotte, station, screwed_piles, [kees]),
    trees: add_raised(lotte, park, Response { ..parking, title: "Trees" }, [els]),
  }

  lotte.send(publishing_call(lotte, harbor_id))
  wait(168h)
  lotte.send(publishing_call(lotte, station))
  last_day = time.Date { year: 2027, month: 4, day: 1 }
  mill = lotte.send(Server.plans.add(PlanDetails { ..harbor, title: "Mill", last_day }))
  EarlierPlans {
    by_anouk: write(anouk, mill, [worth_less, "Ik vrees bouwlawaai."]),
    by_kees: write(kees, mill, [worth_less, "Wie betaalt de waardedaling?"]),
    by_els: write(els, mill, ["Wie vergoedt mijn schade?"]),
    lotte,
    piet,
    anouk,
    els,
    sources,
    mill,
  }
}
