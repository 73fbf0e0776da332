import test_tabs { BrowserTab, css, open_tab }
import unicode
import server/scenarios { TestClient, anonymous, becomes_true }
import ./account_steps { joined, lead }
import ./covering
import ./letters
import ./main { play }
import ./plan_steps { open_plan, parking, publishing_call, write }
import ./sample { Sample, sample_town }
import ./towns { Town, covered_town }

with scenarios

test "a visitor sees the responses once they're published, with each resident counted once"
    with test_tabs {
  play(() => {
    Town { lotte, plan, .. } = covered_town()
    tab = open_tab("/plans/{plan}")
    expect not tab.received_text().contains("You're right.")

    lotte.send(publishing_call(lotte, plan))
    expect becomes_true(5s, () => tab.is_visible("Published on March 1, 2027"))
    expect tab.received_text().contains("You're right.")
    expect tab.texts(css(".stats dd")) == ["2", "3", "2", "1"]
    expect tab.texts(css(".answer h3")) == ["1. Tower", "2. Parking"]
    expect tab.texts(css(".raised p")) == ["Raised by 2 residents", "Raised by 1 resident"]
    expect tab.texts(css(".outcome")) == ["Plan changes", "No change"]
    expect tab.texts(css(".answer .prose"))
      == ["You're right.", "What changes: Two floors lower.", "There's enough."]
    bar = css(".answer:last-child progress")
    expect tab.attribute(bar, "value") == "1" and tab.attribute(bar, "max") == "2"
    expect not tab.received_text().contains(each("anouk", "Too tall"))
  })
}

test "a visitor searches the responses, or keeps only those that change the plan" with test_tabs {
  play(() => {
    Town { lotte, plan, .. } = covered_town()
    lotte.send(publishing_call(lotte, plan))
    tab = open_tab("/plans/{plan}")
    tab.type("Search the responses", "ENOUGH")
    expect tab.texts(css(".answer h3")) == ["2. Parking"]
    tab.click("Only changes to the plan")
    expect tab.is_visible("No responses match.")
    tab.type("Search the responses", "")
    expect tab.texts(css(".answer h3")) == ["1. Tower"]
  })
}

test "a withdrawn letter stops counting, but its author's other letter still does" {
  play(() => {
    Town { lotte, anouk, plan, first_letter, .. } = covered_town()
    anouk.send(Server.letters.withdraw(plan, first_letter[0].letter_id))
    lotte.send(publishing_call(lotte, plan))
    shown = anonymous().send(Server.report.published(plan)) else never
    expect shown.answers.map(it => "{it.response.title}: {it.residents}") == ["Tower: 2"]
    expect shown.totals == Totals { residents: 2, letters: 2, paragraphs: 2, uncovered: 0 }
  })
}

test "a plan that nobody wrote about can be published" with test_tabs {
  play(() => {
    lotte = lead()
    plan = open_plan(lotte)
    lotte.send(publishing_call(lotte, plan))
    tab = open_tab("/plans/{plan}")
    expect tab.texts(css(".stats dd")) == ["0", "0", "0", "0"]
    expect tab.is_visible("There are no responses to show.")
  })
}

test "each figure is the right one, in a town where no two are equal" with test_tabs {
  play(() => {
    Sample { lotte, anouk, plan, letter } = sample_town()
    more = ["A", "B", "C"].map(subject => write(anouk, plan, ["No."], subject)[0])
    lotte.send(Server.covering.link_to_new(more[0], Response { ..parking, title: "Noise" }))
    for at in more[1..] { lotte.send(Server.covering.set_needs_none(at, true)) }
    lotte.send(publishing_call(lotte, plan))

    tab = anouk.open_tab("/plans/{plan}")
    expect tab.texts(css(".stats dd")) == ["3", "6", "5", "2"]
    expect tab.texts(css(".raised b"))
      == ["3 residents", "2 residents", "1 resident", "1 resident", "1 resident"]

    // In a tie, the older response comes first.
    expect tab.texts(css(".answer h3"))[2..]
      == ["3. There won't be enough parking", "4. Keep the lime trees on the quay", "5. Noise"]
    tab.visit("/letters/{plan}/{letter}")
    expect tab.texts(css(".summary b")) == ["3 responses", "2 changes to the plan"]
  })
}

// ## Saying that a report is filtered

// Tower and Traffic change the plan, and Parking and Trees don't.
const four_responses: List<Response> = [
  Response { title: "Tower", text: "It takes sunlight.", outcome: :plan_changes("Lower.") },
  Response { title: "Traffic", text: "It's busy.", outcome: :plan_changes("A new road.") },
  Response { title: "Parking", text: "There's enough.", outcome: :plan_stays },
  Response { title: "Trees", text: "They stay.", outcome: :plan_stays },
]

// Gives the plan's id.
fn publish_responses(lotte: TestClient, responses: [Response]) -> Text {
  plan = open_plan(lotte)
  at = write(joined("anouk"), plan, ["No to all of it."])[0]
  for response in responses { lotte.send(Server.covering.link_to_new(at, response)) }
  lotte.send(publishing_call(lotte, plan))
  plan
}

fn printed(tab: BrowserTab) -> Text {
  tab.set_printing(true)
  paper = tab.screen()
  tab.set_printing(false)
  paper
}

test "a filtered report says so, on screen and on paper" with test_tabs {
  play(() => {
    tab = open_tab("/plans/{publish_responses(lead(), four_responses)}")
    tab.click("Only changes to the plan")
    expect not printed(tab).contains("Only changes to the plan")  // The switch isn't printed.
    for shown in [printed(tab), tab.screen()] {
      expect shown.contains("Showing 2 of 4 responses: only changes to the plan.")
    }

    tab.type("Search the responses", "sunlight")
    for shown in [printed(tab), tab.screen()] {
      expect shown.contains(
        "Showing 1 of 4 responses: only changes to the plan, and only those that mention “sunlight”."
      )
    }

    expect tab.texts(css(".stats dd")) == ["1", "1", "4", "2"]
    tab.type("Search the responses", "")
    tab.click("Only changes to the plan")
    for shown in [printed(tab), tab.screen()] { expect not shown.contains("Showing") }
  })
}

data Drawn { changes_plan: Bool, has_sunlight: Bool }

// Every response has "Point" in its title, and none has "bats".
const searches: List<Text> = ["", "  ", "\u{a0}", "Point", " sunlight ", "bats"]

test "wherever a report is shown, it has every response or says what it leaves out" (
  drawn: [Drawn; 3],
  how_many: u8,
) with test_tabs {
  set_time_limit(5m)
  play(() => try_filters(drawn[..how_many % 3 + 1], tab => tab.screen()))
}

// Printing takes Chromium, which is too slow for drawn reports, so this has one of each kind.
test "wherever a report is printed, it has every response or says what it leaves out"
    with test_tabs {
  set_time_limit(5m)
  points = List.filled_by(4, i => Drawn { changes_plan: i < 2, has_sunlight: i % 2 == 0 })
  play(() => try_filters(points, printed))
}

fn try_filters(points: [Drawn], look_at: fn(BrowserTab) -> Text) {
  lotte = lead()
  plan = publish_responses(lotte, List.filled_by(points.size, i => Response {
    title: "Point {i}",
    text: if points[i].has_sunlight { "More sunlight." } else { "No." },
    outcome: if points[i].changes_plan { :plan_changes("Lower.") } else { :plan_stays },
  }))

  for path in ["/plans/{plan}", "/desk/{plan}/publish"] {
    tab = lotte.open_tab(path)
    for only_changes in [false, true] {
      if only_changes { tab.click("Only changes to the plan") }
      for search in searches {
        tab.type("Search the responses", search)
        check_report(look_at(tab), points, unicode.trim(search), only_changes)
      }
    }
  }
}

fn check_report(shown: Str, points: [Drawn], words: Str, only_changes: Bool) {
  var count = 0
  for i, point in points {
    is_found = words != "bats" and (words != "sunlight" or point.has_sunlight)
    is_wanted = is_found and (point.changes_plan or not only_changes)
    expect shown.contains("{i + 1}. Point {i}") == is_wanted
    if is_wanted { count += 1 }
  }

  expect shown.contains("Points answered\n{points.size}\n")
  note = shown.lines().first_where(line => line.contains("Showing"))
  expect (note is not none) == (only_changes or words != "")
  if note is some(line) {
    expect line.starts_with("Showing {count} of {points.size} response")
    expect line.contains("changes to the plan") == only_changes
    expect line.cut_text("“").1 == if words == "" { none } else { "{words}”." }
  }
}
