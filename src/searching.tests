// The four places where responses are searched.
import test_tabs { BrowserTab, css }
import server/scenarios { anonymous }
import ./account_steps { joined, lead }
import ./covering
import ./main { play }
import ./page_steps { open_letter }
import ./plan_steps { open_plan, open_plan_titled, parking, publishing_call, write }
import ./records { Response }

with scenarios

// Checks that just the searches that are paired with true find the response, in each place.
fn try_everywhere(response: Response, searches: [(Text, Bool)]) {
  (lotte, ann) = (lead(), joined("ann"))
  plan = open_plan(lotte)
  [first, second] = write(ann, plan, ["Te hoog.", "Nee."]) else never
  lotte.send(Server.covering.link_to_new(first, response))
  tab = lotte.open_tab("/desk/{plan}/letters/{first.letter_id}")
  try_in(tab, "Link a response to paragraph 2", "[role=option]", searches)

  lotte.send(Server.covering.set_needs_none(second, true))
  tab.visit("/desk/{plan}/publish")
  try_in(tab, "Search the responses", ".answer", searches)
  lotte.send(publishing_call(lotte, plan))
  try_in(anonymous().open_tab("/plans/{plan}"), "Search the responses", ".answer", searches)

  next = write(ann, open_plan(lotte), ["Nee."])[0]
  tab.visit("/desk/{next.plan_id}/letters/{next.letter_id}")
  tab.click("Reuse a response")
  try_in(tab, "Search the published responses", ".offers li", searches)
}

fn try_in(tab: BrowserTab, field: Str, results: Str, searches: [(Text, Bool)]) {
  for (search, is_found) in searches {
    tab.type(field, search)
    expect (field, search, tab.count(css(results))) == (field, search, if is_found { 1 } else { 0 })
  }
}

test "a phrase is found across a line break or a double space" with test_tabs {
  text = "De toren wordt\nlager.  Dat is besloten."
  play(() => try_everywhere(Response { title: "Hoogte", text, outcome: :plan_stays }, [
    ("wordt lager", true),
    ("lager. Dat", true),
    ("WORDT   LAGER", true),
    ("WORDT\u{a0}LAGER", true),
    ("lager wordt", false),
    ("toren lager", false),
    ("Hoogte De toren", false),
  ]))
}

test "linking puts a match in a title first, and doesn't look through what changes" with test_tabs {
  play(() => {
    (lotte, ann) = (lead(), joined("ann"))
    plan = open_plan(lotte)
    [first, second] = write(ann, plan, ["Een.", "Twee."]) else never
    for response in [
      Response { title: "Bats", text: "They live in the park.", outcome: :plan_stays },
      Response { ..parking, outcome: :plan_changes("A garage.") },
    ] {
      lotte.send(Server.covering.link_to_new(first, response))
    }

    tab = open_letter(lotte, first)
    linking = ("Link a response to paragraph 2", "[role=option]")
    expect found_in(tab, linking, "park") == ["Parking", "Bats"]
    expect found_in(tab, linking, "garage") == []

    tab.visit("/desk/{plan}/publish")
    previewing = ("Search the responses", ".answer h3")
    expect found_in(tab, previewing, "park") == ["1. Bats", "2. Parking"]
    expect found_in(tab, previewing, "garage") == ["2. Parking"]

    lotte.send(Server.covering.set_needs_none(second, true))
    lotte.send(publishing_call(lotte, plan))
    other = open_letter(lotte, write(ann, open_plan_titled(lotte, "Mill"), ["Nee."])[0])
    other.click("Reuse a response")
    reusing = ("Search the published responses", ".offers summary b")
    expect found_in(other, reusing, "park") == ["Bats"]
    for search in ["garage", "Harbor"] { expect found_in(other, reusing, search) == [] }
  })
}

// `place` has a search's field, and what it lists.
fn found_in(tab: BrowserTab, place: (Str, Str), search: Str) -> List<Text> {
  tab.type(place.0, search)
  tab.texts(css(place.1))
}

fn spaced(words: [Text], gaps: [u8]) -> Text {
  ways: List<Text> = [" ", "  ", "\u{a0}", "\t", "\u{2003} ", " \u{200b} ", "\n", " \n\n "]
  List.filled_by(words.size, i => words[i] + ways[Int(gaps[i]) % ways.size]).join("")
}

// This takes Chromium, so it just puts each kind of gap in each place. response_search.tests, on
// the page's side, draws their mixtures.
test "words are found exactly when they follow each other in one part, however they're spaced"
    with test_tabs {
  set_time_limit(5m)
  shift = u8(each(0..8))
  (gaps, typed_gaps) = ([shift, shift + 1, shift + 2], [shift + 3, shift + 1, shift + 5])
  (title, text): (List<Text>, List<Text>) = (["aa", "bb"], ["cc", "dd", "ee"])
  phrases: List<List<Text>> = [
    title,
    text,
    text[1..],
    ["bb", "cc"],
    ["cc", "ee"],
    ["dd", "cc"],
    ["ccdd"],
  ]

  // A field of one line can't have a line break.
  searches = phrases.map(
    phrase => (
      spaced(phrase, typed_gaps.map(it => it % 6)),
      [title, text].any(part => part.join(" ").contains(phrase.join(" "))),
    )
  )
  response = Response { title: spaced(title, gaps), text: spaced(text, gaps), outcome: :plan_stays }
  play(() => try_everywhere(response, searches))
}
