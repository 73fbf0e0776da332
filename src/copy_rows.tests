import test_tabs { BrowserTab, css, in_row }
import server/scenarios { TestClient, wait }
import ./covering { ParagraphId }
import ./letters
import ./main { play }
import ./town { FormLetters, form_letters }

with scenarios

fn open_copies(by: TestClient, at: ParagraphId) -> BrowserTab {
  by.open_tab("/desk/{at.plan_id}/copies/{at.letter_id}/{at.position + 1}")
}

fn rows(tab: BrowserTab) -> List<Text> { tab.texts(css(".copy-rows h3")) }

test "a paragraph leads to its copies, and a row to each one's letter" with test_tabs {
  play(() => {
    FormLetters { piet, plan, by_kees, by_els, .. } = form_letters()
    piet.send(Server.covering.set_needs_none(by_els[0], true))
    tab = piet.open_tab("/desk/{plan}/letters/{by_kees[0].letter_id}")
    expect [1, 2, 3].map(n => tab.texts(css("#paragraph-{n} a")).join(""))
      == ["2 copies", "4 copies", ""]
    tab.click("4 copies")
    expect tab.texts(css("blockquote")) == ["De toren is te hoog."]
    expect rows(tab) == ["3 uncovered", "1 needing none"]

    tab.click("Who sent them")
    expect tab.texts(css(".uncovered tbody td")) == [
      "“My objection”, paragraph 2", "anouk anouk@example.com",
      "“My objection”, paragraph 2", "kees kees@example.com",
      "“My objection”, paragraph 3", "els els@example.com",
    ]
    tab.click("“My objection”, paragraph 3")
    expect tab.address() == "/desk/{plan}/letters/{by_els[0].letter_id}#paragraph-3"
  })
}

// Lotte covers three of the tower text's four copies singly.
fn cover_singly(town: FormLetters) {
  FormLetters { lotte, tower_id, traffic_id, by_anouk, by_kees, by_els, .. } = town
  for id in [tower_id, traffic_id] { lotte.send(Server.covering.link(by_anouk[1], id)) }
  for id in [traffic_id, tower_id] { lotte.send(Server.covering.link(by_kees[1], id)) }
  lotte.send(Server.covering.set_needs_none(by_els[0], true))
}

test "copies have a row for each way that they're covered, in whatever order they were linked"
    with test_tabs {
  play(() => {
    town = form_letters()
    cover_singly(town)
    tab = town.piet.open_tab("/desk/{town.plan}/uncovered")
    expect tab.texts(css(".excerpts li:last-child :is(p, small)"))
      == ["de toren is te hoog.", "From els els@example.com"]
    expect tab.texts(css(".copies-link")) == ["2 copies", "2 copies", "4 copies"]
    tab.click("4 copies")
    expect rows(tab) == ["1 uncovered", "1 needing none", "2 linked to “Tower”, “Traffic”"]
  })
}

test "the screen goes on when the copy that it was opened from is withdrawn" with test_tabs {
  play(() => {
    FormLetters { piet, kees, plan, by_kees, .. } = form_letters()
    (greeting, only_his) = (open_copies(piet, by_kees[0]), open_copies(piet, by_kees[2]))
    kees.send(Server.letters.withdraw(plan, by_kees[0].letter_id))
    wait(5s)
    expect rows(greeting) == ["1 uncovered"] and greeting.is_visible("Geachte raad,")
    expect only_his.is_visible("Every copy of this text has been withdrawn.")
    expect not only_his.screen().contains("toren")

    greeting.reload()
    expect greeting.is_visible("That paragraph can't be found. Its letter may have been withdrawn.")
  })
}
