import calls { Seen }
import tasks
import test_tabs { BrowserTab, becomes_true, css }
import server/scenarios { TestClient, anonymous, stored_rows, wait }
import ./account_steps { joined, lead }
import ./covering
import ./letters
import ./main { play }
import ./page_steps { open_copies }
import ./places { ParagraphId }
import ./plan_steps {
  add_response, coverage_of, mark_all_and_publish, open_plan, parking, publishing_call, shown_rows,
  tower, traffic, uncovered_in, write,
}
import ./report
import ./towns { FormLetters, form_letters, too_tall }

with scenarios

const garage = Response { ..parking, title: "Garage" }

test "residents and visitors can neither read a text's copies nor cover them, even their own" {
  play(() => {
    FormLetters { piet, els, plan, by_els, .. } = form_letters()
    whole = shown_rows(piet, plan, too_tall)[0]
    saved = stored_rows("paragraphs")
    for (outsider, kind) in [
      (els, calls.CallErrorKind.forbidden),
      (anonymous(), calls.CallErrorKind.signed_out),
    ] {
      expect outsider.send(Server.copy_rows.list(plan, too_tall)) fails e and e.kind == kind
      expect outsider.send(Server.copy_rows.words_at(by_els[0])) fails e and e.kind == kind
      for row in [whole, ShownRow { ..whole, copies: [by_els[0], by_els[2]] }] {
        expect outsider.send(Server.copy_rows.cover(row, :set_needs_none(true))) fails e
          and e.kind == kind
        expect outsider.send(Server.copy_rows.link_to_new(row, garage)) fails e and e.kind == kind
      }
    }

    expect stored_rows("paragraphs") == saved
  })
}

test "a request leaves out another text and another plan, and counts a repeated copy once" {
  play(() => {
    FormLetters { piet, plan, tower_id, by_kees, in_second_plan, .. } = form_letters()
    row = shown_rows(piet, plan, too_tall)[0]
    strays: List<ParagraphId> = [by_kees[2], in_second_plan]
    copies = each(strays + row.copies, row.copies + strays + row.copies + strays)
    step = each(Step.set_needs_none(true), :link(tower_id))
    expect piet.send(Server.copy_rows.cover(ShownRow { ..row, copies }, step))
      == Counts { changed: 4, left_out: 2 }
    expect piet.send(Server.copy_rows.cover(ShownRow { ..row, copies: strays }, step)) fails _
    expect strays.all(at => coverage_of(piet, at) == :uncovered)
  })
}

test "a step on a row is refused as it would be on one paragraph, and then changes nothing" {
  play(() => {
    FormLetters { lotte, plan, tower_id, traffic_id, by_anouk, in_second_plan, .. } = form_letters()
    at = by_anouk[1]
    _ = lotte.send(Server.copy_rows.cover(shown_rows(lotte, plan, too_tall)[0], :link(tower_id)))
    row = shown_rows(lotte, plan, too_tall)[0]
    elsewhere = add_response(lotte, in_second_plan.plan_id, tower)
    lotte.send(Server.responses.delete(plan, traffic_id, Seen.of(traffic)))
    case = each("deleted", "another plan's", "linked", "same title", "published")
    if case == "published" { mark_all_and_publish(lotte, plan) }

    saved = (stored_rows("paragraphs"), stored_rows("responses"))
    (single, whole) = match case {
      "deleted" => (
        lotte.post_call(Server.covering.link(at, traffic_id)),
        lotte.post_call(Server.copy_rows.cover(row, :link(traffic_id))),
      )
      "another plan's" => (
        lotte.post_call(Server.covering.link(at, elsewhere)),
        lotte.post_call(Server.copy_rows.cover(row, :link(elsewhere))),
      )
      "linked" => (
        lotte.post_call(Server.covering.set_needs_none(at, true)),
        lotte.post_call(Server.copy_rows.cover(row, :set_needs_none(true))),
      )
      "same title" => (
        lotte.post_call(Server.covering.link_to_new(at, tower)),
        lotte.post_call(Server.copy_rows.link_to_new(row, tower)),
      )
      else => (
        lotte.post_call(Server.covering.unlink(at, tower_id)),
        lotte.post_call(Server.copy_rows.cover(row, :unlink(tower_id))),
      )
    }

    expect single.status() is 400 | 404 and whole.status() == single.status()
    expect whole.text_at("message") == single.text_at("message") or case == "linked"
    expect (stored_rows("paragraphs"), stored_rows("responses")) == saved
  })
}

test "only the uncovered row can be covered like another" {
  play(() => {
    FormLetters { piet, plan, tower_id, .. } = form_letters()
    row = shown_rows(piet, plan, too_tall)[0]
    expect piet.send(Server.copy_rows.cover(row, :cover_like(:uncovered))) fails e
      and e.kind is :invalid
    _ = piet.send(Server.copy_rows.cover(row, :cover_like(:linked([tower_id, tower_id]))))
    linked = shown_rows(piet, plan, too_tall)[0]
    expect linked.coverage == :linked([tower_id])
    expect piet.send(Server.copy_rows.cover(linked, :cover_like(:needs_none))) fails e
      and e.kind is :invalid
  })
}

test "when two planners cover one row as a letter is withdrawn, one of them gets all that's left" {
  play(() => {
    FormLetters { lotte, piet, kees, plan, tower_id, by_kees, .. } = form_letters()
    row = shown_rows(piet, plan, too_tall)[0]
    simulate(only: [], () => {
      (linked, written, _) = tasks.all(
        () => lotte.post_call(Server.copy_rows.cover(row, :link(tower_id))),
        () => piet.post_call(Server.copy_rows.link_to_new(row, garage)),
        () => kees.send(Server.letters.withdraw(plan, by_kees[0].letter_id)),
      )
      added = lotte.send(Server.responses.list(plan)).get(3)?.id
      expect (linked.status(), written.status())
        == if added is none { (200, 400) } else { (400, 200) }
      expect shown_rows(piet, plan, too_tall).map(it => (it.coverage.links(), it.copies.size))
        == [([added else tower_id], 3)]
    })
  })
}

// ## Through the page

fn rows(tab: BrowserTab) -> List<Text> { tab.texts(css(".copy-rows h3")) }

test "a paragraph leads to its copies, and a row to each one's letter" with test_tabs {
  play(() => {
    FormLetters { piet, plan, by_kees, by_els, .. } = form_letters()
    piet.send(Server.covering.set_needs_none(by_els[0], true))
    tab = piet.open_tab("/desk/{plan}/letters/{by_kees[0].letter_id}")
    expect [1, 2, 3].map(n => tab.texts(css("#paragraph-{n} a")).join(""))
      == ["2 copies", "4 copies", ""]
    tab.click("4 copies")
    expect tab.texts(css(".words")) == ["De toren is te hoog."]
    expect rows(tab) == ["3 uncovered", "1 needing none"]

    expect tab.texts(css(".uncovered .list :is(a, small)")) == [
      "“My objection”, paragraph 2", "From anouk anouk@example.com",
      "“My objection”, paragraph 2", "From kees kees@example.com",
      "“My objection”, paragraph 3", "From els els@example.com",
    ]
    tab.click("“My objection”, paragraph 3")
    expect tab.address() == "/desk/{plan}/letters/{by_els[0].letter_id}#paragraph-3"
  })
}

test "every letter of a long row can be reached, as the row shrinks" with test_tabs {
  play(() => {
    lotte = lead()
    sent = write(joined("anouk"), open_plan(lotte), ["No."; 6])
    tab = open_copies(lotte, sent[0])
    links = List.filled_by(6, i => Text("“My objection”, paragraph {i + 1}"))
    expect tab.texts(css(".uncovered .list a")) == links[..5]
    tab.click("Next page")
    expect tab.texts(css(".uncovered .list a")) == links[5..]
    lotte.send(Server.covering.set_needs_none(sent[0], true))
    wait(5s)
    expect tab.texts(css(".uncovered .list a")) == links[1..]
  })
}

// Lotte covers three of the tower text's four copies singly.
fn cover_singly(town: FormLetters) {
  FormLetters { lotte, tower_id, traffic_id, by_anouk, by_kees, by_els, .. } = town
  for id in [tower_id, traffic_id] { lotte.send(Server.covering.link(by_anouk[1], id)) }
  for id in [traffic_id, tower_id] { lotte.send(Server.covering.link(by_kees[1], id)) }
  lotte.send(Server.covering.set_needs_none(by_els[0], true))
}

test "copies have a row for each way that they're covered, in whatever order they were linked"
    with test_tabs {
  play(() => {
    town = form_letters()
    cover_singly(town)
    tab = town.piet.open_tab("/desk/{town.plan}/uncovered")
    expect tab.texts(css(".excerpts li:last-child :is(p, small)"))
      == ["de toren is te hoog.", "From els els@example.com"]
    expect tab.texts(css(".copies-link")) == ["2 copies", "2 copies", "4 copies"]
    tab.click("4 copies")
    expect rows(tab) == ["1 uncovered", "1 needing none", "2 linked to “Tower”, “Traffic”"]
  })
}

test "the screen goes on when the copy that it was opened from is withdrawn" with test_tabs {
  play(() => {
    FormLetters { piet, kees, plan, by_kees, by_els, .. } = form_letters()
    (greeting, only_his) = (open_copies(piet, by_kees[0]), open_copies(piet, by_kees[2]))
    kees.send(Server.letters.withdraw(plan, by_kees[0].letter_id))
    wait(5s)
    expect rows(greeting) == ["1 uncovered"] and greeting.is_visible("Geachte raad,")
    expect only_his.is_visible("Every copy of this text has been withdrawn.")
    expect not only_his.screen().contains("toren")

    greeting.reload()
    not_found = "That paragraph can't be found. Its letter may have been withdrawn."
    expect greeting.is_visible(not_found)
    greeting.visit("/desk/{plan}/copies/{by_els[0].letter_id}/{each(0, 4)}")
    expect greeting.is_visible(not_found)
  })
}

fn link_row(tab: BrowserTab, row: Str, title: Str) {
  tab.type("Link a response to the {row}", title)
  tab.press("enter")
}

fn raised_by(by: TestClient, plan: Str, response_id: Str) -> Int {
  by.send(Server.responses.one(plan, response_id)).residents
}

test "a planner links a row to two responses, and takes each back" with test_tabs {
  play(() => {
    FormLetters { piet, plan, in_second_plan, .. } = form_letters()
    tab = piet.open_tab("/desk/{plan}/uncovered")
    tab.click("4 copies")
    link_row(tab, "4 uncovered", "Tower")
    expect tab.is_visible("4 copies changed, 0 left out.")
    link_row(tab, "4 linked to “Tower”", "Traffic")
    expect rows(tab) == ["4 linked to “Tower”, “Traffic”"] and uncovered_in(piet, plan) == 5
    expect coverage_of(piet, in_second_plan) == :uncovered

    tab.click("Unlink Traffic")
    expect rows(tab) == ["4 linked to “Tower”"]
    tab.click("Unlink Tower")
    expect rows(tab) == ["4 uncovered"] and tab.is_visible("Uncovered 9")
  })
}

test "a row has a paragraph's other controls too: a mark, its undo, a suggestion and a new response"
    with test_tabs {
  play(() => {
    FormLetters { piet, by_anouk, .. } = form_letters()
    tab = open_copies(piet, by_anouk[2])
    tab.click("Needs none")
    expect rows(tab) == ["2 needing none"]
    tab.click("Undo")
    begin_garage(tab)
    tab.click("Save response")
    expect rows(tab) == ["2 linked to “Parkeergarage”"] and not tab.is_visible("Save response")
    tab.click("Unlink Parkeergarage")
    tab.click("Link “Parkeergarage”")
    expect rows(tab) == ["2 linked to “Parkeergarage”"]
  })
}

fn begin_garage(tab: BrowserTab, title: Str = "Parkeergarage") {
  tab.click("New response")
  tab.type("The point that's raised", title)
  tab.type("The town's response", "There will be one.")
  tab.click("No, the plan stays as it is")
}

test "the uncovered row is covered like another in one step" with test_tabs {
  play(() => {
    town = form_letters()
    cover_singly(town)
    tab = open_copies(town.piet, town.by_els[2])
    if each(true, false) {
      tab.click("Cover like the 2 linked to “Tower”, “Traffic”")
      expect rows(tab) == ["1 needing none", "3 linked to “Tower”, “Traffic”"]
    } else {
      tab.click("Cover like the 1 needing none")
      expect rows(tab) == ["2 needing none", "2 linked to “Tower”, “Traffic”"]
    }

    expect coverage_of(town.piet, town.by_els[0]) == :needs_none
    expect tab.is_visible("1 copy changed, 0 left out.") and tab.count(css(".cover-like")) == 0
  })
}

test "a change leaves out what was covered or withdrawn on its way, and what has arrived"
    with test_tabs {
  play(() => {
    FormLetters { lotte, piet, kees, plan, tower_id, by_anouk, by_kees, by_els, .. } =
      form_letters()
    fatima = joined("fatima")
    tab = open_copies(piet, each(by_anouk[1], by_kees[1]))
    tab.set_network(:late_request(1500ms))
    link_row(tab, "4 uncovered", "Tower")
    lotte.send(Server.covering.set_needs_none(by_anouk[1], true))
    kees.send(Server.letters.withdraw(plan, by_kees[0].letter_id))
    late = write(fatima, plan, [too_tall])[0]
    wait(1m)
    expect tab.screen().contains("2 copies changed, 2 left out.")
    expect rows(tab) == ["1 uncovered", "1 needing none", "2 linked to “Tower”"]
    expect [by_els[0], by_els[2], by_anouk[1], late].map(at => coverage_of(piet, at))
      == [:linked([tower_id]), :linked([tower_id]), :needs_none, :uncovered]
    expect raised_by(piet, plan, tower_id) == 1
  })
}

test "a change whose reply is lost is made once, and reported as it was made" with test_tabs {
  play(() => {
    FormLetters { piet, by_anouk, .. } = form_letters()
    tab = open_copies(piet, by_anouk[1])
    tab.set_network(:lost_reply(1))
    tab.click("Needs none")
    expect becomes_true(30s, () => tab.is_visible("4 copies changed, 0 left out."))
    expect rows(tab) == ["4 needing none"]
  })
}

test "a new response for a row that has gone isn't saved, and stays in its form" with test_tabs {
  play(() => {
    FormLetters { lotte, piet, plan, parking_id, by_anouk, .. } = form_letters()
    tab = open_copies(piet, by_anouk[2])
    begin_garage(tab, "Garage")
    row = shown_rows(lotte, plan, "Er is te weinig parkeerruimte.")[0]
    _ = lotte.send(Server.copy_rows.cover(row, :link(parking_id)))
    wait(each(0s, 5s))
    tab.click("Save response")
    expect tab.screen().contains("Nothing was changed")
    expect lotte.send(Server.responses.list(plan)).map(it => it.response)
      == [tower, traffic, parking]
    expect tab.value("The point that's raised") == "Garage"
      and tab.value("The town's response") == "There will be one."
  })
}

test "a new response doesn't go to a copy that arrives behind its form" with test_tabs {
  play(() => {
    FormLetters { piet, kees, plan, by_anouk, .. } = form_letters()
    tab = open_copies(piet, by_anouk[1])
    begin_garage(tab, "Garage")
    _ = write(kees, plan, [too_tall])
    wait(5s)
    expect tab.is_visible("It will be linked to 4 copies.")
    tab.click("Save response")
    expect rows(tab) == ["1 uncovered", "4 linked to “Garage”"]
  })
}

test "covering like another row is refused if one of its responses has been merged away"
    with test_tabs {
  play(() => {
    FormLetters { lotte, piet, plan, tower_id, traffic_id, parking_id, by_anouk, .. } =
      form_letters()
    for id in [tower_id, traffic_id] { lotte.send(Server.covering.link(by_anouk[1], id)) }
    tab = open_copies(piet, by_anouk[1])
    tab.set_network(:late_request(1500ms))
    tab.click("Cover like the 1 linked to “Tower”, “Traffic”")
    lotte.send(
      Server.responses.merge(plan, traffic_id, Seen.of(traffic), parking_id, Seen.of(parking))
    )
    wait(5s)
    expect tab.screen().contains("That response no longer exists.")
    expect rows(tab) == ["3 uncovered", "1 linked to “Tower”, “Parking”"]
  })
}

test "a late copy holds up publishing until it's covered, and then the screen is only read"
    with test_tabs {
  play(() => {
    FormLetters { lotte, piet, kees, plan, tower_id, parking_id, by_anouk, by_kees, .. } =
      form_letters()
    open_copies(piet, by_anouk[0]).click("Needs none")
    link_row(open_copies(piet, by_anouk[2]), "2 uncovered", "Parking")
    tab = open_copies(piet, by_anouk[1])
    link_row(tab, "4 uncovered", "Tower")
    piet.send(Server.covering.link(by_kees[2], tower_id))
    publishing = publishing_call(lotte, plan)
    _ = write(joined("fatima"), plan, [too_tall])
    expect lotte.send(publishing) fails e and e.message.contains("1 paragraph is uncovered")

    wait(5s)
    tab.click("Cover like the 4 linked to “Tower”")
    lotte.send(publishing_call(lotte, plan))
    answers = anonymous().send(Server.report.published(plan))?.answers else never
    expect answers.map(it => (it.id, it.residents)) == [(tower_id, 4), (parking_id, 2)]
    woven = kees.send(Server.letters.one(plan, by_kees[0].letter_id)).paragraphs
    expect woven.map(it => it.text)
      == ["GEACHTE  RAAD,", "De toren is\nte hoog.", "De toren is te hoog!"]

    wait(10s)
    expect rows(tab) == ["5 linked to “Tower”"]
      and tab.count(css(".copy-rows :is(button, input)")) == 0
    expect piet.send(
      Server.copy_rows.cover(shown_rows(piet, plan, too_tall)[0], :unlink(tower_id))
    ) fails e and e.message.contains("have been published")
  })
}

test "one link covers 2,004 copies, and the list still reaches its last entry" with test_tabs {
  set_time_limit(10m)
  play(() => {
    FormLetters { piet, plan, tower_id, .. } = form_letters()
    for number in 0..200 {
      resident = joined("resident{number}")
      for _ in 0..10 { _ = write(resident, plan, [too_tall]) }
    }

    points = List.filled_by(60, i => Text("Punt {i + 1}."))
    _ = write(joined("fatima"), plan, points.map(it => it[..]))
    tab = piet.open_tab("/desk/{plan}/uncovered")
    expect tab.texts(css(".excerpts li:first-child small"))
      == ["2,004 uncovered, from 203 residents"]
    tab.click("Next page")
    expect tab.texts(css(".excerpts li:last-child p")) == ["Punt 60."]
    tab.type("Search the uncovered paragraphs", "punt 60")
    wait(1s)
    expect tab.texts(css(".excerpts p")) == ["Punt 60."]
    tab.type("Search the uncovered paragraphs", "")
    wait(1s)

    tab.click("2,004 copies")
    link_row(tab, "2,004 uncovered", "Tower")
    expect tab.is_visible("2,004 copies changed, 0 left out.")
    expect raised_by(piet, plan, tower_id) == 203 and uncovered_in(piet, plan) == 65
  })
}
