import calls { Seen }
import tasks
import test_tabs { BrowserTab, css, in_row }
import server/scenarios { stored_rows, wait }
import ./account_steps { joined, lead, planner }
import ./letters
import ./main { play }
import ./page_steps { open_letter }
import ./plan_steps {
  add_response, coverage_of, marking_call, open_plan, parking, publishing_call, tower, write,
}
import ./towns { Town, covered_town }

with scenarios

test "two planners who link the same paragraph at once both keep their links" {
  play(() => {
    planners = [lead(), planner("piet")]
    plan = open_plan(planners[0])
    at = write(joined("anouk"), plan, ["Too tall, and too many cars."])[0]
    ids = [add_response(planners[0], plan, tower), add_response(planners[1], plan, parking)]
    simulate(only: [], () => {
      _ = tasks.map_index(2, i => planners[i].send(Server.covering.link(at, ids[i])))
    })

    expect coverage_of(planners[0], at).links().sorted() == ids.sorted()
  })
}

test "a mark from a screen that's behind doesn't wipe out a colleague's link" {
  play(() => {
    lotte = lead()
    at = write(joined("anouk"), open_plan(lotte), ["Too tall."])[0]
    lotte.send(Server.covering.set_needs_none(at, true))
    expect coverage_of(lotte, at) == :needs_none
    planner("piet").send(Server.covering.link_to_new(at, tower))
    lotte.send(Server.covering.set_needs_none(at, false))
    expect lotte.send(Server.covering.set_needs_none(at, true)) fails e
      and e.message == "Someone has just linked a response to that paragraph."
    expect coverage_of(lotte, at).links().size == 1
  })
}

test "a response can't be deleted while it's linked, or linked once it's deleted" {
  play(() => {
    lotte = lead()
    plan = open_plan(lotte)
    (at, id) = (write(joined("anouk"), plan, ["Too tall."])[0], add_response(lotte, plan, tower))
    deleting = Server.responses.delete(plan, id, Seen.of(tower))
    lotte.send(Server.covering.link(at, id))
    expect lotte.send(deleting) fails e and e.message.contains("still linked")
    lotte.send(Server.covering.unlink(at, id))
    lotte.send(deleting)
    expect lotte.send(Server.covering.link(at, id)) fails e
      and e.message == "That response no longer exists."
    expect coverage_of(lotte, at) == :uncovered
  })
}

test "when linking races with deleting the response, exactly one of them gets through" {
  play(() => {
    (lotte, piet) = (lead(), planner("piet"))
    plan = open_plan(lotte)
    (at, id) = (write(joined("anouk"), plan, ["Too tall."])[0], add_response(lotte, plan, tower))
    simulate(only: [], () => {
      (linked, deleted) = tasks.all(
        () => lotte.post_call(Server.covering.link(at, id)),
        () => piet.post_call(Server.responses.delete(plan, id, Seen.of(tower))),
      )
      left = lotte.send(Server.responses.list(plan)).map(it => it.id)
      expect coverage_of(lotte, at).links() == left
      expect (linked.status(), deleted.status())
        == if left.is_empty() { (404, 200) } else { (200, 400) }
    })
  })
}

test "a link takes a planner, a response from the same plan, and a letter that's still there" {
  play(() => {
    (lotte, anouk) = (lead(), joined("anouk"))
    plan = open_plan(lotte)
    at = write(anouk, plan, ["Too tall."])[0]
    expect anouk.send(Server.covering.set_needs_none(at, true)) fails e and e.kind is :forbidden
    expect coverage_of(anouk, at) fails e and e.kind is :forbidden
    elsewhere = add_response(lotte, open_plan(lotte), tower)
    expect lotte.send(Server.covering.link(at, elsewhere)) fails e and e.kind is :not_found

    anouk.send(Server.letters.withdraw(plan, at.letter_id))
    expect lotte.send(Server.covering.link_to_new(at, tower)) fails e
      and e.message.contains("withdrawn")
    expect lotte.send(Server.responses.list(plan)).is_empty()
  })
}

// ## Marking the rest of a letter

test "marking the rest is refused wherever a single mark is, and then changes nothing" {
  play(() => {
    (lotte, anouk) = (lead(), joined("anouk"))
    plan = open_plan(lotte)
    letter = write(anouk, plan, ["One.", "Two."])
    marking = marking_call(lotte, plan, letter[0].letter_id)
    (caller, reason) = match each("resident", "withdrawn", "published") {
      "resident" => (copy anouk, "")
      "withdrawn" => {
        anouk.send(Server.letters.withdraw(plan, letter[0].letter_id))
        (copy lotte, "It may have been withdrawn.")
      }
      else => {
        for at in letter { lotte.send(Server.covering.set_needs_none(at, true)) }
        lotte.send(publishing_call(lotte, plan))
        (copy lotte, "have been published")
      }
    }

    saved = stored_rows("paragraphs")
    single = caller.post_call(Server.covering.set_needs_none(letter[0], true))
    expect single.status() != 200 and single.contains(reason)
    for call in [marking, Server.covering.mark_rest(plan, letter[0].letter_id, [])] {
      refusal = caller.post_call(call)
      expect (refusal.status(), refusal.body) == (single.status(), single.body)
    }

    expect stored_rows("paragraphs") == saved
  })
}

test "if one of the paragraphs doesn't exist, none is marked" {
  play(() => {
    lotte = lead()
    at = write(joined("anouk"), open_plan(lotte), ["One."])[0]
    asked = [0, each(-1, 1)].map(position => AskedAbout { position, times_uncovered: 0 })
    expect lotte.send(Server.covering.mark_rest(at.plan_id, at.letter_id, asked)) fails e
      and e.kind is :not_found
    expect coverage_of(lotte, at) == :uncovered
  })
}

test "when two planners mark the rest while a third links, the link stays" {
  play(() => {
    planners = [lead(), planner("piet"), planner("rosa")]
    plan = open_plan(planners[0])
    (letter, id) =
      (write(joined("anouk"), plan, ["One.", "Two."]), add_response(planners[0], plan, tower))
    marking = marking_call(planners[0], plan, letter[0].letter_id)
    calls = [marking, marking, Server.covering.link(letter[1], id)]
    simulate(only: [], () => { _ = tasks.map_index(3, i => planners[i].send(calls[i])) })
    expect letter.map(at => coverage_of(planners[0], at)) == [:needs_none, :linked([id])]
  })
}

// ## Through the page

test "a planner covers a letter in each of the three ways, and can take each back" with test_tabs {
  play(() => {
    lotte = lead()
    plan = open_plan(lotte)
    _ = add_response(lotte, plan, Response { ..parking, title: "Bats", text: "In the park." })
    _ = add_response(lotte, plan, parking)
    letter = write(joined("anouk"), plan, ["Dear council,", "Too tall."])
    tab = planner("piet").open_tab("/desk/{plan}/letters/{letter[0].letter_id}")
    tab.click(in_row("Dear council,", "Needs none"))
    expect tab.texts(css(".uncovered .words")) == ["Too tall."]

    tab.click("New response")
    tab.type("The point that's raised", "Tower")
    tab.type("The town's response", "You're right.")
    tab.click("Save response")
    expect coverage_of(lotte, letter[1]) == :uncovered  // They haven't said if the plan changes.
    tab.click("Yes, the plan changes")
    tab.type("What changes", "Two floors lower.")
    tab.click("Save response")
    expect lotte.send(Server.responses.list(plan))[2].response == tower

    tab.type("Link a response to paragraph 2", "park")
    tab.press("enter")
    expect tab.texts(css("#paragraph-2 summary")) == ["Tower Plan changes", "Parking No change"]
    expect tab.is_visible("2 of 2 paragraphs covered")

    tab.click("Unlink Tower")
    expect tab.is_visible("2 of 2 paragraphs covered")
    tab.click("Unlink Parking")
    tab.click("Undo")
    expect tab.is_visible("0 of 2 paragraphs covered")
  })
}

test "a new response's form closes when a colleague marks its paragraph, and keeps its draft"
    with test_tabs {
  play(() => {
    lotte = lead()
    at = write(joined("anouk"), open_plan(lotte), ["Too tall."])[0]
    tab = open_letter(planner("piet"), at)
    tab.click("New response")
    tab.type("The point that's raised", "Tower")
    for needs_none in [true, false] {
      lotte.send(Server.covering.set_needs_none(at, needs_none))
      wait(5s)
      expect not tab.is_visible("Save response")
    }

    tab.click("New response")
    expect tab.value("The point that's raised") == "Tower"
  })
}

test "a second response can be picked while the first is still on its way" with test_tabs {
  play(() => {
    lotte = lead()
    plan = open_plan(lotte)
    ids = [tower, parking].map(response => add_response(lotte, plan, response))
    at = write(joined("anouk"), plan, ["No."])[0]
    tab = open_letter(lotte, at)
    tab.set_network(:late_request(1500ms))
    for title in ["Tower", "Parking"] {
      tab.type("Link a response to paragraph 1", title)
      tab.press("enter")
    }

    wait(5s)
    expect coverage_of(lotte, at).links() == ids
  })
}

const mark_the_rest = "Mark the rest as needing none"

test "marking the rest leaves what a colleague has linked or uncovered since the question"
    with test_tabs {
  play(() => {
    lotte = lead()
    plan = open_plan(lotte)
    (tower_id, parking_id) = (add_response(lotte, plan, tower), add_response(lotte, plan, parking))
    letter = write(joined("anouk"), plan, ["One.", "Two.", "Three.", "Four.", "Five."])
    lotte.send(Server.covering.link(letter[0], tower_id))
    lotte.send(Server.covering.set_needs_none(letter[1], true))
    tab = open_letter(planner("piet"), letter[0])
    tab.click(mark_the_rest)

    lotte.send(Server.covering.link(letter[2], parking_id))
    lotte.send(Server.covering.unlink(letter[0], tower_id))
    wait(each(0s, 5s))
    expect tab.is_visible("Mark 3 paragraphs as needing none?")
    tab.click("Mark as needing none")
    expect letter.map(at => coverage_of(lotte, at))
      == [:uncovered, :needs_none, :linked([parking_id]), :needs_none, :needs_none]
    expect tab.texts(css(".uncovered .words")) == ["One."]
    expect lotte.send(publishing_call(lotte, plan)) fails e
      and e.message.contains("1 paragraph is uncovered")

    tab.click(mark_the_rest)
    expect tab.is_visible("Mark 1 paragraph as needing none?")
    tab.click("Cancel")
    expect coverage_of(lotte, letter[0]) == :uncovered
  })
}

test "a paragraph that a colleague covers and uncovers during the question stays uncovered"
    with test_tabs {
  play(() => {
    lotte = lead()
    letter = write(joined("anouk"), open_plan(lotte), ["One.", "Two."])
    tab = open_letter(planner("piet"), letter[0])
    tab.click(mark_the_rest)
    for needs_none in [true, false] {
      lotte.send(Server.covering.set_needs_none(letter[0], needs_none))
    }

    lotte.send(Server.covering.set_needs_none(letter[1], false))  // This one changes nothing.
    wait(5s)
    tab.click("Mark as needing none")
    expect tab.texts(css(".uncovered .words")) == ["One."]

    tab.click(mark_the_rest)
    tab.click("Mark as needing none")
    expect tab.is_visible("2 of 2 paragraphs covered")
  })
}

test "a planner who confirms after a withdrawal or publishing is told why nothing was marked"
    with test_tabs {
  play(() => {
    (lotte, anouk) = (lead(), joined("anouk"))
    plan = open_plan(lotte)
    at = write(anouk, plan, ["One."])[0]
    (tab, is_withdrawn) = (open_letter(planner("piet"), at), each(true, false))
    tab.click(mark_the_rest)
    if is_withdrawn {
      anouk.send(Server.letters.withdraw(plan, at.letter_id))
    } else {
      lotte.send(Server.covering.link_to_new(at, tower))
      lotte.send(publishing_call(lotte, plan))
    }

    saved = stored_rows("paragraphs")
    is_behind = each(true, false)
    if is_behind { tab.click("Mark as needing none") } else { wait(5s) }

    // A screen that has heard the news takes the question back, along with its button.
    expect not tab.is_visible("Mark as needing none")
    expect tab.screen().contains(match (is_withdrawn, is_behind) {
      (true, _) => "may have been withdrawn"
      (false, true) => "so nothing can change now"
      (false, false) => "This page changed before you could answer"
    })

    expect stored_rows("paragraphs") == saved
  })
}

test "the most junk that one account can send is covered a letter at a time" with test_tabs {
  set_time_limit(5m)
  play(() => {
    (lotte, piet, junker) = (lead(), planner("piet"), joined("junker"))
    plan = open_plan(lotte)
    sent = List.filled_by(10, _ => write(junker, plan, ["Junk."; 100])[0])
    tab = open_letter(piet, sent[0])
    for i in 0..10 {
      if i > 0 { tab.click("Next letter to cover") }
      tab.click(mark_the_rest)
      expect tab.is_visible("Mark 100 paragraphs as needing none?")
      tab.click("Mark as needing none")
      expect not tab.is_visible(mark_the_rest)
    }

    expect tab.is_visible("1000 of 1000 paragraphs covered")
    tab.click(css("#paragraph-57 button", text: "Undo"))
    expect tab.is_visible("999 of 1000 paragraphs covered")
    tab.click("Needs none")
    lotte.send(publishing_call(lotte, plan))
    tab.visit("/plans/{plan}")
    expect tab.texts(css(".stats dd")) == ["1", "10", "0", "0"]
    expect junker.send(Server.letters.one(plan, sent[9].letter_id)).paragraphs.size == 100
  })
}

test "the next letter to cover skips those that are done, and goes round" with test_tabs {
  play(() => {
    (lotte, anouk) = (lead(), joined("anouk"))
    plan = open_plan(lotte)
    sent = ["A", "B", "C", "D"].map(subject => write(anouk, plan, ["No."], subject)[0])
    lotte.send(Server.covering.set_needs_none(sent[2], true))
    tab = lotte.open_tab("/desk/{plan}/letters/{sent[1].letter_id}")
    for subject in ["D", "A"] {
      tab.click("Needs none")
      tab.click("Next letter to cover")
      expect tab.texts(css("h2")) == [subject]
    }

    expect not tab.is_visible("Next letter to cover")
  })
}

test "a response that shares a paragraph's words is one click away" with test_tabs {
  play(() => {
    lotte = lead()
    plan = open_plan(lotte)
    (_, tower_id) = (add_response(lotte, plan, parking), add_response(lotte, plan, tower))
    at = write(joined("anouk"), plan, ["Those towers are ugly."])[0]
    tab = lotte.open_tab("/desk/{plan}/letters/{at.letter_id}")
    expect tab.texts(css(".suggestion")) == ["Link “Tower”"]
    tab.click("Link “Tower”")
    expect coverage_of(lotte, at).links() == [tower_id] and tab.count(css(".suggestion")) == 0
  })
}

test "two responses are suggested, and no other takes the place of one that's linked"
    with test_tabs {
  play(() => {
    lotte = lead()
    plan = open_plan(lotte)
    for title in ["Toren A", "Toren B", "Toren C"] {
      _ = add_response(lotte, plan, Response { title, text: "Nee.", outcome: :plan_stays })
    }

    tab = open_letter(lotte, write(joined("ann"), plan, ["De toren is te hoog."])[0])
    expect tab.texts(css(".suggestion")) == ["Link “Toren A”", "Link “Toren B”"]
    tab.click("Link “Toren A”")
    expect tab.texts(css(".suggestion")) == ["Link “Toren B”"]
    tab.click("Link “Toren B”")
    expect tab.texts(css(".suggestion")) == []
  })
}

// Whenever the responses arrive, the page works out its suggestions again from all of their words.
test "a colleague's link doesn't send a planner the response again" with test_tabs {
  play(() => {
    Town { lotte, bram, plan, parking_id, first_letter, .. } = covered_town()
    at = write(bram, plan, ["Too many cars."])[0]
    tab = planner("piet").open_tab("/desk/{plan}/letters/{first_letter[0].letter_id}")
    lotte.send(Server.covering.link(at, parking_id))
    wait(5s)
    expect tab.is_visible("6 of 6 paragraphs covered")
    expect times_received(tab, parking.text) == 1
  })
}

type OtherWork = link(response: u8) | unlink(response: u8) | mark | send | withdraw

test "no work on letters, whoever does it, sends a planner the responses again" (
  steps: [OtherWork; 6],
) with test_tabs {
  set_time_limit(3m)
  play(() => {
    Town { lotte, plan, parking_id, tower_id, first_letter, .. } = covered_town()
    (cas, ids) = (joined("cas"), [parking_id, tower_id])
    var at = write(cas, plan, ["No."])[0]
    tab = planner("piet").open_tab("/desk/{plan}/letters/{first_letter[0].letter_id}")
    for step in steps {
      // Some are refused, such as a link to a letter that has been withdrawn.
      match step {
        :link(n) => _ = lotte.post_call(Server.covering.link(at, ids[n % 2]))
        :unlink(n) => _ = lotte.post_call(Server.covering.unlink(at, ids[n % 2]))
        :mark => _ = lotte.post_call(Server.covering.set_needs_none(at, true))
        :send => at = write(cas, plan, ["No."])[0]
        :withdraw => _ = cas.post_call(Server.letters.withdraw(plan, at.letter_id))
      }

      wait(2s)
    }

    tab.click("Unlink Parking")
    expect tab.texts(css("#paragraph-2 summary b")) == ["Tower"]
    expect times_received(tab, parking.text) == 1
  })
}

fn times_received(tab: BrowserTab, text: Str) -> Int {
  tab.received_text().split_text(text).list().size - 1
}
