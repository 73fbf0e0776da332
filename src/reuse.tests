import calls { Edit }
import tasks
import test_tabs { BrowserTab, becomes_true, css }
import server/scenarios { TestClient, anonymous, stored_rows, wait }
import ./account_steps { joined, lead }
import ./copy_rows { Counts, ShownRow }
import ./covering
import ./letters
import ./main { play }
import ./page_steps { is_on_device, open_copies, open_letter }
import ./plan_steps {
  add_raised, add_response, mark_all_and_publish, open_plan, parking, publishing_call, shown_rows,
  traffic, uncovered_in, write,
}
import ./records { Outcome }
import ./towns {
  EarlierPlans, earlier_plans, house_prices, screwed_piles, working_hours, worth_less,
}

with scenarios

test "the list has the other plans' published responses that changed nothing, the latest plan first" {
  play(() => {
    EarlierPlans { piet, mill, sources, .. } = earlier_plans()
    expect piet.send(Server.reuse.offers(mill)) == [
      Offer { source: sources.station_noise, plan_title: "Station", response: screwed_piles },
      Offer { source: sources.prices, plan_title: "Harbor", response: house_prices },
      Offer { source: sources.harbor_noise, plan_title: "Harbor", response: working_hours },
    ]
    expect piet.send(Server.reuse.offers(sources.prices.plan_id)).map(it => it.source)
      == [sources.station_noise]
  })
}

test "plans are listed by when they were published, and a report's tie stays as it is" {
  play(() => {
    (lotte, anouk) = (lead(), joined("anouk"))
    plans = List.filled_by(3, _ => open_plan(lotte))
    raised = plans.map(plan => [traffic, parking].map(it => add_raised(lotte, plan, it, [anouk])))
    order = each([0, 1, 2], [2, 0, 1], [1, 2, 0])
    for index in order { lotte.send(publishing_call(lotte, plans[index])) }
    expect lotte.send(Server.reuse.offers(open_plan(lotte))).map(it => it.source)
      == order.reversed().flat_map(index => raised[index])
  })
}

test "only planners get the list" {
  play(() => {
    EarlierPlans { els, mill, .. } = earlier_plans()
    expect els.send(Server.reuse.offers(mill)) fails e and e.kind is :forbidden
    expect anonymous().send(Server.reuse.offers(mill)) fails e and e.kind is :signed_out
  })
}

// ## Choosing one

// Each of the plan's responses, with how many residents raised it.
fn responses_in(by: TestClient, plan: Str) -> List<(Response, Int)> {
  by.send(Server.responses.list(plan)).map(it => (it.response, Int(it.residents)))
}

test "a response is added once, however often it's chosen" {
  play(() => {
    EarlierPlans { piet, mill, sources, by_kees, by_els, .. } = earlier_plans()
    for at in [by_els[0], by_kees[1], by_els[0]] {
      piet.send(Server.covering.link_to_reused(at, sources.prices))
    }

    expect responses_in(piet, mill) == [(house_prices, 2)] and uncovered_in(piet, mill) == 3
    expect piet.send(Server.responses.list(mill))[0].editor == "piet"
  })
}

test "a response with the same title is only linked if it says just the same" {
  play(() => {
    EarlierPlans { lotte, piet, mill, sources, by_els, .. } = earlier_plans()
    own = Response {
      title: each("House prices", " HOUSE \u{200B} prices"),
      text: each(
        house_prices.text[..],
        "Owners can claim compensation. ",
        "owners can claim compensation.",
      ),
      outcome: each(Outcome.plan_stays, :plan_changes("A fund.")),
    }

    _ = add_response(lotte, mill, own)
    choosing = Server.covering.link_to_reused(by_els[0], sources.prices)
    if own.text == house_prices.text and own.outcome is :plan_stays {
      piet.send(choosing)
      expect responses_in(piet, mill) == [(own, 1)] and uncovered_in(piet, mill) == 4
    } else {
      expect piet.send(choosing) fails e and e.message.contains("That title is taken.")
      expect responses_in(piet, mill) == [(own, 0)] and uncovered_in(piet, mill) == 5
    }
  })
}

test "rewording a reused response leaves the published one alone, and it no longer stands in for it" {
  play(() => {
    EarlierPlans { piet, mill, sources, by_kees, by_els, .. } = earlier_plans()
    harbor_report = Server.report.published(sources.prices.plan_id)
    before = anonymous().send(harbor_report)
    piet.send(Server.covering.link_to_reused(by_els[0], sources.prices))
    id = piet.send(Server.responses.list(mill))[0].id
    reworded = Response { ..house_prices, text: "Owners near the mill can." }
    _ = piet.send(Server.responses.update(mill, id, Edit.of(house_prices, reworded)))
    expect anonymous().send(harbor_report) == before

    choosing = Server.covering.link_to_reused(by_kees[1], sources.prices)
    expect piet.send(choosing) fails e and e.message.contains("That title is taken.")
    renamed = Response { ..reworded, title: "Near the mill" }
    _ = piet.send(Server.responses.update(mill, id, Edit.of(reworded, renamed)))
    piet.send(choosing)
    expect responses_in(piet, mill) == [(renamed, 1), (house_prices, 1)]
  })
}

test "a choice replaces a mark, and adds to other links" {
  play(() => {
    EarlierPlans { piet, mill, sources, by_els, .. } = earlier_plans()
    piet.send(Server.covering.set_needs_none(by_els[0], true))
    for source in [sources.prices, sources.harbor_noise] {
      piet.send(Server.covering.link_to_reused(by_els[0], source))
    }

    expect responses_in(piet, mill) == [(house_prices, 1), (working_hours, 1)]
  })
}

test "what the list doesn't offer is refused, and so is anyone but a planner" {
  play(() => {
    EarlierPlans { piet, els, mill, sources, by_els, .. } = earlier_plans()
    own = Source { plan_id: mill, response_id: add_response(piet, mill, parking) }
    piet.send(Server.covering.link(by_els[0], own.response_id))
    mixed_up = Source { ..sources.prices, plan_id: sources.station_noise.plan_id }
    row = shown_rows(piet, mill, worth_less)[0]
    saved = (stored_rows("paragraphs"), stored_rows("responses"))
    attempts: List<(TestClient, Source, calls.CallErrorKind)> = [
      (piet, sources.tower, :invalid),
      (piet, sources.bats, :invalid),
      (piet, sources.trees, :invalid),
      (piet, own, :invalid),
      (piet, mixed_up, :invalid),
      (piet, Source { ..sources.prices, plan_id: "" }, :not_found),
      (els, sources.prices, :forbidden),
      (anonymous(), sources.prices, :signed_out),
    ]
    for (by, source, kind) in attempts {
      expect by.send(Server.covering.link_to_reused(by_els[0], source)) fails e and e.kind == kind
      expect by.send(Server.copy_rows.link_to_reused(row, source)) fails e and e.kind == kind
    }

    expect (stored_rows("paragraphs"), stored_rows("responses")) == saved
  })
}

test "a choice is refused as an ordinary link is, and then adds nothing" {
  play(() => {
    EarlierPlans { lotte, piet, els, mill, sources, by_els, .. } = earlier_plans()
    own_id = add_response(piet, mill, each(parking, house_prices))
    row = shown_rows(piet, mill, "Wie vergoedt mijn schade?")[0]
    if each("withdrawn", "published") == "withdrawn" {
      els.send(Server.letters.withdraw(mill, by_els[0].letter_id))
    } else {
      mark_all_and_publish(lotte, mill)
    }

    saved = (stored_rows("paragraphs"), stored_rows("responses"))
    for (link, choice) in [
      (
        piet.post_call(Server.covering.link(by_els[0], own_id)),
        piet.post_call(Server.covering.link_to_reused(by_els[0], sources.prices)),
      ),
      (
        piet.post_call(Server.copy_rows.cover(row, :link(own_id))),
        piet.post_call(Server.copy_rows.link_to_reused(row, sources.prices)),
      ),
    ] {
      expect link.status() is 400 | 404 and choice.status() == link.status()
      expect choice.text_at("message") == link.text_at("message")
    }

    expect (stored_rows("paragraphs"), stored_rows("responses")) == saved
  })
}

test "a choice for a row leaves out the copies that any other step would" {
  play(() => {
    EarlierPlans { lotte, piet, anouk, mill, sources, by_anouk, by_els, .. } = earlier_plans()
    shown = shown_rows(piet, mill, worth_less)[0]
    row = ShownRow { ..shown, copies: shown.copies + [by_els[0]] }
    lotte.send(Server.covering.set_needs_none(by_anouk[0], true))
    _ = write(anouk, mill, [worth_less])
    expect piet.send(Server.copy_rows.link_to_reused(row, sources.prices))
      == Counts { changed: 1, left_out: 2 }
    expect responses_in(piet, mill) == [(house_prices, 1)] and uncovered_in(piet, mill) == 4
  })
}

test "when two planners choose at once, as a letter is withdrawn, a title still has one response" {
  play(() => {
    EarlierPlans { lotte, piet, anouk, mill, sources, by_anouk, by_els, .. } = earlier_plans()
    row = shown_rows(piet, mill, worth_less)[0]
    source = each(sources.harbor_noise, sources.station_noise)
    simulate(only: [], () => {
      (single, whole, _) = tasks.all(
        () => lotte.post_call(Server.covering.link_to_reused(by_els[0], source)),
        () => piet.post_call(Server.copy_rows.link_to_reused(row, sources.harbor_noise)),
        () => anouk.send(Server.letters.withdraw(mill, by_anouk[0].letter_id)),
      )
      outcome =
        (single.status(), whole.status(), responses_in(piet, mill), uncovered_in(piet, mill))
      if source == sources.harbor_noise {
        expect outcome == (200, 200, [(working_hours, 2)], 1)
      } else {
        expect outcome == (200, 400, [(screwed_piles, 1)], 2)
          or outcome == (400, 200, [(working_hours, 1)], 2)
      }
    })
  })
}

// ## Through the page

fn open_list(tab: BrowserTab, paragraph: Int) {
  tab.click(css("#paragraph-{paragraph} button", text: "Reuse a response"))
}

fn choose(tab: BrowserTab, title: Str, plan_title: Str) {
  tab.click("Reuse “{title}” from {plan_title}")
}

// Each response's title, and then its plan's.
fn listed(tab: BrowserTab) -> List<Text> { tab.texts(css(".offers summary :is(b, small)")) }

const search = "Search the published responses"

test "a planner reads and searches the list, and closing it changes nothing" with test_tabs {
  play(() => {
    EarlierPlans { piet, mill, by_els, .. } = earlier_plans()
    tab = open_letter(piet, by_els[0])
    open_list(tab, 1)
    everything: List<Text> = ["Noise", "Station", "House prices", "Harbor", "Noise", "Harbor"]
    expect listed(tab) == everything
    tab.click(css("summary b", text: "House prices"))
    expect tab.is_visible("Owners can claim compensation.")

    for typed in ["COMPENSATION", " hóuse pr "] {
      tab.type(search, typed)
      expect listed(tab) == ["House prices", "Harbor"]
    }

    tab.type(search, "  ")
    expect listed(tab) == everything
    tab.type(search, "bats")
    expect listed(tab) == [] and tab.is_visible("No responses match.")
    wait(5s)
    expect not is_on_device(tab, "bats")

    tab.click("Cancel")
    expect not tab.is_visible(search)
    expect responses_in(piet, mill) == [] and uncovered_in(piet, mill) == 5
  })
}

test "the list says so when there's nothing to reuse, or it can't be fetched" with test_tabs {
  play(() => {
    lotte = lead()
    tab = open_letter(lotte, write(joined("anouk"), open_plan(lotte), ["No."])[0])
    tab.set_network(:offline)
    open_list(tab, 1)
    wait(1m)
    expect tab.count(css("dialog .alert")) == 1 and tab.count(css("dialog .empty")) == 0
    tab.click("Cancel")
    tab.set_network(:ok)
    open_list(tab, 1)
    expect becomes_true(
      30s,
      () => tab.is_visible("No other plan has a published response to reuse."),
    )
  })
}

test "a long list has pages, and its search covers them all" with test_tabs {
  play(() => {
    (lotte, anouk) = (lead(), joined("anouk"))
    earlier = open_plan(lotte)
    for at in write(anouk, earlier, ["No."; 11]) {
      lotte.send(Server.covering.link_to_new(at, Response {
        ..parking,
        title: "Point {at.position + 1}",
      }))
    }

    lotte.send(publishing_call(lotte, earlier))
    tab = open_letter(lotte, write(anouk, open_plan(lotte), ["No."])[0])
    open_list(tab, 1)
    expect listed(tab)
      == List.filled_by(10, i => i + 1).flat_map(n => [Text("Point {n}"), "Harbor"])
    tab.click("Next page")
    expect listed(tab) == ["Point 11", "Harbor"]
    tab.type(search, "point 2")
    expect listed(tab) == ["Point 2", "Harbor"]
  })
}

test "a choice links the paragraph, and its response is then on the Responses tab and suggested"
    with test_tabs {
  play(() => {
    EarlierPlans { piet, els, mill, by_kees, by_els, .. } = earlier_plans()
    for (at, uncovered, raised) in [(by_els[0], 4, "1"), (by_kees[1], 3, "2")] {
      tab = open_letter(piet, at)
      open_list(tab, at.position + 1)
      choose(tab, "House prices", "Harbor")
      expect tab.is_visible("Uncovered {uncovered}") and not tab.is_visible(search)
      expect tab.texts(css("#paragraph-{at.position + 1} .linked b")) == ["House prices"]
      tab.click("Responses")
      expect tab.texts(css("tbody td")) == ["House prices", "No change", "piet", raised]
    }

    expect open_letter(piet, write(els, mill, ["Prices will fall."])[0])
      .is_visible("Link “House prices”")
  })
}

test "a choice for a row leaves out what's marked on its way, and is refused if that's all"
    with test_tabs {
  play(() => {
    EarlierPlans { lotte, piet, mill, by_anouk, by_kees, .. } = earlier_plans()
    tab = open_copies(piet, by_anouk[0])
    tab.click("Reuse a response")
    tab.set_network(:late_request(1500ms))
    choose(tab, "House prices", "Harbor")
    marks_both = each(false, true)
    lotte.send(Server.covering.set_needs_none(by_anouk[0], true))
    lotte.send(Server.covering.set_needs_none(by_kees[0], marks_both))
    wait(8s)
    if marks_both {
      expect tab.screen().contains("Nothing was changed") and responses_in(piet, mill) == []
    } else {
      expect tab.screen().contains("1 copy changed, 1 left out.") and not tab.is_visible(search)
      expect tab.texts(css(".copy-rows h3")) == ["1 needing none", "1 linked to “House prices”"]
      expect shown_rows(piet, mill, worth_less)[1].copies == [by_kees[0]]
    }
  })
}

test "a planner is told that a title is taken, unless that response says the same" with test_tabs {
  play(() => {
    EarlierPlans { lotte, piet, mill, by_anouk, by_els, .. } = earlier_plans()
    first = open_letter(piet, by_anouk[1])
    open_list(first, 2)
    choose(first, "Noise", "Station")
    tab = open_letter(piet, by_els[0])
    open_list(tab, 1)
    choose(tab, "Noise", "Harbor")
    expect tab.is_visible(
      "That title is taken. This plan already has a different response called “Noise”."
    )
    expect tab.is_visible("1 uncovered") and responses_in(piet, mill) == [(screwed_piles, 1)]

    lottes = Response { ..house_prices, title: "HOUSE PRICES" }
    _ = add_response(lotte, mill, lottes)
    choose(tab, "House prices", "Harbor")
    expect tab.texts(css(".linked b")) == ["HOUSE PRICES"]
    expect responses_in(piet, mill) == [(screwed_piles, 1), (lottes, 1)]
  })
}

test "a choice that a withdrawal overtakes is refused" with test_tabs {
  play(() => {
    EarlierPlans { piet, els, mill, by_els, .. } = earlier_plans()
    tab = open_letter(piet, by_els[0])
    open_list(tab, 1)
    tab.set_network(:late_request(1500ms))
    choose(tab, "House prices", "Harbor")
    els.send(Server.letters.withdraw(mill, by_els[0].letter_id))
    wait(8s)
    expect tab.screen().contains("It may have been withdrawn.") and responses_in(piet, mill) == []
  })
}

test "reused responses are published like any others, and then nothing more can be reused"
    with test_tabs {
  play(() => {
    EarlierPlans { lotte, piet, anouk, mill, sources, by_anouk, by_kees, by_els, .. } =
      earlier_plans()
    piet.send(Server.covering.link_to_reused(by_els[0], sources.prices))
    prices_id = piet.send(Server.responses.list(mill))[0].id
    _ = piet.send(Server.copy_rows.cover(shown_rows(piet, mill, worth_less)[0], :link(prices_id)))
    piet.send(Server.covering.link(by_kees[1], prices_id))
    piet.send(Server.covering.link_to_reused(by_anouk[1], sources.station_noise))
    (letter, copies) = (open_letter(piet, by_els[0]), open_copies(piet, by_anouk[0]))
    for tab in [letter, copies] { tab.click("Reuse a response") }
    lotte.send(publishing_call(lotte, mill))

    answers = anonymous().send(Server.report.published(mill))?.answers else never
    expect answers.map(it => (it.number, it.response, Int(it.residents)))
      == [(1, house_prices, 3), (2, screwed_piles, 1)]
    woven = anouk.send(Server.letters.one(mill, by_anouk[0].letter_id)).paragraphs
    expect woven.map(paragraph => paragraph.answers.map(it => it.response))
      == [[house_prices], [screwed_piles]]
    wait(10s)
    expect [letter, copies].all(tab => not tab.screen().contains("Reuse"))
  })
}

test "the list closes when a colleague marks its paragraph" with test_tabs {
  play(() => {
    EarlierPlans { lotte, piet, by_els, .. } = earlier_plans()
    tab = open_letter(piet, by_els[0])
    open_list(tab, 1)
    for needs_none in [true, false] {
      lotte.send(Server.covering.set_needs_none(by_els[0], needs_none))
      wait(5s)
      expect not tab.is_visible(search) and tab.is_visible("Reuse a response") != needs_none
    }
  })
}

test "a choice doesn't go to a copy that arrives behind the list" with test_tabs {
  play(() => {
    EarlierPlans { piet, els, mill, by_anouk, .. } = earlier_plans()
    tab = open_copies(piet, by_anouk[0])
    tab.click("Reuse a response")
    _ = write(els, mill, [worth_less])
    wait(5s)
    expect tab.is_visible("It will be linked to 2 copies.")
    choose(tab, "House prices", "Harbor")
    expect tab.texts(css(".copy-rows h3")) == ["1 uncovered", "2 linked to “House prices”"]
  })
}

test "a slow choice is made once, and reported even if the list was closed meanwhile"
    with test_tabs {
  play(() => {
    EarlierPlans { piet, mill, by_anouk, .. } = earlier_plans()
    is_taken = each(false, true)
    if is_taken { _ = add_response(piet, mill, screwed_piles) }
    tab = open_copies(piet, by_anouk[0])
    tab.click("Reuse a response")
    tab.set_network(each(:lost_reply(1), :late_request(3s)))
    choose(tab, "Noise", "Harbor")
    expect tab.is_disabled("Reuse “House prices” from Harbor")
    if each(false, true) { tab.click("Cancel") }
    told = if is_taken { "That title is taken." } else { "2 copies changed, 0 left out." }
    expect becomes_true(30s, () => tab.screen().contains(told))
    wait(10s)  // The page may have tried again while its first request was on its way.
    expect responses_in(piet, mill)
      == [if is_taken { (screwed_piles, 0) } else { (working_hours, 2) }]
  })
}
