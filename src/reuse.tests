import calls { Edit }
import tasks
import server/scenarios { TestClient, anonymous, stored_rows }
import ./account { joined }
import ./copy_rows { Counts, ShownRow }
import ./covering
import ./letters
import ./main { play }
import ./records { Outcome }
import ./town {
  EarlierPlans, add_raised, add_response, marking_call, earlier_plans, house_prices, lead,
  open_plan, parking, publishing_call, screwed_piles, shown_rows, traffic, working_hours,
  worth_less, write,
}
import ./desk

with scenarios

test "the list has the other plans' published responses that changed nothing, the latest plan first" {
  play(() => {
    EarlierPlans { piet, mill, sources, .. } = earlier_plans()
    expect piet.send(Server.reuse.offers(mill)) == [
      Offer { source: sources.station_noise, plan_title: "Station", response: screwed_piles },
      Offer { source: sources.prices, plan_title: "Harbor", response: house_prices },
      Offer { source: sources.harbor_noise, plan_title: "Harbor", response: working_hours },
    ]
    expect piet.send(Server.reuse.offers(sources.prices.plan_id)).map(it => it.source)
      == [sources.station_noise]
  })
}

test "plans are listed by when they were published, and a report's tie stays as it is" {
  play(() => {
    (lotte, anouk) = (lead(), joined("anouk"))
    plans = List.filled_by(3, _ => open_plan(lotte))
    raised = plans.map(plan => [traffic, parking].map(it => add_raised(lotte, plan, it, [anouk])))
    order = each([0, 1, 2], [2, 0, 1], [1, 2, 0])
    for index in order { lotte.send(publishing_call(lotte, plans[index])) }
    expect lotte.send(Server.reuse.offers(open_plan(lotte))).map(it => it.source)
      == order.reversed().flat_map(index => raised[index])
  })
}

test "only planners get the list" {
  play(() => {
    EarlierPlans { els, mill, .. } = earlier_plans()
    expect els.send(Server.reuse.offers(mill)) fails e and e.kind is :forbidden
    expect anonymous().send(Server.reuse.offers(mill)) fails e and e.kind is :signed_out
  })
}

// ## Choosing one

// Each of the plan's responses, with how many residents raised it.
fn responses_in(by: TestClient, plan: Str) -> List<(Response, Int)> {
  by.send(Server.responses.list(plan)).map(it => (it.response, Int(it.residents)))
}

fn uncovered_in(by: TestClient, plan: Str) -> Int { by.send(Server.desk.totals(plan)).uncovered }

test "a response is added once, however often it's chosen" {
  play(() => {
    EarlierPlans { piet, mill, sources, by_kees, by_els, .. } = earlier_plans()
    for at in [by_els[0], by_kees[1], by_els[0]] {
      piet.send(Server.covering.link_to_reused(at, sources.prices))
    }

    expect responses_in(piet, mill) == [(house_prices, 2)] and uncovered_in(piet, mill) == 3
    expect piet.send(Server.responses.list(mill))[0].editor == "piet"
  })
}

test "a response with the same title is only linked if it says just the same" {
  play(() => {
    EarlierPlans { lotte, piet, mill, sources, by_els, .. } = earlier_plans()
    own = Response {
      title: each("House prices", " HOUSE \u{200B} prices"),
      text: each(
        house_prices.text[..],
        "Owners can claim compensation. ",
        "owners can claim compensation.",
      ),
      outcome: each(Outcome.plan_stays, :plan_changes("A fund.")),
    }

    _ = add_response(lotte, mill, own)
    choosing = Server.covering.link_to_reused(by_els[0], sources.prices)
    if own.text == house_prices.text and own.outcome is :plan_stays {
      piet.send(choosing)
      expect responses_in(piet, mill) == [(own, 1)] and uncovered_in(piet, mill) == 4
    } else {
      expect piet.send(choosing) fails e and e.message.contains("That title is taken.")
      expect responses_in(piet, mill) == [(own, 0)] and uncovered_in(piet, mill) == 5
    }
  })
}

test "rewording a reused response leaves the published one alone, and it no longer stands in for it" {
  play(() => {
    EarlierPlans { piet, mill, sources, by_kees, by_els, .. } = earlier_plans()
    harbor_report = Server.report.published(sources.prices.plan_id)
    before = anonymous().send(harbor_report)
    piet.send(Server.covering.link_to_reused(by_els[0], sources.prices))
    id = piet.send(Server.responses.list(mill))[0].id
    reworded = Response { ..house_prices, text: "Owners near the mill can." }
    _ = piet.send(Server.responses.update(mill, id, Edit.of(house_prices, reworded)))
    expect anonymous().send(harbor_report) == before

    choosing = Server.covering.link_to_reused(by_kees[1], sources.prices)
    expect piet.send(choosing) fails e and e.message.contains("That title is taken.")
    renamed = Response { ..reworded, title: "Near the mill" }
    _ = piet.send(Server.responses.update(mill, id, Edit.of(reworded, renamed)))
    piet.send(choosing)
    expect responses_in(piet, mill) == [(renamed, 1), (house_prices, 1)]
  })
}

test "a choice replaces a mark, and adds to other links" {
  play(() => {
    EarlierPlans { piet, mill, sources, by_els, .. } = earlier_plans()
    piet.send(Server.covering.set_needs_none(by_els[0], true))
    for source in [sources.prices, sources.harbor_noise] {
      piet.send(Server.covering.link_to_reused(by_els[0], source))
    }

    expect responses_in(piet, mill) == [(house_prices, 1), (working_hours, 1)]
  })
}

test "what the list doesn't offer is refused, and so is anyone but a planner" {
  play(() => {
    EarlierPlans { piet, els, mill, sources, by_els, .. } = earlier_plans()
    own = Source { plan_id: mill, response_id: add_response(piet, mill, parking) }
    piet.send(Server.covering.link(by_els[0], own.response_id))
    mixed_up = Source { ..sources.prices, plan_id: sources.station_noise.plan_id }
    row = shown_rows(piet, mill, worth_less)[0]
    saved = (stored_rows("paragraphs"), stored_rows("responses"))
    attempts: List<(TestClient, Source, calls.CallErrorKind)> = [
      (piet, sources.tower, :invalid),
      (piet, sources.bats, :invalid),
      (piet, sources.trees, :invalid),
      (piet, own, :invalid),
      (piet, mixed_up, :invalid),
      (piet, Source { ..sources.prices, plan_id: "" }, :not_found),
      (els, sources.prices, :forbidden),
      (anonymous(), sources.prices, :signed_out),
    ]
    for (by, source, kind) in attempts {
      expect by.send(Server.covering.link_to_reused(by_els[0], source)) fails e and e.kind == kind
      expect by.send(Server.copy_rows.link_to_reused(row, source)) fails e and e.kind == kind
    }

    expect (stored_rows("paragraphs"), stored_rows("responses")) == saved
  })
}

test "a choice is refused as an ordinary link is, and then adds nothing" {
  play(() => {
    EarlierPlans { lotte, piet, els, mill, sources, by_els, .. } = earlier_plans()
    own_id = add_response(piet, mill, each(parking, house_prices))
    row = shown_rows(piet, mill, "Wie vergoedt mijn schade?")[0]
    if each("withdrawn", "published") == "withdrawn" {
      els.send(Server.letters.withdraw(mill, by_els[0].letter_id))
    } else {
      for listed in lotte.send(Server.desk.letters(mill)) {
        lotte.send(marking_call(lotte, mill, listed.heading.id))
      }

      lotte.send(publishing_call(lotte, mill))
    }

    saved = (stored_rows("paragraphs"), stored_rows("responses"))
    for (link, choice) in [
      (
        piet.post_call(Server.covering.link(by_els[0], own_id)),
        piet.post_call(Server.covering.link_to_reused(by_els[0], sources.prices)),
      ),
      (
        piet.post_call(Server.copy_rows.cover(row, :link(own_id))),
        piet.post_call(Server.copy_rows.link_to_reused(row, sources.prices)),
      ),
    ] {
      expect link.status() is 400 | 404 and choice.status() == link.status()
      expect choice.text_at("message") == link.text_at("message")
    }

    expect (stored_rows("paragraphs"), stored_rows("responses")) == saved
  })
}

test "a choice for a row leaves out the copies that any other step would" {
  play(() => {
    EarlierPlans { lotte, piet, anouk, mill, sources, by_anouk, by_els, .. } = earlier_plans()
    shown = shown_rows(piet, mill, worth_less)[0]
    row = ShownRow { ..shown, copies: shown.copies + [by_els[0]] }
    lotte.send(Server.covering.set_needs_none(by_anouk[0], true))
    _ = write(anouk, mill, [worth_less])
    expect piet.send(Server.copy_rows.link_to_reused(row, sources.prices))
      == Counts { changed: 1, left_out: 2 }
    expect responses_in(piet, mill) == [(house_prices, 1)] and uncovered_in(piet, mill) == 4
  })
}

test "when two planners choose at once, as a letter is withdrawn, a title still has one response" {
  play(() => {
    EarlierPlans { lotte, piet, anouk, mill, sources, by_anouk, by_els, .. } = earlier_plans()
    row = shown_rows(piet, mill, worth_less)[0]
    source = each(sources.harbor_noise, sources.station_noise)
    simulate(only: [], () => {
      (single, whole, _) = tasks.all(
        () => lotte.post_call(Server.covering.link_to_reused(by_els[0], source)),
        () => piet.post_call(Server.copy_rows.link_to_reused(row, sources.harbor_noise)),
        () => anouk.send(Server.letters.withdraw(mill, by_anouk[0].letter_id)),
      )
      outcome =
        (single.status(), whole.status(), responses_in(piet, mill), uncovered_in(piet, mill))
      if source == sources.harbor_noise {
        expect outcome == (200, 200, [(working_hours, 2)], 1)
      } else {
        expect outcome == (200, 400, [(screwed_piles, 1)], 2)
          or outcome == (400, 200, [(working_hours, 1)], 2)
      }
    })
  })
}
