import calls
import server/scenarios { anonymous }
import ./account { joined }
import ./main { play }
import ./town {
  EarlierPlans, add_raised, earlier_plans, house_prices, lead, open_plan, parking, publishing_call,
  screwed_piles, traffic, working_hours,
}

with scenarios

test "the list has the other plans' published responses that changed nothing, the latest plan first" {
  play(() => {
    EarlierPlans { piet, mill, sources, .. } = earlier_plans()
    expect piet.send(Server.reuse.offers(mill)) == [
      Offer { source: sources.station_noise, plan_title: "Station", response: screwed_piles },
      Offer { source: sources.prices, plan_title: "Harbor", response: house_prices },
      Offer { source: sources.harbor_noise, plan_title: "Harbor", response: working_hours },
    ]
    expect piet.send(Server.reuse.offers(sources.prices.plan_id)).map(it => it.source)
      == [sources.station_noise]
  })
}

test "plans are listed by when they were published, and a report's tie stays as it is" {
  play(() => {
    (lotte, anouk) = (lead(), joined("anouk"))
    plans = List.filled_by(3, _ => open_plan(lotte))
    raised = plans.map(plan => [traffic, parking].map(it => add_raised(lotte, plan, it, [anouk])))
    order = each([0, 1, 2], [2, 0, 1], [1, 2, 0])
    for index in order { lotte.send(publishing_call(lotte, plans[index])) }
    expect lotte.send(Server.reuse.offers(open_plan(lotte))).map(it => it.source)
      == order.reversed().flat_map(index => raised[index])
  })
}

test "only planners get the list" {
  play(() => {
    EarlierPlans { els, mill, .. } = earlier_plans()
    expect els.send(Server.reuse.offers(mill)) fails e and e.kind is :forbidden
    expect anonymous().send(Server.reuse.offers(mill)) fails e and e.kind is :signed_out
  })
}
