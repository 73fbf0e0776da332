import server/scenarios
import ./account { joined }
import ./main { play }
import ./town { add_response, lead, open_plan, parking, planner, tower }

with scenarios

test "a point has one response in a plan, however its title is typed" {
  play(() => {
    lotte = lead()
    plan = open_plan(lotte)
    _ = add_response(lotte, plan, tower)
    expect add_response(lotte, plan, Response { ..tower, title: " TOWER " }) fails e
      and e.message == "There's already a response to that point."
    renaming =
      Server.responses.update(plan, add_response(lotte, plan, parking), Edit.of(parking, tower))
    expect lotte.send(renaming) fails e and e.message.contains("already a response")
    _ = add_response(lotte, open_plan(lotte), tower)
    expect lotte.send(Server.responses.list(plan)).map(it => it.response) == [tower, parking]
  })
}

test "a planner whose screen is behind can't overwrite or delete a colleague's edit" {
  play(() => {
    (lotte, piet) = (lead(), planner("piet"))
    plan = open_plan(lotte)
    id = add_response(piet, plan, tower)
    (hers, his) = (Response { ..tower, text: "Hers." }, Response { ..tower, text: "His." })
    _ = lotte.send(Server.responses.update(plan, id, Edit.of(tower, hers)))
    expect piet.send(Server.responses.update(plan, id, Edit.of(tower, his))) fails e
      and e.code == "changed_elsewhere"
    expect piet.send(Server.responses.delete(plan, id, Seen.of(tower))) fails e
      and e.code == "changed_elsewhere"
    piet.send(Server.responses.delete(plan, id, Seen.of(hers)))
    expect lotte.send(Server.responses.list(plan)).is_empty()
  })
}

test "a resident can't read or write the planners' responses" {
  play(() => {
    (plan, anouk) = (open_plan(lead()), joined("anouk"))
    expect anouk.send(Server.responses.list(plan)) fails e and e.kind is :forbidden
    expect add_response(anouk, plan, tower) fails e and e.kind is :forbidden
  })
}
