import test_tabs { css }
import server/scenarios { wait }
import ./account { joined, joined_as }
import ./covering
import ./main { play }
import ./people { id_of, invited }
import ./town { Town, add_response, covered_town, lead, open_plan, planner, tower, write }

with scenarios

test "the desk shows what's uncovered, as a letter arrives" with test_tabs {
  play(() => {
    Town { lotte, bram, plan, .. } = covered_town()
    tab = planner("piet").open_tab("/")
    tab.click("Open the desk for Harbor")
    expect tab.is_visible("5 of 5 paragraphs covered")
      and tab.is_visible("3 letters from 2 residents")

    _ = write(bram, open_plan(lotte), ["About another plan."])
    late = write(bram, plan, ["Noise.", "Thanks.", "Dust."], "One more")
    lotte.send(Server.covering.set_needs_none(late[1], true))
    wait(5s)
    expect tab.is_visible("6 of 8 paragraphs covered")
      and tab.is_visible("4 letters from 2 residents")
    expect tab.attribute(css("progress"), "value") == "6"
    expect tab.texts(css("tbody a")) == ["First", "Second", "The church", "One more"]
    expect tab.texts(css("tbody .badge"))
      == ["All covered", "All covered", "All covered", "2 uncovered"]
    expect tab.texts(css("tbody tr:last-child td"))
      == ["One more", "bram bram@example.com", "March 1, 2027", "3", "2 uncovered"]

    tab.click("Uncovered 2")
    expect tab.texts(css(".excerpts p")) == ["Noise.", "Dust."]
    tab.click("“One more”, paragraph 3")
    expect tab.texts(css(".uncovered .words")) == ["Noise.", "Dust."]
    expect tab.texts(css(".letter-heading .badge")) == ["2 uncovered"]
    tab.click("All letters")
    expect tab.address() == "/desk/{plan}/letters"
  })
}

test "a long list of uncovered paragraphs says how many it leaves out" with test_tabs {
  play(() => {
    (lotte, anouk) = (lead(), joined("anouk"))
    plan = open_plan(lotte)
    tab = lotte.open_tab("/desk/{plan}/uncovered")
    expect tab.is_visible("No paragraphs are uncovered.")
    _ = write(anouk, plan, ["No."; 53])
    wait(5s)
    expect tab.count(css(".excerpts li")) == 50 and tab.is_visible("These are the oldest 50 of 53.")
  })
}

test "a resident who opens the desk is turned away" with test_tabs {
  play(() => {
    Town { bram, plan, .. } = covered_town()
    tab = bram.open_tab("/desk/{plan}/letters")
    expect tab.texts(css("h1")) == ["Only planners can open this page."]
    expect not tab.received_text().contains("anouk")
  })
}

test "a planner who is made a resident loses the letter that's on their screen" with test_tabs {
  play(() => {
    Town { lotte, plan, first_letter, .. } = covered_town()
    (piet, piet_id) = invited("piet", :planner)
    tab = piet.open_tab("/desk/{plan}/letters/{first_letter[0].letter_id}")
    expect tab.is_visible("It shades us.")
    lotte.send(Server.people.set_role(piet_id, :resident))
    wait(35s)
    expect not tab.is_visible("It shades us.")
      and tab.is_visible("Only planners can open this page.")
  })
}

test "a search of the letters is still there after Back" with test_tabs {
  play(() => {
    Town { lotte, plan, .. } = covered_town()
    tab = lotte.open_tab("/desk/{plan}/letters")
    tab.type(css("input[type=search]"), "bram")
    wait(1s)
    tab.click("The church")
    tab.back()
    expect tab.texts(css("tbody a")) == ["The church"]
  })
}

test "planners can tell two accounts with one name apart, wherever they see who wrote"
    with test_tabs {
  play(() => {
    lotte = lead()
    plan = open_plan(lotte)
    tower_id = add_response(lotte, plan, tower)
    sent = ["anouk", "other"].map(
      name => write(joined_as(name, "Anouk de Vries"), plan, ["Too tall.", "No."])[0]
    )
    for at in sent { lotte.send(Server.covering.link(at, tower_id)) }
    (real, other) = ("Anouk de Vries anouk@example.com", "Anouk de Vries other@example.com")
    (path, is_list) = each(
      (Text("letters"), true),
      (Text("uncovered"), true),
      (Text("responses/{tower_id}"), true),
      (Text("letters/{sent[1].letter_id}"), false),
    )
    tab = planner("piet").open_tab("/desk/{plan}/{path}")
    expect tab.texts(css(".author")) == if is_list { [real, other] } else { [other] }

    lotte.send(Server.people.set_disabled(id_of(lotte, "other"), true))
    wait(5s)
    disabled = "{other} Disabled"
    expect tab.texts(css(".author")) == if is_list { [real, disabled] } else { [disabled] }
    expect tab.is_visible("2 letters from 2 residents")
    tab.visit("/desk/{plan}/letters/{sent[0].letter_id}")
    expect tab.texts(css(".author")) == [real]

    tab.click("All letters")
    tab.type(css("input[type=search]"), "other@")
    wait(1s)
    expect tab.texts(css(".author")) == [disabled]
    lotte.send(Server.people.set_disabled(id_of(lotte, "other"), false))
    wait(5s)
    expect tab.texts(css(".author")) == [other]
  })
}
