import test_tabs { css }
import server/scenarios { wait }
import ./account_steps { id_of, invited, joined, joined_as, lead, planner }
import ./covering
import ./main { play }
import ./page_steps { is_on_device }
import ./people
import ./plan_steps { add_response, open_plan, tower, write }
import ./towns { FormLetters, Town, covered_town, form_letters, too_tall }

with scenarios

test "the desk shows what's uncovered, as a letter arrives" with test_tabs {
  play(() => {
    Town { lotte, bram, plan, .. } = covered_town()
    tab = planner("piet").open_tab("/")
    tab.click("Open the desk for Harbor")
    expect tab.is_visible("5 of 5 paragraphs covered")
      and tab.is_visible("3 letters from 2 residents")

    _ = write(bram, open_plan(lotte), ["About another plan."])
    late = write(bram, plan, ["Noise.", "Thanks.", "Dust."], "One more")
    lotte.send(Server.covering.set_needs_none(late[1], true))
    wait(5s)
    expect tab.is_visible("6 of 8 paragraphs covered")
      and tab.is_visible("4 letters from 2 residents")
    expect tab.attribute(css("progress"), "value") == "6"
    expect tab.texts(css("tbody a")) == ["First", "Second", "The church", "One more"]
    expect tab.texts(css("tbody .badge"))
      == ["All covered", "All covered", "All covered", "2 uncovered"]
    expect tab.texts(css("tbody tr:last-child td"))
      == ["One more", "bram bram@example.com", "March 1, 2027", "3", "2 uncovered"]

    tab.click("Uncovered 2")
    expect tab.texts(css(".excerpts p")) == ["Noise.", "Dust."]
    tab.click("“One more”, paragraph 3")
    expect tab.texts(css(".uncovered .words")) == ["Noise.", "Dust."]
    expect tab.texts(css(".letter-heading .badge")) == ["2 uncovered"]
    tab.click("All letters")
    expect tab.address() == "/desk/{plan}/letters"
  })
}

const search = "Search the uncovered paragraphs"

test "the Uncovered tab lists each text once, with the most copies first" with test_tabs {
  play(() => {
    FormLetters { piet, plan, .. } = form_letters()
    tab = piet.open_tab("/desk/{plan}/letters")
    tab.click("Uncovered 9")
    texts: List<Text> = [
      too_tall,
      "Geachte raad,",
      "Er is te weinig parkeerruimte.",
      "De toren is te hoog!",
    ]
    expect tab.texts(css(".excerpts p")) == texts
    expect tab.texts(css(".excerpts small")) == [
      "4 uncovered, from 3 residents",
      "2 uncovered, from 2 residents",
      "2 uncovered, from 2 residents",
      "From kees kees@example.com",
    ]

    _ = write(joined("fatima"), plan, ["Ik heb één tuin.", "Ik heb een tuin."])
    wait(5s)
    expect tab.texts(css(".excerpts p")) == texts + ["Ik heb één tuin.", "Ik heb een tuin."]
    tab.type(search, each("toren", "HOOG to\u{ad}ren"))
    wait(1s)
    expect tab.texts(css(".excerpts p")) == [too_tall, "De toren is te hoog!"]
    expect tab.address() == "/desk/{plan}/uncovered"
    expect not is_on_device(tab, "ren")

    tab.click("“My objection”, paragraph 3")
    tab.back()
    wait(1s)
    expect tab.texts(css(".excerpts p")) == [too_tall, "De toren is te hoog!"]
    tab.type(search, "toren tuin")
    wait(1s)
    expect tab.is_visible("No uncovered paragraph has those words.")
  })
}

test "an entry goes by its uncovered copies, for its words, its figures and its place"
    with test_tabs {
  play(() => {
    FormLetters { lotte, plan, by_anouk, by_els, .. } = form_letters()
    for at in [by_anouk[0], by_anouk[1], by_els[0]] {
      lotte.send(Server.covering.set_needs_none(at, true))
    }

    tab = lotte.open_tab("/desk/{plan}/uncovered")
    expect tab.texts(css(".excerpts p"))
      == ["Er is te weinig parkeerruimte.", too_tall, "GEACHTE RAAD,", "De toren is te hoog!"]
    expect tab.texts(css(".excerpts small"))[1..3]
      == ["2 uncovered, from 2 residents", "From kees kees@example.com"]
  })
}

test "every entry of a long list can be reached, by its page or by its words" with test_tabs {
  play(() => {
    (lotte, anouk) = (lead(), joined("anouk"))
    plan = open_plan(lotte)
    tab = lotte.open_tab("/desk/{plan}/uncovered")
    expect tab.is_visible("No paragraphs are uncovered.")
    points = List.filled_by(53, i => Text("Punt {i + 1}."))
    sent = write(anouk, plan, points.map(it => it[..]))
    wait(5s)
    expect tab.texts(css(".excerpts p")) == points[..50]
    tab.type(search, "53")
    wait(1s)
    expect tab.texts(css(".excerpts p")) == ["Punt 53."]
    tab.type(search, "")
    wait(1s)
    tab.click("Next page")
    expect tab.texts(css(".excerpts p")) == points[50..]

    // The page that was open has gone.
    for at in sent[..3] { lotte.send(Server.covering.set_needs_none(at, true)) }
    wait(5s)
    expect tab.texts(css(".excerpts p")) == points[3..]
  })
}

test "a long list of a response's paragraphs says how many it leaves out" with test_tabs {
  play(() => {
    lotte = lead()
    plan = open_plan(lotte)
    id = add_response(lotte, plan, tower)
    for at in write(joined("anouk"), plan, ["No."; 53]) { lotte.send(Server.covering.link(at, id)) }
    tab = lotte.open_tab("/desk/{plan}/responses/{id}")
    expect tab.count(css(".excerpts li")) == 50 and tab.is_visible("These are the oldest 50 of 53.")
  })
}

test "a resident who opens the desk is turned away" with test_tabs {
  play(() => {
    Town { bram, plan, .. } = covered_town()
    tab = bram.open_tab("/desk/{plan}/letters")
    expect tab.texts(css("h1")) == ["Only planners can open this page."]
    expect not tab.received_text().contains("anouk")
  })
}

test "a planner who is made a resident loses the letter that's on their screen" with test_tabs {
  play(() => {
    Town { lotte, plan, first_letter, .. } = covered_town()
    (piet, piet_id) = invited("piet", :planner)
    tab = piet.open_tab("/desk/{plan}/letters/{first_letter[0].letter_id}")
    expect tab.is_visible("It shades us.")
    lotte.send(Server.people.set_role(piet_id, :resident))
    wait(35s)
    expect not tab.is_visible("It shades us.")
      and tab.is_visible("Only planners can open this page.")
  })
}

test "a search of the letters is still there after Back" with test_tabs {
  play(() => {
    Town { lotte, plan, .. } = covered_town()
    tab = lotte.open_tab("/desk/{plan}/letters")
    tab.type(css("input[type=search]"), "bram")
    wait(1s)
    tab.click("The church")
    tab.back()
    expect tab.texts(css("tbody a")) == ["The church"]
  })
}

test "planners can tell two accounts with one name apart, wherever they see who wrote"
    with test_tabs {
  play(() => {
    lotte = lead()
    plan = open_plan(lotte)
    tower_id = add_response(lotte, plan, tower)
    sent = ["anouk", "other"].map(
      name => write(joined_as(name, "Anouk de Vries"), plan, ["Too tall.", "No, says {name}."])[0]
    )
    for at in sent { lotte.send(Server.covering.link(at, tower_id)) }
    (real, other) = ("Anouk de Vries anouk@example.com", "Anouk de Vries other@example.com")
    (path, is_list) = each(
      (Text("letters"), true),
      (Text("uncovered"), true),
      (Text("responses/{tower_id}"), true),
      (Text("letters/{sent[1].letter_id}"), false),
    )
    tab = planner("piet").open_tab("/desk/{plan}/{path}")
    expect tab.texts(css(".author")) == if is_list { [real, other] } else { [other] }

    lotte.send(Server.people.set_disabled(id_of(lotte, "other"), true))
    wait(5s)
    disabled = "{other} Disabled"
    expect tab.texts(css(".author")) == if is_list { [real, disabled] } else { [disabled] }
    expect tab.is_visible("2 letters from 2 residents")
    tab.visit("/desk/{plan}/letters/{sent[0].letter_id}")
    expect tab.texts(css(".author")) == [real]

    tab.click("All letters")
    tab.type(css("input[type=search]"), "other@")
    wait(1s)
    expect tab.texts(css(".author")) == [disabled]
    lotte.send(Server.people.set_disabled(id_of(lotte, "other"), false))
    wait(5s)
    expect tab.texts(css(".author")) == [other]
  })
}
