import test_tabs { css }
import server/scenarios { wait }
import ./account_steps { joined, lead, planner }
import ./main { play }
import ./plan_steps { add_response, open_plan, parking, publishing_call, tower, traffic, write }
import ./towns { Town, covered_town }
import ./covering

with scenarios

test "a point has one response in a plan, however its title is typed" {
  play(() => {
    lotte = lead()
    plan = open_plan(lotte)
    _ = add_response(lotte, plan, tower)
    expect add_response(lotte, plan, Response { ..tower, title: " TOWER " }) fails e
      and e.message == "There's already a response to that point."
    renaming =
      Server.responses.update(plan, add_response(lotte, plan, parking), Edit.of(parking, tower))
    expect lotte.send(renaming) fails e and e.message.contains("already a response")
    _ = add_response(lotte, open_plan(lotte), tower)
    expect lotte.send(Server.responses.list(plan)).map(it => it.response) == [tower, parking]
  })
}

test "a second space doesn't make a new title" {
  play(() => {
    lotte = lead()
    plan = open_plan(lotte)
    _ = add_response(lotte, plan, Response { ..tower, title: "Tower height" })
    expect add_response(lotte, plan, Response { ..tower, title: "Tower  height" }) fails e
      and e.message == "There's already a response to that point."
  })
}

test "“Maße” and “Masse” are different texts, but the same title" with test_tabs {
  play(() => {
    lotte = lead()
    plan = open_plan(lotte)
    texts: List<Text> = ["Maße", "Masse", "10 m²", "10 m2"]
    _ = write(joined("ann"), plan, texts.map(it => it[..]))
    expect lotte.open_tab("/desk/{plan}/uncovered").texts(css(".excerpts p")) == texts
    for title in texts {
      adding = Server.responses.add(plan, Response { ..parking, title })
      if title == "Masse" {
        expect lotte.send(adding) fails e
          and e.message == "There's already a response to that point."
      } else {
        _ = lotte.send(adding)
      }
    }

    expect lotte.send(Server.responses.list(plan)).map(it => it.response.title)
      == ["Maße", "10 m²", "10 m2"]
  })
}

table Word | plain: Str | other: Str {
  tower    | "tower"    | "TOWER"
  one      | "één"      | "E\u{301}e\u{301}n"
  article  | "een"      | "Een"
}

table Space | text: Str {
  single    | " "
  double    | "  "
  tab       | "\t"
  no_break  | "\u{a0}"
}

table Unseen  | text: Str {
  nothing     | ""
  soft_hyphen | "\u{ad}"
  zero_width  | "\u{200b}"
  direction   | "\u{200e}"
}

data TypedWord { word: Word, is_plain: Bool, unseen: Unseen, space: Space }

fn as_typed(words: [TypedWord]) -> Text {
  words
    .map(
      it => "{if it.is_plain { it.word.plain } else { it.word.other }}{it.unseen.text}{it.space.text}"
    )
    .join("")
}

test "a title is refused exactly when another reads the same" (titles: [[TypedWord; 2]; 8]) {
  play(() => {
    lotte = lead()
    plan = open_plan(lotte)
    var taken = Set<(Word, Word)>()
    for words in titles {
      adding = Server.responses.add(plan, Response { ..tower, title: as_typed(words) })
      is_new = taken.add((words[0].word, words[1].word))
      expect lotte.post_call(adding).status() == if is_new { 200 } else { 400 }
    }
  })
}

test "a planner whose screen is behind can't overwrite or delete a colleague's edit" {
  play(() => {
    (lotte, piet) = (lead(), planner("piet"))
    plan = open_plan(lotte)
    id = add_response(piet, plan, tower)
    (hers, his) = (Response { ..tower, text: "Hers." }, Response { ..tower, text: "His." })
    _ = lotte.send(Server.responses.update(plan, id, Edit.of(tower, hers)))
    expect piet.send(Server.responses.update(plan, id, Edit.of(tower, his))) fails e
      and e.code == "changed_elsewhere"
    expect piet.send(Server.responses.delete(plan, id, Seen.of(tower))) fails e
      and e.code == "changed_elsewhere"
    piet.send(Server.responses.delete(plan, id, Seen.of(hers)))
    expect lotte.send(Server.responses.list(plan)).is_empty()
  })
}

test "a resident can't read or write the planners' responses" {
  play(() => {
    (plan, anouk) = (open_plan(lead()), joined("anouk"))
    expect anouk.send(Server.responses.list(plan)) fails e and e.kind is :forbidden
    expect add_response(anouk, plan, tower) fails e and e.kind is :forbidden
  })
}

// ## Through the page

test "a planner sees who a response is for, and edits it once for all of them" with test_tabs {
  play(() => {
    Town { plan, .. } = covered_town()
    tab = planner("piet").open_tab("/desk/{plan}/responses")
    expect tab.texts(css("tbody a")) == ["Bats", "Parking", "Tower"]
    expect tab.texts(css("tbody .badge")) == ["Plan changes", "No change", "Plan changes"]
    expect tab.texts(css("tbody td:last-child")) == ["0", "1", "2"]

    tab.click("Tower")
    expect tab.is_visible("Raised by 2 residents, in 4 paragraphs") and not tab.is_visible("Delete")
    expect tab.texts(css(".excerpts p"))
      == ["Too tall, with no parking.", "It shades us.", "Still too tall.", "It hides the church."]
    tab.click("Edit")
    tab.click("No, the plan stays as it is")
    tab.click("Save response")
    expect tab.texts(css(".outcome")) == ["No change"] and tab.is_visible("Last edited by piet")
  })
}

test "a planner writes a response ahead of any letter, and deletes it" with test_tabs {
  play(() => {
    lotte = lead()
    tab = lotte.open_tab("/desk/{open_plan(lotte)}/responses")
    tab.click("New response")
    tab.type("The point that's raised", "Noise")
    tab.type("The town's response", "It's within the limits.")
    tab.click("No, the plan stays as it is")
    tab.click("Save response")
    tab.click("Noise")
    tab.click("Delete")
    tab.click("Delete it")
    expect tab.is_visible("No responses have been written yet.")
  })
}

test "what's typed in a response's form outlasts a reload, but not Cancel" with test_tabs {
  play(() => {
    lotte = lead()
    plan = open_plan(lotte)
    saved = Response { title: "Tower", text: "It stays.", outcome: :plan_stays }
    id = add_response(lotte, plan, saved)
    tab = lotte.open_tab("/desk/{plan}/responses")
    for (path, button, field, at_first, typed) in [
      (Text(""), "New response", "The point that's raised", "", "Noise"),
      (Text("/{id}"), "Edit", "The town's response", "It stays.", "It goes."),
    ] {
      tab.visit("/desk/{plan}/responses{path}")
      tab.click(button)
      tab.type(field, typed)
      tab.click("Cancel")
      tab.click(button)
      expect tab.value(field) == at_first

      tab.type(field, typed)
      wait(2s)
      tab.reload()
      tab.click(button)
      expect tab.value(field) == typed
      tab.click("Cancel")
    }

    expect lotte.send(Server.responses.list(plan)).map(it => it.response) == [saved]
  })
}

test "of two planners who edit a response at once, the second is shown the first's text"
    with test_tabs {
  play(() => {
    Town { lotte, plan, tower_id, .. } = covered_town()
    tab = planner("piet").open_tab("/desk/{plan}/responses/{tower_id}")
    tab.click("Edit")
    tab.type("The town's response", "His words.")
    hers = Response { ..tower, text: "Her words." }
    _ = lotte.send(Server.responses.update(plan, tower_id, Edit.of(tower, hers)))
    wait(2s)
    tab.click("Save response")
    expect tab.has_text(css("dialog"), "Her words.")
    expect lotte.send(Server.responses.one(plan, tower_id)).response == hers
  })
}

test "merging moves every link, and a resident who raised both points counts once" with test_tabs {
  play(() => {
    Town { lotte, plan, tower_id, first_letter, .. } = covered_town()
    into_itself = Server.responses.merge(plan, tower_id, Seen.of(tower), tower_id, Seen.of(tower))
    expect lotte.send(into_itself) fails e and e.message == "Choose a different response to keep."

    tab = lotte.open_tab("/desk/{plan}/responses/{tower_id}")
    tab.click("Merge")
    tab.type("Response to keep", "Parking")
    tab.click("Merge them")
    expect tab.texts(css("h2")) == ["Parking"]
    expect tab.is_visible("Raised by 2 residents, in 4 paragraphs")
    expect tab.is_visible("5 of 5 paragraphs covered")
    tab.visit("/desk/{plan}/letters/{first_letter[0].letter_id}")
    expect tab.texts(css("#paragraph-2 summary b")) == ["Parking"]
    expect lotte.send(Server.responses.one(plan, tower_id)) fails e and e.kind is :not_found
  })
}

test "a link that a merge adds comes last, and one that was there keeps its place" with test_tabs {
  play(() => {
    (lotte, ann) = (lead(), joined("ann"))
    plan = open_plan(lotte)
    [first, second] = write(ann, plan, ["Een.", "Twee."]) else never
    (gone, kept) = (Response { ..parking, title: "Tower" }, Response { ..parking, title: "Height" })
    [tower_id, traffic_id, height_id] =
      [gone, traffic, kept].map(it => add_response(lotte, plan, it)) else never
    for id in [tower_id, traffic_id] { lotte.send(Server.covering.link(first, id)) }
    for id in [height_id, traffic_id, tower_id] { lotte.send(Server.covering.link(second, id)) }
    lotte.send(Server.responses.merge(plan, tower_id, Seen.of(gone), height_id, Seen.of(kept)))
    lotte.send(publishing_call(lotte, plan))

    tab = ann.open_tab("/letters/{plan}/{first.letter_id}")
    expect tab.texts(css("#paragraph-1 h2")) == ["Response 1: Traffic", "Response 2: Height"]
    expect tab.texts(css("#paragraph-2 h2")) == ["Response 2: Height", "Response 1: Traffic"]
  })
}
