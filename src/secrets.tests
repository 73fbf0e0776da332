// Most of these play a scene twice, changing only a secret, and fail if any route then sends an
// outsider something different.
import calls { Edit }
import json
import test_tabs
import extra/data_table { Query }
import server/scenarios { TestClient, anonymous }
import server/two_worlds
import ./account_steps { id_of, joined, lead }
import ./copy_rows
import ./covering
import ./desk
import ./letters
import ./main { play }
import ./page_steps { browse, desk_tabs }
import ./people
import ./places { ParagraphId }
import ./plan_steps {
  add_response, open_plan, pry_into_copies, publishing_call, sending, shown_rows, tower, write,
}
import ./records { Response }
import ./responses
import ./towns { Town, covered_town }

with scenarios

// two_worlds can't try every pair of ids, so this makes the calls that come closest to a secret.
fn pry(resident: TestClient, plan: Str, letter_id: Str, response_id: Str) {
  for outsider in [resident, anonymous()] {
    _ = outsider.post_call(Server.letters.one(plan, letter_id))
    _ = outsider.post_call(Server.desk.letter(plan, letter_id))
    _ = outsider.post_call(Server.desk.linked_to(plan, response_id))
    _ = outsider.post_call(Server.responses.one(plan, response_id))
  }

  pry_into_copies(resident, ParagraphId { plan_id: plan, letter_id, position: 0 }, "All is well.")
}

test "a neighbor can't tell what's in a letter" {
  set_time_limit(5m)
  two_worlds.run(play, worlds => {
    Town { anouk, bram, plan, tower_id, .. } = covered_town()
    sent = worlds.secretly_either(
      owner: anouk,
      outsiders: [bram, anonymous()],
      () => anouk.post_call(sending(plan, ["Bram's shed is illegal.", "Pull it down."], "Shed")),
      () => anouk.post_call(sending(plan, ["All is well."], "Thanks")),
    )
    pry(bram, plan, json.decode<Text>(sent.body), tower_id)
  })
}

test "publishing doesn't tell a neighbor what was in a letter, or who wrote it" {
  set_time_limit(5m)
  two_worlds.run(play, worlds => {
    Town { lotte, bram, plan, tower_id, .. } = covered_town()
    (cas, daan) = (joined("cas"), joined("daan"))
    _ = worlds.secretly_either(
      owner: cas,
      outsiders: [bram, anonymous()],
      () => lotte.post_call(Server.covering.link(write(cas, plan, ["Ugly."], "No")[0], tower_id)),
      () => lotte.post_call(Server.covering.link(write(daan, plan, ["Tall."], "Hm")[0], tower_id)),
    )
    lotte.send(publishing_call(lotte, plan))
    for listed in lotte.send(Server.desk.letters(plan)) {
      pry(bram, plan, listed.heading.id, tower_id)
    }
  })
}

test "a resident can't tell whether a neighbor wrote the same words" {
  set_time_limit(5m)
  is_published = each(false, true)
  two_worlds.run(play, worlds => {
    (lotte, anouk, bram) = (lead(), joined("anouk"), joined("bram"))
    plan = open_plan(lotte)
    tower_id = add_response(lotte, plan, tower)
    _ = worlds.secretly_either(
      owner: anouk,
      outsiders: [bram, anonymous()],
      () => anouk.post_call(sending(plan, ["Too tall."])),
      () => anouk.post_call(sending(plan, ["Too wide."])),
    )
    at = write(bram, plan, ["Too tall."])[0]
    if is_published {
      for text in lotte.send(Server.desk.uncovered(plan, Query {})).rows {
        row = shown_rows(lotte, plan, text.oldest.paragraph.text)[0]
        _ = lotte.send(Server.copy_rows.cover(row, :link(tower_id)))
      }

      lotte.send(publishing_call(lotte, plan))
    }

    pry(bram, plan, at.letter_id, tower_id)
    pry_into_copies(bram, at, "Too tall.")
  })
}

test "residents can't tell what planners are doing until it's published" {
  set_time_limit(5m)
  two_worlds.run(play, worlds => {
    Town { lotte, anouk, plan, tower_id, first_letter, .. } = covered_town()
    _ = worlds.secretly(owner: lotte, outsiders: [anouk, anonymous()], () => {
      lotte.send(Server.covering.unlink(first_letter[2], tower_id))
      rewording = Edit.of(tower, Response { ..tower, outcome: :plan_stays })
      lotte.post_call(Server.responses.update(plan, tower_id, rewording))
    })

    pry(anouk, plan, first_letter[0].letter_id, tower_id)
  })
}

// A browser's history keeps titles and addresses after a sign-out, for the next person to read.
test "no screen's title or address has anything from a letter or a response" with test_tabs {
  play(() => {
    (lotte, anouk) = (lead(), joined("Secret"))
    plan = open_plan(lotte)
    at = write(anouk, plan, ["Secret words."], "Secret subject")[0]
    again = write(anouk, plan, ["SECRET words."], "Secret again")[0]
    lotte.send(Server.covering.set_needs_none(again, true))
    lotte.send(Server.covering.link_to_new(at, Response {
      title: "Secret point",
      text: "Secret answer.",
      outcome: :plan_changes("Secret change."),
    }))

    if each(false, true) { lotte.send(publishing_call(lotte, plan)) }

    var history = List<Text>()
    for reader in [anouk, lotte] {
      entries =
        browse(reader.open_tab("/"), desk_tabs(plan), tab => "{tab.title()} at {tab.address()}")
      expect entries.any(entry => entry.ends_with(at.letter_id))
      history.append(entries)
    }

    expect history.any(entry => entry.contains("/copies/"))
    expect history.filter(entry => entry.lower_ascii().contains("secret")) == []
  })
}

test "no screen sends a resident or a visitor anyone else's address" with test_tabs {
  set_time_limit(5m)
  play(() => {
    Town { lotte, bram, plan, tower_id, first_letter, .. } = covered_town()
    lotte.send(Server.people.set_disabled(id_of(lotte, "anouk"), each(false, true)))
    if each(false, true) { lotte.send(publishing_call(lotte, plan)) }
    letter_id = first_letter[0].letter_id
    desk = [
      "letters",
      "uncovered",
      "responses/{tower_id}",
      "letters/{letter_id}",
      "copies/{letter_id}/1",
    ]
    for_planners = desk.map(path => Text("/desk/{plan}/{path}")) + ["/people"]
    for (reader, is_planner) in [(bram, false), (anonymous(), false), (lotte, true)] {
      tab = reader.open_tab("/")
      _ = browse(tab, for_planners, it => it.address())
      for address in ["anouk@", "admin@"] {
        expect tab.received_text().contains(address) == is_planner
      }
    }
  })
}
