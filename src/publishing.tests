import calls { Edit }
import tasks
import test_tabs { css }
import server/scenarios { TestClient, power_loss, start, wait }
import ./account_steps { joined, planner }
import ./covering
import ./letters
import ./main { play }
import ./places { ParagraphId }
import ./plan_steps { harbor, open_plan, parking, publishing_call, sending, tower, write }
import ./plans
import ./records { PlanDetails, Response }
import ./responses
import ./towns { Town, covered_town }

with scenarios

fn is_published(by: TestClient, plan: Str) -> Bool {
  by.send(Server.plans.one(plan)).phase == :published
}

test "only a lead publishes, and that outlasts a power cut" {
  play(() => {
    Town { lotte, anouk, plan, .. } = covered_town()
    call = publishing_call(lotte, plan)
    expect anouk.send(call) fails e and e.kind is :forbidden
    expect planner("piet").send(call) fails e and e.message == "Only a lead planner can do that."
    lotte.send(call)
    power_loss()
    start([])
    expect is_published(anouk, plan)
  })
}

test "a letter that has just arrived stops publishing until it's covered" {
  play(() => {
    Town { lotte, plan, .. } = covered_town()
    call = publishing_call(lotte, plan)
    late = write(joined("cas"), plan, ["Wait.", "Please."])
    expect lotte.send(call) fails e and e.message.contains("2 paragraphs are uncovered")
    lotte.send(Server.covering.set_needs_none(late[0], true))
    expect lotte.send(publishing_call(lotte, plan)) fails e
      and e.message.contains("1 paragraph is uncovered")
    lotte.send(Server.covering.set_needs_none(late[1], true))

    // Another plan's letters don't hold this one up.
    _ = write(joined("daan"), open_plan(lotte), ["No."])
    lotte.send(publishing_call(lotte, plan))
  })
}

test "when a letter races with publishing, exactly one of them gets through" {
  play(() => {
    Town { lotte, anouk, plan, .. } = covered_town()
    call = publishing_call(lotte, plan)
    simulate(only: [], () => {
      _ = tasks.all(() => lotte.post_call(call), () => anouk.post_call(sending(plan, ["Wait."])))
    })

    is_letter_in = anouk.send(Server.letters.mine()).size == 3
    expect is_published(lotte, plan) != is_letter_in
  })
}

test "when unlinking races with publishing, exactly one of them gets through" {
  play(() => {
    Town { lotte, anouk, plan, tower_id, first_letter, .. } = covered_town()
    (call, piet, at) = (publishing_call(lotte, plan), planner("piet"), first_letter[2])
    simulate(only: [], () => {
      (published, unlinked) = tasks.all(
        () => lotte.post_call(call),
        () => piet.post_call(Server.covering.unlink(at, tower_id)),
      )
      answers = anouk.send(Server.letters.one(plan, at.letter_id)).paragraphs[2].answers
      expect (published.status(), unlinked.status(), answers.size)
        == if is_published(lotte, plan) { (200, 400, 1) } else { (400, 200, 0) }
    })
  })
}

test "publishing is stopped if a count has changed since the lead's last look" {
  play(() => {
    Town { lotte, bram, plan, parking_id, .. } = covered_town()
    call = publishing_call(lotte, plan)
    at = ParagraphId {
      plan_id: plan,
      letter_id: bram.send(Server.letters.mine())[0].id,
      position: 0,
    }

    lotte.send(Server.covering.link(at, parking_id))
    expect lotte.send(call) fails e and e.code == "changed_elsewhere"
    expect not is_published(lotte, plan)
  })
}

test "a response that was reworded after the lead's last look isn't published unread" {
  play(() => {
    Town { lotte, plan, tower_id, .. } = covered_town()
    call = publishing_call(lotte, plan)
    rewording = Edit.of(tower, Response { ..tower, outcome: :plan_stays })
    _ = planner("piet").send(Server.responses.update(plan, tower_id, rewording))
    expect lotte.send(call) fails e and e.message.contains("changed since you saw them")
    expect not is_published(lotte, plan)
  })
}

test "a response that was written after the lead's last look isn't left out unseen" {
  play(() => {
    Town { lotte, plan, .. } = covered_town()
    call = publishing_call(lotte, plan)
    _ = planner("piet").send(Server.responses.add(plan, Response { ..tower, title: "Shade" }))
    expect lotte.send(call) fails e and e.code == "changed_elsewhere"
    expect lotte.send(Server.publishing.preview(plan)).unlinked == 2
    lotte.send(publishing_call(lotte, plan))
  })
}

test "publishing is stopped if residents have just been given more time" {
  play(() => {
    Town { lotte, plan, .. } = covered_town()
    call = publishing_call(lotte, plan)
    extended = PlanDetails { ..harbor, last_day: harbor.last_day.with_day(20) }
    _ = lotte.send(Server.plans.update(plan, Edit.of(harbor, extended)))
    expect lotte.send(call) fails e and e.code == "changed_elsewhere"
  })
}

test "nothing changes once it's published" {
  play(() => {
    Town { lotte, anouk, plan, tower_id, parking_id, first_letter, .. } = covered_town()
    (call, at) = (publishing_call(lotte, plan), first_letter[0])
    lotte.send(call)
    other = Response { ..parking, title: "Noise" }
    replies = [
      lotte.post_call(call),
      lotte.post_call(Server.plans.update(plan, Edit.of(harbor, harbor))),
      lotte.post_call(Server.responses.add(plan, other)),
      lotte.post_call(Server.responses.update(plan, tower_id, Edit.of(tower, other))),
      lotte.post_call(Server.responses.delete(plan, tower_id, Seen.of(tower))),
      lotte.post_call(
        Server.responses.merge(plan, tower_id, Seen.of(tower), parking_id, Seen.of(parking))
      ),
      lotte.post_call(Server.covering.link(at, tower_id)),
      lotte.post_call(Server.covering.link_to_new(at, other)),
      lotte.post_call(Server.covering.unlink(first_letter[1], tower_id)),
      lotte.post_call(Server.covering.set_needs_none(at, false)),
      anouk.post_call(sending(plan, ["Wait."])),
      anouk.post_call(Server.letters.withdraw(plan, at.letter_id)),
    ]
    for reply in replies {
      expect reply.status() == 400 and reply.contains("been published")
    }
  })
}

// ## Through the page

test "the lead reads the checklist and the report, and publishes" with test_tabs {
  play(() => {
    Town { lotte, plan, first_letter, .. } = covered_town()
    colleague = planner("piet").open_tab("/desk/{plan}/publish")
    expect colleague.is_visible("Only a lead planner can publish.")

    tab = lotte.open_tab("/desk/{plan}/publish")
    expect tab.texts(css(".alert")) == [
      "Every paragraph is covered.",
      "Residents may still write until March 2, 2027. Publishing now ends that early.",
      "1 response has no paragraphs, and will be left out.",
    ]
    expect tab.texts(css(".raised b")) == ["2 residents", "1 resident"]
    tab.click("Publish the answers")
    expect tab.has_text(css("dialog"), "The answers go to 2 residents")
    tab.set_network(each(:ok, :lost_reply(1)))
    tab.click("Publish now")
    wait(45s)
    expect tab.texts(css(".alert")) == ["The answers have been published."]

    colleague.visit("/desk/{plan}/letters/{first_letter[0].letter_id}")
    expect colleague.count(css(".workbench summary")) == 3
    expect colleague.count(css(".workbench button, .workbench input")) == 0
  })
}

test "a letter that overtakes the lead's click stops it, and the lead is told why" with test_tabs {
  play(() => {
    Town { lotte, bram, plan, .. } = covered_town()
    tab = lotte.open_tab("/desk/{plan}/publish")
    tab.click("Publish the answers")
    tab.set_network(:late_request(2s), only: "/_calls/publishing/publish")
    tab.click("Publish now")
    _ = write(bram, plan, ["Wait."])
    wait(6s)
    expect tab.has_text(css("body"), "Nothing was published, because 1 paragraph is uncovered.")
    expect tab.is_visible("1 uncovered paragraph") and tab.is_disabled("Publish the answers")
    expect not is_published(lotte, plan)
  })
}
