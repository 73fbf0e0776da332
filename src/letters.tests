import test_tabs { css, open_tab }
import server/scenarios { anonymous, day, kill, move_clock, start, wait }
import ./account_steps { invited, join_by_form, joined, lead, sign_in_by_form }
import ./desk
import ./main { play }
import ./page_steps { is_on_device }
import ./people
import ./plan_steps { open_plan, publishing_call, sending }
import ./towns { Town, covered_town }

with scenarios

test "a letter arrives once, even if it's sent again after the server is killed" {
  play(() => {
    (plan, anouk) = (open_plan(lead()), joined("anouk"))
    same_call = anouk.with_header("idempotency-key", "k1")
    id = same_call.send(sending(plan, ["Too tall.", "Too busy."]))
    kill()
    start([])
    expect same_call.send(sending(plan, ["Too tall.", "Too busy."])) == id
    expect anouk.send(Server.letters.mine()).size == 1
    opened = anouk.send(Server.letters.one(plan, id))
    expect opened.paragraphs.map(it => it.text) == ["Too tall.", "Too busy."]
  })
}

test "a neighbor who has a letter's id can't read it or withdraw it, and nor can a lead withdraw it" {
  play(() => {
    (lotte, anouk, bram) = (lead(), joined("anouk"), joined("bram"))
    plan = open_plan(lotte)
    id = anouk.send(sending(plan, ["Too tall."]))
    expect bram.send(Server.letters.mine()).is_empty()
    expect bram.send(Server.letters.one(plan, id)) fails e and e.kind is :not_found
    expect anonymous().send(Server.letters.one(plan, id)) fails e and e.kind is :signed_out
    expect bram.send(Server.letters.withdraw(plan, id)) fails e and e.kind is :not_found
    expect lotte.send(Server.letters.withdraw(plan, id)) fails e and e.kind is :not_found
    anouk.send(Server.letters.withdraw(plan, id))
    expect anouk.send(Server.letters.mine()).is_empty()
  })
}

test "only residents send letters, about a plan that exists, until its last day" {
  play(() => {
    (lotte, anouk) = (lead(), joined("anouk"))
    plan = open_plan(lotte)
    expect anonymous().send(sending(plan, ["No."])) fails e and e.kind is :signed_out
    expect lotte.send(sending(plan, ["No."])) fails e and e.kind is :forbidden
    expect anouk.send(sending("nowhere", ["No."])) fails e and e.kind is :not_found
    move_clock(day)
    _ = anouk.send(sending(plan, ["Just in time."]))
    move_clock(day)
    expect anouk.send(sending(plan, ["Late."])) fails e
      and e.message == "Your letter wasn't sent, because the last day has passed."
  })
}

test "a resident may send ten letters about each plan" {
  play(() => {
    (lotte, anouk) = (lead(), joined("anouk"))
    plan = open_plan(lotte)
    for _ in 0..10 { _ = anouk.send(sending(plan, ["No."])) }
    expect anouk.send(sending(plan, ["No."])) fails e
      and e.message.contains("You've sent 10 letters")
    _ = anouk.send(sending(open_plan(lotte), ["No."]))
    _ = joined("bram").send(sending(plan, ["No."]))
  })
}

test "a letter can be withdrawn after the last day, and planners then no longer see it" {
  play(() => {
    Town { lotte, anouk, plan, first_letter, .. } = covered_town()
    move_clock(day * 2)
    id = first_letter[0].letter_id
    anouk.send(Server.letters.withdraw(plan, id))
    expect lotte.send(Server.desk.letters(plan)).map(it => it.heading.subject)
      == ["Second", "The church"]
    expect lotte.send(Server.desk.letter(plan, id)) fails e and e.kind is :not_found
  })
}

test "a resident who is made a planner keeps their letters, but can't send more" {
  play(() => {
    (lotte, (anouk, anouk_id)) = (lead(), invited("anouk"))
    plan = open_plan(lotte)
    id = anouk.send(sending(plan, ["Too tall."]))
    lotte.send(Server.people.set_role(anouk_id, :planner))
    expect anouk.send(Server.letters.one(plan, id)).paragraphs[0].text == "Too tall."
    expect anouk.send(sending(plan, ["And ugly."])) fails e and e.kind is :forbidden
  })
}

// A letter with no paragraphs would count as one, with nothing to hold up publishing.
test "the server refuses an empty or overlong letter that didn't come through the form" {
  play(() => {
    (plan, anouk) = (open_plan(lead()), joined("anouk"))
    (body, status) = each(
      (Text("No."), 200),
      (Text(` \n\u00a0`), 400),
      (`No.\n\n`.repeat(101), 400),
      ("x".repeat(50_001), 400),
    )
    request = `{"plan_id":"PLAN","letter":{"subject":"No","body":"BODY"}}`
    reply = anouk.post("/_calls/letters/send", request.replace("PLAN", plan).replace("BODY", body))
    expect reply.status() == status
    expect anouk.send(Server.letters.mine()).is_empty() == (status == 400)
  })
}

test "a line with only a direction mark or a soft hyphen doesn't divide a letter" {
  play(() => {
    (plan, ann) = (open_plan(lead()), joined("ann"))
    for (middle, paragraphs) in [("\u{200b}", 2), ("\u{200e}", 1), ("\u{ad}", 1)] {
      id = ann.send(sending(plan, ["Een.\n{middle}\nTwee."]))
      expect ann.send(Server.letters.one(plan, id)).paragraphs.size == paragraphs
    }
  })
}

test "a resident's newest letter comes first, whichever plan it's about" {
  play(() => {
    (lotte, anouk) = (lead(), joined("anouk"))
    (older, newer) = (open_plan(lotte), open_plan(lotte))
    _ = anouk.send(sending(newer, ["No."], "First"))
    _ = anouk.send(sending(older, ["No."], "Second"))
    expect anouk.send(Server.letters.mine()).map(it => it.subject) == ["Second", "First"]
  })
}

// ## Through the page

test "a visitor joins, writes a letter, sees its paragraphs and withdraws it" with test_tabs {
  play(() => {
    tab = open_tab("/plans/{open_plan(lead())}")
    tab.click("Write a letter")
    join_by_form(tab, "anouk")
    tab.type("Subject", "The tower")
    tab.type("Your letter", " ")
    tab.click("Send letter")
    expect tab.is_visible("Write a letter of up to 100 paragraphs and 50,000 characters.")
    tab.type("Your letter", "Too tall.\n\n\nToo busy.")
    expect tab.is_visible("The planners will read 2 paragraphs")
    tab.click("Send letter")
    expect tab.texts(css("article .words")) == ["Too tall.", "Too busy."]

    tab.click("Harbor")
    expect tab.texts(css(".own-letters small")) == ["Harbor · sent on March 1, 2027"]
    expect tab.texts(css(".own-letters .badge")) == ["Received"]
    tab.click("The tower")
    tab.click("Withdraw")
    tab.click("Withdraw it")
    expect tab.has_text(css("main"), "You haven't sent a letter yet.")
  })
}

test "a letter outlasts a reload, and is sent once whatever the network does" with test_tabs {
  play(() => {
    anouk = joined("anouk")
    tab = anouk.open_tab("/plans/{open_plan(lead())}/write")
    tab.type("Subject", "The tower")
    tab.type("Your letter", "Too tall.")
    wait(2s)
    tab.reload()
    tab.set_network(each(:lost_request(1), :lost_reply(1), :repeat(5s)))
    tab.click("Send letter")
    wait(45s)
    expect anouk.send(Server.letters.mine()).size == 1
    expect tab.texts(css("article .words")) == ["Too tall."]
  })
}

test "someone who is still writing when the last day ends is told, and keeps their text"
    with test_tabs {
  play(() => {
    tab = joined("anouk").open_tab("/plans/{open_plan(lead())}/write")
    tab.type("Your letter", "Too tall.")
    move_clock(day * 2)
    wait(10s)
    expect tab.is_visible("This plan no longer takes letters.") and tab.is_disabled("Send letter")
    expect tab.value("Your letter") == "Too tall."
  })
}

test "once they're published, the answers appear between a resident's own paragraphs"
    with test_tabs {
  play(() => {
    Town { lotte, anouk, plan, .. } = covered_town()
    tab = anouk.open_tab("/letters")
    expect tab.texts(css(".own-letters a")) == ["Second", "First"]
    tab.click("First")
    expect tab.count(css(".reply")) == 0 and not tab.has_text(css("main"), "needs no response")

    lotte.send(publishing_call(lotte, plan))
    wait(5s)
    expect tab.has_text(css(".summary"), "with 2 responses and 1 change to the plan.")
    expect tab.texts(css("#paragraph-1 > *")) == ["Dear council,", "Read, and needs no response."]
    expect tab.texts(css("#paragraph-2 h2")) == ["Response 1: Tower", "Response 2: Parking"]
    expect tab.texts(css("#paragraph-2 p")) == [
      "Too tall, with no parking.",
      "You're right.",
      "What changes: Two floors lower.",
      "There's enough.",
    ]
    expect tab.texts(css("#paragraph-2 small"))
      == ["You and 1 other resident raised this point.", "Only you raised this point."]
    expect tab.texts(css("#paragraph-3 h2")) == ["Response 1: Tower"]
    expect tab.texts(css("#paragraph-3 a")) == ["See the answer under paragraph 2"]
    expect not tab.is_visible("Withdraw")
  })
}

test "a neighbor who opens a letter's address is shown nothing of it" with test_tabs {
  play(() => {
    Town { lotte, bram, plan, first_letter, .. } = covered_town()
    lotte.send(publishing_call(lotte, plan))
    tab = bram.open_tab("/letters/{plan}/{first_letter[0].letter_id}")
    expect tab.is_visible("That letter can't be found. It may have been withdrawn.")
    expect not tab.received_text().contains("Dear council")
  })
}

test "signing out leaves no unsent letter on the device" with test_tabs {
  play(() => {
    tab = joined("anouk").open_tab("/plans/{open_plan(lead())}/write")
    tab.type("Your letter", "Too tall.")
    wait(2s)
    expect is_on_device(tab, "Too tall.")
    tab.set_allowed(:dialogs, true)
    tab.click("Sign out")
    expect tab.is_visible("Sign in or join") and not is_on_device(tab, "Too tall.")
  })
}

// A browser's history keeps each tab's title after a sign-out.
test "a letter's subject isn't the title of its tab" with test_tabs {
  play(() => {
    tab = covered_town().bram.open_tab("/letters")
    tab.click("The church")
    expect tab.texts(css("h1")) == ["The church"] and tab.title() == "Your letter"
  })
}

type AfterExpiry = reload | go_on_as_visitor | sign_in(name: Text)

test "once a session has expired, an unsent letter is erased unless its author signs in again"
    with test_tabs {
  play(() => {
    tab = joined("anouk").open_tab("/plans/{open_plan(lead())}/write")
    move_clock(day * 29)
    tab.type("Your letter", "Too tall.")
    wait(2s)
    expect is_on_device(tab, "Too tall.")
    move_clock(day + 1h)
    wait(1m)
    expect tab.is_visible("Your session has ended.") and not tab.screen().contains("Too tall.")

    _ = joined("bram")
    tab.set_allowed(:dialogs, true)
    next: AfterExpiry = each(:reload, :go_on_as_visitor, :sign_in("bram"), :sign_in("anouk"))
    match next {
      :reload => tab.reload()
      :go_on_as_visitor => tab.click("Continue as a visitor")
      :sign_in(name) => sign_in_by_form(tab, name, "a-password")
    }

    wait(10s)
    is_kept = next == :sign_in("anouk")
    expect is_on_device(tab, "Too tall.") == is_kept
    expect tab.screen().contains("Too tall.") == is_kept
  })
}
