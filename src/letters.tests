import test_tabs { css, open_tab }
import server/scenarios { anonymous, day, kill, move_clock, start, wait }
import ./account { join_by_form, joined }
import ./main { play }
import ./town { lead, open_plan, sending }

with scenarios

test "a letter arrives once, even if it's sent again after the server is killed" {
  play(() => {
    (plan, anouk) = (open_plan(lead()), joined("anouk"))
    same_call = anouk.with_header("idempotency-key", "k1")
    id = same_call.send(sending(plan, ["Too tall.", "Too busy."]))
    kill()
    start([])
    expect same_call.send(sending(plan, ["Too tall.", "Too busy."])) == id
    expect anouk.send(Server.letters.mine()).size == 1
    opened = anouk.send(Server.letters.one(plan, id))
    expect opened.paragraphs.map(it => it.text) == ["Too tall.", "Too busy."]
  })
}

test "a neighbor who has a letter's id can't read it or withdraw it, and nor can a lead withdraw it" {
  play(() => {
    (lotte, anouk, bram) = (lead(), joined("anouk"), joined("bram"))
    plan = open_plan(lotte)
    id = anouk.send(sending(plan, ["Too tall."]))
    expect bram.send(Server.letters.mine()).is_empty()
    expect bram.send(Server.letters.one(plan, id)) fails e and e.kind is :not_found
    expect anonymous().send(Server.letters.one(plan, id)) fails e and e.kind is :signed_out
    expect bram.send(Server.letters.withdraw(plan, id)) fails e and e.kind is :not_found
    expect lotte.send(Server.letters.withdraw(plan, id)) fails e and e.kind is :not_found
    anouk.send(Server.letters.withdraw(plan, id))
    expect anouk.send(Server.letters.mine()).is_empty()
  })
}

test "only residents send letters, about a plan that exists, until its last day" {
  play(() => {
    (lotte, anouk) = (lead(), joined("anouk"))
    plan = open_plan(lotte)
    expect anonymous().send(sending(plan, ["No."])) fails e and e.kind is :signed_out
    expect lotte.send(sending(plan, ["No."])) fails e and e.kind is :forbidden
    expect anouk.send(sending("nowhere", ["No."])) fails e and e.kind is :not_found
    move_clock(day)
    _ = anouk.send(sending(plan, ["Just in time."]))
    move_clock(day)
    expect anouk.send(sending(plan, ["Late."])) fails e
      and e.message == "Your letter wasn't sent, because the last day has passed."
  })
}

test "a resident may send ten letters about each plan" {
  play(() => {
    (lotte, anouk) = (lead(), joined("anouk"))
    plan = open_plan(lotte)
    for _ in 0..10 { _ = anouk.send(sending(plan, ["No."])) }
    expect anouk.send(sending(plan, ["No."])) fails e
      and e.message.contains("You've sent 10 letters")
    _ = anouk.send(sending(open_plan(lotte), ["No."]))
    _ = joined("bram").send(sending(plan, ["No."]))
  })
}

// ## Through the page

test "a visitor joins, writes a letter, sees its paragraphs and withdraws it" with test_tabs {
  play(() => {
    tab = open_tab("/plans/{open_plan(lead())}")
    tab.click("Write a letter")
    join_by_form(tab, "anouk")
    tab.type("Subject", "The tower")
    tab.type("Your letter", " ")
    tab.click("Send letter")
    expect tab.is_visible("Write a letter of up to 100 paragraphs and 50,000 characters.")
    tab.type("Your letter", "Too tall.\n\n\nToo busy.")
    expect tab.is_visible("The planners will read 2 paragraphs")
    tab.click("Send letter")
    expect tab.texts(css("article .words")) == ["Too tall.", "Too busy."]

    tab.click("Harbor")
    expect tab.texts(css(".own-letters small")) == ["Harbor · sent on March 1, 2027"]
    expect tab.texts(css(".own-letters .badge")) == ["Received"]
    tab.click("The tower")
    tab.click("Withdraw")
    tab.click("Withdraw it")
    expect tab.has_text(css("main"), "You haven't sent a letter yet.")
  })
}

test "a letter outlasts a reload, and is sent once whatever the network does" with test_tabs {
  play(() => {
    anouk = joined("anouk")
    tab = anouk.open_tab("/plans/{open_plan(lead())}/write")
    tab.type("Subject", "The tower")
    tab.type("Your letter", "Too tall.")
    wait(2s)
    tab.reload()
    tab.set_network(each(:lost_request(1), :lost_reply(1), :repeat(5s)))
    tab.click("Send letter")
    wait(45s)
    expect anouk.send(Server.letters.mine()).size == 1
    expect tab.texts(css("article .words")) == ["Too tall."]
  })
}

test "someone who is still writing when the last day ends is told, and keeps their text"
    with test_tabs {
  play(() => {
    tab = joined("anouk").open_tab("/plans/{open_plan(lead())}/write")
    tab.type("Your letter", "Too tall.")
    move_clock(day * 2)
    wait(10s)
    expect tab.is_visible("This plan no longer takes letters.") and tab.is_disabled("Send letter")
    expect tab.value("Your letter") == "Too tall."
  })
}
