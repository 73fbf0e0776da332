import server/scenarios { anonymous, day, kill, move_clock, start }
import ./account { joined }
import ./main { play }
import ./town { lead, open_plan, sending }

with scenarios

test "a letter arrives once, even if it's sent again after the server is killed" {
  play(() => {
    (plan, anouk) = (open_plan(lead()), joined("anouk"))
    same_call = anouk.with_header("idempotency-key", "k1")
    id = same_call.send(sending(plan, ["Too tall.", "Too busy."]))
    kill()
    start([])
    expect same_call.send(sending(plan, ["Too tall.", "Too busy."])) == id
    expect anouk.send(Server.letters.mine()).size == 1
    opened = anouk.send(Server.letters.one(plan, id))
    expect opened.paragraphs.map(it => it.text) == ["Too tall.", "Too busy."]
  })
}

test "a neighbor who has a letter's id can't read it or withdraw it, and nor can a lead withdraw it" {
  play(() => {
    (lotte, anouk, bram) = (lead(), joined("anouk"), joined("bram"))
    plan = open_plan(lotte)
    id = anouk.send(sending(plan, ["Too tall."]))
    expect bram.send(Server.letters.mine()).is_empty()
    expect bram.send(Server.letters.one(plan, id)) fails e and e.kind is :not_found
    expect anonymous().send(Server.letters.one(plan, id)) fails e and e.kind is :signed_out
    expect bram.send(Server.letters.withdraw(plan, id)) fails e and e.kind is :not_found
    expect lotte.send(Server.letters.withdraw(plan, id)) fails e and e.kind is :not_found
    anouk.send(Server.letters.withdraw(plan, id))
    expect anouk.send(Server.letters.mine()).is_empty()
  })
}

test "only residents send letters, about a plan that exists, until its last day" {
  play(() => {
    (lotte, anouk) = (lead(), joined("anouk"))
    plan = open_plan(lotte)
    expect anonymous().send(sending(plan, ["No."])) fails e and e.kind is :signed_out
    expect lotte.send(sending(plan, ["No."])) fails e and e.kind is :forbidden
    expect anouk.send(sending("nowhere", ["No."])) fails e and e.kind is :not_found
    move_clock(day)
    _ = anouk.send(sending(plan, ["Just in time."]))
    move_clock(day)
    expect anouk.send(sending(plan, ["Late."])) fails e
      and e.message == "Your letter wasn't sent, because the last day has passed."
  })
}

test "a resident may send ten letters about each plan" {
  play(() => {
    (lotte, anouk) = (lead(), joined("anouk"))
    plan = open_plan(lotte)
    for _ in 0..10 { _ = anouk.send(sending(plan, ["No."])) }
    expect anouk.send(sending(plan, ["No."])) fails e
      and e.message.contains("You've sent 10 letters")
    _ = anouk.send(sending(open_plan(lotte), ["No."]))
    _ = joined("bram").send(sending(plan, ["No."]))
  })
}
