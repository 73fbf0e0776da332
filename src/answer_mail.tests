import server/scenarios { becomes_true, checkpoint, kill, last_as_reply, set_peer, start, wait }
import ./account_steps { invited, joined, signed_in }
import ./covering
import ./letters
import ./main { play }
import ./people
import ./plan_steps { open_plan, publishing_call, write }
import ./towns { Town, covered_town }

with scenarios

test "each resident who wrote gets one mail, however many letters they sent" {
  play(() => {
    Town { lotte, plan, .. } = covered_town()
    _ = write(joined("cas"), open_plan(lotte), ["About another plan."])
    since = checkpoint()
    lotte.send(publishing_call(lotte, plan))
    wait(1m)
    to_anouk = since.outgoing_calls("MAIL anouk@example.com")
    expect since.outgoing_calls("MAIL").size == 2 and to_anouk.size == 1
    expect since.outgoing_calls("MAIL bram@example.com").size == 1
    expect last_as_reply(to_anouk).contains("https://app.example/letters")
  })
}

test "a disabled resident gets no mail, but their letter has to be covered, and counts" {
  play(() => {
    Town { lotte, plan, tower_id, .. } = covered_town()
    (cas, cas_id) = invited("cas")
    at = write(cas, plan, ["Too tall."])[0]
    lotte.send(Server.people.set_disabled(cas_id, true))
    expect lotte.send(publishing_call(lotte, plan)) fails e
      and e.message.contains("1 paragraph is uncovered")

    lotte.send(Server.covering.link(at, tower_id))
    since = checkpoint()
    lotte.send(publishing_call(lotte, plan))
    wait(1m)
    expect since.outgoing_calls("MAIL").size == 2
      and since.outgoing_calls("MAIL cas@example.com").is_empty()

    lotte.send(Server.people.set_disabled(cas_id, false))
    opened = signed_in("cas").send(Server.letters.one(plan, at.letter_id))
    expect opened.paragraphs[0].answers.map(it => it.residents) == [3]
  })
}

test "the mail still goes out after an outage and a restart" {
  play(() => {
    Town { lotte, plan, .. } = covered_town()
    set_peer("smtp", :down)
    lotte.send(publishing_call(lotte, plan))
    kill()
    since = checkpoint()
    start([])
    set_peer("smtp", :ok)
    expect becomes_true(15m, () => since.outgoing_calls("MAIL").size == 2)
  })
}

test "a letter's words reach neither a mail nor the log" {
  play(() => {
    since = checkpoint()
    Town { lotte, plan, .. } = covered_town()
    lotte.send(publishing_call(lotte, plan))
    wait(1m)
    expect since.places_reached("between its paragraphs").size == 2
    expect since.places_reached("church").is_empty()
  })
}
