import server/scenarios { becomes_true, checkpoint, kill, last_as_reply, set_peer, start, wait }
import ./account { joined }
import ./main { play }
import ./town { Town, covered_town, open_plan, publishing_call, write }

with scenarios

test "each resident who wrote gets one mail, however many letters they sent" {
  play(() => {
    Town { lotte, plan, .. } = covered_town()
    _ = write(joined("cas"), open_plan(lotte), ["About another plan."])
    since = checkpoint()
    lotte.send(publishing_call(lotte, plan))
    wait(1m)
    to_anouk = since.outgoing_calls("MAIL anouk@example.com")
    expect since.outgoing_calls("MAIL").size == 2 and to_anouk.size == 1
    expect since.outgoing_calls("MAIL bram@example.com").size == 1
    expect last_as_reply(to_anouk).contains("https://app.example/letters")
  })
}

test "the mail still goes out after an outage and a restart" {
  play(() => {
    Town { lotte, plan, .. } = covered_town()
    set_peer("smtp", :down)
    lotte.send(publishing_call(lotte, plan))
    kill()
    since = checkpoint()
    start([])
    set_peer("smtp", :ok)
    expect becomes_true(15m, () => since.outgoing_calls("MAIL").size == 2)
  })
}

test "a letter's words reach neither a mail nor the log" {
  play(() => {
    since = checkpoint()
    Town { lotte, plan, .. } = covered_town()
    lotte.send(publishing_call(lotte, plan))
    wait(1m)
    expect since.places_reached("between its paragraphs").size == 2
    expect since.places_reached("church").is_empty()
  })
}
