// Each of these plays a scene twice, changing only a secret, and fails if any route then sends an
// outsider something different.
import calls { Edit }
import server/scenarios { anonymous }
import server/two_worlds
import ./account { joined }
import ./covering
import ./main { play }
import ./records { Response }
import ./responses
import ./town { Town, covered_town, publishing_call, sending, tower, write }

with scenarios

test "a neighbor can't tell what's in a letter" {
  set_time_limit(5m)
  two_worlds.run(play, worlds => {
    Town { anouk, bram, plan, .. } = covered_town()
    _ = worlds.secretly_either(
      owner: anouk,
      outsiders: [bram, anonymous()],
      () => anouk.post_call(sending(plan, ["Bram's shed is illegal.", "Pull it down."], "Shed")),
      () => anouk.post_call(sending(plan, ["All is well."], "Thanks")),
    )
  })
}

test "publishing doesn't tell a neighbor what was in a letter, or who wrote it" {
  set_time_limit(5m)
  two_worlds.run(play, worlds => {
    Town { lotte, bram, plan, tower_id, .. } = covered_town()
    (cas, daan) = (joined("cas"), joined("daan"))
    _ = worlds.secretly_either(
      owner: cas,
      outsiders: [bram, anonymous()],
      () => lotte.post_call(Server.covering.link(write(cas, plan, ["Ugly."], "No")[0], tower_id)),
      () => lotte.post_call(Server.covering.link(write(daan, plan, ["Tall."], "Hm")[0], tower_id)),
    )
    lotte.send(publishing_call(lotte, plan))
  })
}

test "residents can't tell what planners are doing until it's published" {
  set_time_limit(5m)
  two_worlds.run(play, worlds => {
    Town { lotte, anouk, plan, tower_id, first_letter, .. } = covered_town()
    _ = worlds.secretly(owner: lotte, outsiders: [anouk, anonymous()], () => {
      lotte.send(Server.covering.unlink(first_letter[2], tower_id))
      rewording = Edit.of(tower, Response { ..tower, outcome: :plan_stays })
      lotte.post_call(Server.responses.update(plan, tower_id, rewording))
    })
  })
}
