import calls { Edit, Seen }
import server/access_test { Customer }
import server/request_search
import server/scenarios { TestClient, anonymous }
import server/two_worlds
import ./account_steps { invited, joined, open_invitation, signed_in }
import ./copy_rows
import ./covering
import ./letters
import ./main { play }
import ./people
import ./places { ParagraphId }
import ./plan_steps {
  add_response, harbor, marking_call, open_plan, parking, pry_into_copies, publishing_call,
  shown_rows, tower, traffic, write,
}
import ./plans
import ./records { PlanDetails }
import ./responses
import ./reuse

// This fails if a user can see or change what's another's, or use what's only for planners. It
// finds each export by itself, and the list has what's meant to be shared.
test "each route keeps users apart" with scenarios {
  set_time_limit(5m)
  access_test.run(play, set_up_users, [
    :shared("/_calls/account/join"),
    :shared("/_calls/reset/*"),
    :shared("/_calls/plans/list"),
    :shared("/_calls/plans/one"),
    :shared("/_calls/report/published"),
    :shared_input("/_calls/letters/send", "plan_id"),  // Any resident may write about any plan.
  ])
}

// The test above lets a `:shared` route send anything. This one plays a scene twice, changing only
// a secret, and fails if any route then sends an outsider something different. secrets.tests does
// the same for letters and unpublished responses.
test "only planners can tell what a resident's email address is" with scenarios {
  set_time_limit(5m)
  two_worlds.run(play, worlds => {
    (admin, (bo, _)) = (signed_in("admin"), invited("bo"))
    _ = worlds.secretly_either(
      owner: admin,
      outsiders: [bo, anonymous()],
      () => admin.post_call(Server.people.invite("Ann", "ann@example.com", :resident)),
      () => admin.post_call(Server.people.invite("Ann", "amy@example.com", :resident)),
    )
    pry_into_copies(bo, ParagraphId { plan_id: "", letter_id: "", position: 0 }, "ann@example.com")
  })
}

test "no request breaks a rule or gets a 500" (seed: request_search.Seed) with scenarios {
  set_time_limit(10m)
  request_search.run(play, seed, set_up_users)
}

// Under people/ this lists what a planner may use, so that a new route there has to refuse them.
const only_for_leads = """
  /_calls/plans/add /_calls/plans/update /_calls/publishing/publish
  /_calls/people/* except /_calls/people/list /_calls/people/invite /_calls/people/withdraw
  /_calls/people/set_disabled
  """

// This is called for each of two residents, on one server. It has to get each export to work once,
// so that the tests have a request to copy.
fn set_up_users(name: Str) -> Customer {
  (user, signed_out, admin) = (joined(name), joined("old-{name}"), signed_in("admin"))
  expect signed_out.post("/_calls/sign_out", "").status() == 204
  ((planner, _), (leaver, leaver_id)) =
    (invited("planner-{name}", :planner), invited("left-{name}", :planner))
  (finished, plan) = (consult(name, user, planner, admin), consult(name, user, planner, admin))

  // One invitation is left open, so that the search has one to withdraw.
  admin.send(Server.people.set_role(open_invitation("new-{name}").id, :planner))
  mistake = open_invitation("mistake-{name}")

  // An uncovered letter keeps one plan open to changes, whatever else the tests try.
  _ = write(user, plan, ["Dear council,", "{name} objects."])
  junk = write(user, plan, ["Junk.", "JUNK.", "More from {name}."])
  planner.send(marking_call(planner, plan, junk[0].letter_id))
  junk_row = shown_rows(planner, plan, "Junk.")[0]
  _ = planner.send(Server.copy_rows.cover(junk_row, :set_needs_none(false)))
  _ = planner.send(Server.copy_rows.link_to_new(shown_rows(planner, plan, "Junk.")[0], traffic))
  with_link = PlanDetails { ..harbor, documents: "https://plans.example/harbor" }
  _ = admin.send(Server.plans.update(plan, Edit.of(harbor, with_link)))
  admin.send(publishing_call(admin, finished))
  published = admin.send(Server.reuse.offers(plan))[0].source
  admin.send(Server.covering.link_to_reused(junk[2], published))
  _ = admin.send(Server.copy_rows.link_to_reused(shown_rows(admin, plan, "Junk.")[0], published))
  admin.send(Server.people.withdraw(mistake.id))
  Customer {
    people: [user],
    staff: [copy admin, copy planner],  // They may see every user's data.
    staff_only: [
      "/_calls/people/*", "/_calls/plans/add", "/_calls/plans/update", "/_calls/responses/*",
      "/_calls/covering/*", "/_calls/copy_rows/*", "/_calls/desk/*", "/_calls/publishing/*",
      "/_calls/reuse/*",
    ],
    refused: [(signed_out, "/_calls/account/me"), (planner, only_for_leads)],
    leavers: [(leaver, admin.new_call(Server.people.set_disabled(leaver_id, true)))],
  }
}

// Takes a plan through each kind of step short of publishing, for the tests above to copy.
fn consult(name: Str, resident: TestClient, planner: TestClient, lead: TestClient) -> Text {
  plan = open_plan(lead)
  spare = add_response(planner, plan, parking)
  _ = planner.send(Server.responses.update(plan, spare, Edit.of(parking, tower)))
  planner.send(Server.responses.delete(plan, spare, Seen.of(tower)))
  resident.send(Server.letters.withdraw(plan, write(resident, plan, ["From {name}."])[0].letter_id))

  at = write(resident, plan, ["{name} finds it too tall."], "From {name}")[0]
  (merged, kept) = (add_response(planner, plan, tower), add_response(planner, plan, parking))
  planner.send(Server.covering.set_needs_none(at, true))
  planner.send(Server.covering.link(at, merged))
  planner.send(Server.responses.merge(plan, merged, Seen.of(tower), kept, Seen.of(parking)))
  planner.send(Server.covering.link_to_new(at, tower))
  plan
}
