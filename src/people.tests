import tasks
import test_tabs { BrowserTab, css, open_tab }
import server/scenarios { TestClient, anonymous, checkpoint, day, move_clock, stored_rows, wait }
import ./account
import ./account_steps {
  OpenInvitation, accept, address_of, id_of, invited, joined, mailed_code, open_invitation,
  post_join, signed_in,
}
import ./main { play }
import ./people
import ./reset
import ./roles { Role }

test "a lead invites a planner, demotes them, and disables them" with scenarios, test_tabs {
  play(() => {
    (office, since) = (signed_in("admin").open_tab("/account"), checkpoint())
    office.click("People")
    office.click("Invite someone")
    office.type("Their name", "ann")
    office.type("Their email", "ann@example.com")
    office.type("Their role", "Planner")
    office.click("Invite")
    anonymous().send(Server.reset.set_password(mailed_code("ann", since), "a-password"))

    ann = signed_in("ann")
    expect ann.send(Server.people.list()).size == 2
    office.click("Change ann@example.com")
    office.click("Make resident")
    office.click("Change role")
    expect ann.send(Server.people.list()) fails e and e.kind is :forbidden
    office.click("Change ann@example.com")
    office.click("Disable")
    expect office.texts(css("tbody tr:last-child td"))[..4]
      == ["ann", "ann@example.com", "Resident", "Disabled"]
    expect ann.send(Server.people.list()) fails e and e.kind is :signed_out
  })
}

test "planners can't give a role, or change their equals or a lead" with scenarios {
  play(() => {
    ((ann, _), _) = (invited("ann", :planner), invited("bo", :planner))
    inviting = Server.people.invite("cy", "cy@example.com", :planner)
    expect ann.send(inviting) fails e and e.kind is :forbidden
    for person in ann.send(Server.people.list()) {
      expect ann.send(Server.people.set_disabled(person.id, true)) fails e and e.kind is :forbidden
    }
  })
}

test "a lead can disable another, even the first, but not themselves" with scenarios {
  play(() => {
    ((ann, ann_id), first) = (invited("ann", :lead), signed_in("admin"))
    ann.send(Server.people.set_disabled(id_of(ann, "admin"), true))
    expect first.send(Server.people.list()) fails e and e.kind is :signed_out
    expect ann.send(Server.people.set_disabled(ann_id, true)) fails e and e.kind is :forbidden
  })
}

// ## Withdrawing an invitation

fn listed_names(staff: TestClient) -> List<Text> {
  staff.send(Server.people.list()).map(it => it.name)
}

test "a withdrawn invitation's link stops working, and its role doesn't stay with the address"
    with scenarios, test_tabs {
  play(() => {
    (to_ann, to_bo) = (open_invitation("ann", :planner), open_invitation("bo", :planner))
    office = signed_in("admin").open_tab("/people")
    office.click("Change ann@example.com")
    office.click("Withdraw invitation")
    expect office.texts(css("tbody td:first-child")) == ["Lead planner", "bo"]
    expect stored_rows("names").size == 2

    expect anonymous().send(Server.reset.set_password(to_ann.code, "a-password")) fails e
      and e.kind is :invalid
    anonymous().send(Server.reset.set_password(to_bo.code, "a-password"))
    expect joined("ann").send(Server.account.me()).role == :resident
  })
}

test "an expired invitation keeps a resident from joining until it's withdrawn" with scenarios {
  play(() => {
    to_rosa = open_invitation("rosa")
    move_clock(day * 8)
    expect anonymous().send(Server.reset.set_password(to_rosa.code, "a-password")) fails e
      and e.message == "This link has been used or has expired."
    since = checkpoint()
    _ = post_join("rosa", none)
    refusal = post_join("rosa", mailed_code("rosa", since))
    expect refusal.text_at("message").starts_with("You've already been invited.")

    signed_in("admin").send(Server.people.withdraw(to_rosa.id))
    move_clock(2h)
    expect joined("rosa").send(Server.account.me()).role == :resident
  })
}

test "a list that's behind can't withdraw someone who has accepted, or who joined" with scenarios {
  play(() => {
    (admin, members) = (signed_in("admin"), [invited("ann").0, joined("bo")])
    for i, name in ["ann", "bo"] {
      expect admin.send(Server.people.withdraw(id_of(admin, name))) fails e and e.code == "in_use"
      expect members[i].send(Server.account.me()).name == name
    }
  })
}

test "a planner can withdraw or replace only a resident's invitation, and a resident none"
    with scenarios {
  play(() => {
    ((piet, _), anouk) = (invited("piet", :planner), joined("anouk"))
    (to_ann, to_bo) = (open_invitation("ann"), open_invitation("bo", each(:planner, :lead)))
    expect anouk.send(Server.people.withdraw(to_ann.id)) fails e and e.kind is :forbidden
    expect piet.send(Server.people.withdraw(to_bo.id)) fails e and e.kind is :forbidden
    expect piet.send(Server.people.invite("Bob", "bo@example.com", :resident)) fails e
      and e.kind is :forbidden
    piet.send(Server.people.withdraw(to_ann.id))
    expect listed_names(piet) == ["Lead planner", "piet", "anouk", "bo"]
  })
}

test "when accepting races with withdrawing, exactly one of them gets through" with scenarios {
  play(() => {
    (admin, to_ann) = (signed_in("admin"), open_invitation("ann", :planner))
    simulate(only: [], () => {
      (accepted, withdrawn) = tasks.all(
        () => anonymous().post_call(Server.reset.set_password(to_ann.code, "a-password")),
        () => admin.post_call(Server.people.withdraw(to_ann.id)),
      )
      is_in = accepted.status() == 200
      expect (accepted.status(), withdrawn.status()) == if is_in { (200, 409) } else { (400, 200) }
      expect listed_names(admin).has("ann") == is_in
    })
  })
}

// ## Removing a lead

test "a lead who is removed can't get back in by an invitation to a spare address"
    with scenarios, test_tabs {
  play(() => {
    spare = open_invitation("spare", :lead, by: invited("bram", :lead).0)
    office = signed_in("admin").open_tab("/people")
    office.click("Change bram@example.com")
    for step in each(["Disable", "Disable and withdraw"], ["Make resident", "Change role"]) {
      office.click(step)
    }

    expect accept("spare", spare.code) is none
  })
}

data Office {
  lotte: TestClient,
  bram: TestClient,
  bram_id: Text,
  invitations: List<OpenInvitation>,
}

const invitees: [Str] = ["spare", "later", "piet", "rosa"]
const staff_addresses: List<Text> = ["spare@example.com", "later@example.com", "piet@example.com"]

// Lotte and Bram are leads, and nobody has accepted any of the four invitations.
fn office_with_invitations() -> Office {
  (lotte, (bram, bram_id)) = (signed_in("admin"), invited("bram", :lead))
  (spare, later) = (open_invitation("spare", :lead, by: bram), open_invitation("later", by: bram))
  bram.send(Server.people.set_role(later.id, :planner))
  invitations = [spare, later, open_invitation("piet", :planner), open_invitation("rosa")]
  Office { lotte, bram, bram_id, invitations }
}

fn accept_all(invitations: [OpenInvitation]) -> List<Role?> {
  List.filled_by(invitees.size, i => accept(invitees[i], invitations[i].code))
}

fn choose(tab: BrowserTab, name: Str, menu_item: Str) {
  tab.click("Change {address_of(name)}")
  tab.click(menu_item)
}

fn question(tab: BrowserTab) -> Text { tab.texts(css("dialog[open] p")).join(" ") }

test "a lead is shown the invitations that end with another lead, and they don't come back"
    with scenarios, test_tabs {
  play(() => {
    Office { lotte, invitations, .. } = office_with_invitations()
    (tab, is_disabling) = (lotte.open_tab("/people"), each(true, false))
    choose(tab, "bram", if is_disabling { "Disable" } else { "Make planner" })
    expect question(tab).ends_with(": spare@example.com, later@example.com, piet@example.com.")
    tab.click(if is_disabling { "Disable and withdraw" } else { "Change role" })
    expect tab.texts(css("tbody td:first-child")) == ["Lead planner", "bram", "rosa"]
    expect tab.texts(css("tbody tr:nth-child(2) td"))[2..4]
      == if is_disabling { ["Lead planner", "Disabled"] } else { ["Planner", "Active"] }
    expect stored_rows("names").size == 3
    expect accept_all(invitations) == [none, none, none, :resident]

    choose(tab, "bram", if is_disabling { "Enable" } else { "Make lead planner" })
    if not is_disabling { tab.click("Change role") }
    expect signed_in("bram").send(Server.account.me()).role == :lead
    expect accept("spare", invitations[0].code) is none
    again = open_invitation("piet", :planner)
    expect accept("piet", invitations[2].code) is none and accept("piet", again.code) == :planner
  })
}

test "canceling at the question leaves the lead and the invitations" with scenarios, test_tabs {
  play(() => {
    Office { lotte, bram, invitations, .. } = office_with_invitations()
    tab = lotte.open_tab("/people")
    choose(tab, "bram", each("Disable", "Make planner"))
    tab.click("Cancel")
    expect bram.send(Server.account.me()).role == :lead
    expect accept_all(invitations) == [:lead, :planner, :planner, :resident]
  })
}

test "disabling a planner, or a lead who hasn't accepted, ends no other invitation"
    with scenarios, test_tabs {
  play(() => {
    Office { lotte, invitations, .. } = office_with_invitations()
    _ = invited("cas", :planner)
    tab = lotte.open_tab("/people")
    for name in ["cas", "spare"] { choose(tab, name, "Disable") }
    expect tab.count(css("td", text: "Disabled")) == 2
    expect accept_all(invitations) == [none, :planner, :planner, :resident]
  })
}

test "a lead is asked again if an invitation was sent or accepted during the question"
    with scenarios, test_tabs {
  play(() => {
    Office { lotte, bram, invitations, .. } = office_with_invitations()
    (tab, is_accepted) = (lotte.open_tab("/people"), each(true, false))
    (menu_item, yes) = each(("Disable", "Disable and withdraw"), ("Make planner", "Change role"))
    choose(tab, "bram", menu_item)
    if is_accepted {
      _ = accept("spare", invitations[0].code)
    } else {
      _ = open_invitation("extra", :lead, by: bram)
    }

    wait(each(0s, 5s))
    tab.click(yes)
    expect tab.screen().contains("Nothing was changed")
    expect bram.send(Server.account.me()).role == :lead

    choose(tab, "bram", menu_item)
    expect question(tab).ends_with(
      if is_accepted {
        ": later@example.com, piet@example.com."
      } else {
        "piet@example.com, extra@example.com."
      }
    )
    tab.click(yes)
    expect not lotte.send(Server.people.list()).any(it => it.is_invited and it.role != :resident)
  })
}

test "the server doesn't remove a lead unless the invitations were confirmed" with scenarios {
  play(() => {
    Office { lotte, bram, bram_id, invitations } = office_with_invitations()
    removing =
      each(Server.people.set_disabled(bram_id, true), Server.people.set_role(bram_id, :resident))
    expect lotte.send(removing) fails e and e.message.starts_with("Nothing was changed")
    expect bram.send(Server.account.me()).role == :lead
    expect accept_all(invitations) == [:lead, :planner, :planner, :resident]
  })
}

test "a lead who races their own removal gets in first, and stops it, or not at all"
    with scenarios {
  play(() => {
    Office { lotte, bram, bram_id, invitations } = office_with_invitations()
    removing = each(
      Server.people.set_disabled(bram_id, true, staff_addresses),
      Server.people.set_role(bram_id, :planner, staff_addresses),
    )
    sneaking = each(
      Server.people.invite("extra", "extra@example.com", :lead),
      Server.people.set_role(invitations[3].id, :lead),
      Server.reset.set_password(invitations[0].code, "a-password"),
    )
    simulate(only: [], () => {
      (removed, sneaked) =
        tasks.all(() => lotte.post_call(removing), () => bram.post_call(sneaking))
      expect (removed.status() == 200) != (sneaked.status() == 200)
      if removed.status() == 200 {
        expect listed_names(lotte) == ["Lead planner", "bram", "rosa"]
        expect accept_all(invitations) == [none, none, none, :resident]
      }
    })
  })
}

test "knowing the addresses doesn't let a planner or a resident remove a lead" with scenarios {
  play(() => {
    Office { bram_id, invitations, .. } = office_with_invitations()
    (outranked, _) = invited("cas", each(:planner, :resident))
    for removing in [
      Server.people.set_disabled(bram_id, true, staff_addresses),
      Server.people.set_role(bram_id, :resident, staff_addresses),
    ] {
      expect outranked.send(removing) fails e and e.kind is :forbidden
    }

    expect accept_all(invitations) == [:lead, :planner, :planner, :resident]
  })
}
