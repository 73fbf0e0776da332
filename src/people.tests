import tasks
import test_tabs { css, open_tab }
import server/scenarios { TestClient, anonymous, checkpoint, stored_rows }
import ./account { address_of, joined, mailed_code, signed_in }
import ./main { play }
import ./people
import ./reset
import ./roles { Role }

// Returns someone whom the lead planner has invited, and their account's id.
pub fn invited(name: Str, role: Role = :resident) -> (TestClient, Text) {
  OpenInvitation { id, code } = open_invitation(name, role)
  anonymous().send(Server.reset.set_password(code, "a-password"))
  (signed_in(name), id)
}

// An invitation that hasn't been accepted yet: the account's id, and the code that was mailed.
pub data OpenInvitation { id: Text, code: Text }

pub fn open_invitation(
  name: Str,
  role: Role = :resident,
  by: TestClient? = none,
) -> OpenInvitation {
  (sender, since) = (by else signed_in("admin"), checkpoint())
  sender.send(Server.people.invite(name, address_of(name), role))
  OpenInvitation { code: mailed_code(name, since), id: id_of(sender, name) }
}

fn id_of(staff: TestClient, name: Str) -> Text {
  everyone = staff.send(Server.people.list())
  copy (everyone.first_where(it => it.email == address_of(name)) else panic("not listed")).id
}

test "a lead invites a planner, demotes them, and disables them" with scenarios, test_tabs {
  play(() => {
    (office, since) = (signed_in("admin").open_tab("/account"), checkpoint())
    office.click("People")
    office.click("Invite someone")
    office.type("Their name", "ann")
    office.type("Their email", "ann@example.com")
    office.type("Their role", "Planner")
    office.click("Invite")
    anonymous().send(Server.reset.set_password(mailed_code("ann", since), "a-password"))

    ann = signed_in("ann")
    expect ann.send(Server.people.list()).size == 2
    office.click("Change ann@example.com")
    office.click("Make resident")
    office.click("Change role")
    expect ann.send(Server.people.list()) fails e and e.kind is :forbidden
    office.click("Change ann@example.com")
    office.click("Disable")
    expect office.texts(css("tbody tr:last-child td"))[..4]
      == ["ann", "ann@example.com", "Resident", "Disabled"]
    expect ann.send(Server.people.list()) fails e and e.kind is :signed_out
  })
}

test "planners can't give a role, or change their equals or a lead" with scenarios {
  play(() => {
    ((ann, _), _) = (invited("ann", :planner), invited("bo", :planner))
    inviting = Server.people.invite("cy", "cy@example.com", :planner)
    expect ann.send(inviting) fails e and e.kind is :forbidden
    for person in ann.send(Server.people.list()) {
      expect ann.send(Server.people.set_disabled(person.id, true)) fails e and e.kind is :forbidden
    }
  })
}

test "a lead can disable another, even the first, but not themselves" with scenarios {
  play(() => {
    ((ann, ann_id), first) = (invited("ann", :lead), signed_in("admin"))
    ann.send(Server.people.set_disabled(id_of(ann, "admin"), true))
    expect first.send(Server.people.list()) fails e and e.kind is :signed_out
    expect ann.send(Server.people.set_disabled(ann_id, true)) fails e and e.kind is :forbidden
  })
}

// ## Withdrawing an invitation

fn listed_names(staff: TestClient) -> List<Text> {
  staff.send(Server.people.list()).map(it => it.name)
}

test "a withdrawn invitation's link stops working, and its role doesn't stay with the address"
    with scenarios, test_tabs {
  play(() => {
    (to_ann, to_bo) = (open_invitation("ann", :planner), open_invitation("bo", :planner))
    office = signed_in("admin").open_tab("/people")
    office.click("Change ann@example.com")
    office.click("Withdraw invitation")
    expect office.texts(css("tbody td:first-child")) == ["Lead planner", "bo"]
    expect stored_rows("names").size == 2

    expect anonymous().send(Server.reset.set_password(to_ann.code, "a-password")) fails e
      and e.kind is :invalid
    anonymous().send(Server.reset.set_password(to_bo.code, "a-password"))
    expect joined("ann").send(Server.account.me()).role == :resident
  })
}

test "a list that's behind can't withdraw someone who has accepted, or who joined" with scenarios {
  play(() => {
    (admin, members) = (signed_in("admin"), [invited("ann").0, joined("bo")])
    for i, name in ["ann", "bo"] {
      expect admin.send(Server.people.withdraw(id_of(admin, name))) fails e and e.code == "in_use"
      expect members[i].send(Server.account.me()).name == name
    }
  })
}

test "a planner can withdraw or replace only a resident's invitation, and a resident none"
    with scenarios {
  play(() => {
    ((piet, _), anouk) = (invited("piet", :planner), joined("anouk"))
    (to_ann, to_bo) = (open_invitation("ann"), open_invitation("bo", each(:planner, :lead)))
    expect anouk.send(Server.people.withdraw(to_ann.id)) fails e and e.kind is :forbidden
    expect piet.send(Server.people.withdraw(to_bo.id)) fails e and e.kind is :forbidden
    expect piet.send(Server.people.invite("Bob", "bo@example.com", :resident)) fails e
      and e.kind is :forbidden
    piet.send(Server.people.withdraw(to_ann.id))
    expect listed_names(piet) == ["Lead planner", "piet", "anouk", "bo"]
  })
}

test "when accepting races with withdrawing, exactly one of them gets through" with scenarios {
  play(() => {
    (admin, to_ann) = (signed_in("admin"), open_invitation("ann", :planner))
    simulate(only: [], () => {
      (accepted, withdrawn) = tasks.all(
        () => anonymous().post_call(Server.reset.set_password(to_ann.code, "a-password")),
        () => admin.post_call(Server.people.withdraw(to_ann.id)),
      )
      is_in = accepted.status() == 200
      expect (accepted.status(), withdrawn.status()) == if is_in { (200, 409) } else { (400, 200) }
      expect listed_names(admin).has("ann") == is_in
    })
  })
}

// ## Removing a lead

// Tries a mailed link, and gives the role that it lets someone in with.
pub fn accept(name: Str, code: Str) -> Role? {
  anonymous().send(Server.reset.set_password(code, "a-password")) catch e {
    expect e.kind is :invalid
    return none
  }

  signed_in(name).send(Server.account.me()).role
}

test "a lead who is removed can't get back in by an invitation to a spare address"
    with scenarios, test_tabs {
  play(() => {
    spare = open_invitation("spare", :lead, by: invited("bram", :lead).0)
    office = signed_in("admin").open_tab("/people")
    office.click("Change bram@example.com")
    office.click(each("Disable", "Make resident"))
    if office.count(css("dialog[open]")) > 0 { office.click(css("dialog[open] button:last-child")) }
    expect accept("spare", spare.code) is none
  })
}
