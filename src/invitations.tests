// Plays random changes to accounts against the real server, and compares who is listed, and whom
// the mailed links let in, with a plain list.
import server/scenarios { TestClient }
import ./account_steps { OpenInvitation, accept, address_of, invited, open_invitation, signed_in }
import ./main { play }
import ./people
import ./roles { Role }

type Who = bram | cas | daan | eva

// The first lead makes each change, but anyone who is a lead at the time may send an invitation.
type Change = invite(role: Role, by: Who) | accept | give(Role) | disable | enable

data Account {
  id: Text,
  role: Role,
  is_invited: Bool = false,
  is_disabled: Bool = false,
  code: Text? = none,  // from their link, while that works
}

fn Account.is_active_lead(self) -> Bool { @role is :lead and not @is_invited and not @is_disabled }

data Model {
  lotte: TestClient,
  accounts: Map<Text, Account> = Map(),  // by name
  ended_codes: List<(Text, Text)> = [],  // each with the name that it was for
}

fn Model.invite(edit self, name: Str, role: Role, by: Str) {
  if @accounts.get(name) is some(taken) and (taken.is_disabled or not taken.is_invited) { return }
  sender = if @accounts.get(by)?.is_active_lead() == true { signed_in(by) } else { copy @lotte }
  OpenInvitation { id, code } = open_invitation(name, role, by: sender)
  @accounts[name] = Account { id, role, is_invited: true, code }
}

fn Model.change(edit self, name: Str, change: Change) {
  if change is :invite(role, by) { return @invite(name, role, by.name) }
  was = copy (@accounts.get(name) else return)
  var now = copy was
  match change {
    :invite(_, _) => never
    :accept => {
      expect accept(name, was.code else return) == was.role
      now = Account { id: was.id, role: was.role }
    }
    :give(role) => now.role = role
    :disable => now = Account { ..was, is_disabled: true, code: none }
    :enable => now.is_disabled = false
  }

  @accounts[name] = now
  ending = if was.is_active_lead() and not now.is_active_lead() {
    @end_staff_invitations()
  } else {
    []
  }

  match change {
    :give(role) => @lotte.send(Server.people.set_role(was.id, role, ending))
    :disable | :enable => @lotte.send(Server.people.set_disabled(was.id, now.is_disabled, ending))
    else => {}
  }
}

// Gives their addresses, oldest first.
fn Model.end_staff_invitations(edit self) -> List<Text> {
  var addresses = List<Text>()
  for name, account in copy @accounts {
    if account.is_invited and account.role is not :resident {
      if account.code is some(code) { @ended_codes.push((name, code)) }
      @accounts.retain((other, _) => other != name)
      addresses.push(address_of(name))
    }
  }

  addresses
}

fn Model.check_list(self) {
  listed = @lotte.send(Server.people.list())[1..]
    .map(it => "{it.email} {it.role.name} {it.is_invited} {it.is_disabled}")
  expected = @accounts.map(
    (name, it) => "{address_of(name)} {it.role.name} {it.is_invited} {it.is_disabled}"
  )
  expect listed.sorted() == expected.sorted()
}

test "removing an active lead ends every invitation to the staff, and nothing else ends one" (
  first_roles: [Role; 3],
  steps: [(Who, Change); 8],
) with scenarios {
  set_time_limit(5m)
  play(() => {
    var model = Model { lotte: signed_in("admin") }
    model.accounts["bram"] = Account { id: invited("bram", :lead).1, role: :lead }
    for i, role in first_roles { model.invite(Who.all[i + 1].name, role, by: "bram") }

    // Most steps remove no lead, so each run ends by disabling Bram, whatever he is by then.
    for (who, change) in steps[..] + [(Who.bram, Change.disable), (Who.bram, Change.enable)] {
      model.change(who.name, change)
      model.check_list()
    }

    for (name, code) in model.ended_codes { expect accept(name, code) is none }
    for who in Who.all { model.change(who.name, :accept) }
  })
}
