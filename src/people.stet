// What planners do to other people's accounts. Each can change those of a lower rank, and leads can
// also demote or disable each other. Nobody can change their own, so a lead is always left.
//
// Nothing here sets a password or an address, since whoever can do that can sign in as anyone, and
// read what's private to them. People choose their own passwords, by a link that's mailed to them.
import calls
import server/backend { After, Staff, Tx }
import server/members { Member }
import server/password_reset
import ./access
import ./account { UserName }
import ./account_mail
import ./roles { Role }
import ./state { database, State }

// If the role went to whoever joined first, a stranger could take over a new server. If no lead
// can sign in, a new ADMIN_EMAIL adds another, who can then disable the old ones.
pub fn add_first_lead() {
  members.add_admin_from_env_with(
    "ADMIN_EMAIL",
    "ADMIN_PASSWORD",
    database,
    Role.lead.rank(),
    (draft, admin) => { draft.state.names.insert(admin.id, "Lead planner") },
  )
}

pub data Person {
  key id: Text,
  name: Text,
  email: Text,
  role: Role,
  is_invited: Bool,
  is_disabled: Bool,
  may_change: Bool,
  ends_invitations: List<Text>,  // the addresses that disabling or demoting them would withdraw
}

export query list(staff: Staff) -> List<Person> {
  everyone = database.members().list().items
  invited_staff = everyone.filter(is_invited_staff).map(member => member.name)
  everyone.map(member => Person {
    id: member.id,
    name: account.name_of(database.state(), member.id),
    email: member.name,
    role: roles.with_rank(member.role),
    is_invited: member.invited,
    is_disabled: member.disabled,
    may_change: member.role < staff.role
      or (member.role == staff.role and staff.role >= Role.lead.rank() and member.id != staff.id),
    ends_invitations: if is_active_lead(member) { invited_staff } else { [] },
  })
}

// Adds a member, and mails them a link. Until they've used it, inviting them again sends a new one.
// Checking the mail settings needs a port, which a transaction can't use. So this returns `After`,
// and Invitation's `save` is the transaction.
export mutation invite(_: Staff, name: UserName, email: Text, role: Role) -> After<Invitation, ()> {
  account_mail.check_can_send()
  After(Invitation { name, email, role })
}

data Invitation { name: UserName, email: Text, role: Role }

Invitation is backend.Change {
  fn save(self, staff: Staff, edit db: State, edit tx: Tx) {
    if @role is not :resident { access.check_is_lead(staff) }
    member = password_reset.invite(edit tx, @email, members.as_staff(staff), database)
    members.set_role(edit tx, member.id, @role.rank(), members.as_staff(staff), database)
    db.names.put(member.id, @name)
  }
}

export mutation withdraw(staff: Staff, edit db: State, edit tx: Tx, id: Text) {
  withdraw_invitation(staff, edit db, edit tx, id)
}

// Removes someone who hasn't accepted, which ends their link and frees their address.
fn withdraw_invitation(staff: Staff, edit db: State, edit tx: Tx, id: Str) {
  members.withdraw_invitation(edit tx, id, members.as_staff(staff), database)
  db.names.remove(id)
}

// `confirmed` has the addresses whose invitations the caller was told would end, here and below.
export mutation set_role(
  staff: Staff,
  edit db: State,
  edit tx: Tx,
  id: Text,
  role: Role,
  confirmed: List<Text> = [],
) {
  access.check_is_lead(staff)
  was = tx.members.get(id)
  members.set_role(edit tx, id, role.rank(), members.as_staff(staff), database)
  end_invitations_if_lead_left(staff, edit db, edit tx, was, confirmed)
}

// For someone who has left. They're signed out and can't sign in, and their rows stay.
export mutation set_disabled(
  staff: Staff,
  edit db: State,
  edit tx: Tx,
  id: Text,
  is_disabled: Bool,
  confirmed: List<Text> = [],
) {
  was = tx.members.get(id)
  if is_disabled {
    members.disable(edit tx, id, members.as_staff(staff), database)
  } else {
    members.enable(edit tx, id, members.as_staff(staff), database)
  }

  end_invitations_if_lead_left(staff, edit db, edit tx, was, confirmed)
}

// Follows a change to the account that `was` shows. A lead may have invited an address of their
// own, or raised its role since, so it doesn't matter who sent an invitation or how it began.
fn end_invitations_if_lead_left(
  staff: Staff,
  edit db: State,
  edit tx: Tx,
  was: Member?,
  confirmed: [Text],
) {
  has_left =
    was is some(lead) and is_active_lead(lead) and not is_active_lead(tx.members.get(lead.id))
  ending = if has_left { tx.members.list().items.filter(is_invited_staff) } else { [] }

  // This also refuses if one has just been accepted, or the caller would think that it had ended.
  if confirmed != ending.map(member => member.name) {
    fail calls.invalid(
      "Nothing was changed, because the invitations that this would withdraw are no longer the ones that you saw. Look at the list, and try again."
    )
  }

  for member in ending { withdraw_invitation(staff, edit db, edit tx, member.id) }
}

fn is_active_lead(member: Member?) -> Bool {
  member is some(it) and it.role >= Role.lead.rank() and not it.invited and not it.disabled
}

// A disabled one counts, since enabling it would let its owner ask for a new link.
fn is_invited_staff(member: Member) -> Bool {
  member.invited and member.role >= Role.planner.rank()
}
