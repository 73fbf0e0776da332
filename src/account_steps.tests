// The steps by which a scene gets its people. Each has the password "a-password".
import test_tabs { BrowserTab }
import server/scenarios {
  Checkpoint, Reply, TestClient, anonymous, as_user, becomes_true, checkpoint, last_as_reply,
}
import ./account
import ./people
import ./reset
import ./roles { Role }

pub fn address_of(name: Str) -> Text { "{name.lower_ascii().replace(" ", ".")}@example.com" }

// Returns the code in the newest mail to them, which starts with that or with a link that ends in
// it.
pub fn mailed_code(name: Str, since: Checkpoint) -> Text {
  to_them: Text = "MAIL {address_of(name)}"
  expect becomes_true(20s, () => not since.outgoing_calls(to_them).is_empty())
  line = copy last_as_reply(since.outgoing_calls(to_them)).body.lines()[0]
  Text(line.cut('#').1 else line)
}

pub fn signed_in(name: Str) -> TestClient {
  signing_in = Server.account.sign_in(address_of(name), "a-password")
  as_user(name).with_login(anonymous().post_call(signing_in))
}

// This is the lead whom the settings in `play` add.
pub fn lead() -> TestClient { signed_in("admin") }
pub fn planner(name: Str) -> TestClient { invited(name, :planner).0 }

// ## Joining

pub fn joined(name: Str) -> TestClient { joined_as(name, name) }

// Their address comes from `name`, whatever they call themselves.
pub fn joined_as(name: Str, calling_themselves: Str) -> TestClient {
  since = checkpoint()
  _ = post_join(name, none, calling_themselves)
  as_user(name).with_login(post_join(name, mailed_code(name, since), calling_themselves))
}

pub fn post_join(name: Str, code: Text?, shown_name: Str? = none) -> Reply {
  anonymous()
    .post_call(Server.account.join(shown_name else name, address_of(name), "a-password", code))
}

// ## Being invited

// Returns someone whom the lead planner has invited, and their account's id.
pub fn invited(name: Str, role: Role = :resident) -> (TestClient, Text) {
  OpenInvitation { id, code } = open_invitation(name, role)
  anonymous().send(Server.reset.set_password(code, "a-password"))
  (signed_in(name), id)
}

// An invitation that hasn't been accepted yet: the account's id, and the code that was mailed.
pub data OpenInvitation { id: Text, code: Text }

pub fn open_invitation(
  name: Str,
  role: Role = :resident,
  by: TestClient? = none,
) -> OpenInvitation {
  (sender, since) = (by else signed_in("admin"), checkpoint())
  sender.send(Server.people.invite(name, address_of(name), role))
  OpenInvitation { code: mailed_code(name, since), id: id_of(sender, name) }
}

pub fn id_of(staff: TestClient, name: Str) -> Text {
  everyone = staff.send(Server.people.list())
  copy (everyone.first_where(it => it.email == address_of(name)) else panic("not listed")).id
}

// Tries a mailed link, and gives the role that it lets someone in with.
pub fn accept(name: Str, code: Str) -> Role? {
  anonymous().send(Server.reset.set_password(code, "a-password")) catch e {
    expect e.kind is :invalid
    return none
  }

  signed_in(name).send(Server.account.me()).role
}

// ## Through the page

pub fn join_by_form(tab: BrowserTab, name: Str) {
  tab.click("Create an account")
  tab.type("Email", address_of(name))
  tab.type("Name", name)
  tab.type("Password", "a-password")
  since = checkpoint()
  tab.click("Join")
  tab.type("Code", mailed_code(name, since))
  tab.click("Join")
}

pub fn sign_in_by_form(tab: BrowserTab, name: Str, password: Str) {
  tab.type("Email", address_of(name))
  tab.type("Password", password)
  tab.click("Sign in")
}
