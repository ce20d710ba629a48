// Getting a client for someone, by calling the server as the page would.
import server/scenarios {
  Call, Checkpoint, Reply, TestClient, anonymous, as_user, becomes_true, checkpoint, last_as_reply,
}
import ../../share/joining { anyone_may_join }
import ../account
import ../people
import ../reset
import ../roles { Role }

// `Server.FILE.NAME(…)` makes the call that the page would. A client's `send` sends it and returns
// the result, or fails as it would on the page. `post_call` returns the whole reply.
pub fn joined(name: Str) -> TestClient {
  if not anyone_may_join { return invited(name).0 }
  as_user(name).with_login(post_join(name, code_to_join(name)))
}

// A name that has no domain stands for an address at example.com.
pub fn address_of(name: Str) -> Text {
  if name.has('@') { name } else { "{name}@example.com" }
}

pub fn join_call(name: Str, code: Text?) -> Call {
  anonymous().new_call(Server.account.join(name, address_of(name), "a-password", code))
}

pub fn post_join(name: Str, code: Text?) -> Reply { join_call(name, code).send() }

// Asks for a code, and sends it back.
pub fn try_to_join(name: Str) -> Reply { join_call(name, code_to_join(name)).send() }

pub fn code_to_join(name: Str) -> Text {
  since = checkpoint()
  _ = post_join(name, none)
  mailed_code(name, since)
}

// Returns the code in the newest mail to them, which starts with that or with a link that ends in
// it.
pub fn mailed_code(name: Str, since: Checkpoint) -> Text {
  to_them: Text = "MAIL {address_of(name).lower_ascii()}"
  expect becomes_true(20s, () => not since.outgoing_calls(to_them).is_empty())
  line = copy last_as_reply(since.outgoing_calls(to_them)).body.lines()[0]
  Text(line.cut('#').1 else line)
}

// The settings in `play` add an admin, who is `signed_in("admin")`.
pub fn signed_in(name: Str) -> TestClient {
  signing_in = Server.account.sign_in(address_of(name), "a-password")
  as_user(name).with_login(anonymous().post_call(signing_in))
}

// Returns someone whom the admin has invited, and their account's id. `shown_as` gives them a name
// that isn't part of their address.
pub fn invited(name: Str, role: Role = :customer, shown_as: Str? = none) -> (TestClient, Text) {
  admin = signed_in("admin")
  code = link_for(admin, name, role, shown_as)
  anonymous().send(Server.reset.set_password(code, "a-password"))
  (signed_in(name), id_of(admin, name))
}

// Has the sender invite someone, and returns the code in the link that's mailed.
pub fn link_for(sender: TestClient, name: Str, role: Role, shown_as: Str? = none) -> Text {
  since = checkpoint()
  sender.send(Server.people.invite(shown_as else name, address_of(name), role))
  mailed_code(name, since)
}

pub fn id_of(staff: TestClient, name: Str) -> Text {
  everyone = staff.send(Server.people.list())
  copy (everyone.first_where(it => it.email == address_of(name)) else panic("not listed")).id
}
