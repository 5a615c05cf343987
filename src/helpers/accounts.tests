// How a scene gets its users. Each has a login, such as "ann" for ann@example.com.
import calls { ExportCall }
import test_tabs { BrowserTab }
import server/scenarios {
  Checkpoint, Reply, TestClient, anonymous, as_user, becomes_true, checkpoint, last_as_reply,
}
import ../account
import ../people
import ../reset
import ../roles { Role }

// The settings in `play` add an admin, who is `signed_in("admin")`.
pub fn signed_in(name: Str) -> TestClient {
  signing_in = Server.account.sign_in("{name}@example.com", "a-password")
  as_user(name).with_login(anonymous().post_call(signing_in))
}

// Returns someone who has created their own account, and has no apartment.
pub fn joined(name: Str) -> TestClient {
  since = checkpoint()
  _ = post_join(name, none)
  as_user(name).with_login(post_join(name, mailed_code(name, since)))
}

pub fn post_join(name: Str, code: Text?) -> Reply {
  anonymous().post_call(Server.account.join(name, "{name}@example.com", "a-password", code))
}

// Returns someone whom the admin has invited, and their account's id.
pub fn invited(name: Str, role: Role = :resident) -> (TestClient, Text) {
  admin = signed_in("admin")
  (brought_in(admin, name, name, role, none), id_of(admin, name))
}

// A manager invites someone, who then chooses a password by the mailed link and signs in.
pub fn brought_in(
  manager: TestClient,
  login: Str,
  name: Str,
  role: Role,
  apartment_id: Text?,
) -> TestClient {
  since = checkpoint()
  manager.send(Server.people.invite(name, "{login}@example.com", role, apartment_id))
  anonymous().send(Server.reset.set_password(mailed_code(login, since), "a-password"))
  signed_in(login)
}

pub fn sets_disabled(staff: TestClient, login: Str, is_disabled: Bool) {
  staff.send(call_to_set_disabled(staff, login, is_disabled))
}

pub fn call_to_set_disabled(staff: TestClient, login: Str, is_disabled: Bool) -> ExportCall<()> {
  Server.people.set_disabled(id_of(staff, login), is_disabled)
}

pub fn id_of(staff: TestClient, name: Str) -> Text {
  everyone = staff.send(Server.people.list())
  copy (everyone.first_where(it => it.email == "{name}@example.com") else panic("not listed")).id
}

// Returns the code in the newest mail to them, which starts with that or with a link that ends in
// it.
pub fn mailed_code(name: Str, since: Checkpoint) -> Text {
  to_them: Text = "MAIL {name.lower_ascii()}@example.com"
  expect becomes_true(20s, () => not since.outgoing_calls(to_them).is_empty())
  line = copy last_as_reply(since.outgoing_calls(to_them)).body.lines()[0]
  Text(line.cut('#').1 else line)
}

pub fn sign_in_by_form(tab: BrowserTab, name: Str, password: Str) {
  tab.type("Email", "{name}@example.com")
  tab.type("Password", password)
  tab.click("Sign in")
}
