// Gets a scene its people, and changes their accounts.
//
// `Server.FILE.NAME(…)` makes the call that the page would. A client's `send` sends it and returns
// the result, or fails as it would on the page. `post_call` returns the whole reply.
import calls { Edit }
import server/scenarios { TestClient, anonymous, as_user, checkpoint }
import ../account { Profile }
import ../people
import ../reset
import ../roles { Role }
import ../samples
import ./inbox { mailed_code }

// The settings in `play` add an admin, who is `signed_in("admin")`.
pub fn signed_in(name: Str) -> TestClient {
  signing_in = Server.account.sign_in("{name}@example.com", "a-password")
  as_user(name).with_login(anonymous().post_call(signing_in))
}

// Returns someone whom the admin has invited, and their account's id.
pub fn invited(name: Str, role: Role = :customer) -> (TestClient, Text) {
  (admin, since) = (signed_in("admin"), checkpoint())
  login = name.lower_ascii()
  admin.send(Server.people.invite(name, "{login}@example.com", role))
  anonymous().send(Server.reset.set_password(mailed_code(name, since), "a-password"))
  (signed_in(login), id_of(admin, login))
}

pub fn id_of(staff: TestClient, name: Str) -> Text {
  everyone = staff.send(Server.people.list())
  copy (everyone.first_where(it => it.email == "{name}@example.com") else panic("not listed")).id
}

pub fn rename(person: TestClient, name: Str) {
  was = person.send(Server.account.my_profile())
  _ = person.send(Server.account.change_profile(Edit.of(was, Profile { ..was, name })))
}

pub fn add_phone(person: TestClient) {
  was = person.send(Server.account.my_profile())
  _ = person.send(Server.account.change_profile(Edit.of(was, Profile { ..was, phone: "555 0101" })))
}

pub fn load_samples(boss: TestClient) { boss.send(Server.samples.load("UTC", "a-password")) }

// Returns one of the sample people, and their account's id.
pub fn sample_person(boss: TestClient, login: Str) -> (TestClient, Text) {
  email: Text = "{login}@sample.example"
  person =
    boss.send(Server.people.list()).first_where(it => it.email == email) else panic("not listed")
  signing_in = Server.account.sign_in(email, "a-password")
  (as_user(login).with_login(anonymous().post_call(signing_in)), person.id)
}
