import test_tabs { css }
import server/scenarios { TestClient, anonymous, as_user }
import ./account
import ./cast { open_dig, seen_by }
import ./main { play }
import ./office
import ./people
import ./samples

// Returns one of the sample people, and their account's id.
pub fn sample_person(boss: TestClient, login: Str) -> (TestClient, Text) {
  email: Text = "{login}@sample.example"
  person =
    boss.send(Server.people.list()).first_where(it => it.email == email) else panic("not listed")
  signing_in = Server.account.sign_in(email, "a-password")
  (as_user(login).with_login(anonymous().post_call(signing_in)), person.id)
}

pub fn load_samples(boss: TestClient) { boss.send(Server.samples.load("UTC", "a-password")) }

test "a boss loads the samples once, tries them as the tenant, and puts them away"
    with scenarios, test_tabs {
  play(() => {
    dig = open_dig()
    loading = Server.samples.load("UTC", "a-password")
    expect dig.plumber.send(loading) fails e and e.kind is :forbidden
    tab = dig.boss.open_tab("/")
    tab.type("Password for the sample people", "a-password")
    tab.click("Load sample jobs")
    expect tab.count(css(".job-cards li")) == 8
    expect dig.boss.send(loading) fails e and e.message.contains("already been loaded")

    (tenant, _) = sample_person(dig.boss, "tenant")
    expect tenant.open_tab("/").texts(css(".holdup")) == ["Waiting on Olga Reyes"]

    expect dig.plumber.send(Server.samples.put_away()) fails e and e.kind is :forbidden
    tab.click("Put the samples away")
    tab.click("Put away")
    expect tab.count(css(".job-cards li")) == 1
    expect tenant.send(Server.jobs.mine()) fails e and e.kind is :signed_out
  })
}

test "the samples' password doesn't open real jobs or the list of people" with scenarios {
  play(() => {
    dig = open_dig()
    load_samples(dig.boss)
    (plumber, _) = sample_person(dig.boss, "plumber")
    expect not plumber.send(Server.office.summaries()).any(row => row.id == dig.id)
    expect seen_by(plumber, dig) fails e and e.kind is :not_found
    expect plumber.send(Server.people.list()) fails e and e.kind is :forbidden
  })
}
