import test_tabs { css }
import server/scenarios { anonymous, as_user }
import ./account
import ./cast { open_dig }
import ./main { play }
import ./samples

test "a boss loads the samples once, tries them as the tenant, and puts them away"
    with scenarios, test_tabs {
  play(() => {
    dig = open_dig()
    loading = Server.samples.load("UTC", "a-password")
    expect dig.plumber.send(loading) fails e and e.kind is :forbidden
    tab = dig.boss.open_tab("/")
    tab.type("Password for the sample people", "a-password")
    tab.click("Load sample jobs")
    expect tab.count(css(".job-cards li")) == 8
    expect dig.boss.send(loading) fails e and e.message.contains("already been loaded")

    signing_in = Server.account.sign_in("tenant@sample.example", "a-password")
    tenant = as_user("tenant").with_login(anonymous().post_call(signing_in))
    expect tenant.open_tab("/").texts(css(".holdup")) == ["Waiting on Olga Reyes"]

    expect dig.plumber.send(Server.samples.put_away()) fails e and e.kind is :forbidden
    tab.click("Put the samples away")
    tab.click("Put away")
    expect tab.count(css(".job-cards li")) == 1
    expect tenant.send(Server.jobs.mine()) fails e and e.kind is :signed_out
  })
}
