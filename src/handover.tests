// What becomes of the jobs of a plumber or a boss who leaves.
import calls { Edit }
import test_tabs
import server/scenarios
import ./account { Profile }
import ./cast { approved_dig, job_tab, order_of, requested_dig, say, seen_by }
import ./job_screen { holdup }
import ./main { play }
import ./people { invited }
import ./work

with scenarios, test_tabs

test "the crew doesn't wait on a boss who has been disabled" {
  play(() => {
    (dig, (partner, _)) = (requested_dig(), invited("Max", :boss))
    say(dig.owner, dig, :pick(:patch))
    say(dig.tenant, dig, :yes)
    tab = job_tab(dig.plumber, dig)
    partner.send(Server.people.set_disabled(dig.details.boss_id, true))
    expect holdup(tab) == "Waiting on Max"
  })
}

fn add_phone(plumber: scenarios.TestClient) {
  was = plumber.send(Server.account.my_profile())
  _ = plumber.send(Server.account.change_profile(Edit.of(was, Profile {
    ..was,
    phone: "555 0101",
  })))
}

test "a plumber who is disabled during the work stays on it, but can't be phoned by its customers" {
  play(() => {
    dig = approved_dig()
    add_phone(dig.plumber)
    dig.plumber.send(Server.work.start(order_of(dig)))
    tab = job_tab(dig.tenant, dig)
    expect tab.is_visible("Call Pete")
    dig.boss.send(Server.people.set_disabled(dig.details.plumber_id, true))
    expect holdup(tab).starts_with("Work is under way") and not tab.is_visible("Call Pete")
    expect seen_by(dig.owner, dig).people.plumber.name == "Pete"
    dig.boss.send(Server.work.finish(dig.id))
  })
}
