// Starts this build on a store from when a job had just one tenant. A scene of that release
// made it, with the usual cast and Nell, so it's still about 9:00 AM there.
import calls { Seen }
import test_tabs { css }
import server/scenarios { checkpoint, kill, start, write_file }
import ./helpers/accounts { id_of, signed_in }
import ./helpers/cast { Dig, correct, order_of, saved_details, say, seen_by, verdicts, with_tenant }
import ./helpers/inbox { asking, mailed_by, told }
import ./helpers/screens { job_tab }
import ./helpers/values { let_to }
import ./job_view { WorkOrder }
import ./jobs
import ./main { play }
import ./people
import ./work

with scenarios, test_tabs

const saved_files = embed "before_households/"

fn upgrade() {
  kill()
  for (name, contents) in saved_files { write_file("data/{name}", contents) }
  start([])
}

fn saved_dig(address: Str) -> Dig {
  (boss, plumber) = (signed_in("bea"), signed_in("pete"))
  (owner, tenant) = (signed_in("olga"), signed_in("tom"))
  id = tenant.send(Server.jobs.mine()).first_where(it => it.address == address)?.id
    else panic("not listed")
  details = boss.send(Server.jobs.details_of(id))
  expect details.tenants == let_to([id_of(boss, "tom")]) and not details.asks_owner
  Dig { id, details, boss, plumber, owner, tenant }
}

test "a job that was ready still is, and starts" {
  play(() => {
    upgrade()
    dig = saved_dig("14 Alder Street")
    expect verdicts(dig) == [:yes, :yes, :yes]
    dig.plumber.send(Server.work.start(order_of(dig)))
    expect seen_by(dig.tenant, dig).stage is :started(_)
  })
}

test "a job that was declined takes a second tenant, and keeps its no" {
  play(() => {
    upgrade()
    dig = saved_dig("2 Declined Drive")
    expect verdicts(dig) == [:yes, :yes, :no("Not today.")]
    expect job_tab(dig.plumber, dig).texts(css(".history p"))[..2]
      == ["Tom declined", "“Not today.”"]
    correct(dig.plumber, dig, with_tenant(dig.details, id_of(dig.boss, "nell")))
    expect verdicts(dig) == [:yes, :yes, :no("Not today."), :waiting]
  })
}

test "a finished job's answers and history read as they did" {
  play(() => {
    upgrade()
    dig = saved_dig("3 Finished Row")
    tab = job_tab(dig.plumber, dig)
    expect tab.texts(css(".approvals li"))
      == ["Method Bea, boss Yes", "Price Olga, owner Yes", "Shutoff Tom, tenant Yes"]
    expect tab.texts(css(".history p")) == [
      "Pete turned the water back on",
      "Pete started the work",
      "Tom agreed to the shutoff",
      "Water off: Mon, Mar 1, from 12:00 PM, back by 9:00 PM",
      "Pete revised the request",
      "Water off: Mon, Mar 1, from 12:00 PM, back by 9:00 PM",
      "Went back to the tenant",
      "Bea approved the method",
      "Olga accepted the patch at $1,850",
      "Tom agreed to the shutoff",
      "Water off: Mon, Mar 1, from 12:00 PM, back by 8:00 PM",
      "Bea changed the tenant",
      "Tenant: Tom (was Nell)",
      "Went back to the tenant",
      "Nell agreed to the shutoff",
      "Water off: Mon, Mar 1, from 12:00 PM, back by 8:00 PM",
      "Pete sent the request",
      "Bad stretch: 12 to 30 ft from the street, on a line of 60 ft",
      "Patch: $1,850, 2 hours",
      "Full replacement: $6,400, 6 hours",
      "Water off: Mon, Mar 1, from 12:00 PM, back by 8:00 PM",
      "Note: “Rusted through. Parts alone are $700.”",
      "Pete opened the job",
    ]
  })
}

test "yeses that an earlier release carried to a new address are cleared, once" {
  play(() => {
    since = checkpoint()
    expect mailed_by(upgrade) == ["bea", "olga", "tom"]
    dig = saved_dig("4 Moved Road")
    expect told(since, "tom", dig, asking)
      == [["Open Trench cleared the answers for an earlier address"]]
    expect verdicts(dig) == [:waiting, :waiting, :waiting]
    order = WorkOrder {
      ..order_of(saved_dig("14 Alder Street")).value,
      job_id: dig.id,
      address: "4 Moved Road",
    }

    expect dig.plumber.send(Server.work.start(Seen.of(order))) fails e
      and e.message.contains("without a yes")
    expect job_tab(dig.tenant, dig).texts(css(".history li:first-child > p")) == [
      "Open Trench cleared the answers for an earlier address",
      "Went back to the boss, the owner, and the tenant",
    ]

    say(dig.tenant, dig, :yes)
    history = dig.plumber.send(Server.jobs.history(dig.id))
    kill()
    start([])
    expect verdicts(dig) == [:waiting, :waiting, :yes]
    expect dig.plumber.send(Server.jobs.history(dig.id)) == history
  })
}

test "a job that was saved with its tenant as its boss doesn't keep its plumber from being disabled" {
  play(() => {
    upgrade()
    dig = saved_dig("5 Doubled Lane")
    expect dig.details.boss_id == dig.details.tenants[0].id
    dig.boss.send(Server.people.set_disabled(dig.details.plumber_id, true))
    expect saved_details(dig) == dig.details
  })
}
