import test_tabs { css }
import server/scenarios
import ./answers { Answers }
import ./helpers/accounts { invited, rename }
import ./helpers/cast {
  approve, approved_dig, correct, dearer_request, history_for, order_of, revise, say, verdicts,
}
import ./helpers/screens { job_tab }
import ./helpers/values { let_to, usual_job }
import ./main { play }
import ./people
import ./roles { Role }
import ./work

test "each person's history has what they may see, newest first" with scenarios {
  play(() => {
    dig = approved_dig()
    revise(dig, dearer_request())
    say(dig.boss, dig, :no("We'd lose $300."))
    expect history_for(dig.plumber, dig)[..2] == ["Bea declined", "“We'd lose $300.”"]
    expect history_for(dig.owner, dig)[..5] == [
      "Bea declined",
      "Pete revised the request",
      "Patch: $2,100, 2 hours (was $1,850, 2 hours)",
      "Bea approved the method",
      "Olga accepted the patch at $1,850",
    ]
    expect history_for(dig.tenant, dig) == [
      "Bea declined",
      "Bea approved the method",
      "Olga accepted the patch",
      "Tom agreed to the shutoff",
      "Water off: Mon, Mar 1, from 12:00 PM, back by 8:00 PM",
      "Pete sent the request",
      "Bad stretch: 12 to 30 ft from the street, on a line of 60 ft",
      "Patch: 2 hours",
      "Full replacement: 6 hours",
      "Water off: Mon, Mar 1, from 12:00 PM, back by 8:00 PM",
      "Pete opened the job",
    ]
  })
}

test "an owner can't put her yes down to someone else by changing her name"
    with scenarios, test_tabs {
  play(() => {
    dig = approved_dig()
    rename(dig.owner, "Tom")
    expect history_for(dig.plumber, dig)[1] == "Olga accepted the patch at $1,850"
    expect job_tab(dig.plumber, dig).texts(css(".action"))[1..3]
      == ["Olga (now called Tom) accepted the patch at $1,850", "Tom agreed to the shutoff"]
  })
}

test "the company's history has the old and new address, and a customer's has neither"
    with scenarios, test_tabs {
  play(() => {
    dig = approved_dig()
    correct(dig.plumber, dig, Details { ..dig.details, address: "90 Birch Road" })
    expect job_tab(dig.plumber, dig).texts(css(".history li:first-child > p")) == [
      "Pete changed the address",
      "Address: 90 Birch Road (was 14 Alder Street)",
      "Went back to the boss, the owner, and the tenant",
    ]
    told = history_for(each(copy dig.owner, copy dig.tenant), dig)
    expect told[..2] == ["Pete changed the address", "Bea approved the method"]
    expect not told.any(text => text.contains("Alder"))
  })
}

test "when a boss replaces a tenant who said no, only the company's history names the two"
    with scenarios {
  play(() => {
    (dig, (newcomer, tenant_id)) = (approved_dig(), invited("Nell"))
    say(dig.tenant, dig, :no("Not today."))
    correct(dig.boss, dig, Details { ..dig.details, tenants: let_to([tenant_id]) })
    expect verdicts(dig) == [:yes, :yes, :waiting]
    rename(dig.tenant, "Thomas")
    rename(newcomer, "Eleanor")
    expect history_for(dig.plumber, dig)[..3]
      == ["Bea changed the tenant", "Tenant: Nell (was Tom)", "Tom declined"]
    expect history_for(dig.owner, dig)[..2] == ["Bea changed the tenant", "Tom declined"]
  })
}

test "a correction that was saved without names is told with the current ones" {
  was = usual_job(Answers {}).details
  now = Details { ..was, plumber_id: "boss", boss_id: "max", owner_id: "nell" }
  var db = state.empty_state()
  db.names.put("plumber", "Pete")
  db.names.put("boss", "Bea")
  db.names.put("max", "Max")
  db.names.put("nell", "Nell")
  expect corrections(was, now) == "the plumber and the boss and the owner"
  expect old_and_new(db, was, now, []) == [
    "Plumber: Bea (was Pete)",
    "Boss: Max (was Bea)",
    "Owner: Nell (was someone whose invitation was withdrawn)",
  ]
}

type AccountChange = renamed | disabled | given_another_role

test "whatever becomes of someone's account, the history still says who did what" with scenarios {
  play(() => {
    (dig, (reader, _)) = (approved_dig(), invited("Max", :boss))
    correct(dig.plumber, dig, Details { ..dig.details, address: "14A Alder Street" })
    approve(dig)
    dig.boss.send(Server.work.start(order_of(dig)))
    dig.plumber.send(Server.work.finish(dig.id))
    before = history_for(reader, dig)
    (person, id, role) = each(
      (dig.plumber, dig.details.plumber_id, Role.customer),
      (dig.boss, dig.details.boss_id, Role.customer),
      (dig.owner, dig.details.owner_id, Role.boss),
      (dig.tenant, dig.details.tenants[0].id, Role.plumber),
    )

    match each(AccountChange.all) {
      :renamed => rename(person, "Someone else")
      :disabled => reader.send(Server.people.set_disabled(id, true))
      :given_another_role => reader.send(Server.people.set_role(id, role))
    }

    expect history_for(reader, dig) == before
  })
}
