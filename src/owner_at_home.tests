// Jobs with the tick that asks the owner about the shutoff. Her answer to that comes third in
// `verdicts`, before the tenants'.
import test_tabs { css }
import server/scenarios { TestClient, checkpoint, kill, start, wait }
import ./helpers/accounts { invited }
import ./helpers/cast {
  Dig, approve, clock, correct, dearer_request, history_for, is_ready_until_six, open_dig, order_of,
  requested_duplex, revise, say, say_at_home, seen_by, shutoff_question, ticked_dig, usual_request,
  verdicts, with_tenant,
}
import ./helpers/inbox { asking, back_on, mailed_by, subjects_for }
import ./helpers/screens { choose, details_tab, holdup, job_tab }
import ./helpers/values { let_to }
import ./job { Details }
import ./jobs
import ./main { play }
import ./office
import ./requests { Request }
import ./work

with scenarios, test_tabs

fn ready_duplex() -> Dig {
  (dig, nell) = requested_duplex(asks_owner: true)
  approve(dig)
  say(nell, dig, :yes)
  say_at_home(dig.owner, dig, :yes)
  dig
}

test "the owner's answers to the price and to the shutoff are separate" {
  play(() => {
    dig = ticked_dig()
    expect mailed_by(() => revise(dig, usual_request())) == ["bea", "olga", "tom"]
    expect holdup(job_tab(dig.plumber, dig)) == "Waiting on Bea, Olga, and Tom"
    expect dig.boss.send(Server.office.summaries())[0].holdouts == ["Bea", "Olga", "Tom"]
    approve(dig)
    starting = Server.work.start(order_of(dig))
    expect dig.plumber.send(starting) fails e and e.message.contains("every household")
    say_at_home(dig.owner, dig, :yes)
    expect is_ready_until_six(dig)

    dearer = dearer_request()
    expect dig.plumber.send(Server.requests.would_clear(dig.id, Request {
      ..dearer,
      back_by: clock(21),
    })) == :goes_back_to(["Olga", "Tom"])

    revise(dig, dearer)
    expect verdicts(dig) == [:yes, :waiting, :yes, :yes]
    say(dig.owner, dig, :pick(:patch))
    expect mailed_by(() => revise(dig, Request { ..dearer, off_from: clock(13) }))
      == ["olga", "tom"]
    expect verdicts(dig) == [:yes, :yes, :waiting, :waiting]
    expect job_tab(dig.plumber, dig).texts(css(".cleared"))[0]
      == "Went back to the owner and the tenant"
  })
}

test "the owner has a card for each question, and no tenant is told why she declined either" {
  play(() => {
    dig = ticked_dig()
    revise(dig, usual_request())
    tab = job_tab(dig.owner, dig)
    tab.click("Decline the shutoff")
    tab.type("Reason", "Not for $900")
    tab.click("Send my no")
    expect holdup(tab) == "You said no / Also waiting on Bea and Tom."
    tab.click("Accept the patch at $1,850")
    expect tab.texts(css(".answer h2"))
      == ["You accepted the patch at $1,850.", "You said no to the shutoff."]
    expect history_for(dig.plumber, dig)[1..3] == ["Olga declined the shutoff", "“Not for $900”"]

    tenant = job_tab(dig.tenant, dig)
    expect tenant.texts(css(".approvals li")) == [
      "Method Bea, boss Waiting",
      "Price Olga, owner Yes",
      "Shutoff Olga, owner No",
      "Shutoff Tom, tenant Waiting",
    ]
    expect tenant.is_visible("Olga declined the shutoff")
      and not tenant.received_text().contains("$900")

    tab.click("Change my answer to the shutoff")
    tab.click("Agree to the shutoff")
    expect verdicts(dig) == [:waiting, :yes, :yes, :waiting]
  })
}

test "an empty house needs the tick, and then the boss's yes and the owner's two" {
  play(() => {
    cast = open_dig()
    tab = cast.plumber.open_tab("/jobs/new")
    tab.type("Address", "9 Fern Lane")
    choose(tab, "Owner", "Olga")
    choose(tab, "Boss", "Bea")
    tab.click("Open the job")
    expect tab.has_text(css("form"), "Name a tenant, or ask the owner about the shutoff.")
    tab.click("Ask the owner about the shutoff")
    tab.click("Open the job")

    dig = Dig { ..cast, id: cast.owner.send(Server.jobs.mine())[0].id }
    revise(dig, usual_request())
    say(dig.boss, dig, :yes)
    say(dig.owner, dig, :pick(:patch))
    expect holdup(tab) == "Waiting on Olga"
    say_at_home(dig.owner, dig, :yes)
    expect holdup(tab).starts_with("Everyone said yes")
    tab.click("Start the patch")
    expect seen_by(dig.owner, dig).stage is :started(_)
  })
}

test "one save lets an empty house, or empties one that was let" {
  play(() => {
    rented = open_dig()
    empty = Dig { ..rented, details: Details { ..rented.details, tenants: [], asks_owner: true } }
    revise(rented, usual_request())
    approve(rented)
    expect mailed_by(() => correct(rented.boss, rented, empty.details)) == ["olga"]
    say_at_home(empty.owner, empty, :yes)
    expect mailed_by(() => correct(empty.boss, empty, rented.details)) == ["tom"]
    expect verdicts(rented) == [:yes, :yes, :waiting]
  })
}

test "a plumber can set the tick after the request, and the job then waits for the owner" {
  play(() => {
    (dig, nell) = requested_duplex()
    approve(dig)
    say(nell, dig, :yes)
    tab = details_tab(dig.plumber, dig)
    tab.click("Ask the owner about the shutoff")
    expect mailed_by(() => tab.click("Save")) == ["olga"]
    expect verdicts(dig) == [:yes, :yes, :waiting, :yes, :yes]
    heading = "Pete changed whether the owner is asked about the shutoff"
    expect history_for(dig.boss, dig)[..2] == [heading, "Ask the owner about the shutoff: ticked"]
    expect history_for(dig.tenant, dig)[..2] == [heading, "Nell agreed to the shutoff"]
  })
}

test "a new owner answers both afresh, and only a boss can clear the tick" {
  play(() => {
    (was, (cy, owner_id)) = (ready_duplex(), invited("Cy"))
    expect correct(was.plumber, was, Details { ..was.details, asks_owner: false }) fails e
      and e.kind is :forbidden
    sold = Dig { ..was, owner: cy, details: Details { ..was.details, owner_id } }
    expect mailed_by(() => correct(was.boss, was, sold.details)) == ["cy"]
    expect verdicts(sold) == [:yes, :waiting, :waiting, :yes, :yes]

    say(sold.owner, sold, :pick(:patch))
    say_at_home(sold.owner, sold, :no("I work from home."))
    agreeing = Server.work.answer(shutoff_question(sold.owner, sold), :yes)
    dig = Dig { ..sold, details: Details { ..sold.details, asks_owner: false } }
    expect mailed_by(() => correct(dig.boss, sold, dig.details)) == ["pete"]
    expect is_ready_until_six(dig) and verdicts(dig) == [:yes, :yes, :yes, :yes]
    expect job_tab(dig.plumber, dig).texts(css(".history li:first-child > p"))[1..]
      == ["Ask the owner about the shutoff: cleared"]
    expect dig.owner.send(agreeing) fails e and e.code == "changed_elsewhere"

    if each(true, false) {
      correct(dig.plumber, dig, Details { ..dig.details, address: "90 Birch Road" })
      expect verdicts(dig) == [:waiting, :waiting, :waiting, :waiting]
    } else {
      correct(dig.plumber, dig, sold.details)
      expect verdicts(dig) == [:yes, :yes, :waiting, :yes, :yes]
    }
  })
}

test "a tenant and an owner who change places both answer afresh" {
  play(() => {
    dig = ready_duplex()
    Details { owner_id, tenants, .. } = dig.details
    swapped = Details {
      ..dig.details,
      owner_id: tenants[0].id,
      tenants: let_to([owner_id, tenants[1].id]),
    }

    expect mailed_by(() => correct(dig.boss, dig, swapped)) == ["olga", "tom"]
    expect verdicts(dig) == [:yes, :waiting, :waiting, :waiting, :yes]
  })
}

test "a restart doesn't take any household's answer at a new address for an old one" {
  play(() => {
    (dig, nell) = requested_duplex(asks_owner: true)
    correct(dig.plumber, dig, Details { ..dig.details, address: "90 Birch Road" })
    say_at_home(dig.owner, dig, :yes)
    say(nell, dig, :yes)
    kill()
    start([])
    expect verdicts(dig) == [:waiting, :waiting, :yes, :waiting, :yes]
  })
}

// It's 3:00 PM, which is too late for the owner's pick. Only Nell, who is returned, hasn't agreed.
fn expired_duplex() -> (Dig, TestClient) {
  (dig, nell) = requested_duplex(asks_owner: true)
  approve(dig)
  say(dig.owner, dig, :pick(:replacement))
  say_at_home(dig.owner, dig, :yes)
  wait(6h)
  (dig, nell)
}

test "a quicker pick tells each other household what it means for them, and a start fixes who is asked" {
  play(() => {
    (dig, nell) = expired_duplex()
    expect say(nell, dig, :yes) fails e and e.message.contains("too late")
    expect say_at_home(dig.owner, dig, :yes) fails e and e.message.contains("too late")
    since = checkpoint()
    expect mailed_by(() => say(dig.owner, dig, :pick(:patch))) == ["tom", "nell"]
    expect subjects_for(since, "tom", dig) == [back_on]
    expect subjects_for(since, "nell", dig) == [asking]
    say(nell, dig, :yes)
    expect is_ready_until_six(dig)

    dig.plumber.send(Server.work.start(order_of(dig)))
    for changed in [
      with_tenant(dig.details, invited("Cy").1),
      Details { ..dig.details, tenants: dig.details.tenants[..1] },
      Details { ..dig.details, asks_owner: false },
    ] {
      for staff in [copy dig.plumber, copy dig.boss] {
        expect correct(staff, dig, changed) fails e and e.message.contains("already started")
      }
    }
  })
}

test "an owner who is asked a new price just as her shutoff is back on is told both in one mail" {
  play(() => {
    ((dig, _), since) = (expired_duplex(), checkpoint())
    expect mailed_by(() => revise(dig, dearer_request())) == ["olga", "tom", "nell"]
    expect subjects_for(since, "olga", dig)
      == ["The shutoff is back on, and the crew is waiting for your answer"]
  })
}
