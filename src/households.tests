// Jobs with several tenants.
import tasks
import test_tabs { css }
import server/scenarios { wait }
import ../share/terms { Offer }
import ./helpers/accounts { add_phone, id_of, invited, load_samples, sample_person }
import ./helpers/cast {
  Dig, approve, approved_dig, clock, correct, eight_households, history_for, is_ready_until_six,
  open_dig, order_of, question_for, replies_about, requested_duplex, revise, saved_details, say,
  seen_by, usual_request, verdicts, with_tenant,
}
import ./helpers/inbox { mailed_by }
import ./helpers/screens { choose, details_tab, holdup, is_in_sight, job_tab, remove_tenant }
import ./helpers/values { dearer_patch, let_to }
import ./job { Details }
import ./jobs
import ./main { play }
import ./office
import ./requests { Request }
import ./work

with scenarios, test_tabs

test "one household holds the job up, and only the company is told why" {
  play(() => {
    (dig, nell) = requested_duplex()
    approve(dig)
    expect holdup(job_tab(dig.plumber, dig)) == "Waiting on Nell"
    expect dig.boss.send(Server.office.summaries())[0].holdouts == ["Nell"]
    expect dig.plumber.send(Server.work.start(order_of(dig))) fails e
      and e.message == "Work can't start without a yes from every household."

    say(nell, dig, :no("Not for $900"))
    for insider in [copy dig.boss, copy dig.plumber, copy nell] {
      tab = job_tab(insider, dig)
      expect tab.texts(css(".approvals li"))[3] == "Shutoff Nell, tenant “Not for $900” No"
      expect history_for(insider, dig)[..2] == ["Nell declined", "“Not for $900”"]
    }

    for outsider in [copy dig.tenant, copy dig.owner] {
      tab = job_tab(outsider, dig)
      expect tab.texts(css(".approvals li"))[2..]
        == ["Shutoff Tom, tenant Yes", "Shutoff Nell, tenant No"]
      expect tab.is_visible("Nell said no") and tab.is_visible("Nell declined")
      expect not tab.received_text().contains("$900")
    }

    expect mailed_by(() => say(nell, dig, :yes)) == ["pete"] and is_ready_until_six(dig)
    expect holdup(job_tab(dig.plumber, dig)).starts_with("Everyone said yes")
  })
}

test "each reason under the deadline has its giver's name, even a boss's who stood in" {
  play(() => {
    ((dig, nell), (max, _)) = (requested_duplex(), invited("Max", :boss))
    say(dig.tenant, dig, :no("Not before 2"))
    say(nell, dig, :no("Baby's bath"))
    expect job_tab(dig.plumber, dig).texts(css(".headline .reason"))
      == ["Tom: “Not before 2”", "Nell: “Baby's bath”"]
    expect job_tab(nell, dig).texts(css(".headline .reason")) == ["Nell: “Baby's bath”"]

    say(max, dig, :no("Bore under the drive"))
    say(dig.owner, dig, :no("Too much"))
    expect job_tab(dig.plumber, dig).texts(css(".headline .reason"))
      == ["Max: “Bore under the drive”", "Olga: “Too much”", "Tom: “Not before 2”"]
  })
}

test "a revision clears each household's answer by what they themselves agreed to" {
  play(() => {
    (dig, nell) = requested_duplex()
    approve(dig)
    var request = Request { ..usual_request(), replacement: Offer { price: 6400, hours: 4 } }
    revise(dig, request)
    say(nell, dig, :yes)
    request.replacement = Offer { price: 6400, hours: 5 }
    expect dig.plumber.send(Server.requests.would_clear(dig.id, request)) == :goes_back_to(["Nell"])
    expect mailed_by(() => revise(dig, request)) == ["nell"]
    expect verdicts(dig) == [:yes, :yes, :yes, :waiting]
    expect job_tab(dig.tenant, dig).texts(css(".cleared")) == ["Went back to Nell"]

    say(nell, dig, :yes)
    request.patch = dearer_patch
    revise(dig, request)
    expect verdicts(dig) == [:yes, :waiting, :yes, :yes]
    request.back_by = clock(21)
    revise(dig, request)
    expect verdicts(dig) == [:yes, :waiting, :waiting, :waiting]
  })
}

test "a tenant can't answer for a neighbor" {
  play(() => {
    (dig, nell) = requested_duplex()
    expect dig.tenant.send(Server.work.answer(question_for(nell, dig), :yes)) fails e
      and e.code == "changed_elsewhere"
    expect verdicts(dig) == [:waiting, :waiting, :waiting, :waiting]
  })
}

test "each tenant has to be a different real customer, with no other place on the job" {
  play(() => {
    dig = open_dig()
    load_samples(dig.boss)
    Details { plumber_id, boss_id, owner_id, tenants, .. } = dig.details
    for id in [tenants[0].id, owner_id, plumber_id, boss_id, sample_person(dig.boss, "tenant").1] {
      wrong = with_tenant(dig.details, id)
      expect dig.boss.send(Server.jobs.open("UTC", wrong)) fails e and e.field == "tenants"
      expect correct(dig.boss, dig, wrong) fails e and e.field == "tenants"
    }
  })
}

test "a plumber adds a tenant, whom only a boss can remove, and who starts afresh if added again" {
  play(() => {
    ((duplex, nell), (cy, cy_id), (_, di_id)) = (requested_duplex(), invited("Cy"), invited("Di"))
    approve(duplex)
    say(nell, duplex, :yes)
    starting = Server.work.start(order_of(duplex))
    dig = Dig { ..duplex, details: with_tenant(duplex.details, cy_id) }
    expect mailed_by(() => correct(dig.plumber, duplex, dig.details)) == ["cy"]
    expect verdicts(dig) == [:yes, :yes, :yes, :yes, :waiting]
    expect dig.plumber.send(starting) fails e and e.message.contains("without a yes")
    expect history_for(dig.boss, dig)[..2] == ["Pete changed the tenants", "Tenant added: Cy"]

    say(cy, dig, :no("Not today."))
    history = history_for(dig.boss, dig)
    for without_cy in [copy duplex.details, with_tenant(duplex.details, di_id)] {
      expect correct(dig.plumber, dig, without_cy) fails e and e.kind is :forbidden
      expect saved_details(dig) == dig.details and history_for(dig.boss, dig) == history
    }

    (tab, cys_tab) = (job_tab(dig.plumber, dig), job_tab(cy, dig))
    expect mailed_by(() => correct(dig.boss, dig, duplex.details)) == ["pete"]
    expect tab.is_visible("Start the patch") and tab.count(css(".approvals li")) == 4
    expect cys_tab.is_visible("That job isn't one of yours.")
    expect is_ready_until_six(dig) and cy.send(Server.jobs.mine()).is_empty()
    expect replies_about(cy, dig, dig.id) == replies_about(cy, dig, "no-such-job")
    newest = css(".history li:first-child > p")
    expect tab.texts(newest) == ["Bea changed the tenants", "Tenant removed: Cy"]
    expect job_tab(dig.tenant, dig).texts(newest) == ["Bea changed the tenants"]

    correct(dig.plumber, duplex, dig.details)
    expect verdicts(dig)[4] is :waiting and question_for(cy, dig).value.reply is none
  })
}

test "nobody is mailed when a removal leaves a ready job ready" {
  play(() => {
    (dig, nell) = requested_duplex()
    approve(dig)
    say(nell, dig, :yes)
    without_nell = Details { ..dig.details, tenants: dig.details.tenants[..1] }
    expect mailed_by(() => correct(dig.boss, dig, without_nell)).is_empty()
    expect is_ready_until_six(dig) and saved_details(dig) == without_nell
  })
}

test "listing the tenants in another order changes nothing" {
  play(() => {
    (dig, nell) = requested_duplex()
    approve(dig)
    say(nell, dig, :yes)
    (history, reordered) = (
      history_for(dig.boss, dig),
      Details { ..dig.details, tenants: dig.details.tenants.reversed() },
    )
    expect mailed_by(() => correct(dig.plumber, dig, reordered)).is_empty()
    expect is_ready_until_six(dig) and history_for(dig.boss, dig) == history

    correct(dig.plumber, dig, Details { ..reordered, boss_id: id_of(dig.boss, "admin") })
    expect is_ready_until_six(dig)
    expect history_for(dig.boss, dig)[..2] == ["Pete changed the boss", "Boss: The boss (was Bea)"]
  })
}

test "an old form doesn't drop a tenant who has been added since" {
  play(() => {
    ((dig, _), (_, cy_id), _) = (requested_duplex(), invited("Cy"), invited("Di"))
    _ = invited("Cal", :plumber)
    tab = details_tab(dig.boss, dig)
    if each(true, false) { tab.set_network(:offline) }
    correct(dig.plumber, dig, with_tenant(dig.details, cy_id))
    change = each(0..3)
    if change == 0 { choose(tab, "Plumber", "Cal") }
    if change == 1 { choose(tab, "Tenants", "Di") }
    if change == 2 { remove_tenant(tab, "Nell") }
    tab.set_network(:ok)
    tab.click("Save")
    wait(5s)
    if tab.is_visible("Save") { tab.click("Save") }  // It may have stopped to show her Cy.
    people = seen_by(dig.boss, dig).people
    expect people.plumber.name == if change == 0 { "Cal" } else { "Pete" }
    expect people.tenants.values().map(it => copy it.name).sorted().join(" ")
      == ["Cy Nell Tom", "Cy Di Nell Tom", "Cy Tom"][change]
  })
}

test "a job takes eight tenants, but not nine, or none without the tick" {
  play(() => {
    (dig, _) = eight_households([])
    expect verdicts(dig).size == 10
    Details { plumber_id, boss_id, owner_id, .. } = dig.details
    ids = dig.details.tenants.map(it => copy it.id) + [invited("Cy").1]
    for (size, refusal) in [(0, "Name a tenant"), (8, ""), (9, "up to 8 tenants")] {
      tenants = ids[..size].map(id => Text("\{\"id\": \"{id}\"}")).join(", ")
      reply = dig.boss.post(
        "/_calls/jobs/open",
        """
          \{"zone": "UTC", "details": \{"address": "9 Fern Lane", "plumber_id": "{plumber_id}",
          "boss_id": "{boss_id}", "owner_id": "{owner_id}", "tenants": [{tenants}]}}
          """,
      )
      expect (reply.status() == 200) == (size == 8) and reply.contains(refusal)
    }

    tab = details_tab(dig.plumber, dig)
    choose(tab, "Tenants", "Cy")
    tab.click("Save")
    expect tab.has_text(css("form"), "A job can have up to 8 tenants.")
  })
}

test "the large lettering names three holdouts and counts the rest, and the crew can call them all" {
  play(() => {
    (dig, tenants) = eight_households(["Ann", "Ann"])
    for person in tenants + [copy dig.owner] { add_phone(person) }
    correct(dig.plumber, dig, Details { ..dig.details, asks_owner: true })
    tab = job_tab(dig.plumber, dig)
    expect holdup(tab) == "Waiting on Bea, Olga, Ann, and 7 more"
    expect holdup(job_tab(tenants[7], dig)) == "Waiting on you, Bea, Olga, and 7 more"
    everyone: List<Text> = ["Bea", "Olga", "Ann", "Ann", "T2", "T3", "T4", "T5", "T6", "T7"]
    expect dig.boss.send(Server.office.summaries())[0].holdouts == everyone
    expect tab.texts(css(".call")) == everyone[1..].map(name => Text("Call {name}"))

    say(tenants[7], dig, :no("No."))
    expect holdup(tab) == "T7 said no / Also waiting on Bea, Olga, and 7 more."
    for i in 0..3 { say(tenants[i], dig, :no("No.")) }
    expect holdup(tab) == "Ann, Ann, T2, and 1 more said no / Also waiting on 6 more."
  })
}

test "however many hold out, and whatever they say, the deadline is on a phone's first screen" {
  set_time_limit(2m)
  name: Text =
    each("Ann Lee", "Wilhelmina Montgomery-Featherstonehaugh ".repeat(3).first_bytes(100))
  play(() => {
    (dig, tenants) = eight_households([name, name, name])
    phone = job_tab(dig.plumber, dig)
    phone.resize(390, 800)
    expect holdup(phone).ends_with("and 7 more") and is_in_sight(phone, css(".deadline"))
    for tenant in tenants { say(tenant, dig, :no("Not today. ".repeat(27))) }
    expect holdup(phone).contains("and 5 more said no") and is_in_sight(phone, css(".deadline"))
    expect not phone.overflows_horizontally(css("html"))
  })
}

test "answers from every household at once all count, and the plumber is mailed once" {
  set_time_limit(2m)
  lag = 1ms * each(0..4)
  play(() => {
    (dig, tenants) = eight_households([])
    say(dig.boss, dig, :yes)
    say(dig.owner, dig, :pick(:patch))
    racing = tenants.map(it => it.new_call(Server.work.answer(question_for(it, dig), :yes)))
    expect mailed_by(() => {
      _ = tasks.map_index(8, i => {
        wait(lag * (i % 3))
        expect racing[i].send().status() == 200
      })
    }) == ["pete"]

    expect is_ready_until_six(dig)
  })
}

test "two tenants who take the place of the only one are added, and nothing goes back to anyone" {
  play(() => {
    (dig, (_, nell_id), (_, cy_id)) = (approved_dig(), invited("Nell"), invited("Cy"))
    relet = Details { ..dig.details, tenants: let_to([nell_id, cy_id]) }
    expect mailed_by(() => correct(dig.boss, dig, relet)) == ["nell", "cy"]
    expect job_tab(dig.plumber, dig).texts(css(".history li:first-child > p")) == [
      "Bea changed the tenants",
      "Tenant added: Nell",
      "Tenant added: Cy",
      "Tenant removed: Tom",
    ]
  })
}

test "a new address goes back to the only tenant by name, if the same save adds another" {
  play(() => {
    (dig, (_, nell_id)) = (approved_dig(), invited("Nell"))
    moved = Details { ..with_tenant(dig.details, nell_id), address: "90 Birch Road" }
    expect mailed_by(() => correct(dig.plumber, dig, moved)) == ["bea", "olga", "tom", "nell"]
    expect job_tab(dig.plumber, dig).texts(css(".history li:first-child > p")) == [
      "Pete changed the address and the tenants",
      "Address: 90 Birch Road (was 14 Alder Street)",
      "Tenant added: Nell",
      "Went back to the boss, the owner, and Tom",
    ]
  })
}
