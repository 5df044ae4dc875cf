import test_tabs { css }
import server/scenarios { TestClient, checkpoint, wait }
import ./helpers/accounts { id_of, load_samples, sample_person }
import ./helpers/cast {
  Dig, approved_dig, correct, open_dig, replies_about, revise, say, seen_by, usual_request,
}
import ./helpers/earlier_release { as_earlier_release, correct_unchecked }
import ./helpers/values { let_to }
import ./main { play }
import ./office
import ./people
import ./requests { Request }
import ./samples

test "a boss loads the samples once, tries them as the tenant, and puts them away"
    with scenarios, test_tabs {
  play(() => {
    dig = open_dig()
    loading = Server.samples.load("UTC", "a-password")
    expect dig.plumber.send(loading) fails e and e.kind is :forbidden
    tab = dig.boss.open_tab("/")
    tab.type("Password for the sample people", "a-password")
    tab.click("Load sample jobs")
    expect tab.count(css(".job-cards li")) == 9
    expect dig.boss.send(loading) fails e and e.message.contains("already been loaded")

    (tenant, _) = sample_person(dig.boss, "tenant")
    expect tenant.open_tab("/").texts(css(".holdup")) == ["Waiting on Olga Reyes"]

    expect dig.plumber.send(Server.samples.put_away()) fails e and e.kind is :forbidden
    tab.click("Put the samples away")
    tab.click("Put away")
    expect tab.count(css(".job-cards li")) == 1
    expect tenant.send(Server.jobs.mine()) fails e and e.kind is :signed_out
  })
}

test "one sample is a duplex, which waits on its second household" with scenarios, test_tabs {
  play(() => {
    dig = open_dig()
    load_samples(dig.boss)
    tab = sample_person(dig.boss, "ravi").0.open_tab("/")
    tab.click("Review and answer")
    expect tab.texts(css(".approvals li"))[2..]
      == ["Shutoff Imani Cole, tenant Yes", "Shutoff Ravi Shah, tenant Waiting"]
    tab.click("Agree to the shutoff")
    expect tab.is_visible("Everyone said yes")
  })
}

test "the samples' password doesn't open real jobs or the list of people" with scenarios {
  play(() => {
    dig = open_dig()
    load_samples(dig.boss)
    (plumber, _) = sample_person(dig.boss, "plumber")
    expect not plumber.send(Server.office.summaries()).any(row => row.id == dig.id)
    expect seen_by(plumber, dig) fails e and e.kind is :not_found
    expect plumber.send(Server.people.list()) fails e and e.kind is :forbidden
  })
}

test "whatever a sample person's role or place on it, a real job is like one that doesn't exist"
    with scenarios {
  set_time_limit(2m)
  play(() => {
    dig = approved_dig()
    load_samples(dig.boss)
    ((person, id), was) = (sample_person(dig.boss, "plumber"), copy dig.details)
    dig.boss.send(Server.people.set_role(id, each(Role.all)))
    mixed = each(
      was,
      Details { ..was, plumber_id: id },
      Details { ..was, boss_id: id },
      Details { ..was, owner_id: id },
      Details { ..was, tenants: let_to([id]) },
    )
    as_earlier_release((db, tx) => correct_unchecked(edit db, edit tx, dig.id, mixed))

    expect replies_about(person, dig, dig.id) == replies_about(person, dig, "no-such-job")
    expect not person.post_call(Server.jobs.mine()).contains(dig.id)
    expect not person.post_call(Server.office.summaries()).contains(dig.id)

    since = checkpoint()
    correct(dig.boss, Dig { ..dig, details: mixed }, Details { ..mixed, address: "90 Birch Road" })
    say(dig.boss, dig, :no("Wait."))
    wait(20s)
    expect since.outgoing_calls("MAIL plumber@sample.example").is_empty()
  })
}

test "whatever their role, a sample person can't open a job, or list, invite or change people"
    with scenarios {
  play(() => {
    dig = open_dig()
    load_samples(dig.boss)
    (person, id) = sample_person(dig.boss, "plumber")
    dig.boss.send(Server.people.set_role(id, each(Role.all)))
    dig.boss.send(Server.people.invite("Nell", "nell@example.com", :customer))
    nell_id = id_of(dig.boss, "nell")
    expect person.send(Server.jobs.open("UTC", dig.details)) fails e and e.kind is :forbidden
    expect person.send(Server.people.list()) fails e and e.kind is :forbidden
    for call in [
      Server.people.invite("Cy", "cy@example.com", :customer),
      Server.people.withdraw(nell_id),
      Server.people.set_role(nell_id, :plumber),
      Server.people.set_disabled(nell_id, true),
      Server.people.set_disabled(nell_id, false),
      Server.samples.put_away(),
    ] {
      expect person.send(call) fails e and e.kind is :forbidden
    }
  })
}

test "the sample plumber has only samples, and can still work on his own"
    with scenarios, test_tabs {
  play(() => {
    dig = approved_dig()
    load_samples(dig.boss)
    ((plumber, id), (owner, _)) =
      (sample_person(dig.boss, "plumber"), sample_person(dig.boss, "owner"))
    if each(true, false) { dig.boss.send(Server.people.set_role(id, :boss)) }
    expect dig.plumber.open_tab("/office").texts(css(".stats dd")) == ["0", "0", "1", "$0"]
    tab = plumber.open_tab("/")
    for hidden in ["Open a job", "People", "Put the samples away"] {
      expect not tab.is_visible(hidden)
    }

    tab.click("Office")
    expect tab.texts(css(".stats dd")) == ["2", "3", "1", "$2,480"]
      and tab.count(css(".row-link")) == 9
    tab.click("14 Alder Street")
    expect tab.is_visible("Revise") and not tab.is_visible("Details")

    sample = Dig { ..dig, id: sample_id(plumber), plumber, owner }
    revise(sample, Request { ..usual_request(), replacement: none })
    say(sample.owner, sample, :pick(:patch))
    expect seen_by(dig.boss, sample).request?.picked == some(:patch)
  })
}

// The one at 14 Alder Street.
fn sample_id(person: TestClient) -> Text {
  mine = person.send(Server.jobs.mine())
  mine.first_where(it => it.is_sample and it.address == "14 Alder Street")?.id
    else panic("not listed")
}

test "a real boss can't put a sample person on a real job, or correct a sample"
    with scenarios, test_tabs {
  play(() => {
    dig = open_dig()
    load_samples(dig.boss)
    ((_, id), was) = (sample_person(dig.boss, "tenant"), copy dig.details)
    tab = dig.boss.open_tab("/jobs/new")
    tab.type("Tenants", "Tom")
    expect tab.texts(css("[role=option]")) == ["Tom (tom@example.com)"]
    for (role, mixed, field) in [
      (Role.customer, Details { ..was, tenants: let_to([id]) }, "tenants"),
      (Role.customer, Details { ..was, owner_id: id }, "owner_id"),
      (Role.plumber, Details { ..was, plumber_id: id }, "plumber_id"),
      (Role.boss, Details { ..was, boss_id: id }, "boss_id"),
    ] {
      dig.boss.send(Server.people.set_role(id, role))
      expect dig.boss.send(Server.jobs.open("UTC", mixed)) fails e and e.field == field
      expect correct(dig.boss, dig, mixed) fails e and e.field == field
    }

    alder = sample_id(dig.boss)
    sample = Dig { ..dig, id: alder, details: dig.boss.send(Server.jobs.details_of(alder)) }
    for details in [was, Details { ..sample.details, address: "90 Birch Road" }] {
      expect correct(dig.boss, sample, details) fails e
        and e.message == "A sample's details can't be corrected."
    }
  })
}
