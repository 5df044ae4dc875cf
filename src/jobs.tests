import test_tabs { css }
import server/scenarios
import ./helpers/accounts { id_of, invited, signed_in }
import ./helpers/cast {
  approved_dig, correct, open_dig, revise, say, seen_by, usual_request, verdicts,
}
import ./helpers/earlier_release { as_earlier_release, correct_unchecked }
import ./helpers/values { let_to }
import ./main { play }
import ./office
import ./people
import ./requests

test "customers are listed only their own properties" with scenarios, test_tabs {
  play(() => {
    (dig, (neighbor, neighbor_id)) = (open_dig(), invited("Nell"))
    expect neighbor.open_tab("/").is_visible("There's no digging going on.")

    next_door = Details {
      ..dig.details,
      address: "16 Alder Street",
      tenants: let_to([neighbor_id]),
    }

    _ = dig.boss.send(Server.jobs.open("UTC", next_door))
    expect dig.tenant.open_tab("/").texts(css("li h2")) == ["14 Alder Street"]
    expect neighbor.open_tab("/").texts(css("li h2")) == ["16 Alder Street"]
    expect dig.owner.open_tab("/").texts(css("li h2")) == ["16 Alder Street", "14 Alder Street"]
  })
}

test "a job is opened by staff, with a plumber and two different customers" with scenarios {
  play(() => {
    dig = open_dig()
    good = dig.details
    expect dig.owner.send(Server.jobs.open("UTC", good)) fails e and e.kind is :forbidden
    expect dig.boss.send(Server.jobs.open("Mars/Olympus", good)) fails e and e.kind is :invalid
    for (bad, field) in [
      (Details { ..good, plumber_id: good.owner_id }, "plumber_id"),
      (Details { ..good, boss_id: good.plumber_id }, "boss_id"),
      (Details { ..good, owner_id: good.plumber_id }, "owner_id"),
      (Details { ..good, tenants: let_to(["nobody"]) }, "tenants"),
      (Details { ..good, tenants: let_to([good.owner_id]) }, "tenants"),
    ] {
      expect dig.boss.send(Server.jobs.open("UTC", bad)) fails e and e.field == field
    }
  })
}

test "a new tenant is asked afresh, and the old one loses the job" with scenarios {
  play(() => {
    (dig, (newcomer, tenant_id)) = (approved_dig(), invited("Nell"))
    corrected = Details { ..dig.details, tenants: let_to([tenant_id]) }
    correcting = Server.jobs.correct(dig.id, Edit.of(dig.details, corrected))
    expect dig.owner.send(correcting) fails e and e.kind is :forbidden
    _ = dig.boss.send(correcting)
    expect verdicts(dig) == [:yes, :yes, :waiting]
    expect seen_by(newcomer, dig).address == "14 Alder Street"
    expect seen_by(dig.tenant, dig) fails e and e.kind is :not_found
  })
}

test "someone can be put on a job before they accept, and then can't be withdrawn" with scenarios {
  play(() => {
    dig = open_dig()
    dig.plumber.send(Server.people.invite("Nell", "nell@example.com", :customer))
    tenant_id = id_of(dig.plumber, "nell")
    _ = dig.plumber.send(Server.jobs.open("UTC", Details {
      ..dig.details,
      tenants: let_to([tenant_id]),
    }))

    expect dig.plumber.send(Server.people.withdraw(tenant_id)) fails e
      and e.message.contains("on a job")
  })
}

test "a tenant who becomes a boss still sees no prices at home" with scenarios {
  play(() => {
    dig = approved_dig()
    dig.boss.send(Server.people.set_role(dig.details.tenants[0].id, :boss))
    renumbered = Details { ..dig.details, address: "14A Alder Street" }
    _ = dig.plumber.send(Server.jobs.correct(dig.id, Edit.of(dig.details, renumbered)))
    say(dig.owner, dig, :pick(:patch))
    expect dig.tenant.send(Server.office.summaries())[0].price is none
    expect dig.tenant.send(Server.requests.current(dig.id)) fails e and e.kind is :forbidden
  })
}

test "a job's owner or tenant can't also be its boss or its plumber" with scenarios {
  play(() => {
    (dig, admin) = (open_dig(), signed_in("admin"))
    was = copy dig.details
    (id, role, wrong, field) = each(
      (was.tenants[0].id, Role.boss, Details { ..was, boss_id: was.tenants[0].id }, "boss_id"),
      (was.owner_id, Role.plumber, Details { ..was, plumber_id: was.owner_id }, "plumber_id"),
      (was.boss_id, Role.customer, Details { ..was, owner_id: was.boss_id }, "boss_id"),
      (
        was.plumber_id,
        Role.customer,
        Details { ..was, tenants: let_to([was.plumber_id]) },
        "plumber_id",
      ),
    )

    admin.send(Server.people.set_role(id, role))

    // This undoes any handover.
    as_earlier_release((db, tx) => correct_unchecked(edit db, edit tx, dig.id, was))
    expect admin.send(Server.jobs.correct(dig.id, Edit.of(was, wrong))) fails e and e.field == field
  })
}

test "a plumber can replace the tenant before the request, but not to get around a no"
    with scenarios {
  play(() => {
    var dig = open_dig()
    (with_tom, (nell, nell_id)) = (copy dig.details, invited("Nell"))
    correct(dig.plumber, dig, Details { ..with_tom, tenants: let_to([nell_id]) })
    dig.details.tenants = let_to([nell_id])
    revise(dig, usual_request())
    say(nell, dig, :no("Not today."))

    history = dig.plumber.send(Server.jobs.history(dig.id))
    expect correct(dig.plumber, dig, Details { ..with_tom, address: "90 Birch Road" }) fails e
      and e.kind is :forbidden
    expect dig.plumber.send(Server.jobs.details_of(dig.id)) == dig.details
    expect verdicts(dig)[2] == :no("Not today.")
    expect dig.plumber.send(Server.jobs.history(dig.id)) == history
  })
}
