import test_tabs { css }
import server/scenarios { anonymous, checkpoint }
import ./helpers/accounts { id_of, invited, signed_in }
import ./helpers/cast { approved_dig, say }
import ./helpers/inbox { mailed_code }
import ./main { play }
import ./people
import ./reset
import ./roles { Role }

test "a boss invites a plumber, demotes them, and disables them" with scenarios, test_tabs {
  play(() => {
    (office, since) = (signed_in("admin").open_tab("/account"), checkpoint())
    office.click("People")
    office.click("Invite someone")
    office.type("Their name", "ann")
    office.type("Their email", "ann@example.com")
    office.type("Their role", "plumber")
    office.click("Invite")
    anonymous().send(Server.reset.set_password(mailed_code("ann", since), "a-password"))

    ann = signed_in("ann")
    expect ann.send(Server.people.list()).size == 2
    office.click("Change ann@example.com")
    office.click("Make customer")
    expect ann.send(Server.people.list()) fails e and e.kind is :forbidden
    office.click("Change ann@example.com")
    office.click("Disable")
    expect ann.send(Server.people.list()) fails e and e.kind is :signed_out
  })
}

test "a plumber can't give a role, or change another plumber or a boss" with scenarios {
  play(() => {
    ((ann, _), _) = (invited("ann", :plumber), invited("bo", :plumber))
    inviting = Server.people.invite("cy", "cy@example.com", :plumber)
    expect ann.send(inviting) fails e and e.kind is :forbidden
    for person in ann.send(Server.people.list()) {
      expect ann.send(Server.people.set_disabled(person.id, true)) fails e and e.kind is :forbidden
    }
  })
}

test "a boss can disable another, even the first, but not themselves" with scenarios {
  play(() => {
    ((ann, ann_id), first) = (invited("ann", :boss), signed_in("admin"))
    ann.send(Server.people.set_disabled(id_of(ann, "admin"), true))
    expect first.send(Server.people.list()) fails e and e.kind is :signed_out
    expect ann.send(Server.people.set_disabled(ann_id, true)) fails e and e.kind is :forbidden
  })
}

test "a plumber can't keep a tenant from taking back a yes by disabling them" with scenarios {
  play(() => {
    dig = approved_dig()
    expect dig.plumber.send(Server.people.set_disabled(dig.details.tenants[0].id, true)) fails e
      and e.kind is :forbidden
    say(dig.tenant, dig, :no("Wait."))
  })
}

test "whatever their role, someone is disabled or enabled by a boss, and by nobody else"
    with scenarios {
  play(() => {
    (role, is_disabled, admin) = (each(Role.all), each(true, false), signed_in("admin"))
    ((caller, _), (_, id)) = (invited("ann", role), invited("bo", each(Role.all)))
    admin.send(Server.people.set_disabled(id, not is_disabled))
    status = caller.post_call(Server.people.set_disabled(id, is_disabled)).status()
    is_changed =
      admin.send(Server.people.list()).any(it => it.id == id and it.is_disabled == is_disabled)
    expect (status, is_changed) == if role is :boss { (200, true) } else { (403, false) }
  })
}

test "a plumber's only change to an account is to withdraw an invitation"
    with scenarios, test_tabs {
  play(() => {
    ((ann, _), _) = (invited("ann", :plumber), invited("bo"))
    ann.send(Server.people.invite("cy", "cy@example.com", :customer))
    tab = ann.open_tab("/people")
    expect not tab.is_visible("Change bo@example.com")
    tab.click("Change cy@example.com")
    expect tab.texts(css("[role=menuitem]")) == ["Withdraw the invitation"]
  })
}
