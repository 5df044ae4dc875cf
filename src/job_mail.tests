import time
import server/scenarios { Checkpoint, checkpoint, last_as_reply, set_peer, wait }
import ../share/progress { Progress }
import ../share/terms { Offer }
import ./helpers/accounts { id_of, invited, signed_in }
import ./helpers/cast {
  Dig, approve, approved_dig, correct, dearer_request, open_dig, requested_dig, revise, say,
  seen_by, usual_request,
}
import ./helpers/inbox { asking, end_outage, mailed_by, only_mail }
import ./helpers/values { let_to }
import ./job { Details }
import ./main { play }
import ./people
import ./requests { Request }

test "people are mailed when it's their move, and not otherwise" with scenarios {
  play(() => {
    (dig, since) = (open_dig(), checkpoint())
    expect mailed_by(() => revise(dig, usual_request())) == ["bea", "olga", "tom"]
    expect last_as_reply(since.outgoing_calls("MAIL tom@example.com")).body.lines() == [
      "The crew is waiting for your answer at 14 Alder Street.",
      "",
      "Pete sent the request",
      "Bad stretch: 12 to 30 ft from the street, on a line of 60 ft",
      "Patch: 2 hours",
      "Full replacement: 6 hours",
      "Water off: Mon, Mar 1, from 12:00 PM, back by 8:00 PM",
      "",
      "https://app.example/jobs/{dig.id}",
    ]

    expect mailed_by(() => approve(dig)) == ["pete"]
    expect mailed_by(() => revise(dig, dearer_request())) == ["olga"]
    expect mailed_by(() => say(dig.owner, dig, :no("Too much."))) == ["pete"]
  })
}

test "each of the three is asked once about a new address, whether or not they'd answered"
    with scenarios {
  play(() => {
    dig = open_dig()
    revise(dig, usual_request())
    if each(true, false) { approve(dig) }
    wait(20s)
    (since, moved) = (checkpoint(), Details { ..dig.details, address: "90 Birch Road" })
    expect mailed_by(() => correct(dig.plumber, dig, moved)) == ["bea", "olga", "tom"]
    expect since.places_reached("90 Birch Road").has(:mail("tom@example.com"))
  })
}

test "the tenant is mailed when a quicker pick takes their shutoff off hold" with scenarios {
  play(() => {
    dig = open_dig()
    revise(dig, usual_request())
    say(dig.owner, dig, :pick(:replacement))
    wait(6h)
    expect mailed_by(() => say(dig.owner, dig, :pick(:patch))) == ["tom"]
  })
}

test "the tenant is told that the shutoff is back on, but only if their yes had expired"
    with scenarios {
  play(() => {
    dig = approved_dig()
    say(dig.owner, dig, :pick(:replacement))
    is_late = each(true, false)
    wait(if is_late { 6h } else { 4h })  // It's 3:00 PM, or 1:00 PM.
    since = checkpoint()
    say(dig.owner, dig, :pick(:patch))
    wait(20s)
    expect seen_by(dig.plumber, dig).progress
      == Progress { status: :ready, expires_at: time.parse("2027-03-01T18:00:00Z") }

    mails = since.outgoing_calls("MAIL tom@example.com")
    expect mails.size == if is_late { 1 } else { 0 }
    if is_late {
      expect last_as_reply(mails).body.lines() == [
        "The shutoff is back on at 14 Alder Street.",
        "",
        "Olga accepted the patch",
        "",
        "https://app.example/jobs/{dig.id}",
      ]
    }
  })
}

type Revival = quicker_pick | owner_declines | new_price | fewer_hours | option_dropped | new_owner

test "whatever makes an expired yes stand again, the tenant is told once, unless they said no"
    with scenarios {
  play(() => {
    (dig, usual, (_, owner_id)) = (approved_dig(), usual_request(), invited("Nell"))
    say(dig.owner, dig, :pick(:replacement))
    has_agreed = each(true, false)
    if not has_agreed { say(dig.tenant, dig, :no("Not today.")) }
    wait(6h)
    since = checkpoint()
    match each(Revival.all) {
      :quicker_pick => say(dig.owner, dig, :pick(:patch))
      :owner_declines => say(dig.owner, dig, :no("Too much."))
      :new_price => revise(dig, dearer_request())
      :fewer_hours => revise(dig, Request { ..usual, replacement: Offer { price: 6400, hours: 4 } })
      :option_dropped => revise(dig, Request { ..usual, replacement: none })
      :new_owner => correct(dig.boss, dig, Details { ..dig.details, owner_id })
    }

    wait(20s)
    mails = since.outgoing_calls("MAIL tom@example.com")
    expect mails.count(mail => mail.contains("back on")) == if has_agreed { 1 } else { 0 }
  })
}

test "a plumber or a boss who is now just a customer isn't mailed about the house" with scenarios {
  play(() => {
    (dig, admin) = (open_dig(), signed_in("admin"))
    admin.send(Server.people.set_role(dig.details.plumber_id, :customer))
    admin.send(Server.people.set_role(dig.details.boss_id, :customer))
    expect mailed_by(() => revise(Dig { ..dig, plumber: admin }, usual_request()))
      == ["olga", "tom"]
    expect mailed_by(() => say(dig.owner, dig, :no("Too much."))).is_empty()
  })
}

test "mail that waited for the relay doesn't go to a tenant who has been replaced" with scenarios {
  play(() => {
    (dig, (_, tenant_id)) = (open_dig(), invited("Nell"))
    set_peer("smtp", :down)
    revise(dig, usual_request())
    correct(dig.boss, dig, Details { ..dig.details, tenants: let_to([tenant_id]) })
    expect mailed_by(end_outage) == ["bea", "olga", "nell"]
  })
}

type Loss = replaced | demoted | disabled

test "mail that waited goes to just those who can still see the job" with scenarios {
  play(() => {
    (dig, admin, (_, walt_id)) = (open_dig(), signed_in("admin"), invited("Walt"))
    (was, admin_id) = (copy dig.details, id_of(admin, "admin"))
    set_peer("smtp", :down)
    revise(dig, usual_request())
    approve(dig)
    Details { plumber_id, boss_id, owner_id, .. } = was
    tenant_id = was.tenants[0].id
    match each(Loss.replaced, Loss.demoted, Loss.disabled) {
      :replaced => correct(
        admin,
        dig,
        each(
          Details { ..was, plumber_id: admin_id },
          Details { ..was, boss_id: admin_id },
          Details { ..was, owner_id: walt_id },
          Details { ..was, tenants: let_to([walt_id]) },
        ),
      )
      :demoted => admin.send(Server.people.set_role(each(plumber_id, boss_id), :customer))
      :disabled =>
        admin.send(Server.people.set_disabled(each(plumber_id, boss_id, owner_id, tenant_id), true))
    }

    cast = [("pete", dig.plumber), ("bea", dig.boss), ("olga", dig.owner), ("tom", dig.tenant)]
    still_on =
      cast.filter(((_, person)) => seen_by(person, dig) succeeds).map(((name, _)) => Text(name))
    expect still_on.size >= 3 and mailed_by(end_outage) == still_on
  })
}

test "the first boss is mailed too, and so is someone who hasn't accepted yet" with scenarios {
  play(() => {
    dig = open_dig()
    dig.plumber.send(Server.people.invite("Nell", "nell@example.com", :customer))
    correct(dig.plumber, dig, Details {
      ..dig.details,
      boss_id: id_of(dig.boss, "admin"),
      tenants: let_to([id_of(dig.boss, "nell")]),
    })

    since = checkpoint()
    revise(dig, usual_request())
    wait(20s)
    reached = since.places_reached("14 Alder Street")
    expect reached.has(:mail("admin@example.com")) and reached.has(:mail("nell@example.com"))
  })
}

fn reached_only(since: Checkpoint, secret: Str, names: [Str]) -> Bool {
  reached = since.places_reached(secret)
  reached.size == names.size and names.all(name => reached.has(:mail("{name}@example.com")))
}

test "no price, note or reason is logged, or mailed to anyone who may not see it" with scenarios {
  play(() => {
    (dig, since) = (open_dig(), checkpoint())
    revise(dig, Request { ..usual_request(), patch: Offer { price: 987.65, hours: 2 } })
    approve(dig)
    say(dig.owner, dig, :no("Too much."))
    wait(20s)
    expect since.places_reached("14 Alder Street").has(:mail("tom@example.com"))
    expect reached_only(since, "987.65", ["bea", "olga"])
    expect reached_only(since, "Rusted through", ["bea", "olga"])
    expect reached_only(since, "Too much", ["pete"])
  })
}

test "a new owner and a new boss are each asked, though the last ones hadn't answered"
    with scenarios {
  play(() => {
    (was, (_, owner_id), (_, boss_id)) = (requested_dig(), invited("Nell"), invited("Cy", :boss))
    dig = Dig { ..was, details: Details { ..was.details, owner_id } }
    expect only_mail("nell", dig, asking, () => correct(dig.boss, was, dig.details))
      == ["Bea changed the owner"]
    under_cy = Details { ..dig.details, boss_id }
    expect only_mail("cy", dig, asking, () => correct(dig.plumber, dig, under_cy))
      == ["Pete changed the boss", "Boss: Cy (was Bea)"]
  })
}
