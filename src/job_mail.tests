// Who is mailed about a change, and when. mail_text.tests has what they're told, and
// mail_queue.tests in what order.
import time
import server/scenarios { checkpoint, set_peer, wait }
import ../share/progress { Progress }
import ../share/terms { Offer }
import ./helpers/accounts { id_of, invited, signed_in }
import ./helpers/cast {
  Dig, approve, approved_dig, correct, dearer_request, open_dig, order_of, requested_dig,
  requested_duplex, revise, say, say_at_home, seen_by, usual_request,
}
import ./helpers/inbox { asking, back_on, end_outage, mailed_by, only_mail, subjects_for, told }
import ./helpers/values { let_to }
import ./job { Details }
import ./main { play }
import ./people
import ./requests { Request }
import ./work

with scenarios

test "people are mailed when it's their move, and not otherwise" {
  play(() => {
    (dig, since) = (open_dig(), checkpoint())
    expect mailed_by(() => revise(dig, usual_request())) == ["bea", "olga", "tom"]
    expect told(since, "tom", dig, asking) == [
      [
        "Pete sent the request",
        "Bad stretch: 12 to 30 ft from the street, on a line of 60 ft",
        "Patch: 2 hours",
        "Full replacement: 6 hours",
        "Water off: Mon, Mar 1, from 12:00 PM, back by 8:00 PM",
      ],
    ]

    expect mailed_by(() => approve(dig)) == ["pete"]
    expect mailed_by(() => revise(dig, dearer_request())) == ["olga"]
    expect mailed_by(() => say(dig.owner, dig, :no("Too much."))) == ["pete"]
  })
}

test "each of the three is asked once about a new address, whether or not they'd answered" {
  play(() => {
    dig = open_dig()
    revise(dig, usual_request())
    if each(true, false) { approve(dig) }
    wait(20s)
    (since, moved) = (checkpoint(), Details { ..dig.details, address: "90 Birch Road" })
    expect mailed_by(() => correct(dig.plumber, dig, moved)) == ["bea", "olga", "tom"]
    expect subjects_for(since, "tom", Dig { ..dig, details: moved }) == [asking]
  })
}

test "the tenant is mailed when a quicker pick takes their shutoff off hold" {
  play(() => {
    dig = open_dig()
    revise(dig, usual_request())
    say(dig.owner, dig, :pick(:replacement))
    wait(6h)
    expect mailed_by(() => say(dig.owner, dig, :pick(:patch))) == ["tom"]
  })
}

test "the tenant is told that the shutoff is back on, but only if their yes had expired" {
  play(() => {
    dig = approved_dig()
    say(dig.owner, dig, :pick(:replacement))
    is_late = each(true, false)
    wait(if is_late { 6h } else { 4h })  // It's 3:00 PM, or 1:00 PM.
    since = checkpoint()
    say(dig.owner, dig, :pick(:patch))
    wait(20s)
    expect seen_by(dig.plumber, dig).progress
      == Progress { status: :ready, expires_at: time.parse("2027-03-01T18:00:00Z") }

    expect told(since, "tom", dig, back_on)
      == if is_late { [["Olga accepted the patch"]] } else { [] }
  })
}

type Revival = quicker_pick | owner_declines | new_price | fewer_hours | option_dropped | new_owner

test "whatever makes an expired yes stand again, the tenant is told once, unless they said no" {
  play(() => {
    (dig, usual, (_, owner_id)) = (approved_dig(), usual_request(), invited("Nell"))
    say(dig.owner, dig, :pick(:replacement))
    has_agreed = each(true, false)
    if not has_agreed { say(dig.tenant, dig, :no("Not today.")) }
    wait(6h)
    since = checkpoint()
    match each(Revival.all) {
      :quicker_pick => say(dig.owner, dig, :pick(:patch))
      :owner_declines => say(dig.owner, dig, :no("Too much."))
      :new_price => revise(dig, dearer_request())
      :fewer_hours => revise(dig, Request { ..usual, replacement: Offer { price: 6400, hours: 4 } })
      :option_dropped => revise(dig, Request { ..usual, replacement: none })
      :new_owner => correct(dig.boss, dig, Details { ..dig.details, owner_id })
    }

    wait(20s)
    expect subjects_for(since, "tom", dig).count(it => it.contains("back on"))
      == if has_agreed { 1 } else { 0 }
  })
}

test "a plumber or a boss who is now just a customer isn't mailed about the house" {
  play(() => {
    (dig, admin) = (open_dig(), signed_in("admin"))
    admin.send(Server.people.set_role(dig.details.plumber_id, :customer))
    admin.send(Server.people.set_role(dig.details.boss_id, :customer))
    expect mailed_by(() => revise(Dig { ..dig, plumber: admin }, usual_request()))
      == ["olga", "tom"]
    expect mailed_by(() => say(dig.owner, dig, :no("Too much."))).is_empty()
  })
}

test "mail that waited for the relay doesn't go to a tenant who has been replaced" {
  play(() => {
    (dig, (_, tenant_id)) = (open_dig(), invited("Nell"))
    set_peer("smtp", :down)
    revise(dig, usual_request())
    correct(dig.boss, dig, Details { ..dig.details, tenants: let_to([tenant_id]) })
    expect mailed_by(end_outage) == ["bea", "olga", "nell"]
  })
}

type Loss = replaced | demoted | disabled

test "mail that waited goes to just those who can still see the job" {
  play(() => {
    (dig, admin, (_, walt_id)) = (open_dig(), signed_in("admin"), invited("Walt"))
    (was, admin_id) = (copy dig.details, id_of(admin, "admin"))
    set_peer("smtp", :down)
    revise(dig, usual_request())
    approve(dig)
    Details { plumber_id, boss_id, owner_id, .. } = was
    tenant_id = was.tenants[0].id
    match each(Loss.replaced, Loss.demoted, Loss.disabled) {
      :replaced => correct(
        admin,
        dig,
        each(
          Details { ..was, plumber_id: admin_id },
          Details { ..was, boss_id: admin_id },
          Details { ..was, owner_id: walt_id },
          Details { ..was, tenants: let_to([walt_id]) },
        ),
      )
      :demoted => admin.send(Server.people.set_role(each(plumber_id, boss_id), :customer))
      :disabled =>
        admin.send(Server.people.set_disabled(each(plumber_id, boss_id, owner_id, tenant_id), true))
    }

    cast = [("pete", dig.plumber), ("bea", dig.boss), ("olga", dig.owner), ("tom", dig.tenant)]
    still_on =
      cast.filter(((_, person)) => seen_by(person, dig) succeeds).map(((name, _)) => Text(name))
    expect still_on.size >= 3 and mailed_by(end_outage) == still_on
  })
}

test "the first boss is mailed too, and so is someone who hasn't accepted yet" {
  play(() => {
    dig = open_dig()
    dig.plumber.send(Server.people.invite("Nell", "nell@example.com", :customer))
    correct(dig.plumber, dig, Details {
      ..dig.details,
      boss_id: id_of(dig.boss, "admin"),
      tenants: let_to([id_of(dig.boss, "nell")]),
    })

    wait(20s)  // for her invitation
    since = checkpoint()
    revise(dig, usual_request())
    wait(20s)
    for name in ["admin", "nell"] { expect subjects_for(since, name, dig) == [asking] }
  })
}

test "a new owner and a new boss are each asked, though the last ones hadn't answered" {
  play(() => {
    (was, (_, owner_id), (_, boss_id)) = (requested_dig(), invited("Nell"), invited("Cy", :boss))
    dig = Dig { ..was, details: Details { ..was.details, owner_id } }
    expect only_mail("nell", dig, asking, () => correct(dig.boss, was, dig.details))
      == ["Bea changed the owner"]
    under_cy = Details { ..dig.details, boss_id }
    expect only_mail("cy", dig, asking, () => correct(dig.plumber, dig, under_cy))
      == ["Pete changed the boss", "Boss: Cy (was Bea)"]
  })
}

test "starting and finishing the work mail nobody" {
  play(() => {
    dig = approved_dig()
    expect mailed_by(() => dig.plumber.send(Server.work.start(order_of(dig)))).is_empty()
    expect mailed_by(() => dig.plumber.send(Server.work.finish(dig.id))).is_empty()
  })
}

const called_off = "The work is called off"
const another_pick = "The owner picked another option"

test "everyone else is told that the work is called off, and only the company why" {
  play(() => {
    dig = requested_dig()
    say(dig.tenant, dig, :yes)
    wait(20s)
    (caller, name, colleague) =
      each((copy dig.plumber, "Pete", "bea"), (copy dig.boss, "Bea", "pete"))
    (since, heading) = (checkpoint(), Text("{name} called off the job"))
    expect mailed_by(() => caller.send(Server.work.call_off(dig.id, "Rain.")))
      == [colleague, "olga", "tom"]
    expect told(since, colleague, dig, called_off) == [[heading, "“Rain.”"]]
    for customer in ["olga", "tom"] { expect told(since, customer, dig, called_off) == [[heading]] }
  })
}

type Standing = unanswered | ready | declined | expired

test "however a request stands, calling it off mails each other person on the job once" {
  set_time_limit(2m)
  play(() => {
    (dig, nell) = requested_duplex(asks_owner: each(true, false))
    standing = each(Standing.all)
    if standing is not :unanswered {
      approve(dig)
      say(nell, dig, if standing is :declined { :no("Not today.") } else { :yes })
      if dig.details.asks_owner { say_at_home(dig.owner, dig, :yes) }
    }

    if standing is :expired { wait(10h) }
    (admin, since) = (signed_in("admin"), checkpoint())
    expect mailed_by(() => admin.send(Server.work.call_off(dig.id, "Rain.")))
      == ["pete", "bea", "olga", "tom", "nell"]
    expect since.places_reached(called_off).size == 5 and since.places_reached("Rain.").size == 2
  })
}

test "calling off a job that has no request mails nobody" {
  play(() => {
    dig = open_dig()
    expect mailed_by(() => dig.plumber.send(Server.work.call_off(dig.id, "Rain."))).is_empty()
  })
}

test "the plumber is told when the owner picks the other option on a job that stays ready" {
  play(() => {
    dig = approved_dig()
    expect mailed_by(() => say(dig.owner, dig, :pick(:patch))).is_empty()
    expect only_mail("pete", dig, another_pick, () => say(dig.owner, dig, :pick(:replacement)))
      == ["Olga accepted the full replacement at $6,400"]
    expect only_mail("pete", dig, another_pick, () => say(dig.owner, dig, :pick(:patch)))
      == ["Olga accepted the patch at $1,850"]
  })
}

test "a pick that's too late, or that makes the job ready again, is told as just that" {
  play(() => {
    dig = approved_dig()
    wait(6h)
    too_late = "Your request needs a new shutoff"
    expect only_mail("pete", dig, too_late, () => say(dig.owner, dig, :pick(:replacement)))
      == ["Olga accepted the full replacement at $6,400"]
    since = checkpoint()
    say(dig.owner, dig, :pick(:patch))
    wait(20s)
    expect told(since, "pete", dig, "All three said yes").size == 1
  })
}

test "another pick mails nobody while the job still waits on the boss" {
  play(() => {
    dig = requested_dig()
    say(dig.tenant, dig, :yes)
    say(dig.owner, dig, :pick(:patch))
    expect mailed_by(() => say(dig.owner, dig, :pick(:replacement))).is_empty()
  })
}
