import calls { Edit }
import server/access_test { Customer }
import server/scenarios { TestClient, anonymous }
import server/two_worlds
import ../share/terms { Offer, Reason, Reply }
import ./account { Phone, Profile }
import ./helpers/accounts { id_of, invited, load_samples, sample_person, signed_in }
import ./helpers/cast {
  Dig, approve, approved_dig, dearer_request, order_of, question_for, replies_about,
  requested_duplex, revise, say, seen_by, usual_request, with_tenant,
}
import ./helpers/values { let_to }
import ./job { Details }
import ./jobs
import ./main { play }
import ./people
import ./requests { Request }
import ./samples
import ./work

with scenarios

// This fails if a user can see or change what's another's, or use what's only for staff. It finds
// each export by itself, including any that's added later.
test "each route keeps users apart" {
  set_time_limit(5m)
  access_test.run(play, set_up_users, [:shared("/_calls/account/join"), :shared("/_calls/reset/*")])
}

// No question takes both a plain yes and a pick, so this tries every kind of reply on each kind.
test "each question takes only its own kinds of reply, and only from the person who is asked" {
  play(() => {
    dig = approved_dig()
    ((colleague, _), (neighbor, tenant_id)) = (invited("Cal", :plumber), invited("Nell"))
    _ = dig.boss.send(Server.jobs.open("UTC", Details {
      ..dig.details,
      tenants: let_to([tenant_id]),
    }))

    (asked, yes, others) = each(
      (copy dig.boss, Reply.yes, [copy dig.owner, copy dig.tenant]),
      (copy dig.owner, Reply.pick(:replacement), [copy dig.boss, copy dig.tenant]),
      (copy dig.tenant, Reply.yes, [copy dig.boss, copy dig.owner]),
    )

    for reply in [Reply.no("No."), :yes, :pick(:replacement)] {
      answering = Server.work.answer(question_for(asked, dig), reply)
      history = dig.boss.send(Server.jobs.history(dig.id))
      expect anonymous().send(answering) fails e and e.kind is :signed_out
      expect neighbor.send(answering) fails e and e.kind is :not_found
      expect colleague.send(answering) fails e and e.kind is :forbidden
      expect dig.plumber.send(answering) fails e and e.kind is :forbidden
      for other in others {
        expect other.send(answering) fails e and e.code == "changed_elsewhere"
      }

      expect dig.boss.send(Server.jobs.history(dig.id)) == history
      if reply is :no(_) or reply == yes {
        asked.send(answering)
        expect question_for(asked, dig).value.reply == reply
      } else {
        expect asked.send(answering) fails e and e.message.contains("one of the choices")
      }
    }
  })
}

// These play a scene twice, changing only a secret, and fail if any route then sends an outsider
// something different.
test "only staff can tell what a member's email address is" {
  set_time_limit(5m)
  two_worlds.run(play, worlds => {
    (admin, (bo, _), dig) = (signed_in("admin"), invited("bo"), approved_dig())
    outsiders = [bo, anonymous()]
    _ = worlds.secretly_either(
      owner: admin,
      outsiders: outsiders,
      () => admin.post_call(Server.people.invite("Ann", "ann@example.com", :customer)),
      () => admin.post_call(Server.people.invite("Ann", "amy@example.com", :customer)),
    )

    for outsider in outsiders {
      try_staff_routes(outsider, dig)
      _ = outsider.post_call(Server.work.start(order_of(dig)))
    }
  })
}

test "nothing that a tenant reads or does tells them a price, or the plumber's note" {
  set_time_limit(5m)
  two_worlds.run(play, worlds => {
    (dig, usual) = (approved_dig(), usual_request())
    cheap = Request { ..usual, note: "About $900.", patch: Offer { price: 900, hours: 2 } }
    dear = Request { ..dearer_request(), replacement: Offer { price: 9000, hours: 6 } }

    _ = worlds.secretly_either(
      owner: dig.plumber,
      outsiders: [copy dig.tenant, anonymous()],
      () => dig.plumber.post_call(Server.requests.send(dig.id, Edit.of(some(usual), some(cheap)))),
      () => dig.plumber.post_call(Server.requests.send(dig.id, Edit.of(some(usual), some(dear)))),
    )

    // A right guess is refused just as a wrong one is.
    _ = dig.tenant.post_call(Server.requests.send(dig.id, Edit.of(some(cheap), some(usual))))
    say(dig.owner, dig, :pick(:patch))
    _ = dig.tenant.post_call(Server.work.start(order_of(dig)))
    say(dig.tenant, dig, :no("Wait."))
  })
}

test "a tenant can't tell why the owner declined" {
  set_time_limit(5m)
  two_worlds.run(play, worlds => {
    dig = approved_dig()
    asked = question_for(dig.owner, dig)
    _ = worlds.secretly_either(
      owner: dig.owner,
      outsiders: [copy dig.tenant],
      () => dig.owner.post_call(Server.work.answer(asked, :no("$1,850 is too much."))),
      () => dig.owner.post_call(Server.work.answer(asked, :no("I want a second opinion."))),
    )
  })
}

test "no customer can tell why the boss declined" {
  set_time_limit(5m)
  two_worlds.run(play, worlds => {
    dig = approved_dig()
    asked = question_for(dig.boss, dig)
    _ = worlds.secretly_either(
      owner: dig.boss,
      outsiders: [copy dig.tenant, copy dig.owner],
      () => dig.boss.post_call(Server.work.answer(asked, :no("We'd lose $300."))),
      () => dig.boss.post_call(Server.work.answer(asked, :no("Bore under the drive."))),
    )

    for outsider in [copy dig.tenant, copy dig.owner] {
      _ = outsider.post_call(Server.work.start(order_of(dig)))
      _ = outsider.post_call(Server.people.withdraw(dig.details.boss_id))
    }
  })
}

test "no customer can tell why a job was called off" {
  set_time_limit(5m)
  two_worlds.run(play, worlds => {
    dig = approved_dig()
    _ = worlds.secretly_either(
      owner: dig.plumber,
      outsiders: [copy dig.tenant, copy dig.owner],
      () => dig.plumber.post_call(Server.work.call_off(dig.id, "They won't pay $1,850.")),
      () => dig.plumber.post_call(Server.work.call_off(dig.id, "Rain.")),
    )

    for outsider in [copy dig.tenant, copy dig.owner] {
      _ = outsider.post_call(Server.work.start(order_of(dig)))
    }
  })
}

test "neither the owner nor the next tenant can tell why a tenant declined" {
  set_time_limit(5m)
  two_worlds.run(play, worlds => {
    (dig, (newcomer, tenant_id)) = (approved_dig(), invited("Nell"))
    asked = question_for(dig.tenant, dig)
    _ = worlds.secretly_either(
      owner: dig.plumber,
      outsiders: [copy dig.owner, newcomer],
      () => dig.tenant.post_call(Server.work.answer(asked, :no("I'm ill."))),
      () => dig.tenant.post_call(Server.work.answer(asked, :no("We're moving out."))),
    )

    relet = Details { ..dig.details, tenants: let_to([tenant_id]) }
    _ = dig.boss.send(Server.jobs.correct(dig.id, Edit.of(dig.details, relet)))
    for outsider in [copy dig.owner, newcomer] {
      _ = outsider.post_call(Server.work.start(order_of(dig)))
    }
  })
}

fn decline_with_phone(
  person: TestClient,
  dig: Dig,
  reason: Reason,
  phone: Phone,
) -> scenarios.Reply {
  was = person.send(Server.account.my_profile())
  _ = person.send(Server.account.change_profile(Edit.of(was, Profile { ..was, phone })))
  person.post_call(Server.work.answer(question_for(person, dig), :no(reason)))
}

test "no neighbor can tell why a household declined, or how to reach them" {
  set_time_limit(5m)
  two_worlds.run(play, worlds => {
    (dig, nell) = requested_duplex(asks_owner: true)
    approve(dig)
    outsiders = [copy dig.owner, copy dig.tenant]
    _ = worlds.secretly_either(
      owner: nell,
      outsiders: outsiders,
      () => decline_with_phone(nell, dig, "Not for $900", "555 0101"),
      () => decline_with_phone(nell, dig, "I'm ill.", "555 0102"),
    )

    for outsider in outsiders {
      _ = outsider.post_call(Server.work.start(order_of(dig)))
      _ = outsider.post_call(Server.work.answer(question_for(nell, dig), :yes))
      expect not outsider.post_call(Server.jobs.one(dig.id)).contains("example.com")
    }
  })
}

test "no customer can tell whether another's job exists" {
  set_time_limit(5m)
  two_worlds.run(play, worlds => {
    (dig, (_, owner_id), (_, tenant_id)) = (approved_dig(), invited("Walt"), invited("Nell"))
    details = Details {
      ..dig.details,
      address: "16 Alder Street",
      owner_id,
      tenants: let_to([tenant_id]),
    }

    outsiders = [copy dig.owner, copy dig.tenant]
    opened = worlds.secretly(
      owner: dig.plumber,
      outsiders: outsiders,
      () => dig.plumber.post_call(Server.jobs.open("UTC", details)),
    )

    next_door = Dig { ..dig, details, id: opened.text_at("") }
    for outsider in outsiders {
      expect seen_by(outsider, next_door) fails e and e.kind is :not_found
      try_staff_routes(outsider, next_door)
    }
  })
}

test "no sample person can tell whether a real job exists, even as a boss" {
  set_time_limit(5m)
  two_worlds.run(play, worlds => {
    dig = approved_dig()
    load_samples(dig.boss)
    ((plumber, _), (promoted, id)) =
      (sample_person(dig.boss, "plumber"), sample_person(dig.boss, "walt"))
    dig.boss.send(Server.people.set_role(id, :boss))
    outsiders = [plumber, promoted]
    opened = worlds.secretly(
      owner: dig.plumber,
      outsiders: outsiders,
      () => dig.plumber.post_call(Server.jobs.open("UTC", dig.details)),
    )

    for outsider in outsiders {
      _ = replies_about(outsider, dig, opened.text_at(""))
      try_staff_routes(outsider, dig)
    }
  })
}

// two_worlds can't make up arguments for these.
fn try_staff_routes(outsider: TestClient, dig: Dig) {
  _ = outsider.post_call(Server.jobs.open("UTC", dig.details))
  _ = outsider.post_call(Server.requests.would_clear(dig.id, usual_request()))
  _ = outsider.post_call(Server.requests.send(dig.id, Edit.of(none, some(usual_request()))))
  _ = outsider.post_call(Server.samples.load("UTC", "a-password"))
}

// List what a lower role may use after `except`, so that a route that's added later is refused too.
const only_for_bosses = """
  /_calls/samples/* /_calls/people/* except /_calls/people/list /_calls/people/invite
  /_calls/people/withdraw
  """

const only_for_staff: List<Text> = [
  "/_calls/people/*", "/_calls/office/*", "/_calls/samples/*", "/_calls/requests/*",
  "/_calls/jobs/open", "/_calls/jobs/correct", "/_calls/jobs/details_of", "/_calls/work/start",
  "/_calls/work/finish", "/_calls/work/call_off",
]

// This is called for each of two houses, on one server. If the test can't make an export work, it
// prints a line to add here, and a release waits for that.
fn set_up_users(name: Str) -> Customer {
  ((signed_out, _), boss) = (invited("old-{name}"), signed_in("admin"))
  expect signed_out.post("/_calls/sign_out", "").status() == 204
  ((owner, owner_id), (tenant, tenant_id)) = (invited(name), invited("tenant-{name}"))
  (plumber, plumber_id) = invited("plumber-{name}", :plumber)
  (leaver, leaver_id) = invited("left-{name}", :plumber)
  boss_id = id_of(boss, "admin")
  details = Details {
    address: "1 {name} Street",
    plumber_id,
    boss_id,
    owner_id,
    tenants: let_to([tenant_id]),
  }

  (_, neighbor_id) = invited("neighbor-{name}")
  _ = plumber.send(Server.jobs.open("UTC", Details {
    ..with_tenant(details, neighbor_id),
    asks_owner: true,
  }))

  id = plumber.send(Server.jobs.open("UTC", details))
  dig = Dig { id, details, boss, plumber, owner, tenant }
  revise(dig, Request { ..usual_request(), note: "Rust at {name}'s" })
  say(dig.owner, dig, :no("Too much for {name}"))
  approve(dig)
  Customer {
    people: [owner, tenant],
    staff: [copy boss, copy plumber],  // They may see every customer's data.
    staff_only: only_for_staff,
    refused: [(signed_out, "/_calls/account/my_name"), (plumber, only_for_bosses)],
    leavers: [(leaver, boss.new_call(Server.people.set_disabled(leaver_id, true)))],
  }
}
