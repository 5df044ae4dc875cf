import calls { Edit }
import server/access_test { Customer }
import server/scenarios { anonymous }
import server/two_worlds
import ../share/terms { Offer }
import ./account { joined, signed_in }
import ./cast { Dig, approve, approved_dig, order_of, question_for, revise, say, usual_request }
import ./job { Details }
import ./jobs
import ./main { play }
import ./people { id_of, invited }
import ./requests { Request }
import ./work

with scenarios

// This fails if a user can see or change what's another's, or use what's only for staff. It finds
// each export by itself, including any that's added later.
test "each route keeps users apart" {
  set_time_limit(5m)
  access_test.run(play, set_up_users, [:shared("/_calls/account/join"), :shared("/_calls/reset/*")])
}

// These play a scene twice, changing only a secret, and fail if any route then sends an outsider
// something different.
test "only staff can tell what a member's email address is" {
  set_time_limit(5m)
  two_worlds.run(play, worlds => {
    (admin, (bo, _)) = (signed_in("admin"), invited("bo"))
    _ = worlds.secretly_either(
      owner: admin,
      outsiders: [bo, anonymous()],
      () => admin.post_call(Server.people.invite("Ann", "ann@example.com", :customer)),
      () => admin.post_call(Server.people.invite("Ann", "amy@example.com", :customer)),
    )
  })
}

test "nothing that a tenant reads or does tells them a price, or the plumber's note" {
  set_time_limit(5m)
  two_worlds.run(play, worlds => {
    (dig, usual) = (approved_dig(), usual_request())
    cheap = Request { ..usual, note: "About $900.", patch: Offer { price: 900, hours: 2 } }
    dear = Request {
      ..usual,
      patch: Offer { price: 2100, hours: 2 },
      replacement: Offer { price: 9000, hours: 6 },
    }

    _ = worlds.secretly_either(
      owner: dig.plumber,
      outsiders: [copy dig.tenant, anonymous()],
      () => dig.plumber.post_call(Server.requests.send(dig.id, Edit.of(some(usual), some(cheap)))),
      () => dig.plumber.post_call(Server.requests.send(dig.id, Edit.of(some(usual), some(dear)))),
    )

    // A right guess is refused just as a wrong one is.
    _ = dig.tenant.post_call(Server.requests.send(dig.id, Edit.of(some(cheap), some(usual))))
    say(dig.owner, dig, :pick(:patch))
    _ = dig.tenant.post_call(Server.work.start(order_of(dig)))
    say(dig.tenant, dig, :no("Wait."))
  })
}

test "a tenant can't tell why the owner declined" {
  set_time_limit(5m)
  two_worlds.run(play, worlds => {
    dig = approved_dig()
    asked = question_for(dig.owner, dig)
    _ = worlds.secretly_either(
      owner: dig.owner,
      outsiders: [copy dig.tenant],
      () => dig.owner.post_call(Server.work.answer(asked, :no("$1,850 is too much."))),
      () => dig.owner.post_call(Server.work.answer(asked, :no("I want a second opinion."))),
    )
  })
}

// List what a lower role may use after `except`, so that a route that's added later is refused too.
const only_for_bosses = """
  /_calls/samples/* /_calls/people/* except /_calls/people/list /_calls/people/invite
  /_calls/people/withdraw /_calls/people/set_disabled
  """

const only_for_staff: List<Text> = [
  "/_calls/people/*", "/_calls/office/*", "/_calls/samples/*", "/_calls/requests/*",
  "/_calls/jobs/open", "/_calls/jobs/correct", "/_calls/jobs/details_of", "/_calls/work/start",
  "/_calls/work/finish", "/_calls/work/call_off",
]

// This is called for each of two houses, on one server. If the test can't make an export work, it
// prints a line to add here, and a release waits for that.
fn set_up_users(name: Str) -> Customer {
  (signed_out, boss) = (joined("old-{name}"), signed_in("admin"))
  expect signed_out.post("/_calls/sign_out", "").status() == 204
  ((owner, owner_id), (tenant, tenant_id)) = (invited(name), invited("tenant-{name}"))
  (plumber, plumber_id) = invited("plumber-{name}", :plumber)
  (leaver, leaver_id) = invited("left-{name}", :plumber)
  boss_id = id_of(boss, "admin")
  details = Details { address: "1 {name} Street", plumber_id, boss_id, owner_id, tenant_id }
  id = plumber.send(Server.jobs.open("UTC", details))
  dig = Dig { id, details, boss, plumber, owner, tenant }
  revise(dig, Request { ..usual_request(), note: "Rust at {name}'s" })
  approve(dig)
  Customer {
    people: [owner, tenant],
    staff: [copy boss, copy plumber],  // They may see every customer's data.
    staff_only: only_for_staff,
    refused: [(signed_out, "/_calls/account/my_name"), (plumber, only_for_bosses)],
    leavers: [(leaver, boss.new_call(Server.people.set_disabled(leaver_id, true)))],
  }
}
