// What becomes of the jobs of a plumber or a boss who leaves.
import calls { Edit }
import test_tabs
import server/scenarios { TestClient }
import ./account { Profile }
import ./cast {
  Dig, approve, approved_dig, job_tab, open_dig, order_of, requested_dig, revise, say, seen_by,
  usual_request, verdicts,
}
import ./job { Details }
import ./job_screen { holdup }
import ./jobs
import ./main { play }
import ./old_data { as_earlier_release }
import ./people { id_of, invited }
import ./roles { Role }
import ./work

with scenarios, test_tabs

test "the crew doesn't wait on a boss who has been disabled" {
  play(() => {
    (dig, (partner, _)) = (requested_dig(), invited("Max", :boss))
    say(dig.owner, dig, :pick(:patch))
    say(dig.tenant, dig, :yes)
    tab = job_tab(dig.plumber, dig)
    partner.send(Server.people.set_disabled(dig.details.boss_id, true))
    expect holdup(tab) == "Waiting on Max"
  })
}

fn add_phone(plumber: TestClient) {
  was = plumber.send(Server.account.my_profile())
  _ = plumber.send(Server.account.change_profile(Edit.of(was, Profile {
    ..was,
    phone: "555 0101",
  })))
}

test "a plumber who is disabled during the work stays on it, but can't be phoned by its customers" {
  play(() => {
    dig = approved_dig()
    add_phone(dig.plumber)
    dig.plumber.send(Server.work.start(order_of(dig)))
    tab = job_tab(dig.tenant, dig)
    expect tab.is_visible("Call Pete")
    dig.boss.send(Server.people.set_disabled(dig.details.plumber_id, true))
    expect holdup(tab).starts_with("Work is under way") and not tab.is_visible("Call Pete")
    expect seen_by(dig.owner, dig).people.plumber.name == "Pete"
    dig.boss.send(Server.work.finish(dig.id))
  })
}

type Step = opened | requested | approved | started | finished | called_off

// Opens another job with these details, and has a boss take it this far.
fn job_at(step: Step, cast: Dig, details: Details) -> Dig {
  id = cast.boss.send(Server.jobs.open("UTC", details))
  dig = Dig { ..cast, id, details, plumber: cast.boss }
  if step is not :opened { revise(dig, usual_request()) }
  if step is not :opened | :requested { approve(dig) }
  if step is :started | :finished { dig.boss.send(Server.work.start(order_of(dig))) }
  if step is :finished { dig.boss.send(Server.work.finish(dig.id)) }
  if step is :called_off { dig.boss.send(Server.work.call_off(dig.id, "Rain.")) }
  dig
}

fn details_of(dig: Dig) -> Details { dig.boss.send(Server.jobs.details_of(dig.id)) }

fn history_of(dig: Dig) -> List<Text> {
  dig.boss.send(Server.jobs.history(dig.id)).map(line => "{line.who} {line.story.action}")
}

type AccountChange = disabled | given_role(Role) | invited_again(Role)

test "whatever a boss does to an account, each open job is left with people who can run and approve it" {
  set_time_limit(2m)
  change = each(
    AccountChange.disabled,
    AccountChange.given_role(each(Role.all)),
    AccountChange.invited_again(each(Role.all)),
  )
  (is_plumber, is_boss) = each((true, false), (false, true), (true, true))
  play(() => {
    (cast, (partner, partner_id)) = (open_dig(), invited("Max", :boss))
    partner.send(Server.people.invite("Lee", "lee@example.com", :boss))
    id = id_of(partner, "lee")
    var was = copy cast.details
    if is_plumber { was.plumber_id = id }
    if is_boss { was.boss_id = id }
    digs = Step.all.map(step => job_at(step, cast, was))
    before = digs.map(dig => (seen_by(dig.boss, dig), history_of(dig)))

    var handed_over = copy was
    match change {
      :disabled => partner.send(Server.people.set_disabled(id, true))
      :given_role(role) => partner.send(Server.people.set_role(id, role))
      :invited_again(role) => partner.send(Server.people.invite("Lee", "lee@example.com", role))
    }

    left_as = if change is :given_role(role) | :invited_again(role) { role } else { Role.customer }
    if is_plumber and left_as is :customer { handed_over.plumber_id = partner_id }
    if is_boss and left_as is not :boss { handed_over.boss_id = partner_id }
    for i, dig in digs {
      (shown, history) = before[i]
      expect seen_by(dig.boss, dig).request == shown.request
      if shown.stage is :open and handed_over != was {
        expect details_of(dig) == handed_over
        expect history_of(dig)[0].starts_with("Max changed the") and history_of(dig)[1..] == history
      } else {
        expect details_of(dig) == was and history_of(dig) == history
      }
    }
  })
}

test "on any job, customers have the plumber's number just while he works for the company" {
  set_time_limit(2m)
  (role, is_disabled) = (each(Role.all), each(true, false))
  play(() => {
    cast = open_dig()
    add_phone(cast.plumber)
    digs = Step.all.map(step => job_at(step, cast, cast.details))
    cast.boss.send(Server.people.set_role(cast.details.plumber_id, role))
    if is_disabled {
      cast.boss.send(Server.people.set_disabled(cast.details.plumber_id, true))
    }

    if each(true, false) {
      as_earlier_release((_, _) => {})
    }

    expected = if is_disabled or role is :customer { "" } else { "555 0101" }
    for customer in [copy cast.owner, copy cast.tenant] {
      for dig in digs {
        expect seen_by(customer, dig).people.plumber.phone == expected
      }

      expect customer.send(Server.jobs.mine()).all(shown => shown.people.plumber.phone == expected)
    }
  })
}
