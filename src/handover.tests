// What becomes of the jobs of a plumber or a boss who leaves.
import calls { Edit }
import tasks
import test_tabs { css }
import server/scenarios
import ./helpers/accounts { add_phone, id_of, invited, load_samples, sample_person }
import ./helpers/cast {
  Dig, Step, another_dig, approved_dig, history_for, open_dig, order_of, requested_dig,
  saved_details, say, seen_by, verdicts,
}
import ./helpers/earlier_release { as_earlier_release, correct_unchecked }
import ./helpers/screens { holdup, job_tab }
import ./job { Details }
import ./jobs
import ./main { play }
import ./people
import ./roles { Role }
import ./samples
import ./work

with scenarios, test_tabs

test "the crew doesn't wait on a boss who has been disabled" {
  play(() => {
    (dig, (partner, _)) = (requested_dig(), invited("Max", :boss))
    say(dig.owner, dig, :pick(:patch))
    say(dig.tenant, dig, :yes)
    tab = job_tab(dig.plumber, dig)
    partner.send(Server.people.set_disabled(dig.details.boss_id, true))
    expect holdup(tab) == "Waiting on Max"
  })
}

test "a plumber who is disabled during the work stays on it, but can't be phoned by its customers" {
  play(() => {
    dig = approved_dig()
    add_phone(dig.plumber)
    dig.plumber.send(Server.work.start(order_of(dig)))
    tab = job_tab(dig.tenant, dig)
    expect tab.is_visible("Call Pete")
    dig.boss.send(Server.people.set_disabled(dig.details.plumber_id, true))
    expect holdup(tab).starts_with("Work is under way") and not tab.is_visible("Call Pete")
    expect seen_by(dig.owner, dig).people.plumber.name == "Pete"
    dig.boss.send(Server.work.finish(dig.id))
  })
}

// The boss takes the plumber's steps, whoever the job names.
fn run_by_boss(dig: Dig) -> Dig { Dig { ..dig, plumber: dig.boss } }

type AccountChange = disabled | given_role(Role) | invited_again(Role)

// What the history says when Max takes these places from Lee.
fn handover_story(was: Details, now: Details) -> List<Text> {
  (plumber, boss) = (Text("Plumber: Max (was Lee)"), Text("Boss: Max (was Lee)"))
  if now.boss_id == was.boss_id { return ["Max changed the plumber", plumber] }
  if now.plumber_id == was.plumber_id { return ["Max changed the boss", boss] }
  ["Max changed the plumber and the boss", plumber, boss]
}

test "whatever a boss does to an account, each open job is left with people who can run and approve it" {
  set_time_limit(2m)
  change = each(
    AccountChange.disabled,
    AccountChange.given_role(each(Role.all)),
    AccountChange.invited_again(each(Role.all)),
  )
  (is_plumber, is_boss) = each((true, false), (false, true), (true, true))
  play(() => {
    (cast, (partner, partner_id)) = (open_dig(), invited("Max", :boss))
    partner.send(Server.people.invite("Lee", "lee@example.com", :boss))
    id = id_of(partner, "lee")
    var was = copy cast.details
    if is_plumber { was.plumber_id = id }
    if is_boss { was.boss_id = id }
    digs = Step.all.map(step => another_dig(run_by_boss(cast), was, step))
    before = digs.map(dig => (seen_by(dig.boss, dig), history_for(dig.boss, dig)))

    var handed_over = copy was
    match change {
      :disabled => partner.send(Server.people.set_disabled(id, true))
      :given_role(role) => partner.send(Server.people.set_role(id, role))
      :invited_again(role) => partner.send(Server.people.invite("Lee", "lee@example.com", role))
    }

    left_as = if change is :given_role(role) | :invited_again(role) { role } else { Role.customer }
    if is_plumber and left_as is :customer { handed_over.plumber_id = partner_id }
    if is_boss and left_as is not :boss { handed_over.boss_id = partner_id }
    recorded = handover_story(was, handed_over)
    for i, dig in digs {
      (shown, history) = before[i]
      expect seen_by(dig.boss, dig).request == shown.request
      if shown.stage is :open and handed_over != was {
        expect saved_details(dig) == handed_over
        expect history_for(dig.boss, dig) == recorded + history
      } else {
        expect saved_details(dig) == was and history_for(dig.boss, dig) == history
      }
    }
  })
}

test "on any job, customers have the plumber's number just while he works for the company" {
  set_time_limit(2m)
  (role, is_disabled) = (each(Role.all), each(true, false))
  play(() => {
    cast = open_dig()
    add_phone(cast.plumber)
    digs = Step.all.map(step => another_dig(run_by_boss(cast), cast.details, step))
    cast.boss.send(Server.people.set_role(cast.details.plumber_id, role))
    if is_disabled {
      cast.boss.send(Server.people.set_disabled(cast.details.plumber_id, true))
    }

    if each(true, false) {
      as_earlier_release((_, _) => {})
    }

    expected = if is_disabled or role is :customer { "" } else { "555 0101" }
    for customer in [copy cast.owner, copy cast.tenant] {
      for dig in digs {
        expect seen_by(customer, dig).people.plumber.phone == expected
      }

      expect customer.send(Server.jobs.mine()).all(shown => shown.people.plumber.phone == expected)
    }
  })
}

test "a boss who is demoted and then disabled hands over each place as she loses it" {
  play(() => {
    (first, (partner, partner_id)) = (requested_dig(), invited("Max", :boss))
    (cast, bea_id) = (Dig { ..first, boss: partner }, copy first.details.boss_id)
    say(first.owner, first, :pick(:patch))
    say(first.tenant, first, :yes)
    waiting = copy cast
    dug_by_bea = Details { ..cast.details, plumber_id: bea_id, boss_id: partner_id }
    second = another_dig(run_by_boss(cast), dug_by_bea, :opened)
    finished = another_dig(run_by_boss(cast), cast.details, :finished)
    (history, finished_history) =
      (history_for(waiting.boss, waiting), history_for(finished.boss, finished))

    cast.boss.send(Server.people.set_role(bea_id, :plumber))
    tab = job_tab(waiting.plumber, waiting)
    expect holdup(tab) == "Waiting on Max" and verdicts(waiting) == [:waiting, :yes, :yes]
    expect tab.texts(css(".history li:first-child > p"))
      == ["Max changed the boss", "Boss: Max (was Bea)"]
    expect history_for(waiting.boss, waiting)[2..] == history
      and saved_details(second) == second.details

    cast.boss.send(Server.people.set_disabled(bea_id, true))
    expect saved_details(second).plumber_id == partner_id
    expect saved_details(finished) == finished.details
      and history_for(finished.boss, finished) == finished_history
  })
}

test "a boss doesn't take over a job at their own house" {
  play(() => {
    dig = requested_dig()
    (customer, id) =
      each((dig.owner, dig.details.owner_id), (dig.tenant, dig.details.tenants[0].id))
    add_phone(dig.plumber)
    history = history_for(dig.boss, dig)
    dig.boss.send(Server.people.set_role(id, :boss))
    customer.send(Server.people.set_disabled(dig.details.plumber_id, true))
    expect saved_details(dig) == dig.details and history_for(dig.boss, dig) == history
    expect seen_by(customer, dig).people.plumber.phone == ""

    customer.send(Server.people.set_disabled(dig.details.plumber_id, false))
    expect seen_by(customer, dig).people.plumber.phone == "555 0101"
  })
}

test "samples are handed over too, and so is a sample person's real job as they're put away" {
  play(() => {
    (dig, (partner, partner_id)) = (open_dig(), invited("Max", :boss))
    load_samples(partner)
    ((_, plumber_id), (tenant, _)) =
      (sample_person(partner, "plumber"), sample_person(partner, "tenant"))
    dig.boss.send(Server.people.set_disabled(partner_id, true))
    sample = copy tenant.send(Server.jobs.mine())[0]
    expect saved_details(Dig { ..dig, id: sample.id }).boss_id == dig.details.boss_id
    expect sample.people.plumber.phone == "503 555 0101"

    (_, boss_id) = sample_person(dig.boss, "dana")
    mixed =
      each(Details { ..dig.details, plumber_id }, Details { ..dig.details, plumber_id, boss_id })
    as_earlier_release((db, tx) => correct_unchecked(edit db, edit tx, dig.id, mixed))
    dig.boss.send(Server.samples.put_away())
    expect saved_details(dig) == Details { ..dig.details, plumber_id: dig.details.boss_id }
  })
}

test "a plumber who is disabled just as he's put on a job isn't left on it" {
  lags = [3ms, 1ms * each(0..=6)]
  play(() => {
    (dig, (partner, partner_id), (_, plumber_id)) =
      (open_dig(), invited("Max", :boss), invited("Cal", :plumber))
    race = [
      partner.new_call(Server.people.set_disabled(plumber_id, true)),
      dig.boss.new_call(Server.jobs.correct(dig.id, Edit.of(dig.details, Details {
        ..dig.details,
        plumber_id,
      }))),
    ]
    won = tasks.map_index(2, i => {
      scenarios.wait(lags[i])
      race[i].send().status() == 200
    })

    expect won[0]
      and saved_details(dig).plumber_id == if won[1] { partner_id } else { dig.details.plumber_id }
  })
}
