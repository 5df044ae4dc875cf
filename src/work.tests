import tasks
import server/scenarios { kill }
import ./helpers/accounts { invited }
import ./helpers/cast {
  approve, approved_dig, clock, correct, dearer_request, order_of, question_for, requested_dig,
  revise, say, seen_by, usual_request, verdicts,
}
import ./job { Details }
import ./main { play }
import ./requests { Request }

with scenarios

test "a new price goes back to the owner, and the other approvals survive that and a restart" {
  play(() => {
    dig = approved_dig()
    starting = Server.work.start(order_of(dig))
    revise(dig, dearer_request())
    kill()
    scenarios.start([])
    expect verdicts(dig) == [:yes, :waiting, :yes]
    expect dig.plumber.send(starting) fails e
      and e.message == "Work can't start without a yes from the owner."
    say(dig.owner, dig, :pick(:patch))
    dig.plumber.send(starting)
    expect seen_by(dig.tenant, dig).stage is :started(_)
  })
}

test "a yes from an old screen counts only if that person's part is unchanged" {
  play(() => {
    dig = requested_dig()
    (price, shutoff) = (question_for(dig.owner, dig), question_for(dig.tenant, dig))
    revise(dig, dearer_request())
    expect dig.owner.send(Server.work.answer(price, :pick(:patch))) fails e
      and e.code == "changed_elsewhere"
    dig.tenant.send(Server.work.answer(shutoff, :yes))
    expect verdicts(dig) == [:waiting, :waiting, :yes]
  })
}

test "three yeses for one house don't start work at another" {
  play(() => {
    dig = approved_dig()
    starting = Server.work.start(order_of(dig))
    correct(dig.plumber, dig, Details { ..dig.details, address: "90 Birch Road" })
    expect dig.plumber.send(starting) fails e and e.message.contains("without a yes")
    expect verdicts(dig) == [:waiting, :waiting, :waiting]
  })
}

test "no answer counts if its screen had another address, however alike" {
  play(() => {
    dig = requested_dig()
    pressed = [
      (copy dig.boss, question_for(dig.boss, dig), Reply.yes),
      (copy dig.owner, question_for(dig.owner, dig), Reply.pick(:patch)),
      (copy dig.tenant, question_for(dig.tenant, dig), Reply.yes),
    ]
    correct(dig.plumber, dig, Details {
      ..dig.details,
      address: each("90 Birch Road", "14 Alder street"),
    })

    for (person, question, yes) in pressed {
      for reply in [yes, :no("No.")] {
        expect person.send(Server.work.answer(question, reply)) fails e
          and e.code == "changed_elsewhere"
      }
    }

    expect verdicts(dig) == [:waiting, :waiting, :waiting]
  })
}

test "a plumber whose screen has the old address doesn't start on the yeses for the new one" {
  play(() => {
    dig = approved_dig()
    starting = Server.work.start(order_of(dig))
    correct(dig.boss, dig, Details { ..dig.details, address: "90 Birch Road" })
    approve(dig)
    expect dig.plumber.send(starting) fails e and e.code == "changed_elsewhere"
    dig.plumber.send(Server.work.start(order_of(dig)))
  })
}

test "nobody answers another's question, or runs a job that isn't theirs" {
  play(() => {
    dig = approved_dig()
    ((colleague, _), (stranger, _)) = (invited("Cal", :plumber), invited("Nell"))
    as_boss = Server.work.answer(question_for(dig.boss, dig), :no("No."))
    expect dig.plumber.send(as_boss) fails e and e.kind is :forbidden
    expect dig.tenant.send(as_boss) fails e and e.code == "changed_elsewhere"
    expect stranger.send(as_boss) fails e and e.kind is :not_found
    for call in [
      Server.work.start(order_of(dig)),
      Server.work.finish(dig.id),
      Server.work.call_off(dig.id, "Rain."),
    ] {
      for person in [copy colleague, copy dig.owner, copy dig.tenant] {
        expect person.send(call) fails e and e.kind is :forbidden
      }

      expect stranger.send(call) fails e and e.kind is :not_found
    }
  })
}

test "the plumber doesn't start a patch that the owner has since swapped for a replacement" {
  play(() => {
    dig = approved_dig()
    patching = Server.work.start(order_of(dig))
    say(dig.owner, dig, :pick(:replacement))
    expect dig.plumber.send(patching) fails e and e.code == "changed_elsewhere"
    expect seen_by(dig.plumber, dig).stage is :open
  })
}

test "an expired request needs only a new shutoff, and the tenant's yes to it" {
  play(() => {
    dig = approved_dig()
    scenarios.wait(9h)
    expect dig.plumber.send(Server.work.start(order_of(dig))) fails e
      and e.message.contains("too late")
    expect say(dig.tenant, dig, :yes) fails e and e.message.contains("too late")
    revise(dig, Request {
      ..usual_request(),
      day: usual_request().day.with_day(2),
      off_from: clock(8),
    })

    expect verdicts(dig) == [:yes, :yes, :waiting]
    say(dig.tenant, dig, :yes)
    dig.plumber.send(Server.work.start(order_of(dig)))
  })
}

test "once work has started, it can only be finished" {
  play(() => {
    dig = approved_dig()
    (taking_back, finishing) =
      (Server.work.answer(question_for(dig.owner, dig), :no("Wait.")), Server.work.finish(dig.id))
    expect dig.plumber.send(finishing) fails e and e.message == "Work hasn't started yet."
    dig.plumber.send(Server.work.start(order_of(dig)))
    expect revise(dig, dearer_request()) fails e and e.message.contains("already started")
    expect dig.owner.send(taking_back) fails e and e.message.contains("already started")
    expect dig.boss.send(Server.work.call_off(dig.id, "Rain.")) fails e
      and e.message.contains("already started")
    dig.plumber.send(finishing)
    expect dig.boss.send(finishing) fails e and e.message == "This job is already finished."
  })
}

test "a job that's called off can't be started" {
  play(() => {
    dig = approved_dig()
    starting = Server.work.start(order_of(dig))
    dig.boss.send(Server.work.call_off(dig.id, "Rain."))
    expect dig.plumber.send(starting) fails e and e.message == "This job has been called off."
  })
}

// A simulation of a whole server gets few orders, so these two also vary when each person begins.
test "three answers at once all count" {
  set_time_limit(2m)
  lags = [0ms, 3ms * each(0..3), 3ms * each(0..3)]
  first = each(0..3)
  play(() => {
    dig = requested_dig()
    people = [copy dig.boss, copy dig.owner, copy dig.tenant]
    simulate(only: [], () => {
      _ = tasks.map_index(3, i => {
        scenarios.wait(lags[(first + i) % 3])
        say(people[i], dig, if i == 1 { :pick(:patch) } else { :yes })
      })

      expect verdicts(dig) == [:yes, :yes, :yes]
    })
  })
}

test "of a start and a no at once, just one counts" {
  set_time_limit(2m)
  lags = [6ms, 1ms * each(0..=12)]
  play(() => {
    dig = approved_dig()
    race = [
      (copy dig.plumber, Server.work.start(order_of(dig))),
      (copy dig.tenant, Server.work.answer(question_for(dig.tenant, dig), :no("Wait."))),
    ]
    simulate(only: [], () => {
      won = tasks.map_index(2, i => {
        scenarios.wait(lags[i])
        race[i].0.post_call(race[i].1).status() == 200
      })

      expect won[0] != won[1]
      expect (seen_by(dig.plumber, dig).stage is :started(_)) == (verdicts(dig)[2] is :yes)
    })
  })
}
