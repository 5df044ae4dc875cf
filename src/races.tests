// Every two moves on one job are made at once, and have to end as if one had come first.
import calls { Edit }
import tasks
import server/scenarios { Call, wait }
import ../share/approvals { Verdict }
import ./helpers/accounts { invited }
import ./helpers/cast {
  Dig, another_dig, dearer_request, open_dig, order_of, question_for, seen_by, usual_request,
  verdicts, with_tenant,
}
import ./helpers/values { let_to }
import ./job { Details }
import ./jobs
import ./main { play }
import ./requests { Request }
import ./work

type Move =
  | start
  | tenant_declines
  | owner_swaps
  | reprice
  | replace_tenant
  | add_household
  | call_off

data Outcome {
  statuses: List<Int>,
  label: Text,
  verdicts: List<Verdict>,
  request: Request?,
  details: Details,
  history: List<Text>,
}

// The call that someone's screen would send, as the job now stands.
fn call_for(move: Move, dig: Dig, new_tenant_id: Str) -> Call {
  match move {
    :start => dig.plumber.new_call(Server.work.start(order_of(dig)))
    :tenant_declines =>
      dig.tenant.new_call(Server.work.answer(question_for(dig.tenant, dig), :no("Wait.")))
    :owner_swaps =>
      dig.owner.new_call(Server.work.answer(question_for(dig.owner, dig), :pick(:replacement)))
    :reprice => dig.boss.new_call(
      Server.requests.send(dig.id, Edit.of(some(usual_request()), some(dearer_request())))
    )
    :replace_tenant => {
      relet = Details { ..dig.details, tenants: let_to([new_tenant_id]) }
      dig.boss.new_call(Server.jobs.correct(dig.id, Edit.of(dig.details, relet)))
    }
    :add_household => {
      larger = Details { ..with_tenant(dig.details, new_tenant_id), asks_owner: true }
      dig.plumber.new_call(Server.jobs.correct(dig.id, Edit.of(dig.details, larger)))
    }
    :call_off => dig.boss.new_call(Server.work.call_off(dig.id, "Rain."))
  }
}

// Makes both moves on a new job that's ready to start. The first is sent `lead` before the second.
fn race(people: Dig, new_tenant_id: Str, moves: [Move], lead: Duration) -> Outcome {
  dig = another_dig(people, people.details, :approved)
  racing = moves.map(move => call_for(move, dig, new_tenant_id))
  statuses = tasks.map_index(2, i => {
    wait(if i == 0 { 1s } else { 1s + lead })
    Int(racing[i].send().status())
  })

  Outcome {
    statuses,
    label: seen_by(dig.plumber, dig).progress.status.label,
    verdicts: verdicts(dig),
    request: dig.plumber.send(Server.requests.current(dig.id)),
    details: dig.plumber.send(Server.jobs.details_of(dig.id)),
    history: dig.plumber.send(Server.jobs.history(dig.id)).map(line => copy line.story.action),
  }
}

test "any two moves at once end as they would one after the other" with scenarios {
  set_time_limit(2m)
  first = each(0..Move.all.size)
  moves = [Move.all[first], Move.all[each(first..Move.all.size)]]
  play(() => {
    (people, (_, new_tenant_id)) = (open_dig(), invited("Nell"))
    in_turn = [500ms, -500ms].map(lead => race(people, new_tenant_id, moves, lead))
    expect in_turn[0].statuses[0] == 200 and in_turn[1].statuses[1] == 200
    for lead in [-2ms, -1ms, 0ms, 1ms, 2ms] {
      outcome = race(people, new_tenant_id, moves, lead)
      expect in_turn.has(outcome) and outcome.statuses.all(status => status < 500)

      // The job was opened and requested, and three people said yes.
      expect outcome.history.size == 5 + outcome.statuses.count(status => status == 200)
    }
  })
}
