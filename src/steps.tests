import ./answers { Answers }
import ./helpers/values { all_yes, at_hour, id_for, tenant_party, usual_job, usual_proposal }
import ./job

test "of every mix of yes, no and silence, only three yeses let work start" {
  no = some(Reply.no("No."))
  boss: Reply? = each(none, no, some(Reply.yes))
  owner: Reply? = each(none, no, some(Reply.pick(:patch)))
  tenant: Reply? = each(none, no, some(Reply.yes))
  var job = usual_job(Answers {})
  for (party, said) in [(Party.boss, boss), (Party.owner, owner), (tenant_party, tenant)] {
    if said is some(reply) { answer(edit job, party, reply, id_for(party), at_hour(9)) }
  }

  is_unanimous = boss is some(:yes) and owner is some(:pick(_)) and tenant is some(:yes)
  expect (start(edit job, at_hour(10)) fails _) != is_unanimous
}

test "work can start at the last moment, but not after it" {
  var job = usual_job(all_yes(:replacement))
  expect start(edit job, at_hour(14) + 1ms) fails e and e.message.contains("too late")
  start(edit job, at_hour(14))
  expect job.stage == :started(at_hour(14))
}

test "an answer has to be one of the choices" {
  var job = Job { ..usual_job(Answers {}), proposal: Proposal { ..usual_proposal(), patch: none } }
  expect answer(edit job, :owner, each(Reply.yes, Reply.pick(:patch)), "owner", at_hour(9)) fails _
  expect answer(edit job, :tenant("tenant"), :pick(:replacement), "tenant", at_hour(9)) fails _
}
