import ./helpers/values { all_yes, answer_by, at_hour, usual_job }

test "the quicker option sets the expiry until the owner picks" {
  expect usual_job(Answers {}).expires_at() == at_hour(18)
  expect usual_job(all_yes(:patch)).expires_at() == at_hour(18)
  expect usual_job(all_yes(:replacement)).expires_at() == at_hour(14)
}

test "a job's status follows its answers and the clock" {
  one_no = Answers { owner: answer_by(:owner, :no("Too much.")) }
  expect Job { ..usual_job(Answers {}), proposal: none }.progress().at(at_hour(99)) is :digging
  expect usual_job(Answers { ..all_yes(), boss: none }).progress().at(at_hour(9)) is :waiting
  expect usual_job(one_no).progress().at(at_hour(9)) is :declined
  expect usual_job(all_yes()).progress().at(at_hour(18)) is :ready
  expect usual_job(each(all_yes(), one_no)).progress().at(at_hour(18) + 1ms) is :expired
  started = Job { ..usual_job(all_yes()), stage: :started(at_hour(12)) }
  expect started.progress().at(at_hour(99)) is :under_way
}

test "someone who joins the company is still just a customer at their own house" {
  job = usual_job(Answers {})
  expect job.seat_of("tenant", Role.boss.rank()) == some(:tenant)
  expect job.seat_of("owner", Role.boss.rank()) == some(:owner)
  expect job.seat_of("other", Role.plumber.rank()) == some(:colleague)
  expect job.seat_of("plumber", Role.customer.rank()) is none
}
