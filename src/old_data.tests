import server/saved_state
import ./helpers/earlier_release { correct_unchecked }
import ./helpers/values { all_yes, answer_by, at_hour, tenant_party, usual_job }
import ./job { Details }

test "an answer since the address changed is kept, and so is all of a job that has started" {
  var db = state.empty_state(), tx = saved_state.fake_tx("plumber", at_hour(10))
  approved = usual_job(all_yes())
  moved = Details { ..approved.details, address: "90 Birch Road" }
  db.add_job("1", approved)
  correct_unchecked(edit db, edit tx, "1", Details { ..approved.details, plumber_id: "other" })
  expect without_old_answers(db, "1") is none

  correct_unchecked(edit db, edit tx, "1", moved)
  _ = db.record(edit tx, "1", :answered(answer_by(tenant_party, :yes)))
  expect without_old_answers(db, "1") is some((_, mended))
    and mended.answers == Answers { tenants: all_yes().tenants }

  db.save_job("1", Job { ..approved, details: moved, stage: :started(at_hour(11)) })
  expect without_old_answers(db, "1") is none
}
