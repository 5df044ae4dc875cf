import ./answers { Answers }
import ./helpers/values { usual_job }

test "the samples have the same statuses at any hour, even as the clocks change" {
  march_13_2027 = Moment.from_seconds(1_804_896_000)
  now = march_13_2027 + 59m * each(0..120)
  details = usual_job(Answers {}).details
  statuses =
    all(details, details, "neighbor", "America/Chicago", now).map(it => it.job.progress().at(now))
  expect statuses
    == [:waiting, :waiting, :declined, :ready, :under_way, :expired, :finished, :digging, :waiting]
}
