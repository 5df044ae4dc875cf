// Where a job has got to. A request expires with nothing being saved, so the page asks again as its
// clock moves.

// Lists are sorted in this order.
pub table Status | label: Str       | tone: Literal | is_over: Bool {
  expired        | "Expired"        | "danger"      | false
  declined       | "Declined"       | "danger"      | false
  waiting        | "Waiting"        | "warning"     | false
  ready          | "Ready to start" | "success"     | false
  under_way      | "Under way"      | "primary"     | false
  digging        | "No request"     | "quiet"       | false
  finished       | "Finished"       | "quiet"       | true
  called_off     | "Called off"     | "quiet"       | true
}

// `status` is what it is until `expires_at`.
pub data Progress { status: Status, expires_at: Moment? = none }

pub fn Progress.at(self, now: Moment) -> Status {
  if @expires_at is some(limit) and now > limit { :expired } else { @status }
}
