// The large lettering: who is holding things up, and until when a yes is of any use.
import locale
import zone { Zone }
import ../../share/approvals { ApprovalView, Verdict, holdouts }
import ../../share/progress { Status }
import ../../share/terms { duration }
import ../../share/wording { all_said_yes }
import ../../src/job_view { JobView, OptionView, RequestView }
import ./clock { day_text, moment_text, time_left, time_text }

// Any more names could push the deadline off a phone's first screen.
const most_named = 3

// The approvals have any more reasons.
const most_reasons = 3

// `children` goes straight under the lettering, where it's always on the first screen.
pub view Headline(job: JobView, children: view()) {
  live status = job.progress.at(clock.now)
  live clocks = clock.clocks_in(job.zone)
  live title = title_of(job, @status)
  live detail = detail_of(job, @status, clock.now, @clocks)

  <div class="headline">
    <div role="status">
      <p class="holdup" class.long={@title.char_count() > 70}>{@title}</p>
      if not @detail.is_empty() { <p class="holdup-detail">{@detail}</p> }
    </div>
    children()
    if job.request is some(request) {
      if @status is :waiting | :declined | :ready {
        <div class="deadlines">
          for option in request.options
              if request.picked is none or request.picked == option.method {
            <Deadline
              option={option}
              back_by={request.shutoff.back_by}
              clocks={@clocks}
              is_ready={@status is :ready}
            />
          }
        </div>
      } else if water_due(job, request) is some(due) {
        <p class="deadline">
          <span>
            if clock.now > due { "The water was due back at " } else { "Water back at about " }
          </span>
          <BigTime at={due} clocks={@clocks}/>
        </p>
      }
    }
    if @status is :declined {
      for i, reason in first_reasons(job) key i { <p class="reason">{reason}</p> }
    }
  </div>
}

pub view StatusBadge(status: Status) { <span class="badge {status.tone}">{status.label}</span> }

view Deadline(option: OptionView, back_by: Moment, clocks: Zone, is_ready: Bool) {
  live left = option.last_yes - clock.now
  live day = day_text(back_by, clock.now, clocks)
  live night = if @day == "today" { "tonight" } else { @day }

  <p class="deadline" class.soon={0s <= @left < 30m} class.passed={@left < 0s}>
    <span>
      <b>"{option.method.label}: "</b>
      if is_ready { "starting by " } else { "a yes by " }
    </span>
    <BigTime at={option.last_yes} clocks={clocks}/>
    if @left < 0s {
      <span>" Too late for water {@night}."</span>
    } else {
      <span>" gets the water back {@night}. "</span>
      <span class="time-left">{time_left(@left)}</span>
    }
  </p>
}

view BigTime(at: Moment, clocks: Zone) {
  live day = day_text(at, clock.now, clocks)

  <strong>
    {time_text(at, clocks)}
    if @day != "today" { <small>" {@day}"</small> }
  </strong>
}

fn title_of(job: JobView, status: Status) -> Text {
  match status {
    :digging => "No extra work so far"
    :waiting => "Waiting on {names(job, "you", verdict => verdict is :waiting)}"
    :declined => "{names(job, "You", verdict => verdict is :no(_))} said no"
    :expired => "Out of time"
    :ready => all_said_yes((job.request?.approvals else []).map(it => copy it.party))
    :under_way => "Work is under way"
    :finished => "The water is back on"
    :called_off => "Called off"
  }
}

fn detail_of(job: JobView, status: Status, now: Moment, clocks: Zone) -> Text {
  off_from = job.request?.shutoff.off_from else return ""
  match status {
    :declined => {
      silent = names(job, "you", verdict => verdict is :waiting)
      if silent.is_empty() { "" } else { "Also waiting on {silent}." }
    }
    :expired => {
      plumber = if job.seat is :plumber { "you" } else { job.people.plumber.name }
      "Waiting on {plumber} to offer a new shutoff."
    }
    :ready | :under_way if now < off_from =>
      "The water stays on until {moment_text(off_from, now, clocks)}."
    else => ""
  }
}

// Lists the holdouts whose verdict passes the test, and counts those who aren't among the first
// few.
fn names(job: JobView, you: Str, is_listed: fn(Verdict) -> Bool) -> Text {
  var listed = List<Text>(), unnamed = 0
  for place, approval in holdouts_to_name(job) {
    if not is_listed(approval.verdict) { continue }
    if place >= most_named {
      unnamed += 1
    } else {
      listed.push(if is_mine(job, approval) { you } else { job.people.get(approval.party).name })
    }
  }

  if unnamed > 0 { listed.push("{unnamed} more") }
  locale.list(listed)
}

// The noes come first, and the reader's row leads its group. They're sorted beforehand, so that an
// owner who has said no to one question is named for that, and not for the other that's waiting.
fn holdouts_to_name(job: JobView) -> List<ApprovalView> {
  var rows = copy (job.request?.approvals else [])
  rows.sort_by(it => (it.verdict is :waiting, not is_mine(job, it)))
  parties = holdouts(job.progress, rows)
  rows.filter(it => parties.has(it.party))
}

// Any boss can give an answer that's still awaited.
fn is_mine(job: JobView, approval: ApprovalView) -> Bool {
  if approval.verdict is :waiting {
    job.questions.any(it => it.party == approval.party)
  } else {
    job.people.get(approval.party).is_reader
  }
}

fn first_reasons(job: JobView) -> List<Text> {
  var reasons = List<Text>()
  for approval in job.request?.approvals else [] {
    if approval.verdict is :no(some(reason)) {
      reasons.push("{job.people.get(approval.party).name}: “{reason}”")
    }
  }

  reasons.truncate(most_reasons)
  reasons
}

// Work may be marked started early, but its hours without water begin at the agreed shutoff.
fn water_due(job: JobView, request: RequestView) -> Moment? {
  :started(started_at) = job.stage else return none
  picked = try request.options.first_where(option => request.picked == option.method)
  max(started_at, request.shutoff.off_from) + duration(picked.hours)
}
