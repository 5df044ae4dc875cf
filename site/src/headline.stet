// The large lettering: who is holding things up, and until when a yes is of any use.
import locale
import ../../share/progress { Status }
import ../../share/terms { duration }
import ../../share/wording { all_said_yes }
import ../../share/words { each_once }
import ../../src/job_view { ApprovalView, JobView, OptionView, RequestView, Verdict }
import ./clock { day_text, moment_text, time_left, time_text }

pub view Headline(job: JobView) {
  live status = job.progress.at(clock.now)
  live detail = detail_of(job, @status, clock.now)

  <div class="headline">
    <div role="status">
      <p class="holdup">{title_of(job, @status)}</p>
      if not @detail.is_empty() { <p class="holdup-detail">{@detail}</p> }
      for approval in job.request?.approvals else [] if @status is :declined {
        if approval.verdict is :no(some(reason)) {
          <p class="reason">"{approval.party.topic()}: “{reason}”"</p>
        }
      }
    </div>
    if job.request is some(request) {
      if @status is :waiting | :declined | :ready {
        <div class="deadlines">
          for option in request.options
              if request.picked is none or request.picked == option.method {
            <Deadline
              option={option}
              back_by={request.shutoff.back_by}
              zone={job.zone}
              is_ready={@status is :ready}
            />
          }
        </div>
      } else if water_due(job, request) is some(due) {
        <p class="deadline">
          <span>
            if clock.now > due { "The water was due back at " } else { "Water back at about " }
          </span>
          <BigTime at={due} zone={job.zone}/>
        </p>
      }
    }
  </div>
}

pub view StatusBadge(status: Status) { <span class="badge {status.tone}">{status.label}</span> }

view Deadline(option: OptionView, back_by: Moment, zone: Str, is_ready: Bool) {
  live left = option.last_yes - clock.now
  live day = day_text(back_by, clock.now, zone)
  live night = if @day == "today" { "tonight" } else { @day }

  <p class="deadline" class.soon={0s <= @left < 30m} class.passed={@left < 0s}>
    <span>
      <b>"{option.method.label}: "</b>
      if is_ready { "starting by " } else { "a yes by " }
    </span>
    <BigTime at={option.last_yes} zone={zone}/>
    if @left < 0s {
      <span>" Too late for water {@night}."</span>
    } else {
      <span>" gets the water back {@night}. "</span>
      <span class="time-left">{time_left(@left)}</span>
    }
  </p>
}

view BigTime(at: Moment, zone: Str) {
  live day = day_text(at, clock.now, zone)

  <strong>
    {time_text(at, zone)}
    if @day != "today" { <small>" {@day}"</small> }
  </strong>
}

fn title_of(job: JobView, status: Status) -> Text {
  match status {
    :digging => "No extra work so far"
    :waiting => "Waiting on {names(job, "you", verdict => verdict is :waiting)}"
    :declined => "{names(job, "You", verdict => verdict is :no(_))} said no"
    :expired => "Out of time"
    :ready => all_said_yes((job.request?.approvals else []).map(it => copy it.party))
    :under_way => "Work is under way"
    :finished => "The water is back on"
    :called_off => "Called off"
  }
}

fn detail_of(job: JobView, status: Status, now: Moment) -> Text {
  off_from = job.request?.shutoff.off_from else return ""
  match status {
    :declined => {
      silent = names(job, "you", verdict => verdict is :waiting)
      if silent.is_empty() { "" } else { "Also waiting on {silent}." }
    }
    :expired => {
      plumber = if job.seat is :plumber { "you" } else { job.people.plumber.name }
      "Waiting on {plumber} to offer a new shutoff."
    }
    :ready | :under_way if now < off_from =>
      "The water stays on until {moment_text(off_from, now, job.zone)}."
    else => ""
  }
}

// Lists those whose verdict passes the test, beginning with the reader. An owner who has said no to
// one of her questions isn't listed again as waiting.
fn names(job: JobView, you: Str, is_listed: fn(Verdict) -> Bool) -> Text {
  var listed = List<Text>()
  for approval in holdouts(job) {
    if not is_listed(approval.verdict) { continue }
    person = job.people.get(approval.party)

    // Any boss can give an answer that's still awaited.
    is_mine = if approval.verdict is :waiting {
      job.questions.any(it => it.party == approval.party)
    } else {
      person.is_reader
    }

    if is_mine { listed.insert(0, you) } else { listed.push(person.name) }
  }

  locale.list(listed)
}

// Has a row for each person who hasn't said yes, with the noes first.
fn holdouts(job: JobView) -> List<ApprovalView> {
  var rows = (job.request?.approvals else []).filter(it => it.verdict is not :yes)
  rows.sort_by(it => it.verdict is :waiting)
  once = each_once(rows.map(it => copy it.party))
  rows.filter(it => once.has(it.party))
}

// Work may be marked started early, but its hours without water begin at the agreed shutoff.
fn water_due(job: JobView, request: RequestView) -> Moment? {
  :started(started_at) = job.stage else return none
  picked = try request.options.first_where(option => request.picked == option.method)
  max(started_at, request.shutoff.off_from) + duration(picked.hours)
}
