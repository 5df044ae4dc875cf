// The buttons for whoever runs a job.
import calls
import icons { Icon }
import locale
import zone { Zone }
import widgets/dialog
import ../../share/progress { Status }
import ../../src/job_view { JobView, WorkOrder }
import ../../src/work
import ./clock
import ./reason_dialog { ReasonDialog }

// The one thing to do next, if it's the crew's move.
pub view NextStep(job: JobView, status: Status) {
  match status {
    :digging => <a class="button primary big" href="/jobs/{job.id}/request">"Request extra work"</a>
    :expired => <a class="button primary big" href="/jobs/{job.id}/request">
      "Offer a new shutoff"
    </a>
    :ready => {
      if job.order is some(order) {
        <StartButton order={order} clocks={clock.clocks_in(job.zone)}/>
      }
    }
    :under_way => <FinishButton id={job.id}/>
    else => {}
  }
}

view StartButton(order: WorkOrder, clocks: Zone) {
  live decision = calls.deciding_on(order)

  <button
    class="primary big"
    on.click={
      if await confirm_if_early(order.shutoff.off_from, clocks) {
        await Server.work.start(@decision.seen)
      }
    }
  >
    "Start {order.method.noun}"
  </button>
}

fn confirm_if_early(off_from: Moment, clocks: Zone) -> Bool {
  if clock.days_ahead(off_from, clock.now, clocks) <= 0 { return true }
  day = clocks.to_local(off_from).date
  await dialog.confirm(
    "The shutoff isn't until {locale.date(day, :full)}. Start anyway?",
    detail: "Nobody can change an answer afterwards, or call the job off.",
    accept: "Start now",
    decline: "Not yet",
    is_destructive: true,
  )
}

view FinishButton(id: Str) {
  <button
    class="primary big"
    on.click={
      if await dialog.confirm(
        "Is the water back on?",
        detail: "This finishes the job.",
        accept: "Yes, it's on",
      ) {
        await Server.work.finish(id)
      }
    }
  >
    "Finish the job"
  </button>
}

pub view OtherSteps(job: JobView) {
  var is_calling_off = false

  <div class="row">
    if job.request is not none {
      <a class="button" href="/jobs/{job.id}/request"><Icon name={icons.pencil}/>"Revise"</a>
    }
    if not job.is_sample {
      <a class="button ghost" href="/jobs/{job.id}/details">"Details"</a>
    }
    <button class="ghost" on.click={@is_calling_off = true}>"Call off"</button>
  </div>
  if @is_calling_off {
    <ReasonDialog
      title="Call off this job?"
      hint="This can't be undone. Customers don't see the reason."
      button="Call it off"
      on.send={await Server.work.call_off(job.id, value)}
      on.close={@is_calling_off = false}
    />
  }
}
