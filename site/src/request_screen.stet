// Where a plumber writes a request for extra work, or revises it.
import editing { Draft }
import locale
import router
import time { TimeOfDay }
import zone { LocalTime }
import widgets/toasts
import ../../share/terms { Method, Offer, Stretch }
import ../../src/job_view { JobView }
import ../../src/jobs
import ../../src/requests { Request }
import ./clock
import ./layout { Field, Shell }
import ./stretch_fields { StretchFields }

view RequestScreen(id: Text) at "/jobs/{id}/request" in Shell {
  live job = await Server.jobs.one(id)
  live current = await Server.requests.current(id)
  live heading = if @current is none { "Request extra work" } else { "Revise the request" }

  <title>{@heading}</title>
  <hgroup><h1>{@heading}</h1><p>{@job.address}</p></hgroup>
  <RequestForm key={id} job={@job} current={@current}/>
}

view RequestForm(job: JobView, current: Request?) {
  var opened_at = clock.clocks_in(job.zone).to_local(clock.now)
  var draft =
    Draft.of(current).preset((edit new) => if current is none { suggest(edit new, @opened_at) })

  <form
    class="request-form"
    edits={edit @draft}
    key={job.id}
    on.submit={
      await Server.requests.send(job.id, form)
      toasts.show("The request has been sent.", kind: :success)
      router.push("/jobs/{job.id}")
    }
  >
    <div class="pair">
      <section class="card stack">
        <h2>"Mark the bad stretch"</h2>
        <StretchFields stretch={edit @draft.stretch}/>
        <label>"What did you find?" <textarea rows="3" value={edit @draft.note}></textarea></label>
        <small class="muted">"The boss and the owner see this. Tenants don't."</small>
      </section>
      <div class="stack">
        <section class="card stack">
          <h2>"Offer a fix"</h2>
          <OfferFields method={:patch} offer={edit @draft.patch}/>
          <OfferFields method={:replacement} offer={edit @draft.replacement}/>
        </section>
        <section class="card stack">
          <h2>"Propose a shutoff"</h2>
          <Field label="Day" type="date" value={edit @draft.day} required/>
          <div class="fields">
            <Field label="Water off from" type="time" value={edit @draft.off_from} required/>
            <Field label="Back on by" type="time" value={edit @draft.back_by} required/>
          </div>
        </section>
      </div>
    </div>
    if current is not none and @draft.value() is some(typed) and current != typed {
      <Consequence job={job} typed={typed}/>
    }
    <footer>
      <button type="button" class="big" on.click={router.push("/jobs/{job.id}")}>"Cancel"</button>
      <button class="primary big">"Send for approval"</button>
    </footer>
  </form>
}

// The water goes off at the next half hour at the house, or tomorrow morning if it's late in the
// day.
fn suggest(edit new: Draft<Request?>, now: LocalTime) {
  if now.time <= on_the_hour(18) {
    new.day.set(now.date)
    new.off_from.set(next_half_hour(now.time))
  } else {
    new.day.set(now.date.plus_days(1) else panic("the calendar has ended"))
    new.off_from.set(on_the_hour(8))
  }

  new.back_by.set(on_the_hour(20))
  new.stretch.set(Stretch { start: 20, end: 30, length: 60 })
  new.patch.switch(true)
  new.replacement.switch(true)
}

fn on_the_hour(hour: Int) -> TimeOfDay { TimeOfDay.from_ms_since_midnight(1h.ms() * hour) }

fn next_half_hour(from: TimeOfDay) -> TimeOfDay {
  step = 30m.ms()
  TimeOfDay.from_ms_since_midnight(from.ms_since_midnight().ceil_div(step) * step)
}

expect next_half_hour(on_the_hour(9)) == on_the_hour(9)
expect next_half_hour(on_the_hour(9).plus(1ms)) == on_the_hour(9).plus(30m)

view OfferFields(method: Method, edit offer: Draft<Offer?>) {
  <label class="switch">
    <input type="checkbox" role="switch" checked={edit @offer}/> <b>{method.label}</b>
  </label>
  if @offer.is_on() {
    <div class="fields">
      <Field
        label="Price, $"
        aria-label="Price of {method.noun}"
        inputmode="decimal"
        value={edit @offer.price}
        required
      />
      <Field
        label="Hours without water"
        aria-label="Hours without water for {method.noun}"
        inputmode="decimal"
        value={edit @offer.hours}
        required
      />
    </div>
  }
}

// Says whose answers a revision would clear, before it's sent.
view Consequence(job: JobView, typed: Request) {
  live forecast = Server.requests.would_clear(job.id, typed)

  <p class="alert primary" role="status">
    match @forecast {
      none => "Checking who this goes back to…"
      some(:unsendable(reason)) => "{reason}"
      some(:goes_back_to([])) => "This keeps every answer that's been given."
      some(:goes_back_to(names)) => "This goes back to {locale.list(names)}."
    }
  </p>
}
