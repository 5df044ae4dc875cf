// Where a boss loads the sample jobs, and puts them away.
import locale
import widgets/dialog
import ../../src/samples
import ./layout { Field }

pub view SamplesCard() {
  live status = Server.samples.status()

  if @status is some(:unused) {
    <form class="card" on.submit={await Server.samples.load(locale.zone_name() else "UTC", form)}>
      <h2>"Try it with sample jobs"</h2>
      <p>
        "They come with a plumber, an owner and a tenant whom you can sign in as. Those people see only the samples."
      </p>
      <Field
        label="Password for the sample people"
        name="password"
        type="password"
        required
        autocomplete="new-password"
      />
      <div class="row">
        <button>"Load sample jobs"</button>
        <PutAwayButton label="No thanks"/>
      </div>
    </form>
  } else if @status is some(:shown) {
    <section class="card stack">
      <h2>"Sample jobs"</h2>
      <p>
        "To see 14 Alder Street from the other side, sign in as "
        <b>"plumber@sample.example"</b> ", "
        <b>"owner@sample.example"</b>
        " or "
        <b>"tenant@sample.example"</b>
        ", with the password that you chose."
      </p>
      <div><PutAwayButton label="Put the samples away"/></div>
    </section>
  }
}

view PutAwayButton(label: Str) {
  <button
    type="button"
    on.click={
      if await dialog.confirm(
        "Put the samples away?",
        detail: "They can't be loaded afterward.",
        accept: "Put away",
      ) {
        await Server.samples.put_away()
      }
    }
  >
    {label}
  </button>
}
