// Asks why someone is declining a request or calling off a job.
import widgets/dialog
import ../../share/terms { Reason }

pub view ReasonDialog(title: Str, hint: Str, button: Str, on.send: Reason, on.close) {
  <dialog.Dialog aria-label={title} on.close={on.close()}>
    <form on.submit={await on.send(form)}>
      <h2>{title}</h2>
      <div><label>"Reason" <textarea name="value" rows="3" autofocus></textarea></label></div>
      <p class="muted">{hint}</p>
      <footer>
        <button type="button" on.click={on.close()}>"Cancel"</button>
        <button class="danger">{button}</button>
      </footer>
    </form>
  </dialog.Dialog>
}
