// A user's own account.
import editing { Draft }
import widgets/toasts
import ../../src/account { Profile }
import ./layout { Field, Shell }

view AccountScreen() at "/account" in Shell {
  live profile = await Server.account.my_profile()

  <title>"Your account"</title>
  <header>
    <h1>"Your account"</h1>
    <button on.click={Server.sign_out("/")}>"Sign out"</button>
  </header>
  <div class="pair">
    <ProfileForm key={1} profile={@profile}/>
    <PasswordForm/>
  </div>
}

view ProfileForm(profile: Profile) {
  var draft = Draft.of(profile)

  <form
    class="card"
    edits={edit @draft}
    key={1}
    on.submit={
      await Server.account.change_profile(form)
      toasts.show("Saved.", kind: :success)
    }
  >
    <Field label="Name" value={edit @draft.name} required autocomplete="name"/>
    <Field label="Phone" type="tel" value={edit @draft.phone} autocomplete="tel"/>
    <button class="primary">"Save"</button>
  </form>
}

view PasswordForm() {
  var is_changed = false

  <form
    class="card"
    on.submit={
      @is_changed = false
      await Server.account.change_password(form)
      form.reset()
      @is_changed = true
    }
  >
    <Field
      label="Current password"
      name="old_password"
      type="password"
      required
      autocomplete="current-password"
    />
    <Field
      label="New password"
      name="new_password"
      type="password"
      required
      autocomplete="new-password"
    />
    <button class="primary">"Change password"</button>
    <p role="status">
      if @is_changed { "Your password has been changed." }
    </p>
  </form>
}
