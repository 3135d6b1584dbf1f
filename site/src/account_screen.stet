// A user's own account.
import widgets/toasts
import ../../src/account
import ./layout { Field, Shell }

view AccountScreen() at "/account" in Shell {
  <title>"Your account"</title>
  <main class="flow narrow">
    <header>
      <h1>"Your account"</h1>
      <button on.click={Server.sign_out("/")}>"Sign out"</button>
    </header>
    <form
      class="card"
      on.submit={
        await Server.account.change_password(form)
        form.reset()
        toasts.show("Your password has been changed.", kind: :success)
      }
    >
      <Field
        label="Current password"
        name="old_password"
        type="password"
        required
        autocomplete="current-password"
      />
      <Field
        label="New password"
        name="new_password"
        type="password"
        required
        autocomplete="new-password"
      />
      <button class="primary">"Change password"</button>
    </form>
  </main>
}
