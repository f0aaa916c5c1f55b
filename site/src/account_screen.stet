// A user's own account.
import router
import widgets/dialog
import ../../src/account
import ./layout { Field, Shell }

view AccountScreen() at "/account" in Shell {
  live me = await Server.account.me()
  var is_changed = false

  <title>"Your account"</title>
  <h1>"Your account"</h1>
  <form
    class="card slim"
    on.submit={
      @is_changed = false
      await Server.account.change_password(form)
      form.reset()
      @is_changed = true
    }
  >
    <Field
      label="Current password"
      name="old_password"
      type="password"
      required
      autocomplete="current-password"
    />
    <Field
      label="New password"
      name="new_password"
      type="password"
      required
      autocomplete="new-password"
    />
    <button class="primary">"Change password"</button>
    <p role="status">
      if @is_changed { "Your password has been changed." }
    </p>
  </form>
  if @me.side is some(side) { <LeaveSide side={side}/> }
}

view LeaveSide(side: account.Side) {
  <div class="card stack slim">
    <h2>"Joined the wrong side?"</h2>
    <p class="muted">"You can choose again until you've posted or received a pitch."</p>
    <div>
      <button
        on.click={
          detail = "Your {side.name} details will be deleted."
          if await dialog.confirm(
            "Choose again?",
            detail: detail,
            accept: "Delete them",
            is_destructive: true,
          ) {
            await Server.account.leave_side()
            router.push("/")
          }
        }
      >
        "Choose again"
      </button>
    </div>
  </div>
}
