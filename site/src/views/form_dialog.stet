import widgets/dialog
import ../state
import ./dialogs

// A form in a dialog. A click outside leaves it open, so that a slip doesn't lose what was typed.
// It's submitted only while its subject is there, and with `state.tryout` up to date. `on.submit`
// is told whether that took in a change that wasn't on the screen.
pub view FormDialog(
  title: Str,
  accept: Str,
  problem: Str?,
  children: view(),
  on.submit: Bool,
  on.close,
) {
  fn submit() {
    has_news = state.catch_up()
    if dialogs.lapse is none { on.submit(has_news) }
  }

  <dialog.AlertDialog aria-label={title} on.close={on.close()}>
    <form on.submit={submit()}>
      <h2>{title}</h2>
      children()
      if problem is some(message) { <p class="alert danger" role="alert">{message}</p> }
      <footer>
        <button type="button" on.click={on.close()}>"Cancel"</button>
        <button class="primary">{accept}</button>
      </footer>
    </form>
  </dialog.AlertDialog>
}
