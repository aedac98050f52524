import widgets/dialog
import ./dialogs

// A form in a dialog. A click outside leaves it open, so that a slip doesn't lose what was typed.
// `on.submit` is called through `dialogs.guard`.
pub view FormDialog(title: Str, accept: Str, problem: Str?, children: view(), on.submit, on.close) {
  <dialog.AlertDialog aria-label={title} on.close={on.close()}>
    <form on.submit={dialogs.guard(() => on.submit())}>
      <h2>{title}</h2>
      children()
      if problem is some(message) { <p class="alert danger" role="alert">{message}</p> }
      <footer>
        <button type="button" on.click={on.close()}>"Cancel"</button>
        <button class="primary">{accept}</button>
      </footer>
    </form>
  </dialog.AlertDialog>
}
