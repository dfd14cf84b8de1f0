// What every form shares: its dialog, its buttons, and the way that it refuses what's been entered.
import widgets/dialog

// Why a form can't do what one of its buttons asks. Whatever checks a field fails with this.
pub type Problem =
  | says(sentence: Text)
  // The fields are saying what's wrong already, so there's nothing to add.
  | already_shown

// A form that's open, with what it said when it last refused.
pub helper open_form(on.close) {
  pub var reason: Text? = none

  pub fn close() { on.close() }

  // Does a button's work and closes the form, or else leaves it as it was typed, and says why.
  pub fn attempt<E>(work: fn() fails Problem | E) {
    work() catch Problem(problem) {
      @reason = if problem is :says(sentence) { sentence } else { none }
      return
    }

    close()
  }
}

// Escape closes it, but a stray click outside doesn't. Any `other_buttons` come before Cancel.
pub view FormDialog(
  form: open_form,
  label: Str,
  heading: Str,
  submit_label: Str = "Save",
  on.submit,
  children: view(),
  other_buttons: view(),
) {
  <dialog.AlertDialog role="dialog" aria-label={label} on.close={form.close()}>
    <form class="stack" on.submit={on.submit()}>
      <h2>{heading}</h2>
      children()
      if form.reason is some(sentence) { <p class="alert danger" role="alert">{sentence}</p> }
      <footer>
        other_buttons()
        <button type="button" on.click={form.close()}>"Cancel"</button>
        <button class="primary">{submit_label}</button>
      </footer>
    </form>
  </dialog.AlertDialog>
}
