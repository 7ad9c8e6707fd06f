// What the three questions share: on a pin, on keeping two guests apart, and on starting over.
import widgets/dialog

// The question that the server put instead of saving a change, if it did. It stays as it was put,
// so it never changes under the organizer's hand.
pub helper asking<Q: Copy + Owned>() {
  pub var question: Q? = none

  // Use this as the dialog's key, so that each new question starts afresh.
  pub var times_asked = 0
  pub live is_asked_again = @times_asked > 1

  // The reply is none once the change has been saved.
  pub fn hear(reply: Q?) {
    @times_asked = if @question is none { 1 } else { @times_asked + 1 }
    @question = reply
  }

  pub fn decline() { @question = none }
}

// The focus starts at the title, so that a long question opens at its top, and Enter agrees to
// nothing. In a short one it starts at the button that declines.
pub view QuestionDialog(
  title: Str,
  is_short: Bool = false,
  is_asked_again: Bool = false,
  not_saved: Str = "nothing was saved",
  decline: Str = "Cancel",
  agree_button: view(),
  on.decline,
  children: view(),
  ...form,
) {
  <dialog.AlertDialog aria-label={title} on.close={on.decline()}>
    <form ...>
      if is_short { <h2>{title}</h2> } else { <h2 tabindex="-1" autofocus>{title}</h2> }
      if is_asked_again {
        <p class="alert warning" role="alert">
          "The plan has changed, so {not_saved}. This is what it would do now."
        </p>
      }
      children()
      <footer>
        <button type="button" on.click={on.decline()}>{decline}</button>
        agree_button()
      </footer>
    </form>
  </dialog.AlertDialog>
}
