// Asks a clerk to confirm a decision about a work, and for the reason that members will read.
import widgets/dialog
import ./layout { Field }

pub view ReasonDialog(question: Str, accept: Str, children: view(), on.confirm: Text, on.close) {
  fn confirm(reason: Text) {
    await on.confirm(reason)
    await on.close()
  }

  <dialog.Dialog aria-label={question} on.close={on.close()}>
    <form data-never-store="" on.submit={await confirm(form)}>
      <h2>{question}</h2>
      <p class="muted">children()</p>
      <Field label="Reason" name="reason" autocomplete="off" required autofocus/>
      <footer>
        <button class="danger">{accept}</button>
        <button type="button" on.click={on.close()}>"Cancel"</button>
      </footer>
    </form>
  </dialog.Dialog>
}
