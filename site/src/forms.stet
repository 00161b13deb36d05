// The parts that forms share.
import calls { CallError }
import widgets/dialog

// An input and its label. If what's typed is refused, Stet puts the reason after the label, inside
// the div.
pub view Field(label: Str, hint: Str = "", ...input) {
  <div>
    <label>{label} <input aria-description={hint} .../></label>
    if not hint.is_empty() { <small class="muted" aria-hidden="true">{hint}</small> }
  </div>
}

// A click outside doesn't close it, since that would lose what was typed.
pub view FormDialog(title: Str, on.close, children: view()) {
  <dialog.AlertDialog aria-label={title} class="form-dialog" on.close={on.close()}>
    <div class="stack"><h2>{title}</h2> children()</div>
  </dialog.AlertDialog>
}

// A dialog whose form needs something from the server. Until that has come, it only has Cancel.
pub view LoadingDialog<T: Owned + Copy + Equal>(
  title: Str,
  loaded: T?,
  refusal: CallError?,
  on.close,
  content: view(T),
) {
  <FormDialog title={title} on.close={on.close()}>
    if refusal is some(why) { <p class="alert danger">{why.message}</p> }
    if loaded is some(found) {
      content(found)
    } else {
      <button class="end" on.click={on.close()}>"Cancel"</button>
    }
  </FormDialog>
}

pub view FormButtons(save: Str, on.cancel) {
  <footer>
    <button type="button" on.click={on.cancel()}>"Cancel"</button>
    <button class="primary">{save}</button>
  </footer>
}
