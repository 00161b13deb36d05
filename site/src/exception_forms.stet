// The buttons and the dialog with which an account manager keeps a client's exceptions.
import calls
import editing { Draft }
import icons { Icon }
import widgets/dialog
import widgets/toasts
import ../../src/exceptions
import ../../src/final_values { FinalValue }
import ./forms { Field, FormButtons, FormDialog }
import ./value_views { ValueField, ValueText }

pub view ExceptionButtons(row: FinalValue, on.edit) {
  live decision = calls.deciding_on(row)
  live about = "{row.title} for {row.client.name}"

  fn remove() {
    if await dialog.confirm(
      "Remove the exception to {@about}?",
      detail: "The value will be “{row.layers.inherited().written()}”, and will follow {inherited_from(row)} from now on.",
      accept: "Remove exception",
      is_destructive: true,
    ) {
      await Server.exceptions.remove(@decision.seen)
    }
  }

  <span class="row-buttons">
    if row.exception is none {
      <button class="ghost small" aria-label="Override {@about}" on.click={on.edit()}>
        "Override"
      </button>
    } else {
      <button
        class="ghost small icon"
        aria-label="Edit {@about}"
        data-tip="Edit"
        on.click={on.edit()}
      >
        <Icon name={icons.pencil}/>
      </button>
      <button
        class="ghost small icon"
        aria-label="Remove {@about}"
        data-tip="Remove"
        on.click={await remove()}
      >
        <Icon name={icons.trash}/>
      </button>
    }
  </span>
}

fn inherited_from(row: FinalValue) -> Text {
  if row.layers.package is none { "the default" } else { "the {row.package?.name else ""} package" }
}

pub view ExceptionDialog(row: FinalValue, on.close) {
  var draft = Draft.of(row.exception?.terms)
  live inherited = row.layers.inherited()

  <FormDialog title="{row.title} for {row.client.name}" on.close={on.close()}>
    <p class="muted">
      "Without an exception it's "
      <strong><ValueText value={@inherited}/></strong>
      ", from {inherited_from(row)}."
    </p>
    <form
      edits={edit @draft}
      key={(row.client.id, row.key)}
      on.submit={
        await Server.exceptions.save(row.client.id, row.key, form)
        toasts.show("The exception is saved.", kind: :success)
        on.close()
      }
    >
      <ValueField label="Value" kind={row.kind} typed={edit @draft.typed}/>
      if row.kind.parse(@draft.typed.text()) == @inherited {
        <p class="alert">
          "That's the same as {inherited_from(row)}. It still counts as an exception, so it will stay if that changes."
        </p>
      }
      <div>
        <label>
          "Reason"
          <textarea
            value={edit @draft.reason}
            placeholder="Who asked for it, and why?"
            required
          ></textarea>
        </label>
      </div>
      <Field
        label="Review on"
        hint="Optional, and only a reminder. The exception holds until someone removes it."
        type="date"
        value={edit @draft.review_on}
      />
      <FormButtons save="Save exception" on.cancel={on.close()}/>
    </form>
  </FormDialog>
}
