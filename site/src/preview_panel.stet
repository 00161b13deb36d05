// Who a proposal would reach, and the button that saves it.
import calls
import json { Json }
import widgets/toasts
import ../../share/texts { with_full_stop }
import ../../src/previews { Preview }
import ../../src/proposals { Outcome, Proposal }
import ../../src/register { Description }
import ./outcomes { Outcomes }
import ./readings { held_reading, memory }

// This preview holds still while it's being read. If it falls behind, it says so, and the reader
// asks for the new one.
pub view PreviewPanel<F: Owned + Copy + Equal + Json>(
  setting_key: Text,
  proposal: Proposal,
  may_save: Bool,
  visit: memory<F>,
  edit note: Text,
  on.save: Proposal,
) {
  live current = Server.previews.of(setting_key, proposal)
  live reading = held_reading(@current, visit)
  live is_out_of_date = @reading.is_spoiled and not save.running
  live is_ready = may_save and @reading.as_read?.is_change == true and not @is_out_of_date

  action save(preview: Preview) {
    skip if running

    checked = Description.of(@note) else fail calls.invalid("Keep the note to 500 characters.")
    await @reading.decide(seen => await Server.previews.save(seen, checked))
    toasts.show("Saved. It reached {clients_with(preview, :reached)}.", kind: :success)
    await on.save(preview.proposal)
  }

  if @current.failure is some(refusal) { <p class="alert danger">{refusal.message}</p> }

  if not @reading.has_begun { return }
  if @reading.as_read is some(preview) {
    <div class="preview stack" class.out-of-date={@is_out_of_date}>
      <Outcomes effects={preview.effects}/>
    </div>
  }

  <form class="save-bar" on.submit={if @reading.as_read is some(preview) { save(preview) }}>
    // After Back, the page would report the note as lost if its field weren't there.
    <input
      aria-label="Note for the history"
      placeholder="Note for the history (optional)"
      value={edit @note}
      hidden={not @is_ready}
    />
    if @is_out_of_date and @current is some(latest) {
      <p class="alert warning" role="alert">
        "This preview is out of date. {what_changed(@reading.as_read, latest)}"
      </p>
      <button type="button" on.click={@reading.refresh()}>"Refresh preview"</button>
    } else if not may_save {
      <p class="muted">"This is only a preview. A developer has to save it."</p>
    } else if @reading.as_read is some(preview) and @is_ready {
      <button class="primary">"Save, and change {clients_with(preview, :reached)}"</button>
    } else {
      <p class="muted">
        "That's what it is already. Enter another value to see who it would reach."
      </p>
    }
  </form>
}

fn clients_with(preview: Preview, outcome: Outcome) -> Text {
  preview.effects.count(effect => effect.outcome == outcome).with_noun("client", "clients")
}

fn what_changed(as_read: Preview?, latest: Preview) -> Text {
  shown = as_read else return "Something may have changed since you read it."
  if shown.revision != latest.revision {
    return "Someone has edited this setting, or saved another value for it."
  }

  added = latest.effects.filter(effect => not shown.effects.has(effect))
  dropped = shown.effects.filter(effect => not latest.effects.has(effect))
  names = Map.of(dropped + added, effect => (effect.client.id, effect.client.name)).values()
  who = if 1 <= names.size <= 3 { names.join(", ") } else { "{names.size} clients" }
  with_full_stop("Something has changed for {who}")
}
