// Who a proposal would reach, and the button that saves it.
import calls { Seen }
import router
import extra/data_table { column }
import widgets/toasts
import ../../src/previews { Preview }
import ../../src/proposals { Effect, Outcome, Proposal }
import ../../src/register { Description }
import ./tables { Paging }
import ./value_views { ValueChange, ValueText }

// Other screens follow the register as it changes, but a preview holds still while it's being read.
// If it falls behind, it says so, and the reader asks for the new one.
pub view PreviewPanel(setting_key: Text, proposal: Proposal, may_save: Bool, edit note: Text) {
  live current = Server.previews.of(setting_key, proposal)
  var shown: Preview? = none
  live is_out_of_date = @current is some(latest) and @shown != latest and not save.running

  task show_first {
    restart on @current

    if @shown is none { @shown = @current }
  }

  action save(preview: Preview) {
    skip if running

    checked = Description.of(@note) else fail calls.invalid("Keep the note to 500 characters.")

    // allow(unchecked-edit): No refresh changes `shown`. Only the reader does.
    await Server.previews.save(Seen.of(preview), checked)
    toasts.show("Saved. It reached {clients_with(preview, :reached)}.", kind: :success)
    @shown = none
    router.push("/settings/{setting_key}")
  }

  if @current.failure is some(refusal) { <p class="alert danger">{refusal.message}</p> }

  preview = @shown else return

  <div class="preview stack" class.out-of-date={@is_out_of_date}>
    <Outcomes effects={preview.effects}/>
  </div>
  <form class="save-bar" on.submit={save(preview)}>
    if @is_out_of_date and @current is some(latest) {
      <p class="alert warning" role="alert">
        "This preview is out of date. {what_changed(preview, latest)}"
      </p>
      <button type="button" on.click={@shown = latest}>"Refresh preview"</button>
    } else if not may_save {
      <p class="muted">"This is only a preview. A developer has to save it."</p>
    } else if not preview.is_change {
      <p class="muted">
        "That's what it is already. Enter another value to see who it would reach."
      </p>
    } else {
      <input
        aria-label="Note for the history"
        placeholder="Note for the history (optional)"
        value={edit @note}
      />
      <button class="primary">"Save, and change {clients_with(preview, :reached)}"</button>
    }
  </form>
}

fn clients_with(preview: Preview, outcome: Outcome) -> Text {
  preview.effects.count(effect => effect.outcome == outcome).with_noun("client", "clients")
}

fn what_changed(shown: Preview, latest: Preview) -> Text {
  if shown.revision != latest.revision {
    return "Someone has edited this setting, or saved another value for it."
  }

  added = latest.effects.filter(effect => not shown.effects.has(effect))
  dropped = shown.effects.filter(effect => not latest.effects.has(effect))
  names = Map.of(dropped + added, effect => (effect.client.id, effect.client.name)).values()
  who = if 1 <= names.size <= 3 { names.join(", ") } else { "{names.size} clients" }
  "Something has changed for {who}."
}

table heading(outcome: Outcome) -> Str {
  :reached         => "Would change"
  :opted_out       => "Opted out"
  :held_by_package => "Held by a package"
  :unchanged       => "Have it already"
}

// The reached clients whose ids are `tickable` have a table of their own, with checkboxes.
pub view Outcomes(effects: List<Effect>, tickable: Set<Text> = Set(), on.keep: List<Effect>) {
  <dl class="stats">
    for outcome in Outcome.all {
      <div class="outcome-{outcome.name}">
        <dt>{heading(outcome)}</dt>
        <dd>"{effects.count(effect => effect.outcome == outcome)}"</dd>
      </div>
    }
  </dl>
  for outcome in Outcome.all {
    listed = effects.filter(effect => effect.outcome == outcome)
    own = listed.filter(it => outcome is :reached and tickable.has(it.client.id))
    rest = listed.filter(it => outcome is not :reached or not tickable.has(it.client.id))
    if not own.is_empty() {
      <Effects outcome={outcome} effects={own} is_tickable on.keep={on.keep(value)}/>
    }
    if not rest.is_empty() {
      <Effects outcome={outcome} effects={rest} are_others={not own.is_empty()}/>
    }
  }
}

view Effects(
  outcome: Outcome,
  effects: List<Effect>,
  is_tickable: Bool = false,
  are_others: Bool = false,
  on.keep: List<Effect>,
) {
  live title = "{heading(outcome)}{if are_others { ", but not yours" } else { "" }}"

  // The widths line the tables up with one another.
  live columns = [
    column("client.name", "Client", width: 200, cell_class: "wrap"),
    column(
      "after",
      if outcome is :reached { "Change" } else { "Keeps" },
      sortable: false,
      width: 240,
      cell_class: "wrap",
    ),
    column("package", "Package", width: 120),
    column("manager", "Account manager", width: if outcome is :opted_out { 160 } else { none }),
    column("reason", "Reason", hidden: outcome is not :opted_out, cell_class: "wrap"),
  ]
  live table = data_table.table(
    effects,
    effect => effect.client.id,
    @columns,
    default_sort: "client.name",
    selectable: is_tickable,
  )

  // The table forgets a tick whose line has gone. That has to be refused, and not skipped.
  var ticked: List<Effect> = []
  task follow_ticks {
    restart on (@table.selected, effects)

    listed = Set.of(effects.map(effect => effect.client.id))
    @ticked = @table.rows_when_selected() + @ticked.filter(it => not listed.has(it.client.id))
  }

  <section class="stack outcome-{outcome.name}">
    <div class="row">
      <h2>{@title}</h2>
      if is_tickable {
        <button class="ghost small end" on.click={@table.select_all()}>"Tick all"</button>
        <button class="small" disabled={@table.selected.is_empty()} on.click={on.keep(@ticked)}>
          "Keep today's value"
        </button>
      }
    </div>
    <data_table.Table table={@table} label={@title}>
      view cell(effect, field) {
        match field {
          "client.name" => <a href="/clients/{effect.client.id}">{effect.client.name}</a>
          "after" if outcome is :reached => <ValueChange
            before={effect.before}
            after={effect.after}
          />
          "after" => <ValueText value={effect.after}/>
          else => "{@table.cell_text(effect, field)}"
        }
      }
    </data_table.Table>
    <Paging table={@table}/>
  </section>
}
