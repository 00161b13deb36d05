// A preview's clients, in a table for each outcome. On a release's screen, some can be ticked.
import extra/data_table { column }
import ../../src/proposals { Effect, Outcome }
import ./tables { Paging }
import ./value_views { ValueChange, ValueText }

table heading(outcome: Outcome) -> Str {
  :reached         => "Would change"
  :opted_out       => "Opted out"
  :held_by_package => "Held by a package"
  :unchanged       => "Have it already"
}

// The reached clients whose ids are `tickable` have a table of their own, with checkboxes.
pub view Outcomes(effects: List<Effect>, tickable: Set<Text> = Set(), on.keep: List<Effect>) {
  <dl class="stats">
    for outcome in Outcome.all {
      <div class="outcome-{outcome.name}">
        <dt>{heading(outcome)}</dt>
        <dd>"{effects.count(effect => effect.outcome == outcome)}"</dd>
      </div>
    }
  </dl>
  for outcome in Outcome.all {
    listed = effects.filter(effect => effect.outcome == outcome)
    own = listed.filter(it => outcome is :reached and tickable.has(it.client.id))
    rest = listed.filter(it => outcome is not :reached or not tickable.has(it.client.id))
    if not own.is_empty() {
      <Effects outcome={outcome} effects={own} is_tickable on.keep={on.keep(value)}/>
    }
    if not rest.is_empty() {
      <Effects outcome={outcome} effects={rest} are_others={not own.is_empty()}/>
    }
  }
}

view Effects(
  outcome: Outcome,
  effects: List<Effect>,
  is_tickable: Bool = false,
  are_others: Bool = false,
  on.keep: List<Effect>,
) {
  live title = "{heading(outcome)}{if are_others { ", but not yours" } else { "" }}"

  // The widths line the tables up with one another.
  live columns = [
    column("client.name", "Client", width: 200, cell_class: "wrap"),
    column(
      "after",
      if outcome is :reached { "Change" } else { "Keeps" },
      sortable: false,
      width: 240,
      cell_class: "wrap",
    ),
    column("package", "Package", width: 120),
    column("manager", "Account manager", width: if outcome is :opted_out { 160 } else { none }),
    column("reason", "Reason", hidden: outcome is not :opted_out, cell_class: "wrap"),
  ]
  live table = data_table.table(
    effects,
    effect => effect.client.id,
    @columns,
    default_sort: "client.name",
    selectable: is_tickable,
  )

  // The table forgets a tick whose line has gone. That has to be refused, and not skipped.
  var ticked: List<Effect> = []
  task follow_ticks {
    restart on (@table.selected, effects)

    listed = Set.of(effects.map(effect => effect.client.id))
    @ticked = @table.rows_when_selected() + @ticked.filter(it => not listed.has(it.client.id))
  }

  <section class="stack outcome-{outcome.name}">
    <div class="row">
      <h2>{@title}</h2>
      if is_tickable {
        <button class="ghost small end" on.click={@table.select_all()}>"Tick all"</button>
        <button class="small" disabled={@table.selected.is_empty()} on.click={on.keep(@ticked)}>
          "Keep today's value"
        </button>
      }
    </div>
    <data_table.Table table={@table} label={@title}>
      view cell(effect, field) {
        match field {
          "client.name" => <a href="/clients/{effect.client.id}">{effect.client.name}</a>
          "after" if outcome is :reached => <ValueChange
            before={effect.before}
            after={effect.after}
          />
          "after" => <ValueText value={effect.after}/>
          else => "{@table.cell_text(effect, field)}"
        }
      }
    </data_table.Table>
    <Paging table={@table}/>
  </section>
}
