// Final values, either one client's for every setting or every client's for one setting.
import fields { Fields }
import locale
import time
import extra/data_table { actions_column, column, FilterOption }
import ../../share/layers { Source }
import ../../src/final_values { FinalValue }
import ./exception_forms { ExceptionButtons, ExceptionDialog }
import ./tables { Paging }
import ./value_views { SettingLink, SourceBadge, ValueText }

// A column sorts by its field, so the page adds one for the value.
data Row is Fields { final: FinalValue, sort_text: Text }

// `first` is the column that tells the rows apart. Its field is one of a Row's.
pub view FinalValuesTable(
  rows: List<FinalValue>,
  first: data_table.Column,
  today: time.Date,
  empty: Str,
) {
  live sources = Source.all.map(source => FilterOption { value: source.name, label: source.label })
  live columns = [
    first,
    column("sort_text", "Final value", cell_class: "wrap", searchable: false, also_shows: [
      "final.written",
    ]),
    column("final.source", "Comes from", options: @sources),
    column("why", "Why", cell_class: "wrap", has_data: false),
    actions_column("Change", width: 104),
  ]
  live sortable = rows.map(final => Row { final, sort_text: final.layers.value().sort_text() })
  live table =
    data_table.table(@sortable, it => id_of(it.final), @columns, default_sort: "-final.source")
  var editing_id: Text? = none

  <data_table.Toolbar table={@table}/>
  <data_table.Table table={@table} label="Final values" empty={empty}>
    view cell(listed, field) {
      row = listed.final
      match field {
        "final.title" => <SettingLink setting_key={row.key} title={row.title}/>
        "final.client.name" => <a href="/clients/{row.client.id}">{row.client.name}</a>
        "sort_text" => <strong><ValueText value={row.layers.value()}/></strong>
        "final.source" => <SourceBadge source={row.source}/>
        "why" => <Why row={row} today={today}/>
        else => if row.may_change {
          <ExceptionButtons row={row} on.edit={@editing_id = id_of(row)}/>
        }
      }
    }
  </data_table.Table>
  <Paging table={@table}/>
  if rows.first_where(row => id_of(row) == @editing_id) is some(edited) {
    <ExceptionDialog row={edited} on.close={@editing_id = none}/>
  }
}

fn id_of(row: FinalValue) -> Text { "{row.client.id} {row.key}" }

view Why(row: FinalValue, today: time.Date) {
  live package = row.package?.name else ""

  if row.source is :default { return }
  <span class="why">
    <span>{row.exception?.terms.reason else "Set by the {@package} package"}</span>
    <small>
      if row.exception is some(exception) {
        "{exception.author}, {locale.date(exception.saved_on)} · "
      }
      "Beats "
      if row.source is :exception and row.layers.package is some(packaged) {
        "{@package} (" <ValueText value={packaged}/> ") and "
      }
      "the default (" <ValueText value={row.layers.default}/> ")"
    </small>
    if row.exception?.terms.review_on is some(day) {
      if day <= today {
        <small class="danger">"Due for review since {locale.date(day)}"</small>
      } else {
        <small>"Review on {locale.date(day)}"</small>
      }
    }
  </span>
}
