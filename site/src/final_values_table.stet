// Final values, either one client's for every setting or every client's for one setting.
import extra/data_table { column, FilterOption }
import ../../share/layers { Source }
import ../../src/final_values { FinalValue }
import ./tables { Paging }
import ./value_views { SettingLink, SourceBadge, ValueText }

// `first` is the column that tells the rows apart.
pub view FinalValuesTable(rows: List<FinalValue>, first: data_table.Column, empty: Str) {
  live sources = Source.all.map(source => FilterOption { value: source.name, label: source.label })
  live columns = [
    first,
    column("written", "Final value", cell_class: "wrap"),
    column("source", "Comes from", options: @sources),
    column("why", "Why", cell_class: "wrap", has_data: false),
  ]
  live table = data_table.table(
    rows,
    row => "{row.client.id} {row.key}",
    @columns,
    default_sort: "-source,{first.field}",
  )

  <data_table.Toolbar table={@table}/>
  <data_table.Table table={@table} label="Final values" empty={empty}>
    view cell(row, field) {
      match field {
        "title" => <SettingLink setting_key={row.key} title={row.title}/>
        "client.name" => <a href="/clients/{row.client.id}">{row.client.name}</a>
        "written" => <strong><ValueText value={row.layers.value()}/></strong>
        "source" => <SourceBadge source={row.source}/>
        else => <Why row={row}/>
      }
    }
  </data_table.Table>
  <Paging table={@table}/>
}

view Why(row: FinalValue) {
  if row.source is :default { return }
  <span class="why">
    if row.source is :package { <span>"Set by {row.package?.name else ""}"</span> }
    <small>
      "Beats "
      if row.source is :exception and row.layers.package is some(packaged) {
        "{row.package?.name else ""} (" <ValueText value={packaged}/> ") and "
      }
      "the default (" <ValueText value={row.layers.default}/> ")"
    </small>
  </span>
}
