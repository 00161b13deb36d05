// The clients or packages in a dialog's list, each with the value that it would lose or get.
import fields { Fields }
import extra/data_table { column }
import ../../share/layers { Source }
import ../../share/values { Value }
import ../../src/register { Named }
import ./tables { Paging }
import ./value_views { ValueText }

// `source` says where a client's value comes from, and `package` is then its package's name.
pub data Stake is Fields { holder: Named, value: Value, source: Source? = none, package: Text = "" }

pub table Holder | heading: Str | label: Str | empty: Str {
  client         | "Client"     | "Clients"  | "There are no clients yet."
  package        | "Package"    | "Packages" | "There are no packages yet."
}

// `outcome` is the heading of the values, such as "Would lose".
pub view StakesTable(
  holder: Holder,
  outcome: Str,
  stakes: List<Stake>,
  has_sources: Bool = false,
  ...div,
) {
  live columns = [
    column("holder.name", holder.heading, cell_class: "wrap"),
    column("value", outcome, sortable: false, cell_class: "wrap"),
    column("source", "From", hidden: not has_sources, cell_class: "wrap"),
  ]
  live table = data_table.table(stakes, it => it.holder.id, @columns, default_sort: "holder.name")

  <div class="stack" ...>
    <data_table.Table table={@table} label={holder.label} empty={holder.empty}>
      view cell(stake, field) {
        match field {
          "value" => <ValueText value={stake.value}/>
          "source" => match stake.source {
            some(:default) => "The default"
            some(:package) => "The {stake.package} package"
            some(:exception) => "Its own exception"
            none => {}
          }
          else => "{stake.holder.name}"
        }
      }
    </data_table.Table>
    <Paging table={@table}/>
  </div>
}
