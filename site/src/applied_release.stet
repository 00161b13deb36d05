// Whom a release reached when it was applied, under the names that they had then.
import extra/data_table { column }
import ../../src/releases { Applied, ShownRelease }
import ./release_panel { title_of }
import ./tables { Paging }
import ./value_views { ValueChange }

pub view ReachedClients(release: ShownRelease, applied: Applied) {
  live columns = [
    column("name", "Client", width: 200, cell_class: "wrap"),
    column("changes", "What changed", cell_class: "wrap", has_data: false),
  ]
  live table = data_table.table(applied.clients, it => it.id, @columns, default_sort: "name")

  <section class="stack reached">
    <h2>"It reached {applied.clients.size.with_noun("client", "clients")}"</h2>
    <data_table.Table table={@table} label="Reached clients" empty="No client's value changed.">
      view cell(client, field) {
        if field == "name" {
          <a href="/clients/{client.id}">{client.name}</a>
        } else {
          <div>
            for reach in applied.reaches key reach.key {
              shift = reach.shifts.first_where(it => it.client_ids.has(client.id)) else continue
              <div>
                "{title_of(release, reach.key)}: "
                <ValueChange before={shift.before} after={shift.after}/>
              </div>
            }
          </div>
        }
      }
    </data_table.Table>
    <Paging table={@table}/>
  </section>
}
