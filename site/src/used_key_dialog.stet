// Adds a setting whose key has been used before, and first shows what each client would get.
import extra/data_table { column }
import ../../src/settings { NewSetting }
import ../../src/used_keys { Reuse }
import ./forms { FormButtons, LoadingDialog }
import ./readings
import ./tables { Paging }
import ./value_views { ValueText }

pub view UsedKeyDialog(new: NewSetting, on.save, on.close) {
  live reuse = Server.used_keys.preview(new)

  <LoadingDialog
    title="Add {new.details.title} again?"
    loaded={@reuse}
    refusal={@reuse.failure}
    on.close={on.close()}
  >
    view content(reuse) {
      <ReuseForm reuse={reuse} on.save={await on.save()} on.close={on.close()}/>
    }
  </LoadingDialog>
}

// The list follows the register. If it changes, the next press is refused.
view ReuseForm(reuse: Reuse, on.save, on.close) {
  live reading = readings.reading(reuse)
  live columns = [
    column("client.name", "Client", cell_class: "wrap"),
    column("value", "Would get", sortable: false, cell_class: "wrap"),
  ]
  live table =
    data_table.table(reuse.clients, gain => gain.client.id, @columns, default_sort: "client.name")

  <p>
    "The key " <code>{reuse.new.key}</code> " has been used before. "
    "{reuse.clients.size.with_noun("client", "clients")} would get a value for it again."
  </p>
  <div class="stack gains">
    <data_table.Table table={@table} label="Clients" empty="There are no clients yet.">
      view cell(gain, field) {
        if field == "value" { <ValueText value={gain.value}/> } else { "{gain.client.name}" }
      }
    </data_table.Table>
    <Paging table={@table}/>
  </div>
  <form
    class="decision"
    on.submit={
      await @reading.decide(seen => await Server.used_keys.save(seen))
      await on.save()
    }
  >
    <FormButtons save="Add it again" on.cancel={on.close()}/>
  </form>
}
