// Removes a setting, and first shows what each client and each package would lose.
import router
import extra/data_table { column }
import ../../src/setting_removals { ClientLoss, PackageLoss, Removal }
import ../../src/settings { ShownSetting }
import ./forms { LoadingDialog }
import ./readings
import ./tables { Paging }
import ./value_views { ValueText }

pub view RemovalDialog(setting: ShownSetting, on.close) {
  live removal = Server.setting_removals.preview(setting.key)

  <LoadingDialog
    title="Remove {setting.details.title}?"
    loaded={@removal}
    refusal={@removal.failure}
    on.close={on.close()}
  >
    view content(removal) { <RemovalForm removal={removal} on.close={on.close()}/> }
  </LoadingDialog>
}

// The lists follow the register. If they change, the next press is refused.
view RemovalForm(removal: Removal, on.close) {
  live reading = readings.reading(removal)
  live holder = removal.clients.first_where(loss => loss.source is :exception)

  <p>
    "{removal.clients.size.with_noun("client", "clients")} and "
    "{removal.packages.size.with_noun("package", "packages")} would lose a value."
  </p>
  if not removal.packages.is_empty() { <PackageLosses losses={removal.packages}/> }
  <ClientLosses losses={removal.clients}/>
  <form
    class="decision"
    on.submit={
      await @reading.decide(seen => await Server.setting_removals.save(seen))
      router.push("/settings")
    }
  >
    if @holder is some(holder) {
      <p class="alert warning" role="alert">
        "It can't be removed while a client has an exception to it, as {holder.client.name} does."
      </p>
    }
    <footer>
      <button type="button" on.click={on.close()}>"Cancel"</button>
      <button class="danger" disabled={@holder is not none}>"Remove setting"</button>
    </footer>
  </form>
}

view ClientLosses(losses: List<ClientLoss>) {
  live columns = [
    column("client.name", "Client", cell_class: "wrap"),
    column("value", "Would lose", sortable: false, cell_class: "wrap"),
    column("source", "From", cell_class: "wrap"),
  ]
  live table =
    data_table.table(losses, loss => loss.client.id, @columns, default_sort: "client.name")

  <div class="stack client-losses">
    <data_table.Table table={@table} label="Clients" empty="There are no clients yet.">
      view cell(loss, field) {
        match field {
          "value" => <ValueText value={loss.value}/>
          "source" => match loss.source {
            :default => "The default"
            :package => "The {loss.package} package"
            :exception => "Its own exception"
          }
          else => "{loss.client.name}"
        }
      }
    </data_table.Table>
    <Paging table={@table}/>
  </div>
}

pub view PackageLosses(losses: List<PackageLoss>) {
  live columns = [
    column("package.name", "Package", cell_class: "wrap"),
    column("value", "Would lose", sortable: false, cell_class: "wrap"),
  ]
  live table =
    data_table.table(losses, loss => loss.package.id, @columns, default_sort: "package.name")

  <div class="stack package-losses">
    <data_table.Table table={@table} label="Packages">
      view cell(loss, field) {
        if field == "value" { <ValueText value={loss.value}/> } else { "{loss.package.name}" }
      }
    </data_table.Table>
    <Paging table={@table}/>
  </div>
}
