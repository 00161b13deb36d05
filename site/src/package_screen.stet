// One package: what it varies, and who is on it.
import calls
import editing { Draft }
import router
import extra/data_table { actions_column, column }
import widgets/dialog
import ../../src/account
import ../../src/packages { PackageDetails, ShownPackage }
import ./forms { Field, FormButtons, FormDialog }
import ./layout { Shell }
import ./setting_picker { SettingPicker }
import ./tables { Paging }
import ./value_views { SettingLink, ValueText }

view PackageScreen(id: Text) at "/packages/{id}" in Shell {
  live me = await Server.account.me()
  live package = await Server.packages.one(id)
  live may_change = @me.allowed.has(:change_settings)

  <title>"{@package.details.name} package"</title>
  <header>
    <hgroup>
      <h1>"{@package.details.name} package"</h1>
      <p>{@package.details.description}</p>
    </hgroup>
    if @may_change { <PackageButtons package={@package}/> }
  </header>
  <section>
    <header>
      <h2>"What it varies"</h2>
      if @may_change {
        <SettingPicker
          label="Vary another setting"
          except={@package.variations.map(variation => variation.key)}
          on.pick={router.push("/settings/{value}/packages/{id}")}
        />
      }
    </header>
    <Variations package={@package} may_change={@may_change}/>
  </section>
  <section>
    <h2>"Who is on it"</h2>
    if @package.clients.is_empty() { <p class="muted">"No client is on this package."</p> }
    <div class="row">
      for client in @package.clients {
        <a class="button small" href="/clients/{client.id}">{client.name}</a>
      }
    </div>
  </section>
}

view Variations(package: ShownPackage, may_change: Bool) {
  live columns = [
    column("title", "Setting"),
    column("default", "Default", sortable: false, cell_class: "wrap"),
    column("value", "In this package", sortable: false, cell_class: "wrap"),
    actions_column("Change", width: 96),
  ]
  live table = data_table.table(package.variations, row => row.key, @columns)

  <data_table.Table table={@table} label="Varied settings" empty="It follows every default.">
    view cell(row, field) {
      match field {
        "title" => <SettingLink setting_key={row.key} title={row.title}/>
        "default" => <ValueText value={row.default}/>
        "value" => <strong><ValueText value={row.value}/></strong>
        else => if may_change {
          <a href="/settings/{row.key}/packages/{package.id}" aria-label="Change {row.title}">
            "Change"
          </a>
        }
      }
    }
  </data_table.Table>
  <Paging table={@table}/>
}

view PackageButtons(package: ShownPackage) {
  live decision = calls.deciding_on(package)
  var is_editing = false

  fn remove() {
    question = "Remove {package.details.name}?"
    if await dialog.confirm(question, accept: "Remove package", is_destructive: true) {
      await Server.packages.remove(@decision.seen)
      router.push("/packages")
    }
  }

  <div class="row">
    if package.clients.is_empty() {
      <button class="ghost" on.click={await remove()}>"Remove"</button>
    }
    <button on.click={@is_editing = true}>"Edit"</button>
  </div>
  if @is_editing {
    <EditPackageDialog package={package} on.close={@is_editing = false}/>
  }
}

view EditPackageDialog(package: ShownPackage, on.close) {
  var draft = Draft.of(package.details)

  <FormDialog title="Edit the package" on.close={on.close()}>
    <form
      edits={edit @draft}
      key={package.id}
      on.submit={
        await Server.packages.update(package.id, form)
        on.close()
      }
    >
      <PackageFields details={edit @draft}/>
      <FormButtons save="Save" on.cancel={on.close()}/>
    </form>
  </FormDialog>
}

pub view PackageFields(edit details: Draft<PackageDetails>) {
  <Field label="Name" value={edit @details.name} required/>
  <div><label>"Description" <textarea value={edit @details.description}></textarea></label></div>
}
