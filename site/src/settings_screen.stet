// Every setting, with its default.
import extra/data_table { column, DataTable }
import ../../src/account
import ../../src/settings
import ./layout { Shell }
import ./setting_forms { NewSettingDialog }
import ./value_views { SettingLink, ValueText }

view SettingsScreen() at "/" in Shell {
  live me = await Server.account.me()
  live listed = await Server.settings.list()
  live columns = [
    column("title", "Setting", also_shows: ["key"]),
    column("default", "Default", sortable: false, cell_class: "wrap"),
  ]
  live table = data_table.table(@listed, setting => setting.key, @columns)
  var is_adding = false

  <title>"Settings"</title>
  <header>
    <hgroup>
      <h1>"Settings"</h1>
      <p>"What the app can be told, and what a client gets unless something says otherwise."</p>
    </hgroup>
    if @me.allowed.has(:change_settings) {
      <button class="primary" on.click={@is_adding = true}>"New setting"</button>
    }
  </header>
  <DataTable table={@table} label="All settings" empty="There are no settings yet.">
    view cell(setting, field) {
      match field {
        "title" => <SettingLink setting_key={setting.key} title={setting.title}/>
        else => <ValueText value={setting.default}/>
      }
    }
  </DataTable>
  if @is_adding { <NewSettingDialog on.close={@is_adding = false}/> }
}
