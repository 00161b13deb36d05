// Every setting, with its default.
import fields { Fields }
import extra/data_table { column }
import ../../src/account
import ../../src/settings { ListedSetting }
import ./layout { Shell }
import ./setting_forms { NewSettingDialog }
import ./tables { Paging }
import ./tally_views { Legend, TallyBar }
import ./value_views { SettingLink, ValueText }

// The search reads a column's field, so the page adds one for the default.
data Row is Fields { setting: ListedSetting, shown_default: Text }

view SettingsScreen() at "/settings" in Shell {
  live me = await Server.account.me()
  live listed = await Server.settings.list()
  live columns = [
    column("setting.title", "Setting", also_shows: ["setting.key"]),
    column("shown_default", "Default", sortable: false, cell_class: "wrap"),
    column("setting.tally.overriding", "Overridden by", searchable: false),
  ]
  live rows = @listed.map(setting => Row { setting, shown_default: setting.default.shown() })
  live table = data_table.table(@rows, row => row.setting.key, @columns)
  var is_adding = false

  <title>"Settings"</title>
  <header>
    <hgroup>
      <h1>"Settings"</h1>
      <p>"What the app can be told, and what a client gets unless something says otherwise."</p>
    </hgroup>
    if @me.allowed.has(:change_settings) {
      <button class="primary" on.click={@is_adding = true}>"New setting"</button>
    }
  </header>
  <data_table.Toolbar table={@table}><Legend/></data_table.Toolbar>
  <data_table.Table table={@table} label="All settings" empty="There are no settings yet.">
    view cell(row, field) {
      setting = row.setting
      match field {
        "setting.title" => <SettingLink setting_key={setting.key} title={setting.title}/>
        "shown_default" => <ValueText value={setting.default}/>
        else => <span class="tally-row">
          <TallyBar tally={setting.tally}/>
          <span>"{setting.tally.overriding} of {setting.tally.clients}"</span>
          if setting.tally.is_mostly_overridden {
            <span class="badge primary">"Most clients"</span>
          }
        </span>
      }
    }
  </data_table.Table>
  <Paging table={@table}/>
  if @is_adding { <NewSettingDialog on.close={@is_adding = false}/> }
}
