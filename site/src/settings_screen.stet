// Every setting, with its default.
import extra/data_table { column, DataTable }
import ../../src/settings { ListedSetting }
import ./layout { Shell }

view SettingsScreen() at "/" in Shell {
  live listed = await Server.settings.list()
  live columns = [column("title", "Setting", also_shows: ["key"]), column("default", "Default")]
  live table = data_table.table(@listed, setting => setting.key, @columns)

  <title>"Settings"</title>
  <header>
    <h1>"Settings"</h1>
  </header>
  <DataTable table={@table} label="Settings" empty="There are no settings yet.">
    view cell(setting, field) {
      match field {
        "default" => "{setting.default.written()}"
        else => "{setting.title}"
      }
    }
  </DataTable>
}
