// One setting: its default, and who gets something else.
import calls
import router
import extra/data_table { column }
import widgets/dialog
import ../../src/account
import ../../src/calendar
import ../../src/final_values
import ../../src/settings { ShownSetting }
import ./final_values_table { FinalValuesTable }
import ./layout { Shell }
import ./setting_forms { EditSettingDialog }
import ./value_views { ValueText }

view SettingScreen(key: Text) at "/settings/{key}" in Shell {
  live me = await Server.account.me()
  live setting = await Server.settings.one(key)
  live today = await Server.calendar.today()
  live rows = await Server.final_values.of_setting(key)
  live details = @setting.details

  <title>{@details.title}</title>
  <header>
    <hgroup>
      <h1>{@details.title}</h1>
      <p><code>{key}</code> " takes {@details.kind.description()}. {@details.description}"</p>
    </hgroup>
    if @me.allowed.has(:change_settings) { <SettingButtons setting={@setting}/> }
  </header>
  <dl class="stats">
    <div><dt>"Default"</dt><dd><ValueText value={@setting.default}/></dd></div>
  </dl>
  <FinalValuesTable
    rows={@rows}
    today={@today}
    first={column("client.name", "Client")}
    empty="There are no clients yet."
  />
}

view SettingButtons(setting: ShownSetting) {
  live decision = calls.deciding_on(setting)
  var is_editing = false

  fn remove() {
    if await dialog.confirm(
      "Remove {setting.details.title}?",
      detail: "It will be gone from every package and every client.",
      accept: "Remove setting",
      is_destructive: true,
    ) {
      await Server.settings.remove(@decision.seen)
      router.push("/")
    }
  }

  <div class="row">
    <button class="ghost" on.click={await remove()}>"Remove"</button>
    <button on.click={@is_editing = true}>"Edit"</button>
  </div>
  if @is_editing {
    <EditSettingDialog setting={setting} on.close={@is_editing = false}/>
  }
}
