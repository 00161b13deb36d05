// One setting: its default, and who gets something else.
import extra/data_table { column }
import widgets/tabs
import ../../share/texts { with_full_stop }
import ../../src/account
import ../../src/calendar
import ../../src/final_values
import ../../src/packages { ShownPackage }
import ../../src/settings { ShownSetting }
import ./final_values_table { FinalValuesTable }
import ./history_views { History }
import ./layout { Shell }
import ./leftovers_dialog { LeftoversDialog }
import ./removal_dialog { RemovalDialog }
import ./setting_forms { EditSettingDialog }
import ./value_views { ValueText }

table Part | label: Str {
  values   | "Every client"
  changes  | "Changes"
}

view SettingScreen(key: Text, edit part: Part = :values) at "/settings/{key}" in Shell {
  live me = await Server.account.me()
  live setting = await Server.settings.one(key)
  live today = await Server.calendar.today()
  live rows = await Server.final_values.of_setting(key)
  live all_packages = await Server.packages.list()
  live may_change = @me.allowed.has(:change_settings)
  live details = @setting.details

  <title>{@details.title}</title>
  <header>
    <hgroup>
      <h1>{@details.title}</h1>
      <p>
        <code>{key}</code>
        " takes {with_full_stop(@details.kind.description())} {@details.description}"
      </p>
    </hgroup>
    if @may_change {
      <SettingButtons setting={@setting}/>
    } else {
      <a class="button" href="/settings/{key}/default">"Preview another default"</a>
    }
  </header>
  <DefaultAndPackages setting={@setting} all_packages={@all_packages} may_change={@may_change}/>
  <tabs.Tabs
    id="parts"
    aria-label="Parts"
    items={Part.all}
    selected={@part}
    on.select={@part = value}
  >
    view label(tab) { {tab.label} }
  </tabs.Tabs>
  <tabs.Panel id="parts" class="stack">
    match @part {
      :values => <FinalValuesTable
        rows={@rows}
        today={@today}
        first={column("final.client.name", "Client")}
        empty="There are no clients yet."
      />
      :changes => <History subject={:setting(key)}/>
    }
  </tabs.Panel>
}

view DefaultAndPackages(setting: ShownSetting, all_packages: List<ShownPackage>, may_change: Bool) {
  <dl class="stats layers">
    <div><dt>"Default"</dt><dd><ValueText value={setting.default}/></dd></div>
    for package in all_packages {
      <div>
        <dt>"{package.details.name} package"</dt>
        if package.variations.first_where(variation => variation.key == setting.key) is some(own) {
          <dd><ValueText value={own.value}/></dd>
        } else {
          <dd><span class="follows">"Follows the default"</span></dd>
        }
        if may_change {
          <dd>
            <a
              href="/settings/{setting.key}/packages/{package.id}"
              aria-label="Change the value in {package.details.name}"
            >
              "Change"
            </a>
          </dd>
        }
      </div>
    }
  </dl>
}

view SettingButtons(setting: ShownSetting) {
  var is_clearing = false
  var is_editing = false
  var is_removing = false

  <div class="row">
    <button class="ghost" on.click={@is_removing = true}>"Remove"</button>
    if setting.has_leftovers {
      <button on.click={@is_clearing = true}>"Clear leftovers"</button>
    }
    <button on.click={@is_editing = true}>"Edit"</button>
    <a class="button primary" href="/settings/{setting.key}/default">"Change the default"</a>
  </div>
  if @is_clearing {
    <LeftoversDialog setting={setting} on.close={@is_clearing = false}/>
  }
  if @is_editing {
    <EditSettingDialog setting={setting} on.close={@is_editing = false}/>
  }
  if @is_removing {
    <RemovalDialog setting={setting} on.close={@is_removing = false}/>
  }
}
