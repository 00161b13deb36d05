// One release: its changes, and who they would reach.
import calls
import icons { Icon }
import locale
import router
import extra/data_table { actions_column, column }
import widgets/dialog
import ../../share/values { Value }
import ../../src/account
import ../../src/release_changes { MarkedChange }
import ../../src/releases { ShownRelease }
import ./applied_release { ReachedClients }
import ./layout { Shell }
import ./release_forms { AddChangeDialog, EditReleaseDialog }
import ./release_panel { ApplyBar, ReleasePanel }
import ./release_reading { release_reading }
import ./setting_picker { SettingPicker }
import ./value_views { SettingLink, ValueText }

view ReleaseScreen(
  id: Text,
  edit setting: Text = "",
  edit mine: Bool = false,
) at "/releases/{id}" in Shell {
  live me = await Server.account.me()
  live release = await Server.releases.one(id, @setting)
  live reading = release_reading(@release)
  live details = @release.details
  live may_change = @me.allowed.has(:change_settings) and @release.applied is none

  <title>"Release {@details.name}"</title>
  <header>
    <hgroup class="release">
      <h1>"Release {@details.name}"</h1>
      <p>
        if @release.applied is some(applied) {
          "Applied by {applied.author} on {locale.date_time(applied.at)}. "
        } else if @details.planned_on is some(day) {
          "Planned for {locale.date(day)}. "
        }
        {@details.note}
      </p>
    </hgroup>
    if @may_change { <ReleaseButtons release={@release} reading={@reading}/> }
  </header>
  <section class="changes">
    <header>
      <h2>"Its changes"</h2>
      if @may_change { <ChangeAdder reading={@reading}/> }
    </header>
    <Changes release={@release} reading={@reading} may_change={@may_change}/>
  </section>
  if @release.preview is some(preview) {
    <ReleasePanel
      release={@release}
      preview={preview}
      reading={@reading}
      me={@me}
      setting={edit @setting}
      mine={edit @mine}
    />
    <ApplyBar release={@release} preview={preview} reading={@reading} may_apply={@may_change}/>
  }
  if @release.applied is some(applied) { <ReachedClients release={@release} applied={applied}/> }
}

view ReleaseButtons(release: ShownRelease, reading: release_reading) {
  live decision = calls.deciding_on(release.version)
  var is_editing = false

  fn discard() {
    question = "Discard {release.details.name}?"
    if await dialog.confirm(question, accept: "Discard release", is_destructive: true) {
      await Server.releases.discard(@decision.seen)
      router.push("/releases")
    }
  }

  <div class="row">
    <button class="ghost" on.click={await discard()}>"Discard"</button>
    <button on.click={@is_editing = true}>"Edit"</button>
  </div>
  if @is_editing {
    <EditReleaseDialog release={release} reading={reading} on.close={@is_editing = false}/>
  }
}

view ChangeAdder(reading: release_reading) {
  var typed = ""
  var picked: Text? = none

  <SettingPicker
    label="Change a setting"
    typed={edit @typed}
    on.pick={(@picked, @typed) = (some(value), "")}
  />
  if @picked is some(key) {
    <AddChangeDialog reading={reading} setting_key={key} on.close={@picked = none}/>
  }
}

view Changes(release: ShownRelease, reading: release_reading, may_change: Bool) {
  live columns = [
    column("title", "Setting", cell_class: "wrap"),
    column("package", "What changes", cell_class: "wrap"),
    column("replaces", "Change", sortable: false, cell_class: "wrap"),
    column("mark", "Note", cell_class: "wrap"),
    actions_column("Drop"),
  ]
  live table = data_table.table(
    release.changes,
    row => Text("{row.change.key} {changed_part(row).0}"),
    @columns,
  )

  <data_table.Table table={@table} label="Changes" empty="It has no changes yet.">
    view cell(row, field) {
      match field {
        "title" if row.mark is :no_setting => <span class="key">{row.change.key}</span>
        "title" => <SettingLink setting_key={row.change.key} title={row.title}/>
        "package" => "{changed_part(row).1}"
        "replaces" => <span>
          if row.mark is :pending | :not_allowed {
            <span class="muted"><ValueOrDefault value={row.replaces}/> " → "</span>
          }
          <strong><ValueOrDefault value={new_value(row)}/></strong>
        </span>
        "mark" => if row.mark is not :pending {
          <span class="badge" class.danger={row.mark.blocks}>{row.mark.label}</span>
        }
        else => if may_change { <DropButton reading={reading} row={row}/> }
      }
    }
  </data_table.Table>
}

// Its id, and its name.
fn changed_part(row: MarkedChange) -> (Text, Text) {
  :package(proposed) = row.change.proposal else return ("", "The default")
  (proposed.package_id, if row.package is some(name) { "The {name} package" } else { "A package" })
}

fn new_value(row: MarkedChange) -> Value? {
  match row.change.proposal {
    :default(value) => value
    :package(proposed) => proposed.value
  }
}

view ValueOrDefault(value: Value?) {
  if value is some(own) { <ValueText value={own}/> } else { "follows the default" }
}

view DropButton(reading: release_reading, row: MarkedChange) {
  live decision = calls.deciding_on(row.change)

  <button
    class="ghost small icon"
    aria-label="Drop {row.title}: {changed_part(row).1}"
    data-tip="Drop"
    on.click={await reading.drop_change(@decision.seen)}
  >
    <Icon name={icons.trash}/>
  </button>
}
