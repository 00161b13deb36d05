// Where a new default, or a package's value, is tried out before it's saved.
import editing { Draft }
import json { Json }
import router
import ../../share/values { Value }
import ../../src/account
import ../../src/packages { ShownPackage }
import ../../src/proposals { Proposal }
import ../../src/settings { ShownSetting }
import ./layout { Shell }
import ./preview_panel { PreviewPanel }
import ./proposal_fields { proposal_in, ProposalFields }
import ./readings
import ./value_views { ValueText }

// The address may suggest a value, as in ?to=20. That isn't a parameter, since an optional one
// would take an empty text for none.
view ChangeDefault(key: Text) at "/settings/{key}/default" in Shell {
  live me = await Server.account.me()
  live setting = await Server.settings.one(key)

  <ChangeForm
    setting={@setting}
    package={none}
    first={router.query("to") else @setting.default.written()}
    may_save={@me.allowed.has(:change_settings)}
  />
}

view ChangePackageValue(key: Text, id: Text) at "/settings/{key}/packages/{id}" in Shell {
  live me = await Server.account.me()
  live setting = await Server.settings.one(key)
  live package = await Server.packages.one(id)

  <ChangeForm
    setting={@setting}
    package={@package}
    first={(value_in(@package, key) else @setting.default).written()}
    may_save={@me.allowed.has(:change_settings)}
  />
}

fn value_in(package: ShownPackage, key: Str) -> Value? {
  package.variations.first_where(variation => variation.key == key)?.value
}

// What's put back in the form after Back.
data Entered is Json { typed: Text, follows_default: Bool, note: Text }

view ChangeForm(setting: ShownSetting, package: ShownPackage?, first: Text, may_save: Bool) {
  var typed = Draft.of(first)
  var note = ""
  var follows_default = false
  var is_saved = false
  live kind = setting.details.kind
  live heading = if package is some(varied) {
    "Change the value in {varied.details.name}"
  } else {
    "Change the default"
  }

  live proposal = proposal_in(@kind, package?.id, @follows_default, @typed.text())
  live visit = readings.memory(
    Entered { typed: @typed.text(), follows_default: @follows_default, note: @note },
    on.recall: put_back(value),
  )

  fn put_back(left: Entered) {
    @typed.set(left.typed)
    (@follows_default, @note) = (left.follows_default, left.note)
  }

  // The value's field isn't in the form that saves it. If it were still there on leaving, the page
  // would take its text for lost, which is only so if another value has been typed since.
  fn leave_saved(saved: Proposal) {
    if saved == @proposal {
      @is_saved = true
      @visit.start_afresh()
    }

    @note = ""
    router.push("/settings/{setting.key}")
  }

  <title>"{setting.details.title}: {@heading}"</title>
  <header>
    <hgroup>
      <h1>{@heading}</h1>
      <p>
        <a href="/settings/{setting.key}">{setting.details.title}</a>
        ", whose default is " <strong><ValueText value={setting.default}/></strong> "."
        if package is some(varied) and value_in(varied, setting.key) is some(own) {
          " In {varied.details.name} it's now " <strong><ValueText value={own}/></strong> "."
        }
      </p>
    </hgroup>
  </header>

  if @is_saved { return }
  <div class="stack short-form">
    <ProposalFields
      kind={@kind}
      package_id={package?.id}
      follows_default={edit @follows_default}
      typed={edit @typed}
    />
  </div>

  if @proposal is some(proposal) {
    <PreviewPanel
      key={proposal}
      setting_key={setting.key}
      proposal={proposal}
      may_save={may_save}
      visit={@visit}
      note={edit @note}
      on.save={leave_saved(value)}
    />
  } else {
    <p class="empty">"Enter {@kind.description()} to see who it would reach."</p>
  }
}
