// The dialogs in which a release is drafted.
import calls
import editing { Draft }
import router
import ../../share/texts { with_full_stop }
import ../../src/packages { ShownPackage }
import ../../src/release_changes { Change }
import ../../src/releases { ReleaseDetails, ShownRelease }
import ../../src/settings { ShownSetting }
import ./forms { Field, FormButtons, FormDialog, LoadingDialog }
import ./proposal_fields { proposal_in, ProposalFields }
import ./release_reading { release_reading }

pub view NewReleaseDialog(on.close) {
  var draft = Draft<ReleaseDetails>.blank()

  <FormDialog title="Draft a release" on.close={on.close()}>
    <form
      edits={edit @draft}
      key={1}
      on.submit={
        id = await Server.releases.add(form)
        router.push("/releases/{id}")
      }
    >
      <ReleaseFields details={edit @draft}/>
      <FormButtons save="Add release" on.cancel={on.close()}/>
    </form>
  </FormDialog>
}

pub view EditReleaseDialog(release: ShownRelease, reading: release_reading, on.close) {
  var draft = Draft.of(release.details)

  <FormDialog title="Edit the release" on.close={on.close()}>
    <form
      edits={edit @draft}
      key={release.version.id}
      on.submit={
        await reading.update(form)
        on.close()
      }
    >
      <ReleaseFields details={edit @draft}/>
      <FormButtons save="Save" on.cancel={on.close()}/>
    </form>
  </FormDialog>
}

view ReleaseFields(edit details: Draft<ReleaseDetails>) {
  <Field label="Name" value={edit @details.name} required/>
  <div><label>"Note" <textarea value={edit @details.note}></textarea></label></div>
  <Field
    label="Planned for"
    hint="Optional, and only a reminder. Nothing changes until someone applies the release."
    type="date"
    value={edit @details.planned_on}
  />
}

pub view AddChangeDialog(reading: release_reading, setting_key: Text, on.close) {
  live setting = Server.settings.one(setting_key)
  live all_packages = Server.packages.list()
  live both = if (@setting, @all_packages) is (some(one), some(all)) {
    some((one, all))
  } else {
    none
  }

  <LoadingDialog
    title="Change {@setting?.details.title else setting_key}"
    loaded={@both}
    refusal={@setting.failure}
    on.close={on.close()}
  >
    view content(both) {
      <AddChangeForm
        reading={reading}
        setting={both.0}
        all_packages={both.1}
        on.close={on.close()}
      />
    }
  </LoadingDialog>
}

view AddChangeForm(
  reading: release_reading,
  setting: ShownSetting,
  all_packages: List<ShownPackage>,
  on.close,
) {
  var chosen = ""
  var follows_default = false
  var typed = Draft.of(setting.default.written())
  live kind = setting.details.kind
  live package_id: Text? = if @chosen.is_empty() { none } else { @chosen }

  <form
    on.submit={
      proposal = proposal_in(@kind, @package_id, @follows_default, @typed.text())
        else fail calls.invalid(with_full_stop("Enter {@kind.description()}"))
      await reading.add_change(Change { key: setting.key, proposal })
      on.close()
    }
  >
    <label>
      "What changes"
      <select value={edit @chosen}>
        <option value="">"The default"</option>
        for package in all_packages {
          <option value={package.id}>"The {package.details.name} package"</option>
        }
      </select>
    </label>
    <ProposalFields
      kind={@kind}
      package_id={@package_id}
      follows_default={edit @follows_default}
      typed={edit @typed}
    />
    <p class="muted">"If the release already has a change to that, this takes its place."</p>
    <FormButtons save="Add change" on.cancel={on.close()}/>
  </form>
}
