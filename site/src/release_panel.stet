// Who a release would reach, one setting at a time, and the button that applies it.
import widgets/tabs
import widgets/toasts
import ../../src/account { Me }
import ../../src/proposals { Effect }
import ../../src/release_previews { Reach }
import ../../src/releases { ReleasePreview, ShownRelease }
import ./keep_dialog { KeepDialog }
import ./outcomes { Outcomes }
import ./release_reading { release_reading }

pub view ReleasePanel(
  release: ShownRelease,
  preview: ReleasePreview,
  reading: release_reading,
  me: Me,
  edit setting: Text,
  edit mine: Bool,
) {
  // The setting's key is kept too, since its list may go while the dialog is open.
  var keeping: (Text, List<Effect>)? = none
  var round = 0  // A new one starts with no ticks.
  live is_manager = me.role is :manager
  live changeable = Set.of(preview.may_change)
  live is_narrowed = @mine and @is_manager
  live listed = preview.effects.filter(it => not @is_narrowed or @changeable.has(it.client.id))

  fn count(reach: Reach) -> Int {
    reach.shifts.sum(it => it.client_ids.count(id => not @is_narrowed or @changeable.has(id)))
  }

  if @keeping is some((kept_key, ticked)) {
    <KeepDialog
      reading={reading}
      setting_key={kept_key}
      title={title_of(release, kept_key)}
      ticked={ticked}
      on.answer={@round += 1}
      on.close={@keeping = none}
    />
  }

  key = preview.key else return

  <section class="stack">
    <header>
      <h2>"It would reach {preview.reached.with_noun("client", "clients")}"</h2>
      if @is_manager {
        <label class="end"><input type="checkbox" checked={edit @mine}/> "Only my clients"</label>
      }
    </header>
    <tabs.Tabs
      id="lists"
      class="release-tabs"
      aria-label="Settings"
      items={preview.basis.reaches.map(reach => reach.key)}
      selected={key}
      on.select={@setting = value}
    >
      view label(tab) {
        "{title_of(release, tab)} "
        if preview.basis.reaches.first_where(it => it.key == tab) is some(reach) {
          <span class="badge">"{count(reach)}"</span>
        }
      }
    </tabs.Tabs>
    <tabs.Panel id="lists" class="preview stack">
      <Outcomes
        key={(key, @round)}
        effects={@listed}
        tickable={@changeable}
        on.keep={@keeping = (key, value)}
      />
    </tabs.Panel>
  </section>
}

// The lists follow the register. If that spoils the preview, the next press is refused.
pub view ApplyBar(
  release: ShownRelease,
  preview: ReleasePreview,
  reading: release_reading,
  may_apply: Bool,
) {
  live clients = preview.reached.with_noun("client", "clients")
  live obstacle: Text? = if release.changes.any(it => it.mark.blocks) {
    "It can't be applied while it has a change that can't be made."
  } else if preview.key is none {
    "It can't be applied, since there's nothing for it to change."
  } else {
    none
  }

  <form
    class="save-bar apply-bar"
    on.submit={
      done = "Applied. It reached {@clients}."
      await reading.apply()
      toasts.show(done, kind: :success)
    }
  >
    if @obstacle is some(obstacle) {
      <p class="alert warning">{obstacle}</p>
    } else {
      <p class="muted">"No value changes until a developer or an admin applies it."</p>
    }
    if may_apply {
      <button class="primary" disabled={@obstacle is not none}>
        "Apply, and change {@clients}"
      </button>
    }
  </form>
}

pub fn title_of(release: ShownRelease, key: Str) -> Text {
  release.changes.first_where(it => it.change.key == key)?.title else key
}
