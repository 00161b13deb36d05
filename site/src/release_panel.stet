// Who a release would reach, one setting at a time.
import widgets/tabs
import ../../src/account { Me }
import ../../src/release_previews { Reach }
import ../../src/releases { ReleasePreview, ShownRelease }
import ./preview_panel { Outcomes }

pub view ReleasePanel(
  release: ShownRelease,
  preview: ReleasePreview,
  me: Me,
  edit setting: Text,
  edit mine: Bool,
) {
  live is_manager = me.role is :manager
  live changeable = Set.of(preview.may_change)
  live is_narrowed = @mine and @is_manager
  live listed = preview.effects.filter(it => not @is_narrowed or @changeable.has(it.client.id))

  fn count(reach: Reach) -> Int {
    reach.shifts.sum(it => it.client_ids.count(id => not @is_narrowed or @changeable.has(id)))
  }

  key = preview.key else return

  <section class="stack">
    <header>
      <h2>"It would reach {preview.reached.with_noun("client", "clients")}"</h2>
      if @is_manager {
        <label class="end"><input type="checkbox" checked={edit @mine}/> "Only my clients"</label>
      }
    </header>
    <tabs.Tabs
      id="lists"
      aria-label="Settings"
      items={preview.basis.reaches.map(reach => reach.key)}
      selected={key}
      on.select={@setting = value}
    >
      view label(tab) {
        "{title_of(release, tab)} "
        if preview.basis.reaches.first_where(it => it.key == tab) is some(reach) {
          <span class="badge">"{count(reach)}"</span>
        }
      }
    </tabs.Tabs>
    <tabs.Panel id="lists" class="preview stack">
      <Outcomes key={key} effects={@listed}/>
    </tabs.Panel>
  </section>
}

pub fn title_of(release: ShownRelease, key: Str) -> Text {
  release.changes.first_where(it => it.change.key == key)?.title else key
}
