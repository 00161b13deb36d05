// The saves that a release's screen can make. They all go through here, so that the reader's own
// are taken as read, and don't stop Apply as a colleague's would.
import calls { Edit, Seen }
import form_state
import time
import unicode
import ../../src/opt_outs { Ticked }
import ../../src/register { Reason }
import ../../src/release_changes { Change }
import ../../src/release_previews { Basis }
import ../../src/releases { ReleaseDetails, ReleasePreview, ShownRelease }
import ../../src/rollouts
import ./readings { lasting, reading }

// A save that the reader made from `before`, with how many edits of the release and how many
// entries in the history it accounts for.
data OwnSave { before: ReleasePreview?, edits: Int = 0, entries: Int = 0 }

// Whether nobody else can have had a hand in the difference. Each change to a setting, a package or
// a client has an entry in the history, though most of them don't touch this release's lists.
fn OwnSave.explains(self, after: ReleasePreview) -> Bool {
  before = @before else return false
  has_same_lists = Basis { ..after.basis, version: before.basis.version } == before.basis
  after.basis.version.revision == before.basis.version.revision + @edits
    and (after.history_size == before.history_size + @entries or has_same_lists)
}

pub helper release_reading(release: ShownRelease) {
  pub live id = release.version.id

  live basis = reading(release.preview?.basis)
  live _outlasts_back = lasting(@basis)
  var own_save: OwnSave? = none

  task take_in_own_save {
    restart on @own_save

    save = @own_save else return
    after = release.preview else return
    if @basis.as_read == save.before?.basis and save.explains(after) {
      @basis.take_as_read(after.basis)
    }
  }

  pub fn apply() {
    // This is the basis of a release with no changes, which can never be applied.
    blank = Basis { version: release.version, setting_revisions: [], reaches: [] }
    await @basis.decide(seen => await Server.rollouts.apply(seen), blank: blank)
  }

  pub fn update(change: Edit<ReleaseDetails>) {
    typed = form_state.typed(change)
    is_same = release.details == ReleaseDetails { ..typed, name: unicode.trim(typed.name) }
    save = OwnSave { before: release.preview, edits: if is_same { 0 } else { 1 } }
    _ = await Server.releases.update(@id, change)
    @own_save = save
  }

  pub fn add_change(change: Change) {
    is_same = release.changes.any(it => it.change == change)
    save = OwnSave { before: release.preview, edits: if is_same { 0 } else { 1 } }
    await Server.releases.add_change(@id, change)
    @own_save = save
  }

  pub fn drop_change(seen: Seen<Change>) {
    save = OwnSave { before: release.preview, edits: 1 }
    await Server.releases.drop_change(@id, seen)
    @own_save = save
  }

  pub fn keep_values(ticked: Ticked, reason: Reason, review_on: time.Date?) {
    save = OwnSave { before: release.preview, entries: ticked.ticks.size }
    await Server.opt_outs.save(ticked, reason, review_on)
    @own_save = save
  }
}
