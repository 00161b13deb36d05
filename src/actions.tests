// What a colleague can do to any register, for scenes to share. Each of these first reads what a
// screen would show, and then sends the request that its button would.
import calls { Edit, ExportCall, Seen }
import server/scenarios { TestClient, kill, start }
import ../share/values { Kind, Range, Value }
import ./clients
import ./exceptions
import ./final_values { Terms }
import ./leftovers
import ./moves
import ./packages { PackageDetails }
import ./previews
import ./proposals { PackageValue, Proposal }
import ./reads { final_value }
import ./register { Name }
import ./release_changes { Change }
import ./releases { ReleaseDetails }
import ./rollouts
import ./setting_removals
import ./settings { Details, NewSetting }
import ./used_keys

pub fn add_setting(developer: TestClient, key: Str, title: Str, kind: Kind, default: Str) {
  new = NewSetting { key, details: Details { title, kind }, default }
  _ = developer.send(Server.settings.add(new))
}

pub fn edit_setting(developer: TestClient, key: Str, make_edit: fn(edit Details)) {
  saved = developer.send(Server.settings.one(key)).details
  var edited = copy saved
  make_edit(edit edited)
  _ = developer.send(Server.settings.update(key, Edit.of(saved, edited)))
}

pub fn narrow_timeout(developer: TestClient, most: Int) {
  edit_setting(developer, "timeout", it => { it.kind = :number(Range { least: 0, most }) })
}

// Previews a proposal, and saves it.
pub fn change(developer: TestClient, key: Str, proposal: Proposal) {
  seen = Seen.of(developer.send(Server.previews.of(key, proposal)))
  developer.send(Server.previews.save(seen))
}

// Saves each of these as the timeout's default, in turn.
pub fn set_default_timeouts(developer: TestClient, all_minutes: [Int]) {
  for minutes in all_minutes { change(developer, "timeout", :default(:number(minutes))) }
}

// Saves a package's own value for a setting. With none, it follows the default again.
pub fn vary(developer: TestClient, key: Str, package_id: Str, value: Value?) {
  change(developer, key, in_package(key, package_id, value).proposal)
}

// These three give the request without sending it, so that a scene can let it go out of date.
pub fn removal_of(developer: TestClient, key: Str) -> ExportCall<()> {
  Server.setting_removals.save(Seen.of(developer.send(Server.setting_removals.preview(key))))
}

pub fn reuse_of(
  developer: TestClient,
  key: Str,
  title: Str,
  kind: Kind,
  default: Str,
) -> ExportCall<()> {
  new = NewSetting { key, details: Details { title, kind }, default }
  Server.used_keys.save(Seen.of(developer.send(Server.used_keys.preview(new))))
}

pub fn clearing_of(developer: TestClient, key: Str) -> ExportCall<()> {
  Server.leftovers.clear(Seen.of(developer.send(Server.leftovers.preview(key))))
}

pub fn add_package(developer: TestClient, name: Str) -> Text {
  developer.send(Server.packages.add(PackageDetails { name }))
}

pub fn edit_package(developer: TestClient, id: Str, make_edit: fn(edit PackageDetails)) {
  saved = developer.send(Server.packages.one(id)).details
  var edited = copy saved
  make_edit(edit edited)
  _ = developer.send(Server.packages.update(id, Edit.of(saved, edited)))
}

pub fn rename_package(developer: TestClient, id: Str, name: Name) {
  edit_package(developer, id, it => { it.name = name })
}

pub fn remove_package(developer: TestClient, id: Str) {
  developer.send(Server.packages.remove(Seen.of(developer.send(Server.packages.one(id)))))
}

pub fn rename_client(manager: TestClient, id: Str, name: Name) {
  saved = manager.send(Server.clients.one(id)).name
  _ = manager.send(Server.clients.rename(id, Edit<Name>.of(saved, name)))
}

pub fn move(manager: TestClient, client_id: Str, package_id: Text?) {
  seen = Seen.of(manager.send(Server.moves.preview(client_id, package_id)))
  manager.send(Server.moves.save(seen))
}

pub fn hand_over(admin: TestClient, client_id: Str, manager_id: Text?) {
  saved = admin.send(Server.clients.one(client_id)).manager?.id
  _ = admin.send(Server.clients.hand_over(client_id, Edit<Text?>.of(saved, manager_id)))
}

pub fn remove_client(admin: TestClient, id: Str) {
  admin.send(Server.clients.remove(Seen.of(admin.send(Server.clients.one(id)))))
}

// Records an exception, or replaces the one that's there.
pub fn except(manager: TestClient, client_id: Str, key: Str, typed: Str, reason: Str = "Agreed") {
  saved = final_value(manager, client_id, key).exception?.terms
  entered = Edit<Terms?>.of(saved, Terms { typed, reason })
  _ = manager.send(Server.exceptions.save(client_id, key, entered))
}

pub fn remove_exception(manager: TestClient, client_id: Str, key: Str) {
  manager.send(Server.exceptions.remove(Seen.of(final_value(manager, client_id, key))))
}

// Drafts a release, and returns its id. `new_default` and `in_package` make its changes.
pub fn draft(developer: TestClient, name: Str, changes: [Change]) -> Text {
  id = developer.send(Server.releases.add(ReleaseDetails { name }))
  for planned in changes { developer.send(Server.releases.add_change(id, planned)) }
  id
}

pub fn new_default(key: Str, value: Value) -> Change { Change { key, proposal: :default(value) } }

pub fn in_package(key: Str, package_id: Str, value: Value?) -> Change {
  Change { key, proposal: :package(PackageValue { package_id, value }) }
}

// The request that would apply a release, from a preview that's made now.
pub fn applying_of(developer: TestClient, id: Str) -> ExportCall<()> {
  preview = developer.send(Server.releases.one(id)).preview else panic("it has been applied")
  Server.rollouts.apply(Seen.of(preview.basis))
}

pub fn restart() {
  kill()
  start([])
}
