// Who may do what. Everyone who is signed in may read the whole register, so these are all about
// changing it. The page is sent their answers, so it offers only what the server would allow.
import calls
import server/backend { User }
import ../share/roles { Role }
import ./register { Client, Package, Release, Setting }
import ./state { State }

pub type Action = change_settings | add_client | administer

table role_may(role: Role, action: Action) -> Bool {
  :admin     | _                => true
  :developer | :change_settings => true
  :manager   | :add_client      => true
  _          | _                => false
}

pub fn may(user: User, action: Action) -> Bool { role_may(roles.with_rank(user.role), action) }

pub fn permit(user: User, action: Action) {
  if not may(user, action) { fail calls.forbidden(refusal(action)) }
}

table refusal(action: Action) -> Str {
  :change_settings => "Only developers and admins can change settings and packages."
  :add_client      => "Only account managers and admins can add a client."
  :administer      => "Only an admin can do that."
}

pub fn setting(db: State, key: Str) -> Setting {
  db.settings.get(key) else fail calls.not_found("That setting isn't in the register.")
}

pub fn setting_to_change(db: State, user: User, key: Str) -> Setting {
  permit(user, :change_settings)
  setting(db, key)
}

pub fn package(db: State, id: Str) -> Package {
  db.packages.get(id) else fail calls.not_found("That package isn't in the register.")
}

pub fn package_to_change(db: State, user: User, id: Str) -> Package {
  permit(user, :change_settings)
  package(db, id)
}

pub fn release(db: State, id: Str) -> Release {
  db.releases.get(id) else fail calls.not_found("That release isn't in the register.")
}

pub fn release_to_change(db: State, user: User, id: Str) -> Release {
  permit(user, :change_settings)
  open_release(db, id)
}

pub fn open_release(db: State, id: Str) -> Release {
  saved = release(db, id)
  if saved.applied_in is not none { fail calls.invalid("That release has already been applied.") }
  saved
}

pub fn client(db: State, id: Str) -> Client {
  db.clients.get(id) else fail calls.not_found("That client isn't in the register.")
}

// Someone who is no longer an account manager can't change the clients that were theirs.
pub fn may_change_client(user: User, saved: Client) -> Bool {
  role = roles.with_rank(user.role)
  role is :admin or (role is :manager and saved.manager_id == user.id)
}

// An account manager is only reminded of their own clients' reviews.
pub fn is_reminded_of(user: User, saved: Client) -> Bool {
  roles.with_rank(user.role) is not :manager or saved.manager_id == user.id
}

// Only an account manager has clients of their own.
pub fn count_own(user: User, listed: [Client]) -> Int? {
  if roles.with_rank(user.role) is not :manager { return none }
  listed.count(it => it.manager_id == user.id)
}

pub fn client_to_change(db: State, user: User, id: Str) -> Client {
  saved = client(db, id)
  if not may_change_client(user, saved) {
    fail calls.forbidden("Only this client's account manager or an admin can change it.")
  }

  saved
}

pub fn client_to_administer(db: State, user: User, id: Str) -> Client {
  permit(user, :administer)
  client(db, id)
}

// An account manager's new client is their own. An admin's waits to be handed to someone.
pub fn manager_of_new_client(user: User) -> Text? {
  permit(user, :add_client)
  if may(user, :administer) { none } else { user.id }
}
