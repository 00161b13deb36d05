// What the server saves, and the rules that it follows. Rows are held in memory, and each change is
// synced to a log on disk before the reply is sent. The folder rules/ says what each rule means.
import server/members
import server/saved_state
import server/store
import ../share/roles { Role }
import ./history { Entry, EntryIndexes }
import ./promises
import ./register { Client, Package, Release, Setting }
import ./rules/client_rules
import ./rules/differences
import ./rules/history_rules
import ./rules/name_rules
import ./rules/release_rules
import ./rules/value_rules

// A form shows the message that follows each `where`.
pub type UserName = Text
  where not it.is_blank() and it.char_count() <= 100, "Enter a name of up to 100 characters."

// Everyone who is signed in may see all of these rows, so none is private.
pub type State {
  // By user id. Show these to others, and not email addresses.
  pub names: store.Table<Text, UserName> = store.Table(),
  pub settings: store.Table<Text, Setting> = store.Table(),  // by key
  pub packages: store.Table<Text, Package> = store.Table(),  // by id
  pub clients: store.Table<Text, Client> = store.Table(),    // by id
  pub releases: store.Table<Text, Release> = store.Table(),  // by id

  // Entries are numbered from 0.
  pub history: store.Table<Int, Entry, store.InMemory, EntryIndexes> = store.Table(),
}

pub State is store.Tables

pub const database = saved_state.Database<State>.new()

// Users sign in with an email address that they've shown is theirs. Their session is in a cookie.
pub const store_options: saved_state.Options = saved_state.Options {
  members: members.Options {
    token_transport: :cookie,
    names: :confirmed_emails,
    // So that an admin who leaves can be removed by another.
    top_role: Role.admin.rank,
  },
  // Keeping today's value writes each ticked client's whole row. With the longest exception to each
  // of a release's 20 settings, 1,500 of them take about 100 MB.
  max_change_bytes: 128 << 20,
}

pub State is saved_state.Stored {
  keeps_members = true
  keeps_jobs = true
  staff_role = Role.admin.rank  // The lowest rank for an export that takes `Staff`.

  // This runs after every change, and if a rule is broken, nothing is saved. Each `proved require`
  // shows that no mutation can break its rule, including any that's added later.
  fn rules(before: State, after: State, edit tx: saved_state.Tx) {
    // A new table won't compile until it's listed here, as a reminder to give it a rule.
    State { names: _, settings: _, packages: _, clients: _, releases: _, history: _ } = after
    role = roles.with_rank(tx.role)

    tx.guard_rule(
      "only an admin can set someone else's name",
      role is :admin or after.names.all_changes(before.names, (id, _, _) => id == tx.user_id),
    )

    tx.guard_rule(
      "a new name, title or reason has something that can be seen",
      name_rules.gives_only_visible_texts(before, after),
    )

    kept_names = tx.keeps_rule(
      "nobody is given a name that looks like a colleague's",
      name_rules.gives_only_free_names(before, after),
    )
    proved require kept_names

    kept_settings = tx.keeps_rule(
      "account managers can't change settings or packages",
      role is not :manager or differences.leaves_settings_alone(before, after),
    )
    proved require kept_settings

    kept_releases = tx.keeps_rule(
      "account managers can't change releases",
      role is not :manager or differences.leaves_releases_alone(before, after),
    )
    proved require kept_releases

    kept_drafts = tx.keeps_rule(
      "drafting a release changes nothing else, and isn't in the history",
      release_rules.only_drafts(before, after),
    )
    proved require kept_drafts

    kept_applied = tx.keeps_rule(
      "a release that has been applied is never edited or discarded",
      after.releases.all_old_rows(before.releases, release => release.applied_in is none),
    )
    proved require kept_applied

    kept_whole = tx.keeps_rule(
      "a release is applied once and whole, and changes no client's row",
      release_rules.applies_releases_whole(before, after),
    )
    proved require kept_whole

    kept_release_records = tx.keeps_rule(
      "a release is recorded with exactly the clients that it reaches, and their values",
      release_rules.records_who_releases_reach(before, after),
    )
    proved require kept_release_records

    kept_release_revisions = tx.keeps_rule(
      "a release's revision goes up with any change to it",
      release_rules.raises_release_revisions(before, after),
    )
    proved require kept_release_revisions

    kept_clients = tx.keeps_rule(
      "a client is changed only by its account manager or an admin",
      role is :admin or client_rules.touches_only_own_clients(before, after, tx.user_id, role),
    )
    proved require kept_clients

    // This isn't an invariant, since a register that's already over the limit has to open.
    kept_limit = tx.keeps_rule(
      "no change takes the register past its limit of clients",
      after.clients.size() <= max(register.max_clients, before.clients.size()),
    )
    proved require kept_limit

    kept_exceptions = tx.keeps_rule(
      "an exception survives any change to something else",
      client_rules.lets_exceptions_survive(before, after),
    )
    proved require kept_exceptions

    kept_moves = tx.keeps_rule(
      "a client keeps its package through any change to something else",
      client_rules.moves_only_on_purpose(before, after),
    )
    proved require kept_moves

    kept_authors = tx.keeps_rule(
      "an exception is in the name of whoever saved it",
      client_rules.signs_exceptions(before, after, tx.user_id),
    )
    proved require kept_authors

    kept_previews = tx.keeps_rule(
      "a new default is recorded with exactly the clients that it reaches",
      history_rules.records_who_defaults_reach(before, after),
    )
    proved require kept_previews

    kept_package_previews = tx.keeps_rule(
      "a package's new value is recorded with exactly the clients that it reaches",
      history_rules.records_who_package_values_reach(before, after),
    )
    proved require kept_package_previews

    kept_trimmed = tx.keeps_rule(
      "a new default or package value has no spaces at its ends",
      value_rules.gives_only_trimmed_values(before, after),
    )
    proved require kept_trimmed

    kept_removals = tx.keeps_rule(
      "a setting that's removed, or added again, is recorded with every client",
      history_rules.records_who_loses_or_regains(before, after),
    )
    proved require kept_removals

    kept_revisions = tx.keeps_rule(
      "a setting's revision goes up with any change to it, or to a package's value for it",
      value_rules.raises_revisions(before, after),
    )
    proved require kept_revisions

    kept_records = tx.keeps_rule(
      "each change to the register is recorded, in the name of whoever made it",
      history_rules.is_recorded(before, after, tx.user_id),
    )
    proved require kept_records

    kept_history = tx.keeps_rule(
      "the history is never rewritten",
      after.history.all_old_rows(before.history, _ => false),
    )
    proved require kept_history

    // The harm that those rules are for. This is only proved, since a check would read every value.
    if not tx.skips_proof {
      proved require promises.changes_no_value_silently(before, after)
    }
  }

  // These run after every change too, and a new version of the server tests them on the rows that
  // it starts with.
  fn invariants(before: State, after: State, edit checks: saved_state.Checks) {
    kept_values = checks.keeps_rule(
      "every value is one that its setting allows",
      value_rules.keeps_values_allowed(before, after),
    )
    proved require kept_values

    kept_packages = checks.keeps_rule(
      "a client's package exists",
      client_rules.keeps_packages_in_use(before, after),
    )
    proved require kept_packages

    kept_in_history = checks.keeps_rule(
      "a revision is below the size of the history",
      value_rules.keeps_revisions_in_history(before, after),
    )
    proved require kept_in_history
  }
}
