// The settings that the app has. Developers add them, describe them and remove them here.
import calls { Edit, Seen }
import fields { Fields }
import server/backend { Tx, User }
import ../share/values { Kind, Value }
import ./access
import ./history { Event }
import ./promises { package_value }
import ./register { Description, Key, Name, Setting }
import ./setups
import ./state { State }
import ./tallies { Favorite, Tally }

// All of a setting but its key and its default.
pub data Details { title: Name, description: Description = "", kind: Kind = :switch }

fn Details.new(setting: Setting) -> Details {
  Details { title: setting.title, description: setting.description, kind: setting.kind }
}

pub data ListedSetting is Fields {
  key: Text,
  title: Text,
  default: Value,
  tally: Tally,
  favorite: Favorite?,
}

export query list(_: User, db: State) -> List<ListedSetting> {
  claim succeeds and result.map(listed => listed.key) == promises.setting_keys(db)
  claim succeeds
    and every listed in result { promises.is_counted_truly(listed.tally, db, listed.key) }

  everyone = setups.all(db)
  db.settings.all().to_list().map(((key, setting)) => {
    clients = everyone.map(setup => setup.layers(key, setting))
    spec ids = promises.client_ids(db)
    prove every at in 0..ids.size {
      clients[at].source() == promises.source_for(db, ids[at], key)
    }

    ListedSetting {
      key,
      title: setting.title,
      default: setting.default,
      tally: tallies.of(clients),
      favorite: tallies.favorite(clients),
    }
  })
}

// `revision` stops a removal if a package's value has changed since this was shown.
pub data ShownSetting { key: Text, details: Details, default: Value, revision: Int }

fn ShownSetting.new(key: Str, setting: Setting) -> ShownSetting {
  ShownSetting {
    key,
    details: Details(setting),
    default: setting.default,
    revision: setting.revision,
  }
}

export query one(_: User, db: State, key: Text) -> ShownSetting {
  ShownSetting(key, access.setting(db, key))
}

pub data NewSetting { key: Key, details: Details, default: Text }

export mutation add(user: User, edit db: State, edit tx: Tx, new: NewSetting) -> Text {
  access.permit(user, :change_settings)
  if db.settings.has(new.key) {
    fail calls.invalid("Another setting has that key.", field: "new.key")
  }

  Details { title, description, kind } = new.details
  default = register.typed_value(kind, new.default, "new.default")
  revision = first_revision(db, new.key)
  db.settings.insert(new.key, Setting { title, description, kind, default, revision })
  summary: Text = "added the setting {title}, with the default “{default.written()}”"
  history.record(edit db, tx, Event { summary, key: new.key })
  new.key
}

// A removed setting's key can be used again, and its previews mustn't fit the new one. Each
// revision has come with an entry in the history, so none has been as high as the history's size.
pub fn first_revision(db: State, key: Str) -> Int {
  if history.mentions(db, key) == 0 { 0 } else { db.history.size() }
}

export mutation update(
  user: User,
  edit db: State,
  edit tx: Tx,
  key: Text,
  change: Edit<Details>,
) -> Details {
  saved = access.setting_to_change(db, user, key)
  details = change.over(Details(saved))
  if details == Details(saved) { return details }

  Details { title, description, kind } = details
  check_allows(kind, saved.default, "The default")
  check_allows_overrides(db, key, kind)
  db.settings.put(key, Setting { ..saved, title, description, kind, revision: saved.revision + 1 })
  history.record(edit db, tx, Event { summary: "edited the setting {title}", key })
  details
}

fn check_allows_overrides(db: State, key: Str, kind: Kind) {
  for package in db.packages.all().values() {
    value = package.values.get(key) else continue
    check_allows(kind, value, "The value in {package.name}")
  }

  for client in db.clients.all().values() {
    exception = client.exceptions.get(key) else continue
    check_allows(kind, exception.value, "{client.name}'s exception")
  }
}

fn check_allows(kind: Kind, value: Value, holder: Str) {
  if not kind.allows(value) {
    fail calls.invalid("{holder} is {value.written()}, so that has to stay allowed.")
  }
}

// The packages' values go with the setting, since they're the developers' own. Exceptions aren't.
export mutation remove(user: User, edit db: State, edit tx: Tx, seen: Seen<ShownSetting>) {
  key = seen.value.key
  saved = access.setting_to_change(db, user, key)
  seen.check_unchanged(ShownSetting(key, saved))
  if db.clients.all().values().first_where(client => client.exceptions.has(key)) is some(holder) {
    fail calls.invalid(
      "This setting can't be removed while a client has an exception to it, as {holder.name} does."
    )
  }

  take_out_of_packages(edit db, key)
  db.settings.remove(key)
  history.record(edit db, tx, Event { summary: "removed the setting {saved.title}", key })
}

fn take_out_of_packages(edit db: State, key: Str) {
  claim every id: Text { package_value(db, id, key) is none }
  claim has_same_package_values_but(db, old db, key)

  ids = db.packages.all().keys()
  for done, id in ids {
    invariant every earlier in ids[..done] { package_value(db, earlier, key) is none }
    invariant every other: Text { db.packages.row(other) is none or ids.has(other) }
    invariant has_same_package_values_but(db, old db, key)

    _ = db.packages.update(id, package => package.vary(key, none))
  }
}

spec fn has_same_package_values_but(db: State, was: State, key: Str) -> Bool {
  every id: Text {
    every other: Text {
      other == key or package_value(db, id, other) == package_value(was, id, other)
    }
  }
}
