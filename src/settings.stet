// The settings that the app has. Developers add them and describe them here.
import calls { Edit }
import fields { Fields }
import server/backend { Tx, User }
import ../share/values { Kind, Value }
import ./access
import ./history { Event }
import ./leftovers
import ./promises
import ./register { Description, Key, Name, Setting }
import ./setups
import ./state { State }
import ./tallies { Favorite, Tally }
import ./wording { quoted }

// All of a setting but its key and its default.
pub data Details { title: Name, description: Description = "", kind: Kind = :switch }

fn Details.new(setting: Setting) -> Details {
  Details { title: setting.title, description: setting.description, kind: setting.kind }
}

pub data ListedSetting is Fields {
  key: Text,
  title: Text,
  default: Value,
  tally: Tally,
  favorite: Favorite?,
}

export query list(_: User, db: State) -> List<ListedSetting> {
  claim succeeds and result.map(listed => listed.key) == promises.setting_keys(db)
  claim succeeds
    and every listed in result { promises.is_counted_truly(listed.tally, db, listed.key) }

  everyone = setups.all(db)
  db.settings.all().to_list().map(((key, setting)) => {
    clients = everyone.map(setup => setup.layers(key, setting))
    spec ids = promises.client_ids(db)
    prove every at in 0..ids.size {
      clients[at].source() == promises.source_for(db, ids[at], key)
    }

    ListedSetting {
      key,
      title: setting.title,
      default: setting.default,
      tally: tallies.of(clients),
      favorite: tallies.favorite(clients),
    }
  })
}

pub data ShownSetting { key: Text, details: Details, default: Value, has_leftovers: Bool }

export query one(_: User, db: State, key: Text) -> ShownSetting {
  setting = access.setting(db, key)
  has_leftovers = not leftovers.packages_repeating(db, key, setting).is_empty()
  ShownSetting { key, details: Details(setting), default: setting.default, has_leftovers }
}

pub data NewSetting { key: Key, details: Details, default: Text }

// A key that has been used before is added by used_keys.stet, after a preview.
export mutation add(user: User, edit db: State, edit tx: Tx, new: NewSetting) -> Text {
  access.permit(user, :change_settings)
  setting = new.checked(db)
  if history.mentions(db, new.key) > 0 {
    fail calls.invalid("That key has been used before, so adding it needs a preview.")
      .with_code("used_key")
  }

  db.settings.insert(new.key, setting)
  summary: Text = "added the setting {setting.title}, with the default {quoted(setting.default)}"
  history.record(edit db, tx, Event { summary, key: new.key })
  new.key
}

// The row that adding it would save.
pub fn NewSetting.checked(self, db: State) -> Setting {
  if db.settings.has(@key) {
    fail calls.invalid("Another setting has that key.", field: "new.key")
  }

  Details { title, description, kind } = @details
  register.check_visible<Name>(title, none, "new.details.title")
  default = register.typed_value(kind, @default, "new.default")
  Setting { title, description, kind, default, revision: first_revision(db, @key) }
}

// A removed setting's key can be used again, and its previews mustn't fit the new one. Each
// revision has come with an entry in the history, so none has been as high as the history's size.
pub fn first_revision(db: State, key: Str) -> Int {
  if history.mentions(db, key) == 0 { 0 } else { db.history.size() }
}

export mutation update(
  user: User,
  edit db: State,
  edit tx: Tx,
  key: Text,
  change: Edit<Details>,
) -> Details {
  saved = access.setting_to_change(db, user, key)
  details = change.over(Details(saved))
  if details == Details(saved) { return details }

  Details { title, description, kind } = details
  register.check_visible<Name>(title, saved.title, "change.title")
  check_allows(kind, saved.default, "The default")
  check_allows_overrides(db, key, kind)
  db.settings.put(key, Setting { ..saved, title, description, kind, revision: saved.revision + 1 })
  history.record(edit db, tx, Event { summary: "edited the setting {title}", key })
  details
}

fn check_allows_overrides(db: State, key: Str, kind: Kind) {
  for package in db.packages.all().values() {
    value = package.values.get(key) else continue
    check_allows(kind, value, "The value in {package.name}")
  }

  for client in db.clients.all().values() {
    exception = client.exceptions.get(key) else continue
    check_allows(kind, exception.value, "{client.name}'s exception")
  }
}

fn check_allows(kind: Kind, value: Value, holder: Str) {
  if not kind.allows(value) {
    fail calls.invalid("{holder} is {value.written()}, so that has to stay allowed.")
  }
}
