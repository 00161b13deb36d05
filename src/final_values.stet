// The value that each client ends up with for each setting, and where it comes from.
import fields { Fields }
import server/backend { User }
import ../share/layers { Layers, Source }
import ../share/values { Kind }
import ./access
import ./register { Named, Setting }
import ./setups { Setup }
import ./state { State }

// `written` and `source` follow from `layers`. They're here for a table to search, sort and filter.
pub data FinalValue is Fields {
  client: Named,
  package: Named?,
  key: Text,
  title: Text,
  kind: Kind,
  layers: Layers,
  written: Text,
  source: Source,
}

export query of_client(_: User, db: State, id: Text) -> List<FinalValue> {
  setup = setups.of(db, id, access.client(db, id))
  db.settings.all().map(row => final_value(setup, row.key(), row.value()))
}

export query of_setting(_: User, db: State, key: Text) -> List<FinalValue> {
  setting = access.setting(db, key)
  setups.all(db).map(setup => final_value(setup, key, setting))
}

fn final_value(setup: Setup, key: Str, setting: Setting) -> FinalValue {
  found = setup.layers(key, setting)
  FinalValue {
    client: setup.named(),
    package: setup.named_package(),
    key,
    title: setting.title,
    kind: setting.kind,
    layers: found,
    written: found.value().written(),
    source: found.source(),
  }
}
