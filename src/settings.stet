// The settings that the app has.
import fields { Fields }
import server/backend { User }
import ../share/values { Value }
import ./state { State }

pub data ListedSetting is Fields { key: Text, title: Text, default: Value }

export query list(_: User, db: State) -> List<ListedSetting> {
  db.settings.all()
    .to_list()
    .map(((key, setting)) => ListedSetting { key, title: setting.title, default: setting.default })
}
