// A client's final values as JSON, for its build of the app.
import json
import server/backend { User }
import ../share/values { Value }
import ./access
import ./setups
import ./state { State }

export query of_client(_: User, db: State, id: Text) -> Text {
  setup = setups.of(db, id, access.client(db, id))
  members = db.settings.all().to_list().map(((key, setting)) => {
    "  {json.quote(key)}: {as_json(setup.layers(key, setting).value())}"
  })

  "\{\n{members.join(",\n")}\n}\n"
}

fn as_json(value: Value) -> Text {
  match value {
    :switch(is_on) => json.encode(is_on)
    :number(number) => json.encode(number)
    :color(_) | :text(_) => json.quote(value.written())
  }
}
