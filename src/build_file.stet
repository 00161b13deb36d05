// A client's final values as JSON, for its build of the app.
import json
import server/backend { User }
import ../share/values { Value }
import ./access
import ./promises
import ./setups
import ./state { State }

export query of_client(_: User, db: State, id: Text) -> Text {
  claim succeeds == (db.clients.row(id) is not none)

  // This keeps the file tied to `members_of`, whose claims say what's in it.
  claim if succeeds { result == as_object(members_of(db, id)) }

  as_object(members_of(db, id))
}

data Member { key: Text, value: Value }

fn members_of(db: State, id: Str) -> List<Member> {
  claim if succeeds {
    result.map(member => member.key) == promises.setting_keys(db)
  }

  claim if succeeds {
    every member in result { member.value == promises.value_for(db, id, member.key) }
  }

  setup = setups.of(db, id, access.client(db, id))
  db.settings.all()
    .to_list()
    .map(((key, setting)) => Member { key, value: setup.layers(key, setting).value() })
}

fn as_object(members: [Member]) -> Text {
  lines = members.map(member => "  {json.quote(member.key)}: {as_json(member.value)}")
  "\{\n{lines.join(",\n")}\n}\n"
}

fn as_json(value: Value) -> Text {
  match value {
    :switch(is_on) => json.encode(is_on)
    :number(number) => json.encode(number)
    :color(_) | :text(_) => json.quote(value.written())
  }
}
