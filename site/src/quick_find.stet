// A palette that goes straight to any setting or client.
import router
import widgets/shortcuts { Command }
import ../../src/clients
import ../../src/settings

type Place = setting(Text) | client(Text)

pub view QuickFind(on.close) {
  live all_settings = Server.settings.list()
  live all_clients = Server.clients.list()
  live to_settings = (@all_settings else []).map(it => Command {
    id: Place.setting(it.key),
    label: "{it.title} ({it.key})",
  })

  live to_clients =
    (@all_clients else []).map(it => Command { id: Place.client(it.id), label: it.name })

  <shortcuts.Palette
    commands={@to_clients + @to_settings}
    on.run={go_to(value)}
    on.close={on.close()}
  />
}

fn go_to(place: Place) {
  match place {
    :setting(key) => router.push("/settings/{key}")
    :client(id) => router.push("/clients/{id}")
  }
}
