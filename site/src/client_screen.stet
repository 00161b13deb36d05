// One client: its final value for each setting, and where that comes from.
import extra/data_table { column }
import ../../src/clients { ShownClient }
import ../../src/calendar
import ../../src/final_values
import ./final_values_table { FinalValuesTable }
import ./layout { Shell }

view ClientScreen(id: Text) at "/clients/{id}" in Shell {
  live client = await Server.clients.one(id)
  live today = await Server.calendar.today()
  live rows = await Server.final_values.of_client(id)

  <title>{@client.name}</title>
  <header>
    <hgroup><h1>{@client.name}</h1><Summary client={@client}/></hgroup>
  </header>
  <FinalValuesTable
    rows={@rows}
    today={@today}
    first={column("title", "Setting", also_shows: ["key"])}
    empty="There are no settings yet."
  />
}

view Summary(client: ShownClient) {
  <p>
    if client.package is some(package) {
      "On the " <a href="/packages/{package.id}">{package.name}</a> " package. "
    } else {
      "On no package. "
    }
    if client.manager is some(manager) {
      "Managed by {manager.name}."
    } else {
      "It has no account manager."
    }
  </p>
}
