// Every client, with its package and its account manager.
import extra/data_table { column }
import ../../src/account
import ../../src/clients
import ./client_forms { NewClientDialog }
import ./layout { Shell }
import ./tables { Paging }

view ClientsScreen() at "/clients" in Shell {
  live me = await Server.account.me()
  live listed = await Server.clients.list()
  live columns = [
    column("name", "Client"),
    column("package.name", "Package", filter: true),
    column("manager.name", "Account manager", filter: true),
    column("exception_count", "Exceptions"),
  ]
  live table = data_table.table(@listed, client => client.id, @columns, default_sort: "name")
  var is_adding = false

  <title>"Clients"</title>
  <header>
    <hgroup><h1>"Clients"</h1><p>"Each sells the app under its own brand."</p></hgroup>
    if @me.allowed.has(:add_client) {
      <button class="primary" on.click={@is_adding = true}>"New client"</button>
    }
  </header>
  <data_table.Toolbar table={@table}/>
  <data_table.Table table={@table} label="All clients" empty="There are no clients yet.">
    view cell(client, field) {
      match field {
        "name" => <a class="row-link" href="/clients/{client.id}">{client.name}</a>
        "package.name" if client.package is none => <span class="muted">"No package"</span>
        "manager.name" if client.manager is none => <span class="muted">"Nobody"</span>
        "manager.name" if client.manager?.id == @me.id => <strong>"{@me.name} (you)"</strong>
        else => "{@table.cell_text(client, field)}"
      }
    }
  </data_table.Table>
  <Paging table={@table}/>
  if @is_adding { <NewClientDialog on.close={@is_adding = false}/> }
}
