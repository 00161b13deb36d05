// One client: its final value for each setting, and where that comes from.
import browser
import calls
import router
import extra/code_view
import extra/data_table { column }
import widgets/dialog
import widgets/tabs
import ../../share/texts { with_full_stop }
import ../../src/account
import ../../src/clients { ShownClient }
import ../../src/build_file
import ../../src/calendar
import ../../src/final_values
import ./client_forms { HandOverDialog, RenameDialog }
import ./final_values_table { FinalValuesTable }
import ./history_views { History }
import ./layout { Shell }
import ./move_dialog { MoveDialog }

table Part | label: Str {
  values   | "Values"
  changes  | "Changes"
  json     | "JSON"
}

view ClientScreen(id: Text, edit part: Part = :values) at "/clients/{id}" in Shell {
  live me = await Server.account.me()
  live client = await Server.clients.one(id)
  live today = await Server.calendar.today()
  live rows = await Server.final_values.of_client(id)

  <title>{@client.name}</title>
  <header>
    <hgroup><h1>{@client.name}</h1><Summary client={@client}/></hgroup>
    if @client.may_change {
      <ClientButtons client={@client} is_admin={@me.allowed.has(:administer)}/>
    }
  </header>
  <tabs.Tabs
    id="parts"
    aria-label="Parts"
    items={Part.all}
    selected={@part}
    on.select={@part = value}
  >
    view label(tab) { {tab.label} }
  </tabs.Tabs>
  <tabs.Panel id="parts" class="stack">
    match @part {
      :values => <FinalValuesTable
        rows={@rows}
        today={@today}
        first={column("final.title", "Setting", also_shows: ["final.key"])}
        empty="There are no settings yet."
      />
      :json => <BuildFile client={@client}/>
      :changes => <History subject={:client(id)}/>
    }
  </tabs.Panel>
}

view Summary(client: ShownClient) {
  <p>
    if client.package is some(package) {
      "On the " <a href="/packages/{package.id}">{package.name}</a> " package. "
    } else {
      "On no package. "
    }
    if client.manager is some(manager) {
      {with_full_stop("Managed by {manager.name}")}
    } else {
      "It has no account manager."
    }
  </p>
}

view BuildFile(client: ShownClient) {
  live file = Server.build_file.of_client(client.id)
  live name = "{client.name}.json"

  text = @file else return

  <div class="row">
    <p class="muted">"Its final values, ready for its build of the app."</p>
    <button class="end" on.click={Files.download(File([text], @name))}>"Download"</button>
  </div>
  <code_view.Code text={text} title={@name}/>
}

type Form = rename | hand_over | move

view ClientButtons(client: ShownClient, is_admin: Bool) {
  live decision = calls.deciding_on(client)
  var open: Form? = none

  fn remove() {
    if await dialog.confirm(
      "Remove {client.name}?",
      detail: "Its {client.exception_count.with_noun("exception", "exceptions")} will go with it. This can't be undone.",
      accept: "Remove client",
      is_destructive: true,
    ) {
      await Server.clients.remove(@decision.seen)
      router.push("/clients")
    }
  }

  <div class="row">
    if is_admin {
      <button class="ghost" on.click={await remove()}>"Remove"</button>
      <button class="ghost" on.click={@open = :hand_over}>"Hand over"</button>
    }
    <button class="ghost" on.click={@open = :rename}>"Rename"</button>
    <button on.click={@open = :move}>"Change package"</button>
  </div>
  match @open {
    some(:rename) => <RenameDialog client={client} on.close={@open = none}/>
    some(:hand_over) => <HandOverDialog client={client} on.close={@open = none}/>
    some(:move) => <MoveDialog key={client.id} client={client} on.close={@open = none}/>
    none => {}
  }
}
