// The history, of the whole register or of one setting or client.
import avatar { Avatar }
import locale
import ../../share/texts { with_full_stop }
import ../../src/history { ShownEntry, Subject }
import ../../src/register { Named }
import ./layout { Shell }

view HistoryScreen() at "/history" in Shell {
  <title>"History"</title>
  <header><hgroup><h1>"History"</h1><p>"Who changed what, and why."</p></hgroup></header>
  <History subject={:everything}/>
}

pub view History(subject: Subject) {
  var cursor = ""
  live page = Server.history.page(subject, @cursor)

  if @page.failure is some(refusal) { <p class="alert danger">{refusal.message}</p> }

  shown = @page else return

  <Entries entries={shown.entries}/>
  <div class="row">
    if not @cursor.is_empty() { <button on.click={@cursor = ""}>"Newest"</button> }
    if shown.older is some(older) {
      <button class="end" on.click={@cursor = older}>"Older"</button>
    }
  </div>
}

pub view Entries(entries: [ShownEntry]) {
  if entries.is_empty() { <p class="empty">"No changes have been recorded."</p> }
  <ul class="list history">
    for entry in entries {
      <li>
        <Avatar name={entry.author}/>
        <div>
          <p>
            <strong>{entry.author}</strong> " "
            if entry.release_id is some(id) {
              <a href="/releases/{id}">{entry.event.summary}</a>
            } else {
              {entry.event.summary}
            }
          </p>
          if not entry.event.note.is_blank() { <q>{entry.event.note}</q> }
          for at, line in entry.details key at { <p class="detail">"{line}"</p> }
          if entry.event.reached is some(reached) { <Reached clients={reached}/> }
        </div>
        <time class="muted" datetime="{entry.at}">{locale.date_time(entry.at)}</time>
      </li>
    }
  </ul>
}

view Reached(clients: [Named]) {
  live names = clients.map(client => client.name).join(", ")

  match clients.size {
    0 => <small>"It reached nobody."</small>
    1..=4 => <small>{with_full_stop("It reached {@names}")}</small>
    else => <details><summary>"It reached {clients.size} clients"</summary> {@names}</details>
  }
}
