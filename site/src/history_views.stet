// The history, of the whole register or of one setting or client.
import avatar { Avatar }
import widgets/relative_time { RelativeTime }
import ../../src/history { ShownEntry, Subject }
import ./layout { Shell }

view HistoryScreen() at "/history" in Shell {
  <title>"History"</title>
  <header><hgroup><h1>"History"</h1><p>"Who changed what, and why."</p></hgroup></header>
  <History subject={:everything}/>
}

pub view History(subject: Subject) {
  var cursor = ""
  live page = Server.history.page(subject, @cursor)

  if @page.failure is some(refusal) { <p class="alert danger">{refusal.message}</p> }

  shown = @page else return

  <Entries entries={shown.entries}/>
  <div class="row">
    if not @cursor.is_empty() { <button on.click={@cursor = ""}>"Newest"</button> }
    if shown.older is some(older) {
      <button class="end" on.click={@cursor = older}>"Older"</button>
    }
  </div>
}

pub view Entries(entries: [ShownEntry]) {
  if entries.is_empty() { <p class="empty">"No changes have been recorded."</p> }
  <ul class="list history">
    for entry in entries {
      <li>
        <Avatar name={entry.author}/>
        <div>
          <p><strong>{entry.author}</strong> " {entry.event.summary}"</p>
          if not entry.event.note.is_blank() { <q>{entry.event.note}</q> }
          if entry.event.reached is some(reached) {
            names = reached.map(client => client.name).join(", ")
            <small>
              if reached.is_empty() { "It reached nobody." } else { "It reached {names}." }
            </small>
          }
        </div>
        <RelativeTime at={entry.at} is_past={true} class="muted"/>
      </li>
    }
  </ul>
}
