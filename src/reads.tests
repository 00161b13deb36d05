// How scenes read values, the history and a screen's tables, whichever register they start from.
import test_tabs { BrowserTab, css }
import server/scenarios { TestClient }
import ./final_values { FinalValue }
import ./history { ShownEntry, Subject }

pub fn final_value(reader: TestClient, client_id: Str, key: Str) -> FinalValue {
  all = reader.send(Server.final_values.of_client(client_id))
  all.first_where(row => row.key == key) else panic("no such setting")
}

// Each client's name, value and source, as in "Apteka 20 exception", in the order of their names.
pub fn values_of(reader: TestClient, key: Str) -> List<Text> {
  listed = reader.send(Server.final_values.of_setting(key))
  listed.map(row => Text("{row.client.name} {row.written} {row.source.name}"))
}

// Just the timeout's values, in that order. `only` narrows them to the clients with these ids.
pub fn timeouts(reader: TestClient, only: List<Text>? = none) -> List<Text> {
  listed = reader.send(Server.final_values.of_setting("timeout"))
  listed.filter(row => only?.has(row.client.id) else true).map(row => row.written)
}

// The first page of a history, with the newest first.
pub fn entries_of(reader: TestClient, subject: Subject) -> List<ShownEntry> {
  reader.send(Server.history.page(subject, "")).entries
}

// The same as lines, such as "Ola added the client Zoo".
pub fn history_of(reader: TestClient, subject: Subject) -> List<Text> {
  entries_of(reader, subject).map(headline)
}

// The newest of those lines, and then the details that a release's entry has.
pub fn newest_in_history(reader: TestClient, subject: Subject) -> List<Text> {
  entry = entries_of(reader, subject)[0]
  [headline(entry)] + entry.details
}

fn headline(entry: ShownEntry) -> Text { "{entry.author} {entry.event.summary}" }

// Each row of the tables in `within`, with a bar between the cells that aren't empty.
pub fn rows(tab: BrowserTab, within: Str = "main") -> List<Text> {
  width = tab.count(css("{within} thead th"))
  cells = tab.texts(css("{within} tbody td"))
  cells.chunks(width).map(row => row.filter(cell => not cell.is_empty()).join(" | "))
}
