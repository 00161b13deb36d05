// The record of who changed what, and why. It's only ever added to.
import server/backend { Tx, User }
import server/store
import ./account
import ./promises
import ./register { Named }
import ./rollouts { Rollout }
import ./state { State }
import ./wording

// `summary` follows its author's name, as in "added the client Kino". Names are as they were then.
pub data Event {
  summary: Text,
  note: Text = "",
  key: Text? = none,
  client_id: Text? = none,
  // by a change to a setting, or to a package's value, or by a release
  reached: List<Named>? = none,
  rollout: Rollout? = none,
}

pub data Entry { at: Moment, author_id: Text, event: Event }

pub data EntryIndexes { setting: store.Index<Text>, client: store.Index<Text> }

pub EntryIndexes is store.Indexes<Int, Entry> {
  fn add_keys(edit self, _number: Int, entry: Entry) {
    claim every key: Text {
      @setting.has(key) == ((old @setting).has(key) or promises.is_about_setting(entry.event, key))
    }

    // An entry shows in the history of each client that it names or reached.
    claim every id: Text {
      @client.has(id)
        == ((old @client).has(id)
          or entry.event.client_id == id
          or (entry.event.reached is some(reached) and reached.any(client => client.id == id)))
    }

    if entry.event.key is some(key) { @setting.add(key) }
    if entry.event.rollout is some(rollout) {
      for reach in rollout.reaches { @setting.add(reach.key) }
    }

    if entry.event.client_id is some(id) { @client.add(id) }
    for client in entry.event.reached else [] { @client.add(client.id) }
  }
}

pub fn record(edit db: State, tx: Tx, take event: Event) {
  db.history.insert(db.history.size(), Entry { at: tx.now, author_id: tx.user_id, event })
}

// How many entries are about this key. It's 0 unless the key has been used.
pub fn mentions(db: State, key: Str) -> Int {
  claim (result > 0) == promises.was_used(db, key)

  db.history.count_by(it => it.setting, key)
}

pub type Subject = everything | setting(Text) | client(Text)

// A release's event comes without its rollout. `details` has the part that's about the subject.
pub data ShownEntry {
  key number: Int,
  at: Moment,
  author: Text,
  event: Event,
  release_id: Text? = none,
  details: List<Text> = [],
}

// `older` is the cursor of the following page, if there is one.
pub data HistoryPage { entries: List<ShownEntry>, older: Text? }

const page_size = 30

// Gives the newest first. The first page's cursor is "".
export query page(_: User, db: State, subject: Subject, cursor: Text) -> HistoryPage {
  match subject {
    :everything => page_of(db, subject, db.history.all(), cursor)
    :setting(key) => page_of(db, subject, db.history.all_with_key(it => it.setting, key), cursor)
    :client(id) => page_of(db, subject, db.history.all_with_key(it => it.client, id), cursor)
  }
}

fn page_of<O: store.Order<Int, Entry, store.InMemory>>(
  db: State,
  subject: Subject,
  take entries: store.Iter<Int, Entry, store.InMemory, O>,
  cursor: Str,
) -> HistoryPage {
  found = entries.reversed()
    .page(cursor, page_size, (number, entry) => { shown(db, subject, number, entry) })

  HistoryPage { entries: found.items, older: found.next }
}

fn shown(db: State, subject: Subject, number: Int, entry: Entry) -> ShownEntry {
  (at, author) = (entry.at, account.name_of(db, entry.author_id))
  rollout = entry.event.rollout else return ShownEntry { number, at, author, event: entry.event }
  var event = Event { ..entry.event, rollout: none }
  if subject is :setting(key) and edit event.reached is some(reached) {
    ids = rollout.ids_reached_by(key)
    reached.retain(client => ids.has(client.id))
  }

  details = match subject {
    :everything => wording.of_release_for_setting(rollout, none)
    :setting(key) => wording.of_release_for_setting(rollout, key)
    :client(id) => wording.of_release_for_client(rollout, id)
  }

  ShownEntry { number, at, author, event, release_id: rollout.release_id, details }
}
