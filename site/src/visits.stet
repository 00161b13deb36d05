// Back and Forward draw a screen anew, so this keeps what it needs to carry on as if it had stayed.
// A visit is one entry in the tab's history, and outlasts a reload elsewhere or a trip to another
// site.
import browser
import json { Json }
import router

// The key that this visit's notes are stored under.
pub type Visit { key: Text }

// Ask as the screen appears, since the tab moves on before a screen goes.
pub fn current() -> Visit {
  // In a browser that can't tell entries apart, all the visits to a screen share their notes.
  has_entries = window.supports("navigation")
  entry = if has_entries { window.navigation.current_entry?.key else "" } else { "" }
  Visit { key: "visit {entry} {router.shown_url().cut('?').0}" }
}

// False if the screen was opened by a link, or reloaded.
pub fn is_return() -> Bool {
  match router.arrival {
    :pushed => false
    :back_forward | :replaced => true
    :loaded => window.performance.get_entries_by_type("navigation").any(load => {
      JSON.parse(load.as_json()).get("type")?.as_text() == "back_forward"
    })
  }
}

// If the browser won't store them, older notes mustn't stay in their place.
pub fn Visit.keep<T: Json>(self, notes: T) {
  if not Storage.set(:session, @key, json.encode(notes)) { _ = Storage.set(:session, @key, none) }
}

pub fn Visit.notes<T: Json + Owned>(self) -> T? {
  json.try_decode<T>(try Storage.get(:session, @key))
}
