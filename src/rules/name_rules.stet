// The rules in state.stet about new names, titles and reasons.
import ../../share/texts { is_visible, name_key }
import ../state { State }

// Two who already look alike may keep their names.
pub fn gives_only_free_names(before: State, after: State) -> Bool {
  after.names.all_changes(before.names, (id, was, now) => {
    name = now else return true
    if was == name { return true }
    everyone = after.names.all().to_list()
    everyone.all(((other_id, other)) => other_id == id or name_key(other) != name_key(name))
  })
}

// One that was saved with nothing to see may stay.
pub fn gives_only_visible_texts(before: State, after: State) -> Bool {
  after.names.all_new_values(before.names, it => it, it => is_visible(it))
    and after.settings.all_new_values(before.settings, it => it.title, it => is_visible(it))
    and after.packages.all_new_values(before.packages, it => it.name, it => is_visible(it))
    and after.releases.all_new_values(before.releases, it => it.name, it => is_visible(it))
    and after.clients.all_new_values(before.clients, it => it.name, it => is_visible(it))
    and after.clients.all_changes(before.clients, (_, was, now) => {
      later = now else return true
      later.exceptions.all((key, exception) => {
        is_visible(exception.reason)
          or (was is some(earlier) and earlier.exceptions.get(key)?.reason == exception.reason)
      })
    })
}
