// Questions about one change to the State. The rules in state.stet are made of these.
import ./state { State }

pub fn leaves_settings_alone(before: State, after: State) -> Bool {
  after.settings.all_changes(before.settings, (_, _, _) => false)
}
