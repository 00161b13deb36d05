// How the history words values, and changes to them. An entry's summary is saved as it was worded
// then, but a release's details are worded each time that they're read.
import ../share/values { Value }
import ./access
import ./previews { Preview }
import ./rollouts { Rollout }
import ./state { State }

// With no value, it's a package that follows the default.
pub fn quoted(value: Value?) -> Text {
  if value is some(own) { "“{own.written()}”" } else { "the default" }
}

fn from_to(before: Value?, after: Value?) -> Text { "from {quoted(before)} to {quoted(after)}" }

// The summary of a new default or package value.
pub fn of_saved_preview(db: State, saved: Preview) -> Text {
  title = access.setting(db, saved.key).title
  subject: Text = match saved.proposal {
    :default(_) => "the default of {title}"
    :package(proposed) => "{title} in {access.package(db, proposed.package_id).name}"
  }

  "changed {subject} {from_to(saved.replaces, saved.proposal.value())}"
}

// What a release changed, in a sentence for each default or package value. With no key, that's all
// of them.
pub fn of_release_for_setting(rollout: Rollout, key: Text?) -> List<Text> {
  made = rollout.changes.filter(it => it.mark is :pending and (key is none or it.change.key == key))
  made.map(it => {
    subject: Text = if it.package is some(name) {
      "{it.title} in {name}"
    } else {
      "The default of {it.title}"
    }

    Text("{subject} went {from_to(it.replaces, it.change.proposal.value())}.")
  })
}

// What a release changed for one client, in a sentence for each setting.
pub fn of_release_for_client(rollout: Rollout, id: Str) -> List<Text> {
  rollout.reaches.filter_map(reach => {
    shift = try reach.shifts.first_where(it => it.client_ids.has(id))
    title = try rollout.changes.first_where(it => it.change.key == reach.key)?.title
    Text("{title} went {from_to(shift.before, shift.after)}.")
  })
}
