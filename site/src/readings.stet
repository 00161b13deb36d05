// A preview that follows the register can change while it's being read. So a press sends the one
// that was read, and the server refuses that if it's spoiled. The reader is then taken to have read
// the one that's shown.
//
// `calls.deciding_on` won't do for a preview, since it takes whatever comes with the answer to any
// save for the reader's own change.
import calls { CallError, Seen }

const spoiled =
  "That wasn't saved, because this has changed since you opened it. Please check it and try again."

pub helper reading<T: Owned + Copy + Equal>(shown: T) {
  pub var as_read = shown
  var is_told = false

  // `decide` can't do this, since it still has `shown` as it was at the press.
  task catch_up {
    run while @is_told

    (@as_read, @is_told) = (shown, false)
  }

  pub fn take_as_read(preview: T) { @as_read = preview }

  pub fn decide(save: fn(Seen<T>) fails CallError) {
    was_spoiled = @as_read != shown

    // allow(unchecked-edit): No refresh changes `as_read`. Only the reader does.
    await save(Seen.of(@as_read)) catch refusal {
      if was_spoiled and refusal.kind is :invalid {
        @is_told = true
        fail calls.invalid(spoiled)
      }

      @is_told = refusal.code == "changed_elsewhere"
      fail refusal
    }
  }
}
