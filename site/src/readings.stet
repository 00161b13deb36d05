// What a person has read of a preview. This file keeps the page's half of rule 7 in NOTES.md: a
// press sends the preview that was read, so the server refuses it if that one has been spoiled.
//
// While a screen is drawn, what was read is `as_read`. That's the preview itself, or none if the
// person has come Back and the page can't get hold of it again, which counts as spoiled. Between
// visits to the screen, a `memory` has its fingerprint.
//
// `calls.deciding_on` won't do for a preview, since it takes whatever comes with the answer to any
// save for the reader's own change.
import calls { CallError, Seen }
import codec
import json { Json }
import sha256
import ../../src/previews { Preview }
import ../../src/proposals { Proposal }
import ./visits

const spoiled =
  "That wasn't saved, because this has changed since you opened it. Please check it and try again."

// For a preview that's drawn as it is now, as a dialog's list and a release's are. Once a press has
// been refused, the reader is taken to have read the latest one.
pub helper reading<T: Owned + Copy + Equal>(latest: T?) {
  pub var as_read = latest
  var is_told = false

  // `decide` can't do this, since it still has `latest` as it was at the press.
  task catch_up {
    run while @is_told

    (@as_read, @is_told) = (latest, false)
  }

  pub fn take_as_read(preview: T?) { @as_read = preview }

  // `blank` is a preview that the server never accepts, and is sent if there's no `as_read`. So
  // that press is answered like any other, even if the person is offline or has been signed out.
  pub fn decide(save: fn(Seen<T>) fails CallError, blank: T? = none) {
    was_spoiled = @as_read != latest
    sent = @as_read else blank else panic("a reading that outlasts Back is given a blank")

    // allow(unchecked-edit): No refresh changes `as_read`. Only the reader does.
    await save(Seen.of(sent)) catch refusal {
      if was_spoiled and refusal.kind is :invalid {
        @is_told = true
        fail calls.invalid(spoiled)
      }

      @is_told = refusal.code == "changed_elsewhere"
      fail refusal
    }
  }
}

// Makes such a reading outlast Back and Forward, for a screen that has no fields to put back.
pub helper lasting<T: Owned + Copy + Equal + Json>(kept: reading<T>) {
  live visit = memory(())

  task follow {
    await until @visit.is_recalled
    if @visit.has_read() and kept.as_read is some(first) { kept.take_as_read(@visit.find([first])) }
    loop {
      preview = kept.as_read
      @visit.remember(preview)
      await until kept.as_read != preview
    }
  }
}

// So that after Back, a held preview that has gone out of date can still be drawn.
var last_held: Preview? = none

// For the preview of a default or a package's value, which is drawn as it was read until the reader
// asks for the latest. Each proposal has a reading of its own, and they share their form's memory.
pub helper held_reading<F: Owned + Copy + Equal + Json>(latest: Preview?, visit: memory<F>) {
  pub var as_read: Preview? = none
  pub var has_begun = false
  pub live is_spoiled = latest is not none and @as_read != latest

  task begin {
    run while visit.is_recalled and @as_read is none
    restart on latest

    first = latest else return
    @has_begun = true
    if visit.has_read(proposal: first.proposal) {
      @as_read = visit.find([@last_held else first, first])
    } else {
      refresh()
    }
  }

  pub fn refresh() {
    preview = latest else return
    (@as_read, @last_held) = (some(preview), some(preview))
    visit.remember(@as_read, proposal: preview.proposal)
  }

  pub fn decide(save: fn(Seen<Preview>) fails CallError) {
    preview = @as_read else panic("there's nothing to press until a preview is drawn")

    // allow(unchecked-edit): No refresh changes `as_read`. Only the reader does.
    await save(Seen.of(preview))
  }
}

// A tab's storage has no room for a large preview. A release's has no proposal.
type Remembered =
  | nothing
  | preview(proposal: Proposal?, fingerprint: Text)
  | lost  // The reader has come back, and may have read anything.

Remembered is Json

data Notes<F> { form: F, read: Remembered }

Notes<F: Json> is Json

// What this visit to a screen remembers. `form` is what has been entered there, and `on.recall` is
// given it again after Back or Forward.
pub helper memory<F: Owned + Copy + Equal + Json>(form: F, on.recall: F) {
  pub var is_recalled = false
  var read = Remembered.nothing
  live notes = Notes { form, read: @read }

  task outlast_back {
    visit = visits.current()
    if visits.is_return() {
      left = visit.notes<Notes<F>>()
      @read = left?.read else :lost
      if left is some(found) { on.recall(found.form) }
    }

    @is_recalled = true
    loop {
      kept = @notes
      visit.keep(kept)
      await until @notes != kept
    }
  }

  pub fn has_read(proposal: Proposal? = none) -> Bool {
    @read is :lost or (@read is :preview(about, _) and about == proposal)
  }

  // Gives the one of these that was read, if any was.
  pub fn find<T: Owned + Copy + Json>(at_hand: [T]) -> T? {
    :preview(_, wanted) = @read else return none
    at_hand.first_where(it => fingerprint(it) == wanted)
  }

  pub fn remember<T: Owned + Copy + Json>(as_read: T?, proposal: Proposal? = none) {
    @read = if as_read is some(preview) { :preview(proposal, fingerprint(preview)) } else { :lost }
  }

  pub fn start_afresh() { @read = :nothing }
}

fn fingerprint<T: Json>(preview: T) -> Text { codec.hex(sha256.sha256(json.encode(preview))) }
