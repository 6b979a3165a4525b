// This tab's copy of the save, and the browser's storage, which every tab shares.
//
// A tab is *unsaved* if its last write failed, and *behind* if another tab has saved and it hasn't
// heard. Every press goes through `apply`, and this is what it does in each kind of tab:
//
// - Up to date: the change is made, and written if there's room.
// - Unsaved: the same, and that write saves the earlier changes too.
// - Behind: the tab catches up, and the change is dropped if the stored save isn't what it was
//   meant for. `Saved.apply` decides that.
// - Unsaved and behind: the stored save wins. The tab catches up, and drops this change along with
//   its unsaved ones.
import storage
import ./rules/save { Change, Saved, current_edition }

const save_key = "penny"

live slot = storage.slot(
  save_key,
  Saved { edition: current_edition },
  from_text: read_save,
  to_text: Saved.to_text,
  shows_notice: false,
)

// Any text is a Saved, if only one that says why it can't be played.
fn read_save(text: Str) -> Saved? { Saved.from_text(text) }

pub live saved = @slot.value
pub live is_unsaved = @slot.has_failed

pub fn apply(change: Change) {
  if rival_save() is some(rival) {
    overwrite(rival)
    return
  }

  seen = @saved
  @slot.change(newest => newest.apply(change, seen))
  @stored_at_last_write = stored_text()

  // The slot takes storage that was cleared for a rival save, but there's nothing there to lose.
  if @is_unsaved and @stored_at_last_write is none { overwrite(@saved) }
}

// Keeps a save that couldn't be played, if there's room, in case someone can mend it.
pub fn set_aside(text: Str) { _ = Storage.set(:local, "penny.unread", text) }

// The slot follows other tabs by itself until a write fails. From then on it neither takes a rival
// save nor writes over one, so the rest of this file finds that save and gives way to it.

live other_tabs =
  storage.watch(save_key, on.outside_change: if rival_save() is some(rival) { overwrite(rival) })

// What storage held just after this tab last tried to write.
var stored_at_last_write: Text? = none

fn stored_text() -> Text? { Storage.get(:local, save_key) }

// What another tab has saved while this one was unsaved.
fn rival_save() -> Saved? {
  if not @is_unsaved { return none }
  text = try stored_text()
  if text == @stored_at_last_write { none } else { Saved.from_text(text) }
}

// Makes this the tab's save, and writes it whatever storage holds.
fn overwrite(take save: Saved) {
  @slot.set(save)
  @stored_at_last_write = stored_text()
}
