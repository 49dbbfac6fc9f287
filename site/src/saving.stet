// Keeps the kitchen in the browser's storage, and recovers from a save that fails.
//
// If a save fails, this tab goes on showing its changes, and the next save that works stores them.
// If another tab saves first, its kitchen wins, and those changes are lost.
import json
import storage
import ./kitchen { Kitchen }
import ./sample { sample_kitchen }
import ./today { today }

pub const kitchen_key = "kitchen"

var sample = sample_kitchen(today())

// A slot's own notice can be dismissed, so the page draws one that stays.
live slot = storage.slot(kitchen_key, @sample, shows_notice: false)

// The kitchen that this tab shows, which may be ahead of the one that's stored.
pub live kitchen = @slot.value

pub live has_save_failed = @slot.has_failed
pub live is_unreadable = @slot.is_unreadable

// The slot goes on showing its kitchen if a save fails, or if unreadable text takes its place. Only
// a real edit saves over such a text.
pub live has_unstored_changes = @has_save_failed or (@is_unreadable and @slot.found is not none)

// Whether such changes gave way to another tab's save, until the chef dismisses the notice.
pub var has_lost_changes = false

// What was stored when this tab last looked, and so what any unstored changes were made from.
var last_seen: Text? = none

live other_tabs = storage.watch(kitchen_key, on.outside_change: catch_up())

// Every edit of the kitchen goes through here, since a frozen tab doesn't hear of another's save.
pub fn change<R: Owned, E>(make_change: pure fn(edit Kitchen) -> R fails E) -> R fails E {
  catch_up()
  @slot.change(make_change)
}

// A slot has no call that only saves. But any change stores the whole of what it shows, so an empty
// one will do. Unlike `set`, it first gives way to a save by another tab.
pub fn save_again() {
  change(_ => {})
}

// If what's stored changes under a slot that has failed to save, the slot neither takes that in nor
// saves again until it's set. Another tab's kitchen wins. Cleared or damaged text doesn't.
pub fn catch_up() {
  stored = stored_text()
  if @has_save_failed and stored != @last_seen {
    winner = stored_kitchen() else copy @kitchen
    if winner != @kitchen { @has_lost_changes = true }
    @slot.set(winner)
  }

  @last_seen = stored
}

pub fn dismiss_loss() { @has_lost_changes = false }

// This is none if nothing is stored, or if what's there can't be read.
pub fn stored_kitchen() -> Kitchen? { json.try_decode<Kitchen>(try stored_text()) }

fn stored_text() -> Text? { Storage.get(:local, kitchen_key) }
