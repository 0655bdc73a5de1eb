// When the player is told that this dig replaced a save which couldn't be read.
//
// The message comes if the page opens on a damaged save, or if a game whose save is damaged gives
// way to another tab's. It goes when it's dismissed, at the next move, or when this tab begins a
// field.
import ./loading
import ./state

pub var is_showing = loading.found_damage

// The save as it was before its latest change, and whether its text was damaged then.
var last_shown = state.shown
var was_damaged = false

task follow_the_save {
  restart on state.shown, state.is_damaged

  // A tab that was frozen may find that the new dig already has moves, and it still has to be told.
  if @was_damaged and not state.shown.continues(@last_shown) {
    @is_showing = true
  } else if state.shown != @last_shown and not state.shown.moves.is_empty() {
    // A move counts whichever tab made it, and so does a game that comes back after a crash.
    @is_showing = false
  }

  @last_shown = state.shown
  @was_damaged = state.is_damaged
}

pub fn dismiss() { @is_showing = false }

// The player chose to give this game up, so it wasn't lost.
pub fn note_fresh_start() {
  @was_damaged = false
  @is_showing = false
}
