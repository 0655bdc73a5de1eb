// The game that's being played. It's kept in the browser, and is the same in every tab.
import storage
import ./rules/game { Move }
import ./rules/diary { Diary }
import ./rules/refusal { Refusal }
import ./rules/site { FieldNumber, field_count }

// A crash can undo a minute of saves in any other area, which would put dug layers back.
live saved = storage.slot("diary", Diary { field: 1, has_threats: true }, area: :unsent)

// Earlier versions kept the game here. It's only read, to carry such a game over.
live saved_earlier = storage.slot("diary", Diary { field: 1 }, area: :local)

// The save as this tab shows it. Another tab may have written a newer one.
pub live shown = @saved.value
pub live field = @shown.field
pub live game = @shown.replay()

// Whether the player has yet to take in that this dig replaced a save which couldn't be read.
pub var is_save_lost = false

// The save as it was before its latest change, and whether its text was damaged then.
var last_shown = @shown
var was_damaged = false

// Why the player's last choice did nothing.
pub var refused: Refusal? = none

// The field is chosen and saved as the page opens, before any move can be made.
task choose_first_field {
  if @saved.found is not none { return }

  @is_save_lost = @saved.is_unreadable or @saved_earlier.is_unreadable

  // A damaged save had taken over from the earlier one, so going back to that would undo digs.
  carried_over = if @saved.is_unreadable { none } else { @saved_earlier.found }
  @saved.set(carried_over else Diary { field: 1 + Random.below(field_count), has_threats: true })
}

// A move counts whichever tab made it, and so does a game that comes back after a crash.
task notice_move {
  run while not @shown.moves.is_empty()
  restart on @shown

  dismiss_lost_save()
}

// This comes after `notice_move`, since a tab that was frozen may find that the new dig already has
// moves.
task notice_new_game {
  restart on @shown, @saved.is_unreadable

  if @was_damaged and not @shown.continues(@last_shown) { @is_save_lost = true }
  @last_shown = @shown
  @was_damaged = @saved.is_unreadable
}

pub fn dismiss_lost_save() { @is_save_lost = false }
pub fn dismiss_refusal() { @refused = none }

// If no field was chosen, one of the others is picked at random. Returns false if it's refused.
pub fn start_new_field(chosen: FieldNumber?, seen: Diary) -> Bool {
  choice = Random.below(field_count - 1)
  @saved.change(diary => match chosen {
    some(number) => diary.start_at(number, seen)
    none => diary.start_over(choice, seen)
  }) catch refusal {
    @refused = refusal
    return false
  }

  // The player chose to give this game up, so it wasn't lost.
  @was_damaged = false
  @refused = none
  dismiss_lost_save()
  true
}

// `seen` is what was shown when the move was offered, before any question about it. If the move is
// refused, this tells the player why, and returns false.
pub fn play(move: Move, seen: Diary) -> ignorable Bool {
  @saved.change(diary => diary.add(move, seen)) catch refusal {
    @refused = refusal
    return false
  }

  @refused = none
  true
}
