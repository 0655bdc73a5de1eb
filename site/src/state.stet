// The game that's being played. It's kept in the browser, and is the same in every tab.
import storage
import ./rules/game { Move }
import ./rules/diary { Diary }
import ./rules/refusal { Refusal }
import ./rules/site { FieldNumber, field_count }

// A crash can undo a minute of saves in any other area, which would put dug layers back.
live saved = storage.slot("diary", Diary { field: 1, has_threats: true }, area: :unsent)

// The save as this tab shows it. Another tab may have written a newer one.
pub live shown = @saved.value
pub live field = @shown.field
pub live game = @shown.replay()

// Whether the browser has a save that can be read, and whether it has one that can't.
pub live is_saved = @saved.found is not none
pub live is_damaged = @saved.is_unreadable

// Why the player's last choice did nothing.
pub var refused: Refusal? = none

pub fn dismiss_refusal() { @refused = none }

// This replaces whatever is saved, so it's only for a page that opens with no game.
pub fn save_first_game(diary: Diary) { @saved.set(diary) }

// If no field was chosen, one of the others is picked at random. Returns false if it's refused.
pub fn start_new_field(chosen: FieldNumber?, seen: Diary) -> Bool {
  choice = Random.below(field_count - 1)
  @saved.change(diary => match chosen {
    some(number) => diary.start_at(number, seen)
    none => diary.start_at_random(choice, seen)
  }) catch refusal {
    @refused = refusal
    return false
  }

  @refused = none
  true
}

// `seen` is what was shown when the move was offered, before any question about it. If the move is
// refused, this tells the player why, and returns false.
pub fn play(move: Move, seen: Diary) -> ignorable Bool {
  @saved.change(diary => diary.add(move, seen)) catch refusal {
    @refused = refusal
    return false
  }

  @refused = none
  true
}
