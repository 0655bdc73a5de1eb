// What the page does if it opens with no save that it can read.
import storage
import ./rules/diary { Diary }
import ./rules/site { field_count }
import ./state

// Earlier versions kept the game here. It's only read, to carry such a game over.
live saved_earlier = storage.slot("diary", Diary { field: 1 }, area: :local)

// Whether the page opened on a save that couldn't be read. It's set before any task runs.
pub var found_damage = not state.is_saved and (state.is_damaged or @saved_earlier.is_unreadable)

// The field is chosen and saved as the page opens, before any move can be made.
pub task choose_first_field {
  if state.is_saved { return }

  // A damaged save had taken over from the earlier one, so going back to that would undo digs.
  carried_over = if state.is_damaged { none } else { @saved_earlier.found }
  first = carried_over else Diary { field: 1 + Random.below(field_count), has_threats: true }
  state.save_first_game(first)
}
