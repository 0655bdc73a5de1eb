// The game that's being played. It's kept in the browser, and is the same in every tab.
import storage
import ./rules/diary { Diary }
import ./rules/site { field_count }

live saved = storage.slot("diary", Diary { field: 1 })

pub live field = @saved.value.field
pub live game = @saved.value.replay()

// The field is chosen and saved as the page opens, before any move can be made.
task choose_first_field {
  if @saved.found is none { @saved.set(Diary { field: 1 + Random.below(field_count) }) }
}
