// The table of everything that's been recorded.
import fields
import extra/data_table
import ./rules/excavation { Find }
import ./state

data Entry { find: Text, place: Text, year: Text }
pub Entry is fields.Fields

fn entry_for(find: Find) -> Entry {
  Entry {
    find: find.clue.title,
    place: "{find.spot.square.label()} {find.spot.layer.name}",
    year: "{find.year}",
  }
}

pub view Catalog() {
  live entries = state.game.ground.finds.reversed().map(entry_for)
  live columns = [
    data_table.column("find", "Find"),
    data_table.column("place", "Where", width: 90),
    data_table.column("year", "Year", width: 70),
  ]
  live table =
    data_table.table(@entries, entry => "{entry.find} {entry.place}", @columns, is_paged: false)

  <h2>"{@entries.size.with_noun("find", "finds")} recorded"</h2>
  <data_table.Table
    table={@table}
    label="Finds"
    empty="Nothing has been found yet."
    cards={false}
    class="catalog"
  />
}
