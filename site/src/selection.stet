// What the player is looking at in this tab: a square of the field, and a leaf of the notebook.
import ./layout
import ./rules/grid { Square }
import ./rules/surveys { Instrument }

pub table Leaf | title: Str {
  trench       | "Trench"
  store        | "Store"
  papers       | "Papers"
  finds        | "Finds"
}

pub var square: Square? = none
pub var leaf = Leaf.trench

// The instrument whose reach is outlined around the square.
pub var previewed: Instrument? = none

pub fn choose(chosen: Square) {
  @square = chosen
  @leaf = :trench
  if layout.is_narrow { Window.scroll_into_view("workface") }
}

pub fn turn_to(chosen: Leaf) {
  @leaf = chosen
  @previewed = none
}

pub fn preview(instrument: Instrument?) { @previewed = instrument }

pub fn clear() {
  turn_to(:trench)
  @square = none
}
