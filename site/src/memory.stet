// What this tab remembers of one game, such as its news or a laboratory's result.
import ./state

// Holds a value until its game is given up, whichever tab does that. The value stays forgotten even
// if the same field is begun again, and the same moves are made.
pub helper of_this_game<T: Copy + Owned>() {
  pub var value: T? = none
  var last_shown = state.shown

  pub fn keep(newest: T?) { @value = newest }

  task forget {
    restart on state.shown

    if not state.shown.continues(@last_shown) { @value = none }
    @last_shown = state.shown
  }
}
