// Running tests on the jars, and saying what they found.
import ./memory
import ./messages { Message }
import ./rules/clues { Clue }
import ./rules/excavation { Reading }
import ./rules/grid { Spot }
import ./selection
import ./state

// What some tests found, and how many moves the game had after them. `jar` is none if all were run
// at once.
data LabResult { evidence: List<Clue>, jar: Spot?, move_count: Int }

live latest = memory.of_this_game<LabResult>()

task forget_with_the_leaf {
  restart on selection.leaf

  @latest.keep(none)
}

// Runs some tests, and reports what they added to the evidence.
pub fn examine(take readings: List<Reading>, jar: Spot?) {
  missing = Clue.all.filter(clue => not state.game.ground.has_found(clue))
  for reading in readings {
    if not state.play(:examine(reading), state.shown) { return }
  }

  evidence = missing.filter(clue => state.game.ground.has_found(clue))
  @latest.keep(LabResult { evidence, jar, move_count: state.shown.moves.size })
}

// A result is shown by the button that asked for it, until the next move or a turn of the leaf.
pub view LabMessage(jar: Spot?) {
  newest = @latest.value else return

  if newest.jar == jar and newest.move_count == state.shown.moves.size {
    <Message key={newest.move_count}>
      if newest.evidence.is_empty() {
        "The laboratory found nothing new."
      } else {
        "New evidence: {newest.evidence.map(clue => "{clue.title}").join("; ")}."
      }
    </Message>
  }
}
