// The stored samples, and the tests that each one is waiting for.
import icons { Icon }
import ./laboratory { LabMessage, examine }
import ./money { pounds }
import ./rules/clues { Trace }
import ./rules/excavation { Reading, freezer_year }
import ./rules/game { Move }
import ./rules/grid { Spot }
import ./state
import ./trench { Found }

fn price_of(readings: [Reading]) -> Int {
  readings.sum(reading => state.game.price(:examine(reading)))
}

pub view Jars() {
  live jars = state.game.ground.samples()
  live readings = state.game.possible_readings()

  <h2>"{@jars.size} of {state.game.season.shelves} shelves filled"</h2>
  <p class="muted">
    if @jars.is_empty() { "Dig with “Trowel and sample” to keep a jar of earth. " }
    "Each method can read a jar once. The store grows every decade."
  </p>
  if not @readings.is_empty() {
    <button
      class="primary"
      disabled={price_of(@readings) > state.game.funds}
      on.click={examine(@readings, none)}
    >
      "Run {@readings.size.with_noun("test", "tests")} for {pounds(price_of(@readings))}"
    </button>
  }
  <LabMessage jar={none}/>
  <ul class="jars" tabindex="-1">
    for spot in @jars.reversed() key spot { <Jar spot={spot}/> }
  </ul>
}

view Jar(spot: Spot) {
  cut = state.game.ground.cuts.get(spot) else return

  <li class="jar layer-{spot.layer.name}">
    <h3>
      <Icon name={icons.milk}/>
      "{state.game.place_name(spot.square)} "
      <small>
        "{spot.label()}, {cut.year}" if cut.year >= freezer_year { ", frozen" }
      </small>
    </h3>
    <div class="tests">
      for trace in Trace.all { <Test reading={Reading { spot, trace }}/> }
    </div>
    <LabMessage jar={spot}/>
    <Found
      finds={state.game.ground.finds.filter(
        find => find.spot == spot and find.clue.kind is :trace(_)
      )}
    />
  </li>
}

view Test(reading: Reading) {
  (trace, move) = (reading.trace, Move.examine(reading))

  match state.game.ground.reading_refusal(reading, state.game.season.year) {
    none => {
      <button
        class="small"
        aria-label="Read {trace.title} in {reading.spot.label()}"
        disabled={state.game.refusal(move) is not none}
        on.click={examine([reading], reading.spot)}
      >
        "{trace.title} {pounds(state.game.price(move))}"
      </button>
    }
    some(:not_frozen) => <small>"too old for {trace.title}"</small>
    some(:not_invented) => <small>"{trace.title} in {trace.year}"</small>
    some(_) => <small>"✓ {trace.title}"</small>
  }
}
