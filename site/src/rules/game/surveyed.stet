// What the surveys that have been made say about a layer.
part of game

// Whether the surveys show the signal at a spot, or none if no survey has looked for it there, or
// the layer has been destroyed.
pub fn Game.shows(self, spot: Spot, signal: Signal) -> Bool? {
  spec was_checked = any survey in @surveys {
    survey.covers(spot.square) and surveys.detects(survey.instrument, signal)
  }

  claim (result is not none) == (was_checked and not @ground.destroyed.has(spot))

  claim if result is some(is_there) {
    is_there == any deposit in @ground.site.deposits {
      deposit.spot == spot and surveys.signal_of(deposit.clue.kind) == signal
    }
  }

  if @ground.destroyed.has(spot) { return none }
  if not surveys.have_checked(@surveys, spot.square, signal) { return none }
  @ground.site.deposits.any(
    deposit => deposit.spot == spot and surveys.signal_of(deposit.clue.kind) == signal
  )
}

// What the surveys say is still in the ground at a spot.
pub fn Game.signals_at(self, spot: Spot) -> List<Signal> {
  claim every signal: Signal {
    result.has(signal) == (not @ground.cuts.has(spot) and @shows(spot, signal) == true)
  }

  Signal.all.filter(signal => not @ground.cuts.has(spot) and @shows(spot, signal) == true)
}
