test "every field has each room once, on ground of its own, with all of its clues in it" {
  set_time_limit(120s)
  for field in 1..=field_count {
    site = bury(field)
    covered = site.plots.flat_map(plot => plot.squares) + site.track
    expect Set.of(covered).size == 26 + site.track.size
    expect Room.all.all(room => site.plots.count(plot => plot.room == room) == 1)
    expect Clue.all.all(clue => site.deposits.any(deposit => deposit.clue == clue))
    for deposit in site.deposits {
      expect site.plot_at(deposit.spot.square)?.room == deposit.clue.room
      expect deposit.spot.layer == deposit.clue.layer
    }
  }
}

test "a field's number always gives the same site" (field: FieldNumber) {
  expect bury(field) == bury(field)
}

test "different fields hide different villas" { expect bury(1).plots != bury(2).plots }

test "there's one fountain, but rose pollen is all over the courtyard" (field: FieldNumber) {
  deposits = bury(field).deposits
  expect deposits.count(deposit => deposit.clue == :fountain) == 1
  expect deposits.count(deposit => deposit.clue == :roses) == 6
}
