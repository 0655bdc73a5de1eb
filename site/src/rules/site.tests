test "every field has each room once, on ground of its own, with all of its clues in it" {
  set_time_limit(120s)
  for field in 1..=field_count {
    site = bury(field)
    covered = site.plots.flat_map(plot => plot.squares) + site.track
    expect Set.of(covered).size == 26 + site.track.size
    expect Room.all.all(room => site.plots.count(plot => plot.room == room) == 1)
    expect Clue.all.all(clue => site.deposits.any(deposit => deposit.clue == clue))
    for deposit in site.deposits {
      expect site.plot_at(deposit.spot.square)?.room == deposit.clue.room
      expect deposit.spot.layer == deposit.clue.layer
    }
  }
}

test "a field's number always gives the same site" (field: FieldNumber) {
  expect bury(field) == bury(field)
}

test "different fields hide different villas" { expect bury(1).plots != bury(2).plots }

test "there's one fountain, but rose pollen is all over the courtyard" (field: FieldNumber) {
  deposits = bury(field).deposits
  expect deposits.count(deposit => deposit.clue == :fountain) == 1
  expect deposits.count(deposit => deposit.clue == :roses) == 6
}

test "a field's number is read back, whatever spaces and leading zeros it has" {
  for field in 1..=999 {
    entries = ["{field}", " 00{field} ", "\t{field}\u{a0}", "{"0".repeat(40)}{field}"]
    expect entries.all(entry => parse_field(entry) == field)
  }
}

test "nothing else is a field's number" {
  entry =
    each("", " ", "0", "000", "1000", "-5", "+5", "2.5", "1e2", "12a", "1 2", "1_0", "0x7", "٧")
  expect parse_field(entry) is none
}

test "a huge number doesn't wrap around to a field's" {
  expect parse_field("9".repeat(40)) is none

  // This is 2^64 + 7.
  expect parse_field("18446744073709551623") is none
}
