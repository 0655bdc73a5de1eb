import ./helpers { idle, spot_at, square_named }
import ./players { follow_the_surveys }

test "a whole century reads back as it was played" {
  has_threats = each(false, true)
  player = follow_the_surveys(7, has_threats: has_threats)
  saved = json.encode(Diary { field: 7, moves: player.moves, has_threats })
  expect json.decode<Diary>(saved).replay() == player.game
}

test "whatever moves a save holds, the site is the one that was buried at the start" (
  diary: Diary,
) {
  expect diary.replay().ground.site == site.bury(diary.field)
}

test "a paper that's written into a save without its evidence earns nothing" {
  var diary = Diary { field: 1, moves: [:publish(:mosaic)] }
  expect diary.replay().funds == 80
  expect diary.add(:publish(:mosaic), copy diary) fails Refusal.unsupported
}

test "a dig still counts after a thousand moves that are refused" {
  spot = spot_at("A1", :ruin)
  var diary = Diary { field: 1, moves: List.filled(1000, Move.publish(:mosaic)) }
  diary.add(:dig(spot, :shovel), copy diary)
  expect diary.replay().ground.cuts.keys() == [spot]
  expect diary.add(:dig(spot, :sample), copy diary) fails Refusal.already_dug
}

test "starting at random can lead to any other field" {
  field = each(1, 500, 999)
  var reached = Set<Int>()
  for choice in 0..998 {
    var diary = Diary { field, moves: [:end_season] }
    diary.start_at_random(choice, copy diary)
    reached.add(diary.field)
  }

  expect reached.size == 998 and not reached.has(field)
}

test "a field that's chosen by number is the game that it would be by chance" {
  before = Diary { field: 1, moves: [:end_season], has_threats: each(false, true) }
  var by_chance = copy before, by_number = copy before
  by_chance.start_at_random(138, before)
  by_number.start_at(140, before)
  expect by_number == Diary { field: 140, has_threats: true } and by_number == by_chance
}

test "a field isn't begun again once a layer has been dug or destroyed, or a square protected" {
  histories: List<List<Move>> = [
    [:dig(spot_at("E2", :ruin), :shovel)],
    idle(1926, 1956),
    [:end_season, :protect(square_named("F2"))],
  ]
  before = Diary { field: 1, moves: each(histories), has_threats: true }
  var diary = copy before
  expect diary.start_at(1, before) fails Refusal.no_going_back
  expect diary == before
  diary.start_at(2, before)
  expect diary == Diary { field: 2, has_threats: true }
}

test "a field whose ground is untouched can be begun again" {
  var diary = Diary {
    field: 1,
    moves: idle(1926, each(1926, 1946)),
    has_threats: each(false, true),
  }

  diary.start_at(1, copy diary)
  expect diary == Diary { field: 1, has_threats: true }
}

test "a chosen field doesn't take the place of a game that wasn't seen" {
  var diary = Diary { field: 1, moves: [:end_season] }
  expect diary.start_at(140, Diary { field: 1 }) fails Refusal.out_of_date
  expect diary == Diary { field: 1, moves: [:end_season] }
}

test "a protected square is saved, and counts only in a save that has threats" {
  moves = `"moves":["end_season",{"protect":{"column":5,"row":1}},"end_season","end_season"]`
  ground = json.decode<Diary>(`{"field":1,"has_threats":true,` + moves + "}").replay().ground
  expect ground.protected.map(square => square.label()) == ["F2"] and ground.destroyed.size == 26

  earlier = json.decode<Diary>(`{"field":1,` + moves + "}").replay()
  expect earlier == Diary { field: 1, moves: idle(1926, 1956) }.replay()
  expect earlier.ground.protected.is_empty() and earlier.ground.destroyed.is_empty()
}
