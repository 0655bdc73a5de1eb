const square = Square { column: 0, row: 0 }
const ruin = Spot { square, layer: :ruin }
const floor = Spot { square, layer: :villa }
const seeds = Reading { spot: floor, trace: :seeds }

// One square, which has been dug down through a floor with one of each kind of clue.
fn dug_by(technique: Technique, year: Int = 1926) -> Excavation {
  buried: List<Clue> = [:oven, :oysters, :figs, :whipworm]
  deposits = buried.map(clue => Deposit { clue, spot: floor })
  var dig = Excavation(Site { plots: [], deposits, track: [] })
  dig.dig(ruin, Cut { technique: :shovel, year })
  dig.dig(floor, Cut { technique, year })
  dig
}

fn clues(dig: Excavation) -> List<Clue> { dig.finds.map(find => find.clue) }

test "a shovel finds large things, a trowel small ones too, and neither sees a trace" {
  expect clues(dug_by(:shovel)) == [:oven]
  expect clues(dug_by(:trowel)) == [:oven, :oysters]
  expect clues(dug_by(:sample)) == [:oven, :oysters]
}

test "a layer can't be dug twice" (first: Technique, second: Technique) {
  var dig = dug_by(first)
  expect dig.dig(floor, Cut { technique: second, year: 2016 }) fails Refusal.already_dug
}

test "layers come off from the top" {
  var dig = dug_by(:shovel)
  cut = Cut { technique: :shovel, year: 1926 }
  expect dig.dig(
    Spot { square: Square { column: 1, row: 0 }, layer: :villa },
    cut,
  ) fails Refusal.covered
  expect dig.top_layer(square) == :farm
  dig.dig(Spot { square, layer: :farm }, cut)
  expect dig.top_layer(square) is none
}

test "an old jar gives up its seeds once the method has been invented, and only once" {
  var dig = dug_by(:sample)
  expect dig.samples() == [floor]
  expect dig.examine(seeds, 1966) fails Refusal.not_invented
  dig.examine(seeds, 1976)
  expect clues(dig) == [:oven, :oysters, :figs]
  expect dig.examine(seeds, 1986) fails Refusal.already_read
}

test "earth that wasn't stored can't be read" {
  var dig = dug_by(each(Technique.shovel, Technique.trowel))
  expect dig.examine(seeds, 2016) fails Refusal.no_sample
  undug = Reading { spot: Spot { square, layer: :farm }, trace: :seeds }
  expect dig.examine(undug, 2016) fails Refusal.no_sample
}

test "DNA needs a sample that went into the freezer" {
  dna = Reading { spot: floor, trace: :dna }
  var early = dug_by(:sample, year: 1996), late = dug_by(:sample, year: 2006)
  expect early.examine(dna, 2016) fails Refusal.not_frozen
  late.examine(dna, 2016)
  expect clues(late) == [:oven, :oysters, :whipworm]
}

// The claims take these years from the same table as the code does.
test "each method can read a jar from its year on, whatever has been read before" {
  var dig = dug_by(:sample, year: 2006)
  arrivals: List<(Trace, Int)> = [
    (:pollen, 1946), (:carbon, 1956), (:seeds, 1976), (:soil, 1986), (:dna, 2016),
  ]
  for (trace, year) in arrivals {
    reading = Reading { spot: floor, trace }
    expect dig.examine(reading, year - 1) fails Refusal.not_invented
    expect dig.examine(reading, year) succeeds
  }
}
