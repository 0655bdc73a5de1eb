// What's been taken out of the ground, and what was learned from it. Money and time are in
// game.stet.
import ./clues { Clue, Kind, Trace }
import ./grid { Layer, Spot, Square }
import ./refusal { Refusal }
import ./site { Deposit, Site }
import ./threats { Threat }

// Samples are frozen from this year on.
pub const freezer_year = 2006

// A protected square can be dug from this year on.
pub const reopening_year = 2006

// Sampling is troweling, and keeping a jar of the earth as well.
pub type Technique = shovel | trowel | sample

pub table notices(technique: Technique, kind: Kind) -> Bool {
  _                  | :large => true
  :trowel or :sample | :small => true
  _                  | _      => false
}

pub data Cut { technique: Technique, year: Int }
pub data Reading { spot: Spot, trace: Trace }
pub data Find { clue: Clue, spot: Spot, year: Int }

pub type Excavation {
  pub readonly site: Site,
  pub readonly cuts: Map<Spot, Cut> = Map(),
  pub readonly readings: List<Reading> = [],
  pub readonly finds: List<Find> = [],
  pub readonly destroyed: Map<Spot, Threat> = Map(),
  pub readonly protected: List<Square> = [],
}
  // The site never changes, and a layer that's been dug or destroyed stays so, just as it was.
  claim every method { keeps_the_record(old self, self) }
  claim every method { spares_protected(old self, self) }
  // No layer has been dug from under another.
  claim every spot, _ in @cuts { is_exposed(spot, @cuts, @destroyed) }
  // A destroyed layer was never dug, before or since, and has given no find.
  claim every spot, _ in @destroyed { not @cuts.has(spot) }
  claim every find in @finds { not @destroyed.has(find.spot) }
  // Only a sample that was stored has ever been read.
  claim every reading in @readings { @cuts.get(reading.spot)?.technique == :sample }
  // DNA has only been read in a jar that was frozen.
  claim every reading in @readings {
    if reading.trace == :dna { @cuts.get(reading.spot) is some(cut) and cut.year >= 2006 }
  }
  // Every find was really buried where it was recorded.
  claim every find in @finds {
    @site.deposits.has(Deposit { clue: find.clue, spot: find.spot })
  }
  claim every find in @finds { was_earned(find, @cuts, @readings) }

// The site is the same, and every dig, strike, reading and find is still recorded as it was.
pub spec fn keeps_the_record(before: Excavation, after: Excavation) -> Bool {
  identical(after.site, before.site)
    and (every spot, cut in before.cuts { after.cuts.get(spot) == cut })
    and (every spot, threat in before.destroyed { after.destroyed.get(spot) == threat })
    and (every reading in before.readings { after.readings.has(reading) })
    and (every find in before.finds { after.finds.has(find) })
}

// A protected square stays protected. It loses nothing to a threat, or to a dig before 2006.
pub spec fn spares_protected(before: Excavation, after: Excavation) -> Bool {
  (every square in before.protected { after.protected.has(square) })
    and (every spot, _ in after.destroyed {
      before.destroyed.has(spot) or not before.protected.has(spot.square)
    })
    and (every spot, cut in after.cuts {
      before.cuts.has(spot) or not before.protected.has(spot.square) or cut.year >= 2006
    })
}

spec fn is_exposed(spot: Spot, cuts: Map<Spot, Cut>, destroyed: Map<Spot, Threat>) -> Bool {
  every layer: Layer {
    above = Spot { ..spot, layer }
    if Int(layer) < Int(spot.layer) { cuts.has(above) or destroyed.has(above) }
  }
}

pub spec fn Excavation.allows_dig(self, spot: Spot, year: Int) -> Bool {
  is_exposed(spot, @cuts, @destroyed)
    and not @cuts.has(spot)
    and not @destroyed.has(spot)
    and (year >= 2006 or not @protected.has(spot.square))
}

pub spec fn Excavation.allows_reading(self, reading: Reading, year: Int) -> Bool {
  jar = @cuts.get(reading.spot) else return false
  jar.technique == :sample
    and reading.trace.year <= year
    and (reading.trace != :dna or jar.year >= 2006)
    and not @readings.has(reading)
}

// Everything at the spot that the cut could see is among the finds, under the cut's year.
pub spec fn Excavation.has_all_dug_up(self, spot: Spot, cut: Cut) -> Bool {
  every deposit in @site.deposits {
    kind = deposit.clue.kind
    if deposit.spot == spot and (kind == :large or (kind == :small and cut.technique != :shovel)) {
      @finds.has(Find { clue: deposit.clue, spot, year: cut.year })
    }
  }
}

// Everything in the jar that the reading could see is among the finds, under that year.
pub spec fn Excavation.has_all_read(self, reading: Reading, year: Int) -> Bool {
  every deposit in @site.deposits {
    if deposit.spot == reading.spot and deposit.clue.kind == :trace(reading.trace) {
      @finds.has(Find { clue: deposit.clue, spot: reading.spot, year })
    }
  }
}

spec fn was_earned(find: Find, cuts: Map<Spot, Cut>, readings: [Reading]) -> Bool {
  cut = cuts.get(find.spot) else return false
  match find.clue.kind {
    :large => find.year == cut.year
    :small => find.year == cut.year and cut.technique != :shovel
    :trace(trace) => find.year >= trace.year and readings.has(Reading { spot: find.spot, trace })
  }
}

pub fn Excavation.new(take site: Site) -> Excavation { Excavation { site } }

// Whether a layer is still in the ground.
pub fn Excavation.is_left(self, spot: Spot) -> Bool {
  not @cuts.has(spot) and not @destroyed.has(spot)
}

// Whether the diggers have taken any layer out of a square.
pub fn Excavation.is_opened(self, square: Square) -> Bool {
  Layer.all.any(layer => @cuts.has(Spot { square, layer }))
}

// The highest layer that's left in a square.
pub fn Excavation.top_layer(self, square: Square) -> Layer? {
  Layer.all.first_where(layer => @is_left(Spot { square, layer }))
}

pub fn Excavation.dig_refusal(self, spot: Spot, year: Int) -> Refusal? {
  if @cuts.has(spot) { return :already_dug }
  if @destroyed.has(spot) { return :destroyed }
  if @top_layer(spot.square) != spot.layer { return :covered }
  if year < reopening_year and @protected.has(spot.square) { return :fenced_off }
  none
}

pub fn Excavation.dig(edit self, spot: Spot, cut: Cut) {
  claim succeeds == old @allows_dig(spot, cut.year)
  claim if fails { identical(self, old self) } else { @cuts.get(spot) == cut }
  claim every other: Spot { other == spot or @cuts.has(other) == (old @cuts).has(other) }
  claim @readings == old @readings and identical(@destroyed, old @destroyed)
  claim @protected == old @protected
  claim if succeeds {
    @jar_count() == old @jar_count() + if cut.technique == :sample { 1 } else { 0 }
  }

  claim if succeeds { @has_all_dug_up(spot, cut) }

  if @dig_refusal(spot, cut.year) is some(refusal) { fail refusal }
  found = uncover(@site, spot, cut.year, kind => notices(cut.technique, kind))
  @cuts[spot] = cut
  @finds.append(found)
}

pub fn Excavation.protect(edit self, square: Square) { @protected.push(square) }

pub fn Excavation.destroy(edit self, spots: [Spot], threat: Threat) {
  proved require every spot in spots { @is_left(spot) and not @protected.has(spot.square) }
  claim identical(self, Excavation { ..old self, destroyed: @destroyed })
  claim every spot: Spot {
    @destroyed.get(spot) == if spots.has(spot) { some(threat) } else { (old @destroyed).get(spot) }
  }

  for spot in spots { @destroyed[spot] = threat }
}

pub fn Excavation.reading_refusal(self, reading: Reading, year: Int) -> Refusal? {
  claim (result is none) == @allows_reading(reading, year)

  cut = @cuts.get(reading.spot) else return :no_sample
  if cut.technique != :sample { return :no_sample }
  if not survives(reading.trace, cut) { return :not_frozen }
  if year < reading.trace.year { return :not_invented }
  if @readings.has(reading) { return :already_read }
  none
}

// Whether a trace lasts in the jar that a cut filled.
pub fn survives(trace: Trace, cut: Cut) -> Bool { trace != :dna or cut.year >= freezer_year }

pub fn Excavation.examine(edit self, reading: Reading, year: Int) {
  claim succeeds == old @allows_reading(reading, year)
  claim if fails { identical(self, old self) } else { @readings == old @readings + [reading] }
  claim identical(@cuts, old @cuts) and identical(@destroyed, old @destroyed)
  claim @protected == old @protected
  claim if succeeds { @has_all_read(reading, year) }

  if @reading_refusal(reading, year) is some(refusal) { fail refusal }
  found = uncover(@site, reading.spot, year, kind => kind == :trace(reading.trace))
  @readings.push(reading)
  @finds.append(found)
}

fn uncover(site: Site, spot: Spot, year: Int, is_seen: fn(Kind) -> Bool) -> List<Find> {
  site.deposits
    .filter(deposit => deposit.spot == spot and is_seen(deposit.clue.kind))
    .map(deposit => Find { clue: deposit.clue, spot, year })
}

pub fn Excavation.has_found(self, clue: Clue) -> Bool { @finds.any(find => find.clue == clue) }

pub spec fn Excavation.jar_count(self) -> Int {
  @cuts.values().count(cut => cut.technique == :sample)
}

// Where each stored sample came from, oldest first.
pub fn Excavation.samples(self) -> List<Spot> {
  claim every spot: Spot { result.has(spot) == (@cuts.get(spot)?.technique == :sample) }
  claim result.size == @jar_count()

  @cuts.keys().filter(spot => @cuts.get(spot)?.technique == :sample)
}

// A stored sample from the same layer of the same room, which would hold the same traces.
pub fn Excavation.sample_like(self, spot: Spot) -> Spot? {
  plot = try @site.plot_at(spot.square)
  @samples().last_where(jar => jar.layer == spot.layer and plot.squares.has(jar.square))
}
