// What's been taken out of the ground, and what was learned from it. Money and time are in
// game.stet.
import ./clues { Clue, Kind, Trace }
import ./grid { Layer, Spot, Square }
import ./refusal { Refusal }
import ./site { Deposit, Site }

// Samples are frozen from this year on.
pub const freezer_year = 2006

// Sampling is troweling, and keeping a jar of the earth as well.
pub type Technique = shovel | trowel | sample

pub table notices(technique: Technique, kind: Kind) -> Bool {
  _                  | :large => true
  :trowel or :sample | :small => true
  _                  | _      => false
}

pub data Cut { technique: Technique, year: Int }
pub data Reading { spot: Spot, trace: Trace }
pub data Find { clue: Clue, spot: Spot, year: Int }

pub type Excavation {
  pub readonly site: Site,
  pub readonly cuts: Map<Spot, Cut> = Map(),
  pub readonly readings: List<Reading> = [],
  pub readonly finds: List<Find> = [],
}
  // The site never changes, and a layer that's been dug stays dug, just as it was.
  claim every method { continues(old self, self) }
  // Only a sample that was stored has ever been read.
  claim every reading in @readings { @cuts.get(reading.spot)?.technique == :sample }
  // Every find was really buried where it was recorded.
  claim every find in @finds {
    @site.deposits.has(Deposit { clue: find.clue, spot: find.spot })
  }
  claim every find in @finds { was_earned(find, @cuts, @readings) }

pub spec fn continues(before: Excavation, after: Excavation) -> Bool {
  identical(after.site, before.site)
    and (every spot, cut in before.cuts { after.cuts.get(spot) == cut })
    and (every find in before.finds { after.finds.has(find) })
}

spec fn was_earned(find: Find, cuts: Map<Spot, Cut>, readings: [Reading]) -> Bool {
  cut = cuts.get(find.spot) else return false
  match find.clue.kind {
    :large => true
    :small => cut.technique != :shovel
    :trace(trace) => readings.has(Reading { spot: find.spot, trace })
  }
}

pub fn Excavation.new(take site: Site) -> Excavation { Excavation { site } }

// The highest layer that's left in a square.
pub fn Excavation.top_layer(self, square: Square) -> Layer? {
  Layer.all.first_where(layer => not @cuts.has(Spot { square, layer }))
}

pub fn Excavation.dig_refusal(self, spot: Spot) -> Refusal? {
  if @cuts.has(spot) { return :already_dug }
  if @top_layer(spot.square) != spot.layer { return :covered }
  none
}

pub fn Excavation.dig(edit self, spot: Spot, cut: Cut) {
  spec is_exposed = every layer: Layer {
    if Int(layer) < Int(spot.layer) { (old @cuts).has(Spot { ..spot, layer }) }
  }

  claim succeeds == (is_exposed and not (old @cuts).has(spot))
  claim if fails { identical(self, old self) } else { @cuts.get(spot) == cut }
  claim every other: Spot { other == spot or @cuts.has(other) == (old @cuts).has(other) }
  claim every deposit in @site.deposits {
    if succeeds
        and deposit.spot == spot
        and (deposit.clue.kind == :large
          or (deposit.clue.kind == :small and cut.technique != :shovel)) {
      @finds.has(Find { clue: deposit.clue, spot, year: cut.year })
    }
  }

  if @dig_refusal(spot) is some(refusal) { fail refusal }
  found = uncover(@site, spot, cut.year, kind => notices(cut.technique, kind))
  @cuts[spot] = cut
  @finds.append(found)
}

pub fn Excavation.reading_refusal(self, reading: Reading, year: Int) -> Refusal? {
  cut = @cuts.get(reading.spot) else return :no_sample
  if cut.technique != :sample { return :no_sample }
  if not survives(reading.trace, cut) { return :not_frozen }
  if year < reading.trace.year { return :not_invented }
  if @readings.has(reading) { return :already_read }
  none
}

// Whether a trace lasts in the jar that a cut filled.
pub fn survives(trace: Trace, cut: Cut) -> Bool { trace != :dna or cut.year >= freezer_year }

pub fn Excavation.examine(edit self, reading: Reading, year: Int) {
  claim if fails { identical(self, old self) } else { @readings.has(reading) }
  claim if succeeds { year >= reading.trace.year }
  claim identical(@cuts, old @cuts)
  claim every deposit in @site.deposits {
    if succeeds and deposit.spot == reading.spot and deposit.clue.kind == :trace(reading.trace) {
      @finds.has(Find { clue: deposit.clue, spot: reading.spot, year })
    }
  }

  if @reading_refusal(reading, year) is some(refusal) { fail refusal }
  found = uncover(@site, reading.spot, year, kind => kind == :trace(reading.trace))
  @readings.push(reading)
  @finds.append(found)
}

fn uncover(site: Site, spot: Spot, year: Int, is_seen: fn(Kind) -> Bool) -> List<Find> {
  site.deposits
    .filter(deposit => deposit.spot == spot and is_seen(deposit.clue.kind))
    .map(deposit => Find { clue: deposit.clue, spot, year })
}

pub fn Excavation.has_found(self, clue: Clue) -> Bool { @finds.any(find => find.clue == clue) }

// Where each stored sample came from, oldest first.
pub fn Excavation.samples(self) -> List<Spot> {
  @cuts.keys().filter(spot => @cuts.get(spot)?.technique == :sample)
}

// A stored sample from the same layer of the same room, which would hold the same traces.
pub fn Excavation.sample_like(self, spot: Spot) -> Spot? {
  plot = try @site.plot_at(spot.square)
  @samples().last_where(jar => jar.layer == spot.layer and plot.squares.has(jar.square))
}
