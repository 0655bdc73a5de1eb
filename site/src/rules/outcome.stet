// What the century came to: what was learned, what was lost, and how much can be drawn.
import ./clues { Clue }
import ./conclusions { Conclusion }
import ./excavation { Cut, Excavation }
import ./game { Game }
import ./grid { Spot, Square }
import ./site { Deposit, Plot }

// The cut that destroyed the last of a clue.
pub data Loss { clue: Clue, spot: Spot, cut: Cut }

pub type Fate = published | unpublished | waiting | lost(Loss)

// How a square appears in the reconstruction.
pub type Detail = buried | blank | sketched | painted

pub fn fate(game: Game, conclusion: Conclusion) -> Fate {
  if game.journal.papers.has(conclusion) { return :published }
  if conclusion.evidence.all(clue => game.ground.has_found(clue)) { return :unpublished }
  losses = conclusion.evidence.filter_map(clue => loss_of(game.ground, clue))
  :lost(losses.min_by(loss => loss.cut.year) else return :waiting)
}

// Returns none if the clue has been found, or if any of it is left in the ground or in a jar.
pub fn loss_of(ground: Excavation, clue: Clue) -> Loss? {
  var losses = List<Loss>()
  for deposit in ground.site.deposits {
    if deposit.clue == clue { losses.push(try destruction(ground, deposit)) }
  }

  losses.max_by(loss => loss.cut.year)
}

fn destruction(ground: Excavation, deposit: Deposit) -> Loss? {
  cut = try ground.cuts.get(deposit.spot)
  if saves(cut, deposit.clue) { return none }
  Loss { clue: deposit.clue, spot: deposit.spot, cut }
}

pub fn saves(cut: Cut, clue: Clue) -> Bool {
  match clue.kind {
    :trace(trace) => cut.technique == :sample and excavation.survives(trace, cut)
    :large | :small => excavation.notices(cut.technique, clue.kind)
  }
}

fn floor_technique(ground: Excavation, square: Square) -> excavation.Technique? {
  ground.cuts.get(Spot { square, layer: :villa })?.technique
}

// The picture is of the villa in its prime, so it goes by how the villa layer was dug. One careful
// square is enough to draw the rest of its room, apart from any of it that was shoveled.
pub fn detail(ground: Excavation, square: Square) -> Detail {
  spec technique = ground.cuts.get(Spot { square, layer: :villa })?.technique
  claim (result == :blank) == (technique == :shovel)
  claim if result == :buried { technique is none }

  if floor_technique(ground, square) == :shovel { return :blank }
  plot = ground.site.plot_at(square) else {
    return if is_recorded(ground, square) { :sketched } else { :buried }
  }

  if not plot.squares.any(other => is_recorded(ground, other)) { return :buried }
  if has_been_read(ground, plot) { :painted } else { :sketched }
}

fn is_recorded(ground: Excavation, square: Square) -> Bool {
  floor_technique(ground, square) is some(:trowel | :sample)
}

fn has_been_read(ground: Excavation, plot: Plot) -> Bool {
  ground.finds.any(
    find => find.clue.room == plot.room
      and find.clue.layer == :villa
      and find.clue.kind is :trace(_)
  )
}

// `left` counts the conclusions that someone could still reach.
pub data Tally { published: Int, left: Int, lost: Int }

pub fn tally(game: Game) -> Tally {
  fates = Conclusion.all.map(conclusion => fate(game, conclusion))
  Tally {
    published: fates.count(one => one is :published),
    left: fates.count(one => one is :unpublished | :waiting),
    lost: fates.count(one => one is :lost(_)),
  }
}
