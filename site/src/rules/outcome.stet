// What the century came to: what was learned, what was lost, and how much can be drawn.
import ./clues { Clue }
import ./conclusions { Conclusion }
import ./excavation { Cut, Excavation }
import ./game { Game }
import ./grid { Spot, Square }
import ./journal
import ./site { Deposit, Plot }
import ./threats { Threat }

// What took a layer out of the ground.
pub type Cause = dug(Cut) | struck(Threat)

// What destroyed the last of a clue.
pub data Loss { clue: Clue, spot: Spot, cause: Cause }

pub type Fate = published | unpublished | waiting | lost(Loss)

// How a square appears in the reconstruction.
pub type Detail = buried | blank | sketched | painted

// Causes are put in order by this. A strike comes after all of its season's digs.
fn Cause.time(self) -> (Int, Int) {
  match self {
    :dug(cut) => (cut.year, 0)
    :struck(threat) => (threat.strikes, 1)
  }
}

pub fn fate(game: Game, conclusion: Conclusion) -> Fate {
  claim (result == :published) == game.journal.papers.has(conclusion)
  claim (result is :published | :unpublished) == journal.rests_on(conclusion, game.ground.finds)
  claim (result is :lost(_)) == any clue in conclusion.evidence { is_lost(game.ground, clue) }
  claim if result is :lost(loss) {
    conclusion.evidence.has(loss.clue) and explains(game.ground, loss)
  }

  if game.journal.papers.has(conclusion) { return :published }
  if conclusion.evidence.all(clue => game.ground.has_found(clue)) { return :unpublished }
  losses = conclusion.evidence.filter_map(clue => loss_of(game.ground, clue))
  :lost(losses.min_by(loss => loss.cause.time()) else return :waiting)
}

// Returns none if the clue has been found, or if any of it is left in the ground or in a jar.
pub fn loss_of(ground: Excavation, clue: Clue) -> Loss? {
  claim (result is not none) == is_lost(ground, clue)
  claim if result is some(loss) { loss.clue == clue and explains(ground, loss) }

  var losses = List<Loss>()
  for at, deposit in ground.site.deposits {
    invariant every loss in losses { loss.clue == clue and happened(ground, loss) }
    invariant every seen in ground.site.deposits[..at] {
      if seen.clue == clue {
        any loss in losses { loss.spot == seen.spot }
      }
    }

    if deposit.clue == clue { losses.push(try destruction(ground, deposit)) }
  }

  losses.max_by(loss => loss.cause.time())
}

// Every layer that held the clue has been destroyed by a threat, or dug in a way that neither saw
// it nor kept it.
spec fn is_lost(ground: Excavation, clue: Clue) -> Bool {
  (any deposit in ground.site.deposits { deposit.clue == clue })
    and every deposit in ground.site.deposits {
      if deposit.clue == clue {
        ground.destroyed.has(deposit.spot)
          or (ground.cuts.get(deposit.spot) is some(cut) and destroys(cut, clue))
      }
    }
}

spec fn destroys(cut: Cut, clue: Clue) -> Bool {
  match clue.kind {
    :large => false
    :small => cut.technique == :shovel
    :trace(trace) => cut.technique != :sample or (trace == :dna and cut.year < 2006)
  }
}

spec fn happened(ground: Excavation, loss: Loss) -> Bool {
  ground.site.deposits.has(Deposit { clue: loss.clue, spot: loss.spot }) and match loss.cause {
    :dug(cut) => ground.cuts.get(loss.spot) == cut and destroys(cut, loss.clue)
    :struck(threat) => ground.destroyed.get(loss.spot) == threat
  }
}

// The cause really took a layer where the clue lay, and none of the clue outlasted it.
spec fn explains(ground: Excavation, loss: Loss) -> Bool {
  is_lost(ground, loss.clue) and happened(ground, loss) and every deposit in ground.site.deposits {
    if deposit.clue == loss.clue { not outlasted(ground, deposit.spot, loss.cause) }
  }
}

// The layer was dug in a later season, or was struck as that season or a later one ended.
spec fn outlasted(ground: Excavation, spot: Spot, cause: Cause) -> Bool {
  (dug, struck) = (ground.cuts.get(spot)?.year, ground.destroyed.get(spot)?.strikes)
  match cause {
    :dug(cut) =>
      (dug is some(year) and year > cut.year) or (struck is some(end) and end >= cut.year)
    :struck(threat) => (dug is some(year) and year > threat.strikes)
      or (struck is some(end) and end > threat.strikes)
  }
}

// What the player is told is lost hasn't been found, and no later move can find it.
pub proof fn lost_for_good(now: Excavation, later: Excavation, clue: Clue) {
  require excavation.keeps_the_record(now, later)
  claim if loss_of(now, clue) returns some(_) { not later.has_found(clue) }
}

fn destruction(ground: Excavation, deposit: Deposit) -> Loss? {
  (clue, spot) = (deposit.clue, deposit.spot)
  if ground.destroyed.get(spot) is some(threat) {
    return Loss { clue, spot, cause: :struck(threat) }
  }

  cut = try ground.cuts.get(spot)
  if finds_or_keeps(cut, clue) { return none }
  Loss { clue, spot, cause: :dug(cut) }
}

// Whether a cut sees the clue, or keeps it in a jar where it will last.
pub fn finds_or_keeps(cut: Cut, clue: Clue) -> Bool {
  match clue.kind {
    :trace(trace) => cut.technique == :sample and excavation.survives(trace, cut)
    :large | :small => excavation.notices(cut.technique, clue.kind)
  }
}

fn floor_technique(ground: Excavation, square: Square) -> excavation.Technique? {
  ground.cuts.get(Spot { square, layer: :villa })?.technique
}

// The picture is of the villa in its prime, so it goes by how the villa layer was dug. One careful
// square is enough to draw the rest of its room, apart from any of it that was shoveled. Without
// one, whatever a threat took of the room's floor is blank too.
pub fn detail(ground: Excavation, square: Square) -> Detail {
  spec technique = ground.cuts.get(Spot { square, layer: :villa })?.technique
  spec went_unrecorded = ground.destroyed.has(Spot { square, layer: :villa })
    and ground.site.plot_at(square) is some(room)
    and room_detail(ground, room) == :buried
  claim (result == :blank) == (technique == :shovel or went_unrecorded)
  claim if result == :buried { technique is none }
  claim if result != :blank {
    result == match ground.site.plot_at(square) {
      some(its_plot) => room_detail(ground, its_plot)
      none => if technique is none { :buried } else { :sketched }
    }
  }

  if floor_technique(ground, square) == :shovel { return :blank }
  plot = ground.site.plot_at(square) else {
    return if is_recorded(ground, square) { :sketched } else { :buried }
  }

  if not plot.squares.any(other => is_recorded(ground, other)) {
    return if ground.destroyed.has(Spot { square, layer: :villa }) { :blank } else { :buried }
  }

  if has_been_read(ground, plot) { :painted } else { :sketched }
}

spec fn room_detail(ground: Excavation, plot: Plot) -> Detail {
  was_troweled = any square in plot.squares {
    ground.cuts.get(Spot { square, layer: :villa }) is some(cut) and cut.technique != :shovel
  }

  gave_a_trace = any find in ground.finds {
    find.clue.room == plot.room and find.clue.layer == :villa and find.clue.kind is :trace(_)
  }

  if not was_troweled { :buried } else if gave_a_trace { :painted } else { :sketched }
}

fn is_recorded(ground: Excavation, square: Square) -> Bool {
  floor_technique(ground, square) is some(:trowel | :sample)
}

fn has_been_read(ground: Excavation, plot: Plot) -> Bool {
  ground.finds.any(
    find => find.clue.room == plot.room
      and find.clue.layer == :villa
      and find.clue.kind is :trace(_)
  )
}

// `left` counts the conclusions that someone could still reach, and `struck` the lost ones that are
// blamed on a threat.
pub data Tally { published: Int, left: Int, lost: Int, struck: Int = 0 }

pub fn tally(game: Game) -> Tally {
  fates = Conclusion.all.map(conclusion => fate(game, conclusion))
  Tally {
    published: fates.count(one => one is :published),
    left: fates.count(one => one is :unpublished | :waiting),
    lost: fates.count(one => one is :lost(_)),
    struck: fates.count(one => one is :lost(Loss { cause: :struck(_), .. })),
  }
}
