// Scripted players, each of which plays a whole century in its own style.
import ./clues { Clue, Trace }
import ./conclusions { Conclusion }
import ./excavation { Cut, Reading, Technique }
import ./game { Game, Move }
import ./grid { Layer, Spot }
import ./outcome
import ./site { FieldNumber }
import ./surveys { Instrument, Signal, Survey }
import ./threats { Paths }

// A game, with the moves that led to it.
pub data Player { game: Game, moves: List<Move> = [] }

fn Player.new(field: FieldNumber, has_threats: Bool) -> Player {
  Player { game: Game(site.bury(field), paths: if has_threats { Paths { field } } else { none }) }
}

fn Player.attempt(edit self, move: Move) -> Bool {
  @game.play(move) catch _ { return false }
  @moves.push(move)
  true
}

fn Player.publish_all(edit self) {
  for paper in @game.publishable() { _ = @attempt(:publish(paper)) }
}

fn Player.read_samples(edit self) {
  for spot in @game.ground.samples() {
    for trace in Trace.all {
      if @attempt(:examine(Reading { spot, trace })) { @publish_all() }
    }
  }
}

// Digs the rooms out one after another, with the first of the techniques that can be afforded.
pub fn clear_the_site(
  field: FieldNumber,
  techniques: [Technique],
  has_threats: Bool = false,
) -> Player {
  var player = Player(field, has_threats)
  squares = player.game.ground.site.plots.flat_map(plot => plot.squares)
  while not player.game.is_over {
    for square in squares {
      while player.game.ground.top_layer(square) is some(layer) {
        if not techniques.any(
          technique => player.attempt(:dig(Spot { square, layer }, technique))
        ) {
          break
        }

        player.publish_all()
      }
    }

    player.read_samples()
    _ = player.attempt(:end_season)
  }

  player
}

// Knows where everything is, as perfect surveys would, and never destroys the last of a clue.
pub fn dig_with_foresight(
  field: FieldNumber,
  from_year: Int = 1926,
  has_threats: Bool = false,
) -> Player {
  var player = Player(field, has_threats)
  wanted =
    Conclusion.all.sorted_by(paper => (first_possible(paper), paper.evidence.size, -paper.grant))
  while not player.game.is_over {
    if player.game.season.year >= from_year {
      clues = wanted.flat_map(paper => paper.evidence)
      player.rescue(clues)
      for clue in clues { player.seek(clue) }
    }

    player.read_samples()
    _ = player.attempt(:end_season)
  }

  player
}

fn first_possible(paper: Conclusion) -> Int {
  paper.evidence.map(clue => if clue.kind is :trace(trace) { trace.year } else { 0 }).max() else 0
}

// The layers that hold a clue, and are still in the ground.
fn spots_with(game: Game, clue: Clue) -> List<Spot> {
  game.ground.site.deposits
    .filter(deposit => deposit.clue == clue and game.ground.is_left(deposit.spot))
    .map(deposit => deposit.spot)
}

fn Player.seek(edit self, clue: Clue) {
  for spot in spots_with(@game, clue) { @dig_toward(clue, spot) }
}

fn is_endangered(game: Game, clue: Clue) -> Bool {
  not is_safe(game, clue) and spots_with(game, clue).all(spot => game.is_threatened(spot))
}

// Digs out what the coming threat would take the last of, and protects what can't be dug in time.
fn Player.rescue(edit self, clues: [Clue]) {
  for clue in clues {
    if is_endangered(@game, clue) { @seek(clue) }
  }

  if @game.striking() is none { return }
  @read_samples()
  for clue in clues {
    if is_endangered(@game, clue) and spots_with(@game, clue).first() is some(spot) {
      _ = @attempt(:protect(spot.square))
    }
  }
}

fn Player.dig_toward(edit self, clue: Clue, goal: Spot) {
  while not is_safe(@game, clue) and @game.ground.is_left(goal) {
    spot = Spot { square: goal.square, layer: @game.ground.top_layer(goal.square) else return }
    technique =
      Technique.all.first_where(choice => is_harmless(@game, spot, choice, clue)) else return
    if not @attempt(:dig(spot, technique)) { return }
    @publish_all()
  }
}

fn is_safe(game: Game, clue: Clue) -> Bool {
  game.ground.site.deposits.any(
    deposit => deposit.clue == clue
      and game.ground.cuts.get(deposit.spot) is some(cut)
      and outcome.finds_or_keeps(cut, clue)
  )
}

fn is_harmless(game: Game, spot: Spot, technique: Technique, wanted: Clue) -> Bool {
  cut = Cut { technique, year: game.season.year }
  deposits = game.ground.site.deposits
  deposits.filter(deposit => deposit.spot == spot).all(deposit => {
    left = spots_with(game, deposit.clue).size
    outcome.finds_or_keeps(cut, deposit.clue)
      or is_safe(game, deposit.clue)
      or (left > 1 and deposit.clue != wanted)
  })
}

// Goes only by what the page shows: it surveys, and digs toward the signals.
pub fn follow_the_surveys(
  field: FieldNumber,
  from_year: Int = 1926,
  has_threats: Bool = false,
) -> Player {
  var player = Player(field, has_threats)
  while not player.game.is_over {
    if player.game.season.year >= from_year { player.work_a_season() }
    _ = player.attempt(:end_season)
  }

  player
}

fn Player.work_a_season(edit self) {
  loop {
    @read_samples()
    if @dig_toward_a_signal() or @survey_new_ground() { continue }
    if @game.weeks_left >= 2 or @game.funds < 3 * @game.price(:extend_season) { return }
    _ = @attempt(:extend_season)
  }
}

fn Player.survey_new_ground(edit self) -> Bool {
  centers = grid.all_squares().filter(square => square.column % 3 == 1 and square.row % 3 == 1)
  Instrument.all.any(instrument => centers.any(center => @attempt(:survey(Survey {
    instrument,
    center,
  }))))
}

fn Player.dig_toward_a_signal(edit self) -> Bool {
  for signal in [Signal.large, Signal.organic, Signal.small] {
    for square in grid.all_squares() {
      left =
        Layer.all.map(layer => Spot { square, layer }).filter(spot => @game.ground.is_left(spot))
      if not left.any(spot => is_promising(@game, spot, signal)) { continue }
      if @attempt(:dig(left[0], technique_for(@game, left[0]))) {
        @publish_all()
        return true
      }
    }
  }

  false
}

// One jar from each layer of a room is enough.
fn is_promising(game: Game, spot: Spot, signal: Signal) -> Bool {
  if game.shows(spot, signal) != true { return false }
  room = game.ground.site.plot_at(spot.square)?.room
  signal != :organic
    or not game.ground.samples()
      .any(jar => jar.layer == spot.layer and game.ground.site.plot_at(jar.square)?.room == room)
}

fn technique_for(game: Game, spot: Spot) -> Technique {
  if is_promising(game, spot, :organic) { return :sample }
  if game.shows(spot, :small) else (spot.layer == :villa) { :trowel } else { :shovel }
}
