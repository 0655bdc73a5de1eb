// A century of excavation: the moves, and what each one costs in money and time. The parts in game/
// answer questions about a game, and change nothing.
import ./calendar { Season, season_weeks }
import ./clues { Trace }
import ./conclusions { Conclusion }
import ./excavation { Cut, Excavation, Reading, Technique }
import ./grid { Layer, Spot, Square }
import ./journal { Journal }
import ./refusal { Refusal }
import ./site { Plot, Site }
import ./surveys { Signal, Survey }
import ./threats { Paths, Threat }

part game/places, game/surveyed, game/threatened, game/waiting

pub const first_grant = 80
pub const extension_weeks = 2

// The county society makes sure that each season starts with at least this many wages.
const rescue_wages = 8

pub type Move =
  | survey(Survey)
  | dig(spot: Spot, technique: Technique)
  | examine(Reading)
  | publish(Conclusion)
  | extend_season
  | end_season
  | protect(Square)

pub type Game {
  pub readonly ground: Excavation,
  // This is none in a game that has no threats.
  pub readonly paths: Paths?,
  pub readonly journal: Journal = Journal(),
  pub readonly surveys: List<Survey> = [],
  pub readonly season: Season = :first,
  pub readonly is_over: Bool = false,
  pub readonly weeks_left: Int = season_weeks,
  pub readonly extensions: Size = 0,
  pub readonly funds: Int = first_grant,
  pub readonly donated: Int = 0,
  pub readonly spent: Int = 0,
}
  claim every method { excavation.keeps_the_record(old @ground, @ground) }
  claim every method { excavation.spares_protected(old @ground, @ground) }
  claim every method { @journal.papers.starts_with(old @journal.papers) }
  // Time never runs backward, and nothing is dug, read, found or surveyed ahead of its year.
  claim every method {
    @season.year >= old @season.year and (@is_over or not old @is_over)
  }
  claim every _, cut in @ground.cuts { cut.year <= @season.year }
  claim every reading in @ground.readings { reading.trace.year <= @season.year }
  claim every find in @ground.finds { find.year <= @season.year }
  claim every survey in @surveys { survey.instrument.year <= @season.year }
  // The paths never move, and a threat has taken nothing outside its own, or before its time.
  claim every method { @paths == old @paths }
  claim every spot, threat in @ground.destroyed {
    @paths is some(paths) and paths.reaches(threat, spot) and threat.strikes < @season.year
  }
  claim if @paths is none {
    @ground.destroyed.is_empty() and @ground.protected.is_empty()
  }
  claim every paper in @journal.papers { journal.rests_on(paper, @ground.finds) }
  // The journal has each conclusion at most once, so each is paid at most once.
  claim @funds == first_grant + @journal.papers.sum(paper => paper.grant) + @donated - @spent
  claim @funds >= 0 and @spent >= 0
  claim @ground.jar_count() <= @season.shelves
  claim 0 <= @weeks_left <= season_weeks + extension_weeks * @extensions

pub fn Game.new(take site: Site, paths: Paths? = none) -> Game {
  claim identical(result.ground.site, site) and result.paths == paths
  claim result.ground.cuts.is_empty() and result.journal.papers.is_empty()
  claim result.ground.destroyed.is_empty() and result.ground.protected.is_empty()
  claim result.season.year == 1926 and not result.is_over and result.funds == first_grant
  claim result.weeks_left == season_weeks and result.extensions == 0 and result.surveys.is_empty()

  Game { ground: Excavation(site), paths }
}

pub fn Move.weeks(self) -> Int {
  match self {
    :survey(_) | :dig(_, :shovel) => 1
    :dig(_, :trowel) | :dig(_, :sample) => 2
    :examine(_) | :publish(_) | :extend_season | :end_season | :protect(_) => 0
  }
}

fn Game.wages_for(self, move: Move) -> Int {
  match move {
    :survey(survey) => survey.instrument.wages
    :dig(_, :shovel) | :examine(_) => 1
    :dig(_, :trowel) => 3
    :dig(_, :sample) => 4
    :extend_season => 5 * (@extensions + 1)
    :protect(_) => 3 * (@ground.protected.size + 1)
    :publish(_) | :end_season => 0
  }
}

pub fn Game.price(self, move: Move) -> Int { @wages_for(move) * @season.wage }

pub fn Game.free_shelves(self) -> Int { @season.shelves - @ground.samples().size }

// Why the move can't be made, or none if it can.
pub fn Game.refusal(self, move: Move) -> Refusal? {
  claim (result is none) == @allows(move)

  if @is_over { return :century_over }
  if @obstacle(move) is some(refusal) { return refusal }
  if move.weeks() > @weeks_left { return :no_time }
  if @price(move) > @funds { return :no_money }
  none
}

// What would stop the move, however much time and money there was.
fn Game.obstacle(self, move: Move) -> Refusal? {
  match move {
    :survey(survey) if @season.year < survey.instrument.year => :not_invented
    :survey(survey) => if survey.adds_to(@surveys) { none } else { :already_surveyed }
    :dig(_, :sample) if @free_shelves() <= 0 => :store_full
    :dig(spot, _) => @ground.dig_refusal(spot, @season.year)
    :examine(reading) => @ground.reading_refusal(reading, @season.year)
    :publish(conclusion) => @journal.refusal(conclusion, @ground.finds)
    :protect(square) => if @threatened_layers(square).is_empty() { :not_threatened } else { none }
    :extend_season | :end_season => none
  }
}

pub fn Game.play(edit self, move: Move) {
  claim succeeds == (old @refusal(move) is none)
  claim if fails { identical(self, old self) }
  claim if succeeds {
    match move {
      :publish(paper) => @funds == old @funds + paper.grant and not (old @journal.papers).has(paper)
      :end_season => old @funds <= @funds <= max(old @funds, rescue_wages * @season.wage)
      :survey(_) | :dig(_, _) | :examine(_) | :extend_season | :protect(_) => @funds < old @funds
    }
  }

  // A move costs just its price and its weeks, and only ending a season moves time on.
  claim if succeeds and move == :end_season { follows(old self, self) }
  claim if succeeds and move != :end_season {
    grant = if move is :publish(paper) { paper.grant } else { 0 }
    bought = if move == :extend_season { extension_weeks } else { 0 }
    @funds == old @funds - old @price(move) + grant
      and @weeks_left == old @weeks_left - move.weeks() + bought
      and @extensions == old @extensions + (if move == :extend_season { 1 } else { 0 })
      and @season == old @season
      and not @is_over
  }

  // Each paper and each survey is recorded by its own move, and by no other.
  claim @journal.papers
    == old @journal.papers + if succeeds and move is :publish(paper) { [paper] } else { [] }
  claim @surveys == old @surveys + if succeeds and move is :survey(survey) { [survey] } else { [] }

  // So is each protected square.
  claim @ground.protected
    == old @ground.protected + if succeeds and move is :protect(square) { [square] } else { [] }

  // A dig is recorded as it was chosen, and no other move digs a layer.
  claim if succeeds and move is :dig(spot, technique) {
    cut = Cut { technique, year: @season.year }
    @ground.cuts.get(spot) == cut and @ground.has_all_dug_up(spot, cut)
  }

  claim every spot, cut in @ground.cuts {
    (old @ground.cuts).has(spot) or move == :dig(spot, cut.technique)
  }

  // The same goes for a reading.
  claim if succeeds and move is :examine(reading) {
    @ground.readings == old @ground.readings + [reading]
      and @ground.has_all_read(reading, @season.year)
  } else {
    @ground.readings == old @ground.readings
  }

  // A threat strikes as its season ends, takes all that it can, and is the only thing that does.
  claim every spot: Spot {
    every threat: Threat {
      is_due = succeeds and move == :end_season and threat.strikes == old @season.year
      (@ground.destroyed.get(spot) == threat)
        == ((old @ground.destroyed).get(spot) == threat
          or (is_due and old @would_take(threat, spot)))
    }
  }

  if @refusal(move) is some(refusal) { fail refusal }
  price = @price(move)
  match move {
    :survey(survey) => @surveys.push(survey)
    :dig(spot, technique) => @ground.dig(spot, Cut { technique, year: @season.year })
    :examine(reading) => @ground.examine(reading, @season.year)
    :publish(conclusion) => {
      @journal.publish(conclusion, @ground.finds)
      @funds += conclusion.grant
    }
    :extend_season => {
      @extensions += 1
      @weeks_left += extension_weeks
    }
    :end_season => @end_season()
    :protect(square) => @ground.protect(square)
  }

  @weeks_left -= move.weeks()
  @funds -= price
  @spent += price
}

fn Game.end_season(edit self) {
  next = @season.next() else {
    @is_over = true
    return
  }

  if @striking() is some(threat) { @ground.destroy(@threatened_spots(), threat) }
  gift = max(0, rescue_wages * next.wage - @funds)
  @season = next
  @weeks_left = season_weeks
  @extensions = 0
  @funds += gift
  @donated += gift
}

// What ending a season leads to.
spec fn follows(before: Game, after: Game) -> Bool {
  if before.season.year == 2016 { return identical(after, Game { ..before, is_over: true }) }
  not after.is_over
    and after.season.year == before.season.year + 10
    and after.weeks_left == season_weeks
    and after.extensions == 0
    and after.funds == max(before.funds, rescue_wages * after.season.wage)
}

spec fn Game.allows(self, move: Move) -> Bool {
  can_afford = not @is_over and move.weeks() <= @weeks_left and @price(move) <= @funds
  has_a_shelf = @ground.jar_count() < @season.shelves
  match move {
    :protect(square) => can_afford and any threat: Threat {
      any layer: Layer { @would_take(threat, Spot { square, layer }) }
    }
    :survey(survey) =>
      can_afford and survey.instrument.year <= @season.year and survey.adds_to(@surveys)
    :dig(spot, :sample) => can_afford and @ground.allows_dig(spot, @season.year) and has_a_shelf
    :dig(spot, _) => can_afford and @ground.allows_dig(spot, @season.year)
    :examine(reading) => can_afford and @ground.allows_reading(reading, @season.year)
    :publish(paper) => @deserves_grant(paper)
    :extend_season => can_afford
    :end_season => not @is_over
  }
}

spec fn Game.deserves_grant(self, paper: Conclusion) -> Bool {
  not @is_over and journal.rests_on(paper, @ground.finds) and not @journal.papers.has(paper)
}

spec fn Game.would_take(self, threat: Threat, spot: Spot) -> Bool {
  paths = @paths else return false
  threat.announced <= @season.year <= threat.strikes
    and paths.reaches(threat, spot)
    and not @ground.cuts.has(spot)
    and not @ground.destroyed.has(spot)
    and not @ground.protected.has(spot.square)
}
