// Which threat is coming, and what stands in its way.
part of game

// The threat that has been announced, and hasn't struck yet.
pub fn Game.coming(self) -> Threat? {
  claim every threat: Threat {
    (result == threat)
      == (@paths is not none and threat.announced <= @season.year <= threat.strikes)
  }

  if @paths is none { none } else { threats.coming_in(@season.year) }
}

// The threat that strikes as this season ends.
pub fn Game.striking(self) -> Threat? {
  threat = try @coming()
  if threat.strikes == @season.year { threat } else { none }
}

// The squares that the coming threat will cross, if there is one.
pub fn Game.coming_path(self) -> List<Square> {
  // Nothing is threatened outside the path that's shown, and no path is shown before it's
  // announced.
  claim every spot: Spot {
    if @is_threatened(spot) { result.has(spot.square) }
  }

  claim every square in result {
    @coming() is some(threat) and @paths is some(paths) and paths.crosses(threat, square)
  }

  (some(paths), some(threat)) = (@paths, @coming()) else return []
  paths.squares(threat)
}

// Whether the coming threat would take this layer, if it struck now.
pub fn Game.is_threatened(self, spot: Spot) -> Bool {
  claim result == any threat: Threat { @would_take(threat, spot) }

  (some(paths), some(threat)) = (@paths, @coming()) else return false
  paths.reaches(threat, spot) and @ground.is_left(spot) and not @ground.protected.has(spot.square)
}

pub fn Game.threatened_layers(self, square: Square) -> List<Layer> {
  claim every layer: Layer { result.has(layer) == @is_threatened(Spot { square, layer }) }

  Layer.all.filter(layer => @is_threatened(Spot { square, layer }))
}

pub fn Game.threatened_spots(self) -> List<Spot> {
  claim every spot: Spot { result.has(spot) == @is_threatened(spot) }

  grid.all_spots().filter(spot => @is_threatened(spot))
}
