// What's waiting to be done: papers to publish, tests to run and weeks to use.
part of game

pub fn Game.publishable(self) -> List<Conclusion> {
  claim every paper: Conclusion { result.has(paper) == @deserves_grant(paper) }

  Conclusion.all.filter(paper => @refusal(:publish(paper)) is none)
}

// The readings that the stored samples allow by now, whether or not they can be afforded.
pub fn Game.possible_readings(self) -> List<Reading> {
  claim every reading: Reading {
    result.has(reading) == @ground.allows_reading(reading, @season.year)
  }

  candidates = readings_of(@ground.samples())
  prove every reading: Reading {
    if @ground.cuts.get(reading.spot)?.technique == :sample { candidates.has(reading) }
  }

  candidates.filter(reading => @ground.reading_refusal(reading, @season.year) is none)
}

fn readings_of(jars: [Spot]) -> List<Reading> {
  claim every spot in jars {
    every trace: Trace { result.has(Reading { spot, trace }) }
  }

  jars.flat_map(spot => Trace.all.map(trace => Reading { spot, trace }))
}

// Whether ending the season now would waste weeks, so that the player should be asked first.
pub fn Game.has_usable_weeks(self) -> Bool {
  spec has_a_paper = any paper: Conclusion { @deserves_grant(paper) }
  claim result == (@weeks_left > 0 and (@funds >= @season.wage or has_a_paper))

  // Weeks are only written off when there's nothing left to do but end the season.
  claim if @weeks_left > 0 and not result {
    every move: Move {
      if @refusal(move) returns none { move == :end_season }
    }
  }

  @weeks_left > 0 and (@funds >= @season.wage or not @publishable().is_empty())
}
