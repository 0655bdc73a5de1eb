// A survey shows which layers hold something, and destroys nothing.
import ./clues { Kind }
import ./grid { Square }

// `reach` is how many squares it covers on each side of its center.
pub table Instrument | title: Str     | year: Int | wages: Int | reach: Int {
  probe              | "Probe"        | 1926      | 2          | 1
  auger              | "Auger"        | 1936      | 2          | 1
  magnetometer       | "Magnetometer" | 1966      | 2          | 1
  radar              | "Radar"        | 1996      | 4          | 2
}

// What a survey can tell apart. It can't say what an object is, or which trace a layer holds.
pub type Signal = large | small | organic

pub data Survey { instrument: Instrument, center: Square }

pub table signal_of(kind: Kind) -> Signal {
  :large    => :large
  :small    => :small
  :trace(_) => :organic
}

pub table detects(instrument: Instrument, signal: Signal) -> Bool {
  :probe or :radar        | :large   => true
  :magnetometer or :radar | :small   => true
  :auger                  | :organic => true
  _                       | _        => false
}

pub fn Survey.covers(self, square: Square) -> Bool { @center.steps_to(square) <= @instrument.reach }

// Whether any of these surveys would have picked up the signal in this square.
pub fn have_checked(surveys: [Survey], square: Square, signal: Signal) -> Bool {
  surveys.any(survey => survey.covers(square) and detects(survey.instrument, signal))
}

pub fn Survey.adds_to(self, earlier: [Survey]) -> Bool {
  signals = Signal.all.filter(signal => detects(@instrument, signal))
  grid.all_squares().any(
    square => @covers(square) and signals.any(signal => not have_checked(earlier, square, signal))
  )
}
