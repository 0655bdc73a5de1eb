// The game's claims about surveys call these helpers, so only tests can say that they're right.
import ./clues { Trace }

const middle = Square { column: 4, row: 2 }

test "an object shows by its size, and every trace as rich earth" (trace: Trace) {
  expect signal_of(:large) == :large and signal_of(:small) == :small
  expect signal_of(:trace(trace)) == :organic
}

test "a survey covers the squares around its center" {
  probe = Survey { instrument: :probe, center: middle }
  covered = grid.all_squares().filter(square => probe.covers(square))
  expect covered.map(square => square.label()).join(" ") == "D2 E2 F2 D3 E3 F3 D4 E4 F4"
}

fn everywhere(instrument: Instrument) -> List<Survey> {
  grid.all_squares().map(center => Survey { instrument, center })
}

test "radar adds something until both of its signals have been looked for" {
  radar = Survey { instrument: :radar, center: middle }
  expect radar.adds_to(everywhere(each(Instrument.probe, Instrument.magnetometer)))
  expect not radar.adds_to(everywhere(:probe) + everywhere(:magnetometer))
}
