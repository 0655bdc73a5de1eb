// The surveys that can be made around the chosen square, and what they say about a layer.
import icons { Drawing }
import ./move_button { MoveButton }
import ./rules/grid { Spot, Square }
import ./rules/surveys { Instrument, Signal, Survey }
import ./selection
import ./state

table purpose(instrument: Instrument) -> Str {
  :probe        => "Shows large finds, 3 × 3."
  :auger        => "Shows rich earth, 3 × 3."
  :magnetometer => "Shows small finds, 3 × 3."
  :radar        => "Large and small, 5 × 5."
}

table icon_of(instrument: Instrument) -> Drawing {
  :probe        => icons.pin
  :auger        => icons.drill
  :magnetometer => icons.magnet
  :radar        => icons.radar
}

pub table title_of(signal: Signal) -> Str {
  :large   => "large finds"
  :small   => "small finds"
  :organic => "rich earth"
}

pub view Surveys(center: Square) {
  <div class="surveys">
    for instrument in Instrument.all.filter(one => one.year <= state.game.season.year) {
      <div
        on.pointerenter={selection.preview(instrument)}
        on.pointerleave={selection.preview(none)}
      >
        <MoveButton
          move={:survey(Survey { instrument, center })}
          label={instrument.title}
          icon={icon_of(instrument)}
          hint={purpose(instrument)}
        />
      </div>
    }
  </div>
}

pub view Signals(spot: Spot) {
  <ul class="signals">
    for signal in Signal.all {
      match state.game.shows(spot, signal) {
        some(true) => <li class="signal-{signal.name}">{title_of(signal)}</li>
        some(false) => <li>"no {title_of(signal)}"</li>
        none => <li class="unknown">"{title_of(signal)}?"</li>
      }
    }
  </ul>
}
