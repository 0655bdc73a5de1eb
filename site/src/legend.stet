// What the marks on the field mean.
import ./rules/excavation { reopening_year }
import ./rules/surveys { Signal }
import ./rules/threats { Threat }
import ./state
import ./surveying { title_of }

pub view Legend() {
  <div class="legend">
    <p>
      "Found here:"
      for signal in Signal.all {
        <span class="signal-{signal.name}">{title_of(signal)}</span>
      }
      "Survey cards have a band for each layer, from the top down."
    </p>
    <p>
      "Looked for here:"
      for signal in Signal.all {
        <span class="signal-{signal.name} looked-for">{title_of(signal)}</span>
      }
    </p>
    if state.shown.has_threats {
      <p class="threat-marks">
        "Threats:"
        <span class="mark-path">"threatened"</span>
        <span class="mark-fence">"protected, no digging before {reopening_year}"</span>
        "Scars:"
        for threat in Threat.all { <span class="mark-{threat.name}">{threat.title}</span> }
      </p>
    }
  </div>
}
