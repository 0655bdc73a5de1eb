// The chosen square, a layer at a time, with the ways to dig the one that's on top.
import icons { Icon }
import ./dust
import ./layout
import ./move_button { MoveButton }
import ./protecting { ProtectButton, Standing }
import ./rules/excavation { Cut, Find, Technique, freezer_year }
import ./rules/grid { Layer, Spot, Square }
import ./state
import ./story
import ./surveying { Signals, Surveys }

pub view Trench(square: Square) {
  <Strata square={square}>
    view undug(spot) {
      <Prospects spot={spot}/>
      if state.game.ground.top_layer(square) == spot.layer and not layout.is_narrow {
        <Techniques spot={spot}/>
      }
    }
  </Strata>
  if not layout.is_narrow { <ProtectButton square={square}/> }
  <h3>"Survey around {square.label()} " <small>"destroys nothing"</small></h3>
  <Surveys center={square}/>
}

// A square's record. `undug` draws a layer that's still in the ground.
pub view Strata(square: Square, undug: view(Spot)) {
  <h2>"{square.label()} · {state.game.place_name(square)}"</h2>
  <Standing square={square}/>
  <ol class="strata" tabindex="-1">
    for layer in Layer.all {
      spot = Spot { square, layer }
      <li class="stratum layer-{layer.name}" class.gone={not state.game.ground.is_left(spot)}>
        <h3>"{layer.title} " <small>{layer.period}</small></h3>
        if state.game.ground.cuts.get(spot) is some(cut) {
          <Record spot={spot} cut={cut}/>
        } else if state.game.ground.destroyed.get(spot) is some(threat) {
          <p class="record threat">"Destroyed by {story.strike(threat)}."</p>
        } else {
          undug(spot)
        }
      </li>
    }
  </ol>
}

// In a narrow window the notebook is too far down to see with the field, so this goes just under
// it.
pub view DigPanel(square: Square) {
  live top = state.game.ground.top_layer(square)
  live last_gone =
    Layer.all.last_where(layer => not state.game.ground.is_left(Spot { square, layer }))

  <section class="dig-panel" aria-label="Dig {square.label()}" tabindex="-1">
    if @top is some(layer) {
      spot = Spot { square, layer }
      // The key makes new buttons for each layer, so that a double tap digs only one.
      <div class="stratum layer-{layer.name}" key={spot}>
        <h3>{spot.label()}</h3>
        <Standing square={square}/>
        <Prospects spot={spot}/>
        <Techniques spot={spot}/>
        <ProtectButton square={square}/>
      </div>
    }
    if @last_gone is some(layer) { <Yield spot={Spot { square, layer }}/> }
  </section>
}

view Yield(spot: Spot) {
  live finds = finds_at(spot)

  if state.game.ground.destroyed.get(spot) is some(threat) {
    <p class="muted">"The {spot.layer.name} layer was destroyed by {story.strike(threat)}."</p>
  } else {
    <p class="muted">
      "The {spot.layer.name} layer gave" if @finds.is_empty() { " nothing." } else { ":" }
    </p>
    <Found finds={@finds}/>
  }
}

view Prospects(spot: Spot) {
  <Signals spot={spot}/>
  if state.game.ground.sample_like(spot) is some(jar) { <StoredNote jar={jar}/> }
}

// Once there's a freezer, an older jar is no reason not to fill another.
view StoredNote(jar: Spot) {
  cut = state.game.ground.cuts.get(jar) else return

  <small class="stored">
    "You have a jar of this layer, from {jar.square.label()}."
    if cut.year < freezer_year <= state.game.season.year { " It wasn't frozen." }
  </small>
}

view Techniques(spot: Spot) {
  <div class="techniques">
    <MoveButton
      move={:dig(spot, :shovel)}
      label="Shovel"
      icon={icons.shovel}
      hint="Large finds only. The rest is lost."
      on.made={dust.raise(spot)}
    />
    <MoveButton
      move={:dig(spot, :trowel)}
      label="Trowel"
      icon={icons.brush}
      hint="Small finds too, and a drawn plan."
      on.made={dust.raise(spot)}
    />
    <MoveButton
      move={:dig(spot, :sample)}
      label="Trowel and sample"
      icon={icons.milk}
      hint="Also keeps a jar of earth for later."
      on.made={dust.raise(spot)}
    />
  </div>
}

table past_tense(technique: Technique) -> Str {
  :shovel => "Shoveled"
  :trowel => "Troweled"
  :sample => "Sampled"
}

fn finds_at(spot: Spot) -> List<Find> { state.game.ground.finds.filter(find => find.spot == spot) }

view Record(spot: Spot, cut: Cut) {
  live finds = finds_at(spot)

  <p class="record">
    "{past_tense(cut.technique)} in {cut.year}."
    if @finds.is_empty() { " Nothing was found." }
  </p>
  <Found finds={@finds}/>
}

pub view Found(finds: [Find]) {
  <ul class="found">
    for find in finds key find.clue { <li><Icon name={icons.sparkle}/>{find.clue.title}</li> }
  </ul>
}
