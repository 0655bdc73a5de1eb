// The chosen square, a layer at a time, with the ways to dig the one that's on top.
import icons { Icon }
import ./move_button { MoveButton }
import ./rules/excavation { Cut, Find, Technique, freezer_year }
import ./rules/grid { Layer, Spot, Square }
import ./state
import ./surveying { Signals, Surveys }

pub view Trench(square: Square) {
  <h2>"{square.label()} · {state.game.place_name(square)}"</h2>
  <ol class="strata" tabindex="-1">
    for layer in Layer.all { <Stratum spot={Spot { square, layer }}/> }
  </ol>
  <h3>"Survey around {square.label()} " <small>"destroys nothing"</small></h3>
  <Surveys center={square}/>
}

view Stratum(spot: Spot) {
  live cut = state.game.ground.cuts.get(spot)

  <li class="stratum layer-{spot.layer.name}" class.dug={@cut is not none}>
    <h3>"{spot.layer.title} " <small>{spot.layer.period}</small></h3>
    if @cut is some(cut) {
      <Record spot={spot} cut={cut}/>
    } else {
      <Signals spot={spot}/>
      if state.game.ground.sample_like(spot) is some(jar) { <StoredNote jar={jar}/> }
      if state.game.ground.top_layer(spot.square) == spot.layer { <Techniques spot={spot}/> }
    }
  </li>
}

// Once there's a freezer, an older jar is no reason not to fill another.
view StoredNote(jar: Spot) {
  cut = state.game.ground.cuts.get(jar) else return

  <small class="stored">
    "You have a jar of this layer, from {jar.square.label()}."
    if cut.year < freezer_year <= state.game.season.year { " It wasn't frozen." }
  </small>
}

view Techniques(spot: Spot) {
  <div class="techniques">
    <MoveButton
      move={:dig(spot, :shovel)}
      label="Shovel"
      icon={icons.shovel}
      hint="Large finds only. The rest is lost."
    />
    <MoveButton
      move={:dig(spot, :trowel)}
      label="Trowel"
      icon={icons.brush}
      hint="Small finds too, and a drawn plan."
    />
    <MoveButton
      move={:dig(spot, :sample)}
      label="Trowel and sample"
      icon={icons.milk}
      hint="Also keeps a jar of earth for later."
    />
  </div>
}

table past_tense(technique: Technique) -> Str {
  :shovel => "Shoveled"
  :trowel => "Troweled"
  :sample => "Sampled"
}

view Record(spot: Spot, cut: Cut) {
  live finds = state.game.ground.finds.filter(find => find.spot == spot)

  <p class="record">
    "{past_tense(cut.technique)} in {cut.year}."
    if @finds.is_empty() { " Nothing was found." }
  </p>
  <Found finds={@finds}/>
}

pub view Found(finds: [Find]) {
  <ul class="found">
    for find in finds key find.clue { <li><Icon name={icons.sparkle}/>{find.clue.title}</li> }
  </ul>
}
