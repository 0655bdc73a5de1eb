// The words for each conclusion: its question, its answer, and how its evidence was lost. The words
// for each threat are here too.
import ./rules/conclusions { Conclusion }
import ./rules/grid { Layer, column_letter }
import ./rules/outcome { Loss }
import ./rules/threats { Paths, Threat }

pub table question(conclusion: Conclusion) -> Str {
  :roundhouse  => "What stood here before the courtyard?"
  :chieftain   => "Were the first farmers poor?"
  :old_farm    => "How old is the first house?"
  :holy_ground => "Why is the shrine just there?"
  :beer        => "What did the first farmers drink?"
  :wildwood    => "Who cleared the land?"
  :mosaic      => "How grand was the dining room?"
  :treasure    => "Where did they keep their money?"
  :baths       => "How did they stay warm?"
  :shrine      => "Whom did they worship?"
  :fountain    => "What stood in the courtyard?"
  :bread       => "Where did they cook?"
  :dog         => "Did they keep pets?"
  :feasts      => "How did they entertain?"
  :cheat       => "Did everyone get along?"
  :owner       => "Whose house was it?"
  :roses       => "What grew in the courtyard?"
  :garlands    => "What did they offer at the altar?"
  :menu        => "What was for dinner?"
  :painter     => "Who painted the walls?"
  :worms       => "Did the baths keep them healthy?"
  :harvest     => "What paid for it all?"
  :smith       => "Who made their tools?"
  :water       => "Where did the water come from?"
  :burial      => "How did they bury their dead?"
  :vines       => "What grew on the terraces?"
  :wine        => "What was the press for?"
  :army        => "Where did the harvest go?"
  :child       => "Were there children here?"
  :oxen        => "What lived in the byre?"
  :forgery     => "What else went on at the forge?"
  :wool        => "What did they wear?"
  :traveler    => "Where was the woman in the tomb born?"
  :goddess     => "What became of the goddess?"
  :last_coins  => "When did the money stop?"
  :stripped    => "Why did the baths go cold?"
  :fire        => "What brought the roof down?"
  :squatters   => "Did anyone stay on?"
  :plague      => "Why did the last people go?"
  :forest      => "What came after?"
}

pub table answer(conclusion: Conclusion) -> Str {
  :roundhouse  => "A thatched roundhouse stood where the courtyard would be."
  :chieftain   => "They ground their own flour, but they had a king's gold."
  :old_farm    => "The first hearth was lit three centuries before Rome came."
  :holy_ground => "The shrine marks a spring that had been holy for 700 years."
  :beer        => "The first farmers malted barley, and brewed ale."
  :wildwood    => "They felled an oak wood, and broke its soil with wooden plows."
  :mosaic      => "Guests dined on a mosaic of half a million stones."
  :treasure    => "Someone hid the family silver, and never came back for it."
  :baths       => "A furnace sent hot air under the floor of the baths."
  :shrine      => "The household prayed to the goddess of a spring."
  :fountain    => "A marble fountain played in the courtyard."
  :bread       => "The kitchen could bake for forty people."
  :dog         => "A puppy ran across the roof tiles while they were drying."
  :feasts      => "They served live oysters, sixty miles from the sea."
  :cheat       => "Someone cheated at dice, and was cursed for it by name."
  :owner       => "The estate was run by a woman called Julia Senica."
  :roses       => "The courtyard was a rose garden, edged with box."
  :garlands    => "Each midsummer they hung the altar with meadowsweet."
  :menu        => "Dinner ended with baked figs, and dates from Syria."
  :painter     => "A painter lodged in the study, and ground his own blue."
  :worms       => "Everyone shared the bath water, and everyone had worms."
  :harvest     => "The villa's fortune was made from grain."
  :smith       => "The estate had its own blacksmith."
  :water       => "Their well went down ninety feet through the chalk."
  :burial      => "One woman was buried in lead, within sight of the house."
  :vines       => "Vines were trained along the sunny terraces."
  :wine        => "They pressed their own wine, this far north."
  :army        => "Their wheat crossed the sea to feed the army on the Rhine."
  :child       => "A child lost a shoe at the well, in strawberry time."
  :oxen        => "Plow oxen wintered indoors on meadow hay."
  :forgery     => "After dark, the smith made counterfeit coins."
  :wool        => "They bred white sheep, for wool that would take a dye."
  :traveler    => "The lady of the house came from North Africa."
  :goddess     => "The goddess was beheaded, and her head went down the well."
  :last_coins  => "No new coin reached the house after AD 402."
  :stripped    => "The bath pipes were torn out and melted for scrap."
  :fire        => "In about 410, a fire spread from the granary to the house."
  :squatters   => "Sixty years on, a family was cooking on the mosaic."
  :plague      => "The last people to live here died of the plague."
  :forest      => "Birches seeded in the courtyard, and the place was forgotten."
}

pub fn explain(loss: Loss) -> Text {
  what = "The {loss.clue.kind.title()} in {loss.spot.square.label()}'s {loss.spot.layer.name} layer"
  match loss.cause {
    :dug(cut) => match cut.technique {
      :shovel => "{what} went out on a shovel in {cut.year}."
      :trowel => "{what} went unsampled in {cut.year}."
      :sample => "{what} decayed in a jar from {cut.year}."
    }
    :struck(threat) => "{what} was destroyed by {strike(threat)}."
  }
}

pub fn strike(threat: Threat) -> Text { "the {threat.title} in {threat.strikes}" }

pub fn name_layers(layers: [Layer]) -> Text {
  if layers.size == Layer.all.size { return "all three layers" }
  names = layers.map(layer => layer.name).join(" and ")
  if layers.size == 1 { "the {names} layer" } else { "the {names} layers" }
}

pub fn announcement(threat: Threat, paths: Paths) -> Text {
  squares = paths.squares(threat)
  (first, last) = (squares[0], squares[squares.size - 1])
  route = match threat {
    :plow => "rows {first.row + 1} to {last.row + 1}"
    :gas_main => "columns {column_letter(first.column)} and {column_letter(last.column)}"
    :bypass => "rows {first.row + 1} and {last.row + 1}"
  }

  layers = name_layers(Layer.all[..=Int(threat.deepest)])
  "The {threat.title} will destroy {layers} in {route}, as the {threat.strikes} season ends."
}
