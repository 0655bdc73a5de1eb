// What can be concluded about the villa, what evidence each conclusion needs, and what it pays.
import ./clues { Clue }

pub table Chapter | title: Str {
  origins         | "Before the villa"
  house           | "The house"
  estate          | "The estate"
  fall            | "How it ended"
}

pub table Conclusion | chapter: Chapter | grant: Int | evidence: List<Clue> {
  roundhouse         | :origins         | 60         | [:ring_ditch]
  chieftain          | :origins         | 80         | [:stater, :quern]
  old_farm           | :origins         | 180        | [:ring_ditch, :first_hearth]
  holy_ground        | :origins         | 260        | [:offerings, :sacred_post]
  beer               | :origins         | 300        | [:quern, :barley]
  wildwood           | :origins         | 400        | [:oak, :plow_marks]

  mosaic             | :house           | 130        | [:mosaic]
  treasure           | :house           | 140        | [:strongbox]
  baths              | :house           | 90         | [:hypocaust]
  shrine             | :house           | 80         | [:altar]
  fountain           | :house           | 60         | [:fountain]
  bread              | :house           | 40         | [:oven]
  dog                | :house           | 30         | [:paw_print]
  feasts             | :house           | 70         | [:glass, :oysters]
  cheat              | :house           | 70         | [:dice, :curse]
  owner              | :house           | 120        | [:tombstone, :seal_ring]
  roses              | :house           | 140        | [:roses]
  garlands           | :house           | 180        | [:altar, :garland]
  menu               | :house           | 300        | [:oven, :figs, :dates]
  painter            | :house           | 360        | [:plaster, :pigment]
  worms              | :house           | 500        | [:whipworm]

  harvest            | :estate          | 50         | [:raised_floor]
  smith              | :estate          | 50         | [:anvil]
  water              | :estate          | 40         | [:shaft]
  burial             | :estate          | 90         | [:coffin]
  vines              | :estate          | 200        | [:hook, :vine]
  wine               | :estate          | 320        | [:press, :pips]
  army               | :estate          | 340        | [:army_tag, :spelt]
  child              | :estate          | 300        | [:shoe, :berries]
  oxen               | :estate          | 340        | [:stalls, :dung]
  forgery            | :estate          | 420        | [:coin_molds, :copper]
  wool               | :estate          | 500        | [:shears, :fleece]
  traveler           | :estate          | 700        | [:coffin, :ancestry]

  goddess            | :fall            | 80         | [:torso, :head]
  last_coins         | :fall            | 40         | [:last_coins]
  stripped           | :fall            | 80         | [:cut_pipes, :melted_lead]
  fire               | :fall            | 200        | [:scorched_tiles, :burnt_beam]
  squatters          | :fall            | 240        | [:campfire, :campfire_ash]
  plague             | :fall            | 600        | [:plague]
  forest             | :fall            | 120        | [:birch]
}

test "every clue is evidence for something, and nothing can be concluded without any" {
  expect Clue.all.all(clue => Conclusion.all.any(conclusion => conclusion.evidence.has(clue)))
  expect Conclusion.all.all(conclusion => not conclusion.evidence.is_empty())
}
