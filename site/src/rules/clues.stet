// Everything that's buried at the villa, and what it takes to see each thing.
import ./grid { Layer }

pub table Room | title: Str  | is_indoors: Bool = true {
  dining       | "Dining room"
  study        | "Study"
  shrine       | "Shrine"
  kitchen      | "Kitchen"
  baths        | "Baths"
  garden       | "Courtyard" | false
  granary      | "Granary"
  byre         | "Byre"
  forge        | "Forge"
  well         | "Well"      | false
  vineyard     | "Terraces"  | false
  tomb         | "Tomb"      | false
}

// What a laboratory can read in a jar of earth, though no digger can see it.
pub table Trace | title: Str    | year: Int {
  pollen        | "pollen"      | 1946
  carbon        | "radiocarbon" | 1956
  seeds         | "seeds"       | 1976
  soil          | "soil"        | 1986
  dna           | "DNA"         | 2016
}

pub type Kind = large | small | trace(Trace)

pub fn Kind.title(self) -> Str {
  match self {
    :large => "large find"
    :small => "small find"
    :trace(trace) => trace.title
  }
}

pub table Clue   | room: Room | layer: Layer | kind: Kind      | title: Str {
  plaster        | :dining    | :ruin        | :large          | "Fallen wall painting"
  campfire       | :dining    | :ruin        | :small          | "Handmade pot in a campfire"
  campfire_ash   | :dining    | :ruin        | :trace(:carbon) | "Ash from about AD 470"
  mosaic         | :dining    | :villa       | :large          | "Mosaic floor"
  glass          | :dining    | :villa       | :small          | "Rhineland wine glass"
  dates          | :dining    | :villa       | :trace(:seeds)  | "Crumbs of date stone"

  last_coins     | :study     | :ruin        | :small          | "Purse of clipped coins"
  strongbox      | :study     | :villa       | :large          | "Strongbox of silver"
  seal_ring      | :study     | :villa       | :small          | "Seal ring marked SENICA"
  pigment        | :study     | :villa       | :trace(:soil)   | "Spilled Egyptian blue"
  stater         | :study     | :farm        | :small          | "Gold coin of a British king"

  torso          | :shrine    | :ruin        | :large          | "Headless goddess"
  altar          | :shrine    | :villa       | :large          | "Altar to the spring"
  curse          | :shrine    | :villa       | :small          | "Rolled lead curse"
  garland        | :shrine    | :villa       | :trace(:pollen) | "Meadowsweet pollen"
  offerings      | :shrine    | :farm        | :small          | "Tiny bronze shields"
  sacred_post    | :shrine    | :farm        | :trace(:carbon) | "Oak post from about 400 BC"

  scorched_tiles | :kitchen   | :ruin        | :large          | "Heap of scorched roof tiles"
  oven           | :kitchen   | :villa       | :large          | "Domed bread oven"
  oysters        | :kitchen   | :villa       | :small          | "Oyster shells"
  figs           | :kitchen   | :villa       | :trace(:seeds)  | "Fig and coriander seeds"
  quern          | :kitchen   | :farm        | :large          | "Beehive quern"

  paw_print      | :baths     | :ruin        | :large          | "Tile with a paw print"
  cut_pipes      | :baths     | :ruin        | :small          | "Stubs of hacked pipe"
  hypocaust      | :baths     | :villa       | :large          | "Pillars of a heated floor"
  dice           | :baths     | :villa       | :small          | "Weighted bone dice"
  whipworm       | :baths     | :villa       | :trace(:dna)    | "Whipworm DNA"

  birch          | :garden    | :ruin        | :trace(:pollen) | "Birch and hazel pollen"
  fountain       | :garden    | :villa       | :large          | "Marble fountain basin"
  roses          | :garden    | :villa       | :trace(:pollen) | "Rose and box pollen"
  ring_ditch     | :garden    | :farm        | :large          | "Ring of post holes"
  first_hearth   | :garden    | :farm        | :trace(:carbon) | "Hearth from about 300 BC"

  burnt_beam     | :granary   | :ruin        | :trace(:carbon) | "Thatch burnt in about AD 410"
  raised_floor   | :granary   | :villa       | :large          | "Raised grain floor"
  army_tag       | :granary   | :villa       | :small          | "Sack tag of the Rhine army"
  spelt          | :granary   | :villa       | :trace(:seeds)  | "Charred spelt"
  barley         | :granary   | :farm        | :trace(:seeds)  | "Sprouted barley"

  stalls         | :byre      | :villa       | :large          | "Row of stone stalls"
  shears         | :byre      | :villa       | :small          | "Iron shears"
  dung           | :byre      | :villa       | :trace(:soil)   | "Trampled hay and dung"
  fleece         | :byre      | :villa       | :trace(:dna)    | "DNA of white sheep"
  plow_marks     | :byre      | :farm        | :trace(:soil)   | "Soil turned by a wooden plow"

  melted_lead    | :forge     | :ruin        | :small          | "Puddle of melted lead"
  anvil          | :forge     | :villa       | :large          | "Anvil block"
  coin_molds     | :forge     | :villa       | :small          | "Clay coin molds"
  copper         | :forge     | :villa       | :trace(:soil)   | "Copper in the floor"

  head           | :well      | :ruin        | :large          | "Stone head of a goddess"
  shaft          | :well      | :villa       | :large          | "Stone-lined shaft"
  shoe           | :well      | :villa       | :small          | "Child's leather shoe"
  berries        | :well      | :villa       | :trace(:seeds)  | "Wild strawberry seeds"

  press          | :vineyard  | :villa       | :large          | "Stone bed of a press"
  hook           | :vineyard  | :villa       | :small          | "Pruning hook"
  vine           | :vineyard  | :villa       | :trace(:pollen) | "Vine pollen"
  pips           | :vineyard  | :villa       | :trace(:seeds)  | "Crushed grape pips"
  oak            | :vineyard  | :farm        | :trace(:pollen) | "Oak and lime pollen"

  tombstone      | :tomb      | :ruin        | :large          | "Tombstone of Julia Senica"
  plague         | :tomb      | :ruin        | :trace(:dna)    | "Plague DNA from a late grave"
  coffin         | :tomb      | :villa       | :large          | "Lead coffin"
  ancestry       | :tomb      | :villa       | :trace(:dna)    | "A woman's DNA"
}
