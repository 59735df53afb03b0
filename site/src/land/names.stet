// Invents names for what's on the map.
import random { Rng }

const stems: List<Text> = [
  "Raven", "Cold", "Harter", "Birk", "Grey", "Hind", "Swarth", "Yew", "Kestrel", "Black", "Ling",
  "Hare", "Gaunt", "Rowan", "Tod", "Brant", "Loft", "Mickle", "Heron", "Slate", "Whin", "Tup",
  "Wether", "Gowk", "Sallow", "Bleak", "Arn", "Thorn", "Skel", "Lang",
]

pub type Kind = summit | tarn | wood

// No two names on a map begin alike, until the stems run out.
pub type Namer { dice: Rng, unused: List<Text> }

pub fn Namer.new(seed: u64) -> Namer {
  var dice = random.new(seed)
  Namer { unused: dice.sample(stems, stems.size), dice }
}

pub fn Namer.name(edit self, kind: Kind) -> Text {
  endings: List<Str> = match kind {
    :summit => ["Fell", "Pike", "Crag", "Knott", "Dodd", "Rigg", "How", "Stickle"]
    :tarn => ["Tarn", "Water"]
    :wood => ["Wood", "Coppice", "Plantation"]
  }

  "{@unused.pop() else "Little"} {endings[@dice.below(endings.size)]}"
}
