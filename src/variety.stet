// Chooses among a segment's variations.

import random

pub type Variety { rng: random.Rng, pub readonly last_played: Map<Size, Text> = Map() }

pub fn Variety.new(seed: u64) -> Variety { Variety { rng: random.new(seed) } }

// Picks one of the variations of the segment at an index.
pub fn Variety.pick(edit self, segment: Size, clips: [Text]) -> Text {
  require not clips.is_empty()
  claim clips.has(result)

  // **No repeats,** unless there's nothing else.
  claim if (old @last_played).get(segment) == result { clips.all(clip => clip == result) }
  claim @last_played.get(segment) == result
  claim every other: Size {
    other == segment or @last_played.get(other) == (old @last_played).get(other)
  }

  fresh = clips.filter(clip => @last_played.get(segment) != clip)
  chosen = if fresh.is_empty() { clips[0] } else { fresh[@rng.below(fresh.size)] }
  @last_played[segment] = chosen
  chosen
}
