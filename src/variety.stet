// Chooses among a segment's variations.

import random
import ./score { Segment }

// One playing of a segment, and the variation that it got.
pub data Pick { segment: Text, clip: Text }

pub type Variety {
  rng: random.Rng,
  pub readonly last_played: Map<Text, Text> = Map(),
  // Every pick that it ever made.
  pub readonly picks: ProofOnly<List<Pick>> = proof_only([]),
}
  claim every segment: Text { @last_played.get(segment) == last_clip(@picks, segment) }

pub spec fn last_clip(picks: [Pick], segment: Text) -> Text? {
  picks.last_where(pick => pick.segment == segment)?.clip
}

pub spec fn are_varied(segments: [Segment], picks: [Pick]) -> Bool {
  are_never_doubled(segments, picks) and take_turns(segments, picks)
}

// **No repeats.** No clip is heard twice running, unless the segment has no other.
pub spec fn are_never_doubled(segments: [Segment], picks: [Pick]) -> Bool {
  every i, pick in picks {
    if picks[..i].last()?.clip == pick.clip {
      any segment in segments {
        segment.name == pick.segment and segment.variations.all(clip => clip == pick.clip)
      }
    }
  }
}

// A segment only gets the clip that it had last time if it has no other.
pub spec fn take_turns(segments: [Segment], picks: [Pick]) -> Bool {
  every i, pick in picks {
    if last_clip(picks[..i], pick.segment) == pick.clip {
      any segment in segments {
        segment.name == pick.segment and segment.variations.all(clip => clip == pick.clip)
      }
    }
  }
}

pub fn Variety.new(seed: u64) -> Variety { Variety { rng: random.new(seed) } }

// Picks one of the variations of the segment with this name.
pub fn Variety.pick(edit self, segment: Str, clips: [Text]) -> Text {
  require not clips.is_empty()
  claim clips.has(result), @picks == old @picks + [Pick { segment, clip: result }]

  // **No repeats,** unless there's nothing else.
  claim if (old @last_played).get(segment) == result { clips.all(clip => clip == result) }
  claim @last_played.get(segment) == result
  claim every other: Text {
    other == segment or @last_played.get(other) == (old @last_played).get(other)
  }

  fresh = clips.filter(clip => @last_played.get(segment) != clip)
  chosen = if fresh.is_empty() { clips[0] } else { fresh[@rng.below(fresh.size)] }
  @last_played[segment] = chosen
  @picks = proof_only(@picks + [Pick { segment, clip: chosen }])
  chosen
}
