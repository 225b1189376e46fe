// Chooses among a segment's variations.

import random
import ./score { Segment }

// One playing of a segment, and the variation that it got.
pub data Pick { segment: Text, clip: Text }

pub type Variety {
  rng: random.Rng,
  // Each segment's last clip, and the last one of all. Segments may share a clip.
  last_played: Map<Text, Text> = Map(),
  just_played: Text? = none,
  // Every pick that it ever made.
  pub readonly picks: ProofOnly<List<Pick>> = proof_only([]),
}
  claim every segment: Text { @last_played.get(segment) == last_clip(@picks, segment) }
  claim @just_played == @picks.last()?.clip

pub spec fn last_clip(picks: [Pick], segment: Text) -> Text? {
  picks.last_where(pick => pick.segment == segment)?.clip
}

pub spec fn are_varied(segments: [Segment], picks: [Pick]) -> Bool {
  are_never_doubled(segments, picks) and take_turns(segments, picks)
}

// **No repeats.** No clip is heard twice running, unless the segment has no other.
pub spec fn are_never_doubled(segments: [Segment], picks: [Pick]) -> Bool {
  every i, pick in picks {
    if picks[..i].last()?.clip == pick.clip {
      any segment in segments {
        segment.name == pick.segment and segment.variations.all(clip => clip == pick.clip)
      }
    }
  }
}

// A segment only gets the clip that it had last time if any other was just heard.
pub spec fn take_turns(segments: [Segment], picks: [Pick]) -> Bool {
  every i, pick in picks {
    if last_clip(picks[..i], pick.segment) == pick.clip {
      any segment in segments {
        segment.name == pick.segment
          and segment.variations.all(clip => clip == pick.clip or picks[..i].last()?.clip == clip)
      }
    }
  }
}

pub fn Variety.new(seed: u64) -> Variety { Variety { rng: random.new(seed) } }

// Picks one of the variations of the segment with this name.
pub fn Variety.pick(edit self, segment: Str, clips: [Text]) -> Text {
  require not clips.is_empty()
  claim clips.has(result), @picks == old @picks + [Pick { segment, clip: result }]

  // **No repeats,** unless there's nothing else.
  spec previous = (old @picks).last()?.clip
  claim if previous == result { clips.all(clip => clip == result) }
  claim if last_clip(old @picks, segment) == result {
    clips.all(clip => clip == result or previous == clip)
  }

  others = clips.filter(clip => @just_played != clip)
  fresh = others.filter(clip => @last_played.get(segment) != clip)
  chosen = if fresh.is_empty() {
    others.first() else clips[0]
  } else {
    fresh[@rng.below(fresh.size)]
  }

  @last_played[segment] = chosen
  @just_played = chosen
  @picks = proof_only(@picks + [Pick { segment, clip: chosen }])
  chosen
}
