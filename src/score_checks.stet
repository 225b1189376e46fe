// The checks on a composer's file, which `resolve` in score_file.stet makes in turn.
//
// A few mistakes only show while something is being built, and are refused there: a name that's
// unknown or defined twice by `Names`, a badly written exit by `read_exits`, and a mood that can't
// be reached by `Score.new` and its search for routes.

import ./as_written { are_distinct, lead_ins_fit }
import ./names { Names, find_repeat, repeated_name }
import ./score { Flourish, Layer, Pacing, Segment, can_be_left, have_one_key_each, refuse }
import ./score_file { ScoreFile, SegmentEntry }
import ./tempo { Bpm, ticks_per_sample }

pub fn check_layers(layers: [Layer], moods: Names) {
  for layer in layers { moods.check(layer.moods, "layer {layer.name}") }
}

pub fn check_pacing(pacing: [Pacing], moods: Names) {
  paced = pacing.map(entry => entry.mood)
  moods.check(paced, "pacing")
  if repeated_name(paced) is some(mood) { refuse("pacing for {mood} is listed twice") }
}

pub fn check_segment(entry: SegmentEntry, moods: Names, layers: Names) {
  claim if succeeds {
    not entry.variations.is_empty() and are_distinct(entry.variations + entry.stems.values())
  }

  user = "segment {entry.name}"
  moods.check(entry.moods, user)
  layers.check(entry.stems.keys(), user)
  if entry.variations.is_empty() { refuse("{user} has no variations") }

  clips = entry.variations + entry.stems.values()
  repeat = find_repeat(clips) else return
  if repeat < entry.variations.size { refuse("variation {clips[repeat]} is listed twice") }
  refuse("{user}'s clip {clips[repeat]} is listed twice")
}

pub fn check_exits(segments: [Segment], segment: Segment) {
  claim succeeds == can_be_left(segments, segment)

  if segment.exits.is_empty() { refuse("segment {segment.name} has no exit") }
  for exit in segment.exits {
    next = segments.get(exit.to) else refuse("segment {segment.name} has an exit to nowhere")
    if next.lead_in * ticks_per_sample > exit.beat * segment.beat_length {
      refuse("the lead-in of {next.name} doesn't fit in {exit.beat} beats of {segment.name}")
    }
  }
}

pub fn check_rewards(file: ScoreFile) {
  claim if succeeds { lead_ins_fit(file) }

  if repeated_name(file.rewards.map(reward => reward.name)) is some(name) {
    refuse("reward {name} is listed twice")
  }

  slowest = slowest_by_key(file.segments)
  for reward in file.rewards {
    if reward.flourishes.is_empty() { refuse("reward {reward.name} has no flourishes") }
    if repeated_name(reward.flourishes.map(flourish => flourish.clip)) is some(clip) {
      refuse("flourish {clip} is listed twice")
    }

    for flourish in reward.flourishes {
      // It would never be heard, and most likely its key is just spelled another way.
      bpm = slowest.get(flourish.key)
        else refuse("flourish {flourish.clip} is in {flourish.key}, and no segment is")

      // Nor would this. A `beat_length` is rounded up, and would let in one as long as the wait.
      if flourish.lead_in_samples * bpm.units
          >= Int(reward.max_wait_beats) * 60_000 * file.sample_rate {
        refuse("the lead-in of {flourish.clip} doesn't fit in the wait of reward {reward.name}")
      }
    }
  }
}

// This is apart from `check_rewards` because a mistake in the exits is reported between the two.
pub fn check_shared_flourishes(flourishes: [Flourish]) {
  claim succeeds == have_one_key_each(flourishes)

  var keys = Map<Text, Text>()
  for done, flourish in flourishes {
    invariant every earlier in flourishes[..done] { keys.get(earlier.clip) == earlier.key }
    invariant every clip, key in keys {
      any earlier in flourishes[..done] { earlier.clip == clip and earlier.key == key }
    }

    if keys.get(flourish.clip) is some(key) and key != flourish.key {
      refuse("flourish {flourish.clip} is listed in both {key} and {flourish.key}")
    }

    keys[flourish.clip] = flourish.key
  }
}

fn slowest_by_key(entries: [SegmentEntry]) -> Map<Text, Bpm> {
  claim every key, bpm in result {
    any entry in entries { entry.key == key and entry.bpm == bpm }
  }

  var slowest = Map<Text, Bpm>()
  for entry in entries {
    slowest[entry.key] = min(entry.bpm, slowest.get(entry.key) else entry.bpm)
  }

  slowest
}
