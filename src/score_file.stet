// Reads the JSON that the composer writes. README.md describes it.

import json { Json }
import ./score { BeatCount, Exit, Layer, Reward, Samples, Score, Segment, Stem, refuse }
import ./tempo { Bpm, SampleRate, beat_length }

pub data ScoreFile is Json {
  sample_rate: SampleRate,
  moods: List<Text>,
  layers: List<Layer> = [],
  segments: List<SegmentEntry>,
  rewards: List<Reward> = [],
}

pub data SegmentEntry {
  name: Text,
  key: Text,
  moods: List<Text> = [],
  bpm: Bpm,
  beats_per_bar: BeatCount = 4,
  bars: u16,
  lead_in_samples: Samples = 0,
  variations: List<Text>,
  // A clip for each layer that has a part here.
  stems: Map<Text, Text> = Map(),
  exits: List<ExitEntry>,
}

// Allows a move to each of some segments, at each of some places.
pub data ExitEntry {
  after_bars: List<u16> = [],
  after_beats: List<u16> = [],
  to: List<Text>,
  fade_beats: u8 = 0,
}

// The positions of the things of one kind, by their names.
type Names { kind: Text, positions: Map<Text, Size> }

fn Names.new(kind: Str, names: [Text]) -> Names {
  var positions = Map<Text, Size>()
  for position, name in names {
    if positions.has(name) { refuse("{kind} {name} is listed twice") }
    positions[name] = position
  }

  Names { kind, positions }
}

fn Names.find(self, name: Str, user: Str) -> Size {
  @positions.get(name) else refuse("{user} names an unknown {@kind}, {name}")
}

fn Names.check(self, names: [Text], user: Str) {
  for name in names { _ = @find(name, user) }
}

pub fn parse(source: [u8]) -> Score {
  // Strictly, since a misspelled field would otherwise take its default without a word.
  file = json.decode_strict<ScoreFile>(source) catch e { refuse("{e}") }
  if file.moods.is_empty() { refuse("the score has no moods") }

  moods = Names("mood", file.moods)
  segment_names = Names("segment", file.segments.map(entry => entry.name))
  layer_names = Names("layer", file.layers.map(layer => layer.name))
  for layer in file.layers { moods.check(layer.moods, "layer {layer.name}") }

  var segments = List<Segment>()
  for entry in file.segments {
    user = "segment {entry.name}"
    moods.check(entry.moods, user)
    layer_names.check(entry.stems.keys(), user)
    if entry.variations.is_empty() { refuse("{user} has no variations") }
    _ = Names("variation", entry.variations)

    segments.push(Segment {
      name: entry.name,
      key: entry.key,
      moods: entry.moods,
      beat_length: beat_length(file.sample_rate, entry.bpm),
      beats_per_bar: entry.beats_per_bar,
      lead_in: entry.lead_in_samples,
      variations: entry.variations,
      stems: entry.stems.map((layer, clip) => Stem { layer, clip }),
      exits: read_exits(entry, segment_names),
    })
  }

  check_rewards(file.rewards, Set.of(segments.map(segment => segment.key)))
  Score(segments, file.moods, file.layers, file.rewards)
}

fn check_rewards(rewards: [Reward], keys: Set<Text>) {
  _ = Names("reward", rewards.map(reward => reward.name))
  for reward in rewards {
    if reward.flourishes.is_empty() { refuse("reward {reward.name} has no flourishes") }
    _ = Names("flourish", reward.flourishes.map(flourish => flourish.clip))

    // It would never be heard, and most likely its key is just spelled another way.
    if reward.flourishes.first_where(flourish => not keys.has(flourish.key)) is some(stray) {
      refuse("flourish {stray.clip} is in {stray.key}, and no segment is")
    }
  }
}

fn read_exits(entry: SegmentEntry, segment_names: Names) -> List<Exit> {
  user = "segment {entry.name}"
  length = Int(entry.bars) * entry.beats_per_bar

  var exits = List<Exit>(), seen = Set<(Int, Size)>()
  for group in entry.exits {
    beats = group.after_bars.map(bars => Int(bars) * entry.beats_per_bar)
      + group.after_beats.map(count => Int(count))
    if beats.is_empty() or group.to.is_empty() {
      refuse("{user} has an exit that doesn't say when or where")
    }

    for name in group.to {
      to = segment_names.find(name, user)
      for beat in beats {
        if not 1 <= beat <= length {
          refuse("{user} is {length} beats long, so it can't have an exit after {beat}")
        }

        // The two might ask for different fades.
        if seen.has((beat, to)) { refuse("{user} has two exits to {name} after {beat} beats") }
        seen.add((beat, to))
        exits.push(Exit { beat, to, fade_beats: group.fade_beats })
      }
    }
  }

  exits
}
