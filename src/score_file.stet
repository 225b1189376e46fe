// Reads the JSON that the composer writes. README.md describes it.

import json { Json }
import ./as_written {
  allows, are_distinct, clips_are_distinct, has_details, has_exits, is_as_written, lead_ins_fit,
}
import ./score { BeatCount, Exit, Layer, Pacing, Reward, Samples, Score, Segment, Stem, refuse }
import ./tempo { Bpm, SampleRate, beat_length }

pub data ScoreFile is Json {
  sample_rate: SampleRate,
  moods: List<Text>,
  pacing: List<Pacing> = [],
  layers: List<Layer> = [],
  segments: List<SegmentEntry>,
  rewards: List<Reward> = [],
}

pub data SegmentEntry {
  name: Text,
  key: Text,
  moods: List<Text> = [],
  bpm: Bpm,
  beats_per_bar: BeatCount = 4,
  bars: u16,
  lead_in_samples: Samples = 0,
  variations: List<Text>,
  // A clip for each layer that has a part here.
  stems: Map<Text, Text> = Map(),
  exits: List<ExitEntry>,
}

// Allows a move to each of some segments, at each of some places.
pub data ExitEntry {
  after_bars: List<u16> = [],
  after_beats: List<u16> = [],
  to: List<Text>,
  fade_beats: u8 = 0,
}

// The positions of the things of one kind, by their names.
type Names { kind: Text, positions: Map<Text, Size>, names: ProofOnly<List<Text>> }
  claim every position, name in @names { @positions.get(name) == position }
  claim every name, position in @positions { @names.get(position) == name }

fn Names.new(kind: Str, names: [Text]) -> Names {
  claim if succeeds { result.names == names and are_distinct(names) }

  var positions = Map<Text, Size>()
  for position, name in names {
    if positions.has(name) { refuse("{kind} {name} is listed twice") }
    positions[name] = position
  }

  Names { kind, positions, names: proof_only(names) }
}

fn Names.find(self, name: Str, user: Str) -> Size {
  @positions.get(name) else refuse("{user} names an unknown {@kind}, {name}")
}

fn Names.check(self, names: [Text], user: Str) {
  for name in names { _ = @find(name, user) }
}

pub fn parse(source: [u8]) -> Score {
  claim if succeeds {
    json.decode_strict<ScoreFile>(source) returns file
      and is_as_written(file, result)
      and lead_ins_fit(file)
  }

  claim if succeeds { clips_are_distinct(result.segments) }

  // Strictly, since a misspelled field would otherwise take its default without a word.
  file = json.decode_strict<ScoreFile>(source) catch e { refuse("{e}") }
  resolve(file)
}

fn resolve(file: ScoreFile) -> Score {
  claim if succeeds { is_as_written(file, result) and lead_ins_fit(file) }
  claim if succeeds { clips_are_distinct(result.segments) }

  if file.moods.is_empty() { refuse("the score has no moods") }

  moods = Names("mood", file.moods)
  segment_names = Names("segment", file.segments.map(entry => entry.name))
  layer_names = Names("layer", file.layers.map(layer => layer.name))
  for layer in file.layers { moods.check(layer.moods, "layer {layer.name}") }

  paced_moods = file.pacing.map(entry => entry.mood)
  moods.check(paced_moods, "pacing")
  _ = Names("pacing for", paced_moods)

  spec names = file.segments.map(entry => entry.name)
  var segments = List<Segment>()
  for done, entry in file.segments {
    invariant segments.size == done and every i in 0..done {
      has_details(file, file.segments[i], segments[i])
        and has_exits(names, file.segments[i], segments[i].exits)
    }

    user = "segment {entry.name}"
    moods.check(entry.moods, user)
    layer_names.check(entry.stems.keys(), user)
    if entry.variations.is_empty() { refuse("{user} has no variations") }
    _ = Names("variation", entry.variations)
    stems = entry.stems.map((layer, clip) => Stem { layer, clip })
    _ = Names("{user}'s clip", entry.variations + stems.map(stem => stem.clip))

    segments.push(Segment {
      name: entry.name,
      key: entry.key,
      moods: entry.moods,
      beat_length: beat_length(file.sample_rate, entry.bpm),
      beats_per_bar: entry.beats_per_bar,
      lead_in: entry.lead_in_samples,
      variations: entry.variations,
      stems,
      exits: read_exits(entry, segment_names),
    })
  }

  check_rewards(file)
  Score(segments, file.moods, file.pacing, file.layers, file.rewards)
}

fn check_rewards(file: ScoreFile) {
  claim if succeeds { lead_ins_fit(file) }

  _ = Names("reward", file.rewards.map(reward => reward.name))
  slowest = slowest_by_key(file.segments)
  for reward in file.rewards {
    if reward.flourishes.is_empty() { refuse("reward {reward.name} has no flourishes") }
    _ = Names("flourish", reward.flourishes.map(flourish => flourish.clip))

    for flourish in reward.flourishes {
      // It would never be heard, and most likely its key is just spelled another way.
      bpm = slowest.get(flourish.key)
        else refuse("flourish {flourish.clip} is in {flourish.key}, and no segment is")

      // Nor would this. A `beat_length` is rounded up, and would let in one as long as the wait.
      if flourish.lead_in_samples * bpm.units
          >= Int(reward.max_wait_beats) * 60_000 * file.sample_rate {
        refuse("the lead-in of {flourish.clip} doesn't fit in the wait of reward {reward.name}")
      }
    }
  }
}

fn slowest_by_key(entries: [SegmentEntry]) -> Map<Text, Bpm> {
  claim every key, bpm in result {
    any entry in entries { entry.key == key and entry.bpm == bpm }
  }

  var slowest = Map<Text, Bpm>()
  for entry in entries {
    slowest[entry.key] = min(entry.bpm, slowest.get(entry.key) else entry.bpm)
  }

  slowest
}

fn read_exits(entry: SegmentEntry, segment_names: Names) -> List<Exit> {
  claim if succeeds { has_exits(segment_names.names, entry, result) }

  spec names = segment_names.names
  user = "segment {entry.name}"
  length = Int(entry.bars) * entry.beats_per_bar

  var exits = List<Exit>(), seen = Set<(Int, Size)>()
  for groups_done, group in entry.exits {
    invariant every exit: Exit {
      exits.has(exit)
        == any earlier in entry.exits[..groups_done] { allows(names, entry, earlier, exit) }
    }

    beats = group.after_bars.map(bars => Int(bars) * entry.beats_per_bar)
      + group.after_beats.map(count => Int(count))
    if beats.is_empty() or group.to.is_empty() {
      refuse("{user} has an exit that doesn't say when or where")
    }

    spec before_group = exits
    for names_done, name in group.to {
      invariant every exit: Exit {
        exits.has(exit)
          == (before_group.has(exit)
            or (exit.to < names.size
              and group.to[..names_done].has(names[exit.to])
              and exit.fade_beats == group.fade_beats
              and beats.has(exit.beat)))
      }

      to = segment_names.find(name, user)
      spec before_name = exits
      for beats_done, beat in beats {
        invariant every exit: Exit {
          exits.has(exit)
            == (before_name.has(exit)
              or (exit.to == to
                and exit.fade_beats == group.fade_beats
                and beats[..beats_done].has(exit.beat)))
        }

        if not 1 <= beat <= length {
          refuse("{user} is {length} beats long, so it can't have an exit after {beat}")
        }

        // The two might ask for different fades.
        if seen.has((beat, to)) { refuse("{user} has two exits to {name} after {beat} beats") }
        seen.add((beat, to))
        exits.push(Exit { beat, to, fade_beats: group.fade_beats })
      }
    }
  }

  exits
}
