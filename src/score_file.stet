// Reads the JSON that the composer writes. README.md describes it.

import json { Json }
import ./as_written {
  allows, clips_are_distinct, has_details, has_exits, is_as_written, lead_ins_fit,
}
import ./names { Names }
import ./score { BeatCount, Exit, Layer, Pacing, Reward, Samples, Score, Segment, Stem, refuse }
import ./score_checks {
  check_exits, check_layers, check_pacing, check_rewards, check_segment, check_shared_flourishes,
}
import ./tempo { Bpm, SampleRate, beat_length }

pub data ScoreFile is Json {
  sample_rate: SampleRate,
  moods: List<Text>,
  pacing: List<Pacing> = [],
  layers: List<Layer> = [],
  segments: List<SegmentEntry>,
  rewards: List<Reward> = [],
}

pub data SegmentEntry {
  name: Text,
  key: Text,
  moods: List<Text> = [],
  bpm: Bpm,
  beats_per_bar: BeatCount = 4,
  bars: u16,
  lead_in_samples: Samples = 0,
  variations: List<Text>,
  // A clip for each layer that has a part here.
  stems: Map<Text, Text> = Map(),
  exits: List<ExitEntry>,
}

// Allows a move to each of some segments, at each of some places.
pub data ExitEntry {
  after_bars: List<u16> = [],
  after_beats: List<u16> = [],
  to: List<Text>,
  fade_beats: u8 = 0,
}

pub fn parse(source: [u8]) -> Score {
  claim if succeeds {
    json.decode_strict<ScoreFile>(source) returns file
      and is_as_written(file, result)
      and lead_ins_fit(file)
  }

  claim if succeeds { clips_are_distinct(result.segments) }

  // Strictly, since a misspelled field would otherwise take its default without a word.
  file = json.decode_strict<ScoreFile>(source) catch e { refuse("{e}") }
  resolve(file)
}

// Only the first mistake is reported, so the order of these steps decides which one that is.
fn resolve(file: ScoreFile) -> Score {
  claim if succeeds { is_as_written(file, result) and lead_ins_fit(file) }
  claim if succeeds { clips_are_distinct(result.segments) }

  if file.moods.is_empty() { refuse("the score has no moods") }

  moods = Names("mood", file.moods)
  segment_names = Names("segment", file.segments.map(entry => entry.name))
  layer_names = Names("layer", file.layers.map(layer => layer.name))
  check_layers(file.layers, moods)
  check_pacing(file.pacing, moods)

  spec names = file.segments.map(entry => entry.name)
  var segments = List<Segment>()
  for done, entry in file.segments {
    invariant segments.size == done and every i in 0..done {
      has_details(file, file.segments[i], segments[i])
        and has_exits(names, file.segments[i], segments[i].exits)
    }

    check_segment(entry, moods, layer_names)
    segments.push(read_segment(file, entry, segment_names))
  }

  check_rewards(file)
  for segment in segments { check_exits(segments, segment) }
  check_shared_flourishes(file.rewards.flat_map(reward => reward.flourishes))
  Score(segments, file.moods, file.pacing, file.layers, file.rewards)
}

fn read_segment(file: ScoreFile, entry: SegmentEntry, segment_names: Names) -> Segment {
  proved require not entry.variations.is_empty()
  claim if succeeds {
    has_details(file, entry, result) and has_exits(segment_names.names, entry, result.exits)
  }

  Segment {
    name: entry.name,
    key: entry.key,
    moods: entry.moods,
    beat_length: beat_length(file.sample_rate, entry.bpm),
    beats_per_bar: entry.beats_per_bar,
    lead_in: entry.lead_in_samples,
    variations: entry.variations,
    stems: entry.stems.map((layer, clip) => Stem { layer, clip }),
    exits: read_exits(entry, segment_names),
  }
}

fn read_exits(entry: SegmentEntry, segment_names: Names) -> List<Exit> {
  claim if succeeds { has_exits(segment_names.names, entry, result) }

  spec names = segment_names.names
  user = "segment {entry.name}"
  length = Int(entry.bars) * entry.beats_per_bar

  var exits = List<Exit>(), seen = Set<(Int, Size)>()
  for groups_done, group in entry.exits {
    invariant every exit: Exit {
      exits.has(exit)
        == any earlier in entry.exits[..groups_done] { allows(names, entry, earlier, exit) }
    }

    beats = group.after_bars.map(bars => Int(bars) * entry.beats_per_bar)
      + group.after_beats.map(count => Int(count))
    if beats.is_empty() or group.to.is_empty() {
      refuse("{user} has an exit that doesn't say when or where")
    }

    spec before_group = exits
    for names_done, name in group.to {
      invariant every exit: Exit {
        exits.has(exit)
          == (before_group.has(exit)
            or (exit.to < names.size
              and group.to[..names_done].has(names[exit.to])
              and exit.fade_beats == group.fade_beats
              and beats.has(exit.beat)))
      }

      to = segment_names.find(name, user)
      spec before_name = exits
      for beats_done, beat in beats {
        invariant every exit: Exit {
          exits.has(exit)
            == (before_name.has(exit)
              or (exit.to == to
                and exit.fade_beats == group.fade_beats
                and beats[..beats_done].has(exit.beat)))
        }

        if not 1 <= beat <= length {
          refuse("{user} is {length} beats long, so it can't have an exit after {beat}")
        }

        // The two might ask for different fades.
        if seen.has((beat, to)) { refuse("{user} has two exits to {name} after {beat} beats") }
        seen.add((beat, to))
        exits.push(Exit { beat, to, fade_beats: group.fade_beats })
      }
    }
  }

  exits
}
