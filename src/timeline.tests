import ./samples { calm, curious, garden, garden_json, tense, won }
import ./score_edits { changed, with_changes, with_list }
import ./score_file
import ./tempo { sample_at }

// Settles up to a position, and describes each new pass by its segment, start and downbeat.
fn Timeline.play(edit self, until: PlanPosition) -> List<Text> {
  changes = @settle(until)
  changes.map(change => {
    "{@score.segments[change.to.segment].name} {change.to.starts_at} {sample_at(change.to.downbeat)}"
  })
}

test "a segment loops in full while the mood stays" {
  var timeline = Timeline(garden(), calm, 0, 1)
  expect timeline.play(8000).is_empty()
  expect timeline.play(16_001) == ["garden 8000 8000", "garden 16000 16000"]
}

test "a change takes the quickest bridge, and each lead-in begins before its bar" {
  var timeline = Timeline(garden(), calm, 0, 1)
  timeline.head_for(tense)
  expect timeline.play(9000) == ["rise 3750 4000", "chase 5600 6000", "chase 8800 9200"]
}

test "an exit is missed once its lead-in should have begun" {
  late = each(false, true)
  var timeline = Timeline(garden(), calm, 0, 1)
  _ = timeline.settle(if late { 3751 } else { 3750 })
  timeline.head_for(tense)
  expect timeline.play(7751)[0] == if late { "rise 7750 8000" } else { "rise 3750 4000" }
}

test "a slower bridge is taken if it's too late for the quick one" {
  var timeline = Timeline(garden(), calm, 0, 1)
  _ = timeline.settle(7900)
  timeline.head_for(tense)
  expect timeline.play(14_000) == ["slow_rise 8000 8000", "chase 13600 14000"]
}

test "a route may cross another mood" {
  var timeline = Timeline(garden(), calm, 0, 1)
  timeline.head_for(won)
  expect timeline.play(8000) == ["rise 3750 4000", "chase 5600 6000", "fanfare 7600 7600"]
}

test "of equally quick routes, the one that leaves first is taken" (seed: u64) {
  // Either bridge gets to the chase after five bars.
  tied = with_changes(garden_json, [
    (`["garden", "slow_rise"]`, `["garden", "rise"]`),
    (`[2, 4], "to": ["rise"]`, `[2], "to": ["slow_rise"]`),
  ])
  var timeline = Timeline(score_file.parse(tied), calm, 0, seed)
  timeline.head_for(tense)
  expect timeline.play(10_000) == ["slow_rise 4000 4000", "chase 9600 10000"]
}

test "music that has to leave its mood plays to the last exit, and hurries back" (seed: u64) {
  no_loop = changed(garden_json, `{"after_bars": [2], "to": ["chase"]},`, "")
  var timeline = Timeline(score_file.parse(no_loop), tense, 0, seed)
  expect timeline.play(9600) == ["garden 3600 3600", "rise 7350 7600", "chase 9200 9600"]
}

test "the seed decides between exits that are equally good" {
  tied = with_changes(garden_json, [
    (`"bars": 3`, `"bars": 1`),
    (`[3], "to": ["chase"]`, `[1], "to": ["chase"]`),
    (`[2, 4], "to": ["rise"]`, `[4], "to": ["rise"]`),
  ])
  var bridges = Set<Text>()
  for seed in 0..20 {
    var timeline = Timeline(score_file.parse(tied), calm, 0, u64(seed))
    timeline.head_for(tense)
    bridges.extend(timeline.play(8001))
  }

  expect bridges.keys().sorted() == ["rise 7750 8000", "slow_rise 8000 8000"]
}

test "a change that's overtaken in time is dropped" {
  var timeline = Timeline(garden(), calm, 0, 1)
  timeline.head_for(tense)
  expect timeline.play(3750).is_empty()
  timeline.head_for(calm)
  expect timeline.play(8001) == ["garden 8000 8000"]
}

test "a bridge that's final still plays, and the music turns back from there" {
  var timeline = Timeline(garden(), calm, 0, 1)
  timeline.head_for(tense)
  expect timeline.play(3751) == ["rise 3750 4000"]
  timeline.head_for(calm)
  expect timeline.play(6001) == ["garden 6000 6000"]
}

test "another segment of the same mood is preferred to a repeat" (seed: u64) {
  two_calm = with_changes(garden_json, [
    (`["won"]`, `["won", "calm"]`),
    (`["garden", "slow_rise"]`, `["garden", "slow_rise", "fanfare"]`),
  ])
  var timeline = Timeline(score_file.parse(two_calm), calm, 0, seed)
  expect timeline.play(20_001) == ["fanfare 8000 8000", "garden 12000 12000", "fanfare 20000 20000"]
}

test "ten thousand loops of an awkward length don't drift" {
  // A loop is 16 beats at 110 bpm, which is 96,000 / 11 samples.
  var timeline =
    Timeline(score_file.parse(changed(garden_json, "120", "110", times: 3)), calm, 0, 1)
  changes = timeline.settle(10_000 * 96_000 / 11 + 1)
  expect changes.size == 10_000
  for i, change in changes { expect change.to.starts_at == (i + 1) * 96_000 / 11 }
}

test "a downbeat that's a hair short of a sample is put on that sample, and doesn't drift" {
  // These four add up to 8 * 10^-20 of a sample less than 104,945,797 samples.
  parts = [("60.013", 44_724), ("60.017", 29_061), ("60.029", 14_584), ("60.037", 16_612)]
  entry = `
    {"name": "NAME", "key": "D", "moods": ["calm"], "bpm": BPM, "bars": 20000, "variations": ["a"],
     "exits": [{"after_beats": [BEATS], "to": ["NEXT"]}]}
    `
  segments = List.filled_by(4, i => {
    (bpm, beats) = parts[i]
    with_changes(entry, [
      ("NAME", "{i}"),
      ("BPM", bpm),
      ("BEATS", "{beats}"),
      ("NEXT", "{(i + 1) % 4}"),
    ])
  })

  source = `{"sample_rate": 1000, "moods": ["calm"], "segments": [` + segments.join(",") + "]}"
  var timeline = Timeline(score_file.parse(source), calm, 0, 1)
  changes = timeline.settle(1000 * 104_945_797 + 1)
  for loops in 1..=1000 {
    expect changes[4 * loops - 1].to.starts_at == loops * 104_945_797
  }
}

test "a later mood waits for the first exit after a hold" {
  var timeline = Timeline(garden(), tense, 0, 1)
  _ = timeline.hold_key(Hold { key: "A", from: 1000, until: 2001 })
  timeline.head_for(won)
  expect timeline.play(4000) == ["fanfare 3600 3600"]
}

fn paced(entries: Str, source: Str = garden_json) -> Score {
  score_file.parse(with_list(source, "pacing", entries))
}

test "a bridge only holds once it's final, and only as far as the next segment that isn't one" {
  is_final = each(false, true)
  var timeline = Timeline(paced(`{"mood": "won", "stay_beats": 4}`), calm, 0, 1)
  timeline.head_for(won)
  _ = timeline.settle(if is_final { 3751 } else { 3750 })
  timeline.head_for(calm)
  expect timeline.play(8001)
    == if is_final { ["chase 5600 6000", "garden 7600 7600"] } else { ["garden 8000 8000"] }
}

test "a segment that's only passed through has no stay" {
  var timeline = Timeline(paced(`{"mood": "tense", "stay_beats": 255}`), calm, 0, 1)
  timeline.head_for(won)
  expect timeline.play(5601) == ["rise 3750 4000", "chase 5600 6000"]
  timeline.head_for(tense)
  timeline.head_for(calm)
  expect timeline.play(8000) == ["garden 7600 7600"]
}

// Returns where the garden comes back, if "calm" counts as the chase begins. The chase has its
// first downbeat at 6000, and an exit after every 1600 samples, which is four beats.
fn end_of_chase(stay_beats: Int) -> Text {
  var timeline =
    Timeline(paced(changed(`{"mood": "tense", "stay_beats": N}`, "N", "{stay_beats}")), calm, 0, 1)
  timeline.head_for(tense)
  _ = timeline.settle(5601)
  timeline.head_for(calm)
  timeline.play(200_000).first_where(pass => pass.starts_with("garden")) else "never"
}

test end_of_chase {
  0   => "garden 7600 7600"
  4   => "garden 7600 7600"
  5   => "garden 9200 9200"
  8   => "garden 9200 9200"
  9   => "garden 10800 10800"
  255 => "garden 108400 108400"
}

test "a stay is over once the music changes segment for an urgent mood, but not if it loops" {
  entries = `{"mood": "calm", "stay_beats": 40}, {"mood": "curious", "urgent": true}`
  can_loop = each(false, true)
  source = if can_loop {
    garden_json
  } else {
    // Now "curious" only suits the slow rise, which is calm too.
    with_changes(garden_json, [
      (`["calm", "curious"], "bpm"`, `["calm"], "bpm"`),
      (`"slow_rise", "key": "D",`, `"slow_rise", "key": "D", "moods": ["calm", "curious"],`),
    ])
  }

  var timeline = Timeline(paced(entries, source), tense, 0, 1)
  timeline.head_for(calm)
  expect timeline.play(2001) == ["garden 2000 2000"]
  timeline.head_for(curious)
  _ = timeline.settle(10_001)
  timeline.head_for(tense)
  if can_loop {
    expect timeline.play(22_000) == ["garden 18000 18000", "rise 21750 22000"]
  } else {
    expect timeline.planned.from.stay is none and timeline.play(16_000) == ["chase 15600 16000"]
  }
}

// The garden loops after one bar. After four, it can go on to the slow rise, which is calm too, but
// only leads to the chase.
fn garden_with_dead_end() -> Text {
  with_changes(garden_json, [
    (`"slow_rise", "key": "D",`, `"slow_rise", "key": "D", "moods": ["calm"],`),
    (
      `{"after_bars": [4], "to": ["garden", "slow_rise"]}`,
      `{"after_bars": [1], "to": ["garden"]}, {"after_bars": [4], "to": ["slow_rise"]}`,
    ),
  ])
}

test "an early loop is preferred to a later dead end, for as long as it's open" {
  is_late = each(false, true)
  var timeline = Timeline(score_file.parse(garden_with_dead_end()), calm, 0, 1)
  timeline.head_for(tense)
  _ = timeline.settle(if is_late { 2001 } else { 2000 })
  timeline.head_for(calm)
  expect timeline.play(8001)[0] == if is_late { "slow_rise 8000 8000" } else { "garden 2000 2000" }
}

test "a staying mood keeps out of a dead end too" {
  score = paced(`{"mood": "calm", "stay_beats": 8}`, garden_with_dead_end())
  var timeline = Timeline(score, tense, 0, 1)
  timeline.head_for(calm)
  expect timeline.play(2001) == ["garden 2000 2000"]
  timeline.head_for(tense)
  expect timeline.play(7751) == ["garden 4000 4000", "rise 7750 8000"]
}
