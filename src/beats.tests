import ./beat_walk { BeatWalk }
import ./layers { bar_moods }
import ./samples { calm, garden, garden_json, tense }
import ./score_edits { changed }
import ./score_file
import ./tempo { sample_at }

// The rise is entered at 4000 and the chase at 6000, where a beat becomes 400 samples.
fn on_way_to_chase(promised: PlanPosition) -> Timeline {
  var timeline = Timeline(garden(), calm, 0, 1)
  timeline.head_for(tense)
  _ = timeline.settle(9500)
  timeline.promise(promised)
  timeline
}

fn beat_from(from: PlanPosition) -> Int { sample_at(next_beat(on_way_to_chase(from), from).time) }

test beat_from {
  0    => 0
  1    => 500
  3999 => 4000
  5501 => 6000
  6001 => 6400
}

test "a beat has the length of the segment that it begins, even if that's only planned" {
  var timeline = Timeline(garden(), calm, 0, 1)
  timeline.head_for(tense)
  _ = timeline.settle(each(5501, 9500))
  expect sample_at(next_beat(timeline, 5500).length) == 500
  expect sample_at(next_beat(timeline, 5501).length) == 400
}

test "beats are numbered as they're played, through an early exit and a change of tempo" {
  var timeline = Timeline(garden(), calm, 0, 1)
  timeline.head_for(tense)
  var walk = BeatWalk(timeline, 0)
  for number in 0..30 { expect walk.next().0.number == number }
}

// A game meets bar lines in two ways, which have to agree. A reward goes through the beats until
// one starts a bar, and the layers are given the bar lines in a stretch that has been settled.
fn next_bar(timeline: Timeline, from: PlanPosition) -> Int {
  var walk = BeatWalk(timeline, from), settled = copy timeline
  loop {
    (beat, at) = walk.next()
    if not beat.starts_bar { continue }

    _ = settled.settle(at + 1)
    expect bar_moods(settled, from, at + 1).map(each => sample_at(each.bar.time)) == [at]
    return at
  }
}

fn bar_from(from: PlanPosition) -> Int { next_bar(on_way_to_chase(from), from) }

test bar_from {
  1    => 2000
  6001 => 7600
  9201 => 10_800
}

test "an exit in the middle of a bar begins a new bar" {
  early_exit = changed(garden_json, `"after_bars": [2, 4]`, `"after_beats": [3]`)
  var timeline = Timeline(score_file.parse(early_exit), calm, 0, 1)
  timeline.head_for(tense)
  _ = timeline.settle(1)
  expect next_bar(timeline, 1) == 1500
}
