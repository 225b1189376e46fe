// Works out which ways out of a segment are open, and which are best for a mood.

import ./recorder { Voice, Way, beat_parts, parts_per_sample, ways_out }
import /src/score_file { ScoreFile, SegmentEntry }

// Returns the fewest parts from the segment's downbeat to one in the mood.
pub fn soonest(file: ScoreFile, segment: SegmentEntry, mood: Str) -> i128 {
  var best = Map.of_pairs([(segment.name, i128(0))])
  for _ in file.segments {
    for from in file.segments {
      time = best.get(from.name) else continue
      for way in ways_out(file, from) {
        arrival = time + way.beats * beat_parts(file, from)
        best[way.to.name] = min(arrival, best.get(way.to.name) else arrival)
      }
    }
  }

  file.segments.filter(to => to.moods.has(mood)).filter_map(to => best.get(to.name)).min()
    else panic("every mood can be reached")
}

fn whole_samples(file: ScoreFile, segment: SegmentEntry, way: Way) -> Int {
  way.beats * 60_000 * file.sample_rate / segment.bpm.units
}

// Returns the fewest whole samples from each segment's downbeat to one in the mood.
pub fn times_to(file: ScoreFile, mood: Str) -> Map<Text, Int> {
  var times = Map.of(file.segments.filter(to => to.moods.has(mood)), to => (to.name, 0))
  for _ in file.segments {
    for from in file.segments {
      for way in ways_out(file, from) {
        time = whole_samples(file, from, way) + (times.get(way.to.name) else continue)
        times[from.name] = min(time, times.get(from.name) else time)
      }
    }
  }

  times
}

// Returns the segments from which the music could stay in the mood forever. A walk through more
// segments than the score has must have come round to one of them again.
pub fn endless_in(file: ScoreFile, mood: Str) -> List<Text> {
  suited = file.segments.filter(segment => segment.moods.has(mood))
  var names = suited.map(segment => segment.name)
  for _ in suited {
    names = suited
      .filter(segment => segment.exits.any(exit => exit.to.any(to => names.has(to))))
      .map(segment => segment.name)
  }

  names
}

fn keep_least(edit ways: List<Way>, measure: fn(Way) -> Int) {
  least = ways.map(way => measure(way)).min()
  ways.retain(way => measure(way) == least)
}

pub fn best_ways(
  file: ScoreFile,
  from: SegmentEntry,
  open: [Way],
  mood: Str,
  time_left: Map<Text, Int>,
) -> List<Way> {
  var ways = copy open
  if from.moods.has(mood) {
    endless = endless_in(file, mood)
    keep_least(edit ways, way => if endless.has(way.to.name) { 0 } else { 1 })
    keep_least(edit ways, way => if way.to.moods.has(mood) { 0 } else { 1 })
    keep_least(edit ways, way => -way.beats)
    keep_least(edit ways, way => time_left[way.to.name])
  } else {
    keep_least(edit ways, way => whole_samples(file, from, way) + time_left[way.to.name])
    keep_least(edit ways, way => way.beats)
  }

  keep_least(edit ways, way => if way.to.name == from.name { 1 } else { 0 })
  ways
}

// Returns the ways out of a voice that start nothing before this sample.
pub fn open_ways(file: ScoreFile, voice: Voice, free_from: Int) -> List<Way> {
  ways_out(file, voice.segment).filter(way => {
    exit = voice.downbeat + way.beats * beat_parts(file, voice.segment)
    exit / parts_per_sample(file) - way.to.lead_in_samples >= free_from
  })
}
