// Listens to what a mixer would play, and holds it against the composer's file.
//
// The models in this folder work out from such a recording what should have been heard, and the
// other files test the made-up games against them. They all work from the rules in README.md and
// NOTES.md, with exact fractions, and share no logic with the planner.

import ../sessions { Answer, Call, each_game, make_calls, make_score, play }
import /src/instructions { PlayFlourish, StartSegment, StopSegment }
import /src/score { Pacing }
import /src/score_file { ScoreFile, SegmentEntry }

// With this many parts in a sample, a beat at each of the score's tempos is a whole number of them.
pub fn parts_per_sample(file: ScoreFile) -> i128 {
  var parts = 1
  for segment in file.segments { parts *= segment.bpm.units / parts.gcd(segment.bpm.units) }
  parts
}

pub fn beat_parts(file: ScoreFile, segment: SegmentEntry) -> i128 {
  minute = parts_per_sample(file) * 60_000 * file.sample_rate
  expect minute % segment.bpm.units == 0
  minute / segment.bpm.units
}

pub data Way { beats: Int, to: SegmentEntry, fade_beats: Int }

pub fn ways_out(file: ScoreFile, segment: SegmentEntry) -> List<Way> {
  var ways = List<Way>()
  for exit in segment.exits {
    places = exit.after_bars.map(bars => Int(bars) * segment.beats_per_bar)
      + exit.after_beats.map(beats => Int(beats))
    for to in file.segments.filter(other => exit.to.has(other.name)) {
      for beats in places { ways.push(Way { beats, to, fade_beats: exit.fade_beats }) }
    }
  }

  ways
}

// `downbeat` is in parts. The last voice hasn't been stopped, so its length is the whole segment's.
pub data Voice {
  segment: SegmentEntry,
  start: StartSegment,
  downbeat: i128,
  beats: Int,
  silent_at: Int,
}

// A beat's time is in parts, and so is its length.
pub data Line { time: i128, length: i128, is_bar: Bool }

pub data Recording { file: ScoreFile, answers: List<Answer>, voices: List<Voice> }

pub fn record(seed: u64) -> Recording { record_calls(make_score(seed), each_game(seed), seed) }

// The lookahead never changes in this one.
pub fn record_plain(seed: u64) -> Recording {
  record_calls(make_score(seed), make_calls(seed), seed)
}

// Plays a game, and expects each change of segment to be exactly on an allowed exit.
pub fn record_calls(file: ScoreFile, calls: [Call], seed: u64) -> Recording {
  answers = play(file, calls, seed)
  parts = parts_per_sample(file)

  var starts = List<StartSegment>(), stops = List<StopSegment>()
  for instruction in answers.flat_map(answer => answer.instructions) {
    if instruction is :start_segment(start) { starts.push(start) }
    if instruction is :stop_segment(stop) { stops.push(stop) }
  }

  expect starts[0].at == answers[0].lookahead_end and stops.size == starts.size - 1
  var voices = List<Voice>(), downbeat = starts[0].downbeat * parts
  for i, start in starts {
    segment = file.segments.first_where(entry => entry.name == start.segment) else panic("unknown")
    expect start.voice == i and start.at == start.downbeat - segment.lead_in_samples
    expect start.stems.map(stem => (stem.layer, stem.clip))
      == segment.stems.map((layer, clip) => (copy layer, copy clip))
    ways = ways_out(file, segment)
    beat = beat_parts(file, segment)

    next = starts.get(i + 1) else {
      // The music hasn't run out.
      expect ways.any(way => {
        (downbeat + way.beats * beat) / parts - way.to.lead_in_samples
          >= answers[answers.size - 1].promised
      })

      beats = Int(segment.bars) * segment.beats_per_bar
      voices.push(Voice { segment, start, downbeat, beats, silent_at: Int.max_value() })
      break
    }

    way = ways.first_where(each => {
      each.to.name == next.segment and (downbeat + each.beats * beat) / parts == next.downbeat
    }) else panic("voice {i} isn't left by an exit")

    silent_at = Int((downbeat + (way.beats + way.fade_beats) * beat) / parts)
    expect stops[i]
      == StopSegment { at: next.downbeat, samples: silent_at - next.downbeat, voice: i }
    voices.push(Voice { segment, start, downbeat, beats: way.beats, silent_at })
    downbeat += way.beats * beat
  }

  Recording { file, answers, voices }
}

pub fn Recording.lines(self) -> List<Line> {
  @voices.flat_map(voice => {
    length = beat_parts(@file, voice.segment)
    List.filled_by(voice.beats, beat => Line {
      time: voice.downbeat + beat * length,
      length,
      is_bar: beat % voice.segment.beats_per_bar == 0,
    })
  })
}

pub fn pacing_of(file: ScoreFile, mood: Str) -> Pacing {
  file.pacing.first_where(entry => entry.mood == mood) else Pacing { mood }
}

pub fn flourishes_in(answer: Answer) -> List<PlayFlourish> {
  answer.instructions.filter_map(instruction => {
    if instruction is :play_flourish(played) { played } else { none }
  })
}
