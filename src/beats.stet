// Finds the beats and bar lines of the music as it's planned.

import ./score { Grid, Score }
import ./tempo { BeatLength, Ticks, ticks_per_sample }
import ./timeline { Change, PlanPosition, Timeline, is_allowed }

// Beats are numbered from 0, through all the passes that are played.
pub data Beat { number: Size, time: Ticks, length: BeatLength, starts_bar: Bool }

// Returns the first beat at or after a position. One that's before `settled` is final.
pub fn next_beat(timeline: Timeline, from: PlanPosition) -> Beat {
  require from <= timeline.settled
  claim from * ticks_per_sample <= result.time < (1 << 54) * ticks_per_sample

  for change in timeline.recent {
    if beat_before_exit(timeline.score, change, from, :beat) is some(beat) { return beat }
  }

  if beat_before_exit(timeline.score, timeline.planned, from, :beat) is some(beat) { return beat }
  next = timeline.planned.to
  Beat {
    number: next.beats_before,
    time: next.downbeat,
    length: timeline.score.segments[next.segment].beat_length,
    starts_bar: true,
  }
}

// Looks only in the pass that the change leaves, from its beat `earliest` on. The beat at the exit
// belongs to the next one.
pub fn beat_before_exit(
  score: Score,
  change: Change,
  from: PlanPosition,
  grid: Grid,
  earliest: u8 = 0,
) -> Beat? {
  proved require is_allowed(score, change)
  claim if result is some(beat) { from * ticks_per_sample <= beat.time < change.to.downbeat }

  segment = score.segments[change.from.segment]
  wait = max(from * ticks_per_sample - change.from.downbeat, 0)
  first = max(Int((wait + segment.beat_length - 1) / segment.beat_length), Int(earliest))
  if first >= change.exit.beat { return none }
  count = match grid {
    :beat => first
    :bar => first.round_up(segment.beats_per_bar)
  }

  if count >= change.exit.beat { return none }
  Beat {
    number: change.from.beats_before + count,
    time: change.from.downbeat + count * segment.beat_length,
    length: segment.beat_length,
    starts_bar: count % segment.beats_per_bar == 0,
  }
}
