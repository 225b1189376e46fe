// Remembers the beats from the game's position on. The timeline forgets those that the lookahead
// has taken in, but once it shrinks, a report's beats are counted from among them.
//
// This is kept apart from the timeline, which is copied to look ahead, so that a long lookahead
// doesn't slow that down.

import ./beats { Beat, beat_before_exit, next_beat }
import ./score { Score }
import ./tempo { sample_at }
import ./timeline { Change, PlanPosition, Timeline, is_allowed }

pub type BeatLog {
  // The final changes whose exits are still to be played, in order.
  changes: Deque<Change> = Deque(),
}

pub fn BeatLog.new() -> BeatLog { BeatLog {} }

pub spec fn BeatLog.is_from(self, score: Score) -> Bool {
  every change in @changes { is_allowed(score, change) }
}

// This has to be called before the timeline forgets anything.
pub fn BeatLog.catch_up(edit self, timeline: Timeline, position: Size) {
  proved require @is_from(timeline.score)
  claim terminates
  claim @is_from(timeline.score)

  while @changes.first() is some(change) and is_played(change, position) { @changes.pop_front() }

  for change in timeline.recent {
    is_known = @changes.last() is some(last) and change.to.number <= last.to.number
    if not is_known and not is_played(change, position) { @changes.push_back(change) }
  }
}

fn is_played(change: Change, position: Size) -> Bool { sample_at(change.to.downbeat) <= position }

// Returns the first beat at or after a sample, which may be any from the game's position on.
pub fn BeatLog.next_beat(self, timeline: Timeline, from: PlanPosition) -> Beat {
  proved require @is_from(timeline.score), from <= timeline.settled
  claim sample_at(result.time) >= from

  score = timeline.score
  index =
    @changes.size.partition_point(i => beat_before_exit(score, @changes[i], from, :beat) is none)
  if index < @changes.size and beat_before_exit(score, @changes[index], from, :beat) is some(beat) {
    return beat
  }

  next_beat(timeline, from)
}
