// Goes through the beats to come, if the music goes on as it's planned. It plays a copy of the
// timeline, so it decides nothing.

import ./beat_log { BeatLog }
import ./beats { Beat }
import ./tempo { sample_at }
import ./timeline { PlanPosition, Timeline, plan_position }

pub type BeatWalk {
  pub readonly ahead: Timeline,
  // The next beat is the first at or after this sample.
  pub readonly from: PlanPosition,
}

pub fn BeatWalk.new(take timeline: Timeline, from: PlanPosition) -> BeatWalk {
  BeatWalk { ahead: timeline, from }
}

// Returns the next beat and its sample. Only a walk that began before `promised` needs the log.
pub inline fn BeatWalk.next(edit self, log: BeatLog = BeatLog()) -> (Beat, PlanPosition) {
  proved require log.is_from(@ahead.score)
  claim old @from <= result.1 < @from, identical(@ahead.score, old @ahead.score)

  // The copy forgets its old passes as it gets new ones, which keeps each search short.
  if not @ahead.settle(@from).is_empty() { @ahead.promise(@from) }
  beat = log.next_beat(@ahead, @from)
  at = plan_position(sample_at(beat.time))
  @from = plan_position(at + 1)
  (beat, at)
}
