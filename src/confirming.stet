// Works out when a reported mood comes to count. It only reads the timeline, so a mood that's
// overtaken before then has no effect.

import ./beat_log { BeatLog }
import ./tempo { sample_at }
import ./timeline { PlanPosition, Timeline, plan_position }

// A mood that the game has stood by. Unless it's overtaken, it counts as if it were reported with
// the lookahead ending at `counts_at`.
pub data Standing { mood: Size, counts_at: PlanPosition }

// The mood begins to stand while the lookahead ends at `lookahead_end`. It ended at `reported_at`
// when the mood was reported, and any beats are counted from there.
pub spec fn begins_to_stand(
  standing: Standing,
  timeline: Timeline,
  lookahead_end: Int,
  reported_at: Int,
) -> Bool {
  timeline.score.moods.get(standing.mood) is some(mood)
    and if standing.mood == timeline.mood or mood.pacing.confirm_beats == 0 {
      standing.counts_at == lookahead_end
    } else {
      standing.counts_at >= reported_at
    }
}

// The beats can be counted ahead of time, since only another mood could change the plan, and that
// would cancel this one.
pub fn stand(
  timeline: Timeline,
  log: BeatLog,
  mood: Size,
  lookahead_end: PlanPosition,
  reported_at: PlanPosition,
) -> Standing {
  proved require mood < timeline.score.moods.size, log.is_from(timeline.score)
  claim result.mood == mood, begins_to_stand(result, timeline, lookahead_end, reported_at)

  beats = timeline.score.moods[mood].pacing.confirm_beats
  if mood == timeline.mood or beats == 0 { return Standing { mood, counts_at: lookahead_end } }

  var ahead = copy timeline, from = reported_at, counts_at = from
  for _ in 0..beats {
    _ = ahead.settle(from)
    ahead.promise(from)
    counts_at = plan_position(sample_at(log.next_beat(ahead, from).time))
    from = plan_position(counts_at + 1)
  }

  Standing { mood, counts_at }
}
