// Takes a mood from its report to the moment when it counts. It only reads the timeline, so a mood
// that's overtaken before then has no effect.
//
// A report can be replaced for as long as the lookahead's end stands still. Once that moves on, the
// latest one begins to stand, and its moment is fixed. It counts when a call reaches past that.

import ./beat_log { BeatLog }
import ./beat_walk { BeatWalk }
import ./timeline { PlanPosition, Timeline }

// A mood, and where the lookahead ended when it was reported. Its beats are counted from there.
pub data Report { mood: Size, timed_from: PlanPosition }

// A mood that the game has stood by. Unless it's overtaken, it counts as if it were reported with
// the lookahead ending at `counts_at`.
pub data Standing { mood: Size, counts_at: PlanPosition }

pub type Confirming {
  pub readonly latest: Report,
  // The report that was the latest when the lookahead's end last moved, either way. A repeat goes
  // back to it, and so doesn't restart the count.
  kept: Report,
  pub readonly standing: Standing,
}

// A mood that's left standing is never kept waiting past its moment, and one that has yet to stand
// is never timed from inside the lookahead.
pub spec fn Confirming.is_up_to_date(self, timeline: Timeline, lookahead_end: Int) -> Bool {
  @standing.mood < timeline.score.moods.size
    and (@standing.mood == timeline.mood or @standing.counts_at >= lookahead_end)
    and @can_stand(@latest, timeline, lookahead_end)
    and @can_stand(@kept, timeline, lookahead_end)
}

spec fn Confirming.can_stand(self, report: Report, timeline: Timeline, lookahead_end: Int) -> Bool {
  report.mood < timeline.score.moods.size
    and (report.mood == @standing.mood or report.timed_from >= lookahead_end)
}

// The opening mood counts at once.
pub fn Confirming.new(mood: Size, lookahead_end: PlanPosition) -> Confirming {
  report = Report { mood, timed_from: lookahead_end }
  Confirming { latest: report, kept: report, standing: Standing { mood, counts_at: lookahead_end } }
}

pub fn Confirming.report(edit self, mood: Size, lookahead_end: PlanPosition) {
  @latest = if mood == @kept.mood { @kept } else { Report { mood, timed_from: lookahead_end } }
}

// The lookahead's end is moving back, which leaves the latest report with the timing that it has.
pub fn Confirming.end_moves_back(edit self) { @kept = @latest }

// The lookahead's end is moving on from `lookahead_end`, so the latest report stands.
pub fn Confirming.end_moves_on(
  edit self,
  timeline: Timeline,
  log: BeatLog,
  lookahead_end: PlanPosition,
) {
  proved require @latest.mood < timeline.score.moods.size, log.is_from(timeline.score)
  claim @latest == old @latest, @kept == @latest
  claim stands_by(old self, @standing, timeline, lookahead_end)

  @kept = @latest
  if @latest.mood != @standing.mood { @standing = stand(@latest, timeline, log, lookahead_end) }
}

// Returns the standing mood, if the music isn't heading for it yet, and it counts before `reach`.
pub fn Confirming.counting_before(self, timeline: Timeline, reach: PlanPosition) -> Standing? {
  if @standing.mood != timeline.mood and @standing.counts_at < reach { @standing } else { none }
}

// What has to be standing once the lookahead's end has moved on from `lookahead_end`.
pub spec fn stands_by(
  was: Confirming,
  standing: Standing,
  timeline: Timeline,
  lookahead_end: Int,
) -> Bool {
  if was.latest.mood == was.standing.mood { return standing == was.standing }
  begins_to_stand(standing, was.latest, timeline, lookahead_end)
}

spec fn begins_to_stand(
  standing: Standing,
  report: Report,
  timeline: Timeline,
  lookahead_end: Int,
) -> Bool {
  standing.mood == report.mood
    and timeline.score.moods.get(report.mood) is some(mood)
    and if report.mood == timeline.mood or mood.pacing.confirm_beats == 0 {
      standing.counts_at == lookahead_end
    } else {
      standing.counts_at >= report.timed_from
    }
}

// The beats can be counted ahead of time, since only another mood could change the plan, and that
// would cancel this one.
fn stand(
  report: Report,
  timeline: Timeline,
  log: BeatLog,
  lookahead_end: PlanPosition,
) -> Standing {
  proved require report.mood < timeline.score.moods.size, log.is_from(timeline.score)
  claim begins_to_stand(result, report, timeline, lookahead_end)

  mood = report.mood
  beats = timeline.score.moods[mood].pacing.confirm_beats
  if mood == timeline.mood or beats == 0 { return Standing { mood, counts_at: lookahead_end } }

  var walk = BeatWalk(timeline, report.timed_from), counts_at = report.timed_from
  for _ in 0..beats { counts_at = walk.next(log).1 }
  Standing { mood, counts_at }
}
