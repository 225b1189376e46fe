// The inductions behind the laws about drift.

part of proved

proof fn beats_add_up(score: Score, first: Pass, changes: [Change], last: Pass, length: Int) {
  require is_chain(first, changes, last)
  require every change in changes {
    is_allowed(score, change) and score.segments[change.from.segment].beat_length == length
  }

  claim last.downbeat == first.downbeat + beats_in(changes) * length

  if changes.last() is some(change) {
    beats_add_up(score, first, changes[..changes.size - 1], change.from, length)
  }
}

proof fn each_beat_adds_under_a_tick(
  file: ScoreFile,
  score: Score,
  first: Pass,
  changes: [Change],
  last: Pass,
) {
  require is_as_written(file, score), is_chain(first, changes, last)
  require every change in changes { is_allowed(score, change) }

  spec exact = exact_samples(file, changes)
  spec ticks = last.downbeat - first.downbeat

  claim 0 <= ticks * exact.bottom - exact.top * ticks_per_sample <= beats_in(changes) * exact.bottom
  claim beats_in(changes) * 60 * ticks_per_sample <= ticks

  if changes.last() is some(change) {
    spec earlier = changes[..changes.size - 1]
    each_beat_adds_under_a_tick(file, score, first, earlier, change.from)
    spec before = exact_samples(file, earlier)
    spec units = file.segments[change.from.segment].bpm.units
    spec length = score.segments[change.from.segment].beat_length
    spec old_excess =
      (change.from.downbeat - first.downbeat) * before.bottom - before.top * ticks_per_sample
    spec beat_excess = length * units - 60_000 * file.sample_rate * ticks_per_sample

    // Each new beat is under a tick too long.
    prove 0 <= beat_excess < units
    prove beats_in(changes) == beats_in(earlier) + change.exit.beat
    prove exact.bottom == before.bottom * units
    prove ticks * exact.bottom - exact.top * ticks_per_sample
      == old_excess * units + beat_excess * change.exit.beat * before.bottom

    // So was each earlier one.
    prove 0 <= old_excess * units <= beats_in(earlier) * before.bottom * units
    prove 0
      <= beat_excess * change.exit.beat * before.bottom
      <= units * change.exit.beat * before.bottom
  }
}
