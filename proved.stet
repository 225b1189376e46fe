// Laws about a whole piece of music, which follow from the claims about each call. Nothing here is
// run.

part proofs/drift, proofs/quickest, proofs/staying, proofs/steady

import ./src/as_written { is_as_written }
import ./src/heading { Wish, follows, is_bound, is_bridge, is_open, is_right, suits }
import ./src/routes { is_circuit, samples_to }
import ./src/score { Exit, Mood, Score }
import ./src/score_file { ScoreFile }
import ./src/tempo { Bpm, beat_length, beats_never_drift, is_beat_length, ticks_per_sample }
import ./src/timeline { Change, Pass, Timeline, is_allowed, is_chain, is_in_time }

// **No drift.** While the tempo doesn't change, each downbeat is on the very sample that exact
// fractions give, for a trillion beats.
pub proof fn one_tempo_is_exact(file: ScoreFile, timeline: Timeline, count: Size, bpm: Bpm) {
  require is_as_written(file, timeline.score), 1 <= count <= timeline.history.size

  spec changes = timeline.history[..count]

  require every change in changes { file.segments[change.from.segment].bpm == bpm }
  require beats_in(changes) <= 1 << 40

  claim changes[count - 1].to.downbeat / ticks_per_sample
    == timeline.opening.downbeat / ticks_per_sample
      + beats_in(changes) * 60_000 * file.sample_rate / bpm.units

  spec length = beat_length(file.sample_rate, bpm)
  prove every change in changes {
    timeline.score.segments[change.from.segment].beat_length == length
  }

  beats_add_up(timeline.score, timeline.opening, changes, changes[count - 1].to, length)
  beats_never_drift(
    file.sample_rate,
    bpm,
    timeline.opening.downbeat / ticks_per_sample,
    beats_in(changes),
  )
}

// **No drift.** Through any changes of tempo, and however long the music plays, a downbeat is never
// before its exact moment, or as much as a 100,000th of a sample after it.
pub proof fn mixed_tempos_stay_close(file: ScoreFile, timeline: Timeline, count: Size) {
  require is_as_written(file, timeline.score), 1 <= count <= timeline.history.size

  spec changes = timeline.history[..count]
  spec exact = exact_samples(file, changes)
  spec ticks = changes[count - 1].to.downbeat - timeline.opening.downbeat

  claim 0
    <= (ticks * exact.bottom - exact.top * ticks_per_sample) * 100_000
    < ticks_per_sample * exact.bottom

  each_beat_adds_under_a_tick(
    file,
    timeline.score,
    timeline.opening,
    changes,
    changes[count - 1].to,
  )
  prove beats_in(changes) * 100_000 < ticks_per_sample
}

pub spec fn beats_in(changes: [Change]) -> Int { changes.sum(change => change.exit.beat) }

pub spec data Fraction { top: Int, bottom: Int }

// Returns the true length of the passes that these changes end, from the file alone.
pub spec fn exact_samples(file: ScoreFile, changes: [Change]) -> Fraction {
  claim result.bottom >= 1

  last = changes.last() else return Fraction { top: 0, bottom: 1 }
  before = exact_samples(file, changes[..changes.size - 1])
  entry = file.segments.get(last.from.segment) else return before
  Fraction {
    top: before.top * entry.bpm.units + last.exit.beat * 60_000 * file.sample_rate * before.bottom,
    bottom: before.bottom * entry.bpm.units,
  }
}

// **Routes.** Take any run of changes that one mood was the last to count in time for, all of them
// out of segments that don't suit it, from the first that a stay lets it choose. They take no
// longer than any route to the mood that it wasn't too late for, and that the stay leaves open. So
// the music does get there, and no other way is quicker.
pub proof fn no_route_is_quicker(
  timeline: Timeline,
  wish: Wish,
  start: Size,
  end: Size,
  route: [Exit],
) {
  require start < end <= timeline.history.size, wish.mood < timeline.score.moods.size

  spec score = timeline.score
  spec mood = score.moods[wish.mood]
  spec changes = timeline.history[start..end]

  require every change in changes {
    timeline.wishes.last_where(each => each.since <= change.to.starts_at) == wish
      and not suits(score, change.from.segment, mood)
  }

  spec first = changes[0].from

  require changes[0].aim.mood == wish.mood
  require route.first() is some(exit)
    and is_open(score, first, exit, wish.since)
    and exit.beat >= changes[0].aim.first_beat

  claim if route_samples(score, first.segment, route, mood) is some(other) {
    whole_samples(score, changes) <= other
  }

  prove every change in changes { is_right(score, change, wish.mood, wish.since) }
  best_changes_lose_no_time(score, wish, first, changes, changes[changes.size - 1].to)
  travel_time_is_least(score, route[0].to, route[1..], wish.mood)
}

// Returns how long these exits take from the segment at `from`, if they're a route to the mood.
pub spec fn route_samples(score: Score, from: Int, route: [Exit], mood: Mood) -> Int? {
  exit = route.first() else return if suits(score, from, mood) { 0 } else { none }
  segment = try score.segments.get(from)
  if not segment.exits.has(exit) { return none }
  samples_to(segment, exit) + (try route_samples(score, exit.to, route[1..], mood))
}

// Returns the length of the passes that these changes end, with each one rounded down.
pub spec fn whole_samples(score: Score, changes: [Change]) -> Int {
  changes.sum(change => {
    score.segments.get(change.from.segment).map(segment => samples_to(segment, change.exit)) else 0
  })
}

// **Steady moods.** Take any run of changes that one mood was the last to count in time for, from
// one that a stay lets it choose. If that one is out of a segment that suits the mood, and had an
// open way to stay in it forever, then every one of them stays in it.
pub proof fn no_steady_mood_is_left(
  timeline: Timeline,
  wish: Wish,
  start: Size,
  end: Size,
  circuit: Set<Int>,
) {
  require start < end <= timeline.history.size, wish.mood < timeline.score.moods.size

  spec score = timeline.score
  spec mood = score.moods[wish.mood]
  spec changes = timeline.history[start..end]

  require every change in changes {
    timeline.wishes.last_where(each => each.since <= change.to.starts_at) == wish
  }

  spec first = changes[0].from

  require changes[0].aim.mood == wish.mood, suits(score, first.segment, mood)
  require is_circuit(score.segments, mood.name, circuit)
  require any exit in score.segments[first.segment].exits {
    is_open(score, first, exit, wish.since)
      and exit.beat >= changes[0].aim.first_beat
      and circuit.has(exit.to)
  }

  claim every change in changes { suits(score, change.to.segment, mood) }

  prove every change in changes { is_right(score, change, wish.mood, wish.since) }
  best_changes_stay_endless(score, wish, first, changes, changes[changes.size - 1].to)
}

// **Staying.** Say the music arrives in the mood that it was heading for. Until that mood's
// `stay_beats` have been played, every segment suits it, unless an urgent mood counts or no exit is
// left that stays in it.
pub proof fn no_stay_is_cut_short(timeline: Timeline, arrival: Size, end: Size) {
  require arrival < end <= timeline.history.size

  spec score = timeline.score
  spec entry = timeline.history[arrival]
  spec mood = score.moods[entry.aim.mood]
  spec changes = timeline.history[arrival + 1..end]

  require not suits(score, entry.from.segment, mood), suits(score, entry.to.segment, mood)
  require beats_in(changes) < mood.pacing.stay_beats
  require every change in changes { can_stay(timeline, change, entry.aim.mood) }

  claim every change in changes { suits(score, change.to.segment, mood) }

  a_stay_is_handed_on(
    timeline,
    entry.aim.mood,
    mood.pacing.stay_beats,
    entry.to,
    changes,
    timeline.history[end - 1].to,
  )
}

// When this change was decided, no other mood that's urgent counted, and it wasn't too late for
// some exit to a segment that suits the mood.
pub spec fn can_stay(timeline: Timeline, change: Change, mood: Int) -> Bool {
  score = timeline.score
  timeline.wishes.last_where(each => each.since <= change.to.starts_at) is some(wish)
    and score.moods.get(wish.mood) is some(counting)
    and (wish.mood == mood or not counting.pacing.urgent)
    and score.moods.get(mood) is some(staying)
    and score.segments.get(change.from.segment) is some(segment)
    and any exit in segment.exits {
      is_open(score, change.from, exit, wish.since) and suits(score, exit.to, staying)
    }
}

// **Staying.** Take any run of changes that one mood was the last to count in time for, none of
// them chosen for it. They take no more than the quickest way to one staying mood, and then fewer
// beats than its stay. So a mood that's left standing gets its turn, and `no_route_is_quicker`
// takes over.
pub proof fn every_stay_ends(timeline: Timeline, wish: Wish, start: Size, end: Size) {
  require start < end <= timeline.history.size

  spec score = timeline.score
  spec changes = timeline.history[start..end]
  spec staying = score.moods[changes[0].aim.mood]

  require every change in changes {
    timeline.wishes.last_where(each => each.since <= change.to.starts_at) == wish
      and change.aim.mood != wish.mood
  }

  claim samples_on_bridges(score, changes[1..]) <= staying.travel_times[changes[0].exit.to]
  claim beats_off_bridges(score, changes) < staying.pacing.stay_beats

  held_changes_use_up_the_stay(
    score,
    wish,
    changes[0].aim.mood,
    changes[0].from,
    changes,
    changes[changes.size - 1].to,
  )
}

pub spec fn samples_on_bridges(score: Score, changes: [Change]) -> Int {
  changes.sum(change => {
    if score.segments.get(change.from.segment) is some(segment) and segment.moods.is_empty() {
      samples_to(segment, change.exit)
    } else {
      0
    }
  })
}

pub spec fn beats_off_bridges(score: Score, changes: [Change]) -> Int {
  changes.sum(change => if is_bridge(score, change.from.segment) { 0 } else { change.exit.beat })
}
