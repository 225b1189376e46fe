// The inductions behind the law about routes.

part of proved

proof fn travel_time_is_least(score: Score, from: Size, route: [Exit], mood: Size) {
  require from < score.segments.size, mood < score.moods.size
  claim if route_samples(score, from, route, score.moods[mood]) is some(samples) {
    score.moods[mood].travel_times[from] <= samples
  }

  if route.first() is some(exit) and score.segments[from].exits.has(exit) {
    travel_time_is_least(score, exit.to, route[1..], mood)
  }
}

// The time of arrival that the first change promises is kept by each one after it.
proof fn best_changes_lose_no_time(
  score: Score,
  wish: Wish,
  first: Pass,
  changes: [Change],
  last: Pass,
) {
  require wish.mood < score.moods.size, not changes.is_empty(), is_chain(first, changes, last)

  spec mood = score.moods[wish.mood]

  require every change in changes {
    is_allowed(score, change)
      and is_right(score, change, wish.mood, wish.since)
      and wish.since <= change.to.starts_at
      and not suits(score, change.from.segment, mood)
  }

  require changes[0].aim.mood == wish.mood

  claim not is_bound(score, last.stay, wish.mood)
  claim whole_samples(score, changes) + mood.travel_times[last.segment]
    == samples_to(score.segments[first.segment], changes[0].exit)
      + mood.travel_times[changes[0].exit.to]

  if changes.size > 1 {
    spec change = changes[changes.size - 1]
    spec segment = score.segments[change.from.segment]
    best_changes_lose_no_time(score, wish, first, changes[..changes.size - 1], change.from)
    prove every exit in segment.exits { is_open(score, change.from, exit, wish.since) }
    prove mood.travel_times[change.from.segment]
      == samples_to(segment, change.exit) + mood.travel_times[last.segment]
  }
}
