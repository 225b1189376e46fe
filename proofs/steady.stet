// The induction behind the law about steady moods.

part of proved

// An endless segment has an exit to another, and all of its exits are open when it begins.
proof fn best_changes_stay_endless(
  score: Score,
  wish: Wish,
  first: Pass,
  changes: [Change],
  last: Pass,
) {
  require wish.mood < score.moods.size, not changes.is_empty(), is_chain(first, changes, last)

  spec mood = score.moods[wish.mood]

  require every change in changes {
    is_allowed(score, change)
      and is_right(score, change, wish.mood, wish.since)
      and wish.since <= change.to.starts_at
  }

  require changes[0].aim.mood == wish.mood, mood.is_endless[changes[0].to.segment]

  claim not is_bound(score, last.stay, wish.mood)
  claim every change in changes { mood.is_endless[change.to.segment] }

  if changes.size > 1 {
    spec change = changes[changes.size - 1]
    spec segment = score.segments[change.from.segment]
    best_changes_stay_endless(score, wish, first, changes[..changes.size - 1], change.from)
    prove every exit in segment.exits { is_open(score, change.from, exit, wish.since) }
  }
}
