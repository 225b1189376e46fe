// Says whether a stretch of the music is all in one key, as it has to be under a flourish.

import ./score { Score }
import ./timeline { Change, Pass, Timeline, is_allowed }

// A stretch of samples in which nothing but one key may be heard.
pub data Hold { key: Text, from: Size, until: Size }

// The pass that this change ends is in the held key, if any of it is heard during the hold.
pub spec fn respects(score: Score, change: Change, hold: Hold) -> Bool {
  if change.from.starts_at < hold.until and hold.from < change.silent_at {
    has_key(score, change.from, hold.key)
  }
}

pub spec fn has_key(score: Score, pass: Pass, key: Str) -> Bool {
  score.segments.get(pass.segment) is some(segment) and segment.key == key
}

// Says whether the music that's planned stays in the key throughout the hold.
pub fn can_hold(timeline: Timeline, hold: Hold) -> Bool {
  require timeline.promised <= hold.from < hold.until <= 1 << 52

  var draft = copy timeline
  _ = draft.settle(hold.until)
  stays_in_key(draft, hold)
}

// Looks only at the passes that are final, so the timeline has to be settled to the hold's end.
pub fn stays_in_key(timeline: Timeline, hold: Hold) -> Bool {
  not clashes(timeline.score, timeline.planned, hold)
    and not timeline.recent.any(change => clashes(timeline.score, change, hold))
}

fn clashes(score: Score, change: Change, hold: Hold) -> Bool {
  proved require is_allowed(score, change)
  claim result == not respects(score, change, hold)

  is_heard = change.from.starts_at < hold.until and hold.from < change.silent_at
  is_heard and score.segments[change.from.segment].key != hold.key
}
