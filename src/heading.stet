// Where the music has to head, in the terms that the claims use. Nothing here is run.

import ./routes { samples_to }
import ./score { Exit, Mood, Score }
import ./tempo { ticks_per_sample }
import ./timeline { Change, Pass, is_in_time }

// A mood that came to count, and the first sample that wasn't yet final by then.
pub data Wish { mood: Size, since: Size }

// **Routes.** The change is a best one for the last mood that came in time for it. So a mood that
// was overtaken by then has no say in it.
pub spec fn follows(score: Score, wishes: [Wish], change: Change) -> Bool {
  wishes.last_where(wish => wish.since <= change.to.starts_at) is some(wish)
    and is_best(score, change, wish.mood, wish.since)
}

// Of the exits that start nothing before `since`, none is better for the mood than the change's.
pub spec fn is_best(score: Score, change: Change, mood: Int, since: Int) -> Bool {
  from = change.from
  is_in_time(score, from)
    and score.moods.get(mood) is some(goal)
    and every other in score.segments[from.segment].exits {
      if is_open(score, from, other, since) {
        is_as_good(score, goal, from.segment, change.exit, other)
      }
    }
}

// It isn't too late for the lead-in of the segment that the exit leads to.
pub spec fn is_open(score: Score, pass: Pass, exit: Exit, since: Int) -> Bool {
  score.segments.get(pass.segment) is some(segment)
    and score.segments.get(exit.to) is some(next)
    and (pass.downbeat + exit.beat * segment.beat_length) / ticks_per_sample - next.lead_in >= since
}

// Compares two exits of the segment at index `from`. The first rule that tells them apart decides.
pub spec fn is_as_good(score: Score, mood: Mood, from: Int, exit: Exit, other: Exit) -> Bool {
  segment = score.segments.get(from) else return false
  time_left = mood.travel_times.get(exit.to) else return false
  other_time_left = mood.travel_times.get(other.to) else return false

  if suits(score, from, mood) {
    stays = suits(score, exit.to, mood)
    if stays != suits(score, other.to, mood) { return stays }
    if exit.beat != other.beat { return exit.beat > other.beat }
    if time_left != other_time_left { return time_left < other_time_left }
  } else {
    arrival = samples_to(segment, exit) + time_left
    other_arrival = samples_to(segment, other) + other_time_left
    if arrival != other_arrival { return arrival < other_arrival }
    if exit.beat != other.beat { return exit.beat < other.beat }
  }

  exit.to != from or other.to == from
}

pub spec fn suits(score: Score, index: Int, mood: Mood) -> Bool {
  score.segments.get(index) is some(segment) and segment.moods.has(mood.name)
}
