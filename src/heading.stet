// Where the music has to head, in the terms that the claims use. Nothing here is run.

import ./routes { samples_to }
import ./score { Exit, Mood, Score }
import ./stays { Stay }
import ./tempo { ticks_per_sample }
import ./timeline { Aim, Change, Pass, is_in_time }

// A mood that came to count, and the first sample that wasn't yet final by then.
pub data Wish { mood: Size, since: Size }

// **Routes.** The change is right for the last mood that counted in time for it. So a mood that was
// overtaken by then has no say in it.
pub spec fn follows(score: Score, wishes: [Wish], change: Change) -> Bool {
  wishes.last_where(wish => wish.since <= change.to.starts_at) is some(wish)
    and is_right(score, change, wish.mood, wish.since)
}

pub spec fn is_right(score: Score, change: Change, mood: Int, since: Int) -> Bool {
  is_right_aim(score, change.from, change.aim, mood, since)
    and is_best(score, change.from, change.exit, change.aim.mood, change.aim.first_beat, since)
}

// Up to a pass's start, it makes no difference when its exit is chosen, since all of them are open.
pub proof fn may_be_planned_early(score: Score, change: Change, mood: Int, since: Int) {
  require is_right(score, change, mood, change.from.starts_at), since <= change.from.starts_at
  claim is_right(score, change, mood, since)
}

// **Staying.** Which mood chooses the way out of a pass while `mood` counts, and from which beat
// on.
pub spec fn is_right_aim(score: Score, pass: Pass, aim: Aim, mood: Int, since: Int) -> Bool {
  if not is_bound(score, pass.stay, mood) { return aim.mood == mood and aim.first_beat == 0 }

  stay = pass.stay else return false
  end = stay.beats else return aim.mood == stay.mood and aim.first_beat == 0
  score.segments.get(pass.segment) is some(segment)
    and score.moods.get(stay.mood) is some(staying)
    and any usual in segment.exits {
      is_best(score, pass, usual, stay.mood, 0, since)
        and if usual.beat >= end {
          aim.mood == mood and aim.first_beat == end
        } else if suits(score, usual.to, staying) {
          aim.mood == stay.mood and aim.first_beat == 0
        } else {
          aim.mood == mood and aim.first_beat == usual.beat and every later in segment.exits {
            if later.beat > usual.beat { not is_open(score, pass, later, since) }
          }
        }
    }
}

// Another mood is staying, and the one that counts isn't urgent.
pub spec fn is_bound(score: Score, stay: Stay?, mood: Int) -> Bool {
  stay is some(staying)
    and staying.mood != mood
    and score.moods.get(mood) is some(counting)
    and not counting.pacing.urgent
}

// **Staying.** What `next` has to be, when the segment at `from` is left on the way to a mood.
pub spec fn is_next_stay(
  score: Score,
  from: Int,
  stay: Stay?,
  exit: Exit,
  mood: Int,
  next: Stay?,
) -> Bool {
  goal = score.moods.get(mood) else return false
  beats = goal.pacing.stay_beats
  if beats > 0 and is_bridge(score, exit.to) {
    next is some(new) and new.mood == mood and new.beats is none
  } else if beats > 0 and suits(score, exit.to, goal) and not suits(score, from, goal) {
    next is some(new) and new.mood == mood and new.beats is some(left) and left == beats
  } else if stay is some(was)
      and (exit.to == from or (was.mood == mood and suits(score, exit.to, goal))) {
    end = was.beats else return next == stay
    if exit.beat >= end { return next is none }
    next is some(new)
      and new.mood == was.mood
      and new.beats is some(left)
      and left == end - exit.beat
  } else {
    next is none
  }
}

// A pass only keeps to a mood that has a stay, and only on a bridge or in a segment that suits it.
pub spec fn may_stay(score: Score, pass: Pass) -> Bool {
  stay = pass.stay else return true
  score.moods.get(stay.mood) is some(mood) and mood.pacing.stay_beats > 0 and match stay.beats {
    some(beats) => beats <= mood.pacing.stay_beats and suits(score, pass.segment, mood)
    none => is_bridge(score, pass.segment)
  }
}

// Of the exits from `first_beat` on that start nothing before `since`, this is a best one for the
// mood.
pub spec fn is_best(
  score: Score,
  from: Pass,
  exit: Exit,
  mood: Int,
  first_beat: Int,
  since: Int,
) -> Bool {
  is_in_time(score, from)
    and score.moods.get(mood) is some(goal)
    and exit.beat >= first_beat
    and is_open(score, from, exit, since)
    and every other in score.segments[from.segment].exits {
      if other.beat >= first_beat and is_open(score, from, other, since) {
        is_as_good(score, goal, from.segment, exit, other)
      }
    }
}

// It isn't too late for the lead-in of the segment that the exit leads to.
pub spec fn is_open(score: Score, pass: Pass, exit: Exit, since: Int) -> Bool {
  score.segments.get(pass.segment) is some(segment)
    and score.segments.get(exit.to) is some(next)
    and (pass.downbeat + exit.beat * segment.beat_length) / ticks_per_sample - next.lead_in >= since
}

// Compares two exits of the segment at index `from`. The first rule that tells them apart decides.
pub spec fn is_as_good(score: Score, mood: Mood, from: Int, exit: Exit, other: Exit) -> Bool {
  segment = score.segments.get(from) else return false
  time_left = mood.travel_times.get(exit.to) else return false
  other_time_left = mood.travel_times.get(other.to) else return false

  if suits(score, from, mood) {
    stays_forever = mood.is_endless.get(exit.to) == true
    if stays_forever != (mood.is_endless.get(other.to) == true) { return stays_forever }
    stays = suits(score, exit.to, mood)
    if stays != suits(score, other.to, mood) { return stays }
    if exit.beat != other.beat { return exit.beat > other.beat }
    if time_left != other_time_left { return time_left < other_time_left }
  } else {
    arrival = samples_to(segment, exit) + time_left
    other_arrival = samples_to(segment, other) + other_time_left
    if arrival != other_arrival { return arrival < other_arrival }
    if exit.beat != other.beat { return exit.beat < other.beat }
  }

  exit.to != from or other.to == from
}

pub spec fn suits(score: Score, index: Int, mood: Mood) -> Bool {
  score.segments.get(index) is some(segment) and segment.moods.has(mood.name)
}

pub spec fn is_bridge(score: Score, index: Int) -> Bool {
  score.segments.get(index) is some(segment) and segment.moods.is_empty()
}
