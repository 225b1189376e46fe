// Chooses the way out of a pass. heading.stet says what a right choice is.

import random
import ./heading { is_as_good, is_best, is_open, is_right, is_right_aim }
import ./routes
import ./score { Exit, Mood, Score, Segment }
import ./stays { binding, next_stay }
import ./tempo { sample_at }
import ./timeline { Aim, Change, Pass, is_allowed, is_in_time }

// Returns the way out of a pass while this mood counts, if any starts nothing before `not_before`.
pub fn plan(score: Score, from: Pass, mood: Size, not_before: Size, seed: u64) -> Change? {
  proved require is_in_time(score, from), from.starts_at <= 1 << 52, mood < score.moods.size
  claim if result is some(change) {
    is_allowed(score, change) and change.from == from and change.to.starts_at >= not_before
  }

  claim if result is some(change) { is_right(score, change, mood, not_before) }
  claim (result is none) == every exit in score.segments[from.segment].exits {
    not is_open(score, from, exit, not_before)
  }

  aim = try aim_for(score, from, mood, not_before, seed)
  leave_by(score, from, aim, try best_exit(score, from, aim, not_before, seed))
}

fn aim_for(score: Score, from: Pass, mood: Size, not_before: Size, seed: u64) -> Aim? {
  proved require is_in_time(score, from), from.starts_at <= 1 << 52, mood < score.moods.size
  claim if result is some(aim) {
    aim.mood < score.moods.size and is_right_aim(score, from, aim, mood, not_before)
  }

  // A stay always leaves an exit open.
  claim every exit in score.segments[from.segment].exits {
    if is_open(score, from, exit, not_before) {
      result is some(aim) and any other in score.segments[from.segment].exits {
        other.beat >= aim.first_beat and is_open(score, from, other, not_before)
      }
    }
  }

  stay = binding(score, from.stay, mood) else return Aim { mood }
  staying = Aim { mood: stay.mood }
  end = stay.beats else return staying

  usual = try best_exit(score, from, staying, not_before, seed)
  if usual.beat >= end { return Aim { mood, first_beat: end } }
  if score.moods[stay.mood].is_suited_by(usual.to) { return staying }

  // The music has to leave the staying mood, which puts that off to its last exit. So the only
  // exits from this beat on are those on it.
  Aim { mood, first_beat: usual.beat }
}

fn best_exit(score: Score, from: Pass, aim: Aim, not_before: Size, seed: u64) -> Exit? {
  proved require is_in_time(score, from), from.starts_at <= 1 << 52, aim.mood < score.moods.size
  claim if result is some(exit) {
    score.segments[from.segment].exits.has(exit)
      and is_best(score, from, exit, aim.mood, aim.first_beat, not_before)
  }

  claim (result is none) == every exit in score.segments[from.segment].exits {
    exit.beat < aim.first_beat or not is_open(score, from, exit, not_before)
  }

  // Each exit gets the same lot whenever this pass is planned, so a mood that's reported and then
  // taken back leaves no trace.
  var lots = random.stream(seed, from.number)
  var best: (Rank, Exit)? = none
  segment = score.segments[from.segment]
  mood = score.moods[aim.mood]
  for done, exit in segment.exits {
    invariant if best is some((best_rank, chosen)) {
      best_rank.0 == preference(from.segment, segment, chosen, mood)
    }

    invariant every other in segment.exits[..done] {
      if other.beat >= aim.first_beat and is_open(score, from, other, not_before) {
        best is some((_, chosen)) and is_as_good(score, mood, from.segment, chosen, other)
      }
    }

    // Most exits lose on their rank, which is quicker to find than whether they're open.
    rank = (preference(from.segment, segment, exit, mood), lots.next())
    if best is some((best_rank, _)) and best_rank <= rank { continue }
    if exit.beat < aim.first_beat or start_after(score, from, exit) < not_before { continue }
    best = (rank, exit)
  }

  best.map(((_, exit)) => exit)
}

// What counts against an exit. The first field that tells two apart decides, for the lower.
data Preference is Ordered {
  // A segment that suits the mood stays in it forever if it can, or else for one more segment. It
  // plays as much of itself as that allows, and if it has to leave, comes back as soon as it can.
  is_dead_end: Bool = false,
  leaves_mood: Bool = false,
  earliness: Int = 0,
  time_away: Int = 0,
  // Any other segment arrives as soon as it can, and of equal routes takes the first to react.
  arrival: Int = 0,
  lateness: Int = 0,
  is_repeat: Bool,
}

// A lot decides between equal preferences.
type Rank = (Preference, u64)

fn preference(index: Size, segment: Segment, exit: Exit, mood: Mood) -> Preference {
  proved require index < mood.travel_times.size, exit.to < mood.travel_times.size
  proved require exit.to < mood.is_endless.size

  is_repeat = exit.to == index
  time_left = mood.travel_times[exit.to]
  if mood.is_suited_by(index) {
    Preference {
      is_dead_end: not mood.is_endless[exit.to],
      leaves_mood: not mood.is_suited_by(exit.to),
      earliness: -exit.beat,
      time_away: time_left,
      is_repeat,
    }
  } else {
    Preference {
      arrival: routes.time_to(segment, exit) + time_left,
      lateness: exit.beat,
      is_repeat,
    }
  }
}

// Returns the sample where the next segment's lead-in would begin.
fn start_after(score: Score, from: Pass, exit: Exit) -> Size {
  proved require is_in_time(score, from), from.starts_at <= 1 << 52
  proved require score.segments[from.segment].exits.has(exit)

  downbeat = from.downbeat + exit.beat * score.segments[from.segment].beat_length
  sample_at(downbeat) - score.segments[exit.to].lead_in
}

fn leave_by(score: Score, from: Pass, aim: Aim, exit: Exit) -> Change {
  proved require is_in_time(score, from), from.starts_at <= 1 << 52
  proved require score.segments[from.segment].exits.has(exit), aim.mood < score.moods.size
  claim is_allowed(score, result), result.from == from, result.aim == aim, result.exit == exit
  claim from.starts_at <= result.to.starts_at <= result.silent_at

  beat_length = score.segments[from.segment].beat_length
  downbeat = from.downbeat + exit.beat * beat_length
  to = Pass {
    number: from.number + 1,
    segment: exit.to,
    starts_at: start_after(score, from, exit),
    downbeat,
    beats_before: from.beats_before + exit.beat,
    stay: next_stay(score, from.segment, from.stay, exit, aim.mood),
  }

  Change { from, aim, exit, to, silent_at: sample_at(downbeat + exit.fade_beats * beat_length) }
}
