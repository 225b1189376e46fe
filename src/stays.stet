// Keeps the music to a mood, through the bridges that lead there and for some beats after.

import ./heading { is_bound, is_next_stay }
import ./score { BeatCount, Exit, Score }

// The mood that a pass keeps to. `beats` is how much of the stay is left at the pass's first
// downbeat. It's none on a bridge, where the stay is still to come.
pub data Stay { mood: Size, beats: BeatCount? }

// Returns the stay, if it comes before the mood that counts.
pub fn binding(score: Score, stay: Stay?, mood: Size) -> Stay? {
  proved require mood < score.moods.size
  claim result == if is_bound(score, stay, mood) { stay } else { none }

  if stay?.mood == mood or score.moods[mood].pacing.urgent { none } else { stay }
}

// Returns the stay that follows when the segment at `from` is left by this exit, heading for a
// mood.
pub fn next_stay(score: Score, from: Size, stay: Stay?, exit: Exit, mood: Size) -> Stay? {
  proved require from < score.segments.size, exit.to < score.segments.size, mood < score.moods.size
  claim is_next_stay(score, from, stay, exit, mood, result)

  goal = score.moods[mood]
  if BeatCount.of(goal.pacing.stay_beats) is some(beats) {
    if score.segments[exit.to].moods.is_empty() { return Stay { mood, beats: none } }
    if goal.is_suited_by(exit.to) and not goal.is_suited_by(from) { return Stay { mood, beats } }
  }

  // A loop doesn't end a stay, even if it's played for an urgent mood.
  old_stay = try stay
  goes_on = exit.to == from or (old_stay.mood == mood and goal.is_suited_by(exit.to))
  if not goes_on { return none }
  beats = old_stay.beats else return old_stay
  if exit.beat >= beats { return none }
  Stay { mood: old_stay.mood, beats: u8(Int(beats) - exit.beat) }
}
