// Works out what each voice keeps to, and so which mood chooses the way out of it.

import ./confirming_model { Wish, wishes_in }
import ./recorder { Recording, Voice, Way, pacing_of }
import ./route_model { best_ways, open_ways, times_to }
import /src/score_file { ScoreFile }

// A staying mood, and the number of the played beat where its stay ends, once that has begun.
pub data Stay { mood: Text, end: Int? }

pub type Reason = no_stay | urgent | on_bridge | within_stay | after_stay | leaves_anyway

// What a voice keeps to, which mood chooses the way out of it, and among which ways.
pub data Decision { stay: Stay?, first_beat: Int, reason: Reason, mood: Text, ways: List<Way> }

fn decide(file: ScoreFile, voice: Voice, first_beat: Int, stay: Stay?, wish: Wish) -> Decision {
  open = open_ways(file, voice, wish.free_from)
  free = Decision { stay, first_beat, reason: :no_stay, mood: wish.mood, ways: open }
  staying = stay else return free
  if staying.mood == wish.mood { return free }
  if pacing_of(file, wish.mood).urgent { return Decision { ..free, reason: :urgent } }
  end = staying.end else return Decision { ..free, reason: :on_bridge, mood: staying.mood }

  usual = best_ways(file, voice.segment, open, staying.mood, times_to(file, staying.mood))[0]
  if first_beat + usual.beats >= end {
    Decision {
      ..free,
      reason: :after_stay,
      ways: open.filter(way => first_beat + way.beats >= end),
    }
  } else if usual.to.moods.has(staying.mood) {
    Decision { ..free, reason: :within_stay, mood: staying.mood }
  } else {
    Decision { ..free, reason: :leaves_anyway, ways: open.filter(way => way.beats == usual.beats) }
  }
}

// Returns a decision for each voice.
pub fn decisions_in(recording: Recording) -> List<Decision> {
  wishes = wishes_in(recording)
  var decisions = List<Decision>(), stay: Stay? = none, played = 0
  for i, from in recording.voices {
    left_at = recording.voices.get(i + 1)?.start.at else Int.max_value()
    wish = wishes.last_where(each => each.free_from <= left_at) else panic("none")
    decision = decide(recording.file, from, played, stay, wish)
    decisions.push(decision)
    to = recording.voices.get(i + 1)?.segment else break
    played += from.beats

    // A stay that's run out stays on the books, where it holds nothing back.
    if stay is some(was) and to.name != from.segment.name {
      if decision.mood != was.mood or not to.moods.has(was.mood) { stay = none }
    }

    mood = decision.mood
    beats = pacing_of(recording.file, mood).stay_beats
    if beats == 0 { continue }
    if to.moods.is_empty() { stay = Stay { mood, end: none } }
    if to.moods.has(mood) and not from.segment.moods.has(mood) {
      stay = Stay { mood, end: played + beats }
    }
  }

  decisions
}
