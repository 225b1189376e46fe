// The inductions behind the laws about stays.

part of proved

// Each change uses up its beats of the stay, and hands on the rest.
proof fn a_stay_is_handed_on(
  timeline: Timeline,
  mood: Size,
  beats: Int,
  first: Pass,
  changes: [Change],
  last: Pass,
) {
  require mood < timeline.score.moods.size, is_chain(first, changes, last)
  require is_in_time(timeline.score, first), has_left(first, mood, beats), beats_in(changes) < beats
  require every change in changes {
    is_allowed(timeline.score, change)
      and can_stay(timeline, change, mood)
      and follows(timeline.score, timeline.wishes, change)
  }

  claim has_left(last, mood, beats - beats_in(changes))
  claim every change in changes {
    suits(timeline.score, change.to.segment, timeline.score.moods[mood])
  }

  if changes.last() is some(change) {
    a_stay_is_handed_on(timeline, mood, beats, first, changes[..changes.size - 1], change.from)
  }
}

spec fn has_left(pass: Pass, mood: Int, beats: Int) -> Bool {
  pass.stay is some(stay) and stay.mood == mood and stay.beats is some(left) and left == beats
}

// A change that isn't for the wish uses up either the way to the staying mood, or its beats.
proof fn held_changes_use_up_the_stay(
  score: Score,
  wish: Wish,
  staying: Size,
  first: Pass,
  changes: [Change],
  last: Pass,
) {
  require staying < score.moods.size, not changes.is_empty(), is_chain(first, changes, last)
  require changes[0].aim.mood == staying
  require every change in changes {
    is_allowed(score, change)
      and is_right(score, change, wish.mood, wish.since)
      and wish.since <= change.to.starts_at
      and change.aim.mood != wish.mood
  }

  spec mood = score.moods[staying]
  spec beats = beats_off_bridges(score, changes)
  spec samples = samples_on_bridges(score, changes[1..])

  claim beats < mood.pacing.stay_beats, samples <= mood.travel_times[changes[0].exit.to]
  claim if last.stay is some(stay) {
    stay.mood == staying and match stay.beats {
      some(left) => beats + left <= mood.pacing.stay_beats
      none => beats == 0
        and samples + mood.travel_times[last.segment] == mood.travel_times[changes[0].exit.to]
    }
  }

  if changes.size > 1 {
    spec change = changes[changes.size - 1]
    spec segment = score.segments[change.from.segment]
    held_changes_use_up_the_stay(
      score,
      wish,
      staying,
      first,
      changes[..changes.size - 1],
      change.from,
    )
    prove every exit in segment.exits { is_open(score, change.from, exit, wish.since) }
    if is_bridge(score, change.from.segment) {
      prove change.aim.mood == staying and change.aim.first_beat == 0
      prove not suits(score, change.from.segment, mood)
      prove every exit in segment.exits {
        samples_to(segment, change.exit) + mood.travel_times[last.segment]
          <= samples_to(segment, exit) + mood.travel_times[exit.to]
      }

      prove mood.travel_times[change.from.segment]
        == samples_to(segment, change.exit) + mood.travel_times[last.segment]
    }
  }
}
