// Works out which moods came to count in a game, and when.

import ../sessions { Answer }
import ./recorder { Recording, flourishes_in, pacing_of, parts_per_sample }

// A mood that came to count, and the furthest that any lookahead had reached at that moment.
pub data Count { mood: Text, promised: Int }

// Returns the range of calls around this one in which the lookahead's end doesn't move on.
fn standstill(recording: Recording, call: Int) -> (Int, Int) {
  var first = call, end = call + 1
  while first > 0 and recording.answers[first].reach == recording.answers[first - 1].lookahead_end {
    first -= 1
  }

  while end < recording.answers.size
      and recording.answers[end].reach == recording.answers[end - 1].lookahead_end {
    end += 1
  }

  (first, end)
}

// These calls are a standstill, up to its last mood. Of those that were reported with each length
// of lookahead, only the last has any effect, and a repeat doesn't restart the count.
fn timed_from(answers: [Answer]) -> Int {
  moods = answers.filter(answer => answer.report is :mood(_))
  var from = moods[moods.size - 1]
  for earlier in reverse moods {
    if earlier.lookahead_end == from.lookahead_end { continue }
    if earlier.report != from.report { break }
    from = earlier
  }

  from.lookahead_end
}

pub fn counts_in(recording: Recording) -> List<Count> {
  parts = parts_per_sample(recording.file)
  beats = recording.lines().map(line => Int(line.time / parts))
  :mood(opening) = recording.answers[0].report else panic("the music starts in a mood")
  var counts: List<Count> = [Count { mood: opening, promised: recording.answers[0].lookahead_end }]
  var cancel_by: Int? = none, reported_in = 0
  for i, answer in recording.answers {
    :mood(mood) = answer.report else continue
    (first, end) = standstill(recording, i)
    if recording.answers[i + 1..end].any(later => later.report is :mood(_)) { continue }

    // The last one is written down ahead of time, and struck out if it's cancelled.
    if counts.last()?.mood == mood { continue }
    if cancel_by.take() is some(moment)
        and recording.answers[reported_in + 1..i + 1].all(each => each.reach <= moment) {
      _ = counts.pop()
    }

    if counts.last()?.mood == mood { continue }

    lookahead_end = timed_from(recording.answers[first..i + 1])
    wait = beats
      .filter(beat => beat >= lookahead_end)
      .first_items(pacing_of(recording.file, mood).confirm_beats)
    cancel_by = wait.last()
    reported_in = i
    counts.push(Count { mood, promised: max(answer.promised, wait.last() else lookahead_end) })
  }

  counts
}

// Returns the last mood that counted in time for this sample.
pub fn mood_at(counts: [Count], sample: Int) -> Text {
  counts.last_where(count => count.promised <= sample)?.mood else panic("the music has begun")
}

// A mood, and the first sample where it could change the music.
pub data Wish { mood: Text, free_from: Int }

pub fn wishes_in(recording: Recording) -> List<Wish> {
  // It's too late for the lookahead, and for as long as a flourish has been promised.
  flourishes = recording.answers.flat_map(flourishes_in)
  counts_in(recording).map(count => {
    promised = flourishes.filter(played => played.at < count.promised)
    promised_until = promised.map(played => played.at + played.samples).max() else 0
    Wish { mood: count.mood, free_from: max(count.promised, promised_until) }
  })
}
