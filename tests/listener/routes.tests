// Tests which segments are heard in the made-up games.

import ./confirming_model { Wish, wishes_in }
import ./recorder { Recording, beat_parts, parts_per_sample, record, record_plain }
import ./route_model { best_ways, endless_in, soonest, times_to }
import ./stay_model { Reason, decisions_in }

// Returns how many times the music could have strayed, by a segment that suits the mood for now.
fn check_steady_moods(recording: Recording) -> Int {
  wishes = wishes_in(recording)
  decisions = decisions_in(recording)
  var steady: Wish? = none, dead_ends = 0
  for i, next in recording.voices[1..] {
    wish = wishes.last_where(each => each.free_from <= next.start.at) else panic("none")
    ways = decisions[i].ways.filter(way => way.to.moods.has(wish.mood))
    endless = endless_in(recording.file, wish.mood)
    if decisions[i].mood == wish.mood
        and recording.voices[i].segment.moods.has(wish.mood)
        and ways.any(way => endless.has(way.to.name)) {
      steady = wish
      dead_ends += ways.count(way => not endless.has(way.to.name))
    }

    if steady == wish { expect next.segment.moods.has(wish.mood) }
  }

  dead_ends
}

test "the music opens with the first segment that suits the first mood" (seed: u64) {
  recording = record(seed)
  :mood(mood) = recording.answers[0].report else panic("the music starts in a mood")
  expect recording.file.segments.first_where(segment => segment.moods.has(mood))?.name
    == recording.voices[0].segment.name
}

test "every change of segment is a best one for the mood that counts, as far as a stay allows" (
  seed: u64,
) {
  recording = record(seed)
  decisions = decisions_in(recording)
  file = recording.file
  times = Map.of(file.moods, mood => (copy mood, times_to(file, mood)))
  for i, next in recording.voices[1..] {
    from = recording.voices[i]
    decision = decisions[i]
    ways = best_ways(file, from.segment, decision.ways, decision.mood, times[decision.mood])
    expect ways.any(way => way.beats == from.beats and way.to.name == next.segment.name)
  }
}

test "the last mood is reached by the quickest route that was still open" (seed: u64) {
  recording = record(seed)
  parts = parts_per_sample(recording.file)
  Wish { mood, free_from } = wishes_in(recording).last() else panic("the music starts in a mood")
  expect recording.answers.last_where(answer => answer.report is :mood(_))?.report == :mood(mood)

  // The route begins where any stay lets the mood choose.
  decisions = decisions_in(recording)
  latest = recording.voices.find_last_where(voice => voice.start.at < free_from) else 0
  current = latest
    + (decisions[latest..].find_where(decision => decision.mood == mood)
      else panic("a stay never ends"))
  from = recording.voices[current]
  if from.segment.moods.has(mood) { return }

  best = decisions[current].ways
      .map(way => {
        exit = from.downbeat + way.beats * beat_parts(recording.file, from.segment)
        exit + soonest(recording.file, way.to, mood)
      })
      .min()
    else panic("there's always an exit left")

  // Routes are compared in whole samples, which can lose a part of one for each segment.
  hops = recording.voices[current..].find_where(voice => voice.segment.moods.has(mood))
    else panic("the mood is never reached")
  expect best <= recording.voices[current + hops].downbeat < best + hops * parts
}

test "while a mood counts, music with an open way to stay in it forever never leaves it" (
  seed: u64,
) {
  _ = check_steady_moods(record(seed))
}

test "the made-up games do have dead ends within a mood" {
  dead_ends = List.filled_by(200, seed => check_steady_moods(record_plain(u64(seed))))
  expect dead_ends.count(count => count > 0) >= 5
}

test "the made-up games do meet each rule about staying" {
  decisions =
    List.filled_by(100, seed => decisions_in(record_plain(u64(seed)))).flat_map(each => each)
  for reason in Reason.all { expect decisions.count(each => each.reason == reason) >= 5 }
}
