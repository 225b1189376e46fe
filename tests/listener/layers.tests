// Tests the layers' fades in the made-up games.

import ./confirming_model { counts_in, mood_at }
import ./recorder { Line, Recording, pacing_of, parts_per_sample, record }
import ./stay_model { decisions_in }
import /src/instructions { FadeLayer }

// Returns each bar line after the music's first sample, and the mood that its layers have to
// follow.
fn layer_moods(recording: Recording) -> List<(Line, Text)> {
  parts = parts_per_sample(recording.file)
  counts = counts_in(recording)
  decisions = decisions_in(recording)
  var moods = List<(Line, Text)>()
  for number, line in recording.lines() {
    if not line.is_bar or line.time / parts <= recording.answers[0].lookahead_end { continue }
    var mood = mood_at(counts, Int(line.time / parts))
    if decisions.last_where(decision => decision.first_beat <= number)?.stay is some(stay) {
      is_over = stay.end is some(end) and number >= end
      if not is_over and not pacing_of(recording.file, mood).urgent { mood = stay.mood }
    }

    moods.push((line, mood))
  }

  moods
}

test "on each bar line, the layers follow a staying mood, or else the one that counts" (seed: u64) {
  recording = record(seed)
  parts = parts_per_sample(recording.file)
  start = recording.answers[0].lookahead_end
  moods = layer_moods(recording)
  for layer in recording.file.layers {
    var is_on = recording.answers[0].report is :mood(mood) and layer.moods.has(mood)
    var expected = List<FadeLayer>()
    if is_on {
      expected.push(FadeLayer { at: start, samples: 0, layer: layer.name, is_on })
    }

    for (bar, bar_mood) in moods {
      at = Int(bar.time / parts)
      if layer.moods.has(bar_mood) == is_on { continue }
      is_on = not is_on
      samples = Int((bar.time + layer.fade_beats * bar.length) / parts) - at
      expected.push(FadeLayer { at, samples, layer: layer.name, is_on })
    }

    fades = recording.answers.flat_map(answer => answer.instructions).filter_map(instruction => {
      if instruction is :fade_layer(fade) and fade.layer == layer.name { fade } else { none }
    })

    expect fades == expected
  }
}
