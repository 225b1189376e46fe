// Brings extra instruments in and out as the mood changes.

import ./beats { Beat, beat_before_exit }
import ./instructions { FadeLayer, Instruction }
import ./score { Layer, Score }
import ./stays { binding }
import ./tempo { sample_at, ticks_per_sample }
import ./timeline { Change, PlanPosition, Timeline, is_allowed }

// Turns on the layers of the mood that the music starts in, with no fade.
pub fn switch_on(layers: [Layer], mood: Str, at: Int) -> List<Instruction> {
  spec wanted = layers.filter(layer => layer.moods.has(mood))
  claim result.size == wanted.size
    and every i, layer in wanted { is_fade(result[i], layer, mood, at, at) }

  layers
    .filter(layer => layer.moods.has(mood))
    .map(layer => :fade_layer(FadeLayer { at, samples: 0, layer: layer.name, is_on: true }))
}

// Says whether any pass that's still heard keeps to a mood other than the one that counts.
pub fn is_held_back(timeline: Timeline) -> Bool {
  binding(timeline.score, timeline.planned.from.stay, timeline.mood) is not none
    or timeline.recent.any(
      change => binding(timeline.score, change.from.stay, timeline.mood) is not none
    )
}

// A bar line, and the mood that the layers follow from there on.
pub data BarMood { bar: Beat, mood: Size }

// Returns the bar lines in this stretch where the layers may have to change, in order. Those are
// each pass's first, and its first after a stay.
pub fn bar_moods(timeline: Timeline, from: PlanPosition, until: PlanPosition) -> List<BarMood> {
  require until <= timeline.settled
  claim every each in result {
    each.mood < timeline.score.moods.size
      and from * ticks_per_sample <= each.bar.time < until * ticks_per_sample
  }

  var bars = List<BarMood>()
  for change in timeline.recent {
    bars += bar_moods_before_exit(timeline.score, change, from, timeline.mood)
  }

  bars += bar_moods_before_exit(timeline.score, timeline.planned, from, timeline.mood)
  bars.filter(each => sample_at(each.bar.time) < until)
}

fn bar_moods_before_exit(
  score: Score,
  change: Change,
  from: PlanPosition,
  mood: Size,
) -> List<BarMood> {
  proved require is_allowed(score, change), mood < score.moods.size
  claim every each in result {
    each.mood < score.moods.size and from * ticks_per_sample <= each.bar.time
  }

  first = beat_before_exit(score, change, from, :bar) else return []
  stay = binding(score, change.from.stay, mood) else return [BarMood { bar: first, mood }]
  staying = BarMood { bar: first, mood: stay.mood }
  end = stay.beats else return [staying]
  if first.number >= change.from.beats_before + end { return [BarMood { bar: first, mood }] }

  after = beat_before_exit(score, change, from, :bar, earliest: end) else return [staying]
  [staying, BarMood { bar: after, mood }]
}

// Fades each layer that belongs to just one of the two moods, beginning on the beat.
pub fn fade(layers: [Layer], old_mood: Str, new_mood: Str, beat: Beat) -> List<Instruction> {
  proved require beat.time < (1 << 54) * ticks_per_sample
  claim every instruction in result {
    instruction is :fade_layer(fade) and fade.at == beat.time / ticks_per_sample
  }

  spec changed = layers.filter(layer => layer.moods.has(old_mood) != layer.moods.has(new_mood))
  claim result.size == changed.size and every i, layer in changed {
    end = beat.time + layer.fade_beats * beat.length
    is_fade(result[i], layer, new_mood, beat.time / ticks_per_sample, end / ticks_per_sample)
  }

  at = sample_at(beat.time)
  var fades = List<Instruction>()
  for layer in layers {
    is_on = layer.moods.has(new_mood)
    if is_on == layer.moods.has(old_mood) { continue }
    samples = sample_at(beat.time + layer.fade_beats * beat.length) - at
    fades.push(:fade_layer(FadeLayer { at, samples, layer: layer.name, is_on }))
  }

  fades
}

// The instruction takes the layer to where the mood wants it, between these two samples.
pub spec fn is_fade(
  instruction: Instruction,
  layer: Layer,
  mood: Str,
  from: Int,
  until: Int,
) -> Bool {
  instruction is :fade_layer(fade)
    and fade.layer == layer.name
    and fade.is_on == layer.moods.has(mood)
    and fade.at == from
    and fade.at + fade.samples == until
}
