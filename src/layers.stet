// Brings extra instruments in and out as the mood changes.

import ./instructions { FadeLayer, Instruction }
import ./score { Layer }
import ./tempo { sample_at, ticks_per_sample }
import ./timeline { Beat }

// Turns on the layers of the mood that the music starts in, with no fade.
pub fn switch_on(layers: [Layer], mood: Str, at: Int) -> List<Instruction> {
  spec wanted = layers.filter(layer => layer.moods.has(mood))
  claim result.size == wanted.size
    and every i, layer in wanted { is_fade(result[i], layer, mood, at, at) }

  layers
    .filter(layer => layer.moods.has(mood))
    .map(layer => :fade_layer(FadeLayer { at, samples: 0, layer: layer.name, is_on: true }))
}

// Fades each layer that belongs to just one of the two moods, beginning on the beat.
pub fn fade(layers: [Layer], old_mood: Str, new_mood: Str, beat: Beat) -> List<Instruction> {
  proved require beat.time < (1 << 54) * ticks_per_sample
  claim every instruction in result {
    instruction is :fade_layer(fade) and fade.at == beat.time / ticks_per_sample
  }

  spec changed = layers.filter(layer => layer.moods.has(old_mood) != layer.moods.has(new_mood))
  claim result.size == changed.size and every i, layer in changed {
    end = beat.time + layer.fade_beats * beat.length
    is_fade(result[i], layer, new_mood, beat.time / ticks_per_sample, end / ticks_per_sample)
  }

  at = sample_at(beat.time)
  var fades = List<Instruction>()
  for layer in layers {
    is_on = layer.moods.has(new_mood)
    if is_on == layer.moods.has(old_mood) { continue }
    samples = sample_at(beat.time + layer.fade_beats * beat.length) - at
    fades.push(:fade_layer(FadeLayer { at, samples, layer: layer.name, is_on }))
  }

  fades
}

// The instruction takes the layer to where the mood wants it, between these two samples.
pub spec fn is_fade(
  instruction: Instruction,
  layer: Layer,
  mood: Str,
  from: Int,
  until: Int,
) -> Bool {
  instruction is :fade_layer(fade)
    and fade.layer == layer.name
    and fade.is_on == layer.moods.has(mood)
    and fade.at == from
    and fade.at + fade.samples == until
}
