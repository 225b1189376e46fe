// What the mixer is told. Each `at` is a sample position, and each `samples` is a length.

import ./score { Flourish, Score, Stem }
import ./tempo { sample_at, ticks_per_sample }
import ./timeline { Change, Pass, is_allowed, is_in_time }
import ./variety { Pick, Variety, are_varied }

// Play a clip from its first sample, until a StopSegment names its voice.
pub data StartSegment {
  at: Int,
  // Where its lead-in ends and its first bar begins.
  downbeat: Int,
  voice: Int,
  segment: Text,
  clip: Text,
  // More clips, which start and stop with that one. Each plays at the volume of its layer.
  stems: List<Stem>,
}

// Fade a voice to silence, and free it. If `samples` is 0, that's a cut.
pub data StopSegment { at: Int, samples: Int, voice: Int }

// Fade a layer from the volume that it has at that moment, to full volume or to silence. That
// applies to its stems in every voice, now and later. A layer is silent until it's first faded in.
pub data FadeLayer { at: Int, samples: Int, layer: Text, is_on: Bool }

// Play a clip from its first sample, once. It needs no instruction to stop.
pub data PlayFlourish {
  at: Int,
  // The beat where its lead-in ends.
  lands_at: Int,
  samples: Int,
  clip: Text,
}

pub type Instruction =
  | start_segment(StartSegment)
  | stop_segment(StopSegment)
  | fade_layer(FadeLayer)
  | play_flourish(PlayFlourish)

pub fn Instruction.at(self) -> Int {
  match self {
    :start_segment(start) => start.at
    :stop_segment(stop) => stop.at
    :fade_layer(fade) => fade.at
    :play_flourish(play) => play.at
  }
}

pub spec fn starts(score: Score, pass: Pass, instruction: Instruction) -> Bool {
  instruction is :start_segment(start)
    and score.segments.get(pass.segment) is some(segment)
    and start.segment == segment.name
    and segment.variations.has(start.clip)
    and start.stems == segment.stems
    and start.voice == pass.number
    and start.downbeat == pass.downbeat / ticks_per_sample
    and start.at == start.downbeat - segment.lead_in
}

pub spec fn stops(change: Change, instruction: Instruction) -> Bool {
  instruction is :stop_segment(stop)
    and stop.voice == change.from.number
    and stop.at == change.to.downbeat / ticks_per_sample
    and stop.at + stop.samples == change.silent_at
}

// There's a start and then a stop for each change, and nothing else.
pub spec fn carry_out(score: Score, changes: [Change], instructions: [Instruction]) -> Bool {
  instructions.size == 2 * changes.size and every i, change in changes {
    starts(score, change.to, instructions[2 * i]) and stops(change, instructions[2 * i + 1])
  }
}

pub spec fn is_about_segment(instruction: Instruction) -> Bool {
  instruction is :start_segment(_) | :stop_segment(_)
}

// Returns the segments that the instructions start, and their clips.
pub spec fn picks_in(instructions: [Instruction]) -> [Pick] {
  instructions.flat_map(instruction => {
    if instruction is :start_segment(start) {
      [Pick { segment: start.segment, clip: start.clip }]
    } else {
      []
    }
  })
}

pub fn cue_changes(score: Score, changes: [Change], edit variety: Variety) -> List<Instruction> {
  proved require every change in changes { is_allowed(score, change) }
  proved require are_varied(score.segments, variety.picks)
  claim carry_out(score, changes, result)
  claim are_varied(score.segments, variety.picks),
    variety.picks == old variety.picks + picks_in(result)
  claim every instruction in result { is_about_segment(instruction) }
  claim every instruction in result {
    any change in changes { instruction.at() >= change.to.starts_at }
  }

  var instructions = List<Instruction>()
  for change in changes {
    at = sample_at(change.to.downbeat)
    stop = StopSegment { at, samples: change.silent_at - at, voice: change.from.number }
    instructions.push(cue_start(score, change.to, edit variety))
    instructions.push(:stop_segment(stop))
  }

  instructions
}

pub fn cue_start(score: Score, pass: Pass, edit variety: Variety) -> Instruction {
  proved require is_in_time(score, pass), are_varied(score.segments, variety.picks)
  claim starts(score, pass, result)
  claim are_varied(score.segments, variety.picks),
    variety.picks == old variety.picks + picks_in([result])

  segment = score.segments[pass.segment]
  :start_segment(StartSegment {
    at: pass.starts_at,
    downbeat: sample_at(pass.downbeat),
    voice: pass.number,
    segment: segment.name,
    clip: variety.pick(segment.name, segment.variations),
    stems: segment.stems,
  })
}

pub fn cue_flourish(flourish: Flourish, at: Size) -> Instruction {
  :play_flourish(PlayFlourish {
    at,
    lands_at: at + flourish.lead_in_samples,
    samples: flourish.length_samples,
    clip: flourish.clip,
  })
}
