// The terms that the exports' claims use for a list of instructions. Nothing here is run.

import ./instructions { Instruction, carry_out, is_about_segment }
import ./score { Score }
import ./timeline { Change, Pass, Timeline }

pub spec fn begin_from(instructions: [Instruction], horizon: Int) -> Bool {
  every instruction in instructions { instruction.at() >= horizon }
}

// Each call has a stretch of samples to itself for setting layers, and the opening has the first
// sample. So a mixer never has to ask which of two calls' fades came last.
pub spec fn set_layers_in_turn(
  instructions: [Instruction],
  opening: Pass,
  old_horizon: Int,
  horizon: Int,
) -> Bool {
  every instruction in instructions {
    if instruction is :fade_layer(fade) {
      opening.starts_at < fade.at and old_horizon <= fade.at < horizon
    }
  }
}

// The timeline only grew, and the mixer is told of each new change exactly once, and of no other.
// So what's claimed of a Timeline's history is true of what's heard.
pub spec fn tell_all(was: Timeline, now: Timeline, instructions: [Instruction]) -> Bool {
  identical(now.score, was.score)
    and now.opening == was.opening
    and (every hold in was.holds { now.holds.has(hold) })
    and now.history.size >= was.history.size
    and now.history[..was.history.size] == was.history
    and carry_out(now.score, now.history[was.history.size..], instructions.filter(is_about_segment))
}

pub proof fn tell_in_turn(
  a: Timeline,
  b: Timeline,
  c: Timeline,
  first: [Instruction],
  second: [Instruction],
) {
  require tell_all(a, b, first), tell_all(b, c, second)
  claim tell_all(a, c, first + second)
}

pub spec fn has_no_flourish(instructions: [Instruction]) -> Bool {
  every instruction in instructions { instruction is not :play_flourish(_) }
}

// Only the lookahead, and a flourish that starts inside it, make music final. So nothing else can
// keep a mood waiting, or keep one that's overtaken from being dropped.
pub spec fn settles_no_more(
  was: Timeline,
  now: Timeline,
  horizon: Int,
  instructions: [Instruction],
) -> Bool {
  least = max(was.settled, horizon)
  now.settled == least or any instruction in instructions {
    instruction is :play_flourish(play)
      and play.at < horizon
      and least < now.settled
      and now.settled == play.at + play.samples
  }
}
