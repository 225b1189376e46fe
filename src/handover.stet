// The terms that the exports' claims use for a list of instructions. Nothing here is run.

import ./flourishes { Placement, Request }
import ./instructions { Instruction, PlayFlourish, carry_out, is_about_segment }
import ./score { Flourish, Score }
import ./timeline { Change, Pass, Timeline }

pub spec fn begin_from(instructions: [Instruction], promised: Int) -> Bool {
  every instruction in instructions { instruction.at() >= promised }
}

// Each call has a stretch of samples to itself for setting layers, and the opening has the first
// sample. So a mixer never has to ask which of two calls' fades came last.
pub spec fn set_layers_in_turn(
  instructions: [Instruction],
  opening: Pass,
  old_promised: Int,
  promised: Int,
) -> Bool {
  every instruction in instructions {
    if instruction is :fade_layer(fade) {
      opening.starts_at < fade.at and old_promised <= fade.at < promised
    }
  }
}

// The timeline only grew, and the mixer is told of each new change exactly once, and of no other.
// So what's claimed of a Timeline's history is true of what's heard.
pub spec fn tell_all(was: Timeline, now: Timeline, instructions: [Instruction]) -> Bool {
  identical(now.score, was.score)
    and now.opening == was.opening
    and (every hold in was.holds { now.holds.has(hold) })
    and now.history.size >= was.history.size
    and now.history[..was.history.size] == was.history
    and carry_out(now.score, now.history[was.history.size..], instructions.filter(is_about_segment))
}

pub proof fn tell_in_turn(
  a: Timeline,
  b: Timeline,
  c: Timeline,
  first: [Instruction],
  second: [Instruction],
) {
  require tell_all(a, b, first), tell_all(b, c, second)
  claim tell_all(a, c, first + second)
}

// Each flourish uses up a reward that was waiting, and none begins to wait by itself.
pub spec fn use_up(was: [Request], now: [Request], instructions: [Instruction]) -> Bool {
  flourish_count(instructions) + now.size <= was.size and every request in now { was.has(request) }
}

pub spec fn flourish_count(instructions: [Instruction]) -> Int {
  instructions.count(instruction => instruction is :play_flourish(_))
}

// **Keys.** Each flourish starts inside the lookahead, and is that of a reward that was waiting.
pub spec fn play_in_key(
  waiting: [Request],
  now: Timeline,
  promised: Int,
  instructions: [Instruction],
) -> Bool {
  every instruction in instructions {
    if instruction is :play_flourish(play) {
      play.at < promised and any request in waiting {
        now.score.rewards.get(request.reward) is some(reward)
          and any flourish in reward.flourishes { is_held(now, flourish, play) }
      }
    }
  }
}

pub spec fn play_as_placed(
  placements: [Placement],
  now: Timeline,
  instructions: [Instruction],
) -> Bool {
  every instruction in instructions {
    if instruction is :play_flourish(play) {
      any placement in placements {
        placement.at == play.at
          and placement.flourish is some(flourish)
          and is_held(now, flourish, play)
      }
    }
  }
}

// This plays the flourish, whose key is held for as long as it lasts.
pub spec fn is_held(timeline: Timeline, flourish: Flourish, play: PlayFlourish) -> Bool {
  play.clip == flourish.clip
    and play.samples == flourish.length_samples
    and any hold in timeline.holds {
      hold.key == flourish.key and hold.from == play.at and hold.until == play.at + play.samples
    }
}

// Only the lookahead, and a flourish that starts inside it, make music final. So nothing else can
// keep a mood waiting, or keep one that's overtaken from being dropped.
pub spec fn settles_no_more(
  was: Timeline,
  settled: Int,
  promised: Int,
  instructions: [Instruction],
) -> Bool {
  least = max(was.settled, promised)
  settled == least or any instruction in instructions {
    instruction is :play_flourish(play)
      and play.at < promised
      and least < settled
      and settled == play.at + play.samples
  }
}
