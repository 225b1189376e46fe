// Turns a game's changing mood into instructions for its mixer.
//
// Each call takes the mixer's current sample position, and returns the instructions that have
// become final. The game has to pass them all on. The exports come first, then `move_to`, which
// does the work for each of them, and last the terms that their claims share.
//
// Four samples say how far things have got, and each is the first one that isn't covered. None of
// them is before the one above it.
// - `lookahead_end` is the position plus the lookahead's length. Reports are timed from there. It
//   moves back when the lookahead shrinks.
// - `reach` is how far one call's lookahead got. That's its `lookahead_end`, unless the call
//   shortened the lookahead, since the old length holds up to that call.
// - `promised` is the furthest that any call has reached. The mixer has every instruction that
//   starts before it.
// - `settled` is how far the changes of segment are final. That's `promised`, or else the end of a
//   flourish that was handed over, if that's later.

// A panic would end the game, so every index and sum has to be proved.
must only panic explicitly

import json
import ./src/as_written { clips_are_distinct, is_as_written, lead_ins_fit }
import ./src/beat_log { BeatLog }
import ./src/confirming { Confirming, stands_by }
import ./src/flourishes { Placement, hold_for }
import ./src/handover {
  begin_from, flourish_count, play_as_placed, tell_in_turn, use_up, play_in_key, set_layers_in_turn,
  settles_no_more, tell_all,
}
import ./src/heading { Wish }
import ./src/instructions {
  Instruction, cue_changes, cue_flourish, cue_start, is_about_segment, picks_in, starts,
}
import ./src/layers
import ./src/rewards { Rewards }
import ./src/score { BadScore, Score }
import ./src/score_file { ScoreFile }
import ./src/tempo { ticks_per_sample }
import ./src/timeline { PlanPosition, Timeline }
import ./src/variety { Variety, are_varied }

// That's over 700 years at 48 kHz.
export const max_position = 1 << 50

// How far the position may move in one call, which is about a day at 48 kHz. Every loop in between
// is returned, so a wild position would otherwise use up the game's memory.
export const max_step = 1 << 32

// The longest lookahead, in samples. The shortest is 0.
export const max_lookahead = 4_294_967_295

type Position = Int where 0 <= it <= max_position
type Lookahead = Int where 0 <= it <= max_lookahead

pub data Settings {
  // How far beyond the reported position the mixer needs its instructions, in samples. It has to
  // cover what the mixer renders ahead, plus the longest time between two calls. `set_lookahead`
  // can change it later. The type is wider than its range, since C++ would wrap a bad length to fit
  // a narrower one, and it could then no longer be refused.
  lookahead: Int,
  // The same seed and the same reports give the same music.
  seed: u64,
}

// Why a call was refused. A refused call changes nothing.
pub type Refusal =
  | unknown_mood
  | unknown_reward
  | position_out_of_range
  | position_went_back
  | position_jumped
  | lookahead_out_of_range

pub type Planner {
  timeline: Timeline,
  beat_log: BeatLog,
  variety: Variety,
  rewards: Rewards,
  lookahead: Lookahead,
  position: Position,
  confirming: Confirming,
  // The mood that the layers were last set for. It only changes on a bar line.
  layered_mood: Size,
}
  claim @layered_mood < @timeline.score.moods.size
  claim @beat_log.is_from(@timeline.score)
  // **Confirming.** A mood that's left standing is never kept waiting past its moment.
  claim @confirming.is_up_to_date(@timeline, @position + @lookahead)
  // **Nothing that has been inside the lookahead is still undecided.** What's promised only grows,
  // so a shorter lookahead can't open any of it again.
  claim @position + @lookahead <= @timeline.promised <= @timeline.settled
  claim @rewards.are_waiting(@timeline.score, @timeline.promised)
  // **No repeats.** `is_right_call` says that the picks are just what a call hands over.
  claim are_varied(@timeline.score.segments, @variety.picks)
  // A refused call changes nothing, and only one call each changes the lookahead or reports a mood.
  claim every pub method {
    if fails { identical(self, old self) }
  }
  claim every pub method except [set_lookahead] { @lookahead == old @lookahead }
  claim every pub method except [set_mood] { @confirming.latest == old @confirming.latest }

// Reads and checks a composer's score, which is JSON in UTF-8.
export fn load_score(source: [u8]) -> Score fails BadScore {
  claim if succeeds {
    json.decode_strict<ScoreFile>(source) returns file
      and is_as_written(file, result)
      and lead_ins_fit(file)
  }

  claim if succeeds { clips_are_distinct(result.segments) }

  score_file.parse(source)
}

// Starts the music in a mood, at the end of the lookahead. The planner keeps a copy of the score.
export fn Planner.start(
  score: Score,
  settings: Settings,
  now: Int,
  mood: [u8],
) -> (Planner, List<Instruction>) fails Refusal {
  claim terminates
  claim succeeds
    == (0 <= now <= max_position
      and 0 <= settings.lookahead <= max_lookahead
      and score.moods.any(each => each.name.bytes == mood))
  claim if succeeds {
    timeline = result.0.timeline
    result.1.last() is some(last)
      and starts(score, timeline.opening, last)
      and result.1.all(instruction => instruction.at() == now + settings.lookahead)
      and timeline.opening.downbeat % ticks_per_sample == 0
      and result.1[..result.1.size - 1].all(instruction => instruction is :fade_layer(_))
      and result.0.position == now
      and result.0.lookahead == settings.lookahead
      and timeline.promised == now + settings.lookahead
      and timeline.history.is_empty()
      and result.0.rewards.waiting().is_empty()
      and identical(timeline.score, score)
      and result.0.variety.picks == picks_in(result.1)
  }

  // **Routes.** It opens with this mood's segment, and heads for no other.
  claim if succeeds {
    timeline = result.0.timeline
    score.moods[timeline.mood].name.bytes == mood
      and timeline.opening.segment == score.moods[timeline.mood].opening
      and timeline.settled == now + settings.lookahead
      and timeline.wishes == [Wish { mood: timeline.mood, since: timeline.settled }]
      and result.0.confirming.latest.mood == timeline.mood
      and result.0.confirming.standing.mood == timeline.mood
  }

  position = Position.of(now) else fail :position_out_of_range
  lookahead = Lookahead.of(settings.lookahead) else fail :lookahead_out_of_range
  opening_mood = find_mood(score, mood)
  timeline = Timeline(score, opening_mood, position + lookahead, settings.seed)

  var variety = Variety(settings.seed)
  var opening = layers.switch_on(score.layers, score.moods[opening_mood].name, timeline.settled)
  opening.push(cue_start(score, timeline.opening, edit variety))
  planner = Planner {
    timeline,
    beat_log: BeatLog(),
    variety,
    rewards: Rewards(settings.seed, opening_mood),
    lookahead,
    position,
    confirming: Confirming(opening_mood, position + lookahead),
    layered_mood: opening_mood,
  }

  (planner, opening)
}

// Reports the position. Call it every frame.
export fn Planner.advance(edit self, now: Int) -> List<Instruction> fails Refusal {
  claim terminates
  claim succeeds == may_follow(old @position, now)
  claim if succeeds { is_right_call(old self, self, now, result) }
  claim if succeeds { use_up((old @rewards).waiting(), @rewards.waiting(), result) }

  @move_to(@check_position(now), @lookahead)
}

// Reports a mood. Once it counts, which is at once unless the score has it confirmed, it takes the
// place of any that the music was still heading for.
export fn Planner.set_mood(edit self, now: Int, mood: [u8]) -> List<Instruction> fails Refusal {
  claim terminates
  claim succeeds
    == (may_follow(old @position, now)
      and @timeline.score.moods.any(each => each.name.bytes == mood))
  claim if succeeds { is_right_call(old self, self, now, result) }
  claim if succeeds { use_up((old @rewards).waiting(), @rewards.waiting(), result) }
  claim if succeeds {
    @timeline.score.moods[@confirming.latest.mood].name.bytes == mood
  }

  wanted = find_mood(@timeline.score, mood)

  // What's inside the lookahead by now is settled first, for the old mood.
  due = @advance(now)
  @confirming.report(wanted, @lookahead_end())
  due
}

// Reports a reward. If a flourish fits soon enough, a later call returns it, once the lookahead has
// taken in its first sample.
export fn Planner.reward(edit self, now: Int, name: [u8]) -> List<Instruction> fails Refusal {
  claim terminates
  claim succeeds
    == (may_follow(old @position, now)
      and @timeline.score.rewards.any(each => each.name.bytes == name))
  claim if succeeds { is_right_call(old self, self, now, result) }

  // This reward joins those that are still waiting.
  claim if succeeds {
    waiting = @rewards.waiting()
    waiting.last() is some(request)
      and @timeline.score.rewards[request.reward].name.bytes == name
      and use_up((old @rewards).waiting(), waiting[..waiting.size - 1], result)
  }

  reward = @timeline.score.rewards.find_where(reward => reward.name.bytes == name)
    else fail :unknown_reward

  due = @advance(now)
  @rewards.add(@timeline.score, reward, @beat_log.next_beat(@timeline, @lookahead_end()))
  due
}

// Reports the position, and gives the lookahead a new length. A longer one hands over all that it
// takes in. With a shorter one, what the old one took in by this position stays final.
export fn Planner.set_lookahead(edit self, now: Int, lookahead: Int) -> List<Instruction>
    fails Refusal {
  claim terminates
  claim succeeds == (may_follow(old @position, now) and 0 <= lookahead <= max_lookahead)
  claim if succeeds { is_right_call(old self, self, now, result) }
  claim if succeeds { use_up((old @rewards).waiting(), @rewards.waiting(), result) }
  claim if succeeds { @lookahead == lookahead }

  position = @check_position(now)
  length = Lookahead.of(lookahead) else fail :lookahead_out_of_range

  // The old length holds up to this call, or an advance just before it would change the plan.
  due = @move_to(position, max(@lookahead, length))
  if length < @lookahead {
    @confirming.end_moves_back()
    @lookahead = length
  }

  due
}

// Moves the lookahead on, and hands over all that it takes in.
fn Planner.move_to(edit self, position: Position, lookahead: Lookahead) -> List<Instruction> {
  proved require position >= @position, lookahead >= @lookahead
  claim terminates
  claim is_right_call(old self, self, position, result)
  claim use_up((old @rewards).waiting(), @rewards.waiting(), result)
  claim @lookahead == lookahead, @confirming.latest == old @confirming.latest

  reach = position + lookahead
  if reach == @lookahead_end() { return [] }

  @confirming.end_moves_on(@timeline, @beat_log, @lookahead_end())
  var due = List<Instruction>()
  if @confirming.counting_before(@timeline, reach) is some(standing) {
    // Up to the moment when the new mood counts, everything is settled for the old one.
    due = @hand_over(position, standing.counts_at)
    @timeline.head_for(standing.mood)
    due.append(@hand_over(position, reach))
  } else {
    due = @hand_over(position, reach)
  }

  @position = position
  @lookahead = lookahead
  due
}

// Hands over all that starts before `until` and is still to be told, while one mood counts.
fn Planner.hand_over(edit self, position: Position, until: PlanPosition) -> List<Instruction> {
  proved require @confirming.standing.mood == @timeline.mood
    or until <= @confirming.standing.counts_at
  claim terminates
  claim @position == old @position, @lookahead == old @lookahead
  claim @timeline.promised == max(old @timeline.promised, until)
  claim @confirming == old @confirming
  claim @timeline.mood == old @timeline.mood, @timeline.wishes == old @timeline.wishes
  claim @variety.picks == old @variety.picks + picks_in(result)
  claim begin_from(result, old @timeline.promised), tell_all((old self).timeline, @timeline, result)
  claim set_layers_in_turn(result, @timeline.opening, old @timeline.promised, @timeline.promised)
  claim play_in_key((old @rewards).waiting(), @timeline, @timeline.promised, result)
  claim use_up((old @rewards).waiting(), @rewards.waiting(), result)
  claim settles_no_more((old self).timeline, @timeline.settled, @timeline.promised, result)

  new_promised = max(@timeline.promised, until)
  placements = @rewards.take_due(@timeline, new_promised)
  changes = @timeline.settle(new_promised)
  var due = cue_changes(@timeline.score, changes, edit @variety)
  due.append(@fade_layers(new_promised))
  spec settled = @timeline

  plays = @play_flourishes(placements)
  proof tell_in_turn((old self).timeline, settled, @timeline, due, plays)
  due.append(plays)
  @beat_log.catch_up(@timeline, position)
  @timeline.promise(new_promised)
  due
}

// Hands over each flourish, with the changes of segment that start before it ends.
fn Planner.play_flourishes(edit self, placements: [Placement]) -> List<Instruction> {
  proved require every placement in placements { placement.at >= @timeline.promised }
  claim terminates
  claim identical(self, Planner { ..old self, timeline: @timeline, variety: @variety })
  claim @timeline.mood == old @timeline.mood, @timeline.wishes == old @timeline.wishes
  claim @variety.picks == old @variety.picks + picks_in(result)
  claim begin_from(result, @timeline.promised), tell_all((old self).timeline, @timeline, result)
  claim every instruction in result { instruction is not :fade_layer(_) }
  claim flourish_count(result) <= placements.size, play_as_placed(placements, @timeline, result)
  claim @timeline.settled >= old @timeline.settled
  claim @timeline.settled == old @timeline.settled or any instruction in result {
    instruction is :play_flourish(play) and @timeline.settled == play.at + play.samples
  }

  var due = List<Instruction>()
  for done, placement in placements {
    invariant @variety.picks == old @variety.picks + picks_in(due)
    invariant tell_all((old self).timeline, @timeline, due)
    invariant flourish_count(due) <= done and play_as_placed(placements, @timeline, due)

    flourish = placement.flourish else continue
    spec before = @timeline
    changes = @timeline.hold_key(hold_for(flourish, placement.at))
    var next = cue_changes(@timeline.score, changes, edit @variety)
    spec cues = next
    prove flourish_count(cues) == 0
    next.push(cue_flourish(flourish, placement.at))
    prove next.filter(is_about_segment) == cues
    prove flourish_count(next) == 1
    proof tell_in_turn((old self).timeline, before, @timeline, due, next)
    due.append(next)
  }

  due
}

// Sets the layers on the bar lines that are about to be promised.
fn Planner.fade_layers(edit self, new_promised: Size) -> List<Instruction> {
  proved require new_promised <= @timeline.settled
  claim identical(self, Planner { ..old self, layered_mood: @layered_mood })
  claim set_layers_in_turn(result, @timeline.opening, @timeline.promised, new_promised)
  claim every instruction in result { instruction is :fade_layer(_) }

  // The layers have already been set for the opening's first sample, which may be a bar line.
  from = max(@timeline.promised, @timeline.opening.starts_at + 1)
  if from >= new_promised { return [] }
  if @layered_mood == @timeline.mood and not layers.is_held_back(@timeline) { return [] }

  var fades = List<Instruction>()
  score = @timeline.score
  for next in layers.bar_moods(@timeline, from, new_promised) {
    old_mood = replace(edit @layered_mood, next.mood)
    fades += layers.fade(
      score.layers,
      score.moods[old_mood].name,
      score.moods[next.mood].name,
      next.bar,
    )
  }

  fades
}

// Returns the first sample beyond the lookahead.
fn Planner.lookahead_end(self) -> PlanPosition {
  // The exports' claims call this too, so they wouldn't notice a slip here.
  claim result == @position + @lookahead

  @position + @lookahead
}

fn Planner.check_position(self, now: Int) -> Position fails Refusal {
  position = Position.of(now) else fail :position_out_of_range
  if position < @position { fail :position_went_back }
  if position - @position > max_step { fail :position_jumped }
  position
}

// A name comes in as bytes, so that one that isn't UTF-8 is refused, and doesn't end the game.
fn find_mood(score: Score, name: [u8]) -> Size fails Refusal {
  score.moods.find_where(mood => mood.name.bytes == name) else fail :unknown_mood
}

spec fn may_follow(position: Int, now: Int) -> Bool {
  position <= now <= min(position + max_step, max_position)
}

// What every call that isn't refused guarantees, whatever else it reports.
spec fn is_right_call(
  was: Planner,
  now: Planner,
  position: Int,
  instructions: [Instruction],
) -> Bool {
  old_promised = was.timeline.promised
  promised = now.timeline.promised
  reach = position + max(was.lookahead, now.lookahead)

  now.position == position
    // **What the mixer was told stands.**
    and promised == max(old_promised, reach)
    and begin_from(instructions, old_promised)
    and set_layers_in_turn(instructions, now.timeline.opening, old_promised, promised)
    and tell_all(was.timeline, now.timeline, instructions)
    // **No repeats.**
    and now.variety.picks == was.variety.picks + picks_in(instructions)
    // **Keys.**
    and play_in_key(was.rewards.waiting(), now.timeline, promised, instructions)
    // **Routes.** A mood that this call reports has no say in what it returns.
    and follows_report(was, now, instructions)
    and settles_no_more(was.timeline, now.timeline.settled, promised, instructions)
}

// **Confirming.** The music only takes up the mood that was last reported before the lookahead's
// end moved on. It does that once the lookahead has passed the moment when that mood counts, and as
// of that moment.
spec fn follows_report(was: Planner, now: Planner, instructions: [Instruction]) -> Bool {
  standing = now.confirming.standing
  wishes = now.timeline.wishes
  reach = now.position + max(was.lookahead, now.lookahead)
  if reach == was.lookahead_end() {
    return standing == was.confirming.standing and wishes == was.timeline.wishes
  }

  stands_by(was.confirming, standing, was.timeline, was.lookahead_end())
    and if standing.mood != was.timeline.mood and standing.counts_at < reach {
      wishes.last() is some(wish)
        and wishes == was.timeline.wishes + [wish]
        and wish.mood == standing.mood
        and settles_no_more(was.timeline, wish.since, standing.counts_at, instructions)
    } else {
      wishes == was.timeline.wishes
    }
}
