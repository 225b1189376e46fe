// Keeps each reward waiting until the lookahead takes in its flourish, or its wait runs out.

import random
import ./beats { Beat }
import ./flourishes { Placement, Request, Turns, place }
import ./score { Score }
import ./timeline { PlanPosition, Timeline }

pub type Rewards {
  rng: random.Rng,
  // The waiting rewards, in the order they were reported. The newest may not have been placed yet.
  pub readonly placed: List<Placement> = [],
  pub readonly unplaced: List<Request> = [],
  // The mood whose music they were placed on.
  mood: Size,
  // This saves most calls from looking at every reward.
  first_due: Int = Int.max_value(),
  // The flourishes that were handed over, and those together with the ones that are placed.
  played: Turns = Turns {},
  planned: Turns = Turns {},
}
  claim every placement in @placed { @first_due <= placement.at }

pub spec fn Rewards.waiting(self) -> [Request] {
  @placed.map(placement => placement.request) + @unplaced
}

// Each waiting reward is one of the score's, and none has been kept back past `promised`.
pub spec fn Rewards.are_waiting(self, score: Score, promised: Int) -> Bool {
  (every request in @unplaced { request.reward < score.rewards.size })
    and every placement in @placed { is_own(score, placement) and placement.at >= promised }
}

pub spec fn is_own(score: Score, placement: Placement) -> Bool {
  score.rewards.get(placement.request.reward) is some(reward)
    and if placement.flourish is some(flourish) { reward.flourishes.has(flourish) }
}

pub fn Rewards.new(seed: u64, mood: Size) -> Rewards {
  Rewards { rng: random.stream(seed, -1), mood }
}

// The wait begins on `first_beat`.
pub fn Rewards.add(edit self, score: Score, reward: Size, first_beat: Beat) {
  proved require reward < score.rewards.size
  claim @placed == old @placed
  claim @unplaced.last() is some(request)
    and request.reward == reward
    and @unplaced == old @unplaced + [request]

  wait_ends = first_beat.number + score.rewards[reward].max_wait_beats
  @unplaced.push(Request { reward, wait_ends, lot: @rng.next() })
}

// Removes the rewards whose moment comes before `new_promised`, and returns them in order of time.
pub fn Rewards.take_due(
  edit self,
  timeline: Timeline,
  new_promised: PlanPosition,
) -> List<Placement> {
  proved require @are_waiting(timeline.score, timeline.promised), timeline.promised <= new_promised
  claim terminates
  claim @are_waiting(timeline.score, new_promised)
  claim result.size + @waiting().size == (old self).waiting().size
  claim every request in @waiting() { (old self).waiting().has(request) }
  claim every placement in result {
    timeline.promised <= placement.at < new_promised
      and is_own(timeline.score, placement)
      and (old self).waiting().has(placement.request)
  }

  // This comes first, since a mood may go and come back, with another plan, before a lookahead that
  // shrank gets any further.
  if @mood != timeline.mood { @start_over(timeline.mood) }

  // Nothing is placed until the lookahead moves, so a mood that's taken back at once leaves no
  // trace.
  if new_promised == timeline.promised { return [] }
  if not @unplaced.is_empty() { @place_all(timeline) }
  if new_promised <= @first_due { return [] }
  @remove_before(new_promised)
}

// Takes back every placement, since the music that they were made for won't be played.
fn Rewards.start_over(edit self, mood: Size) {
  @unplaced = @placed.map(placement => placement.request) + @unplaced
  @placed.clear()
  @planned = @played
  @mood = mood
}

fn Rewards.place_all(edit self, timeline: Timeline) {
  proved require @are_waiting(timeline.score, timeline.promised)
  claim @are_waiting(timeline.score, timeline.promised), @unplaced.is_empty()
  claim @waiting() == (old self).waiting()

  // Once one report of a burst fits nowhere, nor do the rest. Searching for each would make a
  // change of mood slow.
  var misses = Map<(Size, Int), PlanPosition>()
  for done, request in @unplaced {
    invariant every _, at in misses { at >= timeline.promised }
    invariant @placed.map(placement => placement.request)
      == (old @placed).map(placement => placement.request) + @unplaced[..done]

    burst = (request.reward, request.wait_ends)
    placement = match misses.get(burst) {
      some(at) => Placement { request, flourish: none, at }
      none => place(timeline, request, @planned)
    }

    if placement.flourish is none { misses[burst] = placement.at }
    @planned.add(placement, timeline.promised)
    @first_due = min(@first_due, placement.at)
    @placed.push(placement)
  }

  @unplaced.clear()
}

fn Rewards.remove_before(edit self, promised: PlanPosition) -> List<Placement> {
  claim @unplaced == old @unplaced, result.size + @placed.size == old @placed.size
  claim every placement in result { (old @placed).has(placement) and placement.at < promised }
  claim every placement in @placed { (old @placed).has(placement) and placement.at >= promised }

  due = @placed.filter(placement => placement.at < promised).sorted_by(placement => placement.at)
  for placement in due { @played.add(placement, promised) }
  @placed.retain(placement => placement.at >= promised)
  @first_due = @placed.map(placement => placement.at).min() else Int.max_value()
  due
}
