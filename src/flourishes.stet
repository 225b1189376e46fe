// Finds a flourish for a reward, and a beat where it fits the music as it's planned. It only reads
// the timeline, so it can't hold up a change.

import random
import ./beat_walk { BeatWalk }
import ./keys { Hold, can_hold }
import ./score { Flourish, Reward }
import ./timeline { PlanPosition, Timeline, plan_position }

// One report of a reward. It stays the same, however often the reward is placed.
pub data Request {
  // An index in the score's rewards.
  reward: Size,
  // The number of the first beat that's too late for it.
  wait_ends: Int,
  // The seed that decides between flourishes that fit equally well.
  lot: u64,
}

// The flourish starts at `at`. If none fits, that's the last beat of the wait.
pub data Placement { request: Request, flourish: Flourish?, at: PlanPosition }

// The samples that a flourish takes up.
data Span { from: Size, until: Size }

// What a flourish has to know of those that got their places before it.
pub data Turns {
  // Each reward's last clip, by its index.
  latest: Map<Size, Text> = Map(),
  // When each reward's flourishes play, in order of time.
  taken: Map<Size, List<Span>> = Map(),
  // The last clip of all. Rewards may share one.
  just_played: Text? = none,
}

// Nothing will be placed before `promised`, so any span that's over by then is forgotten.
pub fn Turns.add(edit self, placement: Placement, promised: PlanPosition) {
  flourish = placement.flourish else return
  @latest[placement.request.reward] = flourish.clip
  @just_played = flourish.clip

  edit taken = @taken.get_or_insert(placement.request.reward, [])
  taken.retain(span => span.until > promised)
  span = Span { from: placement.at, until: placement.at + flourish.length_samples }
  taken.insert(taken.partition_point(other => other.from < span.from), span)
}

// The spans are in order, and apart, so only the first that ends after `from` needs a look.
fn is_free(taken: [Span], from: Int, until: Int) -> Bool {
  next = taken.get(taken.partition_point(span => span.until <= from)) else return true
  until <= next.from
}

// Nothing is placed before `timeline.promised`, which is as far as any lookahead has reached.
pub fn place(timeline: Timeline, request: Request, turns: Turns) -> Placement {
  proved require request.reward < timeline.score.rewards.size
  claim result.request == request, result.at >= timeline.promised
  claim if result.flourish is some(flourish) {
    timeline.score.rewards[request.reward].flourishes.has(flourish)
  }

  reward = timeline.score.rewards[request.reward]
  latest: Str? = turns.latest.get(request.reward)

  // A burst of one reward plays its flourishes one at a time, and not in a heap.
  taken = turns.taken.get(request.reward) else []

  // The reward's own last flourish is a second choice, and the one that was just played is a third.
  others = reward.flourishes.filter(flourish => not is_repeat(reward, flourish, turns.just_played))
  var fresh = others.filter(flourish => not is_repeat(reward, flourish, latest))
  stale = others.filter(flourish => is_repeat(reward, flourish, latest))
  repeats = reward.flourishes.filter(flourish => is_repeat(reward, flourish, turns.just_played))
  var lots = random.new(request.lot)
  lots.shuffle(edit fresh)

  (beats, last_beat) = landing_beats(timeline, reward, request.wait_ends)
  (flourish, at) = first_fit(timeline, fresh, beats, taken)
    else first_fit(timeline, stale, beats, taken)
    else first_fit(timeline, repeats, beats, taken)
    else return Placement { request, flourish: none, at: last_beat }
  Placement { request, flourish, at }
}

// The only flourish in its key doesn't count, since there's nothing to play in its place.
fn is_repeat(reward: Reward, flourish: Flourish, latest_clip: Str?) -> Bool {
  latest_clip == flourish.clip and reward.flourishes.count(other => other.key == flourish.key) > 1
}

// Returns the samples that the reward may still land on, and the last beat of its wait, if the
// music goes on as it's planned.
fn landing_beats(
  timeline: Timeline,
  reward: Reward,
  wait_ends: Int,
) -> (List<PlanPosition>, PlanPosition) {
  claim result.1 >= timeline.promised

  var walk = BeatWalk(timeline, timeline.promised)
  var beats = List<PlanPosition>(), last_beat = timeline.promised
  for _ in 0..reward.max_wait_beats {
    (beat, at) = walk.next()
    if beat.number >= wait_ends { break }
    if reward.lands_on is :beat or beat.starts_bar { beats.push(at) }
    last_beat = at
  }

  (beats, last_beat)
}

// Finds the earliest beat on which any of the flourishes fits. Returns that one, and its start.
fn first_fit(
  timeline: Timeline,
  flourishes: [Flourish],
  beats: [PlanPosition],
  taken: [Span],
) -> (Flourish, PlanPosition)? {
  claim if result is some((flourish, at)) { flourishes.has(flourish) and at >= timeline.promised }

  for lands_at in beats {
    for flourish in flourishes {
      at = lands_at - flourish.lead_in_samples
      if at < timeline.promised or not is_free(taken, at, at + flourish.length_samples) { continue }

      if can_hold(timeline, hold_for(flourish, at)) { return (flourish, at) }
    }
  }

  none
}

pub fn hold_for(flourish: Flourish, at: PlanPosition) -> Hold {
  Hold { key: flourish.key, from: at, until: plan_position(at + flourish.length_samples) }
}
