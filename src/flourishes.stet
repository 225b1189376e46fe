// Finds a flourish for a reward, and a beat where it fits.

import random
import ./instructions { PlayFlourish }
import ./score { Flourish, Reward }
import ./tempo { sample_at }
import ./timeline { Change, Hold, Horizon, Timeline, is_allowed }

// A flourish, and the changes of segment that had to become final for it to stay in key.
pub data Placement { play: PlayFlourish, changes: List<Change> }

// **Keys.** This plays one of the flourishes, whose key is held for as long as it lasts.
pub spec fn is_held(timeline: Timeline, flourishes: [Flourish], play: PlayFlourish) -> Bool {
  any flourish in flourishes {
    play.clip == flourish.clip
      and play.samples == flourish.length_samples
      and any hold in timeline.holds {
        hold.key == flourish.key and hold.from == play.at and hold.until == play.at + play.samples
      }
  }
}

data Played { clip: Text, ends_at: Horizon }

pub type Flourishes {
  rng: random.Rng,
  // What was last played for each reward, by its name.
  latest: Map<Text, Played> = Map(),
  // The last clip of all. Rewards may share one.
  just_played: Text? = none,
}

pub fn Flourishes.new(seed: u64) -> Flourishes { Flourishes { rng: random.stream(seed, -1) } }

// Returns none if nothing fits soon enough.
pub fn Flourishes.place(
  edit self,
  edit timeline: Timeline,
  reward: Reward,
  horizon: Horizon,
) -> Placement? {
  require timeline.forgotten <= horizon
  claim is_placed(old timeline, timeline, reward.flourishes, horizon, result)

  // A burst of one reward plays its flourishes one after another, and not in a heap.
  latest = @latest.get(reward.name)
  earliest = max(horizon, latest?.ends_at else 0)

  // The reward's own last flourish is a second choice, and the one that was just played is a third.
  others = reward.flourishes.filter(flourish => not is_repeat(reward, flourish, @just_played))
  var fresh = others.filter(flourish => not is_repeat(reward, flourish, latest?.clip))
  stale = others.filter(flourish => is_repeat(reward, flourish, latest?.clip))
  repeats = reward.flourishes.filter(flourish => is_repeat(reward, flourish, @just_played))
  @rng.shuffle(edit fresh)

  beats = landing_beats(timeline, reward, horizon)
  placement = try (place_first(edit timeline, fresh, beats, earliest)
    else place_first(edit timeline, stale, beats, earliest)
    else place_first(edit timeline, repeats, beats, earliest))
  play = placement.play
  @latest[reward.name] = Played { clip: play.clip, ends_at: play.at + play.samples }
  @just_played = play.clip
  placement
}

// The only flourish in its key doesn't count, since there's nothing to play in its place.
fn is_repeat(reward: Reward, flourish: Flourish, latest_clip: Str?) -> Bool {
  latest_clip == flourish.clip and reward.flourishes.count(other => other.key == flourish.key) > 1
}

// Returns the samples that the reward may land on, if the music goes on as it's planned.
fn landing_beats(timeline: Timeline, reward: Reward, horizon: Horizon) -> List<Horizon> {
  var ahead = copy timeline, from = horizon, beats = List<Horizon>()
  for _ in 0..reward.max_wait_beats {
    _ = ahead.settle(from)
    beat = ahead.next_beat(from, :beat)
    at = near_horizon(sample_at(beat.time))
    if reward.lands_on is :beat or beat.starts_bar { beats.push(at) }
    from = near_horizon(at + 1)
  }

  beats
}

// Takes the earliest beat on which any of the flourishes fits.
fn place_first(
  edit timeline: Timeline,
  flourishes: [Flourish],
  beats: [Horizon],
  earliest: Int,
) -> Placement? {
  require timeline.forgotten <= earliest
  claim is_placed(old timeline, timeline, flourishes, earliest, result)

  for lands_at in beats {
    for flourish in flourishes {
      at = lands_at - flourish.lead_in_samples
      if at < earliest { continue }

      hold = Hold { key: flourish.key, from: at, until: near_horizon(at + flourish.length_samples) }
      changes = timeline.hold_key(hold) else continue
      play = PlayFlourish { at, lands_at, samples: flourish.length_samples, clip: flourish.clip }
      return Placement { play, changes }
    }
  }

  none
}

// Either nothing changed, or the timeline was only extended, to hold a flourish's key.
pub spec fn is_placed(
  was: Timeline,
  now: Timeline,
  flourishes: [Flourish],
  earliest: Int,
  placement: Placement?,
) -> Bool {
  Placement { play, changes } = placement else return identical(now, was)
  play.at >= earliest
    and is_held(now, flourishes, play)
    and (every hold in was.holds { now.holds.has(hold) })
    and now.history == was.history + changes
    and (every change in changes {
      is_allowed(now.score, change) and change.to.starts_at >= was.settled
    })
    and identical(now.score, was.score)
    and now.opening == was.opening
    and now.mood == was.mood
    and now.wishes == was.wishes
    and now.forgotten == was.forgotten
    and now.settled == max(was.settled, play.at + play.samples)
}

fn near_horizon(position: Int) -> Horizon {
  claim result == position

  Horizon.of(position) else panic("a Horizon has room for 255 beats and a clip after any position")
}
