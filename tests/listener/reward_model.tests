// Works out where a reward may land, and which flourishes would be right for it.

import ../sessions { Answer }
import ./recorder { Recording, parts_per_sample }
import /src/instructions { PlayFlourish }
import /src/score { Flourish, Reward }
import /src/score_file { ScoreFile }

// A reward that was reported, the end of the lookahead at the time, and the flourish that it gets.
pub data Turn { reward: Reward, lookahead_end: Int, played: PlayFlourish? = none }

pub fn Turn.is_due(self, promised: Int) -> Bool { @played is some(played) and played.at < promised }

pub fn turn_for(file: ScoreFile, answer: Answer) -> Turn? {
  reward = try file.rewards.first_where(each => answer.report == :reward(each.name))
  Turn { reward, lookahead_end: answer.lookahead_end }
}

// Returns the beats or bar lines that are within the reward's wait.
pub fn landings(recording: Recording, turn: Turn) -> List<Int> {
  parts = parts_per_sample(recording.file)
  recording.lines()
    .filter(line => line.time / parts >= turn.lookahead_end)
    .first_items(turn.reward.max_wait_beats)
    .filter(line => line.is_bar or turn.reward.lands_on is :beat)
    .map(line => Int(line.time / parts))
}

pub fn flourish_behind(reward: Reward, played: PlayFlourish) -> Flourish? {
  reward.flourishes.first_where(
    each => each.clip == played.clip and each.length_samples == played.samples
  )
}

// Returns each way to play one of the flourishes on the first beat where any of them fits, beyond
// what's promised and clear of the reward's own.
pub fn earliest_fits(
  recording: Recording,
  flourishes: [Flourish],
  beats: [Int],
  promised: Int,
  own: [PlayFlourish],
) -> List<PlayFlourish> {
  for lands_at in beats {
    fits = flourishes.filter_map(flourish => {
      at = lands_at - flourish.lead_in_samples
      end = at + flourish.length_samples
      under = recording.voices.filter(voice => voice.start.at < end and at < voice.silent_at)
      if at < promised or under.any(voice => voice.segment.key != flourish.key) { return none }
      if own.any(other => other.at < end and at < other.at + other.samples) { return none }
      PlayFlourish { at, lands_at, samples: flourish.length_samples, clip: flourish.clip }
    })

    if not fits.is_empty() { return fits }
  }

  []
}

// Returns the flourishes that would be right for a reward, over this music, after some others.
pub fn right_answers(
  recording: Recording,
  turn: Turn,
  promised: Int,
  earlier: [Turn],
) -> List<PlayFlourish> {
  reward = turn.reward
  beats = landings(recording, turn)
  previous = earlier.filter_map(each => each.played).last()
  own = earlier.filter(each => each.reward == reward).filter_map(each => each.played)

  for unwelcome in [[own.last()?.clip, previous?.clip], [none, previous?.clip]] {
    welcome = reward.flourishes.filter(flourish => {
      unwelcome.all(clip => clip != flourish.clip)
        or reward.flourishes.all(other => other == flourish or other.key != flourish.key)
    })

    fits = earliest_fits(recording, welcome, beats, promised, own)
    if not fits.is_empty() { return fits }
  }

  earliest_fits(recording, reward.flourishes, beats, promised, own)
}
