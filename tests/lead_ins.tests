// Holds the limit on a flourish's lead-in against what a game could really hear.

import /segue { Planner, Settings, load_score }
import /src/score { BadScore, BeatCount }
import /src/score_edits { with_changes }
import /src/tempo { SampleRate }

// In tenths of a beat per minute. Even the longest wait at the slowest is under 2^32 samples.
type Tempo = Int where 40 <= it <= 2400

// Each tempo is a segment in D, which suits the mood that has its number. The drone is slower than
// any of them, but in another key.
fn score_with(rate: SampleRate, tempos: [Tempo; 2], wait: BeatCount, lead_in: Int) -> Text {
  source = `
    {"sample_rate": RATE, "moods": ["0", "1"], "segments": [
      {"name": "a", "key": "D", "moods": ["0"], "bpm": FIRST, "bars": 1, "variations": ["a"],
       "exits": [{"after_bars": [1], "to": ["a", "b"]}]},
      {"name": "b", "key": "D", "moods": ["1"], "bpm": SECOND, "bars": 1, "variations": ["b"],
       "exits": [{"after_bars": [1], "to": ["a", "b"]}]},
      {"name": "drone", "key": "A", "bpm": 1, "bars": 1, "variations": ["drone"],
       "exits": [{"after_bars": [1], "to": ["a"]}]}],
     "rewards": [{"name": "gem", "max_wait_beats": WAIT, "flourishes": [
       {"clip": "roll", "key": "D", "lead_in_samples": LEAD, "length_samples": LENGTH}]}]}
    `
  with_changes(source, [
    ("RATE", "{rate}"),
    ("FIRST", "{tempos[0] / 10}.{tempos[0] % 10}"),
    ("SECOND", "{tempos[1] / 10}.{tempos[1] % 10}"),
    ("WAIT", "{wait}"),
    ("LEAD", "{lead_in}"),
    ("LENGTH", "{lead_in + 1}"),
  ])
}

// A moment to report a reward, and how many samples there are from it to the last beat of its wait.
data Chance { mood: Int, now: Int, room: Int }

// A report has the most room just after a beat. The beats' fractions repeat within ten minutes.
fn best_chance(rate: SampleRate, tempos: [Tempo; 2], wait: BeatCount) -> Chance {
  var best = Chance { mood: 0, now: 0, room: 0 }
  for mood, tempo in tempos {
    for beat in 0..tempo {
      now = beat * 600 * rate / tempo + 1
      room = (beat + wait) * 600 * rate / tempo - now
      if room > best.room { best = Chance { mood, now, room } }
    }
  }

  best
}

fn check_longest_lead_in(rate: SampleRate, tempos: [Tempo; 2], wait: BeatCount) {
  Chance { mood, now, room } = best_chance(rate, tempos, wait)
  expect load_score(score_with(rate, tempos, wait, room + 1)) fails BadScore {
    reason: "the lead-in of roll doesn't fit in the wait of reward gem",
  }

  score = load_score(score_with(rate, tempos, wait, room))
  var planner = Planner.start(score, Settings { lookahead: 0, seed: 1 }, 0, "{mood}").0
  _ = planner.reward(now, "gem")
  expect planner.advance(now + 1).any(each => each is :play_flourish(play) and play.at == now)
}

test "a lead-in loads only if some report leaves room for it, and is then heard" (
  rate: SampleRate,
  tempos: [Tempo; 2],
  wait: BeatCount,
) {
  check_longest_lead_in(rate, tempos, wait)
}

test "a lead-in that's exactly as long as the wait is refused, even if a beat is a fraction" {
  // Three beats at 90 bpm are 2000 samples.
  expect best_chance(1000, [900, 1200], 3).room == 1999
  check_longest_lead_in(1000, [900, 1200], 3)
}
