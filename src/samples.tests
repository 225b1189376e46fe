// A score that several modules' tests share. At 1000 samples a second, a beat at 120 bpm is 500
// samples, and a bar is 2000.

import ./score { Score }
import ./score_file

pub const garden_json = `
  {"sample_rate": 1000, "moods": ["calm", "curious", "tense", "won"], "segments": [
    {"name": "garden", "key": "D", "moods": ["calm", "curious"], "bpm": 120, "bars": 4,
     "variations": ["garden_a", "garden_b"],
     "exits": [{"after_bars": [4], "to": ["garden", "slow_rise"]},
               {"after_bars": [2, 4], "to": ["rise"], "fade_beats": 1}]},
    {"name": "slow_rise", "key": "D", "bpm": 120, "bars": 3, "variations": ["slow_rise"],
     "exits": [{"after_bars": [3], "to": ["chase"]}]},
    {"name": "rise", "key": "D", "bpm": 120, "bars": 1, "lead_in_samples": 250,
     "variations": ["rise"], "exits": [{"after_bars": [1], "to": ["chase", "garden"]}]},
    {"name": "chase", "key": "A", "moods": ["tense"], "bpm": 150, "bars": 2,
     "lead_in_samples": 400, "variations": ["chase_a", "chase_b", "chase_c"],
     "exits": [{"after_bars": [2], "to": ["chase"]},
               {"after_bars": [1, 2], "to": ["fanfare", "garden"], "fade_beats": 2}]},
    {"name": "fanfare", "key": "D", "moods": ["won"], "bpm": 60, "bars": 1,
     "variations": ["fanfare"], "exits": [{"after_bars": [1], "to": ["fanfare", "garden"]}]}]}
  `

// The indexes of its moods.
pub const calm = 0
pub const curious = 1
pub const tense = 2
pub const won = 3

pub fn garden() -> Score { score_file.parse(garden_json) }
