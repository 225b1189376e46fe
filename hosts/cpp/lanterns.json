{
  "sample_rate": 48000,
  "moods": ["calm", "curious", "tense", "solved"],
  "layers": [
    {"name": "đàn tranh", "moods": ["curious", "tense"], "fade_beats": 4},
    {"name": "trống", "moods": ["tense"], "fade_beats": 1}
  ],
  "segments": [
    {
      "name": "river", "key": "D", "moods": ["calm", "curious"], "bpm": 92, "bars": 4,
      "variations": ["river_a", "river_b", "river_c"],
      "stems": {"đàn tranh": "river_tranh", "trống": "river_trong"},
      "exits": [
        {"after_bars": [4], "to": ["river"]},
        {"after_bars": [2, 4], "to": ["rising", "lanterns"], "fade_beats": 1}
      ]
    },
    {
      "name": "rising", "key": "D", "bpm": 110, "bars": 1, "lead_in_samples": 13000,
      "variations": ["rising"],
      "stems": {"trống": "rising_trong"},
      "exits": [{"after_bars": [1], "to": ["lion_dance", "river"], "fade_beats": 1}]
    },
    {
      "name": "lion_dance", "key": "A", "moods": ["tense"], "bpm": 132.5, "bars": 4,
      "lead_in_samples": 21736,
      "variations": ["lion_dance_a", "lion_dance_b"],
      "stems": {"trống": "lion_dance_trong"},
      "exits": [
        {"after_bars": [4], "to": ["lion_dance"]},
        {"after_bars": [1, 2, 3, 4], "to": ["settling"], "fade_beats": 2}
      ]
    },
    {
      "name": "settling", "key": "D", "bpm": 110, "beats_per_bar": 3, "bars": 1,
      "variations": ["settling"],
      "exits": [{"after_bars": [1], "to": ["river", "lanterns"], "fade_beats": 2}]
    },
    {
      "name": "lanterns", "key": "D", "moods": ["solved"], "bpm": 92, "bars": 2,
      "variations": ["lanterns_a", "lanterns_b"],
      "exits": [{"after_bars": [2], "to": ["lanterns", "river"], "fade_beats": 1}]
    }
  ],
  "rewards": [
    {
      "name": "match",
      "flourishes": [
        {"clip": "chime_d1", "key": "D", "length_samples": 30000},
        {"clip": "chime_d2", "key": "D", "length_samples": 30000},
        {"clip": "chime_a", "key": "A", "length_samples": 20000}
      ]
    },
    {
      "name": "level", "lands_on": "bar", "max_wait_beats": 12,
      "flourishes": [{"clip": "gong_d", "key": "D", "lead_in_samples": 12000, "length_samples": 96000}]
    }
  ]
}
