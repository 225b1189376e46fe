fn sample_of_beat(rate: SampleRate, bpm: Bpm, beat: Int) -> Int {
  sample_at(beat * beat_length(rate, bpm))
}

test sample_of_beat {
  48_000, 120, 1   => 24_000
  44_100, 110, 1   => 24_054
  44_100, 110, 2   => 48_109
  44_100, 110, 11  => 264_600
  48_000, 92.5, 37 => 1_152_000
  1000, 1000, 1    => 60
  1_000_000, 1, 1  => 60_000_000
}

test "a beat is on its exact sample after a hundred years" {
  minutes = 100 * 365 * 24 * 60
  expect sample_of_beat(44_100, 110, minutes * 110) == minutes * 60 * 44_100
}
