// Exact musical time. A beat is seldom a whole number of samples, so adding up rounded beats would
// drift. Time is counted in tiny ticks instead, and only rounded when the mixer is given a
// position.

pub type SampleRate = Int where 1000 <= it <= 1_000_000

pub type Thousandths = Decimal(3)
pub type Bpm = Thousandths where 1 <= it <= 1000

pub const ticks_per_sample: i128 = 1 << 64

// A position, or a length of time. 2^56 samples is far beyond any position that the game may
// report.
pub type Ticks = i128 where 0 <= it <= 1 << 120

// From 60 samples, at the lowest rate and the highest tempo, to 60 million.
pub type BeatLength = i128 where 60 << 64 <= it <= 60_000_000 << 64

// It's less than a tick longer than the true length, 60 * rate / bpm samples.
pub spec fn is_beat_length(length: BeatLength, rate: SampleRate, bpm: Bpm) -> Bool {
  0 <= length * bpm.units - 60_000 * rate * ticks_per_sample < bpm.units
}

// Rounding up matters. If this were a little short, a beat that falls exactly on a sample would be
// put on the one before.
pub fn beat_length(rate: SampleRate, bpm: Bpm) -> BeatLength {
  claim is_beat_length(result, rate, bpm)

  (60_000 * i128(rate) * ticks_per_sample + bpm.units - 1) / bpm.units
}

// Returns the sample that a moment falls in.
pub fn sample_at(time: Ticks) -> Size {
  claim result * ticks_per_sample <= time < (result + 1) * ticks_per_sample

  Int(time / ticks_per_sample)
}

// **No drift.** After up to a trillion beats, the ticks still give the very sample that exact
// fractions do.
pub proof fn beats_never_drift(rate: SampleRate, bpm: Bpm, start: Size, beats: Size) {
  require beats <= 1 << 40

  claim (start * ticks_per_sample + beats * beat_length(rate, bpm)) / ticks_per_sample
    == start + beats * 60_000 * rate / bpm.units

  spec time = beats * beat_length(rate, bpm)
  spec exact = beats * 60_000 * rate
  spec sample = exact / bpm.units

  // Each beat's rounding adds a little excess.
  spec excess = beat_length(rate, bpm) * bpm.units - 60_000 * rate * ticks_per_sample

  // The excess of all the beats together is too small to reach the next sample.
  prove 0 <= beats * excess < ticks_per_sample
  prove sample * ticks_per_sample <= time < (sample + 1) * ticks_per_sample
}
