// The composer's map, with its names resolved, and checked so that the music can always go on.

import ./as_written { are_paced }
import ./routes
import ./tempo { BeatLength, ticks_per_sample }

// A length within a clip.
pub type Samples = Int where 0 <= it < 1 << 32

// A number of beats from a segment's first downbeat.
pub type Beats = Int where 1 <= it <= 1 << 24
pub type BeatCount = u8 where it >= 1

// A place where a segment may give way to the segment at index `to`, whose first downbeat then
// falls there. The old segment fades out from that point.
pub data Exit { beat: Beats, to: Size, fade_beats: u8 }

// An extra instrument, which is heard while the game is in one of these moods.
pub data Layer { name: Text, moods: List<Text>, fade_beats: u8 = 0 }

// The clip that has one layer's part in one segment.
pub data Stem { layer: Text, clip: Text }

pub data Segment {
  name: Text,
  key: Text,
  // The moods that it suits. A bridge has none.
  moods: List<Text>,
  beat_length: BeatLength,
  beats_per_bar: BeatCount,
  // How long its clips play before the first downbeat.
  lead_in: Samples,
  variations: List<Text>,
  stems: List<Stem>,
  exits: List<Exit>,
} where not variations.is_empty()

// How readily the music follows a mood, and how long it then keeps to it.
pub data Pacing { mood: Text, confirm_beats: u8 = 0, stay_beats: u8 = 0, urgent: Bool = false }

pub data Mood {
  name: Text,
  pacing: Pacing,
  // The segment that's played if the music starts in this mood.
  opening: Size,
  // For each segment, how many samples it takes to get to this mood. That's 0 if it suits it.
  travel_times: List<Size>,
  // For each segment, whether the music could stay in this mood forever from there.
  is_endless: List<Bool>,
}

// Says whether the segment at this index suits the mood, without comparing any names.
pub fn Mood.is_suited_by(self, segment: Size) -> Bool {
  proved require segment < @travel_times.size

  @travel_times[segment] == 0
}

pub type Grid = beat | bar

// A short clip that's played over the music. Its lead-in comes before the beat that it lands on.
pub data Flourish { clip: Text, key: Text, lead_in_samples: Samples = 0, length_samples: Samples }
  where lead_in_samples < length_samples, "has to be longer than its lead-in"

pub data Reward {
  name: Text,
  lands_on: Grid = :beat,
  // How many of the coming beats are tried before the reward is dropped.
  max_wait_beats: BeatCount = 8,
  flourishes: List<Flourish>,
}

// Why a score was refused, in words for the composer.
pub data BadScore { reason: Text }

pub type Score {
  pub readonly segments: List<Segment>,
  pub readonly moods: List<Mood>,
  pub readonly layers: List<Layer>,
  pub readonly rewards: List<Reward>,
}
  claim every segment in @segments { can_be_left(@segments, segment) }
  claim every mood in @moods {
    mood.opening == @segments.find_where(segment => segment.moods.has(mood.name))
      and routes.are_travel_times(@segments, mood.name, mood.travel_times)
      and routes.are_endless(@segments, mood.name, mood.is_endless)
  }
  claim have_one_key_each(@rewards.flat_map(reward => reward.flourishes))

// **Keys.** A clip is one recording, so its key is the same whichever reward plays it.
pub spec fn have_one_key_each(flourishes: [Flourish]) -> Bool {
  every flourish in flourishes {
    every other in flourishes {
      if flourish.clip == other.clip { flourish.key == other.key }
    }
  }
}

// No lead-in begins before the downbeat of the segment that it follows. So when a segment is
// chosen, all of its exits are still to come.
pub spec fn can_be_left(segments: [Segment], segment: Segment) -> Bool {
  not segment.exits.is_empty() and every exit in segment.exits {
    exit.to < segments.size
      and segments[exit.to].lead_in * ticks_per_sample <= exit.beat * segment.beat_length
  }
}

// Works out the routes to each mood, and refuses one that can't always be reached.
pub fn Score.new(
  take segments: List<Segment>,
  mood_names: [Text],
  paced: [Pacing],
  take layers: List<Layer>,
  take rewards: List<Reward>,
) -> Score {
  proved require every segment in segments { can_be_left(segments, segment) }
  proved require have_one_key_each(rewards.flat_map(reward => reward.flourishes))
  claim if succeeds {
    result.segments == segments
      and result.moods.map(mood => mood.name) == mood_names
      and are_paced(result.moods, paced)
      and result.layers == layers
      and result.rewards == rewards
  }

  var moods = List<Mood>()
  for name in mood_names {
    opening = segments.find_where(segment => segment.moods.has(name))
      else refuse("no segment suits the mood {name}")
    pacing = paced.first_where(entry => entry.mood == name) else Pacing { mood: name }
    travel_times = routes.travel_times(segments, name)
    is_endless = routes.find_endless(segments, name)
    moods.push(Mood { name, pacing, opening, travel_times, is_endless })
  }

  Score { segments, moods, layers, rewards }
}

pub fn refuse(take reason: Text) -> never { fail BadScore { reason } }
