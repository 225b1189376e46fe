// What it means for a loaded score to be the one in the composer's file. Nothing here is run.

import ./score { Exit, Mood, Pacing, Score, Segment }
import ./score_file { ExitEntry, ScoreFile, SegmentEntry }
import ./tempo { is_beat_length }

pub spec fn is_as_written(file: ScoreFile, score: Score) -> Bool {
  names = file.segments.map(entry => entry.name)
  are_distinct(names)
    and score.segments.size == file.segments.size
    and (every i, entry in file.segments {
      has_details(file, entry, score.segments[i])
        and has_exits(names, entry, score.segments[i].exits)
    })
    and score.moods.map(mood => mood.name) == file.moods
    and are_paced(score.moods, file.pacing)
    and score.layers == file.layers
    and score.rewards == file.rewards
}

pub spec fn are_distinct(names: [Text]) -> Bool {
  every j in 0..names.size {
    every i in 0..j { names[i] != names[j] }
  }
}

// Each mood has its entry, or else is followed at once and has no stay.
pub spec fn are_paced(moods: [Mood], entries: [Pacing]) -> Bool {
  every mood in moods {
    pacing = mood.pacing
    pacing.mood == mood.name
      and if entries.any(entry => entry.mood == mood.name) {
        entries.has(pacing)
      } else {
        pacing.confirm_beats == 0 and pacing.stay_beats == 0 and not pacing.urgent
      }
  }
}

pub spec fn has_details(file: ScoreFile, entry: SegmentEntry, segment: Segment) -> Bool {
  segment.name == entry.name
    and segment.key == entry.key
    and segment.moods == entry.moods
    and is_beat_length(segment.beat_length, file.sample_rate, entry.bpm)
    and segment.beats_per_bar == entry.beats_per_bar
    and segment.lead_in == entry.lead_in_samples
    and segment.variations == entry.variations
    and segment.stems.size == entry.stems.size
    and every i, stem in entry.stems.entry_list() {
      segment.stems[i].layer == stem.key and segment.stems[i].clip == stem.value
    }
}

// **Exits.** None was made up, and none was lost. `names` has the name of each segment.
pub spec fn has_exits(names: [Text], entry: SegmentEntry, exits: [Exit]) -> Bool {
  every exit: Exit {
    exits.has(exit) == any group in entry.exits { allows(names, entry, group, exit) }
  }
}

pub spec fn allows(names: [Text], entry: SegmentEntry, group: ExitEntry, exit: Exit) -> Bool {
  exit.to < names.size
    and group.to.has(names[exit.to])
    and exit.fade_beats == group.fade_beats
    and has_place(entry, group, exit.beat)
}

pub spec fn has_place(entry: SegmentEntry, group: ExitEntry, beat: Int) -> Bool {
  (any bars in group.after_bars { bars * entry.beats_per_bar == beat })
    or (any beats in group.after_beats { beats == beat })
}

// Each flourish's lead-in is shorter than its reward's wait, at the exact tempo of some segment in
// its key.
pub spec fn lead_ins_fit(file: ScoreFile) -> Bool {
  every reward in file.rewards {
    every flourish in reward.flourishes {
      any entry in file.segments {
        entry.key == flourish.key
          and flourish.lead_in_samples * entry.bpm.units
            < reward.max_wait_beats * 60_000 * file.sample_rate
      }
    }
  }
}

// No segment has a clip twice, whether as a variation or as a stem.
pub spec fn clips_are_distinct(segments: [Segment]) -> Bool {
  every segment in segments {
    are_distinct(segment.variations + segment.stems.map(stem => stem.clip))
  }
}
