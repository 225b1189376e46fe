import ./samples { garden, garden_json }
import ./score { BadScore }
import ./score_edits { changed, with_changes }
import ./score_file

// The segments are garden, slow_rise, rise, chase and fanfare.
test "the quickest route may pass through bridges and other moods" {
  segments = garden().segments
  expect travel_times(segments, "calm") == [0, 7600, 2000, 1600, 4000]
  expect travel_times(segments, "tense") == [6000, 6000, 2000, 0, 10_000]
  expect travel_times(segments, "won") == [7600, 7600, 3600, 1600, 0]
}

test "a mood opens with the first segment that suits it" {
  expect garden().moods.map(mood => mood.opening) == [0, 0, 3, 4]
}

test "a mood that can't always be reached is refused" {
  one_way = changed(garden_json, `["fanfare", "garden"]}]}]`, `["fanfare"]}]}]`)
  expect score_file.parse(one_way) fails BadScore {
    reason: "no route leads from segment fanfare to calm",
  }

  expect score_file.parse(changed(garden_json, `["won"]`, "[]")) fails BadScore {
    reason: "no segment suits the mood won",
  }
}

test "a segment that's too long to time is refused" {
  endless = with_changes(garden_json, [
    (`"bpm": 60, "bars": 1`, `"bpm": 1, "bars": 20000`),
    (`[1], "to": ["fanfare"`, `[20000], "to": ["fanfare"`),
  ])
  expect score_file.parse(endless) fails BadScore {
    reason: "segment fanfare is too long, at 2^32 samples or more",
  }
}

// The garden and the slow rise are calm, and so is the chase, but it doesn't loop.
test "a segment is endless only if every step of some way on suits the mood" {
  (way_on, expected) = each(
    (`["fanfare", "garden"], "fade`, [true, true, false, true, false]),
    (`["fanfare"], "fade`, [true, false, false, false, false]),
    // A bridge leaves the mood, though it leads straight back.
    (`["rise", "fanfare"], "fade`, [true, false, false, false, false]),
  )

  source = with_changes(garden_json, [
    (`"slow_rise", "key": "D",`, `"slow_rise", "key": "D", "moods": ["calm"],`),
    (`["tense"], "bpm"`, `["tense", "calm"], "bpm"`),
    (`{"after_bars": [2], "to": ["chase"]},`, ""),
    (`["fanfare", "garden"], "fade`, way_on),
  ])
  expect find_endless(score_file.parse(source).segments, "calm") == expected
}
