// Tests which variations are heard in the made-up games.

import ./recorder { record }

test "no clip is heard twice running, unless the segment has no other" (seed: u64) {
  voices = record(seed).voices
  for i, voice in voices[1..] {
    if voice.start.clip == voices[i].start.clip { expect voice.segment.variations.size == 1 }
  }
}

test "a segment only gets its last variation again if any other was just heard" (seed: u64) {
  voices = record(seed).voices
  var latest = Map<Text, Text>()
  for i, voice in voices {
    expect voice.segment.variations.has(voice.start.clip)
    if latest.get(voice.segment.name) == voice.start.clip {
      just_heard = voices[i - 1].start.clip
      expect voice.segment.variations.all(clip => clip == voice.start.clip or clip == just_heard)
    }

    latest[voice.segment.name] = voice.start.clip
  }
}
