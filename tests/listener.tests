// Listens to what a mixer would play, and holds it against the composer's file. It works from the
// rules in README.md, with exact fractions, and shares no logic with the planner.

import ./sessions { Answer, Call, each_game, make_calls, make_score, play, samples }
import /src/instructions { FadeLayer, PlayFlourish, StartSegment, StopSegment }
import /src/score { Flourish, Pacing, Reward }
import /src/score_file { ScoreFile, SegmentEntry }

// With this many parts in a sample, a beat at each of the score's tempos is a whole number of them.
fn parts_per_sample(file: ScoreFile) -> i128 {
  var parts = 1
  for segment in file.segments { parts *= segment.bpm.units / parts.gcd(segment.bpm.units) }
  parts
}

fn beat_parts(file: ScoreFile, segment: SegmentEntry) -> i128 {
  minute = parts_per_sample(file) * 60_000 * file.sample_rate
  expect minute % segment.bpm.units == 0
  minute / segment.bpm.units
}

data Way { beats: Int, to: SegmentEntry, fade_beats: Int }

fn ways_out(file: ScoreFile, segment: SegmentEntry) -> List<Way> {
  var ways = List<Way>()
  for exit in segment.exits {
    places = exit.after_bars.map(bars => Int(bars) * segment.beats_per_bar)
      + exit.after_beats.map(beats => Int(beats))
    for to in file.segments.filter(other => exit.to.has(other.name)) {
      for beats in places { ways.push(Way { beats, to, fade_beats: exit.fade_beats }) }
    }
  }

  ways
}

// `downbeat` is in parts. The last voice hasn't been stopped, so its length is the whole segment's.
data Voice {
  segment: SegmentEntry,
  start: StartSegment,
  downbeat: i128,
  beats: Int,
  silent_at: Int,
}

// A beat's time is in parts, and so is its length.
data Line { time: i128, length: i128, is_bar: Bool }

data Recording { file: ScoreFile, answers: List<Answer>, voices: List<Voice> }

fn record(seed: u64) -> Recording { record_calls(make_score(seed), each_game(seed), seed) }

// The lookahead never changes in this one.
fn record_plain(seed: u64) -> Recording { record_calls(make_score(seed), make_calls(seed), seed) }

// Plays a game, and expects each change of segment to be exactly on an allowed exit.
fn record_calls(file: ScoreFile, calls: [Call], seed: u64) -> Recording {
  answers = play(file, calls, seed)
  parts = parts_per_sample(file)

  var starts = List<StartSegment>(), stops = List<StopSegment>()
  for instruction in answers.flat_map(answer => answer.instructions) {
    if instruction is :start_segment(start) { starts.push(start) }
    if instruction is :stop_segment(stop) { stops.push(stop) }
  }

  expect starts[0].at == answers[0].lookahead_end and stops.size == starts.size - 1
  var voices = List<Voice>(), downbeat = starts[0].downbeat * parts
  for i, start in starts {
    segment = file.segments.first_where(entry => entry.name == start.segment) else panic("unknown")
    expect start.voice == i and start.at == start.downbeat - segment.lead_in_samples
    expect start.stems.map(stem => (stem.layer, stem.clip))
      == segment.stems.map((layer, clip) => (copy layer, copy clip))
    ways = ways_out(file, segment)
    beat = beat_parts(file, segment)

    next = starts.get(i + 1) else {
      // The music hasn't run out.
      expect ways.any(way => {
        (downbeat + way.beats * beat) / parts - way.to.lead_in_samples
          >= answers[answers.size - 1].promised
      })

      beats = Int(segment.bars) * segment.beats_per_bar
      voices.push(Voice { segment, start, downbeat, beats, silent_at: Int.max_value() })
      break
    }

    way = ways.first_where(each => {
      each.to.name == next.segment and (downbeat + each.beats * beat) / parts == next.downbeat
    }) else panic("voice {i} isn't left by an exit")

    silent_at = Int((downbeat + (way.beats + way.fade_beats) * beat) / parts)
    expect stops[i]
      == StopSegment { at: next.downbeat, samples: silent_at - next.downbeat, voice: i }
    voices.push(Voice { segment, start, downbeat, beats: way.beats, silent_at })
    downbeat += way.beats * beat
  }

  Recording { file, answers, voices }
}

fn Recording.lines(self) -> List<Line> {
  @voices.flat_map(voice => {
    length = beat_parts(@file, voice.segment)
    List.filled_by(voice.beats, beat => Line {
      time: voice.downbeat + beat * length,
      length,
      is_bar: beat % voice.segment.beats_per_bar == 0,
    })
  })
}

fn pacing_of(file: ScoreFile, mood: Str) -> Pacing {
  file.pacing.first_where(entry => entry.mood == mood) else Pacing { mood }
}

// A mood that came to count, and the furthest that any lookahead had reached at that moment.
data Count { mood: Text, promised: Int }

// Returns the range of calls around this one in which the lookahead's end doesn't move on.
fn Recording.standstill(self, call: Int) -> (Int, Int) {
  var first = call, end = call + 1
  while first > 0 and @answers[first].reach == @answers[first - 1].lookahead_end { first -= 1 }
  while end < @answers.size and @answers[end].reach == @answers[end - 1].lookahead_end { end += 1 }
  (first, end)
}

// These calls are a standstill, up to its last mood. Of those that were reported with each length
// of lookahead, only the last has any effect, and a repeat doesn't restart the count.
fn timed_from(answers: [Answer]) -> Int {
  moods = answers.filter(answer => answer.report is :mood(_))
  var from = moods[moods.size - 1]
  for earlier in reverse moods {
    if earlier.lookahead_end == from.lookahead_end { continue }
    if earlier.report != from.report { break }
    from = earlier
  }

  from.lookahead_end
}

fn Recording.counts(self) -> List<Count> {
  parts = parts_per_sample(@file)
  beats = @lines().map(line => Int(line.time / parts))
  :mood(opening) = @answers[0].report else panic("the music starts in a mood")
  var counts: List<Count> = [Count { mood: opening, promised: @answers[0].lookahead_end }]
  var cancel_by: Int? = none, reported_in = 0
  for i, answer in @answers {
    :mood(mood) = answer.report else continue
    (first, end) = @standstill(i)
    if @answers[i + 1..end].any(later => later.report is :mood(_)) { continue }

    // The last one is written down ahead of time, and struck out if it's cancelled.
    if counts.last()?.mood == mood { continue }
    if cancel_by.take() is some(moment)
        and @answers[reported_in + 1..i + 1].all(each => each.reach <= moment) {
      _ = counts.pop()
    }

    if counts.last()?.mood == mood { continue }

    lookahead_end = timed_from(@answers[first..i + 1])
    wait =
      beats.filter(beat => beat >= lookahead_end).first_items(pacing_of(@file, mood).confirm_beats)
    cancel_by = wait.last()
    reported_in = i
    counts.push(Count { mood, promised: max(answer.promised, wait.last() else lookahead_end) })
  }

  counts
}

// Returns the last mood that counted in time for this sample.
fn mood_at(counts: [Count], sample: Int) -> Text {
  counts.last_where(count => count.promised <= sample)?.mood else panic("the music has begun")
}

fn flourishes_in(answer: Answer) -> List<PlayFlourish> {
  answer.instructions.filter_map(instruction => {
    if instruction is :play_flourish(played) { played } else { none }
  })
}

test "the music opens with the first segment that suits the first mood" (seed: u64) {
  recording = record(seed)
  :mood(mood) = recording.answers[0].report else panic("the music starts in a mood")
  expect recording.file.segments.first_where(segment => segment.moods.has(mood))?.name
    == recording.voices[0].segment.name
}

test "no clip is heard twice running, unless the segment has no other" (seed: u64) {
  voices = record(seed).voices
  for i, voice in voices[1..] {
    if voice.start.clip == voices[i].start.clip { expect voice.segment.variations.size == 1 }
  }
}

test "a segment only gets its last variation again if any other was just heard" (seed: u64) {
  voices = record(seed).voices
  var latest = Map<Text, Text>()
  for i, voice in voices {
    expect voice.segment.variations.has(voice.start.clip)
    if latest.get(voice.segment.name) == voice.start.clip {
      just_heard = voices[i - 1].start.clip
      expect voice.segment.variations.all(clip => clip == voice.start.clip or clip == just_heard)
    }

    latest[voice.segment.name] = voice.start.clip
  }
}

// Returns each bar line after the music's first sample, and the mood that its layers have to
// follow.
fn Recording.layer_moods(self) -> List<(Line, Text)> {
  parts = parts_per_sample(@file)
  counts = @counts()
  decisions = @decisions()
  var moods = List<(Line, Text)>()
  for number, line in @lines() {
    if not line.is_bar or line.time / parts <= @answers[0].lookahead_end { continue }
    var mood = mood_at(counts, Int(line.time / parts))
    if decisions.last_where(decision => decision.first_beat <= number)?.stay is some(stay) {
      is_over = stay.end is some(end) and number >= end
      if not is_over and not pacing_of(@file, mood).urgent { mood = stay.mood }
    }

    moods.push((line, mood))
  }

  moods
}

test "on each bar line, the layers follow a staying mood, or else the one that counts" (seed: u64) {
  recording = record(seed)
  parts = parts_per_sample(recording.file)
  start = recording.answers[0].lookahead_end
  moods = recording.layer_moods()
  for layer in recording.file.layers {
    var is_on = recording.answers[0].report is :mood(mood) and layer.moods.has(mood)
    var expected = List<FadeLayer>()
    if is_on {
      expected.push(FadeLayer { at: start, samples: 0, layer: layer.name, is_on })
    }

    for (bar, bar_mood) in moods {
      at = Int(bar.time / parts)
      if layer.moods.has(bar_mood) == is_on { continue }
      is_on = not is_on
      samples = Int((bar.time + layer.fade_beats * bar.length) / parts) - at
      expected.push(FadeLayer { at, samples, layer: layer.name, is_on })
    }

    fades = recording.answers.flat_map(answer => answer.instructions).filter_map(instruction => {
      if instruction is :fade_layer(fade) and fade.layer == layer.name { fade } else { none }
    })

    expect fades == expected
  }
}

// A reward that was reported, the end of the lookahead at the time, and the flourish that it gets.
data Turn { reward: Reward, lookahead_end: Int, played: PlayFlourish? = none }

fn turn_for(file: ScoreFile, answer: Answer) -> Turn? {
  reward = try file.rewards.first_where(each => answer.report == :reward(each.name))
  Turn { reward, lookahead_end: answer.lookahead_end }
}

// Returns the beats or bar lines that are within the reward's wait.
fn Recording.landings(self, turn: Turn) -> List<Int> {
  parts = parts_per_sample(@file)
  @lines()
    .filter(line => line.time / parts >= turn.lookahead_end)
    .first_items(turn.reward.max_wait_beats)
    .filter(line => line.is_bar or turn.reward.lands_on is :beat)
    .map(line => Int(line.time / parts))
}

fn flourish_behind(reward: Reward, played: PlayFlourish) -> Flourish? {
  reward.flourishes.first_where(
    each => each.clip == played.clip and each.length_samples == played.samples
  )
}

// Returns how many flourishes it heard.
fn check_flourishes(recording: Recording) -> Int {
  var count = 0, free_at = Map<Text, Int>(), unplayed = List<Turn>()
  for answer in recording.answers {
    for played in flourishes_in(answer) {
      // Of the reports that could explain it, the one whose wait is the first to run out is used
      // up.
      index = unplayed.find_where(turn => {
        flourish_behind(turn.reward, played) is not none
          and played.at >= turn.lookahead_end
          and recording.landings(turn).has(played.lands_at)
      }) else panic("no reward is waiting for {played.clip} on {played.lands_at}")

      reward = unplayed.remove(index).reward
      flourish = flourish_behind(reward, played) else panic("it was just found")
      end = played.at + flourish.length_samples
      expect played.at >= (free_at.get(reward.name) else 0)
      expect played.lands_at == played.at + flourish.lead_in_samples

      under = recording.voices.filter(voice => voice.start.at < end and played.at < voice.silent_at)
      expect not under.is_empty() and under.all(voice => voice.segment.key == flourish.key)
      free_at[reward.name] = end
      count += 1
    }

    if turn_for(recording.file, answer) is some(turn) { unplayed.push(turn) }
    unplayed.sort_by(turn => turn.lookahead_end)
  }

  count
}

test "a reward plays at most once, on its grid, within its wait, and in the music's key" (
  seed: u64,
) {
  _ = check_flourishes(record(seed))
}

test "the made-up games do have flourishes to check" {
  expect List.filled_by(20, seed => check_flourishes(record_plain(u64(seed)))).sum() >= 100
}

// Returns each way to play one of the flourishes on the first beat where any of them fits, beyond
// what's promised and clear of the reward's own.
fn Recording.earliest_fits(
  self,
  flourishes: [Flourish],
  beats: [Int],
  promised: Int,
  own: [PlayFlourish],
) -> List<PlayFlourish> {
  for lands_at in beats {
    fits = flourishes.filter_map(flourish => {
      at = lands_at - flourish.lead_in_samples
      end = at + flourish.length_samples
      under = @voices.filter(voice => voice.start.at < end and at < voice.silent_at)
      if at < promised or under.any(voice => voice.segment.key != flourish.key) { return none }
      if own.any(other => other.at < end and at < other.at + other.samples) { return none }
      PlayFlourish { at, lands_at, samples: flourish.length_samples, clip: flourish.clip }
    })

    if not fits.is_empty() { return fits }
  }

  []
}

// Returns the flourishes that would be right for a reward, over this music, after some others.
fn Recording.right_answers(self, turn: Turn, promised: Int, earlier: [Turn]) -> List<PlayFlourish> {
  reward = turn.reward
  beats = @landings(turn)
  previous = earlier.filter_map(each => each.played).last()
  own = earlier.filter(each => each.reward == reward).filter_map(each => each.played)

  for unwelcome in [[own.last()?.clip, previous?.clip], [none, previous?.clip]] {
    welcome = reward.flourishes.filter(flourish => {
      unwelcome.all(clip => clip != flourish.clip)
        or reward.flourishes.all(other => other == flourish or other.key != flourish.key)
    })

    fits = @earliest_fits(welcome, beats, promised, own)
    if not fits.is_empty() { return fits }
  }

  @earliest_fits(reward.flourishes, beats, promised, own)
}

fn Turn.is_due(self, promised: Int) -> Bool { @played is some(played) and played.at < promised }

// Adds a call at each moment when a mood comes to count. Another test shows that it's not needed.
fn Recording.with_calls_at_counts(self, calls: [Call]) -> List<Call> {
  counts = @counts()
  var all: List<Call> = [calls[0]]
  for i, call in calls[1..] {
    lookahead = @answers[i].lookahead_end - calls[i].now
    for count in counts {
      if not @answers[i].promised < count.promised < @answers[i + 1].promised { continue }
      now = min(call.now, count.promised - lookahead)
      all.push(Call { now, report: :lookahead(count.promised - now) })
    }

    all.push(call)
  }

  all
}

test "a reward gets the earliest flourish that fits, and is only dropped if none does" (seed: u64) {
  file = make_score(seed)
  game = each_game(seed)
  recording = record_calls(file, game, seed)
  counts = recording.counts()
  calls = recording.with_calls_at_counts(game)
  answers = play(file, calls, seed)
  var waiting = List<Turn>(), handed_over = List<Turn>(), placed = List<Turn>()
  var reported = List<Turn>(), placed_for = 1
  for i, answer in answers {
    due = waiting
      .filter(turn => turn.is_due(answer.promised))
      .sorted_by(turn => turn.played?.at else 0)
    expect flourishes_in(answer) == due.filter_map(turn => turn.played)
    waiting.retain(turn => not turn.is_due(answer.promised))
    handed_over += due

    if turn_for(file, answer) is some(turn) { reported.push(turn) }

    // Until more is taken in, only the last mood to count has a say.
    if answers.get(i + 1)?.promised == answer.promised { continue }
    mood = mood_at(counts, answer.promised)
    counted = counts.count(count => count.promised <= answer.promised)
    if counted != placed_for {
      reported = replace(edit waiting, []) + reported
      placed = copy handed_over
      placed_for = counted
    }

    if reported.is_empty() { continue }

    // A later mood may have changed what was heard, so this plays the music that was planned at the
    // time, for longer than any wait and flourish. That also shows what chance had chosen.
    // Reporting the mood that counts cancels any that doesn't yet.
    cancel = Call { now: calls[i].now, report: :mood(mood) }
    later = Call { now: calls[i].now + samples(file.sample_rate, 60_000), report: :position }
    planned = record_calls(file, calls[..i + 1] + [cancel, later], seed)
    chosen = flourishes_in(planned.answers[i + 2])
    for turn in replace(edit reported, []) {
      right = planned.right_answers(turn, answer.promised, placed)
      played = right.first_where(each => chosen.has(each))
      expect (played is none) == right.is_empty()
      waiting.push(Turn { ..turn, played })
      placed.push(Turn { ..turn, played })
    }
  }
}

test "if any of a burst goes unheard, what's heard leaves no room for it" (seed: u64) {
  // The last mood counts at once, so the music that's heard is what the burst was placed on.
  var file = make_score(seed)
  for edit entry in file.pacing { entry.confirm_beats = 0 }
  reward = file.rewards[0]
  game = each_game(seed).filter(call => call.report != :reward(reward.name))
  last = game.size - 1
  size = each(3, 50)
  burst = List.filled(size, Call { now: game[last - 1].now, report: :reward(reward.name) })
  recording = record_calls(file, game[..last] + burst + [game[last]], seed)
  _ = check_flourishes(recording)

  heard = recording.answers.flat_map(flourishes_in)
    .filter(played => flourish_behind(reward, played) is not none)
  if heard.size == size { return }
  answer = recording.answers[last]
  beats = recording.landings(Turn { reward, lookahead_end: answer.lookahead_end })
  expect recording.earliest_fits(reward.flourishes, beats, answer.promised, heard).is_empty()
}

// Returns the fewest parts from the segment's downbeat to one in the mood.
fn soonest(file: ScoreFile, segment: SegmentEntry, mood: Str) -> i128 {
  var best = Map.of_pairs([(segment.name, i128(0))])
  for _ in file.segments {
    for from in file.segments {
      time = best.get(from.name) else continue
      for way in ways_out(file, from) {
        arrival = time + way.beats * beat_parts(file, from)
        best[way.to.name] = min(arrival, best.get(way.to.name) else arrival)
      }
    }
  }

  file.segments.filter(to => to.moods.has(mood)).filter_map(to => best.get(to.name)).min()
    else panic("every mood can be reached")
}

test "the last mood is reached by the quickest route that was still open" (seed: u64) {
  recording = record(seed)
  parts = parts_per_sample(recording.file)
  Wish { mood, free_from } = recording.wishes().last() else panic("the music starts in a mood")
  expect recording.answers.last_where(answer => answer.report is :mood(_))?.report == :mood(mood)

  // The route begins where any stay lets the mood choose.
  decisions = recording.decisions()
  latest = recording.voices.find_last_where(voice => voice.start.at < free_from) else 0
  current = latest
    + (decisions[latest..].find_where(decision => decision.mood == mood)
      else panic("a stay never ends"))
  from = recording.voices[current]
  if from.segment.moods.has(mood) { return }

  best = decisions[current].ways
      .map(way => {
        exit = from.downbeat + way.beats * beat_parts(recording.file, from.segment)
        exit + soonest(recording.file, way.to, mood)
      })
      .min()
    else panic("there's always an exit left")

  // Routes are compared in whole samples, which can lose a part of one for each segment.
  hops = recording.voices[current..].find_where(voice => voice.segment.moods.has(mood))
    else panic("the mood is never reached")
  expect best <= recording.voices[current + hops].downbeat < best + hops * parts
}

// A mood, and the first sample where it could change the music.
data Wish { mood: Text, free_from: Int }

fn Recording.wishes(self) -> List<Wish> {
  // It's too late for the lookahead, and for as long as a flourish has been promised.
  flourishes = @answers.flat_map(flourishes_in)
  @counts().map(count => {
    promised = flourishes.filter(played => played.at < count.promised)
    promised_until = promised.map(played => played.at + played.samples).max() else 0
    Wish { mood: count.mood, free_from: max(count.promised, promised_until) }
  })
}

fn whole_samples(file: ScoreFile, segment: SegmentEntry, way: Way) -> Int {
  way.beats * 60_000 * file.sample_rate / segment.bpm.units
}

// Returns the fewest whole samples from each segment's downbeat to one in the mood.
fn times_to(file: ScoreFile, mood: Str) -> Map<Text, Int> {
  var times = Map.of(file.segments.filter(to => to.moods.has(mood)), to => (to.name, 0))
  for _ in file.segments {
    for from in file.segments {
      for way in ways_out(file, from) {
        time = whole_samples(file, from, way) + (times.get(way.to.name) else continue)
        times[from.name] = min(time, times.get(from.name) else time)
      }
    }
  }

  times
}

fn keep_least(edit ways: List<Way>, measure: fn(Way) -> Int) {
  least = ways.map(way => measure(way)).min()
  ways.retain(way => measure(way) == least)
}

fn best_ways(
  file: ScoreFile,
  from: SegmentEntry,
  open: [Way],
  mood: Str,
  time_left: Map<Text, Int>,
) -> List<Way> {
  var ways = copy open
  if from.moods.has(mood) {
    endless = endless_in(file, mood)
    keep_least(edit ways, way => if endless.has(way.to.name) { 0 } else { 1 })
    keep_least(edit ways, way => if way.to.moods.has(mood) { 0 } else { 1 })
    keep_least(edit ways, way => -way.beats)
    keep_least(edit ways, way => time_left[way.to.name])
  } else {
    keep_least(edit ways, way => whole_samples(file, from, way) + time_left[way.to.name])
    keep_least(edit ways, way => way.beats)
  }

  keep_least(edit ways, way => if way.to.name == from.name { 1 } else { 0 })
  ways
}

// Returns the ways out of a voice that start nothing before this sample.
fn open_ways(file: ScoreFile, voice: Voice, free_from: Int) -> List<Way> {
  ways_out(file, voice.segment).filter(way => {
    exit = voice.downbeat + way.beats * beat_parts(file, voice.segment)
    exit / parts_per_sample(file) - way.to.lead_in_samples >= free_from
  })
}

// A staying mood, and the number of the played beat where its stay ends, once that has begun.
data Stay { mood: Text, end: Int? }

type Reason = no_stay | urgent | on_bridge | within_stay | after_stay | leaves_anyway

// What a voice keeps to, which mood chooses the way out of it, and among which ways.
data Decision { stay: Stay?, first_beat: Int, reason: Reason, mood: Text, ways: List<Way> }

fn decide(file: ScoreFile, voice: Voice, first_beat: Int, stay: Stay?, wish: Wish) -> Decision {
  open = open_ways(file, voice, wish.free_from)
  free = Decision { stay, first_beat, reason: :no_stay, mood: wish.mood, ways: open }
  staying = stay else return free
  if staying.mood == wish.mood { return free }
  if pacing_of(file, wish.mood).urgent { return Decision { ..free, reason: :urgent } }
  end = staying.end else return Decision { ..free, reason: :on_bridge, mood: staying.mood }

  usual = best_ways(file, voice.segment, open, staying.mood, times_to(file, staying.mood))[0]
  if first_beat + usual.beats >= end {
    Decision {
      ..free,
      reason: :after_stay,
      ways: open.filter(way => first_beat + way.beats >= end),
    }
  } else if usual.to.moods.has(staying.mood) {
    Decision { ..free, reason: :within_stay, mood: staying.mood }
  } else {
    Decision { ..free, reason: :leaves_anyway, ways: open.filter(way => way.beats == usual.beats) }
  }
}

// Returns a decision for each voice.
fn Recording.decisions(self) -> List<Decision> {
  wishes = @wishes()
  var decisions = List<Decision>(), stay: Stay? = none, played = 0
  for i, from in @voices {
    left_at = @voices.get(i + 1)?.start.at else Int.max_value()
    wish = wishes.last_where(each => each.free_from <= left_at) else panic("none")
    decision = decide(@file, from, played, stay, wish)
    decisions.push(decision)
    to = @voices.get(i + 1)?.segment else break
    played += from.beats

    // A stay that's run out stays on the books, where it holds nothing back.
    if stay is some(was) and to.name != from.segment.name {
      if decision.mood != was.mood or not to.moods.has(was.mood) { stay = none }
    }

    mood = decision.mood
    beats = pacing_of(@file, mood).stay_beats
    if beats == 0 { continue }
    if to.moods.is_empty() { stay = Stay { mood, end: none } }
    if to.moods.has(mood) and not from.segment.moods.has(mood) {
      stay = Stay { mood, end: played + beats }
    }
  }

  decisions
}

test "every change of segment is a best one for the mood that counts, as far as a stay allows" (
  seed: u64,
) {
  recording = record(seed)
  decisions = recording.decisions()
  file = recording.file
  times = Map.of(file.moods, mood => (copy mood, times_to(file, mood)))
  for i, next in recording.voices[1..] {
    from = recording.voices[i]
    decision = decisions[i]
    ways = best_ways(file, from.segment, decision.ways, decision.mood, times[decision.mood])
    expect ways.any(way => way.beats == from.beats and way.to.name == next.segment.name)
  }
}

// Returns the segments from which the music could stay in the mood forever. A walk through more
// segments than the score has must have come round to one of them again.
fn endless_in(file: ScoreFile, mood: Str) -> List<Text> {
  suited = file.segments.filter(segment => segment.moods.has(mood))
  var names = suited.map(segment => segment.name)
  for _ in suited {
    names = suited
      .filter(segment => segment.exits.any(exit => exit.to.any(to => names.has(to))))
      .map(segment => segment.name)
  }

  names
}

// Returns how many times the music could have strayed, by a segment that suits the mood for now.
fn check_steady_moods(recording: Recording) -> Int {
  wishes = recording.wishes()
  decisions = recording.decisions()
  var steady: Wish? = none, dead_ends = 0
  for i, next in recording.voices[1..] {
    wish = wishes.last_where(each => each.free_from <= next.start.at) else panic("none")
    ways = decisions[i].ways.filter(way => way.to.moods.has(wish.mood))
    endless = endless_in(recording.file, wish.mood)
    if decisions[i].mood == wish.mood
        and recording.voices[i].segment.moods.has(wish.mood)
        and ways.any(way => endless.has(way.to.name)) {
      steady = wish
      dead_ends += ways.count(way => not endless.has(way.to.name))
    }

    if steady == wish { expect next.segment.moods.has(wish.mood) }
  }

  dead_ends
}

test "while a mood counts, music with an open way to stay in it forever never leaves it" (
  seed: u64,
) {
  _ = check_steady_moods(record(seed))
}

test "the made-up games do have dead ends within a mood" {
  dead_ends = List.filled_by(200, seed => check_steady_moods(record_plain(u64(seed))))
  expect dead_ends.count(count => count > 0) >= 5
}

test "the made-up games do meet each rule about staying" {
  decisions =
    List.filled_by(100, seed => record_plain(u64(seed)).decisions()).flat_map(each => each)
  for reason in Reason.all { expect decisions.count(each => each.reason == reason) >= 5 }
}
