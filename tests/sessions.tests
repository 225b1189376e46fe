// Makes up scores, and games that are played to them.

import json
import random { Rng }
import /segue { Planner, Settings, load_score }
import /src/instructions { Instruction }
import /src/score { Flourish, Grid, Layer, Pacing, Reward }
import /src/score_file { ExitEntry, ScoreFile, SegmentEntry }
import /src/tempo { Bpm, SampleRate, Thousandths }

pub const moods: List<Text> = ["calm", "tense", "won"]
const keys: List<Text> = ["D", "A"]

// Beats at these often fall exactly on a sample, and routes between them often tie.
const round_tempos: List<Bpm> = [90, 110, 120, 132.5]

fn any_of<T: Copy>(edit rng: Rng, items: [T]) -> T { items[rng.below(items.size)] }

fn some_moods(edit rng: Rng) -> List<Text> { moods.filter(_ => rng.below(4) == 0) }

fn make_sample_rate(seed: u64) -> SampleRate {
  var rng = random.stream(seed, 3)
  odd_rate = rng.between(1000, 1_000_000)
  any_of(edit rng, [1000, 1000, 1000, 44_100, 48_000, 1_000_000, odd_rate])
}

pub fn samples(rate: SampleRate, milliseconds: Int) -> Int { milliseconds * rate / 1000 }

// Each segment can lead to the next, and the first three have a mood each, so the score is valid.
pub fn make_score(seed: u64) -> ScoreFile {
  var rng = random.new(seed)
  sample_rate = make_sample_rate(seed)
  odd_tempos = List.filled_by(3, _ => Bpm(Thousandths.units(rng.between(50_000, 240_000))))
  tempos = any_of(edit rng, [round_tempos, odd_tempos])

  count = rng.between(3, 8)
  var segments =
    List.filled_by(count, index => make_segment(edit rng, index, count, sample_rate, tempos))
  rng.shuffle(edit segments)

  layers = List.filled_by(2, i => {
    Layer { name: "layer {i}", moods: some_moods(edit rng), fade_beats: u8(rng.below(6)) }
  })

  var rewards = List.filled_by(2, i => make_reward(edit rng, "reward {i}", sample_rate))

  // A shared clip is a sample longer in the second reward, so a listener can tell whose it is.
  for flourish in rewards[0].flourishes.filter(_ => rng.below(2) == 0) {
    rewards[1].flourishes.push(Flourish { ..flourish, length_samples: flourish.length_samples + 1 })
  }

  // A lead-in that outlasts its wait would be refused, so it's cut to the longest that isn't.
  for edit reward in rewards {
    wait = Int(reward.max_wait_beats) * 60_000 * sample_rate
    for edit flourish in reward.flourishes {
      in_key = segments.filter(segment => segment.key == flourish.key)
      longest = in_key.map(segment => (wait - 1) / segment.bpm.units).max() else panic("it has one")
      flourish.lead_in_samples = min(flourish.lead_in_samples, longest)
    }
  }

  ScoreFile { sample_rate, moods, pacing: make_pacing(seed), layers, segments, rewards }
}

// A quarter of the scores have none.
fn make_pacing(seed: u64) -> List<Pacing> {
  var rng = random.stream(seed, 5)
  if rng.below(4) == 0 { return [] }
  moods.filter(_ => rng.below(6) > 0).map(mood => Pacing {
    mood,
    confirm_beats: any_of(edit rng, [u8(0), 0, 1, 2, 4, 12]),
    stay_beats: any_of(edit rng, [u8(0), 1, 3, 6, 12, 40]),
    urgent: rng.below(4) == 0,
  })
}

fn make_segment(
  edit rng: Rng,
  index: Int,
  count: Int,
  rate: SampleRate,
  tempos: [Bpm],
) -> SegmentEntry {
  bars = u16(rng.between(1, 3))
  beats_per_bar = u8(rng.between(2, 5))

  var exits = List<ExitEntry>()
  for to in 0..count {
    beats = List.filled_by(Int(bars) * beats_per_bar - 1, i => i + 1).filter(_ => rng.below(8) == 0)
    reaches_end = to == (index + 1) % count or rng.below(3) == 0
    if beats.is_empty() and not reaches_end { continue }
    exits.push(ExitEntry {
      after_bars: if reaches_end { [bars] } else { [] },
      after_beats: beats.map(beat => u16(beat)),
      to: ["segment {to}"],
      fade_beats: any_of(edit rng, [u8(0), 0, 1, 9]),
    })
  }

  // No lead-in is longer than this, so each one fits before any exit.
  shortest_beat = tempos.map(bpm => 60_000 * rate / bpm.units).min() else panic("it has tempos")
  stems = [0, 1].filter(_ => rng.below(2) == 0)
  variations = List.filled_by(rng.between(1, 3), i => {
    if rng.below(2) == 0 { "shared clip {i}" } else { "clip {index}.{i}" }
  })

  SegmentEntry {
    name: "segment {index}",
    key: if index < 2 { keys[index] } else { any_of(edit rng, keys) },
    moods: if index < 3 { [moods[index]] } else { some_moods(edit rng) },
    bpm: any_of(edit rng, tempos),
    beats_per_bar,
    bars,
    lead_in_samples: any_of(edit rng, [0, 1, samples(rate, 200), shortest_beat]),
    variations,
    stems: Map.of(stems, i => ("layer {i}", "stem {index}.{i}")),
    exits,
  }
}

fn make_reward(edit rng: Rng, name: Str, rate: SampleRate) -> Reward {
  flourishes = List.filled_by(rng.between(1, 4), i => {
    lead_in_samples = samples(rate, any_of(edit rng, [0, 100, 700]))
    length_samples =
      lead_in_samples + any_of(edit rng, [1, samples(rate, 500), samples(rate, 2500)])
    Flourish { clip: "{name}.{i}", key: any_of(edit rng, keys), lead_in_samples, length_samples }
  })

  lands_on = any_of(edit rng, Grid.all)
  longest_wait = any_of(edit rng, [10, 10, 40])
  Reward { name, lands_on, max_wait_beats: u8(rng.between(1, longest_wait)), flourishes }
}

pub type Report = position | mood(Text) | reward(Text) | lookahead(Int)
pub data Call { now: Int, report: Report }

// The first call starts the music. The last leaves time for any route to be played.
pub fn make_calls(seed: u64) -> List<Call> {
  var rng = random.stream(seed, 1)
  rate = make_sample_rate(seed)
  steps = [16, 250, 500, 1000, 2000, 15_000].map(ms => samples(rate, ms)) + [0, 1]

  var now = any_of(edit rng, [0, 12_345, 1 << 40])
  var calls: List<Call> = [Call { now, report: :mood(any_of(edit rng, moods)) }]
  for _ in 0..rng.below(60) {
    now += any_of(edit rng, steps)
    report: Report = match rng.below(4) {
      0 => :position
      1 => :mood(any_of(edit rng, moods))
      else => :reward("reward {rng.below(2)}")
    }

    calls.push(Call { now, report })
  }

  calls + [Call { now: now + samples(rate, 240_000), report: :position }]
}

// Changes the lookahead between some of the calls, often at the position of one of them.
fn with_lookaheads(calls: [Call], rate: SampleRate, edit rng: Rng) -> List<Call> {
  lengths = [0, 100, 900, 5000, 20_000].map(ms => samples(rate, ms)) + [1]
  var mixed: List<Call> = [calls[0]]
  for i, call in calls[1..] {
    var now = calls[i].now
    for _ in 0..any_of(edit rng, [0, 0, 0, 1, 1, 2]) {
      between = rng.between(now, min(call.now, now + samples(rate, 15_000)))
      now = any_of(edit rng, [now, between])
      mixed.push(Call { now, report: :lookahead(any_of(edit rng, lengths)) })
    }

    mixed.push(call)
  }

  mixed
}

// Has the test run on a game as it's made, and again with changes of lookahead.
pub fn each_game(seed: u64) -> List<Call> {
  var rng = random.stream(seed, 6)
  calls = make_calls(seed)
  if each(false, true) { with_lookaheads(calls, make_sample_rate(seed), edit rng) } else { calls }
}

// A call, and what it returned.
pub data Answer {
  report: Report,
  // The first sample beyond its lookahead, and how far that got before the call shortened it.
  lookahead_end: Int,
  reach: Int,
  // The first sample beyond every lookahead so far.
  promised: Int,
  instructions: List<Instruction>,
}

pub fn play(file: ScoreFile, calls: [Call], seed: u64) -> List<Answer> {
  var lookahead = samples(file.sample_rate, [0, 100, 5000][Int(seed % 3)])
  settings = Settings { lookahead, seed }
  :mood(mood) = calls[0].report else panic("the first call has a mood")
  started = Planner.start(load_score(json.encode(file)), settings, calls[0].now, mood)

  var planner = started.0, answers = List<Answer>()
  for i, call in calls {
    instructions = match call.report {
      :mood(_) if i == 0 => started.1
      :mood(name) => planner.set_mood(call.now, name)
      :reward(name) => planner.reward(call.now, name)
      :position => planner.advance(call.now)
      :lookahead(length) => planner.set_lookahead(call.now, length)
    }

    old_end = call.now + lookahead
    if call.report is :lookahead(length) { lookahead = length }
    lookahead_end = call.now + lookahead
    reach = max(old_end, lookahead_end)
    promised = max(reach, answers.last()?.promised else reach)
    answers.push(Answer { report: call.report, lookahead_end, reach, promised, instructions })
  }

  answers
}

fn all_heard(answers: [Answer]) -> List<Instruction> {
  answers.flat_map(answer => answer.instructions).sorted_by(instruction => instruction.at())
}

test "no instruction lands inside a lookahead that was already reported" (seed: u64) {
  answers = play(make_score(seed), each_game(seed), seed)
  for i in 1..answers.size {
    expect answers[i].instructions.all(instruction => instruction.at() >= answers[i - 1].promised)
  }
}

test "a mixer needs only the samples to put each layer's fades in order" (seed: u64) {
  var set_at = Map<Text, Int>()
  for answer in play(make_score(seed), each_game(seed), seed) {
    for instruction in answer.instructions {
      :fade_layer(fade) = instruction else continue
      if set_at.get(fade.layer) is some(earlier) { expect earlier < fade.at }
      set_at[fade.layer] = fade.at
    }
  }
}

test "extra calls, and moods that are taken back at once, change nothing" (seed: u64) {
  calls = each_game(seed)
  var rng = random.stream(seed, 2), busy = List<Call>(), mood = calls[0].report
  for i, call in calls[..calls.size - 1] {
    busy.push(call)
    if call.report is :mood(_) { mood = call.report }

    now = rng.between(call.now, calls[i + 1].now)
    busy.push(Call { now, report: :position })
    busy.push(Call { now, report: :mood(any_of(edit rng, moods)) })
    busy.push(Call { now, report: mood })
  }

  busy.push(calls[calls.size - 1])
  quiet = all_heard(play(make_score(seed), calls, seed))
  noisy = all_heard(play(make_score(seed), busy, seed))
  expect quiet.size == noisy.size and quiet.all(instruction => noisy.has(instruction))
}

test "with no report afterwards, changing the lookahead changes nothing that's heard" (seed: u64) {
  file = make_score(seed)
  calls = each_game(seed)
  var rng = random.stream(seed, 7)
  last_report = rng.below(calls.size - 1)

  // Both games end with the same lookahead, so that they get equally far.
  end = Call {
    now: calls[calls.size - 1].now,
    report: :lookahead(samples(file.sample_rate, 20_000)),
  }

  frames = calls[last_report..calls.size - 1].map(call => Call { now: call.now, report: :position })
  changes = with_lookaheads(frames + [end], file.sample_rate, edit rng)[1..]

  expected = all_heard(play(file, calls[..last_report + 1] + [end], seed))
  heard = all_heard(play(file, calls[..last_report + 1] + changes, seed))
  expect heard.size == expected.size and expected.all(instruction => heard.has(instruction))
}

test "giving the lookahead the length that it has is just an advance" (seed: u64) {
  calls = each_game(seed)
  answers = play(make_score(seed), calls, seed)
  var same = copy calls
  for i, edit call in same {
    if call.report is :position {
      call.report = :lookahead(answers[i].lookahead_end - call.now)
    }
  }

  expect play(make_score(seed), same, seed).map(answer => answer.instructions)
    == answers.map(answer => answer.instructions)
}

// Returns all that's heard but the flourishes.
fn music_heard(answers: [Answer]) -> List<Instruction> {
  all_heard(answers).filter(instruction => instruction is not :play_flourish(_))
}

test "rewards that haven't begun have no say in where the music goes" (seed: u64) {
  calls = each_game(seed)
  end = calls[calls.size - 1]
  var rng = random.stream(seed, 4), plain = copy calls[..calls.size - 1], rewarded = copy plain

  // The position stands still, and the last mood counts at once, so none of these rewards can begin
  // before it does.
  var file = make_score(seed)
  for edit entry in file.pacing { entry.confirm_beats = 0 }
  now = plain[plain.size - 1].now
  for _ in 0..3 {
    for _ in 0..rng.below(4) {
      rewarded.push(Call { now, report: :reward("reward {rng.below(2)}") })
    }

    mood = Call { now, report: :mood(any_of(edit rng, moods)) }
    plain.push(mood)
    rewarded.push(mood)
  }

  expected = music_heard(play(file, plain + [end], seed))
  heard = music_heard(play(file, rewarded + [end], seed))
  expect heard.size == expected.size and expected.all(instruction => heard.has(instruction))
}

test "a flourish is handed over by the first call whose lookahead takes it in" (seed: u64) {
  answers = play(make_score(seed), each_game(seed), seed)
  for i in 1..answers.size {
    for instruction in answers[i].instructions {
      :play_flourish(played) = instruction else continue
      expect answers[i - 1].promised <= played.at < answers[i].reach
    }
  }
}

test "a mood that's overtaken before it counts changes nothing" (seed: u64) {
  // The game never reports this mood, which would be heard at once if it counted.
  var file = make_score(seed)
  file.moods.push("fleeting")
  file.pacing.push(Pacing { mood: "fleeting", confirm_beats: 255, stay_beats: 8, urgent: true })
  for edit layer in file.layers { layer.moods.push("fleeting") }
  file.segments[0].moods.push("fleeting")

  // Each one stands for 40 seconds, after a lull in which the last real mood has come to count,
  // even if it was timed from a lookahead of 20 seconds that then shrank.
  var calls = each_game(seed), wavering = List<Call>(), mood = calls[0].report, delay = 0
  lull = samples(file.sample_rate, 40_000)
  last = calls.size - 1
  for i, edit call in calls {
    call.now += delay
    wavering.push(call)
    if call.report is :mood(_) { mood = call.report }
    if i % 10 != 5 or i == last { continue }

    wavering.push(Call { now: call.now + lull, report: :mood("fleeting") })
    wavering.push(Call { now: call.now + 2 * lull, report: mood })
    delay += 2 * lull
  }

  expected = all_heard(play(file, calls, seed))
  heard = all_heard(play(file, wavering, seed))
  expect heard.size == expected.size and expected.all(instruction => heard.has(instruction))
}

test "the made-up games do have reports inside a lookahead that has shrunk" {
  var rng = random.new(1), answers = List<Answer>()
  for seed in u64(0)..20 {
    calls = with_lookaheads(make_calls(seed), make_sample_rate(seed), edit rng)
    answers += play(make_score(seed), calls, seed)
      .filter(answer => answer.lookahead_end < answer.promised)
  }

  expect answers.count(answer => answer.report is :mood(_)) >= 20
  expect answers.count(answer => answer.report is :reward(_)) >= 20
}
