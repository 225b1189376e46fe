import ./src/samples { garden, garden_json }
import ./src/score_edits { changed, with_changes, with_list }

const settings = Settings { lookahead: 100, seed: 1 }
const widest_lookahead = 4_294_967_295

// The first downbeat is at 100.
fn calm_planner() -> Planner { Planner.start(garden(), settings, 0, "calm").0 }

// Leaves out which variation was picked.
fn describe(instructions: [Instruction]) -> List<Text> {
  instructions.map(instruction => match instruction {
    :start_segment(start) => "{start.at} start {start.segment} as {start.voice}"
    :stop_segment(stop) => "{stop.at} stop {stop.voice} over {stop.samples}"
    :fade_layer(fade) => {
      "{fade.at} {fade.layer} {if fade.is_on { "in" } else { "out" }} over {fade.samples}"
    }
    :play_flourish(play) => "{play.at} play {play.clip} on {play.lands_at}"
  })
}

test "the music starts at the end of the lookahead, with its lead-in" {
  (_, opening) = Planner.start(garden(), settings, 5000, "tense")
  [:start_segment(start)] = opening else panic("there's one instruction")
  expect start.segment == "chase" and start.at == 5100 and start.downbeat == 5500
}

test "a loop is handed over when it enters the lookahead, and only once" {
  var planner = calm_planner()
  expect planner.advance(8000).is_empty()
  expect describe(planner.advance(8001)) == ["8100 start garden as 1", "8100 stop 0 over 0"]
  expect planner.advance(8001).is_empty()
}

test "the old segment fades from the exit, after the new one's lead-in has begun" {
  var planner = calm_planner()
  expect planner.set_mood(1000, "tense").is_empty()
  expect describe(planner.advance(3751)) == ["3850 start rise as 1", "4100 stop 0 over 500"]
}

test "a change that's inside the lookahead isn't dropped, even if no call had handed it over" {
  var planner = calm_planner()
  _ = planner.set_mood(1000, "tense")
  expect describe(planner.set_mood(3751, "calm"))
    == ["3850 start rise as 1", "4100 stop 0 over 500"]
  expect describe(planner.advance(6001)) == ["6100 start garden as 2", "6100 stop 1 over 0"]
}

test "a mood that's taken back too late for the loop's lead-in is heard, and the music returns" {
  // The chase's exit is at 3700, and its lead-in for another loop would begin at 3300.
  var planner = Planner.start(garden(), settings, 0, "tense").0
  expect planner.set_mood(3190, "calm").is_empty()

  is_late = each(false, true)
  expect planner.set_mood(if is_late { 3201 } else { 3200 }, "tense").is_empty()
  starts = describe(planner.advance(9500).filter(instruction => instruction is :start_segment(_)))
  if is_late {
    expect starts == ["3700 start garden as 1", "7450 start rise as 2", "9300 start chase as 3"]
  } else {
    expect starts == ["3300 start chase as 1", "6500 start chase as 2"]
  }
}

test "after a stall, what was missed is handed over at its true position" {
  var planner = calm_planner()
  expect planner.advance(20_000).map(instruction => instruction.at())
    == [8100, 8100, 16_100, 16_100]
}

test "a bad report is refused, and loses nothing" {
  var planner = calm_planner()
  _ = planner.advance(50)
  expect planner.advance(49) fails :position_went_back
  expect planner.advance(each(-1, max_position + 1)) fails :position_out_of_range
  expect planner.advance(each(51 + max_step, max_position)) fails :position_jumped
  expect planner.set_mood(9000, "sad") fails :unknown_mood
  expect planner.set_mood(49, "tense") fails :position_went_back
  expect describe(planner.advance(8001)) == ["8100 start garden as 1", "8100 stop 0 over 0"]

  expect Planner.start(garden(), settings, 0, [0xff]) fails :unknown_mood
  expect Planner.start(garden(), settings, -1, "calm") fails :position_out_of_range
}

test "the position may be up to 2^50, and move by up to 2^32" {
  // A loop is 960,000 samples, so the longest step doesn't return too many.
  slow = load_score(changed(garden_json, `120, "bars": 4`, `1, "bars": 4`))
  var planner = Planner.start(slow, settings, (1 << 50) - (1 << 32) - 1, "calm").0
  expect planner.advance(1 << 50) fails :position_jumped
  expect planner.advance((1 << 50) - 1).size == 2 * ((1 << 32) / 960_000)
  expect planner.advance(1 << 50).is_empty()
  expect planner.advance((1 << 50) + 1) fails :position_out_of_range
}

fn layered_garden() -> Score {
  layer_list = `
    {"name": "zither", "moods": ["curious", "tense"], "fade_beats": 2},
    {"name": "flute", "moods": ["calm"]}
    `
  source =
    changed(garden_json, `"garden_b"],`, `"garden_b"], "stems": {"zither": "garden_zither"},`)
  load_score(with_list(source, "layers", layer_list))
}

test "the opening mood's layers are on from the start, and a segment comes with its stems" {
  (_, opening) = Planner.start(layered_garden(), settings, 0, "curious")
  expect describe(opening) == ["100 zither in over 0", "100 start garden as 0"]
  expect opening[1] is :start_segment(start)
    and start.stems.map(stem => "{stem.layer}: {stem.clip}") == ["zither: garden_zither"]
}

test "a mood that the segment also suits only changes the layers, on the next bar line" {
  var planner = Planner.start(layered_garden(), settings, 0, "calm").0
  expect planner.set_mood(700, "curious").is_empty() and planner.advance(2000).is_empty()
  expect describe(planner.advance(2001)) == ["2100 zither in over 1000", "2100 flute out over 0"]

  // The zither belongs to this mood too, so it's left alone.
  expect planner.set_mood(2500, "tense").is_empty()
  expect describe(planner.advance(4500)) == ["3850 start rise as 1", "4100 stop 0 over 500"]
}

test "a layer's fade that's overtaken before its bar line is dropped" {
  var planner = Planner.start(layered_garden(), settings, 0, "calm").0
  expect planner.set_mood(700, "curious").is_empty() and planner.set_mood(2000, "calm").is_empty()
  expect planner.advance(8000).is_empty()
}

test "a mood that's reported as the music starts leaves the opening's layers until the next bar" {
  (started, opening) = Planner.start(layered_garden(), settings, 0, "calm")
  expect describe(opening) == ["100 flute in over 0", "100 start garden as 0"]

  var planner = started
  expect planner.set_mood(0, "curious").is_empty() and planner.advance(2000).is_empty()
  expect describe(planner.advance(2001)) == ["2100 zither in over 1000", "2100 flute out over 0"]
}

fn garden_with_rewards(rewards: Str) -> Text { with_list(garden_json, "rewards", rewards) }

fn rewarding_planner(seed: u64 = 1) -> Planner {
  rewards = `
    {"name": "gem", "max_wait_beats": 4, "flourishes": [
      {"clip": "gem_d", "key": "D", "lead_in_samples": 100, "length_samples": 700},
      {"clip": "gem_a", "key": "A", "length_samples": 300}]},
    {"name": "level", "lands_on": "bar", "flourishes": [
      {"clip": "level_d", "key": "D", "length_samples": 3000}]},
    {"name": "combo", "flourishes": [
      {"clip": "short", "key": "D", "length_samples": 100},
      {"clip": "long", "key": "D", "length_samples": 6000}]}
    `
  score = load_score(garden_with_rewards(rewards))
  Planner.start(score, Settings { ..settings, seed }, 0, "calm").0
}

fn is_flourish(instruction: Instruction) -> Bool { instruction is :play_flourish(_) }

// Returns the flourishes that would be played if the game reported nothing more.
fn Planner.flourishes_to_come(self) -> List<Instruction> {
  var ahead = copy self
  ahead.advance(@position + 200_000).filter(is_flourish)
}

// Reports a reward, and returns what that adds to the flourishes to come.
fn Planner.added_by(edit self, now: Int, reward: Str) -> List<Instruction> {
  before = @flourishes_to_come()
  _ = @reward(now, reward)
  @flourishes_to_come().filter(instruction => not before.has(instruction))
}

test "a flourish lands on the first beat or bar that leaves room for its lead-in" {
  expect describe(rewarding_planner().added_by(400, "gem")) == ["500 play gem_d on 600"]
  expect describe(rewarding_planner().added_by(401, "gem")) == ["1000 play gem_d on 1100"]
  expect describe(rewarding_planner().added_by(401, "level")) == ["2100 play level_d on 2100"]
}

test "a flourish may cross a loop's end, which becomes final early" {
  var planner = rewarding_planner()
  expect planner.reward(6000, "level").is_empty()
  expect describe(planner.advance(6001))
    == ["8100 start garden as 1", "8100 stop 0 over 0", "6100 play level_d on 6100"]
  expect planner.advance(9000).is_empty()
}

test "a reward just before a change of key waits for the new key, or is dropped" {
  var planner = rewarding_planner()
  _ = planner.set_mood(0, "tense")
  _ = planner.advance(5100)  // The chase's lead-in begins at 5700, and its downbeat is at 6100.
  expect planner.added_by(5100, "level").is_empty()
  expect describe(planner.added_by(5100, "gem")) == ["6100 play gem_a on 6100"]
}

test "a change of mood waits for a flourish that was handed over" {
  var planner = rewarding_planner()
  _ = planner.reward(1000, "level")
  expect describe(planner.set_mood(2001, "tense")) == ["2100 play level_d on 2100"]
  expect describe(planner.advance(8000)) == ["7850 start rise as 1", "8100 stop 0 over 500"]
}

test "a change that a flourish crosses can be overtaken until the flourish is handed over" {
  var planner = rewarding_planner()
  _ = planner.set_mood(1000, "tense")
  expect planner.reward(1000, "level").is_empty()

  if each(false, true) {
    expect planner.set_mood(2000, "calm").is_empty()
    expect describe(planner.advance(6001)) == ["2100 play level_d on 2100"]
  } else {
    expect describe(planner.set_mood(2001, "calm"))
      == ["3850 start rise as 1", "4100 stop 0 over 500", "2100 play level_d on 2100"]
    expect describe(planner.advance(6001)) == ["6100 start garden as 2", "6100 stop 1 over 0"]
  }
}

test "a burst of one reward is spread out, and what would come too late is dropped" {
  var planner = rewarding_planner()
  expect describe(planner.added_by(400, "gem")) == ["500 play gem_d on 600"]
  expect describe(planner.added_by(400, "gem")) == ["1500 play gem_d on 1600"]
  expect planner.added_by(400, "gem").is_empty()
  expect describe(planner.added_by(400, "level")) == ["2100 play level_d on 2100"]
}

test "a reward that fits nowhere is kept to the last beat of its wait, and then forgotten" {
  // It has two beats of the rise, and then six of the chase, from 6100 to 8100.
  var planner = rewarding_planner()
  _ = planner.set_mood(0, "tense")
  _ = planner.reward(4600, "level")
  expect planner.advance(8000).filter(is_flourish).is_empty()
  expect planner.rewards.placed.size == 1
  expect planner.advance(8001).is_empty() and planner.rewards.placed.is_empty()
}

test "a reward that fits nowhere doesn't keep out another kind with the same wait" {
  var planner = rewarding_planner()
  _ = planner.set_mood(0, "tense")
  expect planner.added_by(4600, "level").is_empty()
  expect describe(planner.added_by(4600, "combo")) == ["5100 play short on 5100"]
}

fn Planner.flourish_for(edit self, now: Int, reward: Str) -> Text {
  [:play_flourish(play)] = @added_by(now, reward) else panic("it has a flourish")
  play.clip
}

fn Planner.combo(edit self, now: Int) -> Text { @flourish_for(now, "combo") }

test "a flourish is only repeated if no other fits" {
  var planner = rewarding_planner(), clips = List<Text>()
  for turn in 0..6 { clips.push(planner.combo(turn * 8000)) }
  for i in 1..clips.size { expect clips[i] != clips[i - 1] }

  // The long one would run into the chase.
  _ = planner.set_mood(48_000, "tense")
  expect planner.combo(48_000) == "short" and planner.combo(48_000) == "short"
}

test "a reward's only flourish in a key is repeated at once, though another key is coming" {
  var planner = rewarding_planner()
  _ = planner.set_mood(0, "tense")
  expect describe(planner.added_by(400, "gem")) == ["500 play gem_d on 600"]

  // The other one would fit on 6100, which is within the wait.
  expect describe(planner.added_by(4400, "gem")) == ["4500 play gem_d on 4600"]
}

test "a flourish waits for as many beats as its reward allows, and no more" {
  wait = each(1, 8, 9, 255)
  is_too_long = each(false, true)

  // This lead-in just fits before the last beat of the wait.
  lead_in = (wait - 1) * 500 + if is_too_long { 1 } else { 0 }
  gem = `{"name": "gem", "max_wait_beats": WAIT, "flourishes": [`
    + `{"clip": "gem", "key": "D", "lead_in_samples": LEAD, "length_samples": 200000}]}`
  source = garden_with_rewards(with_changes(gem, [("WAIT", "{wait}"), ("LEAD", "{lead_in}")]))

  var planner = Planner.start(load_score(source), settings, 0, "calm").0
  answer = describe(planner.added_by(0, "gem"))
  if is_too_long {
    expect answer.is_empty()
  } else {
    expect answer.last() == "100 play gem on {100 + lead_in}"
  }
}

test "no beat is skipped, even at the fastest tempo and the lowest rate" {
  // A beat is 60 samples, and the lead-in just fits before the second.
  gem = `{"name": "gem", "flourishes": [`
    + `{"clip": "gem", "key": "D", "lead_in_samples": 60, "length_samples": 61}]}`
  fast = changed(garden_with_rewards(gem), `120, "bars": 4`, `1000, "bars": 4`)
  var planner = Planner.start(load_score(fast), settings, 0, "calm").0
  expect describe(planner.added_by(0, "gem")) == ["100 play gem on 160"]
}

type Choice = exit | variation | flourish

// Returns the first 40 choices of one kind, in a score where no other kind can affect them.
fn chosen(kind: Choice, seed: u64) -> List<Text> {
  gem = `
    {"name": "gem", "flourishes": [
      {"clip": "x", "key": "D", "length_samples": 1},
      {"clip": "y", "key": "D", "length_samples": 1},
      {"clip": "z", "key": "D", "length_samples": 1}]}
    `
  var source = garden_with_rewards(gem)
  if kind is :variation {
    source = changed(source, `"garden_b"`, `"garden_b", "garden_c"`)
  }

  if kind is :exit {
    source =
      changed(source, `rise", "key": "D",`, `rise", "key": "D", "moods": ["calm"],`, times: 2)
    source = changed(source, `[3], "to": ["chase"]`, `[3], "to": ["garden"]`)
  }

  var planner = Planner.start(load_score(source), Settings { ..settings, seed }, 0, "calm").0
  var choices = List<Text>()
  for turn in 0..100 {
    for instruction in planner.reward(turn * 8000, "gem") {
      match (kind, instruction) {
        (:exit, :start_segment(start)) if start.segment != "garden" => choices.push(start.segment)
        (:variation, :start_segment(start)) => choices.push(start.clip)
        (:flourish, :play_flourish(play)) => choices.push(play.clip)
        else => {}
      }
    }
  }

  copy choices[..40]
}

test "each choice gets its turn, in an order that the seed decides" {
  kind = each(Choice.all)
  expect Set.of(chosen(kind, 1)).size == if kind is :exit { 2 } else { 3 }
  expect chosen(kind, 1) == chosen(kind, 1) and chosen(kind, 1) != chosen(kind, 2)
}

test "a clip that two segments share isn't played twice running" {
  source = `
    {"sample_rate": 1000, "moods": ["calm"], "segments": [
      {"name": "dawn", "key": "D", "moods": ["calm"], "bpm": 120, "bars": 1,
       "variations": ["theme", "birds"], "exits": [{"after_bars": [1], "to": ["dusk"]}]},
      {"name": "dusk", "key": "D", "moods": ["calm"], "bpm": 120, "bars": 1,
       "variations": ["theme", "crickets"], "exits": [{"after_bars": [1], "to": ["dawn"]}]}]}
    `
  var planner = Planner.start(load_score(source), settings, 0, "calm").0
  clips = planner.advance(20_001).filter_map(instruction => {
    if instruction is :start_segment(start) { start.clip } else { none }
  })

  expect clips.size == 10
  for i in 1..clips.size { expect clips[i] != clips[i - 1] }
}

// Both of the rewards get the same two flourishes, where they say CHIMES.
fn garden_with_shared_chimes(rewards: Str) -> Text {
  chimes = `[{"clip": "ting", "key": "D", "length_samples": 100},`
    + ` {"clip": "tong", "key": "D", "length_samples": 100}]`
  garden_with_rewards(changed(rewards, "CHIMES", chimes, times: 2))
}

test "a flourish that two rewards share isn't played twice running" {
  source = garden_with_shared_chimes(
    `{"name": "gem", "flourishes": CHIMES}, {"name": "coin", "flourishes": CHIMES}`
  )
  var planner = Planner.start(load_score(source), settings, 0, "calm").0, clips = List<Text>()
  for turn in 0..10 {
    clips.push(planner.flourish_for(turn * 1000, if turn % 2 == 0 { "gem" } else { "coin" }))
  }

  for i in 1..clips.size { expect clips[i] != clips[i - 1] }
}

// "level" waits for the bar at 2100. Two later gems, which share its clips, come before it.
fn overtaken_level(seed: u64) -> Planner {
  rewards = `
    {"name": "level", "lands_on": "bar", "flourishes": CHIMES},
    {"name": "gem", "flourishes": CHIMES}
    `
  score = load_score(garden_with_shared_chimes(rewards))
  var planner = Planner.start(score, Settings { ..settings, seed }, 0, "calm").0
  for reward in ["level", "gem", "gem"] { _ = planner.reward(1, reward) }
  planner
}

test "a reward that's placed again avoids the last flourish that was handed over" (seed: u64) {
  var planner = overtaken_level(seed)
  [_, :play_flourish(gem)] = planner.set_mood(1500, "tense") else panic("both gems are due")
  [:play_flourish(level)] = planner.flourishes_to_come() else panic("the level is still waiting")
  expect level.at == 2100 and level.clip != gem.clip
}

test "a mood that's repeated, or taken back at once, doesn't place a reward again" (seed: u64) {
  var planner = overtaken_level(seed)
  _ = planner.advance(1500)
  before = planner.flourishes_to_come()
  for mood in [each("calm", "tense"), "calm"] { _ = planner.set_mood(1500, mood) }
  expect planner.flourishes_to_come() == before
}

test "a mood that's dropped in time leaves a burst's choices as they were" (seed: u64) {
  var planner = rewarding_planner(seed)
  for _ in 0..3 { _ = planner.reward(1, "combo") }
  before = planner.flourishes_to_come()
  _ = planner.set_mood(1, "tense")
  _ = planner.set_mood(100, "calm")
  expect planner.flourishes_to_come() == before
}

test "an unknown reward is refused" {
  expect rewarding_planner().reward(0, "coin") fails :unknown_reward
}

test "the largest position and lookahead leave room for a flourish" {
  gem = `{"name": "gem", "max_wait_beats": 255, "flourishes": [`
    + `{"clip": "gem", "key": "D", "length_samples": 1000}]}`
  score = load_score(garden_with_rewards(gem))
  widest = Settings { lookahead: widest_lookahead, seed: u64.max_value() }
  var planner = Planner.start(score, widest, max_position - 1, "calm").0
  expect planner.reward(max_position - 1, "gem").is_empty()

  last = max_position + widest_lookahead - 1
  expect describe(planner.reward(max_position, "gem")) == ["{last} play gem on {last}"]
}

test "the widest lookahead can be set at the largest position, and taken back" {
  slow = load_score(changed(garden_json, `120, "bars": 4`, `1, "bars": 4`))
  var planner = Planner.start(slow, Settings { ..settings, lookahead: 0 }, max_position, "calm").0
  expect planner.set_lookahead(max_position, widest_lookahead).size == 2 * ((1 << 32) / 960_000)
  expect planner.set_lookahead(max_position, 0).is_empty()
  expect planner.set_mood(max_position, "tense").is_empty()
  expect planner.set_lookahead(max_position, widest_lookahead).is_empty()
}

test "a reward is placed again if its mood goes and comes back within a lookahead that shrank" {
  source = `
    {"sample_rate": 1000, "moods": ["calm", "tense"], "pacing": [{"mood": "tense", "stay_beats": 6}],
     "rewards": [{"name": "level", "lands_on": "bar", "max_wait_beats": 4, "flourishes": [
       {"clip": "gong_d", "key": "D", "length_samples": 100},
       {"clip": "gong_a", "key": "A", "length_samples": 100}]}],
     "segments": [
      {"name": "garden", "key": "D", "moods": ["calm"], "bpm": 60, "bars": 1, "variations": ["a"],
       "exits": [{"after_bars": [1], "to": ["garden", "chase"]}]},
      {"name": "chase", "key": "D", "moods": ["tense"], "bpm": 60, "bars": 2, "variations": ["b"],
       "exits": [{"after_bars": [1], "to": ["drums"]}, {"after_bars": [2], "to": ["horns", "garden"]}]},
      {"name": "horns", "key": "D", "moods": ["tense"], "bpm": 60, "bars": 1, "variations": ["c"],
       "lead_in_samples": 6000, "exits": [{"after_bars": [1], "to": ["garden"]}]},
      {"name": "drums", "key": "A", "moods": ["tense"], "bpm": 60, "bars": 1, "variations": ["d"],
       "exits": [{"after_bars": [1], "to": ["garden"]}]}]}
    `

  // The chase begins at 4100, and the reward is placed over its second bar.
  var planner = Planner.start(load_score(source), settings, 0, "calm").0
  _ = planner.set_mood(0, "tense")
  _ = planner.set_mood(5000, "calm")
  _ = planner.reward(5000, "level")
  _ = planner.set_lookahead(5000, 2000)
  _ = planner.set_lookahead(5000, 100)

  // It's now too late for the horns' lead-in, so the stay goes on with the drums, in another key.
  _ = planner.set_mood(5100, "tense")
  _ = planner.set_mood(5200, "calm")
  expect describe(planner.advance(9000))
    == ["8100 start drums as 2", "8100 stop 1 over 0", "8100 play gong_a on 8100"]
}
