// Runs a score far larger than a game's, and a stall far longer than a game's, and prints the times.
#include <chrono>
#include <cstdlib>
#include <iostream>
#include <sstream>

#include "segue.hpp"

constexpr int segments = 10'000, moods = 100;
constexpr int64_t second = 48'000, frame = second / 60, day = 24 * 3600 * second;

// Each segment lasts 8 seconds. It can loop, or go to three others at any bar.
static std::string large_score() {
  std::ostringstream json;
  json << R"({"sample_rate": 48000, "moods": [)";
  for (int i = 0; i < moods; i++) json << (i ? "," : "") << "\"m" << i << '"';
  json << R"(], "layers": [{"name": "drum", "moods": ["m1", "m2"]}], "rewards": [{"name": "gem",
    "flourishes": [{"clip": "ting", "key": "D", "length_samples": 30000}]}], "segments": [)";

  for (int i = 0; i < segments; i++) {
    json << (i ? "," : "") << R"({"name": "s)" << i << R"(", "key": ")" << (i % 3 ? 'D' : 'A')
         << R"(", "moods": ["m)" << i % moods << R"("], "bpm": 120, "bars": 4,
            "variations": ["a", "b"], "stems": {"drum": "c"},
            "exits": [{"after_bars": [4], "to": ["s)" << i << R"("]},
                      {"after_bars": [1, 2, 3, 4], "to": ["s)" << (i + 1) % segments << R"(", "s)"
         << (i + 37) % segments << R"(", "s)" << (i + 1009) % segments << R"("]}]})";
  }
  json << "]}";
  return json.str();
}

// Every mood has the longest confirmation and the longest stay.
static std::string with_pacing(std::string json) {
  std::ostringstream pacing;
  pacing << R"("pacing": [)";
  for (int i = 0; i < moods; i++) {
    pacing << (i ? "," : "") << R"({"mood": "m)" << i
           << R"(", "confirm_beats": 255, "stay_beats": 255})";
  }
  return json.insert(1, pacing.str() + "],");
}

// The opening can loop, or go to any of the other segments, which all suit its mood. But each of
// those only leads to the next, and the last to a bridge. The reward has the longest wait, and its
// flourishes in A never fit.
static std::string dead_end_score() {
  std::ostringstream json;
  json << R"({"sample_rate": 48000, "moods": ["calm"], "rewards": [{"name": "gem",
    "max_wait_beats": 255, "flourishes": [)";
  for (int i = 0; i < 12; i++) {
    json << (i ? "," : "") << R"({"clip": "f)" << i << R"(", "key": ")" << (i % 2 ? 'D' : 'A')
         << R"(", "length_samples": 24000})";
  }

  json << R"(]}], "segments": [)";
  for (int i = 0; i < segments; i++) {
    bool is_last = i == segments - 1;
    json << (i ? "," : "") << R"({"name": "s)" << i << R"(", "key": ")" << (i ? 'A' : 'D')
         << R"(", "moods": [)" << (is_last ? "" : R"("calm")") << R"(], "bpm": 120, "bars": 64,
            "variations": ["a"], "exits": [{"after_bars": [64], "to": [)";
    for (int to = 1; i == 0 && to < segments; to++) json << "\"s" << to << "\",";
    json << "\"s" << (i == 0 || is_last ? 0 : i + 1) << R"("]}]})";
  }
  json << "]}";
  return json.str();
}

struct CountingMixer : segue::Mixer {
  void start_segment(const segue_StartSegment &) override { starts++; }
  void stop_segment(const segue_StopSegment &) override { stops++; }
  void fade_layer(const segue_FadeLayer &) override { fades++; }
  void play_flourish(const segue_PlayFlourish &) override { flourishes++; }
  int64_t starts = 0, stops = 0, fades = 0, flourishes = 0;
};

static void finish(const char *job, bool is_right) {
  using Clock = std::chrono::steady_clock;
  static Clock::time_point last = Clock::now();
  Clock::time_point now = Clock::now();
  std::cout << job << ": " << std::chrono::duration<double>(now - last).count() << " s"
            << (is_right ? "\n" : ", FAILED\n");
  last = now;
  if (!is_right) std::exit(1);
}

int main() {
  std::string json = large_score();
  finish("begin", true);

  CountingMixer mixer;
  segue::Planner planner(segue::Score(json), mixer, {second / 10, 1}, 0, "m0");
  finish("load 10,000 segments", mixer.starts == 1);

  for (int64_t now = 0; now < 365 * day; now += segue_max_step) planner.advance(now);
  planner.advance(365 * day);
  finish("skip a year in the largest steps", mixer.starts == 365 * day / (8 * second));

  for (int64_t now = 365 * day; now < 366 * day; now += frame) {
    planner.advance(now);
    if (now % (20 * second) == 0) planner.set_mood(now, "m" + std::to_string(now / second % 97));
    if (now % second == 0) planner.reward(now, "gem");
  }
  finish("play a day at 60 frames a second",
         mixer.stops == mixer.starts - 1 && mixer.fades > 0 && mixer.flourishes > 10'000);

  // They all come within half a second, so only a few can play.
  int64_t now = 366 * day, before = mixer.flourishes;
  for (int i = 0; i < 200'000; i++) planner.reward(now + i / 10, "gem");
  for (int i = 0; i < moods; i++) planner.set_mood(now + 20'000 + i, "m" + std::to_string(i));
  planner.advance(now + day);
  finish("change the mood 100 times with 200,000 rewards waiting",
         before < mixer.flourishes && mixer.flourishes < before + 10);

  CountingMixer paced_mixer;
  segue::Planner paced(segue::Score(with_pacing(json)), paced_mixer, {second / 10, 1}, 0, "m0");
  finish("load it with pacing", paced_mixer.starts == 1);

  for (now = 0; now < 600 * second; now += frame) paced.set_mood(now, now / frame % 2 ? "m1" : "m3");
  finish("waver in every frame for ten minutes", paced_mixer.fades == 0);

  // Each mood counts after 128 seconds, which is before the last one's stay is over.
  for (int turn = 0; turn < 600; turn++) {
    paced.set_mood(now, turn % 2 ? "m3" : "m1");
    for (int64_t end = now + 130 * second; now < end; now += frame) paced.advance(now);
  }
  paced.advance(now + segue_max_step / 2);
  finish("play 600 long stays at 60 frames a second", paced_mixer.fades > 300);

  now += segue_max_step / 2 + segue_max_step;
  before = paced_mixer.starts;
  paced.set_lookahead(now, UINT32_MAX);
  int64_t taken_in = paced_mixer.starts - before;
  finish("set the widest lookahead in the longest step", taken_in >= 2 * segue_max_step / (9 * second));

  // All of this is counted on beats that were handed over long before.
  for (int64_t end = now + 600 * second; now < end; now += frame) {
    paced.set_lookahead(now, now / frame % 2 ? 0 : UINT32_MAX / 2);
    paced.set_mood(now, now / frame % 2 ? "m1" : "m3");
    paced.reward(now, "gem");
  }
  finish("change it, the mood and the rewards in every frame", paced_mixer.starts == before + taken_in);

  CountingMixer steady_mixer;
  segue::Planner steady(segue::Score(dead_end_score()), steady_mixer, {0, 1}, 0, "calm");
  steady.advance(day);
  finish("keep out of 10,000 dead ends for a day", steady_mixer.starts == day / (128 * second));

  // Each flourish lasts one beat, so there's room for one on every beat of the wait.
  for (int i = 0; i < 200'000; i++) steady.reward(day, "gem");
  steady.advance(2 * day);
  finish("fill the longest wait from a burst of 200,000 rewards", steady_mixer.flourishes == 255);
}
