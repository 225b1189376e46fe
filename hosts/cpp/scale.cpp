// Runs a score far larger than a game's, and a stall far longer than a game's, and prints the times.
#include <chrono>
#include <cstdlib>
#include <iostream>
#include <optional>
#include <sstream>

#include "segue.hpp"

constexpr int segments = 10'000, moods = 100;
constexpr int64_t second = 48'000, frame = second / 60, day = 24 * 3600 * second;

// Each segment lasts 8 seconds. It can loop, or go to three others at any bar.
static std::string large_score() {
  std::ostringstream json;
  json << R"({"sample_rate": 48000, "moods": [)";
  for (int i = 0; i < moods; i++) json << (i ? "," : "") << "\"m" << i << '"';
  json << R"(], "layers": [{"name": "drum", "moods": ["m1", "m2"]}], "rewards": [{"name": "gem",
    "flourishes": [{"clip": "ting", "key": "D", "length_samples": 30000}]}], "segments": [)";

  for (int i = 0; i < segments; i++) {
    json << (i ? "," : "") << R"({"name": "s)" << i << R"(", "key": ")" << (i % 3 ? 'D' : 'A')
         << R"(", "moods": ["m)" << i % moods << R"("], "bpm": 120, "bars": 4,
            "variations": ["a", "b"], "stems": {"drum": "c"},
            "exits": [{"after_bars": [4], "to": ["s)" << i << R"("]},
                      {"after_bars": [1, 2, 3, 4], "to": ["s)" << (i + 1) % segments << R"(", "s)"
         << (i + 37) % segments << R"(", "s)" << (i + 1009) % segments << R"("]}]})";
  }
  json << "]}";
  return json.str();
}

// Every mood has the longest confirmation and the longest stay.
static std::string with_pacing(std::string json) {
  std::ostringstream pacing;
  pacing << R"("pacing": [)";
  for (int i = 0; i < moods; i++) {
    pacing << (i ? "," : "") << R"({"mood": "m)" << i
           << R"(", "confirm_beats": 255, "stay_beats": 255})";
  }
  return json.insert(1, pacing.str() + "],");
}

// The opening can loop, or go to any of the other segments, which all suit its mood. But each of
// those only leads to the next, and the last to a bridge. The reward has the longest wait, and its
// flourishes in A never fit.
static std::string dead_end_score() {
  std::ostringstream json;
  json << R"({"sample_rate": 48000, "moods": ["calm"], "rewards": [{"name": "gem",
    "max_wait_beats": 255, "flourishes": [)";
  for (int i = 0; i < 12; i++) {
    json << (i ? "," : "") << R"({"clip": "f)" << i << R"(", "key": ")" << (i % 2 ? 'D' : 'A')
         << R"(", "length_samples": 24000})";
  }

  json << R"(]}], "segments": [)";
  for (int i = 0; i < segments; i++) {
    bool is_last = i == segments - 1;
    json << (i ? "," : "") << R"({"name": "s)" << i << R"(", "key": ")" << (i ? 'A' : 'D')
         << R"(", "moods": [)" << (is_last ? "" : R"("calm")") << R"(], "bpm": 120, "bars": 64,
            "variations": ["a"], "exits": [{"after_bars": [64], "to": [)";
    for (int to = 1; i == 0 && to < segments; to++) json << "\"s" << to << "\",";
    json << "\"s" << (i == 0 || is_last ? 0 : i + 1) << R"("]}]})";
  }
  json << "]}";
  return json.str();
}

struct CountingMixer : segue::Mixer {
  void start_segment(const segue_StartSegment &) override { starts++; }
  void stop_segment(const segue_StopSegment &) override { stops++; }
  void fade_layer(const segue_FadeLayer &) override { fades++; }
  void play_flourish(const segue_PlayFlourish &) override { flourishes++; }
  int64_t starts = 0, stops = 0, fades = 0, flourishes = 0;
};

// A planner that starts at 0, what it has told its mixer, and the game's position.
struct Game {
  Game(const std::string &json, int64_t lookahead, const char *mood)
      : planner(segue::Score(json), mixer, {lookahead, 1}, 0, mood) {}

  CountingMixer mixer;
  segue::Planner planner;
  int64_t now = 0;
};

// Times a job, which returns whether its answer was right.
template <class Job>
static void measure(const char *name, Job job) {
  using Clock = std::chrono::steady_clock;
  Clock::time_point start = Clock::now();
  bool is_right = job();
  std::cout << name << ": " << std::chrono::duration<double>(Clock::now() - start).count() << " s"
            << (is_right ? "\n" : ", FAILED\n");
  if (!is_right) std::exit(1);
}

// The game has to be new, since this counts its loops from the start.
static bool skip_a_year(Game &game) {
  for (; game.now < 365 * day; game.now += segue_max_step) game.planner.advance(game.now);
  game.now = 365 * day;
  game.planner.advance(game.now);
  return game.mixer.starts == 365 * day / (8 * second);
}

static bool play_a_day(Game &game) {
  for (int64_t end = game.now + day; game.now < end; game.now += frame) {
    int64_t now = game.now;
    game.planner.advance(now);
    if (now % (20 * second) == 0) game.planner.set_mood(now, "m" + std::to_string(now / second % 97));
    if (now % second == 0) game.planner.reward(now, "gem");
  }
  const CountingMixer &mixer = game.mixer;
  return mixer.stops == mixer.starts - 1 && mixer.fades > 0 && mixer.flourishes > 10'000;
}

// The rewards all come within half a second, so only a few can play.
static bool change_moods_with_rewards_waiting(Game &game) {
  int64_t before = game.mixer.flourishes;
  for (int i = 0; i < 200'000; i++) game.planner.reward(game.now + i / 10, "gem");
  for (int i = 0; i < moods; i++) game.planner.set_mood(game.now + 20'000 + i, "m" + std::to_string(i));
  game.now += day;
  game.planner.advance(game.now);
  return before < game.mixer.flourishes && game.mixer.flourishes < before + 10;
}

// Each job goes on from where the last left off, so that the later ones run on a year-old game.
static void measure_a_long_game() {
  std::string json = large_score();
  std::optional<Game> game;
  measure("load 10,000 segments", [&] { return game.emplace(json, second / 10, "m0").mixer.starts == 1; });
  measure("skip a year in the largest steps", [&] { return skip_a_year(*game); });
  measure("play a day at 60 frames a second", [&] { return play_a_day(*game); });
  measure("change the mood 100 times with 200,000 rewards waiting",
          [&] { return change_moods_with_rewards_waiting(*game); });
}

// The game has to be new, since this expects no layer ever to have faded.
static bool waver(Game &game) {
  for (int64_t end = game.now + 600 * second; game.now < end; game.now += frame) {
    game.planner.set_mood(game.now, game.now / frame % 2 ? "m1" : "m3");
  }
  return game.mixer.fades == 0;
}

// Each mood counts after 128 seconds, which is before the last one's stay is over.
static bool play_long_stays(Game &game) {
  for (int turn = 0; turn < 600; turn++) {
    game.planner.set_mood(game.now, turn % 2 ? "m3" : "m1");
    for (int64_t end = game.now + 130 * second; game.now < end; game.now += frame) {
      game.planner.advance(game.now);
    }
  }
  game.now += segue_max_step / 2;
  game.planner.advance(game.now);
  return game.mixer.fades > 300;
}

static bool set_the_widest_lookahead(Game &game) {
  int64_t before = game.mixer.starts;
  game.now += segue_max_step;
  game.planner.set_lookahead(game.now, segue_max_lookahead);
  return game.mixer.starts - before >= 2 * segue_max_step / (9 * second);
}

// The game has to have just set the widest lookahead. All of this is then counted on beats that were
// handed over long before, and no segment starts.
static bool change_everything_in_every_frame(Game &game) {
  int64_t before = game.mixer.starts;
  for (int64_t end = game.now + 600 * second; game.now < end; game.now += frame) {
    bool is_odd = game.now / frame % 2;
    game.planner.set_lookahead(game.now, is_odd ? 0 : segue_max_lookahead / 2);
    game.planner.set_mood(game.now, is_odd ? "m1" : "m3");
    game.planner.reward(game.now, "gem");
  }
  return game.mixer.starts == before;
}

// Each job goes on from where the last left off.
static void measure_a_paced_game() {
  std::string json = with_pacing(large_score());
  std::optional<Game> game;
  measure("load it with pacing", [&] { return game.emplace(json, second / 10, "m0").mixer.starts == 1; });
  measure("waver in every frame for ten minutes", [&] { return waver(*game); });
  measure("play 600 long stays at 60 frames a second", [&] { return play_long_stays(*game); });
  measure("set the widest lookahead in the longest step", [&] { return set_the_widest_lookahead(*game); });
  measure("change it, the mood and the rewards in every frame",
          [&] { return change_everything_in_every_frame(*game); });
}

// The game has to be new, since this counts its loops from the start.
static bool keep_out_of_dead_ends(Game &game) {
  game.now = day;
  game.planner.advance(game.now);
  return game.mixer.starts == day / (128 * second);
}

// Each flourish lasts one beat, so there's room for one on every beat of the wait.
static bool fill_the_longest_wait(Game &game) {
  for (int i = 0; i < 200'000; i++) game.planner.reward(game.now, "gem");
  game.now += day;
  game.planner.advance(game.now);
  return game.mixer.flourishes == 255;
}

// The first job includes loading the score, and the second goes on from there.
static void measure_a_steady_game() {
  std::optional<Game> game;
  measure("keep out of 10,000 dead ends for a day",
          [&] { return keep_out_of_dead_ends(game.emplace(dead_end_score(), 0, "calm")); });
  measure("fill the longest wait from a burst of 200,000 rewards", [&] { return fill_the_longest_wait(*game); });
}

// The three games share nothing.
int main() {
  measure_a_long_game();
  measure_a_paced_game();
  measure_a_steady_game();
}
