// Plays through a puzzle at 60 frames a second, and prints what the mixer is told.
#include <fstream>
#include <iostream>
#include <sstream>

#include "printing_mixer.hpp"

constexpr int64_t second = 48'000, frame = second / 60;

enum Kind { mood, reward };

struct Report {
  int64_t at;
  Kind kind;
  const char *name;
};

constexpr Report story[] = {
    {3 * second, mood, "tense"},  // The player finds the move in time, so this is never heard.
    {4 * second, mood, "curious"},
    {6 * second, reward, "match"},
    {6 * second, reward, "match"},
    {13 * second, mood, "tense"},
    {17 * second, reward, "match"},  // The key is about to change, so this waits.
    {27 * second, mood, "solved"},
    {27 * second, reward, "level"},
};

static void play(const segue::Score &score) {
  PrintingMixer mixer(std::cout);
  segue::Planner planner(score, mixer, {/* lookahead */ second / 10, /* seed */ 7}, 0, "calm");

  for (int64_t now = 0; now < 36 * second; now += frame) {
    planner.advance(now);
    for (const Report &report : story) {
      if (report.at != now) continue;
      std::cout << now << (report.kind == mood ? ": mood " : ": reward ") << report.name << '\n';
      if (report.kind == mood) planner.set_mood(now, report.name);
      else planner.reward(now, report.name);
    }
  }
}

int main(int argc, char **argv) {
  std::ifstream file(argc == 2 ? argv[1] : "");
  if (!file) {
    std::cerr << "usage: demo SCORE.json\n";
    return 2;
  }

  std::ostringstream json;
  json << file.rdbuf();
  try {
    play(segue::Score(json.str()));
  } catch (const std::runtime_error &error) {
    std::cerr << argv[1] << ": " << error.what() << '\n';
    return 1;
  }
}
