// Tests the built library as a game would call it.
#include <cstdlib>
#include <iostream>
#include <optional>
#include <sstream>
#include <vector>

#include "printing_mixer.hpp"

#define EXPECT(condition)                                                   \
  do {                                                                      \
    if (!(condition)) {                                                     \
      std::cerr << "tests.cpp:" << __LINE__ << ": failed: " #condition "\n"; \
      std::exit(1);                                                         \
    }                                                                       \
  } while (false)

// At 44.1 kHz, neither tempo has a whole number of samples in a bar.
static const char *const two_tempos = R"({
  "sample_rate": 44100, "moods": ["êm đềm", "gấp"],
  "segments": [
    {"name": "sông", "key": "D", "moods": ["êm đềm"], "bpm": 110, "bars": 1, "variations": ["sông"],
     "exits": [{"after_bars": [1], "to": ["sông", "lân"]}]},
    {"name": "lân", "key": "A", "moods": ["gấp", "êm đềm"], "bpm": 130, "bars": 1,
     "lead_in_samples": 1000, "variations": ["lân"],
     "exits": [{"after_bars": [1], "to": ["sông", "lân"], "fade_beats": 1}]}]})";

constexpr segue_Settings settings = {4410, 1};

struct DownbeatMixer : segue::Mixer {
  void start_segment(const segue_StartSegment &start) override { downbeats.push_back(start.downbeat); }
  void stop_segment(const segue_StopSegment &) override {}
  void fade_layer(const segue_FadeLayer &) override {}
  void play_flourish(const segue_PlayFlourish &) override {}
  std::vector<int64_t> downbeats;
};

template <class Call>
static std::optional<segue_Refusal> refusal(Call call) {
  try {
    call();
  } catch (const segue::Refused &refused) {
    return refused.reason;
  }
  return std::nullopt;
}

static void instructions_reach_the_mixer() {
  std::ostringstream out;
  PrintingMixer mixer(out);
  segue::Planner planner(segue::Score(two_tempos), mixer, settings, 0, "êm đềm");
  planner.set_mood(100, "gấp");
  planner.advance(180'000);
  EXPECT(out.str() ==
         "  at 4410 start sông as voice 0, downbeat at 4410\n"
         "  at 99628 start lân as voice 1, downbeat at 100628\n"
         "  at 100628 stop voice 0 over 0\n"
         "  at 181043 start lân as voice 2, downbeat at 182043\n"
         "  at 182043 stop voice 1 over 20354\n");
}

// The two segments take turns, so rounding at each change of tempo would add up.
static void a_month_of_two_tempos_does_not_drift() {
  DownbeatMixer mixer;
  segue::Planner planner(segue::Score(two_tempos), mixer, settings, 0, "êm đềm");
  for (int64_t hour = 1; hour <= 30 * 24; hour++) planner.advance(hour * 3600 * 44100);

  EXPECT(mixer.downbeats.size() > 1'000'000);
  for (size_t i = 0; i < mixer.downbeats.size(); i++) {
    int64_t slow_bars = (i + 1) / 2, fast_bars = i / 2;
    int64_t exact = (slow_bars * 130 + fast_bars * 110) * 4 * 60 * 44100 / (110 * 130);
    EXPECT(mixer.downbeats[i] == 4410 + exact);
  }
}

static void a_bad_score_is_thrown_with_its_reason() {
  for (std::string_view json : {std::string_view(), std::string_view("{\"\xff\": 1}"),
                                std::string_view(two_tempos, 100)}) {
    try {
      segue::Score score(json);
      EXPECT(false);
    } catch (const segue::BadScore &bad) {
      EXPECT(*bad.what() != '\0');
    }
  }
}

static void a_bad_report_is_thrown_and_the_music_goes_on() {
  segue::Score score(two_tempos);
  DownbeatMixer mixer;
  EXPECT(refusal([&] { segue::Planner(score, mixer, settings, 0, {}); }) == segue_Refusal_unknown_mood);

  segue::Planner planner(score, mixer, settings, 50, "êm đềm");
  EXPECT(refusal([&] { planner.set_mood(60, "\xff"); }) == segue_Refusal_unknown_mood);
  EXPECT(refusal([&] { planner.reward(60, "gem"); }) == segue_Refusal_unknown_reward);
  EXPECT(refusal([&] { planner.advance(49); }) == segue_Refusal_position_went_back);
  EXPECT(refusal([&] { planner.advance(INT64_MAX); }) == segue_Refusal_position_out_of_range);
  planner.advance(100'000);
  EXPECT((mixer.downbeats == std::vector<int64_t>{4460, 100'678}));
}

static void the_lookahead_can_change() {
  DownbeatMixer mixer;
  segue::Planner planner(segue::Score(two_tempos), mixer, settings, 0, "êm đềm");
  planner.set_lookahead(50, 99'578);  // The next lead-in begins at 99,628.
  EXPECT(refusal([&] { planner.set_lookahead(49, UINT32_MAX); }) == segue_Refusal_position_went_back);
  planner.advance(50);
  EXPECT(mixer.downbeats.size() == 1);

  planner.set_lookahead(50, 99'579);
  EXPECT((mixer.downbeats == std::vector<int64_t>{4410, 100'628}));

  planner.set_lookahead(50, 0);
  planner.advance(182'043);
  EXPECT(mixer.downbeats.size() == 2);
  planner.advance(182'044);
  EXPECT(mixer.downbeats.size() == 3);
}

static void a_missed_deadline_is_refused_and_changes_nothing() {
  DownbeatMixer mixer;
  segue::Planner planner(segue::Score(two_tempos), mixer, settings, 0, "êm đềm");
  int64_t now = 200'000, deadline = now - 1;
  EXPECT(refusal([&] { planner.set_lookahead(now, deadline - now); }) == segue_Refusal_lookahead_out_of_range);
  planner.advance(100'000);
  EXPECT((mixer.downbeats == std::vector<int64_t>{4410, 100'628}));
}

// Returns the numbers on either side of each power of two, where a narrower type would wrap.
static std::vector<int64_t> edges_of_every_width() {
  std::vector<int64_t> numbers = {INT64_MIN, INT64_MAX};
  for (int bits = 0; bits < 63; bits++) {
    for (int64_t offset : {-1, 0, 1}) {
      numbers.push_back((int64_t{1} << bits) + offset);
      numbers.push_back(-(int64_t{1} << bits) + offset);
    }
  }
  return numbers;
}

static void a_lookahead_is_exactly_the_length_given_or_refused() {
  segue::Score score(two_tempos);
  for (int64_t length : edges_of_every_width()) {
    bool is_valid = 0 <= length && length <= 4'294'967'295;

    // The music opens where the lookahead ends.
    DownbeatMixer opening;
    segue_Settings given = settings;
    given.lookahead = length;
    auto start_refusal = refusal([&] { segue::Planner(score, opening, given, 0, "êm đềm"); });
    EXPECT(is_valid ? !start_refusal : start_refusal == segue_Refusal_lookahead_out_of_range);
    EXPECT(opening.downbeats == (is_valid ? std::vector<int64_t>{length} : std::vector<int64_t>{}));

    // A lookahead takes in just what an advance by its length would.
    DownbeatMixer heard, expected;
    segue::Planner planner(score, heard, {0, 1}, 0, "êm đềm"), plain(score, expected, {0, 1}, 0, "êm đềm");
    EXPECT(refusal([&] { planner.set_lookahead(0, length); }) == start_refusal);
    if (is_valid) plain.advance(length);
    EXPECT(heard.downbeats == expected.downbeats);
  }
}

int main() {
  instructions_reach_the_mixer();
  a_month_of_two_tempos_does_not_drift();
  a_bad_score_is_thrown_with_its_reason();
  a_bad_report_is_thrown_and_the_music_goes_on();
  the_lookahead_can_change();
  a_lookahead_is_exactly_the_length_given_or_refused();
  a_missed_deadline_is_refused_and_changes_nothing();
  std::cout << "The C++ tests passed.\n";
}
