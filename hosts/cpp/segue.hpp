// A thin C++17 wrapper of the generated segue.h, which frees what the library returns and throws
// what it refuses. A game that's built without exceptions can call segue.h itself.
#pragma once

#include <cstdint>
#include <stdexcept>
#include <string>
#include <string_view>

#include "segue.h"

// The types in segue.h are hidden, and GCC warns about a class that holds one unless it says this.
#define SEGUE_VISIBLE __attribute__((visibility("default")))

namespace segue {

// Text in an instruction has no zero byte after it, and lasts only until the Mixer's method returns.
inline std::string_view view(const segue_Text &text) { return {text.data, text.size}; }

namespace detail {

inline segue_Bytes bytes(std::string_view text) {
  return {reinterpret_cast<const uint8_t *>(text.data()), text.size()};
}

inline void drop(segue_BadScore *value) { segue_drop_BadScore(value); }
inline void drop(segue_InstructionList *value) { segue_drop_InstructionList(value); }
inline void drop(segue_Planner *value) { segue_drop_Planner(value); }
inline void drop(segue_Score *value) { segue_drop_Score(value); }

template <class T>
class Owned {
 public:
  explicit Owned(const T &value) : value_(value) {}
  Owned(const Owned &) = delete;
  Owned &operator=(const Owned &) = delete;
  ~Owned() { drop(&value_); }

  T *get() { return &value_; }
  const T *get() const { return &value_; }

 private:
  T value_;
};

}  // namespace detail

struct BadScore : std::runtime_error {
  using std::runtime_error::runtime_error;
};

// The planner is unchanged, and can still be used.
struct Refused : std::runtime_error {
  explicit Refused(segue_Refusal why) : std::runtime_error(message(why)), reason(why) {}
  segue_Refusal reason;

 private:
  static const char *message(segue_Refusal why) {
    switch (why) {
      case segue_Refusal_unknown_mood: return "the score has no such mood";
      case segue_Refusal_unknown_reward: return "the score has no such reward";
      case segue_Refusal_position_out_of_range: return "the sample position is out of range";
      case segue_Refusal_position_went_back: return "the sample position went back";
      case segue_Refusal_position_jumped: return "the sample position moved by over segue_max_step";
      case segue_Refusal_lookahead_out_of_range: return "the lookahead is below 0 or over segue_max_lookahead";
    }
    return "the call was refused";
  }
};

class SEGUE_VISIBLE Score {
 public:
  explicit Score(std::string_view json) : score_(load(json)) {}
  const segue_Score *get() const { return score_.get(); }

 private:
  static segue_Score load(std::string_view json) {
    auto loaded = segue_load_score(detail::bytes(json));
    if (loaded.kind == segue_ScoreOrBadScore_ok) return loaded.ok;
    detail::Owned<segue_BadScore> bad(loaded.failed);
    throw BadScore(std::string(view(bad.get()->reason)));
  }

  detail::Owned<segue_Score> score_;
};

// What the game's mixer implements. It queues each instruction, and carries it out at its `at`.
// It has to copy any text that it keeps. It mustn't call the planner, or throw, which would lose
// the rest of that call's instructions.
struct Mixer {
  virtual ~Mixer() = default;
  virtual void start_segment(const segue_StartSegment &) = 0;
  virtual void stop_segment(const segue_StopSegment &) = 0;
  virtual void fade_layer(const segue_FadeLayer &) = 0;
  virtual void play_flourish(const segue_PlayFlourish &) = 0;
};

// Use a Planner from one thread at a time. It may allocate, so that shouldn't be the audio thread.
// The mixer has to outlive it, but the score needn't.
class SEGUE_VISIBLE Planner {
 public:
  Planner(const Score &score, Mixer &mixer, segue_Settings settings, int64_t now,
          std::string_view mood)
      : Planner(mixer, start(score, settings, now, mood)) {}

  void advance(int64_t now) { send(accepted(segue_Planner_advance(planner_.get(), now))); }

  void set_mood(int64_t now, std::string_view mood) {
    send(accepted(segue_Planner_set_mood(planner_.get(), now, detail::bytes(mood))));
  }

  void reward(int64_t now, std::string_view name) {
    send(accepted(segue_Planner_reward(planner_.get(), now, detail::bytes(name))));
  }

  void set_lookahead(int64_t now, int64_t lookahead) {
    send(accepted(segue_Planner_set_lookahead(planner_.get(), now, lookahead)));
  }

 private:
  Planner(Mixer &mixer, const segue_PlannerInstructionListTuple &started)
      : mixer_(mixer), planner_(started.item0) {
    send(started.item1);
  }

  static segue_PlannerInstructionListTuple start(const Score &score, segue_Settings settings,
                                                 int64_t now, std::string_view mood) {
    auto started = segue_Planner_start(score.get(), &settings, now, detail::bytes(mood));
    if (started.kind != segue_PlannerInstructionListTupleOrRefusal_ok) throw Refused(started.failed);
    return started.ok;
  }

  static segue_InstructionList accepted(const segue_InstructionListOrRefusal &result) {
    if (result.kind != segue_InstructionListOrRefusal_ok) throw Refused(result.failed);
    return result.ok;
  }

  void send(const segue_InstructionList &list) {
    detail::Owned<segue_InstructionList> owner(list);
    for (size_t i = 0; i < list.size; i++) {
      const segue_Instruction &instruction = list.data[i];
      switch (instruction.kind) {
        case segue_Instruction_start_segment: mixer_.start_segment(instruction.start_segment); break;
        case segue_Instruction_stop_segment: mixer_.stop_segment(instruction.stop_segment); break;
        case segue_Instruction_fade_layer: mixer_.fade_layer(instruction.fade_layer); break;
        case segue_Instruction_play_flourish: mixer_.play_flourish(instruction.play_flourish); break;
      }
    }
  }

  Mixer &mixer_;
  detail::Owned<segue_Planner> planner_;
};

}  // namespace segue
