// Stands in for a game's mixer, and writes a line for each instruction.
#pragma once

#include <ostream>

#include "segue.hpp"

class PrintingMixer : public segue::Mixer {
 public:
  explicit PrintingMixer(std::ostream &out) : out_(out) {}

  void start_segment(const segue_StartSegment &start) override {
    line(start.at) << "start " << segue::view(start.clip) << " as voice " << start.voice
                   << ", downbeat at " << start.downbeat << '\n';
  }

  void stop_segment(const segue_StopSegment &stop) override {
    line(stop.at) << "stop voice " << stop.voice << " over " << stop.samples << '\n';
  }

 private:
  std::ostream &line(int64_t at) { return out_ << "  at " << at << ' '; }

  std::ostream &out_;
};
