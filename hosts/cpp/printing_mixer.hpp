// Stands in for a game's mixer, and writes a line for each instruction.
#pragma once

#include <ostream>

#include "segue.hpp"

class PrintingMixer : public segue::Mixer {
 public:
  explicit PrintingMixer(std::ostream &out) : out_(out) {}

  void start_segment(const segue_StartSegment &start) override {
    line(start.at) << "start " << segue::view(start.clip) << " as voice " << start.voice
                   << ", downbeat at " << start.downbeat;
    for (size_t i = 0; i < start.stems.size; i++) {
      out_ << (i == 0 ? ", with " : " and ") << segue::view(start.stems.data[i].clip);
    }
    out_ << '\n';
  }

  void stop_segment(const segue_StopSegment &stop) override {
    line(stop.at) << "stop voice " << stop.voice << " over " << stop.samples << '\n';
  }

  void fade_layer(const segue_FadeLayer &fade) override {
    line(fade.at) << "fade " << segue::view(fade.layer) << (fade.is_on ? " in" : " out") << " over "
                  << fade.samples << '\n';
  }

  void play_flourish(const segue_PlayFlourish &play) override {
    line(play.at) << "play " << segue::view(play.clip) << ", landing at " << play.lands_at << '\n';
  }

 private:
  std::ostream &line(int64_t at) { return out_ << "  at " << at << ' '; }

  std::ostream &out_;
};
