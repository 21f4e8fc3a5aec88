// What tests.cpp and memory_tests.cpp share.
#pragma once

#include <cstdio>
#include <cstdlib>

#include "chords.hpp"

#define EXPECT(condition) \
  ((condition) ? void() : (std::printf("line %d: %s\n", __LINE__, #condition), std::exit(1)))

inline const chords::Guitar standard{{40, 45, 50, 55, 59, 64}};

// Long songs and random chords are made from the first six, so add a new type at the end.
inline const std::vector<chords::Spelling> spellings{
    {"", {0, 4, 7}},
    {"m", {0, 3, 7}},
    {"7", {0, 4, 10}, {7}},
    {"m7", {0, 3, 10}, {7}},
    {"6/9", {0, 4, 9, 14}, {7}},
    {"13rootless", {4, 10, 21}, {0, 7, 14}},
    {"5", {0, 7}},
    {"sus2", {0, 2, 7}},
    {"sus4", {0, 5, 7}},
    {"dim", {0, 3, 6}},
    {"aug", {0, 4, 8}},
    {"6", {0, 4, 9}, {7}},
    {"maj7", {0, 4, 11}, {7}},
    {"m7b5", {0, 3, 6, 10}},
    {"7sus4", {0, 5, 10}, {7}},
    {"add9", {0, 4, 14}, {7}},
    {"m9", {0, 3, 10, 14}, {7}},
    {"m11", {0, 3, 10, 17}, {7, 14}},
};

// Sets a sheet's options by name, as in `Options().strum(0).repeats()`, which C++17 has no syntax
// for. The rest keep their defaults.
class Options {
 public:
  Options &choices(int64_t count) { options_.choices = count; return *this; }
  Options &smoothness(int64_t weight) { options_.smoothness = weight; return *this; }
  Options &strum(int64_t strings) { options_.strum = strings; return *this; }
  Options &repeats(bool does = true) { options_.repeats = does; return *this; }
  Options &highest_capo(int64_t fret) { options_.highest_capo = fret; return *this; }
  Options &pins(const std::vector<chords::Pin> &all) { options_.pins = all; return *this; }

  operator chords::SheetOptions() const { return options_; }

 private:
  chords::SheetOptions options_;
};
