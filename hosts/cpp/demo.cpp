// Prints the best shapes for one chord, or a smooth way through several.
#include <charconv>
#include <iomanip>
#include <iostream>
#include <sstream>

#include "chords.hpp"

static const std::vector<chords::Spelling> spellings{
    {"", {0, 4, 7}},           {"m", {0, 3, 7}},           {"5", {0, 7}},
    {"sus2", {0, 2, 7}},       {"sus4", {0, 5, 7}},        {"dim", {0, 3, 6}},
    {"aug", {0, 4, 8}},        {"6", {0, 4, 9}, {7}},      {"m6", {0, 3, 9}, {7}},
    {"7", {0, 4, 10}, {7}},    {"m7", {0, 3, 10}, {7}},    {"maj7", {0, 4, 11}, {7}},
    {"m7b5", {0, 3, 6, 10}},   {"add9", {0, 4, 14}, {7}},  {"9", {0, 4, 10, 14}, {7}},
    {"6/9", {0, 4, 9, 14}, {7}}, {"13", {0, 4, 10, 21}, {7, 14}},
};

static int64_t read_number(const std::string &text) {
  int64_t number = 0;
  auto [end, error] = std::from_chars(text.data(), text.data() + text.size(), number);
  if (error != std::errc() || end != text.data() + text.size()) {
    throw std::invalid_argument("\"" + text + "\" isn't a number");
  }
  return number;
}

static std::vector<int64_t> read_tuning(const std::string &text) {
  std::vector<int64_t> tuning;
  std::istringstream parts(text);
  for (std::string part; std::getline(parts, part, ',');) tuning.push_back(read_number(part));
  return tuning;
}

static void print(const std::string &name, const chords::Shape &shape) {
  std::cout << std::left << std::setw(7) << name << std::right << " frets";
  for (chords::Touch touch : shape.strings) {
    if (touch.kind == chords::Touch::pressed) std::cout << std::setw(3) << touch.fret;
    else std::cout << (touch.kind == chords::Touch::open ? "  o" : "  x");
  }

  std::cout << "   fingers";
  for (chords::Touch touch : shape.strings) {
    if (touch.kind == chords::Touch::pressed) std::cout << ' ' << touch.finger;
    else std::cout << " -";
  }
  std::cout << '\n';
}

int main(int argc, char **argv) try {
  if (argc < 5) {
    std::cerr << "usage: demo TUNING CAPO REACH CHORD...\n"
                 "TUNING is a MIDI note for each string, such as 40,45,50,55,59,64\n";
    return 2;
  }

  chords::Chart chart({read_tuning(argv[1]), read_number(argv[2]), read_number(argv[3])}, spellings);
  std::vector<std::string> names(argv + 4, argv + argc);
  if (names.size() == 1) {
    std::vector<chords::Shape> shapes = chart.shapes(names[0], 5);
    if (shapes.empty()) throw std::runtime_error("there's no shape for " + names[0]);
    for (const chords::Shape &shape : shapes) print(names[0], shape);
  } else {
    std::vector<chords::Shape> shapes = chart.progression(names);
    for (size_t i = 0; i < names.size(); i++) print(names[i], shapes[i]);
  }

  if (!std::cout.flush()) throw std::runtime_error("couldn't write the shapes");
} catch (const std::exception &error) {
  std::cerr << error.what() << '\n';
  return 1;
}
