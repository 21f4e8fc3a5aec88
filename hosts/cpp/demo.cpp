// Prints the best shapes for one chord, a smooth way through several, or a song sheet.
#include <charconv>
#include <iomanip>
#include <iostream>
#include <sstream>

#include "chords.hpp"

static const std::vector<chords::Spelling> spellings{
    {"", {0, 4, 7}},           {"m", {0, 3, 7}},           {"5", {0, 7}},
    {"sus2", {0, 2, 7}},       {"sus4", {0, 5, 7}},        {"dim", {0, 3, 6}},
    {"aug", {0, 4, 8}},        {"6", {0, 4, 9}, {7}},      {"m6", {0, 3, 9}, {7}},
    {"7", {0, 4, 10}, {7}},    {"m7", {0, 3, 10}, {7}},    {"maj7", {0, 4, 11}, {7}},
    {"m7b5", {0, 3, 6, 10}},   {"add9", {0, 4, 14}, {7}},  {"9", {0, 4, 10, 14}, {7}},
    {"6/9", {0, 4, 9, 14}, {7}}, {"13", {0, 4, 10, 21}, {7, 14}},
};

static int64_t read_number(const std::string &text) {
  int64_t number = 0;
  auto [end, error] = std::from_chars(text.data(), text.data() + text.size(), number);
  if (error != std::errc() || end != text.data() + text.size()) {
    throw std::invalid_argument("\"" + text + "\" isn't a number");
  }
  return number;
}

static std::vector<int64_t> read_tuning(const std::string &text) {
  std::vector<int64_t> tuning;
  std::istringstream parts(text);
  for (std::string part; std::getline(parts, part, ',');) tuning.push_back(read_number(part));
  return tuning;
}

// Reads frets such as "x32010" or, with commas, "8,10,10,9,8,8". An open string is "0" or "o".
static std::vector<int64_t> read_frets(const std::string &text) {
  std::vector<int64_t> frets;
  auto add = [&](const std::string &part) {
    if (part == "x") frets.push_back(chords::Pin::muted);
    else frets.push_back(part == "o" ? chords::Pin::open : read_number(part));
  };

  if (text.find(',') == std::string::npos) {
    for (char part : text) add({part});
  } else {
    std::istringstream parts(text);
    for (std::string part; std::getline(parts, part, ',');) add(part);
  }
  return frets;
}

static void print(const std::string &name, const chords::Shape &shape, bool is_marked = false) {
  std::cout << std::left << std::setw(7) << name << std::right << " frets";
  for (chords::Touch touch : shape.strings) {
    if (touch.kind == chords::Touch::pressed) std::cout << std::setw(3) << touch.fret;
    else std::cout << (touch.kind == chords::Touch::open ? "  o" : "  x");
  }

  std::cout << "   fingers";
  for (chords::Touch touch : shape.strings) {
    if (touch.kind == chords::Touch::pressed) std::cout << ' ' << touch.finger;
    else std::cout << " -";
  }
  std::cout << (is_marked ? "   pick this\n" : "\n");
}

static void print(const chords::Sheet &sheet) {
  std::cout << "capo " << sheet.capo << ", penalty " << sheet.penalty << ", movement "
            << sheet.movement << '\n';
  for (const chords::Entry &entry : sheet.entries) print(entry.name, entry.shape, entry.is_marked);

  std::cout << "song:";
  for (size_t place : sheet.places) std::cout << ' ' << sheet.entries[place].name;
  std::cout << '\n';
}

// Takes "--sheet" and its options off the front of the arguments, if they're there.
static std::optional<chords::SheetOptions> take_sheet_options(std::vector<std::string> &args) {
  if (args.empty() || args[0] != "--sheet") return {};

  chords::SheetOptions options;
  auto next = args.begin() + 1;
  while (next != args.end() && next->rfind("--", 0) == 0) {
    std::string option = *next++;
    auto number = [&] {
      if (next == args.end()) throw std::invalid_argument(option + " needs a number");
      return read_number(*next++);
    };
    auto pin = [&] {
      if (args.end() - next < 2) throw std::invalid_argument(option + " needs a name and frets");
      std::string name = *next++;
      return chords::Pin{name, read_frets(*next++)};
    };

    if (option == "--repeats") options.repeats = true;
    else if (option == "--strum") options.strum = number();
    else if (option == "--highest-capo") options.highest_capo = number();
    else if (option == "--pin") options.pins.push_back(pin());
    else throw std::invalid_argument("\"" + option + "\" isn't an option");
  }

  args.erase(args.begin(), next);
  return options;
}

int main(int argc, char **argv) try {
  std::vector<std::string> args(argv + 1, argv + argc);
  std::optional<chords::SheetOptions> sheet_options = take_sheet_options(args);
  if (args.size() < 4) {
    std::cerr << "usage: demo [--sheet [--strum N] [--repeats] [--highest-capo N] "
                 "[--pin NAME FRETS]...] TUNING CAPO REACH CHORD...\n"
                 "TUNING is a MIDI note for each string, such as 40,45,50,55,59,64\n"
                 "FRETS has x, 0 or a fret for each string, such as x32010 or 8,10,10,9,8,8\n";
    return 2;
  }

  chords::Chart chart({read_tuning(args[0]), read_number(args[1]), read_number(args[2])},
                      spellings);
  std::vector<std::string> names(args.begin() + 3, args.end());
  if (sheet_options) {
    print(chart.sheet(names, *sheet_options));
  } else if (names.size() == 1) {
    std::vector<chords::Shape> shapes = chart.shapes(names[0], 5);
    if (shapes.empty()) throw std::runtime_error("there's no shape for " + names[0]);
    for (const chords::Shape &shape : shapes) print(names[0], shape);
  } else {
    std::vector<chords::Shape> shapes = chart.progression(names);
    for (size_t i = 0; i < names.size(); i++) print(names[i], shapes[i]);
  }

  if (!std::cout.flush()) throw std::runtime_error("couldn't write the shapes");
} catch (const std::exception &error) {
  std::cerr << error.what() << '\n';
  return 1;
}
