// Tests the library as a C++ program sees it. The rules are tested here in code that shares nothing
// with the library's.
#include <algorithm>
#include <cstdio>
#include <cstdlib>
#include <ctime>
#include <future>
#include <iterator>
#include <random>
#include <set>
#include <sstream>

#include "chords.hpp"
#include "samples.hpp"

using chords::Chart;
using chords::Error;
using chords::Guitar;
using chords::Pin;
using chords::Shape;
using chords::Sheet;
using chords::SheetOptions;
using chords::Spelling;
using chords::Touch;

static const std::string notes[] = {"C", "Db", "D", "Eb", "E", "F", "F#", "G", "G#", "A", "Bb", "B"};

// A chord, as these tests know it. `bass` is -1 if none is named.
struct Chord {
  int root;
  Spelling spelling;
  int bass = -1;

  std::string name() const {
    return notes[root] + spelling.suffix + (bass < 0 ? "" : "/" + notes[bass]);
  }
};

// A long song goes round 60 different chords, with its roots in the circle of fifths.
static Chord long_song_chord(int place) { return {place * 7 % 12, spellings[place % 5]}; }

static std::vector<std::string> long_song(int length) {
  std::vector<std::string> names;
  for (int place = 0; place < length; place++) names.push_back(long_song_chord(place).name());
  return names;
}

// Draws the same inputs on every run.
class Dice {
 public:
  explicit Dice(int seed) : random_(seed) {}

  int below(size_t limit) { return int(random_() % limit); }

  Guitar guitar() {
    Guitar drawn;
    drawn.capo = below(6);
    drawn.reach = 1 + below(6);
    drawn.last_fret = 8 + below(17);
    for (int count = 3 + below(6); count > 0; count--) drawn.tuning.push_back(36 + below(30));
    return drawn;
  }

  Chord chord() { return {below(12), spellings[below(6)], below(2) ? below(12) : -1}; }

 private:
  std::mt19937 random_;
};

// Gives each string's fret, with its finger in brackets.
static std::string text_of(const Shape &shape) {
  std::string text;
  for (Touch touch : shape.strings) {
    if (touch.kind != Touch::pressed) text += touch.kind == Touch::open ? "o" : "x";
    else text += std::to_string(touch.fret) + "[" + std::to_string(touch.finger) + "]";
  }
  return text;
}

template <class Call> static bool is_refused(Error::Kind kind, const char *reason, Call call) {
  try {
    call();
  } catch (const Error &error) {
    if (std::string(error.what()).find(reason) != std::string::npos) return error.kind == kind;
    std::printf("refused with: %s\n", error.what());
  }
  return false;
}

static void expect_right_notes(const Guitar &guitar, const Shape &shape, const Chord &chord) {
  const auto &[root, spelling, bass] = chord;
  EXPECT(shape.strings.size() == guitar.tuning.size());
  std::set<int64_t> pitches, sounded, allowed;
  for (size_t s = 0; s < shape.strings.size(); s++) {
    Touch touch = shape.strings[s];
    if (touch.kind == Touch::muted) continue;
    int64_t pitch = guitar.tuning[s] + (touch.kind == Touch::open ? guitar.capo : touch.fret);
    pitches.insert(pitch);
    sounded.insert(pitch % 12);
  }

  for (int64_t interval : spelling.required) {
    EXPECT(sounded.count((root + interval) % 12));
    allowed.insert((root + interval) % 12);
  }
  for (int64_t interval : spelling.optional) allowed.insert((root + interval) % 12);
  if (bass >= 0) {
    EXPECT(*pitches.begin() % 12 == bass);
    pitches.erase(pitches.begin());
  }
  for (int64_t pitch : pitches) EXPECT(allowed.count(pitch % 12));
}

static void expect_playable(const Guitar &guitar, const Shape &shape) {
  for (size_t a = 0; a < shape.strings.size(); a++) {
    Touch one = shape.strings[a];
    if (one.kind != Touch::pressed) continue;
    EXPECT(1 <= one.finger && one.finger <= 4);
    EXPECT(guitar.capo < one.fret && one.fret <= guitar.last_fret);
    for (size_t b = a + 1; b < shape.strings.size(); b++) {
      Touch other = shape.strings[b];
      if (other.kind != Touch::pressed) continue;
      EXPECT(std::abs(one.fret - other.fret) < guitar.reach);
      if (one.finger != other.finger) continue;
      EXPECT(one.fret == other.fret);
      for (size_t s = a; s < b; s++) EXPECT(shape.strings[s].fret >= one.fret);
    }
  }
}

static void test_familiar_shapes() {
  Chart chart(standard, spellings);
  EXPECT(text_of(chart.shapes("C")[0]) == "x3[3]2[2]o1[1]o");
  EXPECT(text_of(chart.shapes("F")[0]) == "1[1]3[3]3[4]2[2]1[1]1[1]");
  EXPECT(chart.shapes("B♭m7", 3).size() == 3);
  EXPECT(text_of(Chart({standard.tuning, 2}, spellings).shapes("D")[0]) == "x5[3]4[2]o3[1]o");
  EXPECT(Chart({{40, 45}}, spellings).shapes("C").empty());
}

// The proofs stop at the C interface. Each of these needs one value to cross it intact.
static void test_every_value_is_passed_on() {
  auto fifths = [](Guitar guitar, const char *name) {
    std::string all;
    Chart chart(guitar, {{"5", {0, 7}}});
    for (const Shape &shape : chart.shapes(name)) all += text_of(shape) + " ";
    return all;
  };

  // The last fret, the capo and the reach, each on both sides of the only shape that needs it.
  // Each guitar is its tuning, capo, reach and last fret.
  EXPECT(fifths({{40, 47}, 12, 1, 19}, "C5") == "");
  EXPECT(fifths({{40, 47}, 12, 1, 20}, "C5") == "20[1]20[1] ");
  EXPECT(fifths({{40, 47}, 20, 1, 24}, "C5") == "oo ");
  EXPECT(fifths({{40, 47}, 21, 1, 24}, "C5") == "");
  EXPECT(fifths({{40, 42}, 0, 5, 6}, "F5") == "");
  EXPECT(fifths({{40, 42}, 0, 6, 6}, "F5") == "1[1]6[4] ");

  Chart chart(standard, spellings);
  std::vector<Shape> best = chart.shapes("C", 2);
  EXPECT(best[0].penalty == 14 && best[1].penalty == 17);

  // With no smoothness or no choice, the F isn't the small one.
  std::string barre = text_of(chart.shapes("F")[0]);
  EXPECT(text_of(chart.progression({"Am", "F", "C"}, 20, 0)[1]) == barre);
  EXPECT(text_of(chart.progression({"Am", "F", "C"}, 1, 2)[1]) == barre);
}

static void test_refusals() {
  auto with = [](Guitar guitar) { return [=] { Chart(guitar, spellings); }; };
  EXPECT(is_refused(Error::stopped, "valid Guitar", with({{}})));
  EXPECT(is_refused(Error::stopped, "valid Pitch", with({{40, 128}})));
  EXPECT(is_refused(Error::stopped, "valid Fret", with({{40}, -1})));
  EXPECT(is_refused(Error::stopped, "valid Guitar", with({{40}, 16})));
  EXPECT(is_refused(Error::stopped, "valid Guitar", with({{40}, 0, 0})));
  EXPECT(is_refused(Error::stopped, "valid Interval", [] { Chart(standard, {{"", {0, -5}}}); }));
  EXPECT(is_refused(Error::bad_spelling, "\"m\" is spelled twice",
                    [] { Chart(standard, {{"m", {0}}, {"m", {3}}}); }));
  EXPECT(is_refused(Error::bad_spelling, "no notes", [] { Chart(standard, {{"m", {}, {0}}}); }));
  EXPECT(is_refused(Error::bad_spelling, "\"b5\"", [] { Chart(standard, {{"b5", {0}}}); }));

  Chart chart(standard, spellings);
  EXPECT(is_refused(Error::bad_name, "\"Cdim7\" isn't a known", [&] { chart.shapes("Cdim7"); }));
  EXPECT(is_refused(Error::bad_name, "doesn't begin with a note", [&] { chart.shapes({}); }));
  EXPECT(is_refused(Error::stopped, "isn't of its type", [&] { chart.shapes("C\xff"); }));
  EXPECT(is_refused(Error::stopped, "limit >= 1", [&] { chart.shapes("C", 0); }));
  EXPECT(chart.shapes("C").size() == 10);
}

static void test_progression() {
  Chart chart(standard, spellings);
  std::vector<Shape> route = chart.progression({"Am", "F", "C"});
  EXPECT(route.size() == 3 && text_of(route[1]) == "xx3[3]2[2]1[1]1[1]");
  EXPECT(chart.progression({}).empty());

  route = chart.progression({"Am", "F"}, 1, 10);
  EXPECT(text_of(route[0]) == "xo2[2]2[4]1[1]o" && route[0].penalty == 14);

  Chart two_strings({{40, 45}}, {{"5", {0, 7}}, {"m", {0, 3, 7}}});
  EXPECT(is_refused(Error::unplayable, "\"Am\"", [&] { two_strings.progression({"E5", "Am"}); }));
  EXPECT(is_refused(Error::bad_name, "\"H\"", [&] { chart.progression({"C", "H"}); }));
  EXPECT(is_refused(Error::stopped, "choices >= 1", [&] { chart.progression({"C"}, 0); }));
  EXPECT(is_refused(Error::stopped, "Smoothness", [&] { chart.progression({"C"}, 5, -1); }));
}

static void test_rules_in_random_tunings() {
  Dice dice(1);
  size_t total = 0;
  for (int round = 0; round < 1000; round++) {
    Guitar guitar = dice.guitar();
    Chord chord = dice.chord();
    for (const Shape &shape : Chart(guitar, spellings).shapes(chord.name(), 200)) {
      expect_right_notes(guitar, shape, chord);
      expect_playable(guitar, shape);
      total++;
    }
  }
  EXPECT(total > 10000);
}

static bool have_same_frets(const Shape &a, const Shape &b) {
  return std::equal(a.strings.begin(), a.strings.end(), b.strings.begin(), b.strings.end(),
                    [](Touch x, Touch y) { return x.kind == y.kind && x.fret == y.fret; });
}

static void test_progressions_in_random_tunings() {
  Dice dice(2);
  size_t made_harder = 0;
  for (int round = 0; round < 500; round++) {
    Guitar guitar = dice.guitar();
    Chart chart(guitar, spellings);
    int choices = 1 + dice.below(20);

    std::vector<Chord> song;
    std::vector<std::string> names;
    for (int i = 0; i < 8; i++) {
      Chord chord = dice.chord();
      if (chart.shapes(chord.name(), choices).empty()) continue;
      song.push_back(chord);
      names.push_back(chord.name());
    }

    int smoothness = dice.below(2) ? dice.below(4) : 1000000;
    std::vector<Shape> route = chart.progression(names, choices, smoothness);
    EXPECT(route.size() == song.size());
    for (size_t i = 0; i < song.size(); i++) {
      expect_right_notes(guitar, route[i], song[i]);
      expect_playable(guitar, route[i]);

      std::vector<Shape> list = chart.shapes(names[i], choices);
      auto listed = std::find_if(list.begin(), list.end(),
                                 [&](const Shape &one) { return have_same_frets(one, route[i]); });
      EXPECT(listed != list.end());
      EXPECT(listed->penalty <= route[i].penalty && route[i].penalty <= listed->penalty + 2);
      made_harder += route[i].penalty > listed->penalty;
    }
  }
  EXPECT(made_harder > 100);
}

// This counts the processor's time, so that a busy machine doesn't fail it.
static void test_a_song_takes_under_half_a_second() {
  std::vector<std::string> names = long_song(200);
  Chart chart(standard, spellings);
  std::clock_t start = std::clock();
  EXPECT(chart.progression(names).size() == 200);
  EXPECT(std::clock() - start < CLOCKS_PER_SEC / 2);
}

// Each of these needs one of a sheet's options, or one part of its answer, to cross intact.
static void test_sheet() {
  Chart chart(standard, spellings);
  std::vector<std::string> song{"G", "D", "Em", "C", "G", "D", "B#"};
  Sheet sheet = chart.sheet(song);
  EXPECT(sheet.capo == 0 && sheet.penalty == 104 && sheet.movement == 43);
  EXPECT(sheet.entries.size() == 4 && sheet.places == std::vector<size_t>({0, 1, 2, 3, 0, 1, 3}));
  EXPECT(sheet.entries[3].name == "C" && !sheet.entries[3].is_marked);
  EXPECT(text_of(sheet.entries[3].shape) == "x3[3]2[2]o1[1]o");
  EXPECT(sheet.entries[3].shape.penalty == 14);

  EXPECT(text_of(chart.sheet({"Am", "F", "C"}).entries[1].shape) == "xx3[3]2[2]1[1]1[1]");
  EXPECT(chart.sheet({"Am", "F", "C"}, Options().choices(1)).entries[1].shape.penalty == 18);
  EXPECT(chart.sheet({"Am", "F", "C"}, Options().smoothness(0)).entries[1].shape.penalty == 18);
  EXPECT(chart.sheet(song, Options().strum(0)).penalty == 128);
  EXPECT(chart.sheet(song, Options().strum(7)).entries[0].is_marked);
  EXPECT(chart.sheet({"Em", "C", "G", "D"}).movement == 20);
  EXPECT(chart.sheet({"Em", "C", "G", "D"}, Options().repeats()).movement == 24);
  EXPECT(chart.sheet({"Eb", "Ab", "Cm", "Bb"}).capo == 0);
  EXPECT(chart.sheet({"Eb", "Ab", "Cm", "Bb"}, Options().highest_capo(7)).capo == 3);

  Sheet empty = Chart({standard.tuning, 2}, spellings).sheet({});
  EXPECT(empty.capo == 2 && empty.entries.empty() && empty.places.empty());
}

// A caller may give the options as a row, so their order is part of the interface.
static void test_the_order_of_a_sheets_options() {
  SheetOptions row{10, 3, 5, true, 7, {{"Em", {}}}};
  EXPECT(row.choices == 10 && row.smoothness == 3 && row.strum == 5 && row.repeats);
  EXPECT(row.highest_capo == 7 && row.pins.at(0).name == "Em");
}

static void test_sheet_refusals() {
  Chart chart({standard.tuning, 2, 1, 2}, spellings);
  EXPECT(is_refused(Error::unplayable, "\"F\"", [&] { chart.sheet({"F#m", "F"}); }));
  EXPECT(is_refused(Error::bad_name, "\"H\"", [&] { chart.sheet({"F", "H"}); }));

  auto with = [&](SheetOptions options) { return [=] { chart.sheet({}, options); }; };
  EXPECT(is_refused(Error::stopped, "choices >= 1", with(Options().choices(0))));
  EXPECT(is_refused(Error::stopped, "Smoothness", with(Options().smoothness(-1))));
  EXPECT(is_refused(Error::stopped, "strum >= 0", with(Options().strum(-1))));
  EXPECT(is_refused(Error::stopped, "highest_capo", with(Options().highest_capo(1))));
  EXPECT(is_refused(Error::stopped, "highest_capo", with(Options().highest_capo(0))));
  EXPECT(chart.sheet({"F#m"}, Options().highest_capo(2)).capo == 2);
  EXPECT(chart.sheet({"F#m"}, Options().highest_capo(INT64_MAX)).capo == 2);
}

static void test_pins() {
  Chart chart(standard, spellings);
  std::vector<std::string> song{"G", "D", "Em", "C", "G", "D", "C"};
  Pin em{"Em", {Pin::open, 2, 2, 0, 0, 0}}, c_sharp{"Dbm", {Pin::muted, 4, 6, 6, 5, 4}};
  Sheet sheet = chart.sheet(song, Options().pins({c_sharp, em}));
  EXPECT(text_of(sheet.entries[2].shape) == "o2[2]2[3]ooo");
  EXPECT(sheet.penalty == 100 && sheet.movement == 46);

  sheet = chart.sheet({"C#m", "A", "E", "B"}, Options().pins({c_sharp, em}));
  EXPECT(text_of(sheet.entries[0].shape) == "x4[1]6[3]6[4]5[2]4[1]");
  EXPECT(sheet.entries[0].name == "C#m" && sheet.penalty == 73 && sheet.movement == 35);

  auto with = [&](std::vector<Pin> pins) {
    return [=] { chart.sheet(song, Options().pins(pins)); };
  };

  EXPECT(is_refused(Error::bad_pin, "\"Em\" has the wrong", with({{"Em", {0, 2, 2, 0, 0}}})));
  EXPECT(is_refused(Error::bad_pin, "\"Em\" has the wrong", with({{"Em", {}}})));
  EXPECT(is_refused(Error::bad_pin, "\"Dbm\" is a second", with({{"C#m", em.frets}, c_sharp})));
  EXPECT(is_refused(Error::bad_name, "\"Hm\"", with({{"Hm", em.frets}})));
  EXPECT(is_refused(Error::unplayable, "\"C\" can't be played as", with({{"B#", em.frets}})));
  EXPECT(is_refused(Error::unplayable, "\"Em\"", with({{"Em", {0, 2, 2, 0, 0, 127}}})));
  EXPECT(is_refused(Error::stopped, "valid Fret", with({{"Em", {0, 2, 2, 0, 0, 128}}})));
  EXPECT(is_refused(Error::stopped, "valid Fret", with({{"Em", {-2, 2, 2, 0, 0, 0}}})));
}

static void test_what_a_refusal_blames() {
  Chart chart(standard, spellings);
  Pin eb{"Eb", {Pin::muted, 6, 5, 0, 4, 0}}, ab{"Ab", {4, 6, 6, 5, 4, 5}};
  Pin em{"Em", {0, 2, 2, 0, 0, 0}};
  auto with = [&](std::vector<std::string> song) {
    return [=] { chart.sheet(song, Options().highest_capo(7).pins({eb, ab, em})); };
  };

  EXPECT(is_refused(Error::unplayable,
                    "\"Ab\" can't be played as it's pinned: a note is outside the chord",
                    with({"Eb", "Ab", "Cm", "Bb"})));
  EXPECT(is_refused(Error::unplayable, "suits every chord, and \"Eb\"", with({"Eb", "Em"})));
}

static Pin pin_of(const std::string &name, const Shape &shape) {
  Pin pin{name, {}};
  for (Touch touch : shape.strings) {
    pin.frets.push_back(touch.kind == Touch::muted ? Pin::muted : touch.fret);
  }
  return pin;
}

// Every chord has a pin, from the end of its list, and the song uses 60 of them.
static void test_many_pins() {
  Chart chart(standard, spellings);
  std::vector<std::string> names = long_song(100000);
  std::vector<Shape> wanted;
  std::vector<Pin> pins;
  for (int i = 0; i < 60; i++) {
    wanted.push_back(chart.shapes(names[i], INT64_MAX).back());
    pins.push_back(pin_of(names[i], wanted[i]));
    for (const std::string &bass : notes) pins.push_back(pin_of(names[i] + "/" + bass, wanted[i]));
  }

  Sheet sheet = chart.sheet(names, Options().strum(0).repeats().highest_capo(INT64_MAX).pins(pins));
  EXPECT(sheet.entries.size() == 60 && sheet.places.size() == names.size());
  for (int i = 0; i < 60; i++) EXPECT(have_same_frets(sheet.entries[i].shape, wanted[i]));
}

static std::vector<std::string> words_of(const std::string &text) {
  std::istringstream stream(text);
  return {std::istream_iterator<std::string>(stream), {}};
}

static Sheet sheet_within(int seconds, const Chart &chart, const std::vector<std::string> &song,
                          const SheetOptions &options) {
  std::clock_t start = std::clock();
  Sheet sheet = chart.sheet(song, options);
  EXPECT(std::clock() - start < seconds * CLOCKS_PER_SEC);
  return sheet;
}

static void test_a_sheet_takes_under_two_seconds() {
  // In a random order, each chord is next to every other. The open strings can sound all of the
  // last song's chords.
  const std::pair<Guitar, const char *> songs[] = {
      {standard, "G D Em C Am Bm D7 B7"},
      {standard, "Eb Abmaj7 Cm7 Bb13rootless Fm7 G7 Db6/9 Gm7b5"},
      {{{38, 45, 50, 54, 57, 62}}, "D G A Bm Em F#m E7 C"},
      {standard, "Em7/E Em7/A Em7/D G/D G/A G6 G6/D G6/A"},
  };

  Dice dice(3);
  for (const auto &[guitar, text] : songs) {
    std::vector<std::string> different = words_of(text), song;
    for (int i = 0; i < 200; i++) song.push_back(different[dice.below(8)]);
    Sheet sheet = sheet_within(2, Chart(guitar, spellings), song, Options().highest_capo(7));
    EXPECT(sheet.entries.size() == 8 && sheet.places.size() == 200);
  }

  std::vector<std::string> jazz = words_of(
      "Fm7 Bbm7 Eb7 Abmaj7 Dbmaj7 Dm7 G7 Cmaj7 Cm7 Fm7 Bb7 Ebmaj7 Abmaj7 Am7 D7 Gmaj7 F#m7 B7 "
      "Emaj7 Caug Fm7 Bbm7 Eb7 Abmaj7 Dbmaj7 Dbm7 Cm7 Bdim Bbm7 Eb7 Abmaj7 Gm7b5 C7");
  Sheet sheet = sheet_within(2, Chart(standard, spellings), jazz, Options().repeats());
  EXPECT(sheet.entries.size() == 22 && sheet.penalty + 2 * sheet.movement == 1032);
  sheet = sheet_within(2, Chart(standard, spellings), jazz, Options().repeats().highest_capo(7));
  EXPECT(sheet.penalty + 2 * sheet.movement <= 1032);
}

// Plays four sections in the order of a song with verses and choruses.
static std::vector<std::string> song_of(const std::vector<std::string> &sections) {
  std::string text;
  for (int section : {1, 2, 3, 4, 2, 3, 3, 4, 3, 3}) text += sections[section - 1] + " ";
  return words_of(text);
}

static void test_a_song_with_200_choices_takes_under_ten_seconds() {
  std::vector<std::string> song = song_of({
      "Bb Gm11 Abadd9 Eb Fm11 Ebmaj7 C7sus4",
      "Fm7/Eb Bb7sus4 Ab6 Gm C#/Eb Fm7",
      "Fm9/G Eb/Eb Ab6/G Gm11/Eb Ab Ebadd9 Bbsus2 C#add9",
      "Fm Bb7sus4 Ebsus4 Bb5 Bbsus2 Ab6/9 C7sus4",
  });

  Chart chart({standard.tuning, 0, 3, 22}, spellings);
  SheetOptions options = Options().choices(200).smoothness(5).strum(0).highest_capo(7);
  Sheet sheet = sheet_within(10, chart, song, options);
  EXPECT(sheet.places.size() == 73 && sheet.capo == 6);
  EXPECT(sheet.penalty + 5 * sheet.movement == 2693);
}

// Each chord that may be played open could double the work. In each of these songs, at least half
// of the chords may be, at one of the capos.
static void test_songs_full_of_open_chords_take_seconds() {
  const std::pair<int, const char *> open_chords[] = {
      {2, "5"},     {4, "5"},     {7, "5"},      {9, "5"},    {2, "sus2"},
      {7, "sus2"},  {9, "sus2"},  {2, "sus4"},   {4, "sus4"}, {9, "sus4"},
      {4, "7sus4"}, {9, "7sus4"}, {11, "7sus4"}, {7, ""},     {7, "6"},
      {7, "add9"},  {7, "6/9"},   {4, "m"},      {4, "m7"},   {4, "m11"},
  };

  Chart chart({standard.tuning, 0, 3, 22}, spellings);
  Dice dice(4);
  for (int64_t smoothness : {2, 5, 20, 1000000}) {
    int open_capo = dice.below(8);
    std::vector<std::string> sections(4);
    for (int i = 0; i < 28; i++) {
      auto [root, suffix] = open_chords[dice.below(std::size(open_chords))];
      if (i % 2 == 0) root = dice.below(12);
      sections[i / 7] += notes[(root + open_capo) % 12] + suffix + " ";
    }

    bool repeats = dice.below(2) == 0;
    SheetOptions options =
        Options().choices(200).smoothness(smoothness).strum(0).repeats(repeats).highest_capo(7);
    EXPECT(sheet_within(20, chart, song_of(sections), options).places.size() == 70);
  }
}

static void test_a_large_sheet() {
  std::vector<std::string> names = long_song(100000);
  SheetOptions options = Options().smoothness(1000000).repeats().highest_capo(INT64_MAX);
  Sheet sheet = Chart(standard, spellings).sheet(names, options);
  EXPECT(sheet.entries.size() == 60 && sheet.places.size() == names.size());

  Guitar at_capo{standard.tuning, sheet.capo};
  for (int i = 0; i < 100000; i++) EXPECT(sheet.places[i] == size_t(i % 60));
  for (int i = 0; i < 60; i++) {
    expect_right_notes(at_capo, sheet.entries[i].shape, long_song_chord(i));
    expect_playable(at_capo, sheet.entries[i].shape);
  }
}

static void test_large_inputs() {
  Chord thirteenth{1, spellings[5], 5};
  EXPECT(thirteenth.name() == "Db13rootless/F");
  Guitar twelve_strings{{52, 40, 57, 45, 62, 50, 67, 55, 59, 59, 64, 64}, 0, 5, 24};
  Guitar longest_neck{{0, 5, 10, 15, 19, 127}, 0, INT64_MAX, 127};
  for (const Guitar &guitar : {twelve_strings, longest_neck}) {
    std::vector<Shape> shapes = Chart(guitar, spellings).shapes(thirteenth.name(), 1000);
    EXPECT(shapes.size() == 1000);
    for (const Shape &shape : shapes) {
      expect_right_notes(guitar, shape, thirteenth);
      expect_playable(guitar, shape);
    }
  }

  Chart chart(standard, spellings);
  EXPECT(chart.shapes("C13rootless", INT64_MAX).size() > 1000);

  std::vector<std::string> names = long_song(5000);
  std::vector<Shape> route = chart.progression(names, 20, 1000000);
  EXPECT(route.size() == names.size());
  for (int i = 0; i < 5000; i++) {
    expect_right_notes(standard, route[i], long_song_chord(i));
    expect_playable(standard, route[i]);
  }
}

static void test_threads_share_a_chart() {
  Chart chart(standard, spellings);
  auto survey = [&] {
    std::string all;
    for (const std::string &root : notes) {
      for (const Shape &shape : chart.shapes(root + "7", 100)) all += text_of(shape);
      for (const chords::Entry &entry : chart.sheet({root, "G7", "Am", root}).entries) {
        all += text_of(entry.shape);
      }
      EXPECT(is_refused(Error::stopped, "limit >= 1", [&] { chart.shapes(root, 0); }));
    }
    return all;
  };

  std::vector<std::future<std::string>> threads;
  for (int i = 0; i < 4; i++) threads.push_back(std::async(std::launch::async, survey));
  std::string expected = survey();
  for (auto &thread : threads) EXPECT(thread.get() == expected);
}

static void test_a_copy_outlives_its_chart_and_thread() {
  Chart chart({{40}}, spellings);
  std::async(std::launch::async, [&] { chart = Chart(standard, {{"maj", {0, 4, 7}}}); }).get();
  EXPECT(text_of(chart.shapes("Cmaj")[0]) == "x3[3]2[2]o1[1]o");
}

int main() {
  test_familiar_shapes();
  test_every_value_is_passed_on();
  test_refusals();
  test_progression();
  test_rules_in_random_tunings();
  test_progressions_in_random_tunings();
  test_a_song_takes_under_half_a_second();
  test_sheet();
  test_the_order_of_a_sheets_options();
  test_sheet_refusals();
  test_pins();
  test_what_a_refusal_blames();
  test_many_pins();
  test_a_sheet_takes_under_two_seconds();
  test_a_song_with_200_choices_takes_under_ten_seconds();
  test_songs_full_of_open_chords_take_seconds();
  test_a_large_sheet();
  test_large_inputs();
  test_threads_share_a_chart();
  test_a_copy_outlives_its_chart_and_thread();
}
