// The library for C++17 callers. It wraps the generated chords.h in values that free themselves,
// and turns each way that a call can go wrong into an exception.
#pragma once

#include <cstdint>
#include <memory>
#include <optional>
#include <stdexcept>
#include <string>
#include <string_view>
#include <vector>

#include "chords.h"

namespace chords {

struct Guitar {
  std::vector<int64_t> tuning;  // MIDI notes without the capo, from the thumb's side of the neck.
  int64_t capo = 0;
  int64_t reach = 4;  // A reach of 4 covers frets 1 to 4.
  int64_t last_fret = 15;
};

// One type of chord. Its notes are in semitones above the root, which is 0.
struct Spelling {
  std::string suffix;
  std::vector<int64_t> required;
  std::vector<int64_t> optional = {};
};

// What's done to one string. An open string rings from the capo, if there is one.
struct Touch {
  enum Kind { muted, open, pressed } kind;
  int fret = 0;    // If it's pressed, counted from the nut.
  int finger = 0;  // If it's pressed, from 1 for the index finger to 4.
};

// A finger that presses several strings is laid across them.
struct Shape {
  std::vector<Touch> strings;  // In the tuning's order.
  int64_t penalty;             // Lower is better.
};

// The frets that a chord has to keep on a sheet, under any of its names.
struct Pin {
  static constexpr int64_t muted = -1, open = 0;

  std::string name;
  // For each string in the tuning's order, `muted`, `open` or a fret counted from the nut.
  std::vector<int64_t> frets;
};

// A sheet's memory grows with the square of `choices`, and can reach gigabytes. See README.md.
struct SheetOptions {
  int64_t choices = 20;    // How many sets of frets are considered for each chord.
  int64_t smoothness = 2;  // How many points of penalty one unit of movement is worth.
  int64_t strum = 4;       // How many strings have to sound. 0 turns strumming off.
  bool repeats = false;    // Whether the song goes round again.
  std::optional<int64_t> highest_capo = {};  // Without one, only the chart's own capo is tried.
  std::vector<Pin> pins = {};                // Their chords needn't all be in the song.
};

// One of a song's different chords.
struct Entry {
  std::string name;  // As it was first written.
  Shape shape;
  // Whether to say "pick this", because its pin can't be strummed or, if it has no pin, because
  // none of its shapes can be.
  bool is_marked;
};

struct Sheet {
  int64_t capo;
  std::vector<Entry> entries;  // In order of first appearance.
  std::vector<size_t> places;  // Which entry is played at each place in the song.
  int64_t penalty;             // Each chord counts every time that it's played.
  int64_t movement;            // If the song repeats, this is what each further time round adds.
};

// Why a call gave no answer. The chart is still usable.
struct Error : std::runtime_error {
  enum Kind {
    bad_spelling,
    bad_name,
    unplayable,  // A progression has a chord with no shape, or no capo can play a sheet's song.
    // A number was out of range, text wasn't UTF-8, memory ran out or the library has a bug. Its
    // message is for the programmer.
    stopped,
    bad_pin,  // A pin has the wrong number of strings, or is its chord's second.
  } kind;

  Error(Kind why, const std::string &message) : std::runtime_error(message), kind(why) {}
};

namespace detail {

inline void check(chords_TryStatus status) {
  if (status != chords_RETURNED) throw Error(Error::stopped, chords_stopped());
}

inline Error::Kind kind_of(const chords_Problem &problem) {
  switch (problem.kind) {
    case chords_Problem_no_root:
    case chords_Problem_unknown_type: return Error::bad_name;
    case chords_Problem_unplayable:
    case chords_Problem_unplayable_as_pinned:
    case chords_Problem_no_common_capo: return Error::unplayable;
    case chords_Problem_wrong_size_pin:
    case chords_Problem_repeated_pin: return Error::bad_pin;
    default: return Error::bad_spelling;
  }
}

// Owns all the memory that the library allocates for a call, and frees it together. Each call has
// one, since a call that stops without a heap leaks whatever it held.
class Heap {
 public:
  Heap() : heap_(new chords_Heap{}, [](chords_Heap *heap) {
    chords_free_heap(heap);
    delete heap;
  }) {}

  chords_Heap *get() const { return static_cast<chords_Heap *>(heap_.get()); }

 private:
  // chords.h hides its types from other modules, and GCC warns if a field has such a type.
  std::shared_ptr<void> heap_;
};

[[noreturn]] inline void refuse(const chords_Problem &problem) {
  Heap heap;
  chords_Text text;
  check(chords_try_describe(heap.get(), &problem, &text));
  throw Error(kind_of(problem), std::string(text.data, text.size));
}

// The library only reads a list whose capacity is 0.
inline chords_IntList lend(const std::vector<int64_t> &numbers) {
  return {const_cast<int64_t *>(numbers.data()), numbers.size(), 0};
}

inline chords_Text lend(const std::string &text) { return {text.data(), text.size(), 0}; }

inline std::vector<chords_Text> lend(const std::vector<std::string> &names) {
  std::vector<chords_Text> lent;
  for (const std::string &name : names) lent.push_back(lend(name));
  return lent;
}

inline std::vector<chords_Stop> to_stops(const std::vector<int64_t> &frets) {
  std::vector<chords_Stop> stops;
  for (int64_t fret : frets) {
    chords_Stop &stop = stops.emplace_back();
    if (fret == Pin::muted) {
      stop.kind = chords_Stop_muted;
    } else if (fret == Pin::open) {
      stop.kind = chords_Stop_open;
    } else {
      stop.kind = chords_Stop_fretted;
      stop.fretted = fret;
    }
  }
  return stops;
}

inline Touch to_touch(const chords_Touch &touch) {
  if (touch.kind == chords_Touch_muted) return {Touch::muted};
  if (touch.kind == chords_Touch_open) return {Touch::open};
  return {Touch::pressed, int(touch.pressed.fret), int(touch.pressed.finger)};
}

inline Shape to_shape(const chords_Shape &from) {
  Shape shape{{}, from.penalty};
  for (size_t s = 0; s < from.strings.size; s++) {
    shape.strings.push_back(to_touch(from.strings.data[s]));
  }
  return shape;
}

inline std::vector<Shape> to_shapes(const chords_ShapeListOrProblem &answer) {
  if (answer.kind == chords_ShapeListOrProblem_failed) refuse(answer.failed);
  std::vector<Shape> shapes;
  for (size_t i = 0; i < answer.ok.size; i++) shapes.push_back(to_shape(answer.ok.data[i]));
  return shapes;
}

inline Sheet to_sheet(const chords_SheetOrProblem &answer) {
  if (answer.kind == chords_SheetOrProblem_failed) refuse(answer.failed);
  const chords_Sheet &from = answer.ok;
  Sheet sheet{from.capo, {}, {}, from.penalty, from.movement};
  for (size_t i = 0; i < from.entries.size; i++) {
    const chords_Entry &entry = from.entries.data[i];
    sheet.entries.push_back(
        {std::string(entry.name.data, entry.name.size), to_shape(entry.shape), entry.is_marked});
  }
  sheet.places.assign(from.places.data, from.places.data + from.places.size);
  return sheet;
}

}  // namespace detail

// A guitar and the chord types that its player uses. It never changes, so it's cheap to copy and
// any number of threads may use it at once. Make another when she retunes or moves the capo.
class Chart {
 public:
  Chart(const Guitar &guitar, const std::vector<Spelling> &spellings) {
    chords_Guitar lent_guitar{};
    lent_guitar.tuning = detail::lend(guitar.tuning);
    lent_guitar.capo = guitar.capo;
    lent_guitar.last_fret = guitar.last_fret;
    lent_guitar.reach = guitar.reach;

    std::vector<chords_Spelling> lent;
    for (const Spelling &spelling : spellings) {
      chords_Spelling &next = lent.emplace_back();
      next.suffix = detail::lend(spelling.suffix);
      next.required = detail::lend(spelling.required);
      next.optional = detail::lend(spelling.optional);
    }

    chords_ChartOrProblem made;
    detail::check(
        chords_try_Chart_new(heap_.get(), &lent_guitar, {lent.data(), lent.size()}, &made));
    if (made.kind == chords_ChartOrProblem_failed) detail::refuse(made.failed);
    handle_ = std::make_shared<chords_Chart>(made.ok);
  }

  // Declaring these makes a move copy too, so that no chart is ever left without its handle.
  Chart(const Chart &) = default;
  Chart &operator=(const Chart &) = default;

  // Returns up to `limit` shapes for a name such as "F#m7/E", with the best first. There are none
  // if the chord can't be played.
  std::vector<Shape> shapes(std::string_view name, int64_t limit = 10) const {
    detail::Heap heap;
    chords_ShapeListOrProblem found;
    detail::check(
        chords_try_Chart_shapes(heap.get(), handle(), {name.data(), name.size()}, limit, &found));
    return detail::to_shapes(found);
  }

  // Returns a shape for each name, with the frets of one of that chord's best `choices`, and with
  // any fingers that are at most 2 harder. They have the least sum of their penalties and
  // `smoothness` times the hand's movement.
  std::vector<Shape> progression(const std::vector<std::string> &names, int64_t choices = 20,
                                 int64_t smoothness = 2) const {
    std::vector<chords_Text> lent = detail::lend(names);
    detail::Heap heap;
    chords_ShapeListOrProblem found;
    detail::check(chords_try_Chart_progression(heap.get(), handle(), {lent.data(), lent.size()},
                                               choices, smoothness, &found));
    return detail::to_shapes(found);
  }

  // Returns a place for the capo, and one shape for each of a song's different chords. It has the
  // fewest chords that can't be strummed, and then the least sum of its penalty and `smoothness`
  // times its movement. A chord that's pinned keeps its frets, so a capo where they can't be played
  // is passed over. If they can't be strummed, it's marked.
  Sheet sheet(const std::vector<std::string> &names, const SheetOptions &options = {}) const {
    chords_SheetOptions lent_options{};
    lent_options.choices = options.choices;
    lent_options.smoothness = options.smoothness;
    lent_options.strum = options.strum;
    lent_options.repeats = options.repeats;
    if (options.highest_capo) lent_options.highest_capo = {true, *options.highest_capo};

    // A pin's stops stay where they are when the outer vector grows.
    std::vector<std::vector<chords_Stop>> stops;
    std::vector<chords_Pin> pins;
    for (const Pin &pin : options.pins) {
      std::vector<chords_Stop> &its = stops.emplace_back(detail::to_stops(pin.frets));
      pins.push_back({detail::lend(pin.name), {its.data(), its.size(), 0}});
    }
    lent_options.pins = {pins.data(), pins.size(), 0};

    std::vector<chords_Text> lent = detail::lend(names);
    detail::Heap heap;
    chords_SheetOrProblem found;
    detail::check(chords_try_Chart_sheet(heap.get(), handle(), {lent.data(), lent.size()},
                                         &lent_options, &found));
    return detail::to_sheet(found);
  }

 private:
  const chords_Chart *handle() const { return static_cast<const chords_Chart *>(handle_.get()); }

  // The chart's own memory. Later calls only read it, so one that stops doesn't lose it.
  detail::Heap heap_;
  std::shared_ptr<const void> handle_;
};

}  // namespace chords
