// Tests what a call leaves behind when memory runs out. It's a program of its own, since the
// allocator is replaced for the whole process.
#include <cstdlib>

#include "chords.hpp"
#include "samples.hpp"

using chords::Chart;
using chords::Error;

static int64_t live_blocks = 0, allocations_left = INT64_MAX;

static void *resize(void *block, size_t size) {
  if (allocations_left == 0) return nullptr;
  allocations_left--;
  if (!block) live_blocks++;
  return block ? std::realloc(block, size) : std::calloc(size, 1);
}

static void *allocate(size_t size) { return resize(nullptr, size); }

static void release(void *block) {
  if (block) live_blocks--;
  std::free(block);
}

// Makes a call that may allocate `allowed` times, and expects it to free all that it got.
template <class Call> static bool runs_out(int64_t allowed, Call call) {
  int64_t before = live_blocks;
  bool ran_out = false;
  allocations_left = allowed;
  try {
    call();
  } catch (const Error &error) {
    ran_out = error.kind == Error::stopped && std::string(error.what()) == "Memory";
  }
  allocations_left = INT64_MAX;
  EXPECT(live_blocks == before);
  return ran_out;
}

static void test_a_search_that_runs_out() {
  Chart chart(standard, spellings);
  EXPECT(runs_out(20, [&] { chart.shapes("C7", INT64_MAX); }));
  EXPECT(chart.shapes("C7").size() == 10);
}

// Runs out at each of a call's allocations in turn, and then lets it finish.
template <class Call> static void expect_no_leak(Call call) {
  int64_t allowed = 0;
  while (runs_out(allowed, call)) allowed++;
  EXPECT(allowed > 0);
}

static void test_every_call_wherever_it_stops() {
  expect_no_leak([] { Chart(standard, spellings); });
  expect_no_leak([] { Chart(standard, {{"m", {0}}, {"m", {3}}}); });

  Chart chart(standard, spellings), two_strings({{40, 45}}, spellings);
  expect_no_leak([&] { chart.shapes("C7", 100); });
  expect_no_leak([&] { chart.shapes("Cdim7"); });
  expect_no_leak([&] { chart.progression({"C", "G7", "C"}); });
  expect_no_leak([&] { chart.progression({"C", "G7", "H"}); });
  expect_no_leak([&] { two_strings.progression({"C"}); });

  // Each allocation takes another call, so these sheets are kept small.
  auto small = [] { return Options().choices(2).repeats().highest_capo(1); };
  expect_no_leak([&] { chart.sheet({"C", "G7", "C"}, small()); });
  expect_no_leak([&] { two_strings.sheet({"C"}); });

  chords::Pin c{"C", {-1, 3, 2, 0, 1, 0}};
  expect_no_leak([&] { chart.sheet({"C", "G7", "C"}, small().pins({c})); });
  expect_no_leak([&] { chart.sheet({"C"}, small().strum(6).pins({c})); });
  expect_no_leak([&] { chart.sheet({"C"}, small().pins({c, c})); });
  expect_no_leak([&] { chart.sheet({"G7"}, small().pins({{"G7", c.frets}})); });
  EXPECT(chart.shapes("C")[0].penalty == 14);
}

int main() {
  static const chords_Allocator counting{allocate, allocate, resize, release};
  chords_use_allocator(&counting);

  test_a_search_that_runs_out();
  test_every_call_wherever_it_stops();
  EXPECT(live_blocks == 0);
}
