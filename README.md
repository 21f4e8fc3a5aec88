# Chord shapes for any tuning

A library for C++ programs. Give it a tuning, a capo position, a player's reach and the notes of
each chord type. For a chord name it returns ranked shapes with finger numbers, and for a
progression it picks shapes that need little movement.

```cpp
#include <cstdio>

#include "chords.hpp"

int main() {
  // DADGAD as MIDI notes, with the capo at fret 2, a reach of 4 frets and a neck of 15.
  chords::Guitar guitar{{38, 45, 50, 55, 57, 62}, 2, 4, 15};

  // Each type has a suffix, its required notes and its optional ones, in semitones above the root.
  chords::Chart chart(guitar, {{"", {0, 4, 7}}, {"m7", {0, 3, 10}, {7}}});

  for (const chords::Shape &shape : chart.shapes("C#m7", 3)) {
    for (chords::Touch touch : shape.strings) {
      if (touch.kind == chords::Touch::pressed) std::printf("%d(%d) ", touch.fret, touch.finger);
      else std::printf(touch.kind == chords::Touch::open ? "open " : "muted ");
    }
    std::puts("");
  }

  std::vector<chords::Shape> verse = chart.progression({"E", "C#m7", "A", "B/D#"});
}
```

[hosts/cpp/chords.hpp](hosts/cpp/chords.hpp) is the whole interface. A call that's refused throws
`chords::Error`. A chart never changes, so threads may share one. Make another after retuning.

## Building

This builds the library and [the demo](hosts/cpp/demo.cpp). For your own program, put its file in
place of demo.cpp.

```sh
stet release chords.stet --lib c -o out
(cd out && cc -O2 -c chords_rt.c chords_try.c)
c++ -std=c++17 -O2 -iquote out -iquote hosts/cpp hosts/cpp/demo.cpp \
  out/chords_rt.o out/chords_try.o out/libchords.a -pthread -o out/demo
```

The demo takes a tuning, a capo, a reach, and then one chord or a progression.

```console
$ out/demo 38,45,50,55,57,62 2 4 E C#m7 Aadd9 B/D#
E       frets  o  o  6  4  o  o   fingers - - 3 1 - -
C#m7    frets  x  4  o  6  o  o   fingers - 1 - 3 - -
Aadd9   frets  o  4  o  o  o  o   fingers - 1 - - - -
B/D#    frets  x  6  4  4  6  4   fingers - 3 1 1 4 1
```

## How it chooses

- **A name** is a root from A to G, any sharps or flats (`#`, `b`, `♯`, `♭`), one of your suffixes,
  and perhaps `/` and a bass. `6/9` is a valid suffix, but write `(b5)` and not `b5`.
- **Frets** count from the nut, even with a capo. A finger that's on several strings is a barre.
- **Shapes** are ranked by a penalty for fingers, barres, stretches, high frets, muted strings,
  optional notes left out, and a lowest note that isn't the root or the named bass.
- **A progression** considers each chord's best `choices` shapes, and has the least sum of penalties
  and `smoothness` times movement. Movement counts the frets and strings that each finger crosses,
  the hand's slides, and fingers lifted or put down. Raise `smoothness` to move less.

An ordinary chord's best 20 shapes take under a millisecond on six strings, and under 0.1 s on
twelve. A progression of 10,000 chords takes about 2 s, and longer with the square of `choices`. The
number of strings has no limit, but the time grows exponentially with it: a seven-note chord takes
about 1 s on 16 strings, and 10 s on 20.

## What's proved

- **Checked on every call, by a check that's proved:** each shape that's returned sounds all the
  required notes and none outside the chord, and has a named bass as its lowest pitch. It needs at
  most four fingers, with no open or muted string under a barre, and stays within the reach, above
  the capo and on the neck. The search itself isn't proved. If it proposed a bad shape, the call
  would throw, and not return it.
- **Proved:** shapes come in order of penalty, and there are no more than you asked for. A
  progression that's returned has one of each chord's offered shapes, in order, and no other choice
  among them has a lower sum.
- **Only tested:** reading a name's root, suffix and bass; which calls are refused; that the search
  finds every playable set of frets and keeps the best; the formulas for penalty and movement; and
  the C++ wrapper. Indexes, overflow and the ranges of arguments are checked at run time.
