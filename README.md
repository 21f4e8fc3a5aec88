# Chord shapes for any tuning

A library for C++ programs. Give it a tuning, a capo position, a player's reach and the notes of
each chord type. For a chord name it returns ranked shapes with finger numbers, and for a
progression it picks shapes and fingers that need little movement. For a song it makes a sheet, with
a place for the capo and one shape for each chord, ready to strum. She can pin the shapes that she
already knows.

```cpp
#include <cstdio>

#include "chords.hpp"

int main() {
  // DADGAD as MIDI notes, with the capo at fret 2, a reach of 4 frets and a neck of 15.
  chords::Guitar guitar{{38, 45, 50, 55, 57, 62}, 2, 4, 15};

  // Each type has a suffix, its required notes and its optional ones, in semitones above the root.
  chords::Chart chart(guitar, {{"", {0, 4, 7}}, {"m7", {0, 3, 10}, {7}}});

  for (const chords::Shape &shape : chart.shapes("C#m7", 3)) {
    for (chords::Touch touch : shape.strings) {
      if (touch.kind == chords::Touch::pressed) std::printf("%d(%d) ", touch.fret, touch.finger);
      else std::printf(touch.kind == chords::Touch::open ? "open " : "muted ");
    }
    std::puts("");
  }

  std::vector<chords::Shape> verse = chart.progression({"E", "C#m7", "A", "B/D#"});

  chords::SheetOptions options;
  options.repeats = true;
  options.highest_capo = 7;
  options.pins = {{"A", {7, 7, chords::Pin::open, 6, 7, chords::Pin::open}}};
  chords::Sheet sheet = chart.sheet({"E", "C#m7", "A", "E", "B"}, options);
  for (size_t place : sheet.places) std::puts(sheet.entries[place].name.c_str());
}
```

[hosts/cpp/chords.hpp](hosts/cpp/chords.hpp) is the whole interface. A call that's refused throws
`chords::Error`. A chart never changes, so threads may share one. Make another after retuning.
Leave a call a little over 1 MB of stack. With too little, it throws.

## Building

This builds the library and [the demo](hosts/cpp/demo.cpp). For your own program, put its file in
place of demo.cpp.

```sh
stet release chords.stet --lib c -o out
(cd out && cc -O2 -c chords_rt.c chords_try.c)
c++ -std=c++17 -O2 -iquote out -iquote hosts/cpp hosts/cpp/demo.cpp \
  out/chords_rt.o out/chords_try.o out/libchords.a -pthread -o out/demo
```

The demo takes a tuning, a capo, a reach, and then one chord or a progression.

```console
$ out/demo 38,45,50,55,57,62 2 4 E C#m7 Aadd9 B/D#
E       frets  o  o  6  4  o  o   fingers - - 3 1 - -
C#m7    frets  x  4  o  6  o  o   fingers - 1 - 3 - -
Aadd9   frets  o  4  o  o  o  o   fingers - 1 - - - -
B/D#    frets  x  6  4  4  6  4   fingers - 3 1 1 4 1
```

With `--sheet` first, it prints a sheet. `--strum N`, `--repeats` and `--highest-capo N` may follow.

```console
$ out/demo --sheet --highest-capo 7 40,45,50,55,59,64 0 4 Eb Ab Cm Bb
capo 3, penalty 59, movement 16
Eb      frets  x  6  5  o  4  o   fingers - 3 2 - 1 -
Ab      frets  x  x  6  5  4  4   fingers - - 3 2 1 1
Cm      frets  x  o  5  5  4  o   fingers - - 2 3 1 -
Bb      frets  6  5  o  o  o  6   fingers 3 2 - - - 4
song: Eb Ab Cm Bb
```

So may `--pin NAME FRETS`, once for each pin. `x` is muted and `0` is open. If a fret has two
digits, put commas between them all, as in `8,10,10,9,8,8`.

```console
$ out/demo --sheet --pin Em 022000 40,45,50,55,59,64 0 4 G D Em C G D C
capo 0, penalty 100, movement 46
G       frets  3  2  o  o  o  3   fingers 3 2 - - - 4
D       frets  x  x  o  2  3  2   fingers - - - 2 4 3
Em      frets  o  2  2  o  o  o   fingers - 2 3 - - -
C       frets  x  3  2  o  1  o   fingers - 3 2 - 1 -
song: G D Em C G D C
```

## How it chooses

- **A name** is a root from A to G, any sharps or flats (`#`, `b`, `♯`, `♭`), one of your suffixes,
  and perhaps `/` and a bass. `6/9` is a valid suffix, but write `(b5)` and not `b5`.
- **Frets** count from the nut, even with a capo. A finger that's on several strings is a barre.
- **Shapes** are ranked by a penalty for fingers, barres, stretches, high frets, muted strings,
  optional notes left out, and a lowest note that isn't the root or the named bass. A barre costs
  more if it has to bend clear of a ringing string, and far more if it also lies across four strings
  or more.
- **A progression** considers each chord's best `choices` sets of frets. Each may be played with any
  fingering whose penalty is at most 2 above the one on the chord's list, so E Em E holds the full E
  and lifts the index finger. A shape comes back with the penalty of the fingers that it shows.
- **Its route** has the least sum of penalties and `smoothness` times movement. Movement counts the
  frets and strings that each finger crosses, the hand's slides, and fingers lifted or put down.
  Raise `smoothness` to move less. At 0, movement only decides between frets and fingerings that are
  equally easy.
- **A sheet** gives each different chord one shape for the whole song. C#m and Dbm are one chord,
  but C and C/C are two. Its cost is a progression's, and if the song `repeats`, the movement is
  what each further time round adds.
- **Its candidates** for a chord are the best `choices` sets of frets that can be strummed, with the
  same fingerings as in a progression. At least `strum` strings have to sound, and only those on the
  thumb's side of them may be muted. A chord that has none keeps its ordinary best, and is marked
  "pick this". `strum` is 4 by default, and 0 turns strumming off.
- **Its capo** is from the chart's to `highest_capo`. The fewest marks win, then the least cost,
  then at smoothness 0 the least movement, and then the lowest capo.
- **A pin** makes its frets a chord's only candidates, by any of that chord's names. The fingers,
  the other chords and the capo are chosen around it. A pin for a chord that isn't in the song
  changes nothing, but every pin is checked: the wrong number of strings, or a second pin for one
  chord, is an `Error::bad_pin`.
- **A pin doesn't lift the rules.** A capo is passed over if the pinned frets don't sound the chord
  there or are out of reach. If no capo is left, the song is refused with `Error::unplayable`.
- **A pin that can't be strummed,** such as D/F# as 2x0232, is marked "pick this", whatever the
  chord's other shapes are. That never rules out a capo or a song.
- **A song that's unplayable** is blamed on its first chord that can't be played at any capo that's
  tried. If each chord has a capo but none suits them all, the error says that, and names the first
  chord that's unplayable at the chart's capo.
- **If no capo can play a pin,** the error also says what's wrong with its frets: a required note is
  missing, a note is outside the chord, the bass isn't lowest, it needs too many fingers, it's wider
  than the reach, or a fret isn't above the capo or is past the neck. **That reason goes by the
  chart's capo,** so open strings ring from there, even if the pin was meant for a higher one. If
  several reasons are true, it gives one of them.

**On a twelve-string, a shape may split a pair,** since each string is on its own. To get by, give a
tuning of six strings, with just each pair's lower pitch, and press both strings of a pair together.
A bass from outside the chord may then ring an octave up too.

An ordinary chord's best 20 shapes take under a millisecond on six strings, and under 0.1 s on
twelve, where a thirteenth with a named bass can take about 1 s. On six strings, a progression of
200 chords takes 0.1 s or so, and one of 10,000 takes about 3 s and 200 MB. Its time grows with
the square of `choices`. The number of strings has no limit, but the time grows exponentially with
it: a seven-note chord takes about 1 s on 16 strings, and 10 s on 20.

A sheet's time grows in step with the song's length and the number of capos, and roughly with the
square of `choices`. **At worst it grows exponentially with the number of different chords,** since
the answer is exact, and a call has no time limit. That shows when dozens of chords follow each
other in no pattern, or when the open strings can sound many of them. These times are for six
strings at the default settings, and the ranges are over random songs in several tunings.

| Song | Capos | Time |
|-|-|-|
| 200 chords, with 8 different | 8 | 0.02 s, and up to 0.2 s |
| A jazz standard of 33 chords, with 22 different | 1 | 0.01 s |
| 1,000,000 chords, with 8 different | 8 | 1 s, and 100 MB |
| 200 chords, with 30 different in random order | 1 | 0.02 s, and up to 0.1 s |
| 200 chords, with 22 different, many on open strings | 1 | 0.1 s, and up to 1 s, or 7 s with `strum` 0 |
| 1,000 chords, with 60 different in random order | 1 | 0.2 s, and up to 10 s |
| 2,000 chords, with 200 different in random order | 1 | 2 s, or far longer |

With `strum` 0 and 200 `choices`, a song of 73 chords with 25 different ones takes about 1.5 s over
eight capos, though at one of them the open strings can sound 13 of its chords. Songs of that length
that were made mostly of such chords took about 3 s, and up to 10 s.

Pins leave fewer candidates, but the worst case stays, since the fingers still have to be chosen.
With every chord pinned and in random order, 200 different chords took 0.1 s and 300 took 3 s. A
trial with 780 was stopped after 100 s.

**A sheet's memory grows with the square of `choices`, and a call has no limit on it.** For each two
different chords that are next to each other anywhere in the song, it keeps 8 bytes for every pair
of their candidates. Each set of frets gives two or three candidates, one for each fingering. The
growth stops only when the chords have no more shapes, and each extra string gives them several
times as many. So **a very large `choices` can take gigabytes.** This is the peak for G D Em C,
repeating, with `strum` 0, a reach of 4 and 15 frets.

| `choices` | Six strings, in standard tuning | Eight strings, 30,35,40,45,50,55,59,64 |
|-|-|-|
| 20 | 1 MB | 1 MB |
| 200 | 10 MB | 8 MB |
| 400 | 32 MB | 25 MB |
| 800 | 78 MB | 85 MB |
| 1,600 | 91 MB | 320 MB |
| 1,000,000 | 91 MB | 3.1 GB |

A song with more changes takes more, and so does one whose chords the open strings can sound. The
song of 73 chords above takes 76 MB.

## What's proved

These hold for every tuning, capo, reach and set of spellings, with the limits that are listed after
them. The claims are in [chords.stet](chords.stet), the rules for a shape are in
[rules.stet](rules.stet), and those for a sheet are in [promises.stet](promises.stet).

- **Names.** A name that's a root, one of your suffixes and perhaps a bass is read as just that
  chord, and any other name is refused. Spellings are refused only if a type requires no notes, or
  its suffix is repeated or would be read as part of a root or a bass.
- **Shapes.** Every shape, in a list, a progression or a sheet, sounds all the required notes and
  none outside the chord. A named bass is its lowest pitch. It's pressed with at most four fingers,
  and has no open or muted string under a barre. It stays within the reach, above the capo and on
  the neck. Muting a string isn't counted as using a finger.
- **Nothing is missed.** If any shape meets those rules, you're offered one. A playable set of frets
  is left out only if you already have as many as you asked for, and none of those has a higher
  penalty. No set of frets is offered twice.
- **Ranking.** Shapes come in order of penalty, and there are no more than you asked for. The
  penalty for muted strings, high frets, a wide span, notes left out and the lowest note is exactly
  what [ranking.stet](ranking.stet) says.
- **Progressions.** Each chord gets one of its best `choices` sets of frets, with a penalty that's
  at most 2 above the one on its list. No other choice of those frets and their fingerings costs
  less, or is as easy with less movement. A slide along the neck counts as movement, even across
  chords of open strings. A progression is refused only for its first chord that's unknown or can't
  be played.
- **A sheet's entries.** There's one for each different chord, in order of first appearance, under
  the name that was first written. Each place in the song plays the chord that was written there.
  The totals are those of the shapes that are shown.
- **Strumming.** An entry is marked "pick this" exactly when its shape can't be strummed. Unless the
  chord is pinned, that's only so when none of its shapes can be strummed at the sheet's capo. With
  strumming off, none is marked. Strumming never decides whether a song gets a sheet.
- **Pins.** A chord that's pinned, by any of its names, has exactly the pin's frets, at their usual
  penalty.
- **The best sheet.** Each chord gets one of its candidates, as "How it chooses" describes them. No
  other choice of candidates that keeps the pins makes a better sheet, at any capo from the chart's
  to the highest. Fewer marks are better, then less cost, then less movement if smoothness is 0, and
  then a lower capo.
- **A sheet's refusals.** If its numbers are in range, a song is refused only for these reasons, in
  this order: its first unknown name, the first pin that's unknown or bad, or that no capo can play
  it. In the last case, the error names the first chord that no capo can play. If there's none, it
  says that no one capo suits them all, and names the first that's unplayable at the chart's capo. A
  pinned chord is unplayable only where its frets break the rules for shapes, and the reason that's
  given for it is true at the chart's capo.

### Where the proofs stop

- **The C++ wrapper is only tested.** The proofs are about the library beneath
  [chords.hpp](hosts/cpp/chords.hpp), which passes in your guitar, options and pins, and hands back
  the shapes and errors.
- **"Best" and "costs less" rest on two formulas that are only tested.** One is the fingers' part of
  the penalty. The other is movement, including where a shape puts the hand. Tests compare both with
  the plain formulas in [plain.tests](plain.tests).
- **They also cover only the fingerings that the library finds.** It's only tested that it overlooks
  none that's allowed, that a chord's list has the easiest, and that fingers don't cross on one
  fret. Those tests try every finger on every string ([exhaustive.tests](exhaustive.tests)), mostly
  on five and six strings.
- **Ties are only tested:** that shapes with the same penalty keep their order, that a progression
  of one chord gives its first shape, and that an unused pin doesn't change which of two tied sheets
  is given.
- **Some of what an error says is only tested:** its words, the reason that it gives for a bad name
  or spelling, and the name that it quotes when a chord in a list or a progression is unknown.
- **Also only tested:** that a third time round a song adds as much movement as the second, that a
  call which runs out of memory frees what it held, and sharing a chart between threads.
- **The proofs cover calls that return.** They say nothing of time, memory or stack. Indexes,
  overflow and the ranges of arguments are checked at run time, and throw `Error::stopped`.

`stet prove --thorough` checks the proofs, and `stet test --thorough --scripts` runs the tests.
