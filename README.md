# Chord shapes for any tuning

Printed chord charts are no use once you retune a guitar. This library works out the shapes instead,
for a program in C++. You give it a tuning, a capo position, the player's reach and the notes of
each type of chord, and together those make a *chart*. A *shape* gives the fret and the finger for
each string. Sound and diagrams are left to your program.

You can ask a chart for three things.

- Ask for a **list** when you want to see the ways to play one chord, with the best first.
- Ask for a **progression** when you want a run of chords to need little movement. A chord that
  comes twice may get a different shape each time.
- Ask for a **sheet** when you want to learn or print a song. Each chord has one shape throughout,
  which can be strummed if that's possible. A sheet can also choose the capo, and keep the shapes
  that the player already knows.

## A first program

Save this as example.cpp, in the project's folder.

```cpp
#include <iostream>

#include "chords.hpp"

void print(const std::string &name, const chords::Shape &shape) {
  std::string frets, fingers;
  for (chords::Touch touch : shape.strings) {
    bool is_pressed = touch.kind == chords::Touch::pressed;
    frets += touch.kind == chords::Touch::muted ? " x" : " " + std::to_string(touch.fret);
    fingers += is_pressed ? " " + std::to_string(touch.finger) : " -";
  }
  std::cout << name << ": frets" << frets << ", fingers" << fingers << ", penalty "
            << shape.penalty << '\n';
}

int main() {
  chords::Guitar guitar;
  guitar.tuning = {38, 45, 50, 55, 57, 62};  // DADGAD, as MIDI notes from the thumb's side.
  guitar.capo = 0;
  guitar.reach = 4;  // The hand covers frets 1 to 4.
  guitar.last_fret = 15;

  // Each type has a suffix, its required notes and any optional ones, in semitones above the root.
  chords::Chart chart(guitar, {{"", {0, 4, 7}}, {"m7", {0, 3, 10}, {7}}});

  std::cout << "The three best shapes for one chord\n";
  for (const chords::Shape &shape : chart.shapes("Bm7", 3)) print("Bm7", shape);

  std::cout << "A progression\n";
  std::vector<std::string> verse{"D", "Bm7", "G"};
  std::vector<chords::Shape> shapes = chart.progression(verse);
  for (size_t i = 0; i < verse.size(); i++) print(verse[i], shapes[i]);

  chords::SheetOptions options;
  options.highest_capo = 5;
  chords::Sheet sheet = chart.sheet({"E", "C#m7", "A", "E", "A"}, options);
  std::cout << "A sheet, with the capo at fret " << sheet.capo << '\n';
  for (const chords::Entry &entry : sheet.entries) print(entry.name, entry.shape);
}
```

Then build the library, which needs the Stet toolchain, and link the program with it.

```sh
stet release chords.stet --lib c -o out
(cd out && cc -O2 -c chords_rt.c chords_try.c)
c++ -std=c++17 -O2 -iquote out -iquote hosts/cpp example.cpp \
  out/chords_rt.o out/chords_try.o out/libchords.a -pthread -o out/example
out/example
```

It prints this.

```text
The three best shapes for one chord
Bm7: frets x 2 0 2 0 0, fingers - 1 - 2 - -, penalty 11
Bm7: frets x 2 0 2 2 0, fingers - 1 - 2 3 -, penalty 13
Bm7: frets x 2 0 4 0 0, fingers - 1 - 3 - -, penalty 15
A progression
D: frets 0 0 4 2 0 0, fingers - - 3 1 - -, penalty 12
Bm7: frets x 2 0 2 0 0, fingers - 1 - 3 - -, penalty 12
G: frets 0 2 0 0 2 0, fingers - 1 - - 3 -, penalty 21
A sheet, with the capo at fret 2
E: frets 0 0 0 4 0 6, fingers - - - 1 - 3, penalty 12
C#m7: frets x 4 0 4 0 0, fingers - 1 - 3 - -, penalty 12
A: frets 0 4 0 0 4 0, fingers - 1 - - 3 -, penalty 21
```

An `x` is a muted string, and a `0` is an open one, which rings from the capo if there is one. Frets
always count from the nut. Finger 1 is the index finger, and a finger that's on several strings is a
barre. The *penalty* says how hard a shape is to play and how thin it sounds, so lower is better.

A chord's name is a root from A to G, any sharps or flats (`#`, `b`, `♯`, `♭`), one of your
suffixes, and perhaps `/` and a bass note. `6/9` is a valid suffix, but write `(b5)` and not `b5`.

[hosts/cpp/chords.hpp](hosts/cpp/chords.hpp) is the whole interface. A call that's refused throws
`chords::Error`. A chart never changes, so threads may share one, and you make another after
retuning.

To try chords without writing a program, build [hosts/cpp/demo.cpp](hosts/cpp/demo.cpp) in the same
way, as out/demo. It takes a tuning, a capo, a reach and some chords, as in
`out/demo 40,45,50,55,59,64 0 4 Am F`. One chord gives a list and several give a progression, or a
sheet if `--sheet` comes first. `--strum N`, `--repeats`, `--highest-capo N` and `--pin NAME FRETS`
may follow that.

## How it chooses

**A list** has each set of frets once, with its easiest fingering, in order of penalty. The penalty
counts fingers, barres, stretches, high frets, muted strings, optional notes that are left out, and
a lowest note that isn't the root or the named bass.

**A progression** picks each shape from that chord's *candidates*. `choices` says how many sets of
frets are candidates, starting from the top of the chord's list, and it's 20 by default. Each set
may have any fingering whose penalty is at most 2 above the one on the list, which is why Bm7 has
other fingers in the progression above.

*Movement* counts the frets and strings that each finger crosses, the hand's slides, and fingers
that are lifted or put down. `smoothness` says how many points of penalty one unit of movement is
worth, and it's 2 by default. The library picks the shapes with the least *cost*, which is their
penalties plus `smoothness` times the movement. So raise `smoothness` to move less. At 0, movement
only decides between shapes that are equally easy.

**A sheet** has the same cost, and takes `choices` and `smoothness` in its `SheetOptions`, along
with these.

- `strum` is how many strings have to sound, and it's 4 by default. A shape can be strummed if that
  many do, and the only muted ones are on the thumb's side of them. A chord's candidates are the
  best `choices` sets of frets that can be strummed. If it has none, it keeps its ordinary best, and
  its entry's `is_marked` tells you to show "pick this". A `strum` of 0 turns strumming off, and
  then nothing is marked.
- `repeats` says that the song goes round again. The movement is then what each further time round
  adds, so the way back to the start counts.
- `highest_capo` lets the sheet try each capo from the chart's up to that one. The fewest marks win,
  then the least cost, then at smoothness 0 the least movement, and then the lowest capo.
- `pins` holds the frets that some chords have to keep, as in
  `options.pins = {{"Em", {0, 2, 2, 0, 0, 0}}}`, with `Pin::muted` for a muted string. Those frets
  are the chord's only candidates, and the fingers, the other chords and the capo are chosen around
  them. A pin that can't be strummed is kept, and marked.

A capo is passed over if a chord or its pin can't be played there. If none is left, the sheet throws
`Error::unplayable`, and names the chord that's to blame. [NOTES.md](NOTES.md) has the finer rules.

## Warnings

### A sheet can take a very long time

A sheet's time grows in step with the song's length and the number of capos, and roughly with the
square of `choices`. At worst it grows exponentially with the number of different chords, since the
answer is exact, and a call has no time limit. That shows when dozens of chords follow each other in
no pattern, even if they're pinned, or when the open strings can sound many of them. These times
were measured on six strings, at the default settings unless a row says otherwise.

| Call | Time |
|-|-|
| An ordinary chord's best 20 shapes | Under a millisecond |
| A progression of 200 chords | 0.1 s |
| A sheet of 200 chords, with 8 different, over eight capos | 0.02 s, and up to 0.2 s |
| A sheet of 73 chords, many on open strings, over eight capos, with 200 `choices` and `strum` 0 | 1.5 s, and up to 10 s |
| A sheet of 1,000 chords, with 60 different in random order | 0.2 s, and up to 10 s |
| A sheet of 2,000 chords, with 200 different in random order | From 2 s to minutes or more |

A progression's time grows with the square of `choices` too. There's no limit on the number of
strings, but the time for any call grows exponentially with it. A seven-note chord takes about 1 s
on 16 strings, and 10 s on 20.

### A very large `choices` can take gigabytes

A sheet's memory grows with the square of `choices`, and a call has no limit on it. A sheet of G D
Em C on eight strings, repeating and with `strum` 0, took 3 MB with 20 `choices`, 89 MB with 800 and
3.2 GB with 1,000,000. On six strings it stops at 94 MB, where the chords run out of shapes. A song
with more changes takes more, and so does one whose chords the open strings can sound.

A call also needs a little over 1 MB of stack, and throws if it has too little.

### On a twelve-string, a shape may split a pair

Each string is treated on its own. To get by, give a tuning of six strings, with just each pair's
lower pitch, and press both strings of a pair together. A bass from outside the chord may then ring
an octave up too.

### A pin's reason goes by the chart's capo

If no capo can play a pin, the error gives one thing that's wrong with its frets. It judges them at
the chart's capo, even if the pin was meant for a higher one. In standard tuning, x65040 is an Eb at
capo 3. If the chart has no capo and `highest_capo` is 2, the error says that a required note is
missing.

## What's proved

Stet's compiler proves these for every tuning, capo, reach and set of chord types, within the limits
in the next section. The claims are in [chords.stet](chords.stet), and they rest on the definitions
in [rules.stet](rules.stet), [ranking.stet](ranking.stet) and [promises.stet](promises.stet).

- **Names are read rightly.** A name in the form above is read as just that chord, and any other is
  refused. A chord type is refused only if it requires no notes, or its suffix is repeated or would
  be read as part of a root or a bass.
- **Every shape keeps the rules.** It sounds all the required notes and none outside the chord, and
  a named bass is its lowest pitch. It's pressed with at most four fingers, and has no open or muted
  string under a barre. It stays within the reach, above the capo and on the neck. Muting a string
  isn't counted as using a finger.
- **A list misses nothing.** It's in order of penalty, and has no set of frets twice. A playable set
  is left out only if you have as many as you asked for, and none of those has a higher penalty.
  Apart from the fingers' part, each penalty is exactly what ranking.stet says.
- **A progression is the best.** Each chord gets one of its candidates, and no other choice of them
  costs less, or is as easy with less movement. A slide counts even across chords of open strings.
- **A sheet is the best.** Each different chord has one entry, with one of its candidates, and each
  place in the song plays the chord that was written there. A pinned chord has exactly its pin's
  frets. The totals are those of the shapes shown, and no other candidates, at any capo that's
  tried, make a better sheet.
- **Marks are true.** An entry is marked exactly when its shape can't be strummed. Unless the chord
  is pinned, that's only so when none of its shapes can be at the sheet's capo. Strumming never
  decides whether a song gets a sheet.
- **Refusals are true.** If its numbers are in range, a progression is refused only for its first
  chord that's unknown or can't be played. A sheet is refused only for an unknown name, a bad pin or
  a song that no capo can play. It blames the chord or the pin that NOTES.md says it should, and the
  reason that it gives for a pin's frets is true at the chart's capo.

## What's only tested

- **The C++ wrapper is only tested.** The proofs are about the library beneath chords.hpp.
- **"Best" rests on two formulas that are only tested.** One is the fingers' part of the penalty.
  The other is movement, including where a shape puts the hand. Tests compare both with the plain
  formulas in [plain.tests](plain.tests).
- **"Best" covers only the fingerings that the library finds.** It's only tested that it overlooks
  none that's allowed, that a list has the easiest, and that fingers don't cross on one fret. Those
  tests try every finger on every string, mostly on five and six strings.
- **Ties are only tested.** That includes that shapes with the same penalty keep their order, that a
  progression of one chord gives its first shape, and that an unused pin doesn't change which of two
  tied sheets is given.
- **An error's words are only tested.** So are the reason that it gives for a bad name or chord
  type, and the name that it quotes when a chord in a list or a progression is unknown.
- **Three other things are only tested.** A third time round a song adds as much movement as the
  second, a call that runs out of memory frees what it held, and threads can share a chart.
- **The proofs cover only the calls that return.** They say nothing of time, memory or stack.
  Indexes, overflow and the ranges of arguments are checked as it runs, and throw `Error::stopped`.

`stet prove --thorough` checks the proofs, and `stet test --thorough --scripts` runs the tests,
which include the example above.
