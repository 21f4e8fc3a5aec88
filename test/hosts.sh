#!/bin/sh
# Builds the library, and runs its C++ callers. It starts in the package's folder.
set -eu

stet build --lib c chords.stet -o dist/c
cc -O2 -c dist/c/chords_rt.c -o dist/chords_rt.o
cc -O2 -c dist/c/chords_try.c -o dist/chords_try.o

# Builds FILE.cpp as dist/FILE.
build() {
  c++ -std=c++17 -O2 -Wall -Wextra -Werror -iquote dist/c -iquote hosts/cpp "$1" \
    dist/chords_rt.o dist/chords_try.o dist/c/libchords.a -pthread -o "dist/$(basename "$1" .cpp)"
}

build hosts/cpp/tests.cpp
dist/tests

build hosts/cpp/memory_tests.cpp
dist/memory_tests

# README.md's example prints what it says there.
readme_block() { sed -n "/^\`\`\`$1\$/,/^\`\`\`\$/p" README.md | sed '1d;$d'; }
readme_block cpp > dist/example.cpp
build dist/example.cpp
dist/example > dist/example.txt
readme_block text | diff - dist/example.txt

build hosts/cpp/demo.cpp
dist/demo 40,45,50,55,59,64 0 4 Am > dist/demo.txt
diff - dist/demo.txt <<'END'
Am      frets  x  o  2  2  1  o   fingers - - 2 3 1 -
Am      frets  x  x  x  2  1  o   fingers - - - 2 1 -
Am      frets  x  o  2  2  1  x   fingers - - 2 3 1 -
Am      frets  o  o  2  2  1  o   fingers - - 2 3 1 -
Am      frets  x  o  7  5  5  o   fingers - - 4 1 2 -
END

dist/demo 40,45,50,55,59,64 0 4 Am F > dist/demo.txt
diff - dist/demo.txt <<'END'
Am      frets  x  o  2  2  1  o   fingers - - 2 3 1 -
F       frets  x  x  3  2  1  1   fingers - - 3 2 1 1
END

dist/demo --sheet --highest-capo 7 40,45,50,55,59,64 0 4 Eb Ab Cm Bb > dist/demo.txt
diff - dist/demo.txt <<'END'
capo 3, penalty 59, movement 16
Eb      frets  x  6  5  o  4  o   fingers - 3 2 - 1 -
Ab      frets  x  x  6  5  4  4   fingers - - 3 2 1 1
Cm      frets  x  o  5  5  4  o   fingers - - 2 3 1 -
Bb      frets  6  5  o  o  o  6   fingers 3 2 - - - 4
song: Eb Ab Cm Bb
END

dist/demo --sheet --strum 6 40,45,50,55,59,64 0 4 F5 Em > dist/demo.txt
diff - dist/demo.txt <<'END'
capo 0, penalty 41, movement 5
F5      frets  x  x  3  x  1  1   fingers - - 3 - 1 1   pick this
Em      frets  o  2  2  o  o  o   fingers - 2 3 - - -
song: F5 Em
END

dist/demo --sheet --repeats 40,45,50,55,59,64 0 4 Em C G D > dist/demo.txt
test "$(head -n 1 dist/demo.txt)" = "capo 0, penalty 58, movement 24"

dist/demo --sheet --pin Em 022000 40,45,50,55,59,64 0 4 G D Em C G D C > dist/demo.txt
diff - dist/demo.txt <<'END'
capo 0, penalty 100, movement 46
G       frets  3  2  o  o  o  3   fingers 3 2 - - - 4
D       frets  x  x  o  2  3  2   fingers - - - 2 4 3
Em      frets  o  2  2  o  o  o   fingers - 2 3 - - -
C       frets  x  3  2  o  1  o   fingers - 3 2 - 1 -
song: G D Em C G D C
END

dist/demo --sheet --pin C 8,10,10,9,8,8 --pin Am xo221o 40,45,50,55,59,64 0 4 C Am > dist/demo.txt
grep -q '^C       frets  8 10 10  9  8  8 ' dist/demo.txt
grep -q '^Am      frets  x  o  2  2  1  o ' dist/demo.txt

refuses() {
  message=$1 status=0
  shift
  dist/demo "$@" 2> dist/demo.txt || status=$?
  test "$status $(cat dist/demo.txt)" = "1 $message"
}

refuses 'the pin for "Em" has the wrong number of strings' \
  --sheet --pin Em 02200 40,45,50,55,59,64 0 4 G D
refuses "\"y\" isn't a number" --sheet --pin Em 02200y 40,45,50,55,59,64 0 4 G D
refuses '--pin needs a name and frets' --sheet --pin Em
refuses "there's no shape for C" 40,45 0 4 C
refuses "\"--loud\" isn't an option" --sheet --loud 40,45 0 4

# With no chord, it prints its usage.
status=0
dist/demo 40,45 0 4 2> dist/demo.txt || status=$?
test "$status" = 2
grep -q '^usage: demo ' dist/demo.txt

# However long a name is, it doesn't run into the next word.
dist/demo 40,45,50,55,59,64 0 4 Cmaj7/G Bbmaj7/F F#m7b5/Bb > dist/demo.txt
test "$(grep -c ' frets ' dist/demo.txt)" = 3

# Output that couldn't be written is a failure.
status=0
dist/demo 40,45,50,55,59,64 0 4 Am >&- 2> dist/demo.txt || status=$?
test "$status $(cat dist/demo.txt)" = "1 couldn't write the shapes"
