#!/bin/sh
# Builds the library, and runs its C++ callers. It starts in the package's folder.
set -eu

stet build --lib c chords.stet -o dist/c
cc -O2 -c dist/c/chords_rt.c -o dist/chords_rt.o
cc -O2 -c dist/c/chords_try.c -o dist/chords_try.o

build() {
  c++ -std=c++17 -O2 -Wall -Wextra -Werror -iquote dist/c "hosts/cpp/$1.cpp" \
    dist/chords_rt.o dist/chords_try.o dist/c/libchords.a -pthread -o "dist/$1"
}

build tests
dist/tests

build memory_tests
dist/memory_tests

build demo
dist/demo 40,45,50,55,59,64 0 4 Am F > dist/demo.txt
diff - dist/demo.txt <<'END'
Am      frets  x  o  2  2  1  o   fingers - - 2 3 1 -
F       frets  x  x  3  2  1  1   fingers - - 3 2 1 1
END

# However long a name is, it doesn't run into the next word.
dist/demo 40,45,50,55,59,64 0 4 Cmaj7/G Bbmaj7/F F#m7b5/Bb > dist/demo.txt
test "$(grep -c ' frets ' dist/demo.txt)" = 3

# Output that couldn't be written is a failure.
status=0
dist/demo 40,45,50,55,59,64 0 4 Am >&- 2> dist/demo.txt || status=$?
test "$status $(cat dist/demo.txt)" = "1 couldn't write the shapes"
