#!/bin/sh
# Builds the library, and runs its C++ callers. It starts in the package's folder.
set -eu

stet build --lib c chords.stet -o dist/c
cc -O2 -c dist/c/chords_rt.c -o dist/chords_rt.o
cc -O2 -c dist/c/chords_try.c -o dist/chords_try.o

build() {
  c++ -std=c++17 -O2 -Wall -Wextra -Werror -iquote dist/c "hosts/cpp/$1.cpp" \
    dist/chords_rt.o dist/chords_try.o dist/c/libchords.a -pthread -o "dist/$1"
}

build tests
dist/tests
