// Says which chord is to blame when no capo can play a song, and why.

part proofs/blame

import ./candidates { plays_all }
import ./names { Chord, Spelling }
import ./pins { Pinned, fault_in }
import ./problem { Problem }
import ./promises
import ./reading { Reading }
import ./search
import ./shape { Guitar }
import ./sheet_types { SheetOptions, last_capo }

// Blames the first chord that no capo can play. If each has a capo, it blames the first that can't
// be played at the guitar's own.
pub fn refusal(guitar: Guitar, reading: Reading, pinned: Pinned, options: SheetOptions) -> Problem {
  proved require not plays_all(guitar, reading.chords, pinned)
  proved require (options.highest_capo else guitar.capo) >= guitar.capo

  claim explains(guitar, reading, pinned, options, result)

  // The first chord that can't be played at the guitar's own capo.
  var first: Size? = none
  for at, chord in reading.chords {
    invariant every earlier in 0..at { has_capo(guitar, reading.chords[earlier], pinned, options) }
    invariant (first else at) <= at and plays_all(guitar, reading.chords[..first else at], pinned)
    invariant if first is some(index) {
      index < at
        and not promises.has_candidates(
          guitar,
          reading.chords[index],
          pinned.get(reading.chords[index]),
        )
    }

    name = reading.names[at]
    problem = problem_with(guitar, chord, name, pinned) else continue
    if not has_higher_capo(guitar, chord, name, pinned, options) { return problem }
    first = first else at
  }

  // So the panic below can't happen.
  prove first is not none
  :no_common_capo(reading.names[first else panic("a chord can't be played at the guitar's capo")])
}

// Says why a chord can't be played with the capo where it is, or returns none if it can be.
fn problem_with(guitar: Guitar, chord: Chord, name: Str, pinned: Pinned) -> Problem? {
  claim (result is none) == promises.has_candidates(guitar, chord, pinned.get(chord))
  claim if result is some(problem) {
    promises.blames(guitar, chord, pinned.get(chord), name, problem)
  }

  if pinned.get(chord) is some(frets) {
    return :unplayable_as_pinned(name, try fault_in(guitar, chord, frets))
  }

  if search.best_shapes(guitar, chord, 1).is_empty() { :unplayable(name) } else { none }
}

// Whether a chord can be played at any capo that may be tried above the guitar's own.
fn has_higher_capo(
  guitar: Guitar,
  chord: Chord,
  name: Str,
  pinned: Pinned,
  options: SheetOptions,
) -> Bool {
  proved require not promises.has_candidates(guitar, chord, pinned.get(chord))

  claim result == has_capo(guitar, chord, pinned, options)

  for capo in guitar.capo + 1..last_capo(guitar, options) + 1 {
    if problem_with(Guitar { ..copy guitar, capo }, chord, name, pinned) is none { return true }
  }

  false
}
