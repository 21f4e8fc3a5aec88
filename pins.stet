// Reads the shapes that a player already knows, and wants on her sheets.

import ./fingering { Stop }
import ./names { Chord, Spelling }
import ./problem { Problem }
import ./promises
import ./shape { Guitar }

pub data Pin {
  name: Text,
  // One for each string, in the tuning's order. Frets count from the nut, wherever the capo is.
  frets: List<Stop>,
}

// The frets of each chord that has a pin.
pub type Pinned = Map<Chord, List<Stop>>

// Whether the frets can be played depends on the capo, so that's left to the sheet.
pub fn read_pins(guitar: Guitar, spellings: [Spelling], pins: [Pin]) -> Pinned fails Problem {
  proved require names.are_valid(spellings)

  claim succeeds == promises.are_good_pins(guitar, spellings, pins)
  claim if fails problem { promises.is_first_bad_pin(guitar, spellings, pins, problem) }
  claim if succeeds { promises.lists_pins(spellings, pins, result) }

  var pinned = Pinned()
  for at, pin in pins {
    invariant every earlier in 0..at { promises.is_good_pin(guitar, spellings, pins, earlier) }
    invariant promises.lists_pins(spellings, pins[..at], pinned)

    chord = names.read_chord(spellings, pin.name)
    if pin.frets.size != guitar.tuning.size { fail :wrong_size_pin(pin.name) }
    if pinned.has(chord) { fail :repeated_pin(pin.name) }
    pinned[chord] = pin.frets
  }

  pinned
}
