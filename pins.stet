// Reads the shapes that a player already knows, and wants on her sheets.

import ./fingering { Stop }
import ./names { Chord, Spelling }
import ./problem { Problem }
import ./shape { Guitar }

pub data Pin {
  name: Text,
  // One for each string, in the tuning's order. Frets count from the nut, wherever the capo is.
  frets: List<Stop>,
}

// The frets of each chord that has a pin.
pub type Pinned = Map<Chord, List<Stop>>

// Whether the frets can be played depends on the capo, so that's left to the sheet.
pub fn read_pins(guitar: Guitar, spellings: [Spelling], pins: [Pin]) -> Pinned fails Problem {
  var pinned = Pinned()
  for pin in pins {
    chord = names.read_chord(spellings, pin.name)
    if pin.frets.size != guitar.tuning.size { fail :wrong_size_pin(pin.name) }
    if pinned.has(chord) { fail :repeated_pin(pin.name) }
    pinned[chord] = pin.frets
  }

  pinned
}
