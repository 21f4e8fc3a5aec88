// Reads the shapes that a player already knows and wants on her sheets, and says what's wrong with
// one that can't be played.

import ./fingering { Stop, easiest_fingering, has_stops }
import ./names { Chord, Spelling }
import ./problem { Fault, Problem }
import ./promises
import ./ranking
import ./rules
import ./shape { Guitar, Touch }

pub data Pin {
  name: Text,
  // One for each string, in the tuning's order. Frets count from the nut, wherever the capo is.
  frets: List<Stop>,
}

// The frets of each chord that has a pin.
pub type Pinned = Map<Chord, List<Stop>>

// Whether the frets can be played depends on the capo, so that's left to the sheet.
pub fn read_pins(guitar: Guitar, spellings: [Spelling], pins: [Pin]) -> Pinned fails Problem {
  proved require names.are_valid(spellings)

  claim succeeds == promises.are_good_pins(guitar, spellings, pins)
  claim if fails problem { promises.is_first_bad_pin(guitar, spellings, pins, problem) }
  claim if succeeds { promises.lists_pins(spellings, pins, result) }

  var pinned = Pinned()
  for at, pin in pins {
    invariant every earlier in 0..at { promises.is_good_pin(guitar, spellings, pins, earlier) }
    invariant promises.lists_pins(spellings, pins[..at], pinned)

    chord = names.read_chord(spellings, pin.name)
    if pin.frets.size != guitar.tuning.size { fail :wrong_size_pin(pin.name) }
    if pinned.has(chord) { fail :repeated_pin(pin.name) }
    pinned[chord] = pin.frets
  }

  pinned
}

// Returns one thing that's wrong with a pin's frets, or none if they can be played. Nothing else
// decides that. The hand is judged before the notes, since frets that can't be held sound nothing.
pub fn fault_in(guitar: Guitar, chord: Chord, frets: [Stop]) -> Fault? {
  require frets.size == guitar.tuning.size

  claim (result is none) == ranking.can_play_frets(guitar, chord, 0, frets)
  claim if result is some(fault) { promises.has_fault(guitar, chord, frets, fault) }

  pressed = frets.filter_map(stop => if stop is :fretted(fret) { fret } else { none })
  if pressed.min() is some(low) and pressed.max() is some(high) {
    if low <= guitar.capo { return :not_above_capo }
    if high > guitar.last_fret { return :past_neck }
    if high - low >= guitar.reach { return :too_wide }
  }

  prove every strings: List<Touch> {
    if has_stops(strings, frets) and rules.fits_four_fingers(strings) {
      fingering.fewest_fingers(frets) <= 4
    }
  } by {
    fingering.four_fingers_suffice(strings, frets)
  }

  held = easiest_fingering(frets) else return :too_many_fingers
  prove every strings: List<Touch> {
    if has_stops(strings, frets) { sound_alike(guitar, chord, strings, held.strings) }
  } by {
    frets_decide_sound(guitar, chord, frets, strings, held.strings)
  }

  if not rules.check_required(guitar, chord, held.strings) { return :missing_note }

  // A bass from outside the chord is also a wrong note unless it's lowest, but this says more.
  if not rules.check_bass(guitar, chord, held.strings) { return :bass_not_lowest }
  if not rules.check_others(guitar, chord, held.strings) { return :outside_note }
  none
}

spec fn sound_alike(guitar: Guitar, chord: Chord, a: [Touch], b: [Touch]) -> Bool {
  rules.sounds_required_notes(guitar, chord, a) == rules.sounds_required_notes(guitar, chord, b)
    and rules.has_bass_lowest(guitar, chord, a) == rules.has_bass_lowest(guitar, chord, b)
    and rules.sounds_only_chord(guitar, chord, a) == rules.sounds_only_chord(guitar, chord, b)
}

proof fn frets_decide_sound(guitar: Guitar, chord: Chord, frets: [Stop], a: [Touch], b: [Touch]) {
  require has_stops(a, frets), has_stops(b, frets)

  claim sound_alike(guitar, chord, a, b)
}
