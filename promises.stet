// What a song sheet has to be. `Chart.sheet` is proved against this.

import ./fingering { Stop, has_stops }
import ./names { Chord, Spelling }
import ./pins { Pin, Pinned }
import ./problem { Fault, Problem }
import ./ranking
import ./refinger
import ./rules
import ./search
import ./shape { Guitar, Shape, Touch }
import ./sheet_types { Entry, Sheet, SheetOptions }
import ./song { Song }

// **When there's a sheet.** The pins are good, and some capo that may be tried can play every name.
pub spec fn has_sheet(
  guitar: Guitar,
  spellings: [Spelling],
  written: [Text],
  options: SheetOptions,
) -> Bool {
  are_good_pins(guitar, spellings, options.pins) and any capo in guitar.capo..=guitar.last_fret {
    is_tried(guitar, options, capo) and every name in written {
      can_play_name(with_capo(guitar, capo), spellings, options.pins, name)
    }
  }
}

// **Refusals.** The song's unknown names come first, then the pins, and then a chord that no capo
// can play. Only if there's none does the blame go by the guitar's own capo.
pub spec fn is_refusal(
  guitar: Guitar,
  spellings: [Spelling],
  written: [Text],
  options: SheetOptions,
  problem: Problem,
) -> Bool {
  if not every name in written { is_known(spellings, name) } {
    return is_first_unknown(spellings, written, problem)
  }

  if not are_good_pins(guitar, spellings, options.pins) {
    return is_first_bad_pin(guitar, spellings, options.pins, problem)
  }

  if every name in written { has_capo(guitar, spellings, options, name) } {
    return any at, name in written {
      problem is :no_common_capo(named)
        and named == name
        and not can_play_name(guitar, spellings, options.pins, name)
        and every earlier in 0..at {
          can_play_name(guitar, spellings, options.pins, written[earlier])
        }
    }
  }

  any at, name in written {
    (any chord: Chord {
      names.is_name_of(spellings, name, chord)
        and blames(guitar, chord, pin_for(spellings, options.pins, chord), name, problem)
    })
      and not has_capo(guitar, spellings, options, name)
      and every earlier in 0..at { has_capo(guitar, spellings, options, written[earlier]) }
  }
}

// Whether a problem names a chord and, just if it's pinned, gives a true reason.
pub spec fn blames(
  guitar: Guitar,
  chord: Chord,
  pin: List<Stop>?,
  name: Str,
  problem: Problem,
) -> Bool {
  frets = pin else return problem is :unplayable(named) and named == name
  problem is :unplayable_as_pinned(named, fault)
    and named == name
    and has_fault(guitar, chord, frets, fault)
}

// **What's wrong with a pin.** It has to be so whichever fingers are used.
pub spec fn has_fault(guitar: Guitar, chord: Chord, frets: [Stop], fault: Fault) -> Bool {
  every strings: List<Touch> {
    if has_stops(strings, frets) {
      match fault {
        :missing_note => not rules.sounds_required_notes(guitar, chord, strings)
        :outside_note => not rules.sounds_only_chord(guitar, chord, strings)
        :bass_not_lowest => not rules.has_bass_lowest(guitar, chord, strings)
        :too_many_fingers => not rules.fits_four_fingers(strings)
        :too_wide =>
          ranking.fret_range(frets) is some((low, high)) and high - low + 1 > guitar.reach
        :not_above_capo => ranking.fret_range(frets) is some((low, _)) and low <= guitar.capo
        :past_neck => ranking.fret_range(frets) is some((_, high)) and high > guitar.last_fret
      }
    }
  }
}

// Whether some capo that may be tried can play a name.
pub spec fn has_capo(
  guitar: Guitar,
  spellings: [Spelling],
  options: SheetOptions,
  name: Str,
) -> Bool {
  any capo in guitar.capo..=guitar.last_fret {
    is_tried(guitar, options, capo)
      and can_play_name(with_capo(guitar, capo), spellings, options.pins, name)
  }
}

pub spec fn is_first_unknown(spellings: [Spelling], written: [Text], problem: Problem) -> Bool {
  any at, name in written {
    problem is :no_root(named) | :unknown_type(named)
      and named == name
      and not is_known(spellings, name)
      and every earlier in 0..at { is_known(spellings, written[earlier]) }
  }
}

// **Which pins are accepted.**
pub spec fn are_good_pins(guitar: Guitar, spellings: [Spelling], pins: [Pin]) -> Bool {
  every at in 0..pins.size { is_good_pin(guitar, spellings, pins, at) }
}

pub spec fn is_good_pin(guitar: Guitar, spellings: [Spelling], pins: [Pin], at: Int) -> Bool {
  0 <= at < pins.size
    and is_known(spellings, pins[at].name)
    and pins[at].frets.size == guitar.tuning.size
    and every earlier in 0..at {
      not are_one_chord(spellings, pins[earlier].name, pins[at].name)
    }
}

pub spec fn is_first_bad_pin(
  guitar: Guitar,
  spellings: [Spelling],
  pins: [Pin],
  problem: Problem,
) -> Bool {
  any at, pin in pins {
    not is_good_pin(guitar, spellings, pins, at)
      and (every earlier in 0..at { is_good_pin(guitar, spellings, pins, earlier) })
      and if not is_known(spellings, pin.name) {
        problem is :no_root(named) | :unknown_type(named) and named == pin.name
      } else if pin.frets.size != guitar.tuning.size {
        problem is :wrong_size_pin(named) and named == pin.name
      } else {
        problem is :repeated_pin(named) and named == pin.name
      }
  }
}

// **What's pinned.** A pin applies to the chord that its name means, and to no other.
pub spec fn lists_pins(spellings: [Spelling], pins: [Pin], pinned: Pinned) -> Bool {
  every chord: Chord { pinned.get(chord) == pin_for(spellings, pins, chord) }
}

pub spec fn pin_for(spellings: [Spelling], pins: [Pin], chord: Chord) -> List<Stop>? {
  pins.first_where(pin => names.is_name_of(spellings, pin.name, chord))?.frets
}

// **The same chord.** The sheet has an entry for each of `chords`, and no two of those are the
// same. Each place plays the one that its name means, and they're in order of first appearance.
pub spec fn lists_chords(
  spellings: [Spelling],
  written: [Text],
  chords: [Chord],
  sheet: Sheet,
) -> Bool {
  sheet.entries.size == chords.size
    and are_places(spellings, written, chords, sheet.places)
    and every index, entry in sheet.entries {
      is_first_name(written, sheet.places, index, entry.name)
    }
}

pub spec fn are_places(
  spellings: [Spelling],
  written: [Text],
  chords: [Chord],
  places: [Size],
) -> Bool {
  places.size == written.size
    and (every at, place in places {
      place < chords.size and names.is_name_of(spellings, written[at], chords[place])
    })
    and every later in 0..chords.size {
      every earlier in 0..later { chords[earlier] != chords[later] }
    }
}

pub spec fn is_first_name(written: [Text], places: [Size], index: Int, name: Text) -> Bool {
  any at in 0..min(written.size, places.size) {
    places[at] == index
      and written[at] == name
      and every earlier in 0..at { places[earlier] < index }
  }
}

// **Shapes, marks and totals,** at the sheet's capo.
pub spec fn is_right(
  guitar: Guitar,
  chords: [Chord],
  pinned: Pinned,
  options: SheetOptions,
  sheet: Sheet,
) -> Bool {
  is_tried(guitar, options, sheet.capo)
    and is_right_at(with_capo(guitar, sheet.capo), chords, pinned, options, sheet)
}

pub spec fn is_right_at(
  guitar: Guitar,
  chords: [Chord],
  pinned: Pinned,
  options: SheetOptions,
  sheet: Sheet,
) -> Bool {
  played = Song { places: sheet.places, repeats: options.repeats }
  shapes = sheet.entries.map(entry => entry.shape)
  sheet.entries.size == chords.size
    and (every index, entry in sheet.entries {
      is_entry_for(guitar, chords[index], pinned, options, entry)
    })
    and sheet.penalty == played.penalty_of(shapes)
    and sheet.movement == played.movement_of(shapes)
}

pub spec fn is_entry_for(
  guitar: Guitar,
  chord: Chord,
  pinned: Pinned,
  options: SheetOptions,
  entry: Entry,
) -> Bool {
  is_candidate(guitar, chord, pinned.get(chord), options, entry.shape)
    and rules.is_right(guitar, chord, entry.shape.strings)
    and ranking.is_scored_as_fingered(guitar, chord, entry.shape)
    and entry.is_marked == needs_mark(guitar, chord, pinned.get(chord), options.strum)
    and (entry.is_marked or rules.suits_strum(entry.shape.strings, options.strum))
}

// **Which sheet.** No choice of candidates, at any capo that may be tried, would be preferred.
pub spec fn is_best(
  guitar: Guitar,
  chords: [Chord],
  pinned: Pinned,
  options: SheetOptions,
  sheet: Sheet,
) -> Bool {
  every capo in guitar.capo..=guitar.last_fret {
    if is_tried(guitar, options, capo) {
      is_unbeaten_at(with_capo(guitar, capo), chords, pinned, options, sheet)
    }
  }
}

pub spec fn is_unbeaten_at(
  guitar: Guitar,
  chords: [Chord],
  pinned: Pinned,
  options: SheetOptions,
  sheet: Sheet,
) -> Bool {
  opaque

  every other: List<Shape> {
    if are_candidates(guitar, chords, pinned, options, other) {
      not is_preferred(guitar, chords, pinned, options, other, sheet)
    }
  }
}

// Fewer marks come first, then less cost, then less movement at smoothness 0, and then a lower
// capo.
pub spec fn is_preferred(
  guitar: Guitar,
  chords: [Chord],
  pinned: Pinned,
  options: SheetOptions,
  other: [Shape],
  sheet: Sheet,
) -> Bool {
  marks = sheet.entries.count(entry => entry.is_marked)
  other_marks = marks_needed(guitar, chords, pinned, options.strum)
  if other_marks != marks { return other_marks < marks }

  played = Song { places: sheet.places, repeats: options.repeats }
  cost = sheet.penalty + options.smoothness * sheet.movement
  other_cost = played.cost_of(other, options.smoothness)
  if other_cost != cost { return other_cost < cost }

  other_movement = played.movement_of(other)
  if options.smoothness == 0 and other_movement != sheet.movement {
    return other_movement < sheet.movement
  }

  guitar.capo < sheet.capo
}

pub spec fn marks_needed(guitar: Guitar, chords: [Chord], pinned: Pinned, strum: Int) -> Int {
  chords.count(chord => needs_mark(guitar, chord, pinned.get(chord), strum))
}

// **Marks.** A pinned chord goes by its own frets, whatever its other shapes are.
pub spec fn needs_mark(guitar: Guitar, chord: Chord, pin: List<Stop>?, strum: Int) -> Bool {
  frets = pin else return not can_play_chord(guitar, chord, strum)
  not ranking.can_play_frets(guitar, chord, strum, frets)
}

pub spec fn are_candidates(
  guitar: Guitar,
  chords: [Chord],
  pinned: Pinned,
  options: SheetOptions,
  shapes: [Shape],
) -> Bool {
  shapes.size == chords.size and every index, chord in chords {
    has_candidates(guitar, chord, pinned.get(chord))
      and is_candidate(guitar, chord, pinned.get(chord), options, shapes[index])
  }
}

// **Candidates.** The best `choices` that can be strummed, or else the ordinary best, with their
// allowed fingerings. The claims of `best_shapes` say what makes them the best. A pinned chord has
// just its pin's frets, with their allowed fingerings and their usual penalty.
pub spec fn is_candidate(
  guitar: Guitar,
  chord: Chord,
  pin: List<Stop>?,
  options: SheetOptions,
  shape: Shape,
) -> Bool {
  if pin is some(frets) {
    return has_stops(shape.strings, frets) and ranking.is_scored_as_fingered(guitar, chord, shape)
  }

  if options.choices < 1 or options.strum < 0 { return false }
  strum = if can_play_chord(guitar, chord, options.strum) { options.strum } else { 0 }
  any listed in search.best_shapes(guitar, chord, options.choices, strum) {
    refinger.is_fingering_of(listed, shape)
  }
}

// A pin's frets have to meet the rules. Strumming has no say in whether a chord can be played.
pub spec fn has_candidates(guitar: Guitar, chord: Chord, pin: List<Stop>?) -> Bool {
  frets = pin else return can_play_chord(guitar, chord, 0)
  ranking.can_play_frets(guitar, chord, 0, frets)
}

// Whether any shape at all meets the rules for a chord, and suits `strum`.
pub spec fn can_play_chord(guitar: Guitar, chord: Chord, strum: Int) -> Bool {
  any strings: List<Touch> {
    rules.is_right(guitar, chord, strings) and rules.suits_strum(strings, strum)
  }
}

pub spec fn can_play_name(guitar: Guitar, spellings: [Spelling], pins: [Pin], name: Str) -> Bool {
  any chord: Chord {
    names.is_name_of(spellings, name, chord)
      and has_candidates(guitar, chord, pin_for(spellings, pins, chord))
  }
}

pub spec fn is_known(spellings: [Spelling], name: Str) -> Bool {
  any chord: Chord { names.is_name_of(spellings, name, chord) }
}

pub spec fn are_one_chord(spellings: [Spelling], a: Str, b: Str) -> Bool {
  any chord: Chord {
    names.is_name_of(spellings, a, chord) and names.is_name_of(spellings, b, chord)
  }
}

pub spec fn is_tried(guitar: Guitar, options: SheetOptions, capo: Int) -> Bool {
  guitar.capo <= capo <= guitar.last_fret and capo <= (options.highest_capo else guitar.capo)
}

pub spec fn with_capo(guitar: Guitar, capo: Int) -> Guitar {
  if 0 <= capo <= guitar.last_fret { Guitar { ..guitar, capo } } else { guitar }
}
