// Why a sheet's entries stand for the song's names, and why its shapes can be strummed.

part of sheet

spec fn has_capo(guitar: Guitar, chord: Chord, pinned: Pinned, options: SheetOptions) -> Bool {
  any capo in guitar.capo..=guitar.last_fret {
    promises.is_tried(guitar, options, capo)
      and promises.has_candidates(promises.with_capo(guitar, capo), chord, pinned.get(chord))
  }
}

// `promises.is_refusal`, in terms of a song's different chords.
spec fn explains(
  guitar: Guitar,
  reading: Reading,
  pinned: Pinned,
  options: SheetOptions,
  problem: Problem,
) -> Bool {
  any at in 0..min(reading.chords.size, reading.names.size) {
    if problem is :no_common_capo(named) {
      named == reading.names[at]
        and (every chord in reading.chords { has_capo(guitar, chord, pinned, options) })
        and plays_all(guitar, reading.chords[..at], pinned)
        and not promises.has_candidates(guitar, reading.chords[at], pinned.get(reading.chords[at]))
    } else {
      promises.blames(
        guitar,
        reading.chords[at],
        pinned.get(reading.chords[at]),
        reading.names[at],
        problem,
      )
        and (every earlier in 0..at { has_capo(guitar, reading.chords[earlier], pinned, options) })
        and not has_capo(guitar, reading.chords[at], pinned, options)
    }
  }
}

proof fn refusal_goes_by_names(
  guitar: Guitar,
  spellings: [Spelling],
  written: [Text],
  options: SheetOptions,
  reading: Reading,
  pinned: Pinned,
  problem: Problem,
) {
  require reading.reads(spellings, written), explains(guitar, reading, pinned, options, problem)
  require promises.are_good_pins(guitar, spellings, options.pins)
  require promises.lists_pins(spellings, options.pins, pinned)

  claim promises.is_refusal(guitar, spellings, written, options, problem)

  prove every at, place in reading.places {
    promises.has_capo(guitar, spellings, options, written[at])
      == has_capo(guitar, reading.chords[place], pinned, options)
  }
}

spec fn comes_first(a: Sheet, b: Sheet, smoothness: Int) -> Bool {
  (a_marks, b_marks) =
    (a.entries.count(entry => entry.is_marked), b.entries.count(entry => entry.is_marked))
  if a_marks != b_marks { return a_marks < b_marks }
  (a_cost, b_cost) = (a.penalty + smoothness * a.movement, b.penalty + smoothness * b.movement)
  if a_cost != b_cost { return a_cost < b_cost }
  if smoothness == 0 and a.movement != b.movement { return a.movement < b.movement }
  a.capo <= b.capo
}

proof fn better_is_unbeaten(
  guitar: Guitar,
  chords: [Chord],
  pinned: Pinned,
  options: SheetOptions,
  worse: Sheet,
  better: Sheet,
) {
  require promises.is_unbeaten_at(guitar, chords, pinned, options, worse)
  require better.places == worse.places, comes_first(better, worse, options.smoothness)

  claim promises.is_unbeaten_at(guitar, chords, pinned, options, better)
}

// Whether no capo below `end` has a better sheet.
spec fn is_best_below(
  guitar: Guitar,
  chords: [Chord],
  pinned: Pinned,
  options: SheetOptions,
  sheet: Sheet,
  end: Int,
) -> Bool {
  every capo in guitar.capo..end {
    promises.is_unbeaten_at(promises.with_capo(guitar, capo), chords, pinned, options, sheet)
  }
}

proof fn better_is_best_below(
  guitar: Guitar,
  chords: [Chord],
  pinned: Pinned,
  options: SheetOptions,
  worse: Sheet,
  better: Sheet,
  end: Int,
) {
  require is_best_below(guitar, chords, pinned, options, worse, end)
  require better.places == worse.places, comes_first(better, worse, options.smoothness)

  claim every capo in guitar.capo..end {
    promises.is_unbeaten_at(promises.with_capo(guitar, capo), chords, pinned, options, better)
  }
}
