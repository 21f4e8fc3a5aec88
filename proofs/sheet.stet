// Why the sheet that's kept is the best at every capo that has been tried.

part of sheet

spec fn comes_first(a: Sheet, b: Sheet, smoothness: Int) -> Bool {
  (a_marks, b_marks) =
    (a.entries.count(entry => entry.is_marked), b.entries.count(entry => entry.is_marked))
  if a_marks != b_marks { return a_marks < b_marks }
  (a_cost, b_cost) = (a.penalty + smoothness * a.movement, b.penalty + smoothness * b.movement)
  if a_cost != b_cost { return a_cost < b_cost }
  if smoothness == 0 and a.movement != b.movement { return a.movement < b.movement }
  a.capo <= b.capo
}

proof fn better_is_unbeaten(
  guitar: Guitar,
  chords: [Chord],
  pinned: Pinned,
  options: SheetOptions,
  worse: Sheet,
  better: Sheet,
) {
  require promises.is_unbeaten_at(guitar, chords, pinned, options, worse)
  require better.places == worse.places, comes_first(better, worse, options.smoothness)

  claim promises.is_unbeaten_at(guitar, chords, pinned, options, better)
}

proof fn fewer_marks_are_unbeaten(
  guitar: Guitar,
  chords: [Chord],
  pinned: Pinned,
  options: SheetOptions,
  sheet: Sheet,
) {
  require sheet.entries.count(entry => entry.is_marked)
    < promises.marks_needed(guitar, chords, pinned, options.strum)

  claim promises.is_unbeaten_at(guitar, chords, pinned, options, sheet)
}

// Whether no choice of candidates costs less than `ceiling`.
spec fn all_cost_at_least(
  guitar: Guitar,
  chords: [Chord],
  places: List<Size>,
  pinned: Pinned,
  options: SheetOptions,
  ceiling: Int,
) -> Bool {
  played = Song { places, repeats: options.repeats }
  every other: List<Shape> {
    if promises.are_candidates(guitar, chords, pinned, options, other) {
      ceiling <= played.cost_of(other, options.smoothness)
    }
  }
}

proof fn cheaper_is_unbeaten(
  guitar: Guitar,
  chords: [Chord],
  pinned: Pinned,
  options: SheetOptions,
  sheet: Sheet,
  ceiling: Int,
) {
  require sheet.entries.count(entry => entry.is_marked)
    == promises.marks_needed(guitar, chords, pinned, options.strum)
  require sheet.penalty + options.smoothness * sheet.movement < ceiling
  require all_cost_at_least(guitar, chords, sheet.places, pinned, options, ceiling)

  claim promises.is_unbeaten_at(guitar, chords, pinned, options, sheet)
}

// Whether no capo below `end` has a better sheet.
spec fn is_best_below(
  guitar: Guitar,
  chords: [Chord],
  pinned: Pinned,
  options: SheetOptions,
  sheet: Sheet,
  end: Int,
) -> Bool {
  every capo in guitar.capo..end {
    promises.is_unbeaten_at(promises.with_capo(guitar, capo), chords, pinned, options, sheet)
  }
}

proof fn better_is_best_below(
  guitar: Guitar,
  chords: [Chord],
  pinned: Pinned,
  options: SheetOptions,
  worse: Sheet,
  better: Sheet,
  end: Int,
) {
  require is_best_below(guitar, chords, pinned, options, worse, end)
  require better.places == worse.places, comes_first(better, worse, options.smoothness)

  claim every capo in guitar.capo..end {
    promises.is_unbeaten_at(promises.with_capo(guitar, capo), chords, pinned, options, better)
  }
}
