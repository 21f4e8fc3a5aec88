// Why a sheet's entries stand for the song's names, and why its shapes can be strummed.

part of sheet

spec fn Reading.reads(self, spellings: [Spelling], written: [Text]) -> Bool {
  @names.size == @chords.size
    and promises.are_places(spellings, written, @chords, @places)
    and (every index, name in @names { promises.is_first_name(written, @places, index, name) })
    and every at, place in @places {
      every chord: Chord {
        if names.is_name_of(spellings, written[at], chord) { chord == @chords[place] }
      }
    }
}

spec fn Reading.is_shown_by(self, sheet: Sheet) -> Bool {
  sheet.places == @places
    and sheet.entries.size == @names.size
    and every index, entry in sheet.entries { entry.name == @names[index] }
}

spec fn plays_all(guitar: Guitar, chords: [Chord]) -> Bool {
  every chord in chords { promises.can_play(guitar, chord, 0) }
}

spec fn Candidates.are_for(self, guitar: Guitar, chord: Chord, options: SheetOptions) -> Bool {
  promises.can_play(guitar, chord, 0)
    and @is_marked == not promises.can_play(guitar, chord, options.strum)
    and (every shape: Shape {
      @shapes.has(shape) == promises.is_candidate(guitar, chord, options, shape)
    })
    and every shape in @shapes {
      rules.is_right(guitar, chord, shape.strings)
        and ranking.is_scored_as_fingered(guitar, chord, shape)
        and (@is_marked or rules.suits_strum(shape.strings, options.strum))
    }
}

spec fn is_first_unplayable(guitar: Guitar, chords: [Chord], at: Int) -> Bool {
  0 <= at < chords.size
    and not promises.can_play(guitar, chords[at], 0)
    and every earlier in 0..at { promises.can_play(guitar, chords[earlier], 0) }
}

spec fn comes_first(a: Sheet, b: Sheet, smoothness: Int) -> Bool {
  (a_marks, b_marks) =
    (a.entries.count(entry => entry.is_marked), b.entries.count(entry => entry.is_marked))
  if a_marks != b_marks { return a_marks < b_marks }
  (a_cost, b_cost) = (a.penalty + smoothness * a.movement, b.penalty + smoothness * b.movement)
  if a_cost != b_cost { return a_cost < b_cost }
  if smoothness == 0 and a.movement != b.movement { return a.movement < b.movement }
  a.capo <= b.capo
}

proof fn better_is_unbeaten(
  guitar: Guitar,
  chords: [Chord],
  options: SheetOptions,
  worse: Sheet,
  better: Sheet,
) {
  require promises.is_unbeaten_at(guitar, chords, options, worse)
  require better.places == worse.places, comes_first(better, worse, options.smoothness)

  claim promises.is_unbeaten_at(guitar, chords, options, better)
}

proof fn fingers_leave_strum_alone(from: [Touch], to: [Touch], strum: Int) {
  require from.size == to.size, not ranking.differ(to, from), rules.suits_strum(from, strum)

  claim rules.suits_strum(to, strum)
}
