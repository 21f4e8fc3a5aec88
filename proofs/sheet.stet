// Why a sheet's entries stand for the song's names, and why its shapes can be strummed.

part of sheet

spec fn Reading.reads(self, spellings: [Spelling], written: [Text]) -> Bool {
  @names.size == @chords.size
    and promises.are_places(spellings, written, @chords, @places)
    and (every index, name in @names { promises.is_first_name(written, @places, index, name) })
    and every at, place in @places {
      every chord: Chord {
        if names.is_name_of(spellings, written[at], chord) { chord == @chords[place] }
      }
    }
}

spec fn Reading.is_shown_by(self, sheet: Sheet) -> Bool {
  sheet.places == @places
    and sheet.entries.size == @names.size
    and every index, entry in sheet.entries { entry.name == @names[index] }
}

spec fn plays_all(guitar: Guitar, chords: [Chord]) -> Bool {
  every chord in chords { promises.can_play(guitar, chord, 0) }
}

spec fn Candidates.are_for(self, guitar: Guitar, chord: Chord, options: SheetOptions) -> Bool {
  promises.can_play(guitar, chord, 0)
    and @is_marked == not promises.can_play(guitar, chord, options.strum)
    and (every shape: Shape {
      @shapes.has(shape) == promises.is_candidate(guitar, chord, options, shape)
    })
    and every shape in @shapes {
      rules.is_right(guitar, chord, shape.strings)
        and ranking.is_scored_as_fingered(guitar, chord, shape)
        and (@is_marked or rules.suits_strum(shape.strings, options.strum))
    }
}

proof fn reads_one_more(
  spellings: [Spelling],
  done: [Text],
  written: [Text],
  before: Reading,
  after: Reading,
  chord: Chord,
  place: Size,
) {
  require before.reads(spellings, done), written.size == done.size + 1, written[..done.size] == done
  require names.is_name_of(spellings, written[done.size], chord)
  require every other: Chord {
    if names.is_name_of(spellings, written[done.size], other) { other == chord }
  }

  require after.places == before.places + [place]
  require if place < before.chords.size {
    before.chords[place] == chord and after.chords == before.chords and after.names == before.names
  } else {
    place == before.chords.size
      and not before.chords.has(chord)
      and after.chords == before.chords + [chord]
      and after.names == before.names + [written[done.size]]
  }

  claim after.reads(spellings, written)

  prove after.places[done.size] == place
  prove promises.are_places(spellings, written, after.chords, after.places)
  prove every index, name in before.names {
    promises.is_first_name(written, after.places, index, name)
  }

  prove if place == before.chords.size {
    promises.is_first_name(written, after.places, place, written[done.size])
  }
}

proof fn names_play_as_chords(
  guitar: Guitar,
  spellings: [Spelling],
  written: [Text],
  reading: Reading,
) {
  require reading.reads(spellings, written)

  claim every at, name in written {
    promises.can_play_name(guitar, spellings, name)
      == promises.can_play(guitar, reading.chords[reading.places[at]], 0)
  }

  claim plays_all(guitar, reading.chords)
    == every name in written { promises.can_play_name(guitar, spellings, name) }

  prove every index in 0..reading.chords.size {
    promises.is_first_name(written, reading.places, index, reading.names[index])
  }
}

spec fn is_first_unplayable(guitar: Guitar, chords: [Chord], at: Int) -> Bool {
  0 <= at < chords.size
    and not promises.can_play(guitar, chords[at], 0)
    and every earlier in 0..at { promises.can_play(guitar, chords[earlier], 0) }
}

proof fn first_chord_has_first_name(
  guitar: Guitar,
  spellings: [Spelling],
  written: [Text],
  reading: Reading,
  index: Size,
) {
  require reading.reads(spellings, written), is_first_unplayable(guitar, reading.chords, index)

  claim any at, name in written {
    reading.names[index] == name
      and not promises.can_play_name(guitar, spellings, name)
      and every earlier in 0..at { promises.can_play_name(guitar, spellings, written[earlier]) }
  }

  names_play_as_chords(guitar, spellings, written, reading)
  prove promises.is_first_name(written, reading.places, index, reading.names[index])
}

spec fn comes_first(a: Sheet, b: Sheet, smoothness: Int) -> Bool {
  (a_marks, b_marks) =
    (a.entries.count(entry => entry.is_marked), b.entries.count(entry => entry.is_marked))
  if a_marks != b_marks { return a_marks < b_marks }
  (a_cost, b_cost) = (a.penalty + smoothness * a.movement, b.penalty + smoothness * b.movement)
  if a_cost != b_cost { return a_cost < b_cost }
  if smoothness == 0 and a.movement != b.movement { return a.movement < b.movement }
  a.capo <= b.capo
}

proof fn better_is_unbeaten(
  guitar: Guitar,
  chords: [Chord],
  options: SheetOptions,
  worse: Sheet,
  better: Sheet,
) {
  require promises.is_unbeaten_at(guitar, chords, options, worse)
  require better.places == worse.places, comes_first(better, worse, options.smoothness)

  claim promises.is_unbeaten_at(guitar, chords, options, better)

  prove every other: List<Shape> {
    if promises.is_preferred(guitar, chords, options, other, better) {
      promises.is_preferred(guitar, chords, options, other, worse)
    }
  }
}

proof fn fingers_leave_strum_alone(from: [Touch], to: [Touch], strum: Int) {
  require from.size == to.size, not ranking.differ(to, from), rules.suits_strum(from, strum)

  claim rules.suits_strum(to, strum)

  prove every s in 0..from.size { (from[s] is :muted) == (to[s] is :muted) }
  prove from.count(touch => touch is not :muted) == to.count(touch => touch is not :muted)
}
