// Why blaming one of a song's different chords blames the right one of its names.

part of blame

spec fn has_capo(guitar: Guitar, chord: Chord, pinned: Pinned, options: SheetOptions) -> Bool {
  any capo in guitar.capo..=guitar.last_fret {
    promises.is_tried(guitar, options, capo)
      and promises.has_candidates(promises.with_capo(guitar, capo), chord, pinned.get(chord))
  }
}

// `promises.is_refusal`, in terms of a song's different chords.
pub spec fn explains(
  guitar: Guitar,
  reading: Reading,
  pinned: Pinned,
  options: SheetOptions,
  problem: Problem,
) -> Bool {
  any at in 0..min(reading.chords.size, reading.names.size) {
    if problem is :no_common_capo(named) {
      named == reading.names[at]
        and (every chord in reading.chords { has_capo(guitar, chord, pinned, options) })
        and plays_all(guitar, reading.chords[..at], pinned)
        and not promises.has_candidates(guitar, reading.chords[at], pinned.get(reading.chords[at]))
    } else {
      promises.blames(
        guitar,
        reading.chords[at],
        pinned.get(reading.chords[at]),
        reading.names[at],
        problem,
      )
        and (every earlier in 0..at { has_capo(guitar, reading.chords[earlier], pinned, options) })
        and not has_capo(guitar, reading.chords[at], pinned, options)
    }
  }
}

pub proof fn refusal_goes_by_names(
  guitar: Guitar,
  spellings: [Spelling],
  written: [Text],
  options: SheetOptions,
  reading: Reading,
  pinned: Pinned,
  problem: Problem,
) {
  require reading.reads(spellings, written), explains(guitar, reading, pinned, options, problem)
  require promises.are_good_pins(guitar, spellings, options.pins)
  require promises.lists_pins(spellings, options.pins, pinned)

  claim promises.is_refusal(guitar, spellings, written, options, problem)

  prove every at, place in reading.places {
    promises.has_capo(guitar, spellings, options, written[at])
      == has_capo(guitar, reading.chords[place], pinned, options)
  }
}
