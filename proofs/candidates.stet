// Why a chord's candidates are the ones that promises.stet describes.

part of candidates

pub spec fn plays_all(guitar: Guitar, chords: [Chord], pinned: Pinned) -> Bool {
  every chord in chords { promises.has_candidates(guitar, chord, pinned.get(chord)) }
}

pub spec fn Candidates.are_for(
  self,
  guitar: Guitar,
  chord: Chord,
  pin: List<Stop>?,
  options: SheetOptions,
) -> Bool {
  promises.has_candidates(guitar, chord, pin)
    and @is_marked == promises.needs_mark(guitar, chord, pin, options.strum)
    and (every shape: Shape {
      @shapes.has(shape) == promises.is_candidate(guitar, chord, pin, options, shape)
    })
    and every shape in @shapes {
      rules.is_right(guitar, chord, shape.strings)
        and ranking.is_scored_as_fingered(guitar, chord, shape)
        and (@is_marked or rules.suits_strum(shape.strings, options.strum))
    }
}

pub spec fn are_for_song(
  all: [Candidates],
  guitar: Guitar,
  chords: [Chord],
  pinned: Pinned,
  options: SheetOptions,
) -> Bool {
  all.size == chords.size
    and every at, chord in chords { all[at].are_for(guitar, chord, pinned.get(chord), options) }
}

proof fn same_frets_are_refingered(
  guitar: Guitar,
  chord: Chord,
  frets: List<Stop>,
  listed: Shape,
  shape: Shape,
) {
  require has_stops(listed.strings, frets), ranking.is_scored(guitar, chord, listed)

  claim if has_stops(shape.strings, frets) and ranking.is_scored_as_fingered(guitar, chord, shape) {
    refinger.is_fingering_of(listed, shape)
  }

  prove every same: List<Stop> {
    if has_stops(listed.strings, same) { same == frets }
  }

  prove every same: List<Stop> {
    if has_stops(shape.strings, frets) and has_stops(shape.strings, same) { same == frets }
  }
}

proof fn strum_goes_by_frets(
  guitar: Guitar,
  chord: Chord,
  frets: [Stop],
  strings: [Touch],
  strum: Int,
) {
  require ranking.can_play_frets(guitar, chord, strum, frets), has_stops(strings, frets)

  claim rules.suits_strum(strings, strum)
}

proof fn fingers_leave_strum_alone(from: [Touch], to: [Touch], strum: Int) {
  require from.size == to.size, not ranking.differ(to, from), rules.suits_strum(from, strum)

  claim rules.suits_strum(to, strum)
}
