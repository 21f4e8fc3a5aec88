// Finds the shapes that each chord may have on a sheet, with the capo in one place.

part proofs/candidates

import ./fingering { Stop, has_stops }
import ./names { Chord }
import ./pins { Pinned, fault_in }
import ./promises
import ./ranking
import ./refinger
import ./rules
import ./search
import ./shape { Guitar, Shape, Touch }
import ./sheet_types { SheetOptions }

// The shapes that a chord may have on a sheet.
pub data Candidates { shapes: List<Shape>, is_marked: Bool }

// Returns each chord's candidates, or none if a chord can't be played.
pub fn for_song(
  guitar: Guitar,
  chords: [Chord],
  pinned: Pinned,
  options: SheetOptions,
) -> List<Candidates>? {
  require options.choices >= 1, options.strum >= 0

  claim (result is not none) == plays_all(guitar, chords, pinned)
  claim if result is some(all) { are_for_song(all, guitar, chords, pinned, options) }
  claim if result is some(all) {
    all.count(one => one.is_marked) == promises.marks_needed(guitar, chords, pinned, options.strum)
  }

  var all = List<Candidates>()
  for at, chord in chords {
    invariant all.size == at and every done in 0..at {
      all[done].are_for(guitar, chords[done], pinned.get(chords[done]), options)
    }

    found = match pinned.get(chord) {
      some(frets) => pinned_candidates(guitar, chord, frets, options)
      none => unpinned_candidates(guitar, chord, options)
    }

    all.push(try found)
  }

  all
}

// Returns none if the chord can't be played.
fn unpinned_candidates(guitar: Guitar, chord: Chord, options: SheetOptions) -> Candidates? {
  require options.choices >= 1, options.strum >= 0

  claim (result is not none) == promises.can_play_chord(guitar, chord, 0)
  claim if result is some(found) { found.are_for(guitar, chord, none, options) }

  var listed = search.best_shapes(guitar, chord, options.choices, options.strum)
  is_marked = listed.is_empty()
  prove is_marked == not promises.can_play_chord(guitar, chord, options.strum)
  if is_marked { listed = search.best_shapes(guitar, chord, options.choices) }
  if listed.is_empty() { return none }

  shapes = refinger.with_allowed_fingers(guitar, chord, listed)
  prove every shape in shapes { is_marked or rules.suits_strum(shape.strings, options.strum) } by {
    prove every one in listed {
      if refinger.is_nearly_as_easy(one, shape) and not is_marked {
        rules.suits_strum(shape.strings, options.strum)
      }
    } by {
      fingers_leave_strum_alone(one.strings, shape.strings, options.strum)
    }
  }

  Candidates { shapes, is_marked }
}

// Returns none if the frets break a rule.
fn pinned_candidates(
  guitar: Guitar,
  chord: Chord,
  frets: List<Stop>,
  options: SheetOptions,
) -> Candidates? {
  require frets.size == guitar.tuning.size, options.strum >= 0

  claim (result is not none) == promises.has_candidates(guitar, chord, frets)
  claim if result is some(found) { found.are_for(guitar, chord, frets, options) }

  if fault_in(guitar, chord, frets) is not none { return none }

  listed = search.shape_with(guitar, chord, frets)
  is_marked = not rules.check_strum(listed.strings, options.strum)
  proof if ranking.can_play_frets(guitar, chord, options.strum, frets) {
    strum_goes_by_frets(guitar, chord, frets, listed.strings, options.strum)
  }

  spec easiest = listed
  shapes = refinger.with_allowed_fingers(guitar, chord, [listed])
  prove every shape: Shape {
    shapes.has(shape) == promises.is_candidate(guitar, chord, frets, options, shape)
  } by {
    same_frets_are_refingered(guitar, chord, frets, easiest, shape)
  }

  prove every shape in shapes { is_marked or rules.suits_strum(shape.strings, options.strum) }

  Candidates { shapes, is_marked }
}
