// Makes a song sheet, which has a place for the capo and one shape for each different chord.

part proofs/sheet

import ./blame
import ./candidates { Candidates, plays_all }
import ./names { Chord, Spelling }
import ./pins { Pinned, read_pins }
import ./problem { Problem }
import ./promises
import ./reading { Reading, read_song }
import ./route
import ./shape { Guitar, Shape }
import ./sheet_types { Entry, Sheet, SheetOptions, last_capo }
import ./song { Song, no_ceiling }

// Reads the song and the pins, and tries each capo. If none can play the song, it says why.
pub fn best_sheet(
  guitar: Guitar,
  spellings: [Spelling],
  written: [Text],
  options: SheetOptions,
) -> Sheet fails Problem {
  require options.choices >= 1, options.strum >= 0
  proved require names.are_valid(spellings)
    and (options.highest_capo else guitar.capo) >= guitar.capo

  claim succeeds == promises.has_sheet(guitar, spellings, written, options)
  claim if fails problem {
    promises.is_refusal(guitar, spellings, written, options, problem)
  }

  claim if succeeds {
    any chords: List<Chord> {
      promises.lists_chords(spellings, written, chords, result) and any pinned: Pinned {
        promises.lists_pins(spellings, options.pins, pinned)
          and promises.is_right(guitar, chords, pinned, options, result)
          and promises.is_best(guitar, chords, pinned, options, result)
      }
    }
  }

  reading = read_song(spellings, written)
  pinned = read_pins(guitar, spellings, options.pins)
  if try_capos(guitar, reading, pinned, options) is some(sheet) { return sheet }

  problem = blame.refusal(guitar, reading, pinned, options)
  proof blame.refusal_goes_by_names(guitar, spellings, written, options, reading, pinned, problem)
  fail problem
}

// Returns none if no capo can play the song.
fn try_capos(guitar: Guitar, reading: Reading, pinned: Pinned, options: SheetOptions) -> Sheet? {
  require options.choices >= 1, options.strum >= 0, reading.names.size == reading.chords.size
  proved require (options.highest_capo else guitar.capo) >= guitar.capo

  claim (result is not none) == any capo in guitar.capo..=guitar.last_fret {
    promises.is_tried(guitar, options, capo)
      and plays_all(promises.with_capo(guitar, capo), reading.chords, pinned)
  }

  claim if result is some(sheet) {
    reading.is_shown_by(sheet)
      and promises.is_right(guitar, reading.chords, pinned, options, sheet)
      and promises.is_best(guitar, reading.chords, pinned, options, sheet)
  }

  var best: Sheet? = none
  for capo in guitar.capo..last_capo(guitar, options) + 1 {
    invariant (best is not none) == any tried in guitar.capo..capo {
      plays_all(promises.with_capo(guitar, tried), reading.chords, pinned)
    }

    invariant if best is some(known) {
      known.capo < capo
        and reading.is_shown_by(known)
        and promises.is_right(guitar, reading.chords, pinned, options, known)
    }

    invariant if best is some(known) {
      is_best_below(guitar, reading.chords, pinned, options, known, capo)
    }

    // A capo where a chord can't be played is passed over.
    moved = Guitar { ..copy guitar, capo }
    all = candidates.for_song(moved, reading.chords, pinned, options) else continue

    // Fewer marks win at any cost.
    marks = all.count(one => one.is_marked)
    if best is some(known) and marks > marks_on(known) {
      proof fewer_marks_are_unbeaten(moved, reading.chords, pinned, options, known)
      continue
    }

    ceiling = ceiling_for(marks, best, options)
    next = sheet_below(ceiling, moved, reading, proof_only(pinned), all, options) else {
      proof if best is some(known) {
        cheaper_is_unbeaten(moved, reading.chords, pinned, options, known, ceiling)
      }

      continue
    }

    prove promises.is_right(guitar, reading.chords, pinned, options, next)
    if best is some(known) and rank(known, options) <= rank(next, options) {
      proof better_is_unbeaten(moved, reading.chords, pinned, options, next, known)
      continue
    }

    proof if best is some(known) {
      better_is_best_below(guitar, reading.chords, pinned, options, known, next, capo)
    }

    best = next
  }

  best
}

// The lower of two ranks is the better sheet.
fn rank(sheet: Sheet, options: SheetOptions) -> (Int, Int, Int) {
  (
    marks_on(sheet),
    cost_of(sheet, options),
    if options.smoothness == 0 { sheet.movement } else { 0 },
  )
}

fn marks_on(sheet: Sheet) -> Int { sheet.entries.count(entry => entry.is_marked) }

fn cost_of(sheet: Sheet, options: SheetOptions) -> Int {
  sheet.penalty + options.smoothness * sheet.movement
}

// The ceiling for a sheet that has no more marks than the best so far.
fn ceiling_for(marks: Int, best: Sheet?, options: SheetOptions) -> Int {
  known = best else return no_ceiling
  if marks < marks_on(known) { return no_ceiling }

  // The same cost is let through for `rank` to settle, since at smoothness 0 it can still win by
  // its movement. The ceiling also steers the search, so a tighter one could give another of two
  // tied sheets.
  cost_of(known, options) + 1
}

// Returns the best sheet with the guitar's capo where it is, or none if it would cost at least
// `ceiling`.
fn sheet_below(
  ceiling: Int,
  guitar: Guitar,
  reading: Reading,
  pinned: ProofOnly<Pinned>,
  all: [Candidates],
  options: SheetOptions,
) -> Sheet? {
  require reading.names.size == reading.chords.size
  proved require candidates.are_for_song(all, guitar, reading.chords, pinned, options)
  proved require all.count(one => one.is_marked)
    == promises.marks_needed(guitar, reading.chords, pinned, options.strum)

  claim if result is none {
    ceiling != no_ceiling
      and all_cost_at_least(guitar, reading.chords, reading.places, pinned, options, ceiling)
  }

  claim if result is some(sheet) {
    sheet.capo == guitar.capo
      and reading.is_shown_by(sheet)
      and promises.is_right_at(guitar, reading.chords, pinned, options, sheet)
      and promises.is_unbeaten_at(guitar, reading.chords, pinned, options, sheet)
  }

  played = Song { places: reading.places, repeats: options.repeats }
  lists = all.map(one => one.shapes)
  prove every other: List<Shape> {
    if promises.are_candidates(guitar, reading.chords, pinned, options, other) {
      route.is_route(lists, other)
    }
  }

  shapes = try played.arrange(lists, options.smoothness, ceiling)
  sheet = Sheet {
    capo: guitar.capo,
    entries: entries_for(reading.names, all, shapes),
    places: reading.places,
    penalty: played.penalty(shapes),
    movement: played.movement(shapes),
  }

  prove every at, entry in sheet.entries {
    promises.is_entry_for(guitar, reading.chords[at], pinned, options, entry)
  }

  sheet
}

fn entries_for(written: [Text], all: [Candidates], shapes: [Shape]) -> List<Entry> {
  List.filled_by(all.size, at => Entry {
    name: written[at],
    shape: shapes[at],
    is_marked: all[at].is_marked,
  })
}
