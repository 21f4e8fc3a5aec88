// Makes a song sheet, which has a place for the capo and one shape for each different chord.

import ./names { Chord, Spelling }
import ./problem { Problem }
import ./refinger
import ./route { Smoothness }
import ./search
import ./shape { Fret, Guitar, Shape }
import ./song { Song }

pub data SheetOptions {
  // How many sets of frets are considered for each chord.
  choices: Int = 20,
  smoothness: Smoothness = 2,
  // How many strings have to sound. 0 turns strumming off.
  strum: Int = 4,
  // Whether the song goes round again.
  repeats: Bool = false,
  // With none, only the guitar's own capo is tried.
  highest_capo: Int? = none,
}

pub data Entry {
  // As it was first written.
  name: Text,
  shape: Shape,
  // Whether it's marked "pick this", because none of the chord's shapes can be strummed.
  is_marked: Bool,
}

pub data Sheet {
  capo: Fret,
  // One for each different chord, in order of first appearance.
  entries: List<Entry>,
  // Which entry is played at each place in the song.
  places: List<Size>,
  // Each chord counts every time that it's played.
  penalty: Int,
  // If the song repeats, this is what each further time round adds.
  movement: Int,
}

// One of a song's different chords, with the name that it was first given.
data Named { name: Text, chord: Chord }

// The shapes that a chord may have on a sheet.
data Candidates { shapes: List<Shape>, is_marked: Bool }

pub fn best_sheet(
  guitar: Guitar,
  spellings: [Spelling],
  written: [Text],
  options: SheetOptions,
) -> Sheet fails Problem {
  (chords, places) = read_song(spellings, written)

  var best: Sheet? = none
  for capo in guitar.capo..min(options.highest_capo else guitar.capo, guitar.last_fret) + 1 {
    next = sheet_at(Guitar { ..copy guitar, capo }, chords, places, options) else continue
    if best is not some(known) or rank(next, options) < rank(known, options) { best = next }
  }

  if best is some(sheet) { return sheet }

  unplayable = chords.first_where(one => search.best_shapes(guitar, one.chord, 1).is_empty())
    else panic("the guitar's own capo was tried")
  fail :unplayable(unplayable.name)
}

// Returns the different chords, and which of them is at each place.
fn read_song(spellings: [Spelling], written: [Text]) -> (List<Named>, List<Size>) fails Problem {
  var chords = List<Named>(), places = List<Size>()
  for name in written {
    chord = names.read_chord(spellings, name)
    place = chords.find_where(known => known.chord == chord) else chords.size
    if place == chords.size { chords.push(Named { name, chord }) }
    places.push(place)
  }

  (chords, places)
}

// The lower of two ranks is the better sheet.
fn rank(sheet: Sheet, options: SheetOptions) -> (Int, Int, Int) {
  (
    sheet.entries.count(entry => entry.is_marked),
    sheet.penalty + options.smoothness * sheet.movement,
    if options.smoothness == 0 { sheet.movement } else { 0 },
  )
}

// Returns the best sheet with the guitar's capo where it is, or none if a chord can't be played.
fn sheet_at(guitar: Guitar, chords: [Named], places: [Size], options: SheetOptions) -> Sheet? {
  var all = List<Candidates>()
  for one in chords { all.push(try candidates(guitar, one.chord, options)) }

  played = Song { places, repeats: options.repeats }
  shapes = played.arrange(all.map(one => one.shapes), options.smoothness)
  Sheet {
    capo: guitar.capo,
    entries: List.filled_by(chords.size, at => Entry {
      name: chords[at].name,
      shape: shapes[at],
      is_marked: all[at].is_marked,
    }),
    places,
    penalty: played.penalty(shapes),
    movement: played.movement(shapes),
  }
}

// Returns none if the chord can't be played.
fn candidates(guitar: Guitar, chord: Chord, options: SheetOptions) -> Candidates? {
  var listed = search.best_shapes(guitar, chord, options.choices, options.strum)
  is_marked = listed.is_empty()
  if is_marked { listed = search.best_shapes(guitar, chord, options.choices) }
  if listed.is_empty() { return none }
  Candidates { shapes: refinger.with_allowed_fingers(guitar, chord, listed), is_marked }
}
