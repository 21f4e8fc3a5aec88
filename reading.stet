// Reads a song's names, and finds which of them are the same chord.

import ./names { Chord, Spelling }
import ./problem { Problem }
import ./promises
import ./sheet_types { Sheet }

// A song's different chords, the name that each was first given, and which one is at each place.
pub data Reading { chords: List<Chord> = [], names: List<Text> = [], places: List<Size> = [] }

pub fn read_song(spellings: [Spelling], written: [Text]) -> Reading fails Problem {
  proved require names.are_valid(spellings)

  claim succeeds == every name in written { promises.is_known(spellings, name) }
  claim if fails problem { promises.is_first_unknown(spellings, written, problem) }
  claim if succeeds { result.reads(spellings, written) }

  var reading = Reading {}
  for at, name in written {
    invariant reading.reads(spellings, written[..at])

    chord = names.read_chord(spellings, name)
    place = reading.chords.find(chord) else reading.chords.size
    if place == reading.chords.size {
      reading.chords.push(chord)
      reading.names.push(name)
    }

    reading.places.push(place)
  }

  reading
}

pub spec fn Reading.reads(self, spellings: [Spelling], written: [Text]) -> Bool {
  @names.size == @chords.size
    and promises.are_places(spellings, written, @chords, @places)
    and (every index, name in @names { promises.is_first_name(written, @places, index, name) })
    and every at, place in @places {
      every chord: Chord {
        if names.is_name_of(spellings, written[at], chord) { chord == @chords[place] }
      }
    }
}

pub spec fn Reading.is_shown_by(self, sheet: Sheet) -> Bool {
  sheet.places == @places
    and sheet.entries.size == @names.size
    and every index, entry in sheet.entries { entry.name == @names[index] }
}
