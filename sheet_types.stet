// What a caller asks of a song sheet, and what she gets.

import ./pins { Pin }
import ./route { Smoothness }
import ./shape { Fret, Guitar, Shape }

pub data SheetOptions {
  // How many sets of frets are considered for each chord.
  choices: Int = 20,
  smoothness: Smoothness = 2,
  // How many strings have to sound. 0 turns strumming off.
  strum: Int = 4,
  // Whether the song goes round again.
  repeats: Bool = false,
  // With none, only the guitar's own capo is tried.
  highest_capo: Int? = none,
  // The frets that some chords have to keep. They needn't all be in the song.
  pins: List<Pin> = [],
}

pub data Entry {
  // As it was first written.
  name: Text,
  shape: Shape,
  // Whether it's marked "pick this", because none of the chord's candidates can be strummed.
  is_marked: Bool,
}

pub data Sheet {
  capo: Fret,
  // One for each different chord, in order of first appearance.
  entries: List<Entry>,
  // Which entry is played at each place in the song.
  places: List<Size>,
  // Each chord counts every time that it's played.
  penalty: Int,
  // If the song repeats, this is what each further time round adds.
  movement: Int,
}

// The last capo that a sheet tries.
pub fn last_capo(guitar: Guitar, options: SheetOptions) -> Int {
  min(options.highest_capo else guitar.capo, guitar.last_fret)
}
