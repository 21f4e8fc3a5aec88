// Reads chord names, such as "F#m7/E", by the caller's own spellings.

import ./problem { Problem }

// A note in any octave, from 0 for C to 11 for B.
pub type Note = Int where 0 <= it < 12

// Semitones above a chord's root. The octave doesn't matter, so a ninth is 2 or 14.
pub type Interval = Int where 0 <= it <= 127

// One type of chord, such as "m7". The root is sounded only if 0 is in one of the two lists.
pub data Spelling {
  // What follows the root in a chord's name. It's usually empty for a major chord.
  suffix: Text,
  required: List<Interval>,
  optional: List<Interval>,
}

// What a name means. It has a bass only if the name gave one.
pub data Chord { root: Note, spelling: Spelling, bass: Note? }

// Refuses spellings that would make a name mean two things, or let silence count as a chord.
pub fn check_spellings(spellings: [Spelling]) fails Problem {
  var seen = Set<Text>()
  for spelling in spellings {
    suffix = spelling.suffix
    if spelling.required.is_empty() { fail :no_required_notes(suffix) }
    if seen.has(suffix) { fail :repeated_suffix(suffix) }
    if read_accidental(suffix) is not none or split_bass(suffix).1 is not none {
      fail :ambiguous_suffix(suffix)
    }

    seen.add(suffix)
  }
}

pub fn read_chord(spellings: [Spelling], name: Str) -> Chord fails Problem {
  claim if succeeds { spellings.has(result.spelling) }

  (root, rest) = read_note(name) else fail :no_root(name)
  (suffix, bass) = split_bass(rest)
  spelling = spellings.first_where(known => known.suffix == suffix) else fail :unknown_type(name)
  Chord { root, spelling, bass }
}

// A slash names a bass only if a note is all that follows it, so "6/9" is left whole.
fn split_bass(text: Str) -> (Str, Note?) {
  (before, after) = text.cut_last('/')
  if after is some(ending) and read_note(ending) is some((bass, rest)) and rest.is_empty() {
    return (before, bass)
  }

  (text, none)
}

// Reads a letter and its sharps and flats, and returns their note and the text that's left.
fn read_note(text: Str) -> (Note, Str)? {
  var note: Note = try natural_note(try text.get(0)), rest = text[1..]
  while read_accidental(rest) is some((semitones, after)) {
    note = (note + semitones).floor_mod(12)
    rest = after
  }

  (note, rest)
}

table natural_note(letter: u8) -> Note? {
  'C'  => 0
  'D'  => 2
  'E'  => 4
  'F'  => 5
  'G'  => 7
  'A'  => 9
  'B'  => 11
  else => none
}

fn read_accidental(text: Str) -> (Int, Str)? {
  if (text.strip_prefix("#") else text.strip_prefix("♯")) is some(rest) { return (1, rest) }
  if (text.strip_prefix("b") else text.strip_prefix("♭")) is some(rest) { return (-1, rest) }
  none
}
