// Reads chord names, such as "F#m7/E", by the caller's own spellings.

part proofs/names

import ./problem { Problem }

// A note in any octave, from 0 for C to 11 for B.
pub type Note = Int where 0 <= it < 12

// Semitones above a chord's root. The octave doesn't matter, so a ninth is 2 or 14.
pub type Interval = Int where 0 <= it <= 127

// One type of chord, such as "m7". The root is sounded only if 0 is in one of the two lists.
pub data Spelling {
  // What follows the root in a chord's name. It's usually empty for a major chord.
  suffix: Text,
  required: List<Interval>,
  optional: List<Interval>,
}

// What a name means. It has a bass only if the name gave one.
pub data Chord { root: Note, spelling: Spelling, bass: Note? }

// **What a name means.** It's the root, the type's suffix, and then a slash and the bass if there
// is one. This says how a name is put together, and shares no code with the reader.
pub spec fn is_name_of(spellings: [Spelling], name: [u8], chord: Chord) -> Bool {
  spellings.has(chord.spelling) and any end in 0..=name.size {
    is_note(name[..end], chord.root) and is_ending(name[end..], chord.spelling.suffix, chord.bass)
  }
}

spec fn is_ending(text: [u8], suffix: [u8], bass: Note?) -> Bool {
  note = bass else return text == suffix
  suffix.size < text.size
    and text[..suffix.size] == suffix
    and text[suffix.size] == '/'
    and is_note(text[suffix.size + 1..], note)
}

spec fn is_note(text: [u8], note: Int) -> Bool { note_of(text) is some(its) and its == note }

// The note that a letter and its sharps and flats stand for, if that's all that the text has.
spec fn note_of(text: [u8]) -> Int? {
  claim if result is some(note) {
    0 <= note < 12 and every byte in text { byte != '/' }
  }

  natural = match try text.first() {
    'A' => 9
    'B' => 11
    'C' => 0
    'D' => 2
    'E' => 4
    'F' => 5
    'G' => 7
    else => return none
  }

  (natural + try shift_of(text[1..])).floor_mod(12)
}

// The number of sharps less the number of flats, if the text has nothing else.
spec fn shift_of(text: [u8]) -> Int? {
  decreases text.size
  claim if result is not none {
    every byte in text { byte != '/' }
  }

  if text.is_empty() { return 0 }
  (semitones, size) = try first_sign(text)
  semitones + try shift_of(text[size..])
}

// The semitones and the size in bytes of the sharp or flat that a text begins with.
spec fn first_sign(text: [u8]) -> (Int, Int)? {
  if text.starts_with("#") { return (1, 1) }
  if text.starts_with("♯") { return (1, 3) }
  if text.starts_with("b") { return (-1, 1) }
  if text.starts_with("♭") { return (-1, 3) }
  none
}

// **Which spellings are accepted.**
pub spec fn are_valid(spellings: [Spelling]) -> Bool {
  every at, spelling in spellings {
    spelling.required.size > 0
      and is_unambiguous(spelling.suffix)
      and every earlier in 0..at { spellings[earlier].suffix != spelling.suffix }
  }
}

spec fn is_unambiguous(suffix: [u8]) -> Bool {
  first_sign(suffix) is none and not ends_in_bass(suffix)
}

spec fn ends_in_bass(text: [u8]) -> Bool {
  any slash in 0..text.size {
    text[slash] == '/' and note_of(text[slash + 1..]) is not none
  }
}

// Refuses spellings that would make a name mean two things, or let silence count as a chord.
pub fn check_spellings(spellings: [Spelling]) fails Problem {
  claim succeeds == are_valid(spellings)

  var seen = Set<Text>()
  for at, spelling in spellings {
    invariant every text: Text {
      seen.has(text) == any i in 0..at { spellings[i].suffix == text }
    }

    suffix = spelling.suffix
    if spelling.required.is_empty() { fail :no_required_notes(suffix) }
    if seen.has(suffix) { fail :repeated_suffix(suffix) }
    if read_accidental(suffix) is not none or split_bass(suffix).1 is not none {
      fail :ambiguous_suffix(suffix)
    }

    seen.add(suffix)
  }
}

pub fn read_chord(spellings: [Spelling], name: Str) -> Chord fails Problem {
  claim if succeeds { is_name_of(spellings, name, result) }

  // Each chord's name is read as that chord.
  claim every chord: Chord {
    if are_valid(spellings) and is_name_of(spellings, name, chord) { succeeds and result == chord }
  }

  (root, rest) = read_note(name) else fail :no_root(name)
  (suffix, bass) = split_bass(rest)
  prove every chord: Chord {
    if are_valid(spellings) and is_name_of(spellings, name, chord) {
      chord.root == root and chord.spelling.suffix == suffix and chord.bass == bass
    }
  } by {
    prove every end in 0..=name.size {
      if is_note(name.bytes[..end], chord.root)
          and is_ending(name.bytes[end..], chord.spelling.suffix, chord.bass) {
        chord.root == root and chord.spelling.suffix == suffix and chord.bass == bass
      }
    } by {
      ending_has_no_sign(name.bytes[end..], chord.spelling.suffix, chord.bass)
      note_ends_there(name, end, name.size - rest.size)
      note_ends_there(name, name.size - rest.size, end)
    }
  }

  spelling = spellings.first_where(known => known.suffix == suffix) else fail :unknown_type(name)
  Chord { root, spelling, bass }
}

// A slash names a bass only if a note is all that follows it, so "6/9" is left whole.
fn split_bass(text: Str) -> (Str, Note?) {
  claim is_ending(text, result.0, result.1)
  claim (result.1 is not none) == ends_in_bass(text)

  (before, after) = text.cut_last('/')
  if after is some(ending) and read_note(ending) is some((bass, rest)) and rest.is_empty() {
    return (before, bass)
  }

  prove every slash in 0..text.size {
    if text[slash] == '/' { note_of(text.bytes[slash + 1..]) is none }
  } by {
    if after is some(ending) and slash >= before.size and read_note(ending) is some((_, left)) {
      note_ends_there(ending, ending.size - left.size, ending.size)
    }
  }

  (text, none)
}

// Reads a letter and its sharps and flats, and returns their note and the text that's left.
fn read_note(text: Str) -> (Note, Str)? {
  claim if result is some((note, rest)) {
    rest.size < text.size
      and rest.bytes == text.bytes[text.size - rest.size..]
      and is_note(text.bytes[..text.size - rest.size], note)
      and first_sign(rest) is none
  }

  claim if result is none { note_of(text.bytes[..min(text.size, 1)]) is none }

  var note: Note = try natural_note(try text.get(0)), rest = text[1..]
  while read_accidental(rest) is some((semitones, after)) {
    // What has been read so far spells `note`.
    invariant rest.size < text.size and is_note(text.bytes[..text.size - rest.size], note)

    proof sign_extends_note(text, text.size - rest.size, note)
    note = (note + semitones).floor_mod(12)
    rest = after
  }

  (note, rest)
}

table natural_note(letter: u8) -> Note? {
  'C'  => 0
  'D'  => 2
  'E'  => 4
  'F'  => 5
  'G'  => 7
  'A'  => 9
  'B'  => 11
  else => none
}

fn read_accidental(text: Str) -> (Int, Str)? {
  claim (result is none) == (first_sign(text) is none)
  claim if result is some((semitones, rest)) {
    first_sign(text) is some((its_semitones, size))
      and semitones == its_semitones
      and rest.bytes == text.bytes[size..]
  }

  if (text.strip_prefix("#") else text.strip_prefix("♯")) is some(rest) { return (1, rest) }
  if (text.strip_prefix("b") else text.strip_prefix("♭")) is some(rest) { return (-1, rest) }
  none
}
