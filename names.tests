import ./samples

fn parts(name: Str) -> (Int, Text, Int?) {
  chord = read_chord(samples.spellings(), name)
  (chord.root, chord.spelling.suffix, chord.bass)
}

test parts {
  "C"       => (0, "", none)
  "F#m7"    => (6, "m7", none)
  "Bb5"     => (10, "5", none)
  "Cb"      => (11, "", none)
  "B#"      => (0, "", none)
  "F##m"    => (7, "m", none)
  "E♭m/G♭"  => (3, "m", 6)
  "Am/F♯"   => (9, "m", 6)
  "C6/9"    => (0, "6/9", none)
  "C6/9/E"  => (0, "6/9", 4)
  "Dmaj7/D" => (2, "maj7", 2)
}

test "the twelve notes are read in order, as roots and as basses" {
  sharps = ["C", "C#", "D", "D#", "E", "F", "F#", "G", "G#", "A", "A#", "B"]
  flats = ["C", "Db", "D", "Eb", "Fb", "F", "Gb", "G", "Ab", "A", "Bb", "B"]
  for root in 0..12 {
    for bass in 0..12 {
      expect parts("{sharps[root]}m/{flats[bass]}") == (root, "m", bass)
      expect parts("{flats[root]}/{sharps[bass]}") == (root, "", bass)
    }
  }
}

test "a name has to begin with a root" {
  name = each("", "H", "am", " C", "♭B", "/E")
  expect parts(name) fails Problem.no_root(name)
}

test "nothing in a name is skipped" {
  name = each("Cdim7", "CM", "C ", "C/", "C/H", "C/e", "C/Em", "C/E/G")
  expect parts(name) fails Problem.unknown_type(name)
}

test "any text is either read or refused" (rest: Text) {
  _ = parts("C{rest}") catch problem { expect problem == :unknown_type("C{rest}") }
}

test "ordinary spellings are accepted" {
  expect check_spellings(samples.spellings()) succeeds
  expect check_spellings([Spelling { suffix: "m/Maj7(b5)", required: [0], optional: [] }]) succeeds
}

test "a suffix that would be read as an accidental or a bass is refused" {
  suffix = each("b5", "#11", "♭9", "m/E", "/Bb")
  expect check_spellings([
    Spelling { suffix, required: [0], optional: [] },
  ]) fails Problem.ambiguous_suffix(suffix)
}

test "a type is spelled once, and requires a note" {
  other_minor = Spelling { suffix: "m", required: [0, 3], optional: [7] }
  expect check_spellings(samples.spellings() + [other_minor]) fails Problem.repeated_suffix("m")
  expect check_spellings([
    Spelling { suffix: "x", required: [], optional: [0] },
  ]) fails Problem.no_required_notes("x")
}
