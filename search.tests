import ./names { Spelling }
import ./pins
import ./plain
import ./samples { chord, frets, standard, tuned }
import ./shape { Pitch, Press, Touch }

fn best(guitar: Guitar, name: Str) -> Text? {
  frets(try best_shapes(guitar, chord(name), 1).first())
}

test "the shape in a chord book comes first" {
  book = [
    ("C", "x32010"),
    ("A", "x02220"),
    ("G", "320003"),
    ("E", "022100"),
    ("D", "xx0232"),
    ("F", "133211"),
    ("Bb", "x13331"),
    ("Am", "x02210"),
    ("Em", "022000"),
    ("Dm", "xx0231"),
    ("F#m", "244222"),
    ("C7", "x32310"),
    ("G7", "320001"),
    ("B7", "x21202"),
    ("Dm7", "xx0211"),
    ("Cmaj7", "x32000"),
    ("Dsus4", "xx0233"),
    ("D/F#", "200232"),
    ("G/B", "x20003"),
  ]

  for (name, expected) in book { expect best(standard(), name) == expected }
}

test "other tunings get their own shapes" {
  open_d = tuned([38, 45, 50, 54, 57, 62])
  expect best(open_d, "D") == "000000"
  expect best(open_d, "G") == "555555"
  expect best(tuned([38, 45, 50, 55, 57, 62]), "Dsus4") == "000000"
  expect best(tuned([67, 60, 64, 69]), "C") == "0003"
}

test "a name is the chord that sounds, and frets count from the nut" {
  expect best(Guitar { ..standard(), capo: 2 }, "D") == "x54030"
}

fn penalty_of(capo: Fret, name: Str, wanted: Str) -> Int? {
  shapes = best_shapes(Guitar { ..standard(), capo }, chord(name), Int.max_value())
  shapes.first_where(shape => frets(shape) == wanted)?.penalty
}

// These were added up by hand.
test penalty_of {
  // Three fingers at 2 each, three frets at 2 each, and 2 for the muted string.
  0, "C", "x32010"   => 14
  // The same shape is no worse above a capo.
  2, "D", "x54030"   => 14
  // The low E costs 12 as an inversion, and nothing if it's asked for.
  0, "C", "032010"   => 24
  0, "C/E", "032010" => 12
  // A muted string costs 9 above the others, and 15 between them, where it also frees a finger.
  0, "C", "x3201x"   => 23
  0, "C", "x3x010"   => 27
  // Two muted strings below cost 2 and 4.
  0, "D", "xx0232"   => 18
  // The little finger costs 3, and leaving out the fifth costs 1.
  0, "C7", "x32310"  => 18
  // Covering four frets costs 3.
  0, "D", "x54232"   => 27
}

test "every shape on a whole guitar has the penalty that the plain formula gives" {
  set_time_limit(120s)
  guitar = Guitar { ..standard(), capo: each(0, 7), last_fret: 20, reach: 6 }
  wanted = chord(each("Eb", "C7/Bb", "Am7/F#"))
  shapes = best_shapes(guitar, wanted, Int.max_value())
  expect shapes.size > 20 and best_shapes(guitar, wanted, 20) == shapes[..20]
  for shape in shapes {
    expect shape.penalty == plain.penalty(guitar, wanted, shape.strings)
  }
}

test "a chord that can't be played has no shapes" {
  expect best(tuned([40, 45]), "C") is none
  expect best(Guitar { ..standard(), capo: 15 }, "C") is none
  expect best(Guitar { ..tuned([48, 48, 48]), reach: 7 }, "C/E") is none
}

test "a strum passes over shapes that are too thin, or that mute a string in its path" {
  dadgad = tuned([38, 45, 50, 55, 57, 62])
  expect best_shapes(dadgad, chord("G"), 1, strum: 3).map(frets) == ["xxx020"]
  expect best_shapes(dadgad, chord("G"), 1, strum: 4).map(frets) == ["550450"]
  expect best_shapes(standard(), chord("F5"), 1, strum: 6).is_empty()

  all = best_shapes(standard(), chord("C"), Int.max_value())
  strummed = best_shapes(standard(), chord("C"), Int.max_value(), strum: 1)
  expect all.map(frets).has("x320x0") and not strummed.map(frets).has("x320x0")
  expect strummed == all.filter(shape => plain.can_strum(shape.strings, 1))
}

// The shape that a pin with these frets gets, if it can be played and suits `strum`.
fn pinned_shape(guitar: Guitar, wanted: Chord, stops: [Stop], strum: Int) -> Shape? {
  if pins.fault_in(guitar, wanted, stops) is not none { return none }
  shape = shape_with(guitar, wanted, stops)
  if rules.check_strum(shape.strings, strum) { shape } else { none }
}

fn penalty_with(capo: Fret, name: Str, wanted: Str, strum: Int) -> Int? {
  pinned_shape(Guitar { ..standard(), capo }, chord(name), samples.stops(wanted), strum)?.penalty
}

test penalty_with {
  0, "C", "x32010", 5   => 14
  0, "C", "8aa988", 6   => 32
  2, "D", "x54030", 0   => 14
  0, "C", "x3x010", 0   => 27
  // These can't be strummed.
  0, "C", "x3x010", 1   => none
  0, "C", "x32010", 6   => none
  0, "C", "8aa988", 7   => none
  // A wrong note, a missing one, no notes at all and the wrong bass.
  0, "C", "x32000", 0   => none
  0, "C", "x32x10", 0   => none
  0, "C", "xxxxxx", 0   => none
  0, "C/E", "x32010", 0 => none
  // Five fingers, and five frets.
  0, "C7", "332313", 0  => none
  0, "C", "x35010", 0   => none
  // Under the capo, and behind it.
  3, "Ab", "466544", 0  => 18
  4, "Ab", "466544", 0  => none
  5, "Ab", "466544", 0  => none
}

// A shape without its fingers, with -1 for a muted string and 0 for an open one.
fn pattern(strings: [Touch]) -> List<Int> {
  strings.map(touch => match touch {
    :muted => -1
    :open => 0
    :pressed(press) => Int(press.fret)
  })
}

// Tries every fret on every string, with nothing skipped.
fn all_patterns(guitar: Guitar, wanted: Chord) -> List<List<Int>> {
  var all_stops: List<Stop> = [:muted, :open], found = List<List<Int>>()
  for fret in guitar.capo + 1..=guitar.last_fret { all_stops.push(:fretted(fret)) }
  for number in 0..all_stops.size.pow(guitar.tuning.size) {
    stops = List.filled_by(
      guitar.tuning.size,
      s => all_stops[number / all_stops.size.pow(s) % all_stops.size],
    )
    fingering = easiest_fingering(stops) else continue
    if rules.passes_check(guitar, wanted, fingering.strings) {
      found.push(pattern(fingering.strings))
    }
  }

  found
}

// Returns how many shapes there are.
fn expect_plain_answer(guitar: Guitar, wanted: Chord) -> Int {
  all = best_shapes(guitar, wanted, Int.max_value())
  expect all.map(shape => pattern(shape.strings)).sorted() == all_patterns(guitar, wanted).sorted()
  for shape in all {
    expect shape.penalty == plain.penalty(guitar, wanted, shape.strings)
  }

  for limit in [1, 2, 3, 10] {
    expect best_shapes(guitar, wanted, limit) == all.first_items(limit)
  }

  for strum in 1..=guitar.tuning.size + 1 {
    strummed = all.filter(shape => plain.can_strum(shape.strings, strum))
    for limit in [1, 3, Int.max_value()] {
      expect best_shapes(guitar, wanted, limit, strum) == strummed.first_items(limit)
    }
  }

  all.size
}

test "every shape is found on a guitar's first frets, and a limit keeps just the best" {
  set_time_limit(120s)
  name = each("C", "Bm7", "D/F#", "Am/G", "G13rootless")
  expect expect_plain_answer(Guitar { ..standard(), last_fret: 4 }, chord(name)) > 0
}

test "a set of frets gets just the shape that it has on the chord's list" {
  set_time_limit(120s)
  guitar = Guitar { tuning: [67, 60, 64, 69], capo: each(0, 2), last_fret: 7, reach: 3 }
  (wanted, strum) = (chord(each("C", "Am7", "G5/E")), each(0, 3))
  all = best_shapes(guitar, wanted, Int.max_value(), strum)

  // These run from the nut to past the end of the neck.
  all_stops: List<Stop> = [Stop.muted, :open] + List.filled_by(10, fret => Stop.fretted(fret))
  var found = List<Shape>()
  for number in 0..all_stops.size.pow(4) {
    stops = List.filled_by(4, s => all_stops[number / all_stops.size.pow(s) % all_stops.size])
    shape = pinned_shape(guitar, wanted, stops, strum) else continue
    expect samples.stops(frets(shape)) == stops
    found.push(shape)
  }

  expect all.size > 0 and found.size == all.size and found.all(shape => all.has(shape))
}

type Small = Int where 0 <= it <= 3
type Tuning = List<Pitch> where 1 <= it.size <= 4
type Intervals = List<Interval> where it.size <= 3

test "every shape is found in any tuning" (
  tuning: Tuning,
  capo: Small,
  reach: Small,
  root: Note,
  required: Intervals,
  optional: Intervals,
  bass: Note?,
) {
  guitar = Guitar { tuning, capo, last_fret: capo + 5, reach: reach + 1 }
  _ = expect_plain_answer(guitar, Chord {
    root,
    spelling: Spelling { suffix: "", required, optional },
    bass,
  })
}

test "every bass is found when the strings are out of order or in unison" {
  set_time_limit(120s)
  guitar = Guitar {
    ..tuned(each([67, 60, 64, 69], [64, 59, 55, 50], [50, 62, 50, 57])),
    last_fret: 6,
  }

  var total = 0
  for bass in 0..12 {
    total += expect_plain_answer(guitar, Chord { ..chord("G5"), bass })
  }

  expect total > 0
}

test "every shape is found along a whole neck" {
  set_time_limit(120s)
  guitar = each(
    Guitar { tuning: [50, 55, 59], capo: 0, last_fret: 24, reach: 4 },
    Guitar { tuning: [67, 60, 64], capo: 13, last_fret: 36, reach: 9 },
    Guitar { tuning: [0, 127], capo: 0, last_fret: 127, reach: Int.max_value() },
  )

  expect expect_plain_answer(guitar, chord(each("F#5", "A5/E"))) > 0
}

test "a chord is offered its only shape, whichever fret that's on" {
  for fret in 1..=127 {
    // The other string needs the same fret, and the capo rules out the octave below.
    guitar = Guitar { tuning: [0, 7], capo: max(fret - 4, 0), last_fret: fret, reach: 1 }
    shapes = best_shapes(guitar, Chord { ..chord("C5"), root: fret % 12 }, 5)
    expect shapes.map(shape => pattern(shape.strings)) == [[fret, fret]]
  }
}

// A string's pitch, and -1 to mute it, 0 to leave it open or else the finger that's on it.
type Part = Int where -1 <= it <= 4
type Parts = List<(Pitch, Part)> where 1 <= it.size <= 8

test "a shape that's put anywhere on the neck is found from the notes that it sounds" (
  parts: Parts,
  capo: Fret,
  offset: Small,
  gaps: [Small; 4],
  is_bass_named: Bool,
) {
  var fret = min(capo, 110) + 1 + offset, presses = List<Press>()
  for index, gap in gaps {
    fret += gap
    presses.push(Press { fret, finger: index + 1 })
  }

  guitar = Guitar {
    tuning: parts.map(part => part.0),
    capo: min(capo, 110),
    last_fret: fret,
    reach: fret - presses[0].fret + 1,
  }

  var strings = List<Touch>(), pitches = List<Int>()
  for s, (open_pitch, part) in parts {
    // A finger that's already down can only take another string by lying across to it.
    can_press = part > 0 and match parts[..s].find_where(earlier => earlier.1 == part) {
      some(first) => strings[first..].all(touch => touch is :pressed(on) and on.finger >= part)
      none => true
    }

    if can_press {
      strings.push(:pressed(presses[part - 1]))
      pitches.push(open_pitch + presses[part - 1].fret)
    } else if part == 0 or s == 0 {
      strings.push(:open)
      pitches.push(open_pitch + guitar.capo)
    } else {
      strings.push(:muted)
    }
  }

  wanted = Chord {
    root: 0,
    spelling: Spelling { suffix: "", required: pitches.map(pitch => pitch % 12), optional: [] },
    bass: if is_bass_named { pitches.min().map(pitch => pitch % 12) } else { none },
  }

  found = best_shapes(guitar, wanted, Int.max_value())
  expect found.count(shape => pattern(shape.strings) == pattern(strings)) == 1
  expect best_shapes(guitar, wanted, 1) == found[..1]
}
