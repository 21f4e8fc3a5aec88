import ./names { Spelling }
import ./samples { chord, frets, standard, tuned }
import ./shape { Pitch }

fn best(guitar: Guitar, name: Str) -> Text? {
  frets(try best_shapes(guitar, chord(name), 1).first())
}

test "the shape in a chord book comes first" {
  book = [
    ("C", "x32010"),
    ("A", "x02220"),
    ("G", "320003"),
    ("E", "022100"),
    ("D", "xx0232"),
    ("F", "133211"),
    ("Bb", "x13331"),
    ("Am", "x02210"),
    ("Em", "022000"),
    ("Dm", "xx0231"),
    ("F#m", "244222"),
    ("C7", "x32310"),
    ("G7", "320001"),
    ("B7", "x21202"),
    ("Dm7", "xx0211"),
    ("Cmaj7", "x32000"),
    ("Dsus4", "xx0233"),
    ("D/F#", "200232"),
    ("G/B", "x20003"),
  ]

  for (name, expected) in book { expect best(standard(), name) == expected }
}

test "other tunings get their own shapes" {
  open_d = tuned([38, 45, 50, 54, 57, 62])
  expect best(open_d, "D") == "000000"
  expect best(open_d, "G") == "555555"
  expect best(tuned([38, 45, 50, 55, 57, 62]), "Dsus4") == "000000"
  expect best(tuned([67, 60, 64, 69]), "C") == "0003"
}

test "a name is the chord that sounds, and frets count from the nut" {
  expect best(Guitar { ..standard(), capo: 2 }, "D") == "x54030"
}

test "a chord that can't be played has no shapes" {
  expect best(tuned([40, 45]), "C") is none
  expect best(Guitar { ..standard(), capo: 15 }, "C") is none
  expect best(Guitar { ..tuned([48, 48, 48]), reach: 7 }, "C/E") is none
}

// Tries every fret on every string, with nothing skipped.
fn all_patterns(guitar: Guitar, wanted: Chord) -> List<Text> {
  var options: List<Stop> = [:muted, :open], found = List<Text>()
  for fret in guitar.capo + 1..=guitar.last_fret { options.push(:fretted(fret)) }
  for number in 0..options.size.pow(guitar.tuning.size) {
    stops =
      List.filled_by(guitar.tuning.size, s => options[number / options.size.pow(s) % options.size])
    fingering = easiest_fingering(stops) else continue
    if rules.passes_check(guitar, wanted, fingering.strings) {
      found.push(frets(Shape { strings: fingering.strings, penalty: 0 }))
    }
  }

  found
}

// Returns how many shapes there are.
fn expect_plain_answer(guitar: Guitar, wanted: Chord) -> Int {
  all = best_shapes(guitar, wanted, Int.max_value())
  expect all.map(frets).sorted() == all_patterns(guitar, wanted).sorted()
  for limit in [1, 2, 3, 10] {
    expect best_shapes(guitar, wanted, limit) == all.first_items(limit)
  }

  all.size
}

test "every shape is found on a guitar's first frets, and a limit keeps just the best" {
  set_time_limit(120s)
  name = each("C", "Bm7", "D/F#", "Am/G", "G13")
  expect expect_plain_answer(Guitar { ..standard(), last_fret: 4 }, chord(name)) > 0
}

type Small = Int where 0 <= it <= 3
type Tuning = List<Pitch> where 1 <= it.size <= 4
type Intervals = List<Interval> where it.size <= 3

test "every shape is found in any tuning" (
  tuning: Tuning,
  capo: Small,
  reach: Small,
  root: Note,
  required: Intervals,
  optional: Intervals,
  bass: Note?,
) {
  guitar = Guitar { tuning, capo, last_fret: capo + 5, reach: reach + 1 }
  _ = expect_plain_answer(guitar, Chord {
    root,
    spelling: Spelling { suffix: "", required, optional },
    bass,
  })
}

test "every bass is found when the strings are out of order or in unison" {
  set_time_limit(120s)
  guitar = Guitar {
    ..tuned(each([67, 60, 64, 69], [64, 59, 55, 50], [50, 62, 50, 57])),
    last_fret: 6,
  }

  var total = 0
  for bass in 0..12 {
    total += expect_plain_answer(guitar, Chord { ..chord("G5"), bass })
  }

  expect total > 0
}
