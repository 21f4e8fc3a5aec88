import ./exhaustive
import ./plain
import ./samples { chart_for, frets, spellings, standard }

test "a chart gives ranked shapes with their fingers" {
  shapes = chart_for(standard()).shapes("C", 2)
  expect shapes.map(frets) == ["x32010", "x32013"]
  expect shapes[0].strings == samples.strings("x32010", "-32-1-")
}

test "bad spellings and bad names are refused, with a reason" {
  expect Chart(standard(), spellings() + spellings()) fails :repeated_suffix("")
  expect chart_for(standard()).shapes("Cdim7", 1) fails :unknown_type("Cdim7")
  expect describe(:unknown_type("Cdim7")) == `"Cdim7" isn't a known type of chord`
}

test describe {
  :no_required_notes("x") => `the chord type "x" requires no notes`
  :repeated_suffix("m")   => `the chord type "m" is spelled twice`
  :ambiguous_suffix("b5") => `the chord type "b5" would be read as part of a root or a bass`
  :no_root("H")           => `"H" doesn't begin with a note from A to G`
  :unplayable("Am")       => `"Am" can't be played with this tuning, capo and reach`
  :wrong_size_pin("Em")   => `the pin for "Em" has the wrong number of strings`
  :repeated_pin("Dbm")    => `the pin for "Dbm" is a second pin for the same chord`
}

test "a refusal says if it's because of a pin" {
  expect describe(:unplayable_as_pinned("G", :too_wide))
    == `"G" can't be played as it's pinned: it's wider than your reach`
}

test "every type can be played on every root in standard tuning" {
  chart = chart_for(standard())
  for root in ["C", "Db", "D", "Eb", "E", "F", "F#", "G", "Ab", "A", "Bb", "B"] {
    for spelling in spellings() { expect chart.shapes(root + spelling.suffix, 3).size == 3 }
  }
}

test "an instrument may have any number of strings" {
  zither = Guitar {
    tuning: List.filled_by(200, s => 48 + s % 2 * 7),
    capo: 0,
    last_fret: 0,
    reach: 1,
  }

  expect chart_for(zither).shapes("C5", 1).map(frets) == ["0".repeat(200)]
}

test "with the capo on the last fret, only the open strings can be played" {
  chart = chart_for(Guitar { ..samples.tuned([38, 45, 50, 54, 57, 62]), capo: 12, last_fret: 12 })
  listed = chart.shapes("D", Int.max_value())
  expect listed.size == 21
  expect written(listed[..3]) == "000000 ------ (0), xx0000 ------ (6), 00000x ------ (9)"
  expect chart.shapes("G", 1).is_empty()
  expect chart.sheet(["D", "G"], SheetOptions { highest_capo: 20 }) fails :unplayable("G")
}

fn route_of(chords: [Text], choices: Int, smoothness: Smoothness) -> List<Shape> {
  chart_for(standard()).progression(chords, choices, smoothness)
}

test "a progression takes the small F, whose fingers are already in place" {
  expect route_of(["Am", "F", "C"], 20, 0).map(frets) == ["x02210", "133211", "x32010"]
  expect route_of(["Am", "F", "C"], 20, 2).map(frets) == ["x02210", "xx3211", "x32010"]
}

test "with no smoothness, movement still decides between shapes that are equally easy" {
  tied = chart_for(standard()).shapes("Fmaj7", 2)
  expect tied.map(frets) == ["132211", "xx3210"] and tied[0].penalty == tied[1].penalty
  expect route_of(["C", "Fmaj7"], 20, 0).map(frets) == ["x32010", "xx3210"]
  expect route_of(["F", "Fmaj7"], 20, 0).map(frets) == ["133211", "132211"]
}

test "a chord of open strings doesn't hide a slide along the neck" {
  open_d = chart_for(samples.tuned([38, 45, 50, 54, 57, 62]))
  expect open_d.shapes("C", 1).map(frets) == ["aaaaaa"]
  expect open_d.progression(["C", "D", "Eb"], 20, 2).map(frets) == ["x3213x", "000000", "111111"]
  expect open_d.progression(["Eb", "D", "D", "C"], 20, 2).map(frets)
    == ["111111", "000000", "000000", "x3213x"]
}

fn written(shapes: [Shape]) -> Text { shapes.map(samples.shape_text).join(", ") }

test "a full barre comes before a long one that has to bend clear of a string" {
  listed = chart_for(standard()).shapes("Fm7b5", 5)
  expect written(listed[..4])
    == "121141 121141 (21), 12110x 1423-- (22), 123141 123141 (23), xx3444 --1234 (23)"
  expect written(listed[4..]) == "121101 1412-3 (25)"
  expect chart_for(standard()).progression(["Fm7b5"], 20, 2) == listed[..1]
  expect chart_for(standard()).sheet(["Fm7b5"], SheetOptions {}).entries[0].shape == listed[0]

  open_c = chart_for(samples.tuned([36, 43, 48, 55, 60, 64])).shapes("C#m", 2)
  expect written(open_c) == "xx1110 --123- (14), 111110 11134- (19)"
}

test "a long barre that has to bend is still allowed, and a short one costs no more" {
  sheet =
    chart_for(standard()).sheet(["Fdim"], SheetOptions { pins: [samples.pin("Fdim", "123104")] })
  expect written([sheet.entries[0].shape]) == "123104 1231-4 (41)"
  expect written(chart_for(standard()).shapes("F#13", 1)) == "211120 21113- (19)"
}

test "E Em E holds the full E, and lifts the index finger" {
  (choices, smoothness) = each((20, 2), (1, 0))
  expect written(route_of(["E", "Em", "E"], choices, smoothness))
    == "022100 -231-- (10), 022000 -23--- (8), 022100 -231-- (10)"
}

test "the same fingers are chosen above a capo" {
  chart = chart_for(Guitar { ..standard(), capo: 2 })
  expect written(chart.progression(["F#", "F#m", "F#"], 20, 2))
    == "044300 -231-- (10), 044000 -23--- (8), 044300 -231-- (10)"
}

test "a shape's fingers suit its neighbors" {
  expect written(route_of(["Am", "Em", "Am"], 20, 2))
    == "x02210 --231- (12), 022000 -23--- (8), x02210 --231- (12)"
  expect written(route_of(["Dm7", "G7", "Cmaj7", "A7"], 20, 2))
    == "xx0211 ---211 (16), 320001 32---1 (12), x32000 -32--- (12), x02020 --2-3- (10)"
}

test "a fingering may be 2 harder than the easiest, and shows its own penalty" {
  expect written(route_of(["Am", "F"], 1, 10)) == "x02210 --241- (14), 133211 134211 (18)"
}

test "a fingering that's 3 harder isn't used, though it would give a lower sum" {
  found = route_of(["Gm", "A7"], 1, 10)
  expect written(found) == "310033 21--34 (18), x02020 --2-3- (10)"

  harder = Shape { strings: samples.strings("310033", "21--33"), penalty: 21 }
  expect plain.penalty(standard(), samples.chord("Gm"), harder.strings) == 21
  expect 21 + 10 * plain.movement([harder, found[1]]) < 18 + 10 * plain.movement(found)
}

test "no smoothness is worth a little finger laid across the strings" {
  open_d = chart_for(samples.tuned([38, 45, 50, 54, 57, 62]))
  (choices, smoothness) = each((20, 2), (1, 1_000_000))
  expect written(open_d.progression(["G", "D", "A"], choices, smoothness))
    == "555555 111111 (15), 000000 ------ (0), 777777 111111 (19)"
}

test "a chord's own list has each set of frets once, with its easiest fingers" {
  listed = chart_for(standard()).shapes("Em", Int.max_value())
  expect written(listed[..1]) == "022000 -12--- (8)"
  expect listed.count(one => frets(one) == "022000") == 1
}

test "a progression of one chord gives the first shape on its list, fingers and all" {
  chart = chart_for(standard())
  smoothness = each(0, 2)
  for root in ["C", "Db", "D", "Eb", "E", "F", "F#", "G", "Ab", "A", "Bb", "B"] {
    for spelling in spellings() {
      name = root + spelling.suffix
      expect chart.progression([name], 5, smoothness) == chart.shapes(name, 1)
    }
  }
}

test "a progression may be empty, have one chord, or repeat a chord" {
  expect route_of([], 20, 2).is_empty()
  expect route_of(["G"], 20, 2).map(frets) == ["320003"]
  expect route_of(["G", "G", "G"], 20, 2).map(frets) == ["320003", "320003", "320003"]
}

test "a progression names its first chord that's unknown or can't be played" {
  chart = chart_for(samples.tuned([40, 45]))
  expect chart.progression(["E5", "Am", "H"], 5, 2) fails :unplayable("Am")
  expect chart.progression(["E5", "H", "Am"], 5, 2) fails :no_root("H")
}

test "a chord that has fewer shapes than were asked for is still played" {
  chart = chart_for(Guitar { tuning: [40, 47], capo: 0, last_fret: 12, reach: 1 })
  expect chart.shapes("F5", 20).size == 1 and chart.shapes("E5", 20).size == 4

  choices = each(1, 2, 5, Int.max_value())
  expect chart.progression(["F5", "E5", "G5"], choices, 2).map(frets) == ["11", "00", "33"]
}

type Name = Int where 0 <= it < 8

test "a progression is refused only for its first chord that has no shape" (
  guitar_picks: (Sample, Sample, Sample),
  picks: List<Name>,
  extra_choices: Sample,
  smoothness: Smoothness,
) {
  (second, capo, frets_left) = guitar_picks
  guitar = Guitar {
    tuning: [40, 43 + second, 50],
    capo,
    last_fret: capo + 2 * frets_left,
    reach: 3,
  }

  chart = chart_for(guitar)
  known: List<Text> = ["E5", "G5", "A5", "D5/A", "G", "Em", "Cdim7", "H"]
  chords = picks.map(pick => known[pick])

  var playable = List<Text>(), first_problem: Problem? = none
  for name in chords {
    shapes = chart.shapes(name, 1) catch problem {
      first_problem = first_problem else problem
      continue
    }

    if shapes.is_empty() {
      first_problem = first_problem else Problem.unplayable(name)
    } else {
      playable.push(name)
    }
  }

  expect chart.progression(playable, 1 + extra_choices, smoothness).size == playable.size
  if first_problem is some(problem) {
    expect chart.progression(chords, 1 + extra_choices, smoothness) fails problem
  }
}

test "more smoothness never moves the hand further" {
  var previous = Int.max_value()
  for smoothness in [0, 1, 2, 5, 1_000_000] {
    moved = plain.movement(route_of(["F#", "C#", "Ebm", "B", "F#"], 30, smoothness))
    expect moved <= previous
    previous = moved
  }
}

type Sample = Int where 0 <= it < 6
type Samples = List<Name> where it.size <= 4

test "no other route is cheaper, or as easy with less movement" (
  picks: Samples,
  smoothness: Smoothness,
) {
  known: List<Text> = ["C", "F#m7", "Bb", "Em", "D/F#", "Ab13rootless", "Fmaj7", "G5"]
  expect_best_route(standard(), picks.map(pick => known[pick]), smoothness)
}

test "no other route is better in an open tuning, wherever its open chords fall" (
  picks: [Name?; 5],
  tuning: Sample,
  smoothness: Sample,
) {
  // Each comes with the chord that its open strings sound.
  tunings: List<(List<Pitch>, Text)> = [
    ([38, 45, 50, 54, 57, 62], "D"),
    ([38, 45, 50, 53, 57, 62], "Dm"),
    ([38, 45, 50, 55, 57, 62], "Dsus4"),
    ([38, 43, 50, 55, 59, 62], "G"),
    ([36, 43, 48, 55, 60, 64], "C"),
    ([40, 47, 50, 56, 59, 64], "E7"),
  ]

  (pitches, open_chord) = tunings[tuning]
  known: List<Text> = ["C", "Db", "Eb", "E", "F#", "Ab", "Bm", "A7"]
  chords = picks.map(pick => if pick is some(name) { known[name] } else { open_chord })
  expect_best_route(samples.tuned(pitches), chords, [0, 1, 2, 3, 10, 1_000_000][smoothness])
}

// Compares a progression with every other choice among each chord's best four sets of frets, and
// their allowed fingerings.
fn expect_best_route(guitar: Guitar, chords: [Text], smoothness: Smoothness) {
  chart = chart_for(guitar)
  candidates = chords.map(name => {
    chord = samples.chord(name)
    chart.shapes(name, 4).flat_map(listed => exhaustive.allowed_shapes(guitar, chord, listed))
  })

  found = chart.progression(chords, 4, smoothness)
  expect found.size == chords.size and chart.progression(chords, 4, smoothness) == found
  for at, each_found in found { expect candidates[at].has(each_found) }
  expect_none_better(found, candidates, smoothness, [])
}

// Tries each route that begins with `start`, unless it would lose even if the rest of it had the
// easiest shapes and no movement.
fn expect_none_better(
  found: [Shape],
  candidates: [List<Shape>],
  smoothness: Smoothness,
  start: [Shape],
) {
  rest = candidates[start.size..].sum(shapes => shapes.map(one => one.penalty).min() else 0)
  saved_penalty = found.sum(one => one.penalty) - start.sum(one => one.penalty) - rest
  saved_movement = plain.movement(found) - plain.movement(start)
  may_be_better =
    saved_penalty + smoothness * saved_movement > 0 or (saved_penalty >= 0 and saved_movement > 0)

  if start.size == candidates.size {
    expect not may_be_better
  } else if may_be_better {
    for next in candidates[start.size] {
      expect_none_better(found, candidates, smoothness, start + [next])
    }
  }
}
