// Compares sheets for many small instruments and songs with the slow model in slow_sheet.tests.

import ./chords { Guitar, Pin, Pitch, SheetOptions }
import ./samples { chart_for, frets, pin, tuned }
import ./slow_sheet { expect_best_sheet }

type Sample = Int where 0 <= it < 4
type Samples = List<Sample> where it.size <= 8

// Returns a small instrument, and four chords to make songs from.
fn sample_guitar(picks: [Sample; 4]) -> (Guitar, List<Text>) {
  // Each comes with chords that its open strings sound, with or without a capo.
  tunings: List<(List<Pitch>, List<Text>)> = [
    ([38, 45, 50, 54, 57], ["D", "D5", "G", "E"]),
    ([40, 45, 50, 55, 59], ["Em", "G", "F5", "Am/F#"]),
    ([67, 60, 64, 69], ["Am7", "C", "Bb", "Bm"]),
    ([40, 47, 52], ["E5", "F#5", "A5/E", "C"]),
  ]

  [tuning, capo, frets_left, reach] = picks
  (pitches, known) = tunings[tuning]
  guitar = Guitar {
    tuning: pitches,
    capo: capo / 2,
    last_fret: 2 + 3 * frets_left,
    reach: reach + 1,
  }

  (guitar, known)
}

fn sample_options(guitar: Guitar, picks: [Sample; 4], repeats: Bool) -> SheetOptions {
  [choices, smoothness, strum, extra_capos] = picks
  SheetOptions {
    choices: 1 + choices,
    smoothness: [0, 1, 2, 1_000_000][smoothness],
    strum: [4, 0, 3, 5][strum],
    repeats,
    highest_capo: guitar.capo + extra_capos,
  }
}

test "no other capo or choice of candidates makes a better sheet" (
  picks: Samples,
  guitar_picks: [Sample; 4],
  option_picks: [Sample; 4],
  repeats: Bool,
) {
  set_time_limit(120s)
  (guitar, known) = sample_guitar(guitar_picks)
  options = sample_options(guitar, option_picks, repeats)
  expect_best_sheet(guitar, picks.map(pick => known[pick]), options)
}

test "no other capo or choice of candidates that keeps the pins makes a better sheet" (
  picks: Samples,
  guitar_picks: [Sample; 4],
  option_picks: [Sample; 4],
  repeats: Bool,
  pin_picks: [(Sample, u8)?; 4],
) {
  set_time_limit(120s)
  (guitar, known) = sample_guitar(guitar_picks)
  var options = sample_options(guitar, option_picks, repeats)

  // Each pin is from anywhere on its chord's list, at a capo that may or may not be tried.
  for at, name in known {
    (capo, place) = pin_picks[at] else continue
    all = chart_for(Guitar { ..guitar, capo: min(capo, 2) }).shapes(name, Int.max_value())
    if not all.is_empty() { options.pins.push(pin(name, frets(all[place % all.size]))) }
  }

  expect_best_sheet(guitar, picks.map(pick => known[pick]), options)
}

test "each of a chord's shapes can be pinned, whichever capo and strum it suits" {
  set_time_limit(120s)
  guitar = Guitar { ..tuned([50, 55, 59, 64]), last_fret: 7 }
  (name, strum) = (each("G", "F5", "Am/F#"), each(0, 3, 4))
  for shape in chart_for(Guitar { ..guitar, capo: each(0, 2) }).shapes(name, Int.max_value()) {
    expect_best_sheet(guitar, ["Em", name, "C", name], SheetOptions {
      choices: 2,
      strum,
      highest_capo: 3,
      pins: [pin(name, frets(shape))],
    })
  }
}

test "the right chord is blamed, in any order and whichever capos are tried" {
  // Em needs no capo, F5 needs capo 3, G is fine up to capo 2, C has a slip and Cmaj7 has no pin.
  guitar = Guitar { tuning: [50, 55, 59, 64], capo: each(0, 1), last_fret: 5, reach: 3 }
  pins: List<Pin> = [pin("Em", "2000"), pin("F5", "05xx"), pin("G", "5433"), pin("C", "2011")]
  options = SheetOptions { choices: 1, highest_capo: each(2, 3), pins }
  names: List<Text> = ["Em", "F5", "G", "C", "Cmaj7"]
  for first in names {
    for second in names {
      for third in names { expect_best_sheet(guitar, [first, second, third], options) }
    }
  }
}

// -1 is a muted string, and 0 is an open one.
type Place = Int where -1 <= it <= 7

test "any frets at all are either played, or refused for a true reason" (
  places: [Place; 5],
  guitar_picks: [Sample; 3],
) {
  set_time_limit(120s)
  [capo, frets_left, reach] = guitar_picks
  guitar = Guitar {
    tuning: [40, 45, 50, 55, 59],
    capo,
    last_fret: 4 + frets_left,
    reach: reach + 3,
  }

  written = places.map(place => if place < 0 { "x" } else { "{place}" }).join("")
  for name in ["Em", "G5", "Am/F#", "D13rootless/F#"] {
    expect_best_sheet(guitar, [name], SheetOptions {
      highest_capo: capo + 1,
      pins: [pin(name, written)],
    })
  }
}

test "at smoothness 0, movement decides between capos that are equally easy" {
  for first in ["C", "Db", "D", "Eb", "E", "F", "F#", "G", "Ab", "A", "Bb", "B"] {
    for song in [[first + "5", "Am"], [first + "7", "G5"]] {
      expect_best_sheet(tuned([50, 55, 59, 64]), song, SheetOptions {
        choices: 2,
        smoothness: 0,
        highest_capo: 5,
      })
    }
  }
}
