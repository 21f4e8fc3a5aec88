import random

import ./exhaustive
import ./plain
import ./samples { frets }

fn shape(written: Str, penalty: Int) -> Shape {
  Shape { strings: samples.strings(written[..6], written[7..]), penalty }
}

fn barre(fret: Int, penalty: Int) -> Shape { shape("{fret.hex(1).repeat(6)} 111111", penalty) }

fn open(penalty: Int) -> Shape { shape("000000 ------", penalty) }

test "a song that repeats pays for the way back, and for a slide across open strings there" {
  shapes = [open(0), barre(5, 15), barre(7, 19)]
  expect Song { places: [0, 1, 2], repeats: false }.movement(shapes) == 8
  expect Song { places: [0, 1, 2], repeats: true }.movement(shapes) == 14
  expect Song { places: [1, 2, 0], repeats: true }.movement(shapes) == 14
  expect Song { places: [0, 1, 2, 1], repeats: true }.penalty(shapes) == 49
}

test "an open chord doesn't hide a slide from one chord to another" {
  song = Song { places: [0, 1, 2], repeats: false }
  far_or_near: List<Shape> = [barre(10, 1), barre(2, 9)]
  open_or_not: List<Shape> = each([open(0)], [barre(12, 0), open(0)])
  found = song.arrange([[barre(1, 0)], open_or_not, far_or_near], 1, no_ceiling) else []
  expect found.map(frets) == ["111111", "000000", "222222"]
}

// A third of them are open, and their penalties often tie.
fn random_shape(edit rng: random.Rng) -> Shape {
  (fret, penalty) = (1 + rng.below(12), rng.below(6))
  match rng.below(6) {
    0 | 1 => open(penalty)
    2 => barre(fret, penalty)
    3 => shape("x{fret.hex(1)}0{(fret + 1).hex(1)}00 -1-3--", penalty)
    4 => shape("xx{fret.hex(1).repeat(2)}00 --23--", penalty)
    else => shape("00000{fret.hex(1)} -----4", penalty)
  }
}

type Chord = Int where 0 <= it < 5
type Places = List<Chord> where it.size <= 14

test "no other shapes cost less, or at smoothness 0 are as easy with less movement" (
  chords: Places,
  repeats: Bool,
  seed: u64,
) {
  var rng = random.new(seed)
  candidates = List.filled_by(5, _ => List.filled_by(1 + rng.below(4), _ => random_shape(edit rng)))
  song = Song { places: chords.map(chord => Size(chord)), repeats }

  for smoothness in [0, 1, 3, 1_000_000] {
    found = song.arrange(candidates, smoothness, no_ceiling) else []
    expect found.size == candidates.size
    for chord, one in found { expect candidates[chord].has(one) }

    played = chords.map(chord => found[chord])
    expect song.penalty(found) == played.sum(one => one.penalty)
    expect song.movement(found) == plain.song_movement(played, repeats)
    least = exhaustive.least_song_cost(candidates, song.places, repeats, smoothness, [])
    expect plain.song_cost(played, repeats, smoothness) == least

    // A ceiling loses nothing that's below it, and stops the search if nothing is.
    below = song.arrange(candidates, smoothness, least.0 + 1) else []
    expect plain.song_cost(chords.map(chord => below[chord]), repeats, smoothness) == least
    expect song.arrange(candidates, smoothness, least.0) is none
  }
}
