// Checks a sheet or a refusal against every choice of candidates at every capo.

import ./chords { Fret, Guitar, Pin, Problem, Shape, SheetOptions }
import ./exhaustive
import ./plain
import ./sample_sheets { refusal_of }
import ./samples { chart_for, frets }

// A chord's candidates, taken from its whole list, and whether it's marked.
fn plain_candidates(guitar: Guitar, name: Str, options: SheetOptions) -> (List<Shape>, Bool) {
  all = chart_for(guitar).shapes(name, Int.max_value())
  possible = match pin_for(name, options) {
    some(its) => all.filter(shape => samples.stops(frets(shape)) == its.frets)
    none => all
  }

  strummed = possible.filter(shape => plain.can_strum(shape.strings, options.strum))
  listed = if strummed.is_empty() { possible } else { strummed }
  kept = listed.first_items(options.choices)
  shapes = kept.flat_map(one => exhaustive.allowed_shapes(guitar, samples.chord(name), one))
  (shapes, strummed.is_empty())
}

fn pin_for(name: Str, options: SheetOptions) -> Pin? {
  options.pins.first_where(one => samples.chord(one.name) == samples.chord(name))
}

fn capos_tried(guitar: Guitar, options: SheetOptions) -> List<Fret> {
  List
    .filled_by(guitar.last_fret + 1, capo => Fret(capo))
    .filter(capo => guitar.capo <= capo <= (options.highest_capo else guitar.capo))
}

fn has_none(guitar: Guitar, name: Str, options: SheetOptions) -> Bool {
  plain_candidates(guitar, name, options).0.is_empty()
}

// Checks what's blamed for a song that no capo can play.
fn expect_refusal(guitar: Guitar, song: [Text], options: SheetOptions) {
  chart = chart_for(guitar)
  hopeless = song.filter(name => {
    capos_tried(guitar, options).all(capo => has_none(Guitar { ..guitar, capo }, name, options))
  })

  name = hopeless.first() else {
    first = song.filter(one => has_none(guitar, one, options))[0]
    expect chart.sheet(song, options) fails :no_common_capo(first)
    return
  }

  its = pin_for(name, options) else {
    expect chart.sheet(song, options) fails :unplayable(name)
    return
  }

  reasons = exhaustive.all_faults(guitar, samples.chord(name), its.frets)
    .map(fault => "{Problem.unplayable_as_pinned(name, fault)}")
  expect reasons.has(refusal_of(song.join(" "), options, guitar))
}

// Compares a sheet with every choice of candidates at every capo. Each chord has just one name.
pub fn expect_best_sheet(guitar: Guitar, song: [Text], options: SheetOptions) {
  different = Set.of(song).keys()
  places: List<Size> = song.map(name => different.find(name) else panic("it's in the song"))

  var ranks = List<(Int, (Int, Int), Int)>()
  for capo in capos_tried(guitar, options) {
    all = different.map(name => plain_candidates(Guitar { ..guitar, capo }, name, options))
    if all.any(one => one.0.is_empty()) { continue }
    cost = exhaustive.least_song_cost(
      all.map(one => one.0),
      places,
      options.repeats,
      options.smoothness,
      [],
    )
    ranks.push((all.count(one => one.1), cost, capo))
  }

  chart = chart_for(guitar)
  (_, cost, capo) = ranks.min() else {
    expect_refusal(guitar, song, options)
    return
  }

  sheet = chart.sheet(song, options)
  expect sheet.capo == capo and sheet.places == places and chart.sheet(song, options) == sheet
  expect sheet.entries.map(entry => entry.name) == different
  for entry in sheet.entries {
    (shapes, is_marked) = plain_candidates(Guitar { ..guitar, capo }, entry.name, options)
    expect shapes.has(entry.shape) and entry.is_marked == is_marked
  }

  played = places.map(place => sheet.entries[place].shape)
  expect plain.song_cost(played, options.repeats, options.smoothness) == cost
  expect sheet.penalty == played.sum(shape => shape.penalty)
  expect sheet.movement == plain.song_movement(played, options.repeats)
}
