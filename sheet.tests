import ./chords { Pitch }
import ./exhaustive
import ./plain
import ./problem { Fault }
import ./samples { chart_for, frets, pin, standard, tuned }

fn sheet_of(
  song: Str,
  options: SheetOptions = SheetOptions {},
  guitar: Guitar = standard(),
) -> Sheet {
  chart_for(guitar).sheet(song.words().map(name => Text(name)), options)
}

// Prints each entry's name, frets, fingers, penalty and mark.
fn printed(sheet: Sheet) -> List<Text> {
  sheet.entries.map(entry => {
    mark = if entry.is_marked { " marked" } else { "" }
    "{entry.name} {samples.shape_text(entry.shape)}{mark}"
  })
}

fn totals(sheet: Sheet) -> (Int, Int) { (sheet.penalty, sheet.movement) }

const g = "G 320003 32---4 (13)"
const d = "D xx0232 ---243 (19)"
const c = "C x32010 -32-1- (14)"
const high_em = "Em xx2000 --2--- (12)"

test "a chord has one shape throughout, which can be strummed unless strumming is off" {
  strummed = sheet_of("G D Em C G D C")
  expect printed(strummed) == [g, d, high_em, c]
  expect strummed.places == [0, 1, 2, 3, 0, 1, 3] and strummed.capo == 0
  expect totals(strummed) == (104, 43)

  picked = sheet_of("G D Em C G D C", SheetOptions { strum: 0 })
  expect printed(picked) == [g, "D xx02x2 ---2-4 (31)", high_em, c]
  expect totals(picked) == (128, 30)
}

test "two names for one chord share an entry, which has the first" {
  sheet = sheet_of("C# F# Db Gb Ab")
  expect printed(sheet)
    == ["C# x43121 -43121 (25)", "F# xx4322 --4312 (23)", "Ab xx6544 --4312 (27)"]
  expect sheet.places == [0, 1, 0, 1, 2] and totals(sheet) == (123, 33)
  expect sheet_of("C C/C B#/Dbb C/E Cm C♯m D♭m").places == [0, 1, 1, 2, 3, 4, 4]
}

test "a song that repeats counts the way back to its start" {
  once = sheet_of("Em C G D")
  expect printed(once) == ["Em 022000 -23--- (8)", c, g, d] and totals(once) == (54, 20)

  again = sheet_of("Em C G D", SheetOptions { repeats: true })
  expect printed(again) == [high_em, c, g, d] and totals(again) == (58, 24)
}

test "the way back may slide across an open chord" {
  (repeats, moved) = each((false, 8), (true, 14))
  sheet = sheet_of("D G A", SheetOptions { repeats }, tuned([38, 45, 50, 54, 57, 62]))
  expect printed(sheet) == ["D 000000 ------ (0)", "G 555555 111111 (15)", "A 777777 111111 (19)"]
  expect sheet.movement == moved
}

test "the capo goes where the song is easiest" {
  sheet = sheet_of("Eb Ab Cm Bb", SheetOptions { highest_capo: 7 })
  expect sheet.capo == 3 and totals(sheet) == (59, 16)
  expect printed(sheet) == [
    "Eb x65040 -32-1- (14)",
    "Ab xx6544 --3211 (20)",
    "Cm x05540 --231- (12)",
    "Bb 650006 32---4 (13)",
  ]
}

test "a shape that can't be strummed doesn't use up a choice" {
  dadgad = tuned([38, 45, 50, 55, 57, 62])
  expect chart_for(dadgad).shapes("G", 1).map(frets) == ["xxx020"]

  sheet = sheet_of("D G", SheetOptions { choices: 1 }, dadgad)
  expect printed(sheet) == ["D 000204 ---1-4 (13)", "G 550450 23-14- (19)"]
  expect totals(sheet) == (32, 12)
}

test "a chord that can't be strummed is marked, and a capo that avoids that wins at any cost" {
  marked = sheet_of("F5 Em", SheetOptions { strum: 6 })
  expect printed(marked) == ["F5 xx3x11 --3-11 (33) marked", "Em 022000 -23--- (8)"]
  expect totals(marked) == (41, 5)

  raised = sheet_of("F5 Em", SheetOptions { strum: 6, highest_capo: 1 })
  expect printed(raised) == ["F5 08aa00 -134-- (25)", "Em 779987 113421 (40)"]
  expect raised.capo == 1 and totals(raised) == (65, 11)
}

test "a strum of more strings than there are marks every chord" {
  sheet = sheet_of("G D", SheetOptions { strum: each(7, Int.max_value()) })
  expect sheet.entries.map(entry => entry.is_marked) == [true, true]
  expect totals(sheet) == totals(sheet_of("G D", SheetOptions { strum: 0 }))
}

test "a song is refused for its first unknown name, or else if no capo can play it" {
  cramped = Guitar { ..standard(), reach: 1, last_fret: 2 }
  expect sheet_of("F#", guitar: cramped) fails :unplayable("F#")
  expect sheet_of("Em Gb F#", guitar: cramped) fails :unplayable("Gb")
  expect sheet_of("F# H Cx", guitar: cramped) fails :no_root("H")

  higher = SheetOptions { highest_capo: each(9, Int.max_value()) }
  sheet = sheet_of("F#", higher, cramped)
  expect sheet.capo == 1 and printed(sheet) == ["F# 20xx22 2---34 (39) marked"]
  expect sheet_of("Em F#", higher, cramped) fails :no_common_capo("F#")
  expect sheet_of("F# H", higher, cramped) fails :no_root("H")
}

test "an empty song gives an empty sheet, at the chart's capo" {
  (capo, repeats) = (each(0, 2), each(false, true))
  expect sheet_of("", SheetOptions { repeats, highest_capo: 9 }, Guitar { ..standard(), capo })
    == Sheet { capo, entries: [], places: [], penalty: 0, movement: 0 }
}

test "a jazz standard with 22 different chords gets its least cost" {
  sheet = sheet_of(
    "Fm7 Bbm7 Eb7 Abmaj7 Dbmaj7 Dm7 G7 Cmaj7 Cm7 Fm7 Bb7 Ebmaj7 Abmaj7 Am7 D7 Gmaj7 F#m7 B7 "
      + "Emaj7 Caug Fm7 Bbm7 Eb7 Abmaj7 Dbmaj7 Dbm7 Cm7 Bdim Bbm7 Eb7 Abmaj7 Gm7b5 C7",
    SheetOptions { repeats: true },
  )

  expect sheet.entries.size == 22 and sheet.penalty + 2 * sheet.movement == 1032
}

test "a pinned chord keeps its frets, and the rest are chosen around it" {
  pins: List<Pin> = [pin("Em", "022000")]
  once = sheet_of("G D Em C G D C", SheetOptions { pins })
  expect printed(once) == [g, d, "Em 022000 -23--- (8)", c] and totals(once) == (100, 46)

  again =
    sheet_of("G D Em C G D C", SheetOptions { repeats: true, pins: pins + [pin("G", "320033")] })
  expect totals(again) == (122, 48)
  expect printed(again) == [
    "G 320033 21--34 (15)",
    "D xx0232 ---143 (20)",
    "Em 022000 -12--- (8)",
    "C x32050 -21-4- (22)",
  ]
}

test "a pin may be far down its chord's list" {
  expect frets(chart_for(standard()).shapes("C", 29)[28]) == "8aa988"

  sheet = sheet_of("C G Am F", SheetOptions { choices: 1, pins: [pin("C", "8aa988")] })
  expect totals(sheet) == (77, 60)
  expect printed(sheet)
    == ["C 8aa988 134211 (32)", g, "Am x02210 --241- (14)", "F 133211 134211 (18)"]
}

test "a pin applies by any name, and the entry has the song's" {
  sheet = sheet_of("C#m A E B", SheetOptions { pins: [pin("Dbm", "x46654")] })
  expect totals(sheet) == (73, 35)
  expect printed(sheet) == [
    "C#m x46654 -13421 (26)",
    "A x02220 --123- (12)",
    "E 022100 -231-- (10)",
    "B x21402 -214-3 (25)",
  ]
}

test "the capo is chosen around a pin, and never reaches its frets" {
  options = SheetOptions { highest_capo: each(3, 15), pins: [pin("Ab", "466544")] }
  sheet = sheet_of("Eb Ab Cm Bb", options)
  expect sheet.capo == 3 and totals(sheet) == (59, 24)
  expect printed(sheet) == [
    "Eb x65040 -32-1- (14)",
    "Ab 466544 134211 (18)",
    "Cm x05540 --241- (14)",
    "Bb 650006 32---4 (13)",
  ]
}

test "a pin's frets count from the nut, and its open strings ring from the capo" {
  dadgad = Guitar { ..tuned([38, 45, 50, 55, 57, 62]), capo: 2 }
  sheet = sheet_of("E A B", SheetOptions { pins: [pin("A", "770670")] }, dadgad)
  expect printed(sheet) == ["E 006400 --31-- (12)", "A 770670 23-14- (19)", "B x04464 --1141 (18)"]
  expect sheet.capo == 2 and totals(sheet) == (49, 25)

  // Each of these is its chord at just one capo.
  for (name, shape, capo) in [("Em", "022000", 0), ("Fm", "033000", 1), ("Eb", "x65040", 3)] {
    options = SheetOptions { highest_capo: 9, pins: [pin(name, shape)] }
    expect sheet_of("Eb Ab Cm Bb {name}", options).capo == capo
  }
}

test "a pin for a chord that isn't in the song changes nothing, even if it can't be played" {
  pins: List<Pin> = [pin("F", each("133211", "xxxxxx", "1f1f1f")), pin("C/C", "x35553")]
  sheet = sheet_of("G D Em C G D C", SheetOptions { pins })
  expect sheet == sheet_of("G D Em C G D C")
  expect printed(sheet) == [g, d, high_em, c] and totals(sheet) == (104, 43)
}

test "pins are checked after the song's names, and before a chord is called unplayable" {
  short = SheetOptions { pins: [pin("Em", "02200")] }
  twice = SheetOptions { pins: [pin("C#m", "x46654"), pin("Dbm", "x46654")] }
  unknown = SheetOptions { pins: [pin("Hm", "022000")] }
  cramped = Guitar { ..standard(), reach: 1, last_fret: 2 }
  for (song, guitar) in [("G D", standard()), ("", standard()), ("F#", cramped)] {
    expect sheet_of(song, short, guitar) fails :wrong_size_pin("Em")
    expect sheet_of(song, twice, guitar) fails :repeated_pin("Dbm")
    expect sheet_of(song, unknown, guitar) fails :no_root("Hm")
  }

  expect sheet_of("G H", each(short, twice, unknown)) fails :no_root("H")
}

test "a pin that breaks a rule at every capo makes its chord unplayable" {
  (name, shape, fault) = each(
    ("C", "x32000", Fault.outside_note),
    ("C", "x32x10", :missing_note),
    ("C", "xxxxxx", :missing_note),
    ("C/E", "x32010", :bass_not_lowest),
    ("C7", "332313", :too_many_fingers),
    ("C", "x35010", :too_wide),
  )

  options = SheetOptions { strum: each(0, 4, 7), highest_capo: 5, pins: [pin(name, shape)] }
  expect sheet_of("G {name}", options) fails :unplayable_as_pinned(name, fault)
}

test "a pin is unplayable under the capo, behind it or past the end of the neck" {
  (capo, last_fret, fault) =
    each((4, 15, Fault.not_above_capo), (5, 15, :not_above_capo), (0, 5, :past_neck))
  guitar = Guitar { ..standard(), capo, last_fret }
  options = SheetOptions { pins: [pin("Ab", "466544")] }
  expect sheet_of("G# Ab", options, guitar) fails :unplayable_as_pinned("G#", fault)
}

test "a refusal names the song's first unplayable chord, whether or not it's pinned" {
  cramped = Guitar { ..standard(), reach: 1, last_fret: 2 }
  options = SheetOptions { pins: [pin("A", "x02221"), pin("Em", "022000")] }
  expect sheet_of("Em F# A", options, cramped) fails :unplayable("F#")
  expect sheet_of("Em A F#", options, cramped) fails :unplayable_as_pinned("A", _)
}

// The words that a song is refused with.
fn refusal_of(song: Str, options: SheetOptions, guitar: Guitar = standard()) -> Text {
  _ = sheet_of(song, options, guitar) catch problem { return "{problem}" }
  "it wasn't refused"
}

test "a refusal doesn't blame a chord that can be played at a higher capo" {
  eb = pin("Eb", "x65040")
  slipped = SheetOptions { highest_capo: 7, pins: [eb, pin("Ab", "466545")] }
  expect refusal_of("Eb Ab Cm Bb", slipped)
    == `"Ab" can't be played as it's pinned: a note is outside the chord`

  mended = sheet_of("Eb Ab Cm Bb", SheetOptions { ..slipped, pins: [eb, pin("Ab", "466544")] })
  expect mended.capo == 3 and totals(mended) == (59, 24)

  // F# needs capo 1 here, and no capo will do for the thirteenth.
  cramped = Guitar { ..standard(), reach: 1, last_fret: 2 }
  expect sheet_of("F# F13rootless", SheetOptions { highest_capo: 2 }, cramped) fails :unplayable(
    "F13rootless"
  )
}

test "a refusal says what's wrong with a pin, at the chart's capo" {
  (name, shape, capo, last_fret, reason) = each(
    ("C", "x3x0xx", 0, 15, "a required note is missing"),
    ("C", "x32000", 0, 15, "a note is outside the chord"),
    ("D/F#", "xx0232", 0, 15, "the bass isn't lowest"),
    ("Am/F#", "x02212", 0, 15, "the bass isn't lowest"),
    ("G", "325433", 0, 15, "it needs too many fingers"),
    ("C", "x32018", 0, 15, "it's wider than your reach"),
    ("Bm", "x24432", 2, 15, "a fret isn't above the capo"),
    ("C", "8aa988", 0, 9, "a fret is past the neck"),
  )

  options = SheetOptions { highest_capo: each(capo, 9), pins: [pin(name, shape)] }
  expect refusal_of(name, options, Guitar { ..standard(), capo, last_fret })
    == "\"{name}\" can't be played as it's pinned: {reason}"
}

test "a refusal says if each chord has a capo, and none suits them all" {
  options = SheetOptions { highest_capo: 7, pins: [pin("Eb", "x65040"), pin("Em", "022000")] }
  expect refusal_of(each("Eb Em", "Em Eb"), options)
    == `no one capo suits every chord, and "Eb" can't be played at the chart's capo`
}

test "a pin that can't be strummed is marked, and the other chords can still be strummed" {
  bass = sheet_of("G D/F# Em C", SheetOptions { pins: [pin("D/F#", "2x0232")] })
  expect printed(bass) == [g, "D/F# 2x0232 2--343 (35) marked", "Em 022000 -23--- (8)", c]
  expect totals(bass) == (70, 19)

  thin = sheet_of("E5 A D", SheetOptions { pins: [pin("E5", "022xxx")] })
  expect totals(thin) == (65, 8)
  expect printed(thin)
    == ["E5 022xxx -12--- (35) marked", "A x02220 --123- (12)", "D xx0232 ---132 (18)"]
}

test "a pin is marked exactly when its own frets can't be strummed" {
  (strum, mark) = each((4, " marked"), (0, ""))
  sheet = sheet_of("G D", SheetOptions { strum, pins: [pin("G", "3x0003")] })
  expect printed(sheet) == ["G 3x0003 2----3 (25){mark}", "D xx0232 ---131 (19)"]
  expect totals(sheet) == (44, 5)

  for strings in [4, 5] {
    options = SheetOptions { strum: strings, pins: [pin("D", "xx0232")] }
    expect sheet_of("D", options).entries[0].is_marked == (strings == 5)
  }
}

test "a capo isn't passed over because a pin can't be strummed" {
  // F5 has shapes that can be strummed at capo 1, and none at capo 0.
  options = SheetOptions { strum: 6, highest_capo: 1, pins: [pin("F5", "x8aaxx")] }
  sheet = sheet_of("F5", options)
  expect sheet.capo == 1 and printed(sheet) == ["F5 x8aaxx -134-- (45) marked"]
}

// A chord's candidates, taken from its whole list, and whether it's marked.
fn plain_candidates(guitar: Guitar, name: Str, options: SheetOptions) -> (List<Shape>, Bool) {
  all = chart_for(guitar).shapes(name, Int.max_value())
  possible = match pin_for(name, options) {
    some(its) => all.filter(shape => samples.stops(frets(shape)) == its.frets)
    none => all
  }

  strummed = possible.filter(shape => plain.can_strum(shape.strings, options.strum))
  listed = if strummed.is_empty() { possible } else { strummed }
  kept = listed.first_items(options.choices)
  shapes = kept.flat_map(one => exhaustive.allowed_shapes(guitar, samples.chord(name), one))
  (shapes, strummed.is_empty())
}

fn pin_for(name: Str, options: SheetOptions) -> Pin? {
  options.pins.first_where(one => samples.chord(one.name) == samples.chord(name))
}

fn capos_tried(guitar: Guitar, options: SheetOptions) -> List<Fret> {
  List
    .filled_by(guitar.last_fret + 1, capo => Fret(capo))
    .filter(capo => guitar.capo <= capo <= (options.highest_capo else guitar.capo))
}

fn has_none(guitar: Guitar, name: Str, options: SheetOptions) -> Bool {
  plain_candidates(guitar, name, options).0.is_empty()
}

// Checks what's blamed for a song that no capo can play.
fn expect_refusal(guitar: Guitar, song: [Text], options: SheetOptions) {
  chart = chart_for(guitar)
  hopeless = song.filter(name => {
    capos_tried(guitar, options).all(capo => has_none(Guitar { ..guitar, capo }, name, options))
  })

  name = hopeless.first() else {
    first = song.filter(one => has_none(guitar, one, options))[0]
    expect chart.sheet(song, options) fails :no_common_capo(first)
    return
  }

  its = pin_for(name, options) else {
    expect chart.sheet(song, options) fails :unplayable(name)
    return
  }

  reasons = exhaustive.all_faults(guitar, samples.chord(name), its.frets)
    .map(fault => "{Problem.unplayable_as_pinned(name, fault)}")
  expect reasons.has(refusal_of(song.join(" "), options, guitar))
}

// Compares a sheet with every choice of candidates at every capo. Each chord has just one name.
fn expect_best_sheet(guitar: Guitar, song: [Text], options: SheetOptions) {
  different = Set.of(song).keys()
  places: List<Size> = song.map(name => different.find(name) else panic("it's in the song"))

  var ranks = List<(Int, (Int, Int), Int)>()
  for capo in capos_tried(guitar, options) {
    all = different.map(name => plain_candidates(Guitar { ..guitar, capo }, name, options))
    if all.any(one => one.0.is_empty()) { continue }
    cost = exhaustive.least_song_cost(
      all.map(one => one.0),
      places,
      options.repeats,
      options.smoothness,
      [],
    )
    ranks.push((all.count(one => one.1), cost, capo))
  }

  chart = chart_for(guitar)
  (_, cost, capo) = ranks.min() else {
    expect_refusal(guitar, song, options)
    return
  }

  sheet = chart.sheet(song, options)
  expect sheet.capo == capo and sheet.places == places and chart.sheet(song, options) == sheet
  expect sheet.entries.map(entry => entry.name) == different
  for entry in sheet.entries {
    (shapes, is_marked) = plain_candidates(Guitar { ..guitar, capo }, entry.name, options)
    expect shapes.has(entry.shape) and entry.is_marked == is_marked
  }

  played = places.map(place => sheet.entries[place].shape)
  expect plain.song_cost(played, options.repeats, options.smoothness) == cost
  expect sheet.penalty == played.sum(shape => shape.penalty)
  expect sheet.movement == plain.song_movement(played, options.repeats)
}

type Sample = Int where 0 <= it < 4
type Samples = List<Sample> where it.size <= 8

// Returns a small instrument, and four chords to make songs from.
fn sample_guitar(picks: [Sample; 4]) -> (Guitar, List<Text>) {
  // Each comes with chords that its open strings sound, with or without a capo.
  tunings: List<(List<Pitch>, List<Text>)> = [
    ([38, 45, 50, 54, 57], ["D", "D5", "G", "E"]),
    ([40, 45, 50, 55, 59], ["Em", "G", "F5", "Am/F#"]),
    ([67, 60, 64, 69], ["Am7", "C", "Bb", "Bm"]),
    ([40, 47, 52], ["E5", "F#5", "A5/E", "C"]),
  ]

  [tuning, capo, frets_left, reach] = picks
  (pitches, known) = tunings[tuning]
  guitar = Guitar {
    tuning: pitches,
    capo: capo / 2,
    last_fret: 2 + 3 * frets_left,
    reach: reach + 1,
  }

  (guitar, known)
}

fn sample_options(guitar: Guitar, picks: [Sample; 4], repeats: Bool) -> SheetOptions {
  [choices, smoothness, strum, extra_capos] = picks
  SheetOptions {
    choices: 1 + choices,
    smoothness: [0, 1, 2, 1_000_000][smoothness],
    strum: [4, 0, 3, 5][strum],
    repeats,
    highest_capo: guitar.capo + extra_capos,
  }
}

test "no other capo or choice of candidates makes a better sheet" (
  picks: Samples,
  guitar_picks: [Sample; 4],
  option_picks: [Sample; 4],
  repeats: Bool,
) {
  set_time_limit(120s)
  (guitar, known) = sample_guitar(guitar_picks)
  options = sample_options(guitar, option_picks, repeats)
  expect_best_sheet(guitar, picks.map(pick => known[pick]), options)
}

test "no other capo or choice of candidates that keeps the pins makes a better sheet" (
  picks: Samples,
  guitar_picks: [Sample; 4],
  option_picks: [Sample; 4],
  repeats: Bool,
  pin_picks: [(Sample, u8)?; 4],
) {
  set_time_limit(120s)
  (guitar, known) = sample_guitar(guitar_picks)
  var options = sample_options(guitar, option_picks, repeats)

  // Each pin is from anywhere on its chord's list, at a capo that may or may not be tried.
  for at, name in known {
    (capo, place) = pin_picks[at] else continue
    all = chart_for(Guitar { ..guitar, capo: min(capo, 2) }).shapes(name, Int.max_value())
    if not all.is_empty() { options.pins.push(pin(name, frets(all[place % all.size]))) }
  }

  expect_best_sheet(guitar, picks.map(pick => known[pick]), options)
}

test "each of a chord's shapes can be pinned, whichever capo and strum it suits" {
  set_time_limit(120s)
  guitar = Guitar { ..tuned([50, 55, 59, 64]), last_fret: 7 }
  (name, strum) = (each("G", "F5", "Am/F#"), each(0, 3, 4))
  for shape in chart_for(Guitar { ..guitar, capo: each(0, 2) }).shapes(name, Int.max_value()) {
    expect_best_sheet(guitar, ["Em", name, "C", name], SheetOptions {
      choices: 2,
      strum,
      highest_capo: 3,
      pins: [pin(name, frets(shape))],
    })
  }
}

test "the right chord is blamed, in any order and whichever capos are tried" {
  // Em needs no capo, F5 needs capo 3, G is fine up to capo 2, C has a slip and Cmaj7 has no pin.
  guitar = Guitar { tuning: [50, 55, 59, 64], capo: each(0, 1), last_fret: 5, reach: 3 }
  pins: List<Pin> = [pin("Em", "2000"), pin("F5", "05xx"), pin("G", "5433"), pin("C", "2011")]
  options = SheetOptions { choices: 1, highest_capo: each(2, 3), pins }
  names: List<Text> = ["Em", "F5", "G", "C", "Cmaj7"]
  for first in names {
    for second in names {
      for third in names { expect_best_sheet(guitar, [first, second, third], options) }
    }
  }
}

// -1 is a muted string, and 0 is an open one.
type Place = Int where -1 <= it <= 7

test "any frets at all are either played, or refused for a true reason" (
  places: [Place; 5],
  guitar_picks: [Sample; 3],
) {
  set_time_limit(120s)
  [capo, frets_left, reach] = guitar_picks
  guitar = Guitar {
    tuning: [40, 45, 50, 55, 59],
    capo,
    last_fret: 4 + frets_left,
    reach: reach + 3,
  }

  written = places.map(place => if place < 0 { "x" } else { "{place}" }).join("")
  for name in ["Em", "G5", "Am/F#", "D13rootless/F#"] {
    expect_best_sheet(guitar, [name], SheetOptions {
      highest_capo: capo + 1,
      pins: [pin(name, written)],
    })
  }
}

test "at smoothness 0, movement decides between capos that are equally easy" {
  for first in ["C", "Db", "D", "Eb", "E", "F", "F#", "G", "Ab", "A", "Bb", "B"] {
    for song in [[first + "5", "Am"], [first + "7", "G5"]] {
      expect_best_sheet(tuned([50, 55, 59, 64]), song, SheetOptions {
        choices: 2,
        smoothness: 0,
        highest_capo: 5,
      })
    }
  }
}
