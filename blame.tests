import ./problem { Fault }
import ./sample_sheets { printed, refusal_of, sheet_of, totals }
import ./samples { pin, standard }

const cramped = Guitar { ..standard(), reach: 1, last_fret: 2 }

test "a song is refused for its first unknown name, or else if no capo can play it" {
  expect sheet_of("F#", guitar: cramped) fails :unplayable("F#")
  expect sheet_of("Em Gb F#", guitar: cramped) fails :unplayable("Gb")
  expect sheet_of("F# H Cx", guitar: cramped) fails :no_root("H")

  higher = SheetOptions { highest_capo: each(9, Int.max_value()) }
  sheet = sheet_of("F#", higher, cramped)
  expect sheet.capo == 1 and printed(sheet) == ["F# 20xx22 2---34 (39) marked"]
  expect sheet_of("Em F#", higher, cramped) fails :no_common_capo("F#")
  expect sheet_of("F# H", higher, cramped) fails :no_root("H")
}

test "pins are checked after the song's names, and before a chord is called unplayable" {
  short = SheetOptions { pins: [pin("Em", "02200")] }
  twice = SheetOptions { pins: [pin("C#m", "x46654"), pin("Dbm", "x46654")] }
  unknown = SheetOptions { pins: [pin("Hm", "022000")] }
  for (song, guitar) in [("G D", standard()), ("", standard()), ("F#", cramped)] {
    expect sheet_of(song, short, guitar) fails :wrong_size_pin("Em")
    expect sheet_of(song, twice, guitar) fails :repeated_pin("Dbm")
    expect sheet_of(song, unknown, guitar) fails :no_root("Hm")
  }

  expect sheet_of("G H", each(short, twice, unknown)) fails :no_root("H")
}

test "a refusal names the song's first unplayable chord, whether or not it's pinned" {
  options = SheetOptions { pins: [pin("A", "x02221"), pin("Em", "022000")] }
  expect sheet_of("Em F# A", options, cramped) fails :unplayable("F#")
  expect sheet_of("Em A F#", options, cramped) fails :unplayable_as_pinned("A", _)
}

test "a refusal doesn't blame a chord that can be played at a higher capo" {
  eb = pin("Eb", "x65040")
  slipped = SheetOptions { highest_capo: 7, pins: [eb, pin("Ab", "466545")] }
  expect refusal_of("Eb Ab Cm Bb", slipped)
    == `"Ab" can't be played as it's pinned: a note is outside the chord`

  mended = sheet_of("Eb Ab Cm Bb", SheetOptions { ..slipped, pins: [eb, pin("Ab", "466544")] })
  expect mended.capo == 3 and totals(mended) == (59, 24)

  // F# needs capo 1 here, and no capo will do for the thirteenth.
  expect sheet_of("F# F13rootless", SheetOptions { highest_capo: 2 }, cramped) fails :unplayable(
    "F13rootless"
  )
}

test "a refusal says what's wrong with a pin, at the chart's capo" {
  (name, shape, capo, last_fret, reason) = each(
    ("C", "x3x0xx", 0, 15, "a required note is missing"),
    ("C", "x32x10", 0, 15, "a required note is missing"),
    ("C", "xxxxxx", 0, 15, "a required note is missing"),
    ("C", "x32000", 0, 15, "a note is outside the chord"),
    ("C/E", "x32010", 0, 15, "the bass isn't lowest"),
    ("D/F#", "xx0232", 0, 15, "the bass isn't lowest"),
    ("Am/F#", "x02212", 0, 15, "the bass isn't lowest"),
    ("C7", "332313", 0, 15, "it needs too many fingers"),
    ("G", "325433", 0, 15, "it needs too many fingers"),
    ("C", "x35010", 0, 15, "it's wider than your reach"),
    ("C", "x32018", 0, 15, "it's wider than your reach"),
    ("Bm", "x24432", 2, 15, "a fret isn't above the capo"),
    ("Ab", "466544", 4, 15, "a fret isn't above the capo"),
    ("Ab", "466544", 5, 15, "a fret isn't above the capo"),
    ("Ab", "466544", 0, 5, "a fret is past the neck"),
    ("C", "8aa988", 0, 9, "a fret is past the neck"),
  )

  guitar = Guitar { ..standard(), capo, last_fret }
  for highest_capo in [capo, 5, 9] {
    for strum in [0, 4, 7] {
      options = SheetOptions { strum, highest_capo, pins: [pin(name, shape)] }
      for song in [Text(name), "G {name}"] {
        expect refusal_of(song, options, guitar)
          == "\"{name}\" can't be played as it's pinned: {reason}"
      }
    }
  }
}

test "a pin that's meant for a capo that isn't tried is judged at the chart's" {
  options = SheetOptions { highest_capo: 3, pins: [pin("Eb", "x65040")] }
  sheet = sheet_of("Eb", options)
  expect sheet.capo == 3 and printed(sheet) == ["Eb x65040 -32-1- (14)"]
  expect sheet_of("Eb", SheetOptions { ..options, highest_capo: 2 }) fails :unplayable_as_pinned(
    "Eb",
    :missing_note,
  )
}

// Any true reason would keep the rules. This is here so that the choice doesn't change unnoticed.
test "a pin with several faults is refused for the capo, then the neck, and then the reach" {
  (shape, fault) =
    each(("x2555c", Fault.not_above_capo), ("x3555c", :past_neck), ("x35558", :too_wide))
  guitar = Guitar { ..standard(), capo: 2, last_fret: 9 }
  expect sheet_of(
    "C",
    SheetOptions { pins: [pin("C", shape)] },
    guitar,
  ) fails :unplayable_as_pinned("C", fault)
}

test "a pinned chord is blamed by the name that the song first gave it" {
  options = SheetOptions { pins: [pin("Ab", "466544")] }
  expect sheet_of("G# Ab", options, Guitar { ..standard(), capo: 4 }) fails :unplayable_as_pinned(
    "G#",
    :not_above_capo,
  )
}

test "a refusal says if each chord has a capo, and none suits them all" {
  options = SheetOptions { highest_capo: 7, pins: [pin("Eb", "x65040"), pin("Em", "022000")] }
  expect refusal_of(each("Eb Em", "Em Eb"), options)
    == `no one capo suits every chord, and "Eb" can't be played at the chart's capo`
}
