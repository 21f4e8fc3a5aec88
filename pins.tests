import ./chords { Chart, SheetOptions }
import ./sample_sheets { c, d, g, high_em, printed, sheet_of, totals }
import ./samples { chart_for, chord, frets, pin, spellings, standard, stops, tuned }

fn read(pins: [Pin]) -> Pinned { read_pins(standard(), spellings(), pins) }

test "a pin is for the same chord by any name, and for no other" {
  pinned = read([pin("Dbm", "x46654"), pin("C/C", "x35553")])
  expect pinned.get(chord("C#m")) == stops("x46654")
  expect pinned.get(chord("B#/Dbb")) == stops("x35553")
  expect not pinned.has(chord(each("C", "C#", "C#m7", "C#m/C#")))
}

test "a pin is refused for its name, its number of strings or being a chord's second" {
  expect read([pin("Hm", "022000")]) fails :no_root("Hm")
  expect read([pin("Emin", "022000")]) fails :unknown_type("Emin")
  expect read([pin("Em", each("", "02200", "0220000"))]) fails :wrong_size_pin("Em")
  expect read([
    pin("C#m", "x46654"),
    pin("G", "320003"),
    pin("Dbm", each("x46654", "9bb999")),
  ]) fails :repeated_pin("Dbm")
}

test "the first pin that's at fault is refused, for the first thing that's wrong with it" {
  (good, short, unknown) = (pin("G", "320003"), pin("Em", "02200"), pin("Hm", "02200"))
  expect read([good, short, unknown, good]) fails :wrong_size_pin("Em")
  expect read([good, unknown, short, good]) fails :no_root("Hm")
  expect read([good, good, short, unknown]) fails :repeated_pin("G")
  expect read([good, pin("G", "32000")]) fails :wrong_size_pin("G")
}

test "a pinned chord keeps its frets, and the rest are chosen around it" {
  pins: List<Pin> = [pin("Em", "022000")]
  once = sheet_of("G D Em C G D C", SheetOptions { pins })
  expect printed(once) == [g, d, "Em 022000 -23--- (8)", c] and totals(once) == (100, 46)

  again =
    sheet_of("G D Em C G D C", SheetOptions { repeats: true, pins: pins + [pin("G", "320033")] })
  expect totals(again) == (122, 48)
  expect printed(again) == [
    "G 320033 21--34 (15)",
    "D xx0232 ---143 (20)",
    "Em 022000 -12--- (8)",
    "C x32050 -21-4- (22)",
  ]
}

test "a pin may be far down its chord's list" {
  expect frets(chart_for(standard()).shapes("C", 29)[28]) == "8aa988"

  sheet = sheet_of("C G Am F", SheetOptions { choices: 1, pins: [pin("C", "8aa988")] })
  expect totals(sheet) == (77, 60)
  expect printed(sheet)
    == ["C 8aa988 134211 (32)", g, "Am x02210 --241- (14)", "F 133211 134211 (18)"]
}

test "a pin applies by any name, and the entry has the song's" {
  sheet = sheet_of("C#m A E B", SheetOptions { pins: [pin("Dbm", "x46654")] })
  expect totals(sheet) == (73, 35)
  expect printed(sheet) == [
    "C#m x46654 -13421 (26)",
    "A x02220 --123- (12)",
    "E 022100 -231-- (10)",
    "B x21402 -214-3 (25)",
  ]
}

test "two types with the same notes are two chords, and each may have a pin" {
  maj = Spelling { suffix: "maj", required: [0, 4, 7], optional: [] }
  options = SheetOptions { pins: [pin("C", "x32010"), pin("Cmaj", "x35553")] }
  sheet = Chart(standard(), spellings() + [maj]).sheet(["C", "Cmaj", "C"], options)
  expect printed(sheet) == [c, "Cmaj x35553 -12341 (27)"]
  expect sheet.places == [0, 1, 0] and totals(sheet) == (55, 36)
}

test "a pin may leave out the root if that's optional, but not a note that's also required" {
  chart = Chart(standard(), [
    Spelling { suffix: "9", required: [4, 10, 14], optional: [0, 7] },
    Spelling { suffix: "", required: [0, 4, 7], optional: [7] },
  ])

  options = SheetOptions { pins: [pin("C9", "xx2333"), pin("C", "x32x10")] }
  expect printed(chart.sheet(["C9"], options)) == ["C9 xx2333 --1234 (34)"]
  expect sheet_of("C9", options) fails :unplayable_as_pinned("C9", :missing_note)
  expect chart.sheet(["C"], options) fails :unplayable_as_pinned("C", :missing_note)
}

test "the capo is chosen around a pin, and never reaches its frets" {
  options = SheetOptions { highest_capo: each(3, 15), pins: [pin("Ab", "466544")] }
  sheet = sheet_of("Eb Ab Cm Bb", options)
  expect sheet.capo == 3 and totals(sheet) == (59, 24)
  expect printed(sheet) == [
    "Eb x65040 -32-1- (14)",
    "Ab 466544 134211 (18)",
    "Cm x05540 --241- (14)",
    "Bb 650006 32---4 (13)",
  ]
}

test "a pin's frets count from the nut, and its open strings ring from the capo" {
  dadgad = Guitar { ..tuned([38, 45, 50, 55, 57, 62]), capo: 2 }
  sheet = sheet_of("E A B", SheetOptions { pins: [pin("A", "770670")] }, dadgad)
  expect printed(sheet) == ["E 006400 --31-- (12)", "A 770670 23-14- (19)", "B x04464 --1141 (18)"]
  expect sheet.capo == 2 and totals(sheet) == (49, 25)

  // Each of these is its chord at just one capo.
  for (name, shape, capo) in [("Em", "022000", 0), ("Fm", "033000", 1), ("Eb", "x65040", 3)] {
    options = SheetOptions { highest_capo: 9, pins: [pin(name, shape)] }
    expect sheet_of("Eb Ab Cm Bb {name}", options).capo == capo
  }
}

test "a pin for a chord that isn't in the song changes nothing, even if it can't be played" {
  pins: List<Pin> = [pin("F", each("133211", "xxxxxx", "1f1f1f")), pin("C/C", "x35553")]
  sheet = sheet_of("G D Em C G D C", SheetOptions { pins })
  expect sheet == sheet_of("G D Em C G D C")
  expect printed(sheet) == [g, d, high_em, c] and totals(sheet) == (104, 43)
}

test "a pin that can't be strummed is marked, and the other chords can still be strummed" {
  bass = sheet_of("G D/F# Em C", SheetOptions { pins: [pin("D/F#", "2x0232")] })
  expect printed(bass) == [g, "D/F# 2x0232 2--343 (35) marked", "Em 022000 -23--- (8)", c]
  expect totals(bass) == (70, 19)

  thin = sheet_of("E5 A D", SheetOptions { pins: [pin("E5", "022xxx")] })
  expect totals(thin) == (65, 8)
  expect printed(thin)
    == ["E5 022xxx -12--- (35) marked", "A x02220 --123- (12)", "D xx0232 ---132 (18)"]
}

test "a pin is marked exactly when its own frets can't be strummed" {
  (strum, mark) = each((4, " marked"), (0, ""))
  sheet = sheet_of("G D", SheetOptions { strum, pins: [pin("G", "3x0003")] })
  expect printed(sheet) == ["G 3x0003 2----3 (25){mark}", "D xx0232 ---131 (19)"]
  expect totals(sheet) == (44, 5)

  for strings in [4, 5] {
    options = SheetOptions { strum: strings, pins: [pin("D", "xx0232")] }
    expect sheet_of("D", options).entries[0].is_marked == (strings == 5)
  }
}

test "a capo isn't passed over because a pin can't be strummed" {
  // F5 has shapes that can be strummed at capo 1, and none at capo 0.
  options = SheetOptions { strum: 6, highest_capo: 1, pins: [pin("F5", "x8aaxx")] }
  sheet = sheet_of("F5", options)
  expect sheet.capo == 1 and printed(sheet) == ["F5 x8aaxx -134-- (45) marked"]
}
