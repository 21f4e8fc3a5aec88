import ./sample_sheets { c, d, g, high_em, printed, sheet_of, totals }
import ./samples { chart_for, frets, standard, tuned }

test "a chord has one shape throughout, which can be strummed unless strumming is off" {
  strummed = sheet_of("G D Em C G D C")
  expect printed(strummed) == [g, d, high_em, c]
  expect strummed.places == [0, 1, 2, 3, 0, 1, 3] and strummed.capo == 0
  expect totals(strummed) == (104, 43)

  picked = sheet_of("G D Em C G D C", SheetOptions { strum: 0 })
  expect printed(picked) == [g, "D xx02x2 ---2-4 (31)", high_em, c]
  expect totals(picked) == (128, 30)
}

test "two names for one chord share an entry, which has the first" {
  sheet = sheet_of("C# F# Db Gb Ab")
  expect printed(sheet)
    == ["C# x43121 -43121 (25)", "F# xx4322 --4312 (23)", "Ab xx6544 --4312 (27)"]
  expect sheet.places == [0, 1, 0, 1, 2] and totals(sheet) == (123, 33)
  expect sheet_of("C C/C B#/Dbb C/E Cm C♯m D♭m").places == [0, 1, 1, 2, 3, 4, 4]
}

test "a song that repeats counts the way back to its start" {
  once = sheet_of("Em C G D")
  expect printed(once) == ["Em 022000 -23--- (8)", c, g, d] and totals(once) == (54, 20)

  again = sheet_of("Em C G D", SheetOptions { repeats: true })
  expect printed(again) == [high_em, c, g, d] and totals(again) == (58, 24)
}

test "the way back may slide across an open chord" {
  (repeats, moved) = each((false, 8), (true, 14))
  sheet = sheet_of("D G A", SheetOptions { repeats }, tuned([38, 45, 50, 54, 57, 62]))
  expect printed(sheet) == ["D 000000 ------ (0)", "G 555555 111111 (15)", "A 777777 111111 (19)"]
  expect sheet.movement == moved
}

test "the capo goes where the song is easiest" {
  sheet = sheet_of("Eb Ab Cm Bb", SheetOptions { highest_capo: 7 })
  expect sheet.capo == 3 and totals(sheet) == (59, 16)
  expect printed(sheet) == [
    "Eb x65040 -32-1- (14)",
    "Ab xx6544 --3211 (20)",
    "Cm x05540 --231- (12)",
    "Bb 650006 32---4 (13)",
  ]
}

test "at smoothness 0, a higher capo wins if it's as easy and has less movement" {
  low = sheet_of("C G Am", SheetOptions { smoothness: 0, highest_capo: 4 })
  expect low.capo == 0 and totals(low) == (38, 25)

  high = sheet_of("C G Am", SheetOptions { smoothness: 0, highest_capo: 5 })
  expect high.capo == 5 and totals(high) == (38, 16)
  expect printed(high) == ["C 870008 21---3 (12)", "G xx0787 ---132 (18)", "Am 077000 -12--- (8)"]
}

test "a shape that can't be strummed doesn't use up a choice" {
  dadgad = tuned([38, 45, 50, 55, 57, 62])
  expect chart_for(dadgad).shapes("G", 1).map(frets) == ["xxx020"]

  sheet = sheet_of("D G", SheetOptions { choices: 1 }, dadgad)
  expect printed(sheet) == ["D 000204 ---1-4 (13)", "G 550450 23-14- (19)"]
  expect totals(sheet) == (32, 12)
}

test "a chord that can't be strummed is marked, and a capo that avoids that wins at any cost" {
  marked = sheet_of("F5 Em", SheetOptions { strum: 6 })
  expect printed(marked) == ["F5 xx3x11 --3-11 (33) marked", "Em 022000 -23--- (8)"]
  expect totals(marked) == (41, 5)

  raised = sheet_of("F5 Em", SheetOptions { strum: 6, highest_capo: 1 })
  expect printed(raised) == ["F5 08aa00 -134-- (25)", "Em 779987 113421 (40)"]
  expect raised.capo == 1 and totals(raised) == (65, 11)
}

test "a strum of more strings than there are marks every chord" {
  sheet = sheet_of("G D", SheetOptions { strum: each(7, Int.max_value()) })
  expect sheet.entries.map(entry => entry.is_marked) == [true, true]
  expect totals(sheet) == totals(sheet_of("G D", SheetOptions { strum: 0 }))
}

test "an empty song gives an empty sheet, at the chart's capo" {
  (capo, repeats) = (each(0, 2), each(false, true))
  expect sheet_of("", SheetOptions { repeats, highest_capo: 9 }, Guitar { ..standard(), capo })
    == Sheet { capo, entries: [], places: [], penalty: 0, movement: 0 }
}

test "a jazz standard with 22 different chords gets its least cost" {
  sheet = sheet_of(
    "Fm7 Bbm7 Eb7 Abmaj7 Dbmaj7 Dm7 G7 Cmaj7 Cm7 Fm7 Bb7 Ebmaj7 Abmaj7 Am7 D7 Gmaj7 F#m7 B7 "
      + "Emaj7 Caug Fm7 Bbm7 Eb7 Abmaj7 Dbmaj7 Dbm7 Cm7 Bdim Bbm7 Eb7 Abmaj7 Gm7b5 C7",
    SheetOptions { repeats: true },
  )

  expect sheet.entries.size == 22 and sheet.penalty + 2 * sheet.movement == 1032
}
