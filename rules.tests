import ./samples { chord, standard, strings, tuned }

fn passes(name: Str, frets: Str, fingers: Str) -> Bool {
  passes_check(standard(), chord(name), strings(frets, fingers))
}

test "shapes from a chord book pass" {
  expect passes("C", "x32010", "-32-1-")
  expect passes("F", "133211", "134211")
  expect passes("C7", "x32310", "-3241-")
  expect passes("D/F#", "200232", "1--243")
  expect passes("Am/F#", "2x2210", "2-341-")
}

test "a missing note or a wrong one doesn't pass" {
  expect not passes("C", "x32x10", "-32-1-")
  expect not passes("C", "x32000", "-32---")
  expect not passes("C", "xxxxxx", "------")
  expect not passes("C", "x3201", "-32-1")
}

test "the bass is the lowest pitch, and not the first string" {
  expect not passes("C/E", "x32010", "-32-1-")

  ukulele = tuned([67, 60, 64, 69])
  expect passes_check(ukulele, chord("C/C"), strings("0003", "---3"))
  expect not passes_check(ukulele, chord("C/G"), strings("0003", "---3"))
}

test "a bass from outside the chord isn't doubled higher up" {
  expect passes("Am/G", "302210", "4-231-")
  expect not passes("Am/G", "302010", "3-2-1-")
}

test "a finger can't be on two frets, pass another, or lie over an open or a muted string" {
  expect not passes("C", "x32010", "-22-1-")
  expect not passes("C", "x32010", "-23-1-")
  expect not passes("G", "320003", "21---2")
  expect not passes("F", "1x3211", "1-3211")
  expect not passes("D7", "xx0212", "---212")
}

test "a shape stays within the reach, above the capo and on the neck" {
  c = strings("x32010", "-32-1-")
  expect passes_check(Guitar { ..standard(), reach: 3, last_fret: 3 }, chord("C"), c)
  expect not passes_check(Guitar { ..standard(), reach: 2 }, chord("C"), c)
  expect not passes_check(Guitar { ..standard(), last_fret: 2 }, chord("C"), c)

  capoed = Guitar { ..standard(), capo: 2 }
  expect passes_check(capoed, chord("D"), strings("x54030", "-32-1-"))
  expect not passes_check(capoed, chord("D"), strings("x54230", "-4312-"))
}
