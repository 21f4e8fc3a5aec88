import ./samples { chord, pin, spellings, standard, stops }

fn read(pins: [Pin]) -> Pinned { read_pins(standard(), spellings(), pins) }

test "a pin is for the same chord by any name, and for no other" {
  pinned = read([pin("Dbm", "x46654"), pin("C/C", "x35553")])
  expect pinned.get(chord("C#m")) == stops("x46654")
  expect pinned.get(chord("B#/Dbb")) == stops("x35553")
  expect not pinned.has(chord(each("C", "C#", "C#m7", "C#m/C#")))
}

test "a pin is refused for its name, its number of strings or being a chord's second" {
  expect read([pin("Hm", "022000")]) fails :no_root("Hm")
  expect read([pin("Emin", "022000")]) fails :unknown_type("Emin")
  expect read([pin("Em", each("", "02200", "0220000"))]) fails :wrong_size_pin("Em")
  expect read([
    pin("C#m", "x46654"),
    pin("G", "320003"),
    pin("Dbm", each("x46654", "9bb999")),
  ]) fails :repeated_pin("Dbm")
}

test "the first pin that's at fault is refused, for the first thing that's wrong with it" {
  (good, short, unknown) = (pin("G", "320003"), pin("Em", "02200"), pin("Hm", "02200"))
  expect read([good, short, unknown, good]) fails :wrong_size_pin("Em")
  expect read([good, unknown, short, good]) fails :no_root("Hm")
  expect read([good, good, short, unknown]) fails :repeated_pin("G")
  expect read([good, pin("G", "32000")]) fails :wrong_size_pin("G")
}
