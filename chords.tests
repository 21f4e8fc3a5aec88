import ./samples { frets, spellings, standard }

test "a chart gives ranked shapes with their fingers" {
  shapes = Chart(standard(), spellings()).shapes("C", 2)
  expect shapes.map(frets) == ["x32010", "x32013"]
  expect shapes[0].strings == samples.strings("x32010", "-32-1-")
}

test "bad spellings and bad names are refused, with a reason" {
  expect Chart(standard(), spellings() + spellings()) fails :repeated_suffix("")
  expect Chart(standard(), spellings()).shapes("Cdim", 1) fails :unknown_type("Cdim")
  expect describe(:unknown_type("Cdim")) == `"Cdim" isn't a known type of chord`
}

test "every type can be played on every root in standard tuning" {
  chart = Chart(standard(), spellings())
  for root in ["C", "Db", "D", "Eb", "E", "F", "F#", "G", "Ab", "A", "Bb", "B"] {
    for spelling in spellings() { expect chart.shapes(root + spelling.suffix, 3).size == 3 }
  }
}
