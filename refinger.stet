// Gives a progression the other ways to finger each of a chord's shapes.

import ./fingering { Stop, allowed_fingerings, easiest_fingering, has_stops }
import ./names { Chord }
import ./ranking
import ./rules
import ./shape { Guitar, Shape, Touch }

// Returns each of the listed shapes with each of its allowed fingerings, beginning with its own.
pub fn with_allowed_fingers(guitar: Guitar, chord: Chord, listed: [Shape]) -> List<Shape> {
  var shapes = List<Shape>()
  for shape in listed { shapes.append(refingerings(guitar, chord, shape)) }

  shapes
}

fn refingerings(guitar: Guitar, chord: Chord, listed: Shape) -> List<Shape> {
  allowed = allowed_fingerings(without_fingers(listed.strings))

  // The listed shape has the first of them, and the rest of its penalty is for its frets.
  frets_penalty = listed.penalty - allowed[0].effort
  shapes = allowed.map(one => Shape { strings: one.strings, penalty: frets_penalty + one.effort })

  for shape in shapes {
    if not rules.passes_check(guitar, chord, shape.strings) { panic("a shape breaks the rules") }
  }

  shapes
}

fn without_fingers(strings: [Touch]) -> List<Stop> {
  claim has_stops(strings, result)

  strings.map(touch => match touch {
    :muted => Stop.muted
    :open => :open
    :pressed(press) => :fretted(press.fret)
  })
}
