// Gives progressions and sheets the other ways to finger each of a chord's shapes.

import ./fingering { Stop, allowed_fingerings, easiest_fingering, has_stops }
import ./names { Chord }
import ./ranking
import ./rules
import ./shape { Guitar, Shape, Touch }

// Whether a shape is a listed one, or else has its frets and another of their allowed fingerings.
pub spec fn is_fingering_of(listed: Shape, shape: Shape) -> Bool {
  shape == listed or any stops: List<Stop> {
    has_stops(listed.strings, stops)
      and easiest_fingering(stops) is some(easiest)
      and any other in allowed_fingerings(stops) {
        shape.strings == other.strings
          and shape.penalty == listed.penalty - easiest.effort + other.effort
      }
  }
}

// Whether a shape has a listed one's frets, and is at most 2 harder.
pub spec fn is_nearly_as_easy(listed: Shape, shape: Shape) -> Bool {
  shape.strings.size == listed.strings.size
    and not ranking.differ(shape.strings, listed.strings)
    and shape.penalty <= listed.penalty + 2
}

// Returns each of the listed shapes with each of its allowed fingerings, beginning with its own.
pub fn with_allowed_fingers(guitar: Guitar, chord: Chord, listed: [Shape]) -> List<Shape> {
  proved require every one in listed {
    rules.is_right(guitar, chord, one.strings) and ranking.is_scored(guitar, chord, one)
  }

  claim result.size >= listed.size
  claim every shape: Shape {
    result.has(shape) == any one in listed { is_fingering_of(one, shape) }
  }

  claim every shape in result {
    any one in listed { is_nearly_as_easy(one, shape) }
  }

  claim every shape in result {
    rules.is_right(guitar, chord, shape.strings)
      and ranking.is_scored_as_fingered(guitar, chord, shape)
  }

  var shapes = List<Shape>()
  for next in listed { shapes.append(refingerings(guitar, chord, next)) }
  shapes
}

fn refingerings(guitar: Guitar, chord: Chord, listed: Shape) -> List<Shape> {
  proved require rules.is_right(guitar, chord, listed.strings)
    and ranking.is_scored(guitar, chord, listed)

  claim result.size > 0
  claim every shape: Shape { result.has(shape) == is_fingering_of(listed, shape) }
  claim every shape in result { is_nearly_as_easy(listed, shape) }
  claim every shape in result {
    rules.is_right(guitar, chord, shape.strings)
      and ranking.is_scored_as_fingered(guitar, chord, shape)
  }

  stops = without_fingers(listed.strings)
  prove every same: List<Stop> {
    if has_stops(listed.strings, same) { same == stops }
  }

  allowed = allowed_fingerings(stops)

  // The listed shape has the first of them, and the rest of its penalty is for its frets.
  frets_penalty = listed.penalty - allowed[0].effort
  shapes = allowed.map(one => Shape { strings: one.strings, penalty: frets_penalty + one.effort })

  // So the check below never fails. It's cheap, and still guards a build that skips the proofs.
  prove every shape in shapes { rules.is_right(guitar, chord, shape.strings) } by {
    stays_right(guitar, chord, stops, listed.strings, shape.strings)
  }

  for shape in shapes {
    if not rules.passes_check(guitar, chord, shape.strings) { panic("a shape breaks the rules") }
  }

  shapes
}

fn without_fingers(strings: [Touch]) -> List<Stop> {
  claim has_stops(strings, result)

  strings.map(touch => match touch {
    :muted => Stop.muted
    :open => :open
    :pressed(press) => :fretted(press.fret)
  })
}

// Only the rule about fingers depends on which ones are used.
proof fn stays_right(guitar: Guitar, chord: Chord, stops: [Stop], from: [Touch], to: [Touch]) {
  require has_stops(from, stops), rules.is_right(guitar, chord, from)
  require has_stops(to, stops), rules.fits_four_fingers(to)

  claim rules.is_right(guitar, chord, to)

  prove every s in 0..stops.size {
    rules.pitch_of(guitar, to, s) == rules.pitch_of(guitar, from, s)
  }
}
