// What a set of frets costs, and what it means to offer the best. The search is proved against it.
// It takes the fingers' effort from fingering.stet. The rest has its own code and numbers, so a
// weight has to be changed here, in search.stet and in plain.tests.

import ./fingering { Stop, allowed_fingerings, easiest_fingering, has_stops, stop_of }
import ./names { Chord }
import ./rules
import ./shape { Guitar, Shape, Touch }

// Whether a shape has the fingers that `easiest_fingering` gives its frets, and the right penalty.
pub spec fn is_scored(guitar: Guitar, chord: Chord, shape: Shape) -> Bool {
  any stops: List<Stop> {
    has_stops(shape.strings, stops)
      and easiest_fingering(stops) is some(fingering)
      and shape.strings == fingering.strings
      and shape.penalty == fingering.effort + frets_penalty(guitar, chord, stops)
  }
}

// Whether a shape has one of its frets' allowed fingerings, and the right penalty for that one.
pub spec fn is_scored_as_fingered(guitar: Guitar, chord: Chord, shape: Shape) -> Bool {
  any stops: List<Stop> {
    has_stops(shape.strings, stops) and any fingering in allowed_fingerings(stops) {
      shape.strings == fingering.strings
        and shape.penalty == fingering.effort + frets_penalty(guitar, chord, stops)
    }
  }
}

// Whether a set of frets, with the fingers that it would be given, has at least this penalty.
pub spec fn costs_at_least(guitar: Guitar, chord: Chord, stops: List<Stop>, penalty: Int) -> Bool {
  if easiest_fingering(stops) is some(fingering) {
    penalty <= fingering.effort + frets_penalty(guitar, chord, stops)
  }
}

// Whether a list has every playable set of frets that suits `strum`, or else is full of shapes that
// are no worse.
pub spec fn are_best(
  guitar: Guitar,
  chord: Chord,
  strum: Int,
  shapes: [Shape],
  limit: Int,
) -> Bool {
  every stops: List<Stop> {
    if can_play_frets(guitar, chord, strum, stops) {
      (any shape in shapes { has_stops(shape.strings, stops) })
        or (shapes.size == limit
          and every shape in shapes { costs_at_least(guitar, chord, stops, shape.penalty) })
    }
  }
}

// Whether no two shapes have the same frets.
pub spec fn are_distinct(shapes: [Shape]) -> Bool {
  every i in 0..shapes.size {
    every j in 0..shapes.size { i == j or differ(shapes[i].strings, shapes[j].strings) }
  }
}

pub spec fn differ(a: [Touch], b: [Touch]) -> Bool {
  any s in 0..min(a.size, b.size) { stop_of(a[s]) != stop_of(b[s]) }
}

// Whether a set of frets meets the rules with any fingers at all.
pub spec fn can_play_frets(guitar: Guitar, chord: Chord, strum: Int, stops: [Stop]) -> Bool {
  any strings: List<Touch> {
    has_stops(strings, stops)
      and rules.is_right(guitar, chord, strings)
      and rules.suits_strum(strings, strum)
  }
}

// However the best are ranked, a chord that can be played has one.
pub proof fn playable_is_offered(
  guitar: Guitar,
  chord: Chord,
  strum: Int,
  shapes: [Shape],
  limit: Int,
) {
  require are_best(guitar, chord, strum, shapes, limit), limit >= 1

  claim every strings: List<Touch> {
    if rules.is_right(guitar, chord, strings) and rules.suits_strum(strings, strum) {
      shapes.size > 0
    }
  } by {
    has_a_shape(guitar, chord, strum, shapes, limit, strings, strings.map(stop_of))
  }
}

proof fn has_a_shape(
  guitar: Guitar,
  chord: Chord,
  strum: Int,
  shapes: [Shape],
  limit: Int,
  strings: List<Touch>,
  stops: List<Stop>,
) {
  require are_best(guitar, chord, strum, shapes, limit), limit >= 1
  require has_stops(strings, stops), rules.is_right(guitar, chord, strings)
  require rules.suits_strum(strings, strum)

  claim shapes.size > 0
}

// The part of the penalty that's the same whichever fingers are used.
pub spec fn frets_penalty(guitar: Guitar, chord: Chord, stops: [Stop]) -> Int {
  muting_penalty(stops)
    + hand_penalty(guitar, stops)
    + omitted_notes(guitar, chord, stops)
    + if is_inverted(guitar, chord, stops) { 12 } else { 0 }
}

// Muted strings cost 2, 4, 6 and so on below those that sound, 9 each above them and 15 between.
pub spec fn muting_penalty(stops: [Stop]) -> Int {
  below = muted_at_start(stops)
  if below == stops.size { return below * (below + 1) }
  above = muted_at_end(stops)
  between = stops.count(stop => stop is :muted) - below - above
  below * (below + 1) + 9 * above + 15 * between
}

// Each fret from the capo to the furthest finger costs 2, and each past three that's covered, 3.
pub spec fn hand_penalty(guitar: Guitar, stops: [Stop]) -> Int {
  (low, high) = fret_range(stops) else return 0
  2 * (high - guitar.capo) + 3 * max(high - low + 1 - 3, 0)
}

pub spec fn omitted_notes(guitar: Guitar, chord: Chord, stops: [Stop]) -> Int {
  range_list(0, 12).count(note => is_spelled(chord, note) and not sounds(guitar, stops, note))
}

// Whether the lowest note is neither the named bass nor, if none was named, the root.
pub spec fn is_inverted(guitar: Guitar, chord: Chord, stops: [Stop]) -> Bool {
  lowest_pitch(guitar, stops) is some(pitch) and pitch % 12 != (chord.bass else chord.root)
}

pub spec fn is_required(chord: Chord, note: Int) -> Bool {
  any interval in chord.spelling.required { (chord.root + interval) % 12 == note }
}

pub spec fn is_spelled(chord: Chord, note: Int) -> Bool {
  is_required(chord, note)
    or any interval in chord.spelling.optional { (chord.root + interval) % 12 == note }
}

pub spec fn sounds(guitar: Guitar, stops: [Stop], note: Int) -> Bool {
  any s in 0..stops.size {
    stops[s] is not :muted and pitch_on(guitar, s, stops[s]) % 12 == note
  }
}

pub spec fn pitch_on(guitar: Guitar, s: Int, stop: Stop) -> Int {
  (guitar.tuning.get(s) else 0) + if stop is :fretted(fret) { fret } else { guitar.capo }
}

pub spec fn lowest_pitch(guitar: Guitar, stops: [Stop]) -> Int? {
  claim every s in 0..stops.size {
    stops[s] is :muted or (result is some(lowest) and lowest <= pitch_on(guitar, s, stops[s]))
  }

  claim if result is some(lowest) {
    any s in 0..stops.size {
      stops[s] is not :muted and lowest == pitch_on(guitar, s, stops[s])
    }
  }

  last = try stops.last()
  earlier = lowest_pitch(guitar, stops[..stops.size - 1])
  if last is :muted { return earlier }
  pitch = pitch_on(guitar, stops.size - 1, last)
  min(earlier else pitch, pitch)
}

// The lowest and the highest fret that's pressed.
pub spec fn fret_range(stops: [Stop]) -> (Int, Int)? {
  claim every stop in stops {
    if stop is :fretted(fret) { result is some((low, high)) and low <= fret <= high }
  }

  claim if result is some((low, high)) {
    (any stop in stops { stop is :fretted(fret) and fret == low })
      and any stop in stops { stop is :fretted(fret) and fret == high }
  }

  last = try stops.last()
  earlier = fret_range(stops[..stops.size - 1])
  :fretted(fret) = last else return earlier
  (low, high) = earlier else return (fret, fret)
  (min(low, fret), max(high, fret))
}

pub spec fn muted_at_start(stops: [Stop]) -> Int {
  stops.find_where(stop => stop is not :muted) else stops.size
}

pub spec fn muted_at_end(stops: [Stop]) -> Int {
  claim 0 <= result <= stops.size

  if stops.last() is some(:muted) { 1 + muted_at_end(stops[..stops.size - 1]) } else { 0 }
}
