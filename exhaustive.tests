// Finds a shape's fingerings by trying every finger on every string, and a song's cost by trying
// every choice of shapes.

import ./fingering { Stop }
import ./names { Chord, Spelling }
import ./plain
import ./problem { Fault }
import ./rules { passes_check }
import ./samples
import ./shape { Guitar, Press, Shape, Touch }

// Every way of handing out the fingers that meets the rules, whatever the notes are.
pub fn all_fingerings(stops: [Stop], done: [Touch]) -> List<List<Touch>> {
  if done.size == stops.size {
    return if fits_hand(done) { [copy done] } else { [] }
  }

  touches: List<Touch> = match stops[done.size] {
    :muted => [:muted]
    :open => [:open]
    :fretted(fret) => [1, 2, 3, 4].map(finger => Touch.pressed(Press { fret, finger }))
  }

  touches.flat_map(touch => all_fingerings(stops, done + [touch]))
}

fn fits_hand(strings: [Touch]) -> Bool {
  any_notes = Spelling { suffix: "", required: [], optional: List.filled_by(12, i => i) }
  guitar = Guitar { ..samples.tuned(List.filled(strings.size, 40)), reach: 15 }
  passes_check(guitar, Chord { root: 0, spelling: any_notes, bass: none }, strings)
}

// On one fret, a higher-numbered finger is never nearer the thumb's side.
pub fn is_in_order(strings: [Touch]) -> Bool {
  presses = strings.filter_map(touch => if touch is :pressed(press) { press } else { none })
  presses.sorted_by(press => press.fret).map(press => press.finger).is_sorted()
}

// The fingerings that don't cross, and are at most 2 harder than the easiest that doesn't.
pub fn keep_allowed(all: [List<Touch>]) -> List<List<Touch>> {
  in_order = all.filter(is_in_order)
  least = in_order.map(plain.effort).min() else return []
  in_order.filter(strings => plain.effort(strings) <= least + 2)
}

// Each way that a progression or a sheet may play a shape's frets.
pub fn allowed_shapes(guitar: Guitar, chord: Chord, listed: Shape) -> List<Shape> {
  stops = listed.strings.map(touch => match touch {
    :muted => Stop.muted
    :open => :open
    :pressed(press) => :fretted(press.fret)
  })

  keep_allowed(all_fingerings(stops, []))
    .map(strings => Shape { strings, penalty: plain.penalty(guitar, chord, strings) })
}

// Each thing that's wrong with a set of frets.
pub fn all_faults(guitar: Guitar, chord: Chord, stops: [Stop]) -> List<Fault> {
  var pitches = List<Int>(), frets = List<Int>()
  for s, stop in stops {
    if stop is :open { pitches.push(guitar.tuning[s] + guitar.capo) }
    if stop is :fretted(fret) {
      pitches.push(guitar.tuning[s] + fret)
      frets.push(fret)
    }
  }

  required = chord.spelling.required.map(i => (chord.root + i) % 12)
  spelled = required + chord.spelling.optional.map(i => (chord.root + i) % 12)
  bass = if pitches.min() is some(lowest) and chord.bass is some(note) and lowest % 12 == note {
    lowest
  } else {
    -1
  }

  Fault.all.filter(fault => match fault {
    :missing_note => not required.all(note => pitches.any(pitch => pitch % 12 == note))
    :outside_note => pitches.any(pitch => pitch != bass and not spelled.has(pitch % 12))
    :bass_not_lowest => chord.bass is not none and bass == -1
    :too_many_fingers => all_fingerings(stops, []).is_empty()
    :too_wide => frets.any(low => frets.any(high => high - low + 1 > guitar.reach))
    :not_above_capo => frets.any(fret => fret <= guitar.capo)
    :past_neck => frets.any(fret => fret > guitar.last_fret)
  })
}

// Tries every way to give each chord one of its candidates, where the first few have `start`.
pub fn least_song_cost(
  candidates: [List<Shape>],
  places: [Size],
  repeats: Bool,
  smoothness: Int,
  start: [Shape],
) -> (Int, Int) {
  if start.size == candidates.size {
    return plain.song_cost(places.map(chord => start[chord]), repeats, smoothness)
  }

  candidates[start.size]
      .map(next => least_song_cost(candidates, places, repeats, smoothness, start + [next]))
      .min()
    else panic("each chord has a candidate")
}
