// The penalty of a finished shape, worked out the slow way. It shares no code and no constants with
// the library, so that a slip in either one shows.

import ./names { Chord }
import ./shape { Guitar, Touch }

pub fn penalty(guitar: Guitar, chord: Chord, strings: [Touch]) -> Int {
  var pitches = List<Int>(), frets = List<Int>()
  for s, touch in strings {
    if touch is :open { pitches.push(guitar.tuning[s] + guitar.capo) }
    if touch is :pressed(press) {
      pitches.push(guitar.tuning[s] + press.fret)
      frets.push(press.fret)
    }
  }

  var total = effort(strings)
  for s, touch in strings {
    if touch is :muted { total += muting(strings, s) }
  }

  spelled = (chord.spelling.required + chord.spelling.optional).map(i => (chord.root + i) % 12)
  total += Set.of(spelled).count(note => not pitches.any(pitch => pitch % 12 == note))
  if pitches.min() is some(lowest) and lowest % 12 != (chord.bass else chord.root) { total += 12 }
  if frets.min() is some(low) and frets.max() is some(high) {
    total += 2 * (high - guitar.capo) + 3 * max(high - low + 1 - 3, 0)
  }

  total
}

fn muting(strings: [Touch], s: Size) -> Int {
  if strings[..s].all(touch => touch is :muted) { return 2 * (s + 1) }
  if strings[s..].all(touch => touch is :muted) { 9 } else { 15 }
}

// The part of the penalty that depends on which fingers are used.
pub fn effort(strings: [Touch]) -> Int {
  var total = 0, previous: (Int, Int, Int)? = none
  for finger in 1..=4 {
    first = strings.find_where(touch => is_under(touch, finger)) else continue
    last = strings.find_last_where(touch => is_under(touch, finger)) else continue
    :pressed(press) = strings[first] else continue

    total += if finger == 4 { 3 } else { 2 }
    if last > first {
      covered = last - first + 1
      total += if finger == 1 { min(covered, 3) } else { 4 + covered }
      if strings[last + 1..].any(touch => rings_from_behind(touch, press.fret)) { total += 6 }
    }

    if previous is some((its_finger, its_fret, its_string)) {
      slack = (finger - its_finger) - (press.fret - its_fret)
      if slack < 0 { total += 3 * -slack }
      if slack > 1 { total += slack - 1 }
      if finger == 2 and press.fret == its_fret { total += 3 * max(first - its_string - 2, 0) }
    }

    previous = (finger, Int(press.fret), Int(first))
  }

  total
}

fn is_under(touch: Touch, finger: Int) -> Bool {
  touch is :pressed(press) and press.finger == finger
}

fn rings_from_behind(touch: Touch, fret: Int) -> Bool {
  touch is :open or (touch is :pressed(press) and press.fret < fret)
}
