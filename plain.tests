// A finished shape's penalty, and a route's movement, worked out the slow way. These share no
// code and no constants with the library, so that a slip in either one shows.

import ./names { Chord }
import ./shape { Guitar, Shape, Touch }

pub fn penalty(guitar: Guitar, chord: Chord, strings: [Touch]) -> Int {
  var pitches = List<Int>(), frets = List<Int>()
  for s, touch in strings {
    if touch is :open { pitches.push(guitar.tuning[s] + guitar.capo) }
    if touch is :pressed(press) {
      pitches.push(guitar.tuning[s] + press.fret)
      frets.push(press.fret)
    }
  }

  var total = effort(strings)
  for s, touch in strings {
    if touch is :muted { total += muting(strings, s) }
  }

  spelled = (chord.spelling.required + chord.spelling.optional).map(i => (chord.root + i) % 12)
  total += Set.of(spelled).count(note => not pitches.any(pitch => pitch % 12 == note))
  if pitches.min() is some(lowest) and lowest % 12 != (chord.bass else chord.root) { total += 12 }
  if frets.min() is some(low) and frets.max() is some(high) {
    total += 2 * (high - guitar.capo) + 3 * max(high - low + 1 - 3, 0)
  }

  total
}

fn muting(strings: [Touch], s: Size) -> Int {
  if strings[..s].all(touch => touch is :muted) { return 2 * (s + 1) }
  if strings[s..].all(touch => touch is :muted) { 9 } else { 15 }
}

pub fn can_strum(strings: [Touch], strum: Int) -> Bool {
  from_first = strings[strings.find_where(touch => touch is not :muted) else strings.size..]
  strum == 0 or (from_first.size >= strum and not from_first.has(:muted))
}

// The part of the penalty that depends on which fingers are used.
pub fn effort(strings: [Touch]) -> Int {
  var total = 0, previous: (Int, Int, Int)? = none
  for finger in 1..=4 {
    (fret, first, last) = place_of(strings, finger) else continue
    total += if finger == 4 { 3 } else { 2 }
    if last > first {
      covered = last - first + 1
      total += if finger == 1 { min(covered, 3) } else { 4 + covered }
      if strings[last + 1..].any(touch => rings_from_behind(touch, fret)) {
        total += if covered >= 4 { 18 } else { 6 }
      }
    }

    if previous is some((its_finger, its_fret, its_string)) {
      slack = (finger - its_finger) - (fret - its_fret)
      if slack < 0 { total += 3 * -slack }
      if slack > 1 { total += slack - 1 }
      if finger == 2 and fret == its_fret { total += 3 * max(first - its_string - 2, 0) }
    }

    previous = (finger, fret, first)
  }

  total
}

// The hand visits each place where a finger is down, whatever rings in between.
pub fn movement(route: [Shape]) -> Int {
  places = route.filter_map(shape => index_fret(shape.strings))

  var total = 0
  for i in 1..places.size { total += 2 * (places[i] - places[i - 1]).abs() }
  for i in 1..route.size {
    total += fingers_moved(route[i - 1].strings, route[i].strings)
  }

  total
}

// If a song repeats, this is what a third time round adds.
pub fn song_movement(route: [Shape], repeats: Bool) -> Int {
  if repeats { movement(route + route + route) - movement(route + route) } else { movement(route) }
}

// A song's cost, and then what decides a tie.
pub fn song_cost(route: [Shape], repeats: Bool, smoothness: Int) -> (Int, Int) {
  moved = song_movement(route, repeats)
  (route.sum(shape => shape.penalty) + smoothness * moved, if smoothness == 0 { moved } else { 0 })
}

fn fingers_moved(from: [Touch], to: [Touch]) -> Int {
  var total = 0
  for finger in 1..=4 {
    total += match (place_of(from, finger), place_of(to, finger)) {
      (some((fret, first, last)), some((new_fret, new_first, new_last))) =>
        (new_fret - fret).abs() + max((new_first - first).abs(), (new_last - last).abs())
      (none, none) => 0
      else => 2
    }
  }

  total
}

// Where the index finger is, if the hand has one finger to a fret behind the first that's down.
fn index_fret(strings: [Touch]) -> Int? {
  presses = strings.filter_map(touch => if touch is :pressed(press) { press } else { none })
  first = try presses.min_by(press => press.finger)
  first.fret - (first.finger - 1)
}

// A finger's fret, and its first and last strings.
fn place_of(strings: [Touch], finger: Int) -> (Int, Int, Int)? {
  first = try strings.find_where(touch => is_under(touch, finger))
  last = try strings.find_last_where(touch => is_under(touch, finger))
  :pressed(press) = strings[first] else return none
  (Int(press.fret), Int(first), Int(last))
}

fn is_under(touch: Touch, finger: Int) -> Bool {
  touch is :pressed(press) and press.finger == finger
}

fn rings_from_behind(touch: Touch, fret: Int) -> Bool {
  touch is :open or (touch is :pressed(press) and press.fret < fret)
}
