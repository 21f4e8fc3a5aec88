// The rules that every shape has to meet, and a check that's proved to enforce just those.

import ./names { Chord, Note }
import ./shape { Guitar, Press, Touch }

pub spec fn is_right(guitar: Guitar, chord: Chord, strings: [Touch]) -> Bool {
  strings.size == guitar.tuning.size
    and sounds_required_notes(guitar, chord, strings)
    and sounds_only_chord(guitar, chord, strings)
    and has_bass_lowest(guitar, chord, strings)
    and fits_four_fingers(strings)
    and is_within_reach(guitar, strings)
}

// **Required notes.**
pub spec fn sounds_required_notes(guitar: Guitar, chord: Chord, strings: [Touch]) -> Bool {
  every interval in chord.spelling.required {
    any s in 0..strings.size { sounds_note(guitar, strings, s, chord.root + interval) }
  }
}

// **No other notes.** A named bass that the type lacks is in the chord only as its lowest pitch.
pub spec fn sounds_only_chord(guitar: Guitar, chord: Chord, strings: [Touch]) -> Bool {
  every s in 0..strings.size {
    strings[s] is :muted
      or (any i in chord.spelling.required { sounds_note(guitar, strings, s, chord.root + i) })
      or (any i in chord.spelling.optional { sounds_note(guitar, strings, s, chord.root + i) })
      or (chord.bass is some(bass) and sounds_as_bass(guitar, strings, s, bass))
  }
}

// **Bass.**
pub spec fn has_bass_lowest(guitar: Guitar, chord: Chord, strings: [Touch]) -> Bool {
  if chord.bass is some(bass) {
    any s in 0..strings.size { sounds_as_bass(guitar, strings, s, bass) }
  }
}

// **Four fingers.** A Finger is from 1 to 4. One that's on two strings lies flat along one fret, so
// each string between them is pressed there or higher up. Fingers don't pass each other.
pub spec fn fits_four_fingers(strings: [Touch]) -> Bool {
  every a in 0..strings.size {
    every b in 0..strings.size {
      if strings[a] is :pressed(one) and strings[b] is :pressed(other) {
        (if one.finger <= other.finger { one.fret <= other.fret })
          and (if one.finger == other.finger {
            every s in a..b { strings[s] is :pressed(between) and between.fret >= one.fret }
          })
      }
    }
  }
}

// **Reach.**
pub spec fn is_within_reach(guitar: Guitar, strings: [Touch]) -> Bool {
  every a in strings {
    if a is :pressed(one) {
      guitar.capo < one.fret <= guitar.last_fret and every b in strings {
        if b is :pressed(other) { other.fret - one.fret + 1 <= guitar.reach }
      }
    }
  }
}

// **Strumming,** which only a sheet asks for. Enough strings sound, and each muted string is on the
// thumb's side of all that do. A `strum` of 0 turns this rule off.
pub spec fn suits_strum(strings: [Touch], strum: Int) -> Bool {
  strum == 0
    or (strings.count(touch => touch is not :muted) >= strum and every a in 0..strings.size {
      every b in 0..strings.size {
        if strings[a] is :muted and strings[b] is not :muted { a < b }
      }
    })
}

spec fn sounds_as_bass(guitar: Guitar, strings: [Touch], s: Int, bass: Int) -> Bool {
  sounds_note(guitar, strings, s, bass) and every other in 0..strings.size {
    strings[other] is :muted or pitch_of(guitar, strings, s) <= pitch_of(guitar, strings, other)
  }
}

spec fn sounds_note(guitar: Guitar, strings: [Touch], s: Int, note: Int) -> Bool {
  strings.get(s) is some(:open | :pressed(_)) and pitch_of(guitar, strings, s) % 12 == note % 12
}

pub spec fn pitch_of(guitar: Guitar, strings: [Touch], s: Int) -> Int {
  fret = if strings.get(s) is some(:pressed(press)) { press.fret } else { guitar.capo }
  (guitar.tuning.get(s) else 0) + fret
}

// Tests a shape against all the rules. It shares no code with the search that proposes shapes.
pub fn passes_check(guitar: Guitar, chord: Chord, strings: [Touch]) -> Bool {
  claim result == is_right(guitar, chord, strings)

  strings.size == guitar.tuning.size
    and check_required(guitar, chord, strings)
    and check_others(guitar, chord, strings)
    and check_bass(guitar, chord, strings)
    and check_hand(guitar, strings)
}

pub fn check_required(guitar: Guitar, chord: Chord, strings: [Touch]) -> Bool {
  require strings.size == guitar.tuning.size

  claim result == sounds_required_notes(guitar, chord, strings)

  chord.spelling.required.all(interval => has_note(guitar, strings, chord.root + interval))
}

pub fn check_others(guitar: Guitar, chord: Chord, strings: [Touch]) -> Bool {
  require strings.size == guitar.tuning.size

  claim result == sounds_only_chord(guitar, chord, strings)

  for s in 0..strings.size {
    pitch = sounded_pitch(guitar, strings, s) else continue
    if is_spelled(chord, pitch) { continue }
    if not (chord.bass is some(bass) and is_bass(guitar, strings, s, bass)) { return false }
  }

  true
}

pub fn check_bass(guitar: Guitar, chord: Chord, strings: [Touch]) -> Bool {
  require strings.size == guitar.tuning.size

  claim result == has_bass_lowest(guitar, chord, strings)

  bass = chord.bass else return true
  for s in 0..strings.size {
    if is_bass(guitar, strings, s, bass) { return true }
  }

  false
}

pub fn check_strum(strings: [Touch], strum: Int) -> Bool {
  claim result == suits_strum(strings, strum)

  if strum == 0 { return true }
  first = strings.find_where(touch => touch is not :muted) else strings.size
  strings.count(touch => touch is not :muted) >= strum and not strings[first..].has(:muted)
}

fn sounded_pitch(guitar: Guitar, strings: [Touch], s: Size) -> Int? {
  require s < strings.size == guitar.tuning.size

  match strings[s] {
    :muted => none
    :open => guitar.tuning[s] + guitar.capo
    :pressed(press) => guitar.tuning[s] + press.fret
  }
}

fn has_note(guitar: Guitar, strings: [Touch], note: Int) -> Bool {
  require strings.size == guitar.tuning.size

  claim result == any s in 0..strings.size { sounds_note(guitar, strings, s, note) }

  for s in 0..strings.size {
    if sounded_pitch(guitar, strings, s) is some(pitch) and pitch % 12 == note % 12 { return true }
  }

  false
}

fn is_bass(guitar: Guitar, strings: [Touch], s: Size, bass: Note) -> Bool {
  require s < strings.size == guitar.tuning.size

  claim result == sounds_as_bass(guitar, strings, s, bass)

  pitch = sounded_pitch(guitar, strings, s) else return false
  if pitch % 12 != bass { return false }
  for other in 0..strings.size {
    if sounded_pitch(guitar, strings, other) is some(its) and its < pitch { return false }
  }

  true
}

fn is_spelled(chord: Chord, pitch: Int) -> Bool {
  chord.spelling.required.any(i => pitch % 12 == (chord.root + i) % 12)
    or chord.spelling.optional.any(i => pitch % 12 == (chord.root + i) % 12)
}

fn check_hand(guitar: Guitar, strings: [Touch]) -> Bool {
  claim result == (fits_four_fingers(strings) and is_within_reach(guitar, strings))

  for a, touch in strings {
    :pressed(one) = touch else continue
    if one.fret <= guitar.capo or one.fret > guitar.last_fret { return false }
    for b, other_touch in strings {
      :pressed(other) = other_touch else continue
      if other.fret - one.fret >= guitar.reach { return false }
      if one.finger <= other.finger and one.fret > other.fret { return false }
      if one.finger == other.finger and a < b and not can_lie_across(strings[a..b], one) {
        return false
      }
    }
  }

  true
}

fn can_lie_across(strings: [Touch], press: Press) -> Bool {
  strings.all(touch => touch is :pressed(between) and between.fret >= press.fret)
}
