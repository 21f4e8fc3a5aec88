// A guitar, and what a hand does to its strings.

// A MIDI note number, in which middle C is 60.
pub type Pitch = Int where 0 <= it <= 127

// Counted from the nut, which is 0, even when there's a capo. No more would fit in MIDI's range.
pub type Fret = Int where 0 <= it <= 127

// 1 is the index finger, and 4 is the little finger.
pub type Finger = Int where 1 <= it <= 4

// An instrument, and the hand that plays it.
pub data Guitar {
  // Each string's pitch without the capo, in their order across the neck, from the thumb's side.
  // They don't have to rise.
  tuning: List<Pitch>,
  // 0 if there's no capo.
  capo: Fret,
  // The highest fret that a finger may press.
  last_fret: Fret,
  // How many frets the hand covers, counting both ends. A reach of 4 covers frets 1 to 4.
  reach: Int,
} where not tuning.is_empty(), capo <= last_fret, reach >= 1

pub data Press { fret: Fret, finger: Finger }

// What's done to one string. An open string rings from the capo, if there is one.
pub type Touch = muted | open | pressed(Press)

// One way to play a chord. A finger that presses several strings is laid across them.
pub data Shape {
  // One for each string, in the tuning's order.
  strings: List<Touch>,
  // How hard the shape is to play and how thin it sounds. Lower is better.
  penalty: Int,
}
