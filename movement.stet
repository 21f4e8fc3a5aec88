// Measures how far the hand moves between two shapes.

import ./shape { Fret, Shape }

// Where one finger is down. Its first and last strings differ only if it's laid across several.
pub data Placement { fret: Fret, first: Size, last: Size }

// The fret that the index finger is on, or would be over if it weren't lifted. That may be behind
// the nut.
pub type Position = Int where -3 <= it <= 127

pub data Hand {
  // A lifted finger has none.
  fingers: [Placement?; 4],
  // None if the hand may be anywhere.
  position: Position?,
}

const shift_cost = 2  // For each fret that the whole hand slides.
const lift_cost = 2   // For lifting a finger, or putting one down.

// The first finger that's down says where the hand is.
fn Hand.new(fingers: [Placement?; 4]) -> Hand {
  for finger, placement in fingers {
    if placement is some(down) { return Hand { fingers, position: down.fret - finger } }
  }

  Hand { fingers, position: none }
}

pub fn hand_of(shape: Shape) -> Hand {
  var fingers: [Placement?; 4] = [none; 4]
  for string, touch in shape.strings {
    :pressed(press) = touch else continue
    first = fingers[press.finger - 1]?.first else string
    fingers[press.finger - 1] = Placement { fret: press.fret, first, last: string }
  }

  Hand(fingers)
}

// While only open strings ring, the hand goes to where it's needed next.
pub fn Hand.ready_for(self, next: Hand) -> Hand {
  Hand { ..self, position: @position else next.position }
}

pub fn movement(from: Hand, to: Hand) -> Int {
  claim never panics
  claim terminates
  claim result >= 0
  claim if from == to { result == 0 }
  claim if from.position is some(start) and to.position is some(end) {
    result >= (end - start).abs()
  }

  var total = slide(from, to)
  for finger in 0..4 {
    total += finger_movement(from.fingers[finger], to.fingers[finger])
  }

  total
}

// The part of the movement that's the whole hand's.
pub fn slide(from: Hand, to: Hand) -> Int {
  old_fret = from.position else return 0
  new_fret = to.position else return 0
  shift_cost * (new_fret - old_fret).abs()
}

fn finger_movement(from: Placement?, to: Placement?) -> Int {
  match (from, to) {
    (none, none) => 0
    (some(a), some(b)) =>
      (a.fret - b.fret).abs() + max((a.first - b.first).abs(), (a.last - b.last).abs())
    else => lift_cost
  }
}
