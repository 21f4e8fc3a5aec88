import ./plain
import ./samples
import ./shape { Finger, Press, Touch }

// Each shape is its frets and then its fingers.
fn between(from: Str, to: Str) -> Int { movement(hand(from), hand(to)) }

fn hand(text: Str) -> Hand {
  hand_of(Shape { strings: samples.strings(text[..6], text[7..]), penalty: 0 })
}

test between {
  "x32010 -32-1-", "x32010 -32-1-" => 0
  // From C to Am, only the ring finger moves, by one fret and two strings.
  "x32010 -32-1-", "x02210 --231-" => 3
  // From E to Am, three fingers each cross one string.
  "022100 -231--", "x02210 --231-" => 3
  // The little finger comes down.
  "x32010 -32-1-", "x32013 -32-14" => 2
  // The index finger lifts, and the hand stays where it was.
  "022100 -231--", "022000 -23---" => 2
  // The hand and its four fingers slide two frets.
  "133211 134211", "355433 134211" => 12
  // The barre lets go of four strings, the ring finger crosses one, and the little finger lifts.
  "133211 134211", "xx3211 --3211" => 7
  // The barre gives up its top three strings.
  "555555 111111", "555xxx 111---" => 3
  // The ring finger lifts and the little finger lands a fret up, so the hand stays where it was.
  "5xxxxx 3-----", "x6xxxx -4----" => 4
  "000000 ------", "cccccc 111111" => 2
}

test "it's as far there as back, and only the same hand is no distance" (
  from: [Placement?; 4],
  to: [Placement?; 4],
) {
  (a, b) = (Hand(from), Hand(to))
  expect movement(a, b) == movement(b, a)
  expect (movement(a, b) == 0) == (a == b)
}

test "movement is what the plain formula gives, for any fingers on any frets" (
  from: [Finger?; 6],
  from_frets: [Fret; 4],
  to: [Finger?; 6],
  to_frets: [Fret; 4],
) {
  (a, b) = (shape_of(from, from_frets), shape_of(to, to_frets))
  expect movement(hand_of(a), hand_of(b)) == plain.movement([a, b])
}

fn shape_of(fingers: [Finger?], frets: [Fret; 4]) -> Shape {
  strings = fingers.map(on_string => match on_string {
    some(finger) => Touch.pressed(Press { fret: frets[finger - 1], finger })
    none => :open
  })

  Shape { strings, penalty: 0 }
}
