// What the other tests share.

import ./chords { Chart }
import ./fingering { Stop }
import ./names { Chord, Spelling, read_chord }
import ./pins { Pin }
import ./shape { Fret, Finger, Guitar, Pitch, Press, Shape, Touch }

pub fn tuned(tuning: [Pitch]) -> Guitar { Guitar { tuning, capo: 0, last_fret: 15, reach: 4 } }

pub fn standard() -> Guitar { tuned([40, 45, 50, 55, 59, 64]) }

pub fn chart_for(guitar: Guitar) -> Chart { Chart(guitar, spellings()) }

pub fn chord(name: Str) -> Chord { read_chord(spellings(), name) }

// Reads a shape as a chord book prints it, with a hex digit for each fret: "x32010", "-32-1-".
pub fn strings(frets: Str, fingers: Str) -> List<Touch> {
  List.filled_by(frets.size, s => match frets[s] {
    'x' => Touch.muted
    '0' => :open
    else => :pressed(Press { fret: digit(frets[s]), finger: digit(fingers[s]) })
  })
}

// Reads frets that have no fingers, in the same form.
pub fn stops(frets: Str) -> List<Stop> {
  frets.bytes.map(byte => match byte {
    'x' => Stop.muted
    '0' => :open
    else => :fretted(digit(byte))
  })
}

pub fn pin(name: Str, frets: Str) -> Pin { Pin { name, frets: stops(frets) } }

fn digit(byte: u8) -> Int { byte.to_digit(16) else panic("not a digit") }

// The demo's chord types, and one that doesn't require its root.
pub fn spellings() -> List<Spelling> {
  [
    Spelling { suffix: "", required: [0, 4, 7], optional: [] },
    Spelling { suffix: "m", required: [0, 3, 7], optional: [] },
    Spelling { suffix: "5", required: [0, 7], optional: [] },
    Spelling { suffix: "sus2", required: [0, 2, 7], optional: [] },
    Spelling { suffix: "sus4", required: [0, 5, 7], optional: [] },
    Spelling { suffix: "dim", required: [0, 3, 6], optional: [] },
    Spelling { suffix: "aug", required: [0, 4, 8], optional: [] },
    Spelling { suffix: "6", required: [0, 4, 9], optional: [7] },
    Spelling { suffix: "m6", required: [0, 3, 9], optional: [7] },
    Spelling { suffix: "7", required: [0, 4, 10], optional: [7] },
    Spelling { suffix: "m7", required: [0, 3, 10], optional: [7] },
    Spelling { suffix: "maj7", required: [0, 4, 11], optional: [7] },
    Spelling { suffix: "m7b5", required: [0, 3, 6, 10], optional: [] },
    Spelling { suffix: "add9", required: [0, 4, 14], optional: [7] },
    Spelling { suffix: "9", required: [0, 4, 10, 14], optional: [7] },
    Spelling { suffix: "6/9", required: [0, 4, 9, 14], optional: [7] },
    Spelling { suffix: "13", required: [0, 4, 10, 21], optional: [7, 14] },
    Spelling { suffix: "13rootless", required: [4, 10, 21], optional: [0, 7, 14] },
  ]
}

// Prints a shape's frets in the form that `strings` reads.
pub fn frets(shape: Shape) -> Text {
  shape.strings
    .map(touch => match touch {
      :muted => "x"
      :open => "0"
      :pressed(press) => press.fret.hex(1)
    })
    .join("")
}

// Prints the fingers in the form that `strings` reads.
pub fn fingers(touches: [Touch]) -> Text {
  touches.map(touch => if touch is :pressed(press) { "{press.finger}" } else { "-" }).join("")
}

// Prints a shape's frets, fingers and penalty, as in "x32010 -32-1- (14)".
pub fn shape_text(shape: Shape) -> Text {
  "{frets(shape)} {fingers(shape.strings)} ({shape.penalty})"
}
