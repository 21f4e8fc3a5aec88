import ./names { Chord, Spelling }
import ./rules { passes_check }
import ./samples
import ./shape { Guitar }

fn fingers(frets: Str) -> Text? {
  stops = frets.bytes.map(byte => match byte {
    'x' => Stop.muted
    '0' => :open
    else => :fretted(Int(byte - '0'))
  })

  fingering = try easiest_fingering(stops)
  fingering.strings
    .map(touch => if touch is :pressed(press) { "{press.finger}" } else { "-" })
    .join("")
}

// These are the fingerings that chord books give.
test fingers {
  "x32010" => "-32-1-"
  "320003" => "21---3"
  "xx0232" => "---132"
  "x02220" => "--123-"
  "x02210" => "--231-"
  "022100" => "-231--"
  "xx0231" => "---231"
  "x21202" => "-213-4"
  "133211" => "134211"
  "xx3211" => "--3211"
  "x24432" => "-13421"
  "131211" => "131211"
  "355xxx" => "134---"
  "555555" => "111111"
  "000000" => "------"
}

test "a fifth finger is never used, and nor is a barre over an open or a muted string" {
  expect fingers(each("12345x", "101324", "1x1324")) is none
  expect fingers("111324") == "111324"
}

// Whether any way of handing out the fingers meets the rules, whatever the notes are.
fn can_be_fingered(stops: [Stop], done: [Touch]) -> Bool {
  if done.size == stops.size { return is_playable(done) }
  match stops[done.size] {
    :muted => can_be_fingered(stops, done + [Touch.muted])
    :open => can_be_fingered(stops, done + [Touch.open])
    :fretted(fret) => [1, 2, 3, 4].any(finger => {
      can_be_fingered(stops, done + [Touch.pressed(Press { fret, finger })])
    })
  }
}

fn is_playable(strings: [Touch]) -> Bool {
  any_notes = Spelling { suffix: "", required: [], optional: List.filled_by(12, i => i) }
  guitar = samples.tuned(List.filled(strings.size, 40))
  passes_check(guitar, Chord { root: 0, spelling: any_notes, bass: none }, strings)
}

test "five strings are fingered exactly when some fingering meets the rules" {
  choices = [Stop.muted, :open, :fretted(1), :fretted(2), :fretted(3)]
  for number in 0..5.pow(5) {
    stops = List.filled_by(5, s => choices[number / 5.pow(s) % 5])
    match easiest_fingering(stops) {
      some(found) => expect is_playable(found.strings)
      none => expect not can_be_fingered(stops, [])
    }
  }
}
