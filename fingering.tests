import ./names { Chord, Spelling }
import ./plain
import ./rules { passes_check }
import ./samples
import ./shape { Guitar }

fn stops_of(frets: Str) -> List<Stop> {
  frets.bytes.map(byte => match byte {
    'x' => Stop.muted
    '0' => :open
    else => :fretted(Int(byte - '0'))
  })
}

fn fingers(frets: Str) -> Text? {
  fingering = try easiest_fingering(stops_of(frets))
  samples.fingers(fingering.strings)
}

// These are the fingerings that chord books give.
test fingers {
  "x32010" => "-32-1-"
  "320003" => "21---3"
  "xx0232" => "---132"
  "x02220" => "--123-"
  "x02210" => "--231-"
  "022100" => "-231--"
  "xx0231" => "---231"
  "x21202" => "-213-4"
  "133211" => "134211"
  "xx3211" => "--3211"
  "x24432" => "-13421"
  "131211" => "131211"
  "355xxx" => "134---"
  "555555" => "111111"
  "000000" => "------"
}

test "a fifth finger is never used, and nor is a barre over an open or a muted string" {
  expect fingers(each("12345x", "101324", "1x1324")) is none
  expect fingers("111324") == "111324"
}

fn allowed(frets: Str) -> Text {
  allowed_fingerings(stops_of(frets))
    .map(found => "{samples.fingers(found.strings)} {found.effort}")
    .sorted()
    .join(", ")
}

// These were added up by hand.
test allowed {
  "000000" => "------ 0"
  "000003" => "-----1 2, -----2 2, -----3 2, -----4 3"
  // Fingers 1 and 4 would be 3 harder, and so is any barre here.
  "022000" => "-12--- 4, -13--- 5, -23--- 4, -24--- 6, -34--- 5"
  "555555" => "111111 5"
  "12345x" => ""
}

// Every way of handing out the fingers that meets the rules, whatever the notes are.
fn all_fingerings(stops: [Stop], done: [Touch]) -> List<List<Touch>> {
  if done.size == stops.size {
    return if is_playable(done) { [copy done] } else { [] }
  }

  touches: List<Touch> = match stops[done.size] {
    :muted => [:muted]
    :open => [:open]
    :fretted(fret) => [1, 2, 3, 4].map(finger => Touch.pressed(Press { fret, finger }))
  }

  touches.flat_map(touch => all_fingerings(stops, done + [touch]))
}

fn is_playable(strings: [Touch]) -> Bool {
  any_notes = Spelling { suffix: "", required: [], optional: List.filled_by(12, i => i) }
  guitar = Guitar { ..samples.tuned(List.filled(strings.size, 40)), reach: 15 }
  passes_check(guitar, Chord { root: 0, spelling: any_notes, bass: none }, strings)
}

// On one fret, a higher-numbered finger is never nearer the thumb's side.
fn is_in_order(strings: [Touch]) -> Bool {
  presses = strings.filter_map(touch => if touch is :pressed(press) { press } else { none })
  presses.sorted_by(press => press.fret).map(press => press.finger).is_sorted()
}

fn expect_fingerings(stops: [Stop]) {
  all = all_fingerings(stops, [])
  match easiest_fingering(stops) {
    some(found) => {
      expect all.has(found.strings) and is_in_order(found.strings)
      expect found.effort == plain.effort(found.strings)
      expect all.filter(is_in_order).map(plain.effort).min() == found.effort
    }
    none => expect all.is_empty()
  }

  expect_allowed(stops, all.filter(is_in_order))
}

// Of the fingerings that keep the rules, just those within 2 of the easiest are allowed, each once.
fn expect_allowed(stops: [Stop], all: [List<Touch>]) {
  found = allowed_fingerings(stops)
  expect found.first() == easiest_fingering(stops)

  least = all.map(plain.effort).min() else return
  wanted = all.filter(strings => plain.effort(strings) <= least + 2)
  expect found.size == wanted.size
  for strings in wanted {
    expect found.has(Fingering { strings, effort: plain.effort(strings) })
  }
}

test "five strings get their easiest fingering exactly when some fingering meets the rules" {
  set_time_limit(120s)
  choices = [Stop.muted, :open, :fretted(1), :fretted(2), :fretted(3)]
  for number in 0..5.pow(5) {
    expect_fingerings(List.filled_by(5, s => choices[number / 5.pow(s) % 5]))
  }
}

// -1 is a muted string, 0 is an open one, and the rest are frets further up the neck.
type Place = Int where -1 <= it <= 6

test "six strings get their easiest fingering, with a wider stretch" (places: [Place; 6]) {
  expect_fingerings(places.map(place => match place {
    -1 => Stop.muted
    0 => :open
    else => :fretted(place + 8)
  }))
}

test "a barre's allowed fingerings are all found, on six strings and more" {
  expect_fingerings(stops_of(each("133211", "x13331", "x35553", "131211", "310033", "1133311")))
}

test "the middle finger is skipped when it would have to twist past a barre" {
  expect fingers("111xx1") == "111--3"
  expect_fingerings(stops_of(each("111xx1", "111001", "1111xx1", "111xx12")))
}
