import ./exhaustive { all_fingerings, is_in_order, keep_allowed }
import ./plain
import ./samples

fn fingers(frets: Str) -> Text? {
  fingering = try easiest_fingering(samples.stops(frets))
  samples.fingers(fingering.strings)
}

// These are the fingerings that chord books give.
test fingers {
  "x32010" => "-32-1-"
  "320003" => "21---3"
  "xx0232" => "---132"
  "x02220" => "--123-"
  "x02210" => "--231-"
  "022100" => "-231--"
  "xx0231" => "---231"
  "x21202" => "-213-4"
  "133211" => "134211"
  "xx3211" => "--3211"
  "x24432" => "-13421"
  "131211" => "131211"
  "355xxx" => "134---"
  "555555" => "111111"
  "000000" => "------"
}

test "a fifth finger is never used, and nor is a barre over an open or a muted string" {
  expect fingers(each("12345x", "101324", "1x1324")) is none
  expect fingers("111324") == "111324"
}

fn allowed(frets: Str) -> Text {
  allowed_fingerings(samples.stops(frets))
    .map(found => "{samples.fingers(found.strings)} {found.effort}")
    .sorted()
    .join(", ")
}

// These were added up by hand.
test allowed {
  "000000" => "------ 0"
  "000003" => "-----1 2, -----2 2, -----3 2, -----4 3"
  // Fingers 1 and 4 would be 3 harder, and so is any barre here.
  "022000" => "-12--- 4, -13--- 5, -23--- 4, -24--- 6, -34--- 5"
  "555555" => "111111 5"
  "12345x" => ""
}

fn expect_fingerings(stops: [Stop]) {
  all = all_fingerings(stops, [])
  match easiest_fingering(stops) {
    some(found) => {
      expect all.has(found.strings) and is_in_order(found.strings)
      expect found.effort == plain.effort(found.strings)
      expect all.filter(is_in_order).map(plain.effort).min() == found.effort
    }
    none => expect all.is_empty()
  }

  expect_allowed(stops, keep_allowed(all))
}

fn expect_allowed(stops: [Stop], wanted: [List<Touch>]) {
  found = allowed_fingerings(stops)
  expect found.first() == easiest_fingering(stops)
  expect found.size == wanted.size
  for strings in wanted {
    expect found.has(Fingering { strings, effort: plain.effort(strings) })
  }
}

test "five strings get their easiest fingering exactly when some fingering meets the rules" {
  set_time_limit(120s)
  choices = [Stop.muted, :open, :fretted(1), :fretted(2), :fretted(3)]
  for number in 0..5.pow(5) {
    expect_fingerings(List.filled_by(5, s => choices[number / 5.pow(s) % 5]))
  }
}

// -1 is a muted string, 0 is an open one, and the rest are frets further up the neck.
type Place = Int where -1 <= it <= 6

test "six strings get their easiest fingering, with a wider stretch" (places: [Place; 6]) {
  expect_fingerings(places.map(place => match place {
    -1 => Stop.muted
    0 => :open
    else => :fretted(place + 8)
  }))
}

test "a barre's allowed fingerings are all found, on six strings and more" {
  expect_fingerings(
    samples.stops(each("133211", "x13331", "x35553", "131211", "310033", "1133311"))
  )
}

test "a barre of any length is weighed rightly, whatever is under it and beyond it" {
  // With a lower fret before it, the barre isn't the index finger's.
  before = each("", "1")
  barre = each("22", "222", "232", "2222", "2342", "23332", "23452")
  expect_fingerings(samples.stops(before + barre + each("", "x", "0", "1", "3", "x0")))
}

test "the middle finger is skipped when it would have to twist past a barre" {
  expect fingers("111xx1") == "111--3"
  expect_fingerings(samples.stops(each("111xx1", "111001", "1111xx1", "111xx12")))
}
