// Why counting the strings that can't share a barre gives the number of fingers that are needed.

part of fingering

spec fn starts_finger(stops: [Stop], spot: Spot) -> Bool {
  not (spot.string <= stops.size and can_share(stops[..spot.string], spot.fret))
}

spec fn count_starts(stops: [Stop], spots: [Spot]) -> Int {
  spots.count(spot => starts_finger(stops, spot))
}

// Whether the spots are just the fretted strings before `end`, in any order.
spec fn are_spots(stops: [Stop], spots: [Spot], end: Int) -> Bool {
  0 <= end <= stops.size
    and (every spot in spots {
      spot.string < end and stops[spot.string] == :fretted(spot.fret)
    })
    and every s in 0..end {
      if stops[s] is :fretted(_) {
        any spot in spots { spot.string == s }
      }
    }
}

spec fn are_in_order(spots: [Spot]) -> Bool {
  every j in 0..spots.size {
    every i in 0..j {
      spots[i].fret < spots[j].fret
        or (spots[i].fret == spots[j].fret and spots[i].string < spots[j].string)
    }
  }
}

// Whether each spot that can share a finger is on the fret of the spot before it.
spec fn are_chained(stops: [Stop], spots: [Spot]) -> Bool {
  every i in 1..spots.size {
    starts_finger(stops, spots[i]) or spots[i].fret == spots[i - 1].fret
  }
}

// The finger that a plan puts on the spot at an index.
spec fn finger_at(counts: [Size; 4], i: Int) -> Int {
  if i < counts[0] { return 1 }
  if i < counts[0] + counts[1] { return 2 }
  if i < counts[0] + counts[1] + counts[2] { 3 } else { 4 }
}

// How many spots the fingers before an index take.
spec fn taken(counts: [Size; 4], index: Int) -> Int {
  (if index > 0 { counts[0] } else { 0 })
    + (if index > 1 { counts[1] } else { 0 })
    + (if index > 2 { counts[2] } else { 0 })
    + (if index > 3 { counts[3] } else { 0 })
}

// Whether a plan gives all the spots to `finger` and those after it, and each barre can be held.
spec fn is_plan(stops: [Stop], spots: [Spot], finger: Int, plan: Plan) -> Bool {
  taken(plan.counts, finger - 1) == 0
    and taken(plan.counts, 4) == spots.size
    and plan.effort >= finger_effort * count_starts(stops, spots)
    and every i in 1..spots.size {
      if finger_at(plan.counts, i) == finger_at(plan.counts, i - 1) {
        spots[i].fret == spots[i - 1].fret and not starts_finger(stops, spots[i])
      }
    }
}

// Whether the spots before `done` have their fingers, and the strings that aren't fretted are
// right.
spec fn is_placed(
  stops: [Stop],
  spots: [Spot],
  counts: [Size; 4],
  strings: [Touch],
  done: Int,
) -> Bool {
  strings.size == stops.size
    and 0 <= done <= spots.size
    and (every s in 0..stops.size { stops[s] is :fretted(_) or stop_of(strings[s]) == stops[s] })
    and every i in 0..done {
      spots[i].string < strings.size
        and strings[spots[i].string] is :pressed(press)
        and press.fret == spots[i].fret
        and press.finger == finger_at(counts, i)
    }
}

proof fn barre_is_held(stops: [Stop], spots: [Spot], plan: Plan, i: Int, j: Int) {
  require are_spots(stops, spots, stops.size), are_in_order(spots), is_plan(stops, spots, 1, plan)
  require 0 <= i <= j < spots.size, finger_at(plan.counts, i) == finger_at(plan.counts, j)
  decreases j

  claim spots[i].fret == spots[j].fret
  claim every s in spots[i].string..spots[j].string { is_at_or_above(stops[s], spots[j].fret) }

  if i < j { barre_is_held(stops, spots, plan, i, j - 1) }
}

proof fn plan_fits(stops: [Stop], spots: [Spot], plan: Plan, strings: [Touch]) {
  require are_spots(stops, spots, stops.size), are_in_order(spots), is_plan(stops, spots, 1, plan)
  require is_placed(stops, spots, plan.counts, strings, spots.size)

  claim has_stops(strings, stops)
  claim rules.fits_four_fingers(strings)

  prove every a in 0..strings.size {
    every b in 0..strings.size {
      if strings[a] is :pressed(one) and strings[b] is :pressed(other) {
        (if one.finger <= other.finger { one.fret <= other.fret })
          and (if one.finger == other.finger {
            every s in a..b { strings[s] is :pressed(between) and between.fret >= one.fret }
          })
      }
    }
  } by {
    if spots.find_where(spot => spot.string == a) is some(i)
        and spots.find_where(spot => spot.string == b) is some(j)
        and finger_at(plan.counts, i) == finger_at(plan.counts, j) {
      barre_is_held(stops, spots, plan, min(i, j), max(i, j))
    }
  }
}

spec fn uses_finger(strings: [Touch], end: Int, finger: Int) -> Int {
  Int(any s in 0..end {
    strings.get(s) is some(:pressed(press)) and press.finger == finger
  })
}

// However a player fingers a shape, each string that can't share a barre takes another finger.
proof fn each_start_takes_a_finger(strings: [Touch], stops: [Stop], end: Int) {
  require has_stops(strings, stops), rules.fits_four_fingers(strings), 0 <= end <= stops.size
  decreases end

  claim fewest_fingers(stops[..end])
    <= uses_finger(strings, end, 1)
      + uses_finger(strings, end, 2)
      + uses_finger(strings, end, 3)
      + uses_finger(strings, end, 4)

  if end > 0 {
    each_start_takes_a_finger(strings, stops, end - 1)
    if strings[end - 1] is :pressed(press) {
      prove if uses_finger(strings, end - 1, press.finger) == 1 {
        can_share(stops[..end - 1], press.fret)
      }
    }
  }
}

pub proof fn four_fingers_suffice(strings: [Touch], stops: [Stop]) {
  require has_stops(strings, stops), rules.fits_four_fingers(strings)

  claim fewest_fingers(stops) <= 4

  each_start_takes_a_finger(strings, stops, stops.size)
}
