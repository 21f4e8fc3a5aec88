// Decides which finger presses each string, once the frets are chosen.

part proofs/fingering

import ./rules
import ./shape { Finger, Fret, Press, Touch }

// A string's part in a shape that has no fingers yet.
pub type Stop = muted | open | fretted(Fret)

pub data Fingering { strings: List<Touch>, effort: Int }

// The least that one finger adds to the effort. The search relies on that to skip hard shapes.
pub const finger_effort = 2

// What else adds to the effort. plain.tests has its own copy of these.
const little_finger_effort = 1
const spread_effort = 3  // For each fret that two fingers are further apart than when relaxed.
const cramp_effort = 1   // For each fret that they're closer.
const twist_effort = 3   // For each string that the middle finger goes past `easy_twist`.
const easy_twist = 2     // In strings from the index finger, on the same fret.

// A barre costs 1 for each string that it lies across, counting both ends.
const max_index_barre_effort = 3
const other_barre_effort = 4  // More, for any finger but the index.

// For a barre that has to bend. Few hands can do that across `long_barre` strings or more.
const bend_effort = 6
const long_bend_effort = 18
const long_barre = 4

// How much harder than its easiest a shape's fingering may be, in a progression or on a sheet.
const extra_effort = 2

data Spot { string: Size, fret: Fret }

// How many spots each finger takes, with the spots in order of fret and then of string.
data Plan { counts: [Size; 4], effort: Int }

pub spec fn stop_of(touch: Touch) -> Stop {
  match touch {
    :muted => :muted
    :open => :open
    :pressed(press) => :fretted(press.fret)
  }
}

// Whether a shape has these frets, whatever its fingers are.
pub spec fn has_stops(strings: [Touch], stops: [Stop]) -> Bool {
  strings.size == stops.size and every s in 0..stops.size { stop_of(strings[s]) == stops[s] }
}

// One finger for each fretted string that can't share one with an earlier string.
pub spec fn fewest_fingers(stops: [Stop]) -> Int {
  claim result >= 0

  last = stops.last() else return 0
  earlier = stops[..stops.size - 1]
  fewest_fingers(earlier) + Int(last is :fretted(fret) and not can_share(earlier, fret))
}

pub spec fn can_share(earlier: [Stop], fret: Fret) -> Bool {
  any first in 0..earlier.size {
    earlier[first] == :fretted(fret)
      and every s in first..earlier.size { is_at_or_above(earlier[s], fret) }
  }
}

spec fn is_at_or_above(stop: Stop, fret: Int) -> Bool { stop is :fretted(its) and its >= fret }

// Returns none if four fingers aren't enough.
pub fn easiest_fingering(stops: [Stop]) -> Fingering? {
  claim if fewest_fingers(stops) <= 4 { result is not none }
  claim if result is some(found) {
    has_stops(found.strings, stops) and rules.fits_four_fingers(found.strings)
  }

  claim if result is some(found) { found.effort >= finger_effort * fewest_fingers(stops) }

  spots = spots_of(stops)
  plan = try easiest_plan(stops, spots, 1, none)
  place_fingers(stops, spots, plan)
}

// Returns the easiest fingering, and then each other one that a progression or a sheet may use.
pub fn allowed_fingerings(stops: [Stop]) -> List<Fingering> {
  claim result.first() == easiest_fingering(stops)
  claim every found in result {
    has_stops(found.strings, stops)
      and rules.fits_four_fingers(found.strings)
      and found.effort <= result[0].effort + 2
  }

  easiest = easiest_fingering(stops) else return []
  spots = spots_of(stops)

  var allowed: List<Fingering> = [easiest]
  for plan in plans_within(stops, spots, 1, none, easiest.effort + extra_effort) {
    other = place_fingers(stops, spots, plan)
    if other != easiest { allowed.push(other) }
  }

  allowed
}

// The fretted strings, in the order that fingers take them.
fn spots_of(stops: [Stop]) -> List<Spot> {
  claim are_spots(stops, result, stops.size) and are_in_order(result)
  claim count_starts(stops, result) == fewest_fingers(stops)
  claim every j in 0..result.size {
    starts_finger(stops, result[j]) or (j > 0 and result[j].fret == result[j - 1].fret)
  }

  var spots = List<Spot>()
  for string, stop in stops {
    invariant every j in 0..spots.size {
      every i in 0..j { spots[i].string < spots[j].string }
    }

    // Each spot that can't share a barre takes one more finger.
    invariant count_starts(stops, spots) == fewest_fingers(stops[..string])

    if stop is :fretted(fret) { spots.push(Spot { string, fret }) }
  }

  spots.sort_by_int(spot => spot.fret)
  spots
}

fn place_fingers(stops: [Stop], spots: [Spot], plan: Plan) -> Fingering {
  proved require are_spots(stops, spots, stops.size) and are_in_order(spots)
  proved require is_plan(stops, spots, 1, plan)

  claim has_stops(result.strings, stops) and rules.fits_four_fingers(result.strings)
  claim result.effort == plan.effort

  var strings = stops.map(stop => if stop is :open { Touch.open } else { :muted }), done = 0
  for index, count in plan.counts {
    invariant done == taken(plan.counts, index)

    for at, spot in spots[done..done + count] {
      invariant is_placed(stops, spots, plan.counts, strings, done + at)

      strings[spot.string] = :pressed(Press { fret: spot.fret, finger: index + 1 })
    }

    done += count
  }

  proof plan_fits(stops, spots, plan, strings)
  Fingering { strings, effort: plan.effort }
}

// Whether the finger that presses `fret` on an earlier string can lie across to the next string.
pub fn extends_barre(earlier: [Stop], fret: Fret) -> Bool {
  claim result == can_share(earlier, fret)

  for stop in reverse earlier {
    :fretted(other) = stop else return false
    if other <= fret { return other == fret }
  }

  false
}

// Shares `spots` among `finger` and those after it. `last` is the nearest finger that's down.
//
// This and `plans_within` take the same shares, by `longest_share` and `share_effort`. They're
// apart for speed, since this runs for every set of frets that the search finishes. It keeps no
// list, and only weighs a share once the rest of the spots have fingers. `plans_within` has to
// weigh it first, to keep to its limit. With one walk for both, a twelve-string's list took a
// quarter longer.
fn easiest_plan(stops: [Stop], spots: [Spot], finger: Int, last: (Finger, Spot)?) -> Plan? {
  require 1 <= finger <= 5
  proved require are_in_order(spots)
  decreases 5 - finger

  claim if result is some(plan) { is_plan(stops, spots, finger, plan) }
  claim if are_chained(stops, spots)
      and (spots.is_empty() or starts_finger(stops, spots[0]))
      and count_starts(stops, spots) <= 5 - finger {
    result is not none
  }

  if spots.is_empty() { return Plan { counts: [0; 4], effort: 0 } }
  if finger == 5 { return none }

  var best = easiest_plan(stops, spots, finger + 1, last)
  for count in 1..longest_share(stops, spots) + 1 {
    rest = easiest_plan(stops, spots[count..], finger + 1, (finger, spots[0])) else continue
    plan = rest.with_share(finger, count, share_effort(stops, spots[..count], finger, last))

    // A tie goes to the later plan, which uses earlier fingers and fewer of them.
    if best is not some(known) or plan.effort <= known.effort { best = plan }
  }

  best
}

// Like `easiest_plan`, but returns every plan whose effort is at most `limit`.
fn plans_within(
  stops: [Stop],
  spots: [Spot],
  finger: Int,
  last: (Finger, Spot)?,
  limit: Int,
) -> List<Plan> {
  require 1 <= finger <= 5
  proved require are_in_order(spots)
  decreases 5 - finger

  claim every plan in result { is_plan(stops, spots, finger, plan) and plan.effort <= limit }

  // No finger's effort is negative, so the later ones can't make up for the earlier.
  if limit < 0 { return [] }
  if spots.is_empty() { return [Plan { counts: [0; 4], effort: 0 }] }
  if finger == 5 { return [] }

  var plans = plans_within(stops, spots, finger + 1, last, limit)
  for count in 1..longest_share(stops, spots) + 1 {
    invariant every plan in plans { is_plan(stops, spots, finger, plan) and plan.effort <= limit }

    effort = share_effort(stops, spots[..count], finger, last)
    rests = plans_within(stops, spots[count..], finger + 1, (finger, spots[0]), limit - effort)
    for rest in rests { plans.push(rest.with_share(finger, count, effort)) }
  }

  plans
}

// How many of the first spots one finger can take, by lying across them.
inline fn longest_share(stops: [Stop], spots: [Spot]) -> Size {
  require not spots.is_empty()

  claim 1 <= result <= spots.size
  claim every i in 1..result {
    spots[i].fret == spots[0].fret and not starts_finger(stops, spots[i])
  }

  claim every count in 1..=result {
    count_starts(stops, spots[..count]) == Int(starts_finger(stops, spots[0]))
  }

  claim if result < spots.size and are_chained(stops, spots) { starts_finger(stops, spots[result]) }

  for at in 1..spots.size {
    spot = spots[at]
    if spot.fret != spots[0].fret or not extends_barre(stops[..spot.string], spot.fret) {
      return at
    }
  }

  spots.size
}

// Adds a finger that takes `count` spots to a plan for the spots after them.
fn Plan.with_share(self, finger: Finger, count: Size, effort: Int) -> Plan {
  var plan = self
  plan.counts[finger - 1] = count
  plan.effort += effort
  plan
}

// What it takes for one finger to press these spots.
inline fn share_effort(stops: [Stop], share: [Spot], finger: Finger, last: (Finger, Spot)?) -> Int {
  landing_effort(last, finger, share[0])
    + barre_effort(stops, finger, share[0], share[share.size - 1])
}

// What it takes to put a finger on its first spot.
fn landing_effort(last: (Finger, Spot)?, finger: Finger, to: Spot) -> Int {
  reaching = if last is some((other, from)) { stretch_effort(other, from, finger, to) } else { 0 }
  pressing = if finger == 4 { finger_effort + little_finger_effort } else { finger_effort }
  reaching + pressing
}

// A relaxed hand has one finger to a fret, or neighboring fingers on the same fret.
fn stretch_effort(one: Finger, from: Spot, other: Finger, to: Spot) -> Int {
  frets = to.fret - from.fret
  fingers = other - one
  spread = spread_effort * max(frets - fingers, 0)
  cramp = cramp_effort * max(fingers - 1 - frets, 0)

  // The middle finger can't go far toward the treble while the index stays on a bass string.
  strings = to.string - from.string
  twist = if other == 2 and frets == 0 { twist_effort * max(strings - easy_twist, 0) } else { 0 }
  spread + cramp + twist
}

fn barre_effort(stops: [Stop], finger: Finger, from: Spot, to: Spot) -> Int {
  strings = to.string - from.string + 1
  if strings == 1 { return 0 }

  // The finger has to bend backward to clear a string that rings beyond it from further back.
  must_bend = stops[to.string + 1..].any(stop => {
    stop is :open or (stop is :fretted(fret) and fret < to.fret)
  })

  flat = if finger == 1 {
    min(strings, max_index_barre_effort)
  } else {
    strings + other_barre_effort
  }

  if not must_bend { return flat }
  flat + if strings >= long_barre { long_bend_effort } else { bend_effort }
}
