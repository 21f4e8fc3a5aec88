// Why a song's network never costs more than the shapes that it picks, and when it costs the same.

part of song

spec fn Song.has_tour(self, tour: [Size]) -> Bool {
  if @repeats { tour == @places + @places } else { tour == @places }
}

spec fn hand_for(shapes: [Shape], chord: Int) -> Hand { hand_of(shape_for(shapes, chord)) }

// Movement.

proof fn start_is_ignored(start: [Shape], rest: [Shape], at: Int) {
  require 0 <= at <= rest.size
  decreases rest.size - at

  claim route.movement_from(start + rest, start.size + at) == route.movement_from(rest, at)
  claim if at < rest.size {
    route.hand_at(start + rest, start.size + at) == route.hand_at(rest, at)
  }

  if at < rest.size { start_is_ignored(start, rest, at + 1) }
}

proof fn first_round_is_counted(song: Song, tour: [Size], shapes: [Shape]) {
  require song.has_tour(tour)

  claim song.movement_of(shapes)
    == route.movement_from(played(tour, shapes), 0)
      - route.movement_from(played(tour, shapes), song.places.size)

  once = played(song.places, shapes)
  if song.repeats { start_is_ignored(once, once, 0) }
}

proof fn direction_is_ignored(a: Hand, b: Hand) {
  claim movement(a, b) == movement(b, a) and slide(a, b) == slide(b, a)
}

// A position that's lent to the next hand only changes the slide.
proof fn only_the_slide_differs(from: Hand, to: Hand, ready: Hand) {
  require ready.fingers == to.fingers

  claim movement(from.ready_for(ready), ready)
    == movement(from, to) - slide(from, to) + slide(from, ready)
}

// Traffic.

spec fn Traffic.movement_of(self, from: Hand, to: Hand) -> Int {
  @changes * movement(from, to) + @crossings * slide(from, to)
}

spec fn Traffic.total(self, shapes: [Shape]) -> Int {
  @movement_of(hand_for(shapes, @first), hand_for(shapes, @second))
}

spec fn traffic_total(traffic: [Traffic], shapes: [Shape]) -> Int {
  traffic.sum(pair => pair.total(shapes))
}

proof fn traffic_adds_up(
  before: [Traffic],
  after: [Traffic],
  at: Size,
  added: Traffic,
  shapes: [Shape],
) {
  require at < before.size == after.size, after == before.with_item_at(at, after[at])
  require after[at].first == before[at].first == min(added.first, added.second)
  require after[at].second == before[at].second == max(added.first, added.second)
  require after[at].changes == before[at].changes + added.changes
  require after[at].crossings == before[at].crossings + added.crossings

  claim traffic_total(after, shapes) == traffic_total(before, shapes) + added.total(shapes)

  direction_is_ignored(hand_for(shapes, added.first), hand_for(shapes, added.second))
  prove after[at].total(shapes) == before[at].total(shapes) + added.total(shapes)
  sum_with(before, at, after[at], pair => pair.total(shapes))
}

spec fn is_set(flags: [Bool], at: Int) -> Bool { flags.get(at) else false }

// The first chord from a place onward that isn't sure to be open.
spec fn landing_from(tour: [Size], is_always_open: [Bool], at: Int) -> Size? {
  decreases tour.size - at

  chord = try tour.get(at)
  if is_set(is_always_open, chord) { landing_from(tour, is_always_open, at + 1) } else { chord }
}

spec fn estimate_at(tour: [Size], is_always_open: [Bool], shapes: [Shape], at: Int) -> Int {
  chord = tour.get(at) else return 0
  next = tour.get(at + 1) else return 0
  movement(hand_for(shapes, chord), hand_for(shapes, next))
    + if is_set(is_always_open, next)
        and landing_from(tour, is_always_open, at + 1) is some(beyond) {
          slide(hand_for(shapes, chord), hand_for(shapes, beyond))
        } else {
          0
        }
}

spec fn estimate_from(
  tour: [Size],
  end: Int,
  is_always_open: [Bool],
  shapes: [Shape],
  at: Int,
) -> Int {
  decreases end - at

  if at >= end { return 0 }
  estimate_at(tour, is_always_open, shapes, at)
    + estimate_from(tour, end, is_always_open, shapes, at + 1)
}

spec fn are_open_where_said(is_always_open: [Bool], shapes: [Shape]) -> Bool {
  every chord in 0..is_always_open.size {
    if is_always_open[chord] { hand_for(shapes, chord).position is none }
  }
}

spec fn are_fretted_elsewhere(is_always_open: [Bool], shapes: [Shape], places: [Size]) -> Bool {
  every chord in places {
    is_set(is_always_open, chord) or hand_for(shapes, chord).position is not none
  }
}

spec fn Song.is_counted_by(
  self,
  traffic: [Traffic],
  is_always_open: [Bool],
  shapes: [Shape],
) -> Bool {
  if are_open_where_said(is_always_open, shapes) {
    traffic_total(traffic, shapes) <= @movement_of(shapes)
      and if are_fretted_elsewhere(is_always_open, shapes, @places) {
        traffic_total(traffic, shapes) == @movement_of(shapes)
      }
  }
}

proof fn hand_waits_at_landing(tour: [Size], is_always_open: [Bool], shapes: [Shape], at: Int) {
  require 0 <= at < tour.size, are_open_where_said(is_always_open, shapes)
  decreases tour.size - at

  spec hand = route.hand_at(played(tour, shapes), at)

  claim hand.fingers == hand_for(shapes, tour[at]).fingers
  claim match landing_from(tour, is_always_open, at) {
    some(chord) => tour.has(chord)
      and not is_set(is_always_open, chord)
      and (hand_for(shapes, chord).position is none
        or hand.position == hand_for(shapes, chord).position)
    none => hand.position is none
  }

  if at + 1 < tour.size { hand_waits_at_landing(tour, is_always_open, shapes, at + 1) }
}

proof fn step_is_a_bound(tour: [Size], is_always_open: [Bool], shapes: [Shape], at: Int) {
  require 0 <= at < tour.size, are_open_where_said(is_always_open, shapes)

  spec whole = played(tour, shapes)
  spec step = route.movement_from(whole, at) - route.movement_from(whole, at + 1)

  claim estimate_at(tour, is_always_open, shapes, at) <= step
  claim if are_fretted_elsewhere(is_always_open, shapes, tour) {
    estimate_at(tour, is_always_open, shapes, at) == step
  }

  if at + 1 < tour.size {
    hand_waits_at_landing(tour, is_always_open, shapes, at + 1)
    only_the_slide_differs(
      hand_for(shapes, tour[at]),
      hand_for(shapes, tour[at + 1]),
      route.hand_at(whole, at + 1),
    )
    prove route.hand_at(whole, at)
      == hand_for(shapes, tour[at]).ready_for(route.hand_at(whole, at + 1))
    prove step == movement(route.hand_at(whole, at), route.hand_at(whole, at + 1))
  }
}

proof fn estimate_is_a_bound(
  tour: [Size],
  end: Int,
  is_always_open: [Bool],
  shapes: [Shape],
  at: Int,
) {
  require 0 <= at <= end <= tour.size
  decreases end - at

  spec whole = played(tour, shapes)
  spec moved = route.movement_from(whole, at) - route.movement_from(whole, end)
  spec estimate = estimate_from(tour, end, is_always_open, shapes, at)

  claim if are_open_where_said(is_always_open, shapes) {
    estimate <= moved
      and if are_fretted_elsewhere(is_always_open, shapes, tour) { estimate == moved }
  }

  if at < end and are_open_where_said(is_always_open, shapes) {
    estimate_is_a_bound(tour, end, is_always_open, shapes, at + 1)
    step_is_a_bound(tour, is_always_open, shapes, at)
  }
}

// The network.

spec fn are_picked(candidates: [List<Shape>], picks: [Size], shapes: [Shape]) -> Bool {
  picks.size == candidates.size == shapes.size and every chord in 0..candidates.size {
    picks[chord] < candidates[chord].size and shapes[chord] == candidates[chord][picks[chord]]
  }
}

spec fn Traffic.is_priced_by(self, link: Link, candidates: [List<Shape>], smoothness: Int) -> Bool {
  link.ends[0] == @first
    and link.ends[1] == @second
    and @first < candidates.size
    and @second < candidates.size
    and every i, from in candidates[@first] {
      every j, to in candidates[@second] {
        network.cell(link.costs, i, j) == smoothness * @movement_of(hand_of(from), hand_of(to))
      }
    }
}

spec fn Song.is_bounded_by(
  self,
  costs: Network,
  candidates: [List<Shape>],
  smoothness: Int,
) -> Bool {
  costs.costs.size == candidates.size
    and (every chord in 0..candidates.size { costs.costs[chord].size == candidates[chord].size })
    and every picks: List<Size> {
      every shapes: List<Shape> {
        if are_picked(candidates, picks, shapes) {
          costs.cost(picks) <= @cost_of(shapes, smoothness)
            and if every chord in 0..candidates.size {
              is_open(shapes[chord]) == are_open(candidates[chord])
            } {
              costs.cost(picks) == @cost_of(shapes, smoothness)
            }
        }
      }
    }
}

proof fn plays_add_up(places: [Size], shapes: [Shape]) {
  require every chord in places { chord < shapes.size }
  decreases places.size

  claim range_list(0, shapes.size)
      .sum(chord => places.count(place => place == chord) * shape_for(shapes, chord).penalty)
    == places.sum(chord => shape_for(shapes, chord).penalty)

  if places.last() is some(last) {
    earlier = places[..places.size - 1]
    plays_add_up(earlier, shapes)
    sum_differs_at(
      range_list(0, shapes.size),
      last,
      chord => places.count(place => place == chord) * shape_for(shapes, chord).penalty,
      chord => earlier.count(place => place == chord) * shape_for(shapes, chord).penalty,
    )
  }
}

proof fn links_add_up(
  traffic: [Traffic],
  links: [Link],
  picks: [Size],
  shapes: [Shape],
  smoothness: Int,
) {
  require traffic.size == links.size
  require every at in 0..links.size {
    links[at].cost(picks) == smoothness * traffic[at].total(shapes)
  }

  decreases links.size

  claim links.sum(link => link.cost(picks)) == smoothness * traffic_total(traffic, shapes)

  if links.size > 0 {
    links_add_up(traffic[..links.size - 1], links[..links.size - 1], picks, shapes, smoothness)
  }
}

proof fn network_is_a_bound(
  song: Song,
  candidates: [List<Shape>],
  smoothness: Smoothness,
  is_always_open: [Bool],
  traffic: [Traffic],
  built: Network,
) {
  require every chord in song.places { chord < candidates.size }
  require built.costs.size == candidates.size == is_always_open.size,
    built.links.size == traffic.size
  require every chord in 0..candidates.size {
    is_always_open[chord] == are_open(candidates[chord])
      and built.costs[chord].size == candidates[chord].size
      and every i, shape in candidates[chord] {
        built.costs[chord][i] == song.places.count(place => place == chord) * shape.penalty
      }
  }

  require every at, pair in traffic { pair.is_priced_by(built.links[at], candidates, smoothness) }
  require every shapes: List<Shape> { song.is_counted_by(traffic, is_always_open, shapes) }

  claim song.is_bounded_by(built, candidates, smoothness)

  prove every picks: List<Size> {
    every shapes: List<Shape> {
      if are_picked(candidates, picks, shapes) {
        built.cost(picks) == song.penalty_of(shapes) + smoothness * traffic_total(traffic, shapes)
          and are_open_where_said(is_always_open, shapes)
          and song.is_counted_by(traffic, is_always_open, shapes)
      }
    }
  } by {
    plays_add_up(song.places, shapes)
    prove every chord in 0..candidates.size {
      network.cell(built.costs, chord, network.pick_at(picks, chord))
        == song.places.count(place => place == chord) * shape_for(shapes, chord).penalty
    }

    prove network.picked_total(built.costs, picks) == song.penalty_of(shapes)
    links_add_up(traffic, built.links, picks, shapes, smoothness)
  }
}

proof fn no_shapes_beat_network(
  song: Song,
  candidates: [List<Shape>],
  smoothness: Int,
  costs: Network,
  least: Int,
  shapes: List<Shape>,
) {
  require song.is_bounded_by(costs, candidates, smoothness), route.is_route(candidates, shapes)
  require every picks: List<Size> {
    if costs.allows(picks) { least <= costs.cost(picks) }
  }

  claim least <= song.cost_of(shapes, smoothness)

  picks: List<Size> =
    List.filled_by(candidates.size, chord => Size(candidates[chord].find(shapes[chord]) else 0))
  prove are_picked(candidates, picks, shapes) and costs.allows(picks)
}

proof fn cheap_shapes_are_kept(
  song: Song,
  candidates: [List<Shape>],
  smoothness: Int,
  costs: Network,
  ceiling: Int,
  kept: [List<Size>],
  shapes: List<Shape>,
) {
  require song.is_bounded_by(costs, candidates, smoothness), route.is_route(candidates, shapes)
  require song.cost_of(shapes, smoothness) < ceiling, kept.size == candidates.size
  require every picks: List<Size> {
    if costs.allows(picks) and costs.cost(picks) < ceiling {
      every node, pick in picks { kept[node].has(pick) }
    }
  }

  claim every chord, shape in shapes {
    any pick in kept[chord] {
      pick < candidates[chord].size and candidates[chord][pick] == shape
    }
  }

  picks: List<Size> =
    List.filled_by(candidates.size, chord => Size(candidates[chord].find(shapes[chord]) else 0))
  prove are_picked(candidates, picks, shapes) and costs.allows(picks)
}

// Smoothness 0.

proof fn penalties_compare(places: [Size], shapes: [Shape], other: [Shape]) {
  require every chord in places {
    shape_for(shapes, chord).penalty <= shape_for(other, chord).penalty
  }

  decreases places.size

  spec total = places.sum(chord => shape_for(shapes, chord).penalty)
  spec other_total = places.sum(chord => shape_for(other, chord).penalty)

  claim total <= other_total
  claim if total == other_total {
    every chord in places {
      shape_for(shapes, chord).penalty == shape_for(other, chord).penalty
    }
  }

  if places.size > 0 { penalties_compare(places[..places.size - 1], shapes, other) }
}

proof fn easiest_suffice(
  song: Song,
  easiest: [List<Shape>],
  shapes: List<Shape>,
  other: List<Shape>,
) {
  require route.is_route(easiest, shapes), other.size == shapes.size
  require every chord in 0..shapes.size {
    shapes[chord].penalty <= other[chord].penalty
      and (easiest[chord].has(other[chord]) or shapes[chord].penalty < other[chord].penalty)
  }

  require every rival: List<Shape> {
    if route.is_route(easiest, rival) { song.cost_of(shapes, 1) <= song.cost_of(rival, 1) }
  }

  claim song.is_no_worse(shapes, other, 0)

  penalties_compare(song.places, shapes, other)
  if song.penalty_of(shapes) == song.penalty_of(other) {
    // They can only differ in a chord that's never played.
    rival: List<Shape> = List.filled_by(shapes.size, chord => if easiest[chord].has(other[chord]) {
      other[chord]
    } else {
      shapes[chord]
    })

    prove route.is_route(easiest, rival)
    prove played(song.places, rival) == played(song.places, other)
    prove song.penalty_of(rival) == song.penalty_of(other)
  }
}
