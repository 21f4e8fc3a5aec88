// Picks one shape for each chord of a progression, so that the hand moves little.

part proofs/route

import ./movement { Hand, hand_of, movement }
import ./shape { Shape }

// The penalty that one unit of movement is worth. The limit only keeps a cost from overflowing.
pub type Smoothness = Int where 0 <= it <= 1_000_000

// A way from one chord to the end. It plays that chord's shape `pick` with `hand`, and goes on by
// the next chord's way `next`.
data Way { pick: Size, hand: Hand, cost: Int, next: Size }

// Whether a route has one shape from each list.
pub spec fn is_route(candidates: [List<Shape>], route: [Shape]) -> Bool {
  route.size == candidates.size and every at in 0..candidates.size { candidates[at].has(route[at]) }
}

// The penalties and the weighted movement of a route, from one of its shapes to the end.
pub spec fn cost_from(route: [Shape], at: Int, smoothness: Int) -> Int {
  decreases route.size - at

  if at < 0 or at >= route.size { return 0 }
  if at == route.size - 1 { return route[at].penalty }
  route[at].penalty
    + smoothness * movement(hand_at(route, at), hand_at(route, at + 1))
    + cost_from(route, at + 1, smoothness)
}

// The hand that plays one of a route's shapes.
pub spec fn hand_at(route: [Shape], at: Int) -> Hand {
  require 0 <= at < route.size
  decreases route.size - at

  hand = hand_of(route[at])
  if at == route.size - 1 { hand } else { hand.ready_for(hand_at(route, at + 1)) }
}

// Whether another route is as easy as this one, and has less movement.
pub spec fn beats(other: [Shape], route: [Shape]) -> Bool {
  penalties_from(other, 0) <= penalties_from(route, 0)
    and movement_from(other, 0) < movement_from(route, 0)
}

spec fn penalties_from(route: [Shape], at: Int) -> Int {
  decreases route.size - at

  if at < 0 or at >= route.size { 0 } else { route[at].penalty + penalties_from(route, at + 1) }
}

pub spec fn movement_from(route: [Shape], at: Int) -> Int {
  decreases route.size - at
  claim result >= 0

  if at < 0 or at >= route.size - 1 { return 0 }
  movement(hand_at(route, at), hand_at(route, at + 1)) + movement_from(route, at + 1)
}

// Whatever is played between two shapes, a route's movement covers the frets from one to the other.
pub proof fn no_slide_is_free(route: [Shape], from: Size, to: Size) {
  require from <= to < route.size

  claim if hand_of(route[from]).position is some(start)
      and hand_of(route[to]).position is some(end) {
    movement_from(route, from) >= (end - start).abs()
  }

  slides_add_up(route, from, to)
}

// Returns one shape from each list, with the least total of penalties and weighted movement. By
// movement alone, the best routes would mute strings just to keep a finger still.
pub fn smoothest(candidates: [List<Shape>], smoothness: Smoothness) -> List<Shape> {
  require every shapes in candidates { shapes.size > 0 }

  claim is_route(candidates, result)
  claim every other: List<Shape> {
    if is_route(candidates, other) {
      cost_from(result, 0, smoothness) <= cost_from(other, 0, smoothness)
        and not beats(other, result)
    }
  }

  // When movement costs nothing, it still has to decide between shapes that are equally easy.
  if smoothness == 0 {
    easiest = candidates.map(easiest_of)
    route = cheapest(easiest, 1)
    prove every other: List<Shape> {
      if is_route(candidates, other) {
        cost_from(route, 0, 0) <= cost_from(other, 0, 0) and not beats(other, route)
      }
    } by {
      penalties_compare(route, other, 0)
      cost_splits(route, 0, 1)
      cost_splits(other, 0, 1)
    }

    return route
  }

  // A route that was as easy with less movement would cost less.
  cheapest(candidates, smoothness)
}

// The shapes that have the least penalty.
pub fn easiest_of(shapes: List<Shape>) -> List<Shape> {
  claim if shapes.size > 0 { result.size > 0 }
  claim every shape in result {
    shapes.has(shape) and every other in shapes { shape.penalty <= other.penalty }
  }

  claim every shape in shapes {
    result.has(shape) or every kept in result { kept.penalty < shape.penalty }
  }

  best = shapes.min_by(shape => shape.penalty) else return []
  shapes.filter(shape => shape.penalty == best.penalty)
}

fn cheapest(candidates: [List<Shape>], smoothness: Smoothness) -> List<Shape> {
  require every shapes in candidates { shapes.size > 0 }

  claim is_route(candidates, result)
  claim every other: List<Shape> {
    if is_route(candidates, other) {
      cost_from(result, 0, smoothness) <= cost_from(other, 0, smoothness)
    }
  }

  ways = best_ways(candidates, smoothness)
  first = ways.first() else return []

  start = first.find_min_by(way => way.cost) else panic("each chord has a shape")
  steps = follow(ways, start)
  route = List.filled_by(candidates.size, at => candidates[at][ways[at][steps[at]].pick])

  proof costs_its_way(candidates, ways, smoothness, steps, route, 0)
  prove every other: List<Shape> {
    if is_route(candidates, other) { first[start].cost <= cost_from(other, 0, smoothness) }
  } by {
    no_route_beats_ways(candidates, ways, smoothness, other, 0)
  }

  route
}

fn follow(ways: [List<Way>], start: Size) -> List<Size> {
  claim is_followed(ways, result)
  claim if ways.size > 0 { result[0] == start }

  var steps = List<Size>(), step = start
  for at, row in ways {
    invariant if at == 0 {
      step == start
    } else {
      steps[0] == start and step == ways[at - 1][steps[at - 1]].next
    }

    steps.push(step)
    step = row[step].next
  }

  steps
}

// Works back from the last chord, and returns the cheapest way onward for each hand that could
// play each chord. A shape of open strings has a hand for each place that might be needed next.
fn best_ways(candidates: [List<Shape>], smoothness: Smoothness) -> List<List<Way>> {
  claim are_best_from(candidates, result, smoothness, 0)

  var ways = List.filled(candidates.size, List<Way>())
  for at in reverse 0..candidates.size {
    // The later chords already have their best ways.
    invariant are_best_from(candidates, ways, smoothness, at)

    ways[at] = if at == candidates.size - 1 {
      List.filled_by(candidates[at].size, pick => last_way(candidates[at], pick))
    } else {
      ways_from(candidates[at], ways[at + 1], smoothness)
    }
  }

  ways
}

fn last_way(shapes: [Shape], pick: Size) -> Way {
  Way { pick, hand: hand_of(shapes[pick]), cost: shapes[pick].penalty, next: 0 }
}

fn ways_from(shapes: [Shape], onward: [Way], smoothness: Smoothness) -> List<Way> {
  claim are_best_ways(result, shapes, onward, smoothness)

  var ways = List<Way>()
  for pick, shape in shapes {
    invariant every way in ways { is_way(way, shapes, onward, smoothness) }
    invariant every i in 0..pick { covers(ways, shapes[i], onward, smoothness) }

    ways.append(ways_through(shape, pick, onward, smoothness))
  }

  cheapest_by_hand(ways)
}

fn ways_through(shape: Shape, pick: Size, onward: [Way], smoothness: Smoothness) -> List<Way> {
  claim every way in result {
    way.pick == pick and goes_through(way, shape, onward, smoothness)
  }

  claim covers(result, shape, onward, smoothness)

  alone = hand_of(shape)
  ways = List.filled_by(onward.size, next => {
    hand = alone.ready_for(onward[next].hand)
    cost = shape.penalty + smoothness * movement(hand, onward[next].hand) + onward[next].cost
    Way { pick, hand, cost, next }
  })

  cheapest_by_hand(ways)
}

// The chord before only sees a way's hand and its cost, so one way is enough for each hand.
fn cheapest_by_hand(ways: [Way]) -> List<Way> {
  claim every kept in result { ways.has(kept) }
  claim every way in ways { has_way(result, way.hand, way.cost) }

  var best = List<Way>()
  for way in ways {
    match best.find_where(kept => kept.hand == way.hand) {
      some(i) => if way.cost < best[i].cost { best[i] = way }
      none => best.push(way)
    }
  }

  best
}
