// Picks one shape for each chord of a progression, so that the hand moves little.

import ./movement { Hand, hand_of, movement }
import ./shape { Shape }

// How many points of penalty one unit of movement is worth. By movement alone, the best routes
// would mute strings just to keep a finger still. The limit only keeps a route's cost from
// overflowing.
pub type Smoothness = Int where 0 <= it <= 1_000_000

// A way from one chord to the end. It plays that chord's shape `pick` with `hand`, and goes on by
// the next chord's way `next`.
data Way { pick: Size, hand: Hand, cost: Int, next: Size }

// Whether a route has one shape from each list.
pub spec fn is_route(candidates: [List<Shape>], route: [Shape]) -> Bool {
  route.size == candidates.size and every at in 0..candidates.size { candidates[at].has(route[at]) }
}

// The penalties and the weighted movement of a route, from one of its shapes to the end.
pub spec fn cost_from(route: [Shape], at: Int, smoothness: Int) -> Int {
  decreases route.size - at

  if at < 0 or at >= route.size { return 0 }
  if at == route.size - 1 { return route[at].penalty }
  route[at].penalty
    + smoothness * movement(hand_at(route, at), hand_at(route, at + 1))
    + cost_from(route, at + 1, smoothness)
}

// The hand that plays one of a route's shapes.
pub spec fn hand_at(route: [Shape], at: Int) -> Hand {
  require 0 <= at < route.size
  decreases route.size - at

  hand = hand_of(route[at])
  if at == route.size - 1 { hand } else { hand.ready_for(hand_at(route, at + 1)) }
}

// Whether another route is as easy as this one, and has less movement.
pub spec fn beats(other: [Shape], route: [Shape]) -> Bool {
  penalties_from(other, 0) <= penalties_from(route, 0)
    and movement_from(other, 0) < movement_from(route, 0)
}

spec fn penalties_from(route: [Shape], at: Int) -> Int {
  decreases route.size - at

  if at < 0 or at >= route.size { 0 } else { route[at].penalty + penalties_from(route, at + 1) }
}

pub spec fn movement_from(route: [Shape], at: Int) -> Int {
  decreases route.size - at
  claim result >= 0

  if at < 0 or at >= route.size - 1 { return 0 }
  movement(hand_at(route, at), hand_at(route, at + 1)) + movement_from(route, at + 1)
}

// Whatever is played between two shapes, a route's movement covers the frets from one to the other.
pub proof fn no_slide_is_free(route: [Shape], from: Size, to: Size) {
  require from <= to < route.size

  claim if hand_of(route[from]).position is some(start)
      and hand_of(route[to]).position is some(end) {
    movement_from(route, from) >= (end - start).abs()
  }

  slides_add_up(route, from, to)
}

// Returns one shape from each list, with the least total of penalties and weighted movement.
pub fn smoothest(candidates: [List<Shape>], smoothness: Smoothness) -> List<Shape> {
  require every shapes in candidates { shapes.size > 0 }

  claim is_route(candidates, result)
  claim every other: List<Shape> {
    if is_route(candidates, other) {
      cost_from(result, 0, smoothness) <= cost_from(other, 0, smoothness)
        and not beats(other, result)
    }
  }

  // When movement costs nothing, it still has to decide between shapes that are equally easy.
  if smoothness == 0 {
    easiest = candidates.map(easiest_of)
    route = cheapest(easiest, 1)
    prove every other: List<Shape> {
      if is_route(candidates, other) {
        cost_from(route, 0, 0) <= cost_from(other, 0, 0) and not beats(other, route)
      }
    } by {
      penalties_compare(route, other, 0)
      cost_splits(route, 0, 1)
      cost_splits(other, 0, 1)
    }

    return route
  }

  // A route that was as easy with less movement would cost less.
  cheapest(candidates, smoothness)
}

// The shapes that have the least penalty.
pub fn easiest_of(shapes: List<Shape>) -> List<Shape> {
  claim if shapes.size > 0 { result.size > 0 }
  claim every shape in result {
    shapes.has(shape) and every other in shapes { shape.penalty <= other.penalty }
  }

  claim every shape in shapes {
    result.has(shape) or every kept in result { kept.penalty < shape.penalty }
  }

  best = shapes.min_by(shape => shape.penalty) else return []
  shapes.filter(shape => shape.penalty == best.penalty)
}

fn cheapest(candidates: [List<Shape>], smoothness: Smoothness) -> List<Shape> {
  require every shapes in candidates { shapes.size > 0 }

  claim is_route(candidates, result)
  claim every other: List<Shape> {
    if is_route(candidates, other) {
      cost_from(result, 0, smoothness) <= cost_from(other, 0, smoothness)
    }
  }

  ways = best_ways(candidates, smoothness)
  first = ways.first() else return []

  start = first.find_min_by(way => way.cost) else panic("each chord has a shape")
  steps = follow(ways, start)
  route = List.filled_by(candidates.size, at => candidates[at][ways[at][steps[at]].pick])

  proof costs_its_way(candidates, ways, smoothness, steps, route, 0)
  prove every other: List<Shape> {
    if is_route(candidates, other) { first[start].cost <= cost_from(other, 0, smoothness) }
  } by {
    no_route_beats_ways(candidates, ways, smoothness, other, 0)
  }

  route
}

fn follow(ways: [List<Way>], start: Size) -> List<Size> {
  claim is_followed(ways, result)
  claim if ways.size > 0 { result[0] == start }

  var steps = List<Size>(), step = start
  for at, row in ways {
    invariant if at == 0 {
      step == start
    } else {
      steps[0] == start and step == ways[at - 1][steps[at - 1]].next
    }

    steps.push(step)
    step = row[step].next
  }

  steps
}

// Works back from the last chord, and returns the cheapest way onward for each hand that could
// play each chord. A shape of open strings has a hand for each place that might be needed next.
fn best_ways(candidates: [List<Shape>], smoothness: Smoothness) -> List<List<Way>> {
  claim are_best_from(candidates, result, smoothness, 0)

  var ways = List.filled(candidates.size, List<Way>())
  for at in reverse 0..candidates.size {
    // The later chords already have their best ways.
    invariant are_best_from(candidates, ways, smoothness, at)

    ways[at] = if at == candidates.size - 1 {
      List.filled_by(candidates[at].size, pick => last_way(candidates[at], pick))
    } else {
      ways_from(candidates[at], ways[at + 1], smoothness)
    }
  }

  ways
}

fn last_way(shapes: [Shape], pick: Size) -> Way {
  Way { pick, hand: hand_of(shapes[pick]), cost: shapes[pick].penalty, next: 0 }
}

fn ways_from(shapes: [Shape], onward: [Way], smoothness: Smoothness) -> List<Way> {
  claim are_best_ways(result, shapes, onward, smoothness)

  var ways = List<Way>()
  for pick, shape in shapes {
    invariant every way in ways { is_way(way, shapes, onward, smoothness) }
    invariant every i in 0..pick { covers(ways, shapes[i], onward, smoothness) }

    ways.append(ways_through(shape, pick, onward, smoothness))
  }

  cheapest_by_hand(ways)
}

fn ways_through(shape: Shape, pick: Size, onward: [Way], smoothness: Smoothness) -> List<Way> {
  claim every way in result {
    way.pick == pick and goes_through(way, shape, onward, smoothness)
  }

  claim covers(result, shape, onward, smoothness)

  alone = hand_of(shape)
  ways = List.filled_by(onward.size, next => {
    hand = alone.ready_for(onward[next].hand)
    cost = shape.penalty + smoothness * movement(hand, onward[next].hand) + onward[next].cost
    Way { pick, hand, cost, next }
  })

  cheapest_by_hand(ways)
}

// The chord before only sees a way's hand and its cost, so one way is enough for each hand.
fn cheapest_by_hand(ways: [Way]) -> List<Way> {
  claim every kept in result { ways.has(kept) }
  claim every way in ways { has_way(result, way.hand, way.cost) }

  var best = List<Way>()
  for way in ways {
    match best.find_where(kept => kept.hand == way.hand) {
      some(i) => if way.cost < best[i].cost { best[i] = way }
      none => best.push(way)
    }
  }

  best
}

// Whether one of the ways has this hand, and costs no more than this.
spec fn has_way(ways: [Way], hand: Hand, cost: Int) -> Bool {
  any way in ways { way.hand == hand and way.cost <= cost }
}

spec fn hand_before(shape: Shape, onward: Way) -> Hand { hand_of(shape).ready_for(onward.hand) }

spec fn cost_through(shape: Shape, onward: Way, smoothness: Int) -> Int {
  shape.penalty + smoothness * movement(hand_before(shape, onward), onward.hand) + onward.cost
}

spec fn goes_through(way: Way, shape: Shape, onward: [Way], smoothness: Int) -> Bool {
  way.next < onward.size
    and way.hand == hand_before(shape, onward[way.next])
    and way.cost == cost_through(shape, onward[way.next], smoothness)
}

spec fn is_way(way: Way, shapes: [Shape], onward: [Way], smoothness: Int) -> Bool {
  way.pick < shapes.size and goes_through(way, shapes[way.pick], onward, smoothness)
}

// Whether the ways are as good as any that goes through a shape.
spec fn covers(ways: [Way], shape: Shape, onward: [Way], smoothness: Int) -> Bool {
  every next in onward {
    has_way(ways, hand_before(shape, next), cost_through(shape, next, smoothness))
  }
}

spec fn are_best_ways(ways: [Way], shapes: [Shape], onward: [Way], smoothness: Int) -> Bool {
  (every way in ways { is_way(way, shapes, onward, smoothness) })
    and every shape in shapes { covers(ways, shape, onward, smoothness) }
}

spec fn are_last_ways(ways: [Way], shapes: [Shape]) -> Bool {
  ways.size == shapes.size and every i, way in ways {
    way.pick == i and way.hand == hand_of(shapes[i]) and way.cost == shapes[i].penalty
  }
}

spec fn are_best_from(
  candidates: [List<Shape>],
  ways: [List<Way>],
  smoothness: Int,
  start: Size,
) -> Bool {
  ways.size == candidates.size and every at in start..candidates.size {
    if at == candidates.size - 1 {
      are_last_ways(ways[at], candidates[at])
    } else {
      are_best_ways(ways[at], candidates[at], ways[at + 1], smoothness)
    }
  }
}

spec fn is_followed(ways: [List<Way>], steps: [Size]) -> Bool {
  steps.size == ways.size and every at in 0..ways.size {
    steps[at] < ways[at].size and (at == ways.size - 1 or steps[at + 1] == ways[at][steps[at]].next)
  }
}

// The route that follows the ways costs what they say.
proof fn costs_its_way(
  candidates: [List<Shape>],
  ways: [List<Way>],
  smoothness: Int,
  steps: [Size],
  route: [Shape],
  at: Size,
) {
  require are_best_from(candidates, ways, smoothness, 0), is_followed(ways, steps)
  require at < route.size == candidates.size
  require every i in 0..route.size { route[i] == candidates[i][ways[i][steps[i]].pick] }
  decreases route.size - at

  claim cost_from(route, at, smoothness) == ways[at][steps[at]].cost
  claim hand_at(route, at) == ways[at][steps[at]].hand

  if at + 1 < route.size {
    costs_its_way(candidates, ways, smoothness, steps, route, at + 1)
  }
}

// No route costs less from one of its shapes than the way that has the same hand there.
proof fn no_route_beats_ways(
  candidates: [List<Shape>],
  ways: [List<Way>],
  smoothness: Int,
  route: [Shape],
  at: Size,
) {
  require are_best_from(candidates, ways, smoothness, 0),
    is_route(candidates, route),
    at < route.size
  decreases route.size - at

  claim has_way(ways[at], hand_at(route, at), cost_from(route, at, smoothness))

  if at + 1 < route.size {
    no_route_beats_ways(candidates, ways, smoothness, route, at + 1)
  }
}

proof fn cost_splits(route: [Shape], at: Size, smoothness: Int) {
  decreases route.size - at

  claim cost_from(route, at, smoothness)
    == penalties_from(route, at) + smoothness * movement_from(route, at)

  if at < route.size { cost_splits(route, at + 1, smoothness) }
}

// If no shape of a route is easier than this one's, the totals only tie when each shape does.
proof fn penalties_compare(route: [Shape], other: [Shape], at: Size) {
  require route.size == other.size,
    every i in 0..route.size { route[i].penalty <= other[i].penalty }
  decreases route.size - at

  claim penalties_from(route, at) <= penalties_from(other, at)
  claim if penalties_from(route, at) == penalties_from(other, at) {
    every i in at..route.size { route[i].penalty == other[i].penalty }
  }

  if at < route.size { penalties_compare(route, other, at + 1) }
}

proof fn slides_add_up(route: [Shape], from: Size, to: Size) {
  require from <= to < route.size
  decreases to - from

  claim if hand_of(route[to]).position is some(end) {
    hand_at(route, from).position is some(start)
      and movement_from(route, from) >= (end - start).abs()
  }

  if from < to {
    slides_add_up(route, from + 1, to)
    prove movement(hand_at(route, from), hand_at(route, from + 1)) returns _
  }
}
