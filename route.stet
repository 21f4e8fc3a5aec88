// Picks one shape for each chord of a progression, so that the hand moves little.

import ./movement { Hand, hand_of, movement }
import ./shape { Shape }

// How many points of penalty one unit of movement is worth. By movement alone, the best routes
// would mute strings just to keep a finger still. The limit only keeps a route's cost from
// overflowing.
pub type Smoothness = Int where 0 <= it <= 1_000_000

// The cheapest way from one candidate to the end, and the next chord's candidate on that way.
data Way { cost: Int, next: Size }

// Whether a route has one shape from each list.
pub spec fn is_route(options: [List<Shape>], route: [Shape]) -> Bool {
  route.size == options.size and every at in 0..options.size { options[at].has(route[at]) }
}

// The penalties and the weighted movement of a route, from one of its shapes to the end.
pub spec fn cost_from(route: [Shape], at: Int, smoothness: Int) -> Int {
  decreases route.size - at

  if at < 0 or at >= route.size { return 0 }
  if at == route.size - 1 { return route[at].penalty }
  step_cost(route[at], route[at + 1], smoothness) + cost_from(route, at + 1, smoothness)
}

spec fn step_cost(from: Shape, to: Shape, smoothness: Int) -> Int {
  from.penalty + smoothness * movement(hand_of(from), hand_of(to))
}

// Whether another route is as easy as this one, and has less movement.
pub spec fn beats(other: [Shape], route: [Shape]) -> Bool {
  penalties_from(other, 0) <= penalties_from(route, 0)
    and movement_from(other, 0) < movement_from(route, 0)
}

spec fn penalties_from(route: [Shape], at: Int) -> Int {
  decreases route.size - at

  if at < 0 or at >= route.size { 0 } else { route[at].penalty + penalties_from(route, at + 1) }
}

spec fn movement_from(route: [Shape], at: Int) -> Int {
  decreases route.size - at

  if at < 0 or at >= route.size - 1 { return 0 }
  movement(hand_of(route[at]), hand_of(route[at + 1])) + movement_from(route, at + 1)
}

// Whatever is played between two shapes, a route's movement covers the frets from one to the other.
pub proof fn no_slide_is_free(route: [Shape], from: Size, to: Size) {
  require from <= to < route.size

  claim if hand_of(route[from]).position() is some(start)
      and hand_of(route[to]).position() is some(end) {
    movement_from(route, from) >= (end - start).abs()
  }
}

// Returns one shape from each list, with the least total of penalties and weighted movement.
pub fn smoothest(options: [List<Shape>], smoothness: Smoothness) -> List<Shape> {
  require every shapes in options { shapes.size > 0 }

  claim is_route(options, result)
  claim every other: List<Shape> {
    if is_route(options, other) {
      cost_from(result, 0, smoothness) <= cost_from(other, 0, smoothness)
        and not beats(other, result)
    }
  }

  // When movement costs nothing, it still has to decide between shapes that are equally easy.
  if smoothness == 0 {
    easiest = options.map(easiest_of)
    route = cheapest(easiest, 1)
    prove every other: List<Shape> {
      if is_route(options, other) {
        cost_from(route, 0, 0) <= cost_from(other, 0, 0) and not beats(other, route)
      }
    } by {
      penalties_compare(route, other, 0)
      cost_splits(route, 0, 1)
      cost_splits(other, 0, 1)
    }

    return route
  }

  // A route that was as easy with less movement would cost less.
  cheapest(options, smoothness)
}

// The shapes that have the least penalty.
fn easiest_of(shapes: List<Shape>) -> List<Shape> {
  claim if shapes.size > 0 { result.size > 0 }
  claim every shape in result {
    shapes.has(shape) and every other in shapes { shape.penalty <= other.penalty }
  }

  claim every shape in shapes {
    result.has(shape) or every kept in result { kept.penalty < shape.penalty }
  }

  best = shapes.min_by(shape => shape.penalty) else return []
  shapes.filter(shape => shape.penalty == best.penalty)
}

fn cheapest(options: [List<Shape>], smoothness: Smoothness) -> List<Shape> {
  require every shapes in options { shapes.size > 0 }

  claim is_route(options, result)
  claim every other: List<Shape> {
    if is_route(options, other) {
      cost_from(result, 0, smoothness) <= cost_from(other, 0, smoothness)
    }
  }

  ways = best_ways(options, smoothness)
  first = ways.first() else return []

  start = first.find_min_by(way => way.cost) else panic("each chord has a shape")
  picks = follow(ways, start)
  route = List.filled_by(options.size, at => options[at][picks[at]])

  proof costs_its_way(options, ways, smoothness, picks, route, 0)
  prove every other: List<Shape> {
    if is_route(options, other) { first[start].cost <= cost_from(other, 0, smoothness) }
  } by {
    if is_route(options, other) and options[0].find(other[0]) is some(pick) {
      no_route_beats_way(options, ways, smoothness, other, 0, pick)
    }
  }

  route
}

fn follow(ways: [List<Way>], start: Size) -> List<Size> {
  claim is_followed(ways, result)
  claim if ways.size > 0 { result[0] == start }

  var picks = List<Size>(), pick = start
  for at, row in ways {
    invariant if at == 0 {
      pick == start
    } else {
      picks[0] == start and pick == ways[at - 1][picks[at - 1]].next
    }

    picks.push(pick)
    pick = row[pick].next
  }

  picks
}

// Works back from the last chord, and returns the cheapest way onward from every shape.
fn best_ways(options: [List<Shape>], smoothness: Smoothness) -> List<List<Way>> {
  require every shapes in options { shapes.size > 0 }

  claim are_best_from(options, result, smoothness, 0)

  var ways = List.filled(options.size, List<Way>())
  for at in reverse 0..options.size {
    invariant are_best_from(options, ways, smoothness, at)

    ways[at] = if at == options.size - 1 {
      options[at].map(last => Way { cost: last.penalty, next: 0 })
    } else {
      ways_from(options[at], options[at + 1], ways[at + 1], smoothness)
    }
  }

  ways
}

fn ways_from(shapes: [Shape], nexts: [Shape], onward: [Way], smoothness: Smoothness) -> List<Way> {
  require 0 < nexts.size == onward.size

  claim result.size == shapes.size
  claim every i in 0..shapes.size { is_best_way(result[i], shapes[i], nexts, onward, smoothness) }

  hands = nexts.map(hand_of)
  shapes.map(shape => best_way(shape, hands, onward, smoothness))
}

fn best_way(from: Shape, nexts: [Hand], onward: [Way], smoothness: Smoothness) -> Way {
  require 0 < nexts.size == onward.size

  claim result.next < nexts.size
  claim result.cost == cost_through(from, nexts[result.next], onward[result.next], smoothness)
  claim every i in 0..nexts.size {
    result.cost <= cost_through(from, nexts[i], onward[i], smoothness)
  }

  hand = hand_of(from)
  var best = Way { cost: 0, next: 0 }
  for next, next_hand in nexts {
    invariant next == 0
      or best.cost == cost_through(from, nexts[best.next], onward[best.next], smoothness)

    // None of the shapes that have been tried is cheaper.
    invariant every i in 0..next {
      best.cost <= cost_through(from, nexts[i], onward[i], smoothness)
    }

    cost = from.penalty + smoothness * movement(hand, next_hand) + onward[next].cost
    if next == 0 or cost < best.cost { best = Way { cost, next } }
  }

  best
}

spec fn cost_through(from: Shape, to: Hand, onward: Way, smoothness: Int) -> Int {
  from.penalty + smoothness * movement(hand_of(from), to) + onward.cost
}

spec fn is_best_way(way: Way, from: Shape, nexts: [Shape], onward: [Way], smoothness: Int) -> Bool {
  way.next < nexts.size == onward.size
    and way.cost == step_cost(from, nexts[way.next], smoothness) + onward[way.next].cost
    and every next in 0..nexts.size {
      way.cost <= step_cost(from, nexts[next], smoothness) + onward[next].cost
    }
}

spec fn are_best_from(
  options: [List<Shape>],
  ways: [List<Way>],
  smoothness: Int,
  start: Size,
) -> Bool {
  ways.size == options.size and every at in start..options.size {
    ways[at].size == options[at].size and every i in 0..options[at].size {
      if at == options.size - 1 {
        ways[at][i].cost == options[at][i].penalty
      } else {
        is_best_way(ways[at][i], options[at][i], options[at + 1], ways[at + 1], smoothness)
      }
    }
  }
}

spec fn is_followed(ways: [List<Way>], picks: [Size]) -> Bool {
  picks.size == ways.size and every at in 0..ways.size {
    picks[at] < ways[at].size and (at == ways.size - 1 or picks[at + 1] == ways[at][picks[at]].next)
  }
}

// The route that follows the ways costs what they say.
proof fn costs_its_way(
  options: [List<Shape>],
  ways: [List<Way>],
  smoothness: Int,
  picks: [Size],
  route: [Shape],
  at: Size,
) {
  require are_best_from(options, ways, smoothness, 0), is_followed(ways, picks)
  require at < route.size == options.size
  require every i in 0..route.size { route[i] == options[i][picks[i]] }
  decreases route.size - at

  claim cost_from(route, at, smoothness) == ways[at][picks[at]].cost

  if at + 1 < route.size {
    costs_its_way(options, ways, smoothness, picks, route, at + 1)
  }
}

// No route costs less from one of its shapes than that shape's way does.
proof fn no_route_beats_way(
  options: [List<Shape>],
  ways: [List<Way>],
  smoothness: Int,
  route: [Shape],
  at: Size,
  pick: Size,
) {
  require are_best_from(options, ways, smoothness, 0), is_route(options, route)
  require at < route.size, pick < options[at].size, options[at][pick] == route[at]
  decreases route.size - at

  claim ways[at][pick].cost <= cost_from(route, at, smoothness)

  if at + 1 < route.size and options[at + 1].find(route[at + 1]) is some(next) {
    no_route_beats_way(options, ways, smoothness, route, at + 1, next)
  }
}

proof fn cost_splits(route: [Shape], at: Size, smoothness: Int) {
  decreases route.size - at

  claim cost_from(route, at, smoothness)
    == penalties_from(route, at) + smoothness * movement_from(route, at)

  if at < route.size { cost_splits(route, at + 1, smoothness) }
}

// If no shape of a route is easier than this one's, the totals only tie when each shape does.
proof fn penalties_compare(route: [Shape], other: [Shape], at: Size) {
  require route.size == other.size,
    every i in 0..route.size { route[i].penalty <= other[i].penalty }
  decreases route.size - at

  claim penalties_from(route, at) <= penalties_from(other, at)
  claim if penalties_from(route, at) == penalties_from(other, at) {
    every i in at..route.size { route[i].penalty == other[i].penalty }
  }

  if at < route.size { penalties_compare(route, other, at + 1) }
}
