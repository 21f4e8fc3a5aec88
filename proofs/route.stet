// Why the route that follows the cheapest ways is the cheapest route.

part of route

// Whether one of the ways has this hand, and costs no more than this.
spec fn has_way(ways: [Way], hand: Hand, cost: Int) -> Bool {
  any way in ways { way.hand == hand and way.cost <= cost }
}

spec fn hand_before(shape: Shape, onward: Way) -> Hand { hand_of(shape).ready_for(onward.hand) }

spec fn cost_through(shape: Shape, onward: Way, smoothness: Int) -> Int {
  shape.penalty + smoothness * movement(hand_before(shape, onward), onward.hand) + onward.cost
}

spec fn goes_through(way: Way, shape: Shape, onward: [Way], smoothness: Int) -> Bool {
  way.next < onward.size
    and way.hand == hand_before(shape, onward[way.next])
    and way.cost == cost_through(shape, onward[way.next], smoothness)
}

spec fn is_way(way: Way, shapes: [Shape], onward: [Way], smoothness: Int) -> Bool {
  way.pick < shapes.size and goes_through(way, shapes[way.pick], onward, smoothness)
}

// Whether the ways are as good as any that goes through a shape.
spec fn covers(ways: [Way], shape: Shape, onward: [Way], smoothness: Int) -> Bool {
  every next in onward {
    has_way(ways, hand_before(shape, next), cost_through(shape, next, smoothness))
  }
}

spec fn are_best_ways(ways: [Way], shapes: [Shape], onward: [Way], smoothness: Int) -> Bool {
  (every way in ways { is_way(way, shapes, onward, smoothness) })
    and every shape in shapes { covers(ways, shape, onward, smoothness) }
}

spec fn are_last_ways(ways: [Way], shapes: [Shape]) -> Bool {
  ways.size == shapes.size and every i, way in ways {
    way.pick == i and way.hand == hand_of(shapes[i]) and way.cost == shapes[i].penalty
  }
}

spec fn are_best_from(
  candidates: [List<Shape>],
  ways: [List<Way>],
  smoothness: Int,
  start: Size,
) -> Bool {
  ways.size == candidates.size and every at in start..candidates.size {
    if at == candidates.size - 1 {
      are_last_ways(ways[at], candidates[at])
    } else {
      are_best_ways(ways[at], candidates[at], ways[at + 1], smoothness)
    }
  }
}

spec fn is_followed(ways: [List<Way>], steps: [Size]) -> Bool {
  steps.size == ways.size and every at in 0..ways.size {
    steps[at] < ways[at].size and (at == ways.size - 1 or steps[at + 1] == ways[at][steps[at]].next)
  }
}

// The route that follows the ways costs what they say.
proof fn costs_its_way(
  candidates: [List<Shape>],
  ways: [List<Way>],
  smoothness: Int,
  steps: [Size],
  route: [Shape],
  at: Size,
) {
  require are_best_from(candidates, ways, smoothness, 0), is_followed(ways, steps)
  require at < route.size == candidates.size
  require every i in 0..route.size { route[i] == candidates[i][ways[i][steps[i]].pick] }
  decreases route.size - at

  claim cost_from(route, at, smoothness) == ways[at][steps[at]].cost
  claim hand_at(route, at) == ways[at][steps[at]].hand

  if at + 1 < route.size {
    costs_its_way(candidates, ways, smoothness, steps, route, at + 1)
  }
}

// No route costs less from one of its shapes than the way that has the same hand there.
proof fn no_route_beats_ways(
  candidates: [List<Shape>],
  ways: [List<Way>],
  smoothness: Int,
  route: [Shape],
  at: Size,
) {
  require are_best_from(candidates, ways, smoothness, 0),
    is_route(candidates, route),
    at < route.size
  decreases route.size - at

  claim has_way(ways[at], hand_at(route, at), cost_from(route, at, smoothness))

  if at + 1 < route.size {
    no_route_beats_ways(candidates, ways, smoothness, route, at + 1)
  }
}

proof fn cost_splits(route: [Shape], at: Size, smoothness: Int) {
  decreases route.size - at

  claim cost_from(route, at, smoothness)
    == penalties_from(route, at) + smoothness * movement_from(route, at)

  if at < route.size { cost_splits(route, at + 1, smoothness) }
}

// If no shape of a route is easier than this one's, the totals only tie when each shape does.
proof fn penalties_compare(route: [Shape], other: [Shape], at: Size) {
  require route.size == other.size,
    every i in 0..route.size { route[i].penalty <= other[i].penalty }
  decreases route.size - at

  claim penalties_from(route, at) <= penalties_from(other, at)
  claim if penalties_from(route, at) == penalties_from(other, at) {
    every i in at..route.size { route[i].penalty == other[i].penalty }
  }

  if at < route.size { penalties_compare(route, other, at + 1) }
}

proof fn slides_add_up(route: [Shape], from: Size, to: Size) {
  require from <= to < route.size
  decreases to - from

  claim if hand_of(route[to]).position is some(end) {
    hand_at(route, from).position is some(start)
      and movement_from(route, from) >= (end - start).abs()
  }

  if from < to {
    slides_add_up(route, from + 1, to)
    prove movement(hand_at(route, from), hand_at(route, from + 1)) returns _
  }
}
