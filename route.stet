// Picks one shape for each chord of a progression, so that the hand moves little.

import ./movement { Hand, hand_of, movement }
import ./shape { Shape }

// How many points of penalty one unit of movement is worth. By movement alone, the best routes
// would mute strings just to keep a finger still. The limit only keeps a route's cost from
// overflowing.
pub type Smoothness = Int where 0 <= it <= 1_000_000

// The cheapest way from one candidate to the end, and the next chord's candidate on that way.
data Way { cost: Int, next: Size }

// Returns one shape from each list, with the least total of penalties and weighted movement.
pub fn smoothest(options: [List<Shape>], smoothness: Smoothness) -> List<Shape> {
  require every shapes in options { shapes.size > 0 }

  ways = best_ways(options, smoothness)
  first = ways.first() else return []

  var route = List<Shape>()
  var pick = first.find_min_by(way => way.cost) else panic("each chord has a shape")
  for at, shapes in options {
    route.push(shapes[pick])
    pick = ways[at][pick].next
  }

  route
}

// Works back from the last chord, and returns the cheapest way onward from every shape.
fn best_ways(options: [List<Shape>], smoothness: Smoothness) -> List<List<Way>> {
  require every shapes in options { shapes.size > 0 }

  var ways = List.filled(options.size, List<Way>())
  for at in reverse 0..options.size {
    ways[at] = if at == options.size - 1 {
      options[at].map(last => Way { cost: last.penalty, next: 0 })
    } else {
      ways_from(options[at], options[at + 1], ways[at + 1], smoothness)
    }
  }

  ways
}

fn ways_from(shapes: [Shape], nexts: [Shape], onward: [Way], smoothness: Smoothness) -> List<Way> {
  require 0 < nexts.size == onward.size

  hands = nexts.map(hand_of)
  shapes.map(shape => best_way(shape, hands, onward, smoothness))
}

fn best_way(from: Shape, nexts: [Hand], onward: [Way], smoothness: Smoothness) -> Way {
  require 0 < nexts.size == onward.size

  hand = hand_of(from)
  var best = Way { cost: Int.max_value(), next: 0 }
  for next, next_hand in nexts {
    cost = from.penalty + smoothness * movement(hand, next_hand) + onward[next].cost
    if cost < best.cost { best = Way { cost, next } }
  }

  best
}
