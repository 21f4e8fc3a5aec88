// Picks one shape for each of a song's different chords, to be played wherever that chord comes.

part proofs/song

import ./movement { Hand, hand_of, movement, slide }
import ./network { Link, Network }
import ./route { Smoothness }
import ./shape { Shape }

// `places` says which of the different chords is played at each place in the song.
pub data Song { places: List<Size>, repeats: Bool }

// A ceiling is the cost to beat, so only what costs less is wanted. This one rules nothing out.
pub const no_ceiling = Int.max_value()

// How often the hand goes between two chords, in either direction. A change is from one straight to
// the other, and a crossing has chords of open strings in between.
data Traffic { first: Size, second: Size, changes: Size = 0, crossings: Size = 0 }

// The shape that's played at each place.
pub spec fn played(places: [Size], shapes: [Shape]) -> [Shape] {
  places.map(chord => shape_for(shapes, chord))
}

pub spec fn shape_for(shapes: [Shape], chord: Int) -> Shape {
  shapes.get(chord) else Shape { strings: [], penalty: 0 }
}

pub spec fn Song.penalty_of(self, shapes: [Shape]) -> Int {
  @places.sum(chord => shape_for(shapes, chord).penalty)
}

// A progression's movement or, if the song repeats, what a second time round adds to that.
pub spec fn Song.movement_of(self, shapes: [Shape]) -> Int {
  once = played(@places, shapes)
  if @repeats {
    route.movement_from(once + once, 0) - route.movement_from(once, 0)
  } else {
    route.movement_from(once, 0)
  }
}

pub spec fn Song.cost_of(self, shapes: [Shape], smoothness: Int) -> Int {
  @penalty_of(shapes) + smoothness * @movement_of(shapes)
}

// Whether some shapes cost no more than others and, if they tie at smoothness 0, move no further.
pub spec fn Song.is_no_worse(self, shapes: [Shape], other: [Shape], smoothness: Int) -> Bool {
  @cost_of(shapes, smoothness) <= @cost_of(other, smoothness)
    and if smoothness == 0 and @penalty_of(shapes) == @penalty_of(other) {
      @movement_of(shapes) <= @movement_of(other)
    }
}

pub fn Song.penalty(self, shapes: [Shape]) -> Int {
  require every chord in @places { chord < shapes.size }

  claim result == @penalty_of(shapes)

  @places.sum(chord => shapes[chord].penalty)
}

pub fn Song.movement(self, shapes: [Shape]) -> Int {
  claim result == @movement_of(shapes)

  tour = @tour()
  spec whole = played(tour, shapes)
  proof first_round_is_counted(self, tour, shapes)

  var total = 0, next: Hand? = none
  for at, chord in reverse tour {
    invariant if at < tour.size {
      next is some(hand) and hand == route.hand_at(whole, at)
    } else {
      next is none
    }

    invariant total
      == route.movement_from(whole, min(at, @places.size))
        - route.movement_from(whole, @places.size)

    var hand = hand_of(shapes[chord])
    if next is some(onward) {
      hand = hand.ready_for(onward)
      if at < @places.size { total += movement(hand, onward) }
    }

    next = hand
  }

  total
}

// The song's places, and then those that follow its end. Only the moves that start in the first
// time round are counted.
fn Song.tour(self) -> List<Size> {
  claim @has_tour(result)

  if @repeats { @places + @places } else { @places }
}

// Returns one shape from each chord's candidates, with the least total of penalties and weighted
// movement. Returns none if that's at least `ceiling`, which is often far quicker to find out.
pub fn Song.arrange(
  self,
  candidates: [List<Shape>],
  smoothness: Smoothness,
  ceiling: Int,
) -> List<Shape>? {
  require every chord in @places { chord < candidates.size }
  require every shapes in candidates { shapes.size > 0 }

  claim if result is some(shapes) { route.is_route(candidates, shapes) }
  claim if ceiling == no_ceiling { result is not none }
  claim every other: List<Shape> {
    if route.is_route(candidates, other) {
      match result {
        some(shapes) => @is_no_worse(shapes, other, smoothness)
        none => ceiling <= @cost_of(other, smoothness)
      }
    }
  }

  if smoothness > 0 { return @cheapest(candidates, smoothness, ceiling) }

  // Movement costs nothing, so any choice among the easiest shapes has the least cost.
  easiest = candidates.map(route.easiest_of)
  firsts = easiest.map(shapes => shapes[0])
  if ceiling != no_ceiling and @penalty(firsts) >= ceiling {
    prove every other: List<Shape> {
      if route.is_route(candidates, other) { ceiling <= @cost_of(other, 0) }
    }

    return none
  }

  // Movement still decides among them. This search counts it as a cost, and the ceiling doesn't, so
  // the ceiling can't be passed on.
  shapes = try @cheapest(easiest, 1, no_ceiling)
  prove every other: List<Shape> {
    if route.is_route(candidates, other) { @is_no_worse(shapes, other, 0) }
  } by {
    easiest_suffice(self, easiest, shapes, other)
  }

  shapes
}

fn Song.cheapest(
  self,
  candidates: [List<Shape>],
  smoothness: Smoothness,
  ceiling: Int,
) -> List<Shape>? {
  proved require every chord in @places { chord < candidates.size }

  claim if result is some(shapes) { route.is_route(candidates, shapes) }
  claim if ceiling == no_ceiling { result is not none }
  claim every other: List<Shape> {
    if route.is_route(candidates, other) {
      match result {
        some(shapes) => @cost_of(shapes, smoothness) <= @cost_of(other, smoothness)
        none => ceiling <= @cost_of(other, smoothness)
      }
    }
  }

  var lowered = ceiling
  best = @explore(candidates, smoothness, edit lowered)
  if best is none and ceiling == no_ceiling { panic("each chord has a shape") }
  best
}

// Returns the cheapest choice among the candidates if it costs less than `ceiling`, which it lowers
// to that cost.
//
// A slide across open strings depends on three chords or more, and a network only links pairs. So
// it leaves out the slides across a chord that may or may not be played open. If its answer does
// play such a chord open, the two kinds of shape are tried separately.
fn Song.explore(
  self,
  candidates: [List<Shape>],
  smoothness: Smoothness,
  edit ceiling: Int,
) -> List<Shape>? {
  proved require every chord in @places { chord < candidates.size }

  claim match result {
    some(shapes) =>
      route.is_route(candidates, shapes) and @cost_of(shapes, smoothness) == ceiling < old ceiling
    none => ceiling == old ceiling
  }

  claim every other: List<Shape> {
    if route.is_route(candidates, other) { ceiling <= @cost_of(other, smoothness) }
  }

  if candidates.any(shapes => shapes.is_empty()) { return none }

  costs = @network_for(candidates, smoothness)
  answer = network.cheapest(costs, ceiling)
  spec least = answer?.cost else ceiling
  prove every other: List<Shape> {
    if route.is_route(candidates, other) { least <= @cost_of(other, smoothness) }
  } by {
    no_shapes_beat_network(self, candidates, smoothness, costs, least, other)
  }

  found = try answer
  shapes = List.filled_by(candidates.size, chord => candidates[chord][found.picks[chord]])
  chord = @chord_to_split(candidates, shapes) else {
    ceiling = found.cost
    return shapes
  }

  // With its slides counted, the answer may still lower the ceiling, and that rules out many
  // shapes.
  cost = @penalty(shapes) + smoothness * @movement(shapes)
  var best: List<Shape>? = none
  if cost < ceiling {
    best = shapes
    ceiling = cost
  }

  if ceiling <= found.cost { return best }
  left = @contenders(candidates, smoothness, costs, ceiling)

  // Following the answer first lowers the ceiling sooner.
  // allow(may-not-terminate): each level decides whether one more chord is played open.
  best = @explore(narrowed(left, chord, open: true), smoothness, edit ceiling) else best
  @explore(narrowed(left, chord, open: false), smoothness, edit ceiling) else best
}

// Returns a chord that's played open but needn't be. The one that's played most may hide the most
// slides, so deciding it first leaves far fewer splits to try.
fn Song.chord_to_split(self, candidates: [List<Shape>], shapes: [Shape]) -> Size? {
  require shapes.size == candidates.size

  claim if result is some(chord) { chord < candidates.size }
  claim if result is none {
    every chord in 0..candidates.size { not is_open(shapes[chord]) or are_open(candidates[chord]) }
  }

  List
    .filled_by(candidates.size, chord => Size(chord))
    .filter(chord => is_open(shapes[chord]) and not are_open(candidates[chord]))
    .max_by(chord => @places.count(place => place == chord))
}

// Drops shapes that can't be part of a choice that costs less than `ceiling`.
fn Song.contenders(
  self,
  candidates: [List<Shape>],
  smoothness: Smoothness,
  costs: Network,
  ceiling: Int,
) -> List<List<Shape>> {
  proved require @is_bounded_by(costs, candidates, smoothness)
  proved require every link in costs.links { link.is_never_negative() }

  claim result.size == candidates.size
  claim every shapes: List<Shape> {
    if route.is_route(result, shapes) { route.is_route(candidates, shapes) }
  }

  claim every shapes: List<Shape> {
    if route.is_route(candidates, shapes) and @cost_of(shapes, smoothness) < ceiling {
      route.is_route(result, shapes)
    }
  }

  kept = network.contenders(costs, ceiling)
  left = List.filled_by(candidates.size, chord => kept[chord].map(pick => candidates[chord][pick]))
  prove every shapes: List<Shape> {
    if route.is_route(candidates, shapes) and @cost_of(shapes, smoothness) < ceiling {
      route.is_route(left, shapes)
    }
  } by {
    cheap_shapes_are_kept(self, candidates, smoothness, costs, ceiling, kept, shapes)
  }

  left
}

// Leaves one chord with just its open shapes, or with just the others.
fn narrowed(candidates: [List<Shape>], chord: Size, open: Bool) -> List<List<Shape>> {
  require chord < candidates.size

  claim result.size == candidates.size
  claim every shapes: List<Shape> {
    route.is_route(result, shapes)
      == (route.is_route(candidates, shapes) and is_open(shapes[chord]) == open)
  }

  var fewer = copy candidates
  fewer[chord].retain(shape => is_open(shape) == open)
  fewer
}

// Whether a shape leaves the hand free to be anywhere.
fn is_open(shape: Shape) -> Bool { hand_of(shape).position is none }

fn are_open(shapes: [Shape]) -> Bool { shapes.all(is_open) }

fn Song.network_for(self, candidates: [List<Shape>], smoothness: Smoothness) -> Network {
  proved require every chord in @places { chord < candidates.size }

  claim every link in result.links { link.is_never_negative() }
  claim @is_bounded_by(result, candidates, smoothness)

  costs = List.filled_by(candidates.size, chord => {
    plays = @places.count(place => place == chord)
    candidates[chord].map(shape => plays * shape.penalty)
  })

  is_always_open = candidates.map(are_open)
  traffic = @traffic(is_always_open)
  built = Network { costs, links: traffic.map(pair => pair.link(candidates, smoothness)) }
  proof network_is_a_bound(self, candidates, smoothness, is_always_open, traffic, built)
  built
}

fn Traffic.link(self, candidates: [List<Shape>], smoothness: Smoothness) -> Link {
  claim result.is_never_negative() and @is_priced_by(result, candidates, smoothness)

  (firsts, seconds) = (candidates[@first].map(hand_of), candidates[@second].map(hand_of))
  costs = firsts.map(from => seconds.map(to => smoothness * @movement(from, to)))
  Link { ends: [@first, @second], costs }
}

fn Traffic.movement(self, from: Hand, to: Hand) -> Int {
  claim result == @movement_of(from, to) and result >= 0

  @changes * movement(from, to) + @crossings * slide(from, to)
}

// Counts the song's changes, and its crossings of the chords that are sure to be open.
fn Song.traffic(self, is_always_open: [Bool]) -> List<Traffic> {
  claim every shapes: List<Shape> { @is_counted_by(result, is_always_open, shapes) }

  tour = @tour()
  var traffic = List<Traffic>(), landing: Size? = none
  for at, chord in reverse tour {
    invariant landing == landing_from(tour, is_always_open, at)
    invariant every shapes: List<Shape> {
      traffic_total(traffic, shapes)
        == estimate_from(tour, @places.size, is_always_open, shapes, min(at, @places.size))
    }

    if at < @places.size and tour.get(at + 1) is some(next) {
      add_traffic(edit traffic, chord, next, changes: 1)
      if is_always_open[next] and landing is some(beyond) {
        add_traffic(edit traffic, chord, beyond, crossings: 1)
      }
    }

    if not is_always_open[chord] { landing = chord }
  }

  prove every shapes: List<Shape> { @is_counted_by(traffic, is_always_open, shapes) } by {
    first_round_is_counted(self, tour, shapes)
    estimate_is_a_bound(tour, @places.size, is_always_open, shapes, 0)
  }

  traffic
}

fn add_traffic(
  edit traffic: List<Traffic>,
  from: Size,
  to: Size,
  changes: Size = 0,
  crossings: Size = 0,
) {
  spec added = Traffic { first: from, second: to, changes, crossings }

  claim every shapes: List<Shape> {
    traffic_total(traffic, shapes) == traffic_total(old traffic, shapes) + added.total(shapes)
  }

  // A chord keeps its shape, so it's no distance from itself.
  if from == to { return }

  (first, second) = (min(from, to), max(from, to))
  at = traffic.find_where(pair => pair.first == first and pair.second == second) else traffic.size
  if at == traffic.size { traffic.push(Traffic { first, second }) }

  spec before = traffic

  traffic[at].changes += changes
  traffic[at].crossings += crossings
  prove every shapes: List<Shape> {
    traffic_total(traffic, shapes) == traffic_total(before, shapes) + added.total(shapes)
  } by {
    traffic_adds_up(before, traffic, at, added, shapes)
  }
}
