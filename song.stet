// Picks one shape for each of a song's different chords, to be played wherever that chord comes.

part proofs/song

import ./movement { Hand, hand_of, movement, slide }
import ./network { Link, Network }
import ./route { Smoothness }
import ./shape { Shape }

// `places` says which of the different chords is played at each place in the song.
pub data Song { places: List<Size>, repeats: Bool }

// A shape for each different chord, and what they cost over the whole song.
data Arrangement { shapes: List<Shape>, cost: Int }

// How often the hand goes between two chords, in either direction. A change is from one straight to
// the other, and a crossing has chords of open strings in between.
data Traffic { first: Size, second: Size, changes: Size = 0, crossings: Size = 0 }

// The shape that's played at each place.
pub spec fn played(places: [Size], shapes: [Shape]) -> [Shape] {
  places.map(chord => shape_for(shapes, chord))
}

pub spec fn shape_for(shapes: [Shape], chord: Int) -> Shape {
  shapes.get(chord) else Shape { strings: [], penalty: 0 }
}

pub spec fn Song.penalty_of(self, shapes: [Shape]) -> Int {
  @places.sum(chord => shape_for(shapes, chord).penalty)
}

// A progression's movement or, if the song repeats, what a second time round adds to that.
pub spec fn Song.movement_of(self, shapes: [Shape]) -> Int {
  once = played(@places, shapes)
  if @repeats {
    route.movement_from(once + once, 0) - route.movement_from(once, 0)
  } else {
    route.movement_from(once, 0)
  }
}

pub spec fn Song.cost_of(self, shapes: [Shape], smoothness: Int) -> Int {
  @penalty_of(shapes) + smoothness * @movement_of(shapes)
}

// Whether some shapes cost no more than others and, if they tie at smoothness 0, move no further.
pub spec fn Song.is_no_worse(self, shapes: [Shape], other: [Shape], smoothness: Int) -> Bool {
  @cost_of(shapes, smoothness) <= @cost_of(other, smoothness)
    and if smoothness == 0 and @penalty_of(shapes) == @penalty_of(other) {
      @movement_of(shapes) <= @movement_of(other)
    }
}

pub fn Song.penalty(self, shapes: [Shape]) -> Int {
  require every chord in @places { chord < shapes.size }

  claim result == @penalty_of(shapes)

  @places.sum(chord => shapes[chord].penalty)
}

pub fn Song.movement(self, shapes: [Shape]) -> Int {
  claim result == @movement_of(shapes)

  tour = @tour()
  spec whole = played(tour, shapes)
  proof first_round_is_counted(self, tour, shapes)

  var total = 0, next: Hand? = none
  for at, chord in reverse tour {
    invariant if at < tour.size {
      next is some(hand) and hand == route.hand_at(whole, at)
    } else {
      next is none
    }

    invariant total
      == route.movement_from(whole, min(at, @places.size))
        - route.movement_from(whole, @places.size)

    var hand = hand_of(shapes[chord])
    if next is some(onward) {
      hand = hand.ready_for(onward)
      if at < @places.size { total += movement(hand, onward) }
    }

    next = hand
  }

  total
}

// The song's places, and then those that follow its end. Only the moves that start in the first
// time round are counted.
fn Song.tour(self) -> List<Size> {
  claim @has_tour(result)

  if @repeats { @places + @places } else { @places }
}

// Returns one shape from each chord's options, with the least total of penalties and weighted
// movement.
pub fn Song.arrange(self, options: [List<Shape>], smoothness: Smoothness) -> List<Shape> {
  require every chord in @places { chord < options.size }

  claim route.is_route(options, result)
  claim every other: List<Shape> {
    if route.is_route(options, other) { @is_no_worse(result, other, smoothness) }
  }

  // When movement costs nothing, it still has to decide between shapes that are equally easy.
  if smoothness == 0 {
    easiest = options.map(route.easiest_of)
    shapes = @cheapest(easiest, 1)
    prove every other: List<Shape> {
      if route.is_route(options, other) { @is_no_worse(shapes, other, 0) }
    } by {
      easiest_suffice(self, easiest, shapes, other)
    }

    return shapes
  }

  @cheapest(options, smoothness)
}

fn Song.cheapest(self, options: [List<Shape>], smoothness: Smoothness) -> List<Shape> {
  proved require every chord in @places { chord < options.size }

  claim route.is_route(options, result)
  claim every other: List<Shape> {
    if route.is_route(options, other) {
      @cost_of(result, smoothness) <= @cost_of(other, smoothness)
    }
  }

  var best: Arrangement? = none
  @improve(options, smoothness, edit best)
  (best else panic("each chord has a shape")).shapes
}

// Replaces `best` with the cheapest choice among the options, if that costs less.
//
// A slide across open strings depends on three chords or more, and a network only links pairs. So
// it leaves out the slides across a chord that may or may not be played open. If its answer does
// play such a chord open, the two kinds of shape are tried separately.
fn Song.improve(self, options: [List<Shape>], smoothness: Smoothness, edit best: Arrangement?) {
  proved require every chord in @places { chord < options.size }

  claim best == old best
    or (best is some(now)
      and route.is_route(options, now.shapes)
      and now.cost == @cost_of(now.shapes, smoothness))
  claim if old best is some(before) { best is some(now) and now.cost <= before.cost }
  claim every other: List<Shape> {
    if route.is_route(options, other) {
      best is some(now) and now.cost <= @cost_of(other, smoothness)
    }
  }

  costs = @network_for(options, smoothness)
  found = network.cheapest(costs)
  prove every other: List<Shape> {
    if route.is_route(options, other) { found.cost <= @cost_of(other, smoothness) }
  } by {
    no_shapes_beat_network(self, options, smoothness, costs, found.cost, other)
  }

  if best is some(known) and known.cost <= found.cost { return }

  shapes = List.filled_by(options.size, chord => options[chord][found.picks[chord]])
  for chord, shape in shapes {
    invariant best == old best
      and every done in 0..chord { is_open(shapes[done]) == are_open(options[done]) }

    if not is_open(shape) or are_open(options[chord]) { continue }

    // allow(may-not-terminate): each level decides whether one more chord is played open.
    @improve(narrowed(options, chord, open: false), smoothness, edit best)
    @improve(narrowed(options, chord, open: true), smoothness, edit best)
    return
  }

  best = Arrangement { shapes, cost: found.cost }
}

// Leaves one chord with just its open shapes, or with just the others.
fn narrowed(options: [List<Shape>], chord: Size, open: Bool) -> List<List<Shape>> {
  require chord < options.size

  claim result.size == options.size
  claim every shapes: List<Shape> {
    route.is_route(result, shapes)
      == (route.is_route(options, shapes) and is_open(shapes[chord]) == open)
  }

  var fewer = copy options
  fewer[chord].retain(shape => is_open(shape) == open)
  fewer
}

// Whether a shape leaves the hand free to be anywhere.
fn is_open(shape: Shape) -> Bool { hand_of(shape).position is none }

fn are_open(shapes: [Shape]) -> Bool { shapes.all(is_open) }

fn Song.network_for(self, options: [List<Shape>], smoothness: Smoothness) -> Network {
  proved require every chord in @places { chord < options.size }

  claim every link in result.links { link.is_never_negative() }
  claim @is_bounded_by(result, options, smoothness)

  costs = List.filled_by(options.size, chord => {
    plays = @places.count(place => place == chord)
    options[chord].map(shape => plays * shape.penalty)
  })

  is_always_open = options.map(are_open)
  traffic = @traffic(is_always_open)
  built = Network { costs, links: traffic.map(pair => pair.link(options, smoothness)) }
  proof network_is_a_bound(self, options, smoothness, is_always_open, traffic, built)
  built
}

fn Traffic.link(self, options: [List<Shape>], smoothness: Smoothness) -> Link {
  claim result.is_never_negative() and @is_priced_by(result, options, smoothness)

  (firsts, seconds) = (options[@first].map(hand_of), options[@second].map(hand_of))
  costs = firsts.map(from => seconds.map(to => smoothness * @movement(from, to)))
  Link { ends: [@first, @second], costs }
}

fn Traffic.movement(self, from: Hand, to: Hand) -> Int {
  claim result == @movement_of(from, to) and result >= 0

  @changes * movement(from, to) + @crossings * slide(from, to)
}

// Counts the song's changes, and its crossings of the chords that are sure to be open.
fn Song.traffic(self, is_always_open: [Bool]) -> List<Traffic> {
  claim every shapes: List<Shape> { @is_counted_by(result, is_always_open, shapes) }

  tour = @tour()
  var traffic = List<Traffic>(), landing: Size? = none
  for at, chord in reverse tour {
    invariant landing == landing_from(tour, is_always_open, at)
    invariant every shapes: List<Shape> {
      traffic_total(traffic, shapes)
        == estimate_from(tour, @places.size, is_always_open, shapes, min(at, @places.size))
    }

    if at < @places.size and tour.get(at + 1) is some(next) {
      add_traffic(edit traffic, chord, next, changes: 1)
      if is_always_open[next] and landing is some(beyond) {
        add_traffic(edit traffic, chord, beyond, crossings: 1)
      }
    }

    if not is_always_open[chord] { landing = chord }
  }

  prove every shapes: List<Shape> { @is_counted_by(traffic, is_always_open, shapes) } by {
    first_round_is_counted(self, tour, shapes)
    estimate_is_a_bound(tour, @places.size, is_always_open, shapes, 0)
  }

  traffic
}

fn add_traffic(
  edit traffic: List<Traffic>,
  from: Size,
  to: Size,
  changes: Size = 0,
  crossings: Size = 0,
) {
  spec added = Traffic { first: from, second: to, changes, crossings }

  claim every shapes: List<Shape> {
    traffic_total(traffic, shapes) == traffic_total(old traffic, shapes) + added.total(shapes)
  }

  // A chord keeps its shape, so it's no distance from itself.
  if from == to { return }

  (first, second) = (min(from, to), max(from, to))
  at = traffic.find_where(pair => pair.first == first and pair.second == second) else traffic.size
  if at == traffic.size { traffic.push(Traffic { first, second }) }

  spec before = traffic

  traffic[at].changes += changes
  traffic[at].crossings += crossings
  prove every shapes: List<Shape> {
    traffic_total(traffic, shapes) == traffic_total(before, shapes) + added.total(shapes)
  } by {
    traffic_adds_up(before, traffic, at, added, shapes)
  }
}
