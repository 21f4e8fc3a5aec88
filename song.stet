// Picks one shape for each of a song's different chords, to be played wherever that chord comes.

import ./movement { Hand, hand_of, movement, slide }
import ./network { Link, Network }
import ./route { Smoothness }
import ./shape { Shape }

// `places` says which of the different chords is played at each place in the song.
pub data Song { places: List<Size>, repeats: Bool }

// A shape for each different chord, and what they cost over the whole song.
data Arrangement { shapes: List<Shape>, cost: Int }

// How often the hand goes between two chords, in either direction. A change is from one straight to
// the other, and a crossing has chords of open strings in between.
data Traffic { first: Size, second: Size, changes: Int = 0, crossings: Int = 0 }

pub fn Song.penalty(self, shapes: [Shape]) -> Int { @places.sum(chord => shapes[chord].penalty) }

pub fn Song.movement(self, shapes: [Shape]) -> Int {
  tour = @tour()
  var total = 0, next: Hand? = none
  for at, chord in reverse tour {
    var hand = hand_of(shapes[chord])
    if next is some(onward) {
      hand = hand.ready_for(onward)
      if at < @places.size { total += movement(hand, onward) }
    }

    next = hand
  }

  total
}

// The song's places, and then those that follow its end. Only the moves that start in the first
// time round are counted.
fn Song.tour(self) -> List<Size> {
  if @repeats { @places + @places } else { @places }
}

// Returns one shape from each chord's options, with the least total of penalties and weighted
// movement.
pub fn Song.arrange(self, options: [List<Shape>], smoothness: Smoothness) -> List<Shape> {
  // When movement costs nothing, it still has to decide between shapes that are equally easy.
  if smoothness == 0 { return @cheapest(options.map(route.easiest_of), 1) }
  @cheapest(options, smoothness)
}

fn Song.cheapest(self, options: [List<Shape>], smoothness: Smoothness) -> List<Shape> {
  var best: Arrangement? = none
  @improve(options, smoothness, edit best)
  (best else panic("each chord has a shape")).shapes
}

// Replaces `best` with the cheapest choice among the options, if that costs less.
//
// A slide across open strings depends on three chords or more, and a network only links pairs. So
// it leaves out the slides across a chord that may or may not be played open. If its answer does
// play such a chord open, the two kinds of shape are tried separately.
fn Song.improve(self, options: [List<Shape>], smoothness: Smoothness, edit best: Arrangement?) {
  found = network.cheapest(@network_for(options, smoothness))
  if best is some(known) and known.cost <= found.cost { return }

  shapes = List.filled_by(options.size, chord => options[chord][found.picks[chord]])
  for chord, shape in shapes {
    if not is_open(shape) or options[chord].all(is_open) { continue }
    for wants_open in [false, true] {
      var fewer = copy options
      fewer[chord].retain(option => is_open(option) == wants_open)

      // allow(may-not-terminate): each level decides whether one more chord is played open.
      @improve(fewer, smoothness, edit best)
    }

    return
  }

  best = Arrangement { shapes, cost: found.cost }
}

// Whether a shape leaves the hand free to be anywhere.
fn is_open(shape: Shape) -> Bool { hand_of(shape).position is none }

fn Song.network_for(self, options: [List<Shape>], smoothness: Smoothness) -> Network {
  costs = List.filled_by(options.size, chord => {
    plays = @places.count(played => played == chord)
    options[chord].map(shape => plays * shape.penalty)
  })

  hands = options.map(shapes => shapes.map(hand_of))
  traffic = @traffic(options.map(shapes => shapes.all(is_open)))
  Network { costs, links: traffic.map(pair => pair.link(hands, smoothness)) }
}

fn Traffic.link(self, hands: [List<Hand>], smoothness: Smoothness) -> Link {
  costs = hands[@first].map(from => hands[@second].map(to => smoothness * @movement(from, to)))
  Link { ends: [@first, @second], costs }
}

fn Traffic.movement(self, from: Hand, to: Hand) -> Int {
  @changes * movement(from, to) + @crossings * slide(from, to)
}

// Counts the song's changes, and its crossings of the chords that are sure to be open.
fn Song.traffic(self, is_always_open: [Bool]) -> List<Traffic> {
  tour = @tour()
  var traffic = List<Traffic>(), landing: Size? = none
  for at, chord in reverse tour {
    if at < @places.size and tour.get(at + 1) is some(next) {
      add_traffic(edit traffic, chord, next, changes: 1)
      if is_always_open[next] and landing is some(beyond) {
        add_traffic(edit traffic, chord, beyond, crossings: 1)
      }
    }

    if not is_always_open[chord] { landing = chord }
  }

  traffic
}

fn add_traffic(
  edit traffic: List<Traffic>,
  from: Size,
  to: Size,
  changes: Int = 0,
  crossings: Int = 0,
) {
  // A chord keeps its shape, so it's no distance from itself.
  if from == to { return }

  (first, second) = (min(from, to), max(from, to))
  match traffic.find_where(pair => pair.first == first and pair.second == second) {
    some(at) => {
      traffic[at].changes += changes
      traffic[at].crossings += crossings
    }
    none => traffic.push(Traffic { first, second, changes, crossings })
  }
}
