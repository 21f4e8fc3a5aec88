// Picks one option at each node of a network, so that the options and the links between them cost
// the least in all.
//
// It's a branch and bound search. The bound comes from moving costs between links and nodes in ways
// that leave each total as it was, until as much as possible is paid whichever options are picked.
// That's known as sequential tree-reweighted message passing. It's usually so close to the answer
// that little branching is left to do.

// `costs[i][j]` is paid if the first end picks option i, and the second picks j. The first end
// is the earlier node.
pub data Link { ends: [Size; 2], costs: List<List<Int>> }

// `costs[node][i]` is paid if that node picks option i.
pub data Network { costs: List<List<Int>>, links: List<Link> }

// An option for each node, and what they cost.
pub data Solution { picks: List<Size>, cost: Int }

// One of a link's two ends.
type Side = Int where 0 <= it <= 1

// A part of the search. Any picks among its live options cost `floor`, plus their extras, plus
// what's left on each link. None of those is negative, so `floor` is a bound.
data Branch {
  floor: Int,
  // For each node, the options that it may still pick.
  live: List<List<Size>>,
  // For each node and option.
  extras: List<List<Int>>,
  // For each link, side and option, the cost that has been moved from the link to the node.
  moved: List<[List<Int>; 2]>,
}

// Returns the cheapest picks. Each node has to have an option, and no cost may be negative.
pub fn cheapest(network: Network) -> Solution {
  var best = solution_for(network, List.filled(network.costs.size, Size(0)))
  explore(network, Branch(network), edit best)
  best
}

fn solution_for(network: Network, take picks: List<Size>) -> Solution {
  var cost = 0
  for node, costs in network.costs { cost += costs[picks[node]] }
  for link in network.links { cost += link.costs[picks[link.ends[0]]][picks[link.ends[1]]] }
  Solution { picks, cost }
}

fn Branch.new(network: Network) -> Branch {
  zeros = network.costs.map(costs => List.filled(costs.size, 0))
  Branch {
    floor: 0,
    live: network.costs.map(costs => List.filled_by(costs.size, option => Size(option))),
    extras: network.costs,
    moved: network.links.map(link => [zeros[link.ends[0]], zeros[link.ends[1]]]),
  }
}

// Replaces `best` with the branch's cheapest picks, if they cost less.
fn explore(network: Network, take start: Branch, edit best: Solution) {
  var branch = start
  loop {
    before = branch.floor
    branch.sweep(network, 0, best.cost)
    branch.sweep(network, 1, best.cost)
    if branch.floor >= best.cost { return }

    guess = solution_for(network, branch.guess(network))
    if guess.cost < best.cost { best = guess }
    if branch.floor >= best.cost { return }

    // Sweeping again is cheaper than branching, for as long as it closes the gap quickly.
    if branch.floor - before > (best.cost - branch.floor) / 8 { continue }

    node = branch.busiest_node(network) else return
    pick = guess.picks[node]
    var narrowed = branch
    narrowed.live[node] = [pick]

    // allow(may-not-terminate): each level decides one more node.
    explore(network, narrowed, edit best)
    branch.live[node].retain(option => option != pick)
  }
}

// Visits the nodes in order, or in reverse from side 1, and passes each one's extras on to those
// that are yet to be visited. It drops options that can't cost less than `ceiling`.
fn Branch.sweep(edit self, network: Network, from: Side, ceiling: Int) {
  for step in 0..@live.size {
    node = if from == 0 { step } else { @live.size - 1 - step }
    @settle(node, ceiling)
    if @floor >= ceiling { return }

    var shares = max(@undecided_links(network, node, 0), @undecided_links(network, node, 1))
    for at, link in network.links {
      if link.ends[from] != node { continue }
      if @is_undecided(link.ends[1 - from]) {
        @give(network, at, from, shares)
        shares -= 1
      }

      @collect(network, at, 1 - from)
    }
  }
}

// Raises the floor by a node's least extra, and drops the options that would reach `ceiling`.
fn Branch.settle(edit self, node: Size, ceiling: Int) {
  least = @live[node].map(option => @extras[node][option]).min() else panic("a node has an option")
  @floor += least
  @extras[node] = @extras[node].map(extra => extra - least)
  if @floor < ceiling {
    @live[node] = @live[node].filter(option => @floor + @extras[node][option] < ceiling)
  }
}

// Moves one share of a node's extras onto a link.
fn Branch.give(edit self, network: Network, at: Size, side: Side, shares: Int) {
  node = network.links[at].ends[side]
  for option in @live[node] {
    share = @extras[node][option] / shares
    @extras[node][option] -= share
    @moved[at][side][option] -= share
  }
}

// Moves to each of a node's options the least that it would pay on a link.
fn Branch.collect(edit self, network: Network, at: Size, side: Side) {
  link = network.links[at]
  node = link.ends[side]
  for option in @live[node] {
    var least = Int.max_value()
    for other in @live[link.ends[1 - side]] {
      least = min(least, link.left(@moved[at], side, option, other))
    }

    @extras[node][option] += least
    @moved[at][side][option] += least
  }
}

// What's left on a link, if one side picks `option` and the other side picks `other`.
fn Link.left(self, moved: [List<Int>; 2], side: Side, option: Size, other: Size) -> Int {
  (i, j) = if side == 0 { (option, other) } else { (other, option) }
  @costs[i][j] - moved[0][i] - moved[1][j]
}

// Picks for each node in turn the option that best suits the earlier picks.
fn Branch.guess(self, network: Network) -> List<Size> {
  var picks = List<Size>()
  for node, options in @live {
    var costs = copy @extras[node]
    for at, link in network.links {
      if link.ends[1] != node { continue }
      for option in options {
        costs[option] += link.left(@moved[at], 1, option, picks[link.ends[0]])
      }
    }

    picks.push(options.min_by(option => costs[option]) else panic("a node has an option"))
  }

  picks
}

// The undecided node that's linked to the most others. Returns none if they're all decided.
fn Branch.busiest_node(self, network: Network) -> Size? {
  undecided = List.filled_by(@live.size, node => Size(node)).filter(node => @is_undecided(node))
  undecided.max_by(node => @undecided_links(network, node, 0) + @undecided_links(network, node, 1))
}

// Counts the links that have this node on one side, and an undecided node on the other.
fn Branch.undecided_links(self, network: Network, node: Size, side: Side) -> Int {
  network.links.count(link => link.ends[side] == node and @is_undecided(link.ends[1 - side]))
}

fn Branch.is_undecided(self, node: Size) -> Bool { @live[node].size > 1 }
