// Picks one option at each node of a network, so that the options and the links between them cost
// the least in all.
//
// It's a branch and bound search. The bound comes from moving costs between links and nodes in ways
// that leave each total as it was, until as much as possible is paid whichever options are picked.
// That's known as sequential tree-reweighted message passing. It's usually so close to the answer
// that little branching is left to do.

part proofs/network

// `costs[i][j]` is paid if the first end picks option i, and the second picks j. The first end
// is the earlier node.
pub data Link { ends: [Size; 2], costs: List<List<Int>> }

// `costs[node][i]` is paid if that node picks option i.
pub data Network { costs: List<List<Int>>, links: List<Link> }

// An option for each node, and what they cost.
pub data Solution { picks: List<Size>, cost: Int }

// One of a link's two ends.
type Side = Int where 0 <= it <= 1

// A part of the search. Any picks among its live options cost `floor`, plus their extras, plus
// what's left on each link. None of those is negative, so `floor` is a bound.
data Branch {
  floor: Int,
  // For each node, the options that it may still pick.
  live: List<List<Size>>,
  // For each node and option.
  extras: List<List<Int>>,
  // For each link, side and option, the cost that has been moved from the link to the node.
  moved: List<[List<Int>; 2]>,
}

// Sweeps raise the floor less and less, so the search branches once it would take this many more
// rounds to reach the ceiling. It only trades one kind of work for the other, and in trials
// anything from 2 to 32 was about as fast. Changing it changes which of two tied sheets is given.
const rounds_per_branching = 8

// Whether there's a pick for each node, from among its options.
pub spec fn Network.allows(self, picks: [Size]) -> Bool {
  picks.size == @costs.size and every node in 0..picks.size { picks[node] < @costs[node].size }
}

pub spec fn Network.cost(self, picks: [Size]) -> Int {
  picked_total(@costs, picks) + @links.sum(link => link.cost(picks))
}

pub spec fn Link.cost(self, picks: [Size]) -> Int {
  cell(@costs, pick_at(picks, @ends[0]), pick_at(picks, @ends[1]))
}

pub spec fn Link.is_never_negative(self) -> Bool {
  every costs in @costs {
    every cost in costs { cost >= 0 }
  }
}

pub spec fn picked_total(costs: [List<Int>], picks: [Size]) -> Int {
  range_list(0, costs.size).sum(node => cell(costs, node, pick_at(picks, node)))
}

pub spec fn pick_at(picks: [Size], node: Int) -> Int { picks.get(node) else 0 }

pub spec fn cell(table: [List<Int>], i: Int, j: Int) -> Int {
  if 0 <= i < table.size and 0 <= j < table[i].size { table[i][j] } else { 0 }
}

// Returns the cheapest picks, or none if they all cost at least `ceiling`. Each node has to have an
// option.
pub fn cheapest(network: Network, ceiling: Int) -> Solution? {
  require every costs in network.costs {
    every cost in costs { cost >= 0 }
  }

  proved require every link in network.links { link.is_never_negative() }

  claim if result is some(found) {
    network.allows(found.picks) and found.cost == network.cost(found.picks) and found.cost < ceiling
  }

  claim every other: List<Size> {
    if network.allows(other) { (result?.cost else ceiling) <= network.cost(other) }
  }

  // Any picks at all may lower the ceiling before the search begins.
  first = solution_for(network, List.filled(network.costs.size, Size(0)))
  var lowered = min(ceiling, first.cost)
  best = explore(network, Branch(network), edit lowered) else first
  if best.cost < ceiling { best } else { none }
}

// Returns each node's options, less those that a quick look shows can't cost less than `ceiling`.
pub fn contenders(network: Network, ceiling: Int) -> List<List<Size>> {
  require every costs in network.costs {
    every cost in costs { cost >= 0 }
  }

  proved require every link in network.links { link.is_never_negative() }

  claim result.size == network.costs.size
  claim every picks: List<Size> {
    if network.allows(picks) and network.cost(picks) < ceiling {
      every node, pick in picks { result[node].has(pick) }
    }
  }

  var branch = Branch(network)
  spec start = branch
  loop {
    invariant branch.is_valid(network) and branch.keeps(start, network, ceiling)

    rise = branch.tighten(network, ceiling)
    if branch.floor >= ceiling or not branch.is_closing_fast(rise, ceiling) { return branch.live }
  }
}

fn solution_for(network: Network, take picks: List<Size>) -> Solution {
  require picks.size == network.costs.size

  claim result.picks == old picks and result.is_true(network)

  var cost = 0
  for node, costs in network.costs {
    invariant cost
      == range_list(0, node).sum(done => cell(network.costs, done, pick_at(picks, done)))
    invariant every done in 0..node { picks[done] < network.costs[done].size }

    cost += costs[picks[node]]
  }

  for at, link in network.links {
    invariant cost
      == picked_total(network.costs, picks) + network.links[..at].sum(done => done.cost(picks))

    cost += link.costs[picks[link.ends[0]]][picks[link.ends[1]]]
  }

  Solution { picks, cost }
}

fn Branch.new(network: Network) -> Branch {
  proved require every costs in network.costs {
    every cost in costs { cost >= 0 }
  }

  proved require every link in network.links { link.is_never_negative() }

  claim result.is_valid(network)
  claim every picks: List<Size> {
    if network.allows(picks) { result.has(picks) }
  }

  zeros = network.costs.map(costs => List.filled(costs.size, 0))
  branch = Branch {
    floor: 0,
    live: network.costs.map(costs => List.filled_by(costs.size, option => Size(option))),
    extras: network.costs,
    moved: network.links.map(link => [zeros[link.ends[0]], zeros[link.ends[1]]]),
  }

  proof starts_valid(network, branch)
  prove every node in 0..network.costs.size {
    every option in 0..network.costs[node].size {
      branch.live[node][option] == option and branch.is_live(node, option)
    }
  }

  branch
}

// Returns the branch's cheapest picks if they cost less than `ceiling`, and lowers it to their
// cost.
fn explore(network: Network, take start: Branch, edit ceiling: Int) -> Solution? {
  proved require start.is_valid(network)

  claim has_lowered(result, network, old ceiling, ceiling)
  claim every picks: List<Size> {
    if (old start).has(picks) { ceiling <= network.cost(picks) }
  }

  var branch = start, best: Solution? = none
  loop {
    invariant branch.keeps(old start, network, ceiling)

    // The ceiling only comes down to the cost of picks that were really found.
    invariant has_lowered(best, network, old ceiling, ceiling)

    rise = branch.tighten(network, ceiling)
    proof floor_is_a_bound(network, branch)
    if branch.floor >= ceiling { return best }

    guess = solution_for(network, branch.guess(network))
    if guess.cost < ceiling {
      best = guess
      ceiling = guess.cost
    }

    if branch.floor >= ceiling { return best }
    if branch.is_closing_fast(rise, ceiling) { continue }

    proof decided_has_one(branch, guess.picks)
    node = branch.busiest_node(network) else return best
    pick = guess.picks[node]
    var narrowed = branch
    narrowed.live[node] = [pick]
    proof fewer_stay_valid(network, branch, narrowed)
    spec whole = branch
    spec tried = narrowed

    // allow(may-not-terminate): each level decides one more node.
    best = explore(network, narrowed, edit ceiling) else best
    branch.live[node].retain(option => option != pick)
    proof split_loses_none(whole, tried, branch, node, pick)
  }
}

// Sweeps there and back, and returns how far that raised the floor.
fn Branch.tighten(edit self, network: Network, ceiling: Int) -> Int {
  proved require @is_valid(network)

  claim @is_valid(network) and @keeps(old self, network, ceiling)

  before = @floor
  @sweep(network, 0, ceiling)
  @sweep(network, 1, ceiling)
  @floor - before
}

// Whether the floor would soon reach the ceiling, if each round of sweeps raised it by `rise`.
fn Branch.is_closing_fast(self, rise: Int, ceiling: Int) -> Bool {
  rise > (ceiling - @floor) / rounds_per_branching
}

// Visits the nodes in order, or in reverse from side 1, and passes each one's extras on to those
// that are yet to be visited. It drops options that can't cost less than `ceiling`.
fn Branch.sweep(edit self, network: Network, from: Side, ceiling: Int) {
  proved require @is_valid(network)

  claim @is_valid(network) and @keeps(old self, network, ceiling)

  for step in 0..@live.size {
    invariant @is_valid(network) and @keeps(old self, network, ceiling)

    node = if from == 0 { step } else { @live.size - 1 - step }
    @settle(network, node, ceiling)
    if @floor >= ceiling { return }

    var shares = max(@undecided_links(network, node, 0), @undecided_links(network, node, 1))
    for at, link in network.links {
      if link.ends[from] != node { continue }
      if @is_undecided(link.ends[1 - from]) {
        @give(network, at, from, shares)
        shares -= 1
      }

      @collect(network, at, 1 - from)
    }
  }
}

// Raises the floor by a node's least extra, and drops the options that would reach `ceiling`.
fn Branch.settle(edit self, network: Network, node: Size, ceiling: Int) {
  proved require @is_valid(network)

  claim @is_valid(network) and @keeps(old self, network, ceiling)

  least = @live[node].map(option => @extras[node][option]).min() else panic("a node has an option")

  @floor += least
  @extras[node] = @extras[node].map(extra => extra - least)
  proof raising_stays_valid(network, old self, self, node, least)

  if @floor < ceiling {
    spec raised = self
    @live[node] = @live[node].filter(option => @floor + @extras[node][option] < ceiling)
    proof fewer_stay_valid(network, raised, self)
    proof dropped_reach_ceiling(network, raised, self, node, ceiling)
  }
}

// Moves one share of a node's extras onto a link.
fn Branch.give(edit self, network: Network, at: Size, side: Side, shares: Int) {
  require at < network.links.size, shares >= 1
  proved require @is_valid(network)

  claim @is_valid(network) and @live == old @live

  node = network.links[at].ends[side]
  for option in copy @live[node] {
    @shift(network, at, side, option, -(@extras[node][option] / shares))
  }
}

// Moves to each of a node's options the least that it would pay on a link.
fn Branch.collect(edit self, network: Network, at: Size, side: Side) {
  require at < network.links.size
  proved require @is_valid(network)

  claim @is_valid(network) and @live == old @live

  link = network.links[at]
  for option in copy @live[link.ends[side]] {
    var least = Int.max_value()
    others = @live[link.ends[1 - side]]
    for done, other in others {
      invariant least >= 0
        and every i in 0..done { least <= @left_at(network, at, side, option, others[i]) }

      least = min(least, link.left(@moved[at], side, option, other))
    }

    @shift(network, at, side, option, least)
  }
}

// Moves an amount from a link to one option of the node on one of its sides.
fn Branch.shift(edit self, network: Network, at: Size, side: Side, option: Size, amount: Int) {
  require at < network.links.size
  proved require @is_valid(network) and @can_shift(network, at, side, option, amount)

  claim @is_valid(network) and @live == old @live

  @extras[network.links[at].ends[side]][option] += amount
  @moved[at][side][option] += amount
  proof shifting_stays_valid(network, old self, self, at, side, option, amount)
}

// What's left on a link, if one side picks `option` and the other side picks `other`.
fn Link.left(self, moved: [List<Int>; 2], side: Side, option: Size, other: Size) -> Int {
  (i, j) = if side == 0 { (option, other) } else { (other, option) }
  @costs[i][j] - moved[0][i] - moved[1][j]
}

// Picks for each node in turn the option that best suits the earlier picks.
fn Branch.guess(self, network: Network) -> List<Size> {
  claim @has(result)

  var picks = List<Size>()
  for node, live in @live {
    var costs = copy @extras[node]
    for at, link in network.links {
      if link.ends[1] != node { continue }
      for option in live {
        costs[option] += link.left(@moved[at], 1, option, picks[link.ends[0]])
      }
    }

    picks.push(live.min_by(option => costs[option]) else panic("a node has an option"))
  }

  picks
}

// The undecided node that's linked to the most others. Returns none if they're all decided.
fn Branch.busiest_node(self, network: Network) -> Size? {
  claim if result is none {
    every live in @live { live.size <= 1 }
  }

  undecided = List.filled_by(@live.size, node => Size(node)).filter(node => @is_undecided(node))
  undecided.max_by(node => @undecided_links(network, node, 0) + @undecided_links(network, node, 1))
}

// Counts the links that have this node on one side, and an undecided node on the other.
fn Branch.undecided_links(self, network: Network, node: Size, side: Side) -> Int {
  network.links.count(link => link.ends[side] == node and @is_undecided(link.ends[1 - side]))
}

fn Branch.is_undecided(self, node: Size) -> Bool { @live[node].size > 1 }
