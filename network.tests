import random

// Each pair of nodes is linked with a chance of `density` in 4, and each cost is below `spread`.
fn random_network(seed: u64, nodes: Size, options: Size, density: Int, spread: Int) -> Network {
  var rng = random.new(seed), links = List<Link>()
  costs = List.filled_by(nodes, _ => List.filled_by(1 + rng.below(options), _ => rng.below(spread)))
  for second in 0..nodes {
    for first in 0..second {
      if rng.below(4) >= density { continue }
      table = costs[first].map(_ => costs[second].map(_ => rng.below(spread)))
      links.push(Link { ends: [first, second], costs: table })
    }
  }

  Network { costs, links }
}

fn plain_cost(network: Network, picks: [Size]) -> Int {
  List.filled_by(picks.size, node => network.costs[node][picks[node]]).sum()
    + network.links.sum(link => link.costs[picks[link.ends[0]]][picks[link.ends[1]]])
}

// Tries all the picks that begin with `start`.
fn plain_least(network: Network, start: [Size]) -> Int {
  if start.size == network.costs.size { return plain_cost(network, start) }
  List.filled_by(network.costs[start.size].size, pick => plain_least(network, start + [pick])).min()
    else panic("a node has an option")
}

test "no picks cost less, however the nodes are linked and however many costs tie" (seed: u64) {
  for (nodes, density, spread) in [(0, 4, 9), (1, 4, 9), (6, 4, 3), (6, 4, 1000), (7, 2, 20)] {
    network = random_network(seed, nodes, 4, density, spread)
    found = cheapest(network)
    expect found.picks.size == nodes and found.cost == plain_cost(network, found.picks)
    expect found.cost == plain_least(network, [])
  }
}

test "a ring that can't please every link pays for the cheapest one" {
  // Each link costs something if its ends agree, and two of any three have to.
  links = [(0, 1, 7), (1, 2, 5), (0, 2, 6)].map(((first, second, cost)) => {
    Link { ends: [first, second], costs: [[cost, 0], [0, cost]] }
  })

  expect cheapest(Network { costs: [[0, 1], [0, 0], [0, 0]], links })
    == Solution { picks: [0, 1, 1], cost: 5 }
}
