import random

// Each pair of nodes is linked with a chance of `density` in 4, and each cost is below `spread`.
fn random_network(seed: u64, nodes: Size, options: Size, density: Int, spread: Int) -> Network {
  var rng = random.new(seed), links = List<Link>()
  costs = List.filled_by(nodes, _ => List.filled_by(1 + rng.below(options), _ => rng.below(spread)))
  for second in 0..nodes {
    for first in 0..second {
      if rng.below(4) >= density { continue }
      table = costs[first].map(_ => costs[second].map(_ => rng.below(spread)))
      links.push(Link { ends: [first, second], costs: table })
    }
  }

  Network { costs, links }
}

fn plain_cost(network: Network, picks: [Size]) -> Int {
  List.filled_by(picks.size, node => network.costs[node][picks[node]]).sum()
    + network.links.sum(link => link.costs[picks[link.ends[0]]][picks[link.ends[1]]])
}

// Tries all the picks that begin with `start`.
fn plain_least(network: Network, start: [Size]) -> Int {
  if start.size == network.costs.size { return plain_cost(network, start) }
  List.filled_by(network.costs[start.size].size, pick => plain_least(network, start + [pick])).min()
    else panic("a node has an option")
}

test "no picks cost less, however the nodes are linked and however many costs tie" (seed: u64) {
  for (nodes, density, spread) in [(0, 4, 9), (1, 4, 9), (6, 4, 3), (6, 4, 1000), (7, 2, 20)] {
    network = random_network(seed, nodes, 4, density, spread)
    found = cheapest(network, Int.max_value()) else panic("some picks cost less than that")
    expect found.picks.size == nodes and found.cost == plain_cost(network, found.picks)
    expect found.cost == plain_least(network, [])
  }
}

test "a ceiling only rules out picks that cost at least as much" (seed: u64) {
  network = random_network(seed, 5, 4, 3, 20)
  least = plain_least(network, [])
  for ceiling in [0, least, least + 1, least + 10] {
    expect cheapest(network, ceiling)?.cost == if least < ceiling { least } else { none }

    // Each of the node's other options is priced out, to see what this one could cost.
    for node, kept in contenders(network, ceiling) {
      for pick in 0..network.costs[node].size {
        var forced = copy network
        for other, edit cost in forced.costs[node] {
          if other != pick { cost += ceiling }
        }

        expect kept.has(pick) or plain_least(forced, []) >= ceiling
      }
    }
  }
}

test "a ring that can't please every link pays for the cheapest one" {
  // Each link costs something if its ends agree, and two of any three have to.
  links = [(0, 1, 7), (1, 2, 5), (0, 2, 6)].map(((first, second, cost)) => {
    Link { ends: [first, second], costs: [[cost, 0], [0, cost]] }
  })

  expect cheapest(Network { costs: [[0, 1], [0, 0], [0, 0]], links }, 6)
    == Solution { picks: [0, 1, 1], cost: 5 }
}
