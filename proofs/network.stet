// Why a branch's floor is a bound, and why the search only drops picks that are no cheaper than its
// best.

part of network

spec fn Solution.is_true(self, network: Network) -> Bool {
  network.allows(@picks) and @cost == network.cost(@picks)
}

// Whether a ceiling has come down to the cost of what was found, or else is where it was.
spec fn has_lowered(found: Solution?, network: Network, before: Int, after: Int) -> Bool {
  solution = found else return after == before
  solution.is_true(network) and solution.cost == after < before
}

spec fn Branch.has(self, picks: [Size]) -> Bool {
  picks.size == @live.size and every node in 0..picks.size { @is_live(node, picks[node]) }
}

spec fn Branch.is_live(self, node: Int, option: Int) -> Bool {
  0 <= node < @live.size and any one in @live[node] { one == option }
}

// Whether a branch still has all of an earlier one's picks that cost less than `ceiling`.
spec fn Branch.keeps(self, before: Branch, network: Network, ceiling: Int) -> Bool {
  every picks: List<Size> {
    if before.has(picks) { @has(picks) or ceiling <= network.cost(picks) }
  }
}

spec fn Branch.moved_at(self, at: Int, side: Int, option: Int) -> Int {
  if 0 <= at < @moved.size and 0 <= side <= 1 and 0 <= option < @moved[at][side].size {
    @moved[at][side][option]
  } else {
    0
  }
}

// What's left on a link if its first end picks i, and its second picks j.
spec fn Branch.left_on(self, network: Network, at: Int, i: Int, j: Int) -> Int {
  link = network.links.get(at) else return 0
  cell(link.costs, i, j) - @moved_at(at, 0, i) - @moved_at(at, 1, j)
}

spec fn Branch.left_at(self, network: Network, at: Int, side: Int, option: Int, other: Int) -> Int {
  if side == 0 {
    @left_on(network, at, option, other)
  } else {
    @left_on(network, at, other, option)
  }
}

spec fn Branch.left_for(self, network: Network, at: Int, picks: [Size]) -> Int {
  link = network.links.get(at) else return 0
  @left_on(network, at, pick_at(picks, link.ends[0]), pick_at(picks, link.ends[1]))
}

spec fn Branch.left_in_all(self, network: Network, picks: [Size]) -> Int {
  range_list(0, network.links.size).sum(at => @left_for(network, at, picks))
}

// Whether no cost has been lost or made up.
spec fn Branch.is_balanced(self, network: Network) -> Bool {
  opaque

  every picks: List<Size> {
    if @has(picks) {
      network.cost(picks) == @floor + picked_total(@extras, picks) + @left_in_all(network, picks)
    }
  }
}

spec fn Branch.is_valid(self, network: Network) -> Bool {
  @live.size == @extras.size == network.costs.size
    and @is_balanced(network)
    and (every node in 0..@live.size {
      every option in @live[node] { cell(@extras, node, option) >= 0 }
    })
    and every at, link in network.links {
      link.ends[0] < @live.size and link.ends[1] < @live.size and every i in @live[link.ends[0]] {
        every j in @live[link.ends[1]] { @left_on(network, at, i, j) >= 0 }
      }
    }
}

// Whether moving an amount from a link to an option would leave nothing negative.
spec fn Branch.can_shift(
  self,
  network: Network,
  at: Size,
  side: Side,
  option: Int,
  amount: Int,
) -> Bool {
  link = network.links.get(at) else return false
  link.ends[1 - side] < @live.size
    and cell(@extras, link.ends[side], option) + amount >= 0
    and every other in @live[link.ends[1 - side]] {
      amount <= @left_at(network, at, side, option, other)
    }
}

proof fn starts_valid(network: Network, branch: Branch) {
  require branch.floor == 0, branch.extras == network.costs
  require every moved in branch.moved {
    every side in 0..2 {
      every amount in moved[side] { amount == 0 }
    }
  }

  claim branch.is_balanced(network)

  prove every picks: List<Size> {
    branch.left_in_all(network, picks) == network.links.sum(link => link.cost(picks))
  } by {
    prove every at, link in network.links {
      branch.left_for(network, at, picks) == link.cost(picks)
    }
  }
}

proof fn parts_are_bounds(network: Network, branch: Branch, picks: List<Size>) {
  require branch.is_valid(network), branch.has(picks)

  claim branch.floor <= network.cost(picks)
  claim every node in 0..picks.size {
    branch.floor + cell(branch.extras, node, picks[node]) <= network.cost(picks)
  }

  prove every at in 0..network.links.size { branch.left_for(network, at, picks) >= 0 }
  prove branch.left_in_all(network, picks) >= 0
  prove every node in 0..picks.size { cell(branch.extras, node, pick_at(picks, node)) >= 0 }
  prove picked_total(branch.extras, picks) >= 0
}

proof fn floor_is_a_bound(network: Network, branch: Branch) {
  require branch.is_valid(network)

  claim every picks: List<Size> {
    if branch.has(picks) { branch.floor <= network.cost(picks) }
  } by {
    parts_are_bounds(network, branch, picks)
  }
}

proof fn dropped_reach_ceiling(
  network: Network,
  before: Branch,
  after: Branch,
  node: Size,
  ceiling: Int,
) {
  require before.is_valid(network), node < before.live.size == after.live.size
  require every other in 0..before.live.size {
    other == node or after.live[other] == before.live[other]
  }

  require every option in before.live[node] {
    after.live[node].has(option) or ceiling <= before.floor + cell(before.extras, node, option)
  }

  claim every picks: List<Size> {
    if before.has(picks) { after.has(picks) or ceiling <= network.cost(picks) }
  } by {
    parts_are_bounds(network, before, picks)
  }
}

proof fn fewer_stay_valid(network: Network, before: Branch, after: Branch) {
  require before.is_valid(network), after.live.size == before.live.size
  require after.floor == before.floor, after.extras == before.extras, after.moved == before.moved
  require every node in 0..after.live.size {
    every option in after.live[node] { before.live[node].has(option) }
  }

  claim after.is_valid(network)

  prove every picks: List<Size> {
    if after.has(picks) {
      before.has(picks) and after.left_in_all(network, picks) == before.left_in_all(network, picks)
    }
  }
}

proof fn one_row_changes(before: [List<Int>], after: [List<Int>], node: Size, picks: [Size]) {
  require node < before.size == after.size
  require every other in 0..before.size { other == node or after[other] == before[other] }

  claim picked_total(after, picks) - cell(after, node, pick_at(picks, node))
    == picked_total(before, picks) - cell(before, node, pick_at(picks, node))

  sum_differs_at(
    range_list(0, before.size),
    node,
    at => cell(after, at, pick_at(picks, at)),
    at => cell(before, at, pick_at(picks, at)),
  )
}

proof fn raising_stays_valid(
  network: Network,
  before: Branch,
  after: Branch,
  node: Size,
  least: Int,
) {
  require before.is_valid(network), node < before.extras.size == after.extras.size
  require after.floor == before.floor + least,
    after.live == before.live,
    after.moved == before.moved
  require every other in 0..before.extras.size {
    other == node or after.extras[other] == before.extras[other]
  }

  require every option in before.live[node] {
    0 <= cell(after.extras, node, option) == cell(before.extras, node, option) - least
  }

  claim after.is_valid(network)

  prove every picks: List<Size> {
    if after.has(picks) {
      network.cost(picks)
        == after.floor + picked_total(after.extras, picks) + after.left_in_all(network, picks)
    }
  } by {
    one_row_changes(before.extras, after.extras, node, picks)
  }
}

proof fn shifting_stays_valid(
  network: Network,
  before: Branch,
  after: Branch,
  at: Size,
  side: Side,
  option: Size,
  amount: Int,
) {
  require before.is_valid(network), before.can_shift(network, at, side, option, amount)
  require at < network.links.size, at < before.moved.size == after.moved.size

  spec node = network.links[at].ends[side]

  require after.floor == before.floor,
    after.live == before.live,
    after.extras.size == before.extras.size
  require every other in 0..before.extras.size {
    other == node or after.extras[other] == before.extras[other]
  }

  require every other in 0..before.moved.size {
    other == at or after.moved[other] == before.moved[other]
  }

  require after.moved[at][1 - side] == before.moved[at][1 - side]
  require every one: Size {
    cell(after.extras, node, one)
      == cell(before.extras, node, one) + (if one == option { amount } else { 0 })
  }

  require every one: Size {
    after.moved_at(at, side, one)
      == before.moved_at(at, side, one) + (if one == option { amount } else { 0 })
  }

  claim after.is_valid(network)

  prove every picks: List<Size> {
    if after.has(picks) {
      network.cost(picks)
        == after.floor + picked_total(after.extras, picks) + after.left_in_all(network, picks)
    }
  } by {
    prove before.has(picks)
    one_row_changes(before.extras, after.extras, node, picks)
    sum_differs_at(
      range_list(0, network.links.size),
      at,
      one => after.left_for(network, one, picks),
      one => before.left_for(network, one, picks),
    )
  }
}

proof fn decided_has_one(branch: Branch, picks: List<Size>) {
  require branch.has(picks)

  claim if every live in branch.live { live.size <= 1 } {
    every other: List<Size> {
      if branch.has(other) { other == picks }
    }
  }
}

proof fn split_loses_none(whole: Branch, narrowed: Branch, rest: Branch, node: Size, pick: Size) {
  require node < whole.live.size == narrowed.live.size, rest.live.size == whole.live.size
  require every other in 0..whole.live.size {
    other == node or narrowed.live[other] == whole.live[other] == rest.live[other]
  }

  require narrowed.live[node].has(pick),
    every option in whole.live[node] { option == pick or rest.live[node].has(option) }

  claim every picks: List<Size> {
    if whole.has(picks) { narrowed.has(picks) or rest.has(picks) }
  }
}
