import random

// Tries every way to pair the nodes. A set of nodes is the bits of an index.
fn least_cost(node_count: Size, links: [Link]) -> Int? {
  var best: List<Int?> = [0]
  for nodes in 1..1 << node_count {
    lowest = nodes & -nodes
    best.push(
      links
        .filter_map(link => {
          ends = 1 << link.from | 1 << link.to
          if nodes & ends != ends or ends & lowest == 0 { return none }
          (try best[nodes - ends]) + link.cost
        })
        .min()
    )
  }

  best[best.size - 1]
}

test "the pairs cost no more than any others" (seed: Int) {
  var rng = random.new(seed)
  for _ in 0..10 {
    (node_count, max_cost, density) = (2 * rng.below(6), 1 << rng.below(8), 0.2 + rng.float())
    var links = List<Link>()
    for to in 0..node_count {
      for from in 0..to {
        if rng.float() < density {
          links.push(Link { from, to, cost: rng.between(0, max_cost) })
        }
      }
    }

    rng.shuffle(edit links)
    mates = cheapest_pairs(node_count, links) else {
      expect least_cost(node_count, links) is none
      continue
    }

    used = links.filter(link => mates[link.from] == link.to and mates[link.to] == link.from)
    expect 2 * used.size == node_count
    expect used.sum(link => link.cost) == least_cost(node_count, links)
  }
}

test "the cheapest link is given up if the rest would cost more" {
  links =
    [(0, 1, 2), (1, 2, 0), (2, 3, 2), (3, 0, 5)].map(((from, to, cost)) => Link { from, to, cost })
  expect cheapest_pairs(4, links) == [1, 0, 3, 2]
  expect cheapest_pairs(5, links) is none
}
