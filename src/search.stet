// Dijkstra's search, driven by its caller. The one in `graph` has 32-bit costs, which a map's
// distances can exceed.

// The cheapest way to a node so far. `via` is the caller's note of how it was reached.
pub data Mark<V> { cost: Int, via: V }

pub type Search<N: Key + Ordered + Plain, V: Plain> {
  marks: Map<N, Mark<V>> = Map(),
  queue: Heap<(Int, N)> = Heap(),
}

pub fn Search.new() -> Search<N, V> { Search {} }

pub fn Search.offer(edit self, node: N, cost: Int, via: V) {
  if @marks.get(node) is some(known) and known.cost <= cost { return }
  @marks[node] = Mark { cost, via }
  @queue.push((cost, node), (a, b) => a < b)
}

// Returns each node that has been offered, the cheapest first.
pub fn Search.next(edit self) -> N? {
  while @queue.pop((a, b) => a < b) is some((cost, node)) {
    if @marks[node].cost == cost { return node }
  }

  none
}

pub fn Search.mark(self, node: N) -> Mark<V> { @marks[node] }

test "nodes come out once each, by their cheapest offers" {
  var search = Search<Int, Char>.new()
  for (node, cost, via) in [(1, 9, Char('a')), (2, 5, 'b'), (1, 3, 'c'), (2, 5, 'd')] {
    search.offer(node, cost, via)
  }

  expect search.next() == 1 and search.next() == 2 and search.next() is none
  expect search.mark(1).via == 'c' and search.mark(2).via == 'b'
}
