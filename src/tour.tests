import random
import ./fixtures { all_blocks, town_of }
import ./rambler { Streets }

// Tries every walk. Its state is a corner and the wanted blocks so far, which are an index's bits.
fn least_length(town: City, wanted: [BlockId], starts: [CornerId]) -> Int {
  var queue = Heap.of(starts.map(corner => (0, corner, 0)), (a, b) => a < b)
  var seen = Set<(CornerId, Int)>()
  loop {
    (length, corner, done) = queue.pop((a, b) => a < b) else panic("the map hangs together")
    if done == (1 << wanted.size) - 1 { return length }
    if not seen.add((corner, done)) { continue }
    for exit in town.corners[corner].exits {
      bit = wanted.find(exit.block).map(at => 1 << at) else 0
      queue.push((length + town.blocks[exit.block].length, exit.to, done | bit), (a, b) => a < b)
    }
  }
}

// Expects an unbroken walk from a start that has every wanted block, and returns its length.
fn planned_length(town: City, wanted: [BlockId], starts: [CornerId]) -> Int {
  steps = plan(town, Set.of(all_blocks(town)), wanted, starts)
  expect starts.has(steps[0].from)
  for at in 1..steps.size { expect steps[at - 1].to == steps[at].from }
  expect wanted.all(block => steps.any(step => step.block == block))
  steps.sum(step => town.blocks[step.block].length)
}

test "blocks that hang together get the shortest walk, wherever it starts" (seed: Int) {
  var rng = random.new(seed)
  town = town_of(Streets.random(edit rng).map_text())
  var wanted = List<BlockId>()
  var touched: List<CornerId> = [CornerId.at(town.corners, rng.below(town.corners.size))]
  for _ in 0..rng.between(1, 10) {
    exits = town.corners[touched[rng.below(touched.size)]].exits
    exit = exits[rng.below(exits.size)]
    wanted.push_unique(exit.block)
    touched.push_unique(exit.to)
  }

  anywhere: List<CornerId> = [CornerId.at(town.corners, rng.below(town.corners.size))]
  for starts in [anywhere, copy touched[rng.below(touched.size)..]] {
    expect planned_length(town, wanted, starts) == least_length(town, wanted, starts)
  }
}

test "scattered blocks get a walk that's under twice the shortest" (seed: Int) {
  var rng = random.new(seed)
  town = town_of(Streets.random(edit rng).map_text())
  var blocks = all_blocks(town)
  rng.shuffle(edit blocks)
  wanted = blocks.first_items(rng.between(1, 6))
  starts = [CornerId.at(town.corners, rng.below(town.corners.size))]
  expect planned_length(town, wanted, starts) < 2 * least_length(town, wanted, starts)
}

test "loops at one corner are each walked once" {
  town = town_of("""
    street Ring: 0,0 100,0 100,100 0,100 0,0
    street Hoop: 0,0 -100,0 -100,-100 0,-100 0,0
    {each("", "street Spur: 0,0 50,50")}
    """)
  loops = all_blocks(town)[..2]
  expect planned_length(town, loops, [town.blocks[0].from]) == 800
}
