// Plans a short walk that takes in given blocks. It supposes that every turn can be made.
//
// One walk can take each of some blocks once if they hang together, and an even number of them meet
// at every corner but its two ends. So the job is to add the least that makes both true.
import graph { UnionFind }
import ./city { BlockId, City, CornerId, Step }
import ./matching { Link }
import ./search { Search }

// How many times each block is walked. One that isn't has no entry.
type Passes = Map<BlockId, Int>

data Job { town: read City, allowed: read Set<BlockId>, wanted: [BlockId], starts: [CornerId] }

// Where a walk starts and what it takes in, before its steps are put in order.
data UnorderedWalk { start: CornerId, passes: Passes }

// The `allowed` blocks have to hang together, and to take in the `wanted` ones and the `starts`.
// The walk begins at one of those. It's the shortest possible if the wanted blocks hang together
// too, and either there's one start or all are on wanted blocks.
pub fn plan(
  town: City,
  allowed: Set<BlockId>,
  wanted: [BlockId],
  starts: [CornerId],
) -> List<Step> {
  require wanted.size > 0 and starts.size > 0

  job = Job { town, allowed, wanted, starts }
  bare = job.each_once()
  var best = job.completed(bare)

  // Evening out the corners may bridge the gaps by itself, or it may pay to bridge them first.
  bridged = job.bridged(bare, times: 1)
  if bridged.size > bare.size {
    other = job.completed(bridged)
    if job.length(other.passes) < job.length(best.passes) { best = other }
  }

  in_order(town, best)
}

fn Job.each_once(self) -> Passes { Map.of(@wanted, block => (block, 1)) }

fn Job.length(self, passes: Passes) -> Int {
  passes.map((block, times) => times * @town.blocks[block].length).sum()
}

fn Job.corners_of(self, blocks: [BlockId]) -> List<CornerId> {
  var corners = Set<CornerId>()
  for block in blocks {
    corners.extend([@town.blocks[block].from, @town.blocks[block].to])
  }

  corners.keys()
}

// Makes one walk of blocks that each have one pass so far.
fn Job.completed(self, take passes: Passes) -> UnorderedWalk {
  (start, extra) = @evening_out(passes)
  wanted = @each_once()
  for block in extra {
    // Going there and back is only of use as a bridge, and is put back below if it's still one.
    if passes.has(block) and not wanted.has(block) {
      _ = passes.swap_remove(block)
    } else {
      passes.increment(block)
    }
  }

  UnorderedWalk { start, passes: @bridged(passes, times: 2) }
}

// Returns the best start, and the shortest set of blocks whose extra passes even out the corners.
//
// Each end of a block is a node. If the two are paired, the block gets an extra pass. The ends that
// are left at a corner pair off for nothing, and a spare node there sets whether they can. The
// walk's start and finish are nodes too, and each takes a mate from its corner.
fn Job.evening_out(self, passes: Passes) -> (CornerId, List<BlockId>) {
  blocks = @allowed.keys().filter(block => @town.blocks[block].from != @town.blocks[block].to)
  var nodes = Nodes {}, links = List<Link>(), parities = Map<CornerId, Int>()
  for id in blocks {
    block = @town.blocks[id]
    links.push(Link { from: nodes.add(block.from), to: nodes.add(block.to), cost: block.length })
    for end in [block.from, block.to] {
      parities.get_or_insert(end, 0) += 1 + (passes.get(id) else 0)
    }
  }

  if blocks.is_empty() { return (@starts[0], []) }

  // Every choice of ends pays the same toll, which keeps other nodes' searches away from those two.
  toll = links.sum(link => link.cost)
  for corner, parity in parities {
    if parity % 2 == 1 { _ = nodes.add(corner) }
    here = nodes.at[corner]
    for at, to in here {
      for from in here[..at] { links.push(Link { from, to, cost: 0 }) }
    }
  }

  (start, finish) = (nodes.corners.size, nodes.corners.size + 1)
  for (from, corners) in [(start, copy @starts), (finish, @corners_of(passes.keys()))] {
    for corner in corners {
      for to in nodes.at[corner] { links.push(Link { from, to, cost: toll }) }
    }
  }

  mates = matching.cheapest_pairs(finish + 1, links) else panic("the allowed blocks hang together")
  var extra = List<BlockId>()
  for at, block in blocks {
    if mates[2 * at] == 2 * at + 1 { extra.push(block) }
  }

  (nodes.corners[mates[start]], extra)
}

// The nodes of a matching, each of which is at a corner.
data Nodes { corners: List<CornerId> = [], at: Map<CornerId, List<Size>> = Map() }

fn Nodes.add(edit self, corner: CornerId) -> Size {
  @at.get_or_insert(corner, []).push(@corners.size)
  @corners.push(corner)
  @corners.size - 1
}

// The last step of the shortest way to a corner from those that are walked, and where that begins.
data Approach { origin: CornerId, step: Step? }

// Joins the passes to each other and to the start, across the narrowest gaps first.
fn Job.bridged(self, take passes: Passes, times: Int) -> Passes {
  var pieces = UnionFind.new()
  for block, _ in passes {
    _ = pieces.union(Int(@town.blocks[block].from), Int(@town.blocks[block].to))
  }

  walked = @corners_of(passes.keys()) + [@starts[0]]
  if walked.all(corner => pieces.find(Int(corner)) == pieces.find(Int(walked[0]))) { return passes }

  var ways = Search<CornerId, Approach>.new()
  for origin in walked { ways.offer(origin, 0, Approach { origin, step: none }) }
  while ways.next() is some(corner) {
    mark = ways.mark(corner)
    for step in @town.corners[corner].exits {
      if not @allowed.has(step.block) { continue }
      ways.offer(step.to, mark.cost + @town.blocks[step.block].length, Approach {
        ..mark.via,
        step,
      })
    }
  }

  var crossings = @allowed.keys()
  crossings.sort_by_int(id => {
    block = @town.blocks[id]
    ways.mark(block.from).cost + block.length + ways.mark(block.to).cost
  })

  for id in crossings {
    (one, other) = (ways.mark(@town.blocks[id].from).via, ways.mark(@town.blocks[id].to).via)
    if not pieces.union(Int(one.origin), Int(other.origin)) { continue }
    passes[id] = times
    for side in [one, other] {
      var last = side.step
      while last is some(step) and not passes.has(step.block) {
        passes[step.block] = times
        last = ways.mark(step.from).via.step
      }
    }
  }

  passes
}

// Hierholzer's method: walk until there's no way on, and then back up, adding any side trips.
fn in_order(town: City, take unordered: UnorderedWalk) -> List<Step> {
  var pending = List<Step>(), done = List<Step>()
  loop {
    last = pending.last()
    exits = town.corners[last?.to else unordered.start].exits.filter(
      exit => unordered.passes.get(exit.block) is some(times) and times > 0
    )
    if exits.min_by(exit => awkwardness(last, exit)) is some(next) {
      unordered.passes[next.block] -= 1
      pending.push(next)
    } else {
      done.push(pending.pop() else return done.reversed())
    }
  }
}

// Keeping to a street makes for fewer sentences.
fn awkwardness(last: Step?, next: Step) -> Int {
  if last?.block == next.block { 2 } else if last?.street == next.street { 0 } else { 1 }
}
