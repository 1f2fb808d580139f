// Chooses the hops that count some blocks. A tour gives their order, and this finds a way from each
// to the next that sentences can say.
import ./city { BlockId, City, CornerId, Step }
import ./network { Hop, HopId, Network, Zone }
import ./phrasebook { Phrasebook }
import ./search { Search }
import ./tour
import ./walker { Pose }

// `onward` goes on from the walker's pose, and each of the `fresh` walks needs a "Start at".
pub data Route { onward: List<Hop> = [], fresh: List<List<Hop>> = [] }

type Router {
  town: read City,
  network: read Network,
  left: Set<BlockId>,    // the blocks that are still to be counted
  options: List<HopId>,  // the hops that the walker can take next
  beyond_any_detour: Int,
  route: Route = Route {},
}

pub fn Route.find(town: City, edit book: Phrasebook, pose: Pose, wanted: [BlockId]) -> Route {
  ways = Network.of(town, edit book, Set.of(wanted))
  here = pose.corner().map(corner => copy ways.hops_from(corner)) else []
  var router = Router {
    town,
    network: ways,
    left: Set.of(counted_by(ways.hops)),
    options: here.filter(
      id => book.instruction(pose, ways.hops[id].steps, ways.hops[id].purpose) is not none
    ),
    beyond_any_detour: ways.hops.sum(hop => walker.length_of(town, hop.steps)),
  }

  router.count_all_in_reach()
  for zone in 0..ways.zone_count() {
    while router.start_for(edit book, zone) { router.count_all_in_reach() }
  }

  router.route
}

pub fn counted_by(hops: [Hop]) -> List<BlockId> {
  hops.filter(hop => hop.purpose is :counting).flat_map(hop => hop.steps.map(step => step.block))
}

fn Router.may_take(self, id: HopId) -> Bool {
  hop = @network.hops[id]
  hop.purpose is :passing or hop.steps.all(step => @left.has(step.block))
}

fn Router.passes_over_work(self, id: HopId) -> Bool {
  hop = @network.hops[id]
  hop.purpose is :passing and hop.steps.any(step => @left.has(step.block))
}

// Returns those of the hops that would count blocks that are left.
fn Router.work_among(self, ids: [HopId]) -> List<HopId> {
  ids.filter(id => @network.hops[id].purpose is :counting and @may_take(id))
}

// Going by the zones' order, the walker never leaves one that still has work.
fn Router.count_all_in_reach(edit self) {
  var in_reach = @network.zones_from(@options)
  for zone in copy in_reach {
    while in_reach.has(zone) and @way_to(@work_among(@network.hops_in(zone))) is some(way) {
      @follow(zone, @tour_of(zone, way, [@network.hops[way[0]].first().from]))
      in_reach = @network.zones_from(@options)
    }
  }
}

// Starts a fresh walk and tours the zone. Returns false if no start leads to any work there.
fn Router.start_for(edit self, edit book: Phrasebook, zone: Zone) -> Bool {
  from constants

  ways = @network
  work = @work_among(ways.hops_in(zone))
  way = @way_back_from(work, id => can_start(edit book, ways.hops[id])) else return false
  var starts = Set.of([ways.hops[way[0]].first().from])
  for id in work {
    corner = ways.hops[id].first().from
    if not starts.has(corner) and can_start(edit book, ways.hops[id]) { starts.add(corner) }
  }

  steps = @tour_of(zone, way, starts.keys())
  @options = ways.hops_from(steps[0].from).filter(id => can_start(edit book, ways.hops[id]))
  @route.fresh.push([])
  @follow(zone, steps)
  true
}

fn can_start(edit book: Phrasebook, hop: Hop) -> Bool {
  book.start_for(hop.steps, hop.purpose) is not none
}

fn Router.tour_of(self, zone: Zone, way_in: [HopId], starts: [CornerId]) -> List<Step> {
  ids = @network.hops_in(zone)
  tour.plan(@town, @blocks_of(ids + way_in), @blocks_of(@work_among(ids)).keys(), starts)
}

fn Router.blocks_of(self, ids: [HopId]) -> Set<BlockId> {
  Set.of(ids.flat_map(id => @network.hops[id].steps.map(step => step.block)))
}

// Counts the tour's blocks in its order, and in its direction unless no sentence can.
fn Router.follow(edit self, zone: Zone, steps: [Step]) {
  var counting = Map<Step, List<HopId>>()
  for id in @work_among(@network.hops_in(zone)) {
    for step in @network.hops[id].steps { counting.get_or_insert(step, []).push(id) }
  }

  for planned in steps {
    for step in [planned, planned.reversed()] {
      targets = counting.get(step) else continue
      while @way_to(@work_among(targets)) is some(way) { @go_toward(step.block, way) }
    }
  }
}

// What's counted along the way may put the rest of it out of date, and then this stops early.
fn Router.go_toward(edit self, block: BlockId, way: [HopId]) {
  for id in way {
    if not (@left.has(block) and @may_take(id)) { return }

    // If a count can't stop where this hop does, it's better to count past there and come back.
    if @passes_over_work(id) {
      first = @network.hops[id].first()
      work = @work_among(@options)
      if work.first_where(other => @network.hops[other].first() == first) is some(longer) {
        return @advance(longer)
      }
    }

    @advance(id)
  }
}

fn Router.advance(edit self, id: HopId) {
  hop = @network.hops[id]
  if hop.purpose is :counting {
    for step in hop.steps { _ = @left.swap_remove(step.block) }
  }

  @options = @network.hops_after(id)
  if edit @route.fresh.last() is some(latest) { latest.push(hop) } else { @route.onward.push(hop) }
}

fn Router.way_to(self, targets: [HopId]) -> List<HopId>? {
  @way_back_from(targets, id => @options.has(id))
}

// Returns the shortest chain of hops that ends with a target, and begins with one that `can_begin`.
// It passes through a block that's still to be counted only if nothing else will do.
fn Router.way_back_from(self, targets: [HopId], can_begin: fn(HopId) -> Bool) -> List<HopId>? {
  var found = Search<HopId, HopId?>.new()
  for target in targets { found.offer(target, 0, none) }
  while found.next() is some(id) {
    if can_begin(id) {
      var way: List<HopId> = [id]
      while found.mark(way[way.size - 1]).via is some(next) { way.push(next) }
      return way
    }

    for before in @network.hops_before(id) {
      if not @may_take(before) { continue }
      length = walker.length_of(@town, @network.hops[before].steps)
      penalty = if @passes_over_work(before) { @beyond_any_detour } else { 0 }
      found.offer(before, found.mark(id).cost + length + penalty, id)
    }
  }

  none
}
