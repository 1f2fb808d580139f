// Where sentences can lead. That isn't everywhere that the streets do, since some branches can't be
// told apart and some names run together.
import graph { Components, Graph }
import ./city { BlockId, City, CornerId, Step }
import ./phrasebook { Phrasebook }
import ./walker { Purpose }

// As little as one sentence can walk. Every walk is a chain of these.
pub data Hop { steps: List<Step>, purpose: Purpose }

pub fn Hop.first(self) -> Step { @steps[0] }
pub fn Hop.last(self) -> Step { @steps[@steps.size - 1] }

// A place in `Network.hops`, and a node of its graph.
pub type HopId = Size

// Hops that all lead to each other. A walker who leaves a zone can't come back, and can only get to
// zones with higher numbers. Most maps have just one.
pub type Zone = Size

pub type Network {
  pub readonly hops: List<Hop>,
  leaving: SideTable<CornerId, List<HopId>>,
  earlier: Graph,  // leads from each hop to those that it can follow
  zones: Components,
  next_zones: List<Set<Zone>>,
}

// Only the `wanted` blocks get hops that count.
pub fn Network.of(town: City, edit book: Phrasebook, wanted: Set<BlockId>) -> Network {
  hops = list_hops(town, edit book, wanted)
  var leaving = SideTable<CornerId, List<HopId>>.filled(town.corners, [])
  var arriving = SideTable<CornerId, List<HopId>>.filled(town.corners, [])
  for id, hop in hops {
    leaving[hop.first().from].push(id)
    arriving[hop.last().to].push(id)
  }

  earlier = Graph.of(hops, (edges, hop) => {
    is_always_open = book.can_head_onto(hop.first())
    for id in arriving[hop.first().from] {
      if is_always_open
          or book.instruction(:arrived(hops[id].last()), hop.steps, hop.purpose) is not none {
        edges.add(id)
      }
    }
  })

  zones = earlier.strongly_connected_components()
  var next_zones = List.filled(zones.count, Set<Zone>())
  for id, zone in zones.labels {
    for before in earlier.successors(id) {
      if zones.labels[before] != zone { next_zones[zones.labels[before]].add(zone) }
    }
  }

  Network { hops, leaving, earlier, zones, next_zones }
}

fn list_hops(town: City, edit book: Phrasebook, wanted: Set<BlockId>) -> List<Hop> {
  var hops = List<Hop>()
  for corner in town.corners {
    for exit in corner.exits {
      if wanted.has(exit.block)
          and book.shortest_walk(exit, :counting) is some(steps)
          and steps.all(step => wanted.has(step.block)) {
        hops.push(Hop { steps, purpose: :counting })
      }

      if book.shortest_walk(exit, :passing) is some(steps) {
        hops.push(Hop { steps, purpose: :passing })
      }
    }
  }

  hops
}

pub fn Network.hops_from(self, corner: CornerId) -> [HopId] { @leaving[corner] }

pub fn Network.hops_before(self, id: HopId) -> List<HopId> {
  @earlier.successors(id).map(before => Int(before))
}

pub fn Network.hops_after(self, id: HopId) -> List<HopId> {
  @leaving[@hops[id].last().to].filter(next => @hops_before(next).has(id))
}

pub fn Network.zone_count(self) -> Size { @zones.count }

pub fn Network.hops_in(self, zone: Zone) -> List<HopId> {
  @zones.members(zone).map(member => Int(member))
}

pub fn Network.zone_of(self, id: HopId) -> Zone { @zones.labels[id] }

// Returns the zones of these hops and of all that they lead to, in order.
pub fn Network.zones_from(self, ids: [HopId]) -> List<Zone> {
  graph.reachable(ids.map(id => @zone_of(id)), zone => @next_zones[zone].keys()).keys().sorted()
}
