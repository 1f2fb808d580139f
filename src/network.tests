import ./fixtures { all_blocks, oddville, parkway, riverside, trident }

fn network_of(town: City, wanted: [BlockId]) -> Network {
  var book = Phrasebook.new(town)
  Network.of(town, edit book, Set.of(wanted))
}

test "where every turn can be said, each block is a hop either way and there's one zone" {
  town = [riverside(), oddville(), parkway()][each(0..3)]
  network = network_of(town, all_blocks(town)[..3])
  expect network.hops.count(hop => hop.purpose is :passing) == 2 * town.blocks.size
  expect network.hops.count(hop => hop.purpose is :counting) == 6
  expect network.zone_count() == 1
}

test "on plain corners, any hop can follow one that ends where it begins" {
  network = network_of(riverside(), [])
  for id, hop in network.hops {
    expect network.hops_after(id) == network.hops_from(hop.last().to)
  }
}

test "a branch that can be left but not entered is a zone before the rest" {
  town = trident()
  network = network_of(town, [])
  middle = network.hops_in(0)
  expect middle.map(id => network.hops[id].first().leaving.x).sorted() == [-200, 200]
  expect middle.all(id => network.hops[id].first().leaving.y == 0)
  expect network.zones_from(middle) == [0, 1] and network.zones_from(network.hops_in(1)) == [1]
}
