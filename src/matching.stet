// Pairs off all of a graph's nodes at the least cost, by Edmonds' blossom algorithm.
//
// Each node has a radius, and a link is tight when the radii at its ends add up to its cost. Only
// tight links are ever matched and no link is overlapped, which is what makes the result cheapest.
// From each single node, a tree of tight links is grown until it touches another single node.

pub data Link { from: Size, to: Size, cost: Int } where from != to and cost >= 0

fn Link.reversed(self) -> Link { Link { from: @to, to: @from, cost: @cost } }

// The tree's root is outer, and its levels alternate. `growth` is how a radius changes with time.
table Role | growth: Int {
  outer    | 1
  inner    | -1
  idle     | 0
}

// A node, or a blossom: an odd ring of groups that acts as one node. A blossom takes over the group
// of its largest part, so that making or opening it only relabels the smaller ones.
data Group {
  nodes: List<Size>,
  rings: List<Ring> = [],  // the outermost is last
  role: Role = :idle,
  radius_at_zero: Int = 0,
  mate: Link? = none,    // leads out of the group
  parent: Link? = none,  // leads from an inner group toward the root
}

// Each link leads from its part to the next. `radius` is the group's when the ring was made.
data Ring { parts: List<Size>, links: List<Link>, radius: Int }

type Event = tightens(Link) | collapses(group: Size)

// Ties go in order of arrival, which keeps a tree small where many links cost the same.
data Appointment { time: Int, serial: Int, event: Event }

fn is_sooner(a: Appointment, b: Appointment) -> Bool { (a.time, a.serial) < (b.time, b.serial) }

type Matcher {
  links_at: List<List<Link>>,
  group_of: List<Size>,
  margins: List<Int>,  // how much each node's radius exceeds its group's
  groups: List<Group>,
  tree: List<Size> = [],
  agenda: Heap<Appointment> = Heap(),
  now: Int = 0,
  serial: Int = 0,
}

// Returns each node's mate, or none if there's no way to pair them all.
pub fn cheapest_pairs(node_count: Size, links: [Link]) -> List<Size>? {
  var matcher = Matcher {
    links_at: List.filled(node_count, List<Link>()),
    group_of: List.filled_by(node_count, node => node),
    margins: List.filled(node_count, 0),
    groups: List.filled_by(node_count, node => Group { nodes: [node] }),
  }

  // Costs are doubled, so that two growing radii meet at a whole time.
  for link in links { matcher.add(Link { ..link, cost: 2 * link.cost }) }
  for node in 0..node_count {
    if matcher.group_at(node).mate is none and not matcher.find_mate(node) { return none }
  }

  for node in 0..node_count {
    while not matcher.group_at(node).rings.is_empty() { _ = matcher.open(matcher.group_of[node]) }
  }

  matcher.groups.map(group => group.mate?.to else panic("every node was matched"))
}

fn Matcher.group_at(self, node: Size) -> edit Group { @groups[@group_of[node]] }

// A free link is tight from the beginning, so it can be matched with no search.
fn Matcher.add(edit self, link: Link) {
  @links_at[link.from].push(link)
  @links_at[link.to].push(link.reversed())
  if link.cost == 0 and @groups[link.from].mate is none and @groups[link.to].mate is none {
    @pair(link)
  }
}

fn Matcher.pair(edit self, link: Link) {
  @group_at(link.from).mate = link
  @group_at(link.to).mate = link.reversed()
}

fn Matcher.radius(self, group: Size) -> Int {
  @groups[group].radius_at_zero + @groups[group].role.growth * @now
}

fn Matcher.set_role(edit self, group: Size, role: Role) {
  @groups[group].radius_at_zero = @radius(group) - role.growth * @now
  @groups[group].role = role
  if role is not :idle { @tree.push(group) }
}

// Returns when the event will happen if no role changes, or none if it won't.
fn Matcher.time_of(self, event: Event) -> Int? {
  match event {
    :tightens(link) => {
      (one, other) = (@group_of[link.from], @group_of[link.to])
      speed = @groups[one].role.growth + @groups[other].role.growth
      if one == other or speed <= 0 { return none }
      covered = @radius(one) + @margins[link.from] + @radius(other) + @margins[link.to]
      @now + (link.cost - covered) / speed
    }
    :collapses(group) => {
      if @groups[group].role is not :inner { return none }
      @now + @radius(group) - (try @groups[group].rings.last()).radius
    }
  }
}

fn Matcher.schedule(edit self, event: Event) {
  time = @time_of(event) else return
  @serial += 1
  @agenda.push(Appointment { time, serial: @serial, event }, is_sooner)
}

fn Matcher.watch_links(edit self, nodes: [Size]) {
  for node in nodes {
    for at in 0..@links_at[node].size { @schedule(:tightens(@links_at[node][at])) }
  }
}

// Schedules all that a group's new role may bring about.
fn Matcher.watch(edit self, group: Size) {
  if @groups[group].role is :inner {
    @schedule(:collapses(group))
  } else {
    @watch_links(@groups[group].nodes)
  }
}

fn Matcher.find_mate(edit self, node: Size) -> Bool {
  @agenda.clear()
  @now = 0
  @set_role(@group_of[node], :outer)
  @watch(@group_of[node])
  while @agenda.pop(is_sooner) is some(next) {
    if @time_of(next.event) != next.time { continue }
    @now = next.time
    match next.event {
      :collapses(group) => @collapse(group)
      :tightens(found) => {
        link = if @group_at(found.from).role is :outer { found } else { found.reversed() }
        if @group_at(link.to).role is :outer {
          @make_blossom(link)
        } else if @group_at(link.to).mate is some(mate) {
          @extend_tree([link, mate])
          for end in [link.to, mate.to] { @watch(@group_of[end]) }
        } else {
          @rematch_to_root(link)
          while @tree.pop() is some(group) { @set_role(group, :idle) }
          return true
        }
      }
    }
  }

  false
}

// The path leads away from an outer group, and every second link of it is matched.
fn Matcher.extend_tree(edit self, path: [Link]) {
  for at, link in path {
    @set_role(@group_of[link.to], if at % 2 == 0 { :inner } else { :outer })
    @group_at(link.to).parent = link.reversed()
  }
}

fn Matcher.link_to_parent(self, group: Size) -> Link? {
  if @groups[group].role is :inner { @groups[group].parent } else { @groups[group].mate }
}

// Matches a link from the tree to a single group, and swaps the mates between it and the root.
fn Matcher.rematch_to_root(edit self, first: Link) {
  var link = first
  while @group_at(link.from).mate is some(former) {
    @pair(link)
    link = (@group_at(former.to).parent else panic("an inner group has a parent")).reversed()
  }

  @pair(link)
}

// The two sides climb in turns, so this takes no longer than the ring is long.
fn Matcher.common_ancestor(self, link: Link) -> Size {
  var climber = @group_of[link.from], waiter = @group_of[link.to]
  var seen = Set.of([climber, waiter])
  loop {
    if @link_to_parent(climber) is some(up) {
      climber = @group_of[up.to]
      if not seen.add(climber) { return climber }
    }

    swap(edit climber, edit waiter)
  }
}

fn Matcher.path_up(self, node: Size, ancestor: Size) -> List<Link> {
  var path = List<Link>(), group = @group_of[node]
  while group != ancestor {
    up = @link_to_parent(group) else panic("only the root has no parent")
    path.push(up)
    group = @group_of[up.to]
  }

  path
}

fn backward(path: [Link]) -> List<Link> { path.reversed().map(link => link.reversed()) }

// A link between two outer groups closes an odd ring.
fn Matcher.make_blossom(edit self, closing: Link) {
  base = @common_ancestor(closing)
  links = backward(@path_up(closing.from, base)) + [closing] + @path_up(closing.to, base)
  parts = links.map(link => @group_of[link.from])
  whole = parts.max_by(part => @groups[part].nodes.size) else panic("a ring has parts")
  var newly_outer = List<Size>()
  for part in parts {
    if @groups[part].role is :inner { newly_outer.extend(@groups[part].nodes) }
    @set_role(part, if part == whole { :outer } else { :idle })
  }

  for part in parts {
    if part == whole { continue }
    @relabel(part, from: part, to: whole)
    @groups[whole].nodes.append(copy @groups[part].nodes)
  }

  @groups[whole].mate = @groups[base].mate
  @groups[whole].rings.push(Ring { parts, links, radius: @radius(whole) })
  @watch_links(newly_outer)
}

// Moves a part's nodes between groups, and keeps their own radii.
fn Matcher.relabel(edit self, part: Size, from: Size, to: Size) {
  shift = @radius(from) - @radius(to)
  for node in @groups[part].nodes {
    @group_of[node] = to
    @margins[node] += shift
  }
}

// Splits a blossom into its parts, and pairs off all but the one that keeps the blossom's mate.
// Returns the ring's links, beginning at that part.
fn Matcher.open(edit self, whole: Size) -> List<Link> {
  ring = @groups[whole].rings.pop() else panic("only a blossom is opened")
  mate = @groups[whole].mate else panic("only a matched blossom is opened")
  @set_role(whole, :idle)
  for part in ring.parts {
    if part == whole { continue }
    @relabel(part, from: whole, to: part)
    @groups[whole].nodes.truncate(@groups[whole].nodes.size - @groups[part].nodes.size)
  }

  base = @place_in(ring.links, mate.from)
  links = ring.links[base..] + ring.links[..base]
  @group_at(mate.from).mate = mate
  for at in 1..links.size by 2 { @pair(links[at]) }
  links
}

fn Matcher.place_in(self, ring: [Link], node: Size) -> Size {
  ring.find_where(link => @group_of[link.from] == @group_of[node])
    else panic("the node is in one of the ring's parts")
}

// Opens an inner blossom that can shrink no more. The tree keeps the even way around its ring.
fn Matcher.collapse(edit self, whole: Size) {
  entrance = (@groups[whole].parent else panic("an inner group has a parent")).reversed()
  links = @open(whole)
  at = @place_in(links, entrance.to)
  @extend_tree([entrance] + if at % 2 == 0 { backward(links[..at]) } else { links[at..] })
  for link in links { @watch(@group_of[link.from]) }
}
