// Makes a grid's numbers add up while each stays within its own limits, or finds that they can't.
//
// Each cell is an arc of a flow network. Units flow from a source to each product, on through a
// leaf to a store, and then to a sink, from which the top cell takes them back to the source. So
// the grid adds up exactly when as much leaves each node as enters it. Dinic's algorithm moves any
// surplus to the nodes that are short, by the shortest routes, and so leaves most numbers as they
// were.
import ./grid { Cell }

// A cell's number, and how far it may move.
pub data Slot { least: Int, units: Int, most: Int } where least <= units <= most

pub fn Slot.fixed(units: Int) -> Slot { Slot { least: units, units, most: units } }

pub fn Slot.nearest(wanted: Int, least: Int, most: Int) -> Slot {
  Slot { least, units: wanted.clamp(least, most), most }
}

// `slots` has some leaves, and every cell above them. Returns nothing if they now add up. Otherwise
// returns cells that make it impossible for as long as all of their limits stand, and no number
// may be negative.
pub fn balance(edit slots: Map<Cell, Slot>) -> List<Cell> {
  claim every cell, slot in slots { has_limits_of(old slots, cell, slot) }

  var network = Network.of(slots)
  while network.move_surplus() {}
  for arc in network.arcs { slots[arc.cell] = arc.slot }
  network.cells_in_the_way()
}

// Makes the slots add up by letting the leaves go past their limits, but never below zero. Some
// numbers for them have to fit the limits of the totals. Given all the room at once, the first leaf
// would take everything, so each gets just an even share of what's stuck behind those in the way.
pub fn stretch(edit slots: Map<Cell, Slot>) {
  var network = Network.of(slots)
  loop {
    while network.move_surplus() {}
    stuck = network.nodes.sum(node => max(node.surplus, 0))
    if stuck == 0 { break }

    in_the_way = network.cells_in_the_way().count(cell => cell.is_leaf())
    if in_the_way == 0 { panic("some numbers fit the totals") }
    room = stuck.ceil_div(in_the_way)
    for edit arc in network.arcs {
      if not arc.cell.is_leaf() { continue }
      Slot { least, units, most } = arc.slot
      arc.slot = Slot { least: max(least - room, 0), units, most: most + room }
    }
  }

  for arc in network.arcs { slots[arc.cell] = arc.slot }
}

pub spec fn has_limits_of(slots: Map<Cell, Slot>, cell: Cell, slot: Slot) -> Bool {
  slots.get(cell) is some(given) and slot.least == given.least and slot.most == given.most
}

type Junction = source | product(Text) | store(Text) | sink

fn ends_of(cell: Cell) -> (Junction, Junction) {
  match (cell.product, cell.store) {
    (some(product), none) => (:source, :product(product))
    (some(product), some(store)) => (:product(product), :store(store))
    (none, some(store)) => (:store(store), :sink)
    (none, none) => (:sink, :source)
  }
}

type Arc { cell: Cell, slot: Slot, tail: Size, head: Size }

fn Arc.other_end(self, node: Size) -> Size {
  if node == @tail { @head } else { @tail }
}

// How many more units can leave `node` this way. Against the arc, that's by lowering its number.
fn Arc.room_from(self, node: Size) -> Int {
  if node == @tail { @slot.most - @slot.units } else { @slot.units - @slot.least }
}

// Whether units could leave `node` this way if the arc had no limits. Nothing goes below zero.
fn Arc.could_carry_from(self, node: Size) -> Bool { node == @tail or @slot.units > 0 }

fn Arc.send_from(edit self, node: Size, amount: Int) {
  @slot.units += if node == @tail { amount } else { -amount }
}

// `surplus` is what enters a node less what leaves it, and `arcs` are all that touch it.
type Node { surplus: Int = 0, arcs: List<Size> = [] }
type Network { nodes: List<Node>, arcs: List<Arc> }

spec fn differ_only_in_units(before: [Arc], after: [Arc]) -> Bool {
  after.size == before.size and every i, arc in after {
    arc.cell == before[i].cell
      and arc.slot.least == before[i].slot.least
      and arc.slot.most == before[i].slot.most
  }
}

fn Network.of(slots: Map<Cell, Slot>) -> Network {
  claim every arc in result.arcs { has_limits_of(slots, arc.cell, arc.slot) }

  var numbers = Map<Junction, Size>(), arcs = List<Arc>()
  for cell, slot in slots {
    (from, to) = ends_of(cell)
    tail = numbers.get_or_insert(from, numbers.size)
    head = numbers.get_or_insert(to, numbers.size)
    arcs.push(Arc { cell, slot, tail, head })
  }

  var nodes = List.filled(numbers.size, Node {})
  for index, arc in arcs {
    nodes[arc.tail].arcs.push(index)
    nodes[arc.tail].surplus -= arc.slot.units
    nodes[arc.head].arcs.push(index)
    nodes[arc.head].surplus += arc.slot.units
  }

  Network { nodes, arcs }
}

// Returns each node's distance from the nearest start, or none if it can't be reached.
fn Network.search(
  self,
  is_start: fn(Node) -> Bool,
  can_leave: fn(Arc, Size) -> Bool,
) -> List<Int?> {
  var distances = List<Int?>(), queue = Deque<(Size, Int)>()
  for index, node in @nodes {
    distances.push(if is_start(node) { 0 } else { none })
    if is_start(node) { queue.push_back((index, 0)) }
  }

  while queue.pop_front() is some((node, distance)) {
    for index in @nodes[node].arcs {
      next = @arcs[index].other_end(node)
      if distances[next] is none and can_leave(@arcs[index], node) {
        distances[next] = distance + 1
        queue.push_back((next, distance + 1))
      }
    }
  }

  distances
}

fn Network.distances_from_surplus(self) -> List<Int?> {
  @search(node => node.surplus > 0, (arc, node) => arc.room_from(node) > 0)
}

// Moves all that it can along the routes that are now shortest. Returns whether anything moved.
fn Network.move_surplus(edit self) -> Bool {
  claim differ_only_in_units(old @arcs, @arcs)

  distances = @distances_from_surplus()
  var tried = List.filled(@nodes.size, 0), has_moved = false
  for start in 0..@nodes.size {
    while @nodes[start].surplus > 0 and @find_route(start, distances, edit tried) is some(route) {
      @send(route)
      has_moved = true
    }
  }

  has_moved
}

// Each step is a node, and the arc by which the route leaves it.
type Route { start: Size, steps: List<(Size, Size)>, end: Size }

// Looks for a route to a node that's short. `tried` counts each node's arcs that lead to none.
fn Network.find_route(self, start: Size, distances: [Int?], edit tried: List<Int>) -> Route? {
  var steps = List<(Size, Size)>(), node = start
  while @nodes[node].surplus >= 0 {
    index = @nodes[node].arcs.get(tried[node]) else {
      node = (try steps.pop()).0
      tried[node] += 1
      continue
    }

    next = @arcs[index].other_end(node)
    if @arcs[index].room_from(node) > 0 and distances[next] == distances[node].map(d => d + 1) {
      steps.push((node, index))
      node = next
    } else {
      tried[node] += 1
    }
  }

  Route { start, steps, end: node }
}

fn Network.send(edit self, route: Route) {
  claim differ_only_in_units(old @arcs, @arcs)

  var amount = min(@nodes[route.start].surplus, -@nodes[route.end].surplus)
  for (node, index) in route.steps { amount = min(amount, @arcs[index].room_from(node)) }
  for (node, index) in route.steps { @arcs[index].send_from(node, amount) }
  @nodes[route.start].surplus -= amount
  @nodes[route.end].surplus += amount
}

// The cells whose arcs lie between where the surplus is stuck and where it's needed. Each is at one
// of its limits, and would have had to go past it. An arc that only leads to a dead end is left
// out, since more room there wouldn't help.
fn Network.cells_in_the_way(self) -> List<Cell> {
  stuck = @distances_from_surplus()
  needy = @search(
    node => node.surplus < 0,
    (arc, node) => {
      from = arc.other_end(node)
      stuck[from] is none and arc.could_carry_from(from)
    },
  )

  @arcs.filter_map(arc => {
    must_rise = stuck[arc.tail] is not none and needy[arc.head] is not none
    must_fall =
      stuck[arc.head] is not none and needy[arc.tail] is not none and arc.could_carry_from(arc.head)
    if must_rise or must_fall { copy arc.cell } else { none }
  })
}
