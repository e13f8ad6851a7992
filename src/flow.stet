// Chooses placements by sending flow through this network, where each unit fills one place:
//
//     source -> ticket ---------------------> requirement -> sink
//                     \--> transfer gate --/
//
// A gate's capacity is its requirement's transfer limit. The degree's limit can't be a capacity,
// since one course may have both a home and a transfer attempt. Instead transfers cost something,
// so that the cheapest flow of each size has the fewest, and we take the largest that's within it.

part pricing

import graph { Flow }
import ./catalog { Catalog }
import ./placement { Placement, Ticket }
import ./prices { Prices }

type Node = Size

const source = 0
const sink = 1

fn requirement_node(requirement: Size) -> Node { 2 + 2 * requirement }
fn gate_node(requirement: Size) -> Node { requirement_node(requirement) + 1 }

type Edge { capacity: u32, cost: u32 = 0, is_transfer: Bool = false }

pub type Network {
  node_count: Size,
  edges: Map<(Int, Int), Edge>,
  ticket_nodes: Map<Ticket, Node> = Map(),
  transfer_cost: u32,
  transfer_limit: u32?,
}

fn Network.new(catalog: Catalog) -> Network {
  var edges = Map<(Int, Int), Edge>(), highest_cost = u32(0)
  for index, requirement in catalog.requirements {
    // This only breaks ties. It sends a course where there are the fewest alternatives, so that a
    // required course isn't reported missing while it sits among the electives.
    cost = u32(requirement.courses_to_spare())
    highest_cost = max(highest_cost, cost)

    node = requirement_node(index)
    edges[(node, sink)] = Edge { capacity: requirement.places, cost }
    edges[(gate_node(index), node)] = Edge { capacity: requirement.max_transfer_places }
  }

  Network {
    node_count: requirement_node(catalog.requirements.size),
    edges,
    // A cycle that reroutes flow passes the sink at most once, so this outweighs any tie-break.
    transfer_cost: highest_cost + 1,
    transfer_limit: catalog.max_transfer_places,
  }
}

// Returns the number of the candidate's edge, or none if an earlier attempt made the same edge.
fn Network.add(edit self, candidate: Placement) -> Size? {
  ticket = @ticket_nodes.get_or_insert(candidate.ticket, @node_count)
  if ticket == @node_count {
    @node_count += 1
    @edges[(source, ticket)] = Edge { capacity: 1 }
  }

  is_transfer = candidate.attempt.is_transfer
  target = if is_transfer {
    gate_node(candidate.requirement)
  } else {
    requirement_node(candidate.requirement)
  }

  if @edges.has((ticket, target)) { return none }

  cost = if is_transfer { @transfer_cost } else { 0 }
  @edges[(ticket, target)] = Edge { capacity: u32.max_value(), cost, is_transfer }
  @edges.size - 1
}

pub fn Network.with_candidates(take self, candidates: [Placement]) -> Network {
  for candidate in candidates { _ = @add(candidate) }
  self
}

// Gives each of these requirements a new course at home, which only it accepts.
pub fn Network.with_new_courses(take self, requirements: [Size]) -> Network {
  for index in requirements {
    @edges[(source, requirement_node(index))] = Edge { capacity: 1 }
  }

  self
}

pub fn Network.has_ticket(self, ticket: Ticket) -> Bool { @ticket_nodes.has(ticket) }

// This network has to have been made from the earlier one.
pub fn Network.edges_added_to(self, earlier: Network) -> List<(Int, Int)> {
  first = earlier.edges.size
  List.filled_by(@edges.size - first, at => @edges.key_at(first + at))
}

fn Network.graph_of(self, edges: [(Int, Int)]) -> graph.Network {
  graph.Network.from_edges(@node_count, edges) else panic("the network is too large")
}

// Returns the largest flow of at most this size, with as few transfers as that size allows.
fn Network.cheapest_flow(self, max_size: Int) -> Flow { @flow_by_cost(max_size, edge => edge.cost) }

fn Network.flow_by_cost(self, max_size: Int, cost_of: fn(Edge) -> u32) -> Flow {
  network = @graph_of(@edges.keys())
  capacities = @edges.map((_, edge) => edge.capacity)
  network.min_cost_flow(source, sink, capacities, @edges.map((_, edge) => cost_of(edge)), max_size)
}

fn Network.is_within_transfer_limit(self, flow: Flow) -> Bool {
  limit = @transfer_limit else return true
  var transfers = 0
  for number, edge in @edges.values() {
    if edge.is_transfer { transfers += flow.edge_flows[number] }
  }

  transfers <= limit
}

// Ties don't matter here, and the flow is much quicker without the costs that break them.
pub fn Network.can_fill(self, goal: Size) -> Bool {
  flow = @flow_by_cost(goal, edge => if edge.is_transfer { 1 } else { 0 })
  flow.total == goal and @is_within_transfer_limit(flow)
}

// A larger flow never needs fewer transfers, so a binary search finds the largest that's allowed.
fn Network.largest_allowed_flow(self, size_over_limit: Int) -> Flow {
  var best = @cheapest_flow(0), too_large = size_over_limit
  while best.total + 1 < too_large {
    flow = @cheapest_flow((best.total + too_large) / 2)
    if @is_within_transfer_limit(flow) { best = flow } else { too_large = flow.total }
  }

  best
}

// An assignment, and the prices that show that none is larger.
pub data Proposal { chosen: List<Placement>, prices: Prices }

// Chooses as many of the candidates as the catalog allows together. Of attempts that would do the
// same job, it uses the first.
pub fn propose(catalog: Catalog, candidates: [Placement]) -> Proposal {
  claim every each in result.chosen { candidates.has(each) }

  var network = Network(catalog)
  edge_numbers = candidates.map(candidate => network.add(candidate))

  var flow = network.cheapest_flow(candidates.size), binding_limit: u32? = none
  if not network.is_within_transfer_limit(flow) {
    flow = network.largest_allowed_flow(flow.total)
    binding_limit = catalog.max_transfer_places
  }

  var chosen = List<Placement>()
  for index, candidate in candidates {
    if edge_numbers[index] is some(edge) and flow.edge_flows[edge] > 0 { chosen.push(candidate) }
  }

  Proposal { chosen, prices: network.prices(flow, catalog.requirements.size, binding_limit) }
}

// Whether the catalog allows this many of the candidates together.
pub fn can_fill(catalog: Catalog, candidates: [Placement], goal: Size) -> Bool {
  network_of(catalog, candidates).can_fill(goal)
}

pub fn network_of(catalog: Catalog, candidates: [Placement]) -> Network {
  Network(catalog).with_candidates(candidates)
}
