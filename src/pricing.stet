part of flow

// Reads prices off a finished flow. prices.stet checks them, and trusts none of this.

// Returns the cost of sending one more unit to each node, by rerouting the flow where that's
// needed. An extra edge from the source to the sink makes every node that carries flow reachable.
fn Network.marginal_costs(self, flow: Flow, transfer_price: i32, bypass_cost: i32) -> List<Size> {
  var residual_edges: List<(Int, Int)> = [(source, sink)], costs: List<i32> = [bypass_cost]
  for number, entry in @edges.entry_list() {
    (from, to) = entry.key
    cost = if entry.value.is_transfer { transfer_price } else { 0 }
    if flow.edge_flows[number] < entry.value.capacity {
      residual_edges.push((from, to))
      costs.push(cost)
    }

    if flow.edge_flows[number] > 0 {
      residual_edges.push((to, from))
      costs.push(-cost)
    }
  }

  // allow(slow-guard): it only checks the one start.
  paths = @graph_of(residual_edges).bellman_ford([source], costs) catch _ {
    panic("the flow wasn't the cheapest")
  }

  to_sink = paths.cost(sink) else panic("the bypass reaches the sink")

  // A node that's further than the sink is of no more use than one that's just as far.
  List.filled_by(@node_count, node => min(paths.cost(node) else to_sink, to_sink))
}

// An edge's price is how much more it costs to reach its end than its start. The degree's transfer
// limit only has a price if it's what stopped the flow. Otherwise this is just a minimum cut.
fn Network.prices(self, flow: Flow, requirement_count: Size, binding_limit: u32?) -> Prices {
  degree_transfer = Int(binding_limit is not none)
  costs = @marginal_costs(flow, i32(degree_transfer), i32(binding_limit else 0) + 1)

  Prices {
    least_cost: costs[sink],
    tickets: Map.of_pairs(@ticket_nodes.map((ticket, node) => (ticket, costs[node]))),
    places: List.filled_by(
      requirement_count,
      index => costs[sink] - costs[requirement_node(index)],
    ),
    transfer_places: List.filled_by(requirement_count, index => {
      max(costs[requirement_node(index)] - costs[gate_node(index)], 0)
    }),
    degree_transfer,
  }
}
