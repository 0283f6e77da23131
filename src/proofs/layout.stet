// Shows that the graph library's costs are the times of the quickest routes.
part of layout

// The edges are the walkways, in each direction in which they lead.
spec fn are_edges(edges: [(Int, Int)], times: [u32], walkways: [Walkway]) -> Bool {
  edges.size == times.size
    and (every e in 0..edges.size {
      any w in walkways { w.leads(edges[e].0, edges[e].1) and w.time == times[e] }
    })
    and (every w in walkways {
      any e in 0..edges.size {
        edges[e].0 == w.from and edges[e].1 == w.to and times[e] == w.time
      }
    })
    and (every w in walkways {
      w.is_one_way or any e in 0..edges.size {
        edges[e].0 == w.to and edges[e].1 == w.from and times[e] == w.time
      }
    })
}

// No walkway offers a shortcut, and each place is reached by a walkway from one that's reached.
spec fn is_settled(row: [Size?], walkways: [Walkway], start: Int) -> Bool {
  row.get(start) is some(some(0))
    and (every w in walkways {
      is_no_shortcut(row, w.from, w.to, w.time)
        and (w.is_one_way or is_no_shortcut(row, w.to, w.from, w.time))
    })
    and every to, found in row {
      found is none or to == start or any w in walkways {
        any from in 0..row.size { w.leads(from, to) and is_last_leg(row, from, to, w.time) }
      }
    }
}

spec fn time_at(row: [Size?], place: Int) -> Size? { try row.get(place) }

spec fn is_no_shortcut(row: [Size?], from: Int, to: Int, time: Int) -> Bool {
  if time_at(row, from) is some(before) {
    time_at(row, to) is some(after) and after <= before + time
  }
}

spec fn is_last_leg(row: [Size?], from: Int, to: Int, time: Int) -> Bool {
  time_at(row, from) is some(before) and time_at(row, to) is some(after) and after == before + time
}

// The requirements are what the graph library claims of its search.
proof fn search_is_settled(
  network: graph.Network,
  edges: [(Int, Int)],
  times: [u32],
  paths: graph.ShortestPaths,
  row: [Size?],
  walkways: [Walkway],
  start: Size,
) {
  require are_edges(edges, times, walkways)
  require start < row.size, row.size == network.graph.node_count
  require network.edge_count == edges.size, network.has_only_edges(edges, false)
  require every e in 0..edges.size { network.has_numbered_edge(edges[e].0, edges[e].1, e) }
  require paths.cost_spec(start) == 0
  require every n in 0..row.size {
    if row[n] is some(time) {
      paths.has_path(n)
        and time == paths.cost_spec(n)
        and network.out_edges_are_relaxed(paths, n, times)
        and (n == start or network.has_valid_last_edge(paths, n, times))
    } else {
      not paths.has_path(n)
    }
  }

  claim is_settled(row, walkways, start)

  // These are the two halves of `is_settled`, in terms of edges.
  prove every e in 0..edges.size { is_no_shortcut(row, edges[e].0, edges[e].1, times[e]) }

  // The second half: each place that's reached, apart from the start, has an edge that leads there.
  prove every n in 0..row.size {
    if row[n] is not none and n != start {
      any e in 0..edges.size {
        edges[e].1 == n and is_last_leg(row, edges[e].0, n, times[e])
      }
    }
  }
}

proof fn settled_is_quickest(row: [Size?], walkways: [Walkway], start: Int) {
  require is_settled(row, walkways, start)
  claim every to, found in row { is_quickest(found, walkways, start, to) } by {
    prove every route: Route {
      if joins(route.legs, walkways, start, to) {
        found is some(time) and time <= time_of(route.legs)
      }
    } by {
      none_is_quicker(row, walkways, start, to, route.legs)
    }

    if found is not none and walkways.all(walkway => walkway.time > 0) {
      route = traced(row, walkways, start, to)
      prove joins(route.legs, walkways, start, to)
    }
  }
}

proof fn none_is_quicker(row: [Size?], walkways: [Walkway], start: Int, to: Int, legs: [Leg]) {
  require is_settled(row, walkways, start), joins(legs, walkways, start, to)
  claim time_at(row, to) is some(time) and time <= time_of(legs)

  if legs.last() is some(last) {
    none_is_quicker(row, walkways, start, last.from, legs[..legs.size - 1])
  }
}

// Follows the last legs back to the start. That ends because each takes some time.
spec fn traced(row: [Size?], walkways: [Walkway], start: Int, to: Int) -> Route {
  require is_settled(row, walkways, start), time_at(row, to) is not none
  require walkways.all(walkway => walkway.time > 0)
  claim joins(result.legs, walkways, start, to)
    and time_at(row, to) is some(time)
    and time_of(result.legs) == time
  decreases time_at(row, to) else 0

  if to == start { return Route { legs: [] } }
  walkway = walkways.first_where(
    w => w.leads(w.other_end(to), to) and is_last_leg(row, w.other_end(to), to, w.time)
  ) else return Route { legs: [] }
  from = walkway.other_end(to)
  Route { legs: traced(row, walkways, start, from).legs + [Leg { walkway, from, to }] }
}

spec fn Walkway.other_end(self, place: Int) -> Int {
  if @to == place { @from } else { @to }
}
