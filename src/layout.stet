// How long it takes to walk between the platforms of one station.
pub module

part proofs/layout

import graph
import ./clock { Seconds }

// A passenger who can take the stairs may use any walkway, including a lift if that's quicker.
pub table Access | label: Str {
  stairs         | "stairs"
  step_free      | "step-free"
}

// Places are numbered from 0, with the platforms first.
pub data Walkway { from: Size, to: Size, time: Seconds, is_step_free: Bool, is_one_way: Bool }

// The walking times from each platform to each other, which are none where there's no path.
type WalkTimes = List<List<Size?>>

pub type Layout {
  pub readonly walkways: ProofOnly<List<Walkway>>,
  stairs: WalkTimes,
  step_free: WalkTimes,
}
  claim are_quickest(@stairs, @walkways)

  // A step-free path never includes steps.
  claim are_quickest(@step_free, @walkways.filter(walkway => walkway.is_step_free))

pub fn Layout.new(platform_count: Size, place_count: Size, walkways: [Walkway]) -> Layout {
  require platform_count <= place_count
  require walkways.all(walkway => walkway.from < place_count and walkway.to < place_count)

  claim result.walkways == walkways

  Layout {
    walkways: proof_only(walkways),
    stairs: quickest_walks(platform_count, place_count, walkways),
    step_free: quickest_walks(platform_count, place_count, walkways.filter(w => w.is_step_free)),
  }
}

// Returns the time of the quickest path between two platforms, or none if there's no path.
pub fn Layout.walk_time(self, from: Size, to: Size, access: Access) -> Size? {
  claim is_quickest(result, @walkways.filter(w => w.is_step_free or access == :stairs), from, to)

  match access {
    :stairs => @stairs[from][to]
    :step_free => @step_free[from][to]
  }
}

fn quickest_walks(platform_count: Size, place_count: Size, walkways: [Walkway]) -> WalkTimes {
  proved require platform_count <= place_count
  claim are_quickest(result, walkways)

  var edges = List<(Int, Int)>(), times = List<u32>()
  for i, walkway in walkways {
    invariant are_edges(edges, times, walkways[..i])

    edges.push((walkway.from, walkway.to))
    times.push(u32(walkway.time))
    if not walkway.is_one_way {
      edges.push((walkway.to, walkway.from))
      times.push(u32(walkway.time))
    }
  }

  network = graph.Network.from_edges(place_count, edges)
    else panic("walkways join known places, and there are fewer than 2^30 of each")

  var walks = WalkTimes()
  for from in 0..platform_count {
    // allow(slow-guard): the list that it checks has one item.
    paths = network.shortest_paths([from], times)

    // The proof needs the time to every place, though only the platforms' are kept.
    row = List<Size?>.filled_by(place_count, to => paths.cost(to).map(cost => Size(cost)))
    proof search_is_settled(network, edges, times, paths, row, walkways, from)
    proof settled_is_quickest(row, walkways, from)
    walks.push(copy row[..platform_count])
  }

  walks
}

// ## What a walking time means
// One walkway, in the direction in which it's walked.
pub spec data Leg { walkway: Walkway, from: Int, to: Int }

pub spec data Route { legs: List<Leg> }

spec fn Walkway.leads(self, from: Int, to: Int) -> Bool {
  (@from == from and @to == to) or (not @is_one_way and @to == from and @from == to)
}

// Whether the legs follow on from each other, along these walkways alone.
spec fn joins(legs: [Leg], walkways: [Walkway], from: Int, to: Int) -> Bool {
  last = legs.last() else return from == to
  last.to == to
    and walkways.has(last.walkway)
    and last.walkway.leads(last.from, to)
    and joins(legs[..legs.size - 1], walkways, from, last.from)
}

spec fn time_of(legs: [Leg]) -> Int { legs.sum(leg => leg.walkway.time) }

// No route is quicker than `found`, which is only none if there's no route, and some route takes
// exactly that long. The last part leaves out walkways of 0 seconds, as the graph library's proof
// does.
pub spec fn is_quickest(found: Size?, walkways: [Walkway], from: Int, to: Int) -> Bool {
  (every route: Route {
    if joins(route.legs, walkways, from, to) { found is some(time) and time <= time_of(route.legs) }
  })
    and if found is some(time) and walkways.all(walkway => walkway.time > 0) {
      any route: Route {
        joins(route.legs, walkways, from, to) and time_of(route.legs) == time
      }
    }
}

spec fn are_quickest(walks: WalkTimes, walkways: [Walkway]) -> Bool {
  every from, row in walks {
    every to, time in row { is_quickest(time, walkways, from, to) }
  }
}

// A step-free path never includes steps: two stations that differ only in their stairs have the
// same step-free times. This holds even where a walkway takes no time.
pub proof fn steps_make_no_difference(
  platform_count: Size,
  place_count: Size,
  walkways: [Walkway],
  others: [Walkway],
) {
  require platform_count <= place_count
  require every w in walkways + others { w.from < place_count and w.to < place_count }
  require walkways.filter(w => w.is_step_free) == others.filter(w => w.is_step_free)

  claim if Layout.new(platform_count, place_count, walkways) returns layout
      and Layout.new(platform_count, place_count, others) returns other {
    every from in 0..platform_count {
      every to in 0..platform_count {
        layout.walk_time(from, to, :step_free) == other.walk_time(from, to, :step_free)
      }
    }
  }
}
