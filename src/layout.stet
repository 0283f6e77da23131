// How long it takes to walk between the platforms of one station.
import graph
import ./clock { Seconds }

// A passenger who can take the stairs may use any walkway, including a lift if that's quicker.
pub table Access | label: Str {
  stairs         | "stairs"
  step_free      | "step-free"
}

// Places are numbered from 0, with the platforms first.
pub data Walkway { from: Size, to: Size, time: Seconds, is_step_free: Bool, is_one_way: Bool }

// The walking times from each platform to each other, which are none where there's no path.
type WalkTimes = List<List<Size?>>

pub type Layout { stairs: WalkTimes, step_free: WalkTimes }

pub fn Layout.new(platform_count: Size, place_count: Size, walkways: [Walkway]) -> Layout {
  require platform_count <= place_count
  require walkways.all(walkway => walkway.from < place_count and walkway.to < place_count)

  Layout {
    stairs: quickest_walks(platform_count, place_count, walkways),
    step_free: quickest_walks(platform_count, place_count, walkways.filter(w => w.is_step_free)),
  }
}

// Returns the time of the quickest path between two platforms, or none if there's no path.
pub fn Layout.walk_time(self, from: Size, to: Size, access: Access) -> Size? {
  match access {
    :stairs => @stairs[from][to]
    :step_free => @step_free[from][to]
  }
}

fn quickest_walks(platform_count: Size, place_count: Size, walkways: [Walkway]) -> WalkTimes {
  var edges = List<(Int, Int)>(), times = List<u32>()
  for walkway in walkways {
    edges.push((walkway.from, walkway.to))
    times.push(u32(walkway.time))
    if not walkway.is_one_way {
      edges.push((walkway.to, walkway.from))
      times.push(u32(walkway.time))
    }
  }

  network = graph.Network.from_edges(place_count, edges)
    else panic("walkways join known places, and there are fewer than 2^30 of each")

  List.filled_by(platform_count, from => {
    // allow(slow-guard): the list that it checks has one item.
    paths = network.shortest_paths([from], times)
    List.filled_by(platform_count, to => paths.cost(to).map(cost => Size(cost)))
  })
}
