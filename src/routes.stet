// Finds ways through the pit for carts.

import graph
import ./layout/links { Link }

// The links that a cart drives, in order. There are none if it's already there.
pub data Way { links: List<Size> = [] }

pub type Routes {
  pub readonly links: List<Link>,
  network: graph.Network,
  districts: graph.Components,
}

pub fn Routes.new(junction_count: Size, take links: List<Link>) -> Routes {
  edges = links.map(link => (Int(link.from), Int(link.to)))
  network =
    graph.Network.from_edges(junction_count, edges) else panic("the stretches were validated")
  districts = network.graph.strongly_connected_components()
  Routes { links, network, districts }
}

pub fn Routes.junction_count(self) -> Size { @districts.labels.size }

pub fn Routes.stretches_along(self, way: Way) -> List<Size> {
  way.links.flat_map(link => @links[link].stretches)
}

// Whether there's a way from each of these junctions to the other.
pub fn Routes.has_round_trip(self, from: Size, to: Size) -> Bool {
  @districts.labels[from] == @districts.labels[to]
}

// Returns the quickest ways from a junction, given the seconds that each link takes.
pub fn Routes.quickest_from(self, junction: Size, seconds: [u32]) -> Ways {
  // allow(slow-guard): the check loops over the starts, and there is only one.
  Ways { paths: @network.shortest_paths([junction], seconds) }
}

// The quickest way from one junction to each of the others.
pub type Ways { paths: graph.ShortestPaths }

// Returns the junctions that can be reached. Each comes after all those on the way to it.
pub fn Ways.nearest_first(self) -> List<Size> {
  var reached = List<(Int, Size)>()
  for junction in 0..@paths.node_count {
    if @paths.cost(junction) is some(seconds) { reached.push((seconds, junction)) }
  }

  reached.sort_by_int(((seconds, _)) => seconds)
  reached.map(((_, junction)) => junction)
}

// Returns the link by which the way arrives at a junction, or none for where it starts.
pub fn Ways.last_link(self, junction: Size) -> Size? { (try @paths.last_step(junction)).1 }

pub fn Ways.seconds_to(self, junction: Size) -> Size {
  @paths.cost(junction) else panic("the junction can be reached")
}

pub fn Ways.way_to(self, junction: Size) -> Way {
  path = @paths.path(junction) else panic("the junction can be reached")
  Way { links: path.edges.map(edge => Size(edge)) }
}
