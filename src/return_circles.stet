// Refuses returns that would bring a unit back to a hospital that it has left.
import graph
import ./input { Invalid }
import ./network { Network }
import ./policy { SitePlan }

pub fn check_no_circles(place: Str, sites: [SitePlan], network: Network) {
  for kind, blood_type in network.kinds {
    routes = graph.Graph.of(sites, (edges, site) => {
      if site.shelves[kind].return_route is some(route) { edges.add(route.to) }
    })

    _ = routes.reverse_toposort() catch circle {
      names = circle.nodes.map(site => "\"{network.sites[site].name}\"")
      stops = "from {names.join(" to ")} to {names[0]}"
      fail Invalid { place, reason: "they lead {blood_type.label()} in a circle, {stops}" }
    }
  }
}
