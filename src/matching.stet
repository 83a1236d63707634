// Gives each valve one of its offers, at the least total cost, with no shim going to two valves.
// Nothing here is proved. plan.stet checks the answer.
import graph { Network }

// An offer with no shim is a purchase, which competes with nothing.
pub data Offer { shim: Size?, cost: u32 }

// Returns the position of each valve's offer. There has to be some way to serve every valve.
pub fn cheapest(offers: [List<Offer>], shim_count: Size) -> List<Size> {
  // One unit flows from the source to each valve, and on to the sink, by way of a shim or directly.
  // The valves are the first nodes, and their offers are the first edges.
  first_shim = offers.size
  source = first_shim + shim_count
  sink = source + 1

  var edges = List<(Int, Int)>(), costs = List<u32>()
  for valve, own_offers in offers {
    for offer in own_offers {
      edges.push((valve, if offer.shim is some(shim) { first_shim + shim } else { sink }))
      costs.push(offer.cost)
    }
  }

  for valve in 0..offers.size { edges.push((source, valve)) }
  for shim in 0..shim_count { edges.push((first_shim + shim, sink)) }
  costs.grow_to(edges.size, 0)

  network = Network.from_edges(sink + 1, edges) else panic("every edge joins two of the nodes")
  flow = network.min_cost_flow(source, sink, List.filled(edges.size, u32(1)), costs, offers.size)

  var picks = List<Size>(), first_edge = 0
  for own_offers in offers {
    own_flows = flow.edge_flows[first_edge..first_edge + own_offers.size]
    picks.push(own_flows.find(1) else panic("every valve can be served"))
    first_edge += own_offers.size
  }

  picks
}

// Finds a price for each shim at which no valve would prefer another of its offers. If `picks` is
// the cheapest matching, such prices exist, and the shims that it leaves over stay free.
pub fn prices(offers: [List<Offer>], picks: [Size], shim_count: Size) -> List<Size> {
  var prices = List.filled(shim_count, Size(0))

  // This is Bellman-Ford. A rise is passed along at most one chain of all the valves.
  for _ in 0..offers.size {
    var has_risen = false
    for valve, own_offers in offers {
      picked = own_offers[picks[valve]]
      paid = Int(picked.cost) + if picked.shim is some(shim) { prices[shim] } else { 0 }
      for offer in own_offers {
        shim = offer.shim else continue
        if prices[shim] + offer.cost < paid {
          prices[shim] = paid - offer.cost
          has_risen = true
        }
      }
    }

    if not has_risen { break }
  }

  prices
}
