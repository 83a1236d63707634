// Gives each valve one of its offers, at the least total cost, with no shim going to two valves.
// Nothing here is proved. plan.stet checks the answer.
import graph { Network }

// An offer with no shim is a purchase, which competes with nothing.
pub data Offer { shim: Size?, cost: u32, keeps_scrap: Bool = false }

fn Offer.outlay(self, prices: [Size]) -> Int {
  Int(@cost) + if @shim is some(shim) { prices[shim] } else { 0 }
}

// Returns the position of each valve's offer. There has to be some way to serve every valve.
pub fn cheapest(offers: [List<Offer>], shim_count: Size) -> List<Size> {
  // One unit flows from the source to each valve, and on to the sink, by way of a shim or directly.
  // The valves are the first nodes, and their offers are the first edges.
  first_shim = offers.size
  source = first_shim + shim_count
  sink = source + 1

  var edges = List<(Int, Int)>(), costs = List<u32>()
  for valve, own_offers in offers {
    for offer in own_offers {
      edges.push((valve, if offer.shim is some(shim) { first_shim + shim } else { sink }))
      costs.push(offer.cost)
    }
  }

  for valve in 0..offers.size { edges.push((source, valve)) }
  for shim in 0..shim_count { edges.push((first_shim + shim, sink)) }
  costs.grow_to(edges.size, 0)

  network = Network.from_edges(sink + 1, edges) else panic("every edge joins two of the nodes")
  flow = network.min_cost_flow(source, sink, List.filled(edges.size, u32(1)), costs, offers.size)

  var picks = List<Size>(), first_edge = 0
  for own_offers in offers {
    own_flows = flow.edge_flows[first_edge..first_edge + own_offers.size]
    picks.push(own_flows.find(1) else panic("every valve can be served"))
    first_edge += own_offers.size
  }

  picks
}

// Finds a price for each shim at which no valve would prefer another of its offers. If `picks` is
// the cheapest matching, such prices exist, and the shims that it leaves over stay free.
pub fn prices(offers: [List<Offer>], picks: [Size], shim_count: Size) -> List<Size> {
  var prices = List.filled(shim_count, Size(0))

  // This is Bellman-Ford. A rise is passed along at most one chain of all the valves.
  for _ in 0..offers.size {
    var has_risen = false
    for valve, own_offers in offers {
      paid = own_offers[picks[valve]].outlay(prices)
      for offer in own_offers {
        shim = offer.shim else continue
        if prices[shim] + offer.cost < paid {
          prices[shim] = paid - offer.cost
          has_risen = true
        }
      }
    }

    if not has_risen { break }
  }

  prices
}

// Of the matchings that are as cheap as `picks`, one that keeps the fewest scrap shims. They're
// those in which each valve has the same outlay, and every shim that has a price is taken.
pub fn with_least_scrap(offers: [List<Offer>], picks: [Size], prices: [Size]) -> List<Size> {
  picked = List.filled_by(offers.size, valve => offers[valve][picks[valve]])
  if not picked.any(offer => offer.keeps_scrap) { return picks }

  var ties = List.filled(offers.size, List<Offer>())
  var positions = List.filled(offers.size, List<Size>())
  for valve, own_offers in offers {
    for position, offer in own_offers {
      if offer.outlay(prices) != picked[valve].outlay(prices) { continue }

      // Passing over a shim that has a price costs more than keeping every scrap one.
      is_priced = offer.shim is some(shim) and prices[shim] > 0
      cost = (if is_priced { 0 } else { offers.size + 1 }) + (if offer.keeps_scrap { 1 } else { 0 })
      ties[valve].push(Offer { ..offer, cost: u32(cost) })
      positions[valve].push(position)
    }
  }

  tie_picks = cheapest(ties, prices.size)
  List.filled_by(offers.size, valve => positions[valve][tie_picks[valve]])
}
