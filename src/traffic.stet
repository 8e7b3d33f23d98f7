// Where the day's carts go: between which stations, and over which squares.
import ./grid { Grid }
import ./layout { Layout }
import ./mix { Mix }
import ./routes { distances_from }

// For each of the layout's stations, the carts that it sends to each other station in a day. Both
// are given by their indexes.
pub type Flows = List<Map<Size, Int>>

// Legs whose stations aren't placed yet are left out.
pub fn flows(layout: Layout, mix: Mix) -> Flows {
  var sent = List.filled(layout.stations.size, Map<Size, Int>())
  for product in mix.products {
    for leg in product.legs {
      if layout.find(leg.from) is some(from) and layout.find(leg.to) is some(to) {
        sent[from].get_or_insert(to, 0) += product.carts()
      }
    }
  }

  sent
}

// The number of carts that use each square in a day, and the highest of those numbers.
pub data Traffic { carts: Grid<Int>, peak: Int }

// In an incomplete layout, this shows the trips that can be driven so far.
pub fn count_traffic(layout: Layout, mix: Mix) -> Traffic {
  var carts = Grid.filled(layout.aisles.columns, layout.aisles.rows, 0), peak = 0
  for from, sent in flows(layout, mix) {
    if sent.is_empty() { continue }
    distances = distances_from(layout.aisles, layout.stations[from].spot.pickup_stop())
    for to, count in sent {
      route = distances.route_to(layout.stations[to].spot.drop_off_stop()) else continue
      for square in route {
        carts.set(square, carts.at(square) + count)
        peak = max(peak, carts.at(square))
      }
    }
  }

  Traffic { carts, peak }
}

// How busy a square is. The busy ones are ranked by quarters of the peak.
pub type Heat = unused | light | moderate | heavy | busiest

pub fn heat(carts: Int, peak: Int) -> Heat {
  if carts == 0 { return :unused }
  if 4 * carts <= peak { return :light }
  if 4 * carts <= 2 * peak { return :moderate }
  if 4 * carts <= 3 * peak { :heavy } else { :busiest }
}
