// Where the day's carts go: between which stations, and over which squares.
import ./grid { Grid, Point }
import ./layout { Layout }
import ./mix { Leg, Mix, Product }
import ./routes { Aisles, distances_from, is_aisle }
import ./travel { Door }

// For each of the layout's stations, the carts that it sends to each other station in a day. Both
// are given by their indexes.
pub type CartTable = List<Map<Size, Int>>

// Legs whose stations aren't placed yet are left out.
pub fn cart_table(layout: Layout, products: [Product]) -> CartTable {
  claim every sent in result, _, carts in sent { carts >= 0 }
  claim are_counted(result, layout, products)

  var sent = List.filled(layout.stations.size, Map<Size, Int>())
  for done, product in products {
    invariant are_counted(sent, layout, products[..done])

    for legs_done, leg in product.legs {
      invariant sent.size == layout.stations.size
        and every from in 0..sent.size, to in 0..sent.size {
          (sent[from].get(to) else 0)
            == carts_between(layout, products[..done], from, to)
              + trips_between(layout, product, product.legs[..legs_done], from, to)
        }

      if layout.find(leg.from) is some(from) and layout.find(leg.to) is some(to) {
        sent[from].get_or_insert(to, 0) += product.carts()
      }
    }
  }

  sent
}

spec fn are_counted(sent: [Map<Size, Int>], layout: Layout, products: [Product]) -> Bool {
  sent.size == layout.stations.size and every from in 0..sent.size, to in 0..sent.size {
    (sent[from].get(to) else 0) == carts_between(layout, products, from, to)
  }
}

spec fn carts_between(layout: Layout, products: [Product], from: Int, to: Int) -> Int {
  products.sum(product => trips_between(layout, product, product.legs, from, to))
}

spec fn trips_between(layout: Layout, product: Product, legs: [Leg], from: Int, to: Int) -> Int {
  carts = product.daily_quantity.ceil_div(product.cart_size)
  legs.sum(leg => if layout.find(leg.from) == from and layout.find(leg.to) == to {
    carts
  } else {
    0
  })
}

// The number of carts that use each square in a day, loaded or empty, and the highest of those
// numbers.
pub data Traffic { carts: Grid<Int>, peak: Int }

// In an incomplete layout, this shows the trips that can be driven so far.
pub fn count_traffic(layout: Layout, mix: Mix) -> Traffic {
  claim is_tally(layout.aisles, result.carts, result.peak)

  aisles = layout.aisles
  var traffic = Traffic { carts: Grid.filled(aisles.columns, aisles.rows, 0), peak: 0 }
  arrived = traffic.drive(layout, cart_table(layout, mix.products), :pickup, :drop_off)

  // Only the carts that arrive can go back.
  returning = cart_table(layout, mix.products.filter(product => product.carts_return))
  var sent_back: CartTable = List.filled(layout.stations.size, Map<Size, Int>())
  for (from, to) in arrived {
    invariant every each in sent_back, _, carts in each { carts >= 0 }

    if returning[from].get(to) is some(empty) { sent_back[to][from] = empty }
  }

  _ = traffic.drive(layout, sent_back, :drop_off, :pickup)
  traffic
}

// Counts the carts on their way from the `start` door of one station to the `end` door of another.
// Returns the pairs of stations that had a route.
fn Traffic.drive(
  edit self,
  layout: Layout,
  trips: CartTable,
  start: Door,
  end: Door,
) -> List<(Size, Size)> {
  proved require every sent in trips, _, carts in sent { carts >= 0 }
  proved require is_tally(layout.aisles, @carts, @peak)
  claim is_tally(layout.aisles, @carts, @peak)

  var arrived = List<(Size, Size)>()
  for from, sent in trips {
    if sent.is_empty() { continue }
    distances = distances_from(layout.aisles, start.stop(layout.stations[from].spot))
    for to, count in sent {
      route = distances.route_to(layout.aisles, end.stop(layout.stations[to].spot)) else continue
      @add(proof_only(layout.aisles), route, count)
      arrived.push((from, to))
    }
  }

  arrived
}

fn Traffic.add(edit self, aisles: ProofOnly<Aisles>, route: [Point], count: Int) {
  proved require count >= 0 and route.all(square => is_aisle(aisles, square))
  proved require is_tally(aisles, @carts, @peak)
  claim is_tally(aisles, @carts, @peak)

  for square in route {
    @carts.set(square, @carts.at(square) + count)
    @peak = max(@peak, @carts.at(square))
  }
}

// Carts are only counted on aisles, and `peak` is the count of the busiest square.
spec fn is_tally(aisles: Aisles, carts: Grid<Int>, peak: Int) -> Bool {
  carts.columns == aisles.columns
    and carts.rows == aisles.rows
    and (peak == 0 or any square: Point { carts.has(square) and carts.at(square) == peak })
    and every square: Point {
      if carts.has(square) {
        0 <= carts.at(square) <= peak and (carts.at(square) == 0 or aisles.at(square) is not none)
      }
    }
}

// How busy a square is. The busy ones are ranked by quarters of the peak.
pub type Heat = unused | light | moderate | heavy | busiest

pub fn heat(carts: Int, peak: Int) -> Heat {
  if carts == 0 { return :unused }
  if 4 * carts <= peak { return :light }
  if 4 * carts <= 2 * peak { return :moderate }
  if 4 * carts <= 3 * peak { :heavy } else { :busiest }
}
