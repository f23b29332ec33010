// How a snail picks its way: it feels out a fan of short routes, and takes the cheapest of those
// that end nearer to its food.
import ./geometry { Point, mm }
import ./heap { Heap }

pub const stride_length = 2 * mm
pub const wall_margin = 5 * mm

const strides_in_route = 4

// A route sets off at one of these turns, and curves by one of these bends at each stride. They're
// in radians. Feelers only reach forward, so a snail isn't lured back by the trail at its own tail.
const turns: [F32; 9] = [0, -0.2, 0.2, -0.4, 0.4, -0.65, 0.65, -0.9, 0.9]
const bends: [F32; 5] = [0, -0.12, 0.12, -0.26, 0.26]

// `stops` are where each stride ends, and `cost` is the water that they'd take in all.
pub data Route { stops: List<Point>, cost: Int } where stops.size > 0

pub fn Route.end(self) -> Point { @stops[@stops.size - 1] }

pub fn Route.leads_nearer(self, from: Point, food: Point) -> Bool {
  @end().distance_squared(food) < from.distance_squared(food)
}

pub fn sense(heap: Heap, from: Point, heading: F32) -> List<Route> {
  var routes = List<Route>()
  for turn in turns {
    for bend in bends { routes.push(feel_along(heap, from, heading + turn, bend)) }
  }

  routes
}

fn feel_along(heap: Heap, from: Point, angle: F32, bend: F32) -> Route {
  var stops = List<Point>(), at = from
  for stride in 0..strides_in_route {
    at = at.ahead(angle + bend * F32(stride), stride_length).kept_inside(wall_margin)
    stops.push(at)
  }

  cost = stops.sum(stop => heap.ground_at(stop).cost)
  Route { stops, cost }
}

// Of two routes that cost the same, this takes the one that gets closer.
pub fn choose(routes: [Route], from: Point, food: Point) -> Route? {
  claim (result is none) == (every route in routes { not route.leads_nearer(from, food) })
  claim if result is some(chosen) {
    routes.has(chosen)
      and chosen.end().distance_squared(food) < from.distance_squared(food)
      and every route in routes {
        not route.leads_nearer(from, food) or chosen.cost <= route.cost
      }
  }

  routes
    .filter(route => route.leads_nearer(from, food))
    .min_by(route => (route.cost, route.end().distance_squared(food)))
}
