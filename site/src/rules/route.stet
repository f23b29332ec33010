// How a snail picks its way: it feels out a fan of short routes, and takes the cheapest of those
// that end nearer to its food.
import ./geometry { Point, gap, mm }
import ./heap { Heap }

pub const stride_length = 2 * mm
pub const wall_margin = 5 * mm

const strides_in_route = 4

// A route sets off at one of these turns, and curves by one of these bends at each stride. They're
// in radians. Feelers only reach forward, so a snail isn't lured back by the trail at its own tail.
const turns: [F32; 9] = [0, -0.2, 0.2, -0.4, 0.4, -0.65, 0.65, -0.9, 0.9]
const bends: [F32; 5] = [0, -0.12, 0.12, -0.26, 0.26]

// `stops` are where each stride ends, and `cost` is the water that they'd take in all.
pub data Route { stops: List<Point>, cost: Int } where stops.size > 0

pub fn Route.end(self) -> Point { @stops[@stops.size - 1] }

pub fn Route.leads_nearer(self, from: Point, food: Point) -> Bool {
  claim result == ends_nearer(@stops, from, food)

  @end().distance_squared(food) < from.distance_squared(food)
}

pub spec fn ends_nearer(stops: [Point], from: Point, food: Point) -> Bool {
  stops.size > 0 and gap(stops[stops.size - 1], food) < gap(from, food)
}

// The water that four strides would take, on the ground as it is now.
pub spec fn price(heap: Heap, stops: [Point]) -> Int {
  [a, b, c, d] = stops else return 0
  heap.ground_at(a).cost + heap.ground_at(b).cost + heap.ground_at(c).cost + heap.ground_at(d).cost
}

spec fn is_priced(route: Route, heap: Heap) -> Bool {
  route.stops.size == 4 and route.cost == price(heap, route.stops)
}

// The brief's rule: these are the stops of the cheapest sensed route that leads nearer to the food.
pub spec fn is_cheapest(
  stops: [Point],
  heap: Heap,
  from: Point,
  heading: F32,
  food: Point,
) -> Bool {
  sensed = sense(heap, from, heading)
  ends_nearer(stops, from, food)
    and (any route in sensed { route.stops == stops })
    and every route in sensed {
      not ends_nearer(route.stops, from, food) or price(heap, stops) <= price(heap, route.stops)
    }
}

pub fn sense(heap: Heap, from: Point, heading: F32) -> List<Route> {
  claim result.size == 45
  claim every route in result { is_priced(route, heap) }

  var routes = List<Route>()
  for turn in turns {
    invariant every route in routes { is_priced(route, heap) }

    for bend in bends { routes.push(feel_along(heap, from, heading + turn, bend)) }
  }

  routes
}

fn feel_along(heap: Heap, from: Point, angle: F32, bend: F32) -> Route {
  claim is_priced(result, heap)

  var stops = List<Point>(), at = from
  for stride in 0..strides_in_route {
    at = at.ahead(angle + bend * F32(stride), stride_length).kept_inside(wall_margin)
    stops.push(at)
  }

  cost = stops.sum(stop => heap.ground_at(stop).cost)
  Route { stops, cost }
}

// Of two routes that cost the same, this takes the one that gets closer.
pub fn choose(routes: [Route], from: Point, food: Point) -> Route? {
  claim (result is none) == (every route in routes { not route.leads_nearer(from, food) })
  claim if result is some(chosen) {
    routes.has(chosen)
      and chosen.end().distance_squared(food) < from.distance_squared(food)
      and every route in routes {
        not route.leads_nearer(from, food) or chosen.cost <= route.cost
      }
  }

  routes
    .filter(route => route.leads_nearer(from, food))
    .min_by(route => (route.cost, route.end().distance_squared(food)))
}
