// Chooses the bends that follow a sketch most closely. The sketch is cut at some of its stations,
// and each part becomes one bend, so the choice is a shortest path through the stations.
import ./bend { Bend, best_bend }
import ./geometry { Pose }
import ./plan { Radius }
import ./sketch { Sketch }

// A bend is work, so it has to save as much error as a meter of pipe that's 15 mm out of place.
const error_worth_a_bend = 15.0 * 15.0 * 1000.0

// Some bends in a row, from the left foot on.
data Route { bends: List<Bend> = [], cost: F64 = 0.0 }

fn cost_of(bend: Bend) -> F64 { bend.error + error_worth_a_bend }

fn Route.then(self, bend: Bend) -> Route {
  Route { bends: @bends + [bend], cost: @cost + cost_of(bend) }
}

// The best bends for each limit on their number, from 1 up to `most_bends`. A limit has none if the
// forms can't bend tightly enough to stay within the sketch.
pub fn choose_bends(sketch: Sketch, forms: [Radius], most_bends: Size) -> List<List<Bend>?> {
  stations = sketch.poses.chunks(2).map(pair => pair[0])
  routes = if sketch.is_symmetric {
    mirrored_routes(stations, forms, most_bends)
  } else {
    routes_to_each(stations, forms, most_bends)[stations.size - 1].filter_map(route => route)
  }

  List.filled_by(
    most_bends,
    i => routes.filter(route => route.bends.size <= i + 1).min_by(route => route.cost)?.bends,
  )
}

// For each station, the cheapest route that gets there with each number of bends.
fn routes_to_each(stations: [Pose], forms: [Radius], most_bends: Size) -> List<List<Route?>> {
  var routes: List<List<Route?>> =
    List.filled(stations.size, List<Route?>.filled(most_bends + 1, none))
  routes[0][0] = Route {}
  for to in 1..stations.size {
    for from in 0..to {
      bend = best_bend(stations[from..to + 1], forms) else continue
      for count in 0..most_bends {
        route = routes[from][count] else continue
        if routes[to][count + 1] is some(best) and best.cost <= route.cost + cost_of(bend) {
          continue
        }

        routes[to][count + 1] = route.then(bend)
      }
    }
  }

  routes
}

// A symmetric sketch gets the same marks from either end, so that the pipe can't go in backward.
// Each route is a left side, maybe one bend over the peak, and then that side turned over.
fn mirrored_routes(stations: [Pose], forms: [Radius], most_bends: Size) -> List<Route> {
  peak = stations.size / 2
  var routes = List<Route>()
  for end, sides in routes_to_each(stations[..peak + 1], forms, most_bends / 2) {
    middle = if end == peak {
      Route {}
    } else {
      Route {}.then(best_bend(stations[end..stations.size - end], forms) else continue)
    }

    for side in sides.filter_map(route => route) {
      bends = side.bends + middle.bends + side.bends.reversed().map(turned_over)
      if bends.size <= most_bends {
        routes.push(Route { bends, cost: 2.0 * side.cost + middle.cost })
      }
    }
  }

  routes
}

fn turned_over(bend: Bend) -> Bend { Bend { ..bend, corner: bend.corner.mirrored() } }
