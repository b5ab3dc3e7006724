// Reaching every groove of a thread with several starts. If the dial or the carriage can't reach a
// groove, the half nuts close in an earlier one, and the top slide makes up the difference.

// `slide` is how many thread pitches the top slide is advanced, and `way` says where to close.
pub data Route<T> { slide: Int, way: T }

// Takes each groove's way of being reached without the top slide, and returns each one's route.
pub fn to_every_groove<T: Copy>(direct: [T?]) -> List<Route<T>> {
  require direct.size > 0, direct[0] is not none
  claim result.size == direct.size
  claim every groove, route in result { is_route(direct, groove, route) }

  var routes = List<Route<T>>(), reached = 0
  for groove, way in direct {
    if way is not none { reached = groove }
    routes.push(Route {
      slide: groove - reached,
      way: direct[reached] else panic("it was reached"),
    })
  }

  routes
}

// The route starts from the nearest groove that can be reached, which may be its own.
pub spec fn is_route<T: Copy>(direct: [T?], groove: Int, route: Route<T>) -> Bool {
  0 <= route.slide <= groove < direct.size
    and identical(direct[groove - route.slide], some(route.way))
    and every nearer in groove - route.slide + 1..=groove { direct[nearer] is none }
}
