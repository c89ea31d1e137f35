// What the search is proved to find, for every index. Together these say that the winners are just
// the declarations at the ends of the unshadowed routes that have the fewest steps out to a parent.
// `Search.new` claims that its result `is_finished`.

part of search

// A winner's route is made of unshadowed moves, and ends where the declaration can be seen.
// Its fact, which an answer quotes, is that declaration's.
pub proof fn every_winner_is_real(index: Index, start: Lookup, search: Search, winner: Hit) {
  spec route = search.moves_to(winner.at)

  require search.is_finished(index, start) and search.winners().has(winner)

  claim is_route(index, start, route) and declares(index, end_of(start, route), winner.declaration)
  claim search.route(winner) == route.map(move => move.fact)
  claim index.facts.get(winner.fact) is some(:declaration(at, declaration, _))
    and at == end_of(start, route).place
    and declaration == winner.declaration

  recorded_route_is_real(index, start, search, winner.at)
}

// If any unshadowed route leads to a declaration, then there's a winner. No winner is further out
// than that declaration, and it's a winner too unless they're further in.
pub proof fn no_declaration_is_missed(
  index: Index,
  start: Lookup,
  search: Search,
  route: [Move],
  declaration: Size,
) {
  require search.is_finished(index, start)

  require is_route(index, start, route) and declares(index, end_of(start, route), declaration)

  claim search.winners().size > 0
  claim every winner in search.winners() {
    parent_steps(search.moves_to(winner.at)) <= parent_steps(route)
  }

  claim (any winner in search.winners() { winner.declaration == declaration })
    or every winner in search.winners() {
      parent_steps(search.moves_to(winner.at)) < parent_steps(route)
    }

  route_was_followed(index, start, search, route)
  prove every winner in search.winners() {
    parent_steps(search.moves_to(winner.at)) == search.depth
  } by {
    recorded_route_is_real(index, start, search, winner.at)
  }
}

// However it goes, a route stays in its namespace. Once it has taken an import, it sees only what's
// exported.
pub proof fn routes_keep_their_bounds(index: Index, start: Lookup, route: [Move]) {
  require is_route(index, start, route)

  claim end_of(start, route).place.namespace == start.place.namespace
  claim if not start.is_inside or parent_steps(route) < route.size {
    not end_of(start, route).is_inside
  }

  if route.size > 0 {
    routes_keep_their_bounds(index, start, route[..route.size - 1])
  }
}

proof fn recorded_route_is_real(index: Index, start: Lookup, search: Search, at: Size) {
  require search.is_sound(index) and search.start() == start and at < search.reached.size
  decreases at

  claim is_route(index, start, search.moves_to(at))
  claim end_of(start, search.moves_to(at)) == search.reached.key_at(at)
  claim parent_steps(search.moves_to(at)) == search.depth_at(at)

  if search.reached.value_at(at) is some(arrival) {
    recorded_route_is_real(index, start, search, arrival.from)
  }
}

// The search got to the end of a route, unless it found something further in.
proof fn route_was_followed(index: Index, start: Lookup, search: Search, route: [Move]) {
  require search.is_finished(index, start) and is_route(index, start, route)

  claim search.has_reached(end_of(start, route), parent_steps(route))
    or (search.hits.size > 0 and search.depth < parent_steps(route))

  if route.size > 0 {
    route_was_followed(index, start, search, route[..route.size - 1])
  }
}
