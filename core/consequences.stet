// What follows from the rules, for any answer that `is_right_answer`.

part of rules

// Allowing cycles, as `is_right_answer` does, makes no difference.
pub proof fn only_cycle_free_routes_count(facts: [NumberedFact], start: Lookup, answer: [Meaning]) {
  require is_right_answer(facts, start, answer)

  claim every given in answer { is_cycle_free(start, given.route) }
  claim every declaration: Size {
    means(facts, start, declaration) == any given in answer { given.declaration == declaration }
  }

  unfold is_right_answer(facts, start, answer)
  prove every given in answer { is_cycle_free(start, given.route) } by {
    prove every j in 0..=given.route.size {
      every i in 0..j {
        end_of(start, given.route[..i]).place != end_of(start, given.route[..j]).place
      }
    } by {
      // Otherwise there'd be a shorter route to the same declaration.
      shorter = Meaning { ..given, route: given.route[..i] + given.route[j..] }
      cycle_can_be_cut(facts, start, given.route, i, j)
      prove shorter.is_real(facts, start) and accounts_for(answer, shorter)
    }
  }
}

// Without the cycle from `i` to `j`, a route gets to the same place, and sees no less there.
proof fn cycle_can_be_cut(
  facts: [NumberedFact],
  start: Lookup,
  route: [NumberedStep],
  i: Int,
  j: Int,
) {
  spec cut = route[..i] + route[j..]

  require 0 <= i <= j <= route.size and is_route(facts, start, route)
  require end_of(start, route[..i]).place == end_of(start, route[..j]).place
  decreases route.size

  claim is_route(facts, start, cut) and parent_steps(cut) <= parent_steps(route)
  claim end_of(start, cut).place == end_of(start, route).place
  claim end_of(start, cut).is_inside or not end_of(start, route).is_inside

  if j == route.size {
    prove cut == route[..i] and route[..j] == route
    prefix_is_route(facts, start, route, i)
  } else {
    before = route[..route.size - 1]
    prove before[..i] == route[..i] and before[..j] == route[..j]
    cycle_can_be_cut(facts, start, before, i, j)
    prove cut[..cut.size - 1] == before[..i] + before[j..] and cut.last() == route.last()
  }
}

proof fn prefix_is_route(facts: [NumberedFact], start: Lookup, route: [NumberedStep], size: Int) {
  require 0 <= size <= route.size and is_route(facts, start, route)
  decreases route.size

  claim is_route(facts, start, route[..size])
  claim end_of(start, route[..size]).is_inside or not end_of(start, route).is_inside

  if size < route.size {
    prefix_is_route(facts, start, route[..route.size - 1], size)
    prove route[..route.size - 1][..size] == route[..size]
  }
}

// However it goes, a route stays in its namespace. Once it has taken an import, it sees only what's
// exported.
pub proof fn routes_keep_their_bounds(facts: [NumberedFact], start: Lookup, route: [NumberedStep]) {
  require is_route(facts, start, route)

  claim end_of(start, route).place.namespace == start.place.namespace
  claim end_of(start, route).is_inside == (start.is_inside and parent_steps(route) == route.size)

  if route.size > 0 {
    routes_keep_their_bounds(facts, start, route[..route.size - 1])
  }
}
