// What follows from the rules, for any answer that `is_right_answer`.

part of rules

// Allowing cycles, as `is_right_answer` does, makes no difference.
pub proof fn only_cycle_free_routes_count(facts: [NumberedFact], start: Lookup, answer: [Meaning]) {
  require is_right_answer(facts, start, answer)

  claim every given in answer { is_cycle_free(start, given.route) }
  claim every declaration: Size {
    means(facts, start, declaration) == any given in answer { given.declaration == declaration }
  }

  unfold is_right_answer(facts, start, answer)
  prove every given in answer { is_cycle_free(start, given.route) } by {
    prove every j in 0..=given.route.size {
      every i in 0..j {
        end_of(start, given.route[..i]).place != end_of(start, given.route[..j]).place
      }
    } by {
      // Otherwise there'd be a shorter route to the same declaration.
      shorter = Meaning { ..given, route: given.route[..i] + given.route[j..] }
      cycle_can_be_cut(facts, start, given.route, i, j)
      prove shorter.is_real(facts, start) and accounts_for(answer, shorter)
    }
  }
}

// Without the cycle from `i` to `j`, a route gets to the same place, and sees no less there.
proof fn cycle_can_be_cut(
  facts: [NumberedFact],
  start: Lookup,
  route: [NumberedStep],
  i: Int,
  j: Int,
) {
  spec cut = route[..i] + route[j..]

  require 0 <= i <= j <= route.size and is_route(facts, start, route)
  require end_of(start, route[..i]).place == end_of(start, route[..j]).place
  decreases route.size

  claim is_route(facts, start, cut) and parent_steps(cut) <= parent_steps(route)
  claim end_of(start, cut).place == end_of(start, route).place
  claim end_of(start, cut).is_lexical or not end_of(start, route).is_lexical

  if j == route.size {
    prefix_is_route(facts, start, route, i)
  } else {
    before = route[..route.size - 1]
    cycle_can_be_cut(facts, start, before, i, j)
  }
}

pub proof fn prefix_is_route(
  facts: [NumberedFact],
  start: Lookup,
  route: [NumberedStep],
  size: Int,
) {
  require 0 <= size <= route.size and is_route(facts, start, route)
  decreases route.size

  claim is_route(facts, start, route[..size])
  claim end_of(start, route[..size]).is_lexical or not end_of(start, route).is_lexical

  if size < route.size { prefix_is_route(facts, start, route[..route.size - 1], size) }
}

// However it goes, a route stays in its namespace. Once it has taken an import, it sees only what's
// exported.
pub proof fn routes_keep_their_bounds(facts: [NumberedFact], start: Lookup, route: [NumberedStep]) {
  require is_route(facts, start, route)

  claim end_of(start, route).place.namespace == start.place.namespace
  claim end_of(start, route).is_lexical == (start.is_lexical and parent_steps(route) == route.size)

  if route.size > 0 {
    routes_keep_their_bounds(facts, start, route[..route.size - 1])
  }
}

// An import never reaches a declaration that was only made privately.
pub proof fn private_stays_private(facts: [NumberedFact], start: Lookup, given: Meaning) {
  require given.is_real(facts, start)

  claim if not start.is_lexical or given.route.any(step => step is not :parent(_)) {
    facts.has(:declaration(end_of(start, given.route).place, given.declaration, true))
  }

  routes_keep_their_bounds(facts, start, given.route)
}

// The two lists say the same things, in any order and however often, except that they may differ in
// what they bind in other namespaces.
pub spec fn agree_on(facts: [NumberedFact], others: [NumberedFact], namespace: Size) -> Bool {
  every fact in facts + others {
    (fact.bound_place() is some(at) and at.namespace != namespace)
      or (facts.has(fact) and others.has(fact))
  }
}

// Neither the order of the facts, nor a repeat, nor another namespace changes what a name means.
pub proof fn only_its_own_namespace_matters(
  facts: [NumberedFact],
  others: [NumberedFact],
  start: Lookup,
  declaration: Size,
) {
  require agree_on(facts, others, start.place.namespace)

  claim means(facts, start, declaration) == means(others, start, declaration)

  prove every found: Meaning { found.is_real(facts, start) == found.is_real(others, start) } by {
    routes_agree(facts, others, start, found.route)
  }
}

proof fn routes_agree(
  facts: [NumberedFact],
  others: [NumberedFact],
  start: Lookup,
  route: [NumberedStep],
) {
  require agree_on(facts, others, start.place.namespace)

  claim end_of(start, route).place.namespace == start.place.namespace
  claim is_route(facts, start, route) == is_route(others, start, route)

  if route.last() is some(last) {
    before = route[..route.size - 1]
    routes_agree(facts, others, start, before)
  }
}

// A reference is unbound if no fact mentions its scope, or none binds its name in its namespace.
pub proof fn unmentioned_is_unbound(facts: [NumberedFact], start: Lookup) {
  require is_unmentioned(facts, start.place)

  claim is_right_answer(facts, start, []) and has_every_rival(facts, start, [])

  prove every other: Meaning { not other.is_real(facts, start) } by {
    unmentioned_stays_so(facts, start, other.route)
  }
}

pub spec fn is_unmentioned(facts: [NumberedFact], at: Place) -> Bool {
  (every fact in facts { fact.scope() != at.scope }) or every fact in facts {
    if fact.bound_place() is some(bound) {
      bound.namespace != at.namespace or bound.name != at.name
    }
  }
}

proof fn unmentioned_stays_so(facts: [NumberedFact], start: Lookup, route: [NumberedStep]) {
  require is_unmentioned(facts, start.place)

  claim if is_route(facts, start, route) { is_unmentioned(facts, end_of(start, route).place) }

  if route.size > 0 { unmentioned_stays_so(facts, start, route[..route.size - 1]) }
}

// A name that has a definition isn't also unbound.
pub proof fn definition_is_something(facts: [NumberedFact], start: Lookup, answer: [Meaning]) {
  require is_right_answer(facts, start, answer) and answer.size > 0

  claim not is_right_answer(facts, start, [])
}
