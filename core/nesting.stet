// Finds each scope's parent, and refuses a nesting that isn't a set of trees.

import ./facts { NumberedFact }

// `fact` is the position of the fact that said so.
pub data Parent { scope: Size, fact: Size }

pub type NestingError = two_parents(Size) | nested_in_itself(Size)

pub spec fn has_two_parents(facts: [NumberedFact], scope: Size) -> Bool {
  any first in facts {
    any second in facts {
      first is :nesting(a, one)
        and second is :nesting(b, other)
        and a == scope
        and b == scope
        and one != other
    }
  }
}

// Scopes that are each directly inside the next.
pub spec data Chain { scopes: List<Size> }

pub spec fn Chain.leads(self, facts: [NumberedFact], inner: Size, outer: Size) -> Bool {
  @scopes.size > 1
    and @scopes[0] == inner
    and @scopes[@scopes.size - 1] == outer
    and every i in 1..@scopes.size { facts.has(:nesting(@scopes[i - 1], @scopes[i])) }
}

// By one step or more.
pub spec fn is_nested_in(facts: [NumberedFact], inner: Size, outer: Size) -> Bool {
  opaque
  any chain: Chain { chain.leads(facts, inner, outer) }
}

// `outer` is `inner`, or a scope that it's nested in.
pub spec fn encloses(facts: [NumberedFact], outer: Size, inner: Size) -> Bool {
  outer == inner or is_nested_in(facts, inner, outer)
}

// Each parent comes from a fact about that scope, and each such fact gives the parent.
pub spec fn has_just_parents(facts: [NumberedFact], parents: [Parent?]) -> Bool {
  (every scope in 0..parents.size {
    if parents[scope] is some(parent) {
      parent.scope < parents.size
        and facts.get(parent.fact) is some(:nesting(inner, outer))
        and inner == scope
        and outer == parent.scope
    }
  })
    and every fact in facts {
      if fact is :nesting(inner, outer) {
        inner < parents.size and parents[inner] is some(parent) and parent.scope == outer
      }
    }
}

pub spec fn has_no_loop(facts: [NumberedFact]) -> Bool {
  every scope: Size { not is_nested_in(facts, scope, scope) }
}

// The scope that a refusal names really has that fault.
pub spec fn is_fault(facts: [NumberedFact], error: NestingError) -> Bool {
  match error {
    :two_parents(scope) => has_two_parents(facts, scope)
    :nested_in_itself(scope) => is_nested_in(facts, scope, scope)
  }
}

pub spec fn NestingError.scope(self) -> Size {
  match self {
    :two_parents(scope) | :nested_in_itself(scope) => scope
  }
}

internal fn parents_of(facts: [NumberedFact], scope_count: Size) -> List<Parent?>
    fails NestingError {
  proved require every fact in facts {
    if fact is :nesting(inner, outer) { inner < scope_count and outer < scope_count }
  }

  claim if succeeds {
    result.size == scope_count and has_just_parents(facts, result)
  }

  claim if succeeds { has_no_loop(facts) }
  claim if fails error { is_fault(facts, error) and error.scope() < scope_count }

  var parents = List<Parent?>.filled(scope_count, none)

  // The least of the scopes that have two parents, so that the order of the facts doesn't choose.
  var torn: Size? = none
  for number, fact in facts {
    :nesting(inner, outer) = fact else continue
    if parents[inner] is some(other) and other.scope != outer { torn = min(torn else inner, inner) }
    parents[inner] = Parent { scope: outer, fact: number }
  }

  if torn is some(scope) { fail :two_parents(scope) }
  if scope_in_itself(parents, proof_only(facts)) is some(scope) { fail :nested_in_itself(scope) }
  parents
}

// Returns a scope that is its own ancestor. Each walk outward stops at a scope that some walk has
// passed, and has gone around a loop if that was the same walk.
fn scope_in_itself(parents: [Parent?], facts: ProofOnly<List<NumberedFact>>) -> Size? {
  proved require has_just_parents(facts, parents)
  claim if result is some(scope) { scope < parents.size and is_nested_in(facts, scope, scope) }
  claim if result is none { has_no_loop(facts) }

  var passed_by = List<Size?>.filled(parents.size, none), unpassed: Size = parents.size
  for first in 0..parents.size {
    invariant unpassed == passed_by.count(walk => walk is none)

    // No scope that an earlier walk passed is on a loop.
    invariant every other in 0..parents.size {
      if passed_by[other] is some(walk) { walk < first and not is_nested_in(facts, other, other) }
    }

    var scope: Size = first
    while passed_by[scope] is none and parents[scope] is some(parent) {
      invariant unpassed == passed_by.count(walk => walk is none)
      invariant scope == first or passed_by[first] == first
      invariant every other in 0..parents.size {
        if passed_by[other] is some(walk) and walk != first {
          walk < first and not is_nested_in(facts, other, other)
        }
      }

      // What this walk has passed is inside `scope`, and on a loop only if `scope` is.
      invariant every other in 0..parents.size {
        if passed_by[other] == first {
          is_nested_in(facts, other, scope)
            and (is_nested_in(facts, scope, scope) or not is_nested_in(facts, other, other))
        }
      }

      decreases unpassed

      proof nesting_goes_on(facts, scope, parent.scope)

      // If `scope` is on a loop, so is its parent.
      proof nesting_starts_at_parent(facts, parents, scope, scope)

      passed_by[scope] = first
      unpassed -= 1
      scope = parent.scope
    }

    if passed_by[scope] == first { return scope }
    proof nesting_starts_at_parent(facts, parents, scope, scope)
  }

  none
}

// A scope is inside its parent, and so is all that's inside it.
pub proof fn nesting_goes_on(facts: [NumberedFact], scope: Size, parent: Size) {
  require facts.has(:nesting(scope, parent))

  claim is_nested_in(facts, scope, parent)
  claim every inner: Size {
    if is_nested_in(facts, inner, scope) { is_nested_in(facts, inner, parent) }
  }

  chain_nests(facts, Chain { scopes: [scope, parent] }, scope, parent)
  prove every inner: Size {
    if is_nested_in(facts, inner, scope) { is_nested_in(facts, inner, parent) }
  } by {
    prove every chain: Chain {
      if chain.leads(facts, inner, scope) { is_nested_in(facts, inner, parent) }
    } by {
      chain_nests(facts, Chain { scopes: chain.scopes + [parent] }, inner, parent)
    }

    unfold is_nested_in(facts, inner, scope)
  }
}

// A scope is nested in just what encloses its parent.
pub proof fn nesting_starts_at_parent(
  facts: [NumberedFact],
  parents: [Parent?],
  scope: Size,
  outer: Size,
) {
  spec goes_on = parents.get(scope) is some(some(parent)) and encloses(facts, outer, parent.scope)

  require has_just_parents(facts, parents)

  claim is_nested_in(facts, scope, outer) == goes_on

  prove every chain: Chain {
    if chain.leads(facts, scope, outer) { goes_on }
  } by {
    next = chain.scopes[1]
    prove facts.has(:nesting(scope, next))
    if chain.scopes.size > 2 {
      chain_nests(facts, Chain { scopes: chain.scopes[1..] }, next, outer)
    }
  }

  if parents.get(scope) is some(some(parent)) {
    nesting_goes_on(facts, scope, parent.scope)
    prove every chain: Chain {
      if chain.leads(facts, parent.scope, outer) { is_nested_in(facts, scope, outer) }
    } by {
      chain_nests(facts, Chain { scopes: [scope] + chain.scopes }, scope, outer)
    }

    unfold is_nested_in(facts, parent.scope, outer)
  }

  unfold is_nested_in(facts, scope, outer)
}

pub proof fn nesting_is_transitive(facts: [NumberedFact], inner: Size, middle: Size, outer: Size) {
  require is_nested_in(facts, inner, middle) and encloses(facts, outer, middle)

  claim is_nested_in(facts, inner, outer)

  prove every first: Chain {
    every second: Chain {
      if first.leads(facts, inner, middle) and second.leads(facts, middle, outer) {
        is_nested_in(facts, inner, outer)
      }
    }
  } by {
    chain_nests(facts, Chain { scopes: first.scopes + second.scopes[1..] }, inner, outer)
  }

  unfold is_nested_in(facts, inner, middle)
  unfold is_nested_in(facts, middle, outer)
}

// Only the facts about nesting say what's inside what.
pub proof fn nesting_stays(facts: [NumberedFact], more: [NumberedFact]) {
  require every fact in facts {
    if fact is :nesting(_, _) { more.has(fact) }
  }

  claim every inner: Size {
    every outer: Size {
      if is_nested_in(facts, inner, outer) { is_nested_in(more, inner, outer) }
    }
  }
}

proof fn chain_nests(facts: [NumberedFact], chain: Chain, inner: Size, outer: Size) {
  require chain.leads(facts, inner, outer)

  claim is_nested_in(facts, inner, outer)
}
