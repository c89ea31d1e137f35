// Finds each scope's parent, and refuses a nesting that isn't a set of trees.

import ./facts { NumberedFact }

// `fact` is the position of the fact that said so.
pub data Parent { scope: Size, fact: Size }

pub type NestingError = two_parents(Size) | nested_in_itself(Size)

pub fn parents_of(facts: [NumberedFact], scope_count: Size) -> List<Parent?> fails NestingError {
  var parents = List<Parent?>.filled(scope_count, none)

  // The least of the scopes that have two parents, so that the order of the facts doesn't choose.
  var torn: Size? = none
  for number, fact in facts {
    :nesting(inner, outer) = fact else continue
    if parents[inner] is some(other) and other.scope != outer { torn = min(torn else inner, inner) }
    parents[inner] = Parent { scope: outer, fact: number }
  }

  if torn is some(scope) { fail :two_parents(scope) }
  if scope_in_itself(parents) is some(scope) { fail :nested_in_itself(scope) }
  parents
}

// Returns a scope that is its own ancestor. Each walk outward stops at a scope that some walk has
// passed, and has gone around a loop if that was the same walk.
fn scope_in_itself(parents: [Parent?]) -> Size? {
  var passed_by = List<Size?>.filled(parents.size, none)
  for first in 0..parents.size {
    var scope: Size = first
    while passed_by[scope] is none and parents[scope] is some(parent) {
      decreases passed_by.count(walk => walk is none)

      passed_by[scope] = first
      scope = parent.scope
    }

    if passed_by[scope] == first { return scope }
  }

  none
}
