// Finds the scope that each declaration owns, and refuses a declaration that owns two.

import ./facts { NumberedFact }

// `fact` is the position of the fact that said so.
pub data Body { scope: Size, fact: Size }

pub data TwoScopes { first: Size, second: Size }

// Each body comes from a fact about that declaration, and each such fact gives the body.
pub spec fn has_just_bodies(facts: [NumberedFact], bodies: Map<Size, Body>) -> Bool {
  (every declaration, body in bodies { facts.get(body.fact) == :owning(declaration, body.scope) })
    and every fact in facts {
      if fact is :owning(declaration, scope) {
        bodies.has(declaration) and bodies[declaration].scope == scope
      }
    }
}

// One declaration owns both of these scopes.
pub spec fn have_one_owner(facts: [NumberedFact], first: Size, second: Size) -> Bool {
  first < second and any fact in facts {
    fact is :owning(declaration, scope)
      and scope == first
      and facts.has(:owning(declaration, second))
  }
}

internal fn bodies_of(facts: [NumberedFact]) -> Map<Size, Body> fails TwoScopes {
  claim if succeeds { has_just_bodies(facts, result) }
  claim if fails error { have_one_owner(facts, error.first, error.second) }

  // Keeping the least scope, and then the least clash, stops the order of the facts from choosing.
  var bodies = Map<Size, Body>(), clash: (Size, Size, Size)? = none
  for number, fact in facts {
    // Stating these keeps the proof short.
    invariant every owner, body in bodies { facts.get(body.fact) == :owning(owner, body.scope) }
    invariant match clash {
      some((owner, first, second)) =>
        first < second and facts.has(:owning(owner, first)) and facts.has(:owning(owner, second))
      none => every i in 0..number {
        if facts[i] is :owning(owner, scope) { bodies.has(owner) and bodies[owner].scope == scope }
      }
    }

    :owning(declaration, scope) = fact else continue
    edit body = bodies.get_or_insert(declaration, Body { scope, fact: number })
    if body.scope == scope { continue }

    pair = (declaration, min(body.scope, scope), max(body.scope, scope))
    if clash is not some(least) or pair < least { clash = pair }
    if scope < body.scope { body = Body { scope, fact: number } }
  }

  if clash is some((_, first, second)) { fail TwoScopes { first, second } }
  bodies
}
