// The shadowing rules of README.md, for the proofs. They speak only of the facts, and know nothing
// of the index or the search. None of this is compiled.

part consequences

import ./facts { Importer, Lookup, NumberedFact, Place }
import ./nesting { encloses }

pub spec type NumberedStep = parent(Size) | import_all(Size) | import_name(Size, Size)

// A definition in an answer.
pub spec data Meaning { declaration: Size, scope: Size, route: List<NumberedStep> }

// An import by path acts as an import of each scope that it found, except that it's left out while
// its own path is followed.
pub spec fn in_force(facts: [NumberedFact], importer: Importer?) -> [NumberedFact] {
  opaque

  claim every fact in facts {
    if counts(fact, importer) { result.has(fact.as_direct()) }
  }

  claim every direct in result {
    any fact in facts { counts(fact, importer) and fact.as_direct() == direct }
  }

  facts.filter(fact => counts(fact, importer)).map(fact => fact.as_direct())
}

pub spec fn counts(fact: NumberedFact, importer: Importer?) -> Bool {
  importer is none or fact.by() != importer?.by
}

// The facts that the other rules are applied to: those in force, as far as the importer may use
// them.
pub spec fn in_sight(facts: [NumberedFact], importer: Importer?) -> [NumberedFact] {
  opaque

  claim every fact in facts {
    if counts(fact, importer) and as_seen(facts, importer, fact) is some(seen) { result.has(seen) }
  }

  claim every seen in result {
    any fact in facts {
      counts(fact, importer) and as_seen(facts, importer, fact) == seen
    }
  }

  in_force(facts, importer).filter_map(fact => as_seen(facts, importer, fact))
}

// An import's path may use what's private only in the importing scope and those that it's nested
// in.
pub spec fn is_open_to(facts: [NumberedFact], importer: Importer?, scope: Size) -> Bool {
  if importer is some(known) { encloses(facts, scope, known.scope) }
}

// In any other scope, a private binding binds its name and leads nowhere, and a private wildcard
// isn't there.
pub spec fn as_seen(
  facts: [NumberedFact],
  importer: Importer?,
  fact: NumberedFact,
) -> NumberedFact? {
  if fact == fact.as_exported() or is_open_to(facts, importer, fact.scope()) {
    return fact.as_direct()
  }

  :hidden_binding(try fact.bound_place())
}

pub spec fn binds(facts: [NumberedFact], at: Place) -> Bool {
  any fact in facts { fact.bound_place() == at }
}

// Some fact allows the step, and no binding hides it. What's private can be used only before
// the first import.
pub spec fn can_take(facts: [NumberedFact], from: Lookup, step: NumberedStep) -> Bool {
  at = from.place
  match step {
    :parent(outer) =>
      from.is_lexical and facts.has(:nesting(at.scope, outer)) and not binds(facts, at)
    :import_all(source) => {
      (facts.has(:import_all(at.scope, source, true, none))
          or (from.is_lexical and facts.has(:import_all(at.scope, source, false, none))))
        and not binds(facts, at)
    }
    :import_name(source, name) => {
      facts.has(:import_name(at, source, name, true, none))
        or (from.is_lexical and facts.has(:import_name(at, source, name, false, none)))
    }
  }
}

pub spec fn declares(facts: [NumberedFact], at: Lookup, declaration: Size) -> Bool {
  facts.has(:declaration(at.place, declaration, true))
    or (at.is_lexical and facts.has(:declaration(at.place, declaration, false)))
}

// The scope has a declaration or an import of the name that it keeps private, and doesn't also
// export.
pub spec fn withholds(facts: [NumberedFact], at: Place) -> Bool {
  any fact in facts {
    fact.bound_place() == at and not facts.has(fact.as_exported())
  }
}

// No step leaves the namespace, and what an import leads to is seen from outside.
pub spec fn after_step(from: Lookup, step: NumberedStep) -> Lookup {
  match step {
    :parent(scope) => Lookup { place: Place { ..from.place, scope }, is_lexical: true }
    :import_all(scope) => Lookup { place: Place { ..from.place, scope }, is_lexical: false }
    :import_name(scope, name) => Lookup {
      place: Place { ..from.place, scope, name },
      is_lexical: false,
    }
  }
}

pub spec fn end_of(start: Lookup, route: [NumberedStep]) -> Lookup {
  last = route.last() else return start
  after_step(end_of(start, route[..route.size - 1]), last)
}

// A route that no binding shadows. It may be of any length, and may even go around cycles.
pub spec fn is_route(facts: [NumberedFact], start: Lookup, route: [NumberedStep]) -> Bool {
  last = route.last() else return true
  before = route[..route.size - 1]
  is_route(facts, start, before) and can_take(facts, end_of(start, before), last)
}

pub spec fn parent_steps(route: [NumberedStep]) -> Int { route.count(step => step is :parent(_)) }

pub spec fn Meaning.is_real(self, facts: [NumberedFact], start: Lookup) -> Bool {
  is_route(facts, start, @route)
    and declares(facts, end_of(start, @route), @declaration)
    and end_of(start, @route).place.scope == @scope
}

// It never looks for the same name in the same scope twice.
pub spec fn is_cycle_free(start: Lookup, route: [NumberedStep]) -> Bool {
  every j in 0..=route.size {
    every i in 0..j {
      end_of(start, route[..i]).place != end_of(start, route[..j]).place
    }
  }
}

// SPEC.md's rule: follow every cycle-free route, and discard the shadowed results.
pub spec fn means(facts: [NumberedFact], start: Lookup, declaration: Size) -> Bool {
  any found: Meaning {
    found.declaration == declaration
      and found.is_real(facts, start)
      and is_cycle_free(start, found.route)
      and every other: Meaning {
        if other.is_real(facts, start) and is_cycle_free(start, other.route) {
          parent_steps(found.route) <= parent_steps(other.route)
        }
      }
  }
}

// The answer has this declaration, by a route that's no longer, unless all that it has is further
// in.
pub spec fn accounts_for(answer: [Meaning], other: Meaning) -> Bool {
  answer.size > 0
    and (every given in answer { parent_steps(given.route) <= parent_steps(other.route) })
    and ((every given in answer { parent_steps(given.route) < parent_steps(other.route) })
      or any given in answer {
        given.declaration == other.declaration and given.route.size <= other.route.size
      })
}

// Each definition is real, no real one is missed, and each declaration comes once, in order.
pub spec fn is_right_answer(facts: [NumberedFact], start: Lookup, answer: [Meaning]) -> Bool {
  opaque
  (every given in answer { given.is_real(facts, start) })
    and (every other: Meaning {
      if other.is_real(facts, start) { accounts_for(answer, other) }
    })
    and every j in 0..answer.size {
      every i in 0..j { answer[i].declaration < answer[j].declaration }
    }
}

// The answer has this declaration, by a route that goes less far out, or as far and is no longer.
pub spec fn includes(answer: [Meaning], other: Meaning) -> Bool {
  any given in answer {
    given.declaration == other.declaration
      and (parent_steps(given.route) < parent_steps(other.route)
        or (parent_steps(given.route) == parent_steps(other.route)
          and given.route.size <= other.route.size))
  }
}

// The right answer for a part of an import's path, where inner doesn't hide outer.
pub spec fn has_every_rival(facts: [NumberedFact], start: Lookup, answer: [Meaning]) -> Bool {
  opaque
  (every given in answer { given.is_real(facts, start) })
    and (every other: Meaning {
      if other.is_real(facts, start) { includes(answer, other) }
    })
    and every j in 0..answer.size {
      every i in 0..j { answer[i].declaration < answer[j].declaration }
    }
}

// The right answer for a reference, or for a part of an importer's path.
pub spec fn is_answer(
  facts: [NumberedFact],
  importer: Importer?,
  start: Lookup,
  answer: [Meaning],
) -> Bool {
  if importer is none { return is_right_answer(in_sight(facts, none), start, answer) }
  has_every_rival(in_sight(facts, importer), start, answer)
}
