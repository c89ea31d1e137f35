// README.md's rules for paths and for imports by path, for the proofs. Like rules.stet, they know
// nothing of the index or the search. None of this is compiled.

part path_consequences

import ./facts { Importer, Lookup, NumberedFact, Place }
import ./imports { NumberedPart, PathImport, Source }
import ./nesting { encloses, nesting_goes_on, nesting_stays }
import ./rules {
  Meaning, NumberedStep, binds, can_take, end_of, has_every_rival, in_force, in_sight, is_answer,
  is_right_answer, is_route, prefix_is_route,
}

// The first part is looked for as a reference is, and each later one among a scope's exports.
pub spec fn part_lookup(scope: Size, part: NumberedPart, is_first: Bool) -> Lookup {
  Lookup {
    place: Place { scope, namespace: part.namespace, name: part.name },
    is_lexical: is_first,
  }
}

// Some route leads to a declaration that owns this scope, however far out the route goes.
pub spec fn opens(facts: [NumberedFact], start: Lookup, scope: Size) -> Bool {
  opaque
  any found: Meaning {
    found.is_real(facts, start) and facts.has(:owning(found.declaration, scope))
  }
}

// The first `count` parts of an import's path end at this scope, going on from every rival.
pub spec fn leads_to(facts: [NumberedFact], given: PathImport, count: Int, scope: Size) -> Bool {
  decreases max(count, 0)

  if not 0 < count <= given.path.size { return scope == given.start }
  any before: Size {
    leads_to(facts, given, count - 1, before)
      and opens(facts, part_lookup(before, given.path[count - 1], count == 1), scope)
  }
}

// With the import numbered `by` left out, its path ends at this scope.
pub spec fn ends_at(facts: [NumberedFact], given: PathImport, by: Size, scope: Size) -> Bool {
  leads_to(in_sight(facts, given.as_importer(by)), given, given.path.size, scope)
}

// An import by name binds its name, whether or not it finds a source.
pub spec fn binding_of(given: PathImport, by: Int) -> NumberedFact? {
  binding = try given.binding
  at = Place { scope: given.scope, namespace: binding.namespace, name: binding.name }
  :path_binding(at, given.is_exported, try Size.of(by))
}

pub spec fn path_bindings(imports: [PathImport]) -> [NumberedFact] {
  claim every fact in result {
    fact is :path_binding(_, _, by) and by < imports.size and binding_of(imports[by], by) == fact
  }

  claim every by, given in imports {
    if binding_of(given, by) is some(fact) { result.has(fact) }
  }

  last = imports.last() else return []
  before = path_bindings(imports[..imports.size - 1])
  if binding_of(last, imports.size - 1) is some(fact) { before + [fact] } else { before }
}

// What an import by path acts as, given a source. Returns none if there's no such import.
pub spec fn fact_of(imports: [PathImport], source: Source) -> NumberedFact? {
  given = try imports.get(source.by)
  binding = given.binding
    else return :import_all(given.scope, source.body.scope, given.is_exported, source.by)
  at = Place { scope: given.scope, namespace: binding.namespace, name: binding.name }
  :import_name(at, source.body.scope, binding.source_name, given.is_exported, source.by)
}

pub spec fn source_facts(imports: [PathImport], sources: [Source]) -> [NumberedFact] {
  claim if every source in sources { source.by < imports.size } {
    result.size == sources.size
      and every i in 0..sources.size { fact_of(imports, sources[i]) == result[i] }
  }

  sources.filter_map(source => fact_of(imports, source))
}

// What the user said, then the names that the imports by path bind, and then what they act as.
pub spec fn with_sources(
  said: [NumberedFact],
  imports: [PathImport],
  sources: [Source],
) -> [NumberedFact] {
  said + path_bindings(imports) + source_facts(imports, sources)
}

// It's the source of some import, and is a scope that's owned.
pub spec fn is_real(said: [NumberedFact], imports: [PathImport], source: Source) -> Bool {
  source.by < imports.size
    and said.get(source.body.fact) is some(:owning(_, scope))
    and scope == source.body.scope
}

pub spec fn imports_from(sources: [Source], by: Size, scope: Size) -> Bool {
  any source in sources { source.by == by and source.body.scope == scope }
}

// The path ends at this source by way of the sources before it alone.
pub spec fn is_founded(
  said: [NumberedFact],
  imports: [PathImport],
  sources: [Source],
  at: Int,
) -> Bool {
  if 0 <= at < sources.size and sources[at].by < imports.size {
    by = sources[at].by
    ends_at(with_sources(said, imports, sources[..at]), imports[by], by, sources[at].body.scope)
  }
}

// The import has each scope that its path ends at.
pub spec fn misses_none(
  facts: [NumberedFact],
  given: PathImport,
  by: Size,
  sources: [Source],
) -> Bool {
  every scope: Size {
    if ends_at(facts, given, by, scope) { imports_from(sources, by, scope) }
  }
}

// No source is missed, and none is there that could be found only through itself.
pub spec fn are_sources(said: [NumberedFact], imports: [PathImport], sources: [Source]) -> Bool {
  opaque
  (every at in 0..sources.size { is_founded(said, imports, sources, at) })
    and every by in 0..imports.size {
      misses_none(with_sources(said, imports, sources), imports[by], by, sources)
    }
}

// Where a path's part is looked for, given the definitions of those before it.
pub spec fn is_scope_of_part(
  facts: [NumberedFact],
  start: Size,
  before: [Meaning],
  at: Int,
  scope: Size,
) -> Bool {
  if 0 < at <= before.size {
    facts.has(:owning(before[at - 1].declaration, scope))
  } else {
    scope == start
  }
}

// Each of these is the one definition of its part of the path.
pub spec fn defines_parts(
  facts: [NumberedFact],
  importer: Importer?,
  start: Size,
  path: [NumberedPart],
  definitions: [Meaning],
) -> Bool {
  definitions.size <= path.size and every at in 0..definitions.size {
    any scope: Size {
      is_scope_of_part(facts, start, definitions, at, scope)
        and is_answer(facts, importer, part_lookup(scope, path[at], at == 0), [definitions[at]])
    }
  }
}

// With the import left out, its path is defined as a reference that may use just what the importer
// may, and its last part owns this scope.
pub spec fn leads_as_reference(
  facts: [NumberedFact],
  given: PathImport,
  by: Size,
  source: Size,
) -> Bool {
  opaque
  any found: Definitions { found.lead_to(facts, given, by, source) }
}

spec data Definitions { parts: List<Meaning> }

spec fn Definitions.lead_to(
  self,
  facts: [NumberedFact],
  given: PathImport,
  by: Size,
  source: Size,
) -> Bool {
  @parts.size == given.path.size
    and is_scope_of_part(facts, given.start, @parts, @parts.size, source)
    and every at in 0..@parts.size {
      any scope: Size {
        is_scope_of_part(facts, given.start, @parts, at, scope)
          and is_right_answer(
            in_sight(facts, given.as_importer(by)),
            part_lookup(scope, given.path[at], at == 0),
            [@parts[at]],
          )
      }
    }
}

pub spec fn has_one_body_each(facts: [NumberedFact]) -> Bool {
  every first in facts {
    every second in facts {
      if first is :owning(a, one) and second is :owning(b, other) and a == b { one == other }
    }
  }
}
