// README.md's rules for paths and for imports by path, for the proofs. Like rules.stet, they know
// nothing of the index or the search. None of this is compiled.

part path_consequences

import ./facts { Importer, Lookup, NumberedFact, Place }
import ./imports { NumberedPart, PathImport, Source }
import ./nesting { encloses, nesting_goes_on, nesting_stays }
import ./rules {
  Meaning, NumberedStep, binds, can_take, end_of, has_every_rival, in_force, in_sight, is_answer,
  is_right_answer, is_route, prefix_is_route,
}

// The first part is looked for as a reference is, and each later one among a scope's exports.
pub spec fn part_lookup(scope: Size, part: NumberedPart, is_first: Bool) -> Lookup {
  Lookup {
    place: Place { scope, namespace: part.namespace, name: part.name },
    is_lexical: is_first,
  }
}

// Some route leads to a declaration that owns this scope, however far out the route goes.
pub spec fn opens(facts: [NumberedFact], start: Lookup, scope: Size) -> Bool {
  opaque
  any found: Meaning {
    found.is_real(facts, start) and facts.has(:owning(found.declaration, scope))
  }
}

// The first `count` parts of an import's path end at this scope, going on from every rival.
pub spec fn leads_to(facts: [NumberedFact], given: PathImport, count: Int, scope: Size) -> Bool {
  decreases max(count, 0)

  if not 0 < count <= given.path.size { return scope == given.start }
  any before: Size {
    leads_to(facts, given, count - 1, before)
      and opens(facts, part_lookup(before, given.path[count - 1], count == 1), scope)
  }
}

// With the import numbered `by` left out, its path ends at this scope.
pub spec fn ends_at(facts: [NumberedFact], given: PathImport, by: Size, scope: Size) -> Bool {
  leads_to(in_sight(facts, given.as_importer(by)), given, given.path.size, scope)
}

// What an import by path acts as. The last case is for a source that isn't `is_real`.
pub spec fn fact_of(imports: [PathImport], source: Source) -> NumberedFact {
  if source.by < imports.size {
    given = imports[source.by]
    if given.binding is some(binding) {
      at = Place { scope: given.scope, namespace: binding.namespace, name: binding.name }
      body = source.body else return :path_binding(at, given.is_exported, source.by)
      return :import_name(at, body.scope, binding.source_name, given.is_exported, source.by)
    }

    if source.body is some(body) {
      return :import_all(given.scope, body.scope, given.is_exported, source.by)
    }
  }

  :owning(0, 0)
}

// What the user said, and then what the imports by path act as.
pub spec fn with_sources(
  said: [NumberedFact],
  imports: [PathImport],
  sources: [Source],
) -> [NumberedFact] {
  said + sources.map(source => fact_of(imports, source))
}

// It's the source of some import, and is either a scope that's owned or the binding of a name.
pub spec fn is_real(said: [NumberedFact], imports: [PathImport], source: Source) -> Bool {
  source.by < imports.size and match source.body {
    some(body) => said.get(body.fact) is some(:owning(_, scope)) and scope == body.scope
    none => imports[source.by].binding is not none
  }
}

pub spec fn imports_from(sources: [Source], by: Size, scope: Size) -> Bool {
  any source in sources { source.by == by and source.body?.scope == scope }
}

// Every import by name binds its name, before any source is found.
pub spec fn binds_first(imports: [PathImport], sources: [Source]) -> Bool {
  (every by in 0..imports.size {
    if imports[by].binding is not none { sources.has(Source { by, body: none }) }
  })
    and every j in 0..sources.size {
      every i in 0..j { sources[i].body is none or sources[j].body is not none }
    }
}

// The path ends at this source by way of the sources before it alone.
pub spec fn is_founded(
  said: [NumberedFact],
  imports: [PathImport],
  sources: [Source],
  at: Int,
) -> Bool {
  if 0 <= at < sources.size and sources[at].by < imports.size and sources[at].body is some(body) {
    by = sources[at].by
    ends_at(with_sources(said, imports, sources[..at]), imports[by], by, body.scope)
  }
}

// The import has each scope that its path ends at.
pub spec fn misses_none(
  facts: [NumberedFact],
  given: PathImport,
  by: Size,
  sources: [Source],
) -> Bool {
  every scope: Size {
    if ends_at(facts, given, by, scope) { imports_from(sources, by, scope) }
  }
}

// No source is missed, and none is there that could be found only through itself.
pub spec fn are_sources(said: [NumberedFact], imports: [PathImport], sources: [Source]) -> Bool {
  opaque
  binds_first(imports, sources)
    and (every at in 0..sources.size { is_founded(said, imports, sources, at) })
    and every by in 0..imports.size {
      misses_none(with_sources(said, imports, sources), imports[by], by, sources)
    }
}

// Where a path's part is looked for, given the definitions of those before it.
pub spec fn is_scope_of_part(
  facts: [NumberedFact],
  start: Size,
  before: [Meaning],
  at: Int,
  scope: Size,
) -> Bool {
  if 0 < at <= before.size {
    facts.has(:owning(before[at - 1].declaration, scope))
  } else {
    scope == start
  }
}

// Each of these is the one definition of its part of the path.
pub spec fn defines_parts(
  facts: [NumberedFact],
  importer: Importer?,
  start: Size,
  path: [NumberedPart],
  definitions: [Meaning],
) -> Bool {
  definitions.size <= path.size and every at in 0..definitions.size {
    any scope: Size {
      is_scope_of_part(facts, start, definitions, at, scope)
        and is_answer(facts, importer, part_lookup(scope, path[at], at == 0), [definitions[at]])
    }
  }
}

// With the import left out, its path is defined as a reference that may use just what the importer
// may, and its last part owns this scope.
pub spec fn leads_as_reference(
  facts: [NumberedFact],
  given: PathImport,
  by: Size,
  source: Size,
) -> Bool {
  opaque
  any found: Definitions { found.lead_to(facts, given, by, source) }
}

spec data Definitions { parts: List<Meaning> }

spec fn Definitions.lead_to(
  self,
  facts: [NumberedFact],
  given: PathImport,
  by: Size,
  source: Size,
) -> Bool {
  @parts.size == given.path.size
    and is_scope_of_part(facts, given.start, @parts, @parts.size, source)
    and every at in 0..@parts.size {
      any scope: Size {
        is_scope_of_part(facts, given.start, @parts, at, scope)
          and is_right_answer(
            in_sight(facts, given.as_importer(by)),
            part_lookup(scope, given.path[at], at == 0),
            [@parts[at]],
          )
      }
    }
}

pub spec fn has_one_body_each(facts: [NumberedFact]) -> Bool {
  every first in facts {
    every second in facts {
      if first is :owning(a, one) and second is :owning(b, other) and a == b { one == other }
    }
  }
}
