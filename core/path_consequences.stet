// What follows from the rules for paths.

part of path_rules

// `more` has all of these facts, and binds no other names, so it hides none of their routes.
spec fn only_adds(facts: [NumberedFact], more: [NumberedFact]) -> Bool {
  (every fact in facts { more.has(fact) }) and every fact in more {
    if fact.bound_place() is some(at) { binds(facts, at) }
  }
}

proof fn route_stays(
  facts: [NumberedFact],
  more: [NumberedFact],
  start: Lookup,
  route: [NumberedStep],
) {
  require only_adds(facts, more) and is_route(facts, start, route)

  claim is_route(more, start, route)

  if route.size > 0 { route_stays(facts, more, start, route[..route.size - 1]) }
}

proof fn opening_stays(facts: [NumberedFact], more: [NumberedFact], start: Lookup, scope: Size) {
  require only_adds(facts, more) and opens(facts, start, scope)

  claim opens(more, start, scope)

  prove every found: Meaning {
    if found.is_real(facts, start) { found.is_real(more, start) }
  } by {
    route_stays(facts, more, start, found.route)
  }
}

proof fn path_stays(
  facts: [NumberedFact],
  more: [NumberedFact],
  given: PathImport,
  count: Int,
  scope: Size,
) {
  require only_adds(facts, more) and leads_to(facts, given, count, scope)
  decreases max(count, 0)

  claim leads_to(more, given, count, scope)

  if 0 < count <= given.path.size {
    prove every before: Size {
      if leads_to(facts, given, count - 1, before)
          and opens(facts, part_lookup(before, given.path[count - 1], count == 1), scope) {
        leads_to(more, given, count, scope)
      }
    } by {
      path_stays(facts, more, given, count - 1, before)
      opening_stays(facts, more, part_lookup(before, given.path[count - 1], count == 1), scope)
    }
  }
}

// Every name is bound from the first, so another source takes no scope away from any path.
pub proof fn sources_only_add(
  said: [NumberedFact],
  imports: [PathImport],
  sources: [Source],
  count: Int,
  by: Size,
  scope: Size,
) {
  spec facts = with_sources(said, imports, sources[..count])
  spec more = with_sources(said, imports, sources)

  require 0 <= count <= sources.size and by < imports.size
  require ends_at(facts, imports[by], by, scope)

  claim ends_at(more, imports[by], by, scope)

  prove every fact in more {
    if fact.bound_place() is some(at) {
      any other in facts { other.bound_place() == at and other.by() == fact.by() }
    }
  }

  nesting_stays(facts, more)
  nesting_stays(more, facts)
  importer = imports[by].as_importer(by)
  path_stays(
    in_sight(facts, importer),
    in_sight(more, importer),
    imports[by],
    imports[by].path.size,
    scope,
  )
}

// An import by path imports from just the scopes that its path ends at, in the finished graph.
pub proof fn sources_are_ends(
  said: [NumberedFact],
  imports: [PathImport],
  sources: [Source],
  by: Size,
  scope: Size,
) {
  require are_sources(said, imports, sources) and by < imports.size

  claim imports_from(sources, by, scope)
    == ends_at(with_sources(said, imports, sources), imports[by], by, scope)

  if sources.find_where(source => source.by == by and source.body.scope == scope) is some(at) {
    sources_only_add(said, imports, sources, at, by, scope)
  }
}

// Wherever a path starts, what it uses of a scope that the importer isn't inside is an export: each
// import that it goes through, and the declaration that it ends at.
pub proof fn outsiders_use_only_exports(
  facts: [NumberedFact],
  importer: Importer,
  start: Lookup,
  found: Meaning,
) {
  require found.is_real(in_sight(facts, importer), start)

  claim every i in 0..found.route.size {
    from = end_of(start, found.route[..i]).place
    if found.route[i] is not :parent(_) and not encloses(facts, from.scope, importer.scope) {
      can_take(in_force(facts, importer), Lookup { place: from, is_lexical: false }, found.route[i])
    }
  }

  claim if not encloses(facts, found.scope, importer.scope) {
    facts.has(:declaration(end_of(start, found.route).place, found.declaration, true))
  }

  prove every i in 0..found.route.size {
    can_take(in_sight(facts, importer), end_of(start, found.route[..i]), found.route[i])
  } by {
    prefix_is_route(in_sight(facts, importer), start, found.route, i + 1)
  }
}

// The limit takes nothing from a path that starts in or around the importer, as one with no start
// does.
pub proof fn insiders_lose_nothing(
  facts: [NumberedFact],
  importer: Importer,
  start: Lookup,
  found: Meaning,
) {
  require encloses(facts, start.place.scope, importer.scope) or not start.is_lexical

  claim found.is_real(in_sight(facts, importer), start)
    == found.is_real(in_force(facts, importer), start)

  insiders_routes_stay(facts, importer, start, found.route)
}

proof fn insiders_routes_stay(
  facts: [NumberedFact],
  importer: Importer,
  start: Lookup,
  route: [NumberedStep],
) {
  spec end = end_of(start, route)

  require encloses(facts, start.place.scope, importer.scope) or not start.is_lexical

  claim is_route(in_sight(facts, importer), start, route)
    == is_route(in_force(facts, importer), start, route)
  claim if is_route(in_force(facts, importer), start, route) and end.is_lexical {
    encloses(facts, end.place.scope, importer.scope)
  }

  if route.last() is some(last) {
    before = route[..route.size - 1]
    from = end_of(start, before)
    insiders_routes_stay(facts, importer, start, before)
    prove binds(in_sight(facts, importer), from.place)
      == binds(in_force(facts, importer), from.place)
    if last is :parent(outer) and facts.has(:nesting(from.place.scope, outer)) {
      nesting_goes_on(facts, from.place.scope, outer)
    }
  }
}

// If no part of an import's path is at fault, it ends at just the scope that it leads to as a
// reference.
pub proof fn faultless_path_has_one_end(
  facts: [NumberedFact],
  given: PathImport,
  by: Size,
  parts: [Meaning],
  source: Size,
) {
  require has_one_body_each(facts)
    and defines_parts(facts, given.as_importer(by), given.start, given.path, parts)
  require parts.size == given.path.size
    and is_scope_of_part(facts, given.start, parts, parts.size, source)

  claim every scope: Size { ends_at(facts, given, by, scope) == (scope == source) }
  claim leads_as_reference(facts, given, by, source)

  prove every scope: Size { ends_at(facts, given, by, scope) == (scope == source) } by {
    parts_lead_one_way(facts, given, by, parts, parts.size, scope)
  }

  prove every start: Lookup {
    every part in parts {
      if has_every_rival(in_sight(facts, given.as_importer(by)), start, [part]) {
        is_right_answer(in_sight(facts, given.as_importer(by)), start, [part])
      }
    }
  }
}

proof fn parts_lead_one_way(
  facts: [NumberedFact],
  given: PathImport,
  by: Size,
  parts: [Meaning],
  count: Int,
  scope: Size,
) {
  require has_one_body_each(facts)
    and defines_parts(facts, given.as_importer(by), given.start, given.path, parts)
  require 0 <= count <= parts.size
  decreases count

  claim leads_to(in_sight(facts, given.as_importer(by)), given, count, scope)
    == is_scope_of_part(facts, given.start, parts, count, scope)

  if count > 0 {
    (at, part) = (count - 1, given.path[count - 1])
    prove every before: Size {
      leads_to(in_sight(facts, given.as_importer(by)), given, at, before)
        == is_scope_of_part(facts, given.start, parts, at, before)
    } by {
      parts_lead_one_way(facts, given, by, parts, at, before)
    }
  }
}

pub proof fn part_is_defined(
  facts: [NumberedFact],
  importer: Importer?,
  start: Size,
  path: [NumberedPart],
  before: [Meaning],
  scope: Size,
  next: Meaning,
) {
  spec at = before.size

  require defines_parts(facts, importer, start, path, before) and at < path.size
  require is_scope_of_part(facts, start, before, at, scope)
  require is_answer(facts, importer, part_lookup(scope, path[at], at == 0), [next])

  claim defines_parts(facts, importer, start, path, before + [next])
}
