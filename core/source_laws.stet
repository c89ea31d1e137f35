// What holds while the sources are being found, in the words of path_rules.stet.

part of sources

pub spec fn can_follow(index: Index, imports: [PathImport]) -> Bool {
  every given in imports {
    given.is_within(index.parents.size, index.name_count) and given.path.size > 0
  }
}

spec fn is_body(facts: [NumberedFact], body: Body) -> Bool {
  facts.get(body.fact) is some(:owning(_, scope)) and scope == body.scope
}

spec fn has_body(bodies: [Body], scope: Size) -> Bool {
  any body in bodies { body.scope == scope }
}

// The index and the sets have just what the list of sources says.
spec fn Found.is_filed(self, index: Index, imports: [PathImport]) -> Bool {
  index.facts == with_sources(@said, imports, @sources)
    and @first_fact + @sources.size == index.facts.size
    and can_follow(index, imports)
    and (every fact in @said { fact.by() is none })
    and (every source in @sources { is_real(@said, imports, source) })
    and (every source in @sources { @known.has((source.by, source.body.scope)) })
    and (every pair in @known { imports_from(@sources, pair.0, pair.1) })
    and every by in index.sourced { by < imports.size }
}

spec fn Found.is_sound(self, index: Index, imports: [PathImport]) -> Bool {
  @is_filed(index, imports) and are_founded(@said, imports, @sources)
}

spec fn are_founded(said: [NumberedFact], imports: [PathImport], sources: [Source]) -> Bool {
  every at in 0..sources.size { is_founded(said, imports, sources, at) }
}

proof fn source_is_founded(
  said: [NumberedFact],
  imports: [PathImport],
  sources: [Source],
  next: Source,
) {
  require are_founded(said, imports, sources) and next.by < imports.size
  require ends_at(with_sources(said, imports, sources), imports[next.by], next.by, next.body.scope)

  claim are_founded(said, imports, sources + [next])
}

// A search on an import's behalf hits the owner of each scope that it opens, and of no other.
proof fn winners_open(index: Index, start: Lookup, search: Search, winners: [Hit]) {
  spec facts = in_sight(index.facts, search.importer)

  require search.is_finished(index, start)
    and search.are_winners(winners)
    and search.importer is not none

  claim every scope: Size {
    opens(facts, start, scope)
      == any winner in winners { index.bodies.get(winner.declaration)?.scope == scope }
  }

  winners_are_right(index, start, search, winners)
}
