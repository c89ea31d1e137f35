// The moves that an index offers, for the proofs, and why those are just the steps of rules.stet.
// None of this is compiled, and none of it calls the search's code.

part of search

pub spec fn is_left_out(importer: Importer?, link: Link) -> Bool {
  importer is not none and link.by == importer?.by
}

pub spec fn is_bound(index: Index, importer: Importer?, at: Place) -> Bool {
  index.bindings.has(at) and any link in index.bindings[at] { not is_left_out(importer, link) }
}

// The links that aren't shadowed: a scope's bindings of the name, or else its wildcard imports.
pub spec fn open_links(index: Index, importer: Importer?, at: Lookup) -> [Link] {
  if is_bound(index, importer, at.place) { return index.bindings[at.place] }
  if at.place.scope < index.wildcards.size { index.wildcards[at.place.scope] } else { [] }
}

// The parent, unless a binding shadows it or the route has taken an import.
pub spec fn open_parent(index: Index, importer: Importer?, at: Lookup) -> Parent? {
  if not at.is_lexical or is_bound(index, importer, at.place) { return none }
  if at.place.scope < index.parents.size { index.parents[at.place.scope] } else { none }
}

pub spec fn can_use_private(index: Index, importer: Importer?, at: Lookup) -> Bool {
  at.is_lexical and is_open_to(index.facts, importer, at.place.scope)
}

pub spec fn can_use(index: Index, importer: Importer?, at: Lookup, link: Link) -> Bool {
  (link.is_exported or can_use_private(index, importer, at)) and not is_left_out(importer, link)
}

// Where an import leads. It never leaves the namespace, and what it leads to is seen from outside.
pub spec fn imported(at: Lookup, link: Link) -> Lookup? {
  match link.target {
    :declaration(_) | :path_binding => none
    :import_all(scope) => Lookup { place: Place { ..at.place, scope }, is_lexical: false }
    :import_name(scope, name) => Lookup {
      place: Place { ..at.place, scope, name },
      is_lexical: false,
    }
  }
}

pub spec fn enclosing(at: Lookup, parent: Parent) -> Lookup {
  Lookup { place: Place { ..at.place, scope: parent.scope }, is_lexical: true }
}

pub spec fn is_move(
  index: Index,
  importer: Importer?,
  from: Lookup,
  fact: Int,
  to: Lookup,
) -> Bool {
  if to.is_lexical {
    open_parent(index, importer, from) is some(parent)
      and parent.fact == fact
      and enclosing(from, parent) == to
  } else {
    any link in open_links(index, importer, from) {
      can_use(index, importer, from, link) and link.fact == fact and imported(from, link) == to
    }
  }
}

// The hit's fact is the very one that declares it there.
pub spec fn is_hit(index: Index, importer: Importer?, at: Lookup, hit: Hit) -> Bool {
  any link in open_links(index, importer, at) {
    can_use(index, importer, at, link)
      and link.target == :declaration(hit.declaration)
      and link.fact == hit.fact
  }
}

proof fn move_is_step(index: Index, importer: Importer?, from: Lookup, fact: Size, to: Lookup) {
  spec step = step_of(index.facts, fact)

  require is_move(index, importer, from, fact, to)

  claim is_step_fact(index.facts, fact)
  claim can_take(in_sight(index.facts, importer), from, step) and after_step(from, step) == to
}

proof fn step_is_move(index: Index, importer: Importer?, from: Lookup, step: NumberedStep) {
  require can_take(in_sight(index.facts, importer), from, step)

  claim if step is :parent(_) {
    open_parent(index, importer, from) is some(parent)
      and enclosing(from, parent) == after_step(from, step)
  } else {
    any link in open_links(index, importer, from) {
      can_use(index, importer, from, link) and imported(from, link) == after_step(from, step)
    }
  }

  sight_keeps_bindings(index, importer, from.place)
}

// Out of sight or not, a binding hides. Saying so here keeps the search for a proof short.
proof fn sight_keeps_bindings(index: Index, importer: Importer?, at: Place) {
  claim binds(in_sight(index.facts, importer), at) == is_bound(index, importer, at)
}

proof fn declaration_has_its_link(
  index: Index,
  importer: Importer?,
  at: Lookup,
  declaration: Size,
) {
  require declares(in_sight(index.facts, importer), at, declaration)

  claim any link in open_links(index, importer, at) {
    can_use(index, importer, at, link) and link.target == :declaration(declaration)
  }
}
