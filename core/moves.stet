// The moves that an index offers, for the proofs, and why those are just the steps of rules.stet.
// None of this is compiled, and none of it calls the search's code.

part of search

pub spec fn is_left_out(aside: Aside?, link: Link) -> Bool {
  aside is not none and link.by == aside?.by
}

pub spec fn is_bound(index: Index, aside: Aside?, at: Place) -> Bool {
  index.bindings.has(at) and any link in index.bindings[at] { not is_left_out(aside, link) }
}

// The links that aren't shadowed: a scope's bindings of the name, or else its wildcard imports.
pub spec fn open_links(index: Index, aside: Aside?, at: Lookup) -> [Link] {
  if is_bound(index, aside, at.place) { return index.bindings[at.place] }
  if at.place.scope < index.wildcards.size { index.wildcards[at.place.scope] } else { [] }
}

// The parent, unless a binding shadows it or the route has taken an import.
pub spec fn open_parent(index: Index, aside: Aside?, at: Lookup) -> Parent? {
  if not at.is_inside or is_bound(index, aside, at.place) { return none }
  if at.place.scope < index.parents.size { index.parents[at.place.scope] } else { none }
}

pub spec fn can_use_private(index: Index, aside: Aside?, at: Lookup) -> Bool {
  at.is_inside and is_open_to(index.facts, aside, at.place.scope)
}

pub spec fn can_use(index: Index, aside: Aside?, at: Lookup, link: Link) -> Bool {
  (link.is_exported or can_use_private(index, aside, at)) and not is_left_out(aside, link)
}

// Where an import leads. It never leaves the namespace, and what it leads to is seen from outside.
pub spec fn imported(at: Lookup, link: Link) -> Lookup? {
  match link.target {
    :declaration(_) | :nowhere => none
    :import_all(scope) => Lookup { place: Place { ..at.place, scope }, is_inside: false }
    :import_name(scope, name) => Lookup {
      place: Place { ..at.place, scope, name },
      is_inside: false,
    }
  }
}

pub spec fn enclosing(at: Lookup, parent: Parent) -> Lookup {
  Lookup { place: Place { ..at.place, scope: parent.scope }, is_inside: true }
}

pub spec fn is_move(index: Index, aside: Aside?, from: Lookup, fact: Int, to: Lookup) -> Bool {
  if to.is_inside {
    open_parent(index, aside, from) is some(parent)
      and parent.fact == fact
      and enclosing(from, parent) == to
  } else {
    any link in open_links(index, aside, from) {
      can_use(index, aside, from, link) and link.fact == fact and imported(from, link) == to
    }
  }
}

// The hit's fact is the very one that declares it there.
pub spec fn is_hit(index: Index, aside: Aside?, at: Lookup, hit: Hit) -> Bool {
  any link in open_links(index, aside, at) {
    can_use(index, aside, at, link)
      and link.target == :declaration(hit.declaration)
      and link.fact == hit.fact
  }
}

proof fn move_is_step(index: Index, aside: Aside?, from: Lookup, fact: Size, to: Lookup) {
  spec step = step_of(index.facts, fact)

  require is_move(index, aside, from, fact, to)

  claim is_step_fact(index.facts, fact)
  claim can_take(in_sight(index.facts, aside), from, step) and after_step(from, step) == to
}

proof fn step_is_move(index: Index, aside: Aside?, from: Lookup, step: NumberedStep) {
  require can_take(in_sight(index.facts, aside), from, step)

  claim if step is :parent(_) {
    open_parent(index, aside, from) is some(parent)
      and enclosing(from, parent) == after_step(from, step)
  } else {
    any link in open_links(index, aside, from) {
      can_use(index, aside, from, link) and imported(from, link) == after_step(from, step)
    }
  }

  sight_keeps_bindings(index, aside, from.place)
}

// Out of sight or not, a binding hides. Saying so here keeps the search for a proof short.
proof fn sight_keeps_bindings(index: Index, aside: Aside?, at: Place) {
  claim binds(in_sight(index.facts, aside), at) == is_bound(index, aside, at)
}

proof fn declaration_has_its_link(index: Index, aside: Aside?, at: Lookup, declaration: Size) {
  require declares(in_sight(index.facts, aside), at, declaration)

  claim any link in open_links(index, aside, at) {
    can_use(index, aside, at, link) and link.target == :declaration(declaration)
  }
}
