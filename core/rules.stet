// What a route is, for the proofs. None of this is compiled, and none of it calls the search's
// code.

part of search

// One step of a route: the fact that it uses, and the lookup that it leads to.
pub spec data Move { fact: Int, to: Lookup }

// The links that aren't shadowed: a scope's bindings of the name, or else its wildcard imports.
pub spec fn open_links(index: Index, at: Lookup) -> [Link] {
  if index.bindings.has(at.place) { return index.bindings[at.place] }
  if at.place.scope < index.wildcards.size { index.wildcards[at.place.scope] } else { [] }
}

// The parent, unless a binding shadows it or the route has taken an import.
pub spec fn open_parent(index: Index, at: Lookup) -> Parent? {
  if not at.is_inside or index.bindings.has(at.place) { return none }
  if at.place.scope < index.parents.size { index.parents[at.place.scope] } else { none }
}

pub spec fn can_use(at: Lookup, link: Link) -> Bool { at.is_inside or link.is_exported }

// Where an import leads. It never leaves the namespace, and what it leads to is seen from outside.
pub spec fn imported(at: Lookup, link: Link) -> Lookup? {
  match link.target {
    :declaration(_) => none
    :import_all(scope) => Lookup { place: Place { ..at.place, scope }, is_inside: false }
    :import_name(scope, name) => Lookup {
      place: Place { ..at.place, scope, name },
      is_inside: false,
    }
  }
}

pub spec fn enclosing(at: Lookup, parent: Parent) -> Lookup {
  Lookup { place: Place { ..at.place, scope: parent.scope }, is_inside: true }
}

pub spec fn is_move(index: Index, from: Lookup, fact: Int, to: Lookup) -> Bool {
  if to.is_inside {
    open_parent(index, from) is some(parent)
      and parent.fact == fact
      and enclosing(from, parent) == to
  } else {
    any link in open_links(index, from) {
      can_use(from, link) and link.fact == fact and imported(from, link) == to
    }
  }
}

pub spec fn end_of(start: Lookup, route: [Move]) -> Lookup {
  if route.size == 0 { start } else { route[route.size - 1].to }
}

// A route that no binding shadows. It may be of any length, and may even go around cycles.
pub spec fn is_route(index: Index, start: Lookup, route: [Move]) -> Bool {
  last = route.last() else return true
  before = route[..route.size - 1]
  is_route(index, start, before) and is_move(index, end_of(start, before), last.fact, last.to)
}

pub spec fn parent_steps(route: [Move]) -> Int { route.count(move => move.to.is_inside) }

pub spec fn declares(index: Index, at: Lookup, declaration: Int) -> Bool {
  any link in open_links(index, at) {
    can_use(at, link) and link.target is :declaration(found) and found == declaration
  }
}

// The hit's fact is the very one that declares it there.
pub spec fn is_hit(index: Index, at: Lookup, hit: Hit) -> Bool {
  any link in open_links(index, at) {
    can_use(at, link) and link.target == :declaration(hit.declaration) and link.fact == hit.fact
  }
}
