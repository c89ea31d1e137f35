// Why a search ends: an index has only so many lookups, and a search makes none of them twice.

part of search

// Each name in each scope, as a lexical lookup and after an import.
pub spec fn lookup_count(index: Index) -> Int { 2 * index.parents.size * index.name_count }

spec fn is_within(index: Index, lookup: Lookup) -> Bool {
  lookup.place.scope < index.parents.size and lookup.place.name < index.name_count
}

spec fn Search.starts_within(self, index: Index) -> Bool {
  @start() is some(start) and is_within(index, start)
}

spec fn lookup_number(index: Index, lookup: Lookup) -> Int {
  2 * (lookup.place.scope * index.name_count + lookup.place.name) + Int(lookup.is_lexical)
}

proof fn lookup_is_within(index: Index, search: Search, at: Size) {
  require search.is_sound(index) and search.starts_within(index) and at < search.reached.size
  decreases at

  claim is_within(index, search.reached.key_at(at))
  claim search.reached.key_at(at).place.namespace == search.reached.key_at(0).place.namespace

  if search.reached.value_at(at) is some(arrival) { lookup_is_within(index, search, arrival.from) }
}

proof fn search_stays_in_namespace(index: Index, search: Search) {
  spec namespace = search.reached.key_at(0).place.namespace

  require search.is_sound(index) and search.starts_within(index)

  claim every lookup, _ in search.reached { lookup.place.namespace == namespace }

  prove every at in 0..search.reached.size {
    search.reached.key_at(at).place.namespace == namespace
  } by {
    lookup_is_within(index, search, at)
  }
}

proof fn search_is_bounded(index: Index, search: Search) {
  require search.is_sound(index) and search.starts_within(index)

  claim search.reached.size <= lookup_count(index)

  lookups = search.reached.keys()
  prove every at in 0..lookups.size {
    is_within(index, lookups[at]) and lookups[at].place.namespace == lookups[0].place.namespace
  } by {
    lookup_is_within(index, search, at)
  }

  pigeonhole_in_range(lookups, lookup => lookup_number(index, lookup), 0, lookup_count(index))
}

// The search never goes out to a scope that it has already been inside, since no nesting loops.
proof fn parent_is_new(index: Index, search: Search, from: Size, parent: Parent) {
  require search.is_sound(index) and search.is_in_order(search.reached.size)
  require search.is_last_scope(from)
    and open_parent(index, search.importer, search.reached.key_at(from)) == parent

  claim not search.reached.has(enclosing(search.reached.key_at(from), parent))

  nesting_goes_on(index.facts, search.reached.key_at(from).place.scope, parent.scope)
  if search.reached.position(enclosing(search.reached.key_at(from), parent)) is some(at)
      and at < from {
    search_moves_outward(index, search, at, from)
  }
}

proof fn search_moves_outward(index: Index, search: Search, inner: Size, outer: Size) {
  require search.is_sound(index) and search.is_in_order(search.reached.size)
  require inner < outer < search.reached.size
  require search.reached.key_at(inner).is_lexical and search.reached.key_at(outer).is_lexical
  decreases outer

  claim is_nested_in(
    index.facts,
    search.reached.key_at(inner).place.scope,
    search.reached.key_at(outer).place.scope,
  )

  if search.reached.value_at(outer) is some(arrival) {
    nesting_goes_on(
      index.facts,
      search.reached.key_at(arrival.from).place.scope,
      search.reached.key_at(outer).place.scope,
    )
    if inner < arrival.from { search_moves_outward(index, search, inner, arrival.from) }
  }
}
