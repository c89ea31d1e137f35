// The shadowing rules and the search for declarations, on a graph whose scopes, namespaces, names
// and declarations are all numbers.

part dead_ends, moves, progress, laws, bounds

must not panic

import ./facts { Importer, Lookup, NumberedFact, Place, max_size }
import ./index { Index, Link, Target, is_binding }
import ./nesting { Parent, is_nested_in, nesting_goes_on }
import ./privacy { Access, access_holds_further_out }
import ./rules {
  Meaning, NumberedStep, accounts_for, after_step, binds, can_take, counts, declares, end_of,
  in_force, in_sight, includes, is_answer, is_open_to, is_route, parent_steps,
  routes_keep_their_bounds,
}

// An import's own links are left out while its path is followed.
fn is_own(importer: Importer?, link: Link) -> Bool {
  importer is some(known) and link.by == known.by
}

// An import's path searches the outer scopes too, since an inner wildcard may still lack its
// source.
fn inner_hides_outer(importer: Importer?) -> Bool { importer is none }

// Returns none if the scope doesn't bind the name. The import that's left out binds nothing.
fn bindings_at(index: Index, importer: Importer?, place: Place) -> [Link]? {
  links = try index.bindings.get(place)
  if importer is not none and links.all(link => is_own(importer, link)) { none } else { links }
}

// A scope that binds a name, by declaring it or importing it by name, hides what its wildcard
// imports offer...
fn links_at(index: Index, importer: Importer?, place: Place) -> [Link] {
  proved require place.scope < index.parents.size

  bindings_at(index, importer, place) else index.wildcards[place.scope]
}

// ...and what its parent offers. A route that has taken an import never sees that.
fn way_out(index: Index, importer: Importer?, lookup: Lookup) -> Parent? {
  proved require lookup.place.scope < index.parents.size

  parent = try index.parents[lookup.place.scope]
  if lookup.is_lexical and bindings_at(index, importer, lookup.place) is none {
    parent
  } else {
    none
  }
}

fn sees(importer: Importer?, sees_private: Bool, link: Link) -> Bool {
  (sees_private or link.is_exported) and not is_own(importer, link)
}

// The last step of the route to a lookup. `from` is the position of the lookup before it.
// `depth` counts the steps out to a parent on the whole route.
data Arrival { from: Size, fact: Size, depth: Size }

// A declaration, and the position of the lookup that found it.
pub data Hit { declaration: Size, at: Size, fact: Size }

pub type Search {
  pub readonly importer: Importer?,
  // In the order that they were reached, so this is the queue too. The start has no Arrival.
  reached: Map<Lookup, Arrival?>,
  hits: List<Hit>,  // Nearest first.
  depth: Size,      // How many scopes out from the start the search has gone.
  // No lookup before this position may use what's private. See privacy.stet.
  private_from: Size,
}
  claim every at in 0..@reached.size {
    if @reached.value_at(at) is some(arrival) { arrival.from < at }
  }

// Whether the lookup at this position may use what's private in its scope.
fn Search.sees_private(self, at: Size) -> Bool {
  proved require at < @reached.size

  at >= @private_from and @reached.key_at(at).is_lexical
}

// Finds the unshadowed declarations of a name. It searches the imports of one scope breadth first,
// and moves out to the parent only if they gave nothing, or if it's following an import's path.
//
// No lookup is made twice. That's right even for one that an inner scope made, since the search
// already has whatever that lookup led to.
pub fn Search.new(index: Index, importer: Importer?, start: Lookup) -> Search {
  require start.place.scope < index.parents.size and start.place.name < index.name_count
  claim result.is_finished(index, start) and result.importer == importer
  claim every lookup, _ in result.reached { lookup.place.namespace == start.place.namespace } by {
    search_stays_in_namespace(index, result)
  }

  claim terminates
  claim result.reached.size <= lookup_count(index) by { search_is_bounded(index, result) }

  var search = Search { importer, reached: Map(), hits: [], depth: 0, private_from: 0 }
  var first: Size = 0, lookup = start, access = Access.at_start(index, importer, start.place.scope)
  search.reached[start] = none
  loop {
    invariant search.is_sound(index) and search.start() == start and search.importer == importer

    // Everything before `first` has been searched to the end, and hides nothing.
    invariant search.is_last_scope(first)
      and not search.has_hidden_outer()
      and search.has_followed(index, first)
      and search.has_gone_out(index, first)
    invariant lookup == search.reached.key_at(first) and search.private_from <= first

    // Once the search has come to a scope around the importer, it stays in such scopes.
    invariant access.holds_at(index.facts, importer, lookup.place.scope)
    invariant search.sees_rightly(index, first)
    invariant access is :everything or every at in 0..first {
      at < search.private_from or not search.reached.key_at(at).is_lexical
    }

    decreases max_size - search.depth

    if access is :exports_only(_) { search.private_from = first + 1 }
    search.follow_imports(index, first)
    if not search.hits.is_empty() and inner_hides_outer(importer) { return search }

    proof lookup_is_within(index, search, first)
    parent = way_out(index, importer, lookup) else return search
    proof access_holds_further_out(index, importer, access, lookup.place.scope, parent.scope)
    access = access.further_out(index, parent.scope)
    first = search.go_out(first, parent, proof_only(index))
    lookup = search.reached.key_at(first)
  }
}

// Queues the lookup in the parent of the scope at `from`, and returns its position.
fn Search.go_out(edit self, from: Size, parent: Parent, index: ProofOnly<Index>) -> Size {
  proved require @is_sound(index) and @is_last_scope(from) and not @has_hidden_outer()
  proved require @has_followed(index, @reached.size) and @has_gone_out(index, from)
  proved require @is_in_order(@reached.size)
  proved require open_parent(index, @importer, @reached.key_at(from)) == parent
  claim @is_sound(index) and @start() == (old self).start()

  // This stands alone so that `stet add` can use it to see that the search ends.
  claim @depth == old @depth + 1
  claim result == old @reached.size and @keeps_lookups(old self, result)
  claim @reached.key_at(result) == enclosing((old @reached).key_at(from), parent)
  claim @is_last_scope(result) and not @has_hidden_outer()
  claim @has_followed(index, result) and @has_gone_out(index, result)
  claim @is_in_order(result)

  outer = Lookup {
    place: Place { ..@reached.key_at(from).place, scope: parent.scope },
    is_lexical: true,
  }

  proof parent_is_new(index, self, from, parent)
  if @reached.has(outer) { panic("the builder refuses a scope that's inside itself") }

  @depth += 1
  @reached[outer] = Arrival { from, fact: parent.fact, depth: @depth }
  @reached.size - 1
}

// Works through the queue, from `first` until it's empty.
fn Search.follow_imports(edit self, index: Index, first: Size) {
  proved require @is_sound(index) and @is_last_scope(first)
  proved require @has_followed(index, first) and @has_gone_out(index, first)
  proved require @starts_within(index) and @is_in_order(first)
  proved require @sees_private(first) == can_use_private(index, @importer, @reached.key_at(first))
  claim @is_in_order(@reached.size)
  claim @depth == old @depth
  claim @keeps_lookups(old self, first + 1)
  claim @is_sound(index) and @is_last_scope(first) and @start() == (old self).start()
  claim @has_followed(index, @reached.size) and @has_gone_out(index, first)

  // The others came by imports, so only the first lookup can see what's private.
  first_sees_private = @sees_private(first)
  var at = first
  while at < @reached.size {
    invariant first <= at <= @reached.size and @keeps_lookups(old self, first + 1)
    invariant @is_sound(index) and @is_last_scope(first) and @start() == (old self).start()
    invariant @has_followed(index, at) and @has_gone_out(index, first)

    // The queue stays breadth first, which is why each route is a shortest one.
    invariant @is_in_order(at)

    // This is the real bound.
    invariant @reached.size <= lookup_count(index) by { search_is_bounded(index, self) }
    decreases max_size - at

    proof lookup_is_within(index, self, at)
    lookup = @reached.key_at(at)
    links = links_at(index, @importer, lookup.place)

    // A search that fans out is spared growing its table a step at a time.
    if at == first and links.size > 2 { @reached.reserve(links.size + 16) }
    for i, link in links {
      invariant at < @reached.size and @reached.key_at(at) == lookup
      invariant @keeps_lookups(old self, first + 1)
      invariant @is_sound(index) and @is_last_scope(first) and @start() == (old self).start()
      invariant @has_followed(index, at) and @has_gone_out(index, first)
      invariant @is_in_order(at)
      invariant every j in 0..i { @has_followed_link(index, at, links[j]) }

      if sees(@importer, first_sees_private and at == first, link) {
        spec earlier = self
        @follow(at, link, proof_only(index))

        // Without this, the proof takes a long search, which each importer's `stet add` repeats.
        proof what_was_followed_stays_so(index, earlier, self, at)
      }
    }

    at += 1
  }
}

fn Search.follow(edit self, at: Size, link: Link, index: ProofOnly<Index>) {
  proved require @is_sound(index) and at < @reached.size and @depth_at(at) == @depth
  proved require open_links(index, @importer, @reached.key_at(at)).has(link)
    and can_use(index, @importer, @reached.key_at(at), link)
  proved require @is_in_order(at)
  claim @is_sound(index) and @extends(old self) and @has_followed_link(index, at, link)
  claim @is_in_order(at)

  lookup = @reached.key_at(at)
  place = match link.target {
    :import_all(scope) => Place { ..lookup.place, scope }
    :import_name(scope, name) => Place { ..lookup.place, scope, name }
    :declaration(declaration) => return @hits.push(Hit { declaration, at, fact: link.fact })
    :path_binding => return
  }

  next = Lookup { place, is_lexical: false }
  _ = @reached.position_or_insert(next, Arrival { from: at, fact: link.fact, depth: @depth })
}

// Most searches have just one hit, and then there's no need to make a list of winners.
pub fn Search.only_hit(self) -> Hit? {
  claim if result is some(hit) { @are_winners([hit]) }

  if @hits.size == 1 { @hits[0] } else { none }
}

// Returns the nearest hit of each declaration, in the order of the declarations.
pub fn Search.winners(self) -> List<Hit> {
  claim if @is_in_order(@reached.size) { @are_winners(result) }

  var winners = @hits.sorted_by(hit => hit.declaration)
  winners.dedup_by(hit => hit.declaration)
  winners
}

pub fn Search.has_hits(self) -> Bool { not @hits.is_empty() }

// A lookup went by its scope's bindings if it `is_bound`, and otherwise by the wildcards. `from` is
// the position of the one that led to it.
pub data Visit { lookup: Lookup, is_bound: Bool, from: Size? }

// Returns where the search looked. It would find more only if one of those lists of links grew.
pub fn Search.visits(self, index: Index) -> List<Visit> {
  claim every visit in result {
    if visit.from is some(from) { from < result.size }
  }

  @reached.map((lookup, arrival) => Visit {
    lookup,
    is_bound: bindings_at(index, @importer, lookup.place) is not none,
    from: arrival?.from,
  })
}

// Returns the facts that lead from the start to the scope of a hit.
pub fn Search.route(self, hit: Hit) -> List<Size> {
  require hit.at < @reached.size
  claim result == @facts_to(hit.at)

  var facts = List<Size>(), at = hit.at
  while @reached.value_at(at) is some(arrival) {
    invariant @facts_to(hit.at) == @facts_to(at) + facts.reversed()
    decreases at

    if arrival.from >= at { panic("a lookup is queued after the one that led to it") }
    facts.push(arrival.fact)
    at = arrival.from
  }

  facts.reverse()
  facts
}
