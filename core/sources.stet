// Finds the scopes that each import by path imports from, and adds those imports to the index.
//
// What a path leads to only grows as other imports gain sources, since inner doesn't hide outer and
// an ambiguity doesn't stop it. So following the paths until none finds more gives the same sources
// in any order, and none that could be found only through one another.
//
// The work goes in passes, until one finds nothing new. A pass is made of rounds. Its first round
// follows every import's path, and each later one just those that waiting.stet wakes.

part source_laws

import ./facts { Lookup, NumberedFact, Place, max_size }
import ./imports { PathImport, Source }
import ./index { Index }
import ./owning { Body }
import ./path_rules {
  are_sources, ends_at, fact_of, imports_from, is_founded, is_real, leads_to, misses_none, opens,
  part_lookup, path_bindings, sources_only_add, with_sources,
}
import ./rules { in_sight }
import ./search { Hit, Search, winners_are_right }
import ./waiting { Waiting }

// Returns the index of what was said and of what the imports act as, the sources in the order that
// their facts were added, and the number of the first of those facts.
//
// Code that handles the user's types comes in here, so this `require` is a plain one, as
// `Index.new`'s is. With a `proved` one, each importer's release would have to prove that code
// again, for its own types and orders.
pub fn index_with_sources(
  said: [NumberedFact],
  imports: [PathImport],
  scope_count: Size,
  name_count: Size,
) -> (Index, List<Source>, Size) {
  require imports.all(given => given.is_within(scope_count, name_count) and given.path.size > 0)

  var index = Index.new(said, scope_count, name_count)
  first_fact = bind_names(edit index, said, imports)
  sources = add_sources(edit index, first_fact, imports, proof_only(said))
  (index, sources, first_fact)
}

// The number of the first source's fact. Its range leaves room to number any list of sources.
type FirstFact = Int where 0 <= it <= max_size / 2

// Has each import by name bind its name, and returns how many facts there are then. This comes
// before any path is followed, since a later binding would hide what a path had gone through.
fn bind_names(edit index: Index, said: [NumberedFact], imports: [PathImport]) -> FirstFact {
  proved require index.facts == said and can_follow(index, imports)
  proved require index.sourced.is_empty() and every fact in said { fact.by() is none }
  claim index.facts == said + path_bindings(imports) and index.has_counts_of(old index)
  claim result == index.facts.size
  claim every by in index.sourced { by < imports.size }

  var count: Size = said.size
  for by, given in imports {
    invariant index.facts == said + path_bindings(imports[..by])
    invariant count == index.facts.size and count <= said.size + by
    invariant index.has_counts_of(old index) and every other in index.sourced { other < by }

    binding = given.binding else continue
    index.add(:path_binding(given.place(binding), given.is_exported, by), count)
    count += 1
  }

  count
}

fn add_sources(
  edit index: Index,
  first_fact: FirstFact,
  imports: [PathImport],
  said: ProofOnly<List<NumberedFact>>,
) -> List<Source> {
  proved require index.facts == said + path_bindings(imports) and first_fact == index.facts.size
  proved require can_follow(index, imports) and every fact in said { fact.by() is none }
  proved require every by in index.sourced { by < imports.size }
  claim index.facts == with_sources(said, imports, result) and index.has_counts_of(old index)
  claim every source in result { is_real(said, imports, source) }
  claim are_sources(said, imports, result)

  if imports.is_empty() { return [] }

  var found = Found { first_fact, sources: [], known: Set(), said }
  loop {
    // Each source so far was found by way of those before it.
    invariant found.is_sound(index, imports)
      and found.said == said
      and index.has_counts_of(old index)
    decreases max_size - found.sources.size

    count = found.sources.size
    found.run_pass(edit index, imports)
    if found.sources.size == count { break }
  }

  index.tidy()
  take found.sources
}

type Found {
  first_fact: FirstFact,
  sources: List<Source>,
  known: Set<(Size, Size)>,  // Each import and scope among the sources.
  said: ProofOnly<List<NumberedFact>>,
}

fn Found.add(edit self, edit index: Index, imports: [PathImport], source: Source) {
  proved require @is_filed(index, imports) and is_real(@said, imports, source)
  proved require not imports_from(@sources, source.by, source.body.scope)
  claim @is_filed(index, imports) and @said == old @said and index.has_counts_of(old index)
  claim @sources == old @sources + [source]

  fact = imports[source.by].fact_for(source.by, source.body.scope)
  index.add(fact, @first_fact + @sources.size)
  @sources.push(source)
  @known.add((source.by, source.body.scope))
}

// An import that has no source yet is tried again when another adds links where it looked, so the
// first pass finds most chains in whatever order they come. It's mainly ambiguous imports that gain
// more after that, and later passes go in the order of the first, so that they too get down a
// chain.
fn Found.run_pass(edit self, edit index: Index, imports: [PathImport]) {
  proved require @is_sound(index, imports)
  claim @is_sound(index, imports) and @said == old @said and index.has_counts_of(old index)
  claim @sources.size >= old @sources.size
  claim if @sources.size == old @sources.size {
    every by in 0..imports.size { misses_none(index.facts, imports[by], by, @sources) }
  }

  var due = starting_with(index.sourced, imports.size), waiting = Waiting.new()
  loop {
    // Until a source is found, this is the first round, which leaves no import out.
    invariant if @sources.size == old @sources.size {
      every by in 0..imports.size { due.has(by) }
    }

    decreases max_size - @sources.size

    count = @sources.size
    @run_round(edit index, imports, due, edit waiting)
    if @sources.size == count { return }
    due = waiting.wake(imports)
  }
}

// Returns the numbers below `count`, starting with these.
fn starting_with(first: Set<Size>, count: Size) -> List<Size> {
  proved require every by in first { by < count }
  claim (every by in result { by < count }) and every by in 0..count { result.has(by) }

  var numbers = first.keys()
  for by in 0..count {
    if not first.has(by) { numbers.push(by) }
  }

  numbers
}

// Follows the path of each import that's due, once.
fn Found.run_round(
  edit self,
  edit index: Index,
  imports: [PathImport],
  due: [Size],
  edit waiting: Waiting,
) {
  proved require @is_sound(index, imports) and waiting.is_within(imports.size)
  proved require every by in due { by < imports.size }
  claim @is_sound(index, imports) and @said == old @said and index.has_counts_of(old index)
  claim waiting.is_within(imports.size) and @sources.size >= old @sources.size
  claim if @sources.size == old @sources.size {
    every by in due { misses_none(index.facts, imports[by], by, @sources) }
  }

  for done, by in due {
    invariant if @sources.size == old @sources.size {
      every earlier in due[..done] {
        misses_none(index.facts, imports[earlier], earlier, @sources)
      }
    }

    (bodies, searches) = follow_one_path(index, imports[by], by)
    if bodies.is_empty() { waiting.add(index, by, searches) }
    if @add_bodies(edit index, imports, by, bodies) { waiting.note_gain(imports[by]) }
  }
}

// Makes these scopes sources of an import, and returns whether any was new.
fn Found.add_bodies(
  edit self,
  edit index: Index,
  imports: [PathImport],
  by: Size,
  bodies: [Body],
) -> Bool {
  proved require @is_sound(index, imports) and by < imports.size
  proved require every body in bodies {
    is_body(index.facts, body) and ends_at(index.facts, imports[by], by, body.scope)
  }

  claim @is_sound(index, imports) and @said == old @said and index.has_counts_of(old index)
  claim if result { @sources.size > old @sources.size } else { @sources == old @sources }
  claim every body in bodies { imports_from(@sources, by, body.scope) }

  count = @sources.size
  for done, body in bodies {
    invariant @is_sound(index, imports) and @said == old @said and index.has_counts_of(old index)
    invariant count <= @sources.size and @sources[..count] == old @sources
    invariant every earlier in bodies[..done] { imports_from(@sources, by, earlier.scope) }

    if @known.has((by, body.scope)) { continue }
    proof sources_only_add(@said, imports, @sources, count, by, body.scope)
    spec before = @sources
    @add(edit index, imports, Source { by, body })
    proof source_is_founded(@said, imports, before, Source { by, body })
  }

  @sources.size > count
}

// Returns the scopes that an import's path ends at, going on from every rival that owns one, and
// the searches that it made on the way.
fn follow_one_path(index: Index, given: PathImport, by: Size) -> (List<Body>, List<Search>) {
  spec facts = in_sight(index.facts, given.as_importer(by))

  proved require given.is_within(index.parents.size, index.name_count) and given.path.size > 0
  claim every body in result.0 { is_body(index.facts, body) }
  claim every scope: Size {
    ends_at(index.facts, given, by, scope) == has_body(result.0, scope)
  }

  var scopes: List<Size> = [given.start]
  var bodies = List<Body>(), searches = List<Search>()
  for done, part in given.path {
    invariant every body in bodies { is_body(index.facts, body) }
    invariant every scope in scopes { scope < index.parents.size }
    invariant every scope: Size { leads_to(facts, given, done, scope) == scopes.has(scope) }
    invariant every scope: Size { done == 0 or scopes.has(scope) == has_body(bodies, scope) }

    bodies.clear()
    for searched, scope in scopes {
      invariant every body in bodies { is_body(index.facts, body) }
      invariant every next: Size {
        has_body(bodies, next)
          == any i in 0..searched { opens(facts, part_lookup(scopes[i], part, done == 0), next) }
      }

      place = Place { scope, namespace: part.namespace, name: part.name }
      start = Lookup { place, is_lexical: done == 0 }
      search = Search.new(index, given.as_importer(by), start)
      bodies.append(bodies_found(index, search, proof_only(start)))
      searches.push(search)
    }

    scopes = bodies.map(body => body.scope)
    if scopes.size > 1 { scopes = Set.of(scopes).keys() }

    // Without these, the proof takes a long search.
    prove every next: Size { scopes.has(next) == has_body(bodies, next) }
    prove every next: Size {
      leads_to(facts, given, done + 1, next) == has_body(bodies, next)
    }
  }

  (bodies, searches)
}

// Returns the scopes that are owned by what a search found.
fn bodies_found(index: Index, search: Search, start: ProofOnly<Lookup>) -> List<Body> {
  proved require search.is_finished(index, start) and search.importer is not none
  claim every body in result { is_body(index.facts, body) }
  claim every scope: Size {
    has_body(result, scope) == opens(in_sight(index.facts, search.importer), start, scope)
  }

  hits = search.winners()
  proof winners_open(index, start, search, hits)
  hits.filter_map(hit => index.bodies.get(hit.declaration))
}
