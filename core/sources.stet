// Finds the scopes that each import by path imports from, and adds those imports to the index.
//
// What a path leads to only grows as other imports gain sources, since inner doesn't hide outer and
// an ambiguity doesn't stop it. So following the paths until none finds more gives the same sources
// in any order, and none that could be found only through one another.

import ./facts { Lookup, NumberedFact, Place }
import ./index { Index, Shelf }
import ./owning { Body }
import ./search { Search, max_size }

pub data NumberedPart { namespace: Size, name: Size }
pub data NumberedBinding { namespace: Size, name: Size, source_name: Size }

NumberedPart is Ordered

// `call` is the position of a call that gave it. The import's own number, which facts and lookups
// know it by, is its position among the imports.
pub data PathImport {
  scope: Size,
  binding: NumberedBinding?,  // A wildcard has none.
  path: List<NumberedPart>,
  is_exported: Bool,
  call: Size,
}

// The import numbered `by` imports from this scope. Each import by name also has one with no scope,
// which binds its name.
pub data Source { by: Size, body: Body? }

pub fn Source.fact(self, imports: [PathImport]) -> NumberedFact {
  given = imports[@by]
  binding = given.binding else {
    body = @body else panic("a wildcard's source is a scope")
    return :import_all(given.scope, body.scope, given.is_exported, @by)
  }

  at = Place { scope: given.scope, namespace: binding.namespace, name: binding.name }
  body = @body else return :path_binding(at, given.is_exported, @by)
  :import_name(at, body.scope, binding.source_name, given.is_exported, @by)
}

// Tells imports apart, whatever their visibility. In each scope the wildcards come first.
fn PathImport.key(self) -> (Size, (Int, Int, Int), [NumberedPart]) {
  binding = @binding else return (@scope, (-1, -1, -1), @path)
  (@scope, (binding.namespace, binding.name, binding.source_name), @path)
}

// Sorts the imports and drops the repeats, which would find their sources through one another. The
// one that's kept is exported if any is.
pub fn tidy_imports(edit imports: List<PathImport>) {
  imports.sort_by(given => (given.key(), not given.is_exported))
  imports.dedup_by(given => given.key())
}

// Returns the sources in the order that their facts were added, after the index's `fact_count`.
pub fn add_sources(edit index: Index, fact_count: Size, imports: [PathImport]) -> List<Source> {
  if imports.is_empty() { return [] }

  // All of the bindings come first, since a later one would hide what a path had gone through.
  var found = Found { fact_count, sources: [], scopes: Map() }
  for by, given in imports {
    if given.binding is not none { found.add(edit index, imports, Source { by, body: none }) }
  }

  loop {
    decreases max_size - found.sources.size

    count = found.sources.size
    found.follow_every_path(edit index, imports)
    if found.sources.size == count { break }
  }

  index.tidy()
  take found.sources
}

type Found {
  fact_count: Size,
  sources: List<Source>,
  scopes: Map<Size, Set<Size>>,  // Each import's sources, from the import that found one first.
}

fn Found.add(edit self, edit index: Index, imports: [PathImport], source: Source) {
  index.add(source.fact(imports), @fact_count + @sources.size)
  @sources.push(source)
}

// One pass. An import that has no source yet is tried again when another adds links where it
// looked, so the first pass finds a chain in whatever order it comes. Only an ambiguous import
// gains more after that, and later passes go in the order of the first, so that they too get down a
// chain.
//
// If the others waited as well, a web of re-exports would take the square of its size in memory.
fn Found.follow_every_path(edit self, edit index: Index, imports: [PathImport]) {
  var queue = Deque.of(@scopes.keys()), is_queued = List.filled(imports.size, true)
  for by in 0..imports.size {
    if not @scopes.has(by) { queue.push_back(by) }
  }

  var waiting = Map<Shelf, Set<Size>>()
  while queue.pop_front() is some(by) {
    decreases (max_size - @sources.size, queue.size)

    is_queued[by] = false
    (bodies, shelves) = follow_path(index, imports[by], by)
    if bodies.is_empty() {
      for shelf in shelves { waiting.get_or_insert(shelf, Set()).add(by) }
    }

    for body in bodies {
      if not @scopes.get_or_insert(by, Set()).add(body.scope) { continue }
      @add(edit index, imports, Source { by, body })
      for other in waiting.swap_remove(imports[by].shelf()) else continue {
        if not replace(edit is_queued[other], true) { queue.push_back(other) }
      }
    }
  }
}

fn PathImport.shelf(self) -> Shelf {
  binding = @binding else return :wildcards(@scope)
  :bindings(Place { scope: @scope, namespace: binding.namespace, name: binding.name })
}

// Returns the scopes that an import's path ends at, going on from every rival that owns one, and
// the shelves that it looked at on the way.
fn follow_path(index: Index, given: PathImport, by: Size) -> (List<Body>, List<Shelf>) {
  var scopes: List<Size> = [given.scope], bodies = List<Body>(), shelves = List<Shelf>()
  for done, part in given.path {
    bodies.clear()
    for scope in scopes {
      place = Place { scope, namespace: part.namespace, name: part.name }
      search = Search.new(index, by, Lookup { place, is_inside: done == 0 })
      for hit in search.winners() {
        if index.bodies.get(hit.declaration) is some(body) { bodies.push(body) }
      }

      search.list_shelves(index, edit shelves)
    }

    scopes = Set.of(bodies.map(body => body.scope)).into_list()
  }

  (bodies, shelves)
}
