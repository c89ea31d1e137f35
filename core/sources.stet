// Finds the scopes that each import by path imports from, and adds those imports to the index.
//
// What a path leads to only grows as other imports gain sources, since inner doesn't hide outer and
// an ambiguity doesn't stop it. So following the paths until none finds more gives the same sources
// in any order, and none that could be found only through one another.

import ./facts { Lookup, NumberedFact, Place }
import ./index { Index }
import ./owning { Body }
import ./search { Search, max_size }

pub data NumberedPart { namespace: Size, name: Size }
pub data NumberedBinding { namespace: Size, name: Size, source_name: Size }

NumberedPart is Ordered

// `call` is the position of a call that gave it. The import's own number, which facts and lookups
// know it by, is its position among the imports.
pub data PathImport {
  scope: Size,
  binding: NumberedBinding?,  // A wildcard has none.
  path: List<NumberedPart>,
  is_exported: Bool,
  call: Size,
}

// The import numbered `by` imports from this scope. Each import by name also has one with no scope,
// which binds its name.
pub data Source { by: Size, body: Body? }

pub fn Source.fact(self, imports: [PathImport]) -> NumberedFact {
  given = imports[@by]
  binding = given.binding else {
    body = @body else panic("a wildcard's source is a scope")
    return :import_all(given.scope, body.scope, given.is_exported, @by)
  }

  at = Place { scope: given.scope, namespace: binding.namespace, name: binding.name }
  body = @body else return :path_binding(at, given.is_exported, @by)
  :import_name(at, body.scope, binding.source_name, given.is_exported, @by)
}

// Tells imports apart, whatever their visibility. In each scope the wildcards come first.
fn PathImport.key(self) -> (Size, (Int, Int, Int), [NumberedPart]) {
  binding = @binding else return (@scope, (-1, -1, -1), @path)
  (@scope, (binding.namespace, binding.name, binding.source_name), @path)
}

// Sorts the imports and drops the repeats, which would find their sources through one another. The
// one that's kept is exported if any is.
pub fn tidy_imports(edit imports: List<PathImport>) {
  imports.sort_by(given => (given.key(), not given.is_exported))
  imports.dedup_by(given => given.key())
}

// Returns the sources in the order that their facts were added, after the index's `fact_count`.
pub fn add_sources(edit index: Index, fact_count: Size, imports: [PathImport]) -> List<Source> {
  var sources = List<Source>(), known = Set<(Size, Size)>()
  if imports.is_empty() { return sources }

  // All of the bindings come first, since one that came later would hide what a path had gone
  // through.
  for by, given in imports {
    if given.binding is none { continue }
    source = Source { by, body: none }
    index.add(source.fact(imports), fact_count + sources.size)
    sources.push(source)
  }

  loop {
    decreases max_size - sources.size

    count = sources.size
    for by, given in imports {
      for body in ends_of(index, given, by) {
        if not known.add((by, body.scope)) { continue }
        source = Source { by, body }
        index.add(source.fact(imports), fact_count + sources.size)
        sources.push(source)
      }
    }

    if sources.size == count { break }
  }

  index.tidy()
  sources
}

// Returns the scopes that an import's path ends at, going on from every rival that owns one.
fn ends_of(index: Index, given: PathImport, by: Size) -> List<Body> {
  var scopes: List<Size> = [given.scope], bodies = List<Body>()
  for done, part in given.path {
    bodies.clear()
    for scope in scopes {
      place = Place { scope, namespace: part.namespace, name: part.name }
      for hit in Search.new(index, Lookup { place, is_inside: done == 0, aside: by }).winners() {
        if index.bodies.get(hit.declaration) is some(body) { bodies.push(body) }
      }
    }

    scopes = Set.of(bodies.map(body => body.scope)).into_list()
  }

  bodies
}
