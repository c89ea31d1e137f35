// The imports whose sources are given as paths, with each value replaced by its number.

import ./facts { Importer, NumberedFact, Place }
import ./owning { Body }

pub data NumberedPart { namespace: Size, name: Size }
pub data NumberedBinding { namespace: Size, name: Size, source_name: Size }

NumberedPart is Ordered

// `call` is the position of a call that gave it. The import's own number, which facts and searches
// know it by, is its position among the imports.
pub data PathImport {
  scope: Size,
  start: Size,                // The scope that the path starts in.
  binding: NumberedBinding?,  // A wildcard has none.
  path: List<NumberedPart>,
  is_exported: Bool,
  call: Size,
}

// The import numbered `by` imports from this scope.
pub data Source { by: Size, body: Body }

pub fn PathImport.is_within(self, scope_count: Size, name_count: Size) -> Bool {
  @scope < scope_count
    and @start < scope_count
    and @path.all(part => part.name < name_count)
    and match @binding {
      some(binding) => binding.name < name_count and binding.source_name < name_count
      none => true
    }
}

// The two differ at most in their visibility.
pub spec fn PathImport.is_same(self, other: PathImport) -> Bool {
  @scope == other.scope
    and @start == other.start
    and @binding == other.binding
    and @path == other.path
}

// Each import that was given is there just once, and is exported if it was ever given that way.
pub spec fn has_just_imports(given: [PathImport], imports: [PathImport]) -> Bool {
  (every kept in imports { given.has(kept) })
    and (every one in given {
      any kept in imports {
        kept.is_same(one) and (kept.is_exported or not one.is_exported)
      }
    })
    and are_different(imports)
}

pub spec fn are_different(imports: [PathImport]) -> Bool {
  every j in 0..imports.size {
    every i in 0..j { not imports[i].is_same(imports[j]) }
  }
}

// Drops the repeats, which would find their sources through one another, and sorts the rest.
pub fn tidy_imports(imports: [PathImport]) -> List<PathImport> {
  claim has_just_imports(imports, result)

  var kept = Map<PathImport, Size>()  // The position of the repeat that's kept.
  for done, given in imports {
    invariant every plain, at in kept { at < imports.size and plain == imports[at].plain() }
    invariant every one in imports[..done] {
      kept.has(one.plain()) and (imports[kept[one.plain()]].is_exported or not one.is_exported)
    }

    edit at = kept.get_or_insert(given.plain(), done)
    if given.is_exported { at = done }
  }

  var different = kept.values().map(at => imports[at])
  prove has_just_imports(imports, different)
  different.sort_by(given => given.key())
  different
}

// What an import has in common with its repeats.
fn PathImport.plain(self) -> PathImport { PathImport { ..self, is_exported: false, call: 0 } }

// In each scope the wildcards come first.
fn PathImport.key(self) -> (Size, (Int, Int, Int), [NumberedPart], Size) {
  binding = @binding else return (@scope, (-1, -1, -1), @path, @start)
  (@scope, (binding.namespace, binding.name, binding.source_name), @path, @start)
}

pub fn PathImport.as_importer(self, by: Size) -> Importer { Importer { by, scope: @scope } }

// The name that an import by name binds.
pub fn PathImport.place(self, binding: NumberedBinding) -> Place {
  Place { scope: @scope, namespace: binding.namespace, name: binding.name }
}

// What the import numbered `by` acts as, once it has found this scope.
pub fn PathImport.fact_for(self, by: Size, source: Size) -> NumberedFact {
  binding = @binding else return :import_all(@scope, source, @is_exported, by)
  :import_name(@place(binding), source, binding.source_name, @is_exported, by)
}
