// What the user said about the scopes, with each value replaced by its number.

// No list is longer. Loops count down from this, since `stet add` can follow that without our
// claims, and would otherwise warn that they may not end. bounds.stet has how far a search really
// goes.
internal const max_size = 1 << 56

pub data Place { scope: Size, namespace: Size, name: Size }

// A name that's being looked for. A lookup `is_lexical` until its route takes an import, and only
// until then can it go out to a parent or use what's private. An import's path may be refused
// what's private even then.
pub data Lookup { place: Place, is_lexical: Bool }

// The import whose path a search is following: its number, and the importing scope. A reference's
// search has none. Having one changes a search in three ways:
// - That import is left out.
// - What's private shows only in the importing scope and those that it's nested in.
// - Inner doesn't hide outer.
pub data Importer { by: Size, scope: Size }

// `by` is none for what the user said, and otherwise the import by path that the fact came of.
pub type NumberedFact =
  | nesting(inner: Size, outer: Size)
  | owning(declaration: Size, scope: Size)
  | declaration(at: Place, declaration: Size, is_exported: Bool)
  | import_all(scope: Size, source: Size, is_exported: Bool, by: Size?)
  | import_name(at: Place, source: Size, source_name: Size, is_exported: Bool, by: Size?)
  // An import by name and path binds its name, whether or not it finds a source.
  | path_binding(at: Place, is_exported: Bool, by: Size)
  // How rules.stet sees a private binding that an importer may not use. No index holds one.
  | hidden_binding(at: Place)

// An index can hold the fact, and every scope and name that it mentions is among the first so many.
pub fn NumberedFact.is_within(self, scope_count: Size, name_count: Size) -> Bool {
  match self {
    :nesting(scope, other) | :import_all(scope, other, _, _) => {
      scope < scope_count and other < scope_count
    }
    :owning(_, scope) => scope < scope_count
    :declaration(at, _, _) | :path_binding(at, _, _) =>
      at.scope < scope_count and at.name < name_count
    :import_name(at, source, name, _, _) => {
      at.scope < scope_count and at.name < name_count and source < scope_count and name < name_count
    }
    :hidden_binding(_) => false
  }
}

// The name that the fact binds, by declaring it or importing it by name.
pub spec fn NumberedFact.bound_place(self) -> Place? {
  match self {
    :declaration(at, _, _) | :import_name(at, _, _, _, _) | :path_binding(at, _, _) => at
    :hidden_binding(at) => at
    :nesting(_, _) | :owning(_, _) | :import_all(_, _, _, _) => none
  }
}

pub spec fn NumberedFact.is_in_namespaces(self, count: Size) -> Bool {
  if @bound_place() is some(at) { at.namespace < count }
}

// The same binding or import, but exported.
pub spec fn NumberedFact.as_exported(self) -> NumberedFact {
  match self {
    :declaration(at, declaration, _) => :declaration(at, declaration, true)
    :import_name(at, source, name, _, by) => :import_name(at, source, name, true, by)
    :path_binding(at, _, by) => :path_binding(at, true, by)
    :import_all(scope, source, _, by) => :import_all(scope, source, true, by)
    :nesting(_, _) | :owning(_, _) | :hidden_binding(_) => self
  }
}

// The scope that the fact is about.
pub spec fn NumberedFact.scope(self) -> Size {
  match self {
    :nesting(scope, _) | :owning(_, scope) | :import_all(scope, _, _, _) => scope
    :declaration(at, _, _) | :import_name(at, _, _, _, _) | :path_binding(at, _, _) => at.scope
    :hidden_binding(at) => at.scope
  }
}

pub fn NumberedFact.by(self) -> Size? {
  match self {
    :import_all(_, _, _, by) | :import_name(_, _, _, _, by) => by
    :path_binding(_, _, by) => by
    :nesting(_, _) | :owning(_, _) | :declaration(_, _, _) | :hidden_binding(_) => none
  }
}

// The import by path that this fact gives a source.
pub fn NumberedFact.source_for(self) -> Size? {
  if self is :path_binding(_, _, _) { none } else { @by() }
}

// The same import, as if the user had given its source as a scope.
pub spec fn NumberedFact.as_direct(self) -> NumberedFact {
  match self {
    :import_all(scope, source, is_exported, _) => :import_all(scope, source, is_exported, none)
    :import_name(at, source, name, is_exported, _) =>
      :import_name(at, source, name, is_exported, none)
    :nesting(_, _) | :owning(_, _) | :declaration(_, _, _) | :path_binding(_, _, _) => self
    :hidden_binding(_) => self
  }
}
