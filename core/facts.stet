// What the user said about the scopes, with each value replaced by its number.

pub data Place { scope: Size, namespace: Size, name: Size }

// A name that's being looked for. From inside its scope everything shows, and from an importer only
// what's exported.
pub data Lookup { place: Place, is_inside: Bool }

pub type NumberedFact =
  | nesting(inner: Size, outer: Size)
  | owning(declaration: Size, scope: Size)
  | declaration(at: Place, declaration: Size, is_exported: Bool)
  | import_all(scope: Size, source: Size, is_exported: Bool)
  | import_name(at: Place, source: Size, source_name: Size, is_exported: Bool)

// Every scope and name that the fact mentions is among the first so many.
pub fn NumberedFact.is_within(self, scope_count: Size, name_count: Size) -> Bool {
  match self {
    :nesting(scope, other) | :import_all(scope, other, _) => {
      scope < scope_count and other < scope_count
    }
    :owning(_, scope) => scope < scope_count
    :declaration(at, _, _) => at.scope < scope_count and at.name < name_count
    :import_name(at, source, name, _) => {
      at.scope < scope_count and at.name < name_count and source < scope_count and name < name_count
    }
  }
}

// The name that the fact binds, by declaring it or importing it by name.
pub spec fn NumberedFact.bound_place(self) -> Place? {
  match self {
    :declaration(at, _, _) | :import_name(at, _, _, _) => at
    :nesting(_, _) | :owning(_, _) | :import_all(_, _, _) => none
  }
}

// The same binding, but exported.
pub spec fn NumberedFact.as_exported(self) -> NumberedFact {
  match self {
    :declaration(at, declaration, _) => :declaration(at, declaration, true)
    :import_name(at, source, name, _) => :import_name(at, source, name, true)
    :nesting(_, _) | :owning(_, _) | :import_all(_, _, _) => self
  }
}

// The scope that the fact is about.
pub spec fn NumberedFact.scope(self) -> Size {
  match self {
    :nesting(scope, _) | :owning(_, scope) | :import_all(scope, _, _) => scope
    :declaration(at, _, _) | :import_name(at, _, _, _) => at.scope
  }
}
