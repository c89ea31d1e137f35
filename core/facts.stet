// What the user said about the scopes, with each value replaced by its number.

pub data Place { scope: Size, namespace: Size, name: Size }

pub type NumberedFact =
  | nesting(inner: Size, outer: Size)
  | declaration(at: Place, declaration: Size, is_exported: Bool)
  | import_all(scope: Size, source: Size, is_exported: Bool)
  | import_name(at: Place, source: Size, source_name: Size, is_exported: Bool)
