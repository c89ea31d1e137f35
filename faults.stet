// Lists the imports that a compiler would report where they're written.

part of scopegraph

pub data FaultyImport<Scope, Space, Name, Decl> {
  call: Import<Scope, Space, Name>,
  fault: Fault<Scope, Name, Decl>,
}

// The call on the Builder that gave an import. One that was given both ways is exported.
pub type Import<Scope, Space, Name> =
  | import_name(
    scope: Scope,
    namespace: Space,
    name: Name,
    source: Scope,
    source_name: Name,
    visibility: Visibility,
  )
  | import_all_by_path(scope: Scope, path: NamePath<Space, Name>, visibility: Visibility)
  | import_name_by_path(
    scope: Scope,
    namespace: Space,
    name: Name,
    path: NamePath<Space, Name>,
    source_name: Name,
    visibility: Visibility,
  )

pub type Fault<Scope, Name, Decl> =
  | bad_path(Stop<Scope, Name, Decl>)  // The first part that's ambiguous, unbound or owns no scope.
  | no_such_export(source: Scope, source_name: Name, clues: List<Clue<Scope, Name>>)

FaultyImport<Scope: Shown, Space, Name: Shown, Decl: Shown> is Shown {
  fn text(self) -> Text { "{@call}, but {@fault}" }
}

Import<Scope: Shown, Space, Name: Shown> is Shown {
  fn text(self) -> Text {
    match self {
      :import_name(scope, _, name, source, source_name, _) =>
        "{scope} imports {name} from {source}.{source_name}"
      :import_all_by_path(scope, path, _) =>
        "{scope} imports {dotted(path.map(part => "{part.name}"))}.*"
      :import_name_by_path(scope, _, name, path, source_name, _) => {
        "{scope} imports {name} from {dotted(path.map(part => "{part.name}"))}.{source_name}"
      }
    }
  }
}

Fault<Scope: Shown, Name: Shown, Decl: Shown> is Shown {
  fn text(self) -> Text {
    match self {
      :bad_path(stop) => "{stop}"
      :no_such_export(source, name, clues) => "{source} exports no {name}{clues_text(clues)}"
    }
  }
}

// Returns each faulty import once, in the order of the importing scopes, whether or not anything
// uses it. They're worked out on each call.
pub fn Graph.faulty_imports(self) -> List<FaultyImport<Scope, Space, Name, Decl>> {
  claim terminates
  claim never panics

  var faulty = List<(Size, FaultyImport<Scope, Space, Name, Decl>)>()
  for (place, link) in @index.direct_imports() {
    :import_name(at, source, source_name, visibility) =
      @facts[link.fact] else panic("a direct import comes from a call")
    fault = @export_fault(source, at.namespace, source_name) else continue
    call: Import<Scope, Space, Name> =
      :import_name(at.scope, at.namespace, at.name, source, source_name, visibility)
    faulty.push((place.scope, FaultyImport { call, fault }))
  }

  for by, given in @imports {
    fault = @path_fault(by) else continue
    faulty.push((given.scope, FaultyImport { call: @path_calls[given.call].as_import(), fault }))
  }

  faulty.sort_by(pair => pair.0)
  faulty.map(pair => pair.1)
}

fn Graph.path_fault(self, by: Size) -> Fault<Scope, Name, Decl>? {
  call = @path_calls[@imports[by].call]
  definitions = match take @follow(call.scope, call.path, aside: by) {
    :stopped(stop) => return :bad_path(stop)
    :defined(definitions) => definitions
  }

  last = definitions[definitions.size - 1].declaration
  source = @body_of(last)
    else return :bad_path(Stop { definitions, part: call.path.size, reason: :owns_no_scope(last) })

  binding = try call.binding
  @export_fault(source, binding.namespace, binding.source_name)
}

fn Graph.export_fault(
  self,
  source: Scope,
  namespace: Space,
  name: Name,
) -> Fault<Scope, Name, Decl>? {
  :unbound(clues) = @resolve_export(Reference { scope: source, namespace, name }) else return none
  :no_such_export(source, name, clues)
}

fn PathCall.as_import<Scope: Copy, Space: Copy, Name: Copy>(self) -> Import<Scope, Space, Name> {
  binding = @binding else return :import_all_by_path(@scope, @path, @visibility)
  :import_name_by_path(
    @scope, binding.namespace, binding.name, @path, binding.source_name, @visibility,
  )
}
