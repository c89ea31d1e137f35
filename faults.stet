// Lists the imports that a compiler would report where they're written.

part of scopegraph

pub data FaultyImport<Scope, Space, Name, Decl> {
  call: Import<Scope, Space, Name>,
  fault: Fault<Scope, Name, Decl>,
  start: Scope? = none,  // Where its path starts, if that isn't the importing scope.
}

// The call on the Builder that gave an import, apart from its start. One that was given both ways
// is exported.
pub type Import<Scope, Space, Name> =
  | import_name(
    scope: Scope,
    namespace: Space,
    name: Name,
    source: Scope,
    source_name: Name,
    visibility: Visibility,
  )
  | import_all_by_path(scope: Scope, path: NamePath<Space, Name>, visibility: Visibility)
  | import_name_by_path(
    scope: Scope,
    namespace: Space,
    name: Name,
    path: NamePath<Space, Name>,
    source_name: Name,
    visibility: Visibility,
  )

pub type Fault<Scope, Name, Decl> =
  | bad_path(Stop<Scope, Name, Decl>)  // The first part that's ambiguous, unbound or owns no scope.
  | no_such_export(source: Scope, source_name: Name, clues: List<Clue<Scope, Name>>)

FaultyImport<Scope: Shown, Space, Name: Shown, Decl: Shown> is Shown {
  fn text(self) -> Text {
    start = @start else return "{@call}, but {@fault}"
    "{@call} starting in {start}, but {@fault}"
  }
}

Import<Scope: Shown, Space, Name: Shown> is Shown {
  fn text(self) -> Text {
    match self {
      :import_name(scope, _, name, source, source_name, _) =>
        "{scope} imports {name} from {source}.{source_name}"
      :import_all_by_path(scope, path, _) =>
        "{scope} imports {dotted(path.map(part => "{part.name}"))}.*"
      :import_name_by_path(scope, _, name, path, source_name, _) => {
        "{scope} imports {name} from {dotted(path.map(part => "{part.name}"))}.{source_name}"
      }
    }
  }
}

Fault<Scope: Shown, Name: Shown, Decl: Shown> is Shown {
  fn text(self) -> Text {
    match self {
      :bad_path(stop) => "{stop}"
      :no_such_export(source, name, clues) => "{source} exports no {name}{clues_text(clues)}"
    }
  }
}

// Returns each faulty import once, in the order of the importing scopes, whether or not anything
// uses it. They're worked out on each call.
pub fn Graph.faulty_imports(self) -> List<FaultyImport<Scope, Space, Name, Decl>> {
  claim terminates
  claim never panics
  claim every faulty in result { @is_true_report(faulty) }
  claim every by in 0..@imports.size {
    @is_path_verdict(by, none) or any faulty in result { @reports_path(faulty, by) }
  }

  claim every at, links in @index.bindings {
    every link in links {
      if is_direct_import(link) {
        @is_direct_verdict(at, link, none)
          or any faulty in result { @reports_direct(faulty, at, link) }
      }
    }
  }

  var listed = @faulty_direct_imports() + @faulty_path_imports()
  listed.sort_by(entry => entry.scope)
  listed.map(entry => entry.faulty)
}

// `scope` is the number of the importing scope.
data Entry<Scope, Space, Name, Decl> { scope: Size, faulty: FaultyImport<Scope, Space, Name, Decl> }

fn Graph.faulty_direct_imports(self) -> List<Entry<Scope, Space, Name, Decl>> {
  claim every entry in result { @is_true_report(entry.faulty) }
  claim every at, links in @index.bindings {
    every link in links {
      if is_direct_import(link) {
        @is_direct_verdict(at, link, none)
          or any entry in result { @reports_direct(entry.faulty, at, link) }
      }
    }
  }

  var listed = List<Entry<Scope, Space, Name, Decl>>()
  imports = @index.direct_imports()
  for done, (at, link) in imports {
    invariant every (place, earlier) in imports[..done] {
      @is_direct_verdict(place, earlier, none)
        or any entry in listed { @reports_direct(entry.faulty, place, earlier) }
    }

    faulty = @direct_fault(at, link) else continue
    listed.push(Entry { scope: at.scope, faulty })
  }

  listed
}

fn Graph.direct_fault(self, place: Place, link: Link) -> FaultyImport<Scope, Space, Name, Decl>? {
  proved require is_direct_import(link) and is_binding(@index.facts, place, link)
  claim match result {
    some(faulty) => @reports_direct(faulty, place, link)
    none => @is_direct_verdict(place, link, none)
  }

  :import_name(at, source, source_name, visibility) =
    @facts[link.fact] else panic("a direct import comes from a call")
  fault = try @export_fault(source, at.namespace, source_name)
  FaultyImport {
    call: :import_name(at.scope, at.namespace, at.name, source, source_name, visibility),
    fault,
  }
}

fn Graph.faulty_path_imports(self) -> List<Entry<Scope, Space, Name, Decl>> {
  claim every entry in result { @is_true_report(entry.faulty) }
  claim every by in 0..@imports.size {
    @is_path_verdict(by, none) or any entry in result { @reports_path(entry.faulty, by) }
  }

  var listed = List<Entry<Scope, Space, Name, Decl>>()
  for by, given in @imports {
    fault = @path_fault(by) else continue
    call = @path_calls[given.call]
    start = if given.start == given.scope { none } else { call.start }
    faulty = FaultyImport { call: call.as_import(), fault, start }
    prove @reports_path(faulty, by)
    listed.push(Entry { scope: given.scope, faulty })
  }

  listed
}

fn Graph.path_fault(self, by: Size) -> Fault<Scope, Name, Decl>? {
  proved require by < @imports.size
  claim @is_path_verdict(by, result)

  call = @path_call(by)
  definitions = match take @follow(
    call.start else call.scope,
    call.path,
    importer: @imports[by].as_importer(by),
  ) {
    :stopped(stop) => return :bad_path(stop)
    :defined(definitions) => definitions
  }

  last = definitions[definitions.size - 1].declaration
  source = @body_of(last)
    else return :bad_path(Stop { definitions, part: call.path.size, reason: :owns_no_scope(last) })

  spec number = @numbering.scopes.number(source)
  proof faultless_path_has_one_end(
    @index.facts,
    @imports[by],
    by,
    @numbering.of_definitions(definitions),
    number,
  )
  prove every scope: Size { imports_from(@sources, by, scope) == (scope == number) } by {
    sources_are_ends(@numbering.of_facts(@facts), @imports, @sources, by, scope)
  }

  prove @is_only_source(by, number)
  binding = try call.binding
  @export_fault(source, binding.namespace, binding.source_name)
}

fn Graph.export_fault(
  self,
  source: Scope,
  namespace: Space,
  name: Name,
) -> Fault<Scope, Name, Decl>? {
  claim @is_export_verdict(
    @numbering.of_place(Reference { scope: source, namespace, name }),
    result,
  )

  reference = Reference { scope: source, namespace, name }
  answer = @resolve_export(reference)
  :unbound(clues) = answer else {
    // Naming the definition makes the proof quick.
    spec start = Lookup { place: @numbering.of_place(reference), is_lexical: false }
    proof definition_is_something(in_sight(@index.facts, none), start, @numbering.of_answer(answer))
    return none
  }

  :no_such_export(source, name, clues)
}

fn PathCall.as_import<Scope: Copy, Space: Copy, Name: Copy>(self) -> Import<Scope, Space, Name> {
  binding = @binding else return :import_all_by_path(@scope, @path, @visibility)
  :import_name_by_path(
    @scope, binding.namespace, binding.name, @path, binding.source_name, @visibility,
  )
}
