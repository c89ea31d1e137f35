// The words in which paths and the list of faulty imports make their claims, so that
// core/path_rules.stet can judge them. None of this is compiled.

part of scopegraph

spec fn Numbering.knows_call(self, call: PathCall<Scope, Space, Name>) -> Bool {
  @scopes.knows(call.scope)
    and (if call.start is some(start) { @scopes.knows(start) })
    and (every part in call.path {
      @namespaces.knows(part.namespace) and @names.knows(part.name)
    })
    and if call.binding is some(binding) {
      @namespaces.knows(binding.namespace)
        and @names.knows(binding.name)
        and @names.knows(binding.source_name)
    }
}

spec fn is_call_listed<Scope, Space, Name>(
  call: PathCall<Scope, Space, Name>,
  scopes: [Scope],
  namespaces: [Space],
  names: [Name],
) -> Bool {
  lists(scopes, call.scope)
    and (if call.start is some(start) { lists(scopes, start) })
    and (every part in call.path {
      lists(namespaces, part.namespace) and lists(names, part.name)
    })
    and if call.binding is some(binding) {
      lists(namespaces, binding.namespace)
        and lists(names, binding.name)
        and lists(names, binding.source_name)
    }
}

spec fn Numbering.of_path(self, path: [Part<Space, Name>]) -> [NumberedPart] {
  path.map(part => NumberedPart {
    namespace: @namespaces.number(part.namespace),
    name: @names.number(part.name),
  })
}

spec fn Numbering.of_binding(self, binding: Binding<Space, Name>?) -> NumberedBinding? {
  given = try binding
  NumberedBinding {
    namespace: @namespaces.number(given.namespace),
    name: @names.number(given.name),
    source_name: @names.number(given.source_name),
  }
}

// The import says what the call does, whatever their visibilities.
spec fn Numbering.is_call(self, given: PathImport, call: PathCall<Scope, Space, Name>) -> Bool {
  given.scope == @scopes.number(call.scope)
    and given.start == @scopes.number(call.start else call.scope)
    and given.binding == @of_binding(call.binding)
    and given.path == @of_path(call.path)
}

spec fn Numbering.comes_from(
  self,
  given: PathImport,
  calls: [PathCall<Scope, Space, Name>],
) -> Bool {
  given.call < calls.size
    and @is_call(given, calls[given.call])
    and given.is_exported == (calls[given.call].visibility == :exported)
}

// Each import comes from a call, and each call has just one, which is exported if the call is.
spec fn Numbering.has_just_calls(
  self,
  imports: [PathImport],
  calls: [PathCall<Scope, Space, Name>],
) -> Bool {
  (every given in imports { @comes_from(given, calls) })
    and (every call in calls {
      any given in imports {
        @is_call(given, call) and (given.is_exported or call.visibility == :private)
      }
    })
    and are_different(imports)
}

spec fn Numbering.of_definitions(self, definitions: [Definition<Scope, Name, Decl>]) -> [Meaning] {
  definitions.map(found => @of_definition(found))
}

spec fn Numbering.of_answer(self, answer: Answer<Scope, Name, Decl>) -> [Meaning] {
  match answer {
    :defined(found) => [@of_definition(found)]
    :ambiguous(rivals) => @of_definitions(rivals)
    :unbound(_) => []
  }
}

// The answer is what the rules make of a path, which is a reference's if `importer` is none.
spec fn Graph.is_right_path(
  self,
  start: Size,
  path: [NumberedPart],
  importer: Importer?,
  answer: PathAnswer<Scope, Name, Decl>,
) -> Bool {
  match answer {
    :defined(definitions) => {
      definitions.size == path.size
        and defines_parts(
          @index.facts,
          importer,
          start,
          path,
          @numbering.of_definitions(definitions),
        )
    }
    :stopped(stop) => {
      @is_right_stop(start, path, importer, stop)
        and (stop.part < path.size or stop.reason is not :owns_no_scope(_))
    }
  }
}

// The parts before the stop are defined, and the reason is true of the part that it names.
spec fn Graph.is_right_stop(
  self,
  start: Size,
  path: [NumberedPart],
  importer: Importer?,
  stop: Stop<Scope, Name, Decl>,
) -> Bool {
  found = @numbering.of_definitions(stop.definitions)
  if not (1 <= stop.part <= path.size
      and defines_parts(@index.facts, importer, start, path, found)) {
    return false
  }

  at = stop.part - 1
  answer: Answer<Scope, Name, Decl> = match stop.reason {
    :ambiguous(rivals) => :ambiguous(rivals)
    :unbound(clues) => :unbound(clues)
    :owns_no_scope(declaration) => {
      return found.size == stop.part
        and found[at].declaration == @numbering.declarations.number(declaration)
        and every scope: Size { not @index.facts.has(:owning(found[at].declaration, scope)) }
    }
  }

  found.size == at and any scope: Size {
    is_scope_of_part(@index.facts, start, found, at, scope)
      and @answers(part_lookup(scope, path[at], at == 0), importer, answer)
  }
}

// There's a fault just if the scope exports nothing under the name.
spec fn Graph.is_export_verdict(self, at: Place, fault: Fault<Scope, Name, Decl>?) -> Bool {
  start = Lookup { place: at, is_lexical: false }
  match fault {
    none => not is_answer(@index.facts, none, start, [])
    some(:no_such_export(source, name, clues)) => {
      @numbering.place_in(at.namespace, source, name) == at
        and @answers(start, none, :unbound(clues))
    }
    some(:bad_path(_)) => false
  }
}

// Either the path stops for the reason that's given, or the import imports from just the scope that
// its path leads to as a reference, that import aside.
spec fn Graph.is_path_verdict(self, by: Size, fault: Fault<Scope, Name, Decl>?) -> Bool {
  opaque
  given = @imports.get(by) else return false
  if fault is some(:bad_path(stop)) {
    return @is_right_stop(given.start, given.path, given.as_importer(by), stop)
  }

  any source: Size {
    @is_only_source(by, source) and @is_name_verdict(given.binding, source, fault)
  }
}

spec fn Graph.is_only_source(self, by: Size, source: Size) -> Bool {
  by < @imports.size
    and leads_as_reference(@index.facts, @imports[by], by, source)
    and every scope: Size { imports_from(@sources, by, scope) == (scope == source) }
}

spec fn Graph.is_name_verdict(
  self,
  binding: NumberedBinding?,
  source: Size,
  fault: Fault<Scope, Name, Decl>?,
) -> Bool {
  named = binding else return fault is none
  @is_export_verdict(
    Place { scope: source, namespace: named.namespace, name: named.source_name },
    fault,
  )
}

// The entry names the import by path that's numbered `by`, and has its fault. It has the start just
// if that's another scope.
spec fn Graph.reports_path(self, faulty: FaultyImport<Scope, Space, Name, Decl>, by: Size) -> Bool {
  given = @imports.get(by) else return false
  said = @path_calls.get(given.call) else return false
  call: PathCall<Scope, Space, Name> = match faulty.call {
    :import_name(_, _, _, _, _, _) => return false
    :import_all_by_path(scope, path, visibility) => PathCall {
      scope,
      start: said.start,
      binding: none,
      path,
      visibility,
    }
    :import_name_by_path(scope, namespace, name, path, source_name, visibility) => {
      PathCall {
        scope,
        start: said.start,
        binding: Binding { namespace, name, source_name },
        path,
        visibility,
      }
    }
  }

  identical(call, said)
    and (if given.start == given.scope {
      faulty.start is none
    } else {
      identical(faulty.start, said.start)
    })
    and @is_path_verdict(by, faulty.fault)
}

// The entry names this import of a name straight from a scope, and has its fault.
spec fn Graph.reports_direct(
  self,
  faulty: FaultyImport<Scope, Space, Name, Decl>,
  at: Place,
  link: Link,
) -> Bool {
  faulty.call is :import_name(scope, namespace, name, source, source_name, visibility)
    and @numbering.of_place(Reference { scope, namespace, name }) == at
    and link.target
      == :import_name(@numbering.scopes.number(source), @numbering.names.number(source_name))
    and link.is_exported == (visibility == :exported)
    and faulty.start is none
    and @is_direct_verdict(at, link, faulty.fault)
}

spec fn Graph.is_direct_verdict(
  self,
  at: Place,
  link: Link,
  fault: Fault<Scope, Name, Decl>?,
) -> Bool {
  opaque
  link.target is :import_name(scope, name)
    and @is_export_verdict(Place { ..at, scope, name }, fault)
}

// The entry names an import that the builder was given, and has its fault.
spec fn Graph.is_true_report(self, faulty: FaultyImport<Scope, Space, Name, Decl>) -> Bool {
  (any by in 0..@imports.size { @reports_path(faulty, by) }) or any at, links in @index.bindings {
    any link in links { is_direct_import(link) and @reports_direct(faulty, at, link) }
  }
}
