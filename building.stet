// Collects what the user says about the scopes, and turns it into an Index that doesn't depend on
// the order in which it was said.

part of scopegraph

// Answers quote these, and not the rankings, so that they show each value as it was spelled there.
type Fact<Scope, Space, Name, Decl> =
  | nesting(inner: Scope, outer: Scope)
  | owning(declaration: Decl, scope: Scope)
  | declaration(at: Reference<Scope, Space, Name>, declaration: Decl, visibility: Visibility)
  | import_all(scope: Scope, source: Scope, visibility: Visibility)
  | import_name(
    at: Reference<Scope, Space, Name>,
    source: Scope,
    source_name: Name,
    visibility: Visibility,
  )

// An import whose source is given as a path.
data PathCall<Scope, Space, Name> {
  scope: Scope,
  start: Scope?,                   // With none, the path starts in `scope`.
  binding: Binding<Space, Name>?,  // A wildcard has none.
  path: NamePath<Space, Name>,
  visibility: Visibility,
}

data Binding<Space, Name> { namespace: Space, name: Name, source_name: Name }

// Calls can come in any order, and saying a thing twice changes nothing. A scope needs no
// introduction: any value of your Scope type is one.
pub type Builder<Scope: Owned + Copy, Space: Owned + Copy, Name: Owned + Copy, Decl: Owned + Copy> {
  orders: Orders<Scope, Space, Name, Decl>,
  facts: List<Fact<Scope, Space, Name, Decl>>,
  path_calls: List<PathCall<Scope, Space, Name>>,
}

pub type BuildError<Scope> =
  | two_parents(Scope)
  | nested_in_itself(Scope)
  | owns_two_scopes(Scope, Scope)  // One declaration owns both of these.
  | order_not_strict               // One of the Orders contradicted itself, as `<=` does.

BuildError<Scope: Shown> is Shown {
  fn text(self) -> Text {
    match self {
      :two_parents(scope) => "the scope {scope} is nested in two different scopes"
      :nested_in_itself(scope) => "the scope {scope} is nested in itself"
      :owns_two_scopes(first, second) => "one declaration owns both {first} and {second}"
      :order_not_strict =>
        "an order contradicts itself, so it may be using <= for <, or comparing a NaN"
    }
  }
}

pub fn Builder.new(
  take orders: Orders<Scope, Space, Name, Decl>,
) -> Builder<Scope, Space, Name, Decl> {
  claim identical(result.orders, orders)
    and result.facts.is_empty()
    and result.path_calls.is_empty()

  Builder { orders, facts: [], path_calls: [] }
}

// Puts one scope inside another, so that it sees all that the outer one sees.
pub fn Builder.nest(edit self, take inner: Scope, take outer: Scope) {
  claim @has_added(old self, :nesting(inner, outer))

  @facts.push(:nesting(inner, outer))
}

pub fn Builder.declare(
  edit self,
  take scope: Scope,
  take namespace: Space,
  take name: Name,
  take declaration: Decl,
  visibility: Visibility,
) {
  claim @has_added(
    old self,
    :declaration(Reference { scope, namespace, name }, declaration, visibility),
  )

  @facts.push(:declaration(Reference { scope, namespace, name }, declaration, visibility))
}

// Says that a declaration owns a scope, as a module owns its body, so that a path can go on from it
// into that scope's exports. This doesn't nest the scope.
pub fn Builder.own(edit self, take declaration: Decl, take scope: Scope) {
  claim @has_added(old self, :owning(declaration, scope))

  @facts.push(:owning(declaration, scope))
}

// Offers `scope` everything that `source` exports, in every namespace: a wildcard import.
pub fn Builder.import_all(
  edit self,
  take scope: Scope,
  take source: Scope,
  visibility: Visibility,
) {
  claim @has_added(old self, :import_all(scope, source, visibility))

  @facts.push(:import_all(scope, source, visibility))
}

// Binds `name` in `scope` to whatever `source` exports as `source_name`, in the one namespace. It
// shadows just as a declaration does, even if `source` exports no such thing.
pub fn Builder.import_name(
  edit self,
  take scope: Scope,
  take namespace: Space,
  take name: Name,
  take source: Scope,
  take source_name: Name,
  visibility: Visibility,
) {
  claim @has_added(
    old self,
    :import_name(Reference { scope, namespace, name }, source, source_name, visibility),
  )

  @facts.push(:import_name(Reference { scope, namespace, name }, source, source_name, visibility))
}

// A wildcard import of the scope that a path's last part owns. The path starts in `start`, or
// else in `scope`, and may rely on any other import. It can use what's private only in `scope` and
// the scopes that it's nested in.
pub fn Builder.import_all_by_path(
  edit self,
  take scope: Scope,
  take path: NamePath<Space, Name>,
  visibility: Visibility,
  take start: Scope? = none,
) {
  claim @has_added_path(old self, PathCall { scope, start, binding: none, path, visibility })

  @path_calls.push(PathCall { scope, start, binding: none, path, visibility })
}

// An import by name from the scope that a path's last part owns. It shadows even if the path ends
// at no scope, but not while its own path is followed, so `time` can be imported from the path
// `time`. The path is followed as it is for `import_all_by_path`.
pub fn Builder.import_name_by_path(
  edit self,
  take scope: Scope,
  take namespace: Space,
  take name: Name,
  take path: NamePath<Space, Name>,
  take source_name: Name,
  visibility: Visibility,
  take start: Scope? = none,
) {
  claim @has_added_path(old self, PathCall {
    scope,
    start,
    binding: Binding { namespace, name, source_name },
    path,
    visibility,
  })

  @path_calls.push(PathCall {
    scope,
    start,
    binding: Binding { namespace, name, source_name },
    path,
    visibility,
  })
}

// Fails if the nesting isn't a set of trees, a declaration owns two scopes, or an order is seen to
// contradict itself. Under consistent orders, the failure doesn't depend on the order of the calls.
pub fn Builder.build(take self) -> Graph<Scope, Space, Name, Decl> fails BuildError<Scope> {
  claim terminates
  claim never panics
  claim if succeeds {
    identical(result.facts, @facts) and identical(result.path_calls, @path_calls)
  }

  claim if succeeds and @orders.are_consistent() { result.numbering.follows(@orders) }
  claim if @orders.are_consistent() and fails error { @has_fault(@rank(), error) }

  numbering = @rank() catch NotStrict(_) { fail :order_not_strict }
  numbered = @facts.map(fact => numbering.number(fact)) catch NotStrict(_) {
    fail :order_not_strict
  }

  imports = numbering.imports(@path_calls) catch NotStrict(_) { fail :order_not_strict }

  // A caller with a claim of its own proves this again, and needs this step if its order can panic.
  prove every i in 0..numbered.size { numbered[i] == numbering.of_fact(@facts[i]) }

  // Naming this makes the proofs below quick.
  prove numbered == numbering.of_facts(@facts)

  scopes = numbering.scopes
  (index, sources, first_source_fact) = index_with_sources(
    numbered,
    imports,
    scopes.size(),
    numbering.names.size(),
  ) catch e {
    match e {
      NestingError(:two_parents(scope)) => fail :two_parents(scopes.value(scope))
      NestingError(:nested_in_itself(scope)) => fail :nested_in_itself(scopes.value(scope))
      TwoScopes(both) => fail :owns_two_scopes(scopes.value(both.first), scopes.value(both.second))
    }
  }

  Graph {
    facts: take @facts,
    path_calls: take @path_calls,
    numbering,
    imports,
    sources,
    first_source_fact,
    index,
  }
}

fn Builder.rank(self) -> Numbering<Scope, Space, Name, Decl> {
  claim if @orders.are_consistent() {
    succeeds
      and result.follows(@orders)
      and (every fact in @facts { result.knows(fact) })
      and every call in @path_calls { result.knows_call(call) }
  }

  var scopes = List<Scope>(), namespaces = List<Space>(), names = List<Name>()
  var declarations = List<Decl>()
  for done, fact in @facts {
    invariant every earlier in @facts[..done] {
      is_listed(earlier, scopes, namespaces, names, declarations)
    }

    match fact {
      :nesting(inner, outer) => {
        scopes.push(inner)
        scopes.push(outer)
      }
      :owning(declaration, scope) => {
        declarations.push(declaration)
        scopes.push(scope)
      }
      :import_all(scope, source, _) => {
        scopes.push(scope)
        scopes.push(source)
      }
      :declaration(at, declaration, _) => {
        scopes.push(at.scope)
        namespaces.push(at.namespace)
        names.push(at.name)
        declarations.push(declaration)
      }
      :import_name(at, source, source_name, _) => {
        scopes.push(at.scope)
        scopes.push(source)
        namespaces.push(at.namespace)
        names.push(at.name)
        names.push(source_name)
      }
    }
  }

  for done, call in @path_calls {
    invariant every fact in @facts { is_listed(fact, scopes, namespaces, names, declarations) }
    invariant every earlier in @path_calls[..done] {
      is_call_listed(earlier, scopes, namespaces, names)
    }

    scopes.push(call.scope)
    if call.start is some(start) { scopes.push(start) }
    if call.binding is some(binding) {
      namespaces.push(binding.namespace)
      names.push(binding.name)
      names.push(binding.source_name)
    }

    namespaces.append(call.path.map(part => part.namespace))
    names.append(call.path.map(part => part.name))
  }

  Numbering {
    scopes: Ranking.new(scopes, @orders.scope),
    namespaces: Ranking.new(namespaces, @orders.namespace),
    names: Ranking.new(names, @orders.name),
    declarations: Ranking.new(declarations, @orders.declaration),
  }
}

type Numbering<Scope: Owned + Copy, Space: Owned + Copy, Name: Owned + Copy, Decl: Owned + Copy> {
  scopes: Ranking<Scope>,
  namespaces: Ranking<Space>,
  names: Ranking<Name>,
  declarations: Ranking<Decl>,
}

// Returns none if no fact mentions the scope, the namespace or the name.
fn Numbering.find(self, at: Reference<Scope, Space, Name>) -> Place? {
  Place {
    scope: try @scopes.find(at.scope),
    namespace: try @namespaces.find(at.namespace),
    name: try @names.find(at.name),
  }
}

// For a place that a fact mentions.
fn Numbering.place(self, at: Reference<Scope, Space, Name>) -> Place {
  Place {
    scope: @scopes.rank(at.scope),
    namespace: @namespaces.rank(at.namespace),
    name: @names.rank(at.name),
  }
}

fn Numbering.number(self, fact: Fact<Scope, Space, Name, Decl>) -> NumberedFact {
  claim succeeds == @knows(fact)
  claim if succeeds { result == @of_fact(fact) }

  match fact {
    :nesting(inner, outer) => :nesting(@scopes.rank(inner), @scopes.rank(outer))
    :owning(declaration, scope) => :owning(@declarations.rank(declaration), @scopes.rank(scope))
    :declaration(at, declaration, visibility) => {
      :declaration(@place(at), @declarations.rank(declaration), visibility is :exported)
    }
    :import_all(scope, source, visibility) => {
      :import_all(@scopes.rank(scope), @scopes.rank(source), visibility is :exported, none)
    }
    :import_name(at, source, name, visibility) => {
      :import_name(
        @place(at),
        @scopes.rank(source),
        @names.rank(name),
        visibility is :exported,
        none,
      )
    }
  }
}

// Returns each import by path once, in an order that doesn't depend on that of the calls.
fn Numbering.imports(self, calls: [PathCall<Scope, Space, Name>]) -> List<PathImport> {
  claim succeeds == every call in calls { @knows_call(call) }
  claim if succeeds { @has_just_calls(result, calls) }

  var imports = List<PathImport>()
  for number, call in calls {
    invariant imports.size == number and every i in 0..number {
      @knows_call(calls[i]) and imports[i].call == i and @comes_from(imports[i], calls)
    }

    imports.push(@path_import(call, number))
  }

  tidy_imports(imports)
}

fn Numbering.path_import(self, given: PathCall<Scope, Space, Name>, call: Size) -> PathImport {
  claim succeeds == @knows_call(given)
  claim if succeeds {
    @is_call(result, given)
      and result.call == call
      and result.is_exported == (given.visibility == :exported)
  }

  scope = @scopes.rank(given.scope)
  PathImport {
    scope,
    start: if given.start is some(start) { @scopes.rank(start) } else { scope },
    binding: given.binding.map(binding => NumberedBinding {
      namespace: @namespaces.rank(binding.namespace),
      name: @names.rank(binding.name),
      source_name: @names.rank(binding.source_name),
    }),
    path: given.path.map(part => NumberedPart {
      namespace: @namespaces.rank(part.namespace),
      name: @names.rank(part.name),
    }),
    is_exported: given.visibility is :exported,
    call,
  }
}
