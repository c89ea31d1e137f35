// The words in which Builder and Graph make their claims. They put the user's values as numbers, so
// that core/rules.stet can judge them. None of this is compiled.

part of scopegraph

spec fn Orders.are_consistent(self) -> Bool {
  is_consistent(@scope)
    and is_consistent(@namespace)
    and is_consistent(@name)
    and is_consistent(@declaration)
}

spec fn Numbering.follows(self, orders: Orders<Scope, Space, Name, Decl>) -> Bool {
  @scopes.follows(orders.scope)
    and @namespaces.follows(orders.namespace)
    and @names.follows(orders.name)
    and @declarations.follows(orders.declaration)
}

spec fn Numbering.knows_place(self, at: Reference<Scope, Space, Name>) -> Bool {
  @scopes.knows(at.scope) and @namespaces.knows(at.namespace) and @names.knows(at.name)
}

spec fn Numbering.knows(self, fact: Fact<Scope, Space, Name, Decl>) -> Bool {
  match fact {
    :nesting(scope, other) | :import_all(scope, other, _) =>
      @scopes.knows(scope) and @scopes.knows(other)
    :owning(declaration, scope) => @declarations.knows(declaration) and @scopes.knows(scope)
    :declaration(at, declaration, _) => @knows_place(at) and @declarations.knows(declaration)
    :import_name(at, source, name, _) =>
      @knows_place(at) and @scopes.knows(source) and @names.knows(name)
  }
}

spec fn Numbering.of_place(self, at: Reference<Scope, Space, Name>) -> Place {
  Place {
    scope: @scopes.number(at.scope),
    namespace: @namespaces.number(at.namespace),
    name: @names.number(at.name),
  }
}

spec fn Numbering.place_in(self, namespace: Size, scope: Scope, name: Name) -> Place {
  Place { scope: @scopes.number(scope), namespace, name: @names.number(name) }
}

spec fn Numbering.of_fact(self, fact: Fact<Scope, Space, Name, Decl>) -> NumberedFact {
  match fact {
    :nesting(inner, outer) => :nesting(@scopes.number(inner), @scopes.number(outer))
    :owning(declaration, scope) => :owning(@declarations.number(declaration), @scopes.number(scope))
    :declaration(at, declaration, shown) => {
      :declaration(@of_place(at), @declarations.number(declaration), shown == :exported)
    }
    :import_all(scope, source, shown) => {
      :import_all(@scopes.number(scope), @scopes.number(source), shown == :exported, none)
    }
    :import_name(at, source, name, shown) => {
      :import_name(
        @of_place(at),
        @scopes.number(source),
        @names.number(name),
        shown == :exported,
        none,
      )
    }
  }
}

spec fn Numbering.of_facts(self, facts: [Fact<Scope, Space, Name, Decl>]) -> [NumberedFact] {
  facts.map(fact => @of_fact(fact))
}

spec fn Numbering.of_step(self, step: Step<Scope, Name>) -> NumberedStep {
  match step {
    :parent(scope) => :parent(@scopes.number(scope))
    :import_all(scope) => :import_all(@scopes.number(scope))
    :import_name(scope, name) => :import_name(@scopes.number(scope), @names.number(name))
  }
}

spec fn Numbering.of_definition(self, definition: Definition<Scope, Name, Decl>) -> Meaning {
  Meaning {
    declaration: @declarations.number(definition.declaration),
    scope: @scopes.number(definition.scope),
    route: definition.route.map(step => @of_step(step)),
  }
}

// The answer is what the rules make of the builder's calls: unbound if there's no winner, a
// definition if there's one, and an ambiguity if there are several. Each clue is true.
spec fn Graph.is_right(
  self,
  reference: Reference<Scope, Space, Name>,
  is_lexical: Bool,
  answer: Answer<Scope, Name, Decl>,
) -> Bool {
  @answers(Lookup { place: @numbering.of_place(reference), is_lexical }, none, answer)
}

// The same for any lookup, which may be for an importer's path.
spec fn Graph.answers(
  self,
  start: Lookup,
  importer: Importer?,
  answer: Answer<Scope, Name, Decl>,
) -> Bool {
  match answer {
    :unbound(clues) => {
      is_answer(@index.facts, importer, start, [])
        and every clue in clues { @is_true(clue, importer, start.place.namespace) }
    }
    :defined(found) => is_answer(@index.facts, importer, start, [@numbering.of_definition(found)])
    :ambiguous(rivals) => {
      rivals.size >= 2
        and is_answer(@index.facts, importer, start, @numbering.of_definitions(rivals))
    }
  }
}

// The builder's calls have the binding that the clue names. It doesn't say that a route gets there.
spec fn Graph.is_true(self, clue: Clue<Scope, Name>, importer: Importer?, namespace: Size) -> Bool {
  facts = in_force(@index.facts, importer)
  match clue {
    :not_exported(scope, name) => withholds(facts, @numbering.place_in(namespace, scope, name))
    :broken_import(scope, name, source, source_name) => {
      at = @numbering.place_in(namespace, scope, name)
      (from, other) = (@numbering.scopes.number(source), @numbering.names.number(source_name))
      facts.has(:import_name(at, from, other, true, none))
        or facts.has(:import_name(at, from, other, false, none))
    }
    :no_source(scope, name, path, source_name) => any by, given in @imports {
      given.binding is some(binding)
        and given.place(binding) == @numbering.place_in(namespace, scope, name)
        and binding.source_name == @numbering.names.number(source_name)
        and given.path.map(part => part.name) == path.map(part => @numbering.names.number(part))
        and every source in @sources { source.by != by }
    }
  }
}

spec fn Builder.has_added(
  self,
  earlier: Builder<Scope, Space, Name, Decl>,
  fact: Fact<Scope, Space, Name, Decl>,
) -> Bool {
  identical(@orders, earlier.orders)
    and identical(@facts, earlier.facts + [fact])
    and identical(@path_calls, earlier.path_calls)
}

spec fn Builder.has_added_path(
  self,
  earlier: Builder<Scope, Space, Name, Decl>,
  call: PathCall<Scope, Space, Name>,
) -> Bool {
  identical(@orders, earlier.orders)
    and identical(@facts, earlier.facts)
    and identical(@path_calls, earlier.path_calls + [call])
}

// Under the builder's own numbering, the scope that a refusal names has that fault.
spec fn Builder.has_fault(
  self,
  numbering: Numbering<Scope, Space, Name, Decl>,
  error: BuildError<Scope>,
) -> Bool {
  facts = numbering.of_facts(@facts)
  match error {
    :two_parents(scope) => has_two_parents(facts, numbering.scopes.number(scope))
    :nested_in_itself(scope) =>
      is_nested_in(facts, numbering.scopes.number(scope), numbering.scopes.number(scope))
    :owns_two_scopes(first, second) =>
      have_one_owner(facts, numbering.scopes.number(first), numbering.scopes.number(second))
    :order_not_strict => false
  }
}

spec fn is_listed<Scope, Space, Name, Decl>(
  fact: Fact<Scope, Space, Name, Decl>,
  scopes: [Scope],
  namespaces: [Space],
  names: [Name],
  declarations: [Decl],
) -> Bool {
  match fact {
    :nesting(scope, other) | :import_all(scope, other, _) =>
      lists(scopes, scope) and lists(scopes, other)
    :owning(declaration, scope) => lists(declarations, declaration) and lists(scopes, scope)
    :declaration(at, declaration, _) => {
      lists(scopes, at.scope)
        and lists(namespaces, at.namespace)
        and lists(names, at.name)
        and lists(declarations, declaration)
    }
    :import_name(at, source, name, _) => {
      lists(scopes, at.scope)
        and lists(namespaces, at.namespace)
        and lists(names, at.name)
        and lists(scopes, source)
        and lists(names, name)
    }
  }
}

// `has`, for a type that may have no `==`.
spec fn lists<T>(values: [T], value: T) -> Bool {
  any listed in values { identical(listed, value) }
}
