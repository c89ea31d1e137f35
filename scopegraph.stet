// Works out what each reference means, in a graph of scopes that nest and import from one another.
//
// Describe the scopes to a Builder, in any order, call `build`, and ask the Graph to `resolve` each
// reference. You bring four types: Scope, Space (a namespace), Name and Decl (a declaration).

pub module

part building, paths, faults, guarantees, path_guarantees

must terminate

import ./core/facts { Importer, Lookup, NumberedFact, Place }
import ./core/imports {
  NumberedBinding, NumberedPart, PathImport, Source, are_different, tidy_imports,
}
import ./core/index { Index, Link, is_binding, is_direct_import }
import ./core/nesting { NestingError, has_two_parents, is_nested_in }
import ./core/owning { Body, TwoScopes, have_one_owner }
import ./core/path_rules {
  are_sources, defines_parts, fact_of, faultless_path_has_one_end, imports_from, is_real,
  is_scope_of_part, leads_as_reference, part_is_defined, part_lookup, sources_are_ends,
  with_sources,
}
import ./core/ranking { NotStrict, Ranking, is_consistent }
import ./core/rules {
  Meaning, NumberedStep, definition_is_something, in_force, in_sight, is_answer,
  unmentioned_is_unbound, withholds,
}
import ./core/search { DeadEnd, Hit, Search, is_dead_end, is_step_fact, step_of, winners_are_right }
import ./core/sources { index_with_sources }

// How to compare your types. Each function says whether its first argument comes before its second,
// as `<` does, and has to be a consistent order. Two values are the same if neither comes first.
pub data Orders<Scope, Space, Name, Decl> {
  scope: fn(Scope, Scope) -> Bool,
  namespace: fn(Space, Space) -> Bool,
  name: fn(Name, Name) -> Bool,
  declaration: fn(Decl, Decl) -> Bool,
}

// The order of a type that has `<`, for use in Orders. A value that is or holds a NaN comes before
// itself, so `build` refuses it. Under a plain `<` it would count as the same as other values.
pub fn ascending<T: Ordered>(a: T, b: T) -> Bool { not (a >= b) }

// What's private shows in its own scope and those nested in it. What's exported shows to importers
// too, so an exported import is a re-export.
pub type Visibility = private | exported

// A use of a name in a scope.
pub data Reference<Scope, Space, Name> { scope: Scope, namespace: Space, name: Name }

pub type Answer<Scope, Name, Decl> =
  | defined(Definition<Scope, Name, Decl>)
  // Two or more, in the order of their declarations.
  | ambiguous(List<Definition<Scope, Name, Decl>>)
  | unbound(List<Clue<Scope, Name>>)  // Nearest first, and empty if no route met the name.

// A declaration, the scope where it was found, and the shortest unshadowed route there from the
// reference's scope.
pub data Definition<Scope, Name, Decl> {
  declaration: Decl,
  scope: Scope,
  route: List<Step<Scope, Name>>,
}

// One step of a route, with the scope that it arrives at.
pub type Step<Scope, Name> =
  | parent(Scope)
  | import_all(Scope)
  | import_name(Scope, Name)  // From here on, the route looks for this name.

Step<Scope: Shown, Name: Shown> is Shown {
  fn text(self) -> Text {
    match self {
      :parent(scope) => "out to {scope}"
      :import_all(scope) => "through {scope}.*"
      :import_name(scope, name) => "through {scope}.{name}"
    }
  }
}

// A place where the search for an unbound reference met the name, and could go no further.
pub type Clue<Scope, Name> =
  | not_exported(scope: Scope, name: Name)  // An import led here, but the name is private.
  | broken_import(scope: Scope, name: Name, source: Scope, source_name: Name)
  // An import by name whose path ends at no scope. `path` has the name of each part.
  | no_source(scope: Scope, name: Name, path: List<Name>, source_name: Name)

Clue<Scope: Shown, Name: Shown> is Shown {
  fn text(self) -> Text {
    match self {
      :not_exported(scope, name) => "{scope} has {name}, but doesn't export it"
      :broken_import(scope, name, source, source_name) => {
        "{scope} imports {name} from {source}.{source_name}, which leads nowhere"
      }
      :no_source(scope, name, path, source_name) => {
        "{scope} imports {name} from {dotted(path)}.{source_name}, whose path ends at no scope"
      }
    }
  }
}

// A finished graph, which doesn't change. Make one with a Builder.
pub type Graph<Scope: Owned + Copy, Space: Owned + Copy, Name: Owned + Copy, Decl: Owned + Copy> {
  facts: List<Fact<Scope, Space, Name, Decl>>,
  path_calls: List<PathCall<Scope, Space, Name>>,
  numbering: Numbering<Scope, Space, Name, Decl>,
  imports: List<PathImport>,
  sources: List<Source>,
  first_source_fact: Size,  // From this one on, the index has a fact for each source.
  index: Index,
}
  // The index is that of these facts, under this numbering.
  claim @index.facts == with_sources(@numbering.of_facts(@facts), @imports, @sources)
  claim @first_source_fact + @sources.size == @index.facts.size
  claim every fact in @facts { @numbering.knows(fact) }
  claim every call in @path_calls { @numbering.knows_call(call) }
  // The imports are those of the calls, and their sources are what the rules give.
  claim @numbering.has_just_calls(@imports, @path_calls)
  claim every source in @sources { is_real(@numbering.of_facts(@facts), @imports, source) }
  claim are_sources(@numbering.of_facts(@facts), @imports, @sources)
  claim @index.parents.size == @numbering.scopes.size()
    and @index.name_count == @numbering.names.size()

// Says what a reference means. A scope that the builder never heard of is an empty one.
pub fn Graph.resolve(self, reference: Reference<Scope, Space, Name>) -> Answer<Scope, Name, Decl> {
  claim terminates
  claim never panics
  claim @is_right(reference, true, result)

  @answer(reference, is_lexical: true)
}

// Says what a scope exports under a name, which is what the `name` in `scope.name` means.
pub fn Graph.resolve_export(
  self,
  reference: Reference<Scope, Space, Name>,
) -> Answer<Scope, Name, Decl> {
  claim terminates
  claim never panics
  claim @is_right(reference, false, result)

  @answer(reference, is_lexical: false)
}

// Returns an answer for each reference, in the same order.
pub fn Graph.resolve_all(
  self,
  references: [Reference<Scope, Space, Name>],
) -> List<Answer<Scope, Name, Decl>> {
  claim terminates
  claim never panics
  claim result.size == references.size
  claim every i in 0..result.size { @is_right(references[i], true, result[i]) }

  references.map(reference => @resolve(reference))
}

fn Graph.answer(
  self,
  reference: Reference<Scope, Space, Name>,
  is_lexical: Bool,
  importer: Importer? = none,
) -> Answer<Scope, Name, Decl> {
  spec start = Lookup { place: @numbering.of_place(reference), is_lexical }

  claim @answers(start, importer, result)

  place = @numbering.find(reference) else {
    prove every source in @sources {
      fact_of(@imports, source) is some(fact)
        and fact.is_in_namespaces(@numbering.namespaces.size())
    }

    prove every fact in @index.facts { fact.is_in_namespaces(@numbering.namespaces.size()) }
    proof unmentioned_is_unbound(in_sight(@index.facts, importer), start)
    return :unbound([])
  }

  search = Search.new(@index, importer, Lookup { place, is_lexical })
  if search.only_hit() is some(hit) {
    proof winners_are_right(@index, start, search, [hit])
    return :defined(@definition(search, hit))
  }

  hits = search.winners()
  searcher: ProofOnly<Importer?> = proof_only(importer)
  proof winners_are_right(@index, start, search, hits)
  match hits {
    [] => :unbound(search.dead_ends(@index).map(dead_end => @clue(dead_end, searcher)))
    [hit] => :defined(@definition(search, hit))
    else => :ambiguous(hits.map(hit => @definition(search, hit)))
  }
}

fn Graph.definition(self, search: Search, hit: Hit) -> Definition<Scope, Name, Decl> {
  proved require search.can_quote(@index, hit)
  claim @numbering.of_definition(result) == search.meaning(@index, hit)

  :declaration(at, declaration, _) = @facts[hit.fact] else panic("a hit comes from a declaration")
  Definition { declaration, scope: at.scope, route: search.route(hit).map(fact => @step(fact)) }
}

fn Graph.step(self, fact: Size) -> Step<Scope, Name> {
  proved require is_step_fact(@index.facts, fact)
  claim @numbering.of_step(result) == step_of(@index.facts, fact)

  if @source_of(fact) is some(source) { return @path_step(source) }
  match @facts[fact] {
    :nesting(_, outer) => :parent(outer)
    :import_all(_, source, _) => :import_all(source)
    :import_name(_, source, source_name, _) => :import_name(source, source_name)
    :owning(_, _) | :declaration(_, _, _) => panic("a route stops short of its declaration")
  }
}

fn Graph.clue(self, dead_end: DeadEnd, importer: ProofOnly<Importer?>) -> Clue<Scope, Name> {
  proved require is_dead_end(@index.facts, importer, dead_end)
    and dead_end.place(@index.facts) is not none
  claim dead_end.place(@index.facts) is some(at) and @is_true(result, importer, at.namespace)

  match dead_end {
    :not_exported(_, some(by)) => :not_exported(@path_call(by).scope, @path_binding(by).name)
    :not_exported(fact, none) => match @facts[fact] {
      :declaration(at, _, _) | :import_name(at, _, _, _) => :not_exported(at.scope, at.name)
      :nesting(_, _) | :owning(_, _) | :import_all(_, _, _) => panic("a dead end is at a binding")
    }
    :broken_import(fact) => {
      if @source_of(fact) is some(source) { return @broken_source_clue(source) }
      :import_name(at, source, source_name, _) = @facts[fact] else panic("only imports break")
      :broken_import(at.scope, at.name, source, source_name)
    }
    :no_source(_, by) => @no_source_clue(by)
  }
}
