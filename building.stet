// Collects what the user says about the scopes, and turns it into an Index that doesn't depend on
// the order in which it was said.

part of scopegraph

// Answers quote these, and not the rankings, so that they show each value as it was spelled there.
type Fact<Scope, Space, Name, Decl> =
  | nesting(inner: Scope, outer: Scope)
  | declaration(at: Reference<Scope, Space, Name>, declaration: Decl, visibility: Visibility)
  | import_all(scope: Scope, source: Scope, visibility: Visibility)
  | import_name(
    at: Reference<Scope, Space, Name>,
    source: Scope,
    source_name: Name,
    visibility: Visibility,
  )

// Calls can come in any order, and saying a thing twice changes nothing. A scope needs no
// introduction: any value of your Scope type is one.
pub type Builder<Scope: Owned + Copy, Space: Owned + Copy, Name: Owned + Copy, Decl: Owned + Copy> {
  orders: Orders<Scope, Space, Name, Decl>,
  facts: List<Fact<Scope, Space, Name, Decl>>,
}

pub type BuildError<Scope> =
  | two_parents(Scope)
  | nested_in_itself(Scope)
  | order_not_strict  // One of the Orders put a value before itself, as `<=` does.

BuildError<Scope: Shown> is Shown {
  fn text(self) -> Text {
    match self {
      :two_parents(scope) => "the scope {scope} is nested in two different scopes"
      :nested_in_itself(scope) => "the scope {scope} is nested in itself"
      :order_not_strict => "an order puts a value before itself, so it may be using <= for <"
    }
  }
}

pub fn Builder.new(
  take orders: Orders<Scope, Space, Name, Decl>,
) -> Builder<Scope, Space, Name, Decl> {
  Builder { orders, facts: [] }
}

// Puts one scope inside another, so that it sees all that the outer one sees.
pub fn Builder.nest(edit self, take inner: Scope, take outer: Scope) {
  @facts.push(:nesting(inner, outer))
}

pub fn Builder.declare(
  edit self,
  take scope: Scope,
  take namespace: Space,
  take name: Name,
  take declaration: Decl,
  visibility: Visibility,
) {
  @facts.push(:declaration(Reference { scope, namespace, name }, declaration, visibility))
}

// Offers `scope` everything that `source` exports, in every namespace: a wildcard import.
pub fn Builder.import_all(
  edit self,
  take scope: Scope,
  take source: Scope,
  visibility: Visibility,
) {
  @facts.push(:import_all(scope, source, visibility))
}

// Binds `name` in `scope` to whatever `source` exports as `source_name`, in the one namespace. It
// shadows just as a declaration does, even if `source` exports no such thing.
pub fn Builder.import_name(
  edit self,
  take scope: Scope,
  take namespace: Space,
  take name: Name,
  take source: Scope,
  take source_name: Name,
  visibility: Visibility,
) {
  @facts.push(:import_name(Reference { scope, namespace, name }, source, source_name, visibility))
}

// Fails if the nesting isn't a set of trees. The failure doesn't depend on the order of the calls.
pub fn Builder.build(take self) -> Graph<Scope, Space, Name, Decl> fails BuildError<Scope> {
  claim terminates

  (numbering, declarations) = @rank() catch NotStrict(_) { fail :order_not_strict }
  scopes = numbering.scopes
  var nestings = List<(Size, Parent)>(), bindings = Map<Place, List<Link>>()
  var wildcards = List.filled(scopes.size(), List<Link>())
  for number, fact in @facts {
    match fact {
      :nesting(inner, outer) => {
        nestings.push((scopes.rank(inner), Parent { scope: scopes.rank(outer), fact: number }))
      }
      :declaration(at, declaration, visibility) => {
        link = new_link(:declaration(declarations.rank(declaration)), visibility, number)
        bindings.get_or_insert(numbering.place(at), []).push(link)
      }
      :import_all(scope, source, visibility) => {
        link = new_link(:import_all(scopes.rank(source)), visibility, number)
        wildcards[scopes.rank(scope)].push(link)
      }
      :import_name(at, source, source_name, visibility) => {
        target = Target.import_name(scopes.rank(source), numbering.names.rank(source_name))
        bindings.get_or_insert(numbering.place(at), []).push(new_link(target, visibility, number))
      }
    }
  }

  // Without this, the order of the calls would choose between two equally short routes or clues.
  for edit links in wildcards { links.sort_by(link_key) }
  for _, edit links in bindings { links.sort_by(link_key) }

  index = Index {
    parents: parents_of(scopes, nestings),
    wildcards,
    bindings,
    name_count: numbering.names.size(),
  }

  Graph { facts: take @facts, numbering, index }
}

fn new_link(target: Target, visibility: Visibility, fact: Size) -> Link {
  Link { target, is_exported: visibility is :exported, fact }
}

fn link_key(link: Link) -> (Int, Size, Size, Bool) {
  match link.target {
    :declaration(declaration) => (0, declaration, 0, link.is_exported)
    :import_all(scope) => (1, scope, 0, link.is_exported)
    :import_name(scope, name) => (2, scope, name, link.is_exported)
  }
}

fn Builder.rank(self) -> (Numbering<Scope, Space, Name>, Ranking<Decl>) {
  var scopes = List<Scope>(), namespaces = List<Space>(), names = List<Name>()
  var declarations = List<Decl>()
  for fact in @facts {
    match fact {
      :nesting(inner, outer) => {
        scopes.push(inner)
        scopes.push(outer)
      }
      :import_all(scope, source, _) => {
        scopes.push(scope)
        scopes.push(source)
      }
      :declaration(at, declaration, _) => {
        scopes.push(at.scope)
        namespaces.push(at.namespace)
        names.push(at.name)
        declarations.push(declaration)
      }
      :import_name(at, source, source_name, _) => {
        scopes.push(at.scope)
        scopes.push(source)
        namespaces.push(at.namespace)
        names.push(at.name)
        names.push(source_name)
      }
    }
  }

  numbering = Numbering {
    scopes: Ranking.new(scopes, @orders.scope),
    namespaces: Ranking.new(namespaces, @orders.namespace),
    names: Ranking.new(names, @orders.name),
  }

  (numbering, Ranking.new(declarations, @orders.declaration))
}

fn parents_of<Scope: Owned + Copy>(
  scopes: Ranking<Scope>,
  nestings: [(Size, Parent)],
) -> List<Parent?> fails BuildError<Scope> {
  var parents = List<Parent?>.filled(scopes.size(), none)
  for (inner, parent) in nestings.sorted_by(((inner, _)) => inner) {
    if parents[inner] is some(other) and other.scope != parent.scope {
      fail :two_parents(scopes.value(inner))
    }

    parents[inner] = parent
  }

  if scope_in_itself(parents) is some(scope) { fail :nested_in_itself(scopes.value(scope)) }
  parents
}

// Returns a scope that is its own ancestor. Each walk outward stops at a scope that some walk has
// passed, and has gone around a loop if that was the same walk.
fn scope_in_itself(parents: [Parent?]) -> Size? {
  var passed_by = List<Size?>.filled(parents.size, none)
  for first in 0..parents.size {
    var scope: Size = first
    while passed_by[scope] is none and parents[scope] is some(parent) {
      decreases passed_by.count(walk => walk is none)

      passed_by[scope] = first
      scope = parent.scope
    }

    if passed_by[scope] == first { return scope }
  }

  none
}

type Numbering<Scope: Owned + Copy, Space: Owned + Copy, Name: Owned + Copy> {
  scopes: Ranking<Scope>,
  namespaces: Ranking<Space>,
  names: Ranking<Name>,
}

// Returns none if no fact mentions the scope, the namespace or the name.
fn Numbering.find(self, at: Reference<Scope, Space, Name>) -> Place? {
  Place {
    scope: try @scopes.find(at.scope),
    namespace: try @namespaces.find(at.namespace),
    name: try @names.find(at.name),
  }
}

// For a place that a fact mentions.
fn Numbering.place(self, at: Reference<Scope, Space, Name>) -> Place {
  Place {
    scope: @scopes.rank(at.scope),
    namespace: @namespaces.rank(at.namespace),
    name: @names.rank(at.name),
  }
}
